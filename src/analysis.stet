// The whole check, from a capture's samples to its curve and verdict.
import ./curve
import ./mask { Mask }
import ./mtie { error_at }
import ./units { Interval, Phase, Spread, has_tau, tau_of }
import ./verdict { Standing }

// `errors` is indexed by window length. `worst_start` is the sample where the worst window begins.
pub data Analysis { errors: List<Spread>, worst: Standing, worst_start: Size }

pub fn analyze(samples: [Phase], interval: Interval, mask: Mask) -> Analysis {
  require samples.size >= 1 and has_tau(samples.size - 1, interval)
  require verdict.judges_any(samples.size - 1, interval, mask)
  claim result.errors.size == samples.size and curve.is_start_of_curve(samples, result.errors)
  claim result.worst.exceeds() == any window in 0..samples.size {
    mask.limit_at(tau_of(window, interval)) is some(limit) and error_at(samples, window) > limit
  }

  errors = curve.of(samples)
  worst = verdict.worst_window(errors, interval, mask) else panic("the mask judges some window")
  Analysis { errors, worst, worst_start: mtie.measure(samples, worst.window).start }
}
