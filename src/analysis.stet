// The whole check, from a capture's samples to its curve and verdict.
import ./curve
import ./helpers
import ./mask { Mask }
import ./mtie { error_at }
import ./piece { Piece }
import ./trace { AnyTrace, Lane, Trace }
import ./units { Interval, Spread, has_tau, tau_of }
import ./verdict { Standing }
import ./worst_start

// `worst_start` is the sample where the worst window begins.
pub data Analysis { curve: List<Piece>, sample_count: Size, worst: Standing, worst_start: Size }

// It fails only if it's canceled.
pub fn of(any_trace: AnyTrace, interval: Interval, mask: Mask) -> Analysis {
  match any_trace {
    :narrow(trace) => analyze(trace, interval, mask)
    :wide(trace) => analyze(trace, interval, mask)
  }
}

fn analyze<T: Lane>(trace: Trace<T>, interval: Interval, mask: Mask) -> Analysis {
  require trace.heights.size >= 1 and has_tau(trace.heights.size - 1, interval)
  require verdict.judges_any(trace.heights.size - 1, interval, mask)
  claim if succeeds { curve.is_curve(trace.samples(), result.curve) }

  tested claim if succeeds {
    samples = trace.all_phases()
    result.worst.exceeds() == any window in 0..samples.size {
      mask.limit_at(tau_of(window, interval)) is some(limit) and error_at(samples, window) > limit
    }
  }

  tested claim if succeeds {
    result.worst
      == verdict.worst_window(result.curve.flat_map(piece => piece.errors()), interval, mask)
  }

  pieces = curve.of(trace)
  worst = worst_window(pieces, interval, mask) else panic("the mask judges some window")
  start = helpers.compute(() => {
    worst_start.find(trace, worst.window, shortest_with(pieces, worst.error), worst.error)
  })

  Analysis { curve: pieces, sample_count: trace.heights.size, worst, worst_start: start }
}

fn worst_window(pieces: [Piece], interval: Interval, mask: Mask) -> Standing? {
  from = pieces.partition_point(it => tau_of(it.end() - 1, interval) < mask.first_tau())
  to = pieces.partition_point(it => tau_of(it.first, interval) <= mask.last_tau())
  found = helpers.map(pieces[from..to], it => {
    verdict.worst_window(it.errors(), interval, mask, it.first)
  })

  var worst: Standing? = none
  for standing in found { worst = verdict.worse_of(worst, standing) }
  worst
}

// The first window length that has this error.
fn shortest_with(pieces: [Piece], error: Spread) -> Size {
  // A piece's floor is the last error before it.
  piece = pieces[max(pieces.partition_point(it => it.floor < error) - 1, 0)]
  piece.first + piece.errors().partition_point(it => it < error)
}
