// A capture's error at every window length.
//
// One pass for each of millions of lengths would take hours. But the error never decreases, so
// where two lengths have the same error, all those between them have it too. Where it does grow,
// neighboring lengths are measured together, as a band.
import ./band
import ./mtie { Measurement, error_at }
import ./units { Phase, Spread }

// `curve[n]` is the error at window length n, as far as the list goes.
pub spec fn is_start_of_curve(samples: [Phase], curve: [Spread]) -> Bool {
  curve.size <= samples.size
    and every window in 0..curve.size { curve[window] == error_at(samples, window) }
}

// Returns the errors by window length, from 0, which holds one sample, to the whole capture.
pub fn of(samples: [Phase]) -> List<Spread> {
  require samples.size >= 1
  claim result.size == samples.size and is_start_of_curve(samples, result)
  claim every longer in 0..result.size {
    every shorter in 0..longer { result[shorter] <= result[longer] }
  } by {
    mtie.never_decreases(samples, shorter, longer)
  }

  var curve: List<Spread> = [mtie.measure(samples, 0).error]
  longest = samples.size - 1
  extend(edit curve, samples, longest, mtie.measure(samples, longest))
  curve
}

// Adds the errors up to the length `longest`, which has been measured already.
fn extend(edit curve: List<Spread>, samples: [Phase], longest: Size, at_longest: Measurement) {
  proved require 1 <= curve.size <= longest + 1 and at_longest.start + longest < samples.size
  proved require is_start_of_curve(samples, curve)
    and at_longest.error == error_at(samples, longest)
  decreases longest + 1 - curve.size
  claim terminates
  claim curve.size == longest + 1 and is_start_of_curve(samples, curve)

  known = curve.size - 1
  if longest == known + 1 or curve[known] == at_longest.error {
    prove every window in known + 1..longest + 1 {
      error_at(samples, window) == at_longest.error
    } by {
      mtie.never_decreases(samples, known, window)
      mtie.never_decreases(samples, window, longest)
    }

    curve.grow_to(longest + 1, at_longest.error)
  } else if longest - known <= min(known, widest_band(samples.size)) {
    add_band(edit curve, samples, longest, at_longest)
  } else {
    middle = (known + longest) / 2

    // allow(deep-input): each call has half as many lengths left.
    extend(edit curve, samples, middle, mtie.measure(samples, middle))
    extend(edit curve, samples, longest, at_longest)
  }
}

// Wider bands need fewer passes, but rule out fewer samples. This was the best balance when timed.
fn widest_band(sample_count: Size) -> Int { 8 * sample_count.isqrt() }

fn add_band(edit curve: List<Spread>, samples: [Phase], longest: Size, at_longest: Measurement) {
  proved require 1 <= curve.size <= longest < samples.size
    and at_longest.start + longest < samples.size
  proved require is_start_of_curve(samples, curve)
  claim curve.size == longest + 1 and is_start_of_curve(samples, curve)

  (first, width) = (curve.size, longest + 1 - curve.size)
  (before, start) = (curve[first - 1], at_longest.start)

  // The worst place for the longest window is likely to be a bad one for the others.
  var errors = List<Spread>.filled_by(
    width,
    k => max(before, (samples[start + first + k] - samples[start]).abs()),
  )

  band.raise(edit errors, samples, first, growth: (at_longest.error - before) / width)
  for k, error in errors {
    invariant curve.size == first + k and is_start_of_curve(samples, curve)

    proof mtie.one_longer(samples, first + k, error)
    curve.push(max(curve[curve.size - 1], error))
  }
}
