// Measures a band of neighboring window lengths together, so that they share their passes.
//
// A window that's one longer gains only the pairs of samples that are exactly its length apart. So
// a band needs the largest difference at each of those distances, or *lags*. A sliding deque gives
// the most that a sample could differ from any partner in the band, which rules out nearly every
// sample at once. The rest are compared with each partner.
import ./mtie { error_at }
import ./sliding { Tracker }
import ./units { Phase, Spread, max_phase }

// A phase, less a steady drift.
type Level = Int where -3 * max_phase <= it <= 3 * max_phase

pub type Direction = rising | falling

// Raises each `errors[k]` to the largest difference of two samples that are `first + k` apart.
//
// `growth` is a guess at how much the error grows with each length. The closer it and the errors
// that are passed in are to the truth, the more samples are ruled out.
pub fn raise(edit errors: [Spread], samples: [Phase], first: Size, growth: Spread) {
  require errors.size >= 1 and first + errors.size <= samples.size
  proved require are_not_overstated(errors, samples, first)
  claim are_not_overstated(errors, samples, first)
  claim covers_lags(errors, samples, first, :rising)
    and covers_lags(errors, samples, first, :falling)

  drift = min(growth, 2 * max_phase / samples.size)  // Any more wouldn't fit in a Level.
  raise_one_way(edit errors, samples, first, drift, :rising)
  raise_one_way(edit errors, samples, first, drift, :falling)
}

pub spec fn are_not_overstated(errors: [Spread], samples: [Phase], first: Int) -> Bool {
  0 <= first
    and first + errors.size <= samples.size
    and every k in 0..errors.size { errors[k] <= error_at(samples, first + k) }
}

pub spec fn covers_lags(
  errors: [Spread],
  samples: [Phase],
  first: Int,
  direction: Direction,
) -> Bool {
  0 <= first and every k in 0..errors.size {
    every at in 0..samples.size - first - k {
      direction.orient(samples[at + first + k]) - direction.orient(samples[at]) <= errors[k]
    }
  }
}

// Turns a move in this direction into a rise.
inline fn Direction.orient(self, phase: Phase) -> Phase {
  match self {
    :rising => phase
    :falling => -phase
  }
}

// If the clock is off frequency, every sample differs more from its furthest partner than the
// band's smallest error, and none is ruled out. So this takes the drift out first, and puts it back
// after.
fn raise_one_way(
  edit errors: [Spread],
  samples: [Phase],
  first: Size,
  drift: Spread,
  direction: Direction,
) {
  require errors.size >= 1 and first + errors.size <= samples.size
  proved require are_not_overstated(errors, samples, first)
  claim are_not_overstated(errors, samples, first)
    and covers_lags(errors, samples, first, direction)
  claim every k in 0..errors.size { errors[k] >= (old errors)[k] }

  levels = List<Level>.filled_by(samples.size, at => direction.orient(samples[at]) - drift * at)
  var rises = List<Int>.filled_by(errors.size, k => errors[k] - drift * (first + k))
  raise_rises(edit rises, levels, first)

  for k in 0..errors.size {
    lag = first + k
    error = rises[k] + drift * lag

    // With the drift put back, a rise is the difference of two samples that fit in this window.
    prove every at in 0..samples.size - lag {
      rise(levels, at, lag) + drift * lag <= error_at(samples, lag)
    } by {
      mtie.pair_is_counted(samples, lag, at, at + lag)
      mtie.pair_is_counted(samples, lag, at + lag, at)
    }

    errors[k] = error
  }
}

spec fn rise(levels: [Level], at: Int, lag: Int) -> Int {
  require 0 <= at and 0 <= lag and at + lag < levels.size

  levels[at + lag] - levels[at]
}

// Whether `largest` is the largest of `floor` and the rises over `lag` that start before `end`.
spec fn is_largest_rise(largest: Int, floor: Int, levels: [Level], lag: Int, end: Int) -> Bool {
  0 <= lag
    and floor <= largest
    and (every at in 0..min(end, levels.size - lag) { rise(levels, at, lag) <= largest })
    and (largest == floor or any at in 0..levels.size - lag { rise(levels, at, lag) == largest })
}

// Raises each `rises[k]` to the largest rise from one level to the one that's `first + k` later.
fn raise_rises(edit rises: [Int], levels: [Level], first: Size) {
  require rises.size >= 1 and first + rises.size <= levels.size
  claim every k in 0..rises.size {
    is_largest_rise(rises[k], (old rises)[k], levels, first + k, levels.size)
  }

  var partners = Tracker(levels, :highest, first), least = smallest(rises)
  for _ in 1..rises.size { partners.advance_end() }

  for at in 0..levels.size - first {
    invariant partners.start == at + first
      and partners.end == min(at + first + rises.size - 1, levels.size)
    invariant every k in 0..rises.size { least <= rises[k] }
    invariant every k in 0..rises.size {
      is_largest_rise(rises[k], (old rises)[k], levels, first + k, at)
    }

    if partners.end < levels.size { partners.advance_end() }
    reached = levels[partners.start..partners.end]
    if partners.value() - levels[at] > least and beats_any(rises, levels[at], reached) {
      raise_each(edit rises, levels[at], reached)
      least = smallest(rises)
    }

    partners.advance_start()
  }
}

// These three loops have no early exit, so that they're vectorized.
simd fn beats_any(rises: [Int], from: Level, reached: [Level]) -> Bool {
  require reached.size <= rises.size
  claim result or every k in 0..reached.size { reached[k] - from <= rises[k] }

  var beaten = 0
  for k in 0..reached.size { beaten += Int(reached[k] - from > rises[k]) }
  beaten > 0
}

simd fn raise_each(edit rises: [Int], from: Level, reached: [Level]) {
  require reached.size <= rises.size
  claim every k in 0..reached.size { rises[k] == max((old rises)[k], reached[k] - from) }
  claim every k in reached.size..rises.size { rises[k] == (old rises)[k] }

  for k in 0..reached.size { rises[k] = max(rises[k], reached[k] - from) }
}

simd fn smallest(rises: [Int]) -> Int {
  claim every k in 0..rises.size { result <= rises[k] }

  var least = Int.max_value()
  for value in rises { least = min(least, value) }
  least
}
