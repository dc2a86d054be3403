// Finds where a window with a known error first occurs, by a deque pass over just that part.
part proofs/worst_start

import ./mtie { error_at, error_before, is_earliest, spread_at }
import ./sliding { Tracker }
import ./trace { Lane, Outline, Pair, Trace, is_in_its_block, is_within_reach, samples_differ }
import ./units { Phase, Spread }

// On a steep slope every block spans the error, so then the few lags that have it are tried in
// turn.
const few_lags = 64

// `error` is the curve's at the length `window`, and `shortest` is the first length that has it. So
// the earliest such window ends with two samples that differ by `error`, at a lag between the two.
pub fn find<T: Lane>(trace: Trace<T>, window: Size, shortest: Size, error: Spread) -> Size {
  spec samples = trace.samples()
  spec is_the_curves = error == error_at(samples, window)
    and (shortest == 0 or error_before(samples, shortest) < error)
  require shortest <= window < trace.heights.size
  claim if is_the_curves { is_earliest(samples, window, result) }

  (outline, width) = (trace.outline(), trace.grid.block)
  (highs, lows) = (outline.highs, outline.lows)
  fine = (error / trace.scale.quantum) << trace.scale.fraction_bits()
  proof rounds_down(trace, error, fine)
  var highest = Tracker(highs, :highest, 0), lowest = Tracker(lows, :lowest, 0)
  var measured_to = 0, length: Size = width
  blocks_back = window.ceil_div(width)
  for block in 0..highs.size {
    invariant highest.end == block and highest.start == max(block - 1 - blocks_back, 0)
    invariant lowest.end == highest.end and lowest.start == highest.start
    invariant length >= width
    invariant if is_the_curves {
      is_clear(samples, window, error, max(block * width, measured_to))
    }

    start = block * width
    highest.advance_end()
    lowest.advance_end()
    if block - highest.start > blocks_back {
      highest.advance_start()
      lowest.advance_start()
    }

    if start + width <= measured_to { continue }
    if max(highs[block] - lowest.value(), highest.value() - lows[block]) < fine {
      proof block_is_clear(trace, outline, window, error, fine, block)
      continue
    }

    if window - shortest < few_lags and moves_less(trace, start, shortest, window, fine) {
      proof if is_the_curves { lags_are_clear(trace, window, shortest, error, fine, start) }
      continue
    }

    // Each pass covers twice as many ends as the last, so that they don't add up to much.
    from = max(start - window, 0)
    measured_to = start + length
    length *= 2
    to = min(max(measured_to, window + 1), trace.heights.size)
    found = mtie.measure(trace.phases(from, to), window)
    proof if is_the_curves { measured(samples, window, start, from, to, found.start) }
    if found.error == error { return from + found.start }
  }

  panic("some window has the curve's error")
}

// Whether each pair that ends in the block from `start`, at a lag from `shortest` to `longest`,
// differs by less than `fine`.
fn moves_less<T: Lane>(
  trace: Trace<T>,
  start: Size,
  shortest: Size,
  longest: Size,
  fine: Int,
) -> Bool {
  claim if result {
    every lag in shortest..longest + 1 { is_calm(trace, start, lag, fine) }
  }

  end = min(start + trace.grid.block, trace.heights.size)
  for lag in shortest..longest + 1 {
    from = max(start - lag, 0)
    if largest_move(trace.heights[from..end], lag).fine() >= fine { return false }
  }

  true
}

// The largest difference of two heights that are `lag` apart.
simd fn largest_move<T: Lane>(heights: [T], lag: Size) -> T {
  claim every at in lag..heights.size {
    (heights[at].fine() - heights[at - lag].fine()).abs() <= result.fine()
  }

  zero = T.of_count(0)
  if lag >= heights.size { return zero }
  (earlier, later) = (heights[..heights.size - lag], heights[lag..])
  var rise = zero, fall = zero
  for at in 0..later.size {
    invariant every done in lag..lag + at {
      -fall.fine() <= heights[done].fine() - heights[done - lag].fine() <= rise.fine()
    }

    rise = rise.raised(later[at], earlier[at])
    fall = fall.raised(earlier[at], later[at])
  }

  if rise > fall { rise } else { fall }
}
