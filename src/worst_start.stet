// Finds where a window with a known error first occurs, by a deque pass over just that part.
import ./mtie { error_at }
import ./sliding { Tracker }
import ./trace { Lane, Trace }
import ./units { Phase, Spread }

// On a steep slope every block spans the error, so then the few lags that have it are tried in
// turn.
const few_lags = 64

// `error` is the curve's at the length `window`, and `shortest` is the first length that has it. So
// the earliest such window ends with two samples that differ by `error`, at a lag between the two.
pub fn find<T: Lane>(trace: Trace<T>, window: Size, shortest: Size, error: Spread) -> Size {
  require shortest <= window < trace.heights.size
  tested claim if is_first_with(trace.all_phases(), shortest, error) {
    plain = mtie.measure(trace.all_phases(), window)
    if plain.error == error { result == plain.start }
  }

  (outline, width) = (trace.outline(), trace.grid.block)
  (highs, lows) = (outline.highs, outline.lows)
  fine = (error / trace.scale.quantum) << trace.scale.fraction_bits()
  var highest = Tracker(highs, :highest, 0), lowest = Tracker(lows, :lowest, 0)
  var measured_to = 0, length: Size = width
  for start in 0..trace.heights.size by width {
    block = start / width
    highest.advance_end()
    lowest.advance_end()
    if block - highest.start > window.ceil_div(width) {
      highest.advance_start()
      lowest.advance_start()
    }

    if start < measured_to { continue }
    if max(highs[block] - lowest.value(), highest.value() - lows[block]) < fine { continue }
    if window - shortest < few_lags {
      end = min(start + width, trace.heights.size)
      if (window - shortest + 1).all_below(k => {
        largest_move(trace.heights[max(start - shortest - k, 0)..end], shortest + k).fine() < fine
      }) {
        continue
      }
    }

    // Each pass covers twice as many ends as the last, so that they don't add up to much.
    from = max(start - window, 0)
    measured_to = start + length
    length *= 2
    to = min(max(measured_to, window + 1), trace.heights.size)
    found = mtie.measure(trace.phases(from, to), window)
    if found.error == error { return from + found.start }
  }

  panic("some window has the curve's error")
}

spec fn is_first_with(samples: [Phase], window: Int, error: Int) -> Bool {
  0 <= window < samples.size
    and error_at(samples, window) == error
    and (window == 0 or error_at(samples, window - 1) < error)
}

// The largest difference of two heights that are `lag` apart.
simd fn largest_move<T: Lane>(heights: [T], lag: Size) -> T {
  zero = T.of_count(0)
  if lag >= heights.size { return zero }
  (earlier, later) = (heights[..heights.size - lag], heights[lag..])
  var rise = zero, fall = zero
  for at in 0..later.size {
    rise = rise.raised(later[at], earlier[at])
    fall = fall.raised(earlier[at], later[at])
  }

  if rise > fall { rise } else { fall }
}
