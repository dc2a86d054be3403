// What the scripts compare the server's errors with.

// This shares nothing with the server's way. Each round doubles the stretch that `highs` and `lows`
// cover, until it's a window's.
pub fn expected_error(samples: [Int], window: Int) -> F64 {
  var highs = copy samples, lows = copy samples, covered = 0
  while covered < window {
    step = min(covered + 1, window - covered)
    highs = List.filled_by(highs.size - step, at => max(highs[at], highs[at + step]))
    lows = List.filled_by(lows.size - step, at => min(lows[at], lows[at + step]))
    covered += step
  }

  F64(List.filled_by(highs.size, at => highs[at] - lows[at]).max() else panic("a window fits"))
}
