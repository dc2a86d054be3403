// The maximum time interval error (MTIE) at one window length.
//
// A window's length is counted in sampling intervals, as in ITU-T G.810. So a window of length n
// holds n + 1 samples.
part proofs/mtie

import ./sliding { Tracker }
import ./units { Phase, Spread, max_phase }

// The largest max-minus-min spread over all positions of a window.
pub spec fn error_at(samples: [Phase], window: Int) -> Int {
  require 0 <= window < samples.size
  claim 0 <= result <= 2 * max_phase

  widest_of(samples, window, samples.size - window)
}

// The error at the length that's one shorter, if there is one.
pub spec fn error_before(samples: [Phase], window: Int) -> Int {
  if 1 <= window <= samples.size { error_at(samples, window - 1) } else { 0 }
}

// The largest spread over just the first few positions.
spec fn widest_of(samples: [Phase], window: Int, positions: Int) -> Int {
  require 0 <= window and 0 <= positions <= samples.size - window
  decreases positions
  claim 0 <= result <= 2 * max_phase

  if positions == 0 { return 0 }
  max(widest_of(samples, window, positions - 1), spread_at(samples, window, positions - 1))
}

pub spec fn spread_at(samples: [Phase], window: Int, start: Int) -> Int {
  require 0 <= window and 0 <= start < samples.size - window

  inside = samples[start..start + window + 1]
  (inside.max() else 0) - (inside.min() else 0)
}

// Whether the window that begins at `start` has this length's error, and no earlier one does.
pub spec fn is_earliest(samples: [Phase], window: Int, start: Int) -> Bool {
  0 <= window
    and 0 <= start < samples.size - window
    and spread_at(samples, window, start) == error_at(samples, window)
    and every earlier in 0..start {
      spread_at(samples, window, earlier) < error_at(samples, window)
    }
}

// The error at one window length, and the first sample of the earliest window that has it.
pub data Measurement { error: Spread, start: Size }

// The plain version tries every position, and looks at every sample there.
pub fn direct_scan(samples: [Phase], window: Size) -> Measurement {
  require window < samples.size
  claim result.error == error_at(samples, window)
  claim is_earliest(samples, window, result.start)

  var widest = Measurement { error: 0, start: 0 }
  for start in 0..samples.size - window {
    invariant widest.error == widest_of(samples, window, start)
    invariant start == 0 or widest.error == spread_at(samples, window, widest.start)
    invariant every earlier in 0..start { spread_at(samples, window, earlier) <= widest.error }
    invariant every earlier in 0..widest.start {
      spread_at(samples, window, earlier) < widest.error
    }

    inside = samples[start..start + window + 1]
    highest = inside.max() else panic("a window has a sample")
    lowest = inside.min() else panic("a window has a sample")
    if highest - lowest > widest.error { widest = Measurement { error: highest - lowest, start } }
  }

  widest
}

// Gives the direct scan's answer in one pass, however long the window is.
pub fn measure(samples: [Phase], window: Size) -> Measurement {
  require window < samples.size
  claim same as direct_scan
  claim result.error == error_at(samples, window) and is_earliest(samples, window, result.start)

  var highest = Tracker(samples, :highest, 0), lowest = Tracker(samples, :lowest, 0)
  for _ in 0..window {
    highest.advance_end()
    lowest.advance_end()
  }

  var widest = Measurement { error: 0, start: 0 }
  for start in 0..samples.size - window {
    invariant widest == direct_scan.after(start).widest

    highest.advance_end()
    lowest.advance_end()
    spread = highest.value() - lowest.value()
    if spread > widest.error { widest = Measurement { error: spread, start } }
    highest.advance_start()
    lowest.advance_start()
  }

  widest
}
