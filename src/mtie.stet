// The maximum time interval error (MTIE) at one window length.
//
// A window's length is counted in sampling intervals, as in ITU-T G.810. So a window of length n
// holds n + 1 samples.
import ./sliding { Tracker }
import ./units { Phase, Spread }

// The error at one window length, and the first sample of the earliest window that has it.
pub data Measurement { error: Spread, start: Size }

// The definition: try every position, and look at every sample there.
pub fn direct_scan(samples: [Phase], window: Size) -> Measurement {
  require window < samples.size
  claim result.start + window < samples.size

  var widest = Measurement { error: 0, start: 0 }
  for start in 0..samples.size - window {
    inside = samples[start..start + window + 1]
    highest = inside.max() else panic("a window has a sample")
    lowest = inside.min() else panic("a window has a sample")
    if highest - lowest > widest.error { widest = Measurement { error: highest - lowest, start } }
  }

  widest
}

// Gives the direct scan's answer in one pass, however long the window is.
pub fn measure(samples: [Phase], window: Size) -> Measurement {
  require window < samples.size
  claim same as direct_scan

  var highest = Tracker(samples, :highest, 0), lowest = Tracker(samples, :lowest, 0)
  for _ in 0..window {
    highest.advance_end()
    lowest.advance_end()
  }

  var widest = Measurement { error: 0, start: 0 }
  for start in 0..samples.size - window {
    invariant widest == direct_scan.after(start).widest

    highest.advance_end()
    lowest.advance_end()
    spread = highest.value() - lowest.value()
    if spread > widest.error { widest = Measurement { error: spread, start } }
    highest.advance_start()
    lowest.advance_start()
  }

  widest
}
