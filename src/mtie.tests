test "a window of length n holds n + 1 samples" {
  samples: List<Phase> = [0, 3, 1, -2, 2, 6]
  expect measure(samples, 0) == Measurement { error: 0, start: 0 }
  expect measure(samples, 1) == Measurement { error: 4, start: 3 }
  expect measure(samples, 2) == Measurement { error: 8, start: 3 }
  expect measure(samples, 5) == Measurement { error: 8, start: 0 }
}

test "the furthest phases have an exact spread" {
  expect measure([max_phase, -max_phase], 1).error == 2 * max_phase
}

test "the deques give the direct scan's answer, with many ties" (levels: List<u8>, length: u16) {
  samples = List<Phase>.filled_by(levels.size, at => Int(levels[at] % 5) - 2)
  if samples.is_empty() { return }
  window = Int(length) % samples.size
  expect measure(samples, window) == direct_scan(samples, window)
}
