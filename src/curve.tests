import random
import ./units { max_phase }

fn scanned(samples: [Phase]) -> List<Spread> {
  List.filled_by(samples.size, window => mtie.direct_scan(samples, window).error)
}

expect of([7]) == [0]
expect of([4, 4, 4]) == [0, 0, 0]
expect of([0, 3, 1, -2, 2, 6]) == [0, 4, 8, 8, 8, 8]
expect of([0, -2, -4, -6]) == [0, 2, 4, 6]

// Any mix of the things that real clocks do.
data Wander { noise: u8, walk: u8, offset: i8, aging: i8, swing: u8, period: u8, seed: u32 }

fn Wander.samples(self, count: Size) -> List<Phase> {
  var rng = random.new(@seed), walked = 0, samples = List<Phase>()
  for at in 0..count {
    walked += rng.below(2 * Int(@walk) + 1) - Int(@walk)
    drift = at * Int(@offset) / 7 + at * at * Int(@aging) / 1000
    swing = (F64(at) / (F64(@period) + 1.0)).sin() * F64(@swing) * 10.0
    samples.push(rng.below(Int(@noise) + 1) + walked + drift + swing.to_int_clamped())
  }

  samples
}

test "every window has the direct scan's error" (wander: Wander, size: u8) {
  samples = wander.samples(Int(size) + 1)
  expect of(samples) == scanned(samples)
}

test "so it has for any samples at all" (samples: List<Phase>) {
  few = samples.first_items(200)
  if not few.is_empty() { expect of(few) == scanned(few) }
}

test "the steepest drift doesn't overflow" {
  ramp = List<Phase>.filled_by(41, at => max_phase / 20 * (at - 20))
  jump = List<Phase>.filled_by(41, at => if at == 0 {
    max_phase
  } else if at < 37 {
    0
  } else {
    -max_phase
  })

  for samples in [ramp, jump] { expect of(samples) == scanned(samples) }
}

test "a long capture has the error that one pass finds" (wander: Wander, lengths: [u16; 8]) {
  samples = wander.samples(3_000)
  errors = of(samples)
  for length in lengths {
    window = Int(length) % samples.size
    expect errors[window] == mtie.measure(samples, window).error
  }
}
