import random

fn scanned(samples: [Phase]) -> List<Spread> {
  List.filled_by(samples.size, window => mtie.direct_scan(samples, window).error)
}

expect of([7]) == [0]
expect of([4, 4, 4]) == [0, 0, 0]
expect of([0, 3, 1, -2, 2, 6]) == [0, 4, 8, 8, 8, 8]
expect of([0, -2, -4, -6]) == [0, 2, 4, 6]

// Any mix of the things that real clocks do.
data Wander { noise: u8, walk: u8, offset: i8, aging: i8, swing: u8, period: u8, seed: u32 }

fn Wander.samples(self, count: Size) -> List<Phase> {
  var rng = random.new(@seed), walked = 0, samples = List<Phase>()
  for at in 0..count {
    walked += rng.below(2 * Int(@walk) + 1) - Int(@walk)
    drift = at * Int(@offset) / 7 + at * at * Int(@aging) / 1000
    swing = (F64(at) / (F64(@period) + 1.0)).sin() * F64(@swing) * 10.0
    samples.push(rng.below(Int(@noise) + 1) + walked + drift + swing.to_int_clamped())
  }

  samples
}

test "every window has the direct scan's error" (wander: Wander, size: u8) {
  samples = wander.samples(Int(size) + 1)
  expect of(samples) == scanned(samples)
}
