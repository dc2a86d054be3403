// Captures for the other tests.
import random
import ./analysis { Analysis }
import ./curve
import ./mask { Mask }
import ./piece { Piece }
import ./trace { Grid, Narrow, Scale, Trace, Wide }
import ./units { Interval, Phase }

// Any mix of the things that real clocks do.
pub data Wander { noise: u8, walk: u8, offset: i8, aging: i8, swing: u8, period: u8, seed: u32 }

pub fn Wander.samples(self, count: Size) -> List<Phase> {
  var rng = random.new(@seed), walked = 0, samples = List<Phase>()
  for at in 0..count {
    walked += rng.below(2 * Int(@walk) + 1) - Int(@walk)
    drift = at * Int(@offset) / 7 + at * at * Int(@aging) / 1000
    swing = (F64(at) / (F64(@period) + 1.0)).sin() * F64(@swing) * 10.0
    samples.push(rng.below(Int(@noise) + 1) + walked + drift + swing.to_int_clamped())
  }

  samples
}

// With small blocks, a short capture has as many bands and stretches as a long one really has.
pub data AnyGrid { cell: u8, cells: u8 }

pub fn AnyGrid.grid(self) -> Grid {
  cell = Int(@cell % 5) + 1
  Grid { cell, block: cell * [1, 2, 3, 8, 9, 16, 64][@cells % 7] }
}

pub fn pieces_of(samples: [Phase], grid: Grid = Grid {}) -> List<Piece> {
  scale = Scale.of(samples)
  if scale.is_narrow() {
    curve.of(Trace<Narrow>.of(samples, scale, grid))
  } else {
    curve.of(Trace<Wide>.of(samples, scale, grid))
  }
}

pub fn analysis_of(
  samples: [Phase],
  interval: Interval,
  mask: Mask,
  grid: Grid = Grid {},
) -> Analysis {
  scale = Scale.of(samples)
  if scale.is_narrow() {
    analysis.analyze(Trace<Narrow>.of(samples, scale, grid), interval, mask)
  } else {
    analysis.analyze(Trace<Wide>.of(samples, scale, grid), interval, mask)
  }
}
