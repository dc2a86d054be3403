// Captures for the other tests.
import random
import ./analysis { Analysis }
import ./curve
import ./mask { Mask }
import ./packed_samples { Packer }
import ./piece { Piece }
import ./trace { AnyTrace, Grid, Narrow, Trace }
import ./units { Phase, Sampling, Spread }

// Any mix of the things that real clocks do.
pub data Wander { noise: u8, walk: u8, offset: i8, aging: i8, swing: u8, period: u8, seed: u32 }

pub fn Wander.samples(self, count: Size) -> List<Phase> {
  var rng = random.new(@seed), walked = 0, samples = List<Phase>()
  for at in 0..count {
    walked += rng.below(2 * Int(@walk) + 1) - Int(@walk)
    drift = at * Int(@offset) / 7 + at * at * Int(@aging) / 1000
    swing = (F64(at) / (F64(@period) + 1.0)).sin() * F64(@swing) * 10.0
    samples.push(rng.below(Int(@noise) + 1) + walked + drift + swing.to_int_clamped())
  }

  samples
}

// What goes wrong with a real clock. One that's stuck repeats a reading.
pub type FaultKind = phase_step | spike | frequency_step | stuck
pub data Fault { kind: FaultKind, place: u16, size: i16 }
pub type Faults = List<Fault> where it.size <= 6

pub fn Wander.with_faults(self, count: Size, faults: [Fault]) -> List<Phase> {
  var samples = @samples(count)
  for fault in faults {
    // Small places are drawn most often, so this scatters them.
    (from, size) = (Int(fault.place) * 4_095 % count, Int(fault.size))
    match fault.kind {
      :phase_step => for at in from..count { samples[at] += size * 10 }
      :spike => samples[from] += size * 100
      :frequency_step => for at in from..count { samples[at] += (at - from) * size / 64 }
      :stuck => for at in from..min(from + size.abs(), count) { samples[at] = samples[from] }
    }
  }

  samples
}

// A clock that gains 50 a sample, with a sawtooth of this period that falls by far more.
pub fn patterned(count: Size, period: Size, noise: Size = 1) -> List<Phase> {
  var rng = random.new(1)
  List.filled_by(count, at => 50 * at + at % period * 7 + rng.below(noise))
}

// The error at every length, from every pair of samples. It shares nothing with the server's way.
pub fn plain_curve(samples: [Phase]) -> List<Spread> {
  var errors = List<Spread>(), largest = 0
  for lag in 0..samples.size {
    for at in lag..samples.size {
      difference = samples[at] - samples[at - lag]
      if difference > largest { largest = difference }
      if -difference > largest { largest = -difference }
    }

    errors.push(largest)
  }

  errors
}

// The least-squares slope as a fraction, by the textbook's distances from the two means. Each of
// those is multiplied by the number of samples, to keep it whole.
pub fn plain_slope(samples: [Phase]) -> (i128, i128) {
  n = i128(samples.size)
  total = samples.sum(phase => i128(phase))
  var covariance: i128 = 0, variance: i128 = 0
  for k, phase in samples {
    across = n * k - n * (n - 1) / 2
    covariance += across * (n * phase - total)
    variance += across * across
  }

  (covariance, variance)
}

// Each sample less its number times that slope, rounded down. They're moved to be around zero.
pub fn plain_leveled(samples: [Phase]) -> List<Phase> {
  (covariance, variance) = plain_slope(samples)
  left = List.filled_by(samples.size, k => samples[k] - (covariance * k).floor_div(variance))
  middle = ((left.min() else panic("it has two")) + (left.max() else panic("it has two"))) / 2
  left.map(phase => Phase(Int(phase - middle)))
}

// The samples that are judged, the place of the first, and how many of them were filled in.
pub data Filled { first: Size, samples: List<Phase>, count: Size }

// Each line looks for the nearest reading on each side, and is left out if there isn't one.
pub fn plain_filled(lines: [Phase?]) -> Filled {
  var found = Filled { first: 0, samples: [], count: 0 }
  for at, line in lines {
    from = lines[..at + 1].find_last_where(it => it is not none) else continue
    to = at + (lines[at..].find_where(it => it is not none) else continue)
    (some(a), some(b)) = (lines[from], lines[to]) else panic("those are readings")
    if found.samples.is_empty() { found.first = at }
    if line is none { found.count += 1 }
    found.samples.push(line else a + Int((i128(at - from) * (b - a)).floor_div(to - from)))
  }

  found
}

// With small blocks, a short capture has as many bands and stretches as a long one really has.
pub data AnyGrid { cell: u8, cells: u8 }

pub fn AnyGrid.grid(self) -> Grid {
  cell = Int(@cell % 5) + 1
  Grid { cell, block: cell * [1, 2, 3, 8, 9, 16, 64][@cells % 7] }
}

// This goes by way of the packed form, as the server does.
pub fn trace_of(samples: [Phase], grid: Grid = Grid {}, batch_size: Size = 100) -> AnyTrace {
  var packer = Packer(), packed = List<u8>()
  for batch in samples.chunks(batch_size) { packed.append(packer.add(batch)) }
  packed.append(packer.finish())
  packed_samples.unpack_bytes(packed, grid)
}

pub fn narrow_trace(samples: [Phase]) -> Trace<Narrow> {
  :narrow(trace) = trace_of(samples) else panic("its range is small")
  trace
}

pub fn pieces_of(samples: [Phase], grid: Grid = Grid {}) -> List<Piece> {
  pieces_in(trace_of(samples, grid))
}

pub fn pieces_in(any_trace: AnyTrace) -> List<Piece> {
  match any_trace {
    :narrow(trace) => curve.of(trace)
    :wide(trace) => curve.of(trace)
  }
}

pub fn analysis_of(
  samples: [Phase],
  sampling: Sampling,
  mask: Mask,
  grid: Grid = Grid {},
) -> Analysis {
  analysis.of(trace_of(samples, grid), sampling, mask)
}
