import ./clocks { AnyGrid, Faults, Wander, plain_curve }
import ./fold { Gain, max_gain }
import ./hints
import ./trace { Grid }
import ./units { max_phase }

fn found(samples: [Phase], grid: Grid = Grid {}) -> List<Spread> {
  clocks.pieces_of(samples, grid).flat_map(piece => piece.errors())
}

fn scanned(samples: [Phase]) -> List<Spread> {
  List.filled_by(samples.size, window => mtie.direct_scan(samples, window).error)
}

// The deque pass is proved to give the direct scan's answer, and is quick enough for more samples.
fn measured(samples: [Phase]) -> List<Spread> {
  List.filled_by(samples.size, window => mtie.measure(samples, window).error)
}

expect found([7]) == [0]
expect found([4, 4, 4]) == [0, 0, 0]
expect found([0, 3, 1, -2, 2, 6]) == [0, 4, 8, 8, 8, 8]
expect found([0, -2, -4, -6]) == [0, 2, 4, 6]

test "every window has the direct scan's error" (wander: Wander, size: u8) {
  samples = wander.samples(Int(size) + 1)
  expect found(samples) == scanned(samples)
}

test "the curve is exact with many blocks" (wander: Wander, size: u8, any_grid: AnyGrid) {
  samples = wander.samples(Int(size) + 200)
  expect found(samples, any_grid.grid()) == measured(samples)
}

test "the curve is exact when the clock fails" (wander: Wander, faults: Faults, any_grid: AnyGrid) {
  samples = wander.with_faults(300, faults)
  errors = measured(samples)
  expect found(samples, any_grid.grid()) == errors and plain_curve(samples) == errors
}

test "the curve is exact when the clock is read by a coarse counter" (
  wander: Wander,
  tick: u8,
  any_grid: AnyGrid,
) {
  quantum = Int(tick) + 1
  samples = wander.samples(300).map(phase => Phase(phase.round_down(quantum) + 7))
  expect found(samples, any_grid.grid()) == measured(samples)
}

test "the curve is exact when the samples' range needs over 32 bits" (
  wander: Wander,
  bits: u8,
  any_grid: AnyGrid,
) {
  // The wandering itself takes up to 17 bits.
  gain = 1 << (Int(bits) % 43)
  coarse = wander.samples(300)
  samples = List<Phase>.filled_by(coarse.size, at => coarse[at] * gain + at * at % 3)
  expect found(samples, any_grid.grid()) == measured(samples)
}

fn found_with_tilt(samples: [Phase], grid: Grid) -> List<Spread> {
  clocks.pieces_in(hints.with_tilt(clocks.trace_of(samples, grid)))
    .flat_map(piece => piece.errors())
}

test "the curve is exact with a tilt, when a counter's readings have lost their offset" (
  wander: Wander,
  faults: Faults,
  any_grid: AnyGrid,
) {
  moving = each(wander, Wander { ..wander, walk: 0, offset: 0, aging: 0, swing: 0 })
  samples = clocks.plain_leveled(moving.with_faults(300, faults).map(it => Phase(it / 16 * 1_000)))
  expect found_with_tilt(samples, any_grid.grid()) == plain_curve(samples)
}

fn found_with_tick(samples: [Phase], grid: Grid) -> List<Spread> {
  clocks.pieces_in(hints.with_tick(clocks.trace_of(samples, grid)))
    .flat_map(piece => piece.errors())
}

// Each run of missed readings has a place and a length.
type Runs = List<(u8, u8)> where it.size <= 12

// A counter's readings in ticks of `tick`, with these runs filled in.
fn with_runs(readings: [Phase], tick: Int, runs: [(u8, u8)]) -> List<Phase> {
  var lines = readings.map(phase => some(Phase(phase.floor_div(16) * tick)))
  for (place, length) in runs {
    from = Int(place) * 37 % 256 + 1
    lines[from..from + Int(length) % 40 + 1].fill(none)
  }

  clocks.plain_filled(lines).samples
}

test "the curve is exact with a tick, when a counter's missed readings have been filled in" (
  wander: Wander,
  faults: Faults,
  runs: Runs,
  any_grid: AnyGrid,
) {
  moving = each(wander, Wander { ..wander, noise: wander.noise % 8, walk: 0, aging: 0, swing: 0 })
  samples = with_runs(moving.with_faults(300, faults), each(3, 1_000, 1 << 40), runs)
  expect found_with_tick(samples, any_grid.grid()) == plain_curve(samples)
}

test "the tick is found, though filled samples aren't on it" {
  samples = with_runs(List.filled_by(300, at => at * 5 + at * at % 23), 1_000, [(1, 5), (3, 30)])
  :narrow(trace) = hints.with_tick(clocks.trace_of(samples)) else panic("its range is small")
  expect trace.scale.quantum == 1 and trace.scale.spread(trace.tick else 0) == 1_000
}

test "the curve is exact for any samples at all" (samples: List<Phase>, any_grid: AnyGrid) {
  few = samples.first_items(200)
  if few.is_empty() { return }
  expect found(few) == scanned(few) and found(few, any_grid.grid()) == scanned(few)
  expect found_with_tilt(few, any_grid.grid()) == scanned(few)
  expect found_with_tick(few, any_grid.grid()) == scanned(few)
}

test "a range may be just within 32 bits, or just past them" {
  top = Int(i32.max_value()) + each(0, 1)
  samples: List<Phase> = [1, top, 0, 5, top - 1, top]
  expect found(samples) == scanned(samples)
}

test "the steepest drift doesn't overflow" {
  ramp = List<Phase>.filled_by(41, at => max_phase / 20 * (at - 20))
  jump = List<Phase>.filled_by(41, at => if at == 0 {
    max_phase
  } else if at < 37 {
    0
  } else {
    -max_phase
  })

  for samples in [ramp, jump] { expect found(samples) == scanned(samples) }
}

test "the widest range doesn't overflow, with the steepest slopes along whole blocks" {
  period = each(2, 4_096, 8_192, 12_000)
  samples = List<Phase>.filled_by(9_000, at => {
    if at % period < period / 2 { at % 3 - max_phase } else { max_phase - at % 5 }
  })

  errors = found(samples)
  for window in [1, 2, 4_095, 4_096, 8_999] {
    expect errors[window] == mtie.measure(samples, window).error
  }
}

test "rounding the widest range to the largest tick doesn't overflow" {
  tick = 1 << 57
  samples = List<Phase>.filled_by(9_000, at => {
    if at == 8_999 {
      max_phase
    } else {
      at / 32 % 2 * 13 * tick + at / 4_000 % 2 * tick * Int(at / 32 % 2 == 0) - max_phase
    }
  })

  expect found_with_tick(samples, Grid {}) == found(samples)
}

test "a long capture has the error that one pass finds" (wander: Wander, lengths: [u16; 8]) {
  samples = wander.samples(9_000)
  errors = found(samples)
  for length in lengths {
    window = Int(length) % samples.size
    expect errors[window] == mtie.measure(samples, window).error
  }
}

// Its blocks have 4,096 samples. test/failing_clocks.stet does the same for more of them.
test "with the server's grid, a failing clock's whole curve is exact" (
  wander: Wander,
  faults: Faults,
  past_two_blocks: u8,
) {
  set_time_limit(120s)
  samples = wander.with_faults(8_192 + Int(past_two_blocks), faults)
  expect found(samples) == plain_curve(samples)
}

// A gain is a few quanta, or nothing like the clock's.
data AnyPattern { stride: u8, usual: i16, others: [Gain; 2], count: u8 }

fn AnyPattern.pattern(self) -> Pattern {
  gains: List<Gain> = [Int(@usual) << 12]
  Pattern { stride: Int(@stride) % 70 + 1, gains: gains + @others[..Int(@count % 3)] }
}

fn folded(samples: [Phase], pattern: Pattern, grid: Grid = Grid {}) -> List<Spread> {
  pieces = match clocks.trace_of(samples, grid) {
    :narrow(trace) => of(trace, pattern)
    :wide(trace) => of(trace, pattern)
  }

  pieces.flat_map(piece => piece.errors())
}

test "a fold's curve is exact at any stride" (
  wander: Wander,
  faults: Faults,
  any_pattern: AnyPattern,
  any_grid: AnyGrid,
) {
  fine = wander.with_faults(700, faults)
  samples = match each(0..3) {
    0 => fine
    1 => fine.map(phase => Phase(phase.round_down(37)))
    else => List<Phase>.filled_by(fine.size, at => (fine[at] << 36) + at * at % 3)
  }

  expect folded(samples, any_pattern.pattern(), any_grid.grid()) == plain_curve(samples)
}

test "a fold's curve is exact for any samples at all" (
  samples: List<Phase>,
  any_pattern: AnyPattern,
) {
  few = samples.first_items(200)
  if few.is_empty() { return }
  expect folded(few, any_pattern.pattern()) == scanned(few)
}

test "a fold's curve is exact where the stride fits, so that most pairs are ruled out" (
  period: u8,
  noise: u8,
) {
  (stride, sign) = (Int(period) % 100 + 1, each(1, -1))
  samples = clocks.patterned(5_000, stride, Int(noise) + 1).map(phase => Phase(sign * phase))
  gains: List<Gain> = [(sign * 50 * stride) << 16]
  expect folded(samples, Pattern { stride, gains }) == plain_curve(samples)
}

test "a fold of the widest range doesn't overflow, at the largest gains" {
  (period, stride, gain) = (each(2, 64, 300), each(1, 7), each(max_gain, -max_gain, 0))
  samples = List<Phase>.filled_by(600, at => {
    if at % period < period / 2 { at % 3 - max_phase } else { max_phase - at % 5 }
  })

  expect folded(samples, Pattern { stride, gains: [gain, -gain] }) == plain_curve(samples)
}
