import ./clocks { AnyGrid, Faults, Wander, analysis_of }
import ./mask { Breakpoint }
import ./units { Nanoseconds, Phase, Seconds }

const ns = 1_000_000

fn level_mask() -> Mask {
  Mask([Breakpoint { tau_s: 0.5, limit_ns: 40 }, Breakpoint { tau_s: 1000, limit_ns: 40 }])
}

// This climbs by `height` over 37 intervals, from sample 200.
fn phase_step(height: Phase) -> List<Phase> {
  List.filled_by(500, at => height * (at - 200).clamp(0, 37) / 37)
}

test "a phase step fails at the first window that holds all of it" {
  analysis = analysis_of(phase_step(40 * ns + 1), :interval(0.5), level_mask())
  expect analysis.worst == Standing { window: 37, error: 40 * ns + 1, limit: 40 * ns }
  expect analysis.worst.exceeds() and analysis.worst_start == 200
}

test "a step that only reaches the mask passes" {
  expect not analysis_of(phase_step(-40 * ns), :interval(0.5), level_mask()).worst.exceeds()
}

// The plain check makes a deque pass over the whole capture for each length, and judges them in
// order.
test "it names the plain check's worst window" (
  wander: Wander,
  faults: Faults,
  any_grid: AnyGrid,
  ends: [u8; 4],
  step: u8,
) {
  samples = wander.with_faults(300, faults).map(phase => Phase(phase.round_down(Int(step) + 1)))
  first = Int(ends[0]) + 1
  mask = Mask([
    Breakpoint { tau_s: Seconds(first), limit_ns: Nanoseconds.units(Int(ends[2]) + 1) },
    Breakpoint {
      tau_s: Seconds(first + ends[1] + 1),
      limit_ns: Nanoseconds.units(Int(ends[3]) + 1),
    },
  ])

  errors = List<Spread>.filled_by(samples.size, window => mtie.measure(samples, window).error)
  analysis = analysis_of(samples, :interval(1), mask, any_grid.grid())
  expect analysis.worst == verdict.worst_window(errors, :interval(1), mask)
  expect analysis.worst_start == mtie.measure(samples, analysis.worst.window).start
}

test "the earliest of several equal windows is named, at any length" (
  levels: List<u8>,
  any_grid: AnyGrid,
  length: u16,
) {
  if levels.size < 2 { return }
  samples = List<Phase>.filled_by(levels.size * 3, at => Int(levels[at / 3]) / 16)
  window = Int(length) % (samples.size - 1) + 1
  mask = Mask([Breakpoint { tau_s: Seconds(window), limit_ns: 1 }])
  expect analysis_of(samples, :interval(1), mask, any_grid.grid()).worst_start
    == mtie.direct_scan(samples, window).start
}

test "near misses, long before the worst window, don't hide it" (any_grid: AnyGrid) {
  // The first three dips are each one sample too far from their peaks.
  var samples = List<Phase>.filled(700, 0)
  for start in [0, 150, 300] { (samples[start], samples[start + 71]) = (5, -5) }
  (samples[650], samples[651]) = (5, -5)
  mask = Mask([Breakpoint { tau_s: 70, limit_ns: 1 }])
  expect analysis_of(samples, :interval(1), mask, any_grid.grid()).worst_start == 581
}
