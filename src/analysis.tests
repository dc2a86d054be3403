import ./mask { Breakpoint }

const ns = 1_000_000

fn level_mask() -> Mask {
  Mask([Breakpoint { tau_s: 0.5, limit_ns: 40 }, Breakpoint { tau_s: 1000, limit_ns: 40 }])
}

// This climbs by `height` over 37 intervals, from sample 200.
fn phase_step(height: Phase) -> List<Phase> {
  List.filled_by(500, at => height * (at - 200).clamp(0, 37) / 37)
}

test "a phase step fails at the first window that holds all of it" {
  analysis = analyze(phase_step(40 * ns + 1), 0.5, level_mask())
  expect analysis.worst == Standing { window: 37, error: 40 * ns + 1, limit: 40 * ns }
  expect analysis.worst.exceeds() and analysis.worst_start == 200
}

test "a step that only reaches the mask passes" {
  expect not analyze(phase_step(-40 * ns), 0.5, level_mask()).worst.exceeds()
}
