import math { tau }
import ./clocks { narrow_trace, patterned }
import ./units { Phase }

const any_budget = 1 << 40

test "a pattern's stride is found, with its gain" {
  period = each(7, 150, 601, 1_500)
  pattern =
    find(narrow_trace(patterned(40_000, period, noise: 3)), any_budget) else panic("it has one")
  expect pattern.stride % period == 0
  expect (pattern.gains[0] - ((50 * pattern.stride) << 16)).abs() < 1 << 13
}

test "a tick that's rounded as it's written has its exact size in the gain" {
  samples = List<Phase>.filled_by(40_000, at => (at / 128 * 10_000 + 3) / 7)
  expect (usual_gain(narrow_trace(samples), 128) - (10_000 << 16) / 7).abs() < 1 << 9
}

test "a wander that slips with each stride is given more gains" {
  samples = List<Phase>.filled_by(40_000, at => {
    5_000 * at + (200_000.0 * (tau * F64(at) / 400.13).sin()).to_int_clamped() + at * at % 31
  })

  pattern = find(narrow_trace(samples), any_budget) else panic("it has one")
  expect pattern.stride == 400 and pattern.gains.size == 1 + other_gain_count
}

test "there's none if the capture is too short, or a fold would take too long" {
  expect find(narrow_trace(patterned(2_000, 7)), any_budget) is none
  expect find(narrow_trace(patterned(40_000, 7)), 1_000) is none
}

test "looking for one doesn't overflow on the widest range" {
  period = each(2, 129, 9_000)
  samples = List<Phase>.filled_by(10_000, at => {
    if at % period < period / 2 { at % 3 - units.max_phase } else { units.max_phase - at % 5 }
  })

  :wide(trace) = clocks.trace_of(samples) else panic("its range is large")
  expect find(trace, any_budget) is not none
}
