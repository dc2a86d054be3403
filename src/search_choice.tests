import math { tau }
import ./clocks { narrow_trace, patterned }
import ./units { Phase }

test "a drifting clock is folded if it has a pattern, and not if it only has noise" {
  expect faster_pattern(narrow_trace(patterned(140_000, 1, noise: 200))) is none

  noisy = patterned(140_000, 1, noise: 200)
  held = List.filled_by(noisy.size, at => noisy[at - at % 30])
  expect faster_pattern(narrow_trace(held)) is some(pattern) and pattern.stride % 30 == 0
}

const any_budget = 1 << 40

test "a pattern's stride is found, with its gain" {
  period = each(7, 150, 601, 1_500)
  pattern = find_pattern(narrow_trace(patterned(40_000, period, noise: 3)), any_budget)
    else panic("it has one")
  expect pattern.stride % period == 0
  expect (pattern.gains[0] - ((50 * pattern.stride) << 16)).abs() < 1 << 13
}

test "a tick that's rounded as it's written has its exact size in the gain" {
  samples = List<Phase>.filled_by(40_000, at => (at / 128 * 10_000 + 3) / 7)
  expect (usual_gain(narrow_trace(samples), 128) - (10_000 << 16) / 7).abs() < 1 << 9
}

test "a wander that slips with each stride is given more gains" {
  samples = List<Phase>.filled_by(40_000, at => {
    5_000 * at + (200_000.0 * (tau * F64(at) / 400.13).sin()).to_int_clamped() + at * at % 31
  })

  pattern = find_pattern(narrow_trace(samples), any_budget) else panic("it has one")
  expect pattern.stride == 400 and pattern.gains.size == 1 + other_gain_count
}

test "there's no pattern if the capture is too short, or a fold would take too long" {
  expect find_pattern(narrow_trace(patterned(2_000, 7)), any_budget) is none
  expect find_pattern(narrow_trace(patterned(40_000, 7)), 1_000) is none
}

test "looking for a pattern doesn't overflow on the widest range" {
  period = each(2, 129, 9_000)
  samples = List<Phase>.filled_by(10_000, at => {
    if at % period < period / 2 { at % 3 - units.max_phase } else { units.max_phase - at % 5 }
  })

  :wide(trace) = clocks.trace_of(samples) else panic("its range is large")
  expect find_pattern(trace, any_budget) is not none
}
