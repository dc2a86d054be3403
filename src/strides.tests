import math { tau }
import ./clocks { narrow_trace, patterned }
import ./units { Phase }

const any_work = 1 << 40

test "a pattern's stride is found, with its gain" {
  period = each(7, 150, 601, 1_500)
  stride =
    find(narrow_trace(patterned(40_000, period, noise: 3)), any_work) else panic("it has one")
  expect stride.samples % period == 0
  expect (stride.gains[0] - ((50 * stride.samples) << 16)).abs() < 1 << 13
}

test "a tick that's rounded as it's written has its exact size in the gain" {
  samples = List<Phase>.filled_by(40_000, at => (at / 128 * 10_000 + 3) / 7)
  expect (usual_gain(narrow_trace(samples), 128) - (10_000 << 16) / 7).abs() < 1 << 9
}

test "a wander that slips with each stride is given more gains" {
  samples = List<Phase>.filled_by(40_000, at => {
    5_000 * at + (200_000.0 * (tau * F64(at) / 400.13).sin()).to_int_clamped() + at * at % 31
  })

  stride = find(narrow_trace(samples), any_work) else panic("it has one")
  expect stride.samples == 400 and stride.gains.size == 1 + other_gain_count
}

test "there's none if the capture is too short, or a fold would take too long" {
  expect find(narrow_trace(patterned(2_000, 7)), any_work) is none
  expect find(narrow_trace(patterned(40_000, 7)), 1_000) is none
}

test "looking for one doesn't overflow on the widest range" {
  period = each(2, 129, 9_000)
  samples = List<Phase>.filled_by(10_000, at => {
    if at % period < period / 2 { at % 3 - units.max_phase } else { units.max_phase - at % 5 }
  })

  :wide(trace) = clocks.trace_of(samples) else panic("its range is large")
  expect find(trace, any_work) is not none
}
