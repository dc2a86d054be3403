import ./clocks { Wander, narrow_trace, patterned }

const unit = 1 << 16  // A narrow trace's quantum, in fine units.

test "a comb has the samples that are a stride apart, and then the last" (
  wander: Wander,
  stride: u8,
  first: u8,
) {
  (trace, length) = (narrow_trace(wander.samples(1_000)), Int(stride) + 1)
  comb = Fold(trace, Pattern { stride: length, gains: [0] }).comb(Int(first))
  expect comb == List.filled_by(end_teeth, it => trace.heights[min(Int(first) + it * length, 999)])
}

test "at a pattern's own stride, a comb's top is the level of its first tooth" {
  samples = patterned(20_000, 100)
  fold = Fold(narrow_trace(samples), Pattern { stride: 100, gains: [5_000 * unit] })
  [side] = fold.along else panic("it has one gain")
  expect side.is_rising and side.runs.size == 14 and side.ends.size == 7
  for lane, top in side.runs[2].tops { expect top == -samples[3_200 + lane] * unit }
  expect side.ends[1][1..100] == samples[3_201..3_300].map(phase => phase * unit)

  // The sawtooth falls after each stride's last sample, so no rise starts there or ends next.
  expect side.runs[3].tops[35] == -max_level and side.ends[1][100] == -max_level
  expect fold.setback == (99 * 7 - 50) * unit
}
