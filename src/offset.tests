import ./clocks { Wander }

fn all_phases<T: Lane>(trace: Trace<T>) -> List<Phase> { trace.phases(0, trace.heights.size) }

fn left_of(samples: [Phase]) -> List<Phase> {
  match packed_samples.unpack_bytes(remove(clocks.trace_of(samples)).packed) {
    :narrow(trace) => all_phases(trace)
    :wide(trace) => all_phases(trace)
  }
}

// Only differences are judged.
fn from_first(samples: [Phase]) -> List<Int> { samples.map(phase => phase - samples[0]) }

fn offset_of(samples: [Phase], sampling: Sampling = :interval(1)) -> i128 {
  remove(clocks.trace_of(samples)).line.micro_ppb(sampling)
}

expect from_first(left_of([0, 21, 46, 61, 80])) == [0, 1, 6, 1, 0]

// The ramp is rounded toward minus infinity, and the offset to the even one.
expect from_first(left_of([0, 0, 1])) == [0, 0, 0] and offset_of([0, 0, 1]) == 0
expect from_first(left_of([0, 0, -1])) == [0, 1, 0] and offset_of([0, 0, -1]) == 0
expect from_first(left_of([0, 0, 3])) == [0, -1, 0] and offset_of([0, 0, 3]) == 2
expect offset_of([0, 0, -3]) == -2 and offset_of([0, 0, 5]) == 2

expect offset_of([0, 7], :rate(30)) == 210 and offset_of([0, 7], :interval(3)) == 2
expect offset_of([0, max_spread], :interval(0.000000001)) == i128(max_spread) * 1_000_000_000

test "what's left is the plain version's, over several batches" (wander: Wander, count: u16) {
  samples = wander.samples(Int(count) % 9_000 + 2)
  expect from_first(left_of(samples)) == from_first(clocks.plain_leveled(samples))
}

// A step in the middle has the steepest line, and a spike beside one is furthest from it.
test "any samples that are within 500 s of each other fit, at either end of the range" (
  are_high: List<Bool>,
  steps: [u8; 2],
) {
  highs = are_high + List.filled(Int(steps[0]) + 1, false) + List.filled(Int(steps[1]) + 1, true)
  (lowest, is_flipped) = (each(-max_phase, max_phase - max_spread), each(false, true))
  samples = highs.map(is_high => Phase(lowest + max_spread * Int(is_high != is_flipped)))
  expect from_first(left_of(samples)) == from_first(clocks.plain_leveled(samples))
}

test "a steady ramp changes nothing that's left" (wander: Wander, count: u8, gain: i32) {
  samples = wander.samples(Int(count) + 2)
  ramped = List<Phase>.filled_by(samples.size, at => samples[at] + at * gain)
  expect left_of(ramped) == left_of(samples)
}
