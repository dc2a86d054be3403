import codec
import ./clocks { Wander }

fn all_phases<T: Lane>(trace: Trace<T>) -> List<Phase> { trace.phases(0, trace.heights.size) }

fn read_back(samples: [Phase], batch_size: Size) -> (List<Phase>, Scale) {
  match clocks.trace_of(samples, batch_size: batch_size) {
    :narrow(trace) => (all_phases(trace), trace.scale)
    :wide(trace) => (all_phases(trace), trace.scale)
  }
}

test "any samples read back exactly" (samples: List<Phase>, batch_size: u8) {
  if not samples.is_empty() { expect read_back(samples, Int(batch_size) + 1).0 == samples }
}

test "a counter's samples read back exactly, and their quantum is found" (
  wander: Wander,
  step: u32,
  batch_size: u8,
) {
  samples = wander.samples(200).map(phase => Phase(phase * step + 5))
  var quantum = 0
  for phase in samples { quantum = (phase - samples[0]).gcd(quantum) }
  (phases, scale) = read_back(samples, Int(batch_size) + 1)
  expect phases == samples and scale.quantum == max(quantum, 1)
}

test "a row's counts may just fit a width, or just not" {
  top = each(0xff, 0xffff, 0xff_ffff, 0xffff_ffff, (1 << 56) - 1, 2 * max_phase - 1) + each(0, 1)
  samples: List<Phase> = [-max_phase, 1 - max_phase, 1 - max_phase, -max_phase, top - max_phase]
  expect read_back(samples, 5).0 == samples
  expect read_back(samples, 3).0 == samples
}

expect read_back([7, 7, 7, 19, 13, 14], 1).0 == [7, 7, 7, 19, 13, 14]

// A capture may be waiting for its check when a new release starts. These bytes are from the
// release that first packed samples, and have two runs.
test "samples that an earlier release packed read the same" {
  parts: List<Text> = [
    "ff",
    "020000000000000049000000000000001e00000000000000",
    "000000000000000001",
    "0001" + "00".repeat(62),
    "020000000000000089000000000000000500000000000000",
    "a8fdffffffffffff02",
    "0059" + "00".repeat(62),
    "0002" + "00".repeat(62),
    "04000000000000006400000000000000acf4ffffffffffff82000000000000000500000000000000",
  ]

  packed = codec.from_hex(parts.join("")) else panic("it's hex")
  expect unpack_bytes(packed) is :narrow(trace) and all_phases(trace) == [100, 130, -2_900, 105]
}
