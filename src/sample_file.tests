fn read_in_chunks(file: [u8], chunk_size: Size) -> List<Phase> {
  var reader = Reader(), samples = List<Phase>()
  for chunk in file.chunks(chunk_size) { reader.add(chunk, phase => samples.push(phase)) }
  reader.finish(phase => samples.push(phase))
  samples
}

fn read_all(file: [u8]) -> List<Phase> { read_in_chunks(file, 4096) }

fn refusal(file: [u8]) -> Text {
  _ = read_all(file) catch e { return "{e.status} {e.reason}" }
  "accepted"
}

expect read_all("1\n-2.5\n+.000001\n1.5E3") == [1_000_000, -2_500_000, 1, 1_500_000_000]
expect read_all("0.30000000000000004\n-1.2e-16\n0.0000016\n") == [300_000, 0, 2]

expect read_all("999999999999.999999\n-1e12")
  == [999_999_999_999_999_999, -1_000_000_000_000_000_000]

test "comments, blank lines and Windows' habits are passed over, wherever the chunks end" {
  file = "\u{feff}# counter 2\r\n 1\t\r\n\r\n  # locked\r\n2\r\n"
  expect read_in_chunks(file, each(1..40)) == [1_000_000, 2_000_000]
}

test "a line that isn't a sample is named, and not skipped" {
  bad = each("nan", "inf", "1,5", "1 2", "1e999", "1000000000000.000001", "-", "ns")
  expect refusal("# a\n1\n{bad}\n2\n")
    == "400 Line 3 isn't a number of nanoseconds from -1e12 to 1e12."
}

expect refusal("") == "400 A capture needs at least two samples."
expect refusal("# a\n1\n") == "400 A capture needs at least two samples."
expect refusal("1\n" + "0".repeat(70_000)) == "400 Line 2 is longer than 65536 bytes."

test "there's a limit on the number of samples" {
  var reader = Reader()
  reader.count = max_samples - 1
  reader.add("1\n", _ => {})
  expect reader.add("2\n", _ => {}) fails error.Error { status: 413, .. }
}

test "any samples read back exactly" (samples: List<Phase>, chunk_size: u8) {
  file = samples.map(phase => "{Nanoseconds.units(phase)}").join("\n")
  if samples.size >= 2 { expect read_in_chunks(file, Int(chunk_size) + 1) == samples }
}

test "any bytes are read or refused" (file: List<u8>) {
  expect refusal(file) == "accepted" or refusal(file).starts_with("400 ")
}
