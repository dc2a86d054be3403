import sim
import streams

fn read_in_chunks(file: [u8], chunk_size: Size, batch_bytes: Size = 100) -> List<Phase> {
  var batcher = Batcher(batch_bytes), place = Place {}, samples = List<Phase>()
  for chunk in file.chunks(chunk_size) {
    if batcher.add(chunk) is some(batch) { samples.append(place.read(batch)) }
  }

  samples.append(place.read(batcher.rest()))
  place.require_enough()
  samples
}

// The plain version has the library split the lines, and reads each in the same way.
fn plain_read(file: [u8]) -> List<Phase> {
  var lines = streams.LineReader.new_fail_fast(max_line_bytes), rest = copy file
  var place = Place {}, samples = List<Phase>()
  loop {
    has_line = lines.next_from_buffer(edit rest, true) catch too_long {
      fail bad_capture("Line {too_long.number} is longer than {max_line_bytes} bytes.")
    }

    if not has_line { break }
    if place.read_line(lines.line_with_ending()) is some(phase) { samples.push(phase) }
  }

  place.require_enough()
  samples
}

fn outcome(read: fn() -> List<Phase> fails error.Error) -> Text {
  samples = read() catch e { return "{e.status} {e.reason}" }
  "{samples}"
}

fn read_all(file: [u8]) -> List<Phase> { read_in_chunks(file, 4096) }

fn refusal(file: [u8]) -> Text {
  _ = read_all(file) catch e { return "{e.status} {e.reason}" }
  "accepted"
}

expect read_all("1\n-2.5\n+.000001\n1.5E3") == [1_000_000, -2_500_000, 1, 1_500_000_000]
expect read_all("0.30000000000000004\n-1.2e-16\n0.0000016\n") == [300_000, 0, 2]

expect read_all("999999999999.999999\n-1e12")
  == [999_999_999_999_999_999, -1_000_000_000_000_000_000]

test "comments, blank lines and Windows' habits are passed over, wherever the chunks end" {
  file = "\u{feff}# counter 2\r\n 1\t\r\n\r\n  # locked\r\n2\r\n"
  expect read_in_chunks(file, each(1..40), each(1, 100)) == [1_000_000, 2_000_000]
}

test "a line that isn't a sample is named, and not skipped" {
  bad = each("nan", "inf", "1,5", "1 2", "1e999", "1000000000000.000001", "-", "ns")
  expect refusal("# a\n1\n{bad}\n2\n")
    == "400 Line 3 isn't a number of nanoseconds from -1e12 to 1e12."
}

expect refusal("") == "400 A capture needs at least two samples."
expect refusal("# a\n1\n") == "400 A capture needs at least two samples."
expect refusal("1\n" + "0".repeat(70_000)) == "400 Line 2 is longer than 65536 bytes."

test "there's a limit on the number of samples" {
  // With comments after them, these lines are read the quick way.
  after = each("", "#\n".repeat(20))
  var place = Place { samples: max_samples - 1 }
  expect place.read("1\n{after}") == [1_000_000]
  expect place.read("2\n{after}") fails error.Error { status: 413, .. }
}

fn any_digits(most: Int) -> Text {
  List.filled_by(Sim.below(most + 1), _ => sim.one_of(["0", "9", "9", "3"])).join("")
}

fn any_line() -> Text {
  sign = sim.one_of(["", "", "", "-", "-", "+", " "])
  fraction = if Sim.below(4) == 0 { "" } else { ".{any_digits(8)}" }
  ending = if Sim.below(40) == 0 {
    sim.one_of([" \n", "\r\r\n", "\r", "e-2\n", "\n\n", "\n#\n", ".\n", "/\n", ":\n"])
  } else {
    sim.one_of(["\n", "\r\n"])
  }

  "{sign}{any_digits(1)}{any_digits(1)}{any_digits(11)}{fraction}{ending}"
}

test "lines are read or refused as the plain version does" (lines: u8, chunk_size: u8) {
  file = List.filled_by(lines % 30, _ => any_line()).join("")
  expect outcome(() => read_in_chunks(file, Int(chunk_size) + 1)) == outcome(() => plain_read(file))
}

test "so are the longest lines" {
  line = "#".repeat(max_line_bytes + each(-2, -1, 0, 1))
  file = "1\n2\n{line}{each("", "\r", "\n", "\r\n3", "\r\r\n")}"
  chunk_size = each(21_847, max_line_bytes + 4, max_line_bytes + 5)
  expect outcome(() => read_in_chunks(file, chunk_size)) == outcome(() => plain_read(file))
}

test "a line with no end is refused before it has all come" {
  var batcher = Batcher(), place = Place {}
  batch = batcher.add("0".repeat(1 << 20)) else panic("that's enough for a batch")
  expect place.read(batch) fails error.Error { status: 400, .. }
}

test "any samples read back exactly" (samples: List<Phase>, chunk_size: u8) {
  file = samples.map(phase => "{Nanoseconds.units(phase)}").join("\n")
  if samples.size >= 2 { expect read_in_chunks(file, Int(chunk_size) + 1) == samples }
}

test "any bytes are read or refused" (file: List<u8>) {
  expect refusal(file) == "accepted" or refusal(file).starts_with("400 ")
}
