import sim
import streams
import ./units { Nanoseconds }

fn batch_of(file: [u8], chunk_size: Size, unit: Unit = :ns) -> Batch {
  var reader = Reader(unit), batch = Batch {}
  for chunk in file.chunks(chunk_size) { reader.add(chunk, edit batch) }
  reader.finish(edit batch)
  batch
}

fn read_in_chunks(file: [u8], chunk_size: Size, unit: Unit = :ns) -> List<Phase> {
  batch = batch_of(file, chunk_size, unit)
  expect batch.missed.is_empty()
  batch.readings
}

// The plain version has the library split the lines, and reads each in the same way.
fn plain_read(file: [u8]) -> Batch {
  var lines = streams.LineReader.new_fail_fast(max_line_bytes), rest = copy file
  var reader = Reader(:ns), batch = Batch {}
  loop {
    has_line = lines.next_from_buffer(edit rest, true) catch too_long {
      fail bad_capture("Line {too_long.number} is longer than {max_line_bytes} bytes.")
    }

    if not has_line { break }
    reader.read_line(lines.line_with_ending(), edit batch)
  }

  reader.finish(edit batch)
  batch
}

fn outcome(read: fn() -> Batch fails error.Error) -> Text {
  batch = read() catch e { return "{e.status} {e.reason}" }
  "{batch}"
}

fn read_all(file: [u8], unit: Unit = :ns) -> List<Phase> { read_in_chunks(file, 4096, unit) }

fn refusal(file: [u8], unit: Unit = :ns) -> Text {
  _ = batch_of(file, 4096, unit) catch e { return "{e.status} {e.reason}" }
  "accepted"
}

expect read_all("1\n-2.5\n+.000001\n1.5E3") == [1_000_000, -2_500_000, 1, 1_500_000_000]
expect read_all("0.30000000000000004\n-1.2e-16\n0.0000016\n") == [300_000, 0, 2]

expect read_all("1e0001\n7e-99999999999999999999\n0e99999") == [10_000_000, 0, 0]
expect refusal("0\n1e99999999999999999999").starts_with("400 Line 2")

expect read_all("999999999999.999999\n-1e12")
  == [999_999_999_999_999_999, -1_000_000_000_000_000_000]

test "a digit below a femtosecond doesn't disturb those above it" {
  expect read_all("999999999999.000060\n999999999999.0000601")
    == [999_999_999_999_000_060, 999_999_999_999_000_060]
}

test "comments, blank lines and Windows' habits are passed over, wherever the chunks end" {
  file = "\u{feff}# counter 2\r\n 1\t\r\n\r\n  # locked\r\n2\r\n"
  expect read_in_chunks(file, each(1..40)) == [1_000_000, 2_000_000]
}

test "a line that isn't a sample is named, and not skipped" {
  bad = each(
    "inf",
    "1,5",
    "1 2",
    "1e999",
    "1000000000000.000001",
    "-",
    "ns",
    "n/a",
    "nan1",
    "--nan",
    "+-nan",
    "- nan",
    "nan nan",
    "nan(1)",
    "na",
  )
  expect refusal("# a\n1\n{bad}\n2\n")
    == "400 Line 3 isn't a number of nanoseconds from -1e12 to 1e12."
}

test "nan is a missed reading, in any unit and wherever the chunks end" {
  file = "\u{feff}nan\n0\n\n# nan\nNaN\r\n-nan\n +NAN\t\n0\n0\nnAn"
  expect batch_of(file, each(1..12), each(Unit.all))
    == Batch { readings: [0, 0, 0], missed: [0, 1, 1, 1, 3] }
}

test "each stretch of readings is given with its place in time" {
  var found = List<(Size, List<Phase>)>()
  Batch { readings: [5, 6, 7], missed: [0, 1, 1] }.each_stretch((at, readings) => {
    found.push((at, copy readings))
  })

  expect found == [(0, []), (1, [5]), (3, []), (4, [6, 7])]
}

expect refusal("nan\n5\nnan") == "400 A capture needs at least two readings that aren't nan."

test "a sample is rounded before its range is tested, and the range is given in its unit" {
  (unit, most, range) = each(
    (Unit.s, "1000.000000000000000", "seconds from -1000 to 1000"),
    (Unit.ms, "1000000.000000000000", "milliseconds from -1e6 to 1e6"),
    (Unit.us, "1000000000.000000000", "microseconds from -1e9 to 1e9"),
    (Unit.ns, "1000000000000.000000", "nanoseconds from -1e12 to 1e12"),
    (Unit.ps, "1000000000000000.000", "picoseconds from -1e15 to 1e15"),
  )
  expect read_all("{most}\n-{most}5", unit) == [units.max_phase, -units.max_phase]
  expect refusal("0\n{each("", "-")}{most}51", unit) == "400 Line 2 isn't a number of {range}."
}

expect refusal("") == "400 A capture needs at least two samples."
expect refusal("# a\n1\n") == "400 A capture needs at least two samples."
expect refusal("1\n" + "0".repeat(70_000)) == "400 Line 2 is longer than 65536 bytes."

test "there's a limit on the number of samples" {
  var reader = Reader(:ns), batch = Batch {}
  reader.count = max_samples - 1
  reader.add("1\n", edit batch)
  expect reader.add("2\n", edit batch) fails error.Error { status: 413, .. }
}

test "missed readings count toward the limit on samples" {
  var reader = Reader { unit: :ns, count: max_samples - 1 }, batch = Batch {}
  reader.add("nan\n", edit batch)
  expect reader.add(each("2\n", "nan\n"), edit batch) fails error.Error { status: 413, .. }
}

test "the limit on samples holds for lines that are read many at a time" {
  room = each(1, 2, 17, 18, 19, 100)
  var reader = Reader { unit: :ns, count: max_samples - room }, batch = Batch {}
  expect reader.add("1\n".repeat(400), edit batch) fails error.Error { status: 413, .. }
  expect batch.readings.size == room
}

fn any_digits(most: Int) -> Text {
  List.filled_by(Sim.below(most + 1), _ => sim.one_of(["0", "9", "9", "3"])).join("")
}

fn any_line() -> Text {
  if Sim.below(10) == 0 { return "nan\n" }
  sign = sim.one_of(["", "", "", "-", "-", "+", " "])
  fraction = if Sim.below(4) == 0 { "" } else { ".{any_digits(8)}" }
  ending = if Sim.below(40) == 0 {
    sim.one_of([" \n", "\r\r\n", "\r", "e-2\n", "\n\n", "\n#\n", ".\n", "/\n", ":\n"])
  } else {
    sim.one_of(["\n", "\r\n"])
  }

  "{sign}{any_digits(1)}{any_digits(1)}{any_digits(11)}{fraction}{ending}"
}

test "lines are read or refused as the plain version does" (lines: u8, chunk_size: u8) {
  file = List.filled_by(lines % 30, _ => any_line()).join("")
  expect outcome(() => batch_of(file, Int(chunk_size) + 1)) == outcome(() => plain_read(file))
}

test "like lines with one byte changed are read or refused as the plain version does" (
  place: u16,
  byte: u8,
) {
  (digits, places) = (Sim.below(10) + 1, Sim.below(8))
  ending = sim.one_of(["\n", "\r\n"])
  var file = List<u8>()
  sign = sim.one_of(["", "-"])
  for _ in 0..160 {
    file.extend(if Sim.below(30) == 0 { "-" } else { sign })
    for k in 0..digits + places {
      if k == digits { file.push('.') }
      file.push(u8('0' + Sim.below(10)))
    }

    file.extend(ending)
  }

  expect batch_of(file, 4096) == plain_read(file)
  file[place % file.size] = sim.one_of([byte, '/', ':', '.', '-', '\n', '\r', '0', 0xb0])
  expect outcome(() => batch_of(file, 4096)) == outcome(() => plain_read(file))
}

test "the longest lines are read or refused as the plain version does" {
  line = "#".repeat(max_line_bytes + each(-2, -1, 0, 1))
  file = "1\n2\n{line}{each("", "\r", "\n", "\r\n3", "\r\r\n")}"
  chunk_size = each(21_847, max_line_bytes + 4, max_line_bytes + 5)
  expect outcome(() => batch_of(file, chunk_size)) == outcome(() => plain_read(file))
}

test "a line with no end is refused before it has all come" {
  var reader = Reader(:ns), batch = Batch {}
  reader.add("0".repeat(max_line_bytes), edit batch)
  expect reader.add("0", edit batch) fails error.Error { status: 400, .. }
}

test "any samples read back exactly" (samples: List<Phase>, chunk_size: u8) {
  file = samples.map(phase => "{Nanoseconds.units(phase)}").join("\n")
  if samples.size >= 2 { expect read_in_chunks(file, Int(chunk_size) + 1) == samples }
}

// How many digits are before the point, if a count of femtoseconds has 19.
table whole_digits(unit: Unit) -> Int {
  :s  => 4
  :ms => 7
  :us => 10
  :ns => 13
  :ps => 16
}

test "a long file of plain numbers is read in its own unit" (number: u8) {
  unit = each(Unit.all)
  phase = Int(number) * 10.pow(19 - whole_digits(unit))
  expect read_all("{number}\n".repeat(200), unit) == List<Phase>.filled(200, phase)
}

// The line is a whole number of femtoseconds and some more digits, with its point anywhere.
test "a sample is its nearest femtosecond, or the even one of two" (phase: Phase, shift: u8) {
  unit = each(Unit.all)
  whole = min(phase.abs(), units.max_phase - 1)
  more = sim.one_of(["", "5", "5{"0".repeat(30)}", "5{"0".repeat(30)}1", "4{"9".repeat(30)}"])
    + any_digits(2)
  is_half = more.trim_chars("0") == "5" and more.starts_with("5")
  nearest = whole + if is_half { whole % 2 } else { Int(more >= "5") }

  (digits, sign) = ("{whole.zero_pad(19)}{more}", if phase < 0 { "-" } else { "" })
  point = Int(shift) % (digits.size + 1)
  exponent = whole_digits(unit) - point
  line = "{sign}{digits[..point]}.{digits[point..]}{if exponent == 0 { "" } else { "e{exponent}" }}"
  expect read_all("0\n{line}", unit) == [0, nearest * if phase < 0 { -1 } else { 1 }]
}

test "any bytes are read or refused" (file: List<u8>) {
  unit = each(Unit.all)
  expect refusal(file, unit) == "accepted" or refusal(file, unit).starts_with("400 ")
}
