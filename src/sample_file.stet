// Reads a capture's file, which has a phase error on each line, or `nan` for a missed reading.
import decimal
import error
import masks
import ./units { Phase, Unit }

const max_samples = 20_000_000
const max_line_bytes = 65_536
const byte_order_mark = "\u{feff}"

// Some samples in a row. For each that was missed, `missed` has how many readings come before it.
pub data Batch { readings: List<Phase> = [], missed: List<Size> = [] }

pub fn Batch.clear(edit self) {
  @readings.clear()
  @missed.clear()
}

// Calls `f` with the readings before each missed one, and then with those after the last. It's told
// how many of the batch's samples come before them.
pub fn Batch.each_stretch(self, f: fn(Size, [Phase]) fails error.Error) {
  var from: Size = 0
  for earlier, to in @missed {
    f(from + earlier, @readings[from..to])
    from = to
  }

  f(from + @missed.size, @readings[from..])
}

// Takes a file in chunks, which may end anywhere. `count` is its samples, including the `missed`.
pub type Reader {
  unit: Unit,
  unfinished: List<u8> = [],
  lines: Size = 0,
  pub readonly count: Size = 0,
  pub readonly missed: Size = 0,
}

pub fn Reader.new(unit: Unit) -> Reader { Reader { unit } }

// Adds the samples of the lines that end in this chunk.
pub fn Reader.add(edit self, chunk: [u8], edit batch: Batch) {
  var rest = chunk
  if chunk.find('\n') is some(first) {
    @unfinished.extend(chunk[..first + 1])
    @read_unfinished(edit batch)
    end = (chunk.find_last('\n') else first) + 1
    @read_lines(chunk[first + 1..end], edit batch)
    rest = chunk[end..]
  }

  @unfinished.extend(rest)

  // This refuses the line, whose end may never come.
  if @unfinished.size > max_line_bytes { @read_unfinished(edit batch) }
}

// Call this at the end of the file.
pub fn Reader.finish(edit self, edit batch: Batch) {
  claim if succeeds { @count - @missed >= 2 }

  @read_unfinished(edit batch)
  if @count < 2 { fail bad_capture("A capture needs at least two samples.") }
  if @count - @missed < 2 {
    fail bad_capture("A capture needs at least two readings that aren't nan.")
  }
}

fn Reader.read_unfinished(edit self, edit batch: Batch) {
  line = replace(edit @unfinished, [])
  @read_lines(line, edit batch)
}

fn Reader.read_lines(edit self, text: [u8], edit batch: Batch) {
  var at: Size = 0
  while at < text.size {
    if @unit is :ns {
      before = batch.readings.size
      at = read_usual_lines(text, at, max_samples - @count, edit batch.readings)
      added = batch.readings.size - before
      (@lines, @count) = (@lines + added, @count + added)
      if at == text.size { break }
    }

    line = text[at..].first_items(text[at..].find_or_end('\n') + 1)
    at += line.size
    @read_line(line, edit batch)
  }
}

// Femtoseconds in the last of this many decimal places.
const last_place = [1_000_000, 100_000, 10_000, 1_000, 100, 10, 1]

// The most that's looked at in one line: a sign, 12 digits, a point, 6 more, and CR LF.
const usual_line_bytes = 22

// Reads up to `most` lines that have only a plain decimal number of nanoseconds, and returns where
// it stopped. Twelve digits can't be out of range.
fn read_usual_lines(text: [u8], start: Size, most: Int, edit samples: List<Phase>) -> Size {
  var at = start
  full = samples.size + most
  while samples.size < full and at + usual_line_bytes <= text.size {
    line = text[at..at + usual_line_bytes]
    is_negative = line[0] == '-'
    first = Int(is_negative)
    var end = first, number = 0, places = 0
    while end < 12 + first and line[end].is_digit() {
      number = number * 10 + (line[end] - '0')
      end += 1
    }

    digits = end - first
    if digits == 0 { break }
    if line[end] == '.' {
      end += 1
      while places < 6 and line[end].is_digit() {
        number = number * 10 + (line[end] - '0')
        (end, places) = (end + 1, places + 1)
      }
    }

    if line[end] == '\r' { end += 1 }
    if line[end] != '\n' { break }
    samples.push(number * last_place[places] * (1 - 2 * first))
    at += end + 1

    (head, tail) = (line[..first + digits], line[first + digits..end + 1])
    if head.size <= 8 and tail.size <= 8 {
      at = read_alike(text, at, Layout.of(head), Layout.of(tail), full - samples.size, edit samples)
    }
  }

  at
}

// Up to eight bytes, in which any digit may stand for another. An exclusive or with `pattern`
// leaves a digit's value, and 0 for any other byte that's right. Adding `margin` then sets the top
// bit of one that's wrong.
data Layout { size: WordSize, pattern: u64, margin: u64, kept: u64 }
type WordSize = Int where 1 <= it <= 8

fn Layout.of(bytes: [u8]) -> Layout {
  var pattern: u64 = 0, margin: u64 = 0, kept: u64 = 0
  for byte in reverse bytes {
    pattern = (pattern << 8) | if byte.is_digit() { '0' } else { byte }
    margin = (margin << 8) | if byte.is_digit() { 0x7f - 9 } else { 0x7f }
    kept = (kept << 8) | 0xff
  }

  Layout { size: bytes.size, pattern, margin, kept }
}

inline fn Layout.values(self, word: u64) -> u64 { (word ^ @pattern) & @kept }

inline fn Layout.faults(self, values: u64) -> u64 {
  (values | (values +% @margin)) & 0x8080_8080_8080_8080
}

// Most lines are laid out like the one before. This reads up to `most` that are, given the parts
// before and from its point, and returns where it stopped.
simd fn read_alike(
  text: [u8],
  start: Size,
  head: Layout,
  tail: Layout,
  most: Size,
  edit samples: List<Phase>,
) -> Size {
  (size, is_negative) = (head.size + tail.size, u8.wrap(head.pattern) == '-')
  unused_bits = 64 - 8 * head.size
  var at = start, left = most
  while left >= 16 and at + 16 * 16 + 8 <= text.size {
    lines = text[at..at + 16 * 16 + 8]
    var wholes = [u64(0); 16], fractions = [u64(0); 16], row: [Phase; 16] = [0; 16]
    for k in 0..16 {
      (wholes[k], fractions[k]) = (lines.load_le64(k * size), lines.load_le64(k * size + head.size))
    }

    for k in 0..16 {
      (wholes[k], fractions[k]) = (head.values(wholes[k]), tail.values(fractions[k]))
    }

    faults = masks.bitmask_x16(k => head.faults(wholes[k]) | tail.faults(fractions[k]) != 0)
    for k in 0..16 {
      // The point and one more byte make two zeros before the six decimal places.
      number =
        eight_digits(wholes[k] <<% unused_bits) * 1_000_000 + eight_digits(fractions[k] <<% 8)
      row[k] = if is_negative { -number } else { number }
    }

    if faults != 0 {
      count = faults.trailing_zeros()
      samples.extend(row[..count])
      return at + count * size
    }

    samples.extend(row)
    (at, left) = (at + 16 * size, left - 16)
  }

  at
}

// The number whose digits are these bytes, lowest byte first. Each step joins neighbors in pairs.
inline fn eight_digits(bytes: u64) -> Int {
  twos = ((bytes *% (10 * 0x100 + 1)) >> 8) & 0x00ff_00ff_00ff_00ff
  fours = ((twos *% (100 * 0x1_0000 + 1)) >> 16) & 0x0000_ffff_0000_ffff
  Int((fours *% (10_000 * 0x1_0000_0000 + 1)) >> 32)
}

// Takes any line, with its ending. It adds nothing if that's blank or a comment.
fn Reader.read_line(edit self, whole: [u8], edit batch: Batch) {
  @lines += 1
  if whole.size > max_line_bytes {
    fail bad_capture("Line {@lines} is longer than {max_line_bytes} bytes.")
  }

  line = if @lines == 1 { without_mark(whole).trim() } else { whole.trim() }
  if line.is_empty() or line.starts_with("#") { return }

  phase = parse_phase(line, @unit)
  if phase is none and not is_nan(line) {
    fail bad_capture(
      "Line {@lines} isn't a number of {@unit.plural} from -{@unit.most} to {@unit.most}."
    )
  }

  if @count == max_samples {
    fail error.new(413, "A capture may have at most {max_samples} samples.", code: "too_large")
  }

  @count += 1
  if phase is some(reading) {
    batch.readings.push(reading)
  } else {
    batch.missed.push(batch.readings.size)
    @missed += 1
  }
}

fn is_nan(line: [u8]) -> Bool {
  (line.strip_prefix("+") else line.strip_prefix("-") else line).equals_no_case_ascii("nan")
}

fn without_mark(line: [u8]) -> [u8] { line.strip_prefix(byte_order_mark) else line }

fn parse_phase(line: [u8], unit: Unit) -> Phase? {
  text = try line.utf8()
  Phase.of(try (decimal.read(text, unit.places) else nearest_femtosecond(text, unit)))
}

// Programs that print floats write digits far below a femtosecond, so those are rounded off, with a
// half going to the even one. Returns none if it isn't a number, or doesn't fit.
fn nearest_femtosecond(text: Str, unit: Unit) -> Int? {
  written = try decimal.split(text)
  (digits, exponent) = written.significant()
  whole_digits = digits.size + exponent + unit.places
  if whole_digits < 0 { return 0 }

  var whole = 0
  for at in 0..whole_digits {
    whole = try (try whole.checked_mul(10)).checked_add((digits.get(at) else '0') - '0')
  }

  rest = digits[min(whole_digits, digits.size)..]
  if rest > "5" or (rest == "5" and whole % 2 == 1) { whole = try whole.checked_add(1) }
  if written.is_negative { -whole } else { whole }
}

pub fn bad_capture(take reason: error.Sentence) -> error.Error {
  error.bad_request(reason, code: "bad_capture")
}
