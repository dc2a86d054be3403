// Reads a capture's file, which has a phase error in nanoseconds on each line.
import error
import ./units { Nanoseconds, Phase }

const max_samples = 20_000_000
const max_line_bytes = 65_536
const byte_order_mark = "\u{feff}"

// Gathers a file's chunks, which may end anywhere, into batches of whole lines.
pub type Batcher { waiting: List<u8>, batch_bytes: Size }

pub fn Batcher.new(batch_bytes: Size = 256 << 10) -> Batcher {
  Batcher { waiting: [], batch_bytes }
}

// Returns a batch once there's enough for one.
pub fn Batcher.add(edit self, chunk: [u8]) -> List<u8>? {
  if @waiting.size + chunk.size < @batch_bytes {
    @waiting.extend(chunk)
    return none
  }

  end = if chunk.find_last('\n') is some(at) { at + 1 } else { chunk.size }
  @waiting.extend(chunk[..end])
  batch = @whole_lines()
  @waiting.reserve(batch.size + chunk.size)
  @waiting.extend(chunk[end..])
  batch
}

// Takes out all but an unfinished line. If that's already too long, it goes too, to be refused.
pub fn Batcher.whole_lines(edit self) -> List<u8> {
  end = (@waiting.find_last('\n') else -1) + 1
  if @waiting.size - end > max_line_bytes { return @rest() }
  unfinished = @waiting.split_off(end)
  replace(edit @waiting, unfinished)
}

// The last batch, at the end of the file.
pub fn Batcher.rest(edit self) -> List<u8> { replace(edit @waiting, []) }

// How much of a file has been read.
pub data Place { lines: Size = 0, samples: Size = 0 }

// Returns the samples of the next batch.
pub fn Place.read(edit self, batch: [u8]) -> List<Phase> {
  var samples = List<Phase>(), at: Size = 0
  samples.reserve(batch.size / 6)
  while at < batch.size {
    before = samples.size
    at = read_usual_lines(batch, at, max_samples - @samples, edit samples)
    (@lines, @samples) = (@lines + samples.size - before, @samples + samples.size - before)
    if at == batch.size { break }

    line = batch[at..].first_items(batch[at..].find_or_end('\n') + 1)
    at += line.size
    if @read_line(line) is some(phase) { samples.push(phase) }
  }

  samples
}

// Call this at the end of the file.
pub fn Place.require_enough(self) {
  claim if succeeds { @samples >= 2 }

  if @samples < 2 { fail bad_capture("A capture needs at least two samples.") }
}

// Femtoseconds in the last of this many decimal places.
const last_place = [1_000_000, 100_000, 10_000, 1_000, 100, 10, 1]

// The most that's looked at in one line: a sign, 12 digits, a point, 6 more, and CR LF.
const usual_line_bytes = 22

// Reads up to `most` lines that have only a plain decimal number, and returns where it stopped.
// Twelve digits can't be out of range.
fn read_usual_lines(text: [u8], start: Size, most: Int, edit samples: List<Phase>) -> Size {
  var at = start
  for _ in 0..most {
    if at + usual_line_bytes > text.size { break }
    line = text[at..at + usual_line_bytes]
    is_negative = line[0] == '-'
    first = Int(is_negative)
    var end = first, number = 0, places = 0
    while end < 12 + first and line[end].is_digit() {
      number = number * 10 + (line[end] - '0')
      end += 1
    }

    if end == first { break }
    if line[end] == '.' {
      end += 1
      while places < 6 and line[end].is_digit() {
        number = number * 10 + (line[end] - '0')
        (end, places) = (end + 1, places + 1)
      }
    }

    if line[end] == '\r' { end += 1 }
    if line[end] != '\n' { break }
    samples.push(number * last_place[places] * (1 - 2 * first))
    at += end + 1
  }

  at
}

// Takes any line, with its ending. Returns none if it's blank or a comment.
fn Place.read_line(edit self, whole: [u8]) -> Phase? {
  @lines += 1
  if whole.size > max_line_bytes {
    fail bad_capture("Line {@lines} is longer than {max_line_bytes} bytes.")
  }

  line = if @lines == 1 { without_mark(whole).trim() } else { whole.trim() }
  if line.is_empty() or line.starts_with("#") { return none }

  phase = parse_phase(line)
    else fail bad_capture("Line {@lines} isn't a number of nanoseconds from -1e12 to 1e12.")
  if @samples == max_samples {
    fail error.new(413, "A capture may have at most {max_samples} samples.", code: "too_large")
  }

  @samples += 1
  phase
}

fn without_mark(line: [u8]) -> [u8] { line.strip_prefix(byte_order_mark) else line }

// Programs that print floats write digits far below a femtosecond, so those are rounded off.
fn parse_phase(line: [u8]) -> Phase? {
  text = try line.utf8()
  phase = Nanoseconds.read(text) else Nanoseconds.from_float(try text.to_float(), :half_even)
  Phase.of((try phase).units)
}

pub fn bad_capture(take reason: error.Sentence) -> error.Error {
  error.bad_request(reason, code: "bad_capture")
}
