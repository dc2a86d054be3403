// Reads a capture's file, which has a phase error in nanoseconds on each line.
import error
import streams
import ./units { Nanoseconds, Phase }

const max_samples = 20_000_000
const max_line_bytes = 65_536
const byte_order_mark = "\u{feff}"

// Takes a file in chunks, which may end anywhere.
pub unique type Reader { lines: streams.LineReader, pub readonly count: Size }

pub fn Reader.new() -> Reader {
  Reader { lines: streams.LineReader.new_fail_fast(max_line_bytes), count: 0 }
}

pub fn Reader.add(edit self, chunk: [u8], on_sample: fn(Phase)) {
  @read_lines(copy chunk, is_last: false, on_sample)
}

// Call this at the end of the file.
pub fn Reader.finish(edit self, on_sample: fn(Phase)) {
  claim if succeeds { @count >= 2 }

  @read_lines([], is_last: true, on_sample)
  if @count < 2 { fail bad_capture("A capture needs at least two samples.") }
}

fn Reader.read_lines(edit self, take chunk: List<u8>, is_last: Bool, on_sample: fn(Phase)) {
  while @next_line(edit chunk, is_last) {
    number = @lines.number
    line = if number == 1 { without_mark(@lines.line()).trim() } else { @lines.line().trim() }
    if line.is_empty() or line.starts_with("#") { continue }

    phase = parse_phase(line)
      else fail bad_capture("Line {number} isn't a number of nanoseconds from -1e12 to 1e12.")
    if @count == max_samples {
      fail error.new(413, "A capture may have at most {max_samples} samples.", code: "too_large")
    }

    @count += 1
    on_sample(phase)
  }
}

fn Reader.next_line(edit self, edit chunk: List<u8>, is_last: Bool) -> Bool {
  @lines.next_from_buffer(edit chunk, is_last) catch too_long {
    fail bad_capture("Line {too_long.number} is longer than {max_line_bytes} bytes.")
  }
}

fn without_mark(line: [u8]) -> [u8] { line.strip_prefix(byte_order_mark) else line }

// Programs that print floats write digits far below a femtosecond, so those are rounded off.
fn parse_phase(line: [u8]) -> Phase? {
  text = try line.utf8()
  phase = Nanoseconds.read(text) else Nanoseconds.from_float(try text.to_float(), :half_even)
  Phase.of((try phase).units)
}

pub fn bad_capture(take reason: error.Sentence) -> error.Error {
  error.bad_request(reason, code: "bad_capture")
}
