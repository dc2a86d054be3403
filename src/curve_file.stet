// A stored curve. Its file has the error at each window length, from 0 up, as a count of
// femtoseconds in 8 little-endian bytes.
import streams
import ./units { Spread }

pub const bytes_per_window = 8
const windows_per_chunk = 8_192

// Returns the file's next chunk, which begins at `window`, or none at its end.
pub fn next_chunk(errors: [Spread], edit window: Size) -> List<u8>? {
  if window >= errors.size { return none }

  end = min(window + windows_per_chunk, errors.size)
  var chunk = List<u8>()
  for error in errors[window..end] { chunk.put_le64(u64(error)) }
  window = end
  chunk
}

// Takes the file's bytes in chunks, which may end anywhere.
pub unique type Reader { unread: streams.Buffer }

pub fn Reader.new() -> Reader { Reader { unread: streams.Buffer() } }

pub fn Reader.add(edit self, chunk: [u8], on_error: fn(Spread)) {
  @unread.push(chunk)
  while @unread.buffered().le64(0) is some(error) {
    @unread.skip(bytes_per_window)
    on_error(Spread(error))
  }
}
