// Reads a file that has to be checked as a whole before any of it is used. That takes two passes,
// and the file could be damaged between them. So the first keeps a checksum of each part, and the
// second hands on only the parts that still have theirs.
import crc
import error
import io
import tasks
import ./helpers

// It has the file's first `size` bytes.
pub type SteadyFile {
  file: io.File,
  pub readonly size: Size,
  part_bytes: Size,
  checksums: List<u32> = [],
}

// Shows the file's first `size` bytes to `see`, in order. Returns none if it has fewer.
pub fn read_through(
  take file: io.File,
  size: Size,
  see: fn([u8]),
  part_bytes: Size = 1 << 18,
) -> SteadyFile? {
  var steady = SteadyFile { file, size, part_bytes }
  for number in 0..size.ceil_div(part_bytes) {
    part = try steady.read_part(number)
    steady.checksums.push(crc.crc32c(0, part))
    see(part)
  }

  steady
}

fn SteadyFile.read_part(self, number: Size) -> List<u8>? {
  if not tasks.yield_now() { fail helpers.interrupted() }
  at = number * @part_bytes
  @file.read_exact(at, min(@size - at, @part_bytes))
}

// Returns bytes that `see` was shown, or none past the last part. It fails if they've changed.
pub fn SteadyFile.part_at(self, number: Size) -> List<u8>? {
  checksum = try @checksums.get(number)
  found = @read_part(number) catch io.Error(e) { fail e.no_effect_error() }
  if found is some(part) and crc.crc32c(0, part) == checksum { return part }
  fail error.failed("a file changed while it was being read", :damaged, :store)
}

// Reads a SteadyFile at any offsets. It's quickest if they mostly come in order.
pub type Cursor { file: SteadyFile, number: Size? = none, part: List<u8> = [] }

pub fn Cursor.new(take file: SteadyFile) -> Cursor { Cursor { file } }

pub fn Cursor.read_at(edit self, at: Size, edit into: [u8]) {
  require at + into.size <= @file.size

  var done: Size = 0
  while done < into.size {
    number = (at + done) / @file.part_bytes
    if @number != number {
      @part = @file.part_at(number) else panic("it's within the file")
      @number = number
    }

    bytes = @part[(at + done) % @file.part_bytes..].first_items(into.size - done)
    into[done..done + bytes.size].copy_from(bytes)
    done += bytes.size
  }
}
