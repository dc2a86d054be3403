// A capture's *work file*, which has the samples to judge until they've been checked. It's there
// because the uploaded file is slow to find and read back. In order, it has:
// - one byte, `format_tag`;
// - the samples, as src/packed_samples.stet packs them;
// - the Gaps' `skipped`, `filled` and `left_out`, in 8 bytes each;
// - the CRC-32C of the file's name followed by all of that, in 4 bytes.
//
// Numbers are little-endian. src/old_work_files.stet reads the formats of earlier releases.
import crc
import error
import io
import ./background_sync
import ./gaps { Gaps }
import ./old_work_files
import ./packed_samples
import ./state { Capture }
import ./steady_files { Cursor }
import ./trace { AnyTrace }
import ./work_folder

// A new format needs a first byte that no earlier one could have.
const format_tag: u8 = 0xf5
const checksum_bytes = 4

// A file's checksum begins with its name, so that another's doesn't pass for it.
fn checksum_of(name: Str) -> u32 { crc.crc32c(0, name) }

// The file is synced in the background each time that it grows by this much.
const bytes_per_sync = 1 << 20

// The next bytes of the packed samples, or their last.
pub type Part = samples(List<u8>) | end(List<u8>, Gaps)

// Makes a work file, and gives `body` a function that writes its next part. Once the end has been
// written, the file is synced. If `body` fails, the file is kept only if a capture may need it.
pub fn create<R: Owned>(
  name: Str,
  body: fn(fn(take Part) fails error.Error) -> R fails error.Error,
) -> R {
  {
    file = work_folder.create(name) catch e { fail e.no_effect_error() }
    var written = Written { checksum: checksum_of(name) }
    background_sync.during(file, (start_sync, finish_syncs) => body(part => match take part {
      :samples(bytes) => {
        is_due = written.size % bytes_per_sync + bytes.size >= bytes_per_sync
        written.add(file, bytes)
        if is_due { start_sync() }
      }
      :end(bytes, gaps) => {
        written.finish(file, bytes, gaps)
        finish_syncs()
      }
    }))
  } catch e {
    if e.had_no_effect() { work_folder.discard(name) }
    fail e
  }
}

// What's in a work file so far.
data Written { size: Size = 0, checksum: u32 }

fn Written.add(edit self, file: io.File, take bytes: List<u8>) {
  if @size == 0 { bytes.insert(0, format_tag) }
  @checksum = crc.crc32c(@checksum, bytes)
  file.write_at(@size, bytes) catch e { fail e.no_effect_error() }
  @size += bytes.size
}

fn Written.finish(edit self, file: io.File, take last: List<u8>, gaps: Gaps) {
  last.put_le64(u64(gaps.skipped))
  last.put_le64(u64(gaps.filled))
  last.put_le64(u64(gaps.left_out else panic("it's been counted")))
  last.put_le32(crc.crc32c(@checksum, last))
  file.write_at(@size, last) catch e { fail e.no_effect_error() }
}

pub data Contents { trace: AnyTrace, gaps: Gaps = Gaps {} }

// A disk may fail for a moment, so a file that can't be read is only given up after this many
// tries.
const tries_to_read = 10

// Returns none if the file is missing or damaged. If it's damaged while it's being read, this
// fails, and the next try finds out.
pub fn read(name: Str, capture: Capture, earlier_tries: Int) -> Contents? {
  read_any_format(name, capture) catch io.Error(e) {
    match e.reason {
      :missing | :is_folder | :not_file => none
      :other | :denied | :invalid if earlier_tries + 1 >= tries_to_read => none
      else => fail e.error()
    }
  }
}

fn read_any_format(name: Str, capture: Capture) -> Contents? {
  file = work_folder.open(name)
  first_byte = (try file.read_exact(0, 1))[0]
  if first_byte != format_tag { return old_work_files.read(file, first_byte, capture) }

  (trace, counts) = try read_summed(file, checksum_of(name), count: 3)
  Contents { trace, gaps: Gaps { skipped: counts[0], filled: counts[1], left_out: counts[2] } }
}

// Any bytes that are followed by their own CRC-32C have this one.
const intact_checksum: u32 = 0x4867_4bc7

// Returns a file's samples and the `count` numbers after them, or none if its checksum is wrong.
// `seed` is what the checksum starts from.
pub fn read_summed(take file: io.File, seed: u32, count: Size) -> (AnyTrace, List<Size>)? {
  (size, end) = (file.size(), file.size() - checksum_bytes - 8 * count)
  var checksum = seed
  steady = try steady_files.read_through(file, size, part => checksum = crc.crc32c(checksum, part))
  if checksum != intact_checksum { return none }

  var cursor = Cursor(steady), numbers = List<u8>.filled(8 * count, 0)
  trace = packed_samples.unpack(end - 1, (at, edit into) => cursor.read_at(1 + at, edit into))
  cursor.read_at(end, edit numbers)
  (trace, List<Size>.filled_by(count, k => Int(numbers.load_le64(8 * k))))
}
