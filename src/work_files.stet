// An attachment is slow to find and read back. So until a capture has been checked, there's a
// packed copy of the samples to judge for the check to read, in DATA/unchecked. It comes after a
// mark, and before its Gaps and a checksum, since the store doesn't look after that folder.
import crc
import error
import io
import ./background_sync
import ./converter { Converter, Tally }
import ./gaps { Gaps }
import ./packed_samples { summary_bytes }
import ./span { Places, Span }
import ./state { Capture }
import ./steady_files { Cursor }
import ./stored_files
import ./trace { AnyTrace }
import ./units { Unit }
import ./work_folder

// No capture's text begins with these, since they aren't UTF-8.
const mark: u8 = 0xf5
const mark_before_left_out: u8 = 0xc1
const mark_before_gaps: u8 = 0xc0
const checksum_bytes = 4

// A file's checksum begins with its name, so that another's doesn't pass for it.
fn checksum_of(name: Str) -> u32 { crc.crc32c(0, name) }

// The file is synced in the background each time that it grows by this much.
const bytes_per_sync = 1 << 20

// Calls `store` with a source that passes on the text that `source` takes from `input`, and writes
// its work file on the way. By the time that source ends, `accept` has been given the tally, and
// the work file is synced. `accept` has to refuse an empty span.
pub fn with_copy<I: Any, R: Owned>(
  name: Str,
  unit: Unit,
  places: Places,
  edit input: I,
  source: fn(edit I) -> List<u8>? fails error.Error,
  accept: fn(I, Tally) fails error.Error,
  store: fn(fn() -> List<u8>? fails error.Error) -> R fails error.Error,
) -> R {
  file = work_folder.create(name) catch e { fail e.no_effect_error() }
  var converter = Converter(unit, places), written = Written { checksum: checksum_of(name) }
  background_sync.during(file, (start_sync, finish_syncs) => store(() => {
    chunk = source(edit input)
    converter.next(chunk, bytes => {
      is_due = written.size % bytes_per_sync + bytes.size >= bytes_per_sync
      written.add(file, bytes)
      if is_due { start_sync() }
    })

    if chunk is none {
      accept(input, converter.tally())
      written.finish(file, converter.last_bytes(), converter.gaps())
      finish_syncs()
    }

    chunk
  }))
}

// What's in a work file so far.
data Written { size: Size = 0, checksum: u32 }

fn Written.add(edit self, file: io.File, take bytes: List<u8>) {
  if @size == 0 { bytes.insert(0, mark) }
  @checksum = crc.crc32c(@checksum, bytes)
  file.write_at(@size, bytes) catch e { fail e.no_effect_error() }
  @size += bytes.size
}

fn Written.finish(edit self, file: io.File, take last: List<u8>, gaps: Gaps) {
  last.put_le64(u64(gaps.skipped))
  last.put_le64(u64(gaps.filled))
  last.put_le64(u64(gaps.left_out else panic("it's been counted")))
  last.put_le32(crc.crc32c(@checksum, last))
  file.write_at(@size, last) catch e { fail e.no_effect_error() }
}

pub data Contents { trace: AnyTrace, gaps: Gaps = Gaps {} }

// A disk may fail for a moment, so a file that can't be read is only given up after this many
// tries.
const tries_to_read = 10

// Returns none if the file is missing or damaged. If it's damaged while it's being read, this
// fails, and the next try finds out.
pub fn read(name: Str, capture: Capture, earlier_tries: Int) -> Contents? {
  read_any_form(name, capture) catch io.Error(e) {
    match e.reason {
      :missing | :is_folder | :not_file => none
      :other | :denied | :invalid if earlier_tries + 1 >= tries_to_read => none
      else => fail e.error()
    }
  }
}

fn read_any_form(name: Str, capture: Capture) -> Contents? {
  file = work_folder.open(name)
  first = (try file.read_exact(0, 1))[0]
  counts = counts_after(first) else return read_unsummed(file, first, capture)
  (size, end) = (file.size(), file.size() - checksum_bytes - 8 * counts)
  var checksum = if first == mark { checksum_of(name) } else { 0 }
  steady = try steady_files.read_through(file, size, part => checksum = crc.crc32c(checksum, part))
  if checksum != intact_checksum { return none }

  var cursor = Cursor(steady)
  trace = packed_samples.unpack(end - 1, (at, edit into) => cursor.read_at(1 + at, edit into))
  Contents { trace, gaps: read_gaps(edit cursor, end, counts) }
}

// How many of the Gaps' counts a file with this mark has.
fn counts_after(first: u8) -> Size? {
  [(mark, 3), (mark_before_left_out, 2), (mark_before_gaps, 0)].first_where(
    ((known, _)) => known == first
  )?.1
}

// Any bytes that are followed by their own CRC-32C have this one.
const intact_checksum: u32 = 0x4867_4bc7

fn read_gaps(edit cursor: Cursor, at: Size, counts: Size) -> Gaps {
  if counts == 0 { return Gaps {} }
  var bytes = List<u8>.filled(8 * counts, 0)
  cursor.read_at(at, edit bytes)
  Gaps {
    skipped: Int(bytes.load_le64(0)),
    filled: Int(bytes.load_le64(8)),
    left_out: bytes.le64(16).map(count => Size(Int(count))),
  }
}

// The first releases left the capture's text, and then just its packed form, with no checksum. A
// damaged file may look like either, so only bytes with the upload's SHA-256 are judged. Those are
// the text itself, or else the stored file, if it packs to the same summary.
fn read_unsummed(take file: io.File, first: u8, capture: Capture) -> Contents? {
  if capture.span != Span {} { return none }  // Those releases had no spans.
  if first != packed_samples.mark {
    if file.size() != capture.file.blob.size { return none }
    return contents_of(try pack_text(try stored_files.read_as(file, capture.file), capture.unit))
  }

  summary = try file.read_exact(max(file.size() - summary_bytes, 0), summary_bytes)
  packed = try pack_text(try stored_files.open(capture.file, capture.uploaded_at), capture.unit)
  if packed.ends_with(summary) { contents_of(packed) } else { none }
}

fn contents_of(packed: [u8]) -> Contents { Contents { trace: packed_samples.unpack_bytes(packed) } }

// Returns none if it isn't text that those releases took, as when it has a `nan`.
fn pack_text(take text: stored_files.Reader, unit: Unit) -> List<u8>? {
  var converter = Converter(unit), packed = List<u8>()
  loop {
    chunk = text.next_chunk()
    converter.next(chunk, bytes => packed.extend(bytes)) catch _ { return none }
    if converter.has_seen_nan() { return none }
    if chunk is none { return packed + converter.last_bytes() }
  }
}
