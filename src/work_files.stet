// An attachment is slow to find and read back. So until a capture has been checked, there's a
// packed copy of the samples to judge for the check to read, in DATA/unchecked. It comes after a
// mark, and before its Gaps and a checksum, since the store doesn't look after that folder.
import crc
import error
import io
import queue
import tasks
import uuid
import ./gaps { Filler, Gaps }
import ./helpers
import ./packed_samples { Packer }
import ./sample_file { Batch, Reader }
import ./span { Places }
import ./state { database }
import ./trace { AnyTrace }
import ./units { Phase, Spread, Unit }

fn folder() -> Path { "{database.upload_folder().path}/unchecked" }
fn path_of(name: Str) -> Path { "{folder()}/{name}" }

// No capture's text begins with this, since it isn't UTF-8, and it's far from
// `packed_samples.mark`.
const mark: u8 = 0xf5
const mark_before_left_out: u8 = 0xc1
const mark_before_gaps: u8 = 0xc0
const checksum_bytes = 4

pub fn new_name() -> Text { "{uuid.v4(Random.bytes(16))}" }

// Turns a capture's text into the packed form of the samples that are judged. `batch` and `samples`
// are only kept for their memory.
type Converter {
  reader: Reader,
  places: Places,
  filler: Filler = Filler(),
  packer: Packer = Packer(),
  batch: Batch = Batch {},
  samples: List<Phase> = [],
}

fn Converter.new(unit: Unit, places: Places = Places {}) -> Converter {
  Converter { reader: Reader(unit), places }
}

// Takes the next chunk, or none at the end, and writes the packed form's next bytes. Its last come
// from the packer's `finish`.
fn Converter.next(edit self, chunk: [u8]?, write: fn(List<u8>) fails error.Error) {
  start = @reader.count
  @batch.clear()
  if chunk is some(bytes) { @reader.add(bytes, edit @batch) } else { @reader.finish(edit @batch) }

  // The span is picked first, so that no reading outside it is used to fill a run.
  @samples.clear()
  @batch.each_stretch((offset, stretch) => {
    readings = @places.in_batch(stretch, start + offset)
    if readings.is_empty() { return }
    while not @filler.add(max(start + offset, @places.first), readings, edit @samples) {
      write(@packer.add(@samples))
      @samples.clear()

      // A write needn't wait, and a long run would hold up the other requests on this core.
      if not tasks.yield_now() { fail helpers.interrupted() }
    }
  })

  write(@packer.add(@samples))
}

// How many samples a capture has, and how far apart the highest and lowest that are judged are.
pub data Tally { in_file: Size, judged: Size, spread: Spread }

fn Converter.tally(self) -> Tally {
  Tally { in_file: @reader.count, judged: @packer.count(), spread: @packer.spread() }
}

// Call this at the file's end, if the span has a reading.
fn Converter.gaps(self) -> Gaps {
  Gaps {
    skipped: @filler.first - @places.first,
    filled: @filler.filled,
    left_out: @places.count_in(@reader.count) - @packer.count(),
  }
}

// The file is synced in the background each time that it grows by this much, so that there's little
// left to wait for at its end.
const bytes_per_sync = 1 << 20

// Calls `store` with a source that passes on the text that `source` takes from `input`, and writes
// its work file on the way. By the time that source ends, `accept` has been given the tally, and
// the work file is synced. `accept` has to refuse an empty span.
pub fn with_copy<I: Any, R: Owned>(
  name: Str,
  unit: Unit,
  places: Places,
  edit input: I,
  source: fn(edit I) -> List<u8>? fails error.Error,
  accept: fn(I, Tally) fails error.Error,
  store: fn(fn() -> List<u8>? fails error.Error) -> R fails error.Error,
) -> R {
  file = create(name) catch e { fail e.no_effect_error() }
  var converter = Converter(unit, places), written = Written {}
  with_syncs(file, (start_sync, finish_syncs) => store(() => {
    chunk = source(edit input)
    converter.next(chunk, bytes => {
      is_due = written.size % bytes_per_sync + bytes.size >= bytes_per_sync
      written.add(file, bytes)
      if is_due { start_sync() }
    })

    if chunk is none {
      accept(input, converter.tally())
      written.finish(file, converter.packer.finish(), converter.gaps())
      finish_syncs()
    }

    chunk
  }))
}

// What's in a work file so far.
data Written { size: Size = 0, checksum: u32 = 0 }

fn Written.add(edit self, file: io.File, take bytes: List<u8>) {
  if @size == 0 { bytes.insert(0, mark) }
  @checksum = crc.crc32c(@checksum, bytes)
  file.write_at(@size, bytes) catch e { fail e.no_effect_error() }
  @size += bytes.size
}

fn Written.finish(edit self, file: io.File, take last: List<u8>, gaps: Gaps) {
  last.put_le64(u64(gaps.skipped))
  last.put_le64(u64(gaps.filled))
  last.put_le64(u64(gaps.left_out else panic("it's been counted")))
  last.put_le32(crc.crc32c(@checksum, last))
  file.write_at(@size, last) catch e { fail e.no_effect_error() }
}

fn create(name: Str) -> io.File {
  io.make_folders(folder())
  io.open_to_write(path_of(name))
}

// One task makes all of the file's syncs, since of two at once, only one might learn of a failure.
// `body` is given a function that asks for a sync, and one that waits for a last one.
fn with_syncs<R: Owned>(
  file: io.File,
  body: fn(fn(), fn() fails error.Error) -> R fails error.Error,
) -> R {
  queue.Queue<()>.new(1).with_handle(wanted => queue.Queue<()>.new(1).with_handle(finished => {
    (result, _) = tasks.all(
      () => body(
        () => {
          _ = queue.try_put(wanted, ())
          _ = tasks.sleep(0s)
        },
        () => {
          _ = queue.try_put(wanted, ())
          queue.close(wanted)
          if queue.pop(finished) is not :ok(_) { fail helpers.interrupted() }
        },
      ),
      () => {
        while queue.pop(wanted) is :ok(_) {
          file.sync() catch e { fail e.no_effect_error() }
        }

        if not tasks.is_canceled() { _ = queue.put(finished, ()) }
      },
    )

    result
  }))
}

pub data Contents { trace: AnyTrace, gaps: Gaps = Gaps {} }

// Returns none if the file is missing or damaged. `unit` is its capture's.
pub fn read(name: Str, unit: Unit) -> Contents? {
  file = io.open(path_of(name)) catch e {
    if e.reason is :missing { return none }
    fail e.error()
  }

  {
    var first = [u8(0)]
    _ = file.read_at(0, edit first)
    if counts_after(first[0]) is some(counts) {
      if not is_intact(file) { return none }
      end = file.size() - checksum_bytes - 8 * counts
      return Contents { trace: unpack(file, 1, end), gaps: read_gaps(file, end, counts) }
    }

    // Earlier releases left just the packed form, and at first the text.
    if first[0] == packed_samples.mark { return Contents { trace: unpack(file, 0, file.size()) } }
    Contents { trace: packed_samples.unpack_bytes(try pack_text(file, unit)) }
  } catch io.Error(e) {
    fail e.error()
  }
}

// How many of the Gaps' counts a file with this mark has.
fn counts_after(first: u8) -> Size? {
  [(mark, 3), (mark_before_left_out, 2), (mark_before_gaps, 0)].first_where(
    ((known, _)) => known == first
  )?.1
}

// Any bytes that are followed by their own CRC-32C have this one.
const intact_checksum: u32 = 0x4867_4bc7

fn is_intact(file: io.File) -> Bool {
  var checksum: u32 = 0, at: Size = 0
  while file.next_at(edit at) is some(chunk) {
    checksum = crc.crc32c(checksum, chunk)
    if not tasks.yield_now() { fail helpers.interrupted() }
  }

  checksum == intact_checksum
}

fn unpack(file: io.File, start: Size, end: Size) -> AnyTrace {
  packed_samples.unpack(end - start, (at, edit into) => {
    if not tasks.yield_now() { fail helpers.interrupted() }
    read_exactly(file, start + at, edit into)
  })
}

fn read_gaps(file: io.File, at: Size, counts: Size) -> Gaps {
  if counts == 0 { return Gaps {} }
  var bytes = List<u8>.filled(8 * counts, 0)
  read_exactly(file, at, edit bytes)
  Gaps {
    skipped: Int(bytes.load_le64(0)),
    filled: Int(bytes.load_le64(8)),
    left_out: bytes.le64(16).map(count => Size(Int(count))),
  }
}

fn read_exactly(file: io.File, at: Size, edit into: [u8]) {
  count = file.read_at(at, edit into) catch e { fail e.error() }
  if count < into.size { fail error.other("a work file is cut short") }
}

// Returns none if it isn't a capture's text. No release that left text had spans, or took `nan`.
fn pack_text(file: io.File, unit: Unit) -> List<u8>? {
  var converter = Converter(unit), packed = List<u8>(), at: Size = 0
  loop {
    chunk = file.next_at(edit at)
    converter.next(chunk, bytes => packed.extend(bytes)) catch _ { return none }
    if converter.reader.missed > 0 { return none }
    if chunk is none { return packed + converter.packer.finish() }
    if not tasks.yield_now() { fail helpers.interrupted() }
  }
}

// A file that can't be removed now is left for `remove_strays`.
pub fn discard(name: Str) {
  as_cleanup(() => io.remove(path_of(name))) catch e {
    Log.line("couldn't remove a work file: {e}")
  }
}

// Removes the files that a crash left behind. Call it before serving, since an upload that's under
// way has no row yet.
pub fn remove_strays() {
  names = io.list_names(folder()) catch e {
    if e.reason is :missing { return }
    fail e
  }

  for name in names {
    if database.state().captures.count_by(it => it.work_file, name) == 0 { discard(name) }
  }
}
