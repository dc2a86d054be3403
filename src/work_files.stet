// An attachment is slow to find and read back. So until a capture has been checked, there's a
// packed copy of its span's samples for the check to read, in DATA/unchecked. It comes between a
// mark and a checksum, since the store doesn't look after that folder.
import crc
import error
import io
import queue
import tasks
import uuid
import ./helpers
import ./packed_samples { Packer }
import ./sample_file { Reader }
import ./span { Places }
import ./state { database }
import ./trace { AnyTrace }
import ./units { Phase, Spread, Unit }

fn folder() -> Path { "{database.upload_folder().path}/unchecked" }
fn path_of(name: Str) -> Path { "{folder()}/{name}" }

// No capture's text begins with this, since it isn't UTF-8, and it's far from
// `packed_samples.mark`.
const mark: u8 = 0xc0
const checksum_bytes = 4

pub fn new_name() -> Text { "{uuid.v4(Random.bytes(16))}" }

// Turns a capture's text into its span's packed form. `samples` is only kept for its memory.
type Converter { reader: Reader, places: Places, packer: Packer, samples: List<Phase> }

fn Converter.new(unit: Unit, places: Places = Places {}) -> Converter {
  Converter { reader: Reader(unit), places, packer: Packer(), samples: [] }
}

// Takes the next chunk, or none at the end, and returns the packed form's next bytes. Its last come
// from the packer's `finish`.
fn Converter.next(edit self, chunk: [u8]?) -> List<u8> {
  start = @reader.count
  @samples.clear()
  if chunk is some(bytes) {
    @reader.add(bytes, edit @samples)
  } else {
    @reader.finish(edit @samples)
  }

  @packer.add(@places.in_batch(@samples, start))
}

// How many samples a capture has, and how far apart its span's highest and lowest are.
pub data Tally { in_file: Size, in_span: Size, spread: Spread }

fn Converter.tally(self) -> Tally {
  Tally { in_file: @reader.count, in_span: @packer.count(), spread: @packer.spread() }
}

// The file is synced in the background each time that it grows by this much, so that there's little
// left to wait for at its end.
const bytes_per_sync = 1 << 20

// Calls `store` with a source that passes on the text that `source` takes from `input`, and writes
// its work file on the way. By the time that source ends, `accept` has been given the tally, and
// the work file is synced. `accept` has to refuse an empty span.
pub fn with_copy<I: Any, R: Owned>(
  name: Str,
  unit: Unit,
  places: Places,
  edit input: I,
  source: fn(edit I) -> List<u8>? fails error.Error,
  accept: fn(I, Tally) fails error.Error,
  store: fn(fn() -> List<u8>? fails error.Error) -> R fails error.Error,
) -> R {
  file = create(name) catch e { fail e.no_effect_error() }
  var converter = Converter(unit, places), size: Size = 0, checksum: u32 = 0
  with_syncs(file, (start_sync, finish_syncs) => store(() => {
    chunk = source(edit input)
    var bytes = converter.next(chunk)
    if chunk is none {
      accept(input, converter.tally())
      bytes.append(converter.packer.finish())
    }

    if size == 0 { bytes.insert(0, mark) }
    checksum = crc.crc32c(checksum, bytes)
    if chunk is none { bytes.put_le32(checksum) }
    file.write_at(size, bytes) catch e { fail e.no_effect_error() }
    if chunk is none {
      finish_syncs()
    } else if size % bytes_per_sync + bytes.size >= bytes_per_sync {
      start_sync()
    }

    size += bytes.size
    chunk
  }))
}

fn create(name: Str) -> io.File {
  io.make_folders(folder())
  io.open_to_write(path_of(name))
}

// One task makes all of the file's syncs, since of two at once, only one might learn of a failure.
// `body` is given a function that asks for a sync, and one that waits for a last one.
fn with_syncs<R: Owned>(
  file: io.File,
  body: fn(fn(), fn() fails error.Error) -> R fails error.Error,
) -> R {
  queue.Queue<()>.new(1).with_handle(wanted => queue.Queue<()>.new(1).with_handle(finished => {
    (result, _) = tasks.all(
      () => body(
        () => {
          _ = queue.try_put(wanted, ())
          _ = tasks.sleep(0s)
        },
        () => {
          _ = queue.try_put(wanted, ())
          queue.close(wanted)
          if queue.pop(finished) is not :ok(_) { fail helpers.interrupted() }
        },
      ),
      () => {
        while queue.pop(wanted) is :ok(_) {
          file.sync() catch e { fail e.no_effect_error() }
        }

        if not tasks.is_canceled() { _ = queue.put(finished, ()) }
      },
    )

    result
  }))
}

// Returns none if the file is missing or damaged. `unit` is its capture's.
pub fn read(name: Str, unit: Unit) -> AnyTrace? {
  file = io.open(path_of(name)) catch e {
    if e.reason is :missing { return none }
    fail e.error()
  }

  {
    var first = [u8(0)]
    _ = file.read_at(0, edit first)
    if first[0] == mark {
      if not is_intact(file) { return none }
      return unpack(file, 1, file.size() - checksum_bytes)
    }

    // Earlier releases left just the packed form, and before that the capture's text.
    if first[0] == packed_samples.mark { return unpack(file, 0, file.size()) }
    packed_samples.unpack_bytes(try pack_text(file, unit))
  } catch io.Error(e) {
    fail e.error()
  }
}

// Any bytes that are followed by their own CRC-32C have this one.
const intact_checksum: u32 = 0x4867_4bc7

fn is_intact(file: io.File) -> Bool {
  var checksum: u32 = 0, at: Size = 0
  while file.next_at(edit at) is some(chunk) {
    checksum = crc.crc32c(checksum, chunk)
    if not tasks.yield_now() { fail helpers.interrupted() }
  }

  checksum == intact_checksum
}

fn unpack(file: io.File, start: Size, end: Size) -> AnyTrace {
  packed_samples.unpack(end - start, (at, edit into) => {
    if not tasks.yield_now() { fail helpers.interrupted() }
    count = file.read_at(start + at, edit into) catch e { fail e.error() }
    if count < into.size { fail error.other("a work file is cut short") }
  })
}

// Returns none if it isn't a capture's text. No release that left text had spans.
fn pack_text(file: io.File, unit: Unit) -> List<u8>? {
  var converter = Converter(unit), packed = List<u8>(), at: Size = 0
  loop {
    chunk = file.next_at(edit at)
    packed.append(converter.next(chunk) catch _ { return none })
    if chunk is none { return packed + converter.packer.finish() }
    if not tasks.yield_now() { fail helpers.interrupted() }
  }
}

// A file that can't be removed now is left for `remove_strays`.
pub fn discard(name: Str) {
  as_cleanup(() => io.remove(path_of(name))) catch e {
    Log.line("couldn't remove a work file: {e}")
  }
}

// Removes the files that a crash left behind. Call it before serving, since an upload that's under
// way has no row yet.
pub fn remove_strays() {
  names = io.list_names(folder()) catch e {
    if e.reason is :missing { return }
    fail e
  }

  for name in names {
    if database.state().captures.count_by(it => it.work_file, name) == 0 { discard(name) }
  }
}
