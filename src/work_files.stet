// An attachment can be sent to a client, but not read back. So until a capture has been checked,
// there's a packed copy of its samples for the check to read, in DATA/unchecked.
import cores
import error
import io
import queue
import tasks
import uuid
import ./packed_samples { Packer }
import ./sample_file { Batcher, Place }
import ./state { database }
import ./trace { AnyTrace }

fn folder() -> Path { "{database.upload_folder().path}/unchecked" }
fn path_of(name: Str) -> Path { "{folder()}/{name}" }

pub fn new_name() -> Text { "{uuid.v4(Random.bytes(16))}" }

// Turns a capture's text into its packed form, a batch at a time.
data Converter { place: Place = Place {}, packer: Packer = Packer {} }

fn Converter.add(edit self, batch: [u8]) -> List<u8> { @packer.add(@place.read(batch)) }

// The same, on a helper thread if one can be had, so that this core can go on with the upload.
fn Converter.add_elsewhere(edit self, batch: [u8]) -> List<u8> {
  before = self
  (after, bytes) = cores.compute(() => {
    var converter = before
    packed = converter.add(batch)
    (converter, packed)
  }) else return @add(batch)

  self = after
  bytes
}

fn Converter.finish(self) -> List<u8> {
  @place.require_enough()
  @packer.finish()
}

data Batch { text: Frozen<List<u8>>, is_last: Bool }

const batches_in_flight = 4

// Calls `store` with a source that passes on the capture's text from `source`, while another task
// writes its work file. By the time that source ends, every line has been read, the work file is
// synced, and `accept` has been given the number of samples. If `store` has no effect, no file is
// left.
pub fn with_copy<R: Owned>(
  name: Str,
  source: fn() -> List<u8>? fails error.Error,
  accept: fn(Size) fails error.Error,
  store: fn(fn() -> List<u8>? fails error.Error) -> R fails error.Error,
) -> R {
  var batcher = Batcher(), has_ended = false
  (result, _) = queue.Queue<Batch>.new(batches_in_flight).with_handle(batches => {
    queue.Queue<Size>.new(1).with_handle(
      counts => tasks.all(
        () => store(() => {
          chunk = source() catch e {
            // A bad line that came before this failure is the one to report.
            _ = queue.put(batches, Batch { text: Frozen.of(batcher.whole_lines()), is_last: false })
            queue.close(batches)
            _ = queue.pop(counts)
            fail e
          }

          if chunk is some(bytes) {
            if batcher.add(bytes) is some(text) {
              if not queue.put(batches, Batch { text: Frozen.of(text), is_last: false }) {
                fail interrupted()
              }
            }

            if not tasks.yield_now() { fail interrupted() }
          } else {
            _ = queue.put(batches, Batch { text: Frozen.of(batcher.rest()), is_last: true })
            :ok(count) = queue.pop(counts) else fail interrupted()
            accept(count)
            has_ended = true
          }

          chunk
        }),
        () => {
          if write(name, () => queue.pop(batches)) is some(count) { _ = queue.put(counts, count) }
          queue.close(counts)
        },
      )
    )
  }) catch e {
    if not has_ended or e.had_no_effect() { discard(name) }
    fail e
  }

  result
}

fn interrupted() -> error.Error { error.unavailable("the work was interrupted") }

// Returns the number of samples, or none if the batches stop before the last.
fn write(name: Str, next: fn() -> tasks.Next<Batch>) -> Size? {
  {
    io.make_folders(folder())
    var file = io.open_appender(path_of(name)), converter = Converter {}
    while next() is :ok(batch) {
      if not batch.is_last {
        file.add(converter.add_elsewhere(batch.text))
        continue
      }

      file.add(converter.add(batch.text) + converter.finish())
      file.sync()
      return converter.place.samples
    }

    none
  } catch io.Error(e) {
    fail e.no_effect_error()
  }
}

// Returns none if the file is missing.
pub fn read(name: Str) -> AnyTrace? {
  file = io.open(path_of(name)) catch e {
    if e.reason is :missing { return none }
    fail e.error()
  }

  {
    if bytes_at(file, 0, 1)[0] == packed_samples.mark {
      return packed_samples.unpack(file.size(), (at, count) => bytes_at(file, at, count))
    }

    packed = pack_text(file)
    packed_samples.unpack(packed.size, (at, count) => copy packed[at..at + count])
  } catch io.Error(e) {
    fail e.error()
  }
}

fn bytes_at(file: io.File, at: Size, count: Size) -> List<u8> {
  if not tasks.yield_now() { fail interrupted() }
  found = file.read_exact(at, count) catch e { fail e.error() }
  found else fail error.other("a work file is cut short")
}

// An earlier release left the capture's text as its work file.
fn pack_text(file: io.File) -> List<u8> {
  var batcher = Batcher(), converter = Converter {}, packed = List<u8>(), at: Size = 0
  while file.next_at(edit at) is some(chunk) {
    if batcher.add(chunk) is some(batch) { packed.append(converter.add(batch)) }
    if not tasks.yield_now() { fail interrupted() }
  }

  packed + converter.add(batcher.rest()) + converter.finish()
}

// A file that can't be removed now is left for `remove_strays`.
pub fn discard(name: Str) {
  as_cleanup(() => io.remove(path_of(name))) catch e {
    Log.line("couldn't remove a work file: {e}")
  }
}

// Removes the files that a crash left behind. Call it before serving, since an upload that's under
// way has no row yet.
pub fn remove_strays() {
  names = io.list_names(folder()) catch e {
    if e.reason is :missing { return }
    fail e
  }

  for name in names {
    if database.state().captures.count_by(it => it.work_file, name) == 0 { discard(name) }
  }
}
