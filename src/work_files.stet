// An attachment can be sent to a client, but not read back. So until a capture has been checked,
// there's a second copy of its file for the check to read, in DATA/unchecked.
import error
import io
import tasks
import uuid
import ./sample_file
import ./state { database }
import ./units { Phase }

fn folder() -> Path { "{database.upload_folder().path}/unchecked" }
fn path_of(name: Str) -> Path { "{folder()}/{name}" }

pub fn new_name() -> Text { "{uuid.v4(Random.bytes(16))}" }

// Sync the file before saving a row that names it.
pub fn create(name: Str) -> io.Appender {
  io.make_folders(folder())
  io.open_appender(path_of(name))
}

// Returns none if the file is missing.
pub fn read_samples(name: Str) -> List<Phase>? {
  file = io.open(path_of(name)) catch e {
    if e.reason is :missing { return none }
    fail e.error()
  }

  var reader = sample_file.Reader(), samples = List<Phase>(), at: Size = 0
  loop {
    next = file.next_at(edit at) catch e { fail e.error() }
    chunk = next else break
    reader.add(chunk, phase => samples.push(phase))
    if not tasks.yield_now() { fail error.unavailable("the check was interrupted") }
  }

  reader.finish(phase => samples.push(phase))
  samples
}

// A file that can't be removed now is left for `remove_strays`.
pub fn discard(name: Str) {
  as_cleanup(() => io.remove(path_of(name))) catch e {
    Log.line("couldn't remove a work file: {e}")
  }
}

// Removes the files that a crash left behind. Call it before serving, since an upload that's under
// way has no row yet.
pub fn remove_strays() {
  names = io.list_names(folder()) catch e {
    if e.reason is :missing { return }
    fail e
  }

  for name in names {
    if database.state().captures.count_by(it => it.work_file, name) == 0 { discard(name) }
  }
}
