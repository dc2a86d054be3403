// DATA/unchecked, which has a work file for each capture that's waiting for its check. The store
// doesn't look after this folder, so files that are no longer needed are removed here.
import io
import uuid
import ./state { database }

fn folder() -> Path { "{database.upload_folder().path}/unchecked" }
fn path_of(name: Str) -> Path { "{folder()}/{name}" }

pub fn new_name() -> Text { "{uuid.v4(Random.bytes(16))}" }

pub fn create(name: Str) -> io.File {
  io.make_folders(folder())
  io.open_to_write(path_of(name))
}

pub fn open(name: Str) -> io.File { io.open(path_of(name)) }

// A file that can't be removed now is left for `remove_strays`.
pub fn discard(name: Str) {
  as_cleanup(() => io.remove(path_of(name))) catch e {
    Log.line("couldn't remove a work file: {e}")
  }
}

// Removes the files that a crash left behind. Call it before serving, since an upload that's under
// way has no row yet.
pub fn remove_strays() {
  names = io.list_names(folder()) catch e {
    if e.reason is :missing { return }
    fail e
  }

  for name in names {
    if database.state().captures.count_by(it => it.work_file, name) == 0 { discard(name) }
  }
}
