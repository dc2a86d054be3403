// Reads a capture's file back. server/attachments can only send one to a client, and doesn't tell
// what it's called in DATA/blobs. So it's found there by its contents: a file that begins with
// bytes of the upload's size and SHA-256. No other bytes are ever passed on.
import codec
import io
import sha256 { Sha256 }
import tasks
import server/attachments
import ./helpers
import ./state { database }
import ./steady_files { SteadyFile }

pub type Reader { file: SteadyFile, parts_read: Size = 0 }

// Returns none at the end. It fails if the file has been damaged since it was opened.
pub fn Reader.next_chunk(edit self) -> List<u8>? {
  chunk = try @file.part_at(@parts_read)
  @parts_read += 1
  chunk
}

// Returns none if the file is missing or damaged. Once it's open, deleting its capture doesn't
// disturb it.
pub fn open(stored: attachments.File, uploaded_at: Moment) -> Reader? {
  {
    for path in candidates(stored.blob.size, uploaded_at) {
      file = io.open(path) catch e {
        if e.reason is :missing { continue }
        fail e
      }

      return read_as(file, stored) else continue
    }
  } catch io.Error(e) {
    fail e.no_effect_error()
  }

  none
}

// Returns none unless `file` begins with the bytes that were uploaded.
pub fn read_as(take file: io.File, stored: attachments.File) -> Reader? {
  var hash = Sha256()
  steady = try steady_files.read_through(file, stored.blob.size, part => hash.add(part))
  if codec.hex(hash.digest()) == stored.sha256 { Reader { file: steady } } else { none }
}

// The files that are about the right size. A lab's captures may all be of one size, so those that
// were written closest to the upload come first, and it's rare for a second to be read.
fn candidates(size: Size, uploaded_at: Moment) -> List<Path> {
  folder: Path = "{database.upload_folder().path}/blobs"
  var found = List<(Duration, Path)>()
  for name in io.list_names(folder) {
    if not tasks.yield_now() { fail helpers.interrupted() }
    path: Path = "{folder}/{name}"
    stat = io.stat(path) else continue
    if stat.kind is :file and size <= stat.size <= size + most_added_to(size) {
      found.push(((stat.modified.moment() - uploaded_at).abs(), path))
    }
  }

  found.sort_by(((gap, _)) => gap)
  found.map(((_, path)) => path)
}

// The library follows a file with checksums, which today take 16 bytes, and 4 for each 64 KiB.
fn most_added_to(size: Size) -> Size { 4_096 + size / 1_024 }
