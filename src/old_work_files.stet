// Reads the work files of earlier releases, since a capture may be waiting for its check when a new
// release starts. Their first bytes tell them apart. From the oldest to the newest, they are:
// 1. the capture's text;
// 2. its packed samples alone, which begin with `packed_samples.mark`;
// 3. `tag_before_gaps`, the packed samples and a CRC-32C;
// 4. `tag_before_left_out`, the packed samples, the Gaps' `skipped` and `filled`, and a CRC-32C.
//
// Those checksums leave out the file's name. A damaged file may look like one of the first two
// formats, which have none, so for them only bytes with the upload's SHA-256 are judged.
import io
import ./converter { Converter }
import ./gaps { Gaps }
import ./packed_samples { summary_bytes }
import ./span { Span }
import ./state { Capture }
import ./stored_files
import ./units { Unit }
import ./work_files { Contents, read_summed }

// No capture's text begins with these, since they aren't UTF-8.
const tag_before_gaps: u8 = 0xc0
const tag_before_left_out: u8 = 0xc1

// Returns none if the file is damaged.
pub fn read(take file: io.File, first_byte: u8, capture: Capture) -> Contents? {
  if first_byte == tag_before_left_out {
    (trace, counts) = try read_summed(file, seed: 0, count: 2)
    return Contents { trace, gaps: Gaps { skipped: counts[0], filled: counts[1] } }
  }

  if first_byte == tag_before_gaps {
    (trace, _) = try read_summed(file, seed: 0, count: 0)
    return Contents { trace }
  }

  if capture.span != Span {} { return none }  // The releases before those had no spans.
  if first_byte == packed_samples.mark {
    read_packed(file, capture)
  } else {
    read_text(file, capture)
  }
}

// The stored file is judged in its place, if that packs to the same summary.
fn read_packed(file: io.File, capture: Capture) -> Contents? {
  summary = try file.read_exact(max(file.size() - summary_bytes, 0), summary_bytes)
  packed = try pack_text(try stored_files.open(capture.file, capture.uploaded_at), capture.unit)
  if packed.ends_with(summary) { contents_of(packed) } else { none }
}

fn read_text(take file: io.File, capture: Capture) -> Contents? {
  if file.size() != capture.file.blob.size { return none }
  contents_of(try pack_text(try stored_files.read_as(file, capture.file), capture.unit))
}

fn contents_of(packed: [u8]) -> Contents { Contents { trace: packed_samples.unpack_bytes(packed) } }

// Returns none if it isn't text that those releases took, as when it has a `nan`.
fn pack_text(take text: stored_files.Reader, unit: Unit) -> List<u8>? {
  var converter = Converter(unit), packed = List<u8>()
  loop {
    chunk = text.next_chunk()
    converter.next(chunk, bytes => packed.extend(bytes)) catch _ { return none }
    if converter.has_seen_nan() { return none }
    if chunk is none { return packed + converter.last_bytes() }
  }
}
