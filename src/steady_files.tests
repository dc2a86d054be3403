import system { FakeDisk }

with Fs, Disk, FileInfo, FileControl = FakeDisk.new()

// A byte of none cuts the file short.
test "each part comes back as it was first seen, or fails, whatever is done to the file" (
  bytes: List<u8>,
  place: u8,
  byte: u8?,
) {
  io.save("file", bytes + [0])
  var seen = List<u8>()
  steady = read_through(io.open("file"), bytes.size, part => seen.extend(part), part_bytes: 3)
    else panic("it's long enough")
  expect seen == bytes

  (at, file) = (Int(place) % (bytes.size + 1), io.open_to_write("file"))
  if byte is some(written) { file.write_at(at, [written]) } else { file.resize(at) }
  now = io.read("file")
  for number, part in bytes.chunks(3) {
    if now[min(3 * number, now.size)..].starts_with(part) {
      expect steady.part_at(number) == part
    } else {
      expect steady.part_at(number) fails error.Error { status: 500, .. }
    }
  }

  expect steady.part_at(bytes.size.ceil_div(3)) is none
}

test "a file that's too short isn't taken" {
  io.save("file", "1234")
  expect read_through(io.open("file"), 5, _ => {}, part_bytes: 3) is none
}

test "a cursor reads any stretches, in any order" (bytes: List<u8>, stretches: List<(u8, u8)>) {
  io.save("file", bytes)
  var cursor = Cursor(
    read_through(io.open("file"), bytes.size, _ => {}, part_bytes: 3) else panic("it's whole")
  )

  for (place, count) in stretches {
    at = Int(place) % (bytes.size + 1)
    expected = bytes[at..].first_items(Int(count))
    var found = List<u8>.filled(expected.size, 0)
    cursor.read_at(at, edit found)
    expect found == expected
  }
}
