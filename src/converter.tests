test "a long run is written a part at a time, and packs as the filled samples would" {
  count = 150_000
  file = "nan\n7\n0\n" + "nan\n".repeat(count - 1) + "{count}\nnan\n1\nnan"
  var converter = Converter(:ps), packed = List<u8>(), writes = 0
  for chunk in [some(file.bytes), none] {
    converter.next(chunk, bytes => {
      writes += Int(not bytes.is_empty())
      packed.extend(bytes)
    })
  }

  :narrow(trace) =
    packed_samples.unpack_bytes(packed + converter.last_bytes()) else panic("its range is small")
  ramp = List<Phase>.filled_by(count + 1, at => at * 1_000)
  expect trace.phases(0, trace.heights.size) == [7_000] + ramp + [75_000_500, 1_000]
  expect converter.gaps() == Gaps { skipped: 1, filled: count, left_out: 2 } and writes == 3
}
