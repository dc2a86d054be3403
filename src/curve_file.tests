test "a curve reads back, wherever its chunks end" {
  errors = List<Spread>.filled_by(20_000, window => window * 100_000_000_000_001)
  var file = List<u8>(), window: Size = 0
  while next_chunk(errors, edit window) is some(chunk) { file.extend(chunk) }

  var reader = Reader(), read_back = List<Spread>()
  for chunk in file.chunks(each(1, 13, 65_536)) {
    reader.add(chunk, error => read_back.push(error))
  }

  expect read_back == errors
}
