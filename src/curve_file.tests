import ./mask { Breakpoint }

test "each window has one row, wherever the chunks end" {
  count = each(2, 2_048, 2_049, 5_000)
  errors = List<Spread>.filled_by(count, window => window * 1_000_000)
  mask = Mask([Breakpoint { tau_s: 1, limit_ns: 40 }])
  var file = List<u8>(), place: Size = 0
  while next_chunk(errors, 1, mask, edit place) is some(chunk) { file.extend(chunk) }

  text = file.utf8_lossy()
  rows = text.lines()
  expect rows.size == count and rows[1] == "1,1.000000000,1.000000,40.000000"
  for window in 2..count {
    expect rows[window] == "{window},{window}.000000000,{window}.000000,"
  }
}
