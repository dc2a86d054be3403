import ./clocks
import ./mask { Breakpoint }
import ./trace { Grid }
import ./units { Phase }

test "each window has one row, wherever the pieces end" {
  count = each(2, 2_048, 2_049, 5_000)
  ramp = List<Phase>.filled_by(count, at => at * 1_000_000)
  mask = Mask([Breakpoint { tau_s: 1, limit_ns: 40 }])
  pieces = clocks.pieces_of(ramp, Grid { block: 2_048 })
  file = pieces.flat_map(piece => rows(piece, 1, mask))

  text = file.utf8_lossy()
  lines = text.lines()
  expect lines.size == count and lines[1] == "1,1.000000000,1.000000,40.000000"
  for window in 2..count {
    expect lines[window] == "{window},{window}.000000000,{window}.000000,"
  }
}
