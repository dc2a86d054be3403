import tasks
import ./clocks
import ./mask { Breakpoint }
import ./trace { Grid }
import ./units { Nanoseconds, Phase, Rate, Seconds }

test "each window has one row, wherever the pieces end" {
  count = each(2, 2_048, 2_049, 5_000)
  ramp = List<Phase>.filled_by(count, at => at * 1_000_000)
  mask = Mask([Breakpoint { tau_s: 1, limit_ns: 40 }])
  pieces = clocks.pieces_of(ramp, Grid { block: 2_048 })
  file = pieces.flat_map(piece => rows(piece, :interval(1), mask))

  text = file.utf8_lossy()
  lines = text.lines()
  expect lines.size == count and lines[1] == "1,1.000000000,1.000000,40.000000"
  for window in 2..count {
    expect lines[window] == "{window},{window}.000000000,{window}.000000,"
  }
}

// The plain version leaves the numbers to their own types.
fn plain_rows(piece: Piece, sampling: Sampling, mask: Mask) -> Text {
  var csv: Text = if piece.first == 0 { "window,tau_s,mtie_ns,limit_ns\n" } else { "" }
  for k, error in piece.errors() {
    window = piece.first + k
    if window == 0 { continue }
    tau = tau_of(window, sampling)
    csv.add("{window},{tau.rounded()},{Nanoseconds.units(error)},")
    if mask.limit_at(tau) is some(limit) { csv.add("{Nanoseconds.units(limit)}") }
    csv.add("\n")
  }

  csv
}

test "the rows and their size are the plain version's" (
  samples: List<Phase>,
  shift: u8,
  nanos: u32,
  rate: Rate,
  limit: u32,
) {
  few = samples.first_items(40).map(phase => Phase(phase >> (shift % 60)))
  if few.is_empty() { return }
  sampling = each(Sampling.interval(Seconds.units(Int(nanos) + 1)), Sampling.rate(rate))
  interval = sampling.step().rounded()
  mask = Mask([
    Breakpoint { tau_s: interval * 2, limit_ns: Nanoseconds.units(Int(limit) + 1) },
    Breakpoint { tau_s: interval * 20, limit_ns: 1_000_000 },
  ])

  for piece in clocks.pieces_of(few, Grid { cell: 2, block: 4 }) {
    expected = plain_rows(piece, sampling, mask)
    expect rows(piece, sampling, mask).utf8() == expected
    expect size(piece, sampling, mask) == expected.size
  }
}

// A mask that rises and falls by any number of digits, with breakpoints on windows and between
// them.
data Turn { gap: u8, digits: u8, last: u8 }
type Turns = List<Turn> where 1 <= it.size <= 8

fn zigzag(turns: Turns, step: Seconds) -> Mask {
  var points = List<Breakpoint>(), tau_s: Seconds = 0
  for turn in turns {
    tau_s += step * (Int(turn.gap) + 1)
    limit = max(10.pow(Int(turn.digits) % 19) + Int(turn.last) % 3 - 1, 1)
    points.push(Breakpoint { tau_s, limit_ns: Nanoseconds.units(limit) })
  }

  Mask(points)
}

test "a long piece's size is its rows', under any mask" (
  turns: Turns,
  nanos: u32,
  rate: Rate,
  gain: u32,
) {
  step = Seconds.units(Int(nanos) + 1)
  (sampling, mask) = each(
    (Sampling.interval(step * 2), zigzag(turns, step)),
    (Sampling.rate(rate), zigzag(turns, Seconds(1).div(2 * rate, :half_even))),
  )
  for piece in clocks.pieces_of(List<Phase>.filled_by(600, at => at * at * gain)) {
    expect size(piece, sampling, mask) == rows(piece, sampling, mask).size
  }
}

// Every request for a curve needs its size, even one that's sent none of it.
fn quick_size(mask: Mask) -> Size {
  piece = Piece { first: 0, count: 1_000_000, quantum: 1 }
  tasks.isolated(limits: tasks.Limits { cpu: :total(50ms) }, () => size(piece, :interval(1), mask))
}

test "the size of a million rows takes little work" {
  mask = Mask([Breakpoint { tau_s: 1, limit_ns: 10 }, Breakpoint { tau_s: 1e8, limit_ns: 40_000 }])
  expect quick_size(mask) > 40_000_000
}

test "the size of a million rows takes little work under any mask" (turns: Turns) {
  expect quick_size(zigzag(turns, 1_000)) > 30_000_000
}
