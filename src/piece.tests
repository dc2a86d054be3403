import codec
import ./trace { Wide }
import ./units { max_phase }

// With the widest range, a fine unit is a quantum.
const widest = Scale { lowest: -max_phase, highest: max_phase, quantum: 1 }

fn packed(errors: [Wide], batch_size: Size) -> Piece {
  var writer = Writer<Wide>(0, widest)
  for batch in errors.chunks(batch_size) { writer.add(batch) }
  writer.finish().0
}

test "errors read back, however they're batched" (steps: List<(u8, u32)>, batch_size: u8) {
  var errors = List<Wide>(), error = 0
  for (level_for, rise) in steps {
    error += rise
    errors.grow_by(if level_for < 128 { 1 } else { Int(level_for) }, error)
  }

  expect packed(errors, Int(batch_size) + 1).errors() == errors.map(it => Spread(it))
}

expect packed([0, 2 * max_phase], 64).errors() == [0, 2 * max_phase]
expect Piece { ..packed([1, 2, 5, 5], 64), floor: 3 }.errors() == [3, 3, 5, 5]

test "a level stretch takes no more room than one error" {
  expect packed(List.filled(10_000, 7), 4_096).rises == packed([7], 64).rises
}

// The proof would still hold if the writer and the reader changed together, and stored curves were
// then misread. These bytes are from the release that first packed them.
test "a piece that an earlier release saved reads the same" {
  rises = codec.from_hex("000a0000000000000001ab02640000000004000000c4a004") else panic("it's hex")
  piece = Piece { first: 0, count: 135, floor: 1, quantum: 2, rises }
  expect piece.errors() == [1, 2, 2] + List<Spread>.filled(131, 600) + [140_000]
}
