import ./clocks { Filled }
import ./units { max_phase }

fn fill(file: [Phase?], most: Size = batch_size) -> Filled {
  var filler = Filler(), samples = List<Phase>()
  for place, line in file {
    reading = line else continue
    while not filler.add(place, [reading], edit samples, most) {}
  }

  Filled { first: filler.first, samples, count: filler.filled }
}

expect fill([0, none, none, none, 44])
  == Filled { first: 0, samples: [0, 11, 22, 33, 44], count: 3 }

expect fill([none, none, 3, 0, 8, none]) == Filled { first: 2, samples: [3, 0, 8], count: 0 }
expect fill([none, none]).samples == []

test "a filled sample is rounded toward minus infinity" {
  expect fill([0, none, none, 1]).samples == [0, 0, 0, 1]
  expect fill([0, none, none, -1]).samples == [0, -1, -1, -1]
}

test "the widest line, over the longest run, doesn't overflow" {
  (before, after) =
    (Reading { place: 0, phase: max_phase }, Reading { place: 20_000_000, phase: -max_phase })
  expect between(before, after, 19_999_999) == 100_000_000_000 - max_phase
}

test "any file is filled as the plain version does, in batches of any size" (
  file: List<Phase?>,
  most: u8,
) {
  expect fill(file, Int(most) % 3 + 1) == clocks.plain_filled(file)
}
