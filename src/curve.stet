// A capture's error at every window length.
//
// One pass over the samples for each of millions of lengths would take hours. There are two quicker
// searches, and both are proved to give the same curve: src/band_search.stet suits most captures,
// and src/fold_search.stet those with a pattern. Either finds the errors a stretch of lengths at a
// time, and this module joins the stretches.
import ./band_search
import ./fold { Pattern }
import ./fold_search
import ./helpers
import ./mtie { error_at, error_before }
import ./piece { Piece }
import ./stretches { bands_in, first_length }
import ./strides
import ./trace { Lane, Trace }
import ./units { Phase, Spread }

// Whether the pieces have each window length once and in order, from 0, which holds one sample, to
// the whole capture, and each has the error that a direct scan would find.
pub spec fn is_curve(samples: [Phase], pieces: [Piece]) -> Bool {
  end_of(pieces, pieces.size) == samples.size and every number, piece in pieces {
    piece.first == end_of(pieces, number) and is_exact(samples, piece)
  }
}

// Where the first `count` pieces end.
pub spec fn end_of(pieces: [Piece], count: Int) -> Int {
  if 1 <= count <= pieces.size { pieces[count - 1].first + pieces[count - 1].count } else { 0 }
}

pub spec fn is_exact(samples: [Phase], piece: Piece) -> Bool {
  piece.count >= 1
    and piece.first + piece.count <= samples.size
    and piece.floor == error_before(samples, piece.first)
    and every k in 0..piece.count { piece.error(k) == error_at(samples, piece.first + k) }
}

pub spec fn never_decreases(pieces: [Piece]) -> Bool {
  every shorter in pieces {
    every longer in pieces {
      every j in 0..shorter.count {
        every k in 0..longer.count {
          if shorter.first + j <= longer.first + k { shorter.error(j) <= longer.error(k) }
        }
      }
    }
  }
}

// Searches the bands, or else folds the capture by `pattern`. It fails only if it's canceled.
pub fn of<T: Lane>(trace: Trace<T>, pattern: Pattern? = none) -> List<Piece> {
  require trace.heights.size >= 1
  claim if succeeds { is_curve(trace.samples(), result) }
  claim if succeeds { never_decreases(result) }

  parts = stretches.covering(trace.blocks.size)
  found = if pattern is some(given) {
    fold_search.search_all(trace, given, parts)
  } else {
    band_search.search_all(trace, parts)
  }

  var pieces = List<Piece>(), floor: Spread = 0
  for number, (piece, last) in take found {
    invariant pieces.size == number
    invariant end_of(pieces, number) == first_length(trace, bands_in(parts, number))
    invariant floor == error_before(trace.samples(), end_of(pieces, number))
    invariant every done, each in pieces {
      each.first == end_of(pieces, done) and is_exact(trace.samples(), each)
    }

    pieces.push(Piece { ..piece, floor })
    floor = max(floor, last)
  }

  proof exact_never_decreases(trace.samples(), pieces)
  pieces
}

// A capture has a pair of blocks for each tile. These are nanoseconds of work for each, on average.
// Below the first, the bands are too quick for a fold to be worth looking for. Past the second, it
// would take too long to find out just how slow they are.
const quick_tile = 40_000
const slow_tile = 400_000

// Returns a pattern if folding by it should be quicker than the bands, going by a few of those.
// Their count leaves some work out, so a close call goes to the fold. It fails only if it's
// canceled.
pub fn faster_pattern<T: Lane>(trace: Trace<T>) -> Pattern? {
  bands = trace.blocks.size
  (quick, count) = (bands * bands / 2 * quick_tile, min(bands / 32, 8))
  if count == 0 { return none }
  var work = work_by_probes(trace, 0, count)

  // A slow wander has most of its work in a few bands, so it takes more probes to settle a doubt.
  if quick / 4 < work < 3 * quick {
    work = (work + 3 * work_by_probes(trace, count, 3 * count)) / 4
  }

  if work < quick { none } else { strides.find(trace, work) }
}

// The work of all the bands, going by `count` of them. Those are a golden section apart, so that
// they're spread evenly and keep in step with no pattern.
fn work_by_probes<T: Lane>(trace: Trace<T>, first: Size, count: Size) -> Int {
  bands = trace.blocks.size
  numbers = List<Size>.filled_by(count, k => (first + k + 1) * 618 % 1_000 * bands / 1_000)
  probes = helpers.map(numbers, number => {
    helpers.compute(() => band_search.work_in(trace, number, bands / 2 * slow_tile))
  })

  probes.sum() / count * bands
}

proof fn exact_never_decreases(samples: [Phase], pieces: [Piece]) {
  require every piece in pieces { is_exact(samples, piece) }
  claim never_decreases(pieces)

  prove every longer in 0..samples.size {
    every shorter in 0..longer + 1 { error_at(samples, shorter) <= error_at(samples, longer) }
  } by {
    mtie.never_decreases(samples, shorter, longer)
  }
}
