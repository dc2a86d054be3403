// A capture's error at every window length.
//
// One pass over the samples for each of millions of lengths would take hours. There are two quicker
// searches, and both are proved to give the same curve: src/band_search.stet suits most captures,
// and src/fold_search.stet those with a pattern. src/search_choice.stet guesses which is quicker.
// Either finds the errors a stretch of lengths at a time, and this module joins the stretches.
import ./band_search
import ./fold { Pattern }
import ./fold_search
import ./mtie { error_at, error_before }
import ./piece { Piece }
import ./stretches { bands_in, first_length }
import ./trace { Lane, Trace }
import ./units { Phase, Spread }

// Whether the pieces have each window length once and in order, from 0, which holds one sample, to
// the whole capture, and each has the error that a direct scan would find.
pub spec fn is_curve(samples: [Phase], pieces: [Piece]) -> Bool {
  end_of(pieces, pieces.size) == samples.size and every number, piece in pieces {
    piece.first == end_of(pieces, number) and is_exact(samples, piece)
  }
}

// Where the first `count` pieces end.
pub spec fn end_of(pieces: [Piece], count: Int) -> Int {
  if 1 <= count <= pieces.size { pieces[count - 1].first + pieces[count - 1].count } else { 0 }
}

pub spec fn is_exact(samples: [Phase], piece: Piece) -> Bool {
  piece.count >= 1
    and piece.first + piece.count <= samples.size
    and piece.floor == error_before(samples, piece.first)
    and every k in 0..piece.count { piece.error(k) == error_at(samples, piece.first + k) }
}

pub spec fn never_decreases(pieces: [Piece]) -> Bool {
  every shorter in pieces {
    every longer in pieces {
      every j in 0..shorter.count {
        every k in 0..longer.count {
          if shorter.first + j <= longer.first + k { shorter.error(j) <= longer.error(k) }
        }
      }
    }
  }
}

// Folds the capture if it's given a pattern, and otherwise searches the bands. It fails only if
// it's canceled.
pub fn of<T: Lane>(trace: Trace<T>, pattern: Pattern? = none) -> List<Piece> {
  require trace.heights.size >= 1
  claim if succeeds { is_curve(trace.samples(), result) }
  claim if succeeds { never_decreases(result) }

  parts = stretches.covering(trace.blocks.size)
  found = if pattern is some(given) {
    fold_search.search_all(trace, given, parts)
  } else {
    band_search.search_all(trace, parts)
  }

  var pieces = List<Piece>(), floor: Spread = 0
  for number, (piece, last) in take found {
    invariant pieces.size == number
    invariant end_of(pieces, number) == first_length(trace, bands_in(parts, number))
    invariant floor == error_before(trace.samples(), end_of(pieces, number))
    invariant every done, each in pieces {
      each.first == end_of(pieces, done) and is_exact(trace.samples(), each)
    }

    pieces.push(Piece { ..piece, floor })
    floor = max(floor, last)
  }

  proof exact_never_decreases(trace.samples(), pieces)
  pieces
}

proof fn exact_never_decreases(samples: [Phase], pieces: [Piece]) {
  require every piece in pieces { is_exact(samples, piece) }
  claim never_decreases(pieces)

  prove every longer in 0..samples.size {
    every shorter in 0..longer + 1 { error_at(samples, shorter) <= error_at(samples, longer) }
  } by {
    mtie.never_decreases(samples, shorter, longer)
  }
}
