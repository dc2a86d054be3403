// The search for a clock that's off frequency and has a pattern. So many of its pairs come close to
// the curve that the bands can rule out few of them. Instead, src/fold.stet folds it by the
// pattern, and src/ladder.stet measures every lag. This gathers those measures into each stretch's
// errors.
import ./fold { Pattern }
import ./helpers
import ./ladder { Measures, is_measured }
import ./piece { Piece, Writer, can_be_written }
import ./stretches { Stretch, are_found, are_searched, is_searched }
import ./trace { Lane, Trace }
import ./units { Spread }

// It fails only if it's canceled.
pub fn search_all<T: Lane>(
  trace: Trace<T>,
  pattern: Pattern,
  parts: [Stretch],
) -> List<(Piece, Spread)> {
  claim if succeeds { are_searched(trace, parts, result) }

  measures = Measures(trace, pattern)
  helpers.map(parts, it => gather_on_helper(trace, measures, it))
}

fn gather_on_helper<T: Lane>(
  trace: Trace<T>,
  measures: Measures<T>,
  stretch: Stretch,
) -> (Piece, Spread) {
  proved require identical(measures.trace, trace)
  claim if succeeds { is_searched(trace, stretch, result) }

  helpers.compute(() => gather(trace, measures, stretch))
}

// A length's error is the largest move at any lag up to it.
fn gather<T: Lane>(trace: Trace<T>, measures: Measures<T>, stretch: Stretch) -> (Piece, Spread) {
  require stretch.first < stretch.end <= trace.blocks.size
  proved require identical(measures.trace, trace)
  claim is_searched(trace, stretch, result)

  start = stretch.first * trace.grid.block
  var errors = List<T>()
  for lag in start..min(stretch.end * trace.grid.block, trace.heights.size) {
    // Each error so far is the true one, unless that's the one from before the stretch.
    invariant errors.size == lag - start and are_found(trace, start, errors)

    move = measures.at(lag)
    error = if errors.last() is some(before) and before > move { before } else { move }
    proof move_is_gathered(trace, start, errors, move, error)
    errors.push(error)
  }

  var writer = Writer<T>(start, trace.scale)
  writer.add(errors)
  writer.finish()
}

proof fn move_is_gathered<T: Lane>(trace: Trace<T>, start: Int, errors: [T], move: T, error: T) {
  spec before = if errors.size == 0 { 0 } else { errors[errors.size - 1].fine() }

  require start >= 0 and are_found(trace, start, errors) and can_be_written(errors, trace.scale)
  require is_measured(trace, start + errors.size, move.fine())
  require error.fine() == max(before, move.fine())

  claim are_found(trace, start, errors + [error]) and can_be_written(errors + [error], trace.scale)
}
