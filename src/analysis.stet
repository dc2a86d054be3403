// The whole check, from a capture's samples to its curve and verdict.
part proofs/analysis

import ./curve { end_of, is_curve, is_exact }
import ./helpers
import ./mask { Limit, Mask }
import ./mtie { error_at, error_before }
import ./piece { Piece }
import ./search_choice
import ./trace { AnyTrace, Lane, Trace }
import ./units { Phase, Sampling, Spread, has_tau, tau_of }
import ./verdict { Standing, outranks }
import ./worst_start

// `worst_start` is the sample where the worst window begins.
pub data Analysis { curve: List<Piece>, sample_count: Size, worst: Standing, worst_start: Size }

// The mask's limit for a window length, if it judges that one.
pub spec fn limit_for(window: Int, sampling: Sampling, mask: Mask) -> Limit? {
  opaque
  if 0 <= window <= Size.largest() and has_tau(window, sampling) {
    mask.limit_at(tau_of(window, sampling))
  } else {
    none
  }
}

// Whether this is the judged length in `from..to` whose error is the largest multiple of its limit,
// and the shortest if several are. It's none if none of them is judged.
pub spec fn is_worst(
  found: Standing?,
  samples: [Phase],
  sampling: Sampling,
  mask: Mask,
  from: Int,
  to: Int,
) -> Bool {
  0 <= from <= to <= samples.size
    and (if found is some(worst) {
      from <= worst.window < to
        and worst.error == error_at(samples, worst.window)
        and limit_for(worst.window, sampling, mask) == worst.limit
    })
    and every window in from..to {
      if limit_for(window, sampling, mask) is some(limit) {
        found is some(worst) and outranks(worst, window, error_at(samples, window), limit)
      }
    }
}

// It fails only if it's canceled.
pub fn of(any_trace: AnyTrace, sampling: Sampling, mask: Mask) -> Analysis {
  spec samples = any_trace.samples()
  claim if succeeds {
    result.sample_count == samples.size and is_curve(samples, result.curve)
  }

  claim if succeeds { curve.never_decreases(result.curve) }

  // A capture fails if, and only if, some window's error exceeds the mask.
  claim if succeeds {
    result.worst.exceeds() == any window in 0..samples.size {
      limit_for(window, sampling, mask) is some(limit) and error_at(samples, window) > limit
    }
  }

  claim if succeeds {
    is_worst(result.worst, samples, sampling, mask, 0, samples.size)
  }

  claim if succeeds {
    mtie.is_earliest(samples, result.worst.window, result.worst_start)
  }

  match any_trace {
    :narrow(trace) => analyze(trace, sampling, mask)
    :wide(trace) => analyze(trace, sampling, mask)
  }
}

fn analyze<T: Lane>(trace: Trace<T>, sampling: Sampling, mask: Mask) -> Analysis {
  spec samples = trace.samples()
  require trace.heights.size >= 1 and has_tau(trace.heights.size - 1, sampling)
  require verdict.judges_any(trace.heights.size - 1, sampling, mask)
  claim if succeeds {
    result.sample_count == samples.size
      and is_curve(samples, result.curve)
      and curve.never_decreases(result.curve)
      and is_worst(result.worst, samples, sampling, mask, 0, samples.size)
      and mtie.is_earliest(samples, result.worst.window, result.worst_start)
  }

  pieces = curve.of(trace, search_choice.faster_pattern(trace))
  worst = worst_window<T>(pieces, sampling, mask, proof_only(trace))
    else panic("the mask judges some window")
  start = start_of(worst, trace, pieces)
  Analysis { curve: pieces, sample_count: trace.heights.size, worst, worst_start: start }
}

fn worst_window<T: Lane>(
  pieces: [Piece],
  sampling: Sampling,
  mask: Mask,
  trace: ProofOnly<Trace<T>>,
) -> Standing? {
  spec samples = trace.samples()
  proved require is_curve(samples, pieces)
  claim if succeeds { is_worst(result, samples, sampling, mask, 0, samples.size) }

  from = pieces.partition_point(it => tau_of(it.end() - 1, sampling).floor() < mask.first_tau())
  to = pieces.partition_point(it => tau_of(it.first, sampling).ceiling() <= mask.last_tau())
  judged = pieces[from..to]
  found = helpers.map(judged, it => worst_in<T>(it, sampling, mask, trace))
  prove every number, standing in found {
    is_worst_in(standing, pieces[from + number], samples, sampling, mask)
  }

  proof none_are_judged_before(samples, sampling, mask, end_of(pieces, from))
  var worst: Standing? = none
  for number, standing in found {
    invariant is_worst(worst, samples, sampling, mask, 0, end_of(pieces, from + number))

    proof unfold is_worst_in(standing, pieces[from + number], samples, sampling, mask)
    spec before = worst
    worst = verdict.worse_of(worst, standing)
    proof joined(before, standing, worst, pieces[from + number], samples, sampling, mask)
  }

  proof none_are_judged_from(samples, sampling, mask, end_of(pieces, to))
  worst
}

fn worst_in<T: Lane>(
  piece: Piece,
  sampling: Sampling,
  mask: Mask,
  trace: ProofOnly<Trace<T>>,
) -> Standing? {
  claim if succeeds { is_worst_in(result, piece, trace.samples(), sampling, mask) }

  helpers.compute(() => verdict.worst_window(piece.errors(), sampling, mask, piece.first))
}

fn start_of<T: Lane>(worst: Standing, trace: Trace<T>, pieces: [Piece]) -> Size {
  spec samples = trace.samples()
  proved require is_curve(samples, pieces) and worst.window < samples.size
  proved require worst.error == error_at(samples, worst.window)
  claim if succeeds { mtie.is_earliest(samples, worst.window, result) }

  helpers.compute(() => {
    worst_start.find(trace, worst.window, shortest_with(pieces, worst.error), worst.error)
  })
}

// The first window length that has this error.
fn shortest_with(pieces: [Piece], error: Spread) -> Size {
  claim every samples: List<Phase> {
    if is_curve(samples, pieces) { result == 0 or error_before(samples, result) < error }
  }

  // A piece's floor is the last error before it.
  piece = pieces[max(pieces.partition_point(it => it.floor < error) - 1, 0)]
  piece.first + piece.errors().partition_point(it => it < error)
}
