// Why the worst of the pieces' worst windows is the whole curve's.
part of analysis

spec fn is_worst_in(
  found: Standing?,
  piece: Piece,
  samples: [Phase],
  sampling: Sampling,
  mask: Mask,
) -> Bool {
  opaque
  if is_exact(samples, piece) {
    is_worst(found, samples, sampling, mask, piece.first, piece.first + piece.count)
  }
}

proof fn none_are_judged_before(samples: [Phase], sampling: Sampling, mask: Mask, end: Size) {
  require end <= samples.size
  require end == 0
    or (has_tau(end - 1, sampling) and tau_of(end - 1, sampling).floor() < mask.first_tau())
  claim is_worst(none, samples, sampling, mask, 0, end)
}

proof fn none_are_judged_from(samples: [Phase], sampling: Sampling, mask: Mask, first: Size) {
  require first == samples.size
    or not has_tau(first, sampling)
    or tau_of(first, sampling).ceiling() > mask.last_tau()
  claim every window in first..samples.size { limit_for(window, sampling, mask) is none }
}

proof fn joined(
  shorter: Standing?,
  longer: Standing?,
  found: Standing?,
  piece: Piece,
  samples: [Phase],
  sampling: Sampling,
  mask: Mask,
) {
  spec end = piece.first + piece.count

  require is_worst(shorter, samples, sampling, mask, 0, piece.first)
  require is_worst(longer, samples, sampling, mask, piece.first, end)
  require found == shorter or found == longer
  require verdict.stands_for(found, shorter) and verdict.stands_for(found, longer)

  claim is_worst(found, samples, sampling, mask, 0, end)
}
