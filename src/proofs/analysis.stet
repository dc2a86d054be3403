// Why the worst of the pieces' worst windows is the whole curve's.
part of analysis

spec fn is_worst_in(
  found: Standing?,
  piece: Piece,
  samples: [Phase],
  interval: Interval,
  mask: Mask,
) -> Bool {
  opaque
  if is_exact(samples, piece) {
    is_worst(found, samples, interval, mask, piece.first, piece.first + piece.count)
  }
}

proof fn none_are_judged_before(samples: [Phase], interval: Interval, mask: Mask, end: Int) {
  require 0 <= end <= samples.size
  require end == 0 or (end - 1) * interval.units < mask.first_tau().units
  claim is_worst(none, samples, interval, mask, 0, end)
}

proof fn none_are_judged_from(samples: [Phase], interval: Interval, mask: Mask, first: Int) {
  require first == samples.size or first * interval.units > mask.last_tau().units
  claim every window in first..samples.size { limit_for(window, interval, mask) is none }
}

proof fn joined(
  shorter: Standing?,
  longer: Standing?,
  found: Standing?,
  piece: Piece,
  samples: [Phase],
  interval: Interval,
  mask: Mask,
) {
  spec end = piece.first + piece.count

  require is_worst(shorter, samples, interval, mask, 0, piece.first)
  require is_worst(longer, samples, interval, mask, piece.first, end)
  require found == shorter or found == longer
  require verdict.stands_for(found, shorter) and verdict.stands_for(found, longer)

  claim is_worst(found, samples, interval, mask, 0, end)
}
