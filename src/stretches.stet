// The window lengths are shared among the cores in *stretches*. This cuts them up, and says what a
// search has to find for each, whichever way it goes about it.
import ./mtie { error_at, error_before }
import ./piece { Piece }
import ./trace { Lane, Trace }
import ./units { Phase, Spread }

// The bands from `first` up to `end`. Band n begins at the length of n blocks.
pub data Stretch { first: Size, end: Size }

// There are enough to share among the cores, but each begins afresh. The shortest lengths take the
// most work, so their stretches are short.
pub fn covering(band_count: Size) -> List<Stretch> {
  claim bands_in(result, result.size) == band_count and are_in_turn(result, band_count)

  most_bands = (band_count / 16).clamp(4, 16)
  var found = List<Stretch>(), first: Size = 0
  while first < band_count {
    end = min(first + min(first / 2 + 1, most_bands), band_count)
    found.push(Stretch { first, end })
    first = end
  }

  found
}

// How many bands the first `count` stretches have.
pub spec fn bands_in(parts: [Stretch], count: Int) -> Int {
  if 1 <= count <= parts.size { parts[count - 1].end } else { 0 }
}

spec fn are_in_turn(parts: [Stretch], band_count: Int) -> Bool {
  every number, part in parts {
    part.first == bands_in(parts, number) and part.first < part.end <= band_count
  }
}

// Where a band begins, or the curve's end if there's no such band.
pub spec fn first_length<T: Lane>(trace: Trace<T>, number: Int) -> Int {
  min(number * trace.grid.block, trace.heights.size)
}

// Whether `error` is the true one at this length, unless that's the one from before `start`.
pub spec fn is_found(samples: [Phase], start: Int, window: Int, error: Int) -> Bool {
  0 <= start <= window < samples.size
    and max(error, error_before(samples, start)) == error_at(samples, window)
}

pub spec fn are_found<T: Lane>(trace: Trace<T>, start: Int, errors: [T]) -> Bool {
  every k in 0..errors.size {
    is_found(trace.samples(), start, start + k, trace.scale.exact(errors[k].fine()))
  }
}

pub spec fn is_searched<T: Lane>(
  trace: Trace<T>,
  stretch: Stretch,
  found: (Piece, Spread),
) -> Bool {
  opaque
  (piece, last) = found
  piece.first == first_length(trace, stretch.first)
    and piece.first + piece.count == first_length(trace, stretch.end)
    and piece.count >= 1
    and piece.floor == 0
    and last == piece.error(piece.count - 1)
    and every k in 0..piece.count {
      is_found(trace.samples(), piece.first, piece.first + k, piece.error(k))
    }
}

pub spec fn are_searched<T: Lane>(
  trace: Trace<T>,
  parts: [Stretch],
  found: [(Piece, Spread)],
) -> Bool {
  found.size == parts.size
    and every number, searched in found { is_searched(trace, parts[number], searched) }
}
