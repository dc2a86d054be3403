// A capture's error at every window length.
//
// One pass over the samples for each of millions of lengths would take hours. So the lengths are
// taken a stretch at a time, and the deques slide over blocks of samples. That gives a floor for
// the stretch's errors, and the blocks where a window could beat it, and only those are searched.
import ./band { Band, Tile }
import ./helpers
import ./mtie { error_at }
import ./piece { Piece, Writer }
import ./sliding { Tracker }
import ./trace { Lane, Slope, Trace }
import ./units { Phase, Spread }

// `errors[n]` is the error at window length n, from 0, which holds one sample, to the whole
// capture.
pub spec fn is_curve(samples: [Phase], errors: [Spread]) -> Bool {
  errors.size == samples.size
    and every window in 0..errors.size { errors[window] == error_at(samples, window) }
}

pub fn errors_of(pieces: [Piece]) -> List<Spread> { pieces.flat_map(piece => piece.errors()) }

// Searches the stretches side by side. It fails only if it's canceled.
pub fn of<T: Lane>(trace: Trace<T>) -> List<Piece> {
  require trace.heights.size >= 1
  tested claim if succeeds { is_curve(trace.all_phases(), errors_of(result)) }
  tested claim if succeeds { errors_of(result).is_sorted() }

  var pieces = List<Piece>(), floor: Spread = 0
  for (piece, last) in take helpers.map(stretches(trace.blocks.size), it => search(trace, it)) {
    pieces.push(Piece { ..piece, floor })
    floor = max(floor, last)
  }

  pieces
}

// The bands from `first` up to `end`. Band n begins at the length of n blocks.
data Stretch { first: Size, end: Size }

// There are enough to share among the cores, but each begins afresh. The shortest lengths take the
// most work, so their stretches are short.
fn stretches(band_count: Size) -> List<Stretch> {
  most_bands = (band_count / 16).clamp(4, 16)
  var found = List<Stretch>(), first: Size = 0
  while first < band_count {
    end = min(first + min(first / 2 + 1, most_bands), band_count)
    found.push(Stretch { first, end })
    first = end
  }

  found
}

// Returns the stretch's errors, and the last of them. Where one is too low, the true one is the
// last before the stretch.
fn search<T: Lane>(trace: Trace<T>, stretch: Stretch) -> (Piece, Spread) {
  (highs, lows) = (trace.highs(), trace.lows())
  floor = widest_spread(highs, lows, stretch.first)
  starts = starts_above(highs, lows, stretch, floor)
  width = trace.grid.block

  scale = trace.scale
  var largest = T.of_count((floor >> scale.fraction_bits()) * scale.count_per_quantum())
  var slope: Slope = 0, writer = Writer<T>(stretch.first * width, scale)
  for number in stretch.first..stretch.end {
    first = number * width
    errors = List.filled(min(width, trace.heights.size - first), largest)
    var band = Band(number, errors, slope), tiles = List<Tile>()
    for (block, is_rising) in starts {
      partner = block + number
      if partner >= highs.size { break }
      next = min(partner + 1, highs.size - 1)
      spread = if is_rising {
        max(highs[partner], highs[next]) - lows[block]
      } else {
        highs[block] - min(lows[partner], lows[next])
      }

      if spread > largest.fine() { tiles.push(Tile { block, is_rising }) }
    }

    if number == stretch.first { band.estimate(trace, edit tiles) }
    band.search(trace, tiles)
    (largest, slope) = (band.errors[band.errors.size - 1], band.slope)
    writer.add(band.errors)
  }

  writer.finish()
}

// The largest max-minus-min spread of `count` blocks in a row.
fn widest_spread(highs: [Int], lows: [Int], count: Size) -> Int {
  require lows.size == highs.size

  if count == 0 { return 0 }
  var highest = Tracker(highs, :highest, 0), lowest = Tracker(lows, :lowest, 0), widest = 0
  for end in 1..=highs.size {
    highest.advance_end()
    lowest.advance_end()
    if end < count { continue }
    widest = max(widest, highest.value() - lowest.value())
    highest.advance_start()
    lowest.advance_start()
  }

  widest
}

// The blocks from which the phase may rise, or fall, by more than `floor` at one of these lengths.
fn starts_above(highs: [Int], lows: [Int], stretch: Stretch, floor: Int) -> List<(Size, Bool)> {
  require lows.size == highs.size and stretch.first < stretch.end <= highs.size

  var highest = Tracker(highs, :highest, stretch.first)
  var lowest = Tracker(lows, :lowest, stretch.first), starts = List<(Size, Bool)>()
  for block in 0..highs.size - stretch.first {
    while highest.end < min(block + stretch.end + 1, highs.size) {
      highest.advance_end()
      lowest.advance_end()
    }

    if highest.value() - lows[block] > floor { starts.push((block, true)) }
    if highs[block] - lowest.value() > floor { starts.push((block, false)) }
    highest.advance_start()
    lowest.advance_start()
  }

  starts
}
