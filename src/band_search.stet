// The usual search for a curve, by bands of window lengths.
//
// For each stretch, the deques slide over blocks of samples. That gives a floor for the stretch's
// errors, and the blocks where a window could beat it. src/band.stet searches only those.
part proofs/band_search

import ./band { Band, Tile, are_attained, is_among, is_missed }
import ./helpers
import ./mtie { error_before }
import ./piece { Piece, Writer, can_be_written }
import ./sliding { Tracker }
import ./stretches { Stretch, are_found, are_searched, first_length, is_found, is_searched }
import ./trace {
  Lane, Outline, Pair, Slope, Trace, has_a_sample, is_within_reach, reach_is_attained,
  samples_differ, stays_attained,
}
import ./units { Spread }

// Searches the stretches side by side. It fails only if it's canceled.
pub fn search_all<T: Lane>(trace: Trace<T>, parts: [Stretch]) -> List<(Piece, Spread)> {
  claim if succeeds { are_searched(trace, parts, result) }

  helpers.map(parts, it => search_on_helper(trace, it))
}

fn search_on_helper<T: Lane>(trace: Trace<T>, stretch: Stretch) -> (Piece, Spread) {
  claim if succeeds { is_searched(trace, stretch, result) }

  helpers.compute(() => search(trace, stretch))
}

// Returns the stretch's errors, and the last of them. Where one is too low, the true one is the
// last before the stretch.
fn search<T: Lane>(trace: Trace<T>, stretch: Stretch) -> (Piece, Spread) {
  require stretch.first < stretch.end <= trace.blocks.size
  claim is_searched(trace, stretch, result)

  survey = survey_of(trace, stretch)
  var largest = survey.floor
  spec start = stretch.first * trace.grid.block

  var slope: Slope = 0, writer = Writer<T>(stretch.first * trace.grid.block, trace.scale)
  for number in stretch.first..stretch.end {
    // Each error so far is the true one, unless that's the one from before the stretch.
    invariant are_found(trace, start, writer.written)
    invariant start + writer.written.size == first_length(trace, number)
    invariant survey.floor.fine() <= largest.fine()
      and carries_on(trace, start, writer.written, largest)

    proof has_a_sample(trace, number)
    proof if number > stretch.first {
      stays_attained(
        trace,
        number * trace.grid.block - 1,
        number * trace.grid.block,
        largest.fine(),
      )
    }

    band = search_band(trace, survey, number, largest, slope)
    proof band_is_found(trace, start, writer.written, largest, number, band.errors)
    (largest, slope) = (band.errors[band.errors.size - 1], band.slope)
    writer.add(band.errors)
  }

  writer.finish()
}

// What it costs to search one band by itself. That gives up once it has spent over `most_pairs`.
pub fn pairs_spent_on<T: Lane>(trace: Trace<T>, number: Size, most_pairs: Int) -> Int {
  require number < trace.blocks.size

  survey = survey_of(trace, Stretch { first: number, end: number + 1 })
  search_band(trace, survey, number, survey.floor, 0, most_pairs).pairs_spent
}

// What the blocks' extremes say about a stretch. None of its errors is below `floor`, and the phase
// can only move by more from the blocks in `starts`.
data Survey<T: Lane> { stretch: Stretch, outline: Outline, floor: T, starts: List<Tile> }

fn survey_of<T: Lane>(trace: Trace<T>, stretch: Stretch) -> Survey<T> {
  require stretch.first < stretch.end <= trace.blocks.size
  claim result.stretch == stretch and result.is_of(trace)
  claim trace.attains(stretch.first * trace.grid.block, result.floor.fine())

  outline = trace.outline()
  floor = floor_of(trace, outline, stretch.first)
  starts = starts_above(outline, stretch, floor.fine())
  Survey { stretch, outline, floor, starts }
}

// No error in the band is below `least`.
fn search_band<T: Lane>(
  trace: Trace<T>,
  survey: Survey<T>,
  number: Size,
  least: T,
  slope: Slope,
  most_pairs: Int? = none,
) -> Band<T> {
  proved require survey.is_of(trace) and survey.stretch.first <= number < survey.stretch.end
  proved require survey.floor.fine() <= least.fine()
  proved require trace.attains(number * trace.grid.block, least.fine())
  claim if most_pairs is none { is_complete(trace, number, least, result.errors) }

  var tiles = tiles_above(survey.outline, survey.starts, number, least.fine())
  proof tiles_have_the_rest(trace, survey, number, least.fine(), tiles)
  first = number * trace.grid.block
  errors = List.filled(min(trace.grid.block, trace.heights.size - first), least)
  proof level_band_is_sound(trace, number, least, errors, tiles)
  var band = Band(number, errors, slope)
  if number == survey.stretch.first { band.estimate(trace, edit tiles) }
  band.search(trace, tiles, most_pairs)
  band
}

// A spread that fits in a window as long as `count` blocks, as does that of any `count` in a row.
fn floor_of<T: Lane>(trace: Trace<T>, outline: Outline, count: Size) -> T {
  proved require outline.is_of(trace) and count < trace.blocks.size
  claim trace.attains(count * trace.grid.block, result.fine())

  widest = widest_spread(outline, count)
  proof spread_is_attained(trace, outline, count, widest)
  trace.to_lane(widest)
}

// The largest max-minus-min spread of `count` blocks in a row.
fn widest_spread(outline: Outline, count: Size) -> Int {
  claim is_spread_within(outline, count, result)

  if count == 0 { return 0 }
  var highest = Tracker(outline.highs, :highest, 0), lowest = Tracker(outline.lows, :lowest, 0)
  var widest = 0
  for block in 0..outline.highs.size {
    invariant highest.end == block and highest.start == max(block + 1 - count, 0)
    invariant lowest.end == highest.end and lowest.start == highest.start

    highest.advance_end()
    lowest.advance_end()
    if block + 1 < count { continue }
    widest = max(widest, highest.value() - lowest.value())
    highest.advance_start()
    lowest.advance_start()
  }

  widest
}

// The blocks from which the phase may rise, or fall, by more than `floor` at one of these lengths.
fn starts_above(outline: Outline, stretch: Stretch, floor: Int) -> List<Tile> {
  require stretch.first < stretch.end <= outline.highs.size
  claim are_in_order(result) and has_starts(result, outline, stretch, floor, outline.highs.size)

  (highs, lows) = (outline.highs, outline.lows)
  var highest = Tracker(highs, :highest, stretch.first)
  var lowest = Tracker(lows, :lowest, stretch.first), starts = List<Tile>()
  for block in 0..highs.size - stretch.first {
    invariant highest.start == block + stretch.first and lowest.start == highest.start
    invariant lowest.end == highest.end
    invariant are_in_order(starts) and every start in starts { start.block < block }

    while highest.end < min(block + stretch.end + 1, highs.size) {
      highest.advance_end()
      lowest.advance_end()
    }

    if highest.value() - lows[block] > floor { starts.push(Tile { block, is_rising: true }) }
    if highs[block] - lowest.value() > floor { starts.push(Tile { block, is_rising: false }) }
    highest.advance_start()
    lowest.advance_start()
  }

  starts
}

// Those of the starts from which it may move by more than `least` in the band `number`.
fn tiles_above(outline: Outline, starts: [Tile], number: Size, least: Int) -> List<Tile> {
  proved require are_in_order(starts)
  claim every start in starts {
    if may_exceed(outline, start, number, least) { result.has(start) }
  }

  (highs, lows) = (outline.highs, outline.lows)
  var tiles = List<Tile>()
  for start in starts {
    partner = start.block + number
    if partner >= highs.size { break }
    next = min(partner + 1, highs.size - 1)
    spread = if start.is_rising {
      max(highs[partner], highs[next]) - lows[start.block]
    } else {
      highs[start.block] - min(lows[partner], lows[next])
    }

    if spread > least { tiles.push(start) }
  }

  tiles
}
