// A capture's error at every window length.
//
// One pass over the samples for each of millions of lengths would take hours. So the lengths are
// taken a stretch at a time, and the deques slide over blocks of samples. That gives a floor for
// the stretch's errors, and the blocks where a window could beat it, and only those are searched.
part proofs/curve

import ./band { Band, Tile, are_attained, is_among, is_missed }
import ./fold { Pattern }
import ./helpers
import ./ladder { Measures, is_measured }
import ./mtie { error_at, error_before }
import ./piece { Piece, Writer, can_be_written }
import ./sliding { Tracker }
import ./strides
import ./trace {
  Lane, Outline, Pair, Slope, Trace, difference_is_attained, has_a_sample, samples_differ,
  is_within_reach, reach_is_attained, stays_attained, wholes_subtract,
}
import ./units { Phase, Spread }

// Whether the pieces have each window length once and in order, from 0, which holds one sample, to
// the whole capture, and each has the error that a direct scan would find.
pub spec fn is_curve(samples: [Phase], pieces: [Piece]) -> Bool {
  end_of(pieces, pieces.size) == samples.size and every number, piece in pieces {
    piece.first == end_of(pieces, number) and is_exact(samples, piece)
  }
}

// Where the first `count` pieces end.
pub spec fn end_of(pieces: [Piece], count: Int) -> Int {
  if 1 <= count <= pieces.size { pieces[count - 1].first + pieces[count - 1].count } else { 0 }
}

pub spec fn is_exact(samples: [Phase], piece: Piece) -> Bool {
  piece.count >= 1
    and piece.first + piece.count <= samples.size
    and piece.floor == error_before(samples, piece.first)
    and every k in 0..piece.count { piece.error(k) == error_at(samples, piece.first + k) }
}

pub spec fn never_decreases(pieces: [Piece]) -> Bool {
  every shorter in pieces {
    every longer in pieces {
      every j in 0..shorter.count {
        every k in 0..longer.count {
          if shorter.first + j <= longer.first + k { shorter.error(j) <= longer.error(k) }
        }
      }
    }
  }
}

// Searches the bands, or else folds the capture by `pattern`. It fails only if it's canceled.
pub fn of<T: Lane>(trace: Trace<T>, pattern: Pattern? = none) -> List<Piece> {
  require trace.heights.size >= 1
  claim if succeeds { is_curve(trace.samples(), result) }
  claim if succeeds { never_decreases(result) }

  parts = stretches(trace.blocks.size)
  found = if pattern is some(given) {
    fold_all(trace, given, parts)
  } else {
    search_all(trace, parts)
  }

  var pieces = List<Piece>(), floor: Spread = 0
  for number, (piece, last) in take found {
    invariant pieces.size == number
    invariant end_of(pieces, number) == first_length(trace, bands_in(parts, number))
    invariant floor == error_before(trace.samples(), end_of(pieces, number))
    invariant every done, each in pieces {
      each.first == end_of(pieces, done) and is_exact(trace.samples(), each)
    }

    pieces.push(Piece { ..piece, floor })
    floor = max(floor, last)
  }

  proof exact_never_decreases(trace.samples(), pieces)
  pieces
}

// A capture has a pair of blocks for each tile. These are nanoseconds of work for each, on average.
// Below the first, the bands are too quick for a fold to be worth looking for. Past the second, it
// would take too long to find out just how slow they are.
const quick_tile = 40_000
const slow_tile = 400_000

// Returns a pattern if folding by it should be quicker than the bands, going by a few of those.
// Their count leaves some work out, so a close call goes to the fold. It fails only if it's
// canceled.
pub fn faster_pattern<T: Lane>(trace: Trace<T>) -> Pattern? {
  bands = trace.blocks.size
  (quick, count) = (bands * bands / 2 * quick_tile, min(bands / 32, 8))
  if count == 0 { return none }
  var work = work_by_probes(trace, 0, count)

  // A slow wander has most of its work in a few bands, so it takes more probes to settle a doubt.
  if quick / 4 < work < 3 * quick {
    work = (work + 3 * work_by_probes(trace, count, 3 * count)) / 4
  }

  if work < quick { none } else { strides.find(trace, work) }
}

// The work of all the bands, going by `count` of them. Those are a golden section apart, so that
// they're spread evenly and keep in step with no pattern.
fn work_by_probes<T: Lane>(trace: Trace<T>, first: Size, count: Size) -> Int {
  bands = trace.blocks.size
  numbers = List<Size>.filled_by(count, k => (first + k + 1) * 618 % 1_000 * bands / 1_000)
  probes = helpers.map(numbers, number => {
    helpers.compute(() => work_in(trace, number, bands / 2 * slow_tile))
  })

  probes.sum() / count * bands
}

// About how many nanoseconds a band takes, or a little over `budget_ns` if it's more.
fn work_in<T: Lane>(trace: Trace<T>, number: Size, budget_ns: Int) -> Int {
  require number < trace.blocks.size

  (outline, stretch) = (trace.outline(), Stretch { first: number, end: number + 1 })
  least = floor_of(trace, outline, number)
  starts = starts_above(outline, stretch, least.fine())
  tiles = tiles_above(outline, starts, number, least.fine())
  proof tiles_have_the_rest(
    trace,
    outline,
    stretch,
    starts,
    least.fine(),
    number,
    least.fine(),
    tiles,
  )
  pairs_per_ns = if trace.scale.is_narrow() { 9 } else { 4 }
  search_band(trace, number, least, 0, tiles, true, budget_ns * pairs_per_ns).pairs_spent
    / pairs_per_ns
}

// The bands from `first` up to `end`. Band n begins at the length of n blocks.
data Stretch { first: Size, end: Size }

// There are enough to share among the cores, but each begins afresh. The shortest lengths take the
// most work, so their stretches are short.
fn stretches(band_count: Size) -> List<Stretch> {
  claim bands_in(result, result.size) == band_count and are_in_turn(result, band_count)

  most_bands = (band_count / 16).clamp(4, 16)
  var found = List<Stretch>(), first: Size = 0
  while first < band_count {
    end = min(first + min(first / 2 + 1, most_bands), band_count)
    found.push(Stretch { first, end })
    first = end
  }

  found
}

// Searches the stretches side by side.
fn search_all<T: Lane>(trace: Trace<T>, parts: [Stretch]) -> List<(Piece, Spread)> {
  claim if succeeds { are_searched(trace, parts, result) }

  helpers.map(parts, it => search_on_helper(trace, it))
}

// Gives what `search_all` does, by way of a fold.
fn fold_all<T: Lane>(trace: Trace<T>, pattern: Pattern, parts: [Stretch]) -> List<(Piece, Spread)> {
  claim if succeeds { are_searched(trace, parts, result) }

  measures = Measures(trace, pattern)
  helpers.map(parts, it => gather_on_helper(trace, measures, it))
}

fn gather_on_helper<T: Lane>(
  trace: Trace<T>,
  measures: Measures<T>,
  stretch: Stretch,
) -> (Piece, Spread) {
  proved require identical(measures.trace, trace)
  claim if succeeds { is_searched(trace, stretch, result) }

  helpers.compute(() => gather(trace, measures, stretch))
}

// A length's error is the largest move at any lag up to it.
fn gather<T: Lane>(trace: Trace<T>, measures: Measures<T>, stretch: Stretch) -> (Piece, Spread) {
  require stretch.first < stretch.end <= trace.blocks.size
  proved require identical(measures.trace, trace)
  claim is_searched(trace, stretch, result)

  start = stretch.first * trace.grid.block
  proof has_a_sample(trace, stretch.first)
  var errors = List<T>()
  for lag in start..min(stretch.end * trace.grid.block, trace.heights.size) {
    // Each error so far is the true one, unless that's the one from before the stretch.
    invariant errors.size == lag - start and are_found(trace, start, errors)
    invariant can_be_written(errors, trace.scale)

    move = measures.at(lag)
    error = if errors.last() is some(before) and before > move { before } else { move }
    proof move_is_gathered(trace, start, errors, move, error)
    errors.push(error)
  }

  var writer = Writer<T>(start, trace.scale)
  writer.add(errors)
  writer.finish()
}

fn search_on_helper<T: Lane>(trace: Trace<T>, stretch: Stretch) -> (Piece, Spread) {
  claim if succeeds { is_searched(trace, stretch, result) }

  helpers.compute(() => search(trace, stretch))
}

// Returns the stretch's errors, and the last of them. Where one is too low, the true one is the
// last before the stretch.
fn search<T: Lane>(trace: Trace<T>, stretch: Stretch) -> (Piece, Spread) {
  require stretch.first < stretch.end <= trace.blocks.size
  claim is_searched(trace, stretch, result)

  outline = trace.outline()
  var largest = floor_of(trace, outline, stretch.first)
  starts = starts_above(outline, stretch, largest.fine())
  spec floor = largest.fine()
  spec start = stretch.first * trace.grid.block

  var slope: Slope = 0, writer = Writer<T>(stretch.first * trace.grid.block, trace.scale)
  for number in stretch.first..stretch.end {
    // Each error so far is the true one, unless that's the one from before the stretch.
    invariant are_found(trace, start, writer.written)
    invariant start + writer.written.size == first_length(trace, number)
    invariant floor <= largest.fine() and carries_on(trace, start, writer.written, largest)

    proof has_a_sample(trace, number)
    tiles = tiles_above(outline, starts, number, largest.fine())
    proof tiles_have_the_rest(trace, outline, stretch, starts, floor, number, largest.fine(), tiles)
    proof if number > stretch.first {
      stays_attained(
        trace,
        number * trace.grid.block - 1,
        number * trace.grid.block,
        largest.fine(),
      )
    }

    band = search_band(trace, number, largest, slope, tiles, number == stretch.first)
    proof band_is_found(trace, start, writer.written, largest, number, band.errors)
    (largest, slope) = (band.errors[band.errors.size - 1], band.slope)
    writer.add(band.errors)
  }

  writer.finish()
}

// No error in the band is below `least`, and `tiles` has the pairs that move by more.
fn search_band<T: Lane>(
  trace: Trace<T>,
  number: Size,
  least: T,
  slope: Slope,
  take tiles: List<Tile>,
  is_first: Bool,
  most_pairs: Int? = none,
) -> Band<T> {
  proved require trace.attains(number * trace.grid.block, least.fine())
  proved require has_pairs_above(tiles, trace, number, least.fine())
  claim if most_pairs is none { is_complete(trace, number, least, result.errors) }

  first = number * trace.grid.block
  errors = List.filled(min(trace.grid.block, trace.heights.size - first), least)
  proof level_band_is_sound(trace, number, least, errors, tiles)
  var band = Band(number, errors, slope)
  if is_first { band.estimate(trace, edit tiles) }
  band.search(trace, tiles, most_pairs)
  band
}

// A spread that fits in a window as long as `count` blocks, as does that of any `count` in a row.
fn floor_of<T: Lane>(trace: Trace<T>, outline: Outline, count: Size) -> T {
  proved require outline.is_of(trace) and count < trace.blocks.size
  claim trace.attains(count * trace.grid.block, result.fine())

  widest = widest_spread(outline, count)
  proof spread_is_attained(trace, outline, count, widest)
  trace.to_lane(widest)
}

// The largest max-minus-min spread of `count` blocks in a row.
fn widest_spread(outline: Outline, count: Size) -> Int {
  claim is_spread_within(outline, count, result)

  if count == 0 { return 0 }
  var highest = Tracker(outline.highs, :highest, 0), lowest = Tracker(outline.lows, :lowest, 0)
  var widest = 0
  for block in 0..outline.highs.size {
    invariant highest.end == block and highest.start == max(block + 1 - count, 0)
    invariant lowest.end == highest.end and lowest.start == highest.start

    highest.advance_end()
    lowest.advance_end()
    if block + 1 < count { continue }
    widest = max(widest, highest.value() - lowest.value())
    highest.advance_start()
    lowest.advance_start()
  }

  widest
}

// The blocks from which the phase may rise, or fall, by more than `floor` at one of these lengths.
fn starts_above(outline: Outline, stretch: Stretch, floor: Int) -> List<Tile> {
  require stretch.first < stretch.end <= outline.highs.size
  claim are_in_order(result) and has_starts(result, outline, stretch, floor, outline.highs.size)

  (highs, lows) = (outline.highs, outline.lows)
  var highest = Tracker(highs, :highest, stretch.first)
  var lowest = Tracker(lows, :lowest, stretch.first), starts = List<Tile>()
  for block in 0..highs.size - stretch.first {
    invariant highest.start == block + stretch.first and lowest.start == highest.start
    invariant lowest.end == highest.end
    invariant are_in_order(starts) and every start in starts { start.block < block }

    while highest.end < min(block + stretch.end + 1, highs.size) {
      highest.advance_end()
      lowest.advance_end()
    }

    if highest.value() - lows[block] > floor { starts.push(Tile { block, is_rising: true }) }
    if highs[block] - lowest.value() > floor { starts.push(Tile { block, is_rising: false }) }
    highest.advance_start()
    lowest.advance_start()
  }

  starts
}

// Those of the starts from which it may move by more than `least` in the band `number`.
fn tiles_above(outline: Outline, starts: [Tile], number: Size, least: Int) -> List<Tile> {
  proved require are_in_order(starts)
  claim every start in starts {
    if may_exceed(outline, start, number, least) { result.has(start) }
  }

  (highs, lows) = (outline.highs, outline.lows)
  var tiles = List<Tile>()
  for start in starts {
    partner = start.block + number
    if partner >= highs.size { break }
    next = min(partner + 1, highs.size - 1)
    spread = if start.is_rising {
      max(highs[partner], highs[next]) - lows[start.block]
    } else {
      highs[start.block] - min(lows[partner], lows[next])
    }

    if spread > least { tiles.push(start) }
  }

  tiles
}
