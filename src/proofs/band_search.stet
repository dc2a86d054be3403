// Why the bands' errors add up to the true curve.
//
// A band's errors aren't too high, and no pair at one of its lags moves by more. By induction on
// the length, each is then the true error, or else that's the one from before the stretch.
part of band_search

// Whether the next band can begin from `largest`.
spec fn carries_on<T: Lane>(trace: Trace<T>, start: Int, written: [T], largest: T) -> Bool {
  if written.size == 0 {
    trace.attains(start, largest.fine())
  } else {
    trace.attains(start + written.size - 1, largest.fine()) and largest == written[written.size - 1]
  }
}

spec fn is_spread_within(outline: Outline, count: Int, spread: Int) -> Bool {
  spread == 0 or any high in 0..outline.highs.size {
    any low in 0..outline.lows.size {
      -count < high - low < count and spread == outline.highs[high] - outline.lows[low]
    }
  }
}

spec fn are_in_order(tiles: [Tile]) -> Bool {
  every j in 0..tiles.size {
    every i in 0..j { tiles[i].block <= tiles[j].block }
  }
}

// Whether `starts` has each block before `end` that reaches above the floor in this stretch.
spec fn has_starts(
  starts: [Tile],
  outline: Outline,
  stretch: Stretch,
  floor: Int,
  end: Int,
) -> Bool {
  every block in 0..min(end, outline.highs.size) {
    every partner in block + stretch.first..min(block + stretch.end + 1, outline.highs.size) {
      (outline.reach(block, partner, true) <= floor or starts.has(Tile { block, is_rising: true }))
        and (outline.reach(block, partner, false) <= floor
          or starts.has(Tile { block, is_rising: false }))
    }
  }
}

spec fn Survey.is_of<T: Lane>(self, trace: Trace<T>) -> Bool {
  @outline.is_of(trace)
    and are_in_order(@starts)
    and has_starts(@starts, @outline, @stretch, @floor.fine(), @outline.highs.size)
}

spec fn may_exceed(outline: Outline, tile: Tile, number: Size, least: Int) -> Bool {
  (partner, size) = (tile.block + number, outline.highs.size)
  (partner < size and outline.reach(tile.block, partner, tile.is_rising) > least)
    or (partner + 1 < size and outline.reach(tile.block, partner + 1, tile.is_rising) > least)
}

spec fn is_above<T: Lane>(trace: Trace<T>, number: Int, least: Int, pair: Pair) -> Bool {
  opaque
  trace.has(pair)
    and 0 <= pair.lag() - number * trace.grid.block < trace.grid.block
    and trace.move(pair) > least
}

// Whether the tiles have each of the band's pairs that moves by more than `least`.
spec fn has_pairs_above<T: Lane>(tiles: [Tile], trace: Trace<T>, number: Int, least: Int) -> Bool {
  every pair: Pair {
    if is_above(trace, number, least, pair) { is_among(tiles, trace, pair) }
  }
}

// Whether these are a band's errors once it's been searched.
spec fn is_complete<T: Lane>(trace: Trace<T>, number: Int, least: T, errors: [T]) -> Bool {
  1 <= errors.size
    and errors.size == min(trace.grid.block, trace.heights.size - number * trace.grid.block)
    and least <= errors[0]
    and errors.is_sorted()
    and are_attained(trace, number, errors)
    and every pair: Pair { not is_missed(trace, number, errors, pair) }
}

proof fn spread_is_attained<T: Lane>(trace: Trace<T>, outline: Outline, count: Int, spread: Int) {
  require outline.is_of(trace) and 0 <= count < trace.blocks.size
  require is_spread_within(outline, count, spread)
  claim trace.attains(count * trace.grid.block, spread) and trace.scale.is_whole(spread)

  prove every high in 0..outline.highs.size {
    every low in 0..outline.lows.size {
      if -count < high - low < count {
        trace.attains(count * trace.grid.block, outline.highs[high] - outline.lows[low])
      }
    }
  } by {
    reach_is_attained(trace, count, high, low)
  }
}

proof fn tiles_have_the_rest<T: Lane>(
  trace: Trace<T>,
  survey: Survey<T>,
  number: Size,
  least: Int,
  tiles: [Tile],
) {
  require survey.is_of(trace) and survey.stretch.first <= number < survey.stretch.end
  require survey.floor.fine() <= least
  require every start in survey.starts {
    if may_exceed(survey.outline, start, number, least) { tiles.has(start) }
  }

  claim has_pairs_above(tiles, trace, number, least)

  prove every pair: Pair {
    if is_above(trace, number, least, pair) { is_among(tiles, trace, pair) }
  } by {
    is_within_reach(trace, survey.outline, pair)

    // The pair ends in one of the two blocks that `may_exceed` looks at.
    (block, partner) = (trace.block_of(pair.earlier), trace.block_of(pair.later))
    prove number <= partner - block <= number + 1
  }
}

proof fn level_band_is_sound<T: Lane>(
  trace: Trace<T>,
  number: Size,
  least: T,
  errors: [T],
  tiles: [Tile],
) {
  spec first = number * trace.grid.block

  require trace.attains(first, least.fine()) and has_pairs_above(tiles, trace, number, least.fine())
  require errors.size <= min(trace.grid.block, trace.heights.size - first)
  require every error in errors { error == least }

  claim are_attained(trace, number, errors)
  claim every pair: Pair {
    if is_missed(trace, number, errors, pair) { is_among(tiles, trace, pair) }
  }

  prove every k in 0..errors.size { trace.attains(first + k, errors[k].fine()) } by {
    stays_attained(trace, first, first + k, least.fine())
  }
}

// If no pair at one lag is missed, its error bounds their samples' differences.
proof fn bounds_its_lag<T: Lane>(trace: Trace<T>, number: Size, errors: [T], k: Int) {
  spec (samples, lag) = (trace.samples(), number * trace.grid.block + k)

  require 0 <= k < errors.size and trace.scale.is_whole(errors[k].fine())
  require every pair: Pair { not is_missed(trace, number, errors, pair) }

  claim every at in 0..samples.size - lag {
    error = trace.scale.exact(errors[k].fine())
    samples[at + lag] - samples[at] <= error and samples[at] - samples[at + lag] <= error
  } by {
    unfold is_missed(trace, number, errors, Pair { earlier: at, later: at + lag, is_rising: true })
    unfold is_missed(trace, number, errors, Pair { earlier: at, later: at + lag, is_rising: false })
    samples_differ(trace, at, at + lag, errors[k].fine())
    samples_differ(trace, at + lag, at, errors[k].fine())
  }
}

proof fn error_is_found<T: Lane>(
  trace: Trace<T>,
  start: Int,
  number: Size,
  least: T,
  errors: [T],
  k: Int,
) {
  spec (samples, first) = (trace.samples(), number * trace.grid.block)
  spec before = error_before(samples, start)

  require is_complete(trace, number, least, errors) and 0 <= start <= first and 0 <= k < errors.size
  require trace.scale.is_whole(least.fine())
  require error_before(samples, first) <= max(trace.scale.exact(least.fine()), before)
  decreases k

  claim is_found(samples, start, first + k, trace.scale.exact(errors[k].fine()))
  claim trace.scale.is_whole(errors[k].fine()) and trace.attains(first + k, errors[k].fine())

  if k > 0 { error_is_found(trace, start, number, least, errors, k - 1) }
  bounds_its_lag(trace, number, errors, k)
  mtie.one_longer(samples, first + k, max(trace.scale.exact(errors[k].fine()), before))
  if start > 0 { mtie.never_decreases(samples, start - 1, first + k) }
}

proof fn band_is_found<T: Lane>(
  trace: Trace<T>,
  start: Int,
  written: [T],
  least: T,
  number: Size,
  errors: [T],
) {
  spec (all, first) = (written + errors, number * trace.grid.block)

  require 0 <= start and start + written.size == first and is_complete(trace, number, least, errors)
  require are_found(trace, start, written) and can_be_written(written, trace.scale)
  require carries_on(trace, start, written, least)

  claim are_found(trace, start, all) and can_be_written(all, trace.scale)
  claim carries_on(trace, start, all, errors[errors.size - 1]) and least <= errors[errors.size - 1]

  prove every k in 0..errors.size {
    is_found(trace.samples(), start, first + k, trace.scale.exact(errors[k].fine()))
      and trace.scale.is_whole(errors[k].fine())
      and trace.attains(first + k, errors[k].fine())
  } by {
    error_is_found(trace, start, number, least, errors, k)
  }
}
