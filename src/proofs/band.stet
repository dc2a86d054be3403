// Why a band's search can pass over the pairs that it does.
//
// The proof follows the pairs that the band still *misses*. There are fewer with each step, and
// each one's levels add up to its strip's bar. So whatever can't reach a bar has none of them.
part of band

spec fn Band.misses_in<T: Lane>(self, trace: Trace<T>, tile: Tile, pair: Pair) -> Bool {
  @misses(trace, pair) and tile.has(trace, pair)
}

spec fn Band.misses_in_cell<T: Lane>(
  self,
  trace: Trace<T>,
  tile: Tile,
  cell: Int,
  pair: Pair,
) -> Bool {
  @misses_in(trace, tile, pair) and @earlier_cell(trace, pair) == cell
}

// The first sample of the block that's `number` after the pair's own.
spec fn origin_of<T: Lane>(trace: Trace<T>, number: Int, pair: Pair) -> Int {
  (trace.block_of(pair.earlier) + number) * trace.grid.block
}

// Where a pair's samples are in its tile's views, and how they look there.
spec fn Band.earlier_cell<T: Lane>(self, trace: Trace<T>, pair: Pair) -> Int {
  trace.grid.cell_of(origin_of(trace, 0, pair), pair.earlier)
}

spec fn Band.later_cell<T: Lane>(self, trace: Trace<T>, pair: Pair) -> Int {
  trace.grid.cell_of(origin_of(trace, @number, pair), pair.later)
}

spec fn Band.strip_of<T: Lane>(self, trace: Trace<T>, pair: Pair) -> Int {
  trace.grid.cell_of(@number * trace.grid.block, pair.lag())
}

spec fn Band.earlier_level<T: Lane>(self, trace: Trace<T>, pair: Pair, is_rounded: Bool) -> Int {
  level_with(
    trace,
    not pair.is_rising,
    is_rounded,
    -@slope,
    origin_of(trace, 0, pair),
    pair.earlier,
  )
}

spec fn Band.later_level<T: Lane>(self, trace: Trace<T>, pair: Pair, is_rounded: Bool) -> Int {
  level_with(trace, pair.is_rising, is_rounded, @slope, origin_of(trace, @number, pair), pair.later)
}

spec fn Band.sum<T: Lane>(self, trace: Trace<T>, pair: Pair, is_rounded: Bool) -> Int {
  @earlier_level(trace, pair, is_rounded) + @later_level(trace, pair, is_rounded)
}

spec fn Band.reaches_bar<T: Lane>(self, trace: Trace<T>, pair: Pair) -> Bool {
  strip = @strip_of(trace, pair)
  0 <= strip < 64
    and @sum(trace, pair, is_rounded: true) >= @bars[strip]
    and @sum(trace, pair, is_rounded: false) >= @exact_bars[strip]
}

// Whether the bars rule out no pair that's missed.
spec fn Band.has_bars<T: Lane>(self, trace: Trace<T>) -> Bool {
  every pair: Pair {
    if @misses(trace, pair) {
      @reaches_bar(trace, pair) and @sum(trace, pair, is_rounded: true) >= @lowest_bar
    }
  }
}

spec fn Band.is_within<T: Lane>(self, trace: Trace<T>, tile: Tile, bound: Int) -> Bool {
  every pair: Pair {
    if @misses_in(trace, tile, pair) { @sum(trace, pair, is_rounded: true) <= bound }
  }
}

// Whether these bounds hold for both samples of each pair that's missed in the tile.
spec fn Band.is_under<T: Lane>(
  self,
  trace: Trace<T>,
  tile: Tile,
  cells: Cells,
  is_rounded: Bool,
) -> Bool {
  every pair: Pair {
    (earlier, later) = (@earlier_cell(trace, pair), @later_cell(trace, pair))
    if @misses_in(trace, tile, pair) {
      0 <= earlier < 64
        and @earlier_level(trace, pair, is_rounded) <= cells.earlier[earlier]
        and 0 <= later < 128
        and @later_level(trace, pair, is_rounded) <= cells.later[later]
    }
  }
}

spec fn is_largest_so_far<T: Lane>(errors: [T], before: [T], k: Int) -> Bool {
  0 <= k < min(errors.size, before.size)
    and errors[k] == if k > 0 and errors[k - 1] > before[k] { errors[k - 1] } else { before[k] }
}

// Where a missed pair lies: in which blocks, cells and strip.
proof fn missed_pair_lies<T: Lane>(trace: Trace<T>, number: Int, errors: [T], pair: Pair) {
  about is_missed(trace, number, errors, pair)
  claim if is_missed(trace, number, errors, pair) and errors.size <= trace.grid.block {
    (grid, block) = (trace.grid, trace.block_of(pair.earlier))
    k = pair.lag() - number * grid.block
    cell = grid.cell_of(origin_of(trace, 0, pair), pair.earlier)
    strip = grid.cell_of(number * grid.block, pair.lag())
    later = grid.cell_of(origin_of(trace, number, pair), pair.later)
    trace.has(pair)
      and trace.is_in_block(block, pair.earlier)
      and 0 <= k < errors.size
      and strip * grid.cell <= k < strip * grid.cell + grid.cell
      and 0 <= cell < grid.cells() <= 64
      and 0 <= strip < grid.cells()
      and cell + strip <= later <= cell + strip + 1
  }

  grid = trace.grid
  unfold is_missed(trace, number, errors, pair)
  place_in_cell(grid, origin_of(trace, 0, pair), pair.earlier)
}

// A missed pair's later sample is in one of two blocks, and the second's cells follow the first's.
proof fn partners_lie<T: Lane>(band: Band<T>, trace: Trace<T>) {
  require band.is_sound(trace)
  claim every pair: Pair {
    if band.misses(trace, pair) {
      partner = trace.block_of(pair.earlier) + band.number
      next_cell = trace.grid.cell_of((partner + 1) * trace.grid.block, pair.later)
      if trace.is_in_block(partner, pair.later) {
        band.later_cell(trace, pair) < trace.grid.cells()
      } else {
        trace.is_in_block(partner + 1, pair.later)
          and partner + 1 < trace.blocks.size
          and band.later_cell(trace, pair) == trace.grid.cells() + next_cell
      }
    }
  }
}

// A pair's levels add up to its move, less the slope. If it's missed, that's a quantum or more
// above the error, or a tick once they're rounded. No pair is missed at lag 0.
proof fn exceeds_by_a_quantum<T: Lane>(band: Band<T>, trace: Trace<T>, pair: Pair) {
  require band.is_sound(trace) and band.misses(trace, pair)
  claim {
    k = pair.lag() - band.number * trace.grid.block
    pair.lag() > 0
      and band.sum(trace, pair, is_rounded: false)
        >= band.errors[k].fine() - band.slope * k + (1 << trace.scale.fraction_bits())
  }

  claim {
    k = pair.lag() - band.number * trace.grid.block
    if trace.tick is some(tick) {
      band.sum(trace, pair, is_rounded: true)
        >= on_tick(band.errors[k].fine(), tick, false) - band.slope * k + tick
    } else {
      band.sum(trace, pair, is_rounded: true) == band.sum(trace, pair, is_rounded: false)
    }
  }

  k = pair.lag() - band.number * trace.grid.block
  is_on_scale(trace, pair.earlier)
  is_on_scale(trace, pair.later)
  wholes_subtract(trace.scale, trace.move(pair), band.errors[k].fine())
  if trace.tick is some(tick) {
    (earlier, later) = (trace.height(pair.earlier), trace.height(pair.later))
    (higher, lower) = if pair.is_rising { (later, earlier) } else { (earlier, later) }
    exceeds_by_a_tick(higher, lower, band.errors[k].fine(), tick)
  }
}

// Whether only the errors in `from..to` have changed.
spec fn differ_only_in<T: Lane>(before: [T], errors: [T], from: Int, to: Int) -> Bool {
  0 <= from <= to <= errors.size
    and errors.size == before.size
    and every k in 0..errors.size { from <= k < to or errors[k] == before[k] }
}

proof fn compared_with_later<T: Lane>(
  trace: Trace<T>,
  number: Int,
  before: [T],
  errors: [T],
  is_rising: Bool,
  at: Int,
  from: Int,
  to: Int,
) {
  spec first = number * trace.grid.block

  require are_attained(trace, number, before) and differ_only_in(before, errors, from, to)
  require 0 <= at and 0 <= first and at + first + to <= trace.heights.size
  require every k in from..to {
    rise = trace.height(at + first + k) - trace.height(at)
    errors[k].fine() == max(before[k].fine(), if is_rising { rise } else { -rise })
  }

  claim are_attained(trace, number, errors)
  claim every pair: Pair {
    if is_missed(trace, number, errors, pair) {
      is_missed(trace, number, before, pair)
        and not (pair.is_rising == is_rising
          and pair.earlier == at
          and from <= pair.lag() - first < to)
    }
  }

  prove every k in from..to { trace.attains(first + k, errors[k].fine()) } by {
    difference_is_attained(trace, first + k, at, at + first + k)
    difference_is_attained(trace, first + k, at + first + k, at)
  }
}

proof fn compared_with_earlier<T: Lane>(
  trace: Trace<T>,
  number: Int,
  before: [T],
  errors: [T],
  is_rising: Bool,
  at: Int,
  from: Int,
  to: Int,
) {
  spec first = number * trace.grid.block

  require are_attained(trace, number, before) and differ_only_in(before, errors, from, to)
  require 0 <= first and first + to - 1 <= at < trace.heights.size
  require every k in from..to {
    rise = trace.height(at) - trace.height(at - first - k)
    errors[k].fine() == max(before[k].fine(), if is_rising { rise } else { -rise })
  }

  claim are_attained(trace, number, errors)
  claim every pair: Pair {
    if is_missed(trace, number, errors, pair) {
      is_missed(trace, number, before, pair)
        and not (pair.is_rising == is_rising
          and pair.later == at
          and from <= pair.lag() - first < to)
    }
  }

  prove every k in from..to { trace.attains(first + k, errors[k].fine()) } by {
    difference_is_attained(trace, first + k, at, at - first - k)
    difference_is_attained(trace, first + k, at - first - k, at)
  }
}

proof fn carried_up<T: Lane>(
  trace: Trace<T>,
  number: Int,
  before: [T],
  errors: [T],
  from: Int,
  to: Int,
) {
  spec first = number * trace.grid.block

  require are_attained(trace, number, before) and differ_only_in(before, errors, from, to)
  require every k in from..to {
    errors[k] == before[k] or (k > from and errors[k] == errors[k - 1] and errors[k] > before[k])
  }

  claim are_attained(trace, number, errors)
  claim every pair: Pair {
    if is_missed(trace, number, errors, pair) { is_missed(trace, number, before, pair) }
  }

  prove every k in from..to { trace.attains(first + k, errors[k].fine()) } by {
    if errors[k] != before[k] {
      stays_attained(trace, first + k - 1, first + k, errors[k].fine())
    }
  }
}
