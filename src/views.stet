// How the bands look at a trace: the levels of its samples, and bounds on those in a block or a
// cell.
part proofs/views

import masks
import ./trace {
  Block, Extent, Lane, Level, Rounded, Slope, Tick, Trace, max_block, max_cell, max_level, on_tick,
  place_in_cell, rounded,
}

// A way of looking at the heights: upright or upside down, and less a slope from the sample
// `origin`. What a height looks like is its *level*. If the view `is_rounded` and the trace has a
// tick, a height is first rounded the way that raises its level.
pub data View { is_upright: Bool, is_rounded: Bool, slope: Slope, origin: Size }

inline fn View.tick_in<T: Lane>(self, trace: Trace<T>) -> Tick? {
  if @is_rounded { trace.tick } else { none }
}

inline fn View.blocks_in<T: Lane>(self, trace: Trace<T>) -> [Block] {
  if @tick_in(trace) is none { trace.blocks } else { trace.widened }
}

pub inline fn View.level_at<T: Lane>(self, trace: Trace<T>, at: Size) -> Int {
  claim result == @level(trace, at)

  @level_of(rounded(trace.heights[at].fine(), @tick_in(trace), @is_upright), at - @origin)
}

// The level of a sample that's `offset` past the origin.
inline fn View.level_of(self, fine: Rounded, offset: Int) -> Int {
  (if @is_upright { fine } else { -fine }) - @slope * offset
}

pub spec fn View.level<T: Lane>(self, trace: Trace<T>, at: Int) -> Int {
  level_with(trace, @is_upright, @is_rounded, @slope, @origin, at)
}

pub spec fn level_with<T: Lane>(
  trace: Trace<T>,
  is_upright: Bool,
  is_rounded: Bool,
  slope: Int,
  origin: Int,
  at: Int,
) -> Int {
  opaque
  fine = on_tick(trace.height(at), if is_rounded { trace.tick } else { none }, is_upright)
  (if is_upright { fine } else { -fine }) - slope * (at - origin)
}

// Whether a sample's level is within its cell's bound. The cells are counted from `origin`.
pub spec fn View.is_under<T: Lane>(
  self,
  trace: Trace<T>,
  bounds: [Level],
  origin: Int,
  at: Int,
) -> Bool {
  cell = trace.grid.cell_of(origin, at)
  0 <= cell < bounds.size and @level(trace, at) <= bounds[cell]
}

// No level in `start..end` is above this. `extent` covers them, less `slope` from `block_start`.
inline fn View.bound(
  self,
  extent: Extent,
  slope: Slope,
  block_start: Int,
  start: Int,
  end: Int,
) -> Int {
  claim every at in start..end {
    top = if @is_upright { extent.highest } else { -extent.lowest }
    rise = if @is_upright { slope } else { -slope }
    top + rise * (at - block_start) - @slope * (at - @origin) <= result
  }

  (top, rise) = if @is_upright { (extent.highest, slope) } else { (-extent.lowest, -slope) }
  at = if rise > @slope { end - 1 } else { start }
  top + rise * (at - block_start) - @slope * (at - @origin)
}

// No level in this block is above the result.
pub inline fn View.block_bound<T: Lane>(self, trace: Trace<T>, number: Int) -> Int {
  claim every at in 0..trace.heights.size {
    if trace.is_in_block(number, at) { @level(trace, at) <= result }
  } by {
    is_taken_in(trace, self, number, at)
  }

  (block, start) = (@blocks_in(trace)[number], number * trace.grid.block)
  end = min(start + trace.grid.block, trace.heights.size)
  min(
    @bound(block.flat, 0, start, start, end),
    @bound(block.sloped, block.slope, start, start, end),
  )
}

// Sets a bound on the levels in each cell of this block, if there's such a block.
pub inline fn View.cell_bounds<T: Lane>(self, trace: Trace<T>, number: Int, edit bounds: [Level]) {
  claim every at in 0..trace.heights.size {
    if trace.is_in_block(number, at) { @is_under(trace, bounds, number * trace.grid.block, at) }
  } by {
    is_within_cell_bound(trace, self, number, at)
  }

  block = @blocks_in(trace).get(number) else return
  (start, cell) = (number * trace.grid.block, trace.grid.cell)
  rise = (if @is_upright { block.slope } else { -block.slope }) - @slope
  var offset = max(rise, 0) * (cell - 1) - @slope * (start - @origin)
  rise_per_cell = rise * cell
  for c, extent in block.cells {
    invariant offset == cell_offset(self, block.slope, start, cell, c) and c <= bounds.size
    invariant every done in 0..c { bounds[done] == cell_bound(self, block, start, cell, done) }

    bounds[c] = (if @is_upright { extent.highest } else { -extent.lowest }) + offset
    offset += rise_per_cell
  }
}

// The levels in a cell, which is counted from the view's origin. Where there's no sample, it has
// the lowest level.
inline fn View.levels<T: Lane>(self, trace: Trace<T>, cell: Size) -> [Level; max_cell] {
  claim every at in 0..trace.heights.size {
    k = at - @origin - cell * trace.grid.cell
    if trace.grid.cell_of(@origin, at) == cell {
      0 <= k < max_cell and result[k] == @level(trace, at) and result[k] > -max_level
    }
  } by {
    place_in_cell(trace.grid, @origin, at)
    level_is_above_lowest(trace, self, at)
  }

  offset: Offset = cell * trace.grid.cell
  heights = trace.heights[min(@origin + offset, trace.heights.size)..].first_items(trace.grid.cell)
  var levels: [Level; max_cell] = [-max_level; max_cell]
  tick = @tick_in(trace)
  if heights.size == max_cell and tick is none {
    for k in 0..max_cell { levels[k] = @level_of(heights[k].fine(), offset + k) }
  } else {
    for k, height in heights {
      levels[k] = @level_of(rounded(height.fine(), tick, @is_upright), offset + k)
    }
  }

  levels
}

type Offset = Int where 0 <= it <= 2 * max_block

// A mask of the cell's samples whose level is at least `least`.
pub inline fn View.levels_from<T: Lane>(self, trace: Trace<T>, cell: Size, least: Int) -> u64 {
  claim every at in 0..trace.heights.size {
    if trace.grid.cell_of(@origin, at) == cell and @level(trace, at) >= least {
      has_bit(result, at - @origin - cell * trace.grid.cell)
    }
  }

  (levels, bar) = (@levels(trace, cell), max(least, 1 - max_level))
  masks.bitmask_x64(k => levels[k] >= bar)
}

// Some samples of one cell: its first sample's position, and a mask.
pub data Peak { start: Size, samples: u64 }

// Finds the highest samples that are within the highest of these bounds on cells, and lowers that
// bound to below them.
pub inline fn View.take_peak<T: Lane, n>(self, trace: Trace<T>, edit bounds: [Level; n]) -> Peak {
  claim every at in 0..trace.heights.size {
    if @is_under(trace, old bounds, @origin, at) {
      @is_under(trace, bounds, @origin, at) or has_bit(result.samples, at - result.start)
    }
  }

  top = highest(bounds)
  if top == -max_level { return Peak { start: 0, samples: 0 } }
  var cell = 0
  for half in 0..n / 64 {
    found = masks.bitmask_x64(c => bounds[half * 64 + c] == top)
    if found != 0 { cell = half * 64 + masks.first_set_bit(found) }
  }

  levels = @levels(trace, cell)
  var peak = -max_level, next = -max_level
  for k in 0..max_cell {
    invariant every done in 0..k { levels[done] > top or levels[done] <= peak }

    peak = max(peak, if levels[k] <= top { levels[k] } else { -max_level })
  }

  for k in 0..max_cell {
    invariant every done in 0..k { levels[done] >= peak or levels[done] <= next }

    next = max(next, if levels[k] < peak { levels[k] } else { -max_level })
  }

  bounds[cell] = next
  Peak {
    start: @origin + cell * trace.grid.cell,
    samples: masks.bitmask_x64(k => levels[k] == peak),
  }
}

pub fn Peak.first(self) -> Size? {
  if @samples == 0 { none } else { @start + masks.first_set_bit(@samples) }
}

pub inline fn highest<n>(levels: [Level; n]) -> Level {
  claim every k in 0..n { levels[k] <= result }

  var top = -max_level
  for k in 0..n { top = max(top, levels[k]) }
  top
}
