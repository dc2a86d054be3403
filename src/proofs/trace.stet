// What a trace's scale and blocks say about its heights.
part of trace

// If the bits of two heights together are whole, so is each.
proof fn either_is_whole(scale: Scale, a: Int, b: Int) {
  require 0 <= a <= Int.max_value() and 0 <= b <= Int.max_value()
  claim if scale.is_whole(a | b) { scale.is_whole(a) and scale.is_whole(b) }

  bits = scale.fraction_bits()
  prove if (a | b) % (1 << bits) == 0 { a % (1 << bits) == 0 and b % (1 << bits) == 0 } by {
    cases bits
  }
}

pub proof fn place_in_cell(grid: Grid, origin: Int, at: Int) {
  claim 0 <= at - origin - grid.cell_of(origin, at) * grid.cell < grid.cell
}

pub proof fn has_a_block<T: Lane>(trace: Trace<T>, number: Int, at: Int) {
  require trace.is_in_block(number, at)
  claim 0 <= number < trace.blocks.size
}

// What a block says of one of its samples.
proof fn is_described<T: Lane>(trace: Trace<T>, number: Int, at: Int) {
  require trace.is_in_block(number, at)
  claim 0 <= number < trace.blocks.size and trace.scale.has(trace.height(at))
  claim trace.blocks[number].flat.has(trace.height(at))
  claim {
    (block, offset) = (trace.blocks[number], at - number * trace.grid.block)
    level = trace.height(at) - block.slope * offset
    block.sloped.has(level) and is_in_its_cell(block.cells, trace.grid.cell, offset, level)
  }

  has_a_block(trace, number, at)
  (block, start) = (trace.blocks[number], number * trace.grid.block)
  inside = trace.heights[start..min(start + trace.grid.block, trace.heights.size)]
  unfold is_block(block, number, trace.heights, trace.scale, trace.grid)
  unfold block.describes(inside, trace.grid.cell)
  prove inside[at - start].fine() == trace.height(at)
}

// A straight line is highest at one of its ends.
proof fn line_peaks_at_an_end(rise: Int, slope: Int, first: Int, at: Int, last: Int) {
  require first <= at <= last
  claim if rise > slope {
    rise * at - slope * at <= rise * last - slope * last
  } else {
    rise * at - slope * at <= rise * first - slope * first
  }

  prove (rise - slope) * (last - at) >= 0 or rise <= slope
  prove (slope - rise) * (at - first) >= 0 or rise > slope
}

spec fn cell_offset(view: View, slope: Int, start: Int, cell: Int, c: Int) -> Int {
  rise = (if view.is_upright { slope } else { -slope }) - view.slope
  max(rise, 0) * (cell - 1) - view.slope * (start - view.origin) + rise * cell * c
}

spec fn cell_bound(view: View, block: Block, start: Int, cell: Int, c: Int) -> Int {
  opaque

  require 0 <= c < block.cells.size

  top = if view.is_upright { block.cells[c].highest } else { -block.cells[c].lowest }
  top + cell_offset(view, block.slope, start, cell, c)
}

proof fn is_within_cell_bound<T: Lane>(trace: Trace<T>, view: View, number: Int, at: Int) {
  require trace.is_in_block(number, at)
  claim 0 <= number < trace.blocks.size
  claim {
    (block, start) = (trace.blocks[number], number * trace.grid.block)
    c = trace.grid.cell_of(start, at)
    0 <= c < block.cells.size
      and trace.level(view, at) <= cell_bound(view, block, start, trace.grid.cell, c)
  }

  is_described(trace, number, at)
  (block, start, cell) = (trace.blocks[number], number * trace.grid.block, trace.grid.cell)
  c = trace.grid.cell_of(start, at)
  place_in_cell(trace.grid, start, at)
  prove c == (at - start) / cell
  rise = (if view.is_upright { block.slope } else { -block.slope }) - view.slope
  prove rise * (at - start - c * cell) <= max(rise, 0) * (cell - 1)
  unfold trace.level(view, at)
  unfold cell_bound(view, block, start, cell, c)
}

// So the lowest level can stand for no sample.
proof fn level_is_above_lowest<T: Lane>(trace: Trace<T>, view: View, at: Int) {
  claim if 0 <= at - view.origin <= 3 * max_block { trace.level(view, at) > -max_level }
}
