// Why a view's bounds take in the level of every sample.
part of views

// What a block says of one of its samples, as a view has them both.
proof fn is_taken_in<T: Lane>(trace: Trace<T>, view: View, number: Int, at: Int) {
  require trace.is_in_block(number, at)
  claim 0 <= number < trace.blocks.size and view.blocks_in(trace).size == trace.blocks.size
  claim {
    fine = on_tick(trace.height(at), view.tick_in(trace), view.is_upright)
    view.blocks_in(trace)[number].takes_in(fine, at - number * trace.grid.block, trace.grid.cell)
  }
}

spec fn cell_offset(view: View, slope: Int, start: Int, cell: Int, c: Int) -> Int {
  rise = (if view.is_upright { slope } else { -slope }) - view.slope
  max(rise, 0) * (cell - 1) - view.slope * (start - view.origin) + rise * cell * c
}

spec fn cell_bound(view: View, block: Block, start: Int, cell: Int, c: Int) -> Int {
  opaque

  require 0 <= c < block.cells.size

  top = if view.is_upright { block.cells[c].highest } else { -block.cells[c].lowest }
  top + cell_offset(view, block.slope, start, cell, c)
}

proof fn is_within_cell_bound<T: Lane>(trace: Trace<T>, view: View, number: Int, at: Int) {
  require trace.is_in_block(number, at)
  claim 0 <= number < view.blocks_in(trace).size
  claim {
    (block, start) = (view.blocks_in(trace)[number], number * trace.grid.block)
    c = trace.grid.cell_of(start, at)
    0 <= c < block.cells.size
      and view.level(trace, at) <= cell_bound(view, block, start, trace.grid.cell, c)
  }

  is_taken_in(trace, view, number, at)
  (block, start, cell) = (view.blocks_in(trace)[number], number * trace.grid.block, trace.grid.cell)
  c = trace.grid.cell_of(start, at)
  rise = (if view.is_upright { block.slope } else { -block.slope }) - view.slope
  prove rise * (at - start - c * cell) <= max(rise, 0) * (cell - 1)
}

// So the lowest level can stand for no sample.
proof fn level_is_above_lowest<T: Lane>(trace: Trace<T>, view: View, at: Int) {
  claim if 0 <= at - view.origin <= 3 * max_block { view.level(trace, at) > -max_level }
}
