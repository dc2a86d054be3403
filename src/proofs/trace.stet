// What a trace's scale and blocks say about its heights.
part of trace

// If the bits of two heights together are whole, so is each.
proof fn either_is_whole(scale: Scale, a: Int, b: Int) {
  require 0 <= a <= Int.max_value() and 0 <= b <= Int.max_value()
  claim if scale.is_whole(a | b) { scale.is_whole(a) and scale.is_whole(b) }

  bits = scale.fraction_bits()
  prove if (a | b) % (1 << bits) == 0 { a % (1 << bits) == 0 and b % (1 << bits) == 0 }
}

pub proof fn place_in_cell(grid: Grid, origin: Int, at: Int) {
  claim 0 <= at - origin - grid.cell_of(origin, at) * grid.cell < grid.cell
}

pub proof fn has_a_block<T: Lane>(trace: Trace<T>, number: Int, at: Int) {
  require trace.is_in_block(number, at)
  claim 0 <= number < trace.blocks.size
}

// What a block says of one of its samples.
proof fn is_described<T: Lane>(trace: Trace<T>, number: Int, at: Int) {
  require trace.is_in_block(number, at)
  claim 0 <= number < trace.blocks.size and trace.scale.has(trace.height(at))
  claim trace.blocks[number].flat.has(trace.height(at))
  claim {
    (block, offset) = (trace.blocks[number], at - number * trace.grid.block)
    level = trace.height(at) - block.slope * offset
    block.sloped.has(level) and is_in_its_cell(block.cells, trace.grid.cell, offset, level)
  }

  (block, start) = (trace.blocks[number], number * trace.grid.block)
  unfold is_block(block, number, trace.heights, trace.scale, trace.grid)
}

// A rise that's over an error is a whole tick over it, once each is rounded.
pub proof fn exceeds_by_a_tick(higher: Int, lower: Int, error: Int, tick: Tick) {
  require higher - lower > error
  claim on_tick(higher, tick, true) - on_tick(lower, tick, false)
    >= on_tick(error, tick, false) + tick

  (a, b, c) = ((higher + tick - 1).floor_div(tick), lower.floor_div(tick), error.floor_div(tick))
  prove a * tick >= higher and b * tick <= lower and c * tick <= error
}

pub proof fn is_in_its_block<T: Lane>(trace: Trace<T>, at: Int) {
  require 0 <= at < trace.heights.size
  claim trace.is_in_block(trace.block_of(at), at) and 0 <= trace.block_of(at) < trace.blocks.size
}

pub proof fn is_on_scale<T: Lane>(trace: Trace<T>, at: Int) {
  require 0 <= at < trace.heights.size
  claim trace.scale.is_whole(trace.height(at))
  claim 0 <= trace.scale.exact(trace.height(at)) <= trace.scale.highest - trace.scale.lowest

  is_described(trace, trace.block_of(at), at)
}

// Whole numbers of quanta subtract and compare as their femtoseconds do, and are a quantum apart.
pub proof fn wholes_subtract(scale: Scale, a: Int, b: Int) {
  require scale.is_whole(a) and scale.is_whole(b)
  claim scale.is_whole(a - b) and scale.exact(a - b) == scale.exact(a) - scale.exact(b)
  claim (a <= b) == (scale.exact(a) <= scale.exact(b))
  claim a <= b or a >= b + (1 << scale.fraction_bits())

  unit = 1 << scale.fraction_bits()
  multiples_subtract(unit, a, b)
}

proof fn multiples_subtract(unit: Int, a: Int, b: Int) {
  require unit >= 1 and a % unit == 0 and b % unit == 0
  claim (a - b) % unit == 0 and (a - b).floor_div(unit) == a.floor_div(unit) - b.floor_div(unit)
  claim (a <= b) == (a.floor_div(unit) <= b.floor_div(unit))
  claim a <= b or a >= b + unit

  (m, n) = (a.floor_div(unit), b.floor_div(unit))
  prove a == m * unit and b == n * unit
}

pub proof fn difference_is_attained<T: Lane>(trace: Trace<T>, window: Int, from: Int, to: Int) {
  require 0 <= from < trace.heights.size and 0 <= to < trace.heights.size
  require -window <= to - from <= window and window < trace.heights.size
  claim trace.attains(window, trace.height(to) - trace.height(from))

  is_on_scale(trace, from)
  is_on_scale(trace, to)
  mtie.pair_is_counted(trace.samples(), window, from, to)
}

pub proof fn stays_attained<T: Lane>(trace: Trace<T>, shorter: Int, longer: Int, fine: Int) {
  require trace.attains(shorter, fine) and shorter <= longer < trace.heights.size
  claim trace.attains(longer, fine)

  mtie.never_decreases(trace.samples(), shorter, longer)
}

// No pair moves by more than its blocks' extremes allow.
pub proof fn is_within_reach<T: Lane>(trace: Trace<T>, outline: Outline, pair: Pair) {
  spec (from, to) = (trace.block_of(pair.earlier), trace.block_of(pair.later))

  require outline.is_of(trace) and trace.has(pair)

  claim 0 <= from <= to < outline.highs.size
  claim (to - from - 1) * trace.grid.block < pair.lag() < (to - from + 1) * trace.grid.block
  claim trace.move(pair) <= outline.reach(from, to, pair.is_rising)

  is_in_its_block(trace, pair.later)
  is_described(trace, from, pair.earlier)
}

proof fn extremes_are_heights<T: Lane>(trace: Trace<T>, number: Int) {
  require 0 <= number < trace.blocks.size
  claim any at in 0..trace.heights.size {
    trace.is_in_block(number, at) and trace.height(at) == trace.blocks[number].flat.highest
  }

  claim any at in 0..trace.heights.size {
    trace.is_in_block(number, at) and trace.height(at) == trace.blocks[number].flat.lowest
  }

  (block, start) = (trace.blocks[number], number * trace.grid.block)
  inside = trace.heights[start..min(start + trace.grid.block, trace.heights.size)]
  prove every at in 0..inside.size { inside[at].fine() == trace.height(start + at) }
}

// A window that's as long as `count` blocks can hold the extremes of any two among `count` in a
// row.
pub proof fn reach_is_attained<T: Lane>(trace: Trace<T>, count: Int, high: Int, low: Int) {
  require 0 <= high < trace.blocks.size and 0 <= low < trace.blocks.size
  require -count < high - low < count and count < trace.blocks.size

  spec (highest, lowest) = (trace.blocks[high].flat.highest, trace.blocks[low].flat.lowest)
  claim trace.attains(count * trace.grid.block, highest - lowest)

  extremes_are_heights(trace, high)
  extremes_are_heights(trace, low)
  prove every to in 0..trace.heights.size {
    every from in 0..trace.heights.size {
      if trace.is_in_block(high, to) and trace.is_in_block(low, from) {
        trace.attains(count * trace.grid.block, trace.height(to) - trace.height(from))
      }
    }
  } by {
    difference_is_attained(trace, count * trace.grid.block, from, to)
  }
}

pub proof fn has_a_sample<T: Lane>(trace: Trace<T>, number: Int) {
  require 0 <= number
  claim (number < trace.blocks.size) == (number * trace.grid.block < trace.heights.size)
}

// Two samples compare with a spread as their heights do.
pub proof fn samples_differ<T: Lane>(trace: Trace<T>, from: Int, to: Int, fine: Int) {
  require 0 <= from < trace.heights.size and 0 <= to < trace.heights.size
  require trace.scale.is_whole(fine)

  spec (rise, difference) =
    (trace.height(to) - trace.height(from), trace.samples()[to] - trace.samples()[from])
  claim (rise <= fine) == (difference <= trace.scale.exact(fine))
  claim (rise >= fine) == (difference >= trace.scale.exact(fine))

  is_on_scale(trace, from)
  is_on_scale(trace, to)
  wholes_subtract(trace.scale, trace.height(to), trace.height(from))
  wholes_subtract(trace.scale, rise, fine)
}

pub proof fn counts_are_phases<T: Lane>(trace: Trace<T>, at: Int, quanta: Int) {
  spec scale = trace.scale

  require 0 <= at < trace.heights.size
    and holds(trace.heights[at], quanta * scale.count_per_quantum())

  claim trace.samples()[at] == scale.lowest + quanta * scale.quantum

  unfold is_block(trace.blocks[0], 0, trace.heights, scale, trace.grid)
  prove trace.height(at) == quanta * (1 << scale.fraction_bits())
  unfold scale.exact(trace.height(at))
}
