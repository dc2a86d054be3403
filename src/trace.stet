// A capture's samples, in the form that's searched for its curve.
//
// Each sample is held as its height above the lowest. Heights are counted in the capture's quantum,
// the step that all of its samples differ by multiples of, so most captures fit in 32 bits. They
// come with the extremes of each block, and of each cell of a block, which let a search pass over
// most of them unread.
import masks
import ./helpers
import ./units { Phase, Spread, max_phase }

// A height in fractions of a quantum, so that a slope can be less than one quantum a sample.
pub type Fine = Int where 0 <= it <= 2 * max_phase

// A change in fine height with each sample. Any slope gives true bounds, so a steeper one than this
// is just left at it, which keeps the sums along two blocks within an Int.
pub const max_slope = 1 << 46
pub type Slope = Int where -max_slope <= it <= max_slope

// A fine height or its negative, less a few slopes along at most two blocks.
pub const max_level = (1 << 62) - 1
pub type Level = Int where -max_level <= it <= max_level

pub const max_cell = 64
const max_block = 64 * max_cell
const fraction_bits = 16

// What a height is held in.
pub trait Lane: Plain + Ordered {
  of_count(count: Int) -> Self
  fine(self) -> Fine

  // The larger of this and `higher - lower`.
  raised(self, higher: Self, lower: Self) -> Self
}

// A count of quanta.
pub type Narrow = i32 where it >= 0

pub Narrow is Lane {
  fn of_count(count: Int) -> Narrow { i32(count) }
  fn fine(self) -> Fine { Int(self) * (1 << fraction_bits) }
  fn raised(self, higher: Narrow, lower: Narrow) -> Narrow { max(self, higher - lower) }
}

// A fine height, with as many bits of fraction as the capture's range leaves room for.
pub type Wide = Int where 0 <= it <= 2 * max_phase

pub Wide is Lane {
  fn of_count(count: Int) -> Wide { count }
  fn fine(self) -> Fine { self }
  fn raised(self, higher: Wide, lower: Wide) -> Wide { max(self, higher - lower) }
}

pub type Quantum = Spread where it >= 1

// How a capture's phases become heights.
pub data Scale { lowest: Phase, highest: Phase, quantum: Quantum } where lowest <= highest

fn Scale.quanta(self) -> Int { (@highest - @lowest) / @quantum }

pub fn Scale.is_narrow(self) -> Bool { @quanta() <= i32.max_value() }

// A quantum is 2 to this power in fine units. 58 bits leave room for a slope that crosses the whole
// range in one block.
pub fn Scale.fraction_bits(self) -> Int { min(fraction_bits, max(58 - @quanta().bit_width(), 0)) }

// What a Lane counts for one quantum.
pub fn Scale.count_per_quantum(self) -> Int {
  if @is_narrow() { 1 } else { 1 << @fraction_bits() }
}

pub fn Scale.spread(self, fine: Fine) -> Spread { (fine >> @fraction_bits()) * @quantum }

// How many samples are in a cell, and in a block of up to 64 cells. Tests use small ones too.
pub data Grid { cell: Size = max_cell, block: Size = max_block }
  where 1 <= cell <= max_cell and cell <= block <= 64 * cell and block % cell == 0

pub fn Grid.cells(self) -> Int { @block / @cell }

// The extremes of some fine heights, which may have had a slope taken out.
pub data Extent { highest: Int, lowest: Int }

fn Extent.join(self, other: Extent) -> Extent {
  Extent { highest: max(@highest, other.highest), lowest: min(@lowest, other.lowest) }
}

// `sloped` and the cells have the block's own slope taken out, counted from its first sample.
pub data Block { flat: Extent, slope: Slope, sloped: Extent, cells: List<Extent> }

pub fn Block.of<T: Lane>(heights: [T], cell: Size) -> Block {
  require 1 <= heights.size <= max_block and cell >= 1

  slope = slope_of(heights)
  cells = cell_extents(heights, cell, slope)
  var sloped = cells[0]
  for extent in cells { sloped = sloped.join(extent) }
  Block { flat: flat_extent(heights), slope, sloped, cells }
}

simd fn flat_extent<T: Lane>(heights: [T]) -> Extent {
  require heights.size >= 1

  var highest = heights[0], lowest = heights[0]
  for height in heights {
    highest = if height > highest { height } else { highest }
    lowest = if height < lowest { height } else { lowest }
  }

  Extent { highest: highest.fine(), lowest: lowest.fine() }
}

simd fn cell_extents<T: Lane>(heights: [T], cell: Size, slope: Slope) -> List<Extent> {
  require heights.size <= max_block and cell >= 1

  var cells = List<Extent>()
  for start in 0..heights.size by cell {
    var highest = Int.min_value(), lowest = Int.max_value()
    for at in start..min(start + cell, heights.size) {
      level = heights[at].fine() - slope * at
      (highest, lowest) = (max(highest, level), min(lowest, level))
    }

    cells.push(Extent { highest, lowest })
  }

  cells
}

// The slope from the mean of the first half to the mean of the second.
pub simd fn slope_of<T: Lane>(heights: [T]) -> Slope {
  require heights.size <= max_block

  half = heights.size / 2
  if half == 0 { return 0 }

  // The sum is of 2,048ths, so that it fits.
  var gain = 0
  for at in 0..half {
    gain += (heights[half + at].fine() - heights[at].fine()) >> 11
  }

  Int((i128(gain) * 2_048 / (half * half)).clamp(-max_slope, max_slope))
}

pub type Trace<T: Lane> {
  pub readonly heights: List<T>,
  pub readonly scale: Scale,
  pub readonly grid: Grid,
  pub readonly blocks: List<Block>,
}
  tested claim @blocks == blocks_of(@heights, @scale, @grid)

fn blocks_of<T: Lane>(heights: [T], scale: Scale, grid: Grid) -> List<Block> {
  heights.chunks(grid.block).map(block => {
    if not are_on_scale(block, scale) { panic("the heights are on their scale") }
    Block.of(block, grid.cell)
  })
}

// Whether each height is a whole number of quanta within the scale, in the Lane that it calls for.
simd fn are_on_scale<T: Lane>(heights: [T], scale: Scale) -> Bool {
  var bits = 0
  for height in heights { bits |= height.fine() }
  quantum = 1 << scale.fraction_bits()
  T.of_count(scale.count_per_quantum()).fine() == quantum
    and bits % quantum == 0
    and (heights.max()?.fine() else 0) / quantum <= scale.quanta()
}

pub type AnyTrace = narrow(Trace<Narrow>) | wide(Trace<Wide>)

// It fails only if it's canceled.
pub fn Trace.new<T: Lane>(take heights: List<T>, scale: Scale, grid: Grid) -> Trace<T> {
  parts = heights.chunks(64 * grid.block).list()
  blocks = helpers.map(parts, part => blocks_of(part, scale, grid)).flatten()
  Trace { heights, scale, grid, blocks }
}

// Each block's highest fine height, and its lowest.
pub fn Trace.highs<T: Lane>(self) -> List<Int> { @blocks.map(block => block.flat.highest) }
pub fn Trace.lows<T: Lane>(self) -> List<Int> { @blocks.map(block => block.flat.lowest) }

pub fn Trace.phases<T: Lane>(self, from: Size, to: Size) -> List<Phase> {
  claim result.size == to - from

  @heights[from..to].map(height => Phase(@scale.lowest + @scale.spread(height.fine())))
}

pub fn Trace.all_phases<T: Lane>(self) -> List<Phase> { @phases(0, @heights.size) }

// A way of looking at the heights: upright or upside down, and less a slope from the sample
// `origin`. What a height looks like is its *level*.
pub data View { is_upright: Bool, slope: Slope, origin: Size }

// The level of a sample that's `offset` past the origin.
pub inline fn View.level(self, fine: Fine, offset: Int) -> Int {
  (if @is_upright { fine } else { -fine }) - @slope * offset
}

// No level in `start..end` is above this. `extent` covers them, less `slope` from `block_start`.
inline fn View.bound(
  self,
  extent: Extent,
  slope: Slope,
  block_start: Int,
  start: Int,
  end: Int,
) -> Int {
  (top, rise) = if @is_upright { (extent.highest, slope) } else { (-extent.lowest, -slope) }
  at = if rise > @slope { end - 1 } else { start }
  top + rise * (at - block_start) - @slope * (at - @origin)
}

// No level in this block is above the result.
pub inline fn Trace.block_bound<T: Lane>(self, view: View, number: Int) -> Int {
  (block, start) = (@blocks[number], number * @grid.block)
  end = min(start + @grid.block, @heights.size)
  min(
    view.bound(block.flat, 0, start, start, end),
    view.bound(block.sloped, block.slope, start, start, end),
  )
}

// Sets a bound on the levels in each cell of this block, if there's such a block.
pub inline fn Trace.cell_bounds<T: Lane>(self, view: View, number: Int, edit bounds: [Level]) {
  block = @blocks.get(number) else return
  (start, cell) = (number * @grid.block, @grid.cell)
  rise = (if view.is_upright { block.slope } else { -block.slope }) - view.slope
  var offset = max(rise, 0) * (cell - 1) - view.slope * (start - view.origin)
  step = rise * cell
  for c, extent in block.cells {
    bounds[c] = (if view.is_upright { extent.highest } else { -extent.lowest }) + offset
    offset += step
  }
}

// The levels in a cell, which is counted from the view's origin. Where there's no sample, it has
// the lowest level.
inline fn Trace.levels<T: Lane>(self, view: View, cell: Size) -> [Level; max_cell] {
  offset: Offset = cell * @grid.cell
  heights = @heights[min(view.origin + offset, @heights.size)..].first_items(@grid.cell)
  var levels: [Level; max_cell] = [-max_level; max_cell]
  if heights.size == max_cell {
    for k in 0..max_cell { levels[k] = view.level(heights[k].fine(), offset + k) }
  } else {
    for k, height in heights { levels[k] = view.level(height.fine(), offset + k) }
  }

  levels
}

type Offset = Int where 0 <= it <= 2 * max_block

// A mask of the cell's samples whose level is at least `least`.
pub inline fn Trace.levels_from<T: Lane>(self, view: View, cell: Size, least: Int) -> u64 {
  (levels, bar) = (@levels(view, cell), max(least, 1 - max_level))
  masks.bitmask_x64(k => levels[k] >= bar)
}

// Some samples of one cell: its first sample's position, and a mask.
pub data Peak { start: Size, samples: u64 }

// Finds the highest samples that are within the highest of these bounds on cells, and lowers that
// bound to below them.
pub inline fn Trace.take_peak<T: Lane, n>(self, view: View, edit bounds: [Level; n]) -> Peak {
  top = highest(bounds)
  if top == -max_level { return Peak { start: 0, samples: 0 } }
  var cell = 0
  for half in 0..n / 64 {
    found = masks.bitmask_x64(c => bounds[half * 64 + c] == top)
    if found != 0 { cell = half * 64 + masks.first_set_bit(found) }
  }

  levels = @levels(view, cell)
  var peak = -max_level, next = -max_level
  for k in 0..max_cell {
    peak = max(peak, if levels[k] <= top { levels[k] } else { -max_level })
  }

  for k in 0..max_cell {
    next = max(next, if levels[k] < peak { levels[k] } else { -max_level })
  }

  bounds[cell] = next
  Peak {
    start: view.origin + cell * @grid.cell,
    samples: masks.bitmask_x64(k => levels[k] == peak),
  }
}

pub fn Peak.first(self) -> Size? {
  if @samples == 0 { none } else { @start + masks.first_set_bit(@samples) }
}

pub inline fn highest<n>(levels: [Level; n]) -> Level {
  var top = -max_level
  for k in 0..n { top = max(top, levels[k]) }
  top
}

pub inline fn each_bit(mask: u64, f: fn(masks.Lane64)) {
  var left = mask
  while left != 0 {
    f(masks.first_set_bit(left))
    left = masks.clear_first_set_bit(left)
  }
}
