// A capture's samples, in the form that's searched for its curve.
//
// Each sample is held as its height above the lowest. Heights are counted in the capture's quantum,
// the amount that all of its samples differ by multiples of, so most captures fit in 32 bits. They
// come with the extremes of each block, and of each cell of a block, which let a search pass over
// most of them unread. If src/hints.stet has guessed a *tilt* or a counter's *tick*, the blocks
// allow for that too.
part proofs/trace

import ./helpers
import ./mtie { error_at }
import ./units { Phase, Spread, max_phase }

// A height in fractions of a quantum, so that a slope can be less than one quantum a sample.
pub type Fine = Int where 0 <= it <= 2 * max_phase

// A change in fine height with each sample. Any slope gives true bounds, so a steeper one than this
// is just left at it, which keeps the sums along two blocks within an Int.
pub const max_slope = 1 << 46
pub type Slope = Int where -max_slope <= it <= max_slope

// A fine height or its negative, less a few slopes along at most two blocks.
pub const max_level = (1 << 62) - 1
pub type Level = Int where -max_level <= it <= max_level

// The fine height from one value that a counter can read to the next, where that's over a quantum.
const max_tick = 1 << 57
pub type Tick = Int where 1 <= it <= max_tick

// A fine height that may have been rounded up to a tick.
pub type Rounded = Int where 0 <= it <= 2 * max_phase + max_tick

// Rounds to a whole number of ticks, if there's a tick.
pub spec fn on_tick(fine: Int, tick: Tick?, is_up: Bool) -> Int {
  opaque

  claim if tick is none { result == fine }
  claim if fine >= 0 { 0 <= result <= fine + max_tick }

  size = tick else return fine
  (if is_up { fine + size - 1 } else { fine }).floor_div(size) * size
}

pub inline fn rounded(fine: Fine, tick: Tick?, is_up: Bool) -> Rounded {
  claim result == on_tick(fine, tick, is_up)

  size = tick else return fine
  (if is_up { fine + size - 1 } else { fine }) / size * size
}

pub const max_cell = 64
pub const max_block = 64 * max_cell
const fraction_bits = 16

// What a height is held in.
pub trait Lane: Plain + Ordered {
  of_count(count: Int) -> Self
  fine(self) -> Fine

  // The larger of this and `higher - lower`.
  raised(self, higher: Self, lower: Self) -> Self
}

// Whether this is what `of_count` makes of the count.
pub spec fn holds<T: Lane>(height: T, count: Int) -> Bool {
  height.fine() == count * T.of_count(1).fine()
}

// A count of quanta.
pub type Narrow = i32 where it >= 0

pub Narrow is Lane {
  fn of_count(count: Int) -> Narrow { i32(count) }
  fn fine(self) -> Fine { Int(self) * (1 << fraction_bits) }
  fn raised(self, higher: Narrow, lower: Narrow) -> Narrow { max(self, higher - lower) }
}

// A fine height, with as many bits of fraction as the capture's range leaves room for.
pub type Wide = Int where 0 <= it <= 2 * max_phase

pub Wide is Lane {
  fn of_count(count: Int) -> Wide { count }
  fn fine(self) -> Fine { self }
  fn raised(self, higher: Wide, lower: Wide) -> Wide { max(self, higher - lower) }
}

pub type Quantum = Spread where it >= 1

// How a capture's phases become heights.
pub data Scale { lowest: Phase, highest: Phase, quantum: Quantum } where lowest <= highest

fn Scale.quanta(self) -> Int { (@highest - @lowest) / @quantum }

pub fn Scale.is_narrow(self) -> Bool { @quanta() <= i32.max_value() }

// A quantum is 2 to this power in fine units. 58 bits leave room for a slope that crosses the whole
// range in one block.
pub fn Scale.fraction_bits(self) -> Int {
  claim 0 <= result <= fraction_bits

  min(fraction_bits, max(58 - @quanta().bit_width(), 0))
}

// Whether a fine height, or the difference of two, is a whole number of quanta.
pub spec fn Scale.is_whole(self, fine: Int) -> Bool {
  opaque
  fine % (1 << @fraction_bits()) == 0
}

// Whether a height is a whole number of quanta, and within the scale.
pub spec fn Scale.has(self, fine: Int) -> Bool {
  @is_whole(fine) and 0 <= fine / (1 << @fraction_bits()) <= @quanta()
}

// What a Lane counts for one quantum.
pub fn Scale.count_per_quantum(self) -> Int {
  if @is_narrow() { 1 } else { 1 << @fraction_bits() }
}

// Whether that count is one quantum in this Lane.
spec fn Scale.suits<T: Lane>(self) -> Bool {
  T.of_count(@count_per_quantum()).fine() == 1 << @fraction_bits()
}

// A fine height, or the difference of two, in femtoseconds.
pub spec fn Scale.exact(self, fine: Int) -> Int {
  opaque
  fine.floor_div(1 << @fraction_bits()) * @quantum
}

pub fn Scale.spread(self, fine: Fine) -> Spread {
  claim result == @exact(fine)

  (fine >> @fraction_bits()) * @quantum
}

// How many samples are in a cell, and in a block of up to 64 cells. Tests use small ones too.
pub data Grid { cell: Size = max_cell, block: Size = max_block }
  where 1 <= cell <= max_cell and cell <= block <= 64 * cell and block % cell == 0

pub fn Grid.cells(self) -> Int { @block / @cell }

// The cell that a sample is in, if they're counted from the sample `origin`.
pub spec fn Grid.cell_of(self, origin: Int, at: Int) -> Int {
  opaque
  (at - origin).floor_div(@cell)
}

// The extremes of some fine heights, which may have had a slope taken out.
pub data Extent { highest: Int, lowest: Int }

pub spec fn Extent.has(self, fine: Int) -> Bool { @lowest <= fine <= @highest }

fn Extent.width(self) -> Int { @highest - @lowest }

fn Extent.join(self, other: Extent) -> Extent {
  Extent { highest: max(@highest, other.highest), lowest: min(@lowest, other.lowest) }
}

// `sloped` and the cells have the block's own slope taken out, counted from its first sample.
pub data Block { flat: Extent, slope: Slope, sloped: Extent, cells: List<Extent> }

// Whether the block's extents take in all of these heights, and its flat one is no wider than that.
spec fn Block.describes<T: Lane>(self, heights: [T], cell: Int) -> Bool {
  opaque
  is_extent_of(@flat, heights) and every at in 0..heights.size {
    level = heights[at].fine() - @slope * at
    @sloped.has(level) and is_in_its_cell(@cells, cell, at, level)
  }
}

// Whether the block's extents take in this height, which is `at` samples past its first.
pub spec fn Block.takes_in(self, fine: Int, at: Int, cell: Int) -> Bool {
  level = fine - @slope * at
  @flat.has(fine) and @sloped.has(level) and is_in_its_cell(@cells, cell, at, level)
}

spec fn Block.takes_in_rounded(self, fine: Int, at: Int, cell: Int, tick: Tick) -> Bool {
  @takes_in(on_tick(fine, tick, true), at, cell) and @takes_in(on_tick(fine, tick, false), at, cell)
}

spec fn is_extent_of<T: Lane>(extent: Extent, heights: [T]) -> Bool {
  (every at in 0..heights.size { extent.has(heights[at].fine()) })
    and (any at in 0..heights.size { heights[at].fine() == extent.highest })
    and (any at in 0..heights.size { heights[at].fine() == extent.lowest })
}

spec fn is_in_its_cell(cells: [Extent], cell: Int, at: Int, level: Int) -> Bool {
  cell >= 1 and 0 <= at / cell < cells.size and cells[at / cell].has(level)
}

pub fn Block.of<T: Lane>(heights: [T], cell: Size, slope: Slope) -> Block {
  require 1 <= heights.size <= max_block and cell >= 1
  claim result.describes(heights, cell)

  cells = cell_extents(heights, cell, slope)
  var sloped = cells[0]
  for c, extent in cells {
    invariant every done in 0..c {
      sloped.lowest <= cells[done].lowest and cells[done].highest <= sloped.highest
    }

    sloped = sloped.join(extent)
  }

  Block { flat: flat_extent(heights), slope, sloped, cells }
}

// The same block, with its extents widened to take in each height rounded either way.
fn Block.widened<T: Lane>(take self, heights: [T], cell: Size, tick: Tick) -> Block {
  proved require cell >= 1 and @describes(heights, cell)
  claim every at in 0..heights.size { result.takes_in_rounded(heights[at].fine(), at, cell, tick) }

  var block = self
  for at, height in heights {
    invariant every done in 0..at {
      block.takes_in_rounded(heights[done].fine(), done, cell, tick)
    }

    invariant every left in at..heights.size { block.takes_in(heights[left].fine(), left, cell) }

    if height.fine() % tick == 0 { continue }
    (highest, lowest) = (rounded(height.fine(), tick, true), rounded(height.fine(), tick, false))
    sloped = Extent { highest: highest - block.slope * at, lowest: lowest - block.slope * at }
    block.flat = block.flat.join(Extent { highest, lowest })
    block.sloped = block.sloped.join(sloped)
    block.cells[at / cell] = block.cells[at / cell].join(sloped)
  }

  block
}

simd fn flat_extent<T: Lane>(heights: [T]) -> Extent {
  require heights.size >= 1
  claim is_extent_of(result, heights)

  var highest = heights[0], lowest = heights[0]
  for height in heights {
    highest = if height > highest { height } else { highest }
    lowest = if height < lowest { height } else { lowest }
  }

  Extent { highest: highest.fine(), lowest: lowest.fine() }
}

simd fn cell_extents<T: Lane>(heights: [T], cell: Size, slope: Slope) -> List<Extent> {
  require heights.size <= max_block and cell >= 1
  claim every at in 0..heights.size {
    is_in_its_cell(result, cell, at, heights[at].fine() - slope * at)
  }

  var cells = List<Extent>()
  for start in 0..heights.size by cell {
    invariant start == cells.size * cell

    var highest = Int.min_value(), lowest = Int.max_value()
    for at in start..min(start + cell, heights.size) {
      invariant every done in start..at { lowest <= heights[done].fine() - slope * done <= highest }

      level = heights[at].fine() - slope * at
      (highest, lowest) = (max(highest, level), min(lowest, level))
    }

    cells.push(Extent { highest, lowest })
  }

  cells
}

// The slope from the mean of the first half to the mean of the second.
pub simd fn slope_of<T: Lane>(heights: [T]) -> Slope {
  require heights.size <= max_block

  half = heights.size / 2
  if half == 0 { return 0 }

  // The sum is of 2,048ths, so that it fits.
  var gain = 0
  for at in 0..half {
    gain += (heights[half + at].fine() - heights[at].fine()) >> 11
  }

  Int((i128(gain) * 2_048 / (half * half)).clamp(-max_slope, max_slope))
}

pub type Trace<T: Lane> {
  pub readonly heights: List<T>,
  pub readonly scale: Scale,
  pub readonly grid: Grid,
  pub readonly blocks: List<Block>,
  pub readonly tilt: Slope?,  // a slope that each block has in place of its own, if it fits as well
  pub readonly tick: Tick? = none,
  pub readonly widened: List<Block> = [],  // the blocks again, if there's a tick
}
  claim @blocks.size == @heights.size.ceil_div(@grid.block)
  claim every number, block in @blocks { is_block(block, number, @heights, @scale, @grid) }
  claim if @tick is some(tick) {
    @widened.size == @blocks.size
      and every number, block in @widened { is_widened(block, number, @heights, @grid, tick) }
  }

spec fn is_widened<T: Lane>(
  block: Block,
  number: Int,
  heights: [T],
  grid: Grid,
  tick: Tick,
) -> Bool {
  opaque
  start = number * grid.block
  0 <= start and every at in start..min(start + grid.block, heights.size) {
    block.takes_in_rounded(heights[at].fine(), at - start, grid.cell, tick)
  }
}

spec fn is_block<T: Lane>(
  block: Block,
  number: Int,
  heights: [T],
  scale: Scale,
  grid: Grid,
) -> Bool {
  opaque
  start = number * grid.block
  end = min(start + grid.block, heights.size)
  0 <= start < end
    and scale.suits<T>()
    and block.describes(heights[start..end], grid.cell)
    and every at in start..end { scale.has(heights[at].fine()) }
}

fn block_at<T: Lane>(number: Size, heights: [T], scale: Scale, grid: Grid, tilt: Slope?) -> Block {
  claim is_block(result, number, heights, scale, grid)

  start = number * grid.block
  inside = heights[start..min(start + grid.block, heights.size)]
  if not are_on_scale(inside, scale) { panic("the heights are on their scale") }
  block = Block.of(inside, grid.cell, slope_of(inside))
  tilted = Block.of(inside, grid.cell, tilt else return block)
  if tilted.sloped.width() <= block.sloped.width() { tilted } else { block }
}

// Whether each height is a whole number of quanta within the scale, in the Lane that it calls for.
simd fn are_on_scale<T: Lane>(heights: [T], scale: Scale) -> Bool {
  claim if result {
    scale.suits<T>() and every height in heights { scale.has(height.fine()) }
  }

  quantum = 1 << scale.fraction_bits()
  var bits = 0
  for done, height in heights {
    invariant bits >= 0
    invariant if scale.is_whole(bits) {
      every at in 0..done { scale.is_whole(heights[at].fine()) }
    }

    proof either_is_whole(scale, bits, height.fine())
    bits |= height.fine()
  }

  T.of_count(scale.count_per_quantum()).fine() == quantum
    and bits % quantum == 0
    and (heights.max()?.fine() else 0) / quantum <= scale.quanta()
}

pub type AnyTrace = narrow(Trace<Narrow>) | wide(Trace<Wide>)

pub spec fn AnyTrace.samples(self) -> [Phase] {
  match self {
    :narrow(trace) => trace.samples()
    :wide(trace) => trace.samples()
  }
}

const blocks_per_task = 64

// It fails only if it's canceled.
pub fn Trace.new<T: Lane>(
  take heights: List<T>,
  scale: Scale,
  grid: Grid,
  tilt: Slope? = none,
) -> Trace<T> {
  claim if succeeds {
    result.heights == heights and result.scale == scale and result.grid == grid
  }

  count = heights.size.ceil_div(grid.block)
  firsts = List<Size>.filled_by(count.ceil_div(blocks_per_task), task => task * blocks_per_task)
  parts = helpers.map(firsts, first => blocks_from(first, count, heights, scale, grid, tilt))
  var blocks = List<Block>()
  prove every task, part in parts {
    are_blocks_from(part, firsts[task], count, heights, scale, grid)
  }

  for task, part in take parts {
    invariant blocks.size == min(task * blocks_per_task, count)

    blocks.append(part)
  }

  Trace { heights, scale, grid, blocks, tilt }
}

spec fn are_blocks_from<T: Lane>(
  blocks: [Block],
  first: Int,
  count: Int,
  heights: [T],
  scale: Scale,
  grid: Grid,
) -> Bool {
  blocks.size == min(count - first, blocks_per_task)
    and every k, block in blocks { is_block(block, first + k, heights, scale, grid) }
}

// One task's share of the `count` blocks.
fn blocks_from<T: Lane>(
  first: Size,
  count: Size,
  heights: [T],
  scale: Scale,
  grid: Grid,
  tilt: Slope?,
) -> List<Block> {
  claim if succeeds { are_blocks_from(result, first, count, heights, scale, grid) }

  size = min(count - first, blocks_per_task)
  helpers.compute(() => List.filled_by(size, k => block_at(first + k, heights, scale, grid, tilt)))
}

// The same samples, in blocks that take this slope if it fits. It fails only if it's canceled.
pub fn Trace.with_tilt<T: Lane>(take self, tilt: Slope?) -> Trace<T> {
  claim if succeeds { result.samples() == (old self).samples() }

  Trace(take @heights, @scale, @grid, tilt)
}

// The same samples, with blocks that allow for rounding them to this tick. It fails only if it's
// canceled.
pub fn Trace.with_tick<T: Lane>(take self, tick: Tick) -> Trace<T> {
  claim if succeeds { result.samples() == (old self).samples() }

  widened = helpers.compute(() => List.filled_by(@blocks.size, number => @widened_at(number, tick)))
  Trace { ..self, tick, widened }
}

fn Trace.widened_at<T: Lane>(self, number: Size, tick: Tick) -> Block {
  claim is_widened(result, number, @heights, @grid, tick)

  start = number * @grid.block
  @blocks[number].widened(
    @heights[start..min(start + @grid.block, @heights.size)],
    @grid.cell,
    tick,
  )
}

// A sample's fine height.
pub spec fn Trace.height<T: Lane>(self, at: Int) -> Int {
  opaque

  claim 0 <= result <= 2 * max_phase

  if 0 <= at < @heights.size { @heights[at].fine() } else { 0 }
}

pub spec fn Trace.is_in_block<T: Lane>(self, number: Int, at: Int) -> Bool {
  0 <= at < @heights.size and number * @grid.block <= at < number * @grid.block + @grid.block
}

pub spec fn Trace.block_of<T: Lane>(self, at: Int) -> Int {
  opaque
  at.floor_div(@grid.block)
}

// The samples that the heights stand for.
pub spec fn Trace.samples<T: Lane>(self) -> [Phase] {
  opaque

  claim result.size == @heights.size
  claim every at in 0..@heights.size { result[at] == @scale.lowest + @scale.exact(@height(at)) }

  range_list(0, @heights.size).map(at => @phase(at))
}

spec fn Trace.phase<T: Lane>(self, at: Int) -> Phase {
  require 0 <= at < @heights.size

  is_on_scale(self, at)
  @scale.lowest + @scale.exact(@height(at))
}

// Two samples, and whether it's the rise or the fall between them that's of interest.
pub spec data Pair { earlier: Int, later: Int, is_rising: Bool }

pub spec fn Pair.lag(self) -> Int { @later - @earlier }

pub spec fn Trace.has<T: Lane>(self, pair: Pair) -> Bool {
  0 <= pair.earlier <= pair.later < @heights.size
}

// How far the pair rises, or falls.
pub spec fn Trace.move<T: Lane>(self, pair: Pair) -> Int {
  rise = @height(pair.later) - @height(pair.earlier)
  if pair.is_rising { rise } else { -rise }
}

// Whether `fine` is a whole number of quanta, and isn't above the true error at this window length.
pub spec fn Trace.attains<T: Lane>(self, window: Int, fine: Int) -> Bool {
  opaque
  0 <= window < @heights.size
    and @scale.is_whole(fine)
    and @scale.exact(fine) <= error_at(@samples(), window)
}

// Each block's highest fine height, and its lowest.
pub data Outline { highs: List<Int>, lows: List<Int> } where lows.size == highs.size

pub spec fn Outline.is_of<T: Lane>(self, trace: Trace<T>) -> Bool {
  @highs.size == trace.blocks.size and every number in 0..@highs.size {
    @highs[number] == trace.blocks[number].flat.highest
      and @lows[number] == trace.blocks[number].flat.lowest
  }
}

// The most that the phase could rise, or fall, from one block to another.
pub spec fn Outline.reach(self, from: Int, to: Int, is_rising: Bool) -> Int {
  require 0 <= from < @highs.size and 0 <= to < @highs.size

  if is_rising { @highs[to] - @lows[from] } else { @highs[from] - @lows[to] }
}

pub fn Trace.outline<T: Lane>(self) -> Outline {
  claim result.is_of(self)

  Outline {
    highs: @blocks.map(block => block.flat.highest),
    lows: @blocks.map(block => block.flat.lowest),
  }
}

// A whole number of quanta, as a Lane holds it.
pub fn Trace.to_lane<T: Lane>(self, fine: Fine) -> T {
  proved require @blocks.size >= 1 and @scale.is_whole(fine)
  claim result.fine() == fine

  T.of_count((fine >> @scale.fraction_bits()) * @scale.count_per_quantum())
}

pub fn Trace.phases<T: Lane>(self, from: Size, to: Size) -> List<Phase> {
  claim result == @samples()[from..to]

  @heights[from..to].map(height => Phase(@scale.lowest + @scale.spread(height.fine())))
}
