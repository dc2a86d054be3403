// Measures a band of neighboring window lengths together, so that they share their passes.
//
// A window that's one longer gains only the pairs of samples that are exactly its length apart. So
// a band needs the largest difference at each of those distances, or *lags*. With the curve's slope
// taken out, that difference is an earlier sample's level plus a later one's, and a pair can only
// raise an error if the sum reaches a *bar*. There's a bar for each *strip* of lags, which is as
// wide as a cell. A sliding deque gives the most that a cell could differ from any partner in the
// band, which rules out most cells. A sample in one of the rest is compared with its partners in
// just the strips where it could reach the bar.
import masks
import ./sliding { Tracker }
import ./trace { Lane, Level, Slope, Trace, View, each_bit, highest, max_cell, max_level, slope_of }

// The pairs that rise, or that fall, from the samples of one block. No pair's levels add up to more
// than `bound`.
pub data Tile { block: Size, is_rising: Bool, bound: Int = 0 }

// `errors[k]` is the largest spread that's been found for the length of `number` blocks plus `k`.
// Errors only rise, so a bar that's out of date is too low, and rules out nothing that it
// shouldn't.
pub type Band<T: Lane> {
  number: Size,
  pub readonly errors: List<T>,
  pub readonly slope: Slope,
  bars: [Level; 64] = [max_level; 64],
  lowest_bar: Level = -max_level,
  compared: [Size; 64] = [0; 64],  // for each strip, how many samples since its bar was set
}

// `slope` is a guess at the curve's. A bad one only makes the search slower.
pub fn Band.new<T: Lane>(number: Size, take errors: List<T>, slope: Slope) -> Band<T> {
  require errors.size >= 1

  Band { number, errors, slope }
}

// Tries the likeliest of these tiles, for a first idea of the curve and of its slope.
pub fn Band.estimate<T: Lane>(edit self, trace: Trace<T>, edit tiles: [Tile]) {
  @set_bounds(trace, edit tiles)
  @probe(trace, tiles.max_by(tile => tile.bound) else return)
  carry_up(edit @errors)
  @slope = slope_of(@errors)
}

// Raises each error to the largest difference in these tiles, at its lag or a shorter one.
pub fn Band.search<T: Lane>(edit self, trace: Trace<T>, take tiles: List<Tile>) {
  if tiles.is_empty() { return }
  @estimate(trace, edit tiles)
  @set_bars(trace)
  @set_bounds(trace, edit tiles)
  if @number > 0 { tiles.retain(tile => tile.bound >= @lowest_bar) }
  tiles.sort_by(tile => -tile.bound)

  for tile in tiles {
    if @number == 0 {
      // At the shortest lags, a block's pairs follow its own slope far more closely.
      own = trace.blocks[tile.block].slope
      @slope = if tile.is_rising { own } else { -own }
      @set_bars(trace)
    } else if tile.bound < @lowest_bar {
      break
    }

    @search_tile(trace, tile)
  }

  carry_up(edit @errors)
}

// How the tile's earlier samples are seen, and its later ones.
inline fn Band.views<T: Lane>(self, trace: Trace<T>, tile: Tile) -> (View, View) {
  block = trace.grid.block
  (
    View { is_upright: not tile.is_rising, slope: -@slope, origin: tile.block * block },
    View { is_upright: tile.is_rising, slope: @slope, origin: (tile.block + @number) * block },
  )
}

fn Band.set_bounds<T: Lane>(self, trace: Trace<T>, edit tiles: [Tile]) {
  for edit tile in tiles {
    (earlier, later) = @views(trace, tile)
    partner = tile.block + @number
    var to = trace.block_bound(later, partner)
    if partner + 1 < trace.blocks.size { to = max(to, trace.block_bound(later, partner + 1)) }
    tile.bound = trace.block_bound(earlier, tile.block) + to
  }
}

// Bounds on the levels in the cells of a tile's earlier samples, and of its later ones. A cell
// that's past the capture's end has the lowest level.
data Cells { earlier: [Level; 64], later: [Level; 128] }

inline fn Band.cells<T: Lane>(self, trace: Trace<T>, tile: Tile) -> Cells {
  (earlier, later) = @views(trace, tile)
  var cells = Cells { earlier: [-max_level; 64], later: [-max_level; 128] }
  trace.cell_bounds(earlier, tile.block, edit cells.earlier)
  trace.cell_bounds(later, tile.block + @number, edit cells.later)
  trace.cell_bounds(later, tile.block + @number + 1, edit cells.later[trace.grid.cells()..])
  cells
}

const probes = 12

// Compares the tile's highest few samples with all of their partners.
simd fn Band.probe<T: Lane>(edit self, trace: Trace<T>, tile: Tile) {
  (earlier, later) = @views(trace, tile)
  var cells = @cells(trace, tile)
  for _ in 0..probes {
    if trace.take_peak(earlier, edit cells.earlier).first() is some(at) {
      @compare_earlier(trace, tile, at, 0, @errors.size)
    }

    if trace.take_peak(later, edit cells.later).first() is some(at) {
      @compare_later(trace, tile, at, 0, at + 1)
    }
  }
}

// Setting a bar costs about as much as comparing this many samples in its strip.
const samples_per_bar = 24

simd fn Band.search_tile<T: Lane>(edit self, trace: Trace<T>, tile: Tile) {
  var cells = @cells(trace, tile)
  if @search_few_cells(trace, tile, cells) { return }
  @search_peaks(trace, tile, edit cells)

  // In a strip, a cell's partners are in two neighboring cells.
  var reach: [Level; 128] = [-max_level; 128]
  for c in 0..127 { reach[c] = max(cells.later[c], cells.later[c + 1]) }

  var partners = Tracker(reach, :highest, 0)
  for _ in 1..trace.grid.cells() { partners.advance_end() }
  for cell in 0..trace.grid.cells() {
    partners.advance_end()
    top = cells.earlier[cell]
    if top + partners.value() >= @lowest_bar {
      @search_cell(trace, tile, cell, top, reach[cell..cell + 64])
    }

    partners.advance_start()
  }
}

// `top` bounds the cell's levels, and `reach` its partners' in each strip.
inline fn Band.search_cell<T: Lane>(
  edit self,
  trace: Trace<T>,
  tile: Tile,
  cell: Size,
  top: Level,
  reach: [Level],
) {
  require reach.size == 64

  // The least level at which a sample could reach each strip's bar.
  var least = [0; 64], least_of_all = Int.max_value()
  for strip in 0..64 {
    least[strip] = @bars[strip] - reach[strip]
    least_of_all = min(least_of_all, least[strip])
  }

  if top < least_of_all { return }
  ((view, _), width) = (@views(trace, tile), trace.grid.cell)
  each_bit(trace.levels_from(view, cell, least_of_all), k => {
    at = view.origin + cell * width + k
    level = view.level(trace.heights[at].fine(), at - view.origin)
    each_bit(masks.bitmask_x64(strip => least[strip] <= level), strip => {
      @compare_earlier(trace, tile, at, strip * width, (strip + 1) * width)
      @compared[strip] += 1
    })
  })

  stale = masks.bitmask_x64(strip => @compared[strip] >= samples_per_bar)
  each_bit(stale, strip => @set_bar(trace, strip))
  if stale != 0 { @set_lowest_bar() }
}

const few_cells = 3

// If only a few of the later cells could reach the bar, as when the capture's end is the best
// partner for every sample, it's quicker to start from those. Returns whether that was so.
inline fn Band.search_few_cells<T: Lane>(
  edit self,
  trace: Trace<T>,
  tile: Tile,
  cells: Cells,
) -> Bool {
  var top = -max_level, count = 0
  for c in 0..64 { top = max(top, cells.earlier[c]) }
  least = @lowest_bar - top
  for c in 0..128 { count += Int(cells.later[c] >= least) }
  if count > few_cells { return false }

  (earlier, later) = @views(trace, tile)
  for half in [0, 64] {
    each_bit(masks.bitmask_x64(c => cells.later[half + c] >= least), c => {
      each_bit(trace.levels_from(later, half + c, least), k => {
        at = later.origin + (half + c) * trace.grid.cell + k
        @compare_later(trace, tile, at, earlier.origin, earlier.origin + trace.grid.block)
      })
    })
  }

  true
}

const most_peaks = 48

// One high later sample would let many earlier ones through. So this compares those samples with
// their partners first, which lowers the bounds on their cells.
inline fn Band.search_peaks<T: Lane>(edit self, trace: Trace<T>, tile: Tile, edit cells: Cells) {
  // At least eight of the earlier cells reach the level `common`.
  var common = max_level
  for group in 0..8 {
    var top = -max_level
    for c in 0..8 { top = max(top, cells.earlier[c * 8 + group]) }
    common = min(common, top)
  }

  bars = @bars[..@errors.size.ceil_div(trace.grid.cell)]
  mean_bar = bars.sum(bar => bar >> 6) / bars.size * 64

  (earlier, later) = @views(trace, tile)
  for _ in 0..most_peaks {
    if highest(cells.later) + common < mean_bar { return }
    peak = trace.take_peak(later, edit cells.later)
    each_bit(peak.samples, k => {
      @compare_later(trace, tile, peak.start + k, earlier.origin, earlier.origin + trace.grid.block)
    })
  }
}

// Compares a sample with its later partners, for the errors in `from..to`.
inline fn Band.compare_earlier<T: Lane>(
  edit self,
  trace: Trace<T>,
  tile: Tile,
  at: Size,
  from: Size,
  to: Size,
) {
  nearest = at + @number * trace.grid.block
  end = min(min(to, @errors.size), trace.heights.size - nearest)
  if from >= end { return }
  (height, partners) = (trace.heights[at], trace.heights[nearest + from..nearest + end])
  if tile.is_rising {
    raise(edit @errors[from..end], (error, k) => error.raised(partners[k], height))
  } else {
    raise(edit @errors[from..end], (error, k) => error.raised(height, partners[k]))
  }
}

// Compares a sample with each of its earlier partners that's in `start..end`.
simd fn Band.compare_later<T: Lane>(
  edit self,
  trace: Trace<T>,
  tile: Tile,
  at: Size,
  start: Size,
  end: Size,
) {
  after = at - @number * trace.grid.block + 1
  (from, to) = (max(after - end, 0), min(after - start, @errors.size))
  if from >= to { return }
  (height, partners) = (trace.heights[at], trace.heights[after - to..after - from])
  last = partners.size - 1
  if tile.is_rising {
    raise(edit @errors[from..to], (error, k) => error.raised(height, partners[last - k]))
  } else {
    raise(edit @errors[from..to], (error, k) => error.raised(partners[last - k], height))
  }
}

// It goes by rows of a fixed size, which the compiler keeps in vectors.
inline fn raise<T: Lane>(edit errors: [T], raised: fn(T, Size) -> T) {
  var at: Size = 0
  while at + max_cell <= errors.size {
    var row = [errors[at]; max_cell]
    for k in 0..max_cell { row[k] = raised(errors[at + k], at + k) }
    for k in 0..max_cell { errors[at + k] = row[k] }
    at += max_cell
  }

  for k in at..errors.size { errors[k] = raised(errors[k], k) }
}

simd fn Band.set_bars<T: Lane>(edit self, trace: Trace<T>) {
  for strip in 0..@errors.size.ceil_div(trace.grid.cell) { @set_bar(trace, strip) }
  @set_lowest_bar()
}

// A bar is the least sum of levels that could raise an error in its strip, by a whole quantum.
inline fn Band.set_bar<T: Lane>(edit self, trace: Trace<T>, strip: Size) {
  start = strip * trace.grid.cell
  end = min(start + trace.grid.cell, @errors.size)
  if start >= end { return }
  if replace(edit @compared[strip], 0) > 0 { carry_up(edit @errors[max(start - 1, 0)..end]) }

  // No pair can raise the error at length 0.
  from = if @number == 0 { max(start, 1) } else { start }
  if from == end { return }
  @bars[strip] =
    lowest_level(@errors[from..end], @slope) - @slope * from + (1 << trace.scale.fraction_bits())
}

inline fn Band.set_lowest_bar<T: Lane>(edit self) {
  var lowest = max_level
  for strip in 0..64 { lowest = min(lowest, @bars[strip]) }
  @lowest_bar = lowest
}

// A spread that fits in one length fits in the longer ones.
inline fn carry_up<T: Lane>(edit errors: [T]) {
  var largest = errors[0]
  for edit error in errors {
    largest = if error > largest { error } else { largest }
    error = largest
  }
}

inline fn lowest_level<T: Lane>(errors: [T], slope: Slope) -> Int {
  require errors.size <= max_cell

  var lowest = Int.max_value()
  for k in 0..errors.size { lowest = min(lowest, errors[k].fine() - slope * k) }
  lowest
}
