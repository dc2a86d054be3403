// Measures a band of neighboring window lengths together, so that they share their passes.
//
// A window that's one longer gains only the pairs of samples that are exactly its length apart. So
// a band needs the largest difference at each of those distances, or *lags*. With the curve's slope
// taken out, that difference is an earlier sample's level plus a later one's, and a pair can only
// raise an error if the sum reaches a *bar*. There's a bar for each *strip* of lags, which is as
// wide as a cell. A sliding deque gives the most that a cell could differ from any partner in the
// band, which rules out most cells. A sample in one of the rest is compared with its partners in
// just the strips where it could reach the bar.
//
// If the trace has a tick, levels and bars are rounded to it. That's loose in a long run of filled
// samples, so a cell also has to reach a strip's *exact bar*, with nothing rounded.
part proofs/band

import masks
import ./bits { set_bits }
import ./sliding { Tracker }
import ./trace {
  difference_is_attained, exceeds_by_a_tick, has_a_block, is_in_its_block, is_on_scale,
  place_in_cell, stays_attained, wholes_subtract, Lane, Level, Pair, Slope, Tick, Trace, max_cell,
  max_level, on_tick, rounded, slope_of,
}
import ./views { View, highest, level_with }

// The pairs that rise, or that fall, from the samples of one block. No pair's levels add up to more
// than `bound`.
pub data Tile { block: Size, is_rising: Bool, bound: Int = 0 }

pub spec fn Tile.has<T: Lane>(self, trace: Trace<T>, pair: Pair) -> Bool {
  @block == trace.block_of(pair.earlier) and @is_rising == pair.is_rising
}

// `errors[k]` is the largest spread that's been found for the length of `number` blocks plus `k`.
// Errors only rise, so a bar that's out of date is too low, and rules out nothing that it
// shouldn't.
pub type Band<T: Lane> {
  pub readonly number: Size,
  pub readonly errors: List<T>,
  pub readonly slope: Slope,
  bars: [Level; 64] = [max_level; 64],
  exact_bars: [Level; 64] = [max_level; 64],
  lowest_bar: Level = -max_level,
  compared: [Size; 64] = [0; 64],      // for each strip, how many samples since its bar was set
  pub readonly pairs_spent: Size = 0,  // its time so far, as the pairs that it could have compared
}

// Whether none of its errors is too high.
pub spec fn Band.is_sound<T: Lane>(self, trace: Trace<T>) -> Bool {
  1 <= @errors.size <= trace.grid.block and are_attained(trace, @number, @errors)
}

pub spec fn are_attained<T: Lane>(trace: Trace<T>, number: Int, errors: [T]) -> Bool {
  opaque
  every k in 0..errors.size {
    trace.attains(number * trace.grid.block + k, errors[k].fine())
  }
}

// Whether this pair's lag is in the band, and it moves by more than the error that's there so far.
pub spec fn Band.misses<T: Lane>(self, trace: Trace<T>, pair: Pair) -> Bool {
  is_missed(trace, @number, @errors, pair)
}

pub spec fn is_missed<T: Lane>(trace: Trace<T>, number: Int, errors: [T], pair: Pair) -> Bool {
  opaque
  k = pair.lag() - number * trace.grid.block
  trace.has(pair) and 0 <= k < errors.size and trace.move(pair) > errors[k].fine()
}

// What every step of the search keeps to: it overstates no error, and loses nothing that was found.
pub spec fn Band.follows<T: Lane>(self, trace: Trace<T>, before: Band<T>) -> Bool {
  @is_sound(trace)
    and @number == before.number
    and @errors.size == before.errors.size
    and @errors[0] >= before.errors[0]
    and every pair: Pair {
      if @misses(trace, pair) { before.misses(trace, pair) }
    }
}

// `slope` is a guess at the curve's. A bad one only makes the search slower.
pub fn Band.new<T: Lane>(number: Size, take errors: List<T>, slope: Slope) -> Band<T> {
  require errors.size >= 1
  claim result.number == number and result.errors == errors

  Band { number, errors, slope }
}

// Whether they differ only in their bounds.
pub spec fn are_same_tiles(a: [Tile], b: [Tile]) -> Bool {
  a.size == b.size and every t in 0..a.size {
    a[t].block == b[t].block and a[t].is_rising == b[t].is_rising
  }
}

// Tries the likeliest of these tiles, for a first idea of the curve and of its slope.
pub fn Band.estimate<T: Lane>(edit self, trace: Trace<T>, edit tiles: [Tile]) {
  proved require @is_sound(trace)
  claim @follows(trace, old self) and are_same_tiles(tiles, old tiles)

  @set_bounds(trace, edit tiles)
  likeliest = tiles.max_by(tile => tile.bound) else return
  @probe(trace, likeliest)
  @carry_up(trace, 0, @errors.size)
  @slope = tilt_along(trace, likeliest, @number) else slope_of(@errors)
}

// If both ends of a tile's pairs follow the trace's tilt, their moves grow at just that slope.
fn tilt_along<T: Lane>(trace: Trace<T>, tile: Tile, number: Size) -> Slope? {
  tilt = try trace.tilt
  is_followed =
    trace.blocks[tile.block].slope == tilt and trace.blocks[tile.block + number].slope == tilt
  if is_followed and tile.is_rising == (tilt > 0) { tilt.abs() } else { none }
}

pub spec fn is_among<T: Lane>(tiles: [Tile], trace: Trace<T>, pair: Pair) -> Bool {
  any tile in tiles { tile.has(trace, pair) }
}

// Raises each error to the largest difference in these tiles, at its lag or a shorter one. If it's
// given `most_pairs`, it gives up once it has spent more than that.
pub fn Band.search<T: Lane>(edit self, trace: Trace<T>, take tiles: List<Tile>, most_pairs: Int?) {
  proved require @is_sound(trace) and @errors.is_sorted()
  proved require every pair: Pair {
    if @misses(trace, pair) { is_among(tiles, trace, pair) }
  }

  claim @follows(trace, old self) and @errors.is_sorted()
  claim if most_pairs is none {
    every pair: Pair { not @misses(trace, pair) }
  }

  if tiles.is_empty() { return }
  @estimate(trace, edit tiles)
  @set_bars(trace)
  @set_bounds(trace, edit tiles)
  if @number > 0 { tiles.retain(tile => tile.bound >= @lowest_bar) }
  tiles.sort_by(tile => -tile.bound)

  for done, tile in tiles {
    // Each pair that's still missed is in a tile that's left, and within its bound.
    invariant every pair: Pair {
      if @misses(trace, pair) {
        any t in done..tiles.size {
          tiles[t].has(trace, pair)
            and (@number == 0 or @sum(trace, pair, is_rounded: true) <= tiles[t].bound)
        }
      }
    }

    if @number == 0 {
      // At the shortest lags, a block's pairs follow its own slope far more closely.
      own = trace.blocks[tile.block].slope
      @slope = if tile.is_rising { own } else { -own }
      @set_bars(trace)
    } else if tile.bound < @lowest_bar {
      break
    }

    if most_pairs is some(most) and @pairs_spent > most { break }
    @search_tile(trace, tile)
  }

  @carry_up(trace, 0, @errors.size)
}

// How the tile's earlier samples are seen, and its later ones.
inline fn Band.views<T: Lane>(
  self,
  trace: Trace<T>,
  tile: Tile,
  is_rounded: Bool = true,
) -> (View, View) {
  block = trace.grid.block
  (
    View { is_upright: not tile.is_rising, is_rounded, slope: -@slope, origin: tile.block * block },
    View {
      is_upright: tile.is_rising,
      is_rounded,
      slope: @slope,
      origin: (tile.block + @number) * block,
    },
  )
}

fn Band.set_bounds<T: Lane>(self, trace: Trace<T>, edit tiles: [Tile]) {
  proved require @is_sound(trace)
  claim are_same_tiles(tiles, old tiles)
  claim every tile in tiles { @is_within(trace, tile, tile.bound) }

  for edit tile in tiles { tile.bound = @bound_of(trace, tile) }
}

inline fn Band.bound_of<T: Lane>(self, trace: Trace<T>, tile: Tile) -> Int {
  proved require @is_sound(trace)
  claim @is_within(trace, tile, result)

  (earlier, later) = @views(trace, tile)
  partner = tile.block + @number
  var to = later.block_bound(trace, partner)
  if partner + 1 < trace.blocks.size { to = max(to, later.block_bound(trace, partner + 1)) }
  earlier.block_bound(trace, tile.block) + to
}

// Bounds on the levels in the cells of a tile's earlier samples, and of its later ones. A cell
// that's past the capture's end has the lowest level.
data Cells { earlier: [Level; 64], later: [Level; 128] }

inline fn Band.cells<T: Lane>(self, trace: Trace<T>, tile: Tile, is_rounded: Bool = true) -> Cells {
  proved require @is_sound(trace)
  claim @is_under(trace, tile, result, is_rounded)

  (earlier, later) = @views(trace, tile, is_rounded)
  var cells = Cells { earlier: [-max_level; 64], later: [-max_level; 128] }
  earlier.cell_bounds(trace, tile.block, edit cells.earlier)
  later.cell_bounds(trace, tile.block + @number, edit cells.later)
  later.cell_bounds(trace, tile.block + @number + 1, edit cells.later[trace.grid.cells()..])
  proof partners_lie(self, trace)
  cells
}

const probes = 12

// Compares the tile's highest few samples with all of their partners.
simd fn Band.probe<T: Lane>(edit self, trace: Trace<T>, tile: Tile) {
  proved require @is_sound(trace)
  claim @follows(trace, old self)

  (earlier, later) = @views(trace, tile)
  var cells = @cells(trace, tile)
  for _ in 0..probes {
    if earlier.take_peak(trace, edit cells.earlier).first() is some(at) {
      @compare_earlier(trace, tile, at, 0, @errors.size)
    }

    if later.take_peak(trace, edit cells.later).first() is some(at) {
      @compare_later(trace, tile, at, 0, at + 1)
    }
  }
}

// Setting a bar costs about as much as comparing this many samples in its strip.
const samples_per_bar = 24

simd fn Band.search_tile<T: Lane>(edit self, trace: Trace<T>, tile: Tile) {
  proved require @is_sound(trace) and @has_bars(trace)
  claim @follows(trace, old self) and @has_bars(trace)
  claim every pair: Pair { not @misses_in(trace, tile, pair) }

  var cells = @cells(trace, tile)
  if @search_few_cells(trace, tile, cells) { return }
  @search_peaks(trace, tile, edit cells)

  // In a strip, a cell's partners are in two neighboring cells.
  var reach: [Level; 128] = [-max_level; 128]
  for c in 0..127 {
    invariant every done in 0..c { reach[done] == max(cells.later[done], cells.later[done + 1]) }

    reach[c] = max(cells.later[c], cells.later[c + 1])
  }

  // So that bounds the partner in each pair that's still missed.
  prove every pair: Pair {
    if @misses_in(trace, tile, pair) {
      @later_level(trace, pair, is_rounded: true)
        <= reach[@earlier_cell(trace, pair) + @strip_of(trace, pair)]
    }
  }

  exact = if trace.tick is none { none } else { some(@cells(trace, tile, is_rounded: false)) }
  var partners = Tracker(reach, :highest, 0)
  for _ in 1..trace.grid.cells() { partners.advance_end() }
  spec before = self
  for cell in 0..trace.grid.cells() {
    invariant @follows(trace, before) and @has_bars(trace)
    invariant partners.start == cell and partners.end == cell + trace.grid.cells() - 1
    invariant every pair: Pair {
      if @misses_in(trace, tile, pair) { @earlier_cell(trace, pair) >= cell }
    }

    partners.advance_end()
    top = cells.earlier[cell]
    if top + partners.value() >= @lowest_bar {
      strips = if exact is some(bounds) { @strips_reached(bounds, cell) } else { u64.max_value() }
      if strips != 0 {
        @search_cell(trace, tile, cell, top, reach[cell..cell + 64], strips)
      }
    }

    partners.advance_start()
  }
}

// The strips whose exact bars a pair from this cell could reach.
inline fn Band.strips_reached<T: Lane>(self, exact: Cells, cell: Size) -> u64 {
  claim every strip in 0..64 {
    reach = max(exact.later[cell + strip], exact.later[cell + strip + 1])
    has_bit(result, strip) == (exact.earlier[cell] + reach >= @exact_bars[strip])
  }

  (top, later) = (exact.earlier[cell], exact.later[cell..cell + 65])
  masks.bitmask_x64(strip => top + max(later[strip], later[strip + 1]) >= @exact_bars[strip])
}

// `top` bounds the cell's levels, and `reach` its partners' in each strip. Only `strips` need a
// search.
inline fn Band.search_cell<T: Lane>(
  edit self,
  trace: Trace<T>,
  tile: Tile,
  cell: Size,
  top: Level,
  reach: [Level],
  strips: u64,
) {
  require reach.size == 64
  proved require @is_sound(trace) and @has_bars(trace)
  proved require every pair: Pair {
    if @misses_in_cell(trace, tile, cell, pair) {
      has_bit(strips, @strip_of(trace, pair))
        and @earlier_level(trace, pair, is_rounded: true) <= top
        and @later_level(trace, pair, is_rounded: true) <= reach[@strip_of(trace, pair)]
    }
  }

  claim @follows(trace, old self) and @has_bars(trace)
  claim every pair: Pair { not @misses_in_cell(trace, tile, cell, pair) }

  // The least level at which a sample could reach each strip's bar.
  var least = [0; 64], least_of_all = Int.max_value()
  for strip in 0..64 {
    invariant every done in 0..strip {
      least_of_all <= least[done] and least[done] == @bars[done] - reach[done]
    }

    least[strip] = @bars[strip] - reach[strip]
    least_of_all = min(least_of_all, least[strip])
  }

  if top < least_of_all { return }
  ((view, _), width) = (@views(trace, tile), trace.grid.cell)
  for k in set_bits(view.levels_from(trace, cell, least_of_all)) {
    invariant @follows(trace, old self)
    invariant every pair: Pair {
      if @misses_in_cell(trace, tile, cell, pair) {
        has_bit(_rest.left, pair.earlier - view.origin - cell * width)
      }
    }

    at = view.origin + cell * width + k
    level = view.level_at(trace, at)
    @compare_in_strips(trace, tile, at, strips & masks.bitmask_x64(strip => least[strip] <= level))
  }

  @renew_bars(trace)
}

// Compares a sample with its later partners in each of these strips.
inline fn Band.compare_in_strips<T: Lane>(
  edit self,
  trace: Trace<T>,
  tile: Tile,
  at: Size,
  strips: u64,
) {
  proved require @is_sound(trace)
  claim @follows(trace, old self)
  claim every pair: Pair {
    if @misses_in(trace, tile, pair) and pair.earlier == at {
      not has_bit(strips, @strip_of(trace, pair))
    }
  }

  width = trace.grid.cell

  // Picking the strips costs about as much as two.
  @pairs_spent += (strips.count_ones() + 2) * width
  for strip in set_bits(strips) {
    invariant every pair: Pair {
      if @misses_in(trace, tile, pair) and pair.earlier == at {
        has_bit(_rest.left, @strip_of(trace, pair)) == has_bit(strips, @strip_of(trace, pair))
      }
    }

    @compare_earlier(trace, tile, at, strip * width, (strip + 1) * width)
    @compared[strip] += 1
  }
}

inline fn Band.renew_bars<T: Lane>(edit self, trace: Trace<T>) {
  proved require @is_sound(trace) and @has_bars(trace)
  claim @follows(trace, old self) and @has_bars(trace)

  stale = masks.bitmask_x64(strip => @compared[strip] >= samples_per_bar)
  for strip in set_bits(stale) { @set_bar(trace, strip) }

  if stale != 0 { @set_lowest_bar() }
}

const few_cells = 3

// If only a few of the later cells could reach the bar, as when the capture's end is the best
// partner for every sample, it's quicker to start from those. Returns whether that was so.
inline fn Band.search_few_cells<T: Lane>(
  edit self,
  trace: Trace<T>,
  tile: Tile,
  cells: Cells,
) -> Bool {
  proved require @is_sound(trace)
    and @has_bars(trace)
    and @is_under(trace, tile, cells, is_rounded: true)
  claim @follows(trace, old self)
  claim every pair: Pair {
    if result { not @misses_in(trace, tile, pair) }
  }

  top = highest(cells.earlier)
  least = @lowest_bar - top
  var count = 0
  for c in 0..128 { count += Int(cells.later[c] >= least) }
  if count > few_cells { return false }

  for half in 0..2 {
    invariant every pair: Pair {
      if @misses_in(trace, tile, pair) { @later_cell(trace, pair) >= 64 * half }
    }

    for c in set_bits(masks.bitmask_x64(c => cells.later[64 * half + c] >= least)) {
      invariant @follows(trace, old self)
      invariant every pair: Pair {
        if @misses_in(trace, tile, pair) {
          @later_cell(trace, pair) >= 64 * half + 64
            or has_bit(_rest.left, @later_cell(trace, pair) - 64 * half)
        }
      }

      @search_later_cell(trace, tile, 64 * half + c, least)
    }
  }

  true
}

// Compares each of a later cell's samples whose level is at least `least`.
inline fn Band.search_later_cell<T: Lane>(
  edit self,
  trace: Trace<T>,
  tile: Tile,
  cell: Size,
  least: Int,
) {
  proved require @is_sound(trace)
  claim @follows(trace, old self)
  claim every pair: Pair {
    if @misses_in(trace, tile, pair) and @later_cell(trace, pair) == cell {
      @later_level(trace, pair, is_rounded: true) < least
    }
  }

  (_, later) = @views(trace, tile)
  samples = later.levels_from(trace, cell, least)
  @compare_each_later(trace, tile, later.origin + cell * trace.grid.cell, samples)
}

// Compares the samples in a mask, which begins at `start`, with their partners in the tile's block.
inline fn Band.compare_each_later<T: Lane>(
  edit self,
  trace: Trace<T>,
  tile: Tile,
  start: Size,
  samples: u64,
) {
  proved require @is_sound(trace)
  claim @follows(trace, old self)
  claim every pair: Pair {
    if @misses_in(trace, tile, pair) { not has_bit(samples, pair.later - start) }
  }

  first = tile.block * trace.grid.block
  for k in set_bits(samples) {
    invariant every pair: Pair {
      if @misses_in(trace, tile, pair) and has_bit(samples, pair.later - start) {
        has_bit(_rest.left, pair.later - start)
      }
    }

    @compare_later(trace, tile, start + k, first, first + trace.grid.block)
  }
}

const most_peaks = 48

// One high later sample would let many earlier ones through. So this compares those samples with
// their partners first, which lowers the bounds on their cells.
inline fn Band.search_peaks<T: Lane>(edit self, trace: Trace<T>, tile: Tile, edit cells: Cells) {
  proved require @is_sound(trace) and @is_under(trace, tile, cells, is_rounded: true)
  claim @follows(trace, old self) and @is_under(trace, tile, cells, is_rounded: true)

  // At least eight of the earlier cells reach the level `common`.
  var common = max_level
  for group in 0..8 {
    var top = -max_level
    for c in 0..8 { top = max(top, cells.earlier[c * 8 + group]) }
    common = min(common, top)
  }

  bars = @bars[..@errors.size.ceil_div(trace.grid.cell)]
  mean_bar = bars.sum(bar => bar >> 6) / bars.size * 64

  (_, later) = @views(trace, tile)
  for _ in 0..most_peaks {
    if highest(cells.later) + common < mean_bar { return }
    peak = later.take_peak(trace, edit cells.later)
    @compare_each_later(trace, tile, peak.start, peak.samples)
  }
}

// Compares a sample with its later partners, for the errors in `from..to`.
inline fn Band.compare_earlier<T: Lane>(
  edit self,
  trace: Trace<T>,
  tile: Tile,
  at: Size,
  from: Size,
  to: Size,
) {
  proved require @is_sound(trace)
  claim @follows(trace, old self)
  claim every pair: Pair {
    if @misses_in(trace, tile, pair) and pair.earlier == at {
      not (from <= pair.lag() - @number * trace.grid.block < to)
    }
  }

  nearest = at + @number * trace.grid.block
  end = min(min(to, @errors.size), trace.heights.size - nearest)
  if from >= end { return }
  (height, partners) = (trace.heights[at], trace.heights[nearest + from..nearest + end])
  if tile.is_rising {
    raise(edit @errors[from..end], (error, k) => error.raised(partners[k], height))
  } else {
    raise(edit @errors[from..end], (error, k) => error.raised(height, partners[k]))
  }

  proof compared_with_later(trace, @number, old @errors, @errors, tile.is_rising, at, from, end)
}

// Compares a sample with each of its earlier partners that's in `start..end`.
simd fn Band.compare_later<T: Lane>(
  edit self,
  trace: Trace<T>,
  tile: Tile,
  at: Size,
  start: Size,
  end: Size,
) {
  proved require @is_sound(trace)
  claim @follows(trace, old self)
  claim every pair: Pair {
    if @misses_in(trace, tile, pair) and pair.later == at { not (start <= pair.earlier < end) }
  }

  after = at - @number * trace.grid.block + 1
  (from, to) = (max(after - end, 0), min(after - start, @errors.size))
  if from >= to { return }
  (height, partners) = (trace.heights[at], trace.heights[after - to..after - from])
  @pairs_spent += to - from
  last = partners.size - 1
  if tile.is_rising {
    raise(edit @errors[from..to], (error, k) => error.raised(height, partners[last - k]))
  } else {
    raise(edit @errors[from..to], (error, k) => error.raised(partners[last - k], height))
  }

  proof compared_with_earlier(trace, @number, old @errors, @errors, tile.is_rising, at, from, to)
}

// It goes by rows of a fixed size, which the compiler keeps in vectors.
inline fn raise<T: Lane>(edit errors: [T], raised: fn(T, Size) -> T) {
  claim every k in 0..errors.size { errors[k] == raised((old errors)[k], k) }

  var at: Size = 0
  while at + max_cell <= errors.size {
    invariant every k in 0..at { errors[k] == raised((old errors)[k], k) }
    invariant every k in at..errors.size { errors[k] == (old errors)[k] }

    var row = [errors[at]; max_cell]
    for k in 0..max_cell { row[k] = raised(errors[at + k], at + k) }
    for k in 0..max_cell { errors[at + k] = row[k] }
    at += max_cell
  }

  for k in at..errors.size { errors[k] = raised(errors[k], k) }
}

simd fn Band.set_bars<T: Lane>(edit self, trace: Trace<T>) {
  proved require @is_sound(trace)
  claim @follows(trace, old self) and @has_bars(trace)

  for strip in 0..@errors.size.ceil_div(trace.grid.cell) {
    invariant every pair: Pair {
      if @misses(trace, pair) and @strip_of(trace, pair) < strip { @reaches_bar(trace, pair) }
    }

    @set_bar(trace, strip)
  }

  @set_lowest_bar()
}

// A bar is the least sum of levels that could raise an error in its strip, by a whole quantum.
inline fn Band.set_bar<T: Lane>(edit self, trace: Trace<T>, strip: Size) {
  proved require @is_sound(trace)
  claim @follows(trace, old self)
  claim every other in 0..64 {
    other == strip
      or (@bars[other] == (old @bars)[other] and @exact_bars[other] == (old @exact_bars)[other])
  }

  claim every pair: Pair {
    if @misses(trace, pair) and @strip_of(trace, pair) == strip { @reaches_bar(trace, pair) }
  } by {
    if @misses(trace, pair) { exceeds_by_a_quantum(self, trace, pair) }
  }

  start = strip * trace.grid.cell
  end = min(start + trace.grid.cell, @errors.size)
  if start >= end { return }
  if replace(edit @compared[strip], 0) > 0 { @carry_up(trace, max(start - 1, 0), end) }

  // No pair can raise the error at length 0.
  from = if @number == 0 { max(start, 1) } else { start }
  if from == end { return }
  lowest = lowest_level(@errors[from..end], @slope) - @slope * from
  @exact_bars[strip] = lowest + (1 << trace.scale.fraction_bits())
  @bars[strip] = if trace.tick is some(tick) {
    lowest_level(@errors[from..end], @slope, tick) - @slope * from + tick
  } else {
    @exact_bars[strip]
  }
}

inline fn Band.set_lowest_bar<T: Lane>(edit self) {
  claim every strip in 0..64 { @lowest_bar <= @bars[strip] }

  var lowest = max_level
  for strip in 0..64 { lowest = min(lowest, @bars[strip]) }
  @lowest_bar = lowest
}

// A spread that fits in one length fits in the longer ones.
inline fn Band.carry_up<T: Lane>(edit self, trace: Trace<T>, from: Size, to: Size) {
  proved require @is_sound(trace)
  claim @follows(trace, old self) and @errors[from..to].is_sorted()

  keep_largest(edit @errors[from..to])
  proof carried_up(trace, @number, old @errors, @errors, from, to)
}

// Raises each error to the largest one before it.
inline fn keep_largest<T: Lane>(edit errors: [T]) {
  claim every k in 0..errors.size { is_largest_so_far(errors, old errors, k) }

  var largest = errors[0]
  for edit error in errors {
    largest = if error > largest { error } else { largest }
    error = largest
  }
}

inline fn lowest_level<T: Lane>(errors: [T], slope: Slope, tick: Tick? = none) -> Int {
  require errors.size <= max_cell
  claim every k in 0..errors.size { result <= on_tick(errors[k].fine(), tick, false) - slope * k }

  var lowest = Int.max_value()
  for k in 0..errors.size {
    lowest = min(lowest, rounded(errors[k].fine(), tick, false) - slope * k)
  }

  lowest
}
