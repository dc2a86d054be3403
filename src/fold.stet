// A capture that's folded at a stride, so that each sample lies beside those like it.
//
// A *pattern*, such as a counter's tick, a held reading or a periodic wander, repeats after some
// number of samples, its *stride*, with the phase higher by a steady *gain*. A *comb* is a few
// dozen samples that are a stride apart, its *teeth*. With the gain taken out they differ only by
// noise, so one number, the comb's *top*, bounds them all closely. Any pattern gives true bounds.
import tasks
import cpu/simd512
import ./helpers
import ./trace { Lane, Level, Pair, Trace, max_level }

// A pair starts at one of a comb's first `teeth`, and ends less than that many further on in
// another.
pub const teeth = 32
pub const end_teeth = 2 * teeth - 1

// How many neighboring combs are bounded at once.
pub const run_size = 64

// A change in fine height over one stride. This leaves a comb's levels within a Level.
pub const max_gain = 1 << 54
pub type Gain = Int where -max_gain <= it <= max_gain

// The first gain is the usual one. If the pattern slips a little with each stride, the gain depends
// on the clock's slope, and the others are for where that's steep.
pub data Pattern { stride: Size, gains: List<Gain> } where stride >= 1 and gains.size >= 1

// A way of looking at combs: upright or upside down, and less the gain. A tooth only counts if it
// stands above the sample that's `beside` it, since a pair would move as far with that one instead.
pub data Sight { stride: Size, teeth: Size, is_upright: Bool, gain: Gain, beside: Int }
  where @teeth <= end_teeth and -1 <= beside <= 1

// The level of a tooth in the comb from `first`, or the lowest level if it doesn't count.
pub spec fn Sight.level<T: Lane>(self, trace: Trace<T>, first: Int, tooth: Int) -> Int {
  opaque
  at = first + tooth * @stride
  if not (0 <= at < trace.heights.size and 0 <= at + @beside < trace.heights.size) {
    return -max_level
  }

  (own, other) = (trace.height(at), trace.height(at + @beside))
  if @is_upright {
    if own > other { own - tooth * @gain } else { -max_level }
  } else {
    if own < other { -own - tooth * @gain } else { -max_level }
  }
}

pub spec fn Sight.is_top<T: Lane>(self, trace: Trace<T>, first: Int, top: Int) -> Bool {
  opaque
  every tooth in 0..@teeth { @level(trace, first, tooth) <= top }
}

// Raises each of these to the top of a comb, for the neighboring combs from `first`.
simd fn Sight.find_tops<T: Lane>(self, trace: Trace<T>, first: Size, edit tops: [Level]) {
  claim every k in 0..tops.size { @is_top(trace, first + k, tops[k]) }

  simd512.enable()
  for tooth in 0..@teeth { @raise(trace, first, tooth, edit tops) }
}

inline fn Sight.raise<T: Lane>(
  self,
  trace: Trace<T>,
  first: Size,
  tooth: Size,
  edit tops: [Level],
) {
  require tooth < end_teeth
  claim every k in 0..tops.size {
    tops[k] == max((old tops)[k], @level(trace, first + k, tooth))
  }

  start = first + tooth * @stride
  (from, to) = (max(start, -@beside), min(start + tops.size, trace.heights.size - max(@beside, 0)))
  if from >= to { return }
  (own, others) = (trace.heights[from..to], trace.heights[from + @beside..to + @beside])
  edit reached = tops[from - start..to - start]
  for k in 0..own.size {
    (a, b) = (own[k].fine(), others[k].fine())
    (level, other) = if @is_upright { (a, b) } else { (-a, -b) }
    reached[k] = max(reached[k], if level > other { level - tooth * @gain } else { -max_level })
  }
}

// Neighboring combs that pairs start in. They begin `offset` samples into a *group*, which is as
// many rows of a stride as they have teeth, and so at the sample `first`.
pub data Run { group: Size, offset: Size, first: Size, tops: [Level; run_size] }

// The bounds on the pairs that rise, or on those that fall. `gain` is in that direction. For each
// group, `ends` has the tops of the combs that pairs end in, for over two strides from its start.
pub data Side { is_rising: Bool, gain: Gain, runs: List<Run>, ends: List<List<Level>> }

pub fn Side.start_sight(self, stride: Size) -> Sight {
  Sight { stride, teeth, is_upright: not @is_rising, gain: -@gain, beside: 1 }
}

pub fn Side.end_sight(self, stride: Size) -> Sight {
  Sight { stride, teeth: end_teeth, is_upright: @is_rising, gain: @gain, beside: -1 }
}

pub spec fn Side.is_of<T: Lane>(self, trace: Trace<T>, stride: Size) -> Bool {
  opaque
  stride >= 1
    and @ends.size == trace.heights.size.ceil_div(teeth * stride)
    and @runs.size == @ends.size * stride.ceil_div(run_size)
    and (every number, run in @runs { run.is_of(trace, @start_sight(stride), number) })
    and every group, tops in @ends { are_ends(tops, trace, @end_sight(stride), group) }
}

pub spec fn Run.is_of<T: Lane>(self, trace: Trace<T>, sight: Sight, number: Int) -> Bool {
  opaque
  per_group = sight.stride.ceil_div(run_size)
  sight.stride >= 1
    and number == @group * per_group + @offset / run_size
    and @offset % run_size == 0
    and @offset < sight.stride
    and @first == @group * teeth * sight.stride + @offset
    and every k in 0..run_size { sight.is_top(trace, @first + k, @tops[k]) }
}

pub spec fn are_ends<T: Lane>(tops: [Level], trace: Trace<T>, sight: Sight, group: Int) -> Bool {
  opaque
  tops.size == 2 * sight.stride + run_size and every k in 0..tops.size {
    sight.is_top(trace, group * teeth * sight.stride + k, tops[k])
  }
}

fn run_at<T: Lane>(trace: Trace<T>, sight: Sight, number: Size) -> Run {
  require sight.stride >= 1
  claim result.is_of(trace, sight, number)

  per_group = sight.stride.ceil_div(run_size)
  (group, offset) = (number / per_group, number % per_group * run_size)
  first = group * teeth * sight.stride + offset
  var tops: [Level; run_size] = [-max_level; run_size]
  sight.find_tops(trace, first, edit tops)
  Run { group, offset, first, tops }
}

fn ends_in<T: Lane>(trace: Trace<T>, sight: Sight, group: Size) -> List<Level> {
  claim are_ends(result, trace, sight, group)

  var tops = List<Level>.filled(2 * sight.stride + run_size, -max_level)
  sight.find_tops(trace, group * teeth * sight.stride, edit tops)
  tops
}

// `rise` is the gain upward.
fn side_of<T: Lane>(trace: Trace<T>, stride: Size, is_rising: Bool, rise: Gain) -> Side {
  require stride >= 1
  claim result.is_of(trace, stride) and result.is_rising == is_rising

  side = Side { is_rising, gain: if is_rising { rise } else { -rise }, runs: [], ends: [] }
  (starts, ends) = (side.start_sight(stride), side.end_sight(stride))
  groups = trace.heights.size.ceil_div(teeth * stride)
  Side {
    ..side,
    runs: List.filled_by(groups * stride.ceil_div(run_size), it => run_at(trace, starts, it)),
    ends: List.filled_by(groups, group => ends_in(trace, ends, group)),
  }
}

fn side_on_helper<T: Lane>(trace: Trace<T>, stride: Size, is_rising: Bool, rise: Gain) -> Side {
  require stride >= 1
  claim if succeeds {
    result.is_of(trace, stride) and result.is_rising == is_rising
  }

  helpers.compute(() => side_of(trace, stride, is_rising, rise))
}

fn sides_of<T: Lane>(trace: Trace<T>, pattern: Pattern, is_rising: Bool) -> List<Side> {
  claim if succeeds {
    every side in result {
      side.is_of(trace, pattern.stride) and side.is_rising == is_rising
    }
  }

  helpers.map(pattern.gains, gain => side_on_helper(trace, pattern.stride, is_rising, gain))
}

// `along` has a side for each gain, in the direction of the clock's drift. No pair moves `against`
// that by more than `setback`. `columns` has the heights again, with each comb's side by side.
pub type Fold<T: Lane> {
  pub readonly trace: ProofOnly<Trace<T>>,
  pub readonly size: Size,
  pub readonly quantum: Size,  // in fine units
  pub readonly stride: Size,
  pub readonly along: List<Side>,
  pub readonly against: Side,
  pub readonly setback: Int,
  columns: List<List<T>>,
}
  claim @size == @trace.heights.size and @size >= 1 and @stride >= 1
  claim @quantum == 1 << @trace.scale.fraction_bits()
  claim @against.is_of(@trace, @stride) and bounds_moves(@setback, @trace, @against.is_rising)
  claim every side in @along {
    side.is_of(@trace, @stride) and side.is_rising != @against.is_rising
  }

  claim @columns.size == @stride
    and every first, column in @columns { is_column(column, @trace, @stride, first) }

// It fails only if it's canceled.
pub fn Fold.new<T: Lane>(trace: Trace<T>, pattern: Pattern) -> Fold<T> {
  require trace.heights.size >= 1
  claim if succeeds { identical(result.trace, trace) }

  (stride, is_rising) = (pattern.stride, pattern.gains[0] >= 0)
  (along, against, setback, columns) = tasks.all(
    () => sides_of(trace, pattern, is_rising),
    () => side_on_helper(trace, stride, not is_rising, pattern.gains[0]),
    () => largest_move_on_helper(trace, not is_rising),
    () => columns_on_helper(trace, stride),
  )

  Fold {
    trace: proof_only(trace),
    size: trace.heights.size,
    quantum: 1 << trace.scale.fraction_bits(),
    stride,
    along,
    against,
    setback,
    columns,
  }
}

// A tooth that's past the capture's end stands for its last sample.
pub spec fn tooth_height<T: Lane>(trace: Trace<T>, stride: Int, first: Int, tooth: Int) -> Int {
  opaque
  trace.height(min(first + tooth * stride, trace.heights.size - 1))
}

spec fn is_column<T: Lane>(column: [T], trace: Trace<T>, stride: Int, first: Int) -> Bool {
  opaque
  every row in 0..column.size {
    column[row].fine() == tooth_height(trace, stride, first, row)
  }
}

fn column_at<T: Lane>(trace: Trace<T>, stride: Size, first: Size) -> List<T> {
  require stride >= 1
  claim is_column(result, trace, stride, first)

  last = trace.heights.size - 1
  List.filled_by(last / stride + end_teeth, row => trace.heights[min(first + row * stride, last)])
}

fn columns_on_helper<T: Lane>(trace: Trace<T>, stride: Size) -> List<List<T>> {
  claim if succeeds {
    result.size == stride
      and every first, column in result { is_column(column, trace, stride, first) }
  }

  helpers.compute(() => List.filled_by(stride, first => column_at(trace, stride, first)))
}

// The heights of the comb from this sample.
pub inline fn Fold.comb<T: Lane>(self, first: Size) -> [T] {
  claim result.size == end_teeth and every tooth in 0..end_teeth {
    result[tooth].fine() == tooth_height(@trace, @stride, first, tooth)
  }

  @columns[first % @stride][first / @stride..][..end_teeth]
}

pub spec fn bounds_moves<T: Lane>(bound: Int, trace: Trace<T>, is_rising: Bool) -> Bool {
  opaque
  every later in 0..trace.heights.size {
    every earlier in 0..later + 1 { trace.move(Pair { earlier, later, is_rising }) <= bound }
  }
}

fn largest_move_on_helper<T: Lane>(trace: Trace<T>, is_rising: Bool) -> Int {
  claim if succeeds { bounds_moves(result, trace, is_rising) }

  helpers.compute(() => largest_move(trace, is_rising))
}

// The most that the phase rises, or falls, from any sample to a later one.
fn largest_move<T: Lane>(trace: Trace<T>, is_rising: Bool) -> Int {
  claim bounds_moves(result, trace, is_rising)

  var lowest = max_level, largest = 0
  for at, height in trace.heights {
    invariant every done in 0..at {
      lowest <= if is_rising { trace.height(done) } else { -trace.height(done) }
    }

    level = if is_rising { height.fine() } else { -height.fine() }
    lowest = min(lowest, level)
    largest = max(largest, level - lowest)
  }

  largest
}
