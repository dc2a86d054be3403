// Measures the lags of a folded capture a *ladder* at a time. Its *rungs* are lags a stride apart.
//
// The pairs from one comb, at each of those lags, all end in one other comb. So the two combs' tops
// bound a thousand pairs at once, and only where their sum reaches a *bar* can a pair raise an
// error. Those combs are compared, the highest first, so that the bar soon rises above the rest.
//
// Only *sharp* pairs are counted, which would move less if either end were a sample further in. Any
// other is matched at a shorter lag, and a counter's readings have millions of those.
part proofs/ladder

import masks
import cpu/simd512
import ./bits { set_bits }
import ./fold {
  Fold, Gain, Pattern, Run, Side, are_ends, bounds_moves, end_teeth, run_size, teeth, tooth_height,
}
import ./helpers
import ./mtie { error_at, error_before }
import ./trace {
  Lane, Level, Pair, Trace, difference_is_attained, is_on_scale, max_level, samples_differ,
  stays_attained, wholes_subtract,
}

// The largest move that's been found at each rung or a shorter lag, and about how many nanoseconds
// that took.
pub data Rungs<T: Lane> { errors: [T; teeth], cost_ns: Int = 0 }

const ns_to_bound_run = 15
const ns_to_search_run = 50
const ns_to_compare_combs = 110
const ns_to_compare_tooth = 4

// One side of a ladder. Its first lag is `column` past the start of a group.
type Ladder<T: Lane> { fold: read Fold<T>, side: read Side, group: Size, column: Size, first: Size }
  claim @side.is_of(@fold.trace, @fold.stride) and @column < @fold.stride
  claim @first == @group * teeth * @fold.stride + @column

// The tops of the combs that a run's pairs end in.
inline fn Ladder.ends_of<T: Lane>(self, run: Run) -> [Level] {
  @side.ends[run.group + @group][run.offset + @column..][..run_size]
}

// No pair in a run moves by more than this, less the gain to its rung.
inline fn Ladder.bound_of<T: Lane>(self, number: Size) -> Int {
  claim every lane in 0..run_size { @bound(number, lane) <= result }

  run = @side.runs[number]
  ends = @ends_of(run)
  var bound = Int.min_value()
  for lane in 0..run_size { bound = max(bound, run.tops[lane] + ends[lane]) }

  bound
}

// The least bound at which a pair from `start` or later could raise an error, by a whole quantum.
// It leaves out the rungs that are too long for such a pair.
inline fn Ladder.bar_from<T: Lane>(self, errors: [T; teeth], start: Size) -> Int {
  claim every spot: Spot {
    if @misses(errors, spot) and start <= @start_of(spot) {
      result <= errors[spot.rung].fine() + @fold.quantum - spot.rung * @side.gain
    }
  }

  (room, stride, gain) = (@fold.size - start - @first, @fold.stride, @side.gain)
  var lowest = max_level
  for rung in 0..teeth {
    level = errors[rung].fine() - rung * gain
    lowest = min(lowest, if rung * stride < room { level } else { max_level })
  }

  lowest + @fold.quantum
}

// Raises each error to the largest move of this side's sharp pairs at its rung.
simd fn Ladder.search<T: Lane>(self, edit rungs: Rungs<T>) {
  proved require are_attained(@fold, @first, rungs.errors)
  claim follows(@fold, @first, rungs.errors, old rungs.errors)
  claim every spot: Spot { not @misses(rungs.errors, spot) }

  simd512.enable()
  count = max(@side.ends.size - @group, 0) * @fold.stride.ceil_div(run_size)
  var bounds = List<Int>.filled(count.round_up(64), Int.min_value()), ceiling = Int.min_value()
  for number in 0..count {
    invariant bounds.size == count.round_up(64) and every done in 0..number {
      bounds[done] <= ceiling and every lane in 0..run_size { @bound(done, lane) <= bounds[done] }
    }

    bounds[number] = @bound_of(number)
    ceiling = max(ceiling, bounds[number])
  }

  rungs.cost_ns += count * ns_to_bound_run

  // The first round has just the highest combs, and each later one reaches further down.
  var bar = @bar_from(rungs.errors, 0), drop = 0
  while ceiling >= bar {
    invariant every spot: Spot {
      if @misses(rungs.errors, spot) {
        spot.run < bounds.size
          and bar <= @bound(spot.run, spot.lane) <= min(bounds[spot.run], ceiling)
      }
    }

    floor = max(ceiling - drop, bar)
    @search_round(edit rungs, edit bounds, floor)
    (ceiling, bar) = (floor - 1, @bar_from(rungs.errors, 0))
    drop = if drop == 0 { max(ceiling - bar, 0) / 16 + 1 } else { drop + drop / 2 + 1 }
  }
}

// Searches the combs whose bound is at least `floor`. `bounds` has the highest that's left in each
// run.
inline fn Ladder.search_round<T: Lane>(self, edit rungs: Rungs<T>, edit bounds: [Int], floor: Int) {
  proved require are_attained(@fold, @first, rungs.errors) and bounds.size % 64 == 0
  proved require every spot: Spot {
    if @misses(rungs.errors, spot) { @is_under(bounds, spot) }
  }

  claim follows(@fold, @first, rungs.errors, old rungs.errors)
  claim every spot: Spot {
    if @misses(rungs.errors, spot) {
      @is_under(bounds, spot) and @bound(spot.run, spot.lane) < floor
    }
  }

  for batch in 0..bounds.size / 64 {
    invariant every spot: Spot {
      if @misses(rungs.errors, spot) {
        @is_under(bounds, spot) and (spot.run >= 64 * batch or @bound(spot.run, spot.lane) < floor)
      }
    }

    in_batch = bounds[64 * batch..][..64]
    for k in set_bits(masks.bitmask_x64(k => in_batch[k] >= floor)) {
      invariant every spot: Spot {
        if @misses(rungs.errors, spot) {
          @is_under(bounds, spot)
            and (spot.run >= 64 * batch + 64
              or has_bit(_rest.left, spot.run - 64 * batch)
              or @bound(spot.run, spot.lane) < floor)
        }
      }

      number = 64 * batch + k
      bounds[number] = @search_run(edit rungs, number, floor, bounds[number])
    }
  }
}

// Searches a run's combs whose bound is from `floor` to `ceiling`, and returns the highest of the
// lower ones that still matter.
inline fn Ladder.search_run<T: Lane>(
  self,
  edit rungs: Rungs<T>,
  number: Size,
  floor: Int,
  ceiling: Int,
) -> Int {
  proved require are_attained(@fold, @first, rungs.errors)
  proved require every spot: Spot {
    if @misses(rungs.errors, spot) and spot.run == number { @bound(number, spot.lane) <= ceiling }
  }

  claim follows(@fold, @first, rungs.errors, old rungs.errors)
  claim every spot: Spot {
    if @misses(rungs.errors, spot) and spot.run == number {
      @bound(number, spot.lane) <= min(result, floor - 1)
    }
  }

  rungs.cost_ns += ns_to_search_run
  run = @side.runs[number]
  bar = @bar_from(rungs.errors, run.first)
  if ceiling < bar { return Int.min_value() }

  (ends, least) = (@ends_of(run), max(floor, bar))
  var sums = [0; run_size], left = Int.min_value()
  for lane in 0..run_size { sums[lane] = run.tops[lane] + ends[lane] }
  for lane in 0..run_size {
    invariant every done in 0..lane { sums[done] >= least or sums[done] <= left }

    left = max(left, if sums[lane] < least { sums[lane] } else { Int.min_value() })
  }

  wanted = masks.bitmask_x64(it => sums[it] >= least) & masks.bitmask_x64(it => sums[it] <= ceiling)
  for lane in set_bits(wanted) {
    invariant follows(@fold, @first, rungs.errors, old rungs.errors)
    invariant every spot: Spot {
      if @misses(rungs.errors, spot) and spot.run == number {
        has_bit(_rest.left, spot.lane) or sums[spot.lane] < least
      }
    }

    start = run.first + lane
    if start + @first >= @fold.size { continue }
    @compare_combs(edit rungs, start, @teeth_reaching(start, bar - ends[lane]))
  }

  if left >= bar { left } else { Int.min_value() }
}

// A mask of the teeth that pairs start at, in the comb from `start`, whose level is at least
// `least`.
inline fn Ladder.teeth_reaching<T: Lane>(self, start: Size, least: Int) -> u64 {
  claim result < 1 << teeth and every tooth in 0..teeth {
    has_bit(result, tooth) == (@start_level(start, tooth) >= least)
  }

  (comb, gain) = (@fold.comb(start), @side.gain)
  if @side.is_rising {
    masks.bitmask_x32(tooth => tooth * gain - comb[tooth].fine() >= least)
  } else {
    masks.bitmask_x32(tooth => tooth * gain + comb[tooth].fine() >= least)
  }
}

// Compares these teeth of the comb from `start` with their partners at each rung.
inline fn Ladder.compare_combs<T: Lane>(self, edit rungs: Rungs<T>, start: Size, chosen: u64) {
  proved require are_attained(@fold, @first, rungs.errors)
  claim follows(@fold, @first, rungs.errors, old rungs.errors)
  claim every spot: Spot {
    if @misses(rungs.errors, spot) and @start_of(spot) == start { not has_bit(chosen, spot.tooth) }
  }

  rungs.cost_ns += ns_to_compare_combs + chosen.count_ones() * ns_to_compare_tooth
  (earlier, later) = (@fold.comb(start), @fold.comb(start + @first))
  var errors = rungs.errors
  for tooth in set_bits(chosen) {
    invariant follows(@fold, @first, errors, old rungs.errors)
    invariant every spot: Spot {
      if @misses(errors, spot) and @start_of(spot) == start {
        has_bit(_rest.left, spot.tooth) == has_bit(chosen, spot.tooth)
      }
    }

    (height, partners) = (earlier[tooth], later[tooth..][..teeth])
    spec before = errors
    if @side.is_rising {
      for rung in 0..teeth { errors[rung] = errors[rung].raised(partners[rung], height) }
    } else {
      for rung in 0..teeth { errors[rung] = errors[rung].raised(height, partners[rung]) }
    }

    proof tooth_is_compared(self, start, tooth, before, errors)
  }

  rungs.errors = errors
}

// Ladders are numbered by their first lags, and each group has one for each column.
pub fn count_in<T: Lane>(fold: Fold<T>) -> Size {
  fold.size.ceil_div(teeth * fold.stride) * fold.stride
}

// Measures a ladder. `errors` has what was found at shorter lags.
fn measure_one<T: Lane>(fold: Fold<T>, number: Size, errors: [T; teeth]) -> Rungs<T> {
  proved require are_attained(fold, first_lag(fold.stride, number), errors)
  claim are_attained(fold, first_lag(fold.stride, number), result.errors)
  claim are_measured(fold.trace, fold.stride, number, result.errors)

  (group, column) = (number / fold.stride, number % fold.stride)
  first = group * teeth * fold.stride + column
  var rungs = Rungs { errors }
  if first >= fold.size { return rungs }

  // Where a pair is the largest, both of its ends have the gain that the curve has. That's taken
  // from the rungs whose pairs can start anywhere in a stride.
  last = ((fold.size - first) / fold.stride - 1).clamp(0, teeth - 1)
  rise = errors[last].fine() - errors[0].fine()
  nearest = fold.along.find_min_by(it => (it.gain * last - rise).abs())
  side = fold.along[if rise == 0 { 0 } else { nearest else panic("a pattern has a gain") }]
  along = Ladder { fold, side, group, column, first }
  along.search(edit rungs)
  proof misses_no_pair(along, rungs.errors)
  if rungs.errors.any(error => error.fine() < fold.setback) {
    against = Ladder { fold, side: fold.against, group, column, first }
    against.search(edit rungs)
    proof misses_no_pair(against, rungs.errors)
  } else {
    proof setback_is_covered(fold, first, rungs.errors)
  }

  proof both_ways_measure(fold, number, rungs.errors)
  rungs
}

// Measures `count` ladders in turn, so that each begins from what the last one found.
pub fn measure_from<T: Lane>(fold: Fold<T>, first: Size, count: Size) -> List<Rungs<T>> {
  claim result.size == count and are_measured_from(fold.trace, fold.stride, first, result)

  var found = List<Rungs<T>>(), errors = [T.of_count(0); teeth]
  proof zeros_are_attained(fold, first_lag(fold.stride, first), errors)
  for number in first..first + count {
    rungs = measure_one(fold, number, errors)
    errors = rungs.errors
    found.push(rungs)
    proof next_begins_from(fold, number, errors)
  }

  found
}

const ladders_per_task = 256

fn measure_on_helper<T: Lane>(fold: Fold<T>, task: Size) -> List<Rungs<T>> {
  claim if succeeds {
    are_measured_from(fold.trace, fold.stride, task * ladders_per_task, result)
  }

  helpers.compute(() => measure_from(fold, task * ladders_per_task, ladders_per_task))
}

// What was found at every lag of a capture.
pub type Measures<T: Lane> {
  pub readonly trace: ProofOnly<Trace<T>>,
  stride: Size,
  tasks: List<List<Rungs<T>>>,
}
  claim @stride >= 1 and every task, found in @tasks {
    are_measured_from(@trace, @stride, task * ladders_per_task, found)
  }

// It fails only if it's canceled.
pub fn Measures.new<T: Lane>(trace: Trace<T>, pattern: Pattern) -> Measures<T> {
  require trace.heights.size >= 1
  claim if succeeds { identical(result.trace, trace) }

  fold = Fold(trace, pattern)
  numbers = List<Size>.filled_by(count_in(fold).ceil_div(ladders_per_task), task => task)
  tasks = helpers.map(numbers, task => measure_on_helper(fold, task))
  Measures { trace: proof_only(trace), stride: fold.stride, tasks }
}

// Whether `fine` is the true error at this length, unless that's the same as at the one before.
pub spec fn is_measured<T: Lane>(trace: Trace<T>, lag: Int, fine: Int) -> Bool {
  opaque
  samples = trace.samples()
  0 <= lag < samples.size
    and trace.scale.is_whole(fine)
    and error_at(samples, lag) == max(trace.scale.exact(fine), error_before(samples, lag))
}

pub inline fn Measures.at<T: Lane>(self, lag: Size) -> T {
  claim if lag < @trace.heights.size { is_measured(@trace, lag, result.fine()) }

  row = lag / @stride
  number = row / teeth * @stride + lag % @stride
  proof lag_is_a_rung(@stride, lag, number)
  @tasks[number / ladders_per_task][number % ladders_per_task].errors[row % teeth]
}
