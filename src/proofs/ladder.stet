// Why a ladder's search misses no sharp pair, and why those are enough.
part of ladder

// How far a pair moves if it's sharp, and otherwise 0.
spec fn sharp_move<T: Lane>(trace: Trace<T>, earlier: Int, lag: Int, is_rising: Bool) -> Int {
  opaque
  later = earlier + lag
  is_sharp = 0 <= earlier < later < trace.heights.size
    and trace.move(Pair { earlier, later: earlier + 1, is_rising }) > 0
    and trace.move(Pair { earlier: later - 1, later, is_rising }) > 0
  if is_sharp { trace.move(Pair { earlier, later, is_rising }) } else { 0 }
}

// Where a pair is in a ladder: it starts at a tooth of one of a run's combs.
spec data Spot { run: Int, lane: Int, tooth: Int, rung: Int }

// The sample that a spot's comb begins at.
spec fn Ladder.start_of<T: Lane>(self, spot: Spot) -> Int {
  if 0 <= spot.run < @side.runs.size { @side.runs[spot.run].first + spot.lane } else { 0 }
}

// The sum of a comb's top and its partner's.
spec fn Ladder.bound<T: Lane>(self, number: Int, lane: Int) -> Int {
  opaque
  if not (0 <= number < @side.runs.size and 0 <= lane < run_size) { return 0 }
  run = @side.runs[number]
  run.tops[lane] + @end_top(run.group + @group, run.offset + @column + lane)
}

spec fn Ladder.end_top<T: Lane>(self, group: Int, at: Int) -> Int {
  is_there = 0 <= group < @side.ends.size and 0 <= at < @side.ends[group].size
  if is_there { @side.ends[group][at] } else { 0 }
}

spec fn Ladder.start_level<T: Lane>(self, start: Int, tooth: Int) -> Int {
  height = tooth_height(@fold.trace, @fold.stride, start, tooth)
  tooth * @side.gain + if @side.is_rising { -height } else { height }
}

// How far the pair moves from a tooth of the comb at `start` to its partner at a rung.
spec fn Ladder.tooth_move<T: Lane>(self, start: Int, tooth: Int, rung: Int) -> Int {
  from = tooth_height(@fold.trace, @fold.stride, start, tooth)
  to = tooth_height(@fold.trace, @fold.stride, start + @first, tooth + rung)
  if @side.is_rising { to - from } else { from - to }
}

spec fn Ladder.has<T: Lane>(self, spot: Spot) -> Bool {
  0 <= spot.run < @side.runs.size
    and 0 <= spot.lane < run_size
    and 0 <= spot.tooth < teeth
    and 0 <= spot.rung < teeth
}

spec fn Ladder.sharp_move_at<T: Lane>(self, spot: Spot) -> Int {
  earlier = @start_of(spot) + spot.tooth * @fold.stride
  sharp_move(@fold.trace, earlier, @first + spot.rung * @fold.stride, @side.is_rising)
}

// What's known of a sharp pair that moves.
spec fn Ladder.is_bounded<T: Lane>(self, spot: Spot, move: Int) -> Bool {
  if not @has(spot) { return false }
  (run, start) = (@side.runs[spot.run], @start_of(spot))
  end_top = @end_top(run.group + @group, run.offset + @column + spot.lane)
  spot.run < (@side.ends.size - @group) * @fold.stride.ceil_div(run_size)
    and spot.rung * @fold.stride < @fold.size - start - @first
    and start + @first < @fold.size
    and move == @tooth_move(start, spot.tooth, spot.rung)
    and move - spot.rung * @side.gain <= @start_level(start, spot.tooth) + end_top
    and move - spot.rung * @side.gain <= @bound(spot.run, spot.lane)
}

spec fn Ladder.move<T: Lane>(self, spot: Spot) -> Int {
  opaque

  claim if result > 0 { @is_bounded(spot, result) }

  if not @has(spot) { return 0 }
  if @sharp_move_at(spot) > 0 { sharp_pair_is_bounded(self, spot) }
  @sharp_move_at(spot)
}

// Whether a sharp pair moves by a quantum or more over its rung's error.
spec fn Ladder.misses<T: Lane>(self, errors: [T; teeth], spot: Spot) -> Bool {
  0 <= spot.rung < teeth and @move(spot) >= errors[spot.rung].fine() + @fold.quantum
}

spec fn Ladder.is_under<T: Lane>(self, bounds: [Int], spot: Spot) -> Bool {
  0 <= spot.run < bounds.size and @bound(spot.run, spot.lane) <= bounds[spot.run]
}

proof fn sharp_pair_is_bounded<T: Lane>(ladder: Ladder<T>, spot: Spot) {
  require ladder.has(spot) and ladder.sharp_move_at(spot) > 0
  claim ladder.is_bounded(spot, ladder.sharp_move_at(spot))

  (trace, stride, side) = (ladder.fold.trace, ladder.fold.stride, ladder.side)
  (run, start) = (side.runs[spot.run], ladder.start_of(spot))
  (starts, ends) = (side.start_sight(stride), side.end_sight(stride))
  (earlier, lag) = (start + spot.tooth * stride, ladder.first + spot.rung * stride)
  (group, at) = (run.group + ladder.group, run.offset + ladder.column + spot.lane)
  unfold sharp_move(trace, earlier, lag, side.is_rising)
  unfold side.is_of(trace, stride)
  prove start + ladder.first == group * teeth * stride + at
  prove group * (teeth * stride) < trace.heights.size
  prove group < side.ends.size
  unfold are_ends(side.ends[group], trace, ends, group)
  unfold starts.level(trace, start, spot.tooth)
  unfold ends.level(trace, start + ladder.first, spot.tooth + spot.rung)
}

// Whether no error is too high for its rung, or for the whole capture if that's shorter.
spec fn are_attained<T: Lane>(fold: Fold<T>, first: Int, errors: [T; teeth]) -> Bool {
  opaque
  first >= 0 and every rung in 0..teeth {
    fold.trace.attains(window_of(fold, first, rung), errors[rung].fine())
  }
}

spec fn window_of<T: Lane>(fold: Fold<T>, first: Int, rung: Int) -> Int {
  min(first + rung * fold.stride, fold.size - 1)
}

// What every step of the search keeps to: it overstates no error, and lowers none.
spec fn follows<T: Lane>(
  fold: Fold<T>,
  first: Int,
  errors: [T; teeth],
  before: [T; teeth],
) -> Bool {
  are_attained(fold, first, errors)
    and every rung in 0..teeth { errors[rung].fine() >= before[rung].fine() }
}

proof fn tooth_move_is_attained<T: Lane>(ladder: Ladder<T>, start: Int, tooth: Int, rung: Int) {
  spec fold = ladder.fold

  require start >= 0 and tooth >= 0 and rung >= 0

  claim fold.trace.attains(
    window_of(fold, ladder.first, rung),
    ladder.tooth_move(start, tooth, rung),
  )

  from = min(start + tooth * fold.stride, fold.size - 1)
  to = min(start + ladder.first + (tooth + rung) * fold.stride, fold.size - 1)
  difference_is_attained(fold.trace, window_of(fold, ladder.first, rung), from, to)
  difference_is_attained(fold.trace, window_of(fold, ladder.first, rung), to, from)
}

proof fn tooth_is_compared<T: Lane>(
  ladder: Ladder<T>,
  start: Size,
  tooth: Size,
  before: [T; teeth],
  errors: [T; teeth],
) {
  require are_attained(ladder.fold, ladder.first, before)
  require every rung in 0..teeth {
    errors[rung].fine() == max(before[rung].fine(), ladder.tooth_move(start, tooth, rung))
  }

  claim follows(ladder.fold, ladder.first, errors, before)
  claim every spot: Spot {
    if ladder.misses(errors, spot) and ladder.start_of(spot) == start { spot.tooth != tooth }
  }

  prove every rung in 0..teeth {
    ladder.fold.trace.attains(window_of(ladder.fold, ladder.first, rung), errors[rung].fine())
  } by {
    tooth_move_is_attained(ladder, start, tooth, rung)
  }
}

// Whether no sharp pair at a rung, in one direction, moves by as much as `limit`.
spec fn is_clear<T: Lane>(
  fold: Fold<T>,
  first: Int,
  rung: Int,
  is_rising: Bool,
  limit: Int,
) -> Bool {
  every earlier in 0..fold.size {
    sharp_move(fold.trace, earlier, first + rung * fold.stride, is_rising) < limit
  }
}

spec fn are_clear<T: Lane>(fold: Fold<T>, first: Int, is_rising: Bool, errors: [T; teeth]) -> Bool {
  every rung in 0..teeth {
    is_clear(fold, first, rung, is_rising, errors[rung].fine() + fold.quantum)
  }
}

// Each sample is a tooth of some run's comb.
spec fn spot_of(stride: Int, earlier: Int, rung: Int) -> Spot {
  require stride >= 1 and earlier >= 0

  (row, column) = (earlier / stride, earlier % stride)
  run = row / teeth * stride.ceil_div(run_size) + column / run_size
  Spot { run, lane: column % run_size, tooth: row % teeth, rung }
}

proof fn digits_are_unique(base: Int, high: Int, low: Int, other_high: Int, other_low: Int) {
  require 0 <= low < base and 0 <= other_low < base
  require high * base + low == other_high * base + other_low
  claim high == other_high and low == other_low
}

proof fn has_a_spot<T: Lane>(ladder: Ladder<T>, earlier: Int, rung: Int) {
  spec (trace, stride, side) = (ladder.fold.trace, ladder.fold.stride, ladder.side)

  require 0 <= earlier < ladder.fold.size and 0 <= rung < teeth

  claim ladder.move(spot_of(stride, earlier, rung))
    == sharp_move(trace, earlier, ladder.first + rung * stride, side.is_rising)

  (spot, per_group) = (spot_of(stride, earlier, rung), stride.ceil_div(run_size))
  (group, column) = (earlier / stride / teeth, earlier % stride)
  unfold side.is_of(trace, stride)
  prove earlier == group * teeth * stride + column + spot.tooth * stride
  prove group * (teeth * stride) < trace.heights.size
  run = side.runs[spot.run]
  digits_are_unique(per_group, group, column / run_size, run.group, run.offset / run_size)
}

proof fn misses_no_pair<T: Lane>(ladder: Ladder<T>, errors: [T; teeth]) {
  spec fold = ladder.fold

  require every spot: Spot { not ladder.misses(errors, spot) }

  claim are_clear(fold, ladder.first, ladder.side.is_rising, errors)

  prove every rung in 0..teeth {
    every earlier in 0..fold.size {
      sharp_move(fold.trace, earlier, ladder.first + rung * fold.stride, ladder.side.is_rising)
        < errors[rung].fine() + fold.quantum
    }
  } by {
    has_a_spot(ladder, earlier, rung)
  }
}

proof fn setback_is_covered<T: Lane>(fold: Fold<T>, first: Int, errors: [T; teeth]) {
  require every rung in 0..teeth { errors[rung].fine() >= fold.setback }
  claim are_clear(fold, first, fold.against.is_rising, errors)
}

// A pair that isn't sharp moves no further than one that fits in a shorter window.
proof fn pair_is_covered<T: Lane>(trace: Trace<T>, at: Int, lag: Int, is_rising: Bool, fine: Int) {
  spec samples = trace.samples()

  require 0 <= at and 0 <= lag and at + lag < samples.size and trace.scale.is_whole(fine)
  require sharp_move(trace, at, lag, is_rising) < fine + (1 << trace.scale.fraction_bits())

  spec rise = samples[at + lag] - samples[at]
  claim (if is_rising { rise } else { -rise })
    <= max(trace.scale.exact(fine), error_before(samples, lag))

  unfold sharp_move(trace, at, lag, is_rising)
  if lag >= 1 {
    (from, to) = if is_rising { (at, at + lag) } else { (at + lag, at) }
    inward = if is_rising { 1 } else { -1 }
    is_on_scale(trace, from)
    is_on_scale(trace, to)
    is_on_scale(trace, from + inward)
    is_on_scale(trace, to - inward)
    wholes_subtract(trace.scale, trace.height(to), trace.height(from))
    wholes_subtract(trace.scale, trace.height(to) - trace.height(from), fine)
    wholes_subtract(trace.scale, trace.height(from + inward), trace.height(from))
    wholes_subtract(trace.scale, trace.height(to), trace.height(to - inward))
    mtie.pair_is_counted(samples, lag - 1, from + inward, to)
    mtie.pair_is_counted(samples, lag - 1, from, to - inward)
  }
}

proof fn lag_is_measured<T: Lane>(trace: Trace<T>, lag: Int, fine: Int) {
  spec (samples, limit) = (trace.samples(), fine + (1 << trace.scale.fraction_bits()))

  require trace.attains(lag, fine)
  require every at in 0..trace.heights.size { sharp_move(trace, at, lag, true) < limit }
  require every at in 0..trace.heights.size { sharp_move(trace, at, lag, false) < limit }

  claim is_measured(trace, lag, fine)

  bound = max(trace.scale.exact(fine), error_before(samples, lag))
  prove every at in 0..samples.size - lag {
    -bound <= samples[at + lag] - samples[at] <= bound
  } by {
    pair_is_covered(trace, at, lag, true, fine)
    pair_is_covered(trace, at, lag, false, fine)
  }

  mtie.one_longer(samples, lag, bound)
  if lag >= 1 { mtie.never_decreases(samples, lag - 1, lag) }
}

spec fn first_lag(stride: Int, number: Int) -> Int {
  require stride >= 1

  number / stride * teeth * stride + number % stride
}

spec fn are_measured<T: Lane>(
  trace: Trace<T>,
  stride: Int,
  number: Int,
  errors: [T; teeth],
) -> Bool {
  opaque
  stride >= 1 and every rung in 0..teeth {
    lag = first_lag(stride, number) + rung * stride
    lag >= trace.heights.size or is_measured(trace, lag, errors[rung].fine())
  }
}

spec fn are_measured_from<T: Lane>(
  trace: Trace<T>,
  stride: Int,
  first: Int,
  found: [Rungs<T>],
) -> Bool {
  every k, rungs in found { are_measured(trace, stride, first + k, rungs.errors) }
}

proof fn both_ways_measure<T: Lane>(fold: Fold<T>, number: Size, errors: [T; teeth]) {
  spec first = first_lag(fold.stride, number)

  require are_attained(fold, first, errors)
  require are_clear(fold, first, true, errors) and are_clear(fold, first, false, errors)

  claim are_measured(fold.trace, fold.stride, number, errors)

  prove every rung in 0..teeth {
    lag = first + rung * fold.stride
    lag >= fold.size or is_measured(fold.trace, lag, errors[rung].fine())
  } by {
    if first + rung * fold.stride < fold.size {
      lag_is_measured(fold.trace, first + rung * fold.stride, errors[rung].fine())
    }
  }
}

proof fn zeros_are_attained<T: Lane>(fold: Fold<T>, first: Int, errors: [T; teeth]) {
  require first >= 0 and every rung in 0..teeth { errors[rung].fine() == 0 }
  claim are_attained(fold, first, errors)
}

proof fn next_begins_from<T: Lane>(fold: Fold<T>, number: Size, errors: [T; teeth]) {
  spec (first, next) = (first_lag(fold.stride, number), first_lag(fold.stride, number + 1))

  require are_attained(fold, first, errors)

  claim are_attained(fold, next, errors)

  prove every rung in 0..teeth {
    fold.trace.attains(window_of(fold, next, rung), errors[rung].fine())
  } by {
    (shorter, longer) = (window_of(fold, first, rung), window_of(fold, next, rung))
    stays_attained(fold.trace, shorter, longer, errors[rung].fine())
  }
}

proof fn lag_is_a_rung(stride: Int, lag: Int, number: Int) {
  require stride >= 1 and lag >= 0 and number == lag / stride / teeth * stride + lag % stride
  claim lag == first_lag(stride, number) + lag / stride % teeth * stride
}
