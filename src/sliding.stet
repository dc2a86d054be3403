// The highest or lowest value in a stretch that slides along a list, in amortized constant time.

pub type Extreme = highest | lowest

// Whether `a` is at least as extreme as `b`.
pub inline fn Extreme.covers(self, a: Int, b: Int) -> Bool {
  match self {
    :highest => a >= b
    :lowest => a <= b
  }
}

// Follows the extreme of `values[start..end]`. A value can't be the extreme again once a later one
// covers it, so `candidates` has just the positions of the others, and its first is the extreme.
pub type Tracker {
  pub readonly values: [Int],
  pub readonly extreme: Extreme,
  pub readonly start: Size,
  pub readonly end: Size,
  candidates: Deque<Size>,
}
  claim @start <= @end <= @values.size
  claim are_candidates(@values, @extreme, @start, @end, @candidates)
  claim rivals_from(@start, @candidates, @candidates.size) == @end

spec fn are_candidates(
  values: [Int],
  extreme: Extreme,
  start: Int,
  end: Int,
  candidates: Deque<Size>,
) -> Bool {
  every k in 0..candidates.size {
    start <= candidates[k]
      and leads(values, extreme, rivals_from(start, candidates, k), end, candidates[k])
  }
}

// Candidate `k` has to cover every value after the candidate before it.
spec fn rivals_from(start: Int, candidates: Deque<Size>, k: Int) -> Int {
  if k == 0 { start } else { candidates[k - 1] + 1 }
}

// Whether `leader` is the position of an extreme of `values[from..end]`.
spec fn leads(values: [Int], extreme: Extreme, from: Int, end: Int, leader: Int) -> Bool {
  0 <= from <= leader < end <= values.size
    and every at in from..end { extreme.covers(values[leader], values[at]) }
}

// Begins with an empty stretch at `start`.
pub fn Tracker.new(values: [Int], extreme: Extreme, start: Size) -> Tracker {
  require start <= values.size
  claim result.values == values and result.extreme == extreme
  claim result.start == start and result.end == start

  Tracker { values, extreme, start, end: start, candidates: Deque() }
}

// Takes the next value into the stretch.
pub fn Tracker.advance_end(edit self) {
  require @end < @values.size
  claim @start == old @start and @end == old @end + 1

  value = @values[@end]
  while @candidates.last() is some(last) and @extreme.covers(value, @values[last]) {
    invariant are_candidates(@values, @extreme, @start, @end, @candidates)
    invariant leads(
      @values,
      @extreme,
      rivals_from(@start, @candidates, @candidates.size),
      @end + 1,
      @end,
    )

    @candidates.pop_back()
  }

  // The last one that's left is beyond the new value, and the others cover that one.
  prove every k in 0..@candidates.size { @extreme.covers(@values[@candidates[k]], value) }
  @candidates.push_back(@end)
  @end += 1
}

// Drops the first value from the stretch.
pub fn Tracker.advance_start(edit self) {
  require @start < @end
  claim @start == old @start + 1 and @end == old @end

  if @candidates[0] == @start { @candidates.pop_front() }
  @start += 1
}

pub fn Tracker.value(self) -> Int {
  require @start < @end
  claim every at in @start..@end { @extreme.covers(result, @values[at]) }
  claim any at in @start..@end { result == @values[at] }

  @values[@candidates[0]]
}
