// Fills in missed readings, on the straight line between the readings on either side.
import ./units { Phase }

// `place` is which of the file's samples it is, counting from 0.
data Reading { place: Size, phase: Phase }

// Whether `phase` is the line's height at this place, rounded down.
spec fn is_on_line(phase: Int, place: Int, before: Reading, after: Reading) -> Bool {
  (j, m) = (place - before.place, after.place - before.place)
  (phase - before.phase) * m <= j * (after.phase - before.phase) < (phase - before.phase + 1) * m
}

fn between(before: Reading, after: Reading, place: Size) -> Phase {
  require before.place < place < after.place
  claim is_on_line(result, place, before, after)

  // A filled sample is never a peak that the clock wasn't seen to reach.
  claim min(before.phase, after.phase) <= result <= max(before.phase, after.phase)

  rise = i128(after.phase - before.phase) * (place - before.place)
  before.phase + Int(rise.floor_div(after.place - before.place))
}

// What missed readings did to a span: how many at its start aren't judged, how many samples were
// filled in, and how many at both ends together aren't judged, which earlier releases didn't count.
pub data Gaps { skipped: Size = 0, filled: Size = 0, left_out: Size? = none }

// A run may be as long as the file, so it's filled in this many samples at a time.
const batch_size = 65_536

// Takes readings, and gives out the file's samples from the first of them to the last. It sees
// nothing else, so a run at either end is left out. `end` is the next sample's place.
pub type Filler {
  pub readonly first: Size = 0,
  pub readonly end: Size = 0,
  pub readonly filled: Size = 0,
  last: Reading? = none,
}
  claim if @last is some(last) { @first <= last.place < @end }

pub fn Filler.new() -> Filler { Filler {} }

// `readings` follow one another from the file's sample `start`. This adds them to `samples`, after
// any that were missed before them. If those are too many, it adds just some and returns false, and
// has to be called again.
pub fn Filler.add(
  edit self,
  start: Size,
  readings: [Phase],
  edit samples: List<Phase>,
  most: Size = batch_size,
) -> Bool {
  require readings.size >= 1 and start >= @end and most >= 1
  spec from = if (old @last) is none { start } else { old @end }
  spec known = (old samples).size
  spec after = Reading { place: start, phase: readings[0] }

  // Each place gets one sample, so none is moved in time.
  claim (old samples).is_prefix_of(samples) and samples.size - known == @end - from
  claim @end == if result { start + readings.size } else { from + most }
  claim result == (start - from <= most)
  claim @first == if old @last is none { start } else { old @first }

  // A reading keeps its value, and the others are on the line from the one before.
  claim if result { samples[known + start - from..] == readings }
  claim if old @last is some(before) {
    every place in from..min(start, @end) {
      is_on_line(samples[known + place - from], place, before, after)
    }
  }

  claim @filled == old @filled + min(start, @end) - from
  claim @last
    == if result {
      Reading { place: @end - 1, phase: readings[readings.size - 1] }
    } else {
      old @last
    }

  if @last is some(before) {
    (next, count) = (Reading { place: start, phase: readings[0] }, min(start - @end, most))
    samples.append(List.filled_by(count, k => between(before, next, @end + k)))
    (@end, @filled) = (@end + count, @filled + count)
    if @end < start { return false }
  } else {
    @first = start
  }

  samples.extend(readings)
  @end = start + readings.size
  @last = Reading { place: @end - 1, phase: readings[readings.size - 1] }
  true
}
