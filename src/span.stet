// The part of a capture that's judged.
import ./units { Phase, Sampling, Seconds }

// Counted from the file's first sample.
pub type Time = Seconds where it >= 0

// No capture lasts longer than a Time can hold, so a later end is only kept as text, to be shown.
pub type End = at(Time) | far(Text)

pub fn End.text(self) -> Text {
  match self {
    :at(time) => time.text()
    :far(text) => text
  }
}

// Both ends are included, and one that's left out is the file's own.
pub data Span { from: Time? = none, to: End? = none }

// A span's first and last samples, counting from 0. The file may not reach them.
pub data Places { first: Int = 0, last: Int = Int.max_value() } where first >= 0 and last >= 0

// Whether this sample's exact time is in the span.
spec fn Span.has(self, sample: Int, sampling: Sampling) -> Bool {
  (nanoseconds, divisor) = match sampling {
    :interval(interval) => (sample * interval.units, 1)
    :rate(rate) => (sample * 1_000_000_000, rate)
  }

  (if @from is some(from) { from.units * divisor <= nanoseconds })
    and (if @to is some(:at(to)) { nanoseconds <= to.units * divisor })
}

pub fn Span.places(self, sampling: Sampling) -> Places {
  claim every sample: Size {
    (result.first <= sample <= result.last) == @has(sample, sampling)
  }

  var places = Places {}
  if @from is some(from) { places.first = steps_to(from, sampling, :ceiling) }
  if @to is some(:at(to)) { places.last = steps_to(to, sampling, :floor) }
  places
}

fn steps_to(time: Time, sampling: Sampling, rounding: Round) -> Int {
  step = sampling.step()
  time.units.mul_div(step.denominator, step.numerator, rounding)
    else panic("a step is a nanosecond or more")
}

// The span's samples in a file.
spec fn Places.in_file(self, file: [Phase]) -> [Phase] {
  if @first < file.size and @first <= @last { file[@first..min(@last + 1, file.size)] } else { [] }
}

// How many of a file's `size` samples are in the span.
pub fn Places.count_in(self, size: Size) -> Size {
  claim every file: List<Phase> {
    if file.size == size { result == @in_file(file).size }
  }

  max(min(@last, size - 1) - @first + 1, 0)
}

// The span's samples in a batch that begins at the file's sample `start`.
pub fn Places.in_batch(self, batch: [Phase], start: Size) -> [Phase] {
  // However a file is cut into batches, those add up to the span's samples and no others.
  claim every earlier: List<Phase> {
    if earlier.size == start { @in_file(earlier + batch) == @in_file(earlier) + result }
  }

  (from, last) = (max(@first - start, 0), min(@last - start, batch.size - 1))
  if from <= last { batch[from..last + 1] } else { [] }
}
