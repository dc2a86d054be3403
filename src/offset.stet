// Takes a frequency offset out of a span's samples.
import ./helpers
import ./packed_samples { Packer }
import ./trace { AnyTrace, Lane, Trace }
import ./units { Phase, Sampling, max_phase }

// 500 s. No sample is further from the line than 1.75 times the distance from the lowest sample to
// the highest, so with this much between them, what's left is still a Phase.
pub const max_spread = max_phase / 2

// A least-squares line. Its slope is exactly `rise / run` femtoseconds a sample, and `start` is its
// height at sample 0, rounded down.
pub data Line { rise: i128, run: i128, start: Int } where run >= 1

// The slope in millionths of a nanosecond a second, with a half going to the even one. At a short
// interval that's too large for an Int.
pub fn Line.micro_ppb(self, sampling: Sampling) -> i128 {
  step = sampling.step()
  @rise.mul_div(i128(step.denominator) * 1_000_000_000, @run * step.numerator, :half_even)
    else panic("a slope is within 2,000 s a nanosecond")
}

// Returns the samples' line, and the packed form of what's left without it. Only the slope has to
// go, but taking `start` off every sample changes no spread, and keeps them near zero.
//
// It fails only if it's canceled.
pub fn remove(take any_trace: AnyTrace) -> (Line, List<u8>) {
  helpers.compute(() => match any_trace {
    :narrow(trace) => level(trace)
    :wide(trace) => level(trace)
  })
}

// The samples are taken in batches, so that there's never a second whole copy of them.
const batch_size = 4_096

fn level<T: Lane>(trace: Trace<T>) -> (Line, List<u8>) {
  (line, count) = (fit(trace), trace.heights.size)
  var packer = Packer(), packed = List<u8>()
  for first in 0..count by batch_size {
    batch = trace.phases(first, min(first + batch_size, count))
    packed.append(packer.add(line.taken_from(batch, first)))
  }

  packed.append(packer.finish())
  (line, packed)
}

fn fit<T: Lane>(trace: Trace<T>) -> Line {
  require trace.heights.size >= 2

  count = trace.heights.size
  var sum: i128 = 0, moment: i128 = 0
  for first in 0..count by batch_size {
    for at, phase in trace.phases(first, min(first + batch_size, count)) {
      sum += phase
      moment += i128(first + at) * phase
    }
  }

  n = i128(count)
  Line {
    rise: 12 * moment - 6 * (n - 1) * sum,
    run: n * (n * n - 1),
    start: Int(((4 * n - 2) * sum - 6 * moment).floor_div(n * (n + 1))),
  }
}

// What's left of a batch that begins at the span's sample `first`.
fn Line.taken_from(self, batch: [Phase], first: Size) -> List<Phase> {
  // A sample's number times `rise` may not fit in an i128.
  (whole, part) = (@rise.floor_div(@run), @rise.floor_mod(@run))
  List.filled_by(batch.size, at => {
    k = first + at
    Phase(batch[at] - @start - Int(whole * k + part * k / @run))
  })
}
