// Takes a frequency offset out of a span's samples.
part proofs/offset

import ./helpers
import ./packed_samples { Packer, is_packed }
import ./trace { AnyTrace, Lane, Trace }
import ./units { Phase, Sampling, max_phase }

// 500 s. No sample is further from the line than 1.75 times the distance from the lowest sample to
// the highest, so with this much between them, what's left is still a Phase.
pub const max_spread = max_phase / 2

// A least-squares line. Its slope is exactly `rise / run` femtoseconds a sample, and `start` is its
// height at sample 0, rounded down.
pub data Line { rise: i128, run: i128, start: Int } where run >= 1

// The slope in millionths of a nanosecond a second, with a half going to the even one. At a short
// interval that's too large for an Int.
pub fn Line.micro_ppb(self, sampling: Sampling) -> i128 {
  claim match sampling {
    :interval(interval) => is_nearest(result, @rise * 1_000_000_000, @run * interval.units)
    :rate(rate) => is_nearest(result, @rise * rate, @run)
  }

  step = sampling.step()
  @rise.mul_div(i128(step.denominator) * 1_000_000_000, @run * step.numerator, :half_even)
    else panic("a slope is within 2,000 s a nanosecond")
}

spec fn is_nearest(rounded: Int, numerator: Int, denominator: Int) -> Bool {
  twice_the_gap = 2 * (rounded * denominator - numerator).abs()
  twice_the_gap < denominator or (twice_the_gap == denominator and rounded % 2 == 0)
}

// Some samples' line, and what's left of them without it. Only the slope has to go, but taking
// `start` off every sample changes no spread, and keeps them near zero.
pub data Leveled { line: Line, packed: List<u8>, left: ProofOnly<List<Phase>> }

spec fn Leveled.is_of(self, samples: [Phase]) -> Bool {
  @line.is_fit_of(samples)
    and is_packed(@packed, @left)
    and @left.size == samples.size
    and every k in 0..samples.size { @left[k] == @line.left_of(samples[k], k) }
}

// It fails only if it's canceled.
pub fn remove(take any_trace: AnyTrace) -> Leveled {
  claim if succeeds { result.is_of((old any_trace).samples()) }

  helpers.compute(() => match any_trace {
    :narrow(trace) => level(trace)
    :wide(trace) => level(trace)
  })
}

// The samples are taken in batches, so that there's never a second whole copy of them.
const batch_size = 4_096

fn level<T: Lane>(trace: Trace<T>) -> Leveled {
  spec samples = trace.samples()
  claim result.is_of(samples)

  (line, count) = (fit(trace), trace.heights.size)
  var packer = Packer(), packed = List<u8>()
  for first in 0..count by batch_size {
    invariant packer.bytes == packed and packer.samples.size == min(first, count)
    invariant every k in 0..min(first, count) { packer.samples[k] == line.left_of(samples[k], k) }

    batch = trace.phases(first, min(first + batch_size, count))
    packed.append(packer.add(line.taken_from(batch, first)))
  }

  packed.append(packer.finish())
  Leveled { line, packed, left: packer.samples }
}

fn fit<T: Lane>(trace: Trace<T>) -> Line {
  spec samples = trace.samples()
  require trace.heights.size >= 2
  claim result.is_fit_of(samples)

  count = trace.heights.size
  var sum: i128 = 0, moment: i128 = 0
  for first in 0..count by batch_size {
    invariant sum == samples[..min(first, count)].sum()
    invariant moment == moment_of(samples[..min(first, count)])

    for at, phase in trace.phases(first, min(first + batch_size, count)) {
      invariant sum == samples[..first + at].sum() and moment == moment_of(samples[..first + at])

      sum += phase
      moment += i128(first + at) * phase
    }
  }

  n = i128(count)
  Line {
    rise: 12 * moment - 6 * (n - 1) * sum,
    run: n * (n * n - 1),
    start: Int(((4 * n - 2) * sum - 6 * moment).floor_div(n * (n + 1))),
  }
}

// What's left of a batch that begins at the span's sample `first`.
fn Line.taken_from(self, batch: [Phase], first: Size) -> List<Phase> {
  claim result.size == batch.size
  claim every at in 0..batch.size { result[at] == @left_of(batch[at], first + at) }

  // A sample's number times `rise` may not fit in an i128.
  (whole, part) = (@rise.floor_div(@run), @rise.floor_mod(@run))
  List.filled_by(batch.size, at => {
    k = first + at
    proof floor_moves(part * k, whole * k, @run)
    prove k * @rise == part * k + whole * k * @run
    Phase(batch[at] - @start - Int(whole * k + part * k / @run))
  })
}
