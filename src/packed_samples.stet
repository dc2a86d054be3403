// A capture's samples in a form that's small, and quick to read back.
//
// It's a mark, a run for each batch of samples, and a summary. A run has each sample's step from
// the one before, in the quantum that was known by then, less the least of those steps, and in as
// few bytes as they all fit in.
import error
import ./trace { AnyTrace, Grid, Lane, Narrow, Scale, Trace, Wide }
import ./units { Phase, Spread, max_phase }

// No capture's text begins with this, since it isn't UTF-8.
pub const mark: u8 = 0xff

// A run begins with its count, its width, its quantum and its least step.
const header_bytes = 4 * 8
const summary_bytes = 5 * 8

// What's been packed so far. `quantum` is 0 until two samples differ.
pub data Packer {
  count: Size = 0,
  first: Phase = 0,
  last: Phase = 0,
  lowest: Phase = max_phase,
  highest: Phase = -max_phase,
  quantum: Spread = 0,
}

// Returns the next bytes of the packed form.
pub fn Packer.add(edit self, samples: [Phase]) -> List<u8> {
  if samples.is_empty() { return [] }
  var out = List<u8>()
  if @count == 0 {
    out.push(mark)
    (@first, @last) = (samples[0], samples[0])
  }

  // Each new quantum is at most half of the last, so this is seldom repeated.
  var steps = List<Step>.filled(samples.size, 0)
  while divide_steps(samples, @last, @quantum, edit steps) is some(uneven) {
    @quantum = uneven.gcd(@quantum)
  }

  (least, most) = extremes(steps)
  width = width_of(most - least)
  put_numbers(edit out, [samples.size, width, @quantum, least])
  put_steps(edit out, steps, least, width)

  (lowest, highest) = extremes(samples)
  (@lowest, @highest) = (min(@lowest, lowest), max(@highest, highest))
  (@count, @last) = (@count + samples.size, samples[samples.size - 1])
  out
}

// Returns the last bytes.
pub fn Packer.finish(self) -> List<u8> {
  require @count >= 1

  var out = List<u8>()
  put_numbers(edit out, [@count, @first, @lowest, @highest, max(@quantum, 1)])
  out
}

table width_of(largest: Int) -> Int {
  0..=0xff        => 1
  0..=0xffff      => 2
  0..=0xffff_ffff => 4
  else            => 8
}

type Step = Int where -2 * max_phase <= it <= 2 * max_phase

// Sets each step in quanta, or returns the first that isn't a whole number of them.
fn divide_steps(samples: [Phase], before: Phase, quantum: Spread, edit steps: [Step]) -> Int? {
  require steps.size == samples.size

  // An exact division by an odd number is a multiplication by its inverse, modulo 2^64.
  twos = if quantum == 0 { 0 } else { quantum.trailing_zeros() }
  odd = quantum >> twos
  var inverse = odd, last = before
  for _ in 0..5 { inverse = inverse *% (2 -% odd *% inverse) }

  for at, phase in samples {
    step = phase - last
    quotient = (step >> twos) *% inverse
    if i128(quotient) * quantum != step { return step }
    (steps[at], last) = (quotient, phase)
  }

  none
}

simd fn extremes<N: Ordered + Plain>(numbers: [N]) -> (N, N) {
  var least = numbers[0], most = numbers[0]
  for number in numbers {
    least = if number < least { number } else { least }
    most = if number > most { number } else { most }
  }

  (least, most)
}

fn put_numbers(edit out: List<u8>, numbers: [Int]) {
  for number in numbers { out.put_le64(u64.wrap(number)) }
}

fn numbers_in<n>(bytes: [u8]) -> [Int; n] {
  var numbers = [0; n]
  for k in 0..n {
    numbers[k] = bytes.le_i64(8 * k) else panic("it was written whole")
  }

  numbers
}

fn put_steps(edit out: List<u8>, steps: [Step], least: Step, width: Size) {
  start = out.size
  out.grow_by(steps.size * width, 0)
  edit bytes = out[start..]
  match width {
    1 => for k, step in steps { bytes[k] = u8(step - least) }
    2 => for k, step in steps { bytes.store_le16(2 * k, u16(step - least)) }
    4 => for k, step in steps { bytes.store_le32(4 * k, u32(step - least)) }
    else => for k, step in steps { bytes.store_le64(8 * k, u64(step - least)) }
  }
}

// `read(at, count)` returns bytes of the packed form, which has `size` in all.
pub fn unpack(
  size: Size,
  read: fn(Size, Size) -> List<u8> fails error.Error,
  grid: Grid = Grid {},
) -> AnyTrace {
  [count, first, lowest, highest, quantum] =
    numbers_in<5>(read(size - summary_bytes, summary_bytes))
  scale = Scale { lowest, highest, quantum }
  if scale.is_narrow() {
    :narrow(Trace(heights<Narrow>(count, first, scale, read), scale, grid))
  } else {
    :wide(Trace(heights<Wide>(count, first, scale, read), scale, grid))
  }
}

fn heights<T: Lane>(
  count: Size,
  first: Phase,
  scale: Scale,
  read: fn(Size, Size) -> List<u8> fails error.Error,
) -> List<T> {
  var found = List.filled(count, T.of_count(0)), done: Size = 0, at: Size = 1
  var height = (first - scale.lowest) / scale.quantum * scale.count_per_quantum()
  while done < count {
    [run_count, width, quantum, least] = numbers_in<4>(read(at, header_bytes))
    bytes = read(at + header_bytes, run_count * width)
    gain = quantum / scale.quantum * scale.count_per_quantum()
    edit run = found[done..done + run_count]
    height = match width {
      1 => add_up(edit run, height, gain, k => least + bytes[k])
      2 => add_up(edit run, height, gain, k => least + bytes.load_le16(2 * k))
      4 => add_up(edit run, height, gain, k => least + bytes.load_le32(4 * k))
      else => add_up(edit run, height, gain, k => least + Int(bytes.load_le64(8 * k)))
    }

    (done, at) = (done + run_count, at + header_bytes + bytes.size)
  }

  found
}

// Returns the last height.
inline fn add_up<T: Lane>(edit run: [T], before: Int, gain: Int, step: fn(Size) -> Int) -> Int {
  var height = before
  for k in 0..run.size {
    height += step(k) * gain
    run[k] = T.of_count(height)
  }

  height
}
