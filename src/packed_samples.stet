// A capture's samples in a form that's small, and quick to read back.
//
// It's a mark, a run for each batch of samples, and a summary. A run counts each sample's distance
// from the capture's first, in the quantum that was known by then. It has a row for each 64 of
// them: the least count, a width in bytes, and how far each is above the least, lowest bytes first.
import error
import ./trace { AnyTrace, Grid, Lane, Narrow, Scale, Trace, Wide }
import ./units { Phase, Spread, max_phase }

// No capture's text begins with this, since it isn't UTF-8.
pub const mark: u8 = 0xff

// A run begins with its number of samples, the size of its rows and its quantum.
const header_bytes = 3 * 8
const summary_bytes = 5 * 8
const row_size = 64

// What's been packed so far. `quantum` is 0 until two samples differ.
pub data Packer {
  count: Size = 0,
  first: Phase = 0,
  lowest: Phase = max_phase,
  highest: Phase = -max_phase,
  quantum: Spread = 0,
}

// Returns the next bytes of the packed form.
pub fn Packer.add(edit self, samples: [Phase]) -> List<u8> {
  if samples.is_empty() { return [] }
  var out = List<u8>()
  out.reserve(samples.size * 9 / 4 + 1_024)
  if @count == 0 {
    out.push(mark)
    @first = samples[0]
  }

  // Each new quantum is at most half of the last, so this is seldom repeated.
  header = out.size
  loop {
    out.truncate(header)
    out.grow_by(header_bytes, 0)
    uneven = @add_rows(samples, edit out) else break
    @quantum = uneven.gcd(@quantum)
  }

  store_numbers(edit out[header..], [samples.size, out.size - header - header_bytes, @quantum])
  @count += samples.size
  out
}

// Returns the last bytes.
pub fn Packer.finish(self) -> List<u8> {
  require @count >= 1

  var out = List<u8>.filled(summary_bytes, 0)
  store_numbers(edit out, [@count, @first, @lowest, @highest, max(@quantum, 1)])
  out
}

// Stops at a distance that isn't a whole number of quanta, and returns that.
simd fn Packer.add_rows(edit self, samples: [Phase], edit out: List<u8>) -> Int? {
  // An exact division by an odd number is a multiplication by its inverse, modulo 2^64. Multiplying
  // back shows whether it was exact, as long as the count is too small for that to wrap.
  (first, quantum) = (@first, @quantum)
  twos = if quantum == 0 { 0 } else { quantum.trailing_zeros() & 63 }
  (odd, most) = (quantum >> twos, 2 * max_phase / max(quantum, 1))
  var inverse = odd
  for _ in 0..5 { inverse = inverse *% (2 -% odd *% inverse) }

  var phases = [first; row_size], counts = [0; row_size], bytes = [u8(0); row_size]
  for row in samples.chunks(row_size) {
    if row.size < row_size { phases.fill(row[0]) }
    phases[..row.size].copy_from(row)
    var least = Int.max_value(), greatest = Int.min_value(), errors = 0
    for k in 0..row_size {
      counts[k] = ((phases[k] - first) >> twos) *% inverse
      errors |= (counts[k] *% quantum) ^ (phases[k] - first)
      (least, greatest) = (min(least, counts[k]), max(greatest, counts[k]))
    }

    if errors != 0 or least < -most or greatest > most {
      return row.map(phase => phase - first).first_where(it => it.gcd(quantum) != quantum)
        else panic("an exact division passes")
    }

    (@lowest, @highest) =
      (min(@lowest, first + least * quantum), max(@highest, first + greatest * quantum))
    width = (greatest - least).bit_width().ceil_div(8)
    out.put_le64(u64.wrap(least))
    out.push(u8(width))
    for k in 0..row_size { counts[k] -= least }
    for _ in 0..width {
      for k in 0..row_size { (bytes[k], counts[k]) = (u8.wrap(counts[k]), counts[k] >> 8) }
      out.extend(bytes)
    }
  }

  none
}

fn store_numbers(edit bytes: [u8], numbers: [Int]) {
  for k, number in numbers { bytes.store_le64(8 * k, u64.wrap(number)) }
}

fn numbers_in<n>(bytes: [u8]) -> [Int; n] {
  var numbers = [0; n]
  for k in 0..n { numbers[k] = Int.wrap(bytes.load_le64(8 * k)) }
  numbers
}

// `read(at, edit into)` fills a buffer from the packed form, which has `size` bytes in all.
pub fn unpack(
  size: Size,
  read: fn(Size, edit [u8]) fails error.Error,
  grid: Grid = Grid {},
) -> AnyTrace {
  var summary = [u8(0); summary_bytes]
  read(size - summary_bytes, edit summary)
  [count, first, lowest, highest, quantum] = numbers_in<5>(summary)
  scale = Scale { lowest, highest, quantum }
  if scale.is_narrow() {
    :narrow(Trace(heights<Narrow>(count, first, scale, read), scale, grid))
  } else {
    :wide(Trace(heights<Wide>(count, first, scale, read), scale, grid))
  }
}

fn heights<T: Lane>(
  count: Size,
  first: Phase,
  scale: Scale,
  read: fn(Size, edit [u8]) fails error.Error,
) -> List<T> {
  var found = List<T>(), buffer = List<u8>.filled(header_bytes, 0), at: Size = 1
  found.reserve(count + row_size)
  origin = (first - scale.lowest) / scale.quantum * scale.count_per_quantum()
  while found.size < count {
    read(at, edit buffer[..header_bytes])
    [run_count, size, quantum] = numbers_in<3>(buffer)
    buffer.grow_to(size, 0)
    read(at + header_bytes, edit buffer[..size])
    end = found.size + run_count
    add_heights(
      edit found,
      buffer[..size],
      origin,
      quantum / scale.quantum * scale.count_per_quantum(),
    )
    found.truncate(end)
    at += header_bytes + size
  }

  found
}

// A count of 0 has the height `origin`, and each one more adds `gain`.
simd fn add_heights<T: Lane>(edit found: List<T>, rows: [u8], origin: Int, gain: Spread) {
  var at: Size = 0, row = [T.of_count(0); row_size]
  while at < rows.size {
    (least, width) = (Int.wrap(rows.load_le64(at)), Int(rows[at + 8]))
    var above = [0; row_size]
    for place in reverse 0..width {
      bytes = rows[at + 9 + place * row_size..][..row_size]
      for k in 0..row_size { above[k] = (above[k] <<% 8) | bytes[k] }
    }

    if gain != 1 {
      for k in 0..row_size { above[k] *= gain }
    }

    lowest = origin + least * gain
    for k in 0..row_size { row[k] = T.of_count(lowest + above[k]) }
    found.extend(row)
    at += 9 + width * row_size
  }
}
