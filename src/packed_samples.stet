// A capture's samples in a form that's small, and quick to read back.
//
// It's a mark, a run for each batch of samples, and a summary. A run counts each sample's distance
// from the capture's first, in the quantum that was known by then. It has a row for each 64 of
// them: the least count, a width in bytes, and how far each is above the least, lowest bytes first.
part proofs/packed_samples

import error
import ./trace { AnyTrace, Grid, Lane, Narrow, Scale, Trace, Wide, holds, counts_are_phases }
import ./units { Phase, Spread, max_phase }

// No capture's text begins with this, since it isn't UTF-8.
pub const mark: u8 = 0xff

// A run begins with its number of samples, the size of its rows and its quantum.
const header_bytes = 3 * 8
pub const summary_bytes = 5 * 8
const row_head_bytes = 8 + 1
const row_size = 64

// What's known of the samples so far. `quantum` is 0 until two of them differ.
data Summary {
  count: Size = 0,
  first: Phase = 0,
  lowest: Phase = 0,
  highest: Phase = 0,
  quantum: Spread = 0,
}

// `samples` is all that it's been given, and `bytes` is all that it has returned.
pub type Packer {
  summary: Summary = Summary {},
  pub readonly samples: ProofOnly<List<Phase>> = proof_only([]),
  pub readonly bytes: ProofOnly<List<u8>> = proof_only([]),
}
  claim @summary.count == @samples.size and @summary.is_even()
  claim if @samples.size == 0 { @bytes.size == 0 and @summary.quantum == 0 }
  claim if @samples.size >= 1 {
    @bytes.size >= 1
      and @bytes[0] == mark
      and are_runs(@bytes[1..], @samples, @summary.first, @summary.quantum)
  }

pub fn Packer.new() -> Packer {
  claim result.samples.is_empty() and result.bytes.is_empty()

  Packer {}
}

// Returns the next bytes of the packed form.
pub fn Packer.add(edit self, samples: [Phase]) -> List<u8> {
  claim @samples == old @samples + samples and @bytes == old @bytes + result

  if samples.is_empty() { return [] }
  var out = List<u8>()
  out.reserve(samples.size * 9 / 4 + 1_024)
  if @summary.count == 0 {
    out.push(mark)
    @summary = Summary { first: samples[0], lowest: samples[0], highest: samples[0] }
  }

  spec (start, quantum) = (out.size, @summary.quantum)
  spec runs = (@bytes + out)[1..]
  @summary.add_run(samples, edit out)
  proof one_more_run(
    runs,
    @samples,
    out[start..],
    samples,
    @summary.first,
    quantum,
    @summary.quantum,
  )
  @summary.count += samples.size
  (@samples, @bytes) = (proof_only(@samples + samples), proof_only(@bytes + out))
  out
}

pub fn Packer.count(self) -> Size { @summary.count }

// How far apart the highest and lowest samples are.
pub fn Packer.spread(self) -> Spread { @summary.highest - @summary.lowest }

// Returns the last bytes.
pub fn Packer.finish(self) -> List<u8> {
  require @summary.count >= 1
  claim is_packed(@bytes + result, @samples)

  Summary { count, first, lowest, highest, quantum } = @summary
  var out = List<u8>.filled(summary_bytes, 0)
  store_numbers(edit out, [count, first, lowest, highest, max(quantum, 1)])
  proof has_finer_quantum(@bytes[1..], @samples, first, quantum, max(quantum, 1))
  out
}

// Whether these bytes are the packed form of these samples.
pub spec fn is_packed(bytes: [u8], samples: [Phase]) -> Bool {
  if bytes.size < 1 + summary_bytes { return false }
  (runs, summary) = (bytes[1..bytes.size - summary_bytes], bytes[bytes.size - summary_bytes..])
  (first, lowest, quantum) = (number_in(summary, 1), number_in(summary, 2), number_in(summary, 4))
  bytes[0] == mark
    and number_in(summary, 0) == samples.size
    and is_multiple(first - lowest, quantum)
    and are_runs(runs, samples, first, quantum)
}

fn Summary.add_run(edit self, samples: [Phase], edit out: List<u8>) {
  proved require @is_even() and samples.size >= 1
  claim @is_even() and @count == old @count and @first == old @first
  claim is_multiple(old @quantum, @quantum) and (old out).is_prefix_of(out)
  claim is_run(out[old out.size..], samples, @first, @quantum)

  // Each new quantum is at most half of the last, so this is seldom repeated.
  header = out.size
  loop {
    invariant @is_even() and is_multiple(old @quantum, @quantum) and (old out).is_prefix_of(out)

    out.truncate(header)
    out.grow_by(header_bytes, 0)
    uneven = @add_rows(samples, edit out) else break
    finer = uneven.gcd(@quantum)
    proof multiples_chain(old @quantum, @quantum, finer)
    proof multiples_chain(@first - @lowest, @quantum, finer)
    @quantum = finer
  }

  spec rows = out[header + header_bytes..]
  size = out.size - header - header_bytes
  store_numbers(edit out[header..header + header_bytes], [samples.size, size, @quantum])
  prove out[header..][header_bytes..] == rows
  prove out[header..][..header_bytes] == out[header..header + header_bytes]
}

// Stops at a distance that isn't a whole number of quanta, and returns that.
simd fn Summary.add_rows(edit self, samples: [Phase], edit out: List<u8>) -> Int? {
  proved require @is_even()
  claim @is_even() and @count == old @count and @first == old @first and @quantum == old @quantum
  claim (old out).is_prefix_of(out)
  claim if result is none { are_rows_of(out[old out.size..], samples, @first, @quantum) }

  // An exact division by an odd number is a multiplication by its inverse, modulo 2^64. Multiplying
  // back shows whether it was exact, as long as the count is too small for that to wrap.
  (first, quantum) = (@first, @quantum)
  twos = if quantum == 0 { 0 } else { quantum.trailing_zeros() & 63 }
  (odd, most) = (quantum >> twos, 2 * max_phase / max(quantum, 1))
  var inverse = odd
  for _ in 0..5 { inverse = inverse *% (2 -% odd *% inverse) }

  var phases = [first; row_size], counts = [0; row_size], bytes = [u8(0); row_size]
  for at in 0..samples.size by row_size {
    invariant are_rows_of(out[old out.size..], samples[..min(at, samples.size)], first, quantum)

    row = samples[at..].first_items(row_size)
    if row.size < row_size { phases.fill(row[0]) }
    phases[..row.size].copy_from(row)
    var least = Int.max_value(), greatest = Int.min_value(), errors = 0
    for k in 0..row_size {
      invariant every done in 0..k { least <= counts[done] <= greatest }
      invariant errors != 0
        or every done in 0..k { counts[done] *% quantum == phases[done] - first }

      counts[k] = ((phases[k] - first) >> twos) *% inverse
      errors |= (counts[k] *% quantum) ^ (phases[k] - first)
      (least, greatest) = (min(least, counts[k]), max(greatest, counts[k]))
    }

    if errors != 0 or least < -most or greatest > most {
      return row.map(phase => phase - first).first_where(it => it.gcd(quantum) != quantum)
        else panic("an exact division passes")
    }

    proof product_is_multiple(-least, quantum)
    (@lowest, @highest) =
      (min(@lowest, first + least * quantum), max(@highest, first + greatest * quantum))
    spec (rows, start, exact) = (out[old out.size..], out.size, counts)
    put_row(edit out, edit counts, least, greatest, edit bytes)
    proof one_more_row(rows, samples[..at], out[start..], row, exact, first, quantum)
  }

  none
}

// This uses up the counts, and `bytes` is only scratch space.
inline fn put_row(
  edit out: List<u8>,
  edit counts: [Int; row_size],
  least: Int,
  greatest: Int,
  edit bytes: [u8; row_size],
) {
  proved require every k in 0..row_size { least <= counts[k] <= greatest }
  claim (old out).is_prefix_of(out) and is_row(out[old out.size..], old counts)

  width = (greatest - least).bit_width().ceil_div(8)
  spec start = out.size
  out.put_le64(u64.wrap(least))
  out.push(u8(width))
  spec head = out
  for k in 0..row_size { counts[k] -= least }
  for place in 0..width {
    invariant head.is_prefix_of(out) and out.size == head.size + place * row_size
    invariant every k in 0..row_size { counts[k] == shifted((old counts)[k] - least, place) }
    invariant has_places(out[head.size..], old counts, least)

    for k in 0..row_size { bytes[k] = u8.wrap(counts[k]) }
    for k in 0..row_size { counts[k] >>= 8 }
    proof one_more_place(out[head.size..], bytes, old counts, least, place)
    prove (out + bytes)[head.size..] == out[head.size..] + bytes
    out.extend(bytes)
  }

  prove out[start..][row_head_bytes..] == out[head.size..]
  prove out[start..].load_le64(0) == u64.wrap(least)
  proof row_reads_back(out[start..], old counts, least, greatest)
}

fn store_numbers<n>(edit bytes: [u8], numbers: [Int; n]) {
  claim every k in 0..n { number_in(bytes, k) == numbers[k] }

  for k in 0..n {
    invariant every done in 0..k { number_in(bytes, done) == numbers[done] }

    bytes.store_le64(8 * k, u64.wrap(numbers[k]))
  }
}

fn numbers_in<n>(bytes: [u8]) -> [Int; n] {
  claim every k in 0..n { result[k] == number_in(bytes, k) }

  var numbers = [0; n]
  for k in 0..n { numbers[k] = Int.wrap(bytes.load_le64(8 * k)) }
  numbers
}

// A capture's samples, and some bytes that may be their packed form.
pub spec data Packing { bytes: List<u8>, samples: List<Phase> }

// Whether they are, and each read so far has agreed with those bytes.
pub spec fn is_being_read(packing: Packing) -> Bool {
  is_packed(packing.bytes, packing.samples) and reads_agree_with(packing.bytes)
}

spec fn reads_agree_with(bytes: [u8]) -> Bool {
  every fill(_, at, into) returned _ {
    at + into.size <= bytes.size and into == bytes[at..at + into.size]
  }
}

// Every read goes through here, so that claims can ask about them.
fn fill(read: fn(Size, edit [u8]) fails error.Error, at: Size, edit into: [u8]) {
  read(at, edit into)
}

// `read(at, edit into)` fills a buffer from the packed form, which has `size` bytes in all.
pub fn unpack(
  size: Size,
  read: fn(Size, edit [u8]) fails error.Error,
  grid: Grid = Grid {},
) -> AnyTrace {
  // Each sample comes back as it was packed.
  claim every packing: Packing {
    if succeeds and size == packing.bytes.size and is_being_read(packing) {
      result.samples() == packing.samples
    }
  }

  var summary = [u8(0); summary_bytes]
  fill(read, size - summary_bytes, edit summary)
  [count, first, lowest, highest, quantum] = numbers_in<5>(summary)
  scale = Scale { lowest, highest, quantum }
  if scale.is_narrow() {
    :narrow(trace_of<Narrow>(count, first, scale, grid, read))
  } else {
    :wide(trace_of<Wide>(count, first, scale, grid, read))
  }
}

// The same, for a packed form that's in memory.
pub fn unpack_bytes(packed: [u8], grid: Grid = Grid {}) -> AnyTrace {
  // Real reads meet the condition of the claim on `unpack`.
  tested claim reads_agree_with(packed)

  unpack(packed.size, (at, edit into) => into.copy_from(packed[at..at + into.size]), grid)
}

fn trace_of<T: Lane>(
  count: Size,
  first: Phase,
  scale: Scale,
  grid: Grid,
  read: fn(Size, edit [u8]) fails error.Error,
) -> Trace<T> {
  claim every packing: Packing {
    if succeeds and is_being_read(packing) and has_summary(packing, count, first, scale) {
      result.samples() == packing.samples
    }
  }

  var found = List<T>(), buffer = List<u8>.filled(header_bytes, 0), at: Size = 1
  found.reserve(count + row_size)
  while found.size < count {
    invariant every packing: Packing {
      if is_being_read(packing) and has_summary(packing, count, first, scale) {
        is_read_to(packing, at, found, first, scale)
      }
    }

    fill(read, at, edit buffer[..header_bytes])
    spec (header, before) = (buffer[..header_bytes], found)
    [run_count, size, quantum] = numbers_in<3>(buffer[..header_bytes])
    buffer.grow_to(size, 0)
    fill(read, at + header_bytes, edit buffer[..size])
    add_run_heights(edit found, buffer[..size], run_count, quantum, first, scale)
    proof run_is_read(at, header, buffer[..size], before, found, first, scale)
    at += header_bytes + size
  }

  trace = Trace(found, scale, grid)
  proof all_are_read(trace, at, first)
  trace
}

// Adds the heights of a run's `count` samples.
fn add_run_heights<T: Lane>(
  edit found: List<T>,
  rows: [u8],
  count: Size,
  quantum: Spread,
  first: Phase,
  scale: Scale,
) {
  claim adds_run(old found, found, rows, count, quantum, first, scale)

  origin = (first - scale.lowest) / scale.quantum * scale.count_per_quantum()
  end = found.size + count
  add_heights(edit found, rows, origin, quantum / scale.quantum * scale.count_per_quantum())
  found.truncate(end)
}

// A count of 0 has the height `origin`, and each one more adds `gain`.
simd fn add_heights<T: Lane>(edit found: List<T>, rows: [u8], origin: Int, gain: Spread) {
  spec counts = counts_in(rows)
  claim (old found).is_prefix_of(found) and found.size == old found.size + counts.size
  claim every k in 0..counts.size { holds(found[old found.size + k], origin + counts[k] * gain) }

  var at: Size = 0, row = [T.of_count(0); row_size]
  while at < rows.size {
    spec done = found.size - old found.size

    invariant counts[done..] == counts_in(rows[at..])
    invariant every k in 0..done { holds(found[old found.size + k], origin + counts[k] * gain) }

    bytes = rows[at..][..row_head_bytes + Int(rows[at + 8]) * row_size]
    read_row(edit row, bytes, origin, gain)
    found.extend(row)
    at += bytes.size
  }
}

inline fn read_row<T: Lane>(edit row: [T; row_size], bytes: [u8], origin: Int, gain: Spread) {
  proved require bytes.size >= row_head_bytes and bytes.size == row_bytes(bytes)
  claim every k in 0..row_size { holds(row[k], origin + row_counts(bytes)[k] * gain) }

  (least, width) = (Int.wrap(bytes.load_le64(0)), Int(bytes[8]))
  var above = [0; row_size]
  for place in reverse 0..width {
    invariant every k in 0..row_size { above[k] == above_least(bytes, k, place) }

    digits = bytes[row_head_bytes + place * row_size..][..row_size]
    for k in 0..row_size { above[k] = (above[k] <<% 8) | digits[k] }
  }

  if gain != 1 {
    for k in 0..row_size { above[k] *= gain }
  }

  lowest = origin + least * gain
  for k in 0..row_size { row[k] = T.of_count(lowest + above[k]) }
}
