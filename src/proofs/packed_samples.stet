// What the packed form's bytes stand for, and why a Packer's stand for the samples it was given.
part of packed_samples

// Only 0 is a multiple of 0.
spec fn is_multiple(n: Int, of: Int) -> Bool {
  opaque
  if of == 0 { n == 0 } else { of > 0 and n % of == 0 }
}

spec fn Summary.is_even(self) -> Bool { is_multiple(@first - @lowest, @quantum) }

spec fn number_in(bytes: [u8], k: Int) -> Int {
  if 0 <= k and 8 * k + 8 <= bytes.size { Int.wrap(bytes.load_le64(8 * k)) } else { 0 }
}

// The size of the row that these bytes begin with.
spec fn row_bytes(rows: [u8]) -> Int {
  row_head_bytes + if rows.size >= row_head_bytes { Int(rows[8]) * row_size } else { 0 }
}

// How far a row's count `k` is above its least, without the bytes below `place`.
spec fn above_least(row: [u8], k: Int, place: Int) -> Int {
  decreases row.size - place * row_size - k
  claim Int.min_value() <= result <= Int.max_value()

  at = row_head_bytes + place * row_size + k
  if 0 <= at < row.size { (above_least(row, k, place + 1) <<% 8) | row[at] } else { 0 }
}

spec fn row_counts(row: [u8]) -> [Int] {
  opaque

  claim result.size == row_size
  claim every k in 0..row_size { result[k] == number_in(row, 0) + above_least(row, k, 0) }

  range_list(0, row_size).map(k => number_in(row, 0) + above_least(row, k, 0))
}

spec fn counts_in(rows: [u8]) -> [Int] {
  decreases rows.size

  size = row_bytes(rows)
  if size > rows.size { [] } else { row_counts(rows[..size]) + counts_in(rows[size..]) }
}

spec fn are_whole_rows(rows: [u8]) -> Bool {
  decreases rows.size

  rows.size == 0 or (row_bytes(rows) <= rows.size and are_whole_rows(rows[row_bytes(rows)..]))
}

spec fn is_row(row: [u8], counts: [Int]) -> Bool {
  row.size == row_bytes(row) and row_counts(row) == counts
}

// The last row is filled up with counts that aren't used.
spec fn are_rows_of(rows: [u8], samples: [Phase], first: Int, quantum: Int) -> Bool {
  opaque
  counts = counts_in(rows)
  are_whole_rows(rows)
    and counts.size == samples.size.ceil_div(row_size) * row_size
    and every k in 0..samples.size { samples[k] == first + counts[k] * quantum }
}

// `quantum` is the latest one, which each run's is a multiple of.
spec fn is_run(run: [u8], samples: [Phase], first: Int, quantum: Int) -> Bool {
  if run.size < header_bytes { return false }
  (header, rows) = (run[..header_bytes], run[header_bytes..])
  number_in(header, 0) == samples.size
    and number_in(header, 1) == rows.size
    and is_multiple(number_in(header, 2), quantum)
    and are_rows_of(rows, samples, first, number_in(header, 2))
}

spec fn are_runs(runs: [u8], samples: [Phase], first: Int, quantum: Int) -> Bool {
  decreases runs.size

  if runs.size < header_bytes { return runs.size == 0 and samples.size == 0 }
  header = runs[..header_bytes]
  (count, size) = (number_in(header, 0), header_bytes + number_in(header, 1))
  0 <= count <= samples.size
    and header_bytes <= size <= runs.size
    and is_run(runs[..size], samples[..count], first, quantum)
    and are_runs(runs[size..], samples[count..], first, quantum)
}

// A number without its lowest few bytes.
spec fn shifted(n: Int, bytes: Int) -> Int {
  decreases bytes
  claim if n >= 0 { 0 <= result <= n }

  if bytes <= 0 { n } else { shifted(n, bytes - 1).floor_div(256) }
}

// Whether `digits` has the lowest byte of each count's distance above the least, then the next, and
// so on.
spec fn has_places(digits: [u8], counts: [Int], least: Int) -> Bool {
  counts.size == row_size and every at in 0..digits.size {
    digits[at] == shifted(counts[at % row_size] - least, at / row_size) % 256
  }
}

spec fn has_summary(packing: Packing, count: Int, first: Int, scale: Scale) -> Bool {
  end = packing.bytes.size - summary_bytes
  count == packing.samples.size
    and end >= 1
    and is_multiple(first - scale.lowest, scale.quantum)
    and are_runs(packing.bytes[1..end], packing.samples, first, scale.quantum)
}

spec fn stands_for<T: Lane>(height: T, phase: Int, scale: Scale) -> Bool {
  opaque
  quanta = (phase - scale.lowest) / scale.quantum
  phase == scale.lowest + quanta * scale.quantum
    and holds(height, quanta * scale.count_per_quantum())
}

// Whether `found` has the first few samples, and the runs from `at` have the others.
spec fn is_read_to<T: Lane>(
  packing: Packing,
  at: Int,
  found: [T],
  first: Int,
  scale: Scale,
) -> Bool {
  (end, samples) = (packing.bytes.size - summary_bytes, packing.samples)
  0 <= at <= end
    and found.size <= samples.size
    and (every k in 0..found.size { stands_for(found[k], samples[k], scale) })
    and are_runs(packing.bytes[at..end], samples[found.size..], first, scale.quantum)
}

spec fn adds_run<T: Lane>(
  before: [T],
  found: [T],
  rows: [u8],
  count: Int,
  quantum: Int,
  first: Int,
  scale: Scale,
) -> Bool {
  counts = counts_in(rows)
  origin = (first - scale.lowest) / scale.quantum * scale.count_per_quantum()
  gain = quantum / scale.quantum * scale.count_per_quantum()
  before.is_prefix_of(found)
    and found.size == before.size + min(count, counts.size)
    and every k in 0..found.size - before.size {
      holds(found[before.size + k], origin + counts[k] * gain)
    }
}

proof fn multiples_chain(a: Int, b: Int, c: Int) {
  require is_multiple(a, b) and is_multiple(b, c)
  claim is_multiple(a, c)
}

proof fn product_is_multiple(n: Int, of: Int) {
  require of >= 0
  claim is_multiple(n * of, of)
}

proof fn fits_its_width(n: Int, most: Int) {
  require 0 <= n <= most <= Int.max_value()
  claim shifted(n, most.bit_width().ceil_div(8)) == 0
}

proof fn one_more_place(digits: [u8], more: [u8], counts: [Int], least: Int, place: Int) {
  require has_places(digits, counts, least) and digits.size == place * row_size
  require more.size == row_size
  require every k in 0..row_size { more[k] == shifted(counts[k] - least, place) % 256 }
  claim has_places(digits + more, counts, least)
}

proof fn count_reads_back(row: [u8], counts: [Int], least: Int, k: Int, place: Int) {
  require row.size == row_bytes(row) and has_places(row[row_head_bytes..], counts, least)
  require 0 <= k < row_size and 0 <= place <= row[8]
  require 0 <= counts[k] - least <= Int.max_value() and shifted(counts[k] - least, row[8]) == 0
  decreases row[8] - place
  claim above_least(row, k, place) == shifted(counts[k] - least, place)

  if place < row[8] { count_reads_back(row, counts, least, k, place + 1) }
}

proof fn row_reads_back(row: [u8], counts: [Int], least: Int, greatest: Int) {
  require row.size == row_bytes(row) and has_places(row[row_head_bytes..], counts, least)
  require 0 <= greatest - least <= Int.max_value() and number_in(row, 0) == least
  require row[8] == (greatest - least).bit_width().ceil_div(8)
  require every k in 0..row_size { least <= counts[k] <= greatest }
  claim is_row(row, counts)

  prove every k in 0..row_size { row_counts(row)[k] == counts[k] } by {
    fits_its_width(counts[k] - least, greatest - least)
    count_reads_back(row, counts, least, k, 0)
  }
}

proof fn rows_join(rows: [u8], row: [u8]) {
  require are_whole_rows(rows) and row.size == row_bytes(row)
  decreases rows.size
  claim are_whole_rows(rows + row) and counts_in(rows + row) == counts_in(rows) + row_counts(row)

  if rows.size > 0 {
    size = row_bytes(rows)
    rows_join(rows[size..], row)
  }
}

proof fn one_more_row(
  rows: [u8],
  samples: [Phase],
  row: [u8],
  more: [Phase],
  counts: [Int],
  first: Int,
  quantum: Int,
) {
  require are_rows_of(rows, samples, first, quantum) and samples.size % row_size == 0
  require is_row(row, counts) and 1 <= more.size <= row_size
  require every k in 0..more.size { more[k] == first + counts[k] * quantum }
  claim are_rows_of(rows + row, samples + more, first, quantum)

  rows_join(rows, row)
}

proof fn has_finer_quantum(runs: [u8], samples: [Phase], first: Int, quantum: Int, finer: Int) {
  require are_runs(runs, samples, first, quantum) and is_multiple(quantum, finer)
  decreases runs.size
  claim are_runs(runs, samples, first, finer)

  if runs.size >= header_bytes {
    header = runs[..header_bytes]
    (count, size) = (number_in(header, 0), header_bytes + number_in(header, 1))
    has_finer_quantum(runs[size..], samples[count..], first, quantum, finer)
  }
}

proof fn runs_join(
  runs: [u8],
  samples: [Phase],
  run: [u8],
  more: [Phase],
  first: Int,
  quantum: Int,
) {
  require are_runs(runs, samples, first, quantum) and is_run(run, more, first, quantum)
  decreases runs.size
  claim are_runs(runs + run, samples + more, first, quantum)

  if runs.size >= header_bytes {
    header = runs[..header_bytes]
    (count, size) = (number_in(header, 0), header_bytes + number_in(header, 1))
    runs_join(runs[size..], samples[count..], run, more, first, quantum)
  }
}

proof fn one_more_run(
  runs: [u8],
  samples: [Phase],
  run: [u8],
  more: [Phase],
  first: Int,
  quantum: Int,
  finer: Int,
) {
  require are_runs(runs, samples, first, quantum) and is_multiple(quantum, finer)
  require is_run(run, more, first, finer)
  claim are_runs(runs + run, samples + more, first, finer)

  has_finer_quantum(runs, samples, first, quantum, finer)
  runs_join(runs, samples, run, more, first, finer)
}

proof fn height_stands_for<T: Lane>(height: T, count: Int, quantum: Int, first: Int, scale: Scale) {
  spec (base, step) = ((first - scale.lowest) / scale.quantum, quantum / scale.quantum)

  require is_multiple(first - scale.lowest, scale.quantum) and is_multiple(quantum, scale.quantum)
  require holds(
    height,
    base * scale.count_per_quantum() + count * (step * scale.count_per_quantum()),
  )

  claim stands_for(height, first + count * quantum, scale)

  prove first + count * quantum - scale.lowest == (base + count * step) * scale.quantum
}

proof fn run_is_read<T: Lane>(
  at: Size,
  header: [u8],
  rows: [u8],
  before: [T],
  found: [T],
  first: Int,
  scale: Scale,
) {
  spec (count, quantum) = (number_in(header, 0), number_in(header, 2))
  spec next = at + header_bytes + rows.size

  require rows.size == number_in(header, 1)
  require adds_run(before, found, rows, count, quantum, first, scale)

  claim every packing: Packing {
    if is_read_to(packing, at, before, first, scale)
        and is_multiple(first - scale.lowest, scale.quantum)
        and before.size < packing.samples.size
        and next <= packing.bytes.size
        and header == packing.bytes[at..at + header_bytes]
        and rows == packing.bytes[at + header_bytes..next] {
      is_read_to(packing, next, found, first, scale)
    }
  } by {
    (runs, left) =
      (packing.bytes[at..packing.bytes.size - summary_bytes], packing.samples[before.size..])
    prove runs[..header_bytes] == header
    unfold are_rows_of(rows, left[..count], first, quantum)
    prove every k in 0..count { stands_for(found[before.size + k], left[..count][k], scale) } by {
      height_stands_for(found[before.size + k], counts_in(rows)[k], quantum, first, scale)
    }
  }
}

proof fn all_are_read<T: Lane>(trace: Trace<T>, at: Int, first: Int) {
  claim every packing: Packing {
    if is_read_to(packing, at, trace.heights, first, trace.scale)
        and trace.heights.size >= packing.samples.size {
      trace.samples() == packing.samples
    }
  } by {
    prove every k in 0..trace.heights.size { trace.samples()[k] == packing.samples[k] } by {
      counts_are_phases(trace, k, (packing.samples[k] - trace.scale.lowest) / trace.scale.quantum)
    }
  }
}
