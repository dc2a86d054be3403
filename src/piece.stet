// A curve's errors for a stretch of window lengths, packed into about a byte a length or less.
part proofs/piece

import leb128
import masks
import ./bits { set_bits }
import ./trace { Lane, Quantum, Scale, wholes_subtract }
import ./units { Spread }

// It has the `count` lengths from `first`. `rises` has a record for each group of up to 64 lengths
// in which the error rises: how far the group starts after the last one, a mask of the lengths
// where it rises, and each of those rises in quanta. They add up from 0, and no error is below
// `floor`.
pub data Piece {
  first: Size,
  count: Size = 0,
  floor: Spread = 0,
  quantum: Quantum,
  rises: List<u8> = [],
}

pub fn Piece.end(self) -> Int { @first + @count }

// The error at the length `first + k`.
pub spec fn Piece.error(self, k: Int) -> Int { max(unpacked(@rises, @quantum, k), @floor) }

// The error at each of its lengths.
pub fn Piece.errors(self) -> List<Spread> {
  claim result.size == @count and every k in 0..@count { result[k] == @error(k) }

  var errors = List<Spread>(), at = 0, group = 0, error = 0
  errors.reserve(@count)
  while at < @rises.size {
    invariant @has_read(errors, at, group, 0, error)

    group += read_number(@rises, edit at)
    mask = @rises.load_le64(at)
    at += 8
    for k in set_bits(mask) {
      invariant @has_read(errors, at, group, _rest.left, error)

      errors.grow_to(group + k, max(error, @floor))
      error += read_number(@rises, edit at) * @quantum
    }
  }

  if errors.size > @count { panic("a piece rises only at its own lengths") }
  errors.grow_to(@count, max(error, @floor))
  errors
}

inline fn read_number(bytes: [u8], edit at: Int) -> Int {
  Int(leb128.read(bytes, edit at) else panic("a piece has whole numbers"))
}

// `last` is the latest error, and `group` is where the latest record starts.
pub type Writer<T: Lane> {
  pub readonly piece: Piece,
  pub readonly scale: Scale,
  last: T,
  group: Size = 0,
  pub readonly written: ProofOnly<List<T>> = proof_only([]),
}
  claim @piece.quantum == @scale.quantum and @piece.floor == 0 and @piece.count == @written.size
  claim @group <= @piece.count
  claim can_be_written(@written, @scale) and @last.fine() == fine_before(@written, @written.size)
  claim leads_up_to(@piece.rises, @group, 0, @last.fine(), @written, @scale)

// Whether these errors are whole numbers of quanta, and don't decrease.
pub spec fn can_be_written<T: Lane>(errors: [T], scale: Scale) -> Bool {
  every j in 0..errors.size {
    scale.is_whole(errors[j].fine()) and every i in 0..j { errors[i].fine() <= errors[j].fine() }
  }
}

pub fn Writer.new<T: Lane>(first: Size, scale: Scale) -> Writer<T> {
  claim result.piece.first == first and result.scale == scale and result.written.is_empty()

  Writer { piece: Piece { first, quantum: scale.quantum }, scale, last: T.of_count(0) }
}

const group_size = 64

// Takes the next errors.
pub simd fn Writer.add<T: Lane>(edit self, errors: [T]) {
  proved require can_be_written(@written + errors, @scale)
  claim @written == old @written + errors
  claim @piece.first == old @piece.first and @scale == old @scale

  var record = [u8(0); group_size * leb128.max_size], row = [@last; group_size + 1]
  for at in 0..errors.size by group_size {
    @add_group(errors[at..].first_items(group_size), edit record, edit row)
  }
}

// `record` and `row` are only scratch space.
inline fn Writer.add_group<T: Lane>(
  edit self,
  group: [T],
  edit record: [u8; group_size * leb128.max_size],
  edit row: [T; group_size + 1],
) {
  require 1 <= group.size <= group_size
  proved require can_be_written(@written + group, @scale)
  claim @written == old @written + group
  claim @piece.first == old @piece.first and @scale == old @scale

  (start, before, latest) = (@piece.count, @last, group[group.size - 1])
  @piece.count += group.size
  @written = proof_only(@written + group)
  if latest == before { return }

  if group.size < group_size { row.fill(latest) }
  row[0] = before
  row[1..group.size + 1].copy_from(group)
  prove every k in 0..group_size + 1 { row[k].fine() == fine_before(@written, start + k) }
  prove every k in 0..group_size { row[k] <= row[k + 1] }
  mask = masks.bitmask_x64(k => row[k + 1] > row[k])
  spec earlier = @piece.rises
  leb128.put(edit @piece.rises, u64(start - @group))
  @piece.rises.put_le64(mask)
  proof wrote_header(earlier, @piece.rises, @group, start, mask, before.fine(), @written, @scale)

  bits = @scale.fraction_bits()
  var size: Size = 0
  spec var left = mask
  spec var next = 0
  for k in set_bits(mask) {
    invariant _rest.left == left and 0 <= next <= group_size and size <= record.size
    invariant every j in 0..group_size { has_bit(left, j) == (j >= next and row[j + 1] > row[j]) }
    invariant leads_up_to(
      @piece.rises + record[..size],
      start,
      left,
      row[next].fine(),
      @written,
      @scale,
    )

    prove every j in next..k + 1 { row[j] == row[next] }
    rise = (row[k + 1].fine() - row[k].fine()) >> bits
    proof wrote_rise(@piece.rises + record[..size], start, left, rise, @written, @scale)
    put_number(edit record, edit size, rise)
    spec left = masks.clear_first_set_bit(left)
    spec next = k + 1
  }

  prove every j in next..group_size + 1 { row[j] == row[next] }
  @piece.rises.extend(record[..size])
  (@last, @group) = (latest, start)
}

// Writes what `leb128.put` would, in an array.
inline fn put_number<n>(edit bytes: [u8; n], edit size: Size, number: Int) {
  proved require number >= 0 and size <= n
  claim size <= n and bytes[..size] == (old bytes)[..old size] + leb128.encoding(number)

  var left = number
  while left >= 128 {
    invariant bytes[..size] + leb128.encoding(left)
      == (old bytes)[..old size] + leb128.encoding(number)

    bytes[size] = u8(left % 128 + 128)
    (left, size) = (left / 128, size + 1)
  }

  bytes[size] = u8(left)
  size += 1
}

// Returns the piece, and its last error.
pub fn Writer.finish<T: Lane>(take self) -> (Piece, Spread) {
  claim result.0.first == @piece.first and result.0.count == @written.size and result.0.floor == 0

  // Every error reads back as it was written.
  claim every k in 0..@written.size { result.0.error(k) == @scale.exact(@written[k].fine()) }
  claim if @written.size >= 1 { result.1 == result.0.error(@written.size - 1) }

  proof reads_back(@piece.rises, @group, @written, @scale)
  last = @scale.spread(@last.fine())
  (take @piece, last)
}
