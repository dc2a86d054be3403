// A curve's errors for a stretch of window lengths, packed into about a byte a length or less.
import leb128
import masks
import ./trace { Lane, Quantum, Scale, each_bit }
import ./units { Spread }

// It has the `count` lengths from `first`. `rises` has a record for each group of up to 64 lengths
// in which the error rises: how far the group starts after the last one, a mask of the lengths
// where it rises, and each of those rises in quanta. They add up from 0, and no error is below
// `floor`.
pub data Piece {
  first: Size,
  count: Size = 0,
  floor: Spread = 0,
  quantum: Quantum,
  rises: List<u8> = [],
}

pub fn Piece.end(self) -> Int { @first + @count }

// The error at each of its lengths.
pub fn Piece.errors(self) -> List<Spread> {
  var errors = List<Spread>(), at = 0, group = 0, error = 0
  errors.reserve(@count)
  while at < @rises.size {
    group += read_number(@rises, edit at)
    mask = @rises.load_le64(at)
    at += 8
    each_bit(mask, k => {
      errors.grow_to(group + k, max(error, @floor))
      error += read_number(@rises, edit at) * @quantum
    })
  }

  errors.grow_to(@count, max(error, @floor))
  errors
}

inline fn read_number(bytes: [u8], edit at: Int) -> Int {
  Int(leb128.read(bytes, edit at) else panic("a piece has whole numbers"))
}

// `last` is the latest error, and `group` is where the latest record starts.
pub type Writer<T: Lane> { piece: Piece, scale: Scale, last: T, group: Size = 0 }

pub fn Writer.new<T: Lane>(first: Size, scale: Scale) -> Writer<T> {
  Writer { piece: Piece { first, quantum: scale.quantum }, scale, last: T.of_count(0) }
}

// Takes the next errors, which mustn't decrease.
pub simd fn Writer.add<T: Lane>(edit self, errors: [T]) {
  bits = @scale.fraction_bits()
  var record = [u8(0); 64 * leb128.max_size], row = [@last; 65]
  for group in errors.chunks(64) {
    start = @piece.count
    @piece.count += group.size
    (before, latest) = (@last, group[group.size - 1])
    if latest == before { continue }

    if group.size < 64 { row.fill(latest) }
    row[0] = before
    row[1..group.size + 1].copy_from(group)
    mask = masks.bitmask_x64(k => row[k + 1] > row[k])
    leb128.put(edit @piece.rises, u64(start - @group))
    @piece.rises.put_le64(mask)
    var size: Size = 0
    each_bit(mask, k => {
      var rise = (row[k + 1].fine() - row[k].fine()) >> bits
      while rise >= 128 {
        record[size] = u8(rise % 128 + 128)
        (rise, size) = (rise / 128, size + 1)
      }

      record[size] = u8(rise)
      size += 1
    })

    @piece.rises.extend(record[..size])
    (@last, @group) = (latest, start)
  }
}

// Returns the piece, and its last error.
pub fn Writer.finish<T: Lane>(take self) -> (Piece, Spread) {
  last = @scale.spread(@last.fine())
  (take @piece, last)
}
