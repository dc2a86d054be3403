// A curve as it's sent: CSV, with a row for each window length from 1 up.
import ./mask { Mask }
import ./piece { Piece }
import ./units { Sampling, Spread, tau_of }

const heading = "window,tau_s,mtie_ns,limit_ns\n"
const rows_per_chunk = 2_048

// Passes on the part of the file that has this piece's lengths, until `add` returns false.
pub fn write<E>(piece: Piece, sampling: Sampling, mask: Mask, add: fn([u8]) -> Bool fails E) -> Bool
    fails E {
  errors = piece.errors()
  var csv = List<u8>()
  if piece.first == 0 { csv.extend(heading) }
  for start in piece.first..piece.end() by rows_per_chunk {
    for window in max(start, 1)..min(start + rows_per_chunk, piece.end()) {
      tau = tau_of(window, sampling)
      csv.extend_number(window, 10)
      csv.push(',')
      add_decimal(edit csv, tau.rounded().units, 9)
      csv.push(',')
      add_decimal(edit csv, errors[window - piece.first], 6)
      csv.push(',')
      if mask.limit_at(tau) is some(limit) { add_decimal(edit csv, limit, 6) }
      csv.push('\n')
    }

    if not add(csv) { return false }
    csv.clear()
  }

  true
}

// That part of the file, whole.
pub fn rows(piece: Piece, sampling: Sampling, mask: Mask) -> List<u8> {
  var csv = List<u8>()
  _ = write(piece, sampling, mask, chunk => {
    csv.extend(chunk)
    true
  })

  csv
}

// How many bytes that part has. Every request for a curve needs this, so it looks at few rows.
pub fn size(piece: Piece, sampling: Sampling, mask: Mask) -> Size {
  errors = piece.errors()
  var size = if piece.first == 0 { heading.size } else { 0 }
  var from = max(piece.first, 1)
  while from < piece.end() {
    shape = Shape.of(from, errors[from - piece.first], sampling, mask)
    var count = piece.end() - from
    loop {
      last = from + count - 1
      if Shape.of(last, errors[last - piece.first], sampling, mask) == shape { break }
      count /= 2
    }

    size += count * (shape.widths.sum() + ",,,\n".size)
    from += count
  }

  size
}

// The bytes in each of a row's columns, and which part of the mask it's in. Along one part each
// column only rises or only falls, so the rows between two of the same shape have that shape too.
data Shape { widths: [Int; 4], mask_part: Size }

fn Shape.of(window: Size, error: Spread, sampling: Sampling, mask: Mask) -> Shape {
  tau = tau_of(window, sampling)
  limit_width = if mask.limit_at(tau) is some(limit) { decimal_size(limit, 6) } else { 0 }
  Shape {
    widths: [
      digits(window),
      decimal_size(tau.rounded().units, 9),
      decimal_size(error, 6),
      limit_width,
    ],
    mask_part: mask.breakpoints.partition_point(point => point.tau_s <= tau.floor()),
  }
}

inline fn add_decimal(edit csv: List<u8>, units: Int, places: Int) {
  one = if places == 9 { 1_000_000_000 } else { 1_000_000 }
  csv.extend_number(units / one, 10)

  // A leading 1 keeps the fraction's zeros, and then becomes the point.
  point = csv.size
  csv.extend_number(one + units % one, 10)
  csv[point] = '.'
}

inline fn decimal_size(units: Int, places: Int) -> Int { max(digits(units), places + 1) + 1 }
inline fn digits(number: Int) -> Int { max(number, 1).ilog10() + 1 }
