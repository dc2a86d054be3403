// A curve as it's stored and sent: CSV, with a row for each window length from 1 up.
import ./mask { Mask }
import ./piece { Piece }
import ./units { Interval, Nanoseconds, tau_of }

// The part of the file that has this piece's lengths.
pub fn rows(piece: Piece, interval: Interval, mask: Mask) -> List<u8> {
  var csv: Text = if piece.first == 0 { "window,tau_s,mtie_ns,limit_ns\n" } else { "" }
  errors = piece.errors()
  for length in max(piece.first, 1)..piece.end() {
    tau = tau_of(length, interval)
    csv.add("{length},{tau},{Nanoseconds.units(errors[length - piece.first])},")
    if mask.limit_at(tau) is some(limit) { csv.add("{Nanoseconds.units(limit)}") }
    csv.add("\n")
  }

  csv.into_bytes()
}
