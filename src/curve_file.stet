// A curve as it's stored and sent: CSV, with a row for each window length from 1 up.
import ./mask { Mask }
import ./units { Interval, Nanoseconds, Spread, tau_of }

const rows_per_chunk = 2_048

// Returns the file's next chunk, or none at its end. `window` keeps the place, and starts at 0.
pub fn next_chunk(
  errors: [Spread],
  interval: Interval,
  mask: Mask,
  edit window: Size,
) -> List<u8>? {
  if window >= errors.size { return none }

  var csv: Text = if window == 0 { "window,tau_s,mtie_ns,limit_ns\n" } else { "" }
  end = min(window + rows_per_chunk, errors.size)
  for length in max(window, 1)..end {
    tau = tau_of(length, interval)
    csv.add("{length},{tau},{Nanoseconds.units(errors[length])},")
    if mask.limit_at(tau) is some(limit) { csv.add("{Nanoseconds.units(limit)}") }
    csv.add("\n")
  }

  window = end
  csv.into_bytes()
}
