// Phase is counted in whole femtoseconds, so that every spread and comparison is exact.

// 1,000 s, which leaves an Int room for the difference of two phases.
pub const max_phase = 1_000_000_000_000_000_000

// A sample of phase error.
pub type Phase = Int where -max_phase <= it <= max_phase

// The difference between a higher phase and a lower one.
pub type Spread = Int where 0 <= it <= 2 * max_phase

// How phases and times are written in the API. Their `units` are femtoseconds and nanoseconds.
pub type Nanoseconds = Decimal(6)
pub type Seconds = Decimal(9)

// The time from one sample to the next.
pub type Interval = Seconds where it > 0

// Whether a window of this length has an observation time that fits in Seconds, which is 292 years.
pub fn has_tau(window: Size, interval: Interval) -> Bool {
  window <= Int.max_value() / interval.units
}

// A window's observation time.
pub fn tau_of(window: Size, interval: Interval) -> Seconds {
  require has_tau(window, interval)
  claim result.units == window * interval.units

  interval * window
}
