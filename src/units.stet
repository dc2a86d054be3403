// Phase is counted in whole femtoseconds, so that every spread and comparison is exact.

// 1,000 s, which leaves an Int room for the difference of two phases.
pub const max_phase = 1_000_000_000_000_000_000

// A sample of phase error.
pub type Phase = Int where -max_phase <= it <= max_phase

// The difference between a higher phase and a lower one.
pub type Spread = Int where 0 <= it <= 2 * max_phase

// How phases and times are written in the API. Their `units` are femtoseconds and nanoseconds.
pub type Nanoseconds = Decimal(6)
pub type Seconds = Decimal(9)

// What a capture's file is written in. A femtosecond is the last of `places` decimal places, and
// `most` is `max_phase` in that unit.
pub table Unit | places: Int | plural: Literal | most: Literal {
  s            | 15          | "seconds"       | "1000"
  ms           | 12          | "milliseconds"  | "1e6"
  us           | 9           | "microseconds"  | "1e9"
  ns           | 6           | "nanoseconds"   | "1e12"
  ps           | 3           | "picoseconds"   | "1e15"
}

// The time from one sample to the next.
pub type Interval = Seconds where it > 0

// Samples a second.
pub type Rate = Int where 1 <= it <= 1_000_000

// An exact observation time, of `numerator / denominator` nanoseconds. A mask is read at one of
// these and not at Seconds, so that no verdict depends on a time that's been rounded.
pub data Tau { numerator: Int, denominator: Rate = 1 }

pub fn Tau.is_before(self, time: Seconds) -> Bool { @numerator < i128(time.units) * @denominator }
pub fn Tau.is_after(self, time: Seconds) -> Bool { @numerator > i128(time.units) * @denominator }

// How it's shown: as the nearest nanosecond, or the even one of two.
pub fn Tau.rounded(self) -> Seconds {
  spec twice_the_gap = 2 * (result.units * @denominator - @numerator).abs()
  claim twice_the_gap < @denominator or (twice_the_gap == @denominator and result.units % 2 == 0)

  Seconds.units(@numerator).div(@denominator, :half_even)
}

// Whether a window of this length has an observation time that fits in Seconds, which is 292 years.
pub fn has_tau(window: Size, interval: Interval) -> Bool {
  window <= Int.max_value() / interval.units
}

// A window's observation time.
pub fn tau_of(window: Size, interval: Interval) -> Tau {
  require has_tau(window, interval)
  claim result.numerator == window * interval.units * result.denominator

  Tau { numerator: interval.units * window }
}
