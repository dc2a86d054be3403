// Phase is counted in whole femtoseconds, so that every spread and comparison is exact.

// 1,000 s, which leaves an Int room for the difference of two phases.
pub const max_phase = 1_000_000_000_000_000_000

// A sample of phase error.
pub type Phase = Int where -max_phase <= it <= max_phase

// The difference between a higher phase and a lower one.
pub type Spread = Int where 0 <= it <= 2 * max_phase

// How phases and times are written in the API. Their `units` are femtoseconds and nanoseconds.
pub type Nanoseconds = Decimal(6)
pub type Seconds = Decimal(9)

// What a capture's file is written in. A femtosecond is the last of `places` decimal places, and
// `most` is `max_phase` in that unit.
pub table Unit | places: Int | plural: Literal | most: Literal {
  s            | 15          | "seconds"       | "1000"
  ms           | 12          | "milliseconds"  | "1e6"
  us           | 9           | "microseconds"  | "1e9"
  ns           | 6           | "nanoseconds"   | "1e12"
  ps           | 3           | "picoseconds"   | "1e15"
}

// The time from one sample to the next.
pub type Interval = Seconds where it > 0

// Samples a second.
pub type Rate = Int where 1 <= it <= 1_000_000

// How often samples were taken, as the upload gave it.
pub type Sampling = interval(Interval) | rate(Rate)

// An exact observation time, of `numerator / denominator` nanoseconds. A mask is read at one of
// these and not at Seconds, so that no verdict depends on a time that's been rounded.
pub data Tau { numerator: Int, denominator: Rate = 1 } where numerator >= 0

// The whole nanoseconds on either side. A time is before a breakpoint just when its floor is, and
// after it just when its ceiling is. An interval's times are whole, and are spared the division.
pub inline fn Tau.floor(self) -> Seconds {
  claim result.units * @denominator <= @numerator < (result.units + 1) * @denominator

  Seconds.units(if @denominator == 1 { @numerator } else { @numerator / @denominator })
}

pub inline fn Tau.ceiling(self) -> Seconds {
  claim (result.units - 1) * @denominator < @numerator <= result.units * @denominator

  floor = @floor().units
  Seconds.units(floor + Int(floor * @denominator < @numerator))
}

// How it's shown: as the nearest nanosecond, or the even one of two.
pub inline fn Tau.rounded(self) -> Seconds {
  spec twice_the_gap = 2 * (result.units * @denominator - @numerator).abs()
  claim twice_the_gap < @denominator or (twice_the_gap == @denominator and result.units % 2 == 0)

  // An odd floor tips a half upward. `div` would cost a division for each of a curve's rows.
  floor = @floor().units
  twice_the_rest = 2 * (@numerator - floor * @denominator)
  Seconds.units(floor + Int(twice_the_rest + (floor & 1) > @denominator))
}

const nanoseconds_per_second = 1_000_000_000

// The observation time of a window of length 1.
pub fn Sampling.step(self) -> Tau {
  claim result.numerator >= 1

  match self {
    :interval(interval) => Tau { numerator: interval.units }
    :rate(rate) => Tau { numerator: nanoseconds_per_second, denominator: rate }
  }
}

// Whether a window of this length has an observation time that fits in a Tau. At an interval that's
// 292 years, and at a rate it's 9 billion samples.
pub fn has_tau(window: Size, sampling: Sampling) -> Bool {
  window <= Int.max_value() / sampling.step().numerator
}

// A window's observation time.
pub fn tau_of(window: Size, sampling: Sampling) -> Tau {
  require has_tau(window, sampling)
  claim match sampling {
    :interval(interval) => result.numerator == window * interval.units * result.denominator
    :rate(rate) => result.numerator * rate == window * 1_000_000_000 * result.denominator
  }

  step = sampling.step()
  Tau { ..step, numerator: step.numerator * window }
}
