// Logarithms to about 30 digits, for when a float's 16 can't settle a limit's last femtosecond.

// The sum of two floats. `low` is what's too small for `high` to hold.
pub data Precise { high: F64, low: F64 = 0.0 }

inline fn Precise.of(number: Int) -> Precise {
  exact_sum(F64(number >> 32) * 4_294_967_296.0, F64(number & 0xffff_ffff))
}

inline fn exact_sum(a: F64, b: F64) -> Precise {
  high = a + b
  from_b = high - a
  Precise { high, low: (a - (high - from_b)) + (b - from_b) }
}

inline fn Precise.plus(self, other: Precise) -> Precise {
  sum = exact_sum(@high, other.high)
  Precise { high: sum.high, low: sum.low + (@low + other.low) }
}

// The highs may cancel, so this moves what it can of the lows into the result's.
pub inline fn Precise.minus(self, other: Precise) -> Precise {
  difference = @plus(Precise { high: -other.high, low: -other.low })
  exact_sum(difference.high, difference.low)
}

pub inline fn Precise.times(self, other: Precise) -> Precise {
  high = @high * other.high
  low = @low.mul_add(other.high, @high.mul_add(other.low, @high.mul_add(other.high, -high)))
  Precise { high, low }
}

inline fn Precise.over(self, divisor: Precise) -> Precise {
  first = @high / divisor.high
  exact_sum(first, @minus(divisor.times(Precise { high: first })).high / divisor.high)
}

const zero = Precise { high: 0.0 }
const ln_2 = Precise { high: 0.6931471805599453, low: 2.3190468138462996e-17 }

// ln((1 + z) / (1 - z)) is 2z + 2z^3 / 3 + 2z^5 / 5 and so on. This many terms are enough for a
// ratio from 0.7 to 1.42.
const coefficients = List.filled_by(20, k => Precise.of(2).over(Precise.of(2 * k + 1)))

// ln(a / b) for each pair of positive numbers, which keeps its digits however close the two are.
// They're worked out side by side, in vectors.
pub simd fn log_ratios<n>(pairs: [(Int, Int); n]) -> [Precise; n] {
  claim never panics

  var twos = [0.0; n], zs = [zero; n], sums = [zero; n]
  for k, (a, b) in pairs {
    twos[k] = (F64(a) / F64(b)).log2().round()
    (top, bottom) = (Precise.of(a), Precise.of(b).times(Precise { high: twos[k].exp2() }))
    zs[k] = top.minus(bottom).over(top.plus(bottom))
  }

  for coefficient in reverse coefficients {
    for k in 0..n {
      sums[k] = sums[k].times(zs[k].times(zs[k])).plus(coefficient)
    }
  }

  for k in 0..n {
    sums[k] = sums[k].times(zs[k]).plus(ln_2.times(Precise { high: twos[k] }))
  }

  sums
}
