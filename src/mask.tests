import big { Nat }

fn mask_of(points: [(Seconds, Nanoseconds)]) -> Mask {
  Mask(points.map(((tau_s, limit_ns)) => Breakpoint { tau_s, limit_ns }))
}

expect mask_of([]) fails :empty
expect mask_of([(0, 40), (1, 40)]) fails :tau_not_positive
expect mask_of([(1, 40), (1, 50)]) fails :tau_not_increasing
expect mask_of([(1, 40), (3, 50), (2, 60)]) fails :tau_not_increasing
expect mask_of([(1, 0), (2, 50)]) fails :limit_not_positive
expect mask_of([(1, 40), (2, -1)]) fails :limit_not_positive

test "limits may stay level, rise or fall, and there's none outside the mask" {
  mask = mask_of([(0.1, 40), (1, 40), (100, 160), (400, 40)])
  expect mask.limit_at(0.099999999) is none
  expect mask.limit_at(0.1) == 40_000_000
  expect mask.limit_at(0.7) == 40_000_000
  expect mask.limit_at(10) == 80_000_000
  expect mask.limit_at(200) == 80_000_000
  expect mask.limit_at(400) == 40_000_000
  expect mask.limit_at(400.000000001) is none
}

test "breakpoints that a float can't tell apart still have a line between them" {
  mask = mask_of([(9_000_000_000, 1), (9_000_000_000.000000002, 100)])
  expect mask.limit_at(9_000_000_000.000000001) == 10_000_000
}

test "a mask that's proportional to time is exact all along" (seconds: u16) {
  mask = mask_of([(1, 7), (1_000_000, 7_000_000)])
  tau = Int(seconds) + 1
  expect mask.limit_at(Seconds(tau)) == 7_000_000 * tau
}

// On a line of slope p/q through (1 s, 40 ns), (limit / 40 ns)^q = tau^p. That needs no floats.
test "the limit is the nearest femtosecond to the power law" (p: u8, q: u8, seconds: u16) {
  (rise, run) = (Int(p) % 4, Int(q) % 4 + 3)
  mask = mask_of([(1, 40), (Seconds(45.pow(run)), Nanoseconds(40 * 45.pow(rise)))])
  tau = Int(seconds) + 1
  limit = mask.limit_at(Seconds(tau)) else panic("it's inside the mask")

  doubled = power(2 * 40_000_000, run).mul(power(tau, rise))
  expect power(2 * limit - 1, run).compare(doubled) <= 0
  expect power(2 * limit + 1, run).compare(doubled) >= 0
}

fn power(base: Int, exponent: Size) -> Nat { Nat.from_u64(u64(base)).pow(exponent) }
