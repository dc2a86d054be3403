import big { Nat }
import sim
import ./units { Rate }

fn mask_of(points: [(Seconds, Nanoseconds)]) -> Mask {
  Mask(points.map(((tau_s, limit_ns)) => Breakpoint { tau_s, limit_ns }))
}

fn at(time: Seconds) -> Tau { Tau { numerator: time.units } }

expect mask_of([]) fails :empty
expect mask_of([(0, 40), (1, 40)]) fails :tau_not_positive
expect mask_of([(1, 40), (1, 50)]) fails :tau_not_increasing
expect mask_of([(1, 40), (3, 50), (2, 60)]) fails :tau_not_increasing
expect mask_of([(1, 0), (2, 50)]) fails :limit_not_positive
expect mask_of([(1, 40), (2, -1)]) fails :limit_not_positive

test "limits may stay level, rise or fall, and there's none outside the mask" {
  mask = mask_of([(0.1, 40), (1, 40), (100, 160), (400, 40)])
  expect mask.limit_at(at(0.099999999)) is none
  expect mask.limit_at(at(0.1)) == 40_000_000
  expect mask.limit_at(at(0.7)) == 40_000_000
  expect mask.limit_at(at(10)) == 80_000_000
  expect mask.limit_at(at(200)) == 80_000_000
  expect mask.limit_at(at(400)) == 40_000_000
  expect mask.limit_at(at(400.000000001)) is none
}

test "breakpoints that a float can't tell apart still have a line between them" {
  mask = mask_of([(9_000_000_000, 1), (9_000_000_000.000000002, 100)])
  expect mask.limit_at(at(9_000_000_000.000000001)) == 10_000_000
}

test "a mask that's proportional to time is exact all along" (seconds: u16) {
  mask = mask_of([(1, 7), (1_000_000, 7_000_000)])
  tau = Int(seconds) + 1
  expect mask.limit_at(at(Seconds(tau))) == 7_000_000 * tau
}

fn power(base: Int, exponent: Size) -> Nat { Nat.from_u64(u64(base)).pow(exponent) }

// Whether `limit` is the most whole femtoseconds that aren't above the line, where
// `line^root = above / below`. That needs no floats. README.md allows one part in 10^25.
fn is_last_within(limit: Int, root: Size, above: Nat, below: Nat) -> Bool {
  parts = power(10, 25)
  most = above.mul(parts.add(Nat.from_u64(1)).pow(root))
  power(limit, root).mul(below).mul(parts.pow(root)).compare(most) <= 0
    and Nat.from_u64(u64(limit) + 1).pow(root).mul(below).compare(above) > 0
}

fn limit_on_line(start: (Int, Int), end: (Int, Int), tau: Tau) -> Int {
  points = [start, end].map(((nanos, limit)) => (Seconds.units(nanos), Nanoseconds.units(limit)))
  mask_of(points).limit_at(tau) else panic("it's inside the mask")
}

// A number from 1 to `most`. Each count of bits is as likely as another.
fn any_up_to(most: Int) -> Int { Sim.below(max(most >> Sim.below(most.bit_width()), 1)) + 1 }

// On a line of slope p/q through (1 s, 40 ns), (limit / 40 ns)^q = tau^p.
test "the limit is the power law, rounded down" (p: u8, q: u8, seconds: u16) {
  (rise, run) = (Int(p) % 4, Int(q) % 4 + 3)
  mask = mask_of([(1, 40), (Seconds(45.pow(run)), Nanoseconds(40 * 45.pow(rise)))])
  tau = Int(seconds) + 1
  limit = mask.limit_at(at(Seconds(tau))) else panic("it's inside the mask")
  expect is_last_within(limit, run, power(40_000_000, run).mul(power(tau, rise)), power(1, 1))
}

// The breakpoints' times are in the ratio (a/b)^run, and their limits in the ratio (a/b)^rise or
// its inverse. Small times often put a whole femtosecond exactly on the line.
test "the limit is the power law at any time, with limits of any size" (
  p: u8,
  q: u8,
  is_falling: Bool,
) {
  (rise, run) = (Int(p) % 3 + 1, Int(q) % 3 + 1)
  for _ in 0..40 {
    a = any_up_to(1_000_000)
    b = a + any_up_to(1_000_000)
    (time_unit, limit_unit) =
      (any_up_to(Int.max_value() / b.pow(run)), any_up_to(Int.max_value() / b.pow(rise)))
    (start, end) = (time_unit * a.pow(run), time_unit * b.pow(run))
    tau = start + any_up_to(end - start)
    (low, high) = (limit_unit * a.pow(rise), limit_unit * b.pow(rise))
    (from, to, above, below) = if is_falling {
      (high, low, start, tau)
    } else {
      (low, high, tau, start)
    }

    limit = limit_on_line((start, from), (end, to), Tau { numerator: tau })
    expect is_last_within(limit, run, power(from, run).mul(power(above, rise)), power(below, rise))
  }
}

// The same lines, at times that fall between two nanoseconds.
test "the limit is the power law at a fraction of a nanosecond" (p: u8, q: u8, is_falling: Bool) {
  (rise, run) = (Int(p) % 3 + 1, Int(q) % 3 + 1)
  for _ in 0..40 {
    denominator: Rate = any_up_to(1_000_000)
    a = any_up_to(10_000)
    b = a + any_up_to(10_000)
    time_unit = any_up_to(Int.max_value() / denominator / b.pow(run))
    limit_unit = any_up_to(Int.max_value() / b.pow(rise))
    (start, end) = (time_unit * a.pow(run), time_unit * b.pow(run))
    numerator = start * denominator + any_up_to((end - start) * denominator)
    (low, high) = (limit_unit * a.pow(rise), limit_unit * b.pow(rise))
    (from, to, above, below) = if is_falling {
      (high, low, start * denominator, numerator)
    } else {
      (low, high, numerator, start * denominator)
    }

    limit = limit_on_line((start, from), (end, to), Tau { numerator, denominator })
    expect is_last_within(limit, run, power(from, run).mul(power(above, rise)), power(below, rise))
  }
}

// At k/n of the way along on log axes, limit^n = from^(n - k) * to^k.
test "the limit is the power law between any two limits" (steps: u8, step: u8) {
  n = Int(steps) % 4 + 2
  k = Int(step) % (n - 1) + 1
  for _ in 0..40 {
    a = any_up_to(3_000)
    b = a + any_up_to(3_000)
    (from, to) = (any_up_to(Int.max_value()), any_up_to(Int.max_value()))
    limit =
      limit_on_line((a.pow(n), from), (b.pow(n), to), Tau { numerator: a.pow(n - k) * b.pow(k) })
    expect is_last_within(limit, n, power(from, n - k).mul(power(to, k)), power(1, 1))
  }
}
