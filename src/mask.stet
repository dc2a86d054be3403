// A wander mask: the most error that's allowed at each observation time.
import json { Json }
import server/store
import ./precise
import ./units { Nanoseconds, Seconds, Tau }

pub data Breakpoint is Json { tau_s: Seconds, limit_ns: Nanoseconds }

// The most error that's allowed, in femtoseconds.
pub type Limit = Int where it >= 1

pub type Mask { pub readonly breakpoints: List<Breakpoint> }
  claim is_valid(@breakpoints)

pub Mask is store.Row

pub spec fn is_valid(points: [Breakpoint]) -> Bool {
  points.size >= 1
    and (every point in points { point.tau_s > 0 and point.limit_ns > 0 })
    and every i in 1..points.size { points[i - 1].tau_s < points[i].tau_s }
}

pub type Refusal = empty | tau_not_positive | tau_not_increasing | limit_not_positive

pub fn Mask.new(take points: List<Breakpoint>) -> Mask {
  claim succeeds == is_valid(old points)
  claim if succeeds { result.breakpoints == old points }

  if points.is_empty() { fail Refusal.empty }
  for i, point in points {
    if point.tau_s <= 0 { fail Refusal.tau_not_positive }
    if point.limit_ns <= 0 { fail Refusal.limit_not_positive }
    if i > 0 and point.tau_s <= points[i - 1].tau_s { fail Refusal.tau_not_increasing }
  }

  Mask { breakpoints: points }
}

pub fn Mask.first_tau(self) -> Seconds { @breakpoints[0].tau_s }
pub fn Mask.last_tau(self) -> Seconds { @breakpoints[@breakpoints.size - 1].tau_s }

// Returns none before the first breakpoint and after the last.
pub fn Mask.limit_at(self, tau: Tau) -> Limit? {
  claim never panics
  claim (result is not none)
    == (@first_tau().units * tau.denominator
      <= tau.numerator
      <= @last_tau().units * tau.denominator)
  claim every point in @breakpoints {
    if point.tau_s.units * tau.denominator == tau.numerator { result == point.limit_ns.units }
  }

  claim every i in 1..@breakpoints.size {
    (left, right) = (@breakpoints[i - 1], @breakpoints[i])
    if left.tau_s.units * tau.denominator < tau.numerator < right.tau_s.units * tau.denominator {
      result == interpolate(left, right, tau)
    }
  }

  (floor, ceiling) = (tau.floor(), tau.ceiling())
  if floor < @first_tau() or ceiling > @last_tau() { return none }
  next = @breakpoints.partition_point(point => point.tau_s < ceiling)
  right = @breakpoints[next]
  if floor < right.tau_s {
    interpolate(@breakpoints[next - 1], right, tau)
  } else {
    right.limit_ns.units
  }
}

// Follows the straight line between two breakpoints on log-log axes. Errors are whole femtoseconds,
// so the limit is rounded down: an error exceeds it just when it's above the line.
fn interpolate(left: Breakpoint, right: Breakpoint, tau: Tau) -> Limit {
  proved require left.tau_s.units * tau.denominator
    < tau.numerator
    < right.tau_s.units * tau.denominator
  require 0 < left.tau_s < right.tau_s and left.limit_ns > 0 and right.limit_ns > 0
  claim never panics
  claim min(left.limit_ns, right.limit_ns).units
    <= result
    <= max(left.limit_ns, right.limit_ns).units

  (from, to) = (left.limit_ns.units, right.limit_ns.units)
  start = left.tau_s.units * tau.denominator  // over tau's denominator

  // A limit that's proportional to time is often whole, which is the slowest case below.
  if i128(from) * right.tau_s.units == i128(to) * left.tau_s.units {
    return Int(i128(from) * tau.numerator / start)
  }

  along = log_ratio(start, tau.numerator) / log_ratio(left.tau_s.units, right.tau_s.units)
  estimate = F64(from) * (F64(to) / F64(from)).pow(along)

  // Only rounding could take it past either end.
  (lowest, highest) = (min(from, to), max(from, to))
  most = (estimate * (1.0 + float_error)).to_int_clamped(lowest, highest)
  if most == (estimate * (1.0 - float_error)).to_int_clamped(lowest, highest) { return most }

  most + height_above(left, right, tau, most).floor().to_int_clamped(lowest - most, 0)
}

// How far a limit that's worked out in floats may be off, as a share of itself. `along` is within
// 11 roundings, which the steepest line magnifies 44 times.
const float_error = 1e-13

// Well over the error of the precise logarithms, so that they never put the line under a limit
// that's exactly on it.
const precise_error = 1e-26

// How many femtoseconds the line is above a limit that's close to it.
fn height_above(left: Breakpoint, right: Breakpoint, tau: Tau, limit: Limit) -> F64 {
  proved require 0 < left.tau_s.units * tau.denominator < tau.numerator
  claim never panics

  (start, from) = (left.tau_s.units, left.limit_ns.units)
  [run, run_to_tau, rise, rise_to_limit] = precise.log_ratios([
    (right.tau_s.units, start),
    (tau.numerator, start * tau.denominator),
    (right.limit_ns.units, from),
    (limit, from),
  ])

  log_height = rise.times(run_to_tau).minus(rise_to_limit.times(run)).high / run.high
  F64(limit) * (log_height.expm1() + precise_error)
}

// ln(later / earlier), in a form that stays accurate when the two are close.
fn log_ratio(earlier: Int, later: Int) -> F64 {
  require 0 < earlier < later

  (F64(later - earlier) / F64(earlier)).log1p()
}
