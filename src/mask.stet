// A wander mask: the most error that's allowed at each observation time.
import json { Json }
import server/store
import ./units { Nanoseconds, Seconds }

pub data Breakpoint is Json { tau_s: Seconds, limit_ns: Nanoseconds }

// The most error that's allowed, in femtoseconds.
pub type Limit = Int where it >= 1

pub type Mask { pub readonly breakpoints: List<Breakpoint> }
  claim is_valid(@breakpoints)

pub Mask is store.Row

pub spec fn is_valid(points: [Breakpoint]) -> Bool {
  points.size >= 1
    and (every point in points { point.tau_s > 0 and point.limit_ns > 0 })
    and every i in 1..points.size { points[i - 1].tau_s < points[i].tau_s }
}

pub type Refusal = empty | tau_not_positive | tau_not_increasing | limit_not_positive

pub fn Mask.new(take points: List<Breakpoint>) -> Mask {
  claim succeeds == is_valid(old points)
  claim if succeeds { result.breakpoints == old points }

  if points.is_empty() { fail Refusal.empty }
  for i, point in points {
    if point.tau_s <= 0 { fail Refusal.tau_not_positive }
    if point.limit_ns <= 0 { fail Refusal.limit_not_positive }
    if i > 0 and point.tau_s <= points[i - 1].tau_s { fail Refusal.tau_not_increasing }
  }

  Mask { breakpoints: points }
}

pub fn Mask.first_tau(self) -> Seconds { @breakpoints[0].tau_s }
pub fn Mask.last_tau(self) -> Seconds { @breakpoints[@breakpoints.size - 1].tau_s }

// Returns none before the first breakpoint and after the last.
pub fn Mask.limit_at(self, tau: Seconds) -> Limit? {
  claim never panics
  claim (result is not none) == (@first_tau() <= tau <= @last_tau())
  claim every point in @breakpoints {
    if point.tau_s == tau { result == point.limit_ns.units }
  }

  claim every i in 1..@breakpoints.size {
    (left, right) = (@breakpoints[i - 1], @breakpoints[i])
    if left.tau_s < tau < right.tau_s { result == interpolate(left, right, tau) }
  }

  if tau < @first_tau() or tau > @last_tau() { return none }
  next = @breakpoints.partition_point(point => point.tau_s < tau)
  right = @breakpoints[next]
  if right.tau_s == tau {
    right.limit_ns.units
  } else {
    interpolate(@breakpoints[next - 1], right, tau)
  }
}

// Follows the straight line between two breakpoints on log-log axes. The limit is rounded to a
// whole femtosecond, as errors are, so that one that's exactly on the line doesn't fail by a
// float's last digit.
fn interpolate(left: Breakpoint, right: Breakpoint, tau: Seconds) -> Limit {
  require 0 < left.tau_s < tau < right.tau_s and left.limit_ns > 0 and right.limit_ns > 0
  claim never panics
  claim min(left.limit_ns, right.limit_ns).units
    <= result
    <= max(left.limit_ns, right.limit_ns).units

  (from, to) = (left.limit_ns.units, right.limit_ns.units)
  along = log_ratio(left.tau_s, tau) / log_ratio(left.tau_s, right.tau_s)
  limit = F64(from) * (F64(to) / F64(from)).pow(along)

  // Only rounding could take it past either end.
  limit.round().to_int_clamped(min(from, to), max(from, to))
}

// ln(later / earlier), in a form that stays accurate when the two are close.
fn log_ratio(earlier: Seconds, later: Seconds) -> F64 {
  require 0 < earlier < later

  (F64((later - earlier).units) / F64(earlier.units)).log1p()
}
