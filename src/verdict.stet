// Judges a curve against a mask.
import ./mask { Limit, Mask }
import ./units { Sampling, Spread, has_tau, tau_of }

// How one window length stands against the mask.
pub data Standing { window: Size, error: Spread, limit: Limit }

pub fn Standing.exceeds(self) -> Bool { @error > @limit }

// Compares the ratios of error to limit, exactly.
fn Standing.is_worse_than(self, other: Standing) -> Bool {
  i128(@error) * other.limit > i128(other.error) * @limit
}

// Returns the window whose error is the largest multiple of its limit, and the shortest if several
// are. The capture fails if that one exceeds its limit. Returns none if the mask judges no window.
// `errors` begins at the length `first`.
pub fn worst_window(
  errors: [Spread],
  sampling: Sampling,
  mask: Mask,
  first: Size = 0,
) -> Standing? {
  require errors.size >= 1 and has_tau(first + errors.size - 1, sampling)
  claim if result is some(worst) {
    first <= worst.window < first + errors.size
      and worst.error == errors[worst.window - first]
      and mask.limit_at(tau_of(worst.window, sampling)) == worst.limit
  }

  claim every window in first..first + errors.size {
    if mask.limit_at(tau_of(window, sampling)) is some(limit) {
      result is some(worst) and outranks(worst, window, errors[window - first], limit)
    }
  }

  // No window that's over the mask goes unnoticed.
  claim every window in first..first + errors.size {
    if mask.limit_at(tau_of(window, sampling)) is some(limit) and errors[window - first] > limit {
      result is some(worst) and worst.exceeds()
    }
  }

  var worst: Standing? = none
  for window in first..first + errors.size {
    invariant if worst is some(found) {
      first <= found.window < window
        and found.error == errors[found.window - first]
        and mask.limit_at(tau_of(found.window, sampling)) == found.limit
    }

    // No window so far stands worse than the one that's been found.
    invariant every earlier in first..window {
      if mask.limit_at(tau_of(earlier, sampling)) is some(limit) {
        worst is some(found) and outranks(found, earlier, errors[earlier - first], limit)
      }
    }

    limit = mask.limit_at(tau_of(window, sampling)) else continue
    standing = Standing { window, error: errors[window - first], limit }
    if worst is some(found) and not standing.is_worse_than(found) { continue }
    worst = standing
  }

  worst
}

// Joins the worst of some window lengths with the worst of some longer ones.
pub fn worse_of(shorter: Standing?, longer: Standing?) -> Standing? {
  proved require if shorter is some(a) and longer is some(b) { a.window < b.window }
  claim result == shorter or result == longer
  claim stands_for(result, shorter) and stands_for(result, longer)

  if shorter is some(found) and not (longer is some(other) and other.is_worse_than(found)) {
    shorter
  } else {
    longer
  }
}

// Whether `worst` has a larger ratio of error to limit than this window, or the same and isn't
// longer.
pub spec fn outranks(worst: Standing, window: Int, error: Int, limit: Int) -> Bool {
  error * worst.limit < worst.error * limit
    or (error * worst.limit == worst.error * limit and worst.window <= window)
}

// Whether `worst` outranks `other`, if there is one.
pub spec fn stands_for(worst: Standing?, other: Standing?) -> Bool {
  if other is some(it) {
    worst is some(found) and outranks(found, it.window, it.error, it.limit)
  }
}

pub proof fn outranks_in_turn(a: Standing, b: Standing, window: Int, error: Int, limit: Int) {
  require limit >= 1
    and outranks(a, b.window, b.error, b.limit)
    and outranks(b, window, error, limit)
  claim outranks(a, window, error, limit)
}

// Whether the mask sets a limit for any window up to `longest`. If it doesn't, a pass would mean
// nothing.
pub fn judges_any(longest: Size, sampling: Sampling, mask: Mask) -> Bool {
  require has_tau(longest, sampling)
  claim result
    == any window in 0..longest + 1 { mask.limit_at(tau_of(window, sampling)) is not none }

  step = sampling.step()
  shortest = mask.first_tau().units.mul_div(step.denominator, step.numerator, :ceiling)
    else panic("a step is a nanosecond or more")
  shortest <= longest and mask.limit_at(tau_of(shortest, sampling)) is not none
}

// Whether the windows up to `longest` reach both ends of the mask.
pub fn covers_mask(longest: Size, sampling: Sampling, mask: Mask) -> Bool {
  spec step = sampling.step()
  require has_tau(longest, sampling)
  claim result
    == (step.numerator <= mask.first_tau().units * step.denominator
      and mask.last_tau().units * step.denominator <= longest * step.numerator)

  sampling.step().ceiling() <= mask.first_tau()
    and mask.last_tau() <= tau_of(longest, sampling).floor()
}
