// The error at a window length is also the largest difference between two samples that are at most
// that far apart. These lemmas show that, and what follows from it.
part of mtie

// No two samples that fit in one window differ by more than `bound`.
spec fn bounds_pairs(samples: [Phase], window: Int, bound: Int) -> Bool {
  every i in 0..samples.size {
    every j in 0..samples.size {
      if -window <= j - i <= window { samples[j] - samples[i] <= bound }
    }
  }
}

pub proof fn window_is_counted(samples: [Phase], window: Int, start: Int) {
  require 0 <= window and 0 <= start < samples.size - window
  claim spread_at(samples, window, start) <= error_at(samples, window)
}

pub proof fn pair_is_counted(samples: [Phase], window: Int, i: Int, j: Int) {
  require 0 <= window < samples.size and 0 <= i < samples.size and 0 <= j < samples.size
  require -window <= j - i <= window
  claim samples[j] - samples[i] <= error_at(samples, window)

  start = min(min(i, j), samples.size - window - 1)
  prove samples[j] - samples[i] <= spread_at(samples, window, start)
}

proof fn error_bounds_pairs(samples: [Phase], window: Int) {
  require 0 <= window < samples.size
  claim bounds_pairs(samples, window, error_at(samples, window))

  prove every i in 0..samples.size {
    every j in 0..samples.size {
      if -window <= j - i <= window { samples[j] - samples[i] <= error_at(samples, window) }
    }
  } by {
    pair_is_counted(samples, window, i, j)
  }
}

pub proof fn never_decreases(samples: [Phase], shorter: Int, longer: Int) {
  require 0 <= shorter <= longer < samples.size
  claim error_at(samples, shorter) <= error_at(samples, longer)

  // The longer window's error bounds the shorter one's pairs too, and theirs is the least that
  // does.
  error_bounds_pairs(samples, longer)
}

// A window that's one longer gains only the pairs that are exactly its length apart.
pub proof fn one_longer(samples: [Phase], window: Int, bound: Int) {
  require 0 <= window < samples.size and error_before(samples, window) <= bound
  require every at in 0..samples.size - window {
    -bound <= samples[at + window] - samples[at] <= bound
  }

  claim error_at(samples, window) <= bound

  if window >= 1 { error_bounds_pairs(samples, window - 1) }
}
