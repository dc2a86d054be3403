// Why no window with the error is passed over.
part of worst_start

// Whether each two samples before `end` that fit in one window differ by less than `error`.
spec fn is_clear(samples: [Phase], window: Int, error: Int, end: Int) -> Bool {
  every later in 0..min(end, samples.size) { is_clear_at(samples, window, error, later) }
}

spec fn is_clear_at(samples: [Phase], window: Int, error: Int, later: Int) -> Bool {
  opaque
  0 <= later < samples.size and every earlier in max(later - window, 0)..later + 1 {
    -error < samples[later] - samples[earlier] < error
  }
}

// Whether each pair at this lag that ends in the block from `start` differs by less than `fine`.
spec fn is_calm<T: Lane>(trace: Trace<T>, start: Int, lag: Int, fine: Int) -> Bool {
  opaque
  every at in max(start, lag)..min(start + trace.grid.block, trace.heights.size) {
    -fine < trace.height(at) - trace.height(at - lag) < fine
  }
}

// Whether samples whose heights differ by less than `fine` differ by less than `error`.
spec fn stands_for<T: Lane>(trace: Trace<T>, error: Int, fine: Int) -> Bool {
  trace.scale.is_whole(fine) and trace.scale.exact(fine) <= error
}

proof fn rounds_down<T: Lane>(trace: Trace<T>, error: Spread, fine: Int) {
  require fine == (error / trace.scale.quantum) << trace.scale.fraction_bits()
  claim stands_for(trace, error, fine)
}

proof fn block_is_clear<T: Lane>(
  trace: Trace<T>,
  outline: Outline,
  window: Size,
  error: Int,
  fine: Int,
  block: Int,
) {
  spec (samples, width) = (trace.samples(), trace.grid.block)

  require outline.is_of(trace)
    and stands_for(trace, error, fine)
    and 0 <= block < outline.highs.size
  require every from in max(block - window.ceil_div(width), 0)..block + 1 {
    outline.highs[block] - outline.lows[from] < fine
      and outline.highs[from] - outline.lows[block] < fine
  }

  claim every later in block * width..min(block * width + width, samples.size) {
    is_clear_at(samples, window, error, later)
  } by {
    prove every earlier in max(later - window, 0)..later + 1 {
      -error < samples[later] - samples[earlier] < error
    } by {
      is_within_reach(trace, outline, Pair { earlier, later, is_rising: true })
      is_within_reach(trace, outline, Pair { earlier, later, is_rising: false })
      samples_differ(trace, earlier, later, fine)
      samples_differ(trace, later, earlier, fine)
    }
  }
}

// A pair that's closer than `shortest` can't have the error, so only the other lags are tried.
proof fn lags_are_clear<T: Lane>(
  trace: Trace<T>,
  window: Size,
  shortest: Size,
  error: Int,
  fine: Int,
  start: Size,
) {
  spec samples = trace.samples()

  require stands_for(trace, error, fine) and shortest <= window < samples.size
  require shortest == 0 or error_before(samples, shortest) < error
  require every lag in shortest..window + 1 { is_calm(trace, start, lag, fine) }

  claim every later in start..min(start + trace.grid.block, samples.size) {
    is_clear_at(samples, window, error, later)
  } by {
    prove every earlier in max(later - window, 0)..later + 1 {
      -error < samples[later] - samples[earlier] < error
    } by {
      if later - earlier < shortest {
        mtie.pair_is_counted(samples, shortest - 1, earlier, later)
        mtie.pair_is_counted(samples, shortest - 1, later, earlier)
      } else {
        unfold is_calm(trace, start, later - earlier, fine)
        samples_differ(trace, earlier, later, fine)
        samples_differ(trace, later, earlier, fine)
      }
    }
  }
}

proof fn clear_window_is_narrower(samples: [Phase], window: Size, error: Int, start: Size) {
  require start + window < samples.size and is_clear(samples, window, error, start + window + 1)
  claim spread_at(samples, window, start) < error
}

// What a pass over `from..to` shows, if the samples before `start` are clear.
proof fn measured(samples: [Phase], window: Size, start: Size, from: Size, to: Size, found: Size) {
  spec (inside, error) = (samples[from..to], error_at(samples, window))

  require from == max(start - window, 0) and from + window < to <= samples.size
  require is_clear(samples, window, error, start) and is_earliest(inside, window, found)

  claim if error_at(inside, window) == error {
    is_earliest(samples, window, from + found)
  } else {
    is_clear(samples, window, error, to)
  }

  mtie.window_is_counted(samples, window, from + found)
  if error_at(inside, window) == error {
    prove every earlier in 0..from + found { spread_at(samples, window, earlier) < error } by {
      if earlier < from { clear_window_is_narrower(samples, window, error, earlier) }
    }
  } else {
    prove every later in start..to { is_clear_at(samples, window, error, later) } by {
      prove every earlier in max(later - window, 0)..later + 1 {
        -error < samples[later] - samples[earlier] < error
      } by {
        mtie.pair_is_counted(inside, window, earlier - from, later - from)
        mtie.pair_is_counted(inside, window, later - from, earlier - from)
      }
    }
  }
}
