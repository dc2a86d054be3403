// Guesses at a trace's tilt or its tick, which let the bands rule out more pairs. It's proved that
// they change no sample, but not that they're good guesses.
import ./helpers
import ./trace { AnyTrace, Grid, Lane, Outline, Slope, Tick, Trace, max_slope }

// The same samples, ready for a search once their offset has been removed. A counter's readings
// then lie along lines that are barely tilted, and millions of pairs come within a femtosecond of
// the curve. It takes the lines' very slope to rule those out, and in one block the noise hides it.
//
// It fails only if it's canceled.
pub fn with_tilt(take any_trace: AnyTrace) -> AnyTrace {
  claim if succeeds { result.samples() == (old any_trace).samples() }

  match take any_trace {
    :narrow(trace) => :narrow(add_tilt(trace))
    :wide(trace) => :wide(add_tilt(trace))
  }
}

fn add_tilt<T: Lane>(take trace: Trace<T>) -> Trace<T> {
  claim if succeeds { result.samples() == (old trace).samples() }

  tilt = usual_slope(trace.outline(), trace.grid)
  trace.with_tilt(tilt)
}

// The median slope between blocks' extremes, taken a sixteenth of the capture apart so that it's
// precise. Returns none if there's only one block.
fn usual_slope(outline: Outline, grid: Grid) -> Slope? {
  apart = outline.highs.size.ceil_div(16)
  var gains = List<Int>()
  for block in apart..outline.highs.size {
    gains.push(outline.highs[block] - outline.highs[block - apart])
    gains.push(outline.lows[block] - outline.lows[block - apart])
  }

  gains.sort()
  median = try gains.get(gains.size / 2)
  (median / (apart * grid.block)).clamp(-max_slope, max_slope)
}

// The same samples, ready for a search though some were filled in. A search rules out most pairs of
// a counter's readings because they'd have to beat an error by a whole tick, but one filled sample
// can shrink the quantum to a femtosecond. So this finds the tick again, and the search bounds a
// pair by rounding its lower sample down and its higher one up. A bad tick only makes that slower.
//
// It fails only if it's canceled.
pub fn with_tick(take any_trace: AnyTrace) -> AnyTrace {
  claim if succeeds { result.samples() == (old any_trace).samples() }

  match take any_trace {
    :narrow(trace) => :narrow(add_tick(trace))
    :wide(trace) => :wide(add_tick(trace))
  }
}

fn add_tick<T: Lane>(take trace: Trace<T>) -> Trace<T> {
  claim if succeeds { result.samples() == (old trace).samples() }

  tick = helpers.compute(() => tick_of_readings(trace)) else return trace
  trace.with_tick(tick)
}

// A filled sample is within a quantum of the line between its neighbors, so one that isn't is a
// reading, as the lowest is. This tries one of those in each cell, and returns none if they have no
// tick that's over a quantum.
fn tick_of_readings<T: Lane>(trace: Trace<T>) -> Tick? {
  (heights, quantum) = (trace.heights, 1 << trace.scale.fraction_bits())
  var tick = 0
  for start in 1..heights.size - 1 by trace.grid.cell {
    for at in start..min(start + trace.grid.cell, heights.size - 1) {
      bend = heights[at - 1].fine() - 2 * heights[at].fine() + heights[at + 1].fine()
      if bend.abs() <= quantum { continue }
      tick = tick.gcd(heights[at].fine())
      break
    }
  }

  if tick > quantum { Tick.of(tick) } else { none }
}
