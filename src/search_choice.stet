// Guesses which of the two searches will find a capture's curve sooner. It tries a few bands, and
// if they show that the rest would be slow, it looks for a pattern that's quicker to fold by.
//
// None of this is proved, or needs to be, since a bad guess only makes a check slower. Costs are
// rough nanoseconds on one core. They're counted and not timed, so a capture always gets the same
// guess.
import random
import ./band_search
import ./fold { Fold, Gain, Pattern, max_gain, teeth }
import ./helpers
import ./ladder
import ./trace { Lane, Trace }

// A capture has a pair of blocks for each tile, and these are average costs of one. Below the
// first, the bands are too quick for a pattern to be worth looking for. Past the second, it would
// take too long to find out just how slow they are.
const quick_tile_ns = 40_000
const slow_tile_ns = 400_000

// Returns a pattern if folding by it should be quicker than the bands. Their cost leaves some work
// out, so a close call goes to the fold. It fails only if it's canceled.
pub fn faster_pattern<T: Lane>(trace: Trace<T>) -> Pattern? {
  bands = trace.blocks.size
  (quick_ns, probes) = (bands * bands / 2 * quick_tile_ns, min(bands / 32, 8))
  if probes == 0 { return none }
  var bands_ns = cost_of_bands(trace, 0, probes)

  // A slow wander has most of its cost in a few bands, so it takes more probes to settle a doubt.
  if quick_ns / 4 < bands_ns < 3 * quick_ns {
    bands_ns = (bands_ns + 3 * cost_of_bands(trace, probes, 3 * probes)) / 4
  }

  if bands_ns < quick_ns { none } else { find_pattern(trace, bands_ns) }
}

// The cost of all the bands, going by `count` of them. Those are a golden section apart, so that
// they're spread evenly and keep in step with no pattern.
fn cost_of_bands<T: Lane>(trace: Trace<T>, first: Size, count: Size) -> Int {
  bands = trace.blocks.size
  numbers = List<Size>.filled_by(count, k => (first + k + 1) * 618 % 1_000 * bands / 1_000)
  costs = helpers.map(numbers, number => {
    helpers.compute(() => cost_of_band(trace, number, bands / 2 * slow_tile_ns))
  })

  costs.sum() / count * bands
}

// A band counts pairs and a ladder nanoseconds, so these rough speeds let the two be compared.
// Pairs are compared a vector at a time. Wide heights have twice the bits, so they go about half as
// fast.
const narrow_pairs_per_ns = 9
const wide_pairs_per_ns = 4

// It's a little over `budget_ns` if the band would take any longer than that.
fn cost_of_band<T: Lane>(trace: Trace<T>, number: Size, budget_ns: Int) -> Int {
  pairs_per_ns = if trace.scale.is_narrow() { narrow_pairs_per_ns } else { wide_pairs_per_ns }
  band_search.pairs_spent_on(trace, number, budget_ns * pairs_per_ns) / pairs_per_ns
}

// A shorter pattern repeats at a multiple too, and that fills more of each run of combs.
const shortest = 128

// A capture has to be this many strides long, which is enough for each rise that's compared here.
const fewest_rows = 22

// What a fold by this pattern should cost.
data Trial { pattern: Pattern, cost_ns: Int }

// Returns none unless a fold by some pattern should cost under `budget_ns`.
fn find_pattern<T: Lane>(trace: Trace<T>, budget_ns: Int) -> Pattern? {
  // A search of plain noise takes about this, so a pattern that's as good has been taken out.
  enough_ns = trace.heights.size.pow(2) / 1_100

  var best: Trial? = none
  for stride in likely_strides(trace) {
    // Past this, most ladders lack half of their rungs, and more gains do little for them.
    if best is not none and stride * 2 * teeth > trace.heights.size { break }
    pattern = Pattern { stride, gains: [usual_gain(trace, stride)] }

    // More gains do more for a shorter stride, so a longer one has to be clearly better.
    best = try_out(trace, pattern, best.map(it => it.cost_ns * 3 / 4) else budget_ns) else best
    if best is some(trial) and trial.cost_ns < enough_ns { return trial.pattern }
  }

  plain = try best
  gains = plain.pattern.gains + other_gains(trace, plain.pattern.stride)
  (try_out(trace, Pattern { ..plain.pattern, gains }, plain.cost_ns / 2) else plain).pattern
}

// `misfit` adds up how many bits it takes to tell one rise over a few strides from another.
data Candidate { stride: Size, misfit: Int = 0 }

// The best fit of each octave, shortest first, apart from those that are far worse than another.
fn likely_strides<T: Lane>(trace: Trace<T>) -> List<Size> {
  longest = trace.heights.size / fewest_rows
  var octaves = List<(Size, Size)>(), from: Size = shortest
  while from < longest {
    octaves.push((from, min(2 * from, longest)))
    from *= 2
  }

  fits = helpers.map(octaves, ((start, end)) => helpers.compute(() => best_fit(trace, start, end)))
  least = fits.min_by(it => it.misfit)?.misfit else return []
  fits.filter(it => it.misfit <= least + least / 4 + fit_rounds.sum()).map(it => it.stride)
}

// How many rises each round compares. An eighth of the candidates go on to the next.
const fit_rounds = [8, 24, 96, 384, 1_536]

// A near miss only shows after many strides, and a wide one is told apart after a few.
const multiples = [1, 3, 8, 21]

fn best_fit<T: Lane>(trace: Trace<T>, from: Size, to: Size) -> Candidate {
  (heights, bits) = (trace.heights, trace.scale.fraction_bits())
  var candidates = List.filled_by(to - from, k => Candidate { stride: from + k })
  var rng = random.new(1)
  for count in fit_rounds {
    for k in 0..count {
      multiple = multiples[k % multiples.size]
      room = heights.size - multiple * to
      (a, b) = (heights[rng.below(room)..], heights[rng.below(room)..])
      for edit candidate in candidates {
        lag = multiple * candidate.stride
        miss = (a[lag].fine() - a[0].fine()) - (b[lag].fine() - b[0].fine())
        candidate.misfit += (miss.abs() >> bits).bit_width()
      }
    }

    candidates.sort_by_int(it => it.misfit)
    candidates.truncate(max(candidates.size / 8, 4))
  }

  candidates[0]
}

const strides_per_rise = 16

// Some rises from all over the capture, in order of size.
fn rises<T: Lane>(trace: Trace<T>, stride: Size) -> List<Int> {
  var rng = random.new(1)
  lag = strides_per_rise * stride
  List
    .filled_by(1_001, _ => {
      at = rng.below(trace.heights.size - lag)
      trace.heights[at + lag].fine() - trace.heights[at].fine()
    })
    .sorted()
}

fn gain_of(rise: Int) -> Gain { (rise / strides_per_rise).clamp(-max_gain, max_gain) }

// The median is a whole number of a counter's ticks. Those were rounded when they were written, so
// the mean of the rises that are next to it gives their exact size.
fn usual_gain<T: Lane>(trace: Trace<T>, stride: Size) -> Gain {
  found = rises(trace, stride)
  median = found[found.size / 2]
  near = found.map(it => it - median).filter(it => it.abs() <= 2 << trace.scale.fraction_bits())
  gain_of(median + near.sum() / near.size)
}

const other_gain_count = 14

// These are spread evenly over all but the rarest rises.
fn other_gains<T: Lane>(trace: Trace<T>, stride: Size) -> List<Gain> {
  found = rises(trace, stride)
  (low, high) = (found[found.size / 100], found[found.size - 1 - found.size / 100])
  half_step = (high - low) / (2 * other_gain_count)
  List<Gain>.filled_by(other_gain_count, k => gain_of(low + (2 * k + 1) * half_step))
}

const tasks_per_trial = 4
const ladders_per_task = 32

// Measures ladders from all over the fold. Returns none if the whole would take `budget_ns` or
// more.
fn try_out<T: Lane>(trace: Trace<T>, pattern: Pattern, budget_ns: Int) -> Trial? {
  folded = Fold(trace, pattern)
  seeds = List.filled_by(tasks_per_trial, task => u64(task))
  estimates = helpers.map(seeds, seed => helpers.compute(() => estimate(folded, seed, budget_ns)))
  cost_ns = estimates.sum() / tasks_per_trial
  if cost_ns < budget_ns { Trial { pattern, cost_ns } } else { none }
}

// It stops early if the cost is going to be far over `budget_ns`.
fn estimate<T: Lane>(folded: Fold<T>, seed: u64, budget_ns: Int) -> Int {
  count = ladder.count_in(folded)
  var rng = random.new(seed), total = 0, done = 0
  while done < ladders_per_task and total < 2 * budget_ns * (done + 2) {
    // The first of the two has nothing to begin from, unlike most.
    total += count * ladder.measure_from(folded, rng.below(count), 2)[1].cost_ns
    done += 1
  }

  total / max(done, 1)
}
