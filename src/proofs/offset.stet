// Why two sums give the least-squares line, and why a ramp leaves no trace.
part of offset

// The sum of each sample times its number.
spec fn moment_of(samples: [Phase]) -> Int {
  last = samples.last() else return 0
  moment_of(samples[..samples.size - 1]) + (samples.size - 1) * last
}

// The usual closed form, for samples at 0, 1, 2 and so on.
spec fn Line.is_fit_of(self, samples: [Phase]) -> Bool {
  (n, sum, moment) = (samples.size, samples.sum(), moment_of(samples))
  n >= 2
    and @rise == 12 * moment - 6 * (n - 1) * sum
    and @run == n * (n * n - 1)
    and @start == ((4 * n - 2) * sum - 6 * moment).floor_div(n * (n + 1))
}

spec fn rounded_down(numerator: Int, denominator: Int) -> Int {
  require denominator >= 1

  numerator.floor_div(denominator)
}

// What's left of the span's sample k.
spec fn Line.left_of(self, sample: Int, k: Int) -> Int {
  sample - @start - rounded_down(k * @rise, @run)
}

// The sum of each sample less the slope, times its distance from `twice_middle / 2`. It's scaled to
// be whole.
spec fn Line.trend_in(self, samples: [Phase], twice_middle: Int) -> Int {
  last = samples.last() else return 0
  k = samples.size - 1
  @trend_in(samples[..k], twice_middle) + (2 * k - twice_middle) * (@run * last - @rise * k)
}

// The slope that leaves the least sum of squares is the one that leaves no trend.
pub proof fn leaves_no_trend(line: Line, samples: [Phase]) {
  require line.is_fit_of(samples)
  claim line.trend_in(samples, samples.size - 1) == 0

  trend_from_sums(line, samples, samples.size - 1)
}

proof fn trend_from_sums(line: Line, samples: [Phase], twice_middle: Int) {
  spec n = samples.size

  claim 6 * line.trend_in(samples, twice_middle)
    == 6 * line.run * (2 * moment_of(samples) - twice_middle * samples.sum())
      - line.rise * (n - 1) * n * (4 * n - 2 - 3 * twice_middle)

  if n > 0 { trend_from_sums(line, samples[..n - 1], twice_middle) }
}

spec fn is_ramped(ramped: [Phase], samples: [Phase], base: Int, gain: Int) -> Bool {
  ramped.size == samples.size
    and every k in 0..samples.size { ramped[k] == samples[k] + base + k * gain }
}

// Adding a steady ramp of whole femtoseconds changes no sample that's judged.
pub proof fn ramp_is_removed(
  samples: [Phase],
  line: Line,
  ramped: [Phase],
  ramped_line: Line,
  base: Int,
  gain: Int,
) {
  require is_ramped(ramped, samples, base, gain)
  require line.is_fit_of(samples) and ramped_line.is_fit_of(ramped)
  claim every k in 0..samples.size {
    ramped_line.left_of(ramped[k], k) == line.left_of(samples[k], k)
  }

  ramp_adds_to_sums(ramped, samples, base, gain)
  n = samples.size
  prove ramped_line.rise == line.rise + gain * line.run
  floor_moves((4 * n - 2) * samples.sum() - 6 * moment_of(samples), base, n * (n + 1))
  prove ramped_line.start == line.start + base
  prove every k in 0..n {
    rounded_down(k * ramped_line.rise, line.run) == rounded_down(k * line.rise, line.run) + k * gain
  } by {
    floor_moves(k * line.rise, k * gain, line.run)
  }
}

proof fn ramp_adds_to_sums(ramped: [Phase], samples: [Phase], base: Int, gain: Int) {
  spec n = samples.size

  require is_ramped(ramped, samples, base, gain)

  claim 2 * ramped.sum() == 2 * samples.sum() + 2 * n * base + (n - 1) * n * gain
  claim 6 * moment_of(ramped)
    == 6 * moment_of(samples) + 3 * (n - 1) * n * base + (n - 1) * n * (2 * n - 1) * gain

  if n > 0 {
    ramp_adds_to_sums(ramped[..n - 1], samples[..n - 1], base, gain)
  }
}

proof fn floor_moves(number: Int, times: Int, divisor: Int) {
  require divisor >= 1
  claim (number + times * divisor).floor_div(divisor) == number.floor_div(divisor) + times
}
