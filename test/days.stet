// Days of a clock that's off frequency and has a pattern, at 30 samples a second.
import decimal
import math { tau }
import random
import web
import ./client
import ./plain { expected_error }

// Times are in seconds, and phases in nanoseconds.
pub type Pattern =
  | tick(megahertz: F64)
  | seven_digits
  | held(samples: Int)
  | sawtooth(rate: F64, height: F64)
  | sine(amplitude: F64, period: F64)

pub data Day { ppb: F64, noise: F64, pattern: Pattern }

pub const from_the_lab = [
  Day { ppb: 10.0, noise: 0.3, pattern: :tick(240.0) },
  Day { ppb: 4600.123, noise: 0.3, pattern: :seven_digits },
  Day { ppb: 10.0, noise: 0.3, pattern: :held(30) },
  Day { ppb: 5.0, noise: 0.05, pattern: :sawtooth(3.1, 20.8) },
  Day { ppb: 100.0, noise: 0.05, pattern: :sine(500.0, 100.0) },
]

// They're in picoseconds.
fn Day.samples(self) -> List<Int> {
  var rng = random.new(1), samples = List<Int>()
  for at in 0..2_592_000 {
    t = F64(at) / 30.0
    gaussian = (-2.0 * (1.0 - rng.float()).ln()).sqrt() * (tau * rng.float()).cos()
    phase = @ppb * t + @noise * gaussian
    samples.push(match @pattern {
      :tick(megahertz) => picoseconds((phase * megahertz / 1e3).round() * 1e3 / megahertz)
      :seven_digits => to_seven_digits(picoseconds(phase))
      :held(count) => if at % count == 0 { picoseconds(phase) } else { samples[at - 1] }
      :sawtooth(rate, height) =>
        picoseconds(phase + rate * t - (rate * t / height).floor() * height)
      :sine(amplitude, period) => picoseconds(phase + amplitude * (tau * t / period).sin())
    })
  }

  samples
}

fn picoseconds(phase: F64) -> Int { (phase * 1e3).round().to_int() else panic("it's small") }

fn to_seven_digits(number: Int) -> Int {
  var unit = 1
  while number.abs() / unit >= 10_000_000 { unit *= 10 }
  (number + unit / 2).floor_div(unit) * unit
}

const mask = `[{"tau_s":1,"limit_ns":10},{"tau_s":4,"limit_ns":40}]`
const windows = [1, 30, 4_097, 123_457, 1_296_000, 2_500_001, 2_591_999]

// Expects a verdict within `limit` of the upload's start, and compares it and some of the curve
// with a plain scan's.
pub fn check(api: web.Client, day: Day, limit: Duration) {
  samples = day.samples()
  file = samples.map(phase => decimal.text(phase, 3)).join("\n")
  start = Clock.monotonic()
  id = client.upload(api, file, mask, :field("rate_hz", "30"))
  capture = client.checked(api, id, limit)
  took = Clock.monotonic() - start
  if took > limit { panic("a day took too long") }
  Console.print("{day} took {took}")

  errors = client.served_errors(api, id, windows).map(error => F64(picoseconds(error)))
  if errors != windows.map(window => expected_error(samples, window)) {
    panic("a day's curve is wrong")
  }

  worst = capture.result?.worst else panic("it has been checked")
  error = F64(picoseconds(worst.mtie_ns))
  from = (worst.starts_at_s * 30.0).round().to_int() else panic("it's small")
  if error != expected_error(samples, worst.window)
      or error != expected_error(samples[from..][..worst.window + 1], worst.window)
      or (capture.status == "failed") != (error * 30.0 > F64(worst.window) * 1e4) {
    panic("a day's verdict is wrong")
  }
}
