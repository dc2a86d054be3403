// Holds the built server to 5 s for the lab's five days, and for days like them with drawn offsets,
// ticks and periods. It needs four cores to itself.
//
// Build it with `stet build`, and run it in an empty folder, with the server's path in PROGRAM, a
// free PORT and that port's URL.
import random
import /test/client
import /test/days { Day, Pattern }

// It's spread evenly on a log scale.
fn between(edit rng: random.Rng, low: F64, high: F64) -> F64 { low * (high / low).pow(rng.float()) }

fn like(day: Day, edit rng: random.Rng) -> Day {
  sign = if rng.below(2) == 0 { 1.0 } else { -1.0 }
  ppb = sign * day.ppb * between(edit rng, 0.3, 3.0)
  pattern: Pattern = match day.pattern {
    :tick(_) => :tick(between(edit rng, 60.0, 400.0).round())
    :seven_digits => :seven_digits
    :held(_) => :held(2 + rng.below(120))
    :sawtooth(_, _) => :sawtooth(between(edit rng, 0.5, 10.0), between(edit rng, 8.0, 50.0))
    :sine(_, _) => :sine(between(edit rng, 100.0, 1_000.0), between(edit rng, 20.0, 2_000.0))
  }

  Day { ppb, noise: day.noise, pattern }
}

fn main() {
  server = client.start()
  api = client.sign_in("/join")
  var rng = random.new(1)
  for day in days.from_the_lab {
    days.check(api, day, 5s)
    for _ in 0..8 { days.check(api, like(day, edit rng), 5s) }
  }

  client.stop(server)
}
