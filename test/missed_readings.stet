// Has the built server fill in thousands of a day's readings, and nearly all of the largest
// capture.
import random
import web
import ./client { Findings, Worst, checked, recheck, served_errors, upload }
import ./plain { expected_error }

const day = 30 * 86_400
const femtoseconds = 1_000_000

// A quiet clock that's 1 ppb fast, read to the nanosecond. Its counter misses a few readings every
// so often, and once 3,000. A search that lost the counter's step would take many times as long.
fn check_drifting_clock(api: web.Client) {
  var rng = random.new(1), file: Text = "0\n", samples: List<Int> = [0], filled = 0
  var has_been_out = false
  while samples.size < day {
    var missed = if rng.below(2_000) == 0 { 1 + rng.below(5) } else { 0 }
    if samples.size > day / 5 and not has_been_out { (missed, has_been_out) = (3_000, true) }
    reading = ((samples.size + missed) * 338 + rng.below(400)) / 10_000
    file.add("{"nan\n".repeat(missed)}{reading}\n")
    filled += missed

    (a, b, m) = (samples[samples.size - 1], reading * femtoseconds, missed + 1)
    for j in 1..=m { samples.push(a + (j * (b - a)).floor_div(m)) }
  }

  id = upload(api, file)
  began = Clock.monotonic()
  found = checked(api, id).result else panic("it has been checked")
  if Clock.monotonic() - began > 1m { panic("the drifting clock's check is slow") }
  if found.samples != samples.size or found.filled != filled {
    panic("the drifting clock's counts are wrong")
  }

  if filled < 5_000 { panic("the test's clock misses too few readings") }

  windows = [1, 29, 3_000, 65_432, 1_000_001]
  if served_errors(api, id, windows)
      != windows.map(it => expected_error(samples, it) / F64(femtoseconds)) {
    panic("the drifting clock's curve is wrong")
  }
}

// Its two readings are a nanosecond apart for each sample.
fn check_longest_run(api: web.Client) {
  count = 20_000_000
  id = upload(api, "0\n{"nan\n".repeat(count - 2)}{count - 1}\n")
  worst = Worst { window: 1_000, mtie_ns: 1_000.0, starts_at_s: 0.0 }
  if checked(api, id).result != Findings { samples: count, filled: count - 2, worst } {
    panic("the longest run's verdict is wrong")
  }

  leveled = checked(api, recheck(api, id, `{"remove_offset": true}`))
  if leveled.status != "passed" or leveled.result?.offset_ppb != 1.0 {
    panic("the longest run's offset is wrong")
  }
}

fn main() {
  server = client.start()
  api = client.sign_in("/join")
  check_drifting_clock(api)
  check_longest_run(api)
  client.stop(server)
}
