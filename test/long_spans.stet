// Has the built server recheck a day's captures, and the largest, with a span and no offset.
import random
import web
import ./client { Findings, Worst, checked, recheck, upload }

const day = 30 * 86_400
const all_settings = `{"rate_hz": 30, "from_s": 600, "to_s": 86000, "remove_offset": true}`
const samples_in_span = 30 * (86_000 - 600) + 1

// It's 0.2 ppb fast, with 12 ns of noise, and is 1,800 ns out for its first ten minutes.
fn check_settling_clock(api: web.Client) {
  var rng = random.new(1), file: Text = ""
  for at in 0..day {
    file.add("{at / 150 + rng.below(12) + if at < 18_000 { 1_800 } else { 0 }}\n")
  }

  id = upload(api, file)
  for (changes, status) in [
    (`{"rate_hz": 30, "remove_offset": true}`, "failed"),
    (`{"rate_hz": 30, "from_s": 600}`, "failed"),
    (all_settings, "passed"),
  ] {
    capture = checked(api, recheck(api, id, changes))
    if capture.status != status { panic("the settling clock's verdict is wrong") }
    if status == "failed" { continue }
    found = capture.result else panic("it has been checked")
    offset = found.offset_ppb else panic("its offset was removed")
    if found.samples != samples_in_span or (offset - 0.2).abs() > 0.000_01 {
      panic("the settling clock's span or offset is wrong")
    }

    // The counter's steps add 149/150 ns to the noise's 11.
    if (found.worst.mtie_ns - 11.993).abs() > 0.001 { panic("the settling clock's error is wrong") }
  }
}

// A search that missed this one's tilt would take minutes, where it should take under a second.
fn check_locked_clock(api: web.Client) {
  var rng = random.new(2), file: Text = ""
  for _ in 0..day { file.add("{rng.below(3)}\n") }
  id = upload(api, file)
  began = Clock.monotonic()
  if checked(api, recheck(api, id, all_settings)).status != "passed" {
    panic("the locked clock's verdict is wrong")
  }

  if Clock.monotonic() - began > 20s { panic("the locked clock's check is slow") }
}

// The most samples, with the largest sums: a step of 500 s in the middle, up to the highest phase.
// Its line rises by 750 s in all, which is 37,500 ns a sample.
fn check_largest_step(api: web.Client) {
  half = 10_000_000
  id = upload(api, "500\n".repeat(half) + "1000\n".repeat(half))
  capture = checked(api, recheck(api, id, `{"unit": "s", "to_s": 2e7, "remove_offset": true}`))
  worst = Worst { window: 1, mtie_ns: 5e11 - 37_500.0, starts_at_s: F64(half - 1) }
  if capture.result != Findings { samples: 2 * half, offset_ppb: 37_500.0, worst } {
    panic("the largest step's verdict is wrong")
  }
}

fn main() {
  server = client.start()
  api = client.sign_in("/join")
  check_settling_clock(api)
  check_locked_clock(api)
  check_largest_step(api)
  client.stop(server)
}
