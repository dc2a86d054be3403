// Runs the built server on real sockets and files, with long captures and the largest one.
import exec
import random
import web
import ./client { Findings, Worst, checked, served_errors, start, upload }
import ./plain { expected_error }

const max_samples = 20_000_000

// A random walk that's off frequency, so that its error grows at most lengths.
fn wandering(count: Size) -> List<Int> {
  var rng = random.new(1), phase = 0, samples = List<Int>()
  for _ in 0..count {
    phase += rng.below(202) - 100
    samples.push(phase)
  }

  samples
}

fn check_wandering_clock(api: web.Client, edit server: exec.Child) {
  samples = wandering(200_000)
  id = upload(api, samples.map(phase => "{phase}").join("\n"))

  // The check has to start again by itself.
  _ = exec.stop(server, :kill, 0s)
  server = start()
  capture = checked(api, id)
  if capture.status != "failed" or capture.result?.worst.mtie_ns != expected_error(samples, 1_000) {
    panic("the verdict is wrong")
  }

  windows = [1, 77, 12_345, 65_432, 199_000, 199_999]
  if served_errors(api, id, windows) != windows.map(window => expected_error(samples, window)) {
    panic("the curve is wrong")
  }
}

// The error grows by 100 microseconds, to the femtosecond, at each length. That's too much to pack
// into one change, so the curve is stored as a file.
fn check_steep_clock(api: web.Client) {
  count = 5_600_000
  var file: Text = "0.000001\n"
  for at in 1..count { file.add("{at}00000\n") }
  id = upload(api, file)
  if checked(api, id).result?.worst != Worst { window: 1_000, mtie_ns: 1e8, starts_at_s: 1.0 } {
    panic("the steep clock's verdict is wrong")
  }

  windows = [1, 4_096, 3_000_001, count - 2]
  if served_errors(api, id, windows) != windows.map(window => F64(window) * 1e5) {
    panic("the steep clock's curve is wrong")
  }
}

fn check_largest_capture(api: web.Client) {
  // With a limit in every row, its curve takes the longest to send.
  mask = `[{"tau_s":1,"limit_ns":100},{"tau_s":1e8,"limit_ns":100}]`
  id = upload(api, "0\n".repeat(max_samples - 2) + "-50\n50\n", mask)
  capture = checked(api, id)
  worst = Worst { window: 1, mtie_ns: 100.0, starts_at_s: F64(max_samples - 2) }
  findings = Findings { samples: max_samples, worst }
  if capture.status != "passed" or capture.result != findings { panic("the verdict is wrong") }
  if served_errors(api, id, [max_samples - 1]) != [100.0] { panic("the curve's end is wrong") }
}

fn main() {
  var server = start()
  api = client.sign_in("/join")
  check_wandering_clock(api, edit server)
  check_steep_clock(api)
  check_largest_capture(api)
  client.stop(server)
}
