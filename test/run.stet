// Runs the built server on real sockets and files, with long captures and the largest one.
import exec
import io
import json { Json }
import multipart
import random
import settings
import tasks
import web

data Joined is Json { token: Text }
data Worst is Json { window: Int, mtie_ns: F64 }
data Findings is Json { samples: Int, worst: Worst }
data Capture is Json { id: Text, status: Text, result: Findings? }

const usual_mask = `[{"tau_s":1,"limit_ns":100},{"tau_s":1000,"limit_ns":100}]`
const max_samples = 20_000_000

// Starts the server, and waits until it says that it's ready.
fn start() -> exec.Child {
  program = settings.program("PROGRAM") else panic("PROGRAM isn't set")
  options = exec.Start { output: :pipe, error: :inherit, overrides: exec.any_environment() }
  :started(server) = exec.start(program, options) else panic("the server didn't start")
  if Exec.stream(server, :output)?.next() is none { panic("the server didn't start") }
  server
}

fn upload(api: web.Client, file: Str, mask: Str = usual_mask) -> Text {
  form = multipart.encode([
    :field("interval_s", "1"),
    :field("mask", mask),
    :file("capture", "clock.txt", "", file),
  ])
  post = web.Request { method: "POST", body: :bytes(form.content_type, form.body), timeout: 2m }
  api.request("/captures", post).parse_json<Capture>().id
}

fn checked(api: web.Client, id: Str) -> Capture {
  for _ in 0..1_200 {
    capture = api.get_json<Capture>("/captures/{id}")
    if capture.status != "pending" { return capture }
    _ = tasks.sleep(250ms)
  }

  panic("the check took over five minutes")
}

// Returns the curve's errors at these window lengths, which have to be in order.
fn served_errors(api: web.Client, id: Str, windows: [Int]) -> List<F64> {
  api.download("/captures/{id}/curve", "curve.csv")
  var errors = List<F64>(), window = 0
  io.reader("curve.csv").each_line(f: row => {
    if windows.has(window) {
      errors.push(row.split(',').get(2)?.to_float() else panic("a row has no error"))
    }

    window += 1
  })

  errors
}

// This shares nothing with the server's way. Each round doubles the stretch that `highs` and `lows`
// cover, until it's a window's.
fn expected_error(samples: [Int], window: Int) -> F64 {
  var highs = copy samples, lows = copy samples, covered = 0
  while covered < window {
    step = min(covered + 1, window - covered)
    highs = List.filled_by(highs.size - step, at => max(highs[at], highs[at + step]))
    lows = List.filled_by(lows.size - step, at => min(lows[at], lows[at + step]))
    covered += step
  }

  F64(List.filled_by(highs.size, at => highs[at] - lows[at]).max() else panic("a window fits"))
}

// A random walk that's off frequency, so that its error grows at most lengths.
fn wandering(count: Size) -> List<Int> {
  var rng = random.new(1), phase = 0, samples = List<Int>()
  for _ in 0..count {
    phase += rng.below(202) - 100
    samples.push(phase)
  }

  samples
}

fn check_wandering_clock(api: web.Client, edit server: exec.Child) {
  samples = wandering(200_000)
  id = upload(api, samples.map(phase => "{phase}").join("\n"))

  // The check has to start again by itself.
  _ = exec.stop(server, :kill, 0s)
  server = start()
  capture = checked(api, id)
  if capture.status != "failed" or capture.result?.worst.mtie_ns != expected_error(samples, 1_000) {
    panic("the verdict is wrong")
  }

  windows = [1, 77, 12_345, 65_432, 199_000, 199_999]
  if served_errors(api, id, windows) != windows.map(window => expected_error(samples, window)) {
    panic("the curve is wrong")
  }
}

// The error grows by 100 microseconds, to the femtosecond, at each length. That's too much to pack
// into one change, so the curve is stored as a file.
fn check_steep_clock(api: web.Client) {
  count = 5_600_000
  var file: Text = "0.000001\n"
  for at in 1..count { file.add("{at}00000\n") }
  id = upload(api, file)
  if checked(api, id).result?.worst != Worst { window: 1_000, mtie_ns: 1e8 } {
    panic("the steep clock's verdict is wrong")
  }

  windows = [1, 4_096, 3_000_001, count - 2]
  if served_errors(api, id, windows) != windows.map(window => F64(window) * 1e5) {
    panic("the steep clock's curve is wrong")
  }
}

fn check_largest_capture(api: web.Client) {
  // With a limit in every row, its curve takes the longest to send.
  mask = `[{"tau_s":1,"limit_ns":100},{"tau_s":1e8,"limit_ns":100}]`
  id = upload(api, "0\n".repeat(max_samples - 2) + "-50\n50\n", mask)
  capture = checked(api, id)
  findings = Findings { samples: max_samples, worst: Worst { window: 1, mtie_ns: 100.0 } }
  if capture.status != "passed" or capture.result != findings { panic("the verdict is wrong") }
  if served_errors(api, id, [max_samples - 1]) != [100.0] { panic("the curve's end is wrong") }
}

fn main() {
  url = settings.url("URL") else panic("URL isn't set")
  var api = web.Client { site: web.site(url) }, server = start()
  token = api.post_json<Joined>("/join", `{"name":"ann","password":"a long password"}`).token
  api.auth = web.bearer_from_secret(copy token, url)

  check_wandering_clock(api, edit server)
  check_steep_clock(api)
  check_largest_capture(api)
  if exec.stop(server, :term, 20s) is not :exited(0) { panic("the server didn't stop cleanly") }
}
