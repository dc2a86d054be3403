// What the scripts share: starting the built server, and calling it.
import exec
import io
import json { Json }
import multipart
import settings
import tasks
import web

data Joined is Json { token: Text }
pub data Worst is Json { window: Int, mtie_ns: F64, starts_at_s: F64 }
pub data Findings is Json { samples: Int, filled: Int = 0, offset_ppb: F64? = none, worst: Worst }
pub data Capture is Json { id: Text, status: Text, result: Findings? }

const usual_mask = `[{"tau_s":1,"limit_ns":100},{"tau_s":1000,"limit_ns":100}]`

// Starts the server, and waits until it says that it's ready.
pub fn start() -> exec.Child {
  program = settings.program("PROGRAM") else panic("PROGRAM isn't set")
  options = exec.Start { output: :pipe, error: :inherit, overrides: exec.any_environment() }
  :started(server) = exec.start(program, options) else panic("the server didn't start")
  if Exec.stream(server, :output)?.next() is none { panic("the server didn't start") }
  server
}

// `path` is /join or /login.
pub fn sign_in(path: Url) -> web.Client {
  url = settings.url("URL") else panic("URL isn't set")
  var api = web.Client { site: web.site(url) }
  token = api.post_json<Joined>(path, `{"name":"ann","password":"a long password"}`).token
  api.auth = web.bearer_from_secret(copy token, url)
  api
}

pub fn stop(server: exec.Child) {
  if exec.stop(server, :term, 20s) is not :exited(0) { panic("the server didn't stop cleanly") }
}

pub fn upload(
  api: web.Client,
  file: Str,
  mask: Str = usual_mask,
  sampling: multipart.Part = :field("interval_s", "1"),
) -> Text {
  form = multipart.encode([
    sampling,
    :field("mask", mask),
    :field("unit", "ns"),
    :file("capture", "clock.txt", "", file),
  ])
  post = web.Request { method: "POST", body: :bytes(form.content_type, form.body), timeout: 2m }
  api.request("/captures", post).parse_json<Capture>().id
}

pub fn recheck(api: web.Client, id: Str, changes: Str) -> Text {
  path = Url.inside("/", "/captures/{id}/recheck") else panic("that's a path")
  post = web.Request { method: "POST", body: :bytes("application/json", changes), timeout: 2m }
  api.request(path, post).parse_json<Capture>().id
}

pub fn checked(api: web.Client, id: Str, limit: Duration = 5m) -> Capture {
  deadline = Clock.monotonic() + limit
  while Clock.monotonic() < deadline {
    capture = api.get_json<Capture>("/captures/{id}")
    if capture.status != "pending" { return capture }
    _ = tasks.sleep(50ms)
  }

  panic("the check took too long")
}

// `part` is what follows the capture's id in the path.
pub fn part_of(api: web.Client, id: Str, part: Str) -> List<u8> {
  path = Url.inside("/", "/captures/{id}{part}") else panic("that's a path")
  api.request(path, web.Request {}).body
}

// Returns the curve's errors at these window lengths, which have to be in order.
pub fn served_errors(api: web.Client, id: Str, windows: [Int]) -> List<F64> {
  api.download("/captures/{id}/curve", "curve.csv")
  var errors = List<F64>(), window = 0
  io.reader("curve.csv").each_line(f: row => {
    if windows.get(errors.size) == window {
      errors.push(row.split(',').get(2)?.to_float() else panic("a row has no error"))
    }

    window += 1
  })

  errors
}
