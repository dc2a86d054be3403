// Starts the built server on the data of each earlier release in releases.stet.
import exec
import io
import json { Json }
import system
import web
import ./client { Worst, part_of }
import ./releases { Answer, Millionths, Release, Seconds }

// Replaces the server's DATA with an earlier release's.
fn restore(release: Release) {
  system.private_file_modes()
  folder: Path = "data"
  io.remove_tree(folder)
  io.make_folders(folder)
  for (name, bytes) in release.files {
    if name.cut('/') is (subfolder, some(_)) {
      io.make_folders(folder.inside(subfolder) else panic("that's a path"))
    }

    io.save(folder.inside(name) else panic("that's a path"), bytes)
  }
}

data Breakpoint is Json { tau_s: Seconds, limit_ns: Millionths }

const mask: List<Breakpoint> = [
  Breakpoint { tau_s: 1, limit_ns: 10 },
  Breakpoint { tau_s: 4, limit_ns: 40 },
]

const null: Int? = none

// How today's server shows an old capture. A new field needs adding only here, or in `result_of`.
fn shown(answer: Answer) -> Text {
  json.object()
    .put("id", answer.id)
    .put("status", answer.status)
    .put("uploaded_at", answer.uploaded_at)
    .put("unit", "ns")
    .put("interval_s", answer.interval_s)
    .put("rate_hz", null)
    .put("mask", mask)
    .put("from_s", answer.from_s)
    .put("to_s", answer.to_s)
    .put("remove_offset", answer.offset_ppb is not none)
    .put("recheck_of", null)
    .object("result", result_of(answer, left_out: none))
    .finish()
}

fn result_of(answer: Answer, left_out: Int?) -> json.Writer {
  json.object()
    .put("samples", answer.samples)
    .put("filled", 0)
    .put("left_out", left_out)
    .put("covers_mask", answer.covers_mask)
    .put("offset_ppb", answer.offset_ppb)
    .put("worst", answer.worst)
}

// The capture has to be as it was, and a recheck of it has to agree.
fn check_capture(api: web.Client, answer: Answer) {
  id = answer.id
  if answer.was_pending { _ = client.checked(api, id) }
  if part_of(api, id, "") != shown(answer).bytes { panic("{id} is shown differently") }

  again = client.checked(api, client.recheck(api, id, `{}`))
  result = result_of(answer, answer.left_out).finish()
  if again.status != answer.status
      or not part_of(api, again.id, "").ends_with("\"result\":{result}\}") {
    panic("{id}'s recheck has another result")
  }

  for each_id in [id, again.id] {
    if releases.hash_of(part_of(api, each_id, "/curve")) != answer.curve_hash {
      panic("{id}'s curve has changed")
    }

    if part_of(api, each_id, "/samples") != answer.file.bytes { panic("{id}'s file has changed") }
  }
}

fn check_release(release: Release) {
  restore(release)
  var server = client.start()
  api = client.sign_in("/login")
  for answer in release.answers { check_capture(api, answer) }
  new_id = client.upload(api, releases.example.file)
  if client.checked(api, new_id).status != "passed" { panic("a new capture's verdict is wrong") }

  // By now the data has been saved in today's form. Both the session and the password still work.
  client.stop(server)
  server = client.start()
  if client.served_errors(api, new_id, [2]) != [16.5] { panic("a new capture's curve is wrong") }
  signed_in_again = client.sign_in("/login")
  for answer in release.answers { check_capture(signed_in_again, answer) }
  client.stop(server)
}

// An old capture's recheck in the right unit outlasts its original, and a kill.
fn check_mended_unit() {
  restore(releases.before_spans)
  var server = client.start()
  (api, original) = (client.sign_in("/login"), releases.seconds_sent_as_ns)
  id = client.recheck(api, original.id, `{"unit": "s"}`)
  _ = api.request("/captures/{original.id}", web.Request { method: "DELETE" })
  _ = exec.stop(server, :kill, 0s)
  server = client.start()

  capture = client.checked(api, id)
  worst = Worst { window: 1, mtie_ns: 135.0, starts_at_s: 1.0 }
  if capture.status != "failed" or capture.result?.worst != worst { panic("the verdict is wrong") }
  if part_of(api, id, "/samples") != original.file.bytes { panic("the file has changed") }
  client.stop(server)
}

fn main() {
  for release in releases.all { check_release(release) }
  check_mended_unit()
}
