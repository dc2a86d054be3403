// Starts the built server on data from before an upload had a unit or a rate.
//
// before_units/ is the DATA that commit 6a18cee left, without its reserve of disk space. It had
// checked the example in README.md, and was killed before it checked a second capture: 60 lines of
// 0 and 61 of 10.2, at 0.033333333 s. Never make it again with a later build.
import codec
import sha256
import web
import ./client

const saved = embed "before_units/"

// What that release showed for a capture once it was checked, with the `filled`, `left_out` and
// `offset_ppb` that have been added since, and its curve's SHA-256.
data Answer { id: Text, status: Text, interval: Text, result: Text, curve_hash: Text }

const checked_before = Answer {
  id: "06647de7c6f00127cf835c1235ebf55e",
  status: "failed",
  interval: "0.500000000",
  result: `{"samples":7,"filled":0,"left_out":null,"covers_mask":false,"offset_ppb":null,"worst":{"window":2,"tau_s":1.000000000,"mtie_ns":16.500000,"limit_ns":10.000000,"starts_at_s":1.500000000}}`,
  curve_hash: "5d8f73a8323624767ead9f7a4bf2055713e0918e6ebd5535d9d83bbad5e597f9",
}

const left_pending = Answer {
  id: "06647de7c6fbb89c3f34276417d0d776",
  status: "passed",
  interval: "0.033333333",
  result: `{"samples":121,"filled":0,"left_out":null,"covers_mask":false,"offset_ppb":null,"worst":{"window":31,"tau_s":1.033333323,"mtie_ns":10.200000,"limit_ns":10.333333,"starts_at_s":0.966666657}}`,
  curve_hash: "a0cb112a5989243c3ddc3a958831a41b8b5c8eb174b2ddef56767ee47791a99e",
}

fn check(api: web.Client, answer: Answer) {
  if client.checked(api, answer.id).status != answer.status {
    panic("{answer.id}'s verdict has changed")
  }

  shown = client.part_of(api, answer.id, "")
  settings = "\"unit\":\"ns\",\"interval_s\":{answer.interval},\"rate_hz\":null,"
  if not shown.contains(settings) or not shown.ends_with("\"result\":{answer.result}\}") {
    panic("{answer.id} is shown differently")
  }

  if codec.hex(sha256.sha256(client.part_of(api, answer.id, "/curve"))) != answer.curve_hash {
    panic("{answer.id}'s curve has changed")
  }
}

fn main() {
  client.restore(saved)

  // By the second start, the data has been saved in today's form.
  for _ in 0..2 {
    server = client.start()
    api = client.sign_in("/login")
    for answer in [checked_before, left_pending] { check(api, answer) }
    client.stop(server)
  }
}
