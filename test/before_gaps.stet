// Starts the built server on data from before `nan` was taken for a missed reading.
//
// before_gaps/ is the DATA that commit 50af501 left, without its reserve of disk space. It had
// checked one span, and was killed before it checked another, whose offset is to be removed. Never
// make it again with a later build.
import web
import ./client

const saved = embed "before_gaps/"

// What that release showed for a capture once it was checked, with the `filled` and `left_out` that
// have been added since, and its curve's errors.
data Answer { id: Text, result: Text, errors: List<F64> }

const checked_before = Answer {
  id: "06647fbf254191967497b37782ca16d8",
  result: `{"samples":5,"filled":0,"left_out":null,"covers_mask":true,"offset_ppb":null,"worst":{"window":1,"tau_s":1.000000000,"mtie_ns":8.000000,"limit_ns":10.000000,"starts_at_s":3.000000000}}`,
  errors: [8.0, 8.0, 8.0, 8.0],
}

const left_pending = Answer {
  id: "06647fbf29e8f8c92ea3c26e11276b43",
  result: `{"samples":5,"filled":0,"left_out":null,"covers_mask":true,"offset_ppb":20.000000,"worst":{"window":1,"tau_s":1.000000000,"mtie_ns":5.000000,"limit_ns":10.000000,"starts_at_s":3.000000000}}`,
  errors: [5.0, 6.0, 6.0, 6.0],
}

fn check(api: web.Client, answer: Answer) {
  if client.checked(api, answer.id).status != "passed" {
    panic("{answer.id}'s verdict has changed")
  }

  if not client.part_of(api, answer.id, "").ends_with("\"result\":{answer.result}\}") {
    panic("{answer.id} is shown differently")
  }

  if client.served_errors(api, answer.id, [1, 2, 3, 4]) != answer.errors {
    panic("{answer.id}'s curve has changed")
  }
}

fn main() {
  client.restore(saved)

  // By the second start, the data has been saved in today's form.
  for _ in 0..2 {
    server = client.start()
    api = client.sign_in("/login")
    check(api, checked_before)
    check(api, left_pending)
    client.stop(server)
  }
}
