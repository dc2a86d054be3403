// Starts the built server on data from before a result had `left_out`.
//
// before_left_out/ is the DATA that commit 253a46a left, without its reserve of disk space. It was
// sent the lines 0 to 4 and 995 of `nan` twice, and was killed before it checked the second. Never
// make it again with a later build.
import web
import ./client

const saved = embed "before_left_out/"
const checked_before = "066482c4e7af2106db1ab458340a3d36"
const left_pending = "066482c4eb0e6807ae9f4b172a9c058c"

// Apart from `left_out`, this is what that release showed.
fn check(api: web.Client, id: Str, left_out: Str) {
  if client.checked(api, id).status != "passed" { panic("{id}'s verdict has changed") }
  shown = [
    `"result":{"samples":5,"filled":0,"left_out":`,
    left_out,
    `,"covers_mask":true,"offset_ppb":null,"worst":{"window":1,"tau_s":1.000000000,`,
    `"mtie_ns":1.000000,"limit_ns":10.000000,"starts_at_s":0.000000000}}}`,
  ].join("")

  if not client.part_of(api, id, "").ends_with(shown) { panic("{id} is shown differently") }
  if client.served_errors(api, id, [1, 2, 3, 4]) != [1.0, 2.0, 3.0, 4.0] {
    panic("{id}'s curve has changed")
  }
}

fn main() {
  client.restore(saved)

  // By the second start, the data has been saved in today's form.
  for _ in 0..2 {
    server = client.start()
    api = client.sign_in("/login")
    for id in [checked_before, left_pending] {
      check(api, id, "null")
      check(api, client.recheck(api, id, `{}`), "995")
    }

    client.stop(server)
  }
}
