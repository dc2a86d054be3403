// Starts the built server on data from before spans, offsets and rechecks.
//
// before_spans/ is the DATA that commit 6f67cc1 left, without its reserve of disk space. It had
// checked a file of seconds that was sent as ns. Never make it again with a later build.
import exec
import web
import ./client { Worst }

const saved = embed "before_spans/"
const id = "06647eb040b7011489c29e9590c8427b"
const samples = "0\n55e-9\n-80e-9\n"

const shown = [
  `{"id":"06647eb040b7011489c29e9590c8427b","status":"passed",`,
  `"uploaded_at":"2027-01-07T18:05:45.952Z","unit":"ns","interval_s":1.000000000,"rate_hz":null,`,
  `"mask":[{"tau_s":1.000000000,"limit_ns":10.000000},{"tau_s":4.000000000,"limit_ns":40.000000}],`,
  `"from_s":null,"to_s":null,"remove_offset":false,"recheck_of":null,`,
  `"result":{"samples":3,"filled":0,"left_out":null,"covers_mask":false,"offset_ppb":null,"worst":{"window":1,`,
  `"tau_s":1.000000000,"mtie_ns":0.000000,"limit_ns":10.000000,"starts_at_s":0.000000000}}}`,
].join("")

fn main() {
  client.restore(saved)
  var server = client.start()
  api = client.sign_in("/login")
  if client.part_of(api, id, "") != shown.bytes { panic("the old capture is shown differently") }

  new_id = client.recheck(api, id, `{"unit": "s"}`)
  _ = api.request("/captures/{id}", web.Request { method: "DELETE" })
  _ = exec.stop(server, :kill, 0s)
  server = client.start()

  capture = client.checked(api, new_id)
  worst = Worst { window: 1, mtie_ns: 135.0, starts_at_s: 1.0 }
  if capture.status != "failed" or capture.result?.worst != worst { panic("the verdict is wrong") }
  if client.part_of(api, new_id, "/samples") != samples.bytes { panic("the file has changed") }
  client.stop(server)
}
