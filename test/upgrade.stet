// Starts the built server on data that the first release saved, when a curve was a file of CSV.
//
// first_release/ is the DATA that commit c7f74a2 left after the example in README.md, without its
// reserve of disk space. Never make it again with a later build.
import web
import ./client

const saved = embed "first_release/"
const id = "06647b972973192f931d8282c7775da7"
const samples = "0\n1\n2\n-3\n-9\n-19.5\n-18\n"

const shown = [
  `{"id":"06647b972973192f931d8282c7775da7","status":"failed",`,
  `"uploaded_at":"2027-01-07T14:24:00.095Z","unit":"ns","interval_s":0.500000000,"rate_hz":null,`,
  `"mask":[{"tau_s":1.000000000,"limit_ns":10.000000},{"tau_s":4.000000000,"limit_ns":40.000000}],`,
  `"from_s":null,"to_s":null,"remove_offset":false,"recheck_of":null,`,
  `"result":{"samples":7,"filled":0,"left_out":null,"covers_mask":false,"offset_ppb":null,"worst":{"window":2,"tau_s":1.000000000,`,
  `"mtie_ns":16.500000,"limit_ns":10.000000,"starts_at_s":1.500000000}}}`,
].join("")

const curve = """
  window,tau_s,mtie_ns,limit_ns
  1,0.500000000,10.500000,
  2,1.000000000,16.500000,10.000000
  3,1.500000000,21.500000,15.000000
  4,2.000000000,21.500000,20.000000
  5,2.500000000,21.500000,25.000000
  6,3.000000000,21.500000,30.000000

  """

fn check_old_capture(api: web.Client) {
  for (part, expected) in [("", shown[..]), ("/curve", curve), ("/samples", samples)] {
    if client.part_of(api, id, part) != expected.bytes { panic("/captures/{id}{part} has changed") }
  }
}

fn main() {
  client.restore(saved)
  var server = client.start()
  api = client.sign_in("/login")
  check_old_capture(api)
  new_id = client.upload(api, samples)
  if client.checked(api, new_id).status != "passed" { panic("a new capture's verdict is wrong") }

  // By now the data has been saved in today's form.
  client.stop(server)
  server = client.start()
  check_old_capture(api)
  if client.served_errors(api, new_id, [2]) != [16.5] { panic("a new capture's curve is wrong") }
  client.stop(server)
}
