// What the scenes share. A scene runs the real server on a simulated network, disk and clock, and
// each other file in this folder has the scenes for one subject.
import io
import multipart
import server/scenarios {
  Reply, TestClient, anonymous, as_user, becomes_true, count_files_containing, power_loss,
  set_disk_fault,
}
import ../allowances { Allowances }
import ../main
import ../units { Phase }

pub fn with_server(scenario: fn()) { scenarios.run(main.main, scenario) }

pub fn sign_up(name: Str) -> TestClient {
  as_user(name).with_login(anonymous().post("/join", "name={name}&password={name}+password", :form))
}

// The lines are separated by spaces.
pub fn file_of(words: Str) -> Text { words.replace(" ", "\n") }

// Comments make a capture long enough for several chunks, and keep it quick to check.
pub fn padded(samples: [Str]) -> Text { samples.join("\n" + ("#".repeat(999) + "\n").repeat(300)) }

// Clocks that take 2 s to settle. The first jumps at its last sample, and the second is 20 ppb
// fast.
pub const settling = "500\n200\n3\n0\n8\n2\n5\n90\n"
pub const settling_fast = "900\n300\n0\n21\n46\n61\n80\n"

pub type FewPhases = List<Phase> where 2 <= it.size <= 5

pub const usual_mask = `[{"tau_s":1,"limit_ns":10},{"tau_s":4,"limit_ns":40}]`

pub fn capture_file(samples: Str) -> multipart.Part {
  :file("capture", "clock.txt", "text/plain", samples)
}

pub fn post_form(client: TestClient, parts: [multipart.Part], query: Str = "") -> Reply {
  form = multipart.encode(parts) catch _ { panic("the test's form has a bad name") }
  client.with_header("content-type", form.content_type)
    .call_with_bytes("POST", "/captures{query}", form.body)
}

// Each setting is written as name=value, and they're separated by spaces. Unless they say
// otherwise, the unit is ns, the interval is 1 s and the mask is `usual_mask`.
fn fields(settings: Str) -> List<(Text, Text)> {
  var found = List<(Text, Text)>()
  for setting in settings.words() {
    (name, value) = setting.cut('=')
    found.push((name, value else panic("a setting has a value")))
  }

  has_rate = found.any(((name, _)) => name == "rate_hz")
  for (name, value) in [("unit", "ns"), ("interval_s", "1"), ("mask", usual_mask)] {
    is_given = found.any(((given, _)) => given == name) or (name == "interval_s" and has_rate)
    if not is_given { found.push((name, value)) }
  }

  found
}

// Sends the `fields` of these settings, then the file, and then any `late` parts.
pub fn upload(
  client: TestClient,
  samples: Str,
  settings: Str = "",
  late: [multipart.Part] = [],
  query: Str = "",
) -> Reply {
  early = fields(settings)
  var parts = List<multipart.Part>()
  for (name, value) in early { parts.push(:field(name, value)) }
  parts.push(capture_file(samples))
  parts.extend(late)
  post_form(client, parts, query)
}

pub fn recheck(client: TestClient, id: Str, changes: Str, query: Str = "") -> Reply {
  client.post("/captures/{id}/recheck{query}", changes)
}

// Waits for a capture's check, and returns what's then shown.
pub fn checked(client: TestClient, id: Str) -> Reply {
  expect becomes_true(10m, () => client.get("/captures/{id}").text_at("status") != "pending")
  client.get("/captures/{id}")
}

// Uploads a capture, and returns what's shown once it has been checked.
pub fn judged(client: TestClient, samples: Str, settings: Str = "") -> Reply {
  checked(client, upload(client, samples, settings).text_at("id"))
}

// Rechecks a capture, and returns what's shown once the new one has been checked.
pub fn rejudged(client: TestClient, id: Str, changes: Str) -> Reply {
  accepted = recheck(client, id, changes)
  expect accepted.status() == 202 and accepted.text_at("recheck_of") == id
  checked(client, accepted.text_at("id"))
}

pub fn is_refused(reply: Reply, code: Str) -> Bool {
  reply.status() == 400 and reply.contains(code)
}

pub fn names_bad_field(reply: Reply, name: Str) -> Bool {
  is_refused(reply, "bad_field") and reply.text_at("field") == name
}

// A checked capture's status, its number of samples and its worst window.
pub fn outcome(shown: Reply) -> Text {
  [window, error, start] = ["window", "mtie_ns", "starts_at_s"].map(
    name => shown.json_at("result.worst.{name}").without_trailing_zeros()
  ) else panic("it has three")
  "{shown.text_at("status")}, {shown.int_at("result.samples")} samples, {error} ns at window {window} from {start} s"
}

pub const curve_heading = "window,tau_s,mtie_ns,limit_ns"

pub fn curve_of(client: TestClient, shown: Reply) -> Text {
  client.get("/captures/{shown.text_at("id")}/curve").body
}

// The curve's errors, in nanoseconds.
pub fn errors_of(client: TestClient, shown: Reply) -> List<Text> {
  curve_of(client, shown).lines()[1..].map(row => {
    (row.split(',').get(2) else panic("a row has an error")).without_trailing_zeros()
  })
}

pub const work_folder: Path = "data/unchecked"

// Leaves the server stopped, with a capture that's accepted but not yet checked. A check takes only
// one write, which would outlast a kill, so this cuts the power before that's synced.
pub fn stop_after_upload(client: TestClient, samples: Str = "0\n11\n", settings: Str = "") -> Text {
  set_disk_fault(:slow(2s))
  id = upload(client, samples, settings).text_at("id")
  power_loss()
  set_disk_fault(:ok)
  id
}

pub fn expect_nothing_kept(client: TestClient) {
  expect client.get("/captures").int_at("captures.size") == 0
  expect io.list_names(work_folder).is_empty() and count_files_containing(settling) == 0
}

// With this, any curve that rises is too large to pack, and is saved as a file.
pub const no_packing = Allowances { bytes_per_packed_curve: 0 }

// A curve that rises once packs into 10 bytes, and one that rises twice into 11.
pub const one_rise_packs = Allowances { bytes_per_packed_curve: 10 }

pub fn count_curve_files() -> Int { count_files_containing(curve_heading) }
