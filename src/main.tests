// These tests run the real server on a simulated network, disk and clock.
import decimal
import file_details
import io
import sim
import tasks
import server/access_test { Customer }
import server/request_search
import server/scenarios {
  TestClient, anonymous, as_user, becomes_true, consistently, count_files_containing, day,
  power_loss, set_disk_fault, start, wait, write_file,
}
import server/two_worlds
import ./allowances { Allowed }
import ./packed_samples { Packer }
import ./units { Phase }
import ./scenes/helpers {
  FewPhases, checked, count_curve_files, curve_heading, file_of, is_refused, judged, no_packing,
  one_rise_packs, outcome, rejudged, sign_up, stop_after_upload, upload, with_server, work_folder,
}

fn log_in(name: Str) -> TestClient {
  as_user(name)
    .with_login(anonymous().post("/login", "name={name}&password={name}+password", :form))
}

test "the curve has every window, and outlasts a power loss" with scenarios {
  with_server(() => {
    ann = sign_up("ann")
    id = upload(ann, "0\n1\n3\n6\n7.25\n", "interval_s=0.5").text_at("id")
    _ = checked(ann, id)
    power_loss()
    start([])

    lines = [
      "window,tau_s,mtie_ns,limit_ns",
      "1,0.500000000,3.000000,",
      "2,1.000000000,5.000000,10.000000",
      "3,1.500000000,6.250000,15.000000",
      "4,2.000000000,7.250000,20.000000",
    ]

    expect ann.get("/captures/{id}/curve").body.lines() == lines
  })
}

test "a curve's download can be resumed anywhere" with scenarios {
  with_server(() => {
    ann = sign_up("ann")
    id = upload(ann, List.filled_by(4_200, at => "{at}").join("\n")).text_at("id")
    _ = checked(ann, id)
    path = "/captures/{id}/curve"
    whole = ann.get(path)
    (csv, etag) = (whole.body, whole.header("etag"))
    expect csv.lines().size == 4_200 and whole.header("content-type") == "text/csv"

    // The curve's second piece begins at this row.
    seam = csv.find_bytes("\n4096,") else panic("each window has a row")
    resuming = ann.with_header("if-range", etag)
    for (from, to) in [(0, 5), (70_000, seam + 1), (seam, seam + 2), (seam + 1, csv.size)] {
      part = resuming.with_header("range", "bytes={from}-{to - 1}").get(path)
      expect part.status() == 206 and part.body == csv[from..to]
      expect part.header("content-range") == "bytes {from}-{to - 1}/{csv.size}"
    }

    expect resuming.with_header("range", "bytes={csv.size}-").get(path).status() == 416
    expect ann.with_header("range", "bytes=5-").get(path).body == csv
    expect ann.with_header("if-none-match", etag).get(path).status() == 304
    expect ann.with_header("if-match", `"other"`).get(path).status() == 412
  })
}

test "there's no curve until the check has been saved" with scenarios {
  with_server(() => {
    ann = sign_up("ann")
    set_disk_fault(:slow(2s))
    id = upload(ann, "0\n1\n").text_at("id")
    expect ann.get("/captures/{id}/curve").status() == 409
  })
}

// This runs many times, with a crash, a power loss, a full disk or a failed sync at each write in
// turn.
fn check_captures_outlast_faults() {
  ann = sign_up("ann")
  cases = [("0\n9\n", "passed", "9"), ("0\n11\n", "failed", "11")]
  replies = simulate(() => {
    sent = tasks.map(cases, ((samples, _, _)) => upload(ann, samples))
    wait(1s)  // The checks run in this time.
    sent
  })

  for i, (samples, status, error) in cases {
    if replies[i].end is not :status(202) { continue }
    id = replies[i].text_at("id")
    expect checked(ann, id).text_at("status") == status
    expect ann.get("/captures/{id}/samples").body == samples
    expect ann.get("/captures/{id}/curve").body
      == "{curve_heading}\n1,1.000000000,{error}.000000,10.000000\n"
  }
}

test "whatever fails, each accepted capture is kept and gets its own verdict" with scenarios {
  set_time_limit(5m)
  with_server(check_captures_outlast_faults)
}

test "so it is if its curve is too large to pack" with scenarios, Allowed = no_packing {
  set_time_limit(5m)
  with_server(check_captures_outlast_faults)
}

test "a curve that's saved as a file has the rows of all its pieces"
    with scenarios, Allowed = no_packing {
  with_server(() => {
    ann = sign_up("ann")
    id = upload(ann, List.filled_by(4_200, at => "{at}").join("\n")).text_at("id")
    expect checked(ann, id).text_at("status") == "passed" and count_curve_files() == 1

    var csv: Text = "{curve_heading}\n"
    for window in 1..4_200 {
      limit = if window <= 4 { "{window}0.000000" } else { "" }
      csv.add("{window},{window}.000000000,{window}.000000,{limit}\n")
    }

    expect ann.get("/captures/{id}/curve").body == csv
    expect sign_up("bo").get("/captures/{id}/curve").status() == 404
    expect ann.delete("/captures/{id}").status() == 204
    expect becomes_true(10m, () => count_curve_files() == 0)
  })
}

test "a curve that finds the disk full waits for room, packed or not"
    with scenarios, Allowed = one_rise_packs {
  (samples, files) = each(("0\n1\n", 0), ("0\n1\n2\n", 1))
  with_server(() => {
    ann = sign_up("ann")
    set_disk_fault(:slow(2s))
    id = upload(ann, samples).text_at("id")
    power_loss()
    set_disk_fault(:full)
    start([])
    expect consistently(1m, () => ann.get("/captures/{id}").text_at("status") == "pending")

    set_disk_fault(:ok)
    expect checked(ann, id).text_at("status") == "passed" and count_curve_files() == files
    expect ann.get("/captures/{id}/curve").body.lines().size == samples.lines().size
  })
}

// This can't see a packed curve's rows, so a rule in state.stet refuses any that has no capture.
test "a deletion at any point while a curve is saved leaves nothing of it, packed or not"
    with scenarios, Allowed = one_rise_packs {
  (samples, delay, is_account) =
    (each("0\n1\n", "0\n1\n2\n"), 200ms * each(0..6), each(false, true))
  with_server(() => {
    ann = sign_up("ann")
    set_disk_fault(:slow(200ms))
    id = upload(ann, "# ann's clock\n{samples}").text_at("id")
    wait(delay)
    expect ann.delete(if is_account { "/me" } else { "/captures/{id}" }).status() == 204
    set_disk_fault(:ok)
    wait(1m)
    expect is_account or ann.get("/captures").int_at("captures.size") == 0
    expect io.list_names(work_folder).is_empty()
    expect count_curve_files() == 0 and count_files_containing("# ann's clock") == 0
  })
}

test "a capture that's deleted before or during its check doesn't come back" with scenarios {
  with_server(() => {
    ann = sign_up("ann")
    simulate(only: [], () => {
      id = upload(ann, "0\n1\n").text_at("id")
      expect ann.delete("/captures/{id}").status() == 204
      wait(5s)
    })

    expect ann.get("/captures").int_at("captures.size") == 0
  })
}

test "no copy of a capture is left once it's refused, checked or deleted" with scenarios {
  with_server(() => {
    ann = sign_up("ann")
    expect upload(ann, "# refused\n0\n").status() == 400
    _ = judged(ann, "# checked\n0\n1\n")
    expect ann.delete("/captures/{upload(ann, "# deleted\n0\n1\n").text_at("id")}").status() == 204
    wait(1m)
    expect count_files_containing("# refused") == 0 and count_files_containing("# deleted") == 0
    expect count_files_containing("# checked") == 1  // the attachment
    expect io.list_names(work_folder).is_empty()
  })
}

test "a start keeps the work files that are needed, and removes the others" with scenarios {
  with_server(() => {
    ann = sign_up("ann")
    id = stop_after_upload(ann)
    write_file("{work_folder}/stray", "# stray")
    start([])
    expect count_files_containing("# stray") == 0
    expect checked(ann, id).text_at("status") == "failed"
  })
}

test "a work file of text, as an earlier release left, is still checked" with scenarios {
  with_server(() => {
    ann = sign_up("ann")
    id = stop_after_upload(ann, "# old\n0\n12")
    write_file("{work_file()}", "# old\n0\n12")
    start([])
    expect checked(ann, id).json_at("result.worst.mtie_ns") == "12.000000"
  })
}

test "a capture whose work file has gone says so, and can still be downloaded" with scenarios {
  with_server(() => {
    ann = sign_up("ann")
    id = stop_after_upload(ann)
    for name in io.list_names(work_folder) { io.remove("{work_folder}/{name}") }
    start([])
    expect checked(ann, id).text_at("status") == "lost"
    expect ann.get("/captures/{id}/samples").body == "0\n11\n"
  })
}

fn work_file() -> Path {
  [name] = io.list_names(work_folder) else panic("one capture is waiting")
  "{work_folder}/{name}"
}

fn change_work_file(change: fn(edit List<u8>)) {
  var bytes = io.read(work_file())
  change(edit bytes)
  write_file("{work_file()}", bytes)
}

// Changes a failing capture's work file before its check, and expects it to end with this status.
fn check_after_change(status: Str, change: fn(edit List<u8>)) {
  with_server(() => {
    ann = sign_up("ann")
    id = stop_after_upload(ann)
    change_work_file(change)
    start([])
    expect checked(ann, id).text_at("status") == status
  })
}

test "so does one whose work file is cut short" with scenarios {
  check_after_change("lost", bytes => bytes.truncate(bytes.size / 2))
}

test "a capture doesn't pass because its work file has lost a bit" with scenarios {
  check_after_change("lost", bytes => {
    at = bytes.find_bytes([1, 0, 1, 0]) else panic("the row has a width, and two counts")
    bytes[at + 2] = 0  // the second sample's count of quanta
  })
}

test "a work file that begins with 0xff is lost, and its capture can be rechecked" with scenarios {
  is_all_over = each(false, true)
  with_server(() => {
    (ann, samples) = (sign_up("ann"), file_of("0 100 200 300 400"))
    id = stop_after_upload(ann, samples)
    change_work_file(bytes => if is_all_over { bytes.fill(0xff) } else { bytes[0] = 0xff })
    start([])
    expect checked(ann, id).text_at("status") == "lost"
    expect ann.get("/captures/{id}/samples").body == samples
    expect outcome(rejudged(ann, id, `{}`)) == "failed, 5 samples, 100 ns at window 1 from 0 s"
  })
}

type Damage = flipped(bit: u8) | cut_short | zeroed_to_end | repeated

test "nor does any other damage to it give a verdict" (damage: Damage) with scenarios {
  check_after_change("lost", bytes => {
    (before, at) = (copy bytes, Sim.below(bytes.size))
    match damage {
      :flipped(bit) => bytes[at] ^= 1 << (bit % 8)
      :cut_short => bytes.truncate(at)
      :zeroed_to_end => bytes[at..].fill(0)
      :repeated => bytes.extend(before[at..])
    }

    // The end was all zeros already.
    if bytes == before { bytes.truncate(at) }
  })
}

fn packed(phases: [Phase]) -> List<u8> {
  var packer = Packer()
  packer.add(phases) + packer.finish()
}

// What a work file may have become. Each case after the first is fine in itself.
type Impostor =
  | overwritten(from: u8, count: u8, byte: u8)
  | text_of(FewPhases)
  | packed_form_of(FewPhases)
  | whole_file
  | work_file_of_another
  | folder

test "a capture is lost if its work file is anything but the one that was written" (
  impostor: Impostor,
) with scenarios {
  with_server(() => {
    (ann, samples) = (sign_up("ann"), file_of("0 1 2 99 99 99"))
    other = stop_after_upload(ann)
    others = io.read(work_file())
    start([])
    _ = checked(ann, other)
    expect becomes_true(1m, () => io.list_names(work_folder).is_empty())

    id = stop_after_upload(ann, samples, "to_s=2")
    change_work_file(bytes => match impostor {
      :overwritten(from, count, byte) => {
        (before, at) = (copy bytes, Int(from) % bytes.size)
        bytes[at..min(at + Int(count) + 1, before.size)].fill(byte)
        if bytes == before { bytes[at] = ~byte }
      }
      :text_of(phases) => bytes = phases.map(it => decimal.text(it, 6)).join("\n").into_bytes()
      :packed_form_of(phases) => bytes = packed(phases)
      :whole_file => bytes = copy samples.bytes
      :work_file_of_another => bytes = others
      :folder => {}
    })

    if impostor is :folder {
      path = work_file()
      io.remove(path)
      io.make_folders(path)
    }

    start([])
    expect checked(ann, id).text_at("status") == "lost"
  })
}

test "so it is whichever other byte its work file begins with" with scenarios {
  set_time_limit(5m)
  mask = each(1..256)
  check_after_change("lost", bytes => bytes[0] ^= u8(mask))
}

test "a work file with no checksum, as an earlier release left, is still checked" with scenarios {
  check_after_change("failed", bytes => bytes = packed([0, 11_000_000]))
}

test "but its samples come from the stored file, so damage to them changes nothing" with scenarios {
  check_after_change("failed", bytes => {
    bytes = packed([0, 11_000_000])
    at = bytes.find_bytes([1, 0, 1, 0]) else panic("the row has a width, and two counts")
    bytes[at + 2] = 0  // the second sample's count of quanta
  })
}

test "a work file that can't be read is tried for some minutes, and is then lost" with scenarios {
  with_server(() => {
    ann = sign_up("ann")
    id = stop_after_upload(ann)
    file_details.chmod(work_file(), 0)
    start([])
    expect consistently(1m, () => ann.get("/captures/{id}").text_at("status") == "pending")
    wait(20m)
    expect ann.get("/captures/{id}").text_at("status") == "lost"
  })
}

test "a capture is kept as it was sent, through a power loss" with scenarios {
  with_server(() => {
    (ann, bo) = (sign_up("ann"), sign_up("bo"))
    id = upload(ann, "0\r\n1.50").text_at("id")
    power_loss()
    start([])
    expect ann.get("/captures/{id}/samples").body == "0\r\n1.50"
    shown = ann.get("/captures/{id}")
    expect shown.json_at("interval_s") == "1.000000000"
    expect shown.json_at("mask.1") == `{"tau_s":4.000000000,"limit_ns":40.000000}`
    expect bo.get("/captures/{id}").status() == 404
    expect bo.get("/captures/{id}/samples").status() == 404
  })
}

test "captures are listed newest first, a page at a time" with scenarios {
  with_server(() => {
    ann = sign_up("ann")
    ids = [1, 2, 3].map(phase => upload(ann, "0\n{phase}").text_at("id"))
    expect is_refused(upload(ann, "0\n"), "bad_capture")

    first = ann.get("/captures?limit=2")
    expect [first.text_at("captures.0.id"), first.text_at("captures.1.id")] == [ids[2], ids[1]]
    last = ann.get("/captures?from={first.text_at("next")}")
    expect last.int_at("captures.size") == 1 and last.text_at("captures.0.id") == ids[0]
    expect last.json_at("next") == "null"
  })
}

test "when two requests delete the same capture, only one succeeds" with scenarios {
  with_server(() => {
    ann = sign_up("ann")
    id = upload(ann, "0\n1\n").text_at("id")
    statuses =
      simulate(only: [], () => tasks.map_index(2, _ => ann.delete("/captures/{id}").status()))
    expect statuses.has(204) and statuses.has(404)
    expect ann.get("/captures/{id}/samples").status() == 404
  })
}

// The next three tests find each route by themselves. They can't make up a form or a recheck's
// JSON, so this sends those.
fn set_up_customer(name: Str) -> Customer {
  (owner, spare) = (sign_up(name), log_in(name))
  id = judged(owner, "# {name}'s clock\n0\n1\n").text_at("id")
  _ = rejudged(owner, id, `{"remove_offset": true}`)
  Customer { people: [owner], leavers: [(spare, spare.new_request("POST", "/logout", ""))] }
}

test "each route keeps customers apart" with scenarios {
  set_time_limit(5m)
  access_test.run(with_server, set_up_customer)
}

// This sends thousands of generated requests, and fails if one breaks a rule in state.stet, causes
// a panic or gets a 500.
test "no sequence of requests breaks a rule" (seed: request_search.Seed) with scenarios {
  request_search.run(with_server, seed, set_up_customer)
}

// This runs in two worlds, and Ann uploads her capture in only one. Then Bo and a guest try every
// route, and the test fails if they're sent anything different.
test "nobody else can tell that Ann has a capture" with scenarios {
  two_worlds.run(with_server, worlds => {
    (ann, bo) = (set_up_customer("ann").people[0], set_up_customer("bo").people[0])
    _ = worlds.secretly(owner: ann, outsiders: [bo, anonymous()], () => upload(ann, "0\n7\n"))
  })
}

test "an old session needs the password to delete the account" with scenarios {
  with_server(() => {
    ann = sign_up("ann")
    wait(day)
    expect ann.delete("/me").status() == 403
    expect ann.call("DELETE", "/me", `{"password":"ann password"}`).status() == 204
  })
}

test "deleting an account deletes its captures, and leaves other members'" with scenarios {
  with_server(() => {
    (ann, bo) = (sign_up("ann"), sign_up("bo"))
    _ = judged(ann, "# ann's clock\n0\n1\n")
    kept = judged(bo, "# bo's clock\n0\n1\n").text_at("id")
    expect ann.delete("/me").status() == 204
    expect becomes_true(10m, () => count_files_containing("# ann's clock") == 0)
    expect bo.get("/captures/{kept}/curve").body.lines().size == 2
  })
}
