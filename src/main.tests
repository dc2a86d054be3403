// These tests run the real server on a simulated network, disk and clock.
import io
import tasks
import server/access_test { Customer }
import server/request_search
import server/scenarios {
  TestClient, anonymous, as_user, becomes_true, count_files_containing, day, power_loss,
  set_disk_fault, start, wait,
}
import server/two_worlds
import ./allowances { Allowed }
import ./scenes/helpers {
  checked, count_curve_files, curve_heading, is_refused, judged, no_packing, one_rise_packs,
  rejudged, sign_up, upload, with_server, work_folder,
}

fn log_in(name: Str) -> TestClient {
  as_user(name)
    .with_login(anonymous().post("/login", "name={name}&password={name}+password", :form))
}

test "the curve has every window, and outlasts a power loss" with scenarios {
  with_server(() => {
    ann = sign_up("ann")
    id = upload(ann, "0\n1\n3\n6\n7.25\n", "interval_s=0.5").text_at("id")
    _ = checked(ann, id)
    power_loss()
    start([])

    lines = [
      "window,tau_s,mtie_ns,limit_ns",
      "1,0.500000000,3.000000,",
      "2,1.000000000,5.000000,10.000000",
      "3,1.500000000,6.250000,15.000000",
      "4,2.000000000,7.250000,20.000000",
    ]

    expect ann.get("/captures/{id}/curve").body.lines() == lines
  })
}

test "a curve's download can be resumed anywhere" with scenarios {
  with_server(() => {
    ann = sign_up("ann")
    id = upload(ann, List.filled_by(4_200, at => "{at}").join("\n")).text_at("id")
    _ = checked(ann, id)
    path = "/captures/{id}/curve"
    whole = ann.get(path)
    (csv, etag) = (whole.body, whole.header("etag"))
    expect csv.lines().size == 4_200 and whole.header("content-type") == "text/csv"

    // The curve's second piece begins at this row.
    seam = csv.find_bytes("\n4096,") else panic("each window has a row")
    resuming = ann.with_header("if-range", etag)
    for (from, to) in [(0, 5), (70_000, seam + 1), (seam, seam + 2), (seam + 1, csv.size)] {
      part = resuming.with_header("range", "bytes={from}-{to - 1}").get(path)
      expect part.status() == 206 and part.body == csv[from..to]
      expect part.header("content-range") == "bytes {from}-{to - 1}/{csv.size}"
    }

    expect resuming.with_header("range", "bytes={csv.size}-").get(path).status() == 416
    expect ann.with_header("range", "bytes=5-").get(path).body == csv
    expect ann.with_header("if-none-match", etag).get(path).status() == 304
    expect ann.with_header("if-match", `"other"`).get(path).status() == 412
  })
}

test "there's no curve until the check has been saved" with scenarios {
  with_server(() => {
    ann = sign_up("ann")
    set_disk_fault(:slow(2s))
    id = upload(ann, "0\n1\n").text_at("id")
    expect ann.get("/captures/{id}/curve").status() == 409
  })
}

test "a curve that's saved as a file has the rows of all its pieces"
    with scenarios, Allowed = no_packing {
  with_server(() => {
    ann = sign_up("ann")
    id = upload(ann, List.filled_by(4_200, at => "{at}").join("\n")).text_at("id")
    expect checked(ann, id).text_at("status") == "passed" and count_curve_files() == 1

    var csv: Text = "{curve_heading}\n"
    for window in 1..4_200 {
      limit = if window <= 4 { "{window}0.000000" } else { "" }
      csv.add("{window},{window}.000000000,{window}.000000,{limit}\n")
    }

    expect ann.get("/captures/{id}/curve").body == csv
    expect sign_up("bo").get("/captures/{id}/curve").status() == 404
    expect ann.delete("/captures/{id}").status() == 204
    expect becomes_true(10m, () => count_curve_files() == 0)
  })
}

// This can't see a packed curve's rows, so a rule in state.stet refuses any that has no capture.
test "a deletion at any point while a curve is saved leaves nothing of it, packed or not"
    with scenarios, Allowed = one_rise_packs {
  (samples, delay, is_account) =
    (each("0\n1\n", "0\n1\n2\n"), 200ms * each(0..6), each(false, true))
  with_server(() => {
    ann = sign_up("ann")
    set_disk_fault(:slow(200ms))
    id = upload(ann, "# ann's clock\n{samples}").text_at("id")
    wait(delay)
    expect ann.delete(if is_account { "/me" } else { "/captures/{id}" }).status() == 204
    set_disk_fault(:ok)
    wait(1m)
    expect is_account or ann.get("/captures").int_at("captures.size") == 0
    expect io.list_names(work_folder).is_empty()
    expect count_curve_files() == 0 and count_files_containing("# ann's clock") == 0
  })
}

test "a capture that's deleted before or during its check doesn't come back" with scenarios {
  with_server(() => {
    ann = sign_up("ann")
    simulate(only: [], () => {
      id = upload(ann, "0\n1\n").text_at("id")
      expect ann.delete("/captures/{id}").status() == 204
      wait(5s)
    })

    expect ann.get("/captures").int_at("captures.size") == 0
  })
}

test "no copy of a capture is left once it's refused, checked or deleted" with scenarios {
  with_server(() => {
    ann = sign_up("ann")
    expect upload(ann, "# refused\n0\n").status() == 400
    _ = judged(ann, "# checked\n0\n1\n")
    expect ann.delete("/captures/{upload(ann, "# deleted\n0\n1\n").text_at("id")}").status() == 204
    wait(1m)
    expect count_files_containing("# refused") == 0 and count_files_containing("# deleted") == 0
    expect count_files_containing("# checked") == 1  // the attachment
    expect io.list_names(work_folder).is_empty()
  })
}

test "captures are listed newest first, a page at a time" with scenarios {
  with_server(() => {
    ann = sign_up("ann")
    ids = [1, 2, 3].map(phase => upload(ann, "0\n{phase}").text_at("id"))
    expect is_refused(upload(ann, "0\n"), "bad_capture")

    first = ann.get("/captures?limit=2")
    expect [first.text_at("captures.0.id"), first.text_at("captures.1.id")] == [ids[2], ids[1]]
    last = ann.get("/captures?from={first.text_at("next")}")
    expect last.int_at("captures.size") == 1 and last.text_at("captures.0.id") == ids[0]
    expect last.json_at("next") == "null"
  })
}

test "when two requests delete the same capture, only one succeeds" with scenarios {
  with_server(() => {
    ann = sign_up("ann")
    id = upload(ann, "0\n1\n").text_at("id")
    statuses =
      simulate(only: [], () => tasks.map_index(2, _ => ann.delete("/captures/{id}").status()))
    expect statuses.has(204) and statuses.has(404)
    expect ann.get("/captures/{id}/samples").status() == 404
  })
}

// The next three tests find each route by themselves. They can't make up a form or a recheck's
// JSON, so this sends those.
fn set_up_customer(name: Str) -> Customer {
  (owner, spare) = (sign_up(name), log_in(name))
  id = judged(owner, "# {name}'s clock\n0\n1\n").text_at("id")
  _ = rejudged(owner, id, `{"remove_offset": true}`)
  Customer { people: [owner], leavers: [(spare, spare.new_request("POST", "/logout", ""))] }
}

test "each route keeps customers apart" with scenarios {
  set_time_limit(5m)
  access_test.run(with_server, set_up_customer)
}

// This sends thousands of generated requests, and fails if one breaks a rule in state.stet, causes
// a panic or gets a 500.
test "no sequence of requests breaks a rule" (seed: request_search.Seed) with scenarios {
  request_search.run(with_server, seed, set_up_customer)
}

// This runs in two worlds, and Ann uploads her capture in only one. Then Bo and a guest try every
// route, and the test fails if they're sent anything different.
test "nobody else can tell that Ann has a capture" with scenarios {
  two_worlds.run(with_server, worlds => {
    (ann, bo) = (set_up_customer("ann").people[0], set_up_customer("bo").people[0])
    _ = worlds.secretly(owner: ann, outsiders: [bo, anonymous()], () => upload(ann, "0\n7\n"))
  })
}

test "an old session needs the password to delete the account" with scenarios {
  with_server(() => {
    ann = sign_up("ann")
    wait(day)
    expect ann.delete("/me").status() == 403
    expect ann.call("DELETE", "/me", `{"password":"ann password"}`).status() == 204
  })
}

test "deleting an account deletes its captures, and leaves other members'" with scenarios {
  with_server(() => {
    (ann, bo) = (sign_up("ann"), sign_up("bo"))
    _ = judged(ann, "# ann's clock\n0\n1\n")
    kept = judged(bo, "# bo's clock\n0\n1\n").text_at("id")
    expect ann.delete("/me").status() == 204
    expect becomes_true(10m, () => count_files_containing("# ann's clock") == 0)
    expect bo.get("/captures/{kept}/curve").body.lines().size == 2
  })
}
