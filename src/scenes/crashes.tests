// An accepted capture is kept and gets its verdict, through crashes and a failing disk.
import tasks
import server/scenarios { consistently, power_loss, set_disk_fault, start, wait }
import ../allowances { Allowed }
import ./helpers {
  checked, count_curve_files, curve_heading, no_packing, one_rise_packs, sign_up, upload,
  with_server,
}

test "a capture is kept as it was sent, through a power loss" with scenarios {
  with_server(() => {
    (ann, bo) = (sign_up("ann"), sign_up("bo"))
    id = upload(ann, "0\r\n1.50").text_at("id")
    power_loss()
    start([])
    expect ann.get("/captures/{id}/samples").body == "0\r\n1.50"
    shown = ann.get("/captures/{id}")
    expect shown.json_at("interval_s") == "1.000000000"
    expect shown.json_at("mask.1") == `{"tau_s":4.000000000,"limit_ns":40.000000}`
    expect bo.get("/captures/{id}").status() == 404
    expect bo.get("/captures/{id}/samples").status() == 404
  })
}

// This runs many times, with a crash, a power loss, a full disk or a failed sync at each write in
// turn.
fn check_captures_outlast_faults() {
  ann = sign_up("ann")
  cases = [("0\n9\n", "passed", "9"), ("0\n11\n", "failed", "11")]
  replies = simulate(() => {
    sent = tasks.map(cases, ((samples, _, _)) => upload(ann, samples))
    wait(1s)  // The checks run in this time.
    sent
  })

  for i, (samples, status, error) in cases {
    if replies[i].end is not :status(202) { continue }
    id = replies[i].text_at("id")
    expect checked(ann, id).text_at("status") == status
    expect ann.get("/captures/{id}/samples").body == samples
    expect ann.get("/captures/{id}/curve").body
      == "{curve_heading}\n1,1.000000000,{error}.000000,10.000000\n"
  }
}

test "whatever fails, each accepted capture is kept and gets its own verdict" with scenarios {
  set_time_limit(5m)
  with_server(check_captures_outlast_faults)
}

test "whatever fails, a capture whose curve is too large to pack is kept and gets its verdict"
    with scenarios, Allowed = no_packing {
  set_time_limit(5m)
  with_server(check_captures_outlast_faults)
}

test "a curve that finds the disk full waits for room, packed or not"
    with scenarios, Allowed = one_rise_packs {
  (samples, files) = each(("0\n1\n", 0), ("0\n1\n2\n", 1))
  with_server(() => {
    ann = sign_up("ann")
    set_disk_fault(:slow(2s))
    id = upload(ann, samples).text_at("id")
    power_loss()
    set_disk_fault(:full)
    start([])
    expect consistently(1m, () => ann.get("/captures/{id}").text_at("status") == "pending")

    set_disk_fault(:ok)
    expect checked(ann, id).text_at("status") == "passed" and count_curve_files() == files
    expect ann.get("/captures/{id}/curve").body.lines().size == samples.lines().size
  })
}
