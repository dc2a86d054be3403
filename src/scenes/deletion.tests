// Deleting a capture or an account leaves nothing of it behind.
import io
import tasks
import server/scenarios { becomes_true, count_files_containing, day, set_disk_fault, wait }
import ../allowances { Allowed }
import ./helpers {
  count_curve_files, judged, one_rise_packs, sign_up, upload, with_server, work_folder,
}

test "no copy of a capture is left once it's refused, checked or deleted" with scenarios {
  with_server(() => {
    ann = sign_up("ann")
    expect upload(ann, "# refused\n0\n").status() == 400
    _ = judged(ann, "# checked\n0\n1\n")
    expect ann.delete("/captures/{upload(ann, "# deleted\n0\n1\n").text_at("id")}").status() == 204
    wait(1m)
    expect count_files_containing("# refused") == 0 and count_files_containing("# deleted") == 0
    expect count_files_containing("# checked") == 1  // the attachment
    expect io.list_names(work_folder).is_empty()
  })
}

test "a capture that's deleted before or during its check doesn't come back" with scenarios {
  with_server(() => {
    ann = sign_up("ann")
    simulate(only: [], () => {
      id = upload(ann, "0\n1\n").text_at("id")
      expect ann.delete("/captures/{id}").status() == 204
      wait(5s)
    })

    expect ann.get("/captures").int_at("captures.size") == 0
  })
}

// This can't see a packed curve's rows, so a rule in state.stet refuses any that has no capture.
test "a deletion at any point while a curve is saved leaves nothing of it, packed or not"
    with scenarios, Allowed = one_rise_packs {
  (samples, delay, is_account) =
    (each("0\n1\n", "0\n1\n2\n"), 200ms * each(0..6), each(false, true))
  with_server(() => {
    ann = sign_up("ann")
    set_disk_fault(:slow(200ms))
    id = upload(ann, "# ann's clock\n{samples}").text_at("id")
    wait(delay)
    expect ann.delete(if is_account { "/me" } else { "/captures/{id}" }).status() == 204
    set_disk_fault(:ok)
    wait(1m)
    expect is_account or ann.get("/captures").int_at("captures.size") == 0
    expect io.list_names(work_folder).is_empty()
    expect count_curve_files() == 0 and count_files_containing("# ann's clock") == 0
  })
}

test "when two requests delete the same capture, only one succeeds" with scenarios {
  with_server(() => {
    ann = sign_up("ann")
    id = upload(ann, "0\n1\n").text_at("id")
    statuses =
      simulate(only: [], () => tasks.map_index(2, _ => ann.delete("/captures/{id}").status()))
    expect statuses.has(204) and statuses.has(404)
    expect ann.get("/captures/{id}/samples").status() == 404
  })
}

test "an old session needs the password to delete the account" with scenarios {
  with_server(() => {
    ann = sign_up("ann")
    wait(day)
    expect ann.delete("/me").status() == 403
    expect ann.call("DELETE", "/me", `{"password":"ann password"}`).status() == 204
  })
}

test "deleting an account deletes its captures, and leaves other members'" with scenarios {
  with_server(() => {
    (ann, bo) = (sign_up("ann"), sign_up("bo"))
    _ = judged(ann, "# ann's clock\n0\n1\n")
    kept = judged(bo, "# bo's clock\n0\n1\n").text_at("id")
    expect ann.delete("/me").status() == 204
    expect becomes_true(10m, () => count_files_containing("# ann's clock") == 0)
    expect bo.get("/captures/{kept}/curve").body.lines().size == 2
  })
}
