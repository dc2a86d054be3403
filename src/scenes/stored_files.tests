// A recheck reads the very bytes that were uploaded, whatever has happened in DATA/blobs.
import io
import sim
import tasks
import server/scenarios { Reply, TestClient, becomes_true, day, set_disk_fault, wait, write_file }
import ./helpers {
  checked, judged, outcome, recheck, rejudged, settling, sign_up, upload, with_server, work_folder,
}

const stored_folder: Path = "data/blobs"

// Writes each stored file that begins with `samples` again, after a change.
fn change_stored(samples: Str, change: fn(edit List<u8>)) {
  for entry in io.list(stored_folder) {
    if entry.stat.kind is not :file { continue }
    var bytes = io.read("{stored_folder}/{entry.name}")
    if not bytes.starts_with(samples) { continue }
    change(edit bytes)
    write_file("{stored_folder}/{entry.name}", bytes)
  }
}

test "a recheck reads its own file among others of that size, whatever their times" with scenarios {
  with_server(() => {
    (ann, bo) = (sign_up("ann"), sign_up("bo"))
    id = upload(ann, "0\n11\n").text_at("id")
    for other in ["0\n01\n", "0\n1\n", "0\n11\n0\n"] { _ = judged(bo, other) }
    wait(day)
    change_stored("0\n11\n", _ => {})
    shown = rejudged(ann, id, `{}`)
    expect outcome(shown) == "failed, 2 samples, 11 ns at window 1 from 0 s"
    expect ann.get("/captures/{shown.text_at("id")}/samples").body == "0\n11\n"
  })
}

test "a capture doesn't pass a recheck because its stored file is damaged" with scenarios {
  is_cut_short = each(false, true)
  with_server(() => {
    ann = sign_up("ann")
    id = judged(ann, "0\n11\n").text_at("id")
    change_stored("0\n11\n", bytes => if is_cut_short { bytes.truncate(3) } else { bytes[2] = '0' })
    expect recheck(ann, id, `{}`).status() == 500
    expect ann.get("/captures").int_at("captures.size") == 1
  })
}

// Rechecks a capture, and calls `damage` on its stored file `delay` after the recheck has a work
// file, by when the stored one has been found to be whole. Each sync takes a second.
fn recheck_during(client: TestClient, id: Str, delay: Duration, damage: fn(io.File)) -> Reply {
  [name] = io.list_names(stored_folder).filter(name => not name.starts_with("-"))
    else panic("there's one capture")
  expect becomes_true(1m, () => io.list_names(work_folder).is_empty())
  set_disk_fault(:slow(1s))
  (reply, _) = tasks.all(
    () => recheck(client, id, `{}`),
    () => {
      while io.list_names(work_folder).is_empty() { wait(100ms) }
      wait(delay)
      damage(io.open_to_write("{stored_folder}/{name}", create: false))
    },
  )

  set_disk_fault(:ok)
  reply
}

// Expects 500 and no new capture, or else a capture that's just like the original.
fn expect_same_or_none(client: TestClient, reply: Reply, original: Reply, samples: Str) {
  if reply.status() == 500 {
    expect client.get("/captures").int_at("captures.size") == 1
    expect io.list_names(work_folder).is_empty()
  } else {
    id = reply.text_at("id")
    expect checked(client, id).json_at("result") == original.json_at("result")
    expect client.get("/captures/{id}/samples").body == samples
  }
}

test "a good clock doesn't fail because its stored file changes during a recheck" with scenarios {
  with_server(() => {
    (ann, samples) = (sign_up("ann"), "0\n".repeat(1_000))
    original = judged(ann, samples, "unit=s rate_hz=30")
    expect original.text_at("status") == "passed"
    reply = recheck_during(ann, original.text_at("id"), 0s, file => file.write_at(1_000, "1"))
    expect_same_or_none(ann, reply, original, samples)
  })
}

// A byte of none cuts the file short. Most damage makes a bad line, which isn't the member's fault.
test "whatever the damage and whenever it comes, a recheck has my bytes or gets 500" (
  byte: u8?,
  is_digit: Bool,
) with scenarios {
  with_server(() => {
    ann = sign_up("ann")
    original = judged(ann, settling)
    at = Sim.below(settling.size)
    reply = recheck_during(ann, original.text_at("id"), 700ms * Sim.below(5), file => {
      written = byte else return file.resize(at)
      file.write_at(at, [if is_digit { '0' + written % 10 } else { written }])
    })

    expect_same_or_none(ann, reply, original, settling)
  })
}
