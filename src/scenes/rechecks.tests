// A recheck is answered as a fresh upload is, and shares nothing with its original.
import io
import tasks
import server/scenarios {
  Reply, TestClient, anonymous, count_files_containing, set_disk_fault, start, wait,
}
import ./helpers {
  checked, curve_of, errors_of, expect_nothing_kept, file_of, is_refused, judged, names_bad_field,
  outcome, recheck, rejudged, settling, settling_fast, sign_up, stop_after_upload, upload,
  usual_mask, with_server, work_folder,
}

const after_settling = `{"from_s": 2, "remove_offset": true}`

test "a recheck keeps the settings that it leaves out, and outlasts its original" with scenarios {
  with_server(() => {
    ann = sign_up("ann")
    original = judged(ann, settling_fast)
    (p, curve) = (original.text_at("id"), curve_of(ann, original))
    expect outcome(original) == "failed, 7 samples, 600 ns at window 1 from 0 s"
    expect original.json_at("recheck_of") == "null"

    again = rejudged(ann, p, after_settling)
    q = again.text_at("id")
    expect outcome(again) == "passed, 5 samples, 5 ns at window 1 from 3 s"
    expect again.json_at("result.offset_ppb") == "20.000000"
    expect ann.get("/captures/{p}").body == original.body and curve_of(ann, original) == curve
    expect ann.delete("/captures/{p}").status() == 204
    wait(1m)
    expect ann.get("/captures/{q}").body == again.body
    expect ann.get("/captures/{q}/samples").body == settling_fast

    tight = `{"mask": [{"tau_s": 1, "limit_ns": 4}, {"tau_s": 4, "limit_ns": 4}]}`
    for (changes, expected, offset) in [
      (`{}`, "passed, 5 samples, 5 ns at window 1 from 3 s", "20.000000"),
      (tight, "failed, 5 samples, 6 ns at window 2 from 2 s", "20.000000"),
      (`{"from_s": null}`, "failed, 7 samples, 496.714285 ns at window 1 from 0 s", "-103.285714"),
      (`{"rate_hz": 2, "from_s": 1}`, "passed, 5 samples, 6 ns at window 2 from 1 s", "40.000000"),
      (`{"remove_offset": false}`, "failed, 5 samples, 25 ns at window 1 from 3 s", "null"),
      (
        `{"unit": "us", "to_s": 4}`,
        "failed, 3 samples, 2000 ns at window 1 from 2 s",
        "23000.000000",
      ),
    ] {
      shown = rejudged(ann, q, changes)
      expect outcome(shown) == expected and shown.json_at("result.offset_ppb") == offset
    }
  })
}

test "a recheck's interval replaces a rate, and null clears the span's end" with scenarios {
  with_server(() => {
    ann = sign_up("ann")
    id = upload(ann, settling, "rate_hz=2 to_s=1e99").text_at("id")
    expect rejudged(ann, id, `{}`).json_at("to_s") == "1e99"
    shown = rejudged(ann, id, `{"interval_s": 1, "to_s": null}`)
    expect shown.json_at("rate_hz") == "null" and shown.json_at("interval_s") == "1.000000000"
    expect shown.json_at("to_s") == "null"
  })
}

test "a recheck has an upload's refusals, and then makes no capture" with scenarios {
  with_server(() => {
    (ann, bo) = (sign_up("ann"), sign_up("bo"))
    id = judged(ann, "{settling_fast}1001\n", "from_s=2 to_s=6 remove_offset=true").text_at("id")
    for (changes, code) in [
      (`{"mask": []}`, "bad_mask"),
      (`{"mask": null}`, "bad_mask"),
      (`{"rate_hz": 2, "interval_s": 0.5}`, "bad_interval"),
      (`{"rate_hz": null}`, "bad_interval"),
      (`{"rate_hz": 2, "interval_s": null}`, "bad_interval"),
      (`{"interval_s": 9e9, "colour": 1}`, "bad_interval"),
      (`{"unit": null}`, "bad_unit"),
      (`{"colour": 1, "from_s": -1, "unit": "sec"}`, "bad_unit"),
      (`{"unit": "s"}`, "bad_capture"),
      (`{"to_s": 2}`, "bad_span"),
      (`{"from_s": "2"}`, "bad_span"),
      (`{"remove_offset": null}`, "bad_offset"),
      (`{"remove_offset": "true"}`, "bad_offset"),
      (`{"mask": [{"tau_s": 5, "limit_ns": 1}]}`, "outside_mask"),
      (`{"colour": null}`, "bad_field"),
      (`[]`, "JSON object"),
    ] {
      expect is_refused(recheck(ann, id, changes), code)
      expect recheck(bo, id, changes).status() == 404
      expect recheck(anonymous(), id, changes).status() == 401
    }

    expect names_bad_field(recheck(ann, id, `{"colour": 1}`), "colour")
    expect recheck(ann, id, `{"to_s": 5, "to_s": 6}`).status() == 400
    expect recheck(bo, id, `{}`).status() == 404 and recheck(bo, id, "no JSON").status() == 404
    expect recheck(ann, "missing", `{}`).status() == 404
    expect ann.get("/captures").int_at("captures.size") == 1
    expect io.list_names(work_folder).is_empty() and count_files_containing(settling_fast) == 1
    expect_nothing_kept(bo)
  })
}

// Each setting's name, and two values for it as JSON. The second `to_s` makes some spans too short.
const choices: List<(Text, [Text; 2])> = [
  ("unit", [`"ns"`, `"us"`]),
  ("interval_s", ["1", "0.5"]),
  ("mask", [usual_mask, `[{"tau_s":3,"limit_ns":1e5}]`]),
  ("from_s", ["0.5", "2"]),
  ("to_s", ["100", "2.5"]),
  ("remove_offset", ["true", "false"]),
]

// A value of none is left out, and otherwise says whether it's the second choice.
type Picks = [Bool?; 6]

fn picked(picks: Picks) -> List<(Text, Text)> {
  var found = List<(Text, Text)>()
  for at, (name, values) in choices {
    if picks[at] is some(is_second) { found.push((name, values[Int(is_second)])) }
  }

  found
}

fn upload_picked(client: TestClient, samples: Str, picks: Picks) -> Reply {
  settings = picked(picks).map(((name, value)) => "{name}={value.trim_chars(`"`)}")
  upload(client, samples, settings.join(" "))
}

test "any recheck is answered as a fresh upload is" (first: Picks, changes: Picks, phases: [i16; 8])
    with scenarios {
  var merged = first
  for at, change in changes { merged[at] = change else first[at] }
  body = "\{" + picked(changes).map(((name, value)) => "\"{name}\":{value}").join(",") + "}"
  samples = phases.map(phase => "{phase}").join("\n")

  with_server(() => {
    ann = sign_up("ann")
    original = upload_picked(ann, samples, first)
    if original.status() != 202 { return }
    replies = [recheck(ann, original.text_at("id"), body), upload_picked(ann, samples, merged)]
    if replies.any(reply => reply.status() != 202) {
      expect replies[0].body == replies[1].body
      return
    }

    (again, fresh) =
      (checked(ann, replies[0].text_at("id")), checked(ann, replies[1].text_at("id")))
    for name in choices.map(((name, _)) => name) + ["status", "result"] {
      expect again.json_at(name) == fresh.json_at(name)
    }

    expect curve_of(ann, again) == curve_of(ann, fresh)
  })
}

test "a capture that's pending or lost can be rechecked" with scenarios {
  with_server(() => {
    ann = sign_up("ann")
    lost = stop_after_upload(ann)
    for name in io.list_names(work_folder) { io.remove("{work_folder}/{name}") }
    start([])
    expect checked(ann, lost).text_at("status") == "lost"
    expect outcome(rejudged(ann, lost, `{}`)) == "failed, 2 samples, 11 ns at window 1 from 0 s"
    expect ann.get("/captures/{lost}").text_at("status") == "lost"

    set_disk_fault(:slow(2s))
    pending = upload(ann, settling_fast).text_at("id")
    expect ann.get("/captures/{pending}").text_at("status") == "pending"
    expect rejudged(ann, pending, after_settling).text_at("status") == "passed"
    expect checked(ann, pending).text_at("status") == "failed"
  })
}

fn expect_whole(client: TestClient, id: Str, expected: Str) {
  shown = checked(client, id)
  expect outcome(shown) == expected
  expect errors_of(client, shown).size == shown.int_at("result.samples") - 1
  expect client.get("/captures/{id}/samples").body == settling_fast
}

const as_uploaded = "failed, 7 samples, 600 ns at window 1 from 0 s"
const as_rechecked = "passed, 5 samples, 5 ns at window 1 from 3 s"

test "whatever fails, deleting a recheck or its original leaves the other whole" with scenarios {
  set_time_limit(5m)
  deletes_original = each(true, false)
  with_server(() => {
    ann = sign_up("ann")
    id = judged(ann, settling_fast).text_at("id")
    reply = simulate(() => {
      sent = recheck(ann, id, after_settling)
      if sent.end is :status(202) {
        _ = ann.delete("/captures/{if deletes_original { id } else { sent.text_at("id") }}")
      }

      wait(1s)  // The check runs in this time.
      sent
    })

    if reply.end is :status(202) and deletes_original {
      expect_whole(ann, reply.text_at("id"), as_rechecked)
    } else {
      expect_whole(ann, id, as_uploaded)
    }
  })
}

test "a recheck that races its original's deletion is whole, or is 404" with scenarios {
  delay = 100ms * each(0..4)
  with_server(() => {
    ann = sign_up("ann")
    id = judged(ann, settling_fast).text_at("id")
    set_disk_fault(:slow(100ms))
    (reply, _) = simulate(
      only: [],
      () => tasks.all(
        () => recheck(ann, id, after_settling),
        () => {
          wait(delay)
          expect ann.delete("/captures/{id}").status() == 204
        },
      ),
    )

    set_disk_fault(:ok)
    wait(1m)
    if reply.status() == 404 { return expect_nothing_kept(ann) }
    expect_whole(ann, reply.text_at("id"), as_rechecked)
  })
}

test "a recheck that's sent twice makes two captures, even with one idempotency-key"
    with scenarios {
  with_server(() => {
    ann = sign_up("ann")
    id = judged(ann, file_of("0 1 2 3 4")).text_at("id")
    keyed = ann.with_header("idempotency-key", "again")
    expect rejudged(keyed, id, `{}`).text_at("id") != rejudged(keyed, id, `{}`).text_at("id")
  })
}
