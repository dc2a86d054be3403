// How a capture is judged against its mask, and which masks are refused.
import server/scenarios
import ./helpers { checked, is_refused, judged, sign_up, upload, with_server }

test "a capture that's over the mask fails, and its worst window is named" with scenarios {
  with_server(() => {
    ann = sign_up("ann")
    accepted = upload(ann, "0\n1\n2\n-3\n-9\n-19.5\n-18\n", "interval_s=0.5")
    expect accepted.text_at("status") == "pending"

    shown = checked(ann, accepted.text_at("id"))
    expect shown.text_at("status") == "failed"
    expect shown.int_at("result.samples") == 7 and shown.json_at("result.covers_mask") == "false"
    expect shown.json_at("result.worst")
      == `{"window":2,"tau_s":1.000000000,"mtie_ns":16.500000,"limit_ns":10.000000,"starts_at_s":1.500000000}`
  })
}

test "a capture that lies exactly on the mask passes" with scenarios {
  with_server(() => {
    ann = sign_up("ann")
    shown = judged(ann, "0\n10\n20\n30\n40\n")
    expect shown.text_at("status") == "passed" and shown.json_at("result.covers_mask") == "true"
  })
}

test "a capture that's on the mask passes, though its errors are too long for a float"
    with scenarios {
  with_server(() => {
    ann = sign_up("ann")
    mask = `[{"tau_s":1,"limit_ns":1e9},{"tau_s":1000,"limit_ns":1e12}]`
    id = upload(ann, List.filled_by(200, at => "{at}e9").join("\n"), "mask={mask}").text_at("id")
    expect checked(ann, id).text_at("status") == "passed"
  })
}

// At 2 s, the mask is at 14.1421356 ns.
test "a capture fails if it's over the mask by part of a femtosecond" with scenarios {
  (error, status) = each(("14.142135", "passed"), ("14.142136", "failed"))
  with_server(() => {
    ann = sign_up("ann")
    mask = `[{"tau_s":1,"limit_ns":10},{"tau_s":4,"limit_ns":20}]`
    id = upload(ann, "0\n7\n{error}\n", "mask={mask}").text_at("id")
    expect checked(ann, id).text_at("status") == status
  })
}

test "a bad mask is refused" with scenarios {
  with_server(() => {
    ann = sign_up("ann")
    for mask in [
      `[{"tau_s":1,"limit_ns":10},{"tau_s":1,"limit_ns":40}]`,
      `[{"tau_s":4,"limit_ns":10},{"tau_s":1,"limit_ns":40}]`,
      `[{"tau_s":0,"limit_ns":10},{"tau_s":4,"limit_ns":40}]`,
      `[{"tau_s":1,"limit_ns":0},{"tau_s":4,"limit_ns":40}]`,
      `[{"tau_s":1,"limit_ns":10},{"tau_s":4,"limit_ns":-40}]`,
      `[{"tau_s":1,"limit_us":10}]`,
      `[]`,
      `G.811`,
    ] {
      expect is_refused(upload(ann, "0\n1\n", "mask={mask}"), "bad_mask")
    }
  })
}

test "a capture that the mask says nothing about is refused, and doesn't pass" with scenarios {
  with_server(() => {
    ann = sign_up("ann")
    expect is_refused(upload(ann, "0\n900\n", "interval_s=0.5"), "outside_mask")
    expect is_refused(upload(ann, "0\n900\n", "interval_s=5"), "outside_mask")
  })
}
