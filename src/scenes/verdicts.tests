// How a capture is judged against its mask, and which masks are refused.
import server/scenarios
import ./helpers {
  checked, curve_heading, curve_of, file_of, is_refused, judged, outcome, sign_up, upload,
  with_server,
}

test "a capture that's over the mask fails, and its worst window is named" with scenarios {
  with_server(() => {
    ann = sign_up("ann")
    accepted = upload(ann, "0\n1\n2\n-3\n-9\n-19.5\n-18\n", "interval_s=0.5")
    expect accepted.text_at("status") == "pending"

    shown = checked(ann, accepted.text_at("id"))
    expect shown.text_at("status") == "failed"
    expect shown.int_at("result.samples") == 7 and shown.json_at("result.covers_mask") == "false"
    expect shown.json_at("result.worst")
      == `{"window":2,"tau_s":1.000000000,"mtie_ns":16.500000,"limit_ns":10.000000,"starts_at_s":1.500000000}`
  })
}

test "a capture that lies exactly on the mask passes" with scenarios {
  with_server(() => {
    ann = sign_up("ann")
    shown = judged(ann, "0\n10\n20\n30\n40\n")
    expect shown.text_at("status") == "passed" and shown.json_at("result.covers_mask") == "true"
  })
}

test "a capture that's on the mask passes, though its errors are too long for a float"
    with scenarios {
  with_server(() => {
    ann = sign_up("ann")
    mask = `[{"tau_s":1,"limit_ns":1e9},{"tau_s":1000,"limit_ns":1e12}]`
    id = upload(ann, List.filled_by(200, at => "{at}e9").join("\n"), "mask={mask}").text_at("id")
    expect checked(ann, id).text_at("status") == "passed"
  })
}

// At 2 s, the mask is at 14.1421356 ns.
test "a capture fails if it's over the mask by part of a femtosecond" with scenarios {
  (error, status) = each(("14.142135", "passed"), ("14.142136", "failed"))
  with_server(() => {
    ann = sign_up("ann")
    mask = `[{"tau_s":1,"limit_ns":10},{"tau_s":4,"limit_ns":20}]`
    id = upload(ann, "0\n7\n{error}\n", "mask={mask}").text_at("id")
    expect checked(ann, id).text_at("status") == status
  })
}

test "a bad mask is refused" with scenarios {
  with_server(() => {
    ann = sign_up("ann")
    for mask in [
      `[{"tau_s":1,"limit_ns":10},{"tau_s":1,"limit_ns":40}]`,
      `[{"tau_s":4,"limit_ns":10},{"tau_s":1,"limit_ns":40}]`,
      `[{"tau_s":0,"limit_ns":10},{"tau_s":4,"limit_ns":40}]`,
      `[{"tau_s":1,"limit_ns":0},{"tau_s":4,"limit_ns":40}]`,
      `[{"tau_s":1,"limit_ns":10},{"tau_s":4,"limit_ns":-40}]`,
      `[{"tau_s":1,"limit_us":10}]`,
      `[]`,
      `G.811`,
    ] {
      expect is_refused(upload(ann, "0\n1\n", "mask={mask}"), "bad_mask")
    }
  })
}

test "a capture that the mask says nothing about is refused, and doesn't pass" with scenarios {
  with_server(() => {
    ann = sign_up("ann")
    expect is_refused(upload(ann, "0\n900\n", "interval_s=0.5"), "outside_mask")
    expect is_refused(upload(ann, "0\n900\n", "interval_s=5"), "outside_mask")
  })
}

test "under a falling mask, the longest window may be the worst" with scenarios {
  with_server(() => {
    ann = sign_up("ann")
    mask = `mask=[{"tau_s":1,"limit_ns":40},{"tau_s":2,"limit_ns":20},{"tau_s":4,"limit_ns":10}]`
    shown = judged(ann, file_of("0 2 4 6 10"), mask)
    expect outcome(shown) == "passed, 5 samples, 10 ns at window 4 from 0 s"
    expect curve_of(ann, shown).lines() == [
      curve_heading,
      "1,1.000000000,4.000000,40.000000",
      "2,2.000000000,6.000000,20.000000",
      "3,3.000000000,8.000000,13.333333",
      "4,4.000000000,10.000000,10.000000",
    ]

    expect outcome(judged(ann, file_of("0 2 4 6 10.000001"), mask))
      == "failed, 5 samples, 10.000001 ns at window 4 from 0 s"
  })
}

test "a dip in the mask that no window falls in isn't judged, and counts as covered"
    with scenarios {
  with_server(() => {
    mask = `[{"tau_s":1,"limit_ns":100},{"tau_s":1.5,"limit_ns":10},{"tau_s":2,"limit_ns":100}]`
    shown = judged(sign_up("ann"), file_of("0 50 0 50 0"), "mask={mask}")
    expect outcome(shown) == "passed, 5 samples, 50 ns at window 1 from 0 s"
    expect shown.json_at("result.worst.limit_ns") == "100.000000"
    expect shown.json_at("result.covers_mask") == "true"
  })
}
