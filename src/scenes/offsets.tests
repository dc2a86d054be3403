// Removing the frequency offset. spans.tests draws captures that have a span and an offset.
import server/scenarios
import ./helpers {
  curve_of, errors_of, expect_nothing_kept, is_refused, judged, outcome, settling, sign_up, upload,
  with_server,
}

test "a clock that's only off frequency passes once its offset is removed" with scenarios {
  with_server(() => {
    (ann, fast) = (sign_up("ann"), "0\n21\n46\n61\n80\n")
    kept = judged(ann, fast, "remove_offset=false")
    expect outcome(kept) == "failed, 5 samples, 25 ns at window 1 from 1 s"
    expect kept.json_at("result.offset_ppb") == "null"

    shown = judged(ann, fast, "remove_offset=true")
    expect outcome(shown) == "passed, 5 samples, 5 ns at window 1 from 1 s"
    expect shown.json_at("remove_offset") == "true"
    expect shown.json_at("result.offset_ppb") == "20.000000"
    expect errors_of(ann, shown) == ["5", "6", "6", "6"]

    slow = judged(ann, "7\n-2\n-7\n-22\n-33\n", "remove_offset=true")
    expect curve_of(ann, slow) == curve_of(ann, shown)
    expect slow.json_at("result.offset_ppb") == "-10.000000"
  })
}

test "the ramp is rounded down, and the offset to the even one, at any size" with scenarios {
  with_server(() => {
    ann = sign_up("ann")
    brief = `interval_s=1e-9 mask=[{"tau_s":1e-9,"limit_ns":1}]`
    for (samples, settings, error, offset) in [
      ("0\n0\n0.000001", "", "0.000000", "0.000000"),
      ("0\n0\n-0.000001", "", "0.000001", "0.000000"),
      ("0\n0\n0.000003", "", "0.000001", "0.000002"),
      ("0\n500", "unit=s", "0.000000", "500000000000.000000"),
      ("1000\n500", "unit=s {brief}", "0.000000", "-500000000000000000000.000000"),
      ("-1000\n0\n500\n1000", "unit=s from_s=1 to_s=2", "0.000000", "500000000000.000000"),
    ] {
      shown = judged(ann, samples, "remove_offset=true {settings}")
      expect shown.text_at("status") == "passed"
        and errors_of(ann, shown)[0] == error.without_trailing_zeros()
      expect shown.json_at("result.offset_ppb") == offset
    }
  })
}

test "a bad remove_offset is refused, and so is true for samples over 500 s apart" with scenarios {
  with_server(() => {
    ann = sign_up("ann")
    for value in ["yes", "", "True", "1", "true remove_offset=true"] {
      expect is_refused(upload(ann, settling, "remove_offset={value}"), "bad_offset")
    }

    for samples in ["0\n500.000000000000001", "0\n-250\n250.000000000000001\n0"] {
      expect is_refused(upload(ann, samples, "unit=s remove_offset=true"), "bad_offset")
    }

    expect_nothing_kept(ann)
  })
}
