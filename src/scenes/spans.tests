// Only the samples from `from_s` to `to_s` are judged.
import decimal
import server/scenarios
import ../clocks
import ../units { Phase }
import ./helpers {
  errors_of, expect_nothing_kept, is_refused, judged, outcome, padded, settling, sign_up, upload,
  with_server,
}

test "only the span is judged, and the whole file is kept" with scenarios {
  with_server(() => {
    ann = sign_up("ann")
    shown = judged(ann, settling, "from_s=2 to_s=6")
    expect outcome(shown) == "passed, 5 samples, 8 ns at window 1 from 3 s"
    expect shown.json_at("result.covers_mask") == "true"
    expect shown.json_at("result.offset_ppb") == "null"
      and shown.json_at("remove_offset") == "false"
    expect shown.json_at("result.worst.limit_ns") == "10.000000"
    expect shown.json_at("from_s") == "2.000000000" and shown.json_at("to_s") == "6.000000000"
    expect errors_of(ann, shown) == ["8", "8", "8", "8"]
    expect ann.get("/captures/{shown.text_at("id")}/samples").body == settling

    expect judged(ann, settling, "from_s=1.5 to_s=6.9").json_at("result") == shown.json_at("result")
    expect outcome(judged(ann, settling, "to_s=1"))
      == "failed, 2 samples, 300 ns at window 1 from 0 s"
    whole = judged(ann, settling)
    expect whole.json_at("from_s") == "null" and whole.json_at("to_s") == "null"
  })
}

test "a span may end any time after the file does" with scenarios {
  with_server(() => {
    ann = sign_up("ann")
    for (to, shown_as) in [
      ("100", "100.000000000"),
      ("+99999999999.5", "99999999999.5"),
      ("1e99", "1e99"),
    ] {
      shown = judged(ann, settling, "from_s=2 to_s={to}")
      expect outcome(shown) == "failed, 6 samples, 85 ns at window 1 from 6 s"
      expect shown.json_at("to_s") == shown_as
    }
  })
}

test "at a rate, a span goes by its samples' exact times" with scenarios {
  with_server(() => {
    (ann, samples) = (sign_up("ann"), "0\n0\n0\n50\n" + "0\n".repeat(31))
    mask = `[{"tau_s":0.1,"limit_ns":10},{"tau_s":1,"limit_ns":10}]`
    for (from, expected, covers) in [
      ("0.1", "failed, 32 samples, 50 ns at window 3 from 0.1 s", "true"),
      ("0.100000001", "passed, 31 samples, 0 ns at window 3 from 0.133333333 s", "true"),
      ("0.133333333", "passed, 31 samples, 0 ns at window 3 from 0.133333333 s", "true"),
      ("0.133333334", "passed, 30 samples, 0 ns at window 3 from 0.166666667 s", "false"),
    ] {
      shown = judged(ann, samples, "rate_hz=30 mask={mask} from_s={from}")
      expect outcome(shown) == expected and shown.json_at("result.covers_mask") == covers
    }
  })
}

test "a span counts samples and not lines, across a long file's chunks" with scenarios {
  with_server(() => {
    ann = sign_up("ann")
    shown = judged(ann, padded(["900", "0", "4", "7.5", "900"]), "from_s=1 to_s=3")
    expect outcome(shown) == "passed, 3 samples, 4 ns at window 1 from 1 s"
  })
}

// With a ramp of up to 2 µs a sample, these are still within 500 s of each other.
type NearPhases = List<Int> where 2 <= it.size <= 8 and it.all(phase => phase.abs() <= 1 << 57)
type AnyPhases = List<Phase> where it.size <= 3

test "a span gets the plain version's answers, whatever is outside it and whatever its ramp" (
  inside: NearPhases,
  before: AnyPhases,
  after: AnyPhases,
  gain: i32,
  removes_offset: Bool,
) with scenarios {
  phases = inside.map(phase => Phase(phase))
  errors = clocks.plain_curve(if removes_offset { clocks.plain_leveled(phases) } else { phases })
  ramped = List<Phase>.filled_by(phases.size, at => phases[at] + at * gain * Int(removes_offset))
  (covariance, variance) = clocks.plain_slope(ramped)
  offset = covariance.div_round(variance, :half_even) else panic("there are two samples")
  fails_mask = any window in 1..min(errors.size, 5) { errors[window] > window * 10_000_000 }

  with_server(() => {
    ann = sign_up("ann")
    file = (before + ramped + after).map(phase => decimal.text(phase, 6)).join("\n")
    span = "from_s={before.size} to_s={before.size + phases.size - 1}"
    shown = judged(ann, file, "{span} remove_offset={removes_offset}")
    expect shown.text_at("status") == if fails_mask { "failed" } else { "passed" }
    expect errors_of(ann, shown)
      == errors[1..].map(error => Text(decimal.text(error, 6).without_trailing_zeros()))
    expect shown.json_at("result.offset_ppb")
      == if removes_offset { decimal.text(offset, 6) } else { "null" }
  })
}

test "a bad span is refused, and nothing is kept" with scenarios {
  with_server(() => {
    ann = sign_up("ann")
    for span in [
      "from_s=7",
      "from_s=2.2 to_s=2.8",
      "from_s=6 to_s=2",
      "from_s=-1",
      "to_s=",
      "from_s=",
      "to_s=-1",
      "to_s=0",
      "from_s=1e99",
      "from_s=1.0000000001",
      "to_s=5.0000000001",
      "to_s=soon",
      "from_s=2 from_s=2",
      "to_s=6 to_s=6",
    ] {
      expect is_refused(upload(ann, settling, span), "bad_span")
    }

    mask = `[{"tau_s":4,"limit_ns":40}]`
    expect is_refused(upload(ann, settling, "from_s=2 to_s=5 mask={mask}"), "outside_mask")
    expect is_refused(upload(ann, "x\n{settling[4..]}", "from_s=2 to_s=6"), "bad_capture")
    expect is_refused(upload(ann, "{settling}x\n", "from_s=2 to_s=6"), "bad_capture")
    expect_nothing_kept(ann)
  })
}
