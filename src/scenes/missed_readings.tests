// A `nan` keeps its place in time, and is either filled in or left out.
import decimal
import server/scenarios { Reply }
import ../clocks
import ../units { Phase, Seconds }
import ./helpers {
  checked, errors_of, file_of, is_refused, judged, outcome, padded, recheck, rejudged, sign_up,
  upload, with_server,
}

fn filled(shown: Reply) -> Int { shown.int_at("result.filled") }
fn left_out(shown: Reply) -> Int { shown.int_at("result.left_out") }

test "a missed reading takes its place in time, and a blank line doesn't" with scenarios {
  with_server(() => {
    (ann, file) = (sign_up("ann"), file_of("0 nan 16 18 20"))
    shown = judged(ann, file)
    expect outcome(shown) == "passed, 5 samples, 8 ns at window 1 from 0 s"
    expect filled(shown) == 1 and shown.json_at("result.covers_mask") == "true"
    expect errors_of(ann, shown) == ["8", "16", "18", "20"]
    expect ann.get("/captures/{shown.text_at("id")}/samples").body == file

    blank = judged(ann, file.replace("nan", ""))
    expect outcome(blank) == "failed, 4 samples, 16 ns at window 1 from 0 s" and filled(blank) == 0
  })
}

test "a run of missed readings is filled on a straight line, rounded down" with scenarios {
  with_server(() => {
    (ann, run) = (sign_up("ann"), "0\nNaN\n-nan\n +NAN \n")
    shown = judged(ann, "{run}44")
    expect shown.text_at("status") == "failed" and filled(shown) == 3
    expect errors_of(ann, shown) == ["11", "22", "33", "44"]
    expect judged(ann, "{run}40").text_at("status") == "passed"

    for (unit, last) in [("ns", "0.000001"), ("ps", "0.001")] {
      expect outcome(judged(ann, file_of("0 nan nan {last}"), "unit={unit}"))
        == "passed, 4 samples, 0.000001 ns at window 1 from 2 s"
      expect outcome(judged(ann, file_of("0 nan nan -{last}"), "unit={unit}"))
        == "passed, 4 samples, 0.000001 ns at window 1 from 0 s"
    }
  })
}

test "a run may cross a long file's chunks" with scenarios {
  with_server(() => {
    ann = sign_up("ann")
    shown = judged(ann, padded(["nan", "0", "nan", "nan", "9", "nan"]))
    expect outcome(shown) == "passed, 4 samples, 3 ns at window 1 from 1 s" and filled(shown) == 2
  })
}

test "a filled sample counts toward the offset" with scenarios {
  with_server(() => {
    (ann, file) = (sign_up("ann"), file_of("0 nan 46 61 80"))
    expect outcome(judged(ann, file)) == "failed, 5 samples, 23 ns at window 1 from 0 s"
    shown = judged(ann, file, "remove_offset=true")
    expect outcome(shown) == "passed, 5 samples, 4.8 ns at window 1 from 2 s"
    expect filled(shown) == 1 and shown.json_at("result.offset_ppb") == "19.800000"
    expect errors_of(ann, shown) == ["4.8", "6.4", "6.4", "6.4"]
  })
}

test "a run at either end of a file isn't judged, but takes its time" with scenarios {
  with_server(() => {
    (ann, file) = (sign_up("ann"), file_of("nan nan 3 0 8 nan"))
    shown = judged(ann, file)
    expect outcome(shown) == "passed, 3 samples, 8 ns at window 1 from 3 s"
    expect filled(shown) == 0 and shown.json_at("result.covers_mask") == "false"
    expect errors_of(ann, shown) == ["8", "8"]
    expect is_refused(upload(ann, file, `mask=[{"tau_s":4,"limit_ns":40}]`), "outside_mask")
    expect is_refused(upload(ann, file, "interval_s=2e9"), "bad_interval")
  })
}

test "a run is filled only from readings that are in the span" with scenarios {
  with_server(() => {
    ann = sign_up("ann")
    whole = judged(ann, file_of("500 nan 200 3 nan 9 0 90"))
    expect outcome(whole) == "failed, 8 samples, 197 ns at window 1 from 2 s" and filled(whole) == 2

    id = whole.text_at("id")
    for (span, expected, count) in [
      (`{"from_s": 3, "to_s": 6}`, "passed, 4 samples, 9 ns at window 1 from 5 s", 1),
      (`{"from_s": 4, "to_s": 6}`, "passed, 2 samples, 9 ns at window 1 from 5 s", 0),
      (`{"from_s": 1, "to_s": 4}`, "failed, 2 samples, 197 ns at window 1 from 2 s", 0),
    ] {
      shown = rejudged(ann, id, span)
      expect outcome(shown) == expected and filled(shown) == count
    }

    for span in [`{"to_s": 1}`, `{"from_s": 4, "to_s": 5}`, `{"from_s": 4, "to_s": 4}`] {
      expect is_refused(recheck(ann, id, span), "bad_span")
    }
  })
}

test "a counter that dies early passes, and says how much was left out" with scenarios {
  with_server(() => {
    ann = sign_up("ann")
    shown = judged(ann, file_of("0 1 2 3 4 ") + "nan\n".repeat(86_395))
    expect outcome(shown) == "passed, 5 samples, 1 ns at window 1 from 0 s"
    expect filled(shown) == 0 and left_out(shown) == 86_395
    for (to, count) in [(4, 0), (10, 6), (100_000, 86_395)] {
      again = rejudged(ann, shown.text_at("id"), "\{\"to_s\": {to}}")
      expect again.json_at("result") == shown.json_at("result").replace("86395", "{count}")
    }
  })
}

test "a run at a span's edge is counted as left out" with scenarios {
  with_server(() => {
    (ann, step) = (sign_up("ann"), "0 nan nan 900 901 902 903 904")
    for (words, span, status, counts) in [
      (step, "", "failed", (8, 2, 0)),
      (step, "from_s=1", "passed", (5, 0, 2)),
      (step, "from_s=1.5", "passed", (5, 0, 1)),
      ("nan nan 3 0 8 nan", "", "passed", (3, 0, 3)),
    ] {
      shown = judged(ann, file_of(words), span)
      expect shown.text_at("status") == status
      expect (shown.int_at("result.samples"), filled(shown), left_out(shown)) == counts
    }
  })
}

// A value of none is a missed reading.
type NearLines = List<i32?> where 2 <= it.size <= 10
type AnyLines = List<Phase?> where it.size <= 3

test "a span with missed readings gets the plain version's answers, whatever is outside it" (
  inside: NearLines,
  before: AnyLines,
  after: AnyLines,
  gain: i32,
  removes_offset: Bool,
) with scenarios {
  span = inside.map(line => line.map(phase => Phase(phase)))
  ramped =
    List.filled_by(span.size, at => span[at].map(it => Phase(it + at * gain * Int(removes_offset))))
  file = before + ramped + after
  expected = clocks.plain_filled(span)

  with_server(() => {
    ann = sign_up("ann")
    reply = upload(
      ann,
      file.map(line => line.map(phase => decimal.text(phase, 6)) else "nan").join("\n"),
      "from_s={before.size} to_s={before.size + span.size - 1} remove_offset={removes_offset}",
    )
    if expected.samples.size < 2 {
      has_two = file.count(line => line is not none) >= 2
      expect is_refused(reply, if has_two { "bad_span" } else { "bad_capture" })
      return
    }

    samples = if removes_offset { clocks.plain_leveled(expected.samples) } else { expected.samples }
    errors = clocks.plain_curve(samples)
    shown = checked(ann, reply.text_at("id"))
    expect filled(shown) == expected.count
    expect errors_of(ann, shown)
      == errors[1..].map(error => Text(decimal.text(error, 6).without_trailing_zeros()))

    // This mask is a straight line through zero, so no window stands worse than the shortest.
    var first = 0
    while (samples[first + 1] - samples[first]).abs() < errors[1] { first += 1 }
    expect shown.text_at("status") == if errors[1] > 10_000_000 { "failed" } else { "passed" }
    expect shown.json_at("result.worst.starts_at_s")
      == "{Seconds(before.size + expected.first + first)}"
  })
}

// A span's ends are in half seconds, so they may fall between samples, or past the file's end.
test "each missed reading in a span is counted once, as filled or as left out" (
  lines: NearLines,
  from: u8?,
  to: u8?,
) with scenarios {
  (first, last) = (from.map(it => Int(it % 8)), to.map(it => 24 - Int(it % 20)))
  var inside = List<i32?>(), span = ""
  for at, line in lines {
    if (first else 0) <= 2 * at <= (last else 99) { inside.push(line) }
  }

  if first is some(halves) { span.add("from_s={F64(halves) / 2.0} ") }
  if last is some(halves) { span.add("to_s={F64(halves) / 2.0}") }
  missed = inside.count(line => line is none)

  with_server(() => {
    ann = sign_up("ann")
    reply = upload(ann, lines.map(line => line.map(it => "{it}") else "nan").join("\n"), span)
    expect (reply.status() == 202) == (inside.size - missed >= 2)
    if reply.status() != 202 { return }
    shown = checked(ann, reply.text_at("id"))
    expect filled(shown) + left_out(shown) == missed
    expect shown.int_at("result.samples") + left_out(shown) == inside.size
  })
}

test "missed readings are counted alike with and without the offset, in a span at a rate"
    with scenarios {
  with_server(() => {
    (ann, file) = (sign_up("ann"), file_of("9 nan 0 0.021 nan 0.061 0.08 nan nan 7"))
    leveled = judged(ann, file, "unit=us rate_hz=2 from_s=0.5 to_s=4 remove_offset=true")
    expect outcome(leveled) == "passed, 5 samples, 1 ns at window 2 from 1 s"
    expect leveled.json_at("result.offset_ppb") == "40.000000"

    kept = rejudged(ann, leveled.text_at("id"), `{"remove_offset": false}`)
    expect outcome(kept) == "failed, 5 samples, 41 ns at window 2 from 1 s"
    expect kept.json_at("result.offset_ppb") == "null"
    for shown in [leveled, kept] {
      expect filled(shown) == 1 and left_out(shown) == 3
      expect shown.json_at("result.covers_mask") == "false"
    }
  })
}
