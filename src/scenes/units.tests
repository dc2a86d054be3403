// A file is read in the unit that its upload names, and in no other.
import decimal
import multipart
import server/scenarios { count_files_containing }
import ../clocks
import ../units { Nanoseconds }
import ./helpers {
  FewPhases, capture_file, checked, curve_heading, is_refused, post_form, sign_up, upload,
  usual_mask, with_server,
}

test "a clock that moves 135 ns in a second fails, in each unit" with scenarios {
  (unit, samples) = each(
    ("s", "0\n55e-9\n-80e-9\n"),
    ("ms", "0\n0.000055\n-0.00008\n"),
    ("us", "0\n0.055\n-0.08\n"),
    ("ns", "0\n55\n-80\n"),
    ("ps", "0\n55000\n-80000\n"),
  )
  with_server(() => {
    ann = sign_up("ann")
    id = upload(ann, samples, "unit={unit}").text_at("id")
    shown = checked(ann, id)
    expect shown.text_at("status") == "failed" and shown.text_at("unit") == unit
    expect shown.json_at("rate_hz") == "null"
    expect shown.json_at("result")
      == `{"samples":3,"filled":0,"left_out":0,"covers_mask":false,"offset_ppb":null,"worst":{"window":1,"tau_s":1.000000000,"mtie_ns":135.000000,"limit_ns":10.000000,"starts_at_s":1.000000000}}`
    expect ann.get("/captures/{id}/curve").body
      == "{curve_heading}\n1,1.000000000,135.000000,10.000000\n2,2.000000000,135.000000,20.000000\n"
    expect ann.get("/captures/{id}/samples").body == samples
  })
}

test "a sample is scaled exactly, rounded once, and has to be within 1,000 s" with scenarios {
  with_server(() => {
    ann = sign_up("ann")
    for (unit, sample, error) in [
      ("s", "1000", "1000000000000.000000"),
      ("s", "999.9999999999999994", "999999999999.999999"),
      ("ps", "0.0025", "0.000002"),
      ("ps", "0.0035", "0.000004"),
      ("ps", "1e15", "1000000000000.000000"),
    ] {
      id = upload(ann, "0\n{sample}\n", "unit={unit}").text_at("id")
      expect checked(ann, id).json_at("result.worst.mtie_ns") == error
    }

    refused = upload(ann, "0\n1000.000000000000001\n", "unit=s")
    expect is_refused(refused, "bad_capture") and refused.contains("Line 2 ")
  })
}

// Each unit, and how many of its decimal places make a femtosecond.
const unit_places: List<(Text, decimal.Places)> = [
  ("s", 15),
  ("ms", 12),
  ("us", 9),
  ("ns", 6),
  ("ps", 3),
]

test "any phase errors get their own curve and verdict, in each unit" (phases: FewPhases)
    with scenarios {
  var csv: Text = "{curve_heading}\n", status = "passed"
  for window, error in clocks.plain_curve(phases) {
    if window == 0 { continue }
    csv.add("{window},{window}.000000000,{Nanoseconds.units(error)},{window}0.000000\n")
    if error > window * 10_000_000 { status = "failed" }
  }

  with_server(() => {
    ann = sign_up("ann")
    for (unit, places) in unit_places {
      file = phases.map(phase => decimal.text(phase, places)).join("\n")
      id = upload(ann, file, "unit={unit}").text_at("id")
      expect checked(ann, id).text_at("status") == status
      expect ann.get("/captures/{id}/curve").body == csv
    }
  })
}

test "an upload that doesn't name a unit before its file is refused, and nothing is kept"
    with scenarios {
  with_server(() => {
    (ann, samples) = (sign_up("ann"), "# ann's clock\n0\n55e-9\n-80e-9\n")
    interval = multipart.Part.field("interval_s", "1")
    mask = multipart.Part.field("mask", usual_mask)
    file = capture_file(samples)
    for refused in [
      post_form(ann, [interval, mask, file]),
      post_form(ann, [interval, mask, file, :field("unit", "s")]),
      upload(ann, samples, "unit="),
      upload(ann, samples, "unit=sec"),
      upload(ann, samples, "unit=NS"),
    ] {
      expect is_refused(refused, "bad_unit") and refused.contains("s, ms, us, ns or ps")
    }

    expect ann.get("/captures").int_at("captures.size") == 0
    expect count_files_containing("# ann's clock") == 0
  })
}

test "no other word is taken for a unit, even if it has one in it" (before: Text, after: Text)
    with scenarios {
  with_server(() => {
    ann = sign_up("ann")
    for word in unit_places.map(((unit, _)) => "{before}{unit}{after}") + [before] {
      is_unit = unit_places.any(((unit, _)) => unit == word)

      // The word may have spaces, so it can't be one of `upload`'s settings.
      reply = post_form(ann, [
        :field("interval_s", "1"),
        :field("mask", usual_mask),
        :field("unit", word),
        capture_file("0\n1\n"),
      ])
      expect is_refused(reply, "bad_unit") == not is_unit
    }
  })
}
