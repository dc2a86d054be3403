// Which refusal a request gets if it has several faults. NOTES.md has the whole order.
import multipart
import server/scenarios
import ./helpers {
  capture_file, file_of, is_refused, judged, names_bad_field, padded, post_form, recheck, settling,
  sign_up, upload, usual_mask, with_server,
}

test "a bad interval or mask is reported before a bad unit" with scenarios {
  with_server(() => {
    ann = sign_up("ann")
    expect is_refused(upload(ann, "0\n1\n", "interval_s=0 unit=sec"), "bad_interval")
    expect is_refused(upload(ann, "0\n1\n", "mask=[] unit=sec"), "bad_mask")
  })
}

test "a bad interval, mask or unit is reported before a bad span, offset or field" with scenarios {
  with_server(() => {
    ann = sign_up("ann")
    for fault in ["from_s=-1", "from_s=7", "remove_offset=yes", "form_s=2"] {
      for (first, code) in [
        ("interval_s=0", "bad_interval"),
        ("interval_s=9e9", "bad_interval"),
        ("mask=[]", "bad_mask"),
        ("unit=sec", "bad_unit"),
      ] {
        expect is_refused(upload(ann, settling, "{fault} {first}"), code)
      }

      expect is_refused(upload(ann, settling, fault, [:field("rate_hz", "2")]), "bad_interval")
    }
  })
}

test "a bad line is reported before a fault that comes later in the form" with scenarios {
  with_server(() => {
    file = capture_file("0\nx\n{padded(["1", "2"]).first_bytes(100_000)}")
    parts: List<multipart.Part> = [
      :field("interval_s", "1"),
      :field("mask", usual_mask),
      :field("unit", "ns"),
      file,
      file,
    ]
    expect post_form(sign_up("ann"), parts).contains("Line 2 ")
  })
}

test "a bad field or value is reported before a span that's too short" with scenarios {
  with_server(() => {
    ann = sign_up("ann")
    for (settings, code) in [
      ("from_s=7", "bad_span"),
      ("from_s=7 remove_offset=yes", "bad_offset"),
      ("from_s=-1 remove_offset=yes", "bad_span"),
      ("from_s=-1 remove_offset=yes colour=1", "bad_field"),
    ] {
      expect is_refused(upload(ann, file_of("0 1 2 3 4"), settings), code)
    }
  })
}

test "a rate after the file is reported after a bad line, unless that has no ending"
    with scenarios {
  with_server(() => {
    ann = sign_up("ann")
    for (file, code) in [
      ("0\nx\n", "bad_capture"),
      ("0\nx", "bad_interval"),
      ("0\n", "bad_interval"),
    ] {
      expect is_refused(upload(ann, file, late: [:field("rate_hz", "2")]), code)
    }
  })
}

// A value of none is a name with no `=`.
type Query = List<(Text, Text?)> where it.size <= 3 and it.all(((name, _)) => name != "")

test "any query is refused as an unknown field would be, whatever else is wrong" (query: Query)
    with scenarios {
  sent = "?"
    + query
      .map(((name, value)) => {
        name.percent_encode() + (value.map(it => "={it.percent_encode()}") else "")
      })
      .join("&")

  with_server(() => {
    ann = sign_up("ann")
    id = judged(ann, settling).text_at("id")
    for (settings, changes, is_first) in [
      ("", `{}`, false),
      ("interval_s=9e9", `{"interval_s": 9e9}`, true),
      ("mask=[]", `{"mask": []}`, true),
      ("unit=sec", `{"unit": "sec"}`, true),
      ("form_s=2", `{"form_s": 2}`, false),
      ("from_s=7", `{"from_s": 7}`, false),
      ("remove_offset=1", `{"remove_offset": 1}`, false),
      ("interval_s=5", `{"interval_s": 5}`, false),
    ] {
      plain = upload(ann, settling, settings)
      for reply in [upload(ann, settling, settings, query: sent), recheck(ann, id, changes, sent)] {
        if query.first() is some((name, _)) and not is_first {
          expect names_bad_field(reply, name)
        } else {
          expect reply.status() == plain.status()
          expect reply.status() == 202 or reply.text_at("error") == plain.text_at("error")
        }
      }
    }

    expect is_refused(upload(ann, "{settling}x\n", query: sent), "bad_capture")
    expect recheck(ann, "missing", `{}`, sent).status() == 404
    expect ann.get("/captures").int_at("captures.size") == if query.is_empty() { 4 } else { 2 }
  })
}
