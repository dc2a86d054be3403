// Each setting has to be known and in its place, so that none is ignored.
import multipart
import server/scenarios { anonymous, count_files_containing }
import ./helpers {
  capture_file, checked, expect_nothing_kept, file_of, is_refused, names_bad_field, outcome,
  post_form, recheck, rejudged, settling, sign_up, upload, usual_mask, with_server,
}

test "an upload needs a member, and a form with a capture" with scenarios {
  with_server(() => {
    ann = sign_up("ann")
    expect upload(ann, "0\n1\n").status() == 202
    expect upload(anonymous(), "0\n1\n").status() == 401
    expect is_refused(post_form(ann, [:field("capture", "0\n1\n")]), "bad_capture")
    expect ann.post("/captures", `{}`).status() == 415
  })
}

test "the settings come once, before the file" with scenarios {
  with_server(() => {
    ann = sign_up("ann")
    interval = multipart.Part.field("interval_s", "1")
    mask = multipart.Part.field("mask", usual_mask)
    unit = multipart.Part.field("unit", "ns")
    file = capture_file("0\n1\n")
    expect post_form(ann, [unit, mask, interval, file]).status() == 202
    expect is_refused(post_form(ann, [unit, interval, file, mask]), "bad_mask")
    expect is_refused(post_form(ann, [unit, mask, file]), "bad_interval")
    expect is_refused(post_form(ann, [unit, mask, interval, unit, file]), "bad_unit")
    expect post_form(ann, [unit, mask, interval, file, mask]).status() == 400
    expect post_form(ann, [unit, mask, interval, file, :field("unit", "s")]).status() == 400
    expect post_form(ann, [unit, mask, interval, file, file]).status() == 413
  })
}

test "a field that's unknown or late is refused by name, and nothing is kept" with scenarios {
  with_server(() => {
    ann = sign_up("ann")
    expect names_bad_field(upload(ann, settling, "form_s=2"), "form_s")
    expect names_bad_field(upload(ann, settling, "from_s=2 To_s=6"), "To_s")
    for name in ["from_s", "to_s", "remove_offset", "colour"] {
      expect names_bad_field(upload(ann, settling, late: [:field(name, "2")]), name)
    }

    expect names_bad_field(upload(ann, settling, "from_s=2", [:field("from_s", "3")]), "from_s")

    // The misspelling is why the span is too short.
    expect names_bad_field(upload(ann, settling, "from_s=7 rate=2"), "rate")
    expect_nothing_kept(ann)
  })
}

test "a setting in the URL is refused by name, and nothing is kept" with scenarios {
  with_server(() => {
    (ann, file) = (sign_up("ann"), file_of("0 1 2 3 4 99"))
    expect names_bad_field(upload(ann, file, query: "?to_s=4"), "to_s")
    expect names_bad_field(upload(ann, file, query: "?nonsense&to_s=4"), "nonsense")
    expect_nothing_kept(ann)
    expect count_files_containing(file) == 0

    id = upload(ann, file, query: "?").text_at("id")
    expect outcome(checked(ann, id)) == "failed, 6 samples, 95 ns at window 1 from 4 s"
    expect names_bad_field(recheck(ann, id, `{}`, "?to_s=4"), "to_s")
    expect ann.get("/captures").int_at("captures.size") == 1 and count_files_containing(file) == 1
    expect rejudged(ann, id, `{"to_s": 4}`).text_at("status") == "passed"
    expect ann.get("/captures?limit=1").int_at("captures.size") == 1
  })
}

test "a query parameter is refused by its decoded name, or by none if that's empty" with scenarios {
  with_server(() => {
    (ann, file) = (sign_up("ann"), file_of("0 1 2 3 4"))
    expect names_bad_field(upload(ann, file, query: "?to%5Fs=4"), "to_s")
    nameless = upload(ann, file, query: "?=4")
    expect is_refused(nameless, "bad_field") and not nameless.body.contains(`"field"`)
  })
}
