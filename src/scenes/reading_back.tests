// Listing captures, and downloading their curves.
import server/scenarios { becomes_true, power_loss, set_disk_fault, start }
import ../allowances { Allowed }
import ./helpers {
  checked, count_curve_files, curve_heading, is_refused, no_packing, sign_up, upload, with_server,
}

test "captures are listed newest first, a page at a time" with scenarios {
  with_server(() => {
    ann = sign_up("ann")
    ids = [1, 2, 3].map(phase => upload(ann, "0\n{phase}").text_at("id"))
    expect is_refused(upload(ann, "0\n"), "bad_capture")

    first = ann.get("/captures?limit=2")
    expect [first.text_at("captures.0.id"), first.text_at("captures.1.id")] == [ids[2], ids[1]]
    last = ann.get("/captures?from={first.text_at("next")}")
    expect last.int_at("captures.size") == 1 and last.text_at("captures.0.id") == ids[0]
    expect last.json_at("next") == "null"
  })
}

test "a page has from 1 to 200 captures" with scenarios {
  with_server(() => {
    ann = sign_up("ann")
    expect ann.get("/captures?limit=200").status() == 200
    for limit in [0, 201] {
      refused = ann.get("/captures?limit={limit}")
      expect refused.status() == 400 and refused.text_at("field") == "limit"
    }
  })
}

test "the curve has every window, and outlasts a power loss" with scenarios {
  with_server(() => {
    ann = sign_up("ann")
    id = upload(ann, "0\n1\n3\n6\n7.25\n", "interval_s=0.5").text_at("id")
    _ = checked(ann, id)
    power_loss()
    start([])

    lines = [
      "window,tau_s,mtie_ns,limit_ns",
      "1,0.500000000,3.000000,",
      "2,1.000000000,5.000000,10.000000",
      "3,1.500000000,6.250000,15.000000",
      "4,2.000000000,7.250000,20.000000",
    ]

    expect ann.get("/captures/{id}/curve").body.lines() == lines
  })
}

test "a curve's download can be resumed anywhere" with scenarios {
  with_server(() => {
    ann = sign_up("ann")
    id = upload(ann, List.filled_by(4_200, at => "{at}").join("\n")).text_at("id")
    _ = checked(ann, id)
    path = "/captures/{id}/curve"
    whole = ann.get(path)
    (csv, etag) = (whole.body, whole.header("etag"))
    expect csv.lines().size == 4_200 and whole.header("content-type") == "text/csv"

    // The curve's second piece begins at this row.
    seam = csv.find_bytes("\n4096,") else panic("each window has a row")
    resuming = ann.with_header("if-range", etag)
    for (from, to) in [(0, 5), (70_000, seam + 1), (seam, seam + 2), (seam + 1, csv.size)] {
      part = resuming.with_header("range", "bytes={from}-{to - 1}").get(path)
      expect part.status() == 206 and part.body == csv[from..to]
      expect part.header("content-range") == "bytes {from}-{to - 1}/{csv.size}"
    }

    expect resuming.with_header("range", "bytes={csv.size}-").get(path).status() == 416
    expect ann.with_header("range", "bytes=5-").get(path).body == csv
    expect ann.with_header("if-none-match", etag).get(path).status() == 304
    expect ann.with_header("if-match", `"other"`).get(path).status() == 412
  })
}

test "there's no curve until the check has been saved" with scenarios {
  with_server(() => {
    ann = sign_up("ann")
    set_disk_fault(:slow(2s))
    id = upload(ann, "0\n1\n").text_at("id")
    expect ann.get("/captures/{id}/curve").status() == 409
  })
}

test "a curve that's saved as a file has the rows of all its pieces"
    with scenarios, Allowed = no_packing {
  with_server(() => {
    ann = sign_up("ann")
    id = upload(ann, List.filled_by(4_200, at => "{at}").join("\n")).text_at("id")
    expect checked(ann, id).text_at("status") == "passed" and count_curve_files() == 1

    var csv: Text = "{curve_heading}\n"
    for window in 1..4_200 {
      limit = if window <= 4 { "{window}0.000000" } else { "" }
      csv.add("{window},{window}.000000000,{window}.000000,{limit}\n")
    }

    expect ann.get("/captures/{id}/curve").body == csv
    expect sign_up("bo").get("/captures/{id}/curve").status() == 404
    expect ann.delete("/captures/{id}").status() == 204
    expect becomes_true(10m, () => count_curve_files() == 0)
  })
}
