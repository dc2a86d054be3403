// Which lines of a capture's file are read, and which refuse it.
import io
import server/scenarios { count_files_containing }
import ./helpers {
  checked, expect_nothing_kept, file_of, is_refused, judged, outcome, padded, sign_up, upload,
  with_server, work_folder,
}

test "a capture with a bad line is refused" with scenarios {
  with_server(() => {
    refused = upload(sign_up("ann"), "0\n1\nlost lock")
    expect refused.status() == 400 and refused.contains("Line 3")
  })
}

test "a long capture is read in chunks, and a bad line in any of them refuses it" with scenarios {
  with_server(() => {
    ann = sign_up("ann")
    id = upload(ann, padded(["0", "4", "7.5"])).text_at("id")
    expect checked(ann, id).json_at("result.worst.mtie_ns") == "4.000000"
    expect upload(ann, padded(["x", "4", "7"])).contains("Line 1 ")
    expect upload(ann, padded(["0", "x", "7"])).contains("Line 302 ")
    expect upload(ann, padded(["0", "4", "x"])).contains("Line 603 ")
    expect ann.get("/captures").int_at("captures.size") == 1
    expect io.list_names(work_folder).is_empty()
  })
}

test "a file with under two readings, or any other word, is refused" with scenarios {
  with_server(() => {
    ann = sign_up("ann")
    for words in ["nan 5 nan", "nan nan", "0 inf 1", "0 nan1 1", "0 --nan 1", "0 n/a 1"] {
      expect is_refused(upload(ann, file_of(words)), "bad_capture")
      expect count_files_containing(file_of(words)) == 0
    }

    expect_nothing_kept(ann)
  })
}

test "a bare CR doesn't end a comment, and CR LF does" with scenarios {
  with_server(() => {
    (ann, file) = (sign_up("ann"), "0\n# relock\r99\n0\n0\n0\n0\n")
    expect outcome(judged(ann, file)) == "passed, 5 samples, 0 ns at window 1 from 0 s"
    expect outcome(judged(ann, file.replace("\r", "\r\n")))
      == "failed, 6 samples, 99 ns at window 1 from 0 s"
  })
}

test "a last line that's cut off is judged as it stands" with scenarios {
  with_server(() => {
    expect outcome(judged(sign_up("ann"), "0\n1.2e-9\n1.2", "unit=s"))
      == "failed, 3 samples, 1199999998.8 ns at window 1 from 1 s"
  })
}
