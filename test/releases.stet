// The data that earlier releases left, and what they answered about it, for old_data.stet to check.
//
// Each folder is the DATA that one commit left, without its reserve of disk space. Never change
// one, or make it again with a later build.
import codec
import json { Json }
import sha256

const first_release_files = embed "first_release/"
const before_units_files = embed "before_units/"
const before_spans_files = embed "before_spans/"
const before_gaps_files = embed "before_gaps/"
const before_left_out_files = embed "before_left_out/"

pub data Release { files: [(Str, [u8])], answers: List<Answer> }

// A capture, as its release showed it once it was checked. Each is in nanoseconds, under the mask
// (1 s, 10 ns) to (4 s, 40 ns).
pub data Answer {
  id: Text,
  was_pending: Bool = false,  // The release was killed before it checked this one.
  uploaded_at: Text,
  file: Text,
  interval_s: Seconds = 1,
  from_s: Seconds? = none,
  to_s: Seconds? = none,
  status: Text,
  samples: Int,
  left_out: Int = 0,  // No such release counted these, so only a recheck shows them.
  covers_mask: Bool,
  offset_ppb: Millionths? = none,
  worst: Worst,
  curve_hash: Text,
}

pub type Seconds = Decimal(9)
pub type Millionths = Decimal(6)

pub data Worst is Json {
  window: Int = 1,
  tau_s: Seconds = 1,
  mtie_ns: Millionths,
  limit_ns: Millionths = 10,
  starts_at_s: Seconds,
}

pub fn hash_of(csv: [u8]) -> Text { codec.hex(sha256.sha256(csv)) }

// The curve with these errors, at an interval of 1 s.
fn curve_with(errors: [Int]) -> Text {
  var csv: Text = "window,tau_s,mtie_ns,limit_ns\n"
  for at, error in errors {
    window = at + 1
    csv.add("{window},{window}.000000000,{error}.000000,{window}0.000000\n")
  }

  csv
}

const example_curve = """
  window,tau_s,mtie_ns,limit_ns
  1,0.500000000,10.500000,
  2,1.000000000,16.500000,10.000000
  3,1.500000000,21.500000,15.000000
  4,2.000000000,21.500000,20.000000
  5,2.500000000,21.500000,25.000000
  6,3.000000000,21.500000,30.000000

  """

// The capture in README.md, as the first release had it.
pub const example = Answer {
  id: "06647b972973192f931d8282c7775da7",
  uploaded_at: "2027-01-07T14:24:00.095Z",
  file: "0\n1\n2\n-3\n-9\n-19.5\n-18\n",
  interval_s: 0.5,
  status: "failed",
  samples: 7,
  covers_mask: false,
  worst: Worst { window: 2, mtie_ns: 16.5, starts_at_s: 1.5 },
  curve_hash: hash_of(example_curve),
}

// Commit c7f74a2, when a curve was a file of CSV.
const first_release = Release { files: first_release_files, answers: [example] }

// Commit 6a18cee, before an upload had a unit or a rate.
const before_units = Release {
  files: before_units_files,
  answers: [
    Answer {
      ..example,
      id: "06647de7c6f00127cf835c1235ebf55e",
      uploaded_at: "2027-01-07T17:09:42.528Z",
    },
    Answer {
      id: "06647de7c6fbb89c3f34276417d0d776",
      was_pending: true,
      uploaded_at: "2027-01-07T17:09:42.531Z",
      file: "0\n".repeat(60) + "10.2\n".repeat(61),
      interval_s: 0.033333333,
      status: "passed",
      samples: 121,
      covers_mask: false,
      worst: Worst {
        window: 31,
        tau_s: 1.033333323,
        mtie_ns: 10.2,
        limit_ns: 10.333333,
        starts_at_s: 0.966666657,
      },
      curve_hash: "a0cb112a5989243c3ddc3a958831a41b8b5c8eb174b2ddef56767ee47791a99e",
    },
  ],
}

pub const seconds_sent_as_ns = Answer {
  id: "06647eb040b7011489c29e9590c8427b",
  uploaded_at: "2027-01-07T18:05:45.952Z",
  file: "0\n55e-9\n-80e-9\n",
  status: "passed",
  samples: 3,
  covers_mask: false,
  worst: Worst { mtie_ns: 0, starts_at_s: 0 },
  curve_hash: hash_of(curve_with([0, 0])),
}

// Commit 6f67cc1, before spans, offsets and rechecks.
pub const before_spans = Release { files: before_spans_files, answers: [seconds_sent_as_ns] }

// Commit 50af501, before `nan` was taken for a missed reading.
const before_gaps = Release {
  files: before_gaps_files,
  answers: [
    Answer {
      id: "06647fbf254191967497b37782ca16d8",
      uploaded_at: "2027-01-07T19:21:30.778Z",
      file: "500\n200\n3\n0\n8\n2\n5\n90\n",
      from_s: 2,
      to_s: 6,
      status: "passed",
      samples: 5,
      covers_mask: true,
      worst: Worst { mtie_ns: 8, starts_at_s: 3 },
      curve_hash: hash_of(curve_with([8, 8, 8, 8])),
    },
    Answer {
      id: "06647fbf29e8f8c92ea3c26e11276b43",
      was_pending: true,
      uploaded_at: "2027-01-07T19:21:31.083Z",
      file: "900\n300\n0\n21\n46\n61\n80\n",
      from_s: 2,
      status: "passed",
      samples: 5,
      covers_mask: true,
      offset_ppb: 20,
      worst: Worst { mtie_ns: 5, starts_at_s: 3 },
      curve_hash: hash_of(curve_with([5, 6, 6, 6])),
    },
  ],
}

const dead_counter = Answer {
  id: "066482c4e7af2106db1ab458340a3d36",
  uploaded_at: "2027-01-07T22:57:52.308Z",
  file: "0\n1\n2\n3\n4\n" + "nan\n".repeat(995),
  status: "passed",
  samples: 5,
  left_out: 995,
  covers_mask: true,
  worst: Worst { mtie_ns: 1, starts_at_s: 0 },
  curve_hash: hash_of(curve_with([1, 2, 3, 4])),
}

// Commit 253a46a, before a result had `left_out`.
const before_left_out = Release {
  files: before_left_out_files,
  answers: [
    dead_counter,
    Answer {
      ..dead_counter,
      id: "066482c4eb0e6807ae9f4b172a9c058c",
      was_pending: true,
      uploaded_at: "2027-01-07T22:57:52.529Z",
    },
  ],
}

pub const all = [first_release, before_units, before_spans, before_gaps, before_left_out]
