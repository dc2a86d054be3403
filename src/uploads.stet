// Receiving a capture. Its file goes to disk as it arrives, so the form is never held in memory.
import decimal
import error
import json
import multipart
import server/attachments
import server/http { Accepted, Reply, Request, SignedIn }
import server/private_rows { Private }
import server/rules
import server/verbs { Verbs }
import ./access
import ./allowances { Allowed }
import ./checks
import ./mask { Breakpoint, Mask, Refusal }
import ./replies { CaptureReply }
import ./sample_file
import ./state { Capture, database }
import ./units { Interval, Rate, Sampling, Seconds, Unit }
import ./verdict
import ./work_files

const max_form_bytes = 1 << 30
const max_field_bytes = 65_536  // A mask is kept in memory, and this is room for 1,000 breakpoints.

pub fn add_routes(edit router: http.Router<Text>) {
  options = http.Options { max_body: max_form_bytes, stream_body: true, time_limit: 2h }
  router.with(options, group => group.write_stream("POST /captures", upload))
}

fn upload(caller: SignedIn<Text>, edit out: http.Stream, request: Request) {
  var form = multipart.form(request.header("content-type"), max_files: 1)
  form.max_total_field_bytes = max_field_bytes
  header = form.next_file(() => out.next_chunk(request))
  if header?.field_name != "capture" {
    fail sample_file.bad_capture("The form needs a file in the field capture.")
  }

  // These come first, so that a bad mask is refused without waiting for a large file.
  sampling = read_sampling(edit form)
  mask = read_mask(form.field_so_far("mask"))
  unit = read_unit(edit form)

  work_file = work_files.new_name()
  reply = work_files.with_copy(
    work_file,
    unit,
    () => {
      chunk = form.next_chunk(() => out.next_chunk(request))

      // A form mustn't have both an interval and a rate, even if one of them follows its file.
      if chunk is none { _ = read_sampling(edit form) }
      chunk
    },
    count => require_judgeable(count - 1, sampling, mask),
    source => store(caller, unit, sampling, mask, work_file, source),
  ) catch e {
    if e.had_no_effect() { work_files.discard(work_file) }
    fail e
  }

  out.send(Accepted(reply).respond())
}

// Saves the file that `source` gives, and then its row and its check in one change.
fn store(
  caller: SignedIn<Text>,
  unit: Unit,
  sampling: Sampling,
  mask: Mask,
  work_file: Str,
  source: fn() -> List<u8>? fails error.Error,
) -> CaptureReply {
  attachments.create(
    rules.caller(caller),
    caller.id,
    database.upload_folder(),
    max_form_bytes,
    source,  // A failure here, even at the file's end, saves no row.
    database,
    (state, tx, file) => {
      used_bytes = tx.files.bytes_used_by(tx.user_id) + state.packed_bytes_of(tx.user_id)
      require_room(used_bytes, file.blob.size, Allowed.get().bytes_per_member)
      id = tx.new_id()
      capture = Capture {
        file,
        unit,
        sampling,
        mask,
        uploaded_at: tx.now,
        progress: :waiting(work_file),
      }

      state.captures.insert(access.writer_for(tx).key(id), Private(tx.user_id, capture))
      checks.schedule(edit tx, id, work_file)
      replies.capture(id, capture)
    },
  )
}

// `field_so_far` fails if a field is repeated, or isn't UTF-8.
fn read_sampling(edit form: multipart.Reader) -> Sampling {
  rate_field = form.field_so_far("rate_hz") catch _ { fail bad_rate() }
  match (form.field_so_far("interval_s"), rate_field) {
    (some(interval), none) => :interval(read_interval(interval))
    (none, some(rate)) => :rate(read_rate(rate))
    else => fail bad_interval(
      "The form needs either interval_s or rate_hz, before its file, and not both."
    )
  }
}

fn read_rate(text: Str) -> Rate {
  Rate.of(decimal.read(text.trim(), 0) else fail bad_rate()) else fail bad_rate()
}

fn read_interval(text: Str) -> Interval {
  if Seconds.read(text.trim()) is some(seconds) and seconds > 0 { return seconds }
  fail bad_interval("interval_s must be a positive number with at most 9 decimal places.")
}

fn read_mask(field: Str?) -> Mask {
  text = field else fail bad_mask("The form needs the field mask, before its file.")
  breakpoints = json.decode_strict<List<Breakpoint>>(text) catch _ {
    fail bad_mask(
      "mask must be a JSON list of breakpoints, each with the numbers tau_s (up to 9 decimal places) and limit_ns (up to 6)."
    )
  }

  Mask(breakpoints) catch refusal { fail bad_mask(explain(refusal)) }
}

fn explain(refusal: Refusal) -> error.Sentence {
  match refusal {
    :empty => "The mask has no breakpoints."
    :tau_not_positive => "Each tau_s must be positive."
    :tau_not_increasing => "Each tau_s must be greater than the one before it."
    :limit_not_positive => "Each limit_ns must be positive."
  }
}

// A file can't say what its unit is, so there's no default.
fn read_unit(edit form: multipart.Reader) -> Unit {
  field = form.field_so_far("unit") catch _ { fail bad_unit() }  // It's repeated, or isn't UTF-8.
  Unit.from_name(field else fail bad_unit()) else fail bad_unit()
}

fn require_judgeable(longest_window: Size, sampling: Sampling, mask: Mask) {
  if not units.has_tau(longest_window, sampling) {
    fail bad_interval("At this interval, the capture would last over 292 years.")
  }

  if not verdict.judges_any(longest_window, sampling, mask) {
    fail error.bad_request(
      "None of the capture's windows is within the mask.",
      code: "outside_mask",
    )
  }
}

fn require_room(used_bytes: Size, more_bytes: Size, quota: Size) {
  if used_bytes + more_bytes > quota {
    fail error.new(403, "Your captures take too much space. Delete some first.", code: "over_quota")
  }
}

fn bad_interval(take reason: error.Sentence) -> error.Error {
  error.bad_request(reason, code: "bad_interval")
}

fn bad_rate() -> error.Error {
  bad_interval("rate_hz must be one whole number from 1 to 1000000.")
}

fn bad_mask(take reason: error.Sentence) -> error.Error {
  error.bad_request(reason, code: "bad_mask")
}

fn bad_unit() -> error.Error {
  error.bad_request(
    "The form needs one field unit, before its file: s, ms, us, ns or ps.",
    code: "bad_unit",
  )
}
