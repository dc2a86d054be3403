// Receiving a capture. Its file goes to disk as it arrives, so the form is never held in memory.
import error
import multipart
import server/attachments
import server/http { Accepted, Reply, Request, SignedIn }
import server/private_rows { Private }
import server/rules
import server/verbs { Verbs }
import ./access
import ./allowances { Allowed }
import ./capture_settings { Draft, Settings, bad_interval, bad_offset, bad_span }
import ./checks
import ./converter { Tally }
import ./offset
import ./replies { CaptureReply }
import ./sample_file
import ./state { Capture, database }
import ./verdict
import ./work_files
import ./work_folder

const max_form_bytes = 1 << 30
const max_field_bytes = 65_536  // A mask is kept in memory, and this is room for 1,000 breakpoints.

pub fn add_routes(edit router: http.Router<Text>) {
  // One chunk can end a run of 20 million missed readings, and filling that takes more CPU time.
  options = http.Options { max_body: max_form_bytes, stream_body: true, time_limit: 2h, cpu: 10s }
  router.with(options, group => group.write_stream("POST /captures", upload))
}

fn upload(caller: SignedIn<Text>, edit out: http.Stream, request: Request) {
  var form = multipart.form(request.header("content-type"), max_files: 1)
  form.max_total_field_bytes = max_field_bytes
  header = form.next_file(() => out.next_chunk(request))
  if header?.field_name != "capture" {
    fail sample_file.bad_capture("The form needs a file in the field capture.")
  }

  // These come first, so that a bad mask is refused without waiting for a large file.
  draft = capture_settings.from_form(edit form)
  early = form.field_count()
  reply = receive(
    caller,
    draft,
    none,
    edit form,
    parts => {
      chunk = parts.next_chunk(() => out.next_chunk(request))
      if chunk is none { capture_settings.require_one_sampling(edit parts) }
      chunk
    },
    parts => {
      capture_settings.require_no_query(request)
      capture_settings.require_none_unread(parts, early)
    },
  )

  out.send(Accepted(reply).respond())
}

// Makes a capture of the file that `next_chunk` takes from `input`, or refuses it and keeps
// nothing. `check_fields` is called at the file's end.
pub fn receive<I: Any>(
  caller: SignedIn<Text>,
  draft: Draft,
  recheck_of: Text?,
  edit input: I,
  next_chunk: fn(edit I) -> List<u8>? fails error.Error,
  check_fields: fn(I) fails error.Error,
) -> CaptureReply {
  work_file = work_folder.new_name()
  work_files.with_copy(
    work_file,
    draft.unit,
    draft.places(),
    edit input,
    next_chunk,
    (ended, tally) => {
      require_timeable(tally, draft)
      check_fields(ended)
      require_judgeable(tally, draft.settings())
    },
    source => store(caller, draft, recheck_of, work_file, source),
  ) catch e {
    if e.had_no_effect() { work_folder.discard(work_file) }
    fail e
  }
}

// Saves the file that `source` gives, and then its row and its check in one change.
fn store(
  caller: SignedIn<Text>,
  draft: Draft,
  recheck_of: Text?,
  work_file: Str,
  source: fn() -> List<u8>? fails error.Error,
) -> CaptureReply {
  attachments.create(
    rules.caller(caller),
    caller.id,
    database.upload_folder(),
    max_form_bytes,
    source,  // A failure here, even at the file's end, saves no row.
    database,
    (state, tx, file) => {
      used_bytes = tx.files.bytes_used_by(tx.user_id) + state.packed_bytes_of(tx.user_id)
      require_room(used_bytes, file.blob.size, Allowed.get().bytes_per_member)
      (id, settings) = (tx.new_id(), draft.settings())
      capture = Capture {
        file,
        unit: settings.unit,
        sampling: settings.sampling,
        mask: settings.mask,
        span: settings.options.span,
        removes_offset: settings.options.removes_offset,
        recheck_of,
        uploaded_at: tx.now,
        progress: :waiting(work_file),
      }

      state.captures.insert(access.writer_for(tx).key(id), Private(tx.user_id, capture))
      checks.schedule(edit tx, id, work_file)
      replies.capture(id, capture)
    },
  )
}

fn require_timeable(tally: Tally, draft: Draft) {
  if not draft.can_time(tally.in_file) {
    fail bad_interval("At this interval, the capture would last over 292 years.")
  }
}

fn require_judgeable(tally: Tally, settings: Settings) {
  if tally.judged < 2 { fail bad_span("The span needs at least two samples.") }
  if settings.options.removes_offset and tally.spread > offset.max_spread {
    fail bad_offset("The span's samples are over 500 s apart, so no offset can be removed.")
  }

  if not verdict.judges_any(tally.judged - 1, settings.sampling, settings.mask) {
    fail error.bad_request(
      "None of the capture's windows is within the mask.",
      code: "outside_mask",
    )
  }
}

fn require_room(used_bytes: Size, more_bytes: Size, quota: Size) {
  if used_bytes + more_bytes > quota {
    fail error.new(403, "Your captures take too much space. Delete some first.", code: "over_quota")
  }
}
