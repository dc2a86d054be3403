// The way in for a new capture, whether it's an upload or a recheck. It may be refused at four
// points, which come in this order:
// 1. Before the file, src/capture_settings.stet refuses a bad interval or rate, mask or unit.
// 2. As the file arrives, the Converter refuses a bad line or too few readings, and
//    src/uploads.stet refuses a form that goes on to have both an interval and a rate.
// 3. At the file's end, `require_acceptable` tests the rest of the request, in order.
// 4. In the change that saves the capture, `require_room` tests the quota.
import error
import url
import server/attachments
import server/http { Request, SignedIn }
import server/private_rows { Private }
import server/rules
import server/saved_state { Tx }
import ./access
import ./allowances { Allowed }
import ./capture_settings { Draft, Name, Settings, bad_interval, bad_offset, bad_span }
import ./checks
import ./converter { Converter, Tally }
import ./offset
import ./replies { CaptureReply }
import ./state { Capture, State, database }
import ./verdict
import ./work_files
import ./work_folder

pub const max_bytes = 1 << 30

// The file's next bytes, or its end. Only by then are all of a form's fields known.
pub type Arrival = chunk(List<u8>) | end(List<Field>)

// A field of the request's body. It's late if it followed the file.
pub data Field { name: Text, is_late: Bool = false }

// Makes a capture of the file that `next` gives, or refuses it and keeps nothing. Each chunk goes
// to the stored file as it is, and to the work file once it's been converted.
pub fn receive(
  caller: SignedIn<Text>,
  request: Request,
  draft: Draft,
  recheck_of: Text?,
  next: fn() -> Arrival fails error.Error,
) -> CaptureReply {
  work_file = work_folder.new_name()
  var converter = Converter(draft.unit, draft.places())
  work_files.create(
    work_file,
    write => attachments.create(
      rules.caller(caller),
      caller.id,
      database.upload_folder(),
      max_bytes,

      // A failure here, even at the file's end, saves no row.
      () => match next() {
        :chunk(text) => {
          converter.next(text, packed => write(:samples(packed)))
          some(text)
        }
        :end(fields) => {
          converter.next(none, packed => write(:samples(packed)))
          require_acceptable(request, draft, fields, converter.tally())
          write(:end(converter.last_bytes(), converter.gaps()))
          none
        }
      },
      database,
      (state, tx, file) => {
        Settings { sampling, mask, unit, options } = draft.settings()
        add_capture(edit state, edit tx, work_file, Capture {
          file,
          unit,
          sampling,
          mask,
          span: options.span,
          removes_offset: options.removes_offset,
          recheck_of,
          uploaded_at: tx.now,
          progress: :waiting(work_file),
        })
      },
    ),
  )
}

fn require_acceptable(request: Request, draft: Draft, fields: [Field], tally: Tally) {
  if not draft.can_time(tally.in_file) {
    fail bad_interval("At this interval, the capture would last over 292 years.")
  }

  require_no_query(request)
  for field in fields {
    if Name.from_name(field.name) is none { fail bad_field(field.name, "There's no such setting.") }
    if field.is_late {
      fail bad_field(field.name, "This field has to come before the file.")
    }
  }

  settings = draft.settings()  // This refuses a bad `from_s`, `to_s` or `remove_offset`.
  if tally.judged < 2 { fail bad_span("The span needs at least two samples.") }
  if settings.options.removes_offset and tally.spread > offset.max_spread {
    fail bad_offset("The span's samples are over 500 s apart, so no offset can be removed.")
  }

  if not verdict.judges_any(tally.judged - 1, settings.sampling, settings.mask) {
    fail error.bad_request(
      "None of the capture's windows is within the mask.",
      code: "outside_mask",
    )
  }
}

// No setting is read from a URL, so one that's put there mustn't pass unseen.
fn require_no_query(request: Request) {
  (_, query) = request.target().cut('?')
  if url.parse_query(query else return).first() is some(param) {
    fail bad_field(param.name, "A setting goes in the request's body, and not in its URL.")
  }
}

fn bad_field(name: Str, take reason: error.Sentence) -> error.Error {
  error.with_field(error.bad_request(reason, code: "bad_field"), name)
}

// Saves a capture's row and its check, in one change.
fn add_capture(edit state: State, edit tx: Tx, work_file: Str, capture: Capture) -> CaptureReply {
  used_bytes = tx.files.bytes_used_by(tx.user_id) + state.packed_bytes_of(tx.user_id)
  require_room(used_bytes, capture.file.blob.size, Allowed.get().bytes_per_member)
  id = tx.new_id()
  state.captures.insert(access.writer_for(tx).key(id), Private(tx.user_id, capture))
  checks.schedule(edit tx, id, work_file)
  replies.capture(id, capture)
}

fn require_room(used_bytes: Size, more_bytes: Size, quota: Size) {
  if used_bytes + more_bytes > quota {
    fail error.new(403, "Your captures take too much space. Delete some first.", code: "over_quota")
  }
}
