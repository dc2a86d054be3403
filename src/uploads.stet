// The route for a new capture. Its file goes to disk as it arrives, so the form is never held in
// memory.
import multipart
import server/http { Accepted, Reply, Request, SignedIn }
import server/verbs { Verbs }
import ./capture_settings
import ./intake { Field }
import ./sample_file

const max_field_bytes = 65_536  // A mask is kept in memory, and this is room for 1,000 breakpoints.

pub fn add_routes(edit router: http.Router<Text>) {
  // One chunk can end a run of 20 million missed readings, and filling that takes more CPU time.
  options = http.Options { max_body: intake.max_bytes, stream_body: true, time_limit: 2h, cpu: 10s }
  router.with(options, group => group.write_stream("POST /captures", upload))
}

fn upload(caller: SignedIn<Text>, edit out: http.Stream, request: Request) {
  var form = multipart.form(request.header("content-type"), max_files: 1)
  form.max_total_field_bytes = max_field_bytes
  header = form.next_file(() => out.next_chunk(request))
  if header?.field_name != "capture" {
    fail sample_file.bad_capture("The form needs a file in the field capture.")
  }

  // These come first, so that a bad mask is refused without waiting for a large file.
  draft = capture_settings.from_form(edit form)
  early = form.field_count()
  reply = intake.receive(caller, request, draft, recheck_of: none, () => {
    if form.next_chunk(() => out.next_chunk(request)) is some(text) { return :chunk(text) }
    capture_settings.require_one_sampling(edit form)
    :end(fields_of(form, early))
  })

  out.send(Accepted(reply).respond())
}

// Call this at the form's end. `early` is how many fields came before its file.
fn fields_of(form: multipart.Reader, early: Int) -> List<Field> {
  sent = (copy form).finish_as_bytes()
  List.filled_by(sent.size, at => Field { name: sent[at].0, is_late: at >= early })
}
