// Receiving a capture. Its file goes to disk as it arrives, so the form is never held in memory.
import json { Json }
import multipart
import server/attachments
import server/http { Accepted, Reply, Request, SignedIn }
import server/private_rows { Private }
import server/rules
import server/verbs { Verbs }
import ./access
import ./sample_file
import ./state { Capture, database }

const max_form_bytes = 1 << 30

pub fn add_routes(edit router: http.Router<Text>) {
  options = http.Options { max_body: max_form_bytes, stream_body: true, time_limit: 2h }
  router.with(options, group => group.write_stream("POST /captures", upload))
}

data Uploaded is Json { id: Text }

fn upload(caller: SignedIn<Text>, edit out: http.Stream, request: Request) {
  var form = multipart.form(request.header("content-type"), max_files: 1)
  header = form.next_file(() => out.next_chunk(request))
  if header?.field_name != "capture" {
    fail sample_file.bad_capture("The form needs a file in the field capture.")
  }

  var samples = sample_file.Reader()
  id = attachments.create(
    rules.caller(caller),
    caller.id,
    database.upload_folder(),
    max_form_bytes,
    // A failure here, even at the file's end, leaves nothing stored.
    () => {
      chunk = form.next_chunk(() => out.next_chunk(request))
      if chunk is some(bytes) {
        samples.add(bytes, _ => {})
      } else {
        samples.finish(_ => {})
      }

      chunk
    },
    database,
    (state, tx, file) => {
      id = tx.new_id()
      capture = Capture { file, uploaded_at: tx.now }
      state.captures.insert(access.writer_for(tx).key(id), Private(tx.user_id, capture))
      id
    },
  )

  out.send(Accepted(Uploaded { id }).respond())
}
