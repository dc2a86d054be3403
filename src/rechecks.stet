// Checking a stored capture again, with other settings. Its file takes the same way in as an
// upload's, so the new capture has a copy of its own, and shares nothing with the original.
import error
import json
import server/http { Accepted, Later, Request, SignedIn }
import server/verbs { Verbs }
import ./capture_settings
import ./captures
import ./intake { Field }
import ./replies { CaptureReply }
import ./stored_files

pub fn add_routes(edit router: http.Router<Text>) {
  router.with(
    http.Options { time_limit: 2h },
    group => group.write("POST /captures/:id/recheck", recheck),
  )
}

fn recheck(
  caller: SignedIn<Text>,
  request: Request,
  id: Str,
  body: Later<json.Doc>,
) -> Accepted<CaptureReply> {
  original = captures.find(caller, request, id)
  changes = body.read()
  draft = capture_settings.for_recheck(original, changes.root())
  var file = stored_files.open(original.file, original.uploaded_at) else {
    _ = captures.find(caller, request, id)  // It's 404 if the original has just been deleted.
    fail error.failed("a capture's stored file is missing or damaged", :damaged, :store)
  }

  reply = intake.receive(caller, request, draft, recheck_of: id, () => {
    if file.next_chunk() is some(text) { :chunk(text) } else { :end(fields_of(changes.root())) }
  })

  Accepted(reply)
}

fn fields_of(changes: json.Node) -> List<Field> {
  members = changes.as_object() else panic("`for_recheck` has read it")
  members.map(member => Field { name: member.name })
}
