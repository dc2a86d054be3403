// Checking a stored capture again, with other settings. Its file takes the same way in as an
// upload's, so the new capture has a copy of its own, and shares nothing with the original.
import error
import json
import server/http { Accepted, Later, Request, SignedIn }
import server/verbs { Verbs }
import ./capture_settings
import ./captures
import ./replies { CaptureReply }
import ./stored_files
import ./uploads

pub fn add_routes(edit router: http.Router<Text>) {
  router.with(
    http.Options { time_limit: 2h },
    group => group.write("POST /captures/:id/recheck", recheck),
  )
}

fn recheck(
  caller: SignedIn<Text>,
  request: Request,
  id: Str,
  body: Later<json.Doc>,
) -> Accepted<CaptureReply> {
  original = captures.find(caller, request, id)
  changes = body.read()
  draft = capture_settings.for_recheck(original, changes.root())
  var file = stored_files.open(original.file, original.uploaded_at) else {
    _ = captures.find(caller, request, id)  // It's 404 if the original has just been deleted.
    fail error.failed("a capture's stored file is missing or damaged", :damaged, :store)
  }

  Accepted(
    uploads.receive(
      caller,
      draft,
      id,
      edit file,
      reader => reader.next_chunk(),
      _ => {
        capture_settings.require_no_query(request)
        capture_settings.require_all_known(changes.root())
      },
    )
  )
}
