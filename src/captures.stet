// The routes for a member's stored captures.
import server/attachments
import server/http { Request, SignedIn }
import server/verbs { Verbs }
import ./access
import ./replies { CaptureReply }
import ./state { Capture, database }

pub fn add_routes(edit router: http.Router<Text>) {
  router.read("GET /captures/:id", show)
  router.stream("GET /captures/:id/samples", download_samples)
}

fn find(caller: SignedIn<Text>, request: Request, id: Str) -> Capture {
  database.read(request, state => access.capture(state, access.viewer_for(caller), id))
}

fn show(caller: SignedIn<Text>, request: Request, id: Str) -> CaptureReply {
  replies.capture(id, find(caller, request, id))
}

fn download_samples(caller: SignedIn<Text>, edit out: http.Stream, id: Str, request: Request) {
  file = find(caller, request, id).file
  attachments.send(request, database.upload_folder(), file, "text/plain", "samples.txt", edit out)
}
