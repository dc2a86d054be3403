// The routes for a member's stored captures.
import error
import json { Json }
import server/attachments
import server/http { Request, Response, SignedIn }
import server/verbs { Verbs }
import ./access
import ./curve_downloads
import ./work_folder
import ./replies { CaptureReply }
import ./state { Capture, database }

pub fn add_routes(edit router: http.Router<Text>) {
  router.read("GET /captures", list)
  router.read("GET /captures/:id", show)
  router.write("DELETE /captures/:id", delete)
  router.stream("GET /captures/:id/samples", download_samples)

  // Writing the longest curve's CSV can take over 10 s of CPU.
  router.with(
    http.Options { cpu: 60s },
    group => group.stream("GET /captures/:id/curve", download_curve),
  )
}

type PageSize = Int where 1 <= it <= 200
data WantedPage is http.Query { from: Text = "", limit: PageSize = 50 }

data Page { captures: List<CaptureReply>, next: Text? }
Page is Json { writes_null = true }

fn list(caller: SignedIn<Text>, request: Request, wanted: WantedPage) -> Page {
  database.read(request, state => {
    viewer = access.viewer_for(caller)
    newest_first = state.captures.all().under(viewer.customer()).reversed()
    page = newest_first.page(wanted.from, wanted.limit, ((_, id), stored) => {
      replies.capture(id, try access.read_capture(viewer, stored))
    })

    Page { captures: page.items, next: page.next }
  })
}

pub fn find(caller: SignedIn<Text>, request: Request, id: Str) -> Capture {
  database.read(request, state => access.capture(state, access.viewer_for(caller), id))
}

fn show(caller: SignedIn<Text>, request: Request, id: Str) -> CaptureReply {
  replies.capture(id, find(caller, request, id))
}

fn delete(caller: SignedIn<Text>, request: Request, id: Str) -> Response {
  before = access.find_capture(database.state(), access.viewer_for(caller), id)
  response = database.write(request, caller, (state, tx) => {
    viewer = access.writer_for(tx)
    _ = access.capture(state, viewer, id)  // This fails unless the viewer has such a capture.
    state.remove_capture(viewer.key(id))
    http.empty(204)
  })

  // Its check would remove this too, but may be waiting behind long ones.
  if response.status == 204 and before?.progress is some(:waiting(work_file)) {
    work_folder.discard(work_file)
  }

  response
}

fn download_samples(caller: SignedIn<Text>, edit out: http.Stream, id: Str, request: Request) {
  file = find(caller, request, id).file
  attachments.send(request, database.upload_folder(), file, "text/plain", "samples.txt", edit out)
}

fn download_curve(caller: SignedIn<Text>, edit out: http.Stream, id: Str, request: Request) {
  capture = find(caller, request, id)
  :checked(findings) = capture.progress
    else fail error.conflict("The capture hasn't been checked.", code: "not_checked")
  match findings.curve {
    :file(file) =>
      attachments.send(request, database.upload_folder(), file, "text/csv", "curve.csv", edit out)
    :packed(pieces, _) => curve_downloads.send(request, id, capture, pieces, number => {
      database.read(request, state => {
        error.found(access.find_piece(state, access.viewer_for(caller), id, number))
      })
    }, edit out)
  }
}
