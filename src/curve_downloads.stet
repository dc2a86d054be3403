// Sends a packed curve as CSV, with the headers and ranges that an attachment would have.
import error
import tasks
import server/http { Request }
import ./curve_file
import ./helpers
import ./piece { Piece }
import ./state { Capture }

const outside = `{"error":"refused","message":"the requested range is outside the resource"}`

// A capture's curve never changes, so its tag is its id and this. Raise it whenever the same curve
// would be written differently, or a download that's resumed after an upgrade would mix the two.
const edition = 2

// `read` returns each of the `count` pieces.
pub fn send(
  request: Request,
  id: Str,
  capture: Capture,
  count: Size,
  read: concurrent fn(Int) -> Piece fails error.Error,
  edit out: http.Stream,
) {
  sizes = tasks.map_index(count, max_tasks: 4, number => {
    piece = read(number)
    helpers.compute(() => curve_file.size(piece, capture.sampling, capture.mask))
  })

  size = sizes.sum()

  // As for an attachment, a range is sent only to a download that's being resumed.
  is_resumed = request.header("if-range") is not none
  version = http.Version { tag: "{id}.{edition}", size: if is_resumed { size } else { none } }
  answer = request.check_preconditions(version)
  (from, to) = match answer {
    :full => (0, size)
    :partial(first, end) => (first, end)
    :not_modified =>
      return out.send(answer.empty_response(version).header("cache-control", "private, no-store"))
    :precondition_failed => fail error.new(412, "the version doesn't match", code: "bad_condition")
    :unsatisfiable =>
      return out.send(http.json(416, outside).header("content-range", "bytes */{size}"))
  }

  (etag, range) = (version.etag(), "bytes {from}-{to - 1}/{size}")
  var headers: List<(Str, Str)> = [
    ("content-type", "text/csv"),
    ("content-disposition", `attachment; filename="curve.csv"; filename*=UTF-8''curve.csv`),
    ("content-security-policy", "sandbox; default-src 'none'"),
    ("referrer-policy", "no-referrer"),
    ("cache-control", "private, no-store"),
    ("accept-ranges", "bytes"),
    ("etag", etag[..]),
  ]

  if answer is :partial(_, _) { headers.push(("content-range", range[..])) }
  if not out.start_sized(answer.status(), headers, to - from) { return }

  var at = 0
  for number, piece_size in sizes {
    if at + piece_size <= from {
      at += piece_size
      continue
    }

    has_more = curve_file.write(read(number), capture.sampling, capture.mask, chunk => {
      wanted = chunk[(from - at).clamp(0, chunk.size)..min(to - at, chunk.size)]
      at += chunk.size
      out.write(wanted) and at < to
    })

    if not has_more { return }
  }
}
