// Who may do what. Handlers look inside rows only through these functions, and don't test the
// caller themselves.
//
// A member may do anything with their own captures, and nothing with anyone else's.

import error
import server/http
import server/private_rows { Private, Reader }
import server/saved_state { Operator, Tx }
import ./piece { Piece }
import ./state { Capture, State }

// Who is asking. The field is private, so that handlers can't test a role or read a row themselves.
pub check Viewer { reader: Reader }

pub fn viewer_for(caller: http.SignedIn<Text>) -> Viewer {
  claim result.reader.owner == caller.id

  Viewer { reader: private_rows.read_as(caller.id) }
}

// Who a change is for, which a handler can't set. Use this inside a change, so that a proof of the
// rules knows it too.
pub fn writer_for(tx: Tx) -> Viewer {
  claim result.reader.owner == tx.user_id

  Viewer { reader: private_rows.read_as(tx.user_id) }
}

// For a background check of a member's capture. No handler has an Operator, so none can call this.
pub fn viewer_as(_operator: Operator, member_id: Str) -> Viewer {
  claim result.reader.owner == member_id

  Viewer { reader: private_rows.read_as(member_id) }
}

// The customer whose rows the viewer works with, which here is one member. To list them, use
// `all().under(viewer.customer())`.
pub fn Viewer.customer(self) -> Str { @reader.owner }

// The key of one of those rows.
pub fn Viewer.key(self, id: Str) -> (Text, Text) { (@customer(), id) }

// Returns none if the viewer may not see this capture. Lists and searches call this for each row.
pub fn read_capture(viewer: Viewer, stored: Private<Capture>) -> Capture? {
  claim if result is not none { stored.owner == viewer.reader.owner }

  stored.read(viewer.reader)
}

pub fn find_capture(state: State, viewer: Viewer, id: Str) -> Capture? {
  read_capture(viewer, try state.captures.get(viewer.key(id)))
}

// Returns none if the capture has been deleted, or isn't the viewer's.
pub fn find_piece(state: State, viewer: Viewer, id: Str, number: Int) -> Piece? {
  claim if result is not none {
    state.curves.row((viewer.reader.owner, id, number)) is some(stored)
      and stored.owner == viewer.reader.owner
  }

  stored = try state.curves.get((viewer.customer(), id, number))
  stored.read(viewer.reader)
}

// Someone else's capture gets 404, as if it didn't exist.
pub fn capture(state: State, viewer: Viewer, id: Str) -> Capture {
  error.found(find_capture(state, viewer, id))
}
