// What clients are shown. These have their own types, so that a field that's added to a stored row
// isn't sent by accident.
import json { Json }
import ./mask { Breakpoint }
import ./state { Capture }
import ./units { Seconds }

pub data CaptureReply is Json {
  id: Text,
  uploaded_at: Moment,
  interval_s: Seconds,
  mask: List<Breakpoint>,
}

pub fn capture(id: Str, stored: Capture) -> CaptureReply {
  CaptureReply {
    id,
    uploaded_at: stored.uploaded_at,
    interval_s: stored.interval,
    mask: stored.mask.breakpoints,
  }
}
