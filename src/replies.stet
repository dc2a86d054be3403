// What clients are shown. These have their own types, so that a field that's added to a stored row
// isn't sent by accident.
import decimal
import json { Json, RawJson }
import ./mask { Breakpoint }
import ./state { Capture, Findings }
import ./units { Nanoseconds, Rate, Seconds, Unit, tau_of }
import ./verdict

pub type Status = pending | passed | failed | lost

pub data CaptureReply is Json {
  id: Text,
  status: Status,
  uploaded_at: Moment,
  unit: Unit,
  interval_s: Seconds,
  rate_hz: Rate??,  // `some(none)` is written as null, where a none would be left out.
  mask: List<Breakpoint>,
  from_s: Seconds??,
  to_s: RawJson,  // It may be too large for Seconds.
  remove_offset: Bool,
  recheck_of: Text??,
  result: ResultReply?,
}

pub data ResultReply {
  samples: Int,
  filled: Int,
  left_out: Size??,
  covers_mask: Bool,
  offset_ppb: RawJson,
  worst: WorstReply,
}

pub data WorstReply {
  window: Int,
  tau_s: Seconds,
  mtie_ns: Nanoseconds,
  limit_ns: Nanoseconds,
  starts_at_s: Seconds,
}

pub fn capture(id: Str, stored: Capture) -> CaptureReply {
  claim (result.status is :passed)
    == (stored.progress is :checked(found) and not found.worst.exceeds())
  claim (result.status is :failed) == (stored.progress is :checked(found) and found.worst.exceeds())

  CaptureReply {
    id,
    status: match stored.progress {
      :waiting(_) => :pending
      :lost => :lost
      :checked(findings) => if findings.worst.exceeds() { :failed } else { :passed }
    },
    uploaded_at: stored.uploaded_at,
    unit: stored.unit,
    interval_s: stored.sampling.step().rounded(),
    rate_hz: some(if stored.sampling is :rate(rate) { rate } else { none }),
    mask: stored.mask.breakpoints,
    from_s: some(stored.span.from),
    to_s: number_or_null(stored.span.to.map(end => end.text())),
    remove_offset: stored.removes_offset,
    recheck_of: some(stored.recheck_of),
    result: if stored.progress is :checked(findings) { result_of(stored, findings) } else { none },
  }
}

fn result_of(stored: Capture, findings: Findings) -> ResultReply {
  start = stored.span.places(stored.sampling).first + findings.gaps.skipped + findings.worst_start
  ResultReply {
    samples: findings.sample_count,
    filled: findings.gaps.filled,
    left_out: some(findings.gaps.left_out),
    covers_mask: verdict.covers_mask(findings.sample_count - 1, stored.sampling, stored.mask),
    offset_ppb: number_or_null(findings.offset_micro_ppb.map(it => decimal.text(it, 6))),
    worst: WorstReply {
      window: findings.worst.window,
      tau_s: tau_of(findings.worst.window, stored.sampling).rounded(),
      mtie_ns: Nanoseconds.units(findings.worst.error),
      limit_ns: Nanoseconds.units(findings.worst.limit),
      starts_at_s: tau_of(start, stored.sampling).rounded(),
    },
  }
}

fn number_or_null(number: Str?) -> RawJson {
  RawJson.read_json(number else "null") else panic("a number is JSON")
}
