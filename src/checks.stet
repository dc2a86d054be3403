// Checks captures in the background. A check is a job that's saved along with its upload, so one
// that a crash or a failure cuts short is run again.
import json { Json }
import system
import tasks
import server/attachments
import server/http
import server/jobs
import server/private_rows { Private }
import server/rules
import server/saved_state { Operator, Tx }
import ./access
import ./allowances { Allowed }
import ./analysis { Analysis }
import ./curve_file
import ./gaps { Gaps }
import ./hints
import ./offset
import ./packed_samples
import ./state { Capture, Curve, Findings, Progress, State, database }
import ./work_files
import ./work_folder

data Check { owner: Text, id: Text, work_file: Text }
Check is Json { is_saved = true }

data Checks {}

Checks is jobs.Queue {
  name = "checks"
  Value = Check
}

// An unusual capture can take hours, so a check has no time limit. Its file was read once already,
// so it can only fail for want of memory or disk, and is worth trying until there's room.
const options = jobs.Options {
  waits: jobs.doubling(1s, 1h),
  give_up: :not_ever,
  max_concurrent: 4,
  max_concurrent_per_owner: 2,
  try_timeout: forever,
  limits: tasks.Limits { cpu: :total(forever) },
}

// Call this in the change that saves the capture.
pub inline fn schedule(edit tx: Tx, id: Str, work_file: Str) {
  Checks {}.add(edit tx, tx.user_id, Check { owner: tx.user_id, id, work_file })
}

pub fn add_workers(edit router: http.Router<Text>) {
  database.background(edit router, operator => {
    Checks {}.run_calls(
      database,
      :exact,
      job => run(operator, job.value, job.earlier_tries),
      options,
    )
  })
}

fn run(operator: Operator, check: Check, earlier_tries: Int) {
  // It may have been deleted, or a crash may have come between its save and this job's end.
  viewer = access.viewer_as(operator, check.owner)
  if access.find_capture(database.state(), viewer, check.id) is some(capture)
      and capture.progress is :waiting(_) {
    check_capture(operator, check, capture, earlier_tries)
  }

  work_folder.discard(check.work_file)
}

fn check_capture(operator: Operator, check: Check, capture: Capture, earlier_tries: Int) {
  analyzed = tasks.cancel_when(
    () => analyze(check, capture, earlier_tries),
    () => wait_until_deleted(check),
  ) catch e {
    if is_stored(check) { fail e } else { return }
  }

  if analyzed is some(finished) {
    save(operator, check, capture, finished)
  } else {
    _ = database.change(
      rules.no_caller(),
      (state, tx) => set_progress(edit state, edit tx, operator, check, :lost),
    )
  }
}

data Finished { analysis: Analysis, offset_micro_ppb: i128?, gaps: Gaps }

// Returns none if the work file is missing or damaged. The samples' memory is freed before the
// curve is saved.
fn analyze(check: Check, capture: Capture, earlier_tries: Int) -> Finished? {
  contents = try work_files.read(check.work_file, capture, earlier_tries)
  gaps = contents.gaps
  var trace = take contents.trace
  var offset_micro_ppb: i128? = none

  // The search is quick on a counter's readings because they lie on its ticks, which the trace's
  // quantum usually shows. Filled samples hide that, so the tick is looked for again. But removing
  // an offset moves the readings off their ticks and onto tilted lines, so then only a tilt helps.
  if capture.removes_offset {
    leveled = offset.remove(trace)
    trace = hints.with_tilt(packed_samples.unpack_bytes(leveled.packed))
    offset_micro_ppb = leveled.line.micro_ppb(capture.sampling)
  } else if gaps.filled > 0 {
    trace = hints.with_tick(trace)
  }

  Finished { analysis: analysis.of(trace, capture.sampling, capture.mask), offset_micro_ppb, gaps }
}

fn is_stored(check: Check) -> Bool { database.state().captures.has((check.owner, check.id)) }

fn wait_until_deleted(check: Check) {
  while is_stored(check) and tasks.sleep(1s) is not :canceled {}
}

// Saves the curve and the verdict in one change.
fn save(operator: Operator, check: Check, capture: Capture, finished: Finished) {
  bytes = finished.analysis.curve.sum(piece => piece.rises.size)
  if bytes > Allowed.get().bytes_per_packed_curve {
    return save_as_file(operator, check, capture, finished)
  }

  database.change(rules.no_caller(), (state, tx) => {
    progress = checked(finished, :packed(finished.analysis.curve.size, bytes))
    if set_progress(edit state, edit tx, operator, check, progress) {
      for number, piece in finished.analysis.curve {
        state.curves.put((check.owner, check.id, number), Private(tx.user_id, piece))
      }
    }
  })
}

fn save_as_file(operator: Operator, check: Check, capture: Capture, finished: Finished) {
  var written: Size = 0
  attachments.create(
    rules.no_caller(),
    check.owner,
    database.upload_folder(),
    system.no_limit,
    () => {
      piece = try finished.analysis.curve.get(written)
      written += 1
      curve_file.rows(piece, capture.sampling, capture.mask)
    },
    database,
    (state, tx, file) => {
      _ = set_progress(edit state, edit tx, operator, check, checked(finished, :file(file)))
    },
  )
}

fn checked(finished: Finished, take curve: Curve) -> Progress {
  :checked(Findings {
    curve,
    sample_count: finished.analysis.sample_count,
    worst: finished.analysis.worst,
    worst_start: finished.analysis.worst_start,
    offset_micro_ppb: finished.offset_micro_ppb,
    gaps: finished.gaps,
  })
}

// Does nothing, and returns false, if the capture has been deleted meanwhile.
fn set_progress(
  edit state: State,
  edit tx: Tx,
  operator: Operator,
  check: Check,
  take progress: Progress,
) -> Bool {
  tx.act_for(operator, check.owner)
  viewer = access.writer_for(tx)
  capture = access.find_capture(state, viewer, check.id) else return false
  state.captures.put(viewer.key(check.id), Private(tx.user_id, Capture { ..capture, progress }))
  true
}
