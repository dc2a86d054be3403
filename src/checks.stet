// Checks captures in the background. A check is a job that's saved along with its upload, so one
// that a crash or a failure cuts short is run again.
import cores
import error
import json { Json }
import system
import tasks
import server/attachments
import server/blobs
import server/http
import server/jobs
import server/private_rows { Private }
import server/rules
import server/saved_state { Operator, Tx }
import ./access { Viewer }
import ./analysis { Analysis }
import ./curve_file
import ./sample_file
import ./state { Capture, Findings, database }
import ./units { Phase }

data Check { owner: Text, id: Text }
Check is Json { is_saved = true }

data Checks {}

Checks is jobs.Queue {
  name = "checks"
  Value = Check
}

// A large capture takes minutes, so a check has no time limit. Its file was read once already, so
// it can only fail for want of memory or disk, and is worth trying until there's room.
const options = jobs.Options {
  waits: jobs.doubling(1s, 1h),
  give_up: :not_ever,
  max_concurrent: 4,
  max_concurrent_per_owner: 2,
  try_timeout: forever,
  limits: tasks.Limits { cpu: :total(forever) },
}

// Call this in the change that saves the capture.
pub inline fn schedule(edit tx: Tx, id: Str) {
  Checks {}.add(edit tx, tx.user_id, Check { owner: tx.user_id, id })
}

pub fn add_workers(edit router: http.Router<Text>) {
  database.background(edit router, operator => {
    Checks {}.run_calls(database, :exact, job => run(operator, job.value), options)
  })
}

fn run(operator: Operator, check: Check) {
  viewer = access.viewer_as(operator, check.owner)
  capture = access.find_capture(database.state(), viewer, check.id) else return
  if capture.findings is not none { return }  // A crash came between the save and the job's end.

  samples = read_samples(capture.file)
  computed = tasks.cancel_when(
    () => cores.compute(() => analysis.analyze(samples, capture.interval, capture.mask)),
    () => wait_until_deleted(viewer, check.id),
  )

  if computed is some(finished) {
    save(operator, check, capture, finished)
  } else if is_stored(viewer, check.id) {
    fail error.unavailable("the check was interrupted")
  }
}

fn is_stored(viewer: Viewer, id: Str) -> Bool { database.state().captures.has(viewer.key(id)) }

fn wait_until_deleted(viewer: Viewer, id: Str) {
  while is_stored(viewer, id) and tasks.sleep(1s) is not :canceled {}
}

fn read_samples(file: attachments.File) -> List<Phase> {
  var reader = sample_file.Reader(), samples = List<Phase>()
  blobs.read(database.upload_folder(), file.blob, 0, file.blob.size, chunk => {
    reader.add(chunk, phase => samples.push(phase))
  })

  reader.finish(phase => samples.push(phase))
  samples
}

// Saves the curve and the verdict in one change, unless the capture has been deleted meanwhile.
fn save(operator: Operator, check: Check, capture: Capture, finished: Analysis) {
  var window: Size = 0
  attachments.create(
    rules.no_caller(),
    check.owner,
    database.upload_folder(),
    system.no_limit,
    () => curve_file.next_chunk(finished.errors, capture.interval, capture.mask, edit window),
    database,
    (state, tx, curve) => {
      tx.act_for(operator, check.owner)
      viewer = access.writer_for(tx)
      current = access.find_capture(state, viewer, check.id) else return
      findings = Findings {
        curve,
        sample_count: finished.errors.size,
        worst: finished.worst,
        worst_start: finished.worst_start,
      }

      state.captures.put(viewer.key(check.id), Private(tx.user_id, Capture { ..current, findings }))
    },
  )
}
