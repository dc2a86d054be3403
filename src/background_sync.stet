// Syncs a file while it's still being written, so that there's little left to wait for at its end.
import error
import io
import queue
import tasks
import ./helpers

// One task makes all of the file's syncs, since of two at once, only one might learn of a failure.
// `body` is given a function that asks for a sync, and one that waits for a last one.
pub fn during<R: Owned>(
  file: io.File,
  body: fn(fn(), fn() fails error.Error) -> R fails error.Error,
) -> R {
  queue.Queue<()>.new(1).with_handle(wanted => queue.Queue<()>.new(1).with_handle(finished => {
    (result, _) = tasks.all(
      () => body(
        () => {
          _ = queue.try_put(wanted, ())
          _ = tasks.sleep(0s)
        },
        () => {
          _ = queue.try_put(wanted, ())
          queue.close(wanted)
          if queue.pop(finished) is not :ok(_) { fail helpers.interrupted() }
        },
      ),
      () => {
        while queue.pop(wanted) is :ok(_) {
          file.sync() catch e { fail e.no_effect_error() }
        }

        if not tasks.is_canceled() { _ = queue.put(finished, ()) }
      },
    )

    result
  }))
}
