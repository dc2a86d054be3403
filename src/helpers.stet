// Spreads pure work over the helper threads.
import cores
import error
import tasks

// Runs `f` on a helper thread. Canceling the caller stops it, and then this fails.
pub fn compute<R: Copy + Owned>(f: pure fn() -> R) -> R { cores.compute(f) else fail interrupted() }

pub fn interrupted() -> error.Error { error.unavailable("the work was interrupted") }

// Calls `f` for each item, as many at a time as there are cores. `f` hands its work to `compute`,
// and has a claim of its own, since a proof loses sight of long work that's any deeper in closures.
// `cores.map` would go on after a cancel.
pub inline fn map<T, R>(items: [T], f: concurrent fn(T) -> R fails error.Error) -> List<R> {
  tasks.map(items, max_tasks: cores.count(), f)
}
