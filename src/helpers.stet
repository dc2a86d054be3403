// Spreads pure work over the helper threads.
import cores
import error
import tasks

// Runs `f` on a helper thread. Canceling the caller stops it, and then this fails.
pub fn compute<R: Copy + Owned>(f: pure fn() -> R) -> R { cores.compute(f) else fail interrupted() }

pub fn interrupted() -> error.Error { error.unavailable("the work was interrupted") }

// The same for each item, several at a time. `cores.map` would go on after a cancel.
pub inline fn map<T, R: Copy + Owned>(items: [T], f: pure fn(T) -> R) -> List<R> {
  tasks.map(items, max_tasks: cores.count(), item => compute(() => f(item)))
}
