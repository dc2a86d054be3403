// The stored data, and the rules that it follows. Rows are kept in memory, and each change is
// synced to a log on disk before its response is sent.
import server/attachments
import server/private_rows { Private }
import server/saved_state { Tx }
import server/store
import ./mask { Mask }
import ./units { Interval }
import ./verdict { Standing }

const max_captures_per_member = 10_000

pub data Capture {
  file: attachments.File,  // the samples, byte for byte as they were uploaded
  interval: Interval,
  mask: Mask,
  uploaded_at: Moment,
  progress: Progress,
}

// A capture is lost if its work file has gone, as when it's restored from a backup that was made
// before its check.
pub type Progress = waiting(work_file: Text) | checked(Findings) | lost

pub data Findings {
  curve: attachments.File,  // in curve_file.stet's format
  sample_count: Size,
  worst: Standing,
  worst_start: Size,  // the sample where the worst window begins
}

pub data CaptureIndexes { work_file: store.Index<Text> }

pub CaptureIndexes is store.Indexes<(Text, Text), Private<Capture>> {
  fn add_keys(edit self, _key: (Text, Text), stored: Private<Capture>) {
    if stored.read_for_index(@work_file).progress is :waiting(name) { @work_file.add(name) }
  }
}

// A capture's key is its owner and its id. Only access.stet can look inside a row.
pub type State {
  pub captures: store.Table<(Text, Text), Private<Capture>, store.InMemory, CaptureIndexes> =
    store.Table(),
}

pub State is store.Tables

pub const database = saved_state.Database<State>.new()

// Deletes a removed member's captures. The library calls it as that member.
pub fn State.remove_member(edit self, edit tx: Tx, _member_id: Str) {
  State { captures: _ } = self  // A new table won't compile until it's listed here.
  _ = @captures.remove_range(:under(tx.user_id))
}

pub State is saved_state.Stored {
  keeps_members = true
  keeps_files = true
  keeps_jobs = true

  // This runs after every change, whichever route or job made it. If a rule is broken, nothing is
  // saved.
  fn rules(before: State, after: State, edit tx: Tx) {
    State { captures } = after  // A new table won't compile until it's listed here.

    only_own = captures.all_changes(before.captures, ((owner, _), _, _) => owner == tx.user_id)
    tx.guard_rule("a member can change only their own captures", only_own)

    // A capture's owner decides who can read it.
    true_owner = captures.all_new_values(before.captures, row => row.owner, id => id == tx.user_id)
    tx.guard_rule("a capture belongs to the member who uploaded it", true_owner)

    count = captures.count_under(tx.user_id)
    tx.guard_rule(
      "a member's captures are within their quota",
      count <= max_captures_per_member or count <= before.captures.count_under(tx.user_id),
      message: "You have too many captures.",
    )
  }
}
