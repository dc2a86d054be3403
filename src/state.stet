// The stored data, and the rules that it follows. Rows are kept in memory, apart from the curves,
// and each change is synced to a log on disk before its response is sent.
import server/attachments
import server/private_rows { Private }
import server/saved_state { Tx }
import server/store
import ./gaps { Gaps }
import ./mask { Mask }
import ./piece { Piece }
import ./span { Span }
import ./units { Interval, Sampling, Unit }
import ./verdict { Standing }

const max_captures_per_member = 10_000

pub data Capture {
  file: attachments.File,  // the samples, byte for byte as they were uploaded
  unit: Unit,
  sampling: Sampling,
  mask: Mask,
  span: Span = Span {},
  removes_offset: Bool = false,
  recheck_of: Text? = none,  // an id, whose capture may have been deleted since
  uploaded_at: Moment,
  progress: Progress,
}

pub Capture is store.Row {
  version = 2
  fn upgrade(take old: CaptureV1) -> Capture {
    Capture {
      file: old.file,
      unit: old.unit,
      sampling: :interval(old.interval),
      mask: old.mask,
      uploaded_at: old.uploaded_at,
      progress: old.progress,
    }
  }
}

data CaptureV1 {
  file: attachments.File,
  unit: Unit = :ns,  // Captures that were saved with no unit are in nanoseconds.
  interval: Interval,
  mask: Mask,
  uploaded_at: Moment,
  progress: Progress,
}

pub CaptureV1 is store.Row

// A capture is lost if its work file has gone or is damaged, as when it's restored from a backup
// that was made before its check.
pub type Progress = waiting(work_file: Text) | checked(Findings) | lost

pub data Findings {
  curve: Curve,
  sample_count: Size,  // that are judged
  worst: Standing,
  worst_start: Size,  // which of those the worst window begins at
  offset_micro_ppb: i128? = none,
  gaps: Gaps = Gaps {},
}

// A curve is packed into rows of `State.curves`. It's a file in curve_file.stet's format if it's
// too large for one change, or was saved before there were such rows.
pub type Curve = packed(pieces: Size, bytes: Size) | file(attachments.File)

pub Findings is store.Row {
  version = 2
  fn upgrade(take old: FindingsV1) -> Findings {
    Findings {
      curve: :file(old.curve),
      sample_count: old.sample_count,
      worst: old.worst,
      worst_start: old.worst_start,
    }
  }
}

data FindingsV1 { curve: attachments.File, sample_count: Size, worst: Standing, worst_start: Size }
pub FindingsV1 is store.Row

pub data CaptureIndexes { work_file: store.Index<Text>, packed_bytes: store.Index<Text> }

pub CaptureIndexes is store.Indexes<(Text, Text), Private<Capture>> {
  fn add_keys(edit self, _key: (Text, Text), stored: Private<Capture>) {
    match stored.read_for_index(@work_file).progress {
      :waiting(name) => @work_file.add(name)
      :checked(findings) => if findings.curve is :packed(_, bytes) {
        @packed_bytes.add_amount(stored.owner, bytes)
      }
      :lost => {}
    }
  }
}

// A capture's key is its owner and its id, and a piece of its curve has its number after those.
// Only access.stet can look inside a row.
pub type State {
  pub captures: store.Table<(Text, Text), Private<Capture>, store.InMemory, CaptureIndexes> =
    store.Table(),
  pub curves: store.Table<(Text, Text, Int), Private<Piece>, store.OnDisk> = store.Table(),
}

pub State is store.Tables

pub const database = saved_state.Database<State>.new()

// What a member's packed curves take.
pub fn State.packed_bytes_of(self, member_id: Str) -> Size {
  @captures.sum_by(it => it.packed_bytes, member_id)
}

pub fn State.remove_capture(edit self, key: (Text, Text)) {
  @captures.remove(key)
  _ = @curves.remove_range(:under(key))
}

// Other writers wait for a change, and a piece may take half a megabyte.
const rows_per_change = 64

// Deletes a batch of a removed member's captures and curves. Returns whether more may be left.
pub fn State.remove_member(edit self, member_id: Str) -> Bool {
  State { captures: _, curves: _ } = self  // A new table won't compile until it's listed here.
  captures = @captures.remove_range(:under(member_id), limit: rows_per_change)
  pieces = @curves.remove_range(:under(member_id), limit: rows_per_change)
  captures.size == rows_per_change or pieces.size == rows_per_change
}

pub State is saved_state.Stored {
  keeps_members = true
  keeps_files = true
  keeps_jobs = true

  // This runs after every change, whichever route or job made it. If a rule is broken, nothing is
  // saved.
  fn rules(before: State, after: State, edit tx: Tx) {
    State { captures, curves } = after  // A new table won't compile until it's listed here.

    only_own = captures.all_changes(before.captures, ((owner, _), _, _) => owner == tx.user_id)
    tx.guard_rule("a member can change only their own captures", only_own)

    // A capture's owner decides who can read it.
    true_owner = captures.all_new_values(before.captures, row => row.owner, id => id == tx.user_id)
    tx.guard_rule("a capture belongs to the member who uploaded it", true_owner)

    only_own_curves = curves.all_changes(before.curves, ((owner, _, _), _, new) => {
      owner == tx.user_id and (new?.owner else owner) == owner
    })

    tx.guard_rule("a member can change only their own curves", only_own_curves)

    // Or a capture that was deleted during its check would leave a curve that nothing deletes.
    has_capture = curves.all_changes(before.curves, ((owner, id, _), _, new) => {
      new is none or captures.has((owner, id))
    })

    tx.guard_rule("a curve is saved only for a capture that's stored", has_capture)

    count = captures.count_under(tx.user_id)
    tx.guard_rule(
      "a member's captures are within their quota",
      count <= max_captures_per_member or count <= before.captures.count_under(tx.user_id),
      message: "You have too many captures.",
    )
  }
}
