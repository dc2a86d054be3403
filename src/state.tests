// These tests break each rule in `State.rules` on purpose. The routes never do, so nothing else
// would notice if a rule were weakened or removed.
import server/attachments { fake_file }
import ./mask { Breakpoint }

fn any_capture() -> Capture {
  mask = Mask([Breakpoint { tau_s: 1, limit_ns: 40 }])
  Capture {
    file: fake_file(),
    unit: :ns,
    sampling: :interval(1),
    mask,
    uploaded_at: Moment.epoch(),
    progress: :lost,
  }
}

fn add_capture(edit state: State, owner: Str, number: Int) {
  state.captures.put((owner, "{number}"), Private(owner, any_capture()))
}

fn add_piece(edit state: State, owner: Str, id: Str, number: Int, reader: Str) {
  state.curves.put((owner, id, number), Private(reader, Piece { first: 0, quantum: 1 }))
}

fn add_checked(edit state: State, owner: Str, reader: Str) {
  add_capture(edit state, owner, 0)
  add_piece(edit state, owner, "0", 0, reader)
}

// Returns whether the rules let `user_id` make this edit, starting from a State in which Ann has
// one capture and its curve.
fn is_allowed(user_id: Str, make_edit: fn(edit State)) -> Bool {
  var before = State {}
  add_capture(edit before, "ann", 0)
  add_piece(edit before, "ann", "0", 0, "ann")
  var after = copy before, tx = saved_state.fake_tx(user_id, Moment.epoch())
  make_edit(edit after)
  saved_state.run_rules(before, after, edit tx)
  tx.broken_rule is none
}

test "a member can change only their own captures" {
  expect is_allowed("ann", state => state.captures.remove(("ann", "0")))
  expect not is_allowed("bo", state => state.captures.remove(("ann", "0")))
  expect not is_allowed("bo", state => add_capture(edit state, "ann", 1))
}

test "a capture belongs to the member who uploaded it" {
  capture = Private("ann", any_capture())
  expect not is_allowed("bo", state => state.captures.insert(("bo", "1"), capture))
}

test "a member has at most 10,000 captures" {
  expect is_allowed("ann", state => for i in 1..10_000 { add_capture(edit state, "ann", i) })
  expect not is_allowed("ann", state => for i in 1..10_001 { add_capture(edit state, "ann", i) })
}

test "a member can change only their own curves" {
  expect is_allowed("ann", state => state.remove_capture(("ann", "0")))
  expect is_allowed("bo", state => add_checked(edit state, "bo", reader: "bo"))
  expect not is_allowed("bo", state => state.curves.remove(("ann", "0", 0)))
  expect not is_allowed("bo", state => add_piece(edit state, "ann", "0", 1, "ann"))
  expect not is_allowed("bo", state => add_checked(edit state, "bo", reader: "ann"))
}

test "a curve is saved only for a capture that's stored" {
  expect is_allowed("ann", state => add_piece(edit state, "ann", "0", 1, "ann"))
  expect not is_allowed("ann", state => add_piece(edit state, "ann", "1", 0, "ann"))
}

test "a capture's curve is deleted with it, and no other is" {
  var state = State {}
  for id in ["1", "10"] {
    for number in 0..3 { add_piece(edit state, "ann", id, number, "ann") }
  }

  state.remove_capture(("ann", "1"))
  expect state.curves.size() == 3 and state.curves.count_under(("ann", "10")) == 3
}

test "a member's packed curves are added up" {
  var state = State {}
  for (owner, id, bytes) in [("ann", "0", 5), ("ann", "1", 7), ("bo", "0", 100)] {
    worst = Standing { window: 1, error: 0, limit: 1 }
    findings = Findings { curve: :packed(1, bytes), sample_count: 2, worst, worst_start: 0 }
    state.captures.put((owner, id), Private(owner, Capture {
      ..any_capture(),
      progress: :checked(findings),
    }))
  }

  expect state.packed_bytes_of("ann") == 12
  state.remove_capture(("ann", "0"))
  expect state.packed_bytes_of("ann") == 7
}

test "a removed member's captures and curves are deleted, and nobody else's are" {
  var state = State {}
  for owner in ["ann", "bo"] {
    add_capture(edit state, owner, 0)
    for number in 0..100 { add_piece(edit state, owner, "0", number, owner) }
  }

  while state.remove_member("ann") {}
  expect state.captures.size() == 1 and state.captures.has(("bo", "0"))
  expect state.curves.size() == 100 and state.curves.count_under("bo") == 100
}

test "the most captures that a member can have are deleted a batch at a time" {
  var state = State {}
  for number in 0..max_captures_per_member { add_capture(edit state, "ann", number) }
  var has_more = true
  while has_more {
    before = state.captures.size()
    has_more = state.remove_member("ann")
    expect before - state.captures.size() <= 1_000
  }

  expect state.captures.size() == 0
}
