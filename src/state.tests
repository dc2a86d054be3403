// These tests break each rule in `State.rules` on purpose. The routes never do, so nothing else
// would notice if a rule were weakened or removed.
import server/attachments { fake_file }
import ./mask { Breakpoint }

fn any_capture() -> Capture {
  mask = Mask([Breakpoint { tau_s: 1, limit_ns: 40 }])
  Capture { file: fake_file(), interval: 1, mask, uploaded_at: Moment.epoch(), progress: :lost }
}

fn add_capture(edit state: State, owner: Str, number: Int) {
  state.captures.put((owner, "{number}"), Private(owner, any_capture()))
}

// Returns whether the rules let `user_id` make this edit, starting from a State in which Ann has
// one capture.
fn is_allowed(user_id: Str, make_edit: fn(edit State)) -> Bool {
  var before = State {}
  add_capture(edit before, "ann", 0)
  var after = copy before, tx = saved_state.fake_tx(user_id, Moment.epoch())
  make_edit(edit after)
  saved_state.run_rules(before, after, edit tx)
  tx.broken_rule is none
}

test "a member can change only their own captures" {
  expect is_allowed("ann", state => state.captures.remove(("ann", "0")))
  expect not is_allowed("bo", state => state.captures.remove(("ann", "0")))
  expect not is_allowed("bo", state => add_capture(edit state, "ann", 1))
}

test "a capture belongs to the member who uploaded it" {
  capture = Private("ann", any_capture())
  expect not is_allowed("bo", state => state.captures.insert(("bo", "1"), capture))
}

test "a member has at most 10,000 captures" {
  expect is_allowed("ann", state => for i in 1..10_000 { add_capture(edit state, "ann", i) })
  expect not is_allowed("ann", state => for i in 1..10_001 { add_capture(edit state, "ann", i) })
}

test "a removed member's captures are deleted, and nobody else's are" {
  var state = State {}, tx = saved_state.fake_tx("ann", Moment.epoch())
  for owner in ["ann", "bo"] { add_capture(edit state, owner, 0) }
  state.remove_member(edit tx, "ann")
  expect state.captures.size() == 1 and state.captures.has(("bo", "0"))
}
