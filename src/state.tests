// These tests break each rule in `State.rules` on purpose. The routes never do, so nothing else
// would notice if a rule were weakened or removed.

// Sita supervises Pune.
fn sample_state() -> State {
  var state = State {}
  appoint(edit state, "sita")
  state
}

fn is_allowed(user_id: Str, make_edit: fn(edit State)) -> Bool {
  before = sample_state()
  role = if user_id == "operator" { operator_role } else { 0 }
  var after = copy before, tx = saved_state.fake_tx(user_id, Moment.epoch(), role)
  make_edit(edit after)
  saved_state.run_rules(before, after, edit tx)
  tx.broken_rule is none
}

fn appoint(edit state: State, member: Str) {
  state.supervisors.put((member, "pune"), Supervisor { name: member })
}

test "only the operator appoints supervisors" {
  expect is_allowed("operator", state => appoint(edit state, "asha"))
  expect not is_allowed(each("asha", "sita", ""), state => appoint(edit state, "asha"))
  expect not is_allowed("asha", state => state.supervisors.remove(("sita", "pune")))
}

test "a removed member's appointments end, and nobody else's do" {
  var state = sample_state(), tx = saved_state.fake_tx("asha", Moment.epoch())
  appoint(edit state, "asha")
  state.remove_member(edit tx, "asha")
  expect state.supervisors.all().keys() == [("sita", "pune")]
}
