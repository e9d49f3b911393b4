// These tests break each rule in `State.rules` on purpose. The routes never do, so nothing else
// would notice if a rule were weakened or removed.
import ./action { Action }
import ./actions { draw, move_corners, plant }
import ./edit_log { Decision }
import ./merge

// Sita supervises Pune. In its village of Khed, Asha is an adviser and Ravi a farmer. Rabi is
// open, and zaid is closed.
fn sample_state() -> State {
  var state = State {}
  appoint(edit state, "sita")
  add_village(edit state, "khed")
  enroll(edit state, "asha", :adviser)
  enroll(edit state, "ravi", :farmer)
  send(edit state, "first", "a@0,0 b@90,0 c@0,90")
  send(edit state, "held", "a b c")
  for season in ["rabi", "zaid"] {
    apply(edit state, plant(season, "first", season: season, seen: "0,0 90,0 0,90"))
  }

  close(edit state, "zaid")
  state
}

fn is_allowed(user_id: Str, make_edit: fn(edit State)) -> Bool {
  before = sample_state()
  role = if user_id == "operator" { operator_role } else { 0 }
  var after = copy before, tx = saved_state.fake_tx(user_id, Moment.epoch(), role)
  make_edit(edit after)
  saved_state.run_rules(before, after, edit tx)
  tx.broken_rule is none
}

fn appoint(edit state: State, member: Str) {
  state.supervisors.put((member, "pune"), Supervisor { name: member })
}

fn add_village(edit state: State, id: Str) {
  state.villages.put(id, Village { name: "A village", district: "pune" })
}

fn enroll(edit state: State, member: Str, role: LocalRole) {
  state.people.put(("khed", member), Person { name: member, role })
}

fn send(edit state: State, id: Str, corners: Str) {
  _ = merge.receive(edit state, "khed", id, draw(id, corners), "asha", Moment.epoch()) catch _ {
    panic("the id is new")
  }
}

fn apply(edit state: State, step: Action) {
  state.map.apply("khed", step) catch _ { panic("the action fits") }
}

fn close(edit state: State, season: Str) {
  state.map.close("khed", SeasonKey(season)) catch _ { panic("the season has a line") }
}

test "only the operator appoints supervisors" {
  expect is_allowed("operator", state => appoint(edit state, "asha"))
  expect not is_allowed(each("asha", "sita", ""), state => appoint(edit state, "asha"))
  expect not is_allowed("asha", state => state.supervisors.remove(("sita", "pune")))
}

test "a village is added by its supervisor, and stays" {
  expect is_allowed("sita", state => add_village(edit state, "wai"))
  expect not is_allowed("asha", state => add_village(edit state, "wai"))
  expect not is_allowed("sita", state => state.villages.remove("khed"))
}

test "people are enrolled by someone with a higher role" {
  expect is_allowed("sita", state => enroll(edit state, "ravi", :adviser))
  expect is_allowed("asha", state => enroll(edit state, "uma", :farmer))
  expect not is_allowed("asha", state => enroll(edit state, "ravi", :adviser))
  expect not is_allowed("ravi", state => enroll(edit state, "uma", :farmer))
}

test "a removed member's roles end, and nobody else's do" {
  var state = sample_state(), tx = saved_state.fake_tx("asha", Moment.epoch())
  appoint(edit state, "asha")
  state.remove_member(edit tx, "asha")
  expect state.supervisors.all().keys() == [("sita", "pune")]
  expect state.people.all().keys() == [("khed", "ravi")]
}

test "only advisers and supervisors edit a map" {
  corners = each("b c d@90,90", "a b c")  // The second is held.
  expect is_allowed(each("asha", "sita"), state => send(edit state, "second", corners))
  expect not is_allowed(each("ravi", "operator"), state => send(edit state, "second", corners))
}

test "neither an edit nor a field can be thrown away" {
  expect not is_allowed("sita", state => state.edits.remove(("khed", "first")))
  expect not is_allowed("sita", state => { state.map = FieldMap() })
}

fn reject(edit state: State, id: Str) {
  decision = Decision {
    supervisor: "sita",
    at: Moment.epoch(),
    verdict: :reject,
    note: "",
    instead: none,
  }

  expect state.edits.update(("khed", id), record => { record.decision = decision })
}

test "only a supervisor decides an edit, and only a held one" {
  expect is_allowed("sita", state => reject(edit state, "held"))
  expect not is_allowed("asha", state => reject(edit state, "held"))
  expect not is_allowed("sita", state => reject(edit state, "first"))
}

test "only a supervisor closes or reopens a season" {
  user = each("sita", "asha", "ravi", "operator")
  expect is_allowed(user, state => close(edit state, "rabi")) == (user == "sita")
  expect is_allowed(user, state => state.map.reopen("khed", SeasonKey("zaid"))) == (user == "sita")
}

test "a season that stays closed can't get other lines" {
  widen = move_corners("b@90,0>99,0")
  expect is_allowed("sita", state => apply(edit state, widen))
  expect not is_allowed("sita", state => {
    apply(edit state, widen)
    state.map.reopen("khed", SeasonKey("zaid"))
    close(edit state, "zaid")
  })
}
