// Merging edits into a village's map, and holding those that don't fit.
import error
import ./action { Action }
import ./conflict { Conflict, Reason }
import ./edit_log { Decision, Edit }
import ./state { State }
import ./undo

// Applies an edit or holds it. One that has been sent before is left as it is, so a device that
// lost its connection can simply send everything again.
pub fn receive(
  edit state: State,
  village: Str,
  id: Str,
  step: Action,
  author: Str,
  now: Moment,
) -> Edit {
  spec is_repeat = (old state).edits.row((village, id)) is not none
  claim if not is_repeat { succeeds }
  claim if succeeds {
    result.action == step and state.edits.row((village, id)) == result
  }

  claim if is_repeat { identical(state, old state) }
  claim if succeeds and result.status() is :held { identical(state.map, (old state).map) }

  if state.edits.get((village, id)) is some(earlier) {
    if earlier.action != step {
      fail error.conflict("A different edit already has that id.", code: "edit_id_reused")
    }

    return earlier
  }

  sequence = state.edits.count_under(village)
  found = try_action(edit state, village, id, author, step)
  record = Edit { author, received: now, sequence, action: step, conflict: found }
  state.edits.insert((village, id), record)
  record
}

// Settles a held edit. Accepting it puts it, or the supervisor's own actions, through the same
// checks as any edit. If that fails with a Conflict, the caller has to discard the state.
pub fn decide(edit state: State, village: Str, id: Str, take decision: Decision) -> Edit {
  var record = error.found(state.edits.get((village, id)))
  if record.status() is not :held {
    fail error.conflict("The edit isn't waiting for a decision.", code: "not_held")
  }

  if decision.verdict is :accept {
    steps: List<Action> = decision.instead else [record.action]
    for step in steps {
      if try_action(edit state, village, id, record.author, step) is some(found) { fail found }
    }
  }

  record.decision = decision
  state.edits.put((village, id), record)
  record
}

// Returns none if the action was applied. It belongs to the edit `id`, or is a correction of it.
fn try_action(edit state: State, village: Str, id: Str, author: Str, step: Action) -> Conflict? {
  for farmer in new_farmers(state, village, step) {
    if not state.people.has((village, farmer)) { return Reason.unknown_farmer.about(farmer) }
  }

  if undone_edit(state, village, id, author, step) is some(held) {
    return Reason.undoes_held_edit.about(held)
  }

  state.map.apply(village, step) catch found { return found }
  none
}

// The author's earliest held edit that an action takes back, if it changes nothing. Were it to
// count as applied, a supervisor could accept that edit without knowing of it.
fn undone_edit(state: State, village: Str, id: Str, author: Str, step: Action) -> Text? {
  undone = (try undo.overwrite_of(step)).reversed()
  rows = state.edits.all_by(it => it.undoable).under((village, author, undone))

  // There are seldom any, so most edits needn't be checked against the map twice.
  if (copy rows).first() is none or not state.map.already_has(village, step) { return none }
  for row in rows {
    (_, held) = row.key()
    is_exact =
      step is not :move_corners(moving) or undo.reverses_every_corner(moving, row.value().action)
    if held != id and is_exact { return held }
  }

  none
}

// A field keeps a farmer who has left the village, and that mustn't stop it from being renamed.
fn new_farmers(state: State, village: Str, step: Action) -> List<Text> {
  keeps_farmer = step is :relabel_field(relabeling)
    and state.map.fields.get((village, relabeling.field))?.farmer == relabeling.to.farmer
  if keeps_farmer { [] } else { step.farmers() }
}
