// Merging edits into a village's map, and holding those that don't fit.
import error
import ./action { Action, Amendment, Move, Relabeling }
import ./conflict { Conflict, Reason }
import ./edit_log { Decision, Edit }
import ./state { State }

// Applies an edit or holds it. One that has been sent before is left as it is, so a device that
// lost its connection can simply send everything again.
pub fn receive(
  edit state: State,
  village: Str,
  id: Str,
  step: Action,
  author: Str,
  now: Moment,
) -> Edit {
  spec is_repeat = (old state).edits.row((village, id)) is not none
  claim if not is_repeat { succeeds }
  claim if succeeds {
    result.action == step and state.edits.row((village, id)) == result
  }

  claim if is_repeat { identical(state, old state) }
  claim if succeeds and result.status() is :held { identical(state.map, (old state).map) }

  if state.edits.get((village, id)) is some(earlier) {
    if earlier.action != step {
      fail error.conflict("A different edit already has that id.", code: "edit_id_reused")
    }

    return earlier
  }

  sequence = state.edits.count_under(village)
  found = try_action(edit state, village, id, author, step)
  record = Edit { author, received: now, sequence, action: step, conflict: found }
  state.edits.insert((village, id), record)
  record
}

// Settles a held edit. Accepting it puts it, or the supervisor's own actions, through the same
// checks as any edit. If that fails with a Conflict, the caller has to discard the state.
pub fn decide(edit state: State, village: Str, id: Str, take decision: Decision) -> Edit {
  var record = error.found(state.edits.get((village, id)))
  if record.status() is not :held {
    fail error.conflict("The edit isn't waiting for a decision.", code: "not_held")
  }

  if decision.verdict is :accept {
    steps: List<Action> = decision.instead else [record.action]
    for step in steps {
      if try_action(edit state, village, id, record.author, step) is some(found) { fail found }
    }
  }

  record.decision = decision
  state.edits.put((village, id), record)
  record
}

// Returns none if the action was applied. It belongs to the edit `id`, or is a correction of it.
fn try_action(edit state: State, village: Str, id: Str, author: Str, step: Action) -> Conflict? {
  for farmer in new_farmers(state, village, step) {
    if not state.people.has((village, farmer)) { return Reason.unknown_farmer.about(farmer) }
  }

  if undone_edit(state, village, id, author, step) is some(held) {
    return Reason.undoes_held_edit.about(held)
  }

  state.map.apply(village, step) catch found { return found }
  none
}

// The author's earliest held edit that an action takes back, if it changes nothing. Were it to
// count as applied, a supervisor could accept that edit without knowing of it.
fn undone_edit(state: State, village: Str, id: Str, author: Str, step: Action) -> Text? {
  if not state.map.already_has(village, step) { return none }
  match step {
    :move_corners(moving) => undone_move(state, village, id, author, moving.moves)
    :relabel_field(relabeling) => undone_relabeling(state, village, id, author, relabeling)
    :amend_planting(amendment) => undone_amendment(state, village, id, author, amendment)
    :draw_field(_)
      | :add_corner(_)
      | :divide_field(_)
      | :join_fields(_)
      | :record_planting(_)
      | :withdraw_planting(_) => none
  }
}

fn undone_move(state: State, village: Str, id: Str, author: Str, moves: [Move]) -> Text? {
  undone = moves.map(move => Move { ..move, from: move.to, to: move.from }.key()).sorted()
  for row in state.edits.all_by(it => it.held_move).under((village, author, undone[0])) {
    (_, held) = row.key()
    if held != id
        and row.value().action is :move_corners(moving)
        and moving.moves.map(move => move.key()).sorted() == undone {
      return held
    }
  }

  none
}

fn undone_relabeling(state: State, village: Str, id: Str, author: Str, undo: Relabeling) -> Text? {
  undone = Relabeling { ..undo, from: undo.to, to: undo.from }
  rows = state.edits.all_by(it => it.held_relabeling).under((village, author, undone.key()))
  rows.first_where(row => row.key().1 != id)?.key().1
}

fn undone_amendment(state: State, village: Str, id: Str, author: Str, undo: Amendment) -> Text? {
  undone = Amendment { ..undo, from: undo.to, to: undo.from }
  rows = state.edits.all_by(it => it.held_amendment).under((village, author, undone.key()))
  rows.first_where(row => row.key().1 != id)?.key().1
}

// A field keeps a farmer who has left the village, and that mustn't stop it from being renamed.
fn new_farmers(state: State, village: Str, step: Action) -> List<Text> {
  keeps_farmer = step is :relabel_field(relabeling)
    and state.map.fields.get((village, relabeling.field))?.farmer == relabeling.to.farmer
  if keeps_farmer { [] } else { step.farmers() }
}
