// Who may do what in a village. Handlers ask here, and don't test a role themselves.
import error
import ./state { Role, State }

pub type Task =
  | see_own_fields
  | see_village
  | send_edits
  | enroll_farmers
  | enroll_advisers
  | decide_edits
  | close_seasons  // And reopen them.

table may(role: Role, task: Task) -> Bool {
  :supervisor | _               => true
  :adviser    | :see_village or :send_edits or :enroll_farmers => true
  _           | :see_own_fields => true
  _           | _               => false
}

// An outsider gets 404, as if there were no such village.
pub fn permit(state: State, member: Str, village: Str, task: Task) {
  spec supervises = state.villages.row(village) is some(place)
    and state.supervisors.row((member, place.district)) is not none
  spec enrolled_as = state.people.row((village, member))?.role
  spec is_entitled = match task {
    :decide_edits | :close_seasons | :enroll_advisers => supervises
    :see_village | :send_edits | :enroll_farmers => supervises or enrolled_as == :adviser
    :see_own_fields => supervises or enrolled_as is not none
  }

  claim succeeds == (state.villages.row(village) is not none and is_entitled)

  role = error.found(state.role(member, village))
  if not may(role, task) { fail error.forbidden(code: "not_allowed") }
}

// Returns whose lines of a season the member gets: one person's, or with none, everyone's.
pub fn permit_lines(state: State, member: Str, village: Str, asked: Text?) -> Text? {
  spec sees_all = state.role(member, village) is some(:adviser | :supervisor)
  spec asks_for_own = state.role(member, village) == :farmer and (asked is none or asked == member)
  claim succeeds == (sees_all or asks_for_own)
  claim if succeeds {
    if sees_all { result == asked } else { result == member }
  }

  permit(state, member, village, :see_own_fields)
  if state.role(member, village) is some(role) and may(role, :see_village) { return asked }
  if asked is some(farmer) and farmer != member { fail error.forbidden(code: "not_allowed") }
  member
}

pub fn permit_new_village(state: State, member: Str, district: Str) {
  if not state.supervisors.has((member, district)) { fail error.forbidden(code: "not_allowed") }
}
