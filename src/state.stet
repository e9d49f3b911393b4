// The stored data, and the rules that it follows. Rows are kept in memory, and each change is
// synced to a log on disk before its response is sent.
import server/saved_state { Tx }
import server/store
import ./edit_log { Edit, EditLog }
import ./field_map { FieldMap }
import ./names { Id, Name, SeasonKey }

// The account role of whoever runs the service.
pub const operator_role = 1

pub data Supervisor { name: Text }

pub data Village { name: Name, district: Id }
pub data VillageIndexes { district: store.Index<Text> }

pub VillageIndexes is store.Indexes<Text, Village> {
  fn add_keys(edit self, _id: Text, village: Village) { @district.add(village.district) }
}

// A supervisor isn't enrolled, but has that role in every village of their district.
pub type Role = supervisor | adviser | farmer
pub type LocalRole = adviser | farmer

pub data Person { name: Text, role: LocalRole }
pub data PersonIndexes { member: store.Index<Text> }

pub PersonIndexes is store.Indexes<(Text, Text), Person> {
  fn add_keys(edit self, key: (Text, Text), _person: Person) { @member.add(key.1) }
}

pub type State {
  // By member and district.
  pub supervisors: store.Table<(Text, Text), Supervisor> = store.Table(),
  pub villages: store.Table<Text, Village, store.InMemory, VillageIndexes> = store.Table(),
  // By village and member.
  pub people: store.Table<(Text, Text), Person, store.InMemory, PersonIndexes> = store.Table(),
  pub map: FieldMap = FieldMap(),
  pub edits: EditLog = store.Table(),
}

pub State is store.Tables

// `rules` goes on from here, to show that every change keeps the maps valid.
pub proof fn new_state_is_valid() { claim State {}.map.is_valid() }

pub const database = saved_state.Database<State>.new()

pub fn State.role(self, member: Str, village: Str) -> Role? {
  district = (try @villages.get(village)).district
  if @supervisors.has((member, district)) { return :supervisor }
  match (try @people.get((village, member))).role {
    :adviser => :adviser
    :farmer => :farmer
  }
}

fn State.is_editor(self, member: Str, village: Str) -> Bool {
  @role(member, village) is some(:adviser | :supervisor)
}

// The ids of the villages in which a member has a role.
pub fn State.villages_of(self, member: Str) -> List<Text> {
  var ids = @people.all_with_key(it => it.member, member).keys().map(((village, _)) => village)
  for (_, district) in @supervisors.all().under(member).keys() {
    ids.append(@villages.all_with_key(it => it.district, district).keys())
  }

  ids.sort()
  ids.dedup()
  ids
}

// Ends a removed member's roles. Their fields and edits are the village's records, and stay. The
// library calls this as that member.
pub fn State.remove_member(edit self, edit tx: Tx, _member_id: Str) {
  // A new table won't compile until it's listed here.
  State { supervisors: _, villages: _, people: _, map: _, edits: _ } = self
  _ = @supervisors.remove_range(:under(tx.user_id))
  for key in @people.all_with_key(it => it.member, tx.user_id).keys() { @people.remove(key) }
}

pub State is saved_state.Stored {
  keeps_members = true

  // This runs after every change, whichever route made it. If a rule is broken, nothing is saved.
  // A `proved require` also shows that no route can break it.
  fn rules(before: State, after: State, edit tx: Tx) {
    // A new table won't compile until it's listed here.
    State { supervisors, villages, people, map, edits } = after

    is_appointed_by_operator = supervisors.all_changes(
      before.supervisors,
      ((member, _), _, row) => {
        tx.role >= operator_role or (member == tx.user_id and row is none)
      },
    )
    kept_supervisors =
      tx.keeps_rule("only the operator appoints supervisors", is_appointed_by_operator)
    proved require kept_supervisors

    is_added_by_supervisor = villages.all_changes(before.villages, (id, earlier, _) => {
      earlier is none and after.role(tx.user_id, id) == :supervisor
    })

    kept_villages =
      tx.keeps_rule("a village is added by its supervisor, and stays", is_added_by_supervisor)
    proved require kept_villages

    is_enrolled_from_above = people.all_changes(
      before.people,
      ((village, member), earlier, row) => {
        role = before.role(tx.user_id, village)
        role == :supervisor
          or (role == :adviser and earlier?.role != :adviser and row?.role != :adviser)
          or (member == tx.user_id and row is none)
      },
    )
    kept_people =
      tx.keeps_rule("people are enrolled by someone with a higher role", is_enrolled_from_above)
    proved require kept_people

    is_valid_map = map.fields.all_changes(before.map.fields, ((village, id), _, row) => {
      row is not none and map.fits(village, id)
    })

    tx.guard_rule("fields never overlap, and agree on the corners they share", is_valid_map)
    if not tx.skips_proof {
      proved require if before.map.is_valid() { map.is_valid() }
    }

    is_carried = map.fields.all_changes(before.map.fields, (key, _, row) => {
      row?.replacement is none or map.plantings.all_by(it => it.crop).under(key).count() == 0
    })

    tx.guard_rule("no planting is left on a replaced field", is_carried)

    has_same_limit = map.plantings.all_changes(before.map.plantings, (_, earlier, row) => {
      row is some(now) and (earlier is none or earlier?.limit == now.limit)
    })

    kept_limits = tx.keeps_rule("a planting keeps the limit that it arrived with", has_same_limit)
    proved require kept_limits

    is_by_editor = map.fields.all_changes(
      before.map.fields,
      (key, _, _) => before.is_editor(tx.user_id, key.0),
    )
      and map.plantings.all_changes(
        before.map.plantings,
        (key, _, _) => before.is_editor(tx.user_id, key.0),
      )
      and edits.all_changes(before.edits, (key, _, _) => before.is_editor(tx.user_id, key.0))
    kept_editors = tx.keeps_rule("only advisers and supervisors edit a map", is_by_editor)
    proved require kept_editors

    is_kept = edits.all_changes(before.edits, (_, earlier, row) => match (earlier, row) {
      (none, _) => true
      (some(was), some(now)) => was.status() is :held and was == Edit { ..now, decision: none }
      (some(_), none) => false
    })

    kept_edits =
      tx.keeps_rule("an edit is kept as it arrived, and a held one is decided once", is_kept)
    proved require kept_edits

    is_decided_by_supervisor = edits.all_changes(before.edits, (key, _, row) => {
      row?.decision is none or before.role(tx.user_id, key.0) == :supervisor
    })

    kept_decisions = tx.keeps_rule("only a supervisor decides an edit", is_decided_by_supervisor)
    proved require kept_decisions

    closed = map.closed
    was_closed = before.map.closed
    is_closed_by_supervisor = closed.seasons.all_changes(was_closed.seasons, (key, _, _) => {
      before.role(tx.user_id, key.0) == :supervisor
    })

    kept_closers =
      tx.keeps_rule("only a supervisor closes or reopens a season", is_closed_by_supervisor)
    proved require kept_closers

    is_frozen = closed.kept.all_changes(was_closed.kept, ((village, spelling, _, _), _, _) => {
      season = SeasonKey(spelling)
      closed.has(village, season) != was_closed.has(village, season)
    })

    kept_lines =
      tx.keeps_rule("a season's kept lines change only as it's closed or reopened", is_frozen)
    proved require kept_lines
  }
}
