// The stored data, and the rules that it follows. Rows are kept in memory, and each change is
// synced to a log on disk before its response is sent.
import server/saved_state { Tx }
import server/store

// The account role of whoever runs the service.
pub const operator_role = 1

pub data Supervisor { name: Text }

pub type State {
  // By member and district.
  pub supervisors: store.Table<(Text, Text), Supervisor> = store.Table(),
}

pub State is store.Tables

pub const database = saved_state.Database<State>.new()

// Ends a removed member's appointments. The library calls it as that member.
pub fn State.remove_member(edit self, edit tx: Tx, _member_id: Str) {
  State { supervisors: _ } = self  // A new table won't compile until it's listed here.
  _ = @supervisors.remove_range(:under(tx.user_id))
}

pub State is saved_state.Stored {
  keeps_members = true

  // This runs after every change, whichever route made it. If a rule is broken, nothing is saved.
  fn rules(before: State, after: State, edit tx: Tx) {
    // A new table won't compile until it's listed here.
    State { supervisors } = after

    is_appointed_by_operator = supervisors.all_changes(
      before.supervisors,
      ((member, _), _, row) => {
        tx.role >= operator_role or (member == tx.user_id and row is none)
      },
    )
    tx.guard_rule("only the operator appoints supervisors", is_appointed_by_operator)
  }
}
