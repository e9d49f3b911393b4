// Every edit that has reached the server, and what became of it.
import json { Json }
import server/store
import ./action { Action }
import ./conflict { Conflict }
import ./undo { Overwrite, overwrite_of }

pub data Edit {
  author: Text,
  received: Moment,
  sequence: Int,  // Its place among its village's edits, in order of arrival.
  action: Action,
  conflict: Conflict?,  // Why it was held when it arrived.
  decision: Decision? = none,
}

pub type Verdict = accept | reject
pub type Note = Text where it.size <= 4_000

pub data Decision {
  supervisor: Text,
  at: Moment,
  verdict: Verdict,
  note: Note,
  instead: List<Action>?,  // What the supervisor applied in place of the edit's own action.
}

pub Decision is Json

pub type Status = applied | held | accepted | rejected

pub fn Edit.status(self) -> Status {
  match @decision?.verdict {
    none => if @conflict is none { :applied } else { :held }
    some(:accept) => :accepted
    some(:reject) => :rejected
  }
}

// Every key begins with the village, and ends with the sequence.
pub data EditIndexes {
  arrival: store.Index<(Text, Int)>,
  status: store.Index<(Text, Text, Int)>,
  undoable: store.Index<(Text, Text, Overwrite, Int)>,  // Held edits, by their author.
}

pub EditIndexes is store.Indexes<(Text, Text), Edit> {
  fn add_keys(edit self, key: (Text, Text), row: Edit) {
    @arrival.add((key.0, row.sequence))
    @status.add((key.0, row.status().name, row.sequence))
    if row.status() is :held and overwrite_of(row.action) is some(overwrite) {
      @undoable.add((key.0, row.author, overwrite, row.sequence))
    }
  }
}

// By village and id.
pub type EditLog = store.Table<(Text, Text), Edit, store.InMemory, EditIndexes>
