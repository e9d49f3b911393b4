// Every edit that has reached the server, and what became of it.
import server/store
import ./action { Action }
import ./conflict { Conflict }

pub data Edit {
  author: Text,
  received: Moment,
  sequence: Int,  // Its place among its village's edits, in order of arrival.
  action: Action,
  conflict: Conflict?,  // Why it was held when it arrived.
}

pub type Status = applied | held

pub fn Edit.status(self) -> Status {
  if @conflict is none { :applied } else { :held }
}

// Every key begins with the village, and ends with the sequence.
pub data EditIndexes { arrival: store.Index<(Text, Int)>, status: store.Index<(Text, Text, Int)> }

pub EditIndexes is store.Indexes<(Text, Text), Edit> {
  fn add_keys(edit self, key: (Text, Text), row: Edit) {
    @arrival.add((key.0, row.sequence))
    @status.add((key.0, row.status().name, row.sequence))
  }
}

// By village and id.
pub type EditLog = store.Table<(Text, Text), Edit, store.InMemory, EditIndexes>
