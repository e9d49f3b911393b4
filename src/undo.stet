// What it means for one action to take back another.
import json { Json }
import ./action { Action, Label }
import ./geometry { Point }
import ./names { Id }
import ./planting { Sowing }

// A change to the corner, field or planting that has this id.
pub data Overwrite is Json { id: Id, from: Value, to: Value }
pub type Value = position(Point) | label(Label) | sowing(Sowing)

// In order of id, so it doesn't matter how a move lists its corners. It's empty for an action that
// has no `from` and `to` to swap.
pub fn overwrites(step: Action) -> List<Overwrite> {
  var all: List<Overwrite> = match step {
    :move_corners(moving) => moving.moves.map(move => {
      Overwrite { id: move.corner, from: :position(move.from), to: :position(move.to) }
    })
    :relabel_field(action.Relabeling { field: id, from, to }) => [
      Overwrite { id, from: :label(from), to: :label(to) },
    ]
    :amend_planting(action.Amendment { planting: id, from, to }) => [
      Overwrite { id, from: :sowing(from), to: :sowing(to) },
    ]
    :draw_field(_)
      | :add_corner(_)
      | :divide_field(_)
      | :join_fields(_)
      | :record_planting(_)
      | :withdraw_planting(_) => []
  }

  all.sort_by(overwrite => overwrite.id[..])
  all
}

// The `overwrites` of any action that this one exactly takes back.
pub fn taken_back_by(step: Action) -> List<Overwrite> {
  var undone = overwrites(step)
  for edit overwrite in undone { swap(edit overwrite.from, edit overwrite.to) }
  undone
}

// It only has the first of them, since all of a large move wouldn't fit in an index's key.
pub fn index_key(all: [Overwrite]) -> Text? { json.encode(try all.first()) }
