// What it means for one action to take back another.
import ./action { Action, Label, Move, Moves }
import ./geometry { Point }
import ./planting { Sowing }

// A change to the corner, field or planting that has this id, in a form that can be indexed.
pub data Overwrite { id: Text, from: Text, to: Text }
pub Overwrite is Ordered

pub fn Overwrite.reversed(take self) -> Overwrite { Overwrite { id: @id, from: @to, to: @from } }

// Returns none for an action that has no `from` and `to` to swap. For a move it only has the corner
// with the least id, since all of a large one wouldn't fit in an index's key.
pub fn overwrite_of(step: Action) -> Overwrite? {
  match step {
    :move_corners(moving) => {
      Move { corner: id, from, to } = try moving.moves.min_by(move => move.corner[..])
      Overwrite { id, from: point_text(from), to: point_text(to) }
    }
    :relabel_field(action.Relabeling { field: id, from, to }) => Overwrite {
      id,
      from: label_text(from),
      to: label_text(to),
    }
    :amend_planting(action.Amendment { planting: id, from, to }) => Overwrite {
      id,
      from: sowing_text(from),
      to: sowing_text(to),
    }
    :draw_field(_)
      | :add_corner(_)
      | :divide_field(_)
      | :join_fields(_)
      | :record_planting(_)
      | :withdraw_planting(_) => none
  }
}

// No two values may have the same text, even if they're of different kinds.
fn point_text(at: Point) -> Text { "p {at.x} {at.y}" }
fn label_text(label: Label) -> Text { "l {label.farmer else ""} {label.name}" }

fn sowing_text(sowing: Sowing) -> Text {
  "s {sowing.rate.units} {sowing.crop.size} {sowing.crop}{sowing.season}"
}

pub fn reverses_every_corner(moving: Moves, earlier: Action) -> Bool {
  :move_corners(moved) = earlier else return false
  undone = moving.moves.map(move => Move { ..move, from: move.to, to: move.from })
  Set.of(undone) == Set.of(moved.moves)
}
