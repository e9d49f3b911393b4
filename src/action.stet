// What an adviser can do to a map. These are both the JSON that a device sends and what's stored.
import json { Json }
import ./boundary { Corner, max_corners }
import ./geometry { Point }
import ./measures { SeedRate }
import ./names { Id, Name }
import ./planting { Sowing }

pub type Action =
  | draw_field(Drawing)
  | move_corners(Moves)
  | add_corner(NewCorner)
  | relabel_field(Relabeling)
  | divide_field(Dividing)
  | join_fields(Joining)
  | record_planting(NewPlanting)
  | withdraw_planting(Withdrawal)
  | amend_planting(Amendment)

pub Action is Json { tag = :member("type") }

pub data NewField { id: Id, name: Name, farmer: Id? = none }

pub data Drawing { field: NewField, corners: DrawnCorners }
pub type DrawnCorners = List<DrawnCorner> where 3 <= it.size <= max_corners

// A corner without `at` is one that's already on the map, wherever it has been moved to since.
pub data DrawnCorner { id: Id, at: Point? = none }

// The corners move together or not at all, so two of them move an edge. `edges` has those that the
// author saw at the moved corners, each either way round.
pub data Moves { moves: MoveList, edges: List<(Id, Id)>? = none }
pub data Move { corner: Id, from: Point, to: Point }

pub type MoveList = List<Move>
  where 1 <= it.size <= max_corners and Set.of(it.map(move => move.corner)).size == it.size,
    "must move 1 to 500 corners, each of them once"

// Puts a corner into the edge between two others. `seen` is where the author saw those two.
pub data NewCorner { between: (Id, Id), corner: Corner, seen: (Point, Point)? = none }

pub data Relabeling { field: Id, from: Label, to: Label }
pub data Label { name: Name, farmer: Id? = none }

// Left and right are as seen when walking the cut from one corner to the other. Here and in a join,
// a new field that names no farmer keeps the one that its land had, and `seen_farmers` has the
// farmer that the author saw on each old field.
pub data Dividing {
  field: Id,
  from: Id,
  to: Id,
  left: NewField,
  right: NewField,
  seen_farmers: [Id?; 1]? = none,
}

pub data Joining { fields: (Id, Id), into: NewField, seen_farmers: [Id?; 2]? = none }

// `seen` is the field's outline on the author's device. A revision number couldn't say that, since
// the device may have had edits of its own that were never merged.
pub data NewPlanting {
  id: Id,
  field: Id,
  seen: Ring,
  crop: Name,
  season: Name,
  seed_kg_per_hectare: SeedRate,
}

pub type Ring = List<Point> where 3 <= it.size <= max_corners

// `seen` has the values that the author saw.
pub data Withdrawal { planting: Id, seen: Sowing? = none }

// `from` has the values that the author saw.
pub data Amendment { planting: Id, from: Sowing, to: Sowing }

// The people to whom an action gives a field.
pub fn Action.farmers(self) -> List<Text> {
  named: List<Id?> = match self {
    :draw_field(drawing) => [drawing.field.farmer]
    :relabel_field(relabeling) => [relabeling.to.farmer]
    :divide_field(dividing) => [dividing.left.farmer, dividing.right.farmer]
    :join_fields(joining) => [joining.into.farmer]
    :move_corners(_)
      | :add_corner(_)
      | :record_planting(_)
      | :withdraw_planting(_)
      | :amend_planting(_) => []
  }

  named.filter_map(farmer => farmer)
}
