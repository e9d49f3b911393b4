// What an adviser can do to a map. These are both the JSON that a device sends and what's stored.
import json { Json }
import ./boundary { max_corners }
import ./geometry { Point }
import ./names { Id, Name }

pub type Action = draw_field(Drawing)

pub Action is Json { tag = :member("type") }

pub data NewField { id: Id, name: Name, farmer: Id? = none }

pub data Drawing { field: NewField, corners: DrawnCorners }
pub type DrawnCorners = List<DrawnCorner> where 3 <= it.size <= max_corners

// A corner without `at` is one that's already on the map, wherever it has been moved to since.
pub data DrawnCorner { id: Id, at: Point? = none }

// The people to whom an action gives a field.
pub fn Action.farmers(self) -> List<Text> {
  named: List<Id?> = match self {
    :draw_field(drawing) => [drawing.field.farmer]
  }

  named.filter_map(farmer => farmer)
}
