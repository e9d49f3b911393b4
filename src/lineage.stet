// How a field gave way to others.
import ./geometry { Outline }

// A field as it was at the moment of a division or a join.
pub data Parcel { field: Text, outline: Outline }

pub type Replacement = division(Division) | join(Join)
pub data Division { whole: Text, left: Parcel, right: Parcel }
pub data Join { first: Parcel, second: Parcel, whole: Text }

pub fn Replacement.old_fields(self) -> List<Text> {
  match self {
    :division(division) => [division.whole]
    :join(join) => [join.first.field, join.second.field]
  }
}

pub fn Replacement.new_fields(self) -> List<Text> {
  match self {
    :division(division) => [division.left.field, division.right.field]
    :join(join) => [join.whole]
  }
}
