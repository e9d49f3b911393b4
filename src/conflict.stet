// Why an edit can't be merged into the map as it stands.

pub table Reason     | message: Str {
  bad_outline        | "A boundary would cross or touch itself, or turn inside out."
  too_large          | "A field would have over 500 corners, or be over 5 km across."
  overlap            | "Two fields would overlap."
  unshared_corner    | "Two fields would meet at a point that isn't the same corner of both."
  unknown_corner     | "The corner isn't on the map, or isn't one of the field's."
  corner_moved       | "The corner isn't where the edit's author saw it."
  id_taken           | "The id has already been used."
  unknown_farmer     | "The farmer isn't enrolled in this village."
  unknown_edge       | "No edge runs between the two corners."
  unknown_field      | "The field isn't on the map."
  label_changed      | "The field's name or farmer isn't the one that the edit's author saw."
  bad_cut            | "The cut doesn't run through the inside of the field."
  not_adjoining      | "The fields don't meet along one unbroken run of edges, and nowhere else."
  field_replaced     | "The field has already been divided, or joined to another."
  different_farmers  | "The fields have different farmers, and the edit doesn't say who gets the whole."
  no_land            | "None of the land that the planting's author saw is in that field or its successors."
  unknown_planting   | "The planting hasn't been recorded."
  duplicate_planting | "The same crop is already recorded on some of that land for the season."
  undoes_held_edit   | "The edit takes back one of its author's that's still held."
  season_closed      | "The planting's season is closed."
  planting_withdrawn | "The planting has been withdrawn."
  planting_changed   | "The planting's crop, season or seed rate isn't the one that the edit's author saw."
}

// `about` has the ids of the fields, corners, plantings, people or edits that the reason speaks of.
pub data Conflict { reason: Reason, about: List<Text> }

pub fn Reason.about(self, id: Str) -> Conflict { Conflict { reason: self, about: [id] } }
