// What each action does to a map. Each one finishes its checks before it saves anything.
part of field_map

// Fails with a Conflict if the action doesn't fit the map, which is then as it was.
pub fn FieldMap.apply(edit self, village: Str, step: Action) {
  match step {
    :draw_field(drawing) => @draw(village, drawing)
  }
}

fn FieldMap.draw(edit self, village: Str, drawing: action.Drawing) {
  new = drawing.field
  corners = drawing.corners.map(corner => @located(village, corner))
  boundary = Boundary.around(corners) catch reason { fail reason.about(new.id) }
  var changes = Changes()
  @add_field(village, edit changes, new.id, Field { name: new.name, farmer: new.farmer, boundary })
  @save(village, changes)
}

fn FieldMap.located(self, village: Str, corner: action.DrawnCorner) -> Corner {
  known = @position_of(village, corner.id)
  at = corner.at else known else fail Reason.unknown_corner.about(corner.id)
  if known is some(position) and position != at { fail Reason.corner_moved.about(corner.id) }
  Corner { id: corner.id, at }
}

fn FieldMap.add_field(self, village: Str, edit changes: Changes, id: Str, take field: Field) {
  if @fields.has((village, id)) or changes.has(id) { fail Reason.id_taken.about(id) }
  changes[id] = field
}
