// What each action does to a map. Each one finishes its checks before it saves anything.
part of field_map

// Fails with a Conflict if the action doesn't fit the map, which is then as it was.
pub fn FieldMap.apply(edit self, village: Str, step: Action) {
  match step {
    :draw_field(drawing) => @draw(village, drawing)
    :move_corners(moving) => @move_corners(village, moving.moves)
    :add_corner(new) => @add_corner(village, new)
    :relabel_field(relabeling) => @relabel(village, relabeling)
  }
}

fn FieldMap.draw(edit self, village: Str, drawing: action.Drawing) {
  new = drawing.field
  corners = drawing.corners.map(corner => @located(village, corner))
  boundary = Boundary.around(corners) catch reason { fail reason.about(new.id) }
  var changes = Changes()
  @add_field(village, edit changes, new.id, Field { name: new.name, farmer: new.farmer, boundary })
  @save(village, changes)
}

fn FieldMap.located(self, village: Str, corner: action.DrawnCorner) -> Corner {
  known = @position_of(village, corner.id)
  at = corner.at else known else fail Reason.unknown_corner.about(corner.id)
  if known is some(position) and position != at { fail Reason.corner_moved.about(corner.id) }
  Corner { id: corner.id, at }
}

fn FieldMap.move_corners(edit self, village: Str, moves: [action.Move]) {
  var targets = Map<Text, Point>(), touched = Set<Text>()
  for move in moves {
    at = @position_of(village, move.corner) else fail Reason.unknown_corner.about(move.corner)
    if at == move.to { continue }  // Two advisers who agree aren't in conflict.
    if at != move.from { fail Reason.corner_moved.about(move.corner) }
    targets[move.corner] = move.to
    touched.extend(@fields_at(village, move.corner))
  }

  var changes = Changes()
  for id in touched {
    field = @field(village, id)
    boundary = field.boundary.moved(targets) catch reason { fail reason.about(id) }
    changes[id] = Field { ..field, boundary }
  }

  @save(village, changes)
}

fn FieldMap.add_corner(edit self, village: Str, new: action.NewCorner) {
  if @position_of(village, new.corner.id) is not none { fail Reason.id_taken.about(new.corner.id) }
  (first, second) = new.between
  var changes = Changes()
  for id in @fields_at(village, first) {
    field = @field(village, id)
    bent = field.boundary.with_corner(new.corner, first, second) catch reason {
      fail reason.about(id)
    }

    if bent is some(boundary) { changes[id] = Field { ..field, boundary } }
  }

  if changes.is_empty() {
    fail Conflict { reason: :unknown_edge, about: [first, second] }
  }

  @save(village, changes)
}

fn FieldMap.relabel(edit self, village: Str, relabeling: action.Relabeling) {
  action.Relabeling { field: id, from, to } = relabeling
  field = @current_field(village, id)
  label = action.Label { name: field.name, farmer: field.farmer }
  if label != from and label != to { fail Reason.label_changed.about(id) }
  var changes = Changes()
  changes[id] = Field { ..field, name: to.name, farmer: to.farmer }
  @save(village, changes)
}

fn FieldMap.current_field(self, village: Str, id: Str) -> Field {
  @fields.get((village, id)) else fail Reason.unknown_field.about(id)
}

fn FieldMap.add_field(self, village: Str, edit changes: Changes, id: Str, take field: Field) {
  if @fields.has((village, id)) or changes.has(id) { fail Reason.id_taken.about(id) }
  changes[id] = field
}
