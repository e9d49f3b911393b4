// What each action does to a map. Each one finishes its checks before it saves anything.
part of field_map

// Fails with a Conflict if the action doesn't fit the map, which is then as it was.
pub fn FieldMap.apply(edit self, village: Str, step: Action) {
  claim if fails { identical(self, old self) }
  claim if (old self).is_valid() { @is_valid() }
  claim @keeps_plantings_of(old self, village)
  claim @keeps_fields_outside(old self, village)
  claim identical(@closed, old @closed)
  claim if step is not :amend_planting(_) { @keeps_sowings_of(old self) }

  // A withdrawal that says what its author saw leaves a planting with other values as it is.
  claim if step is :withdraw_planting(withdrawal)
      and withdrawal.seen is some(seen)
      and (old @plantings).row((village, withdrawal.planting)) is some(sown)
      and not sown.is_withdrawn
      and sown.sowing != seen {
    identical(self, old self)
  }

  match step {
    :draw_field(drawing) => @draw(village, drawing)
    :move_corners(moving) => @move_corners(village, moving)
    :add_corner(new) => @add_corner(village, new)
    :relabel_field(relabeling) => @relabel(village, relabeling)
    :divide_field(dividing) => @divide(village, dividing)
    :join_fields(joining) => @join(village, joining)
    :record_planting(new) => @plant(village, new)
    :withdraw_planting(withdrawal) => @withdraw(village, withdrawal.planting, withdrawal.seen)
    :amend_planting(amendment) => @amend(village, amendment)
  }
}

// Whether it's a move, a relabeling or an amendment that fits, and asks for just what's there.
pub fn FieldMap.already_has(self, village: Str, step: Action) -> Bool {
  match step {
    :move_corners(moving) => @corners_to_move(village, moving).is_empty()
    :relabel_field(relabeling) => @field_to_relabel(village, relabeling) is none
    :amend_planting(amendment) => @planting_to_amend(village, amendment) is none
    else => false
  } catch _ {
    false
  }
}

fn FieldMap.draw(edit self, village: Str, drawing: action.Drawing) {
  new = drawing.field
  corners = drawing.corners.map(corner => @located(village, corner))
  boundary = Boundary.around(corners) catch reason { fail reason.about(new.id) }
  var changes = Changes()
  @add_field(village, edit changes, new, boundary, earlier_farmer: none)
  @save(village, changes)
}

fn FieldMap.located(self, village: Str, corner: action.DrawnCorner) -> Corner {
  known = @position_of(village, corner.id)
  at = corner.at else known else fail Reason.unknown_corner.about(corner.id)
  if known is some(position) and position != at { fail Reason.corner_moved.about(corner.id) }
  Corner { id: corner.id, at }
}

fn FieldMap.move_corners(edit self, village: Str, moving: action.Moves) {
  // No corner moves unless each edge that the author saw is still one.
  claim if succeeds and moving.edges is some(seen) {
    (every move in moving.moves { (old self).position_of(village, move.corner) == move.to })
      or every edge in seen { (old self).is_edge(village, edge.0, edge.1) }
  }

  targets = @corners_to_move(village, moving)
  unseen = if targets.is_empty() { none } else { @missing_edge(village, moving) }
  @save(village, @moved_fields(village, targets), unseen)
}

// Where each corner has to go, leaving out those that are there already.
fn FieldMap.corners_to_move(self, village: Str, moving: action.Moves) -> Map<Text, Point> {
  var targets = Map<Text, Point>()
  for move in moving.moves {
    at = @position_of(village, move.corner) else fail Reason.unknown_corner.about(move.corner)
    if at == move.to { continue }  // Two advisers who agree aren't in conflict.
    if at != move.from { fail Reason.corner_moved.about(move.corner) }
    targets[move.corner] = move.to
  }

  targets
}

// If an edge has gained a corner, moving its ends would leave that corner behind.
fn FieldMap.missing_edge(self, village: Str, moving: action.Moves) -> Conflict? {
  claim if result is none and moving.edges is some(seen) {
    every edge in seen { @is_edge(village, edge.0, edge.1) }
  }

  for (first, second) in try moving.edges {
    if not @has_edge(village, first, second) {
      return Conflict { reason: :unknown_edge, about: [first, second] }
    }
  }

  none
}

fn FieldMap.moved_fields(self, village: Str, targets: Map<Text, Point>) -> Changes {
  // Every field that has one of the corners moves with it.
  claim if succeeds {
    every id: Text, corner: Id {
      if targets.has(corner)
          and @current(village, id) is some(field)
          and field.boundary.corner_ids.has(corner) {
        result.get(id) is some(moved) and moved.boundary.is_moved_from(field.boundary, targets)
      }
    }
  }

  var touched = Set<Text>(), changes = Changes()
  for corner, _ in targets {
    invariant every id: Text, done: Id {
      if targets.has(done)
          and not _rest.has(done)
          and @current(village, id) is some(field)
          and field.boundary.corner_ids.has(done) {
        touched.has(id)
      }
    }

    touched.extend(@fields_at(village, corner))
  }

  for id in touched {
    invariant every done in touched {
      if not _rest.has(done) and @current(village, done) is some(earlier) {
        changes.get(done) is some(moved) and moved.boundary.is_moved_from(earlier.boundary, targets)
      }
    }

    field = @field(village, id)
    boundary = field.boundary.moved(targets) catch reason { fail reason.about(id) }
    changes[id] = Field { ..field, boundary }
  }

  changes
}

fn FieldMap.add_corner(edit self, village: Str, new: action.NewCorner) {
  // An edge is only bent if its ends are where the author saw them.
  claim if succeeds and new.seen is some(seen) {
    (old self).position_of(village, new.between.0) == seen.0
      and (old self).position_of(village, new.between.1) == seen.1
  }

  if @position_of(village, new.corner.id) is not none { fail Reason.id_taken.about(new.corner.id) }
  (first, second) = new.between
  var changes = Changes()
  for id in @fields_at(village, first) {
    field = @field(village, id)
    bent = field.boundary.with_corner(new.corner, first, second) catch reason {
      fail reason.about(id)
    }

    if bent is some(boundary) { changes[id] = Field { ..field, boundary } }
  }

  if changes.is_empty() {
    fail Conflict { reason: :unknown_edge, about: [first, second] }
  }

  @save(village, changes, unseen: @moved_end(village, new))
}

// A corner that's put where an edge used to be would bend the edge back.
fn FieldMap.moved_end(self, village: Str, new: action.NewCorner) -> Conflict? {
  seen = try new.seen
  for (id, at) in [(new.between.0, seen.0), (new.between.1, seen.1)] {
    if @position_of(village, id) != at { return Reason.corner_moved.about(id) }
  }

  none
}

// A field that has the label already is still saved, so devices are sent it again.
fn FieldMap.relabel(edit self, village: Str, relabeling: action.Relabeling) {
  (id, to) = (relabeling.field, relabeling.to)
  field = @field_to_relabel(village, relabeling) else @field(village, id)
  var changes = Changes()
  changes[id] = Field { ..field, name: to.name, farmer: to.farmer }
  @save(village, changes)
}

// Returns none if it has the new label already.
fn FieldMap.field_to_relabel(self, village: Str, relabeling: action.Relabeling) -> Field? {
  field = @current_field(village, relabeling.field)
  label = action.Label { name: field.name, farmer: field.farmer }
  if label == relabeling.to { return none }
  if label != relabeling.from { fail Reason.label_changed.about(relabeling.field) }
  field
}

fn FieldMap.divide(edit self, village: Str, dividing: action.Dividing) {
  // A good cut can only be held for a clash between fields, or for a farmer who wasn't seen.
  claim if (old self).current(village, dividing.field) is some(field)
      and field.boundary.divided(dividing.from, dividing.to) returns _
      and (old self).is_unused(village, dividing.left.id)
      and (old self).is_unused(village, dividing.right.id)
      and dividing.left.id != dividing.right.id
      and not (dividing.seen_farmers is some(seen)
        and field.farmer != seen[0]
        and ((dividing.left.farmer else field.farmer) != field.farmer
          or (dividing.right.farmer else field.farmer) != field.farmer)) {
    succeeds or fails Conflict { reason: :overlap | :unshared_corner, .. }
  }

  // Its parts take the field's place, and no other field changes.
  claim if succeeds {
    (old self).current(village, dividing.field) is some(field)
      and @current(village, dividing.field) is none
      and @current(village, dividing.left.id) is some(one)
      and @current(village, dividing.right.id) is some(other)
      and field.boundary.divided(dividing.from, dividing.to) == (one.boundary, other.boundary)
  }

  claim every id: Text {
    @current(village, id) == (old self).current(village, id)
      or id == dividing.field
      or ((old self).is_unused(village, id) and (id == dividing.left.id or id == dividing.right.id))
  }

  // A farmer whom the author hadn't seen keeps all of the land.
  claim if succeeds
      and dividing.seen_farmers is some(seen)
      and (old self).current(village, dividing.field) is some(field)
      and field.farmer != seen[0] {
    @current(village, dividing.left.id)?.farmer == field.farmer
      and @current(village, dividing.right.id)?.farmer == field.farmer
  }

  whole = @current_field(village, dividing.field)
  (left, right) = whole.boundary.divided(dividing.from, dividing.to) catch reason {
    fail reason.about(dividing.field)
  }

  var changes = Changes()
  @add_field(village, edit changes, dividing.left, left, whole.farmer)
  @add_field(village, edit changes, dividing.right, right, whole.farmer)
  division = lineage.Division {
    whole: dividing.field,
    left: Parcel { field: dividing.left.id, outline: left.outline },
    right: Parcel { field: dividing.right.id, outline: right.outline },
  }

  unseen = if dividing.seen_farmers is some(seen) {
    whole.unseen_farmer(dividing.field, seen[0], dividing.left)
      else whole.unseen_farmer(dividing.field, seen[0], dividing.right)
  } else {
    none
  }

  @replace(village, :division(division), changes, unseen)
}

fn FieldMap.join(edit self, village: Str, joining: action.Joining) {
  // A good join can only be held for a clash between fields, or for a farmer who wasn't seen.
  claim if (old self).current(village, joining.fields.0) is some(one)
      and (old self).current(village, joining.fields.1) is some(other)
      and one.boundary.joined(other.boundary) returns _
      and (old self).is_unused(village, joining.into.id)
      and (one.farmer == other.farmer or joining.into.farmer is not none)
      and not (joining.seen_farmers is some(seen)
        and joining.into.farmer is some(named)
        and ((one.farmer != seen[0] and one.farmer != named)
          or (other.farmer != seen[1] and other.farmer != named))) {
    succeeds or fails Conflict { reason: :overlap | :unshared_corner, .. }
  }

  // The whole takes the two fields' place, and no other field changes.
  claim if succeeds {
    (old self).current(village, joining.fields.0) is some(one)
      and (old self).current(village, joining.fields.1) is some(other)
      and @current(village, joining.fields.0) is none
      and @current(village, joining.fields.1) is none
      and @current(village, joining.into.id)?.boundary == one.boundary.joined(other.boundary)
  }

  claim every id: Text {
    @current(village, id) == (old self).current(village, id)
      or id == joining.fields.0
      or id == joining.fields.1
      or ((old self).is_unused(village, id) and id == joining.into.id)
  }

  // A farmer whom the author hadn't seen keeps all of their land.
  claim if succeeds
      and joining.seen_farmers is some(seen)
      and (old self).current(village, joining.fields.0) is some(one)
      and (old self).current(village, joining.fields.1) is some(other)
      and @current(village, joining.into.id) is some(whole) {
    (one.farmer == seen[0] or whole.farmer == one.farmer)
      and (other.farmer == seen[1] or whole.farmer == other.farmer)
  }

  (first_id, second_id) = joining.fields
  (first, second) = (@current_field(village, first_id), @current_field(village, second_id))
  about: List<Text> = [first_id, second_id]
  boundary = first.boundary.joined(second.boundary) catch reason { fail Conflict { reason, about } }
  if first.farmer != second.farmer and joining.into.farmer is none {
    fail Conflict { reason: :different_farmers, about }
  }

  var changes = Changes()
  @add_field(village, edit changes, joining.into, boundary, first.farmer)
  join = lineage.Join {
    first: Parcel { field: first_id, outline: first.boundary.outline },
    second: Parcel { field: second_id, outline: second.boundary.outline },
    whole: joining.into.id,
  }

  unseen = if joining.seen_farmers is some(seen) {
    first.unseen_farmer(first_id, seen[0], joining.into)
      else second.unseen_farmer(second_id, seen[1], joining.into)
  } else {
    none
  }

  @replace(village, :join(join), changes, unseen)
}

// A new field mustn't take this one's land from a farmer whom the edit's author hadn't seen.
fn Field.unseen_farmer(self, id: Str, seen: Id?, new: action.NewField) -> Conflict? {
  changes_hands = new.farmer is not none and new.farmer != @farmer
  if changes_hands and @farmer != seen { Reason.label_changed.about(id) } else { none }
}

// Takes the old fields off the map, and puts the new ones on it.
fn FieldMap.replace(
  edit self,
  village: Str,
  replacement: Replacement,
  take new_fields: Changes,
  unseen: Conflict?,
) {
  claim if fails { identical(self, old self) }
  claim if (old self).is_valid() { @is_valid() }
  claim @keeps_plantings_of(old self, village) and @keeps_fields_outside(old self, village)
  claim @keeps_sowings_of(old self)
  claim if unseen is none {
    succeeds or fails Conflict { reason: :overlap | :unshared_corner, .. }
  } else {
    fails
  }

  claim if succeeds {
    every id: Text {
      if replacement.old_fields().has(id) {
        @current(village, id) is none
      } else if (old new_fields).get(id) is some(field) {
        @fields.row((village, id)) == Field { ..field, saved_in: @revision(village) }
      } else {
        @fields.row((village, id)) == (old @fields).row((village, id))
      }
    }
  }

  var changes = new_fields
  for id in replacement.old_fields() { changes[id] = Field { ..@field(village, id), replacement } }
  @save(village, changes, unseen)
  @carry_plantings(village, replacement)
}

fn FieldMap.current_field(self, village: Str, id: Str) -> Field {
  field = @fields.get((village, id)) else fail Reason.unknown_field.about(id)
  if field.replacement is not none { fail Reason.field_replaced.about(id) }
  field
}

spec fn FieldMap.is_unused(self, village: Str, id: Str) -> Bool {
  @fields.row((village, id)) is none
}

fn FieldMap.add_field(
  self,
  village: Str,
  edit changes: Changes,
  new: action.NewField,
  boundary: Boundary,
  earlier_farmer: Id?,
) {
  if @fields.has((village, new.id)) or changes.has(new.id) { fail Reason.id_taken.about(new.id) }
  changes[new.id] = Field { name: new.name, farmer: new.farmer else earlier_farmer, boundary }
}
