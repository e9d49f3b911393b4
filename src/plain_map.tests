// A slow, plain model of one village's fields, written from NOTES.md. It makes each edit blindly,
// and then compares the changed fields with every other. It has no indexes, and calls none of the
// server's code. It leaves out the limits on a field's size, which boundary.tests has.
import ./action { Action, Label, NewField }
import ./boundary { Corner }
import ./geometry { Point }
import ./names { Id }
import ./plain_area

// The corners run counterclockwise, from the one with the least id.
pub data PlainField { label: Label, corners: List<Corner> }

pub fn PlainField.new(label: Label, corners: [Corner]) -> PlainField {
  start = corners.find_min_by(corner => corner.id[..]) else 0
  PlainField { label, corners: corners[start..] + corners[..start] }
}

pub fn PlainField.ring(self) -> List<Point> { @corners.map(corner => corner.at) }

pub fn PlainField.has(self, id: Str) -> Bool { @corners.any(corner => corner.id == id) }

pub data Replacement { old_fields: Map<Text, PlainField>, new_fields: Map<Text, PlainField> }

pub data PlainMap { fields: Map<Text, PlainField> = Map(), lineage: List<Replacement> = [] }

// Returns none if the edit should be held. Plantings make no difference to the fields.
pub fn PlainMap.after(self, step: Action) -> PlainMap? {
  next = try match step {
    :draw_field(drawing) => @drawn(drawing)
    :move_corners(moving) => @moved(moving)
    :add_corner(new) => @bent(new)
    :relabel_field(relabeling) => @relabeled(relabeling)
    :divide_field(dividing) => @divided(dividing)
    :join_fields(joining) => @joined(joining)
    :record_planting(_) | :withdraw_planting(_) | :amend_planting(_) => some(copy self)
  }

  changed = next.fields.filter((id, field) => @fields.get(id) != field)
  are_simple = changed.all((_, field) => is_simple(field.corners))
  if are_simple and changed.all((id, field) => next.has_room_for(id, field)) { next } else { none }
}

fn PlainMap.has_room_for(self, id: Str, field: PlainField) -> Bool {
  @fields.all((other_id, other) => other_id == id or can_both_stand(field, other))
}

pub fn PlainMap.position_of(self, id: Str) -> Point? {
  @fields.values().flat_map(field => field.corners).first_where(corner => corner.id == id)?.at
}

// Each edge at one of these corners, as that corner and the one at its other end.
pub fn PlainMap.edges_at(self, corners: [Id]) -> List<(Id, Id)> {
  all_sides = @fields.values().flat_map(field => sides(field.corners))
  edges = all_sides.map(((from, to)) => (from.id, to.id))
  (edges + edges.map(((from, to)) => (to, from))).filter(((from, _)) => corners.has(from))
}

fn PlainMap.add(edit self, new: NewField, corners: [Corner], farmer: Id?) -> Bool {
  if @fields.has(new.id) or @lineage.any(step => step.old_fields.has(new.id)) { return false }
  @fields[new.id] = PlainField(Label { name: new.name, farmer: new.farmer else farmer }, corners)
  true
}

fn PlainMap.drawn(self, drawing: action.Drawing) -> PlainMap? {
  var next = copy self, corners = List<Corner>()
  for corner in drawing.corners {
    corners.push(Corner { id: corner.id, at: try (corner.at else @position_of(corner.id)) })
  }

  if area(corners) < 0.0 { corners.reverse() }
  if next.add(drawing.field, corners, none) { next } else { none }
}

fn PlainMap.moved(self, moving: action.Moves) -> PlainMap? {
  var next = copy self
  for move in moving.moves {
    if not [move.from, move.to].has(try @position_of(move.corner)) { return none }
    for id, field in @fields {
      if field.corners.find_where(corner => corner.id == move.corner) is some(at) {
        next.fields[id].corners[at].at = move.to
      }
    }
  }

  if moving.edges is some(seen) and next != self {
    edges = @edges_at(seen.map(((from, _)) => from))
    if not seen.all(edge => edges.has(edge)) { return none }
  }

  next
}

fn PlainMap.bent(self, new: action.NewCorner) -> PlainMap? {
  if @position_of(new.corner.id) is not none { return none }
  ends = (try @position_of(new.between.0), try @position_of(new.between.1))
  if new.seen is some(seen) and seen != ends { return none }
  var next = copy self
  for id, field in @fields {
    corners = sides(field.corners).flat_map(((from, to)) => {
      var run: List<Corner> = [from]
      if [(from.id, to.id), (to.id, from.id)].has(new.between) { run.push(new.corner) }
      run
    })

    next.fields[id] = PlainField(field.label, corners)
  }

  if next == self { none } else { next }
}

fn PlainMap.relabeled(self, relabeling: action.Relabeling) -> PlainMap? {
  label = (try @fields.get(relabeling.field)).label
  if label != relabeling.from and label != relabeling.to { return none }
  var next = copy self
  next.fields[relabeling.field].label = relabeling.to
  next
}

fn PlainMap.divided(self, dividing: action.Dividing) -> PlainMap? {
  action.Dividing { field: id, from, to, left, right, seen_farmers } = dividing
  whole = try @fields.get(id)
  var next = copy self
  for (new, first, last) in [(left, to, from), (right, from, to)] {
    twice = whole.corners + whole.corners
    onward = twice[try twice.find_where(corner => corner.id == first)..]
    corners = onward[..(try onward.find_where(corner => corner.id == last)) + 1]
    if not next.add(new, corners, whole.label.farmer) { return none }
  }

  next.retire([id], [left.id, right.id])
  if seen_farmers is some(seen) and next.took_unseen(whole, seen[0]) { return none }
  next
}

// The sides that only one of the two fields has must make a single ring.
fn PlainMap.joined(self, joining: action.Joining) -> PlainMap? {
  (first_id, second_id) = joining.fields
  (first, second) = (try @fields.get(first_id), try @fields.get(second_id))
  if first.label.farmer != second.label.farmer and joining.into.farmer is none { return none }

  all_sides = sides(first.corners) + sides(second.corners)
  outer = all_sides.filter(((from, to)) => not all_sides.has((to, from)))
  var next = copy self, corners: List<Corner> = [outer[0].0]
  while corners.size < outer.size {
    corners.push((try outer.first_where(((from, _)) => from == corners.last())).1)
  }

  if not next.add(joining.into, corners, first.label.farmer) { return none }
  next.retire([first_id, second_id], [joining.into.id])
  if joining.seen_farmers is some(seen) {
    if next.took_unseen(first, seen[0]) or next.took_unseen(second, seen[1]) { return none }
  }

  next
}

// Whether the latest division or join took land from a farmer whom its author hadn't seen.
fn PlainMap.took_unseen(self, old_field: PlainField, seen: Id?) -> Bool {
  farmer = old_field.label.farmer
  new_fields = @lineage[@lineage.size - 1].new_fields
  farmer != seen and new_fields.any((_, field) => field.label.farmer != farmer)
}

fn PlainMap.retire(edit self, old_ids: [Text], new_ids: [Text]) {
  @lineage.push(Replacement {
    old_fields: @fields.filter((id, _) => old_ids.has(id)),
    new_fields: @fields.filter((id, _) => new_ids.has(id)),
  })

  @fields.retain((id, _) => not old_ids.has(id))
}

pub fn sides(corners: [Corner]) -> List<(Corner, Corner)> {
  List.filled_by(corners.size, at => (corners[at], corners[(at + 1) % corners.size]))
}

fn area(corners: [Corner]) -> F64 { plain_area.inside(corners.map(corner => corner.at)).area() }

fn is_simple(corners: [Corner]) -> Bool {
  all_sides = sides(corners)
  Set.of(corners.map(corner => corner.id)).size == corners.size
    and area(corners) > 0.0
    and all_sides.all(side => all_sides.all(other => not cross(side, other)))
    and meet_only_by_id(corners, corners)
}

fn can_both_stand(one: PlainField, other: PlainField) -> Bool {
  plain_area.inside(one.ring()).within(other.ring()).area() < 0.001
    and meet_only_by_id(one.corners, other.corners)
    and meet_only_by_id(other.corners, one.corners)
}

// A corner lies on a side only by being one of its ends, and each id is in one place.
fn meet_only_by_id(corners: [Corner], ring: [Corner]) -> Bool {
  sides(ring).all(((from, to)) => corners.all(corner => {
    if corner.id == from.id { return corner.at == from.at }
    corner.id == to.id or not lies_on(corner.at, from.at, to.at)
  }))
}

fn lies_on(point: Point, a: Point, b: Point) -> Bool {
  is_between = (a.x - point.x) * (b.x - point.x) + (a.y - point.y) * (b.y - point.y) <= 0
  is_between and turn(a, b, point) == 0
}

fn cross(side: (Corner, Corner), other: (Corner, Corner)) -> Bool {
  (a, b, c, d) = (side.0.at, side.1.at, other.0.at, other.1.at)
  turn(a, b, c) * turn(a, b, d) < 0 and turn(c, d, a) * turn(c, d, b) < 0
}

fn turn(a: Point, b: Point, c: Point) -> Int {
  ((b.x - a.x) * (c.y - a.y) - (c.x - a.x) * (b.y - a.y)).sign()
}
