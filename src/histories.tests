// Plays long random histories of edits, many of them made on stale copies of the map, and checks
// the rules after each one. Areas are checked against plain_area, and not against the map's own
// overlay.
import random { Rng }
import ./action { Action }
import ./actions { add_corner, divide, draw, join, move_corners, plant }
import ./field_map { Cover, Field, FieldMap }
import ./geometry { Outline, Point }
import ./plain_area

// Corners stay on a coarse lattice, so that they often land exactly on other corners and edges.
const spacing = 5_000

// Each of a planting's plots is rounded by up to half a unit, of half a square centimeter.
const rounding = 8.0

// Nine square fields around the origin.
fn checkerboard() -> FieldMap {
  var map = FieldMap()
  for column in -1..2 {
    for row in -1..2 {
      places = [(column, row), (column + 1, row), (column + 1, row + 1), (column, row + 1)]
      corners = places.map(((x, y)) => "c{x}_{y}@{4 * spacing * x},{4 * spacing * y}")
      map.apply("khed", draw("f{column}_{row}", corners.join(" ")))
    }
  }

  map
}

fn current_fields(map: FieldMap) -> List<(Text, Field)> {
  rows = map.fields.all().to_list().filter(((_, field)) => field.replacement is none)
  rows.map(((key, field)) => (key.1, field))
}

fn pick<T: Copy>(edit rng: Rng, items: [T]) -> T {
  rng.choice(items) else panic("there's no choice")
}

fn written(point: Point) -> Text { "{point.x},{point.y}" }

fn near(edit rng: Rng, point: Point) -> Text {
  "{point.x + spacing * rng.between(-3, 3)},{point.y + spacing * rng.between(-3, 3)}"
}

fn random_action(edit rng: Rng, view: FieldMap, id: Str, may_reshape: Bool) -> Action {
  fields = current_fields(view)
  (field_id, field) = pick(edit rng, fields)
  corners = field.boundary.corners()
  (first, second) = (pick(edit rng, corners), pick(edit rng, corners))
  neighbors = fields.filter(((_, other)) => other.boundary.corner_ids.has(first.id))
  match rng.below(if may_reshape { 12 } else { 8 }) {
    0..=3 => divide(field_id, first.id, second.id, "{id}-left", "{id}-right")
    4..=6 => join(field_id, pick(edit rng, neighbors).0, id)
    7 => plant(id, field_id, corners.map(corner => written(corner.at)).join(" "))
    8 => add_corner(first.id, second.id, "{id}@{near(edit rng, first.at)}")
    else => move_corners("{first.id}@{written(first.at)}>{near(edit rng, first.at)}")
  }
}

fn expect_valid_map(map: FieldMap) {
  fields = current_fields(map)
  var positions = Map<Text, Point>()
  for at, (_, field) in fields {
    for corner in field.boundary.corners() {
      expect positions.get_or_insert(corner.id, corner.at) == corner.at
    }

    for (_, other) in fields[..at] {
      expect plain_area.common([field.boundary.outline, other.boundary.outline]) < 0.001
    }
  }
}

fn all_covers(map: FieldMap) -> List<Cover> {
  current_fields(map).flat_map(((id, _)) => map.covers_of_field("khed", id))
}

fn planted_area(covers: [Cover], planting: Str) -> F64 {
  F64(covers.filter(cover => cover.planting == planting).sum(cover => Int(cover.area)))
}

fn total_area(map: FieldMap) -> Int {
  current_fields(map).sum(((_, field)) => field.boundary.outline.area())
}

fn expect_same_land(before: FieldMap, after: FieldMap, plantings: [Text]) {
  expect total_area(after) == total_area(before)
  (earlier, later) = (all_covers(before), all_covers(after))
  for id in plantings {
    expect (planted_area(later, id) - planted_area(earlier, id)).abs() <= rounding
  }
}

data Sighting { outline: Outline, is_late: Bool }

fn sighting(map: FieldMap, new: action.NewPlanting) -> Sighting {
  outline = Outline.of(new.seen) else panic("it was a field's outline")
  field = map.fields.get(("khed", new.field)) else panic("fields are never removed")
  now = field.boundary.outline
  differs = plain_area.common([outline, now]) < F64(max(outline.area(), now.area())) - 1.0
  Sighting { outline, is_late: differs or field.replacement is not none }
}

fn expect_plantings_in_place(map: FieldMap, sightings: Map<Text, Sighting>, may_reshape: Bool) {
  for (field_id, field) in current_fields(map) {
    covers = map.covers_of_field("khed", field_id)
    for id, seen in sightings {
      area = planted_area(covers, id)
      seen_area = plain_area.common([seen.outline, field.boundary.outline])
      expect area <= F64(field.boundary.outline.area()) + rounding
      if seen.is_late { expect area <= seen_area + rounding }
      if not may_reshape { expect (area - seen_area).abs() <= rounding }
    }
  }
}

test "the rules hold through any history of edits" (seed: u32, may_reshape: Bool) {
  var rng = random.new(seed), map = checkerboard(), sightings = Map<Text, Sighting>()
  var views = List<FieldMap>()
  for number in 0..120 {
    views.push(copy map)
    before = views[number]
    age = if rng.chance(0.3) { rng.below(number + 1) } else { 0 }
    step = random_action(edit rng, views[number - age], "n{number}", may_reshape)
    map.apply("khed", step) catch _ {
      expect map.fields.all().to_list() == before.fields.all().to_list()
      expect map.plantings.all().to_list() == before.plantings.all().to_list()
      expect may_reshape or step is not :record_planting(_)
      continue
    }

    if step is :record_planting(new) { sightings[new.id] = sighting(before, new) }
    if step is :divide_field(_) | :join_fields(_) {
      expect_same_land(before, map, sightings.keys())
    }

    expect_valid_map(map)
    expect_plantings_in_place(map, sightings, may_reshape)
  }
}
