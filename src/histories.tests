// Plays long random histories of edits, many of them made on stale copies of the map. After each
// one, the map has to agree with plain_map and plain_crop. Areas are checked against plain_area,
// and not against the map's own overlay.
import bytes
import random { Rng }
import ./action { Action, Label }
import ./actions { divide, draw, join, plant }
import ./conflict { Conflict }
import ./field_map { Field, FieldMap }
import ./geometry { Outline }
import ./names { Id }
import ./plain_area
import ./plain_crop { PlainCrop, speck }
import ./plain_map { PlainField, PlainMap }
import ./planting { Planting, Sowing }
import ./random_edits { Advisers, checkerboard, is_same_name, plain_checkerboard }
import ./season_lines { Cover }

// Each of a planting's plots is rounded by up to half a unit, of half a square centimeter.
const rounding = 8.0

const farmers: List<Id> = ["ravi", "uma"]

fn current_fields(map: FieldMap) -> List<(Text, Field)> {
  rows = map.fields.all().under("khed").to_list().filter(((_, field)) => field.replacement is none)
  rows.map(((key, field)) => (key.1, field))
}

fn plain_fields(map: FieldMap) -> Map<Text, PlainField> {
  Map.of(current_fields(map), ((id, field)) => {
    (id, PlainField(Label { name: field.name, farmer: field.farmer }, field.boundary.corners()))
  })
}

fn all_covers(map: FieldMap) -> List<Cover> {
  current_fields(map).flat_map(((id, _)) => map.covers_of_field("khed", id))
}

fn planted_land(map: FieldMap) -> List<(Text, Text, Size)> {
  all_covers(map).map(cover => (cover.planting, cover.field, cover.area))
}

fn planted_area(covers: [Cover], planting: Str) -> F64 {
  F64(covers.filter(cover => cover.planting == planting).sum(cover => Int(cover.area)))
}

fn total_area(map: FieldMap) -> Int {
  current_fields(map).sum(((_, field)) => field.boundary.outline.area())
}

fn expect_same_land(before: FieldMap, after: FieldMap, plantings: [Text]) {
  expect total_area(after) == total_area(before)
  (earlier, later) = (all_covers(before), all_covers(after))
  for id in plantings {
    expect (planted_area(later, id) - planted_area(earlier, id)).abs() <= rounding
  }
}

data Sighting { outline: Outline, is_late: Bool }

fn sighting(map: FieldMap, new: action.NewPlanting) -> Sighting {
  outline =
    Outline.of(new.seen) else Outline.of(new.seen.reversed()) else panic("it was a field's outline")
  field = map.fields.get(("khed", new.field)) else panic("fields are never removed")
  now = field.boundary.outline
  differs = plain_area.common([outline, now]) < F64(max(outline.area(), now.area())) - 1.0
  Sighting { outline, is_late: differs or field.replacement is not none }
}

fn expect_plantings_in_place(map: FieldMap, sightings: Map<Text, Sighting>, may_reshape: Bool) {
  for (field_id, field) in current_fields(map) {
    covers = map.covers_of_field("khed", field_id)
    for id, seen in sightings {
      area = planted_area(covers, id)
      seen_area = plain_area.common([seen.outline, field.boundary.outline])
      expect area <= F64(field.boundary.outline.area()) + rounding
      if seen.is_late { expect area <= seen_area + rounding }
      if not may_reshape { expect (area - seen_area).abs() <= rounding }
    }
  }
}

// An edit that says what its author saw leaves the edges that it touches as they looked to them.
fn expect_no_surprise(view: PlainMap, step: Action, before: FieldMap, after: FieldMap) {
  (earlier, now) =
    (PlainMap { fields: plain_fields(before) }, PlainMap { fields: plain_fields(after) })
  match step {
    :add_corner(new) if new.seen is not none => for (_, end) in now.edges_at([new.corner.id]) {
      expect now.position_of(end) == view.position_of(end)
    }
    :move_corners(moving) if moving.edges is not none and now != earlier => {
      moved = moving.moves.map(move => move.corner)
      expect Set.of(now.edges_at(moved)).has_all(Set.of(view.edges_at(moved)))
    }
    else => {}
  }
}

// What an author saw never changes the reason for holding an edit that's held without it.
fn expect_same_reason_unseen(map: FieldMap, step: Action, found: Conflict) {
  var trial = copy map, unseen = copy step
  match edit unseen {
    :add_corner(new) => new.seen = none
    :move_corners(moving) => moving.edges = none
    :divide_field(dividing) => dividing.seen_farmers = none
    :join_fields(joining) => joining.seen_farmers = none
    :withdraw_planting(withdrawal) => withdrawal.seen = none
    else => return
  }

  trial.apply("khed", unseen) catch other { expect other == found }
}

type Crops = Map<Text, PlainCrop>

fn is_same_seed(one: Sowing, other: Sowing) -> Bool {
  is_same_name(one.crop, other.crop) and is_same_name(one.season, other.season)
}

// The planting that a step would record, or would give another crop or season.
fn newly_sown(model: PlainMap, crops: Crops, step: Action) -> PlainCrop? {
  if step is :record_planting(new) { return PlainCrop(model, new) }
  :amend_planting(amendment) = step else return none
  var crop = copy try crops.get(amendment.planting)
  if is_same_seed(crop.sowing, amendment.to) { return none }
  crop.sowing = amendment.to
  crop
}

// The ids of the records that a step surely repeats, and of all that it may repeat.
fn repeated_by(model: PlainMap, crops: Crops, step: Action) -> (Set<Text>, Set<Text>) {
  var sure = Set<Text>(), possible = Set<Text>()
  crop = newly_sown(model, crops, step) else return (sure, possible)
  for id, other in crops {
    if not is_same_seed(other.sowing, crop.sowing) { continue }
    for field_id, field in model.fields {
      (least, most) = crop.area_shared(other, field_id, field)
      if least > speck { sure.add(id) }
      if most > speck { possible.add(id) }
    }
  }

  (sure, possible)
}

// Returns none where the rules leave that open.
fn should_merge(model: PlainMap, crops: Crops, step: Action) -> Bool? {
  match step {
    :record_planting(new) => {
      crop = PlainCrop(model, new)
      areas = model.fields.map((id, field) => crop.area_in(id, field))
      if crops.has(new.id) or areas.all(((_, most)) => most == 0.0) { return false }
      (sure, possible) = repeated_by(model, crops, step)
      if not sure.is_empty() { return false }
      if possible.is_empty() and areas.any(((least, _)) => least > rounding) { true } else { none }
    }
    :withdraw_planting(withdrawal) => {
      crop = crops.get(withdrawal.planting) else return false
      crop.is_withdrawn or withdrawal.seen is none or withdrawal.seen == crop.sowing
    }
    :amend_planting(amendment) => {
      crop = crops.get(amendment.planting) else return false
      if crop.is_withdrawn or not [amendment.from, amendment.to].has(crop.sowing) { return false }
      (sure, possible) = repeated_by(model, crops, step)
      if not sure.is_empty() { return false }
      if possible.is_empty() { true } else { none }
    }
    else => model.after(step) is not none
  }
}

// `model` has already taken the step.
fn update_crops(edit crops: Crops, model: PlainMap, step: Action) {
  match step {
    :record_planting(new) => crops[new.id] = PlainCrop(model, new)
    :withdraw_planting(withdrawal) => crops[withdrawal.planting].withdraw()
    :amend_planting(amendment) => crops[amendment.planting].sowing = amendment.to
    :divide_field(_) | :join_fields(_) => for _, edit crop in crops {
      crop.follow(model.lineage[model.lineage.size - 1])
    }
    :draw_field(_) | :move_corners(_) | :add_corner(_) | :relabel_field(_) => {}
  }
}

fn expect_same_crops(map: FieldMap, model: PlainMap, crops: Crops) {
  for field_id, field in model.fields {
    covers = map.covers_of_field("khed", field_id)
    for id, crop in crops {
      (least, most) = crop.area_in(field_id, field)
      expect least - rounding <= planted_area(covers, id) <= most + rounding
    }
  }

  for id, crop in crops {
    expect (map.plantings.get(("khed", id))?.limit)?.points == crop.limit
    expect map.plantings.get(("khed", id))?.sowing == crop.sowing
  }
}

test "the rules hold through any history of edits" (seed: u32, may_reshape: Bool) {
  var advisers = Advisers { rng: random.new(seed), farmers, may_reshape }
  var map = FieldMap(), model = plain_checkerboard(farmers)
  var crops = Crops(), sightings = Map<Text, Sighting>()
  for step in checkerboard(farmers) {
    // The village next door uses the same ids and the same grid, and must make no difference.
    for village in ["khed", "wai"] { map.apply(village, step) }
  }

  var views: List<PlainMap> = [model]
  next_door = map.fields.all().under("wai").to_list()
  for _ in 0..300 {
    (before, step) = (copy map, advisers.next_edit(views))
    map.apply("khed", step) catch found {
      expect_same_reason_unseen(before, step, found)
      expect should_merge(model, crops, step) != true
      expect map.fields.all().to_list() == before.fields.all().to_list()
      expect map.changed.all().to_list() == before.changed.all().to_list()
      expect map.plantings.all().to_list() == before.plantings.all().to_list()
      if found.reason is :duplicate_planting {
        ((sure, possible), named) = (repeated_by(model, crops, step), Set.of(found.about))
        expect not named.is_empty() and named.has_all(sure) and possible.has_all(named)
        expect found.about == named.keys().sorted()
        if step is :record_planting(new) { expect not crops.has(new.id) }
      } else if step is :record_planting(new) {
        expect may_reshape or crops.has(new.id)
      }

      continue
    }

    expect_no_surprise(views[advisers.last_view], step, before, map)
    expect should_merge(model, crops, step) != false
    model = model.after(step) else panic("it should have been held")
    views.push(model)
    update_crops(edit crops, model, step)
    expect plain_fields(map) == model.fields
    expect_same_crops(map, model, crops)

    // These don't rest on the models.
    if step is :record_planting(new) { sightings[new.id] = sighting(before, new) }
    if step is :withdraw_planting(withdrawal) { _ = sightings.swap_remove(withdrawal.planting) }
    if step is :divide_field(_) | :join_fields(_) {
      expect_same_land(before, map, sightings.keys())
    }

    if step is :amend_planting(_) { expect planted_land(map) == planted_land(before) }
    expect_plantings_in_place(map, sightings, may_reshape)
  }

  expect map.fields.all().under("wai").to_list() == next_door
}

// Joins two fields or divides one, so that there are never more than `most`. No corner moves.
fn recut(edit map: FieldMap, edit rng: Rng, edit ids: List<Text>, most: Int) {
  new_id = "r{map.revision("khed")}"
  loop {
    rng.shuffle(edit ids)
    if ids.size == most {
      map.apply("khed", join(ids[0], ids[1], new_id)) catch _ { continue }
      ids = ids[2..] + [new_id]
    } else {
      field = map.fields.get(("khed", ids[0])) else panic("fields are never removed")
      ends = rng.sample(field.boundary.corner_ids, 2)
      (left, right) = ("{new_id}-left", "{new_id}-right")
      map.apply("khed", divide(ids[0], ends[0], ends[1], left, right)) catch _ { continue }
      ids = ids[1..] + [left, right]
    }

    return
  }
}

// Sixteen corners: on a curve, in the straight sides of a square, and around a horseshoe.
const estates: List<Text> = [
  List.filled_by(16, at => "{40 * at},{3 * at * at}").join(" "),
  "0,0 20,0 50,0 70,0 90,0 90,30 90,40 90,80 90,90 60,90 30,90 10,90 0,90 0,70 0,50 0,10",
  "0,0 30,0 60,0 90,0 90,40 90,90 70,90 60,90 60,50 50,30 40,30 30,50 30,90 10,90 0,90 0,40",
]

// Every read of a field, and every division or join, goes through all that's kept of its crops.
test "what's kept of a crop depends on its land, and not on how long its history is" (seed: u32) {
  ring = each(estates).words().list()
  var rng = random.new(seed), map = FieldMap(), ids: List<Text> = ["estate"]
  map.apply("khed", draw("estate", List.filled_by(16, at => "c{at}@{ring[at]}").join(" ")))
  most = rng.between(3, 6)
  while ids.size < most { recut(edit map, edit rng, edit ids, most) }

  (sown_id, sown) = current_fields(map).max_by(((_, field)) => field.boundary.outline.area())
    else panic("there are fields")
  seen = sown.boundary.outline.points.map(at => "{at.x},{at.y}").join(" ")
  map.apply("khed", plant("early", sown_id, seen: seen))
  for _ in 0..200 { recut(edit map, edit rng, edit ids, most) }
  map.apply("khed", plant("late", sown_id, season: "zaid", seen: seen))

  for id in ["early", "late"] {
    // In one field, the crop's sides are that field's or the sown one's. Allow 100 bytes for each.
    record = map.plantings.get(("khed", id)) else panic("it was recorded")
    expect 0 < bytes.Cells<Planting>.new().weight(record) <= most * (16 + 16) * 100
    for (field_id, field) in current_fields(map) {
      expected = plain_area.common([sown.boundary.outline, field.boundary.outline])
      expect (planted_area(map.covers_of_field("khed", field_id), id) - expected).abs() <= rounding
    }
  }
}
