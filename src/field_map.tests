import server/saved_state
import ./actions {
  add_corner, as_drawn, divide, draw, join, move_corners, plant, rabi, relabel, two_fields,
  withdraw,
}
import ./shapes { boundary_of }
import ./state { State }

fn FieldMap.run(edit self, steps: [Action]) {
  for step in steps { @apply("khed", step) }
}

fn sample_map() -> FieldMap {
  var map = FieldMap()
  map.run(two_fields())
  map
}

fn FieldMap.square_meters(self, id: Str) -> Int {
  @field("khed", id).boundary.outline.area() / 20_000
}

// Tries an action on a copy of the map, and describes its conflict.
fn FieldMap.refusal(self, step: Action) -> Text {
  var trial = copy self
  trial.apply("khed", step) catch found { return "{found.reason.name} {found.about.join(" ")}" }
  "none"
}

test "a field is drawn on its neighbor's corners" {
  map = sample_map()
  expect map.square_meters("west") == 10_000 and map.square_meters("east") == 10_000
  expect map.fields_at("khed", "b") == ["east", "west"] and map.revision("khed") == 2
}

test "a drawing that doesn't fit is refused" {
  map = sample_map()
  expect map.refusal(draw("new", "x@5,5 y@9,5 z@9,9")) == "overlap new west"
  expect map.refusal(draw("new", "x@-90000,-9 y@90000,-9 z@0,90000")).starts_with("overlap new")
  expect map.refusal(draw("new", "x@50,0 y@0,-50 z@90,-50")) == "unshared_corner new west"
  expect map.refusal(draw("new", "a b x")) == "unknown_corner x"
  expect map.refusal(draw("new", "a b@9000,0 x@0,-50")) == "corner_moved b"
  expect map.refusal(draw("new", "a b e")) == "bad_outline new"
  expect map.refusal(draw("west", "a b x@0,-50")) == "id_taken west"
}

test "each village has its own ground and its own ids" {
  var map = sample_map()
  expect map.apply("wai", draw("west", "a@5,5 b@9,5 c@9,9")) succeeds
  expect map.revision("wai") == 1 and map.square_meters("west") == 10_000
}

test "moving a shared edge changes both neighbors" {
  var map = sample_map()
  map.run([move_corners("b@10000,0>12000,0 c@10000,10000>12000,10000")])
  expect map.square_meters("west") == 12_000 and map.square_meters("east") == 8_000
}

test "moves of different corners merge, and so does the same move made twice" {
  var map = sample_map()
  (south, north) = (move_corners("b@10000,0>8000,0"), move_corners("c@10000,10000>6000,10000"))
  map.run([south, north, south])
  expect map.square_meters("west") == 7_000 and map.square_meters("east") == 13_000
  expect map.refusal(move_corners("b@10000,0>9000,0")) == "corner_moved b"
}

test "a move that spoils the map is refused" {
  var map = sample_map()
  map.run([draw("far", "x@0,-9000 y@100,-9000 z@0,-8000")])
  expect map.refusal(move_corners("b@10000,0>25000,5000")) == "bad_outline east"
  expect map.refusal(move_corners("z@0,-8000>0,-9900")) == "bad_outline far"
  expect map.refusal(move_corners("z@0,-8000>50,1")) == "overlap far west"
  expect map.refusal(move_corners("z@0,-8000>50,0")) == "unshared_corner far west"
  expect map.refusal(move_corners("a@0,0>-5000,-30000")) == "overlap west far"
  expect map.refusal(move_corners("q@0,0>1,1")) == "unknown_corner q"
}

test "two fields that move at once are checked against each other" {
  var map = FieldMap()
  map.run([draw("one", "a@0,0 b@90,50 c@0,90"), draw("two", "x@90000,0 y@89000,50 z@90000,90")])
  expect map.refusal(move_corners("b@90,50>46000,50 y@89000,50>44000,50")) == "overlap two one"
}

test "two changed fields have to agree on a corner, however far apart they are" {
  var changes = Changes()
  for (id, corners) in [("one", "a@0,0 b@9,0 c@0,9"), ("two", "a@90000,0 y@90009,0 z@90000,9")] {
    changes[id] = Field { name: id, farmer: none, boundary: boundary_of(corners) }
  }

  expect FieldMap().clash("khed", changes)?.reason == :unshared_corner
}

test "a corner that's added to a shared edge bends it for both neighbors" {
  var map = sample_map()
  map.run([add_corner("c", "b", "m@12000,5000")])
  expect map.square_meters("west") == 11_000 and map.square_meters("east") == 9_000
  expect map.refusal(add_corner("b", "c", "n@10000,5000")) == "unknown_edge b c"
  expect map.refusal(add_corner("a", "b", "f@5000,0")) == "id_taken f"
}

test "a relabeling doesn't overwrite one that its author hadn't seen" {
  var map = sample_map()
  from = action.Label { name: "Plot west" }
  to_uma = relabel("west", from, action.Label { name: "17", farmer: "uma" })
  map.run([relabel("west", from, action.Label { name: "17", farmer: "ravi" })])
  expect map.field("khed", "west").farmer == "ravi" and map.field("khed", "west").name == "17"
  expect map.refusal(to_uma) == "label_changed west"
}

test "a division uses its corners where they are now, and replaces its field" {
  var map = sample_map()
  map.run([move_corners("b@10000,0>12000,0"), divide("west", "a", "c", "upper", "lower")])
  expect map.square_meters("upper") == 5_000 and map.square_meters("lower") == 6_000
  expect map.fields_at("khed", "c") == ["east", "lower", "upper"]
  expect map.refusal(divide("west", "b", "d", "one", "two")) == "field_replaced west"
  expect map.refusal(join("east", "west", "whole")) == "field_replaced west"
  expect map.refusal(divide("east", "b", "f", "one", "one")) == "id_taken one"
  expect map.refusal(divide("east", "b", "f", "one", "west")) == "id_taken west"
  expect map.refusal(divide("north", "b", "f", "one", "two")) == "unknown_field north"
}

test "a move that arrives after a join changes the joined field" {
  var map = sample_map()
  expect map.refusal(join("west", "west", "whole")) == "not_adjoining west west"
  map.run([join("west", "east", "whole"), move_corners("a@0,0>-2000,0")])
  expect map.square_meters("whole") == 21_000
}

test "land keeps its farmer unless an edit names another" {
  var map = FieldMap()
  map.run(two_fields("ravi", "uma"))
  map.run([divide("west", "a", "c", "upper", "lower"), join("upper", "lower", "again")])
  expect map.field("khed", "again").farmer == "ravi"
  expect map.refusal(join("again", "east", "whole")) == "different_farmers again east"
  map.run([join("again", "east", "whole", farmer: "uma")])
  expect map.field("khed", "whole").farmer == "uma"
}

// Each field that a planting is in, with its square meters there.
fn FieldMap.spread(self, id: Str) -> Text {
  record = @plantings.get(("khed", id)) else panic("it wasn't recorded")
  covers = @covers_of_planting("khed", id, record)
  covers.map(cover => "{cover.field}={cover.area / 20_000}").sorted().join(" ")
}

test "a planting reaches the same land whether it comes before joins and divisions or after" {
  var map = sample_map()
  var steps: List<Action> = [
    divide("west", "a", "c", "upper", "lower"),
    join("lower", "east", "wide"),
    join("upper", "wide", "whole"),
    divide("whole", "a", "f", "north", "south"),
  ]
  steps.insert(each(0..5), plant("wheat", "west"))
  map.run(steps)
  expect map.spread("wheat") == "north=7500 south=2500"
}

test "a late planting stays off land that its field gained, even if the area is the same" {
  var map = sample_map()
  map.run([
    plant("early", "west", seen: "0,10000 10000,10000 10000,0 0,0"),
    move_corners("b@10000,0>14000,0 c@10000,10000>6000,10000"),
    plant("late", "west", season: "zaid"),
  ])
  expect map.spread("early") == "west=10000" and map.spread("late") == "west=9000"

  map.run([move_corners("c@6000,10000>14000,10000")])
  expect map.spread("early") == "west=14000" and map.spread("late") == "west=10000"
}

test "a new corner in a straight edge doesn't make a planting late" {
  var map = sample_map()
  map.run([
    add_corner("a", "b", "m@5000,0"),
    plant("wheat", "west"),
    move_corners("m@5000,0>5000,-2000"),
  ])
  expect map.spread("wheat") == "west=11000"
}

test "a late planting stays off land that its field's parts gained" {
  var map = sample_map()
  map.run([
    divide("west", "a", "c", "upper", "lower"),
    move_corners("b@10000,0>14000,0"),
    plant("late", "west"),
  ])
  expect map.spread("late") == "lower=5000 upper=5000"
}

test "a planting that can't be placed is refused" {
  map = sample_map()
  expect map.refusal(plant("wheat", "east", seen: as_drawn("west"))) == "no_land wheat"
  expect map.refusal(plant("wheat", "north", seen: as_drawn("west"))) == "unknown_field north"
  expect map.refusal(plant("wheat", "west", seen: "0,0 9,0 0,4 2,4")) == "bad_outline wheat"
  expect map.refusal(withdraw("wheat")) == "unknown_planting wheat"
}

test "a withdrawn planting leaves all of its fields, and keeps its id" {
  var map = sample_map()
  wheat = plant("wheat", "west")
  map.run([wheat, divide("west", "a", "c", "upper", "lower"), withdraw("wheat")])
  expect map.spread("wheat") == "" and map.refusal(wheat) == "id_taken wheat"
}

// Edits a map with none of this module's checks, and returns the store's rule that objects.
fn rule_broken_by(map: FieldMap, make_edit: fn(edit FieldMap)) -> Text {
  var after = State { map: copy map }, tx = saved_state.fake_tx("asha", Moment.epoch())
  make_edit(edit after.map)
  saved_state.run_rules(State { map: copy map }, after, edit tx)
  if tx.broken_rule is some(broken) { "{broken.text()}" } else { "none" }
}

test "the store itself refuses an overlap, or an edge that moved for only one neighbor" {
  map = sample_map()
  boundary = boundary_of("a@0,0 b@{each(10_001, 9_999)},0 c@10000,10000 d@0,10000")
  moved = Field { ..map.field("khed", "west"), boundary }
  broken = rule_broken_by(map, after => after.fields.put(("khed", "west"), moved))
  expect broken == "fields never overlap, and agree on the corners they share"
}

test "the store itself refuses to leave a planting behind" {
  var map = sample_map(), divided = sample_map()
  map.run([plant("wheat", "west")])
  divided.run([divide("west", "a", "c", "upper", "lower")])
  replaced = divided.field("khed", "west")
  broken = rule_broken_by(map, after => after.fields.put(("khed", "west"), replaced))
  expect broken == "no planting is left on a replaced field"
}

test "the store itself refuses to lift a late planting's limit" {
  var map = sample_map()
  map.run([move_corners("b@10000,0>10001,0"), plant("wheat", "west")])
  unlimited = Planting(Sowing { crop: "गेहूँ", season: rabi, rate: 100 }, "west", limit: none)
  broken = rule_broken_by(map, after => after.plantings.put(("khed", "wheat"), unlimited))
  expect broken == "a planting keeps the limit that it arrived with"
}

// Stores a closing as earlier releases did, which only ignored ASCII's capitals and outer spaces.
fn FieldMap.close_by_old_rule(edit self, spelling: Str) {
  share = Share { village: "khed", season: SeasonKey(spelling) }
  lines = @lines_today(share, before_all_lines, system.no_limit)
    .filter(line => line.cover.sowing.season.trim().lower_ascii() == spelling)
  @closed.add("khed", spelling, lines)
}

test "stored seasons that match are one, with just the lines that they kept until it's reopened" {
  spellings = ["rabi 2026", "rabi 2026\u{a0}", "rabi  2026"]
  were_closed = [each(false, true), each(false, true), each(false, true)]
  var map = FieldMap()
  map.run(two_fields("ravi", "uma"))
  for at, season in spellings { map.run([plant("p{at}", "west", "crop {at}", season)]) }

  map.run([divide("west", "a", "c", "left", "right")])
  share = Share { village: "khed", season: SeasonKey(rabi), farmer: each(none, "ravi") }
  all_lines = map.lines(share)
  expect all_lines.size == 6
  for at, season in spellings {
    if were_closed[at] { map.close_by_old_rule(season) }
  }

  is_closed = were_closed.has(true)
  var shown = List<Text>()
  for at, was_closed in were_closed {
    covers = map.covers_of_planting("khed", "p{at}", map.planting("khed", "p{at}"))
    expect covers.size == if was_closed or not is_closed { 2 } else { 0 }
    if not covers.is_empty() { shown.push("p{at}") }
  }

  lines = all_lines.filter(line => shown.has(line.cover.planting))
  expect map.closed.has("khed", share.season) == is_closed and map.lines(share) == lines
  for at, line in lines {
    expect map.lines(share, line.key(), 2) == lines[at + 1..].first_items(2)
  }

  expect map.seasons("khed", share.farmer) == [share.season] and map.seasons("khed", "uma") == []
  expect map.covers_of_field("khed", "left").size == if is_closed { 0 } else { 3 }
  expect map.refusal(withdraw("p0")) == if is_closed { "season_closed p0" } else { "none" }

  revision = map.revision("khed")
  map.reopen("khed", share.season)
  expect map.lines(share) == all_lines and map.covers_of_field("khed", "left").size == 3
  expect map.closed.seasons.size() == 0 and map.closed.kept.size() == 0
  expect (map.revision("khed") > revision) == is_closed
}

test "a village that an earlier release saved is upgraded once, and keeps its revisions" {
  var map = sample_map()
  map.run([divide("west", "a", "c", "left", "right")])
  changed = map.changed.all().to_list()
  map.changed.clear()
  for step in two_fields() { map.apply("wai", step) }
  expect map.villages_to_upgrade() == ["khed"]

  map.upgrade("khed")
  expect map.changed.all().under("khed").to_list() == changed and map.revision("khed") == 3
  expect map.villages_to_upgrade().is_empty()
}

test "after an upgrade, devices are sent the fields whose crops have joined a closed season" {
  (season, resent) = each(("{rabi}\u{a0}", "east"), ("zaid", ""), (" RABI 2026", ""))
  var map = sample_map()
  map.run([plant("p1", "west"), plant("p2", "east", season: season)])
  map.close_by_old_rule(rabi)
  map.changed.clear()
  since = map.revision("khed")

  map.upgrade("khed")
  rows = map.changed.all_by(it => it.revision).after(("khed", since))
  expect rows.keys().map(((_, id)) => id).join(" ") == resent
}
