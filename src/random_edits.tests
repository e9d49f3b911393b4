// Makes up the edits of advisers whose copies of the map may be stale.
import random { Rng }
import ./action { Action, DrawnCorner, Label, NewField }
import ./actions { amend, draw, new_field, relabel, withdraw }
import ./boundary { Corner }
import ./geometry { Point }
import ./measures { SeedRate }
import ./names { Id }
import ./plain_map { PlainField, PlainMap, sides }
import ./planting { Sowing }

// Corners stay on a coarse lattice, so that they often land exactly on other corners and edges.
const spacing = 5_000

// Nine square fields around the origin, whose edges lie along those of the map's cells. Each farmer
// has one column of them.
pub fn checkerboard(farmers: [Id]) -> List<Action> {
  List.filled_by(9, at => {
    (column, row) = (at / 3 - 1, at % 3 - 1)
    places = [(column, row), (column + 1, row), (column + 1, row + 1), (column, row + 1)]
    corners = places.map(((x, y)) => "c{x}_{y}@{4 * spacing * x},{4 * spacing * y}")
    draw("f{column}_{row}", corners.join(" "), farmers.get(column + 1).map(farmer => farmer[..]))
  })
}

pub fn plain_checkerboard(farmers: [Id]) -> PlainMap {
  var map = PlainMap {}
  for step in checkerboard(farmers) { map = map.after(step) else panic("the squares fit") }
  map
}

// Each inner list has the spellings of one name.
const crops: List<List<Text>> = [
  ["wheat", " Wheat", "WHEAT  ", "wheat\u{a0}", "WHE\u{200b}AT"],
  ["blé", "BLé", "blÉ", "BLE\u{301}"],
  ["ble", "BLE"],
]

const seasons: List<List<Text>> = [
  ["rabi 2026", " Rabi 2026 ", "rabi  2026", "\u{feff}rabi\u{a0}2026"],
  ["rabi2026", "rabi\u{200b}2026"],
]

const rates: List<SeedRate> = [100, 7.001, 1000]

pub fn is_same_name(one: Text, other: Text) -> Bool {
  (crops + seasons).any(spellings => spellings.has(one) and spellings.has(other))
}

pub data Advisers {
  rng: Rng,
  farmers: List<Id>,
  may_reshape: Bool = true,
  edits_made: Int = 0,
  plantings: List<Id> = [],
  sowings: List<(Id, Sowing)> = [],  // What each record or amendment so far asked for.
  last_view: Int = 0,                // Which of the views the latest edit was made on.
}

// `views` has each state of the map so far, with the latest last.
pub fn Advisers.next_edit(edit self, views: [PlainMap]) -> Action {
  @edits_made += 1
  @last_view = if @rng.chance(0.3) { @rng.below(views.size) } else { views.size - 1 }
  view = views[@last_view]
  id = @pick(view.fields.keys())
  field = view.fields[id]
  (first, second) = @pick(sides(field.corners))
  neighbors = view.fields.filter((other_id, other) => other_id != id and other.has(first.id))
  match @rng.below(if @may_reshape { 23 } else { 17 }) {
    0..=5 => :divide_field(action.Dividing {
      field: id,
      from: first.id,
      to: @mostly(
        field.corners.filter(corner => corner != first and corner != second),
        field.corners,
      ).id,
      left: @new_field(""),
      right: @new_field("-right"),
      seen_farmers: @may_say([field.label.farmer]),
    })
    6..=8 => @joining(view, id, @mostly(neighbors.keys(), view.fields.keys()))
    9 | 10 => @planting(id, field)
    11 => relabel(id, field.label, Label {
      name: @pick([field.label.name, "Renamed"]),
      farmer: @farmer(),
    })
    12..=14 => @drawing(first, second)
    15 | 16 => @amending() else @planting(id, field)
    17 => @bending(first, @mostly([second], field.corners))
    18 => @moving(view, [first, second, @pick(@pick(view.fields.values()).corners)])
    else => @moving(view, [first])
  }
}

// An older device doesn't say what its user saw.
fn Advisers.may_say<T: Copy>(edit self, take seen: T) -> T? {
  if @rng.chance(0.7) { some(seen) } else { none }
}

fn Advisers.pick<T: Copy>(edit self, items: [T]) -> T {
  @rng.choice(items) else panic("there's no choice")
}

fn Advisers.mostly<T: Copy>(edit self, likely: [T], others: [T]) -> T {
  if likely.is_empty() or @rng.chance(0.2) { @pick(others) } else { @pick(likely) }
}

fn Advisers.near(edit self, point: Point, reach: Int) -> Point {
  Point {
    x: point.x + spacing * @rng.between(-reach, reach),
    y: point.y + spacing * @rng.between(-reach, reach),
  }
}

// Now and then it's one that an earlier edit used.
fn Advisers.new_id(edit self, suffix: Str) -> Id {
  if @rng.chance(0.05) { "n{@rng.between(1, @edits_made)}" } else { "n{@edits_made}{suffix}" }
}

fn Advisers.farmer(edit self) -> Id? {
  if @rng.chance(0.6) { @rng.choice(@farmers) } else { none }
}

fn Advisers.new_field(edit self, suffix: Str) -> NewField {
  NewField { ..new_field(@new_id(suffix)), farmer: @farmer() }
}

// It shares an edge, a corner or nothing with a field, and may be large enough to surround it.
fn Advisers.drawing(edit self, first: Corner, second: Corner) -> Action {
  var corners = [second, first][..@rng.below(3)].map(corner => {
    DrawnCorner { id: corner.id, at: if @rng.chance(0.5) { corner.at } else { none } }
  })

  (size, reach) = (@rng.between(3, 4), @pick([2, 3, 12]))
  center = @near(first.at, 4)
  while corners.size < size {
    corners.push(DrawnCorner { id: @new_id("-{corners.size}"), at: @near(center, reach) })
  }

  :draw_field(action.Drawing { field: @new_field(""), corners })
}

fn Advisers.joining(edit self, view: PlainMap, first: Id, second: Id) -> Action {
  :join_fields(action.Joining {
    fields: (first, second),
    into: @new_field(""),
    seen_farmers: @may_say([view.fields[first].label.farmer, view.fields[second].label.farmer]),
  })
}

fn Advisers.bending(edit self, first: Corner, second: Corner) -> Action {
  :add_corner(action.NewCorner {
    between: (first.id, second.id),
    corner: Corner { id: @new_id(""), at: @near(first.at, 3) },
    seen: @may_say((first.at, second.at)),
  })
}

fn Advisers.moving(edit self, view: PlainMap, corners: [Corner]) -> Action {
  var moves = List<action.Move>()
  for corner in Set.of(corners) {
    moves.push(action.Move { corner: corner.id, from: corner.at, to: @near(corner.at, 3) })
  }

  edges = view.edges_at(moves.map(move => move.corner))
  :move_corners(action.Moves { moves, edges: @may_say(edges) })
}

// Now and then it withdraws one instead.
fn Advisers.planting(edit self, id: Id, field: PlainField) -> Action {
  new_id = @new_id("")
  if @rng.chance(0.15) { return withdraw(@mostly(copy @plantings, [new_id])) }
  sowing = Sowing { crop: @pick(@pick(crops)), season: @pick(@pick(seasons)), rate: 100 }
  @plantings.push(new_id)
  @sowings.push((new_id, sowing))
  :record_planting(action.NewPlanting {
    id: new_id,
    field: id,
    seen: if @rng.chance(0.5) { field.ring() } else { field.ring().reversed() },
    crop: sowing.crop,
    season: sowing.season,
    seed_kg_per_hectare: sowing.rate,
  })
}

// It starts from values that were asked for at some time, and changes any of them or none. Now
// and then it withdraws the planting instead, and says that it saw the old values or the new.
fn Advisers.amending(edit self) -> Action? {
  if @sowings.is_empty() { return none }
  (id, from) = @pick(copy @sowings)
  var to = copy from
  if @rng.chance(0.5) { to.crop = @pick(@pick(crops)) }
  if @rng.chance(0.5) { to.season = @pick(@pick(seasons)) }
  if @rng.chance(0.5) { to.rate = @pick(rates) }
  if @rng.chance(0.15) { return withdraw(id, seen: @pick([from, to])) }
  @sowings.push((id, to))
  amend(id, from, to)
}
