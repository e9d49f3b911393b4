// Short ways to write actions in tests.
import ./action { Action, Drawing, DrawnCorner, Label, NewField }
import ./measures { SeedRate }
import ./names { Id }
import ./planting { Sowing }
import ./shapes { corner, point, points }

pub fn new_field(id: Str) -> NewField { NewField { id, name: "Plot {id}" } }

// The corners are written as in "a b@4,0 c@4,4", where a is already on the map.
pub fn draw(id: Str, corners: Str, farmer: Str? = none) -> Action {
  drawn = corners.words().map(word => {
    (corner_id, at) = word.cut('@')
    DrawnCorner { id: corner_id, at: at.map(text => point(text)) }
  })

  :draw_field(Drawing { field: NewField { ..new_field(id), farmer }, corners: drawn })
}

// The moves are written as in "b@4,0>5,0 c@4,4>5,4", and the edges as in "a-b b-c".
pub fn move_corners(text: Str, edges: Str? = none) -> Action {
  moves = text.words().map(word => {
    (start, to) = word.cut('>')
    action.Move {
      corner: corner(start).id,
      from: corner(start).at,
      to: point(to else panic("no target")),
    }
  })

  :move_corners(action.Moves {
    moves,
    edges: edges.map(all => all.words().map(word => edge(word))),
  })
}

fn edge(text: Str) -> (Id, Id) {
  (first, second) = text.cut('-')
  (first, second else panic("no second corner"))
}

pub fn add_corner(first: Str, second: Str, new: Str, seen: Str? = none) -> Action {
  :add_corner(action.NewCorner {
    between: (first, second),
    corner: corner(new),
    seen: seen.map(text => (points(text)[0], points(text)[1])),
  })
}

pub fn relabel(field: Str, from: Label, to: Label) -> Action {
  :relabel_field(action.Relabeling { field, from, to })
}

pub fn divide(field: Str, from: Str, to: Str, left: Str, right: Str) -> Action {
  :divide_field(action.Dividing { field, from, to, left: new_field(left), right: new_field(right) })
}

pub fn join(
  first: Str,
  second: Str,
  into: Str,
  farmer: Str? = none,
  seen_farmers: [Id?; 2]? = none,
) -> Action {
  :join_fields(action.Joining {
    fields: (first, second),
    into: NewField { ..new_field(into), farmer },
    seen_farmers,
  })
}

pub const rabi = "rabi 2026"
pub const kharif = "kharif 2027"

// Without `seen`, its author saw the field as that was first drawn.
pub fn plant(
  id: Str,
  field: Str,
  crop: Str = "गेहूँ",
  season: Str = rabi,
  rate: SeedRate = 100,
  seen: Str? = none,
) -> Action {
  :record_planting(action.NewPlanting {
    id,
    field,
    seen: points(seen else as_drawn(field)),
    crop,
    season,
    seed_kg_per_hectare: rate,
  })
}

pub fn withdraw(id: Str, seen: Sowing? = none) -> Action {
  :withdraw_planting(action.Withdrawal { planting: id, seen })
}

pub fn amend(id: Str, from: Sowing, to: Sowing) -> Action {
  :amend_planting(action.Amendment { planting: id, from, to })
}

// Two fields of a hectare each.
//   d --- c --- f
//   | west| east|
//   a --- b --- e
pub fn two_fields(west_farmer: Str? = none, east_farmer: Str? = none) -> List<Action> {
  [
    draw("west", "a@0,0 b@10000,0 c@10000,10000 d@0,10000", west_farmer),
    draw("east", "b e@20000,0 f@20000,10000 c", east_farmer),
  ]
}

// Half a hectare beside west, with no farmer.
pub const draw_north = draw("north", "d c g@10000,15000 h@0,15000")

pub fn as_drawn(field: Str) -> Str {
  match field {
    "west" => "0,0 10000,0 10000,10000 0,10000"
    "east" => "10000,0 20000,0 20000,10000 10000,10000"
    "north" => "0,10000 10000,10000 10000,15000 0,15000"
    else => panic("it isn't one of the usual fields")
  }
}

// A late planting on the strip of east that `widen_west` takes away.
pub fn plant_strip(id: Str, season: Str) -> Action {
  plant(id, "east", season: season, seen: "10000,0 11000,0 11000,10000 10000,10000")
}

pub const widen_west = move_corners("b@10000,0>11000,0 c@10000,10000>11000,10000")
