// Runs a village of 10,000 fields through the built server in the largest batches, along with the
// largest field, the largest move, a long history and each crop's duplicate, and reads it all back
// after a kill. On the way, it amends every planting of a season, and totals, closes and reopens
// it.
import exec
import json { Json }
import math { tau }
import random
import unix
import web
import ./action_json {
  Corner, Kilograms, Point, Sowing, SquareMeters, amend, divide, draw, join, plant,
}
import ./built_server { log_in, new_village, send, start }

const side = 100     // In fields.
const width = 6_000  // Of each field, in centimeters.
const largest = 500  // Corners of a field, and corners in a move.

data Crop { seed_kg: Kilograms }
data Field { area_m2: SquareMeters, crops: List<Crop> }
data MapPage is Json { fields: List<Field>, next: Text? }
data Line { field: Text, area_m2: SquareMeters, seed_kg: Kilograms }
data LinePage is Json { lines: List<Line>, next: Text? }
data Total { area_m2: SquareMeters, seed_kg: Kilograms }
data Totals is Json { crops: List<Total> }
data Move is Json { corner: Text, from: Point, to: Point }

const wheat = Sowing { crop: "wheat", season: "rabi", seed_kg_per_hectare: 100 }

const largest_sowing = Sowing {
  crop: "c".repeat(300),
  season: "s".repeat(300),
  seed_kg_per_hectare: 100_000,
}

fn corners(ring: [Point]) -> List<Corner> { ring.map(at => Corner { id: at.id(), at }) }

fn plant_wheat(field: Str, ring: [Point], prefix: Str = "wheat") -> Text {
  plant("{prefix}-{field}", field, ring, wheat.crop, wheat.season)
}

fn squares() -> List<List<Point>> {
  List.filled_by(side * side, at => [(0, 0), (1, 0), (1, 1), (0, 1)].map(((east, north)) => {
    Point { x: (at % side + east) * width, y: (at / side + north) * width }
  }))
}

// It only moves corners inside the village, whose total area therefore stays the same.
fn largest_move() -> Text {
  inner = squares().map(ring => ring[0]).filter(at => at.x > 0 and at.y > 0)
  moves = inner[..largest].map(from => Move {
    corner: from.id(),
    from,
    to: Point { x: from.x + 70, y: from.y - 90 },
  })

  edges = moves.flat_map(move => [(1, 0), (0, 1), (-1, 0), (0, -1)].map(((east, north)) => {
    (move.corner, Point { x: move.from.x + east * width, y: move.from.y + north * width }.id())
  }))

  json.object().put("type", "move_corners").put("moves", moves).put("edges", edges).finish()
}

// A circle that's 5 km across, to the west of the squares.
fn largest_ring() -> List<Point> {
  List.filled_by(largest, at => {
    angle = tau * F64(at) / F64(largest)
    Point { x: centimeters(2_500.0 * angle.cos() - 3_000.0), y: centimeters(2_500.0 * angle.sin()) }
  })
}

fn centimeters(meters: F64) -> Int { (meters * 100.0).round().to_int() else panic("it's finite") }

// Draws four fields south of the squares. Over and over, it joins two of them and divides them
// another way. Then a planting arrives for one of the first four.
fn long_history() -> List<Text> {
  // The corners lie on a parabola, so that any of them make a field when they're in order.
  curve = List.filled_by(30, at => Point { x: 1_000 * at, y: 30 * at * at - 50_000 })
  var fields = List.filled_by(4, at => ("part{at}", [curve[0]] + curve[1 + 7 * at..9 + 7 * at]))
  var actions = fields.map(((id, ring)) => draw(id, corners(ring))), rng = random.new(1)
  late = plant_wheat(fields[1].0, fields[1].1)
  while actions.size < 2_000 {
    rng.shuffle(edit fields)
    ((first, one), (second, other)) = (fields[0], fields[1])
    ring = curve.filter(at => one.has(at) or other.has(at))
    (from, to) = (rng.below(ring.size), rng.below(ring.size))
    if one.count(at => other.has(at)) < 2 or not (2 <= to - from <= ring.size - 2) { continue }

    (whole, left, right) = ("w{actions.size}", "l{actions.size}", "r{actions.size}")
    actions.append([
      join(first, second, whole),
      divide(whole, ring[from].id(), ring[to].id(), left, right),
    ])
    fields[0] = (left, ring[..from + 1] + ring[to..])
    fields[1] = (right, copy ring[from..to + 1])
  }

  actions + [late]
}

fn download(api: web.Client, village: Str) -> List<Field> {
  var page = api.get_json<MapPage>("/villages/{village}/fields?limit=200"), fields = page.fields
  while page.next is some(next) {
    page = api.get_json<MapPage>("/villages/{village}/fields?limit=200&from={next}")
    fields.extend(page.fields)
  }

  fields
}

fn check_season(api: web.Client, village: Str) {
  var lines = List<Line>(), next: Text? = ""
  while next is some(from) {
    page = api.get_json<LinePage>("/villages/{village}/seasons/lines?season=rabi&from={from}")
    lines.extend(page.lines)
    next = page.next
  }

  ids = squares().map(ring => ring[0].id()).sorted()
  if lines != ids.map(field => Line { field, area_m2: 3_600, seed_kg: 36 }) {
    panic("a line is wrong")
  }

  totals = api.get_json<Totals>("/villages/{village}/seasons/totals?season=rabi")
  if totals.crops != [Total { area_m2: 36_000_000, seed_kg: 360_000 }] {
    panic("the total is wrong")
  }
}

fn amend_and_restore(api: web.Client, village: Str) {
  plantings = squares().map(ring => "wheat-{ring[0].id()}")
  send(api, village, "amend", plantings.map(id => amend(id, wheat, largest_sowing)))
  totals = api.get_json<Totals>("/villages/{village}/seasons/totals?season={largest_sowing.season}")
  if totals.crops != [Total { area_m2: 36_000_000, seed_kg: 360_000_000 }] {
    panic("the amended total is wrong")
  }

  send(api, village, "restore", plantings.map(id => amend(id, largest_sowing, wheat)))
}

// This village has just the squares, each with its wheat.
fn run_season(api: web.Client) {
  village = new_village(api, "Wai")
  send(api, village, "draw", squares().map(ring => draw(ring[0].id(), corners(ring))))
  send(api, village, "plant", squares().map(ring => plant_wheat(ring[0].id(), ring)))
  amend_and_restore(api, village)
  check_season(api, village)
  for (verb, crops) in [("close", 0), ("reopen", 1)] {
    _ = api.post_json<json.RawJson>("/villages/{village}/seasons/{verb}", `{"season":"rabi"}`)
    check_season(api, village)
    if download(api, village).count(field => field.crops.size == crops) != side * side {
      panic("a field has the wrong crops")
    }
  }
}

fn main() {
  var server = start()
  (api, _) = log_in()
  village = new_village(api, "Khed")

  send(api, village, "draw", squares().map(ring => draw(ring[0].id(), corners(ring))))
  send(api, village, "move", [largest_move()])
  send(api, village, "plant", squares().map(ring => plant_wheat(ring[0].id(), ring)))
  send(
    api,
    village,
    "again",
    squares().map(ring => plant_wheat(ring[0].id(), ring, "again")),
    "held",
  )
  fields = download(api, village)
  if fields.sum(field => field.area_m2) != 36_000_000 { panic("the village's area has changed") }
  if not fields.all(field => field.crops is [crop] and 35 < crop.seed_kg <= 36) {
    panic("a planting is missing, or has spread beyond the 3,600 square meters that were seen")
  }

  send(api, village, "large", [
    draw("large", corners(largest_ring())),
    plant_wheat("large", largest_ring()),
  ])
  send(api, village, "large-again", [plant_wheat("large", largest_ring(), "again")], "held")
  send(api, village, "large-amend", [amend("wheat-large", wheat, largest_sowing)])
  send(api, village, "history", long_history())
  run_season(api)
  saved = download(api, village)
  _ = exec.stop(server, :kill, 0s)
  server = start()
  if saved.size != side * side + 5 or download(api, village) != saved { panic("a field is lost") }

  // On Windows, :term is a kill.
  stopped = exec.stop(server, :term, 10s)
  if stopped is not :exited(0) and Process.system() is not :windows {
    panic("the server didn't stop cleanly")
  }
}
