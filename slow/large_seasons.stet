// Closes and reopens seasons of the size that README.md gives, in the built server: four crops on
// each of 10,000 fields of 120 corners, with UUIDs. It prints how long each of those takes.
import exec
import json { Json }
import sha256
import uuid
import web
import /test/action_json { Corner, Kilograms, Point, SquareMeters, divide, draw, plant }
import /test/built_server { log_in, new_village, send, start }

const side = 100     // In fields.
const width = 6_000  // Of each field, in centimeters.
const divided = 4_000

data Total { crop: Text, area_m2: SquareMeters, seed_kg: Kilograms }
data Totals is Json { is_closed: Bool, crops: List<Total> }
data Crop { crop: Text }
data Field { id: Text, crops: List<Crop> }
data MapPage is Json { revision: Int, fields: List<Field>, next: Text? }

// Each crop has the same area and seed.
data Season { name: Text, crops: List<Text>, area_m2: SquareMeters, seed_kg: Kilograms }

const in_time = Season {
  name: "rabi 2026",
  crops: ["wheat", "gram", "mustard", "pea"],
  area_m2: 36_000_000,
  seed_kg: 360_000,
}

const late = Season {
  name: "रबी 2026",
  crops: ["गेहूँ", "चना", "सरसों", "मटर"],
  area_m2: 33_640_000,
  seed_kg: 336_400,
}

fn uuid_for(name: Str) -> Text { "{uuid.v4(sha256.sha256(name)[..16])}" }

// A field's outline, or one that's `inset` inside it, with `steps` edges along each side.
fn ring(field: Int, steps: Int = 30, inset: Int = 0) -> List<Point> {
  step = (width - 2 * inset) / steps
  var at = Point { x: field % side * width + inset, y: field / side * width + inset }
  var points = List<Point>()
  for (east, north) in [(1, 0), (0, 1), (-1, 0), (0, -1)] {
    for _ in 0..steps {
      points.push(at)
      at = Point { x: at.x + east * step, y: at.y + north * step }
    }
  }

  points
}

fn drawings(farmer: Str) -> List<Text> {
  List.filled_by(side * side, field => {
    corners = ring(field).map(at => Corner { id: uuid_for(at.id()), at })
    draw(uuid_for("{field}"), corners, farmer)
  })
}

fn diagonal_cuts() -> List<Text> {
  List.filled_by(divided, field => {
    corners = ring(field, steps: 1).map(at => uuid_for(at.id()))
    (left, right) = (uuid_for("left {field}"), uuid_for("right {field}"))
    divide(uuid_for("{field}"), corners[0], corners[2], left, right)
  })
}

fn planted_village(
  api: web.Client,
  farmer: Str,
  season: Season,
  seen: fn(Int) -> List<Point>,
) -> Text {
  village = new_village(api, season.name)
  role = web.Request { method: "PUT", body: :json(`{"role":"farmer"}`) }
  _ = api.request("/villages/{village}/people/{farmer}", role)
  send(api, village, "draw", drawings(farmer), batch_size: 100)
  for number, crop in season.crops {
    records = List.filled_by(side * side, field => {
      plant(uuid_for("{crop} {field}"), uuid_for("{field}"), seen(field), crop, season.name)
    })

    send(api, village, "plant{number}", records, batch_size: 250)
  }

  village
}

fn check_totals(api: web.Client, village: Str, season: Season, is_closed: Bool) {
  crops = season.crops.sorted()
    .map(crop => Total { crop, area_m2: season.area_m2, seed_kg: season.seed_kg })
  totals = api.get_json<Totals>("/villages/{village}/seasons/totals?season={season.name}")
  if totals != Totals { is_closed, crops } { panic("the totals are wrong") }
}

fn change(api: web.Client, village: Str, verb: Str, season: Season) {
  (began, body) = (Clock.monotonic(), json.object().put("season", season.name).finish())
  _ = api.post_json<json.RawJson>("/villages/{village}/seasons/{verb}", body)
  Console.print("{verb} {season.name}: {Clock.monotonic() - began}")
  check_totals(api, village, season, is_closed: verb == "close")
}

fn check_sync(api: web.Client, village: Str, since: Int) {
  var ids = Set<Text>(), next: Text? = ""
  while next is some(from) {
    page = api.get_json<MapPage>("/villages/{village}/fields?since={since}&limit=200&from={from}")
    for field in page.fields {
      if field.crops.map(it => it.crop).sorted() != in_time.crops.sorted() {
        panic("a field has the wrong crops")
      }

      ids.add(field.id)
    }

    next = page.next
  }

  if ids.size != side * side + divided { panic("a field wasn't sent") }
}

fn main() {
  var server = start()
  (api, farmer) = log_in()
  late_village = planted_village(api, farmer, late, field => ring(field, steps: 1, inset: 100))
  change(api, late_village, "close", late)
  change(api, late_village, "reopen", late)

  village = planted_village(api, farmer, in_time, field => ring(field))
  change(api, village, "close", in_time)
  _ = exec.stop(server, :kill, 0s)
  server = start()
  check_totals(api, village, in_time, is_closed: true)

  send(api, village, "divide", diagonal_cuts(), batch_size: 100)
  since = api.get_json<MapPage>("/villages/{village}/fields?limit=1").revision
  change(api, village, "reopen", in_time)
  check_sync(api, village, since)
  _ = exec.stop(server, :term, 10s)
}
