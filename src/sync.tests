// Plays random histories through the real server, while a device syncs and farmers fetch their
// fields.
import json { Json }
import random
import server/scenarios { TestClient, kill, start }
import ./action { Action, Label }
import ./boundary { Corner }
import ./measures { Kilograms, SquareMeters }
import ./names { Id, Name }
import ./plain_area
import ./plain_map { PlainField, PlainMap }
import ./random_edits { Advisers, checkerboard, plain_checkerboard }
import ./scenes { TestVillage, accept, new_village, reject, statuses, with_server }

const trips = 30

// `rest` keeps the other members, so that two downloads are compared in full.
data Crop {
  area_m2: SquareMeters,
  seed_kg_per_hectare: Kilograms,
  seed_kg: Kilograms,
  rest: json.Unknown,
}

data Field {
  id: Text,
  name: Name,
  farmer: Id?,
  corners: List<Corner>,
  area_m2: SquareMeters,
  crops: List<Crop>,
  rest: json.Unknown,
}

data Page is Json {
  revision: Int = 0,
  fields: List<Field>,
  replaced: List<Field> = [],
  next: Text?,
}

// It syncs as README.md says to.
type Device { fields: Map<Text, Field> = Map(), since: Int = 0, from: Text = "" }

// Returns whether that was the last page.
fn Device.read_page(edit self, client: TestClient, path: Str, limit: Int) -> Bool {
  page = json.decode<Page>(client.get("{path}?since={@since}&from={@from}&limit={limit}").body)
  for field in page.fields { @fields[field.id] = field }
  for field in page.replaced { _ = @fields.swap_remove(field.id) }
  @from = page.next else ""
  if page.next is none { @since = page.revision }
  page.next is none
}

fn download(client: TestClient, path: Str, limit: Int) -> Map<Text, Field> {
  var device = Device {}
  while not device.read_page(client, path, limit) {}
  device.fields
}

fn expect_as_modeled(fields: Map<Text, Field>, model: PlainMap) {
  expect fields.size == model.fields.size
  for id, field in fields {
    plain = PlainField(Label { name: field.name, farmer: field.farmer }, field.corners)
    expect model.fields.get(id) == plain
    expect F64(field.area_m2.units) == 5.0 * plain_area.inside(plain.ring()).area()

    // A hectare has 1,000,000,000 of an area's units.
    for crop in field.crops {
      expect crop.seed_kg.units
        == (crop.area_m2.units * crop.seed_kg_per_hectare.units).ceil_div(1_000_000_000)
    }
  }
}

// Checks whether the server merged an edit, and adds the map that it left to `views`.
fn note_outcome(edit views: List<PlainMap>, step: Action, is_merged: Bool) {
  if step is :record_planting(_) | :withdraw_planting(_) | :amend_planting(_) { return }
  next = views[views.size - 1].after(step)
  expect is_merged == (next is not none)
  if next is some(map) { views.push(map) }
}

// Rejects any held edits that are in the way.
fn close_season(village: TestVillage, season: Str, edit held: List<(Text, Action)>) {
  loop {
    reply = village.close(season)
    if reply.status() == 200 or reply.text_at("error") == "empty_season" { return }
    first = reply.text_at("about.0")
    expect village.decide(first, reject).status() == 200
    held.retain(((id, _)) => id != first)
  }
}

test "a device that only asks for changes, and each farmer, see what a full download has" (
  seed: u32,
) with scenarios {
  set_time_limit(120s)
  with_server(() => {
    village = new_village("khed")
    farmers = [village.farmer, village.neighbor]
    (adviser, path) = (village.adviser.client, "{village.path}/fields")
    var advisers = Advisers { rng: random.new(seed), farmers: farmers.map(farmer => farmer.id) }
    var rng = random.stream(seed, 1), device = Device {}
    var views: List<PlainMap> = [plain_checkerboard(advisers.farmers)]
    var held = List<(Text, Action)>()
    _ = village.send("survey", checkerboard(advisers.farmers))
    for trip in 1..=trips {
      steps = List.filled_by(rng.between(1, 8), _ => advisers.next_edit(views))
      for at, status in statuses(village.send("trip{trip}", steps)).words().list() {
        note_outcome(edit views, steps[at], status == "applied")
        if status == "held" { held.push(("trip{trip}-{at}", steps[at])) }
      }

      if rng.chance(0.3) and held.size > 0 {
        (id, step) = held.swap_remove(rng.below(held.size))
        decided = village.decide(id, accept).status()
        expect decided is 200 | 409
        note_outcome(edit views, step, decided == 200)
      }

      if trip % 8 == 4 { close_season(village, "rabi 2026", edit held) }
      if trip % 8 == 6 { expect village.reopen("rabi 2026").status() == 200 }
      if rng.chance(0.05) {
        kill()
        start([])
      }

      // The device often stops partway through its pages, and goes on after more edits.
      var is_synced = device.read_page(adviser, path, rng.between(1, 4))
      while not is_synced and (trip == trips or rng.chance(0.6)) {
        is_synced = device.read_page(adviser, path, rng.between(1, 4))
      }

      if is_synced {
        everything = download(adviser, path, 200)
        expect device.fields == everything
        expect_as_modeled(everything, views[views.size - 1])
        farmer = farmers[trip % 2]
        expect download(farmer.client, "{village.path}/my-fields", rng.between(1, 4))
          == everything.filter((_, field) => field.farmer == farmer.id)
      }
    }
  })
}
