// Tests that nothing a farmer is sent depends on other people's fields, or on held edits.
import random
import server/scenarios
import server/two_worlds
import ./action { Action }
import ./actions { divide, draw, plant, rabi }
import ./names { Id }
import ./plain_map { PlainField, PlainMap }
import ./random_edits { Advisers, checkerboard, plain_checkerboard }
import ./scenes { TestVillage, new_village, statuses, surveyed_village, with_server }

fn fields_of(map: PlainMap, farmer: Id) -> Map<Text, PlainField> {
  map.fields.filter((_, field) => field.label.farmer == farmer)
}

// Random edits that leave one farmer's fields and crops alone. Some of them will be held.
fn edits_elsewhere(seed: u32, farmers: [Id], farmer: Id) -> List<Action> {
  var advisers = Advisers { rng: random.new(seed), farmers }, steps = List<Action>()
  var views: List<PlainMap> = [plain_checkerboard(farmers)]
  own = fields_of(views[0], farmer)
  for _ in 0..100 {
    step = advisers.next_edit(views)
    if step is :record_planting(new) and own.has(new.field) { continue }
    if views[views.size - 1].after(step) is some(next) {
      if fields_of(next, farmer) != own { continue }
      views.push(next)
    }

    steps.push(step)
  }

  steps
}

// The ids n1 to n9 are those that the first random edits may give to fields and plantings.
fn replies(village: TestVillage) -> List<Text> {
  var paths: List<Text> = ["my-fields", "my-fields?limit=1", "fields", "edits", "edits/trip-0"]
  for list in ["seasons", "seasons/lines", "seasons/totals"] {
    paths.append(["{list}?season={rabi}", "{list}?season={rabi}&limit=1"])
  }

  for number in 1..10 { paths.append(["fields/n{number}", "plantings/n{number}"]) }
  paths.map(path => {
    reply = village.get(path, village.farmer)
    "{path} {reply.status()} {reply.body}"
  })
}

test "no history of other fields changes what a farmer is sent" (seed: u32) with scenarios {
  with_server(() => {
    village = new_village("khed")
    farmers: List<Id> = [village.farmer.id, village.neighbor.id]
    wheat = plant("wheat", "f-1_0", seen: "-20000,0 0,0 0,20000 -20000,20000")
    _ = village.send("survey", checkerboard(farmers) + [wheat])
    before = replies(village)
    expect before[0].contains("wheat")

    sent = village.send("trip", edits_elsewhere(seed, farmers, village.farmer.id))
    expect statuses(sent).contains("applied")
    expect replies(village) == before
  })
}

// This tries every route with each id in the scene, so its map has to be small.
test "no route tells a farmer what has happened to a neighbor's fields" with scenarios {
  set_time_limit(120s)
  two_worlds.run(with_server, worlds => {
    village = surveyed_village()
    trip: List<Action> = [
      divide("east", "b", "f", "upper", "lower"),
      plant("wheat", "east"),
      draw("stray", "a b c", village.farmer.id),  // It's held.
    ]
    _ = worlds.secretly(
      owner: village.neighbor.client,
      outsiders: [village.farmer.client],
      () => village.send("trip", trip),
    )
    worlds.also_get(["{village.path}/my-fields?limit=1"])
  })
}
