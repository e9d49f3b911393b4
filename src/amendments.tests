import tasks
import server/scenarios { kill, start }
import ./action { Action }
import ./actions {
  amend, divide, join, kharif, move_corners, plant, plant_strip, rabi, widen_west, withdraw,
}
import ./measures { SeedRate }
import ./planting { Sowing }
import ./scenes {
  TestVillage, accept, accept_instead, batch, column, reject, statuses, surveyed_village,
  with_server,
}

const wheat = Sowing { crop: "wheat", season: rabi, rate: 1000 }
const gehun = Sowing { crop: "gehun", season: rabi, rate: 120 }
const gram = Sowing { crop: "gram", season: rabi, rate: 10 }

fn amend_rate(id: Str, from: Sowing, rate: SeedRate) -> Action {
  amend(id, from, Sowing { ..from, rate })
}

fn amend_crop(id: Str, from: Sowing, crop: Str) -> Action {
  amend(id, from, Sowing { ..from, crop })
}

fn amend_season(id: Str, from: Sowing, season: Str) -> Action {
  amend(id, from, Sowing { ..from, season })
}

const plantings: List<Action> = [
  plant("p1", "west", "wheat", rabi, 1000),
  plant("p2", "east", "gehun", rabi, 120),
]

test "an amended rate reaches each field of the planting, and its first record stays as sent"
    with scenarios {
  with_server(() => {
    village = surveyed_village(plantings)
    village.apply("cut", [divide("west", "a", "c", "left", "right")])
    changes = "fields?since={village.revision()}"
    village.apply("x", [amend_rate("p1", wheat, 100)])
    for (path, reader) in [(changes[..], village.adviser), ("my-fields", village.farmer)] {
      expect village.crops(path, reader) == "left [p1], right [p1]"
      expect column(village.get(path, reader), "fields", "crops.0.seed_kg") == "50.000 50.000"
    }

    expect village.get("edits/sowing-0").json_at("action.seed_kg_per_hectare") == "1000.000"
    expect village.outcome("sowing", plant("p1", "west", "wheat", rabi, 1000)) == "applied"
    kill()
    start([])
    expect village.lines(rabi) == "east p2 120, left p1 50, right p1 50"
  })
}

test "an amended crop joins its new total, and keeps its new spelling" with scenarios {
  with_server(() => {
    village = surveyed_village(plantings)
    village.apply("x1", [amend_crop("p2", gehun, "wheat")])
    expect village.totals(rabi) == "wheat 20000 1120"

    village.apply("x2", [amend_crop("p2", Sowing { ..gehun, crop: "wheat" }, "Wheat")])
    expect village.get("seasons/lines?season={rabi}").text_at("lines.0.crop") == "Wheat"
    expect village.totals(rabi) == "wheat 20000 1120"
  })
}

test "an amendment takes a planting from one season to another" with scenarios {
  with_server(() => {
    village = surveyed_village(plantings)
    village.apply("x", [amend_season("p2", gehun, kharif)])
    expect village.lines(rabi) == "west p1 1000" and village.totals(kharif) == "gehun 10000 120"
    expect village.seasons(village.neighbor) == kharif and village.seasons() == "{kharif}, {rabi}"
  })
}

test "an amendment doesn't spread a planting over the field that it was joined to" with scenarios {
  with_server(() => {
    village = surveyed_village(plantings)
    village.apply("x", [
      join("west", "east", "whole", village.farmer.id),
      amend_rate("p1", wheat, 100),
    ])
    expect village.get("fields/whole").json_at("area_m2") == "20000.00000"
    expect village.lines(rabi) == "whole p1 100, whole p2 120"
    expect village.totals(rabi) == "gehun 10000 120, wheat 10000 100"
  })
}

test "an amended planting is no more or less late than it was" with scenarios {
  with_server(() => {
    village = surveyed_village(plantings)
    village.apply("x1", [amend_rate("p1", wheat, 100), widen_west])
    village.apply("x2", [plant("p3", "west", "gram", rabi, 10), amend_rate("p3", gram, 20)])
    expect village.totals(rabi, village.farmer) == "gram 10000 20, wheat 11000 110"
    expect village.get("plantings/p1").json_at("is_late") == "false"
    expect village.get("plantings/p3").json_at("is_late") == "true"
  })
}

const wheat_json = `{"crop":"wheat","season":"rabi 2026","seed_kg_per_hectare":1000}`

fn amendment_json(members: Str) -> Text {
  `{"type":"amend_planting","planting":"p1",` + members + "}"
}

fn from_wheat_to(values: Str) -> Text { `"from":` + wheat_json + `,"to":` + values }

test "a second amendment is held, unless it agrees with the first" with scenarios {
  with_server(() => {
    village = surveyed_village(plantings)
    expect village.outcome("x1", amend_rate("p1", wheat, 100)) == "applied"
    revision = village.revision()
    expect village.outcome("x2", amend_rate("p1", wheat, 110)) == "planting_changed [p1]"
    agreeing = amendment_json(from_wheat_to(wheat_json.replace("1000", "100.0")))
    expect statuses(village.send_json("x3", [agreeing])) == "applied"
      and village.revision() == revision

    expect village.refusal("x2-0") == "planting_changed [p1]"
    correction = accept_instead([amend_rate("p1", Sowing { ..wheat, rate: 100 }, 110)])
    expect village.decide("x2-0", correction).status() == 200
    expect village.lines(rabi) == "east p2 120, west p1 110"
  })
}

test "each value in `from` has to match exactly, even one that isn't being amended" with scenarios {
  with_server(() => {
    village = surveyed_village(plantings)
    stale: List<Action> = [
      amend_rate("p1", Sowing { ..wheat, crop: "Wheat" }, 100),
      amend_rate("p1", Sowing { ..wheat, season: "{rabi} " }, 100),
      amend_crop("p1", Sowing { ..wheat, rate: 1000.001 }, "barley"),
    ]
    for at, step in stale {
      expect village.outcome("x{at}", step) == "planting_changed [p1]"
    }
  })
}

test "an unknown or withdrawn planting can't be amended" with scenarios {
  with_server(() => {
    village = surveyed_village(plantings)
    expect village.outcome("x1", amend_rate("p9", gram, 20)) == "unknown_planting [p9]"
    village.apply("mistake", [withdraw("p2")])
    expect village.outcome("x2", amend_rate("p2", gehun, 100)) == "planting_withdrawn [p2]"
    expect village.outcome("x3", amend("p2", gram, gehun)) == "planting_withdrawn [p2]"
    expect village.get("fields/east").int_at("crops.size") == 0

    village.apply("more", [plant("p9", "west", "gram", rabi, 10)])
    expect village.decide("x1-0", accept).status() == 200
    expect village.lines(rabi) == "west p1 1000, west p9 20"
  })
}

test "a batch with a malformed amendment is refused whole, and so is a farmer's" with scenarios {
  with_server(() => {
    village = surveyed_village(plantings)
    (log, map) = (village.get("edits").body, village.map().body)
    good = amendment_json(from_wheat_to(wheat_json.replace("1000", "100")))
    flaws = [
      (`"crop":"wheat",`, ""),
      (`"season":"rabi 2026",`, ""),
      (`,"seed_kg_per_hectare":1000`, ""),
      ("wheat", " "),
      ("1000", "0"),
      ("1000", "0.0001"),
      ("1000", "100000.001"),
    ]
    var malformed = flaws.map(((right, wrong)) => from_wheat_to(wheat_json.replace(right, wrong)))
    malformed.push(from_wheat_to(wheat_json.replace(rabi, "z".repeat(301))))
    malformed.append([`"from":` + wheat_json, `"to":` + wheat_json])
    for members in malformed {
      expect village.send_json("x", [good, amendment_json(members)]).status() == 400
    }

    as_farmer = TestVillage { ..village, adviser: village.farmer }
    expect as_farmer.send_json("x", [good]).status() == 403
    expect village.get("edits").body == log and village.map().body == map

    expect statuses(village.send_json("x", [good])) == "applied"
    expect village.get("edits/x-0").json_at("action.to") == wheat_json.replace("1000", "100.000")
  })
}

test "of three advisers who amend a planting at once, one succeeds" with scenarios {
  with_server(() => {
    village = surveyed_village(plantings)
    advisers = List.filled_by(3, at => village.enroll("rival{at}", "adviser").client)
    outcomes = simulate(only: [], () => tasks.map_index(3, at => {
      body = batch("rival{at}", [amend_crop("p1", wheat, "crop {at}")])
      statuses(advisers[at].post("{village.path}/edits", body))
    }))

    expect outcomes.sorted() == ["applied", "held", "held"]
    winner = outcomes.find("applied") else panic("one was applied")
    expect village.totals(rabi, village.farmer) == "crop {winner} 10000 1000"
  })
}

test "an amendment in, out of or into a closed season waits until that's reopened" with scenarios {
  with_server(() => {
    village = surveyed_village(plantings)
    village.apply("more", [plant("p3", "west", "gram", kharif, 10)])
    expect village.close(rabi).status() == 200
    steps: List<Action> = [
      amend_rate("p1", wheat, 100),
      amend_season("p2", gehun, kharif),
      amend_season("p3", Sowing { ..gram, season: kharif }, " Rabi 2026"),
    ]
    for at, step in steps {
      expect village.outcome("x{at}", step) == "season_closed [p{at + 1}]"
      expect village.refusal("x{at}-0") == "season_closed [p{at + 1}]"
    }

    expect village.lines(rabi) == "east p2 120, west p1 1000"
      and village.lines(kharif) == "west p3 10"
    expect village.reopen(rabi).status() == 200
    for at in 0..steps.size { expect village.decide("x{at}-0", accept).status() == 200 }
    expect village.lines(rabi) == "west p1 100, west p3 10"
      and village.lines(kharif) == "east p2 120"
  })
}

test "a closed season only holds an amendment that would change a planting" with scenarios {
  with_server(() => {
    village = surveyed_village(plantings)
    village.apply("more", [withdraw("p2"), plant("p3", "west", "gram", rabi, 10)])
    expect village.close(rabi).status() == 200
    revision = village.revision()
    expect village.outcome("x1", amend_rate("p9", wheat, 100)) == "unknown_planting [p9]"
    expect village.outcome("x2", amend_rate("p2", gehun, 100)) == "planting_withdrawn [p2]"
    expect village.outcome("x3", amend("p1", gram, wheat)) == "applied"
    expect village.outcome("x4", amend_rate("p1", gram, 100)) == "planting_changed [p1]"
    expect village.outcome("x5", amend("p3", gram, wheat)) == "season_closed [p3]"
    expect village.revision() == revision
  })
}

test "an undo of a held amendment is held too, until that amendment is decided" with scenarios {
  with_server(() => {
    village = surveyed_village(plantings)
    right = Sowing { ..wheat, rate: 100 }
    village.apply("right", [amend("p1", wheat, right)])
    expect village.close(rabi).status() == 200
    expect village.outcome("x1", amend("p1", right, wheat)) == "season_closed [p1]"
    undo = amendment_json(from_wheat_to(wheat_json.replace("1000", "100.0")))
    expect statuses(village.send_json("x2", [undo])) == "held"
    expect column(village.get("edits?status=held"), "edits", "conflict.about") == "[p1] [x1-0]"

    as_colleague = TestVillage { ..village, adviser: village.enroll("colleague", "adviser") }
    expect as_colleague.outcome("x3", amend("p1", wheat, right)) == "applied"

    expect village.reopen(rabi).status() == 200
    expect village.refusal("x2-0") == "undoes_held_edit [x1-0]"
    expect village.decide("x1-0", reject).status() == 200
    expect village.decide("x2-0", accept).status() == 200
    expect village.totals(rabi, village.farmer) == "wheat 10000 100"
  })
}

test "an amendment can't give land its seed twice, by its crop or by its season" with scenarios {
  with_server(() => {
    village = surveyed_village(plantings)
    village.apply("more", [
      plant("p3", "west", "gram", rabi, 10),
      plant("p4", "west", "gram", kharif, 10),
    ])
    expect village.outcome("x1", amend_crop("p3", gram, " Wheat")) == "duplicate_planting [p1]"
    expect village.outcome("x2", amend_season("p3", gram, kharif)) == "duplicate_planting [p4]"
    expect village.refusal("x1-0") == "duplicate_planting [p1]"

    village.apply("mistake", [withdraw("p1")])
    expect village.decide("x1-0", accept).status() == 200
    expect village.outcome("x3", plant("p5", "west", "wheat", rabi)) == "duplicate_planting [p3]"
    expect village.outcome("x4", plant("p6", "west", "gram", rabi)) == "applied"
  })
}

test "two plantings in one field may become the same crop if they share no land" with scenarios {
  with_server(() => {
    village = surveyed_village(plantings)
    village.apply("x", [
      join("west", "east", "whole", village.farmer.id),
      amend_crop("p2", gehun, "wheat"),
    ])
    expect village.totals(rabi) == "wheat 20000 1120"
  })
}

const strip = Sowing { crop: "गेहूँ", season: "zaid", rate: 100 }
const narrow_west = move_corners("b@11000,0>10000,0 c@11000,10000>10000,10000")

test "a planting that a move made a duplicate can still have its rate and capitals amended"
    with scenarios {
  with_server(() => {
    village = surveyed_village(plantings)
    narrowed = plant("p4", "east", season: "zaid", seen: "11000,0 20000,0 20000,10000 11000,10000")
    village.apply("trip", [plant_strip("p3", "zaid"), widen_west, narrowed, narrow_west])
    expect village.lines("zaid") == "east p3 10, east p4 100"

    village.apply("x", [amend("p3", strip, Sowing { ..strip, season: "Zaid ", rate: 50 })])
    expect village.lines("zaid") == "east p3 5, east p4 100"
  })
}

test "a planting that has no land for now can be amended" with scenarios {
  with_server(() => {
    village = surveyed_village(plantings)
    village.apply("x", [
      plant_strip("p3", "zaid"),
      widen_west,
      amend("p3", strip, gram),
      narrow_west,
    ])
    expect village.lines(rabi) == "east p2 120, east p3 1, west p1 1000"
  })
}

test "a held amendment stops its planting's season, and the one in `to`, from closing"
    with scenarios {
  with_server(() => {
    village = surveyed_village(plantings)
    village.apply("more", [
      plant("p3", "west", "gram", kharif),
      plant("p4", "west", "gram", "zaid"),
    ])
    stale = amend_season("p1", Sowing { ..wheat, season: "zaid" }, "Kharif 2027")
    expect village.outcome("x", stale) == "planting_changed [p1]"
    for season in [rabi, kharif] {
      expect village.refusal_to_close(season) == "edits_held [x-0]"
    }

    expect village.close("zaid").status() == 200

    expect village.decide("x-0", reject).status() == 200
    for season in [rabi, kharif] { expect village.close(season).status() == 200 }
  })
}

test "a held amendment or withdrawal counts for the season that its planting is in now"
    with scenarios {
  early = each(amend_season("p3", gram, "zaid"), withdraw("p3"))
  with_server(() => {
    village = surveyed_village(plantings)
    expect village.outcome("x", early) == "unknown_planting [p3]"
    expect village.close(rabi).status() == 200 and village.reopen(rabi).status() == 200

    village.apply("more", [plant("p3", "west", "gram", rabi, 10)])
    expect village.refusal_to_close(rabi) == "edits_held [x-0]"
    village.apply("mistake", [amend_season("p3", gram, kharif)])
    expect village.refusal_to_close(kharif) == "edits_held [x-0]"
    expect village.close(rabi).status() == 200
  })
}

test "an amendment that races a closing is either in its lines, or held" with scenarios {
  with_server(() => {
    village = surveyed_village(plantings)
    trip: List<Action> = [amend_rate("p1", wheat, 100)]
    replies = simulate(only: [], () => tasks.map_index(2, at => {
      if at == 0 { village.send("trip", trip) } else { village.close(rabi) }
    }))

    expect replies[1].status() == 200
    expect (statuses(replies[0])[..], village.lines(rabi, village.farmer)[..]) is (
      "applied",
      "west p1 100",
    ) | ("held", "west p1 1000")
  })
}
