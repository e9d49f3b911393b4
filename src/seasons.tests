import tasks
import server/scenarios { kill, start }
import ./action { Action }
import ./actions {
  divide, draw, draw_north, kharif, plant, plant_strip, rabi, relabel, widen_west, withdraw,
}
import ./scenes {
  Account, TestVillage, accept, accept_instead, column, new_village, reject, sign_up, statuses,
  surveyed_village, with_server,
}

const plantings: List<Action> = [
  plant("p1", "west", "wheat", rabi),
  plant("p2", "east", " Wheat", "Rabi 2026", 120),
  plant("p3", "west", "gram", rabi, 7.001),
  plant("p4", "west", "rice", kharif, 40),
]

test "a season has a line for each planting in each field that it covers today" with scenarios {
  with_server(() => {
    village = surveyed_village(plantings)
    expect village.lines(" RABI 2026") == "east p2 120, west p1 100, west p3 7.001"
    reply = village.get("seasons/lines?season= RABI 2026")
    expect reply.text_at("season") == rabi and reply.json_at("is_closed") == "false"
    crop = village.get("fields/east").json_at("crops.0").trim_suffix("}")
    expect crop.contains(`"crop":" Wheat","season":"Rabi 2026"`)
    expect reply.json_at("lines.0")
      == crop + `,"field_name":"Plot east","farmer":"` + village.neighbor.id + `"}`

    village.apply("cut", [divide("west", "a", "c", "right", "left")])
    expect village.lines(rabi)
      == "east p2 120, left p1 50, left p3 3.501, right p1 50, right p3 3.501"
  })
}

test "a crop's total is the sum of each field's rounded seed" with scenarios {
  with_server(() => {
    village = surveyed_village(plantings)
    expect village.totals(" RABI 2026") == "gram 10000 7.001, wheat 20000 220"
    reply = village.get("seasons/totals?season= RABI 2026")
    expect reply.text_at("season") == rabi and reply.json_at("is_closed") == "false"

    village.apply("cut", [divide("west", "a", "c", "left", "right")])
    expect village.totals(rabi) == "gram 10000 7.002, wheat 20000 220"
  })
}

test "crops in any script are totaled in the order of their bytes" with scenarios {
  with_server(() => {
    village = surveyed_village(plantings)
    crops = ["गेहूँ", "BLÉ", "BLE", "Z & a+b", "z"]
    village.apply(
      "more",
      List.filled_by(crops.size, at => plant("q{at}", "east", crops[at], "zaid")),
    )
    expect village.totals("zaid").replace(" 10000 100", "") == "ble, blé, z, z & a+b, गेहूँ"
  })
}

test "a field with no farmer has a line, and a withdrawn planting has none" with scenarios {
  with_server(() => {
    village = surveyed_village(plantings)
    village.apply("north", [draw_north, plant("p5", "north", "wheat", rabi)])
    village.apply("mistake", [withdraw("p3")])
    expect village.lines(rabi) == "east p2 120, north p5 50, west p1 100"
    expect not village.get("seasons/lines?season={rabi}").json_at("lines.1").contains("farmer")
    expect village.lines(rabi, village.farmer) == "west p1 100"
      and village.lines(rabi, village.neighbor) == "east p2 120"
    expect village.totals(rabi) == "wheat 25000 270"
    expect village.totals(rabi, village.farmer) == "wheat 10000 100"
    expect village.totals(rabi, village.neighbor) == "wheat 10000 120"
  })
}

test "a season is listed for those who may see a line in it" with scenarios {
  with_server(() => {
    village = surveyed_village(plantings)
    expect village.seasons() == "{kharif}, {rabi}"
      and village.seasons(village.farmer) == village.seasons()
    expect village.seasons(village.neighbor) == rabi
      and village.seasons(query: "farmer={village.neighbor.id}") == rabi

    village.apply("mistake", [withdraw("p4")])
    expect village.seasons() == rabi and village.seasons(village.farmer) == rabi
  })
}

test "a planting that a move has left with no land has no line" with scenarios {
  with_server(() => {
    village = surveyed_village(plantings)
    village.apply("strip", [plant_strip("p5", "zaid")])
    expect village.lines("zaid") == "east p5 10"
      and village.seasons(village.neighbor) == "{rabi}, zaid"

    village.apply("move", [widen_west])
    expect village.lines("zaid") == "" and village.totals("zaid") == ""
    expect village.seasons() == "{kharif}, {rabi}" and village.seasons(village.neighbor) == rabi
  })
}

test "a farmer gets only their own share, and an adviser may ask for anyone's" with scenarios {
  with_server(() => {
    village = surveyed_village(plantings)
    for reader in [village.neighbor, village.adviser, village.supervisor] {
      expect village.lines("{rabi}&farmer={village.neighbor.id}", reader) == "east p2 120"
      expect village.totals("{rabi}&farmer={village.neighbor.id}", reader) == "wheat 10000 120"
    }

    expect village.lines("{rabi}&farmer=nobody") == ""
    outsider = new_village("wai").supervisor
    for path in ["seasons?", "seasons/lines?season={rabi}", "seasons/totals?season={rabi}"] {
      expect village.get("{path}&farmer={village.farmer.id}", village.neighbor).status() == 403
      expect village.get(path, outsider).status() == 404
    }
  })
}

test "an unknown season is open and empty, and a blank one is refused" with scenarios {
  with_server(() => {
    village = surveyed_village(plantings)
    for season in ["zaid 2027", "rabi", "rabi2026", "z".repeat(9_000)] {
      expect village.lines(season) == "" and village.totals(season) == ""
      expect village.get("seasons/lines?season={season}").json_at("is_closed") == "false"
    }

    for query in ["", "?season=", "?season= %09"] {
      expect village.get("seasons/lines{query}").status() == 400
      expect village.get("seasons/totals{query}").status() == 400
    }
  })
}

test "a page of lines carries on after its cursor's field has been replaced" with scenarios {
  with_server(() => {
    village = surveyed_village(plantings)
    path = "seasons/lines?season={rabi}&limit=1"
    first = village.get(path)
    expect village.get("{path}&from=nonsense").body == first.body

    village.apply("cut", [divide("east", "b", "f", "A", "B")])
    expect village.get("{path}&from={first.text_at("next")}").text_at("lines.0.planting") == "p1"
  })
}

const rabi_closed = `{"season":"rabi 2026","is_closed":true}`
const rabi_open = `{"season":"rabi 2026","is_closed":false}`

test "only a supervisor closes or reopens a season, and only in that village" with scenarios {
  with_server(() => {
    (village, other) = (surveyed_village(plantings), surveyed_village(plantings, "wai"))
    for (caller, status) in [
      (village.adviser, 403),
      (village.farmer, 403),
      (other.supervisor, 404),
    ] {
      as_caller = TestVillage { ..village, supervisor: caller }
      expect as_caller.close(rabi).status() == status and as_caller.reopen(rabi).status() == status
    }

    expect village.close(" RABI 2026").body == rabi_closed
    expect village.seasons() == "{kharif}, {rabi} closed" and other.seasons() == "{kharif}, {rabi}"
    expect other.reopen(rabi).body == rabi_open and village.seasons() == "{kharif}, {rabi} closed"
    expect village.reopen("Rabi 2026 ").body == rabi_open and village.seasons() == other.seasons()
  })
}

test "seasons whose names begin alike are kept apart" with scenarios {
  with_server(() => {
    village = surveyed_village(plantings)
    village.apply("more", [
      plant("p5", "east", "wheat", "rabi", 5),
      plant("p6", "east", "wheat", "rabi\u{0}E", 6),
    ])
    for season in ["rabi", "rabi\u{0}E", rabi] { expect village.close(season).status() == 200 }
    expect village.lines("rabi") == "east p5 5" and village.reopen("rabi").status() == 200

    expect village.seasons(village.neighbor) == `rabi, rabi\u0000e closed, rabi 2026 closed`
    expect village.seasons() == "{kharif}, {village.seasons(village.neighbor)}"
    expect village.lines("rabi") == "east p5 5"
      and village.lines(rabi, village.neighbor) == "east p2 120"
    expect village.lines("rabi%00E") == "east p6 6"
  })
}

test "a season with no lines can't be closed" with scenarios {
  with_server(() => {
    village = surveyed_village(plantings)
    village.apply("trip", [withdraw("p4"), plant_strip("p5", "landless"), widen_west])
    for season in ["zaid 2027", kharif, "landless", "z".repeat(60_000)] {
      refused = village.close(season)
      expect refused.status() == 409 and refused.text_at("error") == "empty_season"
      expect village.reopen(season).status() == 200
    }

    expect village.close(" ").status() == 400 and village.reopen("").status() == 400
    expect village.supervisor.client.post("{village.path}/seasons/close", `{}`).status() == 400
    expect village.seasons() == rabi
  })
}

// West grows by a tenth, goes to the buyer, and is divided into left and right.
fn sale(seller: Account, buyer: Account) -> List<Action> {
  from = action.Label { name: "Plot west", farmer: seller.id }
  to = action.Label { name: "Sold", farmer: buyer.id }
  [widen_west, relabel("west", from, to), divide("west", "a", "c", "left", "right")]
}

test "a closed season keeps its lines through a move, a sale, a division and a restart"
    with scenarios {
  with_server(() => {
    village = surveyed_village(plantings)
    (seller, buyer) = (village.farmer, village.neighbor)
    open = village.get("seasons/lines?season={rabi}")
    expect village.close(rabi).status() == 200
    village.apply("sale", sale(seller, buyer))
    kill()
    start([])

    expect village.close(rabi).body == rabi_closed
    closed = village.get("seasons/lines?season={rabi}")
    expect closed.json_at("lines") == open.json_at("lines")
      and closed.json_at("is_closed") == "true"
    expect village.get("seasons/totals?season={rabi}").json_at("is_closed") == "true"
    expect village.lines(rabi) == "east p2 120, west p1 100, west p3 7.001"
    expect village.lines(rabi, seller) == "west p1 100, west p3 7.001"
    expect village.totals(rabi, seller) == "gram 10000 7.001, wheat 10000 100"
    expect village.totals(rabi, buyer) == "wheat 10000 120"
    expect village.totals(kharif, buyer) == "rice 11000 44" and village.totals(kharif, seller) == ""
    expect village.seasons(seller) == "{rabi} closed"
  })
}

test "a buyer doesn't see a season that closed before the sale" with scenarios {
  with_server(() => {
    village = surveyed_village(plantings)
    (seller, buyer) = (village.farmer, village.neighbor)
    expect village.close(kharif).status() == 200
    village.apply("sale", sale(seller, buyer))
    expect village.seasons(buyer) == rabi and village.lines(kharif, buyer) == ""
  })
}

test "a held sale doesn't stop a closing, and changes the season only once it's reopened"
    with scenarios {
  with_server(() => {
    village = surveyed_village([plant("p1", "west", "wheat")])
    (seller, buyer) = (village.farmer, sign_up("buyer"))
    own = action.Label { name: "Plot west", farmer: seller.id }
    sold = action.Label { ..own, farmer: buyer.id }
    expect village.outcome("sale", relabel("west", own, sold)) == "unknown_farmer [{buyer.id}]"
    expect village.close(rabi).status() == 200

    village.enroll_farmer(buyer)
    expect village.decide("sale-0", accept).status() == 200
    expect village.crops("my-fields", buyer) == "west []"
    expect village.totals(rabi, seller) == "wheat 10000 100" and village.totals(rabi, buyer) == ""

    expect village.reopen(rabi).status() == 200
    expect village.totals(rabi, buyer) == "wheat 10000 100" and village.totals(rabi, seller) == ""
  })
}

test "a reopened season has followed its land, and closes again as it is now" with scenarios {
  with_server(() => {
    village = surveyed_village(plantings)
    (seller, buyer) = (village.farmer, village.neighbor)
    expect village.close(rabi).status() == 200
    village.apply("sale", sale(seller, buyer))
    expect village.reopen(rabi).status() == 200

    lines = "east p2 108, left p1 55, left p3 3.851, right p1 55, right p3 3.851"
    expect village.lines(rabi) == lines
    expect village.totals(rabi) == "gram 11000 7.702, wheat 20000 218"
    expect village.lines(rabi, seller) == "" and village.seasons(seller) == ""
    expect village.close(rabi).status() == 200 and village.lines(rabi) == lines
  })
}

test "a closed season leaves the fields' crops, and devices are sent those fields" with scenarios {
  with_server(() => {
    village = surveyed_village(plantings)
    before = village.revision()
    expect village.reopen(rabi).body == rabi_open and village.revision() == before
    expect village.close(rabi).status() == 200
    expect village.crops("fields?since={before}") == "east [], west [p4]"
    expect village.crops("my-fields", village.farmer) == "west [p4]"
    expect column(village.get("fields/west"), "crops", "planting") == "p4"

    after = village.revision()
    expect village.close("Rabi 2026").body == rabi_closed and village.revision() == after
    expect village.close(kharif).status() == 200
      and village.crops("fields?since={after}") == "west []"
  })
}

test "devices are sent the fields to which a reopened season comes back" with scenarios {
  with_server(() => {
    village = surveyed_village(plantings)
    expect village.close(rabi).status() == 200
    village.apply("sale", sale(village.farmer, village.neighbor))
    changes = "fields?since={village.revision()}"
    expect village.reopen(rabi).status() == 200
    expect village.crops(changes) == "east [p2], left [p1 p3 p4], right [p1 p3 p4]"
    expect village.get(changes).int_at("replaced.size") == 0
  })
}

test "a closed planting has the crops that it had at closing, in the same order" with scenarios {
  with_server(() => {
    village = surveyed_village(plantings)
    expect village.close(rabi).status() == 200
    village.apply("cut", [divide("west", "a", "c", "right", "left")])
    (wheat, rice) = (village.get("plantings/p1"), village.get("plantings/p4"))
    expect wheat.json_at("is_closed") == "true" and rice.json_at("is_closed") == "false"
    expect column(wheat, "crops", "field") == "west"
      and column(wheat, "crops", "seed_kg") == "100.000"
    expect column(rice, "crops", "field") == "right left"

    expect village.close(kharif).status() == 200
    village.apply("move", [widen_west])
    expect village.get("plantings/p4").json_at("crops") == rice.json_at("crops")
  })
}

test "a closed season's plantings wait until it's reopened, and are decided before it closes again"
    with scenarios {
  with_server(() => {
    village = surveyed_village(plantings)
    expect village.close(rabi).status() == 200
    expect village.outcome("x1", plant("p5", "east", "mustard", "Rabi 2026", 5))
      == "season_closed [p5]"
    expect village.outcome("x2", withdraw("p1")) == "season_closed [p1]"
    expect village.refusal("x1-0") == "season_closed [p5]"
    expect village.refusal("x2-0") == "season_closed [p1]"
    correction = accept_instead([withdraw("p4"), withdraw("p2")])
    expect village.refusal("x2-0", correction) == "season_closed [p2]"
    expect village.close(rabi).body == rabi_closed and village.lines(kharif) == "west p4 40"
    expect village.outcome("sowing", plant("p1", "west", "wheat", rabi)) == "applied"

    expect village.reopen(rabi).status() == 200
    expect village.refusal_to_close(rabi) == "edits_held [x1-0]"
    expect village.decide("x1-0", accept).status() == 200
    expect village.refusal_to_close(rabi) == "edits_held [x2-0]"
    expect village.decide("x2-0", reject).status() == 200 and village.close(rabi).status() == 200
    expect village.totals(rabi) == "gram 10000 7.001, mustard 10000 5, wheat 20000 220"
  })
}

test "a closed season comes ahead of any other reason for holding an edit" with scenarios {
  with_server(() => {
    village = surveyed_village(plantings)
    village.apply("north", [draw_north, plant("p5", "north", "wheat", rabi), withdraw("p3")])
    expect village.close(rabi).status() == 200
    expect village.outcome("duplicate", plant("p6", "north", "wheat", rabi)) == "season_closed [p6]"
    expect village.outcome("taken", plant("p4", "east", "gram", rabi)) == "season_closed [p4]"
    expect village.outcome("nowhere", plant("p7", "nowhere", seen: "0,0 1,1 2,2"))
      == "season_closed [p7]"
    expect village.outcome("twice", withdraw("p3")) == "season_closed [p3]"
    withdrawn = village.get("plantings/p3")
    expect withdrawn.json_at("is_closed") == "true" and withdrawn.int_at("crops.size") == 0

    expect village.outcome("reused", plant("p1", "east", "gram", kharif)) == "id_taken [p1]"
    village.apply("open", [plant("p8", "west", "wheat", kharif), withdraw("p4")])
  })
}

test "only held edits of its own plantings stop a season from closing" with scenarios {
  with_server(() => {
    village = surveyed_village(plantings)
    expect village.outcome("x9", withdraw("p5")) == "unknown_planting [p5]"
    expect village.outcome("x8", draw("stray", "a b c")) == "overlap [stray,west]"
    expect village.outcome("x7", plant("p6", "north", "gram", " Zaid")) == "unknown_field [north]"
    expect village.refusal_to_close("zaid") == "edits_held [x7-0]"  // Though it's empty too.
    expect village.close(rabi).status() == 200

    village.apply("more", [plant("p5", "east", "gram", "ZAID")])
    expect village.refusal_to_close("zaid") == "edits_held [x9-0]"
  })
}

test "edits that race a closing are either in its lines, or come after it" with scenarios {
  with_server(() => {
    village = surveyed_village(plantings)
    trip: List<Action> = [plant("p5", "east", "mustard", rabi, 5), widen_west]
    outcomes = simulate(only: [], () => tasks.map_index(3, at => {
      if at == 0 { statuses(village.send("trip", trip)) } else { village.close(rabi).body }
    }))

    expect outcomes[1] == rabi_closed and outcomes[2] == rabi_closed
    expect (outcomes[0][..], village.lines(rabi)[..]) is (
      "applied applied",
      "east p2 108, east p5 4.5, west p1 110, west p3 7.702",
    ) | ("held applied", "east p2 120, west p1 100, west p3 7.001")
  })
}

test "whatever fails, a season is closed or reopened whole or not at all" with scenarios {
  is_closing = each(true, false)
  with_server(() => {
    village = surveyed_village(plantings)
    if not is_closing { expect village.close(rabi).status() == 200 }
    changes = "fields?since={village.revision()}"
    reply = simulate(() => if is_closing { village.close(rabi) } else { village.reopen(rabi) })

    is_done = village.seasons().ends_with("closed") == is_closing
    expect is_done or reply.end is not :status(200)
    expect village.lines(rabi) == "east p2 120, west p1 100, west p3 7.001"
    changed = if is_closing { "east [], west [p4]" } else { "east [p2], west [p1 p3 p4]" }
    expect village.crops(changes) == if is_done { changed } else { "" }
  })
}
