// Edits that would fit the map, but are stale or repeat one another.
import server/scenarios
import ./actions {
  add_corner, amend, as_drawn, divide, join, move_corners, new_field, plant, rabi, relabel,
  widen_west, withdraw,
}
import ./names { Id }
import ./planting { Sowing }
import ./scenes {
  TestVillage, accept, accept_instead, column, reject, sign_up, statuses, surveyed_village,
  with_server,
}

// Those of west and east, in square meters.
fn TestVillage.areas(self) -> Text {
  areas = ["west", "east"].map(id => @get("fields/{id}").json_at("area_m2"))
  areas.join(" ").replace(".00000", "")
}

const east_move = "b@10000,0>11000,0 c@10000,10000>11000,10000"

test "a new corner is held if its edge has moved since its author saw it" with scenarios {
  (step, outcome, areas) = each(
    (add_corner("b", "c", "m@10000,5000", "10000,0 10000,10000"), "corner_moved [b]", "11000 9000"),
    (add_corner("c", "b", "m@10000,5000", "10000,10000 10000,0"), "corner_moved [c]", "11000 9000"),
    (add_corner("b", "c", "m@10500,5000", "11000,0 10000,10000"), "corner_moved [c]", "11000 9000"),
    (add_corner("b", "c", "m@10000,5000"), "applied", "10500 9500"),
    (add_corner("b", "c", "m@11000,5000", "11000,0 11000,10000"), "applied", "11000 9000"),
  )
  with_server(() => {
    village = surveyed_village()
    expect village.outcome("move", widen_west) == "applied"
    expect village.outcome("add", step) == outcome
    expect village.areas() == areas
    if outcome != "applied" { expect village.refusal("add-0") == outcome }
  })
}

test "a move is held if one of its edges has gained a corner" with scenarios {
  with_server(() => {
    village = surveyed_village()
    stale = move_corners(east_move, edges: "a-b b-c c-d e-b f-c")
    expect village.outcome("add", add_corner("b", "c", "m@10000,5000")) == "applied"
    expect village.outcome("move", stale) == "unknown_edge [b,c]"
    expect village.refusal("move-0") == "unknown_edge [b,c]" and village.areas() == "10000 10000"

    correction = accept_instead([move_corners("{east_move} m@10000,5000>11000,5000")])
    expect village.decide("move-0", correction).status() == 200 and village.areas() == "11000 9000"

    // By now the same move changes nothing, so it can't bend anything.
    expect village.outcome("again", stale) == "applied"
  })
}

test "a move is merged if its edges are all there, and else names the first that isn't"
    with scenarios {
  with_server(() => {
    village = surveyed_village()
    for (edges, first) in [("a-b d-b a-c", "d,b"), ("q-b", "q,b"), ("b-b", "b,b")] {
      expect village.outcome(first[..1], move_corners(east_move, edges)) == "unknown_edge [{first}]"
    }

    expect village.outcome("move", move_corners(east_move, "a-b b-c c-d e-b f-c")) == "applied"
    expect village.areas() == "11000 9000"
  })
}

// The farmer has sold west to the neighbor.
fn village_after_sale() -> TestVillage {
  village = surveyed_village()
  from = action.Label { name: "Plot west", farmer: village.farmer.id }
  sale = relabel("west", from, action.Label { ..from, farmer: village.neighbor.id })
  village.apply("sale", [sale])
  village
}

fn TestVillage.farmer_of(self, field: Str) -> Text { @get("fields/{field}").text_at("farmer") }

fn divide_west(left_farmer: Id?, seen: Id) -> Action {
  :divide_field(action.Dividing {
    field: "west",
    from: "a",
    to: "c",
    left: action.NewField { ..new_field("left"), farmer: left_farmer },
    right: new_field("right"),
    seen_farmers: [seen],
  })
}

test "a division doesn't return land to its seller, unless its author knew of the sale"
    with scenarios {
  with_server(() => {
    village = village_after_sale()
    (seller, buyer) = (village.farmer.id, village.neighbor.id)
    expect village.outcome("stale", divide_west(seller, seen: seller)) == "label_changed [west]"
    expect village.refusal("stale-0") == "label_changed [west]"
    expect village.outcome("knowing", divide_west(seller, seen: buyer)) == "applied"
    expect village.farmer_of("left") == seller and village.farmer_of("right") == buyer
  })
}

test "a division that missed a sale is merged if it leaves the land with the buyer" with scenarios {
  names_buyer = each(false, true)
  with_server(() => {
    village = village_after_sale()
    (seller, buyer) = (village.farmer.id, village.neighbor.id)
    stale = divide_west(if names_buyer { buyer } else { none }, seen: seller)
    expect village.outcome("stale", stale) == "applied"
    expect village.farmer_of("left") == buyer and village.farmer_of("right") == buyer
  })
}

test "a join that missed a sale is held unless it leaves the land with the buyer" with scenarios {
  with_server(() => {
    village = village_after_sale()
    (seller, buyer) = (village.farmer.id, village.neighbor.id)
    stale: List<([Id?; 2], Text)> = [
      ([seller, buyer], "west"),
      ([none, buyer], "west"),
      ([none, none], "west"),
      ([buyer, seller], "east"),
    ]
    for at, (seen, first) in stale {
      step = join("west", "east", "whole", seller, seen)
      expect village.outcome("stale{at}", step) == "label_changed [{first}]"
    }

    expect village.outcome("join", join("west", "east", "whole", buyer, [seller, buyer]))
      == "applied"
    expect village.farmer_of("whole") == buyer
    expect column(village.map(), "fields", "area_m2") == "20000.00000"
  })
}

// The kilograms of each crop of a field, or of each part of a planting.
fn TestVillage.seed(self, path: Str) -> Text {
  column(@get(path), "crops", "seed_kg").replace(".000", "")
}

test "a second record of a crop is held until the first is withdrawn" with scenarios {
  with_server(() => {
    village = surveyed_village()
    expect village.outcome("p1", plant("p1", "west", "wheat", "rabi 2026")) == "applied"
    expect village.outcome("cut", divide("west", "a", "c", "left", "right")) == "applied"
    again = plant("p2", "west", " Wheat", "Rabi 2026", 120)
    expect village.outcome("p2", again) == "duplicate_planting [p1]"
    expect village.seed("fields/left") == "50" and village.seed("fields/right") == "50"

    expect village.outcome("p3", plant("p3", "east", " Wheat", "Rabi 2026")) == "applied"
    expect village.outcome("p4", plant("p4", "west", "gram", "rabi 2026")) == "applied"
    expect village.outcome("p5", plant("p5", "west", "wheat", "rabi 2027")) == "applied"
    left = village.get("fields/left")
    expect column(left, "crops", "planting") == "p1 p4 p5"

    expect village.refusal("p2-0") == "duplicate_planting [p1]"
    expect village.outcome("withdraw", withdraw("p1")) == "applied"
    expect village.decide("p2-0", accept).status() == 200
    expect village.seed("plantings/p2") == "60 60"
  })
}

test "a record can become late while it's held" with scenarios {
  with_server(() => {
    village = surveyed_village([plant("p1", "west", "wheat")])
    expect village.outcome("p2", plant("p2", "west", "wheat")) == "duplicate_planting [p1]"
    village.apply("trip", [widen_west, withdraw("p1")])
    expect village.decide("p2-0", accept).status() == 200 and village.areas() == "11000 9000"
    expect village.get("plantings/p2").json_at("is_late") == "true"
    expect village.totals(rabi) == "wheat 10000 100"
  })
}

test "a sliver makes a duplicate, until each field has its own record" with scenarios {
  with_server(() => {
    village = surveyed_village()
    village.apply("trip", [
      add_corner("b", "c", "m@10001,5000"),
      plant("p1", "west", "wheat", seen: "0,0 10000,0 10001,5000 10000,10000 0,10000"),
      join("west", "east", "whole", village.farmer.id),
      divide("whole", "b", "c", "left", "right"),
    ])
    expect column(village.get("plantings/p1"), "crops", "area_m2") == "10000.00000 0.50000"
    expect village.lines(rabi) == "left p1 100, right p1 0.005"
    right = plant("p2", "right", "wheat", seen: as_drawn("east"))
    expect village.outcome("p2", right) == "duplicate_planting [p1]"
    expect village.refusal("p2-0") == "duplicate_planting [p1]"

    village.apply("cure", [withdraw("p1"), plant("p3", "left", "wheat", seen: as_drawn("west"))])
    expect village.decide("p2-0", accept).status() == 200
    expect village.totals(rabi) == "wheat 20000 200"
  })
}

test "one crop may be on each half of a joined field, and a record of the whole names both"
    with scenarios {
  with_server(() => {
    village = surveyed_village()
    expect village.outcome("p2", plant("p2", "west")) == "applied"
    expect village.outcome("join", join("west", "east", "whole", village.farmer.id)) == "applied"
    expect village.outcome("p1", plant("p1", "east")) == "applied"

    // The first part has only p2, and the second has both.
    expect village.outcome("cut", divide("whole", "a", "c", "left", "right")) == "applied"
    all_of_it = plant("p3", "whole", seen: "0,0 20000,0 20000,10000 0,10000")
    expect village.outcome("p3", all_of_it) == "duplicate_planting [p1,p2]"
  })
}

test "a move may bring two records of a crop onto the same land, and both stay" with scenarios {
  with_server(() => {
    village = surveyed_village()

    // Both are late, and what their authors saw overlaps only to the south of the field.
    steps: List<Action> = [
      plant("p1", "west", seen: "0,-1000 6000,-1000 5000,0 5000,10000 0,10000"),
      plant("p2", "west", seen: "5000,-1000 10000,-1000 10000,10000 5000,10000"),
      move_corners("a@0,0>0,-1000 b@10000,0>10000,-1000"),
      divide("west", "a", "c", "left", "right"),
      join("left", "right", "again"),
    ]
    expect statuses(village.send("trip", steps)) == "applied applied applied applied applied"
    expect village.seed("fields/again") == "55.500 55"
  })
}

test "an undo of a held move is held too, until that move is decided" with scenarios {
  with_server(() => {
    village = surveyed_village()
    undo = move_corners("b@21000,0>10000,0")
    expect village.outcome("x1", move_corners("b@10000,0>21000,0")) == "bad_outline [east]"
    scenarios.kill()
    scenarios.start([])
    expect village.outcome("x2", undo) == "undoes_held_edit [x1-0]"

    as_colleague = TestVillage { ..village, adviser: village.enroll("colleague", "adviser") }
    expect as_colleague.outcome("x3", undo) == "applied"

    for ruling in [accept, accept_instead([undo])] {
      expect village.refusal("x2-0", ruling) == "undoes_held_edit [x1-0]"
    }

    expect village.decide("x1-0", reject).status() == 200
    expect village.decide("x2-0", accept).status() == 200 and village.areas() == "10000 10000"
  })
}

test "an undo of a held relabeling is held too, and both can be accepted in turn" with scenarios {
  with_server(() => {
    village = surveyed_village()
    (seller, stranger) = (village.farmer.id, sign_up("stranger"))
    own = action.Label { name: "Plot west", farmer: seller }
    sold = action.Label { ..own, farmer: stranger.id }
    expect village.outcome("x1", relabel("west", own, sold)) == "unknown_farmer [{stranger.id}]"
    expect village.outcome("x2", relabel("west", sold, own)) == "undoes_held_edit [x1-0]"
    scenarios.kill()
    scenarios.start([])
    expect column(village.get("edits?status=held"), "edits", "id") == "x1-0 x2-0"

    village.enroll_farmer(stranger)
    expect village.decide("x1-0", accept).status() == 200
      and village.farmer_of("west") == stranger.id
    expect village.decide("x2-0", accept).status() == 200 and village.farmer_of("west") == seller
  })
}

test "each kind of undo is held after a restart, and a device's `since` stays good" with scenarios {
  with_server(() => {
    village = surveyed_village([plant("p1", "west", "wheat")])
    own = action.Label { name: "Plot west", farmer: village.farmer.id }
    sold = action.Label { ..own, farmer: sign_up("stranger").id }
    wheat = Sowing { crop: "wheat", season: rabi, rate: 100 }
    mistyped = Sowing { ..wheat, rate: 1000 }
    pairs = [
      (move_corners("b@10000,0>21000,0"), move_corners("b@21000,0>10000,0")),
      (relabel("west", own, sold), relabel("west", sold, own)),
      (amend("p1", wheat, mistyped), amend("p1", mistyped, wheat)),
    ]
    expect village.close(rabi).status() == 200
    sent = village.send("x", pairs.map(((step, _)) => step))
    expect column(sent, "edits", "conflict.reason") == "bad_outline unknown_farmer season_closed"

    changes = "fields?since={village.revision()}"
    scenarios.start([])
    expect village.crops(changes) == ""
    for at, (_, undo) in pairs {
      expect village.outcome("undo{at}", undo) == "undoes_held_edit [x-{at}]"
    }

    expect village.reopen(" RABI  2026").text_at("season") == rabi
    expect village.crops(changes) == "west [p1]" and village.totals(rabi) == "wheat 10000 100"
  })
}

test "an edit that's sent again gets its old answer, though it would now be held" with scenarios {
  with_server(() => {
    village = surveyed_village()
    trip: List<Action> = [
      move_corners("b@21000,0>10000,0"),
      move_corners("b@10000,0>21000,0"),
      plant("p1", "west"),
    ]
    first = village.send("trip", trip)
    expect statuses(first) == "applied held applied"
      and village.send("trip", trip).body == first.body
  })
}

test "a held move to where its corner already was isn't its own undo" with scenarios {
  with_server(() => {
    village = surveyed_village()
    expect village.outcome("early", move_corners("m@5000,0>5000,0")) == "unknown_corner [m]"
    expect village.outcome("add", add_corner("a", "b", "m@5000,0")) == "applied"
    expect village.decide("early-0", accept).status() == 200
  })
}
