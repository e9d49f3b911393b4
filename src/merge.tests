// Edits that would fit the map, but are stale or repeat one another.
import server/scenarios
import ./actions { add_corner, join, move_corners, new_field, two_fields }
import ./names { Id }
import ./scenes { TestVillage, accept, accept_instead, column, new_village, with_server }

// West is the seller's, and east is the buyer's.
fn surveyed_village() -> (TestVillage, Id, Id) {
  village = new_village("khed")
  (seller, buyer) = (village.farmer.id, village.enroll("buyer", "farmer").id)
  _ = village.send("survey", two_fields(seller, buyer))
  (village, seller, buyer)
}

// Sends one edit, whose id is the prefix and "-0". Returns its status, or why it's held.
fn TestVillage.outcome(self, prefix: Str, step: Action) -> Text {
  (before, sent) = (@map().body, @send(prefix, [step]))
  status = sent.text_at("edits.0.status")
  if status != "held" { return status }
  expect @map().body == before
  about = sent.json_at("edits.0.conflict.about").replace(`"`, "")
  "{sent.text_at("edits.0.conflict.reason")} {about}"
}

// Why a supervisor can't accept an edit.
fn TestVillage.refusal(self, id: Str, ruling: Str = accept) -> Text {
  refused = @decide(id, ruling)
  expect refused.status() == 409
  "{refused.text_at("error")} {refused.json_at("about").replace(`"`, "")}"
}

// Those of west and east, in square meters.
fn TestVillage.areas(self) -> Text {
  areas = ["west", "east"].map(id => @adviser.client.get("{@path}/fields/{id}").json_at("area_m2"))
  areas.join(" ").replace(".00000", "")
}

const east_move = "b@10000,0>11000,0 c@10000,10000>11000,10000"

test "a new corner is held if its edge has moved since its author saw it" with scenarios {
  (step, outcome, areas) = each(
    (add_corner("b", "c", "m@10000,5000", "10000,0 10000,10000"), "corner_moved [b]", "11000 9000"),
    (add_corner("c", "b", "m@10000,5000", "10000,10000 10000,0"), "corner_moved [c]", "11000 9000"),
    (add_corner("b", "c", "m@10500,5000", "11000,0 10000,10000"), "corner_moved [c]", "11000 9000"),
    (add_corner("b", "c", "m@10000,5000"), "applied", "10500 9500"),
    (add_corner("b", "c", "m@11000,5000", "11000,0 11000,10000"), "applied", "11000 9000"),
  )
  with_server(() => {
    (village, _, _) = surveyed_village()
    expect village.outcome("move", move_corners(east_move)) == "applied"
    expect village.outcome("add", step) == outcome
    expect village.areas() == areas
    if outcome != "applied" { expect village.refusal("add-0") == outcome }
  })
}

test "a move is held if one of its edges has gained a corner" with scenarios {
  with_server(() => {
    (village, _, _) = surveyed_village()
    stale = move_corners(east_move, edges: "a-b b-c c-d e-b f-c")
    expect village.outcome("add", add_corner("b", "c", "m@10000,5000")) == "applied"
    expect village.outcome("move", stale) == "unknown_edge [b,c]"
    expect village.refusal("move-0") == "unknown_edge [b,c]" and village.areas() == "10000 10000"

    correction = accept_instead([move_corners("{east_move} m@10000,5000>11000,5000")])
    expect village.decide("move-0", correction).status() == 200 and village.areas() == "11000 9000"

    // By now the same move changes nothing, so it can't bend anything.
    expect village.outcome("again", stale) == "applied"
  })
}

test "a move is merged if its edges are all there, and else names the first that isn't"
    with scenarios {
  with_server(() => {
    (village, _, _) = surveyed_village()
    for (edges, first) in [("a-b d-b a-c", "d,b"), ("q-b", "q,b"), ("b-b", "b,b")] {
      expect village.outcome(first[..1], move_corners(east_move, edges)) == "unknown_edge [{first}]"
    }

    expect village.outcome("move", move_corners(east_move, "a-b b-c c-d e-b f-c")) == "applied"
    expect village.areas() == "11000 9000"
  })
}

fn village_after_sale() -> (TestVillage, Id, Id) {
  (village, seller, buyer) = surveyed_village()
  from = action.Label { name: "Plot west", farmer: seller }
  sale = action.Relabeling { field: "west", from, to: action.Label { ..from, farmer: buyer } }
  expect village.outcome("sale", :relabel_field(sale)) == "applied"
  (village, seller, buyer)
}

fn TestVillage.farmer_of(self, field: Str) -> Text {
  @adviser.client.get("{@path}/fields/{field}").text_at("farmer")
}

fn divide_west(left_farmer: Id?, seen: Id) -> Action {
  :divide_field(action.Dividing {
    field: "west",
    from: "a",
    to: "c",
    left: action.NewField { ..new_field("left"), farmer: left_farmer },
    right: new_field("right"),
    seen_farmers: [seen],
  })
}

test "a division doesn't return land to its seller, unless its author knew of the sale"
    with scenarios {
  with_server(() => {
    (village, seller, buyer) = village_after_sale()
    expect village.outcome("stale", divide_west(seller, seen: seller)) == "label_changed [west]"
    expect village.refusal("stale-0") == "label_changed [west]"
    expect village.outcome("knowing", divide_west(seller, seen: buyer)) == "applied"
    expect village.farmer_of("left") == seller and village.farmer_of("right") == buyer
  })
}

test "a division that missed a sale is merged if it leaves the land with the buyer" with scenarios {
  names_buyer = each(false, true)
  with_server(() => {
    (village, seller, buyer) = village_after_sale()
    stale = divide_west(if names_buyer { buyer } else { none }, seen: seller)
    expect village.outcome("stale", stale) == "applied"
    expect village.farmer_of("left") == buyer and village.farmer_of("right") == buyer
  })
}

test "a join that missed a sale is held unless it leaves the land with the buyer" with scenarios {
  with_server(() => {
    (village, seller, buyer) = village_after_sale()
    stale: List<([Id?; 2], Text)> = [
      ([seller, buyer], "west"),
      ([none, buyer], "west"),
      ([none, none], "west"),
      ([buyer, seller], "east"),
    ]
    for at, (seen, first) in stale {
      step = join("west", "east", "whole", seller, seen)
      expect village.outcome("stale{at}", step) == "label_changed [{first}]"
    }

    expect village.outcome("join", join("west", "east", "whole", buyer, [seller, buyer]))
      == "applied"
    expect village.farmer_of("whole") == buyer
    expect column(village.map(), "fields", "area_m2") == "20000.00000"
  })
}
