import server/scenarios
import ./actions { add_corner, divide, draw, join, move_corners, plant, relabel, two_fields }
import ./scenes {
  TestVillage, accept, accept_instead, batch, column, new_village, statuses, surveyed_village,
  with_server,
}

test "an edit that crosses a boundary is held, and the rest of its batch is merged" with scenarios {
  with_server(() => {
    village = new_village("khed")
    steps = two_fields() + [draw("stray", "a e x@5000,5000"), draw("south", "a b y@0,-5000")]
    sent = village.send("trip", steps)
    expect statuses(sent) == "applied applied held applied"
    expect sent.text_at("edits.2.conflict.reason") == "overlap"

    held = village.get("edits?status=held", village.supervisor)
    expect statuses(held) == "held" and held.json_at("edits.0.action") == json.encode(steps[2])
    expect held.text_at("edits.0.author") == village.adviser.id
    expect village.get("edits/trip-2", village.supervisor).body == held.json_at("edits.0")
  })
}

test "an edit that's sent again isn't applied again, and its id can't be reused" with scenarios {
  with_server(() => {
    village = new_village("khed")
    for _ in 0..2 {
      expect statuses(village.send("trip", two_fields())) == "applied applied"
    }

    reused = village.send("trip", [two_fields()[0], draw("south", "a b y@0,-5000")])
    expect reused.status() == 409 and reused.text_at("field") == "edits[1].id"
    expect statuses(village.get("edits")) == "applied applied"
  })
}

test "a field can only be given to someone who's enrolled in its village" with scenarios {
  with_server(() => {
    (village, other) = (new_village("khed"), new_village("wai"))
    sent = village.send("trip", two_fields(village.farmer.id, other.farmer.id))
    expect statuses(sent) == "applied held"
    expect sent.text_at("edits.1.conflict.reason") == "unknown_farmer"
  })
}

test "a field whose farmer has left can be renamed, but they can't be given another"
    with scenarios {
  with_server(() => {
    village = surveyed_village()
    farmer = village.farmer.id
    expect village.adviser.client.delete("{village.path}/people/{farmer}").status() == 204

    to = action.Label { name: "17", farmer }
    rename = relabel("west", action.Label { name: "Plot west", farmer }, to)
    give = relabel("east", action.Label { name: "Plot east", farmer: village.neighbor.id }, to)
    expect statuses(village.send("trip", [rename, rename, give])) == "applied applied held"
  })
}

test "a batch with a point off the grid is refused whole" with scenarios {
  with_server(() => {
    village = new_village("khed")
    body = batch("trip", two_fields()).replace("20000", "10000001")
    expect village.adviser.client.post("{village.path}/edits", body).status() == 400
    expect statuses(village.get("edits")) == ""
  })
}

// Sends one action, with a member added to its JSON.
fn send_with(village: TestVillage, id: Str, step: Action, member: Str) -> scenarios.Reply {
  body = batch(id, [step]).replace(`"type":`, member + `,"type":`)
  village.adviser.client.post("{village.path}/edits", body)
}

test "what an author saw is optional, and is kept as a part of the edit" with scenarios {
  with_server(() => {
    village = new_village("khed")
    samples = [
      (add_corner("b", "c", "m@1,1"), "seen", `[{"x":1,"y":0},{"x":1,"y":2}]`),
      (move_corners("b@1,0>2,0"), "edges", `[["a","b"],["c","b"]]`),
      (divide("west", "a", "c", "upper", "lower"), "seen_farmers", `[null]`),
      (join("west", "east", "whole"), "seen_farmers", `["ravi",null]`),
    ]
    for at, (step, name, value) in samples {
      expect village.send("old{at}", [step]).status() == 200
      expect send_with(village, "new{at}", step, "\"{name}\":{value}").status() == 200
      expect send_with(village, "old{at}", step, "\"{name}\":{value}").status() == 409
    }

    scenarios.kill()
    scenarios.start([])
    for at, (_, name, value) in samples {
      expect not village.get("edits/old{at}-0").json_at("action").contains(name)
      expect village.get("edits/new{at}-0").json_at("action.{name}") == value
    }
  })
}

test "a `seen` or `seen_farmers` of the wrong length is refused" with scenarios {
  with_server(() => {
    village = new_village("khed")
    samples = [
      (add_corner("b", "c", "m@1,1"), "seen", `{"x":1,"y":0}`, 2),
      (divide("west", "a", "c", "upper", "lower"), "seen_farmers", "null", 1),
      (join("west", "east", "whole"), "seen_farmers", `"ravi"`, 2),
    ]
    for at, (step, name, item, right_size) in samples {
      for size in 0..=3 {
        member = "\"{name}\":[{List.filled(size, item).join(",")}]"
        sent = send_with(village, "trip{at}", step, member)
        expect sent.status() == if size == right_size { 200 } else { 400 }
      }
    }
  })
}

test "a supervisor can't force an overlap, and a rejection is final" with scenarios {
  with_server(() => {
    village = new_village("khed")
    _ = village.send("trip", two_fields() + [draw("stray", "a b c")])
    map = village.map().body
    forced = village.decide("trip-2", accept)
    expect forced.status() == 409 and forced.text_at("error") == "overlap"
    expect village.adviser.client.post("{village.path}/edits/trip-2/decision", accept).status()
      == 403

    expect village.decide("trip-2", `{"verdict":"reject","note":"Survey again"}`).status() == 200
    shown = village.get("edits/trip-2")
    expect shown.text_at("status") == "rejected"
      and shown.text_at("decision.note") == "Survey again"
    expect statuses(village.get("edits?status=held")) == ""

    for id in ["trip-0", "trip-2"] {
      expect village.decide(id, accept).text_at("error") == "not_held"
    }

    expect village.map().body == map
  })
}

test "a supervisor corrects a held edit, and then accepts one that depended on it" with scenarios {
  with_server(() => {
    village = surveyed_village()
    village.apply("cut", [divide("west", "a", "c", "upper", "lower")])
    trip: List<Action> = [
      divide("west", "b", "d", "near", "far"),
      plant("wheat", "near", seen: "0,0 10000,0 0,10000"),
    ]
    expect column(village.send("trip", trip), "edits", "conflict.reason")
      == "field_replaced unknown_field"

    recut =
      accept_instead([join("upper", "lower", "whole"), divide("whole", "b", "d", "near", "far")])
    expect village.decide("trip-0", recut).status() == 200
    expect village.decide("trip-1", accept).status() == 200
    expect statuses(village.send("trip", trip)) == "accepted accepted"
    expect column(village.get("fields/near"), "crops", "seed_kg") == "50.000"
  })
}

test "a correction is applied whole or not at all" with scenarios {
  with_server(() => {
    village = new_village("khed")
    _ = village.send("trip", two_fields() + [draw("stray", "a b c")])
    map = village.map().body
    half_good = accept_instead([move_corners("a@0,0>-50,0"), draw("stray", "a b c")])
    expect village.decide("trip-2", half_good).status() == 409
    expect village.decide("trip-2", half_good.replace("accept", "reject")).status() == 400
    expect village.map().body == map
    expect statuses(village.get("edits")) == "applied applied held"
  })
}
