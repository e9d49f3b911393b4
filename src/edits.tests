import server/scenarios
import ./actions { draw, two_fields }
import ./scenes { new_village, statuses, with_server }

test "an edit that crosses a boundary is held, and the rest of its batch is merged" with scenarios {
  with_server(() => {
    village = new_village("khed")
    steps = two_fields() + [draw("stray", "a e x@5000,5000"), draw("south", "a b y@0,-5000")]
    sent = village.send("trip", steps)
    expect statuses(sent) == "applied applied held applied"
    expect sent.text_at("edits.2.conflict.reason") == "overlap"

    supervisor = village.supervisor.client
    held = supervisor.get("{village.path}/edits?status=held")
    expect statuses(held) == "held" and held.json_at("edits.0.action") == json.encode(steps[2])
    expect held.text_at("edits.0.author") == village.adviser.id
    expect supervisor.get("{village.path}/edits/trip-2").body == held.json_at("edits.0")
  })
}

test "an edit that's sent again isn't applied again, and its id can't be reused" with scenarios {
  with_server(() => {
    village = new_village("khed")
    for _ in 0..2 {
      expect statuses(village.send("trip", two_fields())) == "applied applied"
    }

    reused = village.send("trip", [two_fields()[0], draw("south", "a b y@0,-5000")])
    expect reused.status() == 409 and reused.text_at("field") == "edits[1].id"
    expect statuses(village.adviser.client.get("{village.path}/edits")) == "applied applied"
  })
}

test "a field can only be given to someone who's enrolled in its village" with scenarios {
  with_server(() => {
    (village, other) = (new_village("khed"), new_village("wai"))
    sent = village.send("trip", two_fields(village.farmer.id, other.farmer.id))
    expect statuses(sent) == "applied held"
    expect sent.text_at("edits.1.conflict.reason") == "unknown_farmer"
  })
}

test "a batch with a point off the grid is refused whole" with scenarios {
  with_server(() => {
    village = new_village("khed")
    body = scenes.batch("trip", two_fields()).replace("20000", "10000001")
    expect village.adviser.client.post("{village.path}/edits", body).status() == 400
    expect statuses(village.adviser.client.get("{village.path}/edits")) == ""
  })
}
