// Tests of the server as a whole. Each module of routes has its own scenes beside it.
import json
import tasks
import server/access_test { Customer }
import server/request_search
import server/scenarios
import ./action { Action }
import ./actions { add_corner, divide, draw, join, move_corners, plant, two_fields }
import ./scenes {
  accept, batch, column, log_in, new_village, reject, statuses, surveyed_village, with_server,
}

// Each edit fits the map by itself. They're sent at once by different advisers, in many orders.
fn expect_one_winner(rivals: [Action]) {
  village = surveyed_village()
  others = List.filled_by(rivals.size - 1, at => village.enroll("rival{at}", "adviser").client)
  advisers = others + [village.adviser.client]
  outcomes = simulate(only: [], () => tasks.map_index(rivals.size, at => {
    statuses(advisers[at].post("{village.path}/edits", batch("rival{at}", [rivals[at]])))
  }))

  expect outcomes.sorted() == ["applied", "held", "held"] and village.revision() == 3
}

test "of three advisers who draw on the same ground at once, one succeeds" with scenarios {
  drawings = List.filled_by(3, at => draw("new{at}", "a b x{at}@{at},-5000"))
  with_server(() => expect_one_winner(drawings))
}

test "of three advisers who move the same corner at once, one succeeds" with scenarios {
  moves = List.filled_by(3, at => move_corners("b@10000,0>900{at},0"))
  with_server(() => expect_one_winner(moves))
}

test "of three advisers who record the same crop at once, one succeeds" with scenarios {
  plantings = List.filled_by(3, at => plant("wheat{at}", "west"))
  with_server(() => expect_one_winner(plantings))
}

test "of two decisions that are made at once, one stands" with scenarios {
  with_server(() => {
    village = new_village("khed")
    _ = village.send("trip", two_fields().reversed())  // East is held for want of west's corners.
    rulings = [accept, reject]
    codes = simulate(only: [], () => tasks.map_index(2, at => {
      village.decide("trip-0", rulings[at]).status()
    }))

    expect codes.sorted() == [200, 409]
    on_map = column(village.map(), "fields", "id")
    expect on_map == if codes[0] == 200 { "west east" } else { "west" }
  })
}

test "whatever fails, a batch is saved whole or not at all, and can be sent again" with scenarios {
  with_server(() => {
    village = surveyed_village()
    trip: List<Action> = [
      move_corners("b@10000,0>12000,0"),
      draw("stray", "a b c"),
      plant("wheat", "west"),
    ]
    reply = simulate(() => village.send("trip", trip))

    saved = village.get("edits").int_at("edits.size")
    expect saved == 5 or (saved == 2 and reply.end is not :status(200))
    expect village.revision() == if saved == 5 { 4 } else { 2 }

    expect statuses(village.send("trip", trip)) == "applied held applied"
    expect village.revision() == 4
  })
}

const farmers_routes: List<Text> = ["my-fields", "seasons", "seasons/lines", "seasons/totals"].map(
  path => "/villages/:village/{path}"
)

// A customer is a district with one village. The set-up passes through several kinds of edit, so
// that the two tests below have working requests to vary.
fn set_up_customer(name: Str) -> Customer {
  village = new_village(name)
  (supervisor, adviser, farmer) =
    (village.supervisor.client, village.adviser.client, village.farmer.client)
  _ = village.send(
    name,
    two_fields(village.farmer.id, village.farmer.id) + [
      draw("{name}-stray", "a b c"),
      draw("{name}-astray", "a b d"),
      draw("{name}-adrift", "a c d"),
      draw("{name}-garden", "d c g@0,15000", village.supervisor.id),
      plant("{name}-wheat", "west", season: "rabi"),
      plant("{name}-past", "west", season: "zaid"),
      move_corners("b@10000,0>12000,0"),
      add_corner("a", "b", "m@5000,-10"),
      divide("west", "a", "c", "{name}-upper", "lower"),
      join("lower", "east", "{name}-wide"),
    ],
  )
  _ = [village.close("rabi"), village.reopen("rabi"), village.close("zaid")]
  _ = village.get("my-fields", village.farmer)
  for list in ["lines", "totals"] {
    for season in ["rabi", "zaid"] {
      _ = village.get("seasons/{list}?season={season}", village.farmer)
    }
  }

  _ = village.get("plantings/{name}-wheat")

  (spare, session) = (village.enroll("{name}-spare", "adviser"), log_in("{name}-adviser"))
  operator = log_in("operator")

  // This only works once, so it comes last, when the others are there to try it first.
  correction: List<Action> = [draw("{name}-stray", "a d h@-5000,0")]
  ruling = json.object().put("verdict", "accept").put("note", name).put("instead", correction)
  _ = village.decide("{name}-2", ruling.finish())

  Customer {
    people: [supervisor, adviser, farmer],
    staff: [operator],
    staff_only: ["/districts/:district/supervisors/*"],
    refused: [
      (adviser, "POST /villages/:village/edits/:id/decision"),
      (adviser, "POST /villages/:village/seasons/*"),
      (adviser, "/districts/*"),
      (farmer, "/districts/*"),
      (farmer, "/villages/:village/* except {farmers_routes.join(" ")}"),
    ],
    leavers: [
      (spare.client, supervisor.new_request("DELETE", "{village.path}/people/{spare.id}", "")),
      (session, session.new_request("POST", "/logout", "")),
    ],
  }
}

test "each route keeps districts apart, and refuses the roles that may not use it" with scenarios {
  set_time_limit(5m)

  // Accounts belong to no district. People give out their id to be enrolled, in any village.
  enrolling: access_test.Exception =
    :shared_input("PUT /villages/:village/people/:member", "member")
  access_test.run(with_server, set_up_customer, [enrolling])
}

test "no sequence of requests breaks a rule" (seed: request_search.Seed) with scenarios {
  request_search.run(with_server, seed, set_up_customer)
}
