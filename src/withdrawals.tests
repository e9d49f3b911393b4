// Withdrawals that say what their author saw.
import server/scenarios { kill, start }
import ./action { Action }
import ./actions { amend, kharif, plant, rabi, withdraw }
import ./planting { Sowing }
import ./scenes { TestVillage, accept, statuses, surveyed_village, with_server }

const wheat = Sowing { crop: "wheat", season: rabi, rate: 1000 }
const gram = Sowing { crop: "gram", season: rabi, rate: 10 }
const plantings: List<Action> = [plant("p1", "west", wheat.crop, wheat.season, wheat.rate)]

fn withdrawal_json(seen: Str) -> Text {
  `{"type":"withdraw_planting","planting":"p1","seen":` + seen + "}"
}

test "a withdrawal is held if its planting has been amended since its author saw it"
    with scenarios {
  with_server(() => {
    village = surveyed_village(plantings)
    village.apply("x1", [amend("p1", wheat, Sowing { ..wheat, season: kharif })])
    as_colleague = TestVillage { ..village, adviser: village.enroll("colleague", "adviser") }
    recorded = `{"crop":"wheat","season":"rabi 2026","seed_kg_per_hectare":1000}`
    stale = as_colleague.send_json("x2", [withdrawal_json(recorded)])
    expect stale.status() == 200 and statuses(stale) == "held"
    expect stale.text_at("edits.0.conflict.reason") == "planting_changed"
    kill()
    start([])
    expect village.refusal("x2-0") == "planting_changed [p1]"
    expect village.totals(kharif) == "wheat 10000 1000"

    amended = `{"crop":"wheat","season":"kharif 2027","seed_kg_per_hectare":1000.0}`
    expect statuses(village.send_json("x3", [withdrawal_json(amended)])) == "applied"
    expect village.get("fields/west").int_at("crops.size") == 0
    expect village.decide("x2-0", accept).status() == 200
  })
}

test "what a withdrawal's author saw is checked last, and has to match exactly" with scenarios {
  with_server(() => {
    village = surveyed_village(plantings)
    expect village.outcome("x1", withdraw("p9", gram)) == "unknown_planting [p9]"
    expect village.close(rabi).status() == 200
    expect village.outcome("x2", withdraw("p1", gram)) == "season_closed [p1]"
    partial = withdrawal_json(`{"crop":"wheat","seed_kg_per_hectare":1000}`)
    expect village.send_json("x3", [partial]).status() == 400

    expect village.reopen(rabi).status() == 200
    for at, seen in [Sowing { ..wheat, crop: "Wheat" }, Sowing { ..wheat, season: "{rabi} " }] {
      expect village.outcome("near{at}", withdraw("p1", seen)) == "planting_changed [p1]"
    }

    village.apply("x4", [amend("p1", wheat, Sowing { ..wheat, rate: 110 })])
    expect village.outcome("x5", withdraw("p1", wheat)) == "planting_changed [p1]"
    expect village.outcome("x6", withdraw("p1")) == "applied"
  })
}
