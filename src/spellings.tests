// Names that are typed differently, and are one crop or one season.
import server/scenarios
import ./action { Action }
import ./actions { plant, rabi }
import ./scenes { accept, batch, surveyed_village, with_server }

const plantings: List<Action> = [plant("p1", "west", "wheat")]

test "a crop that's typed another way doesn't get its seed twice" with scenarios {
  with_server(() => {
    village = surveyed_village(plantings)
    for at, crop in ["wheat\u{a0}", "WHE\u{200b}AT"] {
      expect village.outcome("w{at}", plant("w{at}", "west", crop, rabi))
        == "duplicate_planting [p1]"
    }

    cumin = "\u{91c}\u{93c}\u{940}\u{930}\u{93e}"
    pairs = [("\u{95b}\u{940}\u{930}\u{93e}", cumin), ("green gram", "green  gram"), ("blé", "BLÉ")]
    for at, (first, second) in pairs {
      expect village.outcome("a{at}", plant("a{at}", "east", first, rabi)) == "applied"
      expect village.outcome("b{at}", plant("b{at}", "east", second, rabi))
        == "duplicate_planting [a{at}]"
      expect village.get("seasons/lines?season={rabi}").text_at("lines.{at}.crop") == first
    }

    village.apply("others", [
      plant("c1", "east", "greengram", rabi),
      plant("c2", "east", "ble", rabi),
    ])
    expect village.totals(rabi).replace(" 10000 100", "")
      == "ble, blé, green gram, greengram, wheat, {cumin}"
  })
}

test "a season that's typed another way is closed too" with scenarios {
  with_server(() => {
    village = surveyed_village(plantings)
    expect village.close(rabi).status() == 200
    expect village.outcome("x", plant("p2", "west", "gram", "{rabi}\u{a0}")) == "season_closed [p2]"
    expect village.get("seasons/totals?season={rabi}%C2%A0").json_at("is_closed") == "true"
    expect village.totals("{rabi}%C2%A0") == "wheat 10000 100"

    expect village.reopen("\u{feff}RABI\t2026").status() == 200
    expect village.refusal_to_close(rabi) == "edits_held [x-0]"
    expect village.decide("x-0", accept).status() == 200
    expect village.seasons() == rabi and village.seasons(village.farmer) == rabi
    expect village.totals(rabi) == "gram 10000 100, wheat 10000 100"
  })
}

test "a name with nothing but what's ignored is refused" with scenarios {
  with_server(() => {
    village = surveyed_village(plantings)
    for name in ["\u{200b}", "\u{a0}\u{200c} \u{200d}\u{85}\u{feff}\u{3000}"] {
      for word in ["gram", rabi] {
        body = batch("x", [plant("p2", "east", "gram", rabi)]).replace(word, name)
        expect village.adviser.client.post("{village.path}/edits", body).status() == 400
      }

      expect village.close(name).status() == 400 and village.reopen(name).status() == 400
      expect village.get("seasons/totals?season={name.percent_encode()}").status() == 400
    }
  })
}
