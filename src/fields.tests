import server/scenarios
import ./actions { divide, draw, move_corners, plant, rabi, relabel, withdraw }
import ./scenes { column, new_village, surveyed_village, with_server }
import ./action

test "a device downloads the map in pages, and later only what has changed" with scenarios {
  with_server(() => {
    village = surveyed_village()
    first = village.get("fields?limit=1")
    second = village.get("fields?limit=1&from={first.text_at("next")}")
    expect column(first, "fields", "id") == "west" and column(second, "fields", "id") == "east"

    _ = village.send("trip", [draw("south", "a x@-1,0 y@0,-1")])
    changed = village.get("fields?since={second.int_at("revision")}")
    expect column(changed, "fields", "area_m2") == "0.00005"
    expect village.get("fields/south").body == changed.json_at("fields.0")
  })
}

test "a device that's ahead of the village is told so, if it may see the map" with scenarios {
  with_server(() => {
    (village, other) = (surveyed_village(), new_village("wai"))
    level = village.get("fields?since=2")
    expect level.status() == 200 and level.int_at("revision") == 2
    expect level.int_at("fields.size") == 0

    ahead = village.get("fields?since=3")
    expect ahead.status() == 409 and ahead.text_at("error") == "since_ahead"
    expect village.get("fields?since=3", village.farmer).status() == 403
    expect village.get("fields?since=3", other.adviser).status() == 404
    expect other.get("fields?since=1").status() == 409
  })
}

test "a farmer sees their own fields, and no others" with scenarios {
  with_server(() => {
    village = surveyed_village()
    own = village.get("my-fields", village.farmer)
    expect column(own, "fields", "id") == "west"
    expect column(own, "fields", "area_m2") == "10000.00000"
    for path in ["fields", "fields/east", "edits", "edits/survey-1"] {
      expect village.get(path, village.farmer).status() == 403
    }
  })
}

test "a field that's divided during a download comes again, as replaced" with scenarios {
  with_server(() => {
    village = surveyed_village()
    first = village.get("fields?limit=1")
    _ = village.send("trip", [divide("west", "a", "c", "upper", "lower")])

    rest = village.get("fields?from={first.text_at("next")}")
    expect column(rest, "fields", "id") == "east lower upper"
    expect column(rest, "replaced", "id") == "west"
    expect column(rest, "replaced", "replaced_by") == "[upper,lower]"

    own = village.get("my-fields", village.farmer)
    expect column(own, "fields", "id") == "lower upper"
  })
}

test "a farmer's seed goes by the land that each crop has today" with scenarios {
  with_server(() => {
    village = surveyed_village([plant("early", "west")])
    expect column(village.get("my-fields", village.farmer), "fields.0.crops", "seed_kg")
      == "100.000"

    widen = move_corners("b@10000,0>12000,0 c@10000,10000>12000,10000")
    _ = village.send("trip", [widen, plant("late", "west", season: "zaid")])
    own = village.get("my-fields", village.farmer)
    expect column(own, "fields.0.crops", "season") == "{rabi} zaid"
    expect column(own, "fields.0.crops", "area_m2") == "12000.00000 10000.00000"
    expect column(own, "fields.0.crops", "seed_kg") == "120.000 100.000"
    expect own.text_at("fields.0.crops.0.crop") == "गेहूँ"

    _ = village.send("later", [divide("west", "a", "c", "upper", "lower")])
    late = village.get("plantings/late")
    expect late.json_at("is_late") == "true" and column(late, "crops", "field") == "upper lower"
    expect column(late, "crops", "seed_kg") == "58.334 41.667"
  })
}

test "a device is sent a field again when its crops change" with scenarios {
  with_server(() => {
    village = surveyed_village()
    for (step, crops) in [(plant("wheat", "west"), 1), (withdraw("wheat"), 0)] {
      revision = village.revision()
      _ = village.send("trip{crops}", [step])
      changed = village.get("fields?since={revision}")
      expect column(changed, "fields", "id") == "west"
      expect changed.int_at("fields.0.crops.size") == crops
    }
  })
}

test "a relabeling that names no farmer removes the farmer" with scenarios {
  with_server(() => {
    village = surveyed_village([plant("p1", "west", "wheat")])
    from = action.Label { name: "Plot west", farmer: village.farmer.id }
    village.apply("rename", [relabel("west", from, action.Label { name: "West" })])
    expect village.crops("my-fields", village.farmer) == ""
    expect village.totals(rabi, village.farmer) == "" and village.totals(rabi) == "wheat 10000 100"
    expect not village.get("seasons/lines?season={rabi}").json_at("lines.0").contains("farmer")
  })
}
