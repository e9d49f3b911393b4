import server/scenarios
import ./actions { divide, draw, two_fields }
import ./scenes { column, new_village, with_server }

test "a device downloads the map in pages, and later only what has changed" with scenarios {
  with_server(() => {
    village = new_village("khed")
    (adviser, path) = (village.adviser.client, "{village.path}/fields")
    _ = village.send("survey", two_fields())
    first = adviser.get("{path}?limit=1")
    second = adviser.get("{path}?limit=1&from={first.text_at("next")}")
    expect column(first, "fields", "id") == "west" and column(second, "fields", "id") == "east"

    _ = village.send("trip", [draw("south", "a x@-1,0 y@0,-1")])
    changed = adviser.get("{path}?since={second.int_at("revision")}")
    expect column(changed, "fields", "area_m2") == "0.00005"
    expect adviser.get("{path}/south").body == changed.json_at("fields.0")
  })
}

test "a farmer sees their own fields, and no others" with scenarios {
  with_server(() => {
    village = new_village("khed")
    neighbor = village.enroll("uma", "farmer")
    _ = village.send("survey", two_fields(village.farmer.id, neighbor.id))
    own = village.farmer.client.get("{village.path}/my-fields")
    expect column(own, "fields", "id") == "west"
    expect column(own, "fields", "area_m2") == "10000.00000"
    for path in ["fields", "fields/east", "edits", "edits/survey-1"] {
      expect village.farmer.client.get("{village.path}/{path}").status() == 403
    }
  })
}

test "a field that's divided during a download comes again, as replaced" with scenarios {
  with_server(() => {
    village = new_village("khed")
    (adviser, path) = (village.adviser.client, "{village.path}/fields")
    _ = village.send("survey", two_fields(village.farmer.id))
    first = adviser.get("{path}?limit=1")
    _ = village.send("trip", [divide("west", "a", "c", "upper", "lower")])

    rest = adviser.get("{path}?from={first.text_at("next")}")
    expect column(rest, "fields", "id") == "east lower upper"
    expect column(rest, "replaced", "id") == "west"
    expect column(rest, "replaced", "replaced_by") == "[upper,lower]"

    own = village.farmer.client.get("{village.path}/my-fields")
    expect column(own, "fields", "id") == "lower upper"
  })
}
