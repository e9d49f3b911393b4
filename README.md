# Village Field Boundary Map

An HTTP service for village maps in which neighboring fields share corners and edges. Crop advisers
edit a copy of the map offline, and send their edits later. Those that fit are merged, and the rest
are held for a district supervisor. Plantings follow their land through divisions and joins, and
farmers fetch their fields with the seed that each crop needs.

## Running it

    stet build
    OPERATOR_NAME=operator OPERATOR_PASSWORD='a long password' tmp/main

It listens on `HOST` and `PORT` (127.0.0.1:8080), and keeps its data in the folder `DATA` (data).
The operator's account is made on the first start. Put TLS in front of it before you expose it.

In another shell, with curl and jq, set up a village:

```sh
api=http://127.0.0.1:8080
account() { curl -s "$api/$1" --json '{"name": "'"$2"'", "password": "a long password"}'; }
id_of() { echo "$1" | jq -r .id; }
call() {
  curl -s -H "Authorization: Bearer $(echo "$1" | jq -r .token)" -X "$2" "$api$3" --json "${4:-}"
}

operator=$(account login operator)
sita=$(account join sita) asha=$(account join asha) ravi=$(account join ravi)
call "$operator" PUT "/districts/pune/supervisors/$(id_of "$sita")"
khed=/villages/$(call "$sita" POST /districts/pune/villages '{"name": "Khed"}' | jq -r .id)
call "$sita" PUT "$khed/people/$(id_of "$asha")" '{"role": "adviser"}'
call "$asha" PUT "$khed/people/$(id_of "$ravi")" '{"role": "farmer"}'
```

Asha draws a hectare and divides it. A planting for the whole field then arrives late, followed by a
move that would turn one part inside out:

```sh
call "$asha" POST "$khed/edits" '{"edits": [
  {"id": "e1", "action": {"type": "draw_field",
    "field": {"id": "f17", "name": "17", "farmer": "'"$(id_of "$ravi")"'"},
    "corners": [{"id": "a", "at": {"x": 0, "y": 0}}, {"id": "b", "at": {"x": 10000, "y": 0}},
      {"id": "c", "at": {"x": 10000, "y": 10000}}, {"id": "d", "at": {"x": 0, "y": 10000}}]}},
  {"id": "e2", "action": {"type": "divide_field", "field": "f17", "from": "a", "to": "c",
    "left": {"id": "f17a", "name": "17/A"}, "right": {"id": "f17b", "name": "17/B"}}},
  {"id": "e3", "action": {"type": "record_planting", "id": "p1", "field": "f17",
    "seen": [{"x": 0, "y": 0}, {"x": 10000, "y": 0}, {"x": 10000, "y": 10000}, {"x": 0, "y": 10000}],
    "crop": "wheat", "season": "rabi 2026", "seed_kg_per_hectare": 100}},
  {"id": "e4", "action": {"type": "move_corners",
    "moves": [{"corner": "b", "from": {"x": 10000, "y": 0}, "to": {"x": 1000, "y": 5000}}]}}
]}' | jq -c '[.edits[].status]'
# ["applied","applied","applied","held"]

call "$sita" POST "$khed/edits/e4/decision" '{"verdict": "reject", "note": "Survey b again"}' | jq .status
# "rejected"

call "$ravi" GET "$khed/my-fields" | jq -r '.fields[] | "\(.name): \(.crops[0].seed_kg + 0) kg"'
# 17/A: 50 kg
# 17/B: 50 kg
```

## Routes

Send the `token` from `POST /join` or `POST /login` as a bearer token. `POST /logout` ends a session,
`DELETE /me` removes an account, and `GET /healthz` is for a load balancer. Below, `…` stands for
`/villages/:village`. A supervisor may do all that an adviser may, and an outsider gets 404.

| Route | Who | What it does |
|-|-|-|
| `PUT`, `DELETE /districts/:district/supervisors/:member` | operator | Appoints or dismisses a supervisor |
| `POST /districts/:district/villages` | supervisor | Adds a village with a `name` |
| `GET /villages` | anyone | Lists the caller's villages and roles |
| `GET …/people` | adviser | Lists its advisers and farmers |
| `PUT`, `DELETE …/people/:member` | adviser | Gives or ends the `role` of `farmer`, or for a supervisor, `adviser` too |
| `GET …/fields?since=REVISION` | adviser | Lists the `fields` that changed since then, and those that were `replaced` |
| `GET …/fields/:id`, `GET …/plantings/:id` | adviser | Shows a field, or where a planting is now |
| `POST …/edits` | adviser | Takes `edits` in order, and says whether each was applied or held |
| `GET …/edits?status=held`, `GET …/edits/:id` | adviser | Shows edits. The other statuses are `applied`, `accepted` and `rejected` |
| `POST …/edits/:id/decision` | supervisor | Gives a `verdict` of `accept` or `reject`, with an optional `note` |
| `GET …/my-fields` | farmer | Lists the caller's fields, with `area_m2`, and `seed_kg` for each crop |

A village's lists come in pages of `limit` items (50, and at most 200). Pass a page's `next` as
`from`. A refusal has an `error` code and a `message`.

**To sync a device,** send its queued edits, and then read `…/fields` to the last page. Keep that
page's `revision` as the next `since`. An edit that's sent again isn't applied again. Devices make
the ids of edits, fields, corners and plantings, and should use UUIDs so that they don't collide.

**A held edit** has a `conflict`, with a `reason` from [src/conflict.stet](src/conflict.stet) and the
ids that it's `about`. Accepting it tries it again, or tries a list of actions given as `instead`.
If any of those doesn't fit, the reply is 409 and nothing changes.

## Actions

A point is `{"x", "y"}`, in whole centimeters east and north of a reference point that the village
chooses. Devices convert from GPS. A new field is `{"id", "name", "farmer"}`, where `farmer` is an
account's id and may be left out.

| `type` | Other members |
|-|-|
| `draw_field` | A new `field`, and its `corners` in order, as `{"id", "at"}`. Leave out `at` to use a corner that's on the map |
| `move_corners` | `moves`, as `{"corner", "from", "to"}`, which happen together |
| `add_corner` | The two corners that it goes `between`, and the new `corner`. Use it to divide or to adjoin partway along an edge |
| `divide_field` | The `field`, the corners to cut `from` and `to`, and the new fields `left` and `right` of the cut |
| `join_fields` | The two `fields`, and the new field that they go `into` |
| `relabel_field` | The `field`, and its `{"name", "farmer"}` to change `from` and `to` |
| `record_planting` | `id`, `field`, `crop`, `season`, `seed_kg_per_hectare`, and the field's points as `seen` on the device |
| `withdraw_planting` | The `planting` that was recorded by mistake |

## What's proved, and what isn't

[NOTES.md](NOTES.md) has the rules, and our reading of the spec. These are proved, taking the store's
library on trust:
- When a boundary is divided, the areas of its parts add up to exactly its own. When two are joined,
  the whole has exactly their total area. That a good cut is accepted, and that its parts then replace
  the field on the map, is only tested.
- Two boundaries that are given the same moves still agree on each corner that they share, and each
  corner goes where it was sent. Finding every field at a corner is checked at run time.
- An edit that's held when it arrives leaves the map as it was. A new edit is put in the log with its
  action, and a repeated one changes nothing.
- A planting for a field that has been replaced is limited to the outline that its author saw. It keeps
  that limit as it follows divisions and joins, and the limit is always among the outlines that its
  land is taken from. Noticing that a field was only reshaped, and measuring that land, are only tested.
- Seed is the area times the rate, rounded up to a gram.
- The permission check lets in just the roles that may do each task. That every route asks it, and
  that a farmer's list has only their fields, is only tested.

These are checked at run time, before any change is saved: no changed field overlaps another or
disagrees with it about a corner, no planting is left on a replaced field, no edit is removed or
altered other than by its one decision, and only the right roles edit, decide and enroll.

The geometry that finds overlaps and measures a planting's land is only tested, against a separate,
plain method, on random outlines and through random histories of stale edits. Overlaps are found in
exact arithmetic. Each piece of a planting that covers part of a field is measured to the nearest
half of a square centimeter. Other tests cover advisers who race, crashes and disk faults, and a
village of 10,000 fields in the built server.
