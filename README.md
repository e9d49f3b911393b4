# Village Field Boundary Map

This is an HTTP service that keeps a village's map of fields, and works out how much seed each one needs.
Neighboring fields share corners and edges. Crop advisers edit a copy of the map offline, and send their
edits later. They also record *plantings*, each of which is a crop on some land for a season. A planting
follows its land as fields are divided and joined, and farmers fetch their fields with the seed for each
crop. A season's seed is totaled for the village's order, and closing the season keeps those figures as
they were.

Since advisers work offline, the map may have changed by the time that an edit arrives.
- An edit that still fits is *applied*. One that doesn't is **held**, as when it would make fields overlap,
  or contradicts somebody else's. A held edit changes nothing, and waits for a district supervisor to
  accept or reject it.
- A planting is **late** if its field doesn't have the outline that its author saw, or has been divided or
  joined. A late one stays inside the outline that was seen, for good, while one that's in time grows with
  its field. That's judged when the record is applied, so one can become late while it's held.

## Running it

Build the server and start it:

    stet build
    OPERATOR_NAME=operator OPERATOR_PASSWORD='a long password' tmp/main

It listens on `HOST` and `PORT` (127.0.0.1:8080), and keeps its data in the folder `DATA` (data).
The first start makes an account for the operator, who appoints each district's supervisors.

In another shell, with curl and jq, set up a village. Sita is its supervisor, Asha is an adviser, and Ravi
is a farmer.

```sh
api=http://127.0.0.1:8080
account() { curl -s "$api/$1" --json '{"name": "'"$2"'", "password": "a long password"}'; }
id_of() { echo "$1" | jq -r .id; }
call() {
  curl -s -H "Authorization: Bearer $(echo "$1" | jq -r .token)" -X "$2" "$api$3" --json "${4:-}"
}

operator=$(account login operator)
sita=$(account join sita) asha=$(account join asha) ravi=$(account join ravi)
call "$operator" PUT "/districts/pune/supervisors/$(id_of "$sita")"
khed=/villages/$(call "$sita" POST /districts/pune/villages '{"name": "Khed"}' | jq -r .id)
call "$sita" PUT "$khed/people/$(id_of "$asha")" '{"role": "adviser"}'
call "$asha" PUT "$khed/people/$(id_of "$ravi")" '{"role": "farmer"}'
```

Asha draws a hectare and divides it. A planting for the whole field then arrives late, followed by a
move that would turn one part inside out. That move is held, and Sita rejects it.

```sh
call "$asha" POST "$khed/edits" '{"edits": [
  {"id": "e1", "action": {"type": "draw_field",
    "field": {"id": "f17", "name": "17", "farmer": "'"$(id_of "$ravi")"'"},
    "corners": [{"id": "a", "at": {"x": 0, "y": 0}}, {"id": "b", "at": {"x": 10000, "y": 0}},
      {"id": "c", "at": {"x": 10000, "y": 10000}}, {"id": "d", "at": {"x": 0, "y": 10000}}]}},
  {"id": "e2", "action": {"type": "divide_field", "field": "f17", "from": "a", "to": "c",
    "left": {"id": "f17a", "name": "17/A"}, "right": {"id": "f17b", "name": "17/B"}}},
  {"id": "e3", "action": {"type": "record_planting", "id": "p1", "field": "f17",
    "seen": [{"x": 0, "y": 0}, {"x": 10000, "y": 0}, {"x": 10000, "y": 10000}, {"x": 0, "y": 10000}],
    "crop": "wheat", "season": "rabi 2026", "seed_kg_per_hectare": 100}},
  {"id": "e4", "action": {"type": "move_corners",
    "moves": [{"corner": "b", "from": {"x": 10000, "y": 0}, "to": {"x": 1000, "y": 5000}}]}}
]}' | jq -c '[.edits[].status]'
# ["applied","applied","applied","held"]

call "$sita" POST "$khed/edits/e4/decision" '{"verdict": "reject", "note": "Survey b again"}' | jq .status
# "rejected"

call "$ravi" GET "$khed/my-fields" | jq -r '.fields[] | "\(.name): \(.crops[0].seed_kg + 0) kg"'
# 17/A: 50 kg
# 17/B: 50 kg
```

Sita closes the season, and reads its order:

```sh
call "$sita" POST "$khed/seasons/close" '{"season": "Rabi 2026"}' | jq -c .
# {"season":"rabi 2026","is_closed":true}

call "$sita" GET "$khed/seasons/totals?season=rabi%202026" | jq -r '.crops[] | "\(.crop): \(.seed_kg + 0) kg"'
# wheat: 100 kg
```

## Looking after it

Put TLS in front of the server before you expose it.

**Take a backup before you start a new release,** since the old one may not open the data afterward.
`stet doc BACKUPS` says how.

**A restore loses what was saved since the backup,** including the supervisors' decisions.
- Every device must download the map afresh, and send its edits again, including those that had arrived.
  A device that's ahead of the village gets 409 `since_ahead` when it syncs. That can't catch every restore,
  since new edits bring the village level again, so tell the advisers.
- Edits that are sent again may arrive in another order. So a rejected edit can come back as applied.
- Any closing or reopening since the backup has to be done again.

**If the only operator removes their account,** start the server with a new `OPERATOR_NAME`. The old name
won't bring the account back.

## Routes

Send the `token` from `POST /join` or `POST /login` as a bearer token. `POST /logout` ends a session,
`DELETE /me` removes an account, and `GET /healthz` is for a load balancer. Below, `…` stands for
`/villages/:village`. A supervisor may do all that an adviser may, and an outsider gets 404.

| Route | Who | What it does |
|-|-|-|
| `PUT`, `DELETE /districts/:district/supervisors/:member` | operator | Appoints or dismisses a supervisor |
| `POST /districts/:district/villages` | supervisor | Adds a village with a `name` |
| `GET /villages` | anyone | Lists the caller's villages and roles |
| `GET …/people` | adviser | Lists its advisers and farmers |
| `PUT`, `DELETE …/people/:member` | adviser | Gives or ends the `role` of `farmer`, or for a supervisor, `adviser` too |
| `GET …/fields?since=REVISION` | adviser | Lists the `fields` that changed since then, and those that were `replaced` |
| `GET …/fields/:id`, `GET …/plantings/:id` | adviser | Shows a field, or where a planting is and whether its season `is_closed` |
| `POST …/edits` | adviser | Takes `edits` in order, and says whether each was applied or held |
| `GET …/edits?status=held`, `GET …/edits/:id` | adviser | Shows edits. The other statuses are `applied`, `accepted` and `rejected` |
| `POST …/edits/:id/decision` | supervisor | Gives a `verdict` of `accept` or `reject`, with an optional `note` |
| `GET …/my-fields` | farmer | Lists the caller's fields, with `area_m2`, and `seed_kg` for each crop |
| `GET …/seasons` | farmer | Lists the `seasons` in which the caller may see a line |
| `GET …/seasons/lines?season=NAME` | farmer | Lists a season's `lines`, by field id and then planting id |
| `GET …/seasons/totals?season=NAME` | farmer | Lists a season's `crops` by name, each with its `area_m2` and `seed_kg` |
| `POST …/seasons/close`, `POST …/seasons/reopen` | supervisor | Closes or reopens a `season` |

A village's lists come in pages of `limit` items (50, and at most 200). Pass a page's `next` as
`from`. A refusal has an `error` code and a `message`.

**To sync a device,** send its queued edits, and then read `…/fields` to the last page. Keep that
page's `revision` as the next `since`. One that's above the village's revision gets 409 `since_ahead`.
Keep the downloaded map apart from the device's own edits, since a held edit changes no field, and so no
download will undo it. An edit that's sent again isn't applied again. Devices make the ids of edits, fields,
corners and plantings, and should use UUIDs so that they don't collide.

**A held edit** has a `conflict`, with a `reason` from [src/conflict.stet](src/conflict.stet) and the
ids that it's `about`. Accepting it tries it again, or tries a list of actions given as `instead`.
If any of those doesn't fit, the reply is 409 and nothing changes.

**An undo of a held move, relabeling or amendment** is held too, as `undoes_held_edit`, about the earliest
such edit's id. That's an edit which would count as applied and change nothing, and which has the same
corners (in any order), field or planting as a held one by the same author, with `from` and `to` swapped. To
honor it, reject that edit, and then accept the undo.

**Heavy edits.** A batch is refused whole if it takes over 5 seconds to check (422) or 64 MiB to save
(413), so send that in smaller parts. All other writers, in every village, wait while it's checked.
With thousands of plantings on one large field, or thousands of fields descended from one, a single
edit can be too heavy either to merge or to hold.

## Actions

A point is `{"x", "y"}`, in whole centimeters east and north of a reference point that the village
chooses. Devices convert from GPS. A new field is `{"id", "name", "farmer"}`, where `farmer` is an
account's id and may be left out. A division or a join then keeps the land's farmer. But **a relabeling with
no `farmer` in `to` removes the farmer,** so name them even if you only rename the field.

| `type` | Other members |
|-|-|
| `draw_field` | A new `field`, and its `corners` in order, as `{"id", "at"}`. Leave out `at` to use a corner that's on the map |
| `move_corners` | `moves`, as `{"corner", "from", "to"}`, which happen together, and optionally `edges` |
| `add_corner` | The two corners that it goes `between`, the new `corner`, and optionally `seen`. Use it to divide or to adjoin partway along an edge |
| `divide_field` | The `field`, the corners to cut `from` and `to`, the new fields `left` and `right` of the cut, and optionally `seen_farmers` |
| `join_fields` | The two `fields`, the new field that they go `into`, and optionally `seen_farmers` |
| `relabel_field` | The `field`, and its `{"name", "farmer"}` to change `from` and `to` |
| `record_planting` | `id`, `field`, `crop`, `season`, `seed_kg_per_hectare`, and the field's points as `seen` on the device |
| `withdraw_planting` | The `planting` that was recorded by mistake, and optionally `seen` |
| `amend_planting` | The `planting`, and its `{"crop", "season", "seed_kg_per_hectare"}` to change `from` and `to`. Each needs all three |

**Devices should say what their user saw.** These members are optional only because older devices have
edits queued. An edit that was sent without one has to be sent again without it.

| Member | What it gives | When the edit is held | What goes unnoticed without it |
|-|-|-|-|
| A new corner's `seen` | The two points where the `between` corners were, in order | As `corner_moved`, about the first that's elsewhere | A corner that's put where an edge used to be bends the moved edge back |
| A move's `edges` | The edges at the moved corners, as pairs of corner ids, either way round | As `unknown_edge`, about the first pair that isn't an edge now, unless the move changes nothing | A corner that was added to a moved edge is left behind, which puts a kink in it |
| A division's or a join's `seen_farmers` | An account's id or null for each old field, in order | As `label_changed`, about the first field whose farmer isn't the one seen and whose land would change hands | An edit that names a farmer takes the land from whoever was given it in the meantime |
| A withdrawal's `seen` | The planting's values, written and compared like an amendment's `from` | As `planting_changed`, about the planting, if that has other values and isn't withdrawn already | A planting that somebody has corrected in the meantime is removed |

A `seen` or `seen_farmers` of the wrong length, or with a member missing, gets 400.

**A crop that's recorded twice** is held as `duplicate_planting`, if it would cover any land that other
plantings of the same crop and season cover now. It's about their ids, sorted. Duplicates that are
already stored stay. Only a record or an amendment is held for this, and not a move that brings two records
onto the same land.

Even a sliver of shared land makes a duplicate, as when a new division leaves a little of an old record in
the field next door. The cure is to withdraw the old record, and record each field.

**Names of crops and seasons match** if they differ only in:
- case, in any script, or whether a letter with a mark is typed as one character or several;
- white space of any kind at either end, or its kind and amount between words;
- U+200B, U+200C, U+200D and U+FEFF, anywhere.

So " Wheat" repeats "wheat", but "गेहूँ" doesn't, and advisers have to agree on words. A name with only white
space and those four gets 400.

**To correct a planting,** amend it, since withdrawing it and recording it again can change its land. It
keeps its id and its land, is no more or less late, and follows its fields as before. The edit that
recorded it stays in the log as it was sent. Against `from` and `to`, names are compared exactly as
spelled, and rates by value. The first of these that fits decides:

| If | The amendment is |
|-|-|
| The planting hasn't been recorded | Held as `unknown_planting` |
| It has been withdrawn | Held as `planting_withdrawn` |
| It already has the values in `to` | Applied, and changes nothing, unless it's held as `undoes_held_edit` |
| It doesn't have those in `from` | Held as `planting_changed` |
| Its season, or the one in `to`, is closed | Held as `season_closed` |
| It would get another crop or season, and then repeat other plantings | Held as `duplicate_planting`, about their ids |
| Otherwise | Applied, and devices that sync get the planting's fields |

## Seasons

A season has a line for each planting in each field that it covers. That's an item of the field's
`crops`, with the `field_name` and any `farmer`. A total is the exact sum of a crop's lines, so it covers
every field's rounded seed. Advisers and supervisors get the whole village, or one person's share with
`farmer=ID`. A farmer gets only their own, and 403 for another's id.

A line keeps the recorded spelling. Elsewhere these routes give one spelling for all names that match, with
its case folded, single spaces between its words, and its letters in Unicode's form NFC. Each `season` comes
with `is_closed`. An unknown one is open and empty, and a missing or blank one gets 400.

Seasons that an earlier release stored apart are one if their names match. It's closed if any of them was,
with just the lines that they kept, and its other plantings show when it's reopened.

**Closing** gets 409 `edits_held` if a held edit would record, amend or withdraw one of the season's
plantings, or amend one into the season. That's `about` the earliest such edit's id. Failing that, a season
with no lines gets 409 `empty_season`. While a season is closed:
- Its lines keep the fields, names, farmers and areas that they had at closing. So a seller still sees
  theirs, and the buyer doesn't.
- Its plantings are in no field's `crops`. `…/plantings/:id` gives those that one had at closing.
- Recording or withdrawing one of its plantings is held as `season_closed`, ahead of any other reason,
  and can't be accepted.
- An amendment that would change one of its plantings, or bring one into it, is held as `season_closed`
  too, in the order given under Actions.

**Reopening** puts the plantings just where they'd be had the season never closed. Held edits still wait
for a decision. Closing a closed season, or reopening an open one, succeeds and changes nothing. A device
that syncs gets each field whose `crops` were changed by either.

> **Reopening drops the kept lines for good.** Closing again takes the map as it is then, with every
> move, division, join and sale since. If you need the old figures, download the lines first.

**Large villages.** Closing or reopening is one change, and all other writers wait for it. Its size depends on
the number of lines and the length of their names, and not on corners. Its time depends on corners too, mostly
for late plantings. These were measured on four cores, with 10,000 fields and UUIDs for ids. Names are up to
36 bytes, and plantings are in time, unless a row says otherwise.

| Corners of a field | Crops on each field | Closing or reopening takes about |
|-|-|-|
| 120 or 500 | 4 | 1 s |
| 120 | 4, 8 or 12, late, with a `seen` of 4 points | 1, 2 or 3 s. Closing 14 gets 413 |
| 120 | 4, late, with a `seen` of 120 points | 5 s |
| 500 | 1, late, with a `seen` of 500 points | 16 s. Closing 2 gets 503 |
| 4 | 4, with 300 bytes in every name | 1.5 s. Closing 5 gets 413 |

Either is refused whole if it needs over 256 MiB of memory or 64 MiB to save (413), or takes over 30 seconds.
Divisions while a season is closed add little to reopening it. With 13 crops, and every field divided, that took
4 s.

An open season's totals can time out too (504), if it has many late plantings with very detailed outlines.

## What's proved, and what's only tested

[NOTES.md](NOTES.md) has the rules. What's said below of "no route" is proved of the whole server. Most of the
rest is proved of one step, such as dividing a field. That a request reaches that step as it was sent, and
that the reply shows what the step did, is only tested. The proofs trust the store's library. They don't rule
out a panic, or a request that's stopped for taking too long, either of which fails and saves nothing.

| Rule | Proved | Only tested |
|-|-|-|
| No overlaps | From an empty store, no route leaves two fields that clash. Disagreeing about a corner is a clash. | Sharing land is a clash, and good neighbors never clash. |
| Shared edges | A move is worked out for every field at its corners. | It's saved with the edit's targets. A new corner bends both neighbors. |
| Divisions and joins | The new fields replace the old with exactly their area, and no other field changes. | |
| Good edits | Just the simple rings within the limits are boundaries. A division or a join with good fields, shapes, ids and farmers is only held for a clash. | Every edit that leaves a valid map, and isn't stale or repeated, is applied. |
| Stale edits | An edit with `seen`, `edges` or `seen_farmers` changes nothing if it's stale, as given under Actions. | Corners' positions are found rightly, and the right reason is given. |
| No lost edits | A new edit is logged, and no route removes it, or alters it except by one decision. One that's held on arrival, or repeated, leaves the map alone. | Edits outlast crashes and disk faults. A rejection or a failed correction leaves the map alone. |
| Undos | | An undo of a held edit is held. |
| Late plantings | Just the late ones are limited to the outline seen, which is used for their area. No route changes that limit, or removes the record. | The area stays inside that outline and the field, to half a square centimeter. |
| Following land | | A planting follows divisions and joins, even in a closed season. |
| Duplicates | | A record or an amendment that repeats a crop is held. |
| Amendments | One changes only its planting's values, from `from` to `to`, and no other action changes those. Its checks come in the order given, apart from an undo. | |
| Withdrawals | One that isn't stale is applied, if its planting is recorded in an open season. | |
| Seed | Seed is an area times the rate, rounded up to a gram. | An open season uses today's area. |
| Totals | Each crop has one total, the exact sum of its lines. A farmer's share has only their lines. | The lines that are added up are those listed, and none is missed. |
| Closed seasons | No route changes the kept lines while a season stays closed. Its plantings can't be recorded, withdrawn or given other values. Closing and reopening change no planting or field. | The kept lines are those at closing, and replies use them. A closing is refused when it should be. |
| Names | | Matching names are one crop or season. Telling whether a season is closed rests on this. |
| Syncing | A page's `revision` is never below its `since`. | The right fields are sent, and a device that's ahead gets 409. |
| Who may write | No route lets the wrong role edit, decide, enroll, close, reopen, add a village or appoint a supervisor. | |
| Who may read | The permission check admits just the right roles, and a farmer only to their share. Their list has only their current fields. | Each read makes that check, and the list misses no field. A farmer learns nothing of others' fields, except whether a season is closed. |

**Some rules are checked on every change,** before it's saved: those above that say "no route", that no field
is removed, and that no planting is left on a replaced field. That check finds shared land as an edit does, so
it's no second opinion. A request also fails if working out land runs into a border that isn't closed, though
the upgrade of stored plantings doesn't.

**The tests** compare the geometry, and random histories of edits, with separate plain models. Others have
advisers race each other, crash the server, fail its disk, and run a village of 10,000 fields through the built
program. To check it all, run `stet prove --thorough` and `stet test --thorough --scripts`.
