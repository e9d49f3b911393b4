# Village Field Boundary Map

An HTTP service for village maps in which neighboring fields share corners and edges. Crop advisers
edit a copy of the map offline, and send their edits later. Those that fit are merged, and the rest
are held for a district supervisor. Plantings follow their land through divisions and joins, and
farmers fetch their fields with the seed that each crop needs. A season's seed is totaled for the
village's order, and closing the season keeps those figures as they were.

## Running it

    stet build
    OPERATOR_NAME=operator OPERATOR_PASSWORD='a long password' tmp/main

It listens on `HOST` and `PORT` (127.0.0.1:8080), and keeps its data in the folder `DATA` (data).
The operator's account is made on the first start. Put TLS in front of it before you expose it.

In another shell, with curl and jq, set up a village:

```sh
api=http://127.0.0.1:8080
account() { curl -s "$api/$1" --json '{"name": "'"$2"'", "password": "a long password"}'; }
id_of() { echo "$1" | jq -r .id; }
call() {
  curl -s -H "Authorization: Bearer $(echo "$1" | jq -r .token)" -X "$2" "$api$3" --json "${4:-}"
}

operator=$(account login operator)
sita=$(account join sita) asha=$(account join asha) ravi=$(account join ravi)
call "$operator" PUT "/districts/pune/supervisors/$(id_of "$sita")"
khed=/villages/$(call "$sita" POST /districts/pune/villages '{"name": "Khed"}' | jq -r .id)
call "$sita" PUT "$khed/people/$(id_of "$asha")" '{"role": "adviser"}'
call "$asha" PUT "$khed/people/$(id_of "$ravi")" '{"role": "farmer"}'
```

Asha draws a hectare and divides it. A planting for the whole field then arrives late, followed by a
move that would turn one part inside out:

```sh
call "$asha" POST "$khed/edits" '{"edits": [
  {"id": "e1", "action": {"type": "draw_field",
    "field": {"id": "f17", "name": "17", "farmer": "'"$(id_of "$ravi")"'"},
    "corners": [{"id": "a", "at": {"x": 0, "y": 0}}, {"id": "b", "at": {"x": 10000, "y": 0}},
      {"id": "c", "at": {"x": 10000, "y": 10000}}, {"id": "d", "at": {"x": 0, "y": 10000}}]}},
  {"id": "e2", "action": {"type": "divide_field", "field": "f17", "from": "a", "to": "c",
    "left": {"id": "f17a", "name": "17/A"}, "right": {"id": "f17b", "name": "17/B"}}},
  {"id": "e3", "action": {"type": "record_planting", "id": "p1", "field": "f17",
    "seen": [{"x": 0, "y": 0}, {"x": 10000, "y": 0}, {"x": 10000, "y": 10000}, {"x": 0, "y": 10000}],
    "crop": "wheat", "season": "rabi 2026", "seed_kg_per_hectare": 100}},
  {"id": "e4", "action": {"type": "move_corners",
    "moves": [{"corner": "b", "from": {"x": 10000, "y": 0}, "to": {"x": 1000, "y": 5000}}]}}
]}' | jq -c '[.edits[].status]'
# ["applied","applied","applied","held"]

call "$sita" POST "$khed/edits/e4/decision" '{"verdict": "reject", "note": "Survey b again"}' | jq .status
# "rejected"

call "$ravi" GET "$khed/my-fields" | jq -r '.fields[] | "\(.name): \(.crops[0].seed_kg + 0) kg"'
# 17/A: 50 kg
# 17/B: 50 kg
```

Sita closes the season, and reads its order:

```sh
call "$sita" POST "$khed/seasons/close" '{"season": "Rabi 2026"}' | jq -c .
# {"season":"rabi 2026","is_closed":true}

call "$sita" GET "$khed/seasons/totals?season=rabi%202026" | jq -r '.crops[] | "\(.crop): \(.seed_kg + 0) kg"'
# wheat: 100 kg
```

## Routes

Send the `token` from `POST /join` or `POST /login` as a bearer token. `POST /logout` ends a session,
`DELETE /me` removes an account, and `GET /healthz` is for a load balancer. Below, `…` stands for
`/villages/:village`. A supervisor may do all that an adviser may, and an outsider gets 404.

| Route | Who | What it does |
|-|-|-|
| `PUT`, `DELETE /districts/:district/supervisors/:member` | operator | Appoints or dismisses a supervisor |
| `POST /districts/:district/villages` | supervisor | Adds a village with a `name` |
| `GET /villages` | anyone | Lists the caller's villages and roles |
| `GET …/people` | adviser | Lists its advisers and farmers |
| `PUT`, `DELETE …/people/:member` | adviser | Gives or ends the `role` of `farmer`, or for a supervisor, `adviser` too |
| `GET …/fields?since=REVISION` | adviser | Lists the `fields` that changed since then, and those that were `replaced` |
| `GET …/fields/:id`, `GET …/plantings/:id` | adviser | Shows a field, or where a planting is and whether its season `is_closed` |
| `POST …/edits` | adviser | Takes `edits` in order, and says whether each was applied or held |
| `GET …/edits?status=held`, `GET …/edits/:id` | adviser | Shows edits. The other statuses are `applied`, `accepted` and `rejected` |
| `POST …/edits/:id/decision` | supervisor | Gives a `verdict` of `accept` or `reject`, with an optional `note` |
| `GET …/my-fields` | farmer | Lists the caller's fields, with `area_m2`, and `seed_kg` for each crop |
| `GET …/seasons` | farmer | Lists the `seasons` in which the caller may see a line |
| `GET …/seasons/lines?season=NAME` | farmer | Lists a season's `lines`, by field id and then planting id |
| `GET …/seasons/totals?season=NAME` | farmer | Lists a season's `crops` by name, each with its `area_m2` and `seed_kg` |
| `POST …/seasons/close`, `POST …/seasons/reopen` | supervisor | Closes or reopens a `season` |

A village's lists come in pages of `limit` items (50, and at most 200). Pass a page's `next` as
`from`. A refusal has an `error` code and a `message`.

**To sync a device,** send its queued edits, and then read `…/fields` to the last page. Keep that
page's `revision` as the next `since`. Keep the downloaded map apart from the device's own edits,
since a held edit changes no field, and so no download will undo it. An edit that's sent again isn't
applied again. Devices make the ids of edits, fields, corners and plantings, and should use UUIDs so
that they don't collide.

**After a restore from a backup,** every device must download the map afresh, and send its edits again,
including those that had arrived. A `since` above the village's revision gets 409 `since_ahead`. That
can't catch every restore, since new edits raise the revision again, so tell the advisers. Any closing or
reopening since the backup has to be done again too.

**A held edit** has a `conflict`, with a `reason` from [src/conflict.stet](src/conflict.stet) and the
ids that it's `about`. Accepting it tries it again, or tries a list of actions given as `instead`.
If any of those doesn't fit, the reply is 409 and nothing changes.

**An undo of a held move, relabeling or amendment** is held too, as `undoes_held_edit`, about the earliest
such edit's id. That's an edit which would count as applied and change nothing, and which has the same
corners (in any order), field or planting as a held one by the same author, with `from` and `to` swapped. To
honor it, reject that edit, and then accept the undo.

**Heavy edits.** A batch is refused whole if it takes over 5 seconds to check (422) or 64 MiB to save
(413), so send that in smaller parts. All other writers, in every village, wait while it's checked.
With thousands of plantings on one large field, or thousands of fields descended from one, a single
edit can be too heavy either to merge or to hold.

## Actions

A point is `{"x", "y"}`, in whole centimeters east and north of a reference point that the village
chooses. Devices convert from GPS. A new field is `{"id", "name", "farmer"}`, where `farmer` is an
account's id and may be left out.

| `type` | Other members |
|-|-|
| `draw_field` | A new `field`, and its `corners` in order, as `{"id", "at"}`. Leave out `at` to use a corner that's on the map |
| `move_corners` | `moves`, as `{"corner", "from", "to"}`, which happen together, and optionally `edges` |
| `add_corner` | The two corners that it goes `between`, the new `corner`, and optionally `seen`. Use it to divide or to adjoin partway along an edge |
| `divide_field` | The `field`, the corners to cut `from` and `to`, the new fields `left` and `right` of the cut, and optionally `seen_farmers` |
| `join_fields` | The two `fields`, the new field that they go `into`, and optionally `seen_farmers` |
| `relabel_field` | The `field`, and its `{"name", "farmer"}` to change `from` and `to` |
| `record_planting` | `id`, `field`, `crop`, `season`, `seed_kg_per_hectare`, and the field's points as `seen` on the device |
| `withdraw_planting` | The `planting` that was recorded by mistake, and optionally `seen` |
| `amend_planting` | The `planting`, and its `{"crop", "season", "seed_kg_per_hectare"}` to change `from` and `to`. Each needs all three |

**Devices should say what their user saw.** These members are optional only because older devices have
edits queued. An edit that was sent without one has to be sent again without it.

| Member | What it gives | When the edit is held | What goes unnoticed without it |
|-|-|-|-|
| A new corner's `seen` | The two points where the `between` corners were, in order | As `corner_moved`, about the first that's elsewhere | A corner that's put where an edge used to be bends the moved edge back |
| A move's `edges` | The edges at the moved corners, as pairs of corner ids, either way round | As `unknown_edge`, about the first pair that isn't an edge now, unless the move changes nothing | A corner that was added to a moved edge is left behind, which puts a kink in it |
| A division's or a join's `seen_farmers` | An account's id or null for each old field, in order | As `label_changed`, about the first field whose farmer isn't the one seen and whose land would change hands | An edit that names a farmer takes the land from whoever was given it in the meantime |
| A withdrawal's `seen` | The planting's values, written and compared like an amendment's `from` | As `planting_changed`, about the planting, if that has other values and isn't withdrawn already | A planting that somebody has corrected in the meantime is removed |

A `seen` or `seen_farmers` of the wrong length, or with a member missing, gets 400.

**A crop that's recorded twice** is held as `duplicate_planting`, if it would cover any land that other
plantings of the same crop and season cover now. It's about their ids, sorted. Duplicates that are
already stored stay. Only a record or an amendment is held for this, and not a move that brings two records
onto the same land.

**Names of crops and seasons match** if they differ only in:
- case, in any script, or whether a letter with a mark is typed as one character or several;
- white space of any kind at either end, or its kind and amount between words;
- U+200B, U+200C, U+200D and U+FEFF, anywhere.

So " Wheat" repeats "wheat", but "गेहूँ" doesn't, and advisers have to agree on words. A name with only white
space and those four gets 400.

**To correct a planting,** amend it, since withdrawing it and recording it again can change its land. It
keeps its id and its land, is no more or less late, and follows its fields as before. The edit that
recorded it stays in the log as it was sent. Against `from` and `to`, names are compared exactly as
spelled, and rates by value. The first of these that fits decides:

| If | The amendment is |
|-|-|
| The planting hasn't been recorded | Held as `unknown_planting` |
| It has been withdrawn | Held as `planting_withdrawn` |
| It already has the values in `to` | Applied, and changes nothing, unless it's held as `undoes_held_edit` |
| It doesn't have those in `from` | Held as `planting_changed` |
| Its season, or the one in `to`, is closed | Held as `season_closed` |
| It would get another crop or season, and then repeat other plantings | Held as `duplicate_planting`, about their ids |
| Otherwise | Applied, and devices that sync get the planting's fields |

## Seasons

A season has a line for each planting in each field that it covers. That's an item of the field's
`crops`, with the `field_name` and any `farmer`. A total is the exact sum of a crop's lines, so it covers
every field's rounded seed. Advisers and supervisors get the whole village, or one person's share with
`farmer=ID`. A farmer gets only their own, and 403 for another's id.

A line keeps the recorded spelling. Elsewhere these routes give one spelling for all names that match, with
its case folded, single spaces between its words, and its letters in Unicode's form NFC. Each `season` comes
with `is_closed`. An unknown one is open and empty, and a missing or blank one gets 400.

Seasons that an earlier release stored apart are one if their names match. It's closed if any of them was,
with just the lines that they kept, and its other plantings show when it's reopened.

**Closing** gets 409 `edits_held` if a held edit would record, amend or withdraw one of the season's
plantings, or amend one into the season. That's `about` the earliest such edit's id. Failing that, a season
with no lines gets 409 `empty_season`. While a season is closed:
- Its lines keep the fields, names, farmers and areas that they had at closing. So a seller still sees
  theirs, and the buyer doesn't.
- Its plantings are in no field's `crops`. `…/plantings/:id` gives those that one had at closing.
- Recording or withdrawing one of its plantings is held as `season_closed`, ahead of any other reason,
  and can't be accepted.
- An amendment that would change one of its plantings, or bring one into it, is held as `season_closed`
  too, in the order given under Actions.

**Reopening** puts the plantings just where they'd be had the season never closed. Held edits still wait
for a decision. Closing a closed season, or reopening an open one, succeeds and changes nothing. A device
that syncs gets each field whose `crops` were changed by either.

> **Reopening drops the kept lines for good.** Closing again takes the map as it is then, with every
> move, division, join and sale since. If you need the old figures, download the lines first.

**Large villages.** Closing or reopening is one change, and all other writers wait for it. Its size depends on
the number of lines and the length of their names, and not on corners. Its time depends on corners too, mostly
for late plantings. These were measured on four cores, with 10,000 fields and UUIDs for ids. Names are up to
36 bytes, and plantings are in time, unless a row says otherwise.

| Corners of a field | Crops on each field | Closing or reopening takes about |
|-|-|-|
| 120 or 500 | 4 | 1 s |
| 120 | 4, 8 or 12, late, with a `seen` of 4 points | 1, 2 or 3 s. Closing 14 gets 413 |
| 120 | 4, late, with a `seen` of 120 points | 5 s |
| 500 | 1, late, with a `seen` of 500 points | 16 s. Closing 2 gets 503 |
| 4 | 4, with 300 bytes in every name | 1.5 s. Closing 5 gets 413 |

Either is refused whole if it needs over 256 MiB of memory or 64 MiB to save (413), or takes over 30 seconds.
Divisions while a season is closed add little to reopening it. With 13 crops, and every field divided, that took
4 s.

## What's proved, and what isn't

[NOTES.md](NOTES.md) has the rules, and our reading of the spec. The proofs take the store's library
on trust. They don't rule out a panic, or a request that's stopped for taking too long, either of
which fails and saves nothing.

Two gaps are shared by several of the rules below:
- **A rule that says "no route" is proved of the whole server. Most others are proved of one step,** such
  as dividing a field, amending a planting or adding up lines. That a request reaches that step just as it
  was sent, and that the reply shows what the step did, is only tested.
- **Matching names is only tested.** That covers which spellings count as one crop or one season, telling
  whether a planting's season is one of the closed ones, and joining seasons that were stored apart.

**No overlaps.** It's proved that, starting from an empty store, no route leaves two fields of a
village that clash, and that the search for neighbors misses none. Two fields clash if they share
land, put one corner in two places, or have a corner on the other's boundary that isn't shared.
Noticing the last two is proved. Noticing shared land, which is done in exact arithmetic, is only
tested, and so is that good neighbors never count as a clash.

**Shared edges.** It's proved that the changes which are worked out for a move take in every field at
its corners, and put each corner at its target. Taking those targets from the edit, saving the
changes, and bending an edge for both neighbors by a new corner are only tested.

**Divisions and joins.** It's proved that the parts of a division have exactly the field's area, that
the whole of a join has exactly that of its two fields, and that these take the old fields' place on
the map while no other field changes.

**Good edits are merged.** It's proved that a boundary is accepted just when it's a simple ring of
distinct corners within the limits on size. It's also proved that a good division or join can only be
refused for a clash, and that the two fields which are named for a clash do clash. A good one starts from
current fields, makes such boundaries with unused ids, and takes no land from a farmer who wasn't seen. A
good join also has one shared run of edges, and no doubt about its farmer. That every edit which leaves a
valid map, and isn't stale or repeated, is in fact merged is only tested.

**Stale edits.** It's proved that a division or a join with `seen_farmers` takes no land from a farmer
whom its author hadn't seen, that a move with `edges` only moves a corner if each of them is still an
edge, and that a new corner with `seen` only applies if its edge's ends are where its author saw them.
Finding where a corner is, and the reason that's given, are only tested. So is holding a duplicate
planting, or an undo of a held edit.

**Withdrawals.** It's proved that a withdrawal with `seen` leaves the map as it was if its planting still
stands and has other values, and that the map takes any other withdrawal of a recorded planting in an open
season.

**Syncing.** It's proved that a page of changes never has a `revision` below the `since` that was asked
for. The 409 is only tested, and so is which fields are sent after an amendment, a closing or a reopening.

**Late plantings.** It's proved that a recorded planting is limited to the outline that its author
saw just when its field has another shape, or has been replaced. That's judged when the record is
applied, so one that came in time can become late while it's held. It's also proved that no route changes
that limit or removes the record, and that the limit and the field's outline both go into working out its
area. That the area really stays inside them, to the nearest half of a square centimeter, is only tested.
So is which land a planting follows through divisions and joins.

**Amendments.** It's proved that an applied amendment leaves its planting with the values in `to`, and
changes nothing else of it, so not its land or its lateness. It changes no other planting, and no field. It
leaves the map as it was if the planting lacks the values in `from`, or if its old or new season is closed.
It's also proved that the reasons for holding one, apart from an undo, come in the order given under Actions,
and that no other action changes a planting's crop, season or rate. Which amendments make a duplicate, or are
an undo, is only tested.

**Edits.** It's proved that a new edit is put in the log with its action, that one which is held on
arrival leaves the map as it was, and that a repeated one changes nothing. No route removes an edit,
or alters it other than by its one decision. That a rejection, or a correction which doesn't fit,
leaves the map alone, and that edits outlast crashes and disk faults, is only tested.

**Seed.** It's proved that seed is an area times the rate, rounded up to a gram. That replies use
the crop's area today, in an open season, is only tested.

**Totals.** It's proved that adding up a list of lines gives one total for each of their crops, with
exactly the sum of that crop's areas and rounded seed. It's also proved that each line in a farmer's share
names that farmer, who in an open season has its field today. That no line is missed, that the route adds
up the same lines as it lists, and paging are only tested.

**Closed seasons.** It's proved that no route changes the kept lines of a season that stays closed, and that
the map refuses to record or withdraw its plantings. It's also proved that closing and reopening change no
planting and no field. That the kept lines are those of the moment of closing, that replies use them, that
plantings follow their land meanwhile, and when a closing is refused are only tested.

**Roles.** It's proved that no route lets the wrong role edit a map, decide an edit, enroll someone,
close or reopen a season, add a village or appoint a supervisor. For reads, it's proved that the
permission check lets in just the right roles, that it gives a farmer only their own share of a season,
and that a farmer's list has only that farmer's current fields. That each read asks the check and passes
on its real caller, that the list misses no field, and that nothing a farmer is sent depends on other
people's fields (apart from whether a season is closed), is only tested.

**Checked at run time,** before any change is saved: no field is removed, and no planting is left on
a replaced field. The rules on clashes, limits, edits, kept lines and who may change what are checked
there too. That check finds shared land in the same way as an edit does, so it's no second opinion on
that. A request also fails if working out shared land or a crop's area runs into a border that isn't
closed. Only the upgrade of stored plantings goes without that check.

**The tests** compare the geometry with a separate, plain method on random outlines. They play random
histories of stale edits against plain models, which say whether each edit is merged, which fields result,
the least and the most land that each crop may have, and which records it repeats. Such histories also go
through the server, where a device that syncs by `since` has to end with what a full download has. A map
whose seasons close and reopen at random is compared with a twin whose seasons never do. Others cover random
undos, decisions and spellings, advisers who race each other or a closing, a closing under crashes and disk
faults, that a crop's record doesn't grow with its history, and, in the built server, a village of 10,000
fields with its season, an amendment of each of its plantings, and a planting that's 2,000 edits late. A
script in slow/ closes and reopens four crops on each of 10,000 fields of 120 corners.
