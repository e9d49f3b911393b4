# Notes

## Open questions
None.

## What must always hold
1. No two fields of a village ever overlap, whatever an adviser or a supervisor sends.
2. When an edge that I share with a neighbor moves, both of our fields change together.
3. Dividing a field between two of its corners, or joining two fields, neither makes nor loses land.
4. A planting follows its land into the fields that replace its own, and a late one never spreads
   outside the field that its author saw.
5. No edit that I was told had arrived is lost or applied twice. It's on the map, or it's kept for
   the supervisor and has changed nothing.
6. In an open season, my seed quantity is for the land that the crop has today.
7. Only a village's advisers and its district's supervisors change its map, only those supervisors
   decide held edits or close and reopen seasons, and a farmer sees only their own fields and lines.
8. An edit that says what I saw is held if it would add a corner to an edge whose ends have moved, move
   a corner when an edge that I saw is gone, or divide or join land away from a farmer I hadn't seen.
9. Recording or amending a crop never gives the same land its seed twice in a season.
10. While a season is closed, its figures never change, whatever happens to the map.
11. A total is exactly the sum of its lines, and a farmer's has nobody else's land in it.
12. Closing and reopening a season loses no planting, and moves none.
13. An amendment never changes which land a planting covers.
14. An amendment never overwrites a crop, season or rate that its author hadn't seen.
15. If I exactly take back a held move, amendment or relabeling, my undo never passes unseen as an edit
    that changes nothing.
16. A withdrawal that says what I saw never removes a planting that now has other values.
17. Two spellings that match are one crop, or one season, everywhere.

## Other rules
- Any edit that can't be merged is held: one that would spoil the map, and also one that contradicts
  somebody else's, such as a second move of the same corner.
- Villages aren't checked against each other. Each has its own grid.
- Fields may touch only at corners and edges that they share by id. A corner that lands on a
  neighbor's edge, or on its corner under another id, is held. Gaps between fields are allowed.
- A field is one piece with no holes, so a join that would surround other land is held.
- A join removes the corners inside the shared run of edges.
- Divisions and joins apply to the fields as they are now, even if their corners have moved since the
  author saw them. One that names a replaced field is held.
- A move says only which edges its author saw, by their ids. So it's still merged if an edge's other end
  has moved, if a division has added an edge at the moved corner, or if a field that it shrinks has a new
  farmer.
- What an author saw is checked last, so an edit that would be held without it keeps that reason.
- A move, a relabeling or an amendment to just what's already there counts as applied, unless it undoes a
  held one.
- When an edit is accepted, it, or any correction of it, is compared with its own author's other held
  edits, and not with the supervisor's.
- An edit can still be accepted while its undo is held. The supervisor sees both among the held edits.
- A division or a join keeps the land's farmer unless it names one. A join of two farmers' fields
  that names nobody is held.
- An edit that doesn't fit without a held one is held too. Nothing is tried again until a supervisor
  accepts it.
- A planting that's in time grows with its field. A late one, whose field has been reshaped or replaced
  by the time its record is applied, stays inside the outline that its author saw, for good. So a record can
  become late while it's held.
- A crop on part of a field may or may not regain land that it once had (for a late one, land that its
  author saw), and gains no other.
- A new corner in a straight edge doesn't reshape a field, and so doesn't make a planting late.
- After a join, a planting covers only the land that it had, and no longer grows with the field. If
  it fills a field that a later division or join makes, it follows that field's corners unless it's
  late.
- A move never brings a planting into a neighboring field that it wasn't in. Land that a field lost
  in this way isn't part of a late planting either, even if the two fields have since been joined.
- Different crops may share land, as in intercropping. Each has its own seed quantity.
- An amendment is checked in this order: an unknown or withdrawn planting is held; one that already has
  the values in `to` counts as applied, even in a closed season, unless that's an undo; and then it's held if
  the planting lacks those in `from`, if its old or new season is closed, or if it would become a duplicate.
- Against an amendment's `from` and `to`, names are compared exactly as spelled, and rates by value.
- A planting that's a duplicate already can still have its rate amended, or get other spellings that match.
- Case follows Unicode's default folding, so "ß" matches "ss", and the Turkish "ı" doesn't match "I".
- A planting that's in a closed season only because stored seasons became one counts as closed, and has no
  crops until that's reopened.
- A held amendment stops two seasons from closing: the one that its planting is in now, if it has been
  recorded, and the one in `to`.
- A held withdrawal stops a season from closing only once its planting has been recorded. Until then it
  has no season, whatever its `seen` says.
- A planting that was withdrawn before its season closed counts as closed too, and has no crops.
- `farmer=ID` also narrows the list of seasons. It may name someone who has left the village, and an id
  with no land gets an empty list.
- Anyone in a village may learn whether a season is closed, even if they have no line in it.
- Advisers have no quota. README.md gives the limits on heavy edits.
- A batch is refused whole if it's malformed (400), or reuses an edit's id for another action (409).
- A seed rate has at most three decimal places.
- A batch has at most 500 edits and 1 MiB. A point is within 100 km of the origin each way, and a
  field has at most 500 corners and spans at most 5 km each way.
- When someone leaves a village or removes their account, their fields and edits stay, under their id.
  Such a field can be renamed, but any other edit that names them as a farmer is held.
- A dismissed supervisor keeps any role in which they were enrolled, even one that they gave themselves.
