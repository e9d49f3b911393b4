# Notes

## Open questions
None.

## What must always hold
1. No two fields of a village ever overlap, whatever an adviser or a supervisor sends.
2. When an edge that I share with a neighbor moves, both of our fields change together.
3. Dividing a field between two of its corners, or joining two fields, neither makes nor loses land.
4. A planting follows its land into the fields that replace its own, and a late one never spreads
   outside the field that its author saw.
5. No edit that I was told had arrived is lost or applied twice. It's on the map, or it's kept for
   the supervisor and has changed nothing.
6. In an open season, my seed quantity is for the land that the crop has today. While a season is
   closed, its figures never change, whatever happens to the map.
7. Only a village's advisers and its district's supervisors change its map, only those supervisors
   decide held edits or close and reopen seasons, and a farmer sees only their own fields and lines.
8. An edit that says what I saw never overrides a change to that which I hadn't seen. So it doesn't add
   a corner to an edge whose ends have moved, move a corner when an edge that I saw is gone, divide or
   join land away from a farmer I hadn't seen, or amend or withdraw a planting that now has other values.
9. Recording or amending a crop never gives the same land its seed twice in a season.
10. A total is exactly the sum of its lines, and a farmer's has nobody else's land in it.
11. Amending a planting, or closing and reopening its season, never loses it or changes which land it
    covers.
12. If I exactly take back a held move, amendment or relabeling, my undo never passes unseen as an edit
    that changes nothing.
13. Two spellings that match are one crop, or one season, everywhere.

## Other rules

### Fields
- Villages aren't checked against each other. Each has its own grid.
- Fields may touch only at corners and edges that they share by id. A corner that lands on a
  neighbor's edge, or on its corner under another id, is held. Gaps between fields are allowed.
- A field is one piece with no holes, so a join that would surround other land is held. A join removes
  the corners inside the shared run of edges.
- A join of two farmers' fields that names nobody is held.
- A point is within 100 km of the origin each way, and a field has at most 500 corners and spans at
  most 5 km each way.

### Edits
- Divisions and joins apply to the fields as they are now, even if their corners have moved since the
  author saw them. One that names a replaced field is held.
- A move says only which edges its author saw, by their ids. So it's still merged if an edge's other end
  has moved, if a division has added an edge at the moved corner, or if a field that it shrinks has a new
  farmer.
- What an author saw is checked last, so an edit that would be held without it keeps that reason.
- A move or a relabeling to just what's already there counts as applied, unless it undoes a held one.
- An edit can still be accepted while its undo is held. Whether an accepted edit, or a correction of it,
  is itself an undo depends on its own author's other held edits, and not on the supervisor's.
- An edit that doesn't fit without a held one is held too. Nothing is tried again until a supervisor
  accepts it.
- A batch has at most 500 edits and 1 MiB, and advisers have no quota. It's refused whole if it's
  malformed (400), or reuses an edit's id for another action (409).

### Plantings
- A new corner in a straight edge doesn't reshape a field, and so doesn't make a planting late.
- After a join, a planting covers only the land that it had, and no longer grows with the field. If
  it fills a field that a later division or join makes, it follows that field's corners unless it's
  late.
- A crop on part of a field may or may not regain land that it once had (for a late one, land that its
  author saw), and gains no other.
- A move never brings a planting into a neighboring field that it wasn't in. Land that a field lost
  in this way isn't part of a late planting either, even if the two fields have since been joined.
- Different crops may share land, as in intercropping. Each has its own seed quantity.
- A seed rate has at most three decimal places.
- Case follows Unicode's default folding, so "ß" matches "ss", and the Turkish "ı" doesn't match "I".

### Seasons
- A planting of a closed season counts as closed even if it has no kept line, as when it was withdrawn
  before the closing. It then has no crops.
- When a held amendment or withdrawal stops a closing, its planting counts for the season that it's in
  now, whatever `from` or `seen` says. Until it has been recorded, it's in none.
- `farmer=ID` also narrows the list of seasons. It may name someone who has left the village, and an id
  with no land gets an empty list.
- Anyone in a village may learn whether a season is closed, even if they have no line in it.

### People
- When someone leaves a village or removes their account, their fields and edits stay, under their id.
  Such a field can be renamed, but any other edit that names them as a farmer is held.
- A dismissed supervisor keeps any role in which they were enrolled, even one that they gave themselves.
