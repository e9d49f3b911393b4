# Notes

## Open questions
- **Should a planting grow when its field does?** The spec wants seed "based on current area", and also
  that a late record never spreads. We take a record to be late if its field has been reshaped or
  replaced by the time it arrives. A late one stays inside the outline that its author saw, for good.
  One that came in time follows its field's corners, outward too.
- **Does a crop on part of a field get back land that it lost,** when a move brings that land into the
  field again? Today it may or may not, depending on the divisions and joins in between. It never gets
  land that it didn't have, and the tests accept either answer.
- **Which edits "cross boundaries"?** We take it to mean any edit that can't be merged: one that
  would spoil the map, and also one that contradicts somebody else's, such as a second move of the
  same corner. All of them are held for the supervisor.
- **Can fields of different villages overlap?** Each village has its own flat grid, so that isn't
  checked. It would need one grid for a district.

## What must always hold
1. No two fields of a village ever overlap, whatever an adviser or a supervisor sends.
2. When an edge that I share with a neighbor moves, both of our fields change together.
3. Dividing a field between two of its corners, or joining two fields, neither makes nor loses land.
4. A planting follows its land into the fields that replace its own, and a late one never spreads
   outside the field that its author saw.
5. No edit that I was told had arrived is lost or applied twice. It's on the map, or it's kept for
   the supervisor and has changed nothing.
6. My seed quantity is for the land that the crop has today.
7. Only a village's advisers and its district's supervisors change its map, only those supervisors
   decide held edits, and a farmer sees only their own fields.

## Other rules
- Fields may touch only at corners and edges that they share by id. A corner that lands on a
  neighbor's edge, or on its corner under another id, is held. Gaps between fields are allowed.
- A field is one piece with no holes, so a join that would surround other land is held.
- A join removes the corners inside the shared run of edges.
- Divisions, joins and new corners apply to the fields as they are now, even if their corners have
  moved since the author saw them. One that names a replaced field is held.
- A move or a relabeling to just what's already there counts as applied.
- A division or a join keeps the land's farmer unless it names one. A join of two farmers' fields
  that names nobody is held.
- An edit that needs a held one is held too. Nothing is tried again until a supervisor accepts it.
- A new corner in a straight edge doesn't reshape a field, and so doesn't make a planting late.
- After a join, a planting covers only the land that it had, and no longer grows with the field. If
  it fills a field again, as when the join is undone, it follows that field's corners unless it's late.
- Land that a move gives to a neighbor doesn't take its planting along.
- Plantings may share land, as in intercropping. Each has its own seed quantity, and is listed, in
  any season, until it's withdrawn.
- A batch is refused whole if it's malformed (400), reuses an edit's id for another action (409), or
  takes over 5 seconds to check (422, so send it in smaller parts).
- A batch has at most 500 edits and 1 MiB. A point is within 100 km of the origin each way, and a
  field has at most 500 corners and spans at most 5 km each way.
- When someone leaves a village or removes their account, their fields and edits stay, under their id.
  Such a field can be renamed, but any other edit that names them as a farmer is held.
