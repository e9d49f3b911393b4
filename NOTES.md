# Notes

## Open questions
- **Should a planting grow when its field does?** The spec wants seed "based on current area", and also
  that a late record never spreads. We take a record to be late if its field has been reshaped or
  replaced by the time it arrives. A late one stays inside the outline that its author saw, for good.
  One that came in time follows its field's corners, outward too.
- **Does a crop on part of a field get back land that it lost,** when a move brings that land into the
  field again? Today it may or may not, depending on the divisions and joins in between. It never gets
  land that it didn't have, and the tests accept either answer.
- **Which edits "cross boundaries"?** We take it to mean any edit that can't be merged: one that
  would spoil the map, and also one that contradicts somebody else's, such as a second move of the
  same corner. All of them are held for the supervisor.
- **Can fields of different villages overlap?** Each village has its own flat grid, so that isn't
  checked. It would need one grid for a district.
- **Should a stale edit be held when it partly undoes somebody else's?** These are merged today,
  without a warning. A new corner that's put where an edge used to be bends the moved edge back. A
  move of an edge's two ends leaves behind a corner that was added between them. A division or a
  join that names a farmer takes the land from one who was given it in the meantime. To hold them,
  each action would have to say what its author saw, as a move and a relabeling do.
- **Should an edit that undoes a held one be held too?** Today it counts as applied, since it changes
  nothing. So a supervisor can accept a move that its author had already taken back.
- **Should a second record of the same crop and season on a field be held?** Today both are listed,
  so a farmer is shown the seed twice. And nothing marks a season as over.
- **Should an adviser's work be limited?** There's no quota. A heavy batch makes all other writers,
  in every village, wait for up to 5 seconds. With thousands of plantings on one large field, or
  thousands of fields descended from one, a single edit can be too heavy to merge or to hold.
- **What should a device do after a restore from a backup?** Today a `since` from before the restore
  is answered as usual, so the device keeps fields that the server has lost. It has to be told to
  download the map afresh, and to send its edits again.

## What must always hold
1. No two fields of a village ever overlap, whatever an adviser or a supervisor sends.
2. When an edge that I share with a neighbor moves, both of our fields change together.
3. Dividing a field between two of its corners, or joining two fields, neither makes nor loses land.
4. A planting follows its land into the fields that replace its own, and a late one never spreads
   outside the field that its author saw.
5. No edit that I was told had arrived is lost or applied twice. It's on the map, or it's kept for
   the supervisor and has changed nothing.
6. My seed quantity is for the land that the crop has today.
7. Only a village's advisers and its district's supervisors change its map, only those supervisors
   decide held edits, and a farmer sees only their own fields.

## Other rules
- Fields may touch only at corners and edges that they share by id. A corner that lands on a
  neighbor's edge, or on its corner under another id, is held. Gaps between fields are allowed.
- A field is one piece with no holes, so a join that would surround other land is held.
- A join removes the corners inside the shared run of edges.
- Divisions, joins and new corners apply to the fields as they are now, even if their corners have
  moved since the author saw them. One that names a replaced field is held.
- A move or a relabeling to just what's already there counts as applied.
- A division or a join keeps the land's farmer unless it names one. A join of two farmers' fields
  that names nobody is held.
- An edit that doesn't fit without a held one is held too. Nothing is tried again until a supervisor
  accepts it.
- A new corner in a straight edge doesn't reshape a field, and so doesn't make a planting late.
- After a join, a planting covers only the land that it had, and no longer grows with the field. If
  it fills a field that a later division or join makes, it follows that field's corners unless it's
  late.
- A move never brings a planting into a neighboring field that it wasn't in. Land that a field lost
  in this way isn't part of a late planting either, even if the two fields have since been joined.
- Plantings may share land, as in intercropping. Each has its own seed quantity, and is listed, in
  any season, until it's withdrawn.
- A batch is refused whole if it's malformed (400), reuses an edit's id for another action (409), or
  is too heavy: over 5 seconds to check (422) or 64 MiB to save (413). Send that in smaller parts.
- A seed rate has at most three decimal places.
- A batch has at most 500 edits and 1 MiB. A point is within 100 km of the origin each way, and a
  field has at most 500 corners and spans at most 5 km each way.
- When someone leaves a village or removes their account, their fields and edits stay, under their id.
  Such a field can be renamed, but any other edit that names them as a farmer is held.
- A dismissed supervisor keeps any role in which they were enrolled, even one that they gave themselves.
