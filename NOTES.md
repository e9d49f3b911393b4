# Notes

## Open questions
- **Should a planting grow when its field does?** The spec wants seed "based on current area", and also
  that a late record never spreads. We take a record to be late if its field has been reshaped or
  replaced by the time it arrives. A late one stays inside the outline that its author saw, for good.
  One that came in time follows its field's corners, outward too.
- **Which edits "cross boundaries"?** We take it to mean any edit that can't be merged: one that
  would spoil the map, and also one that contradicts somebody else's, such as a second move of the
  same corner. All of them are held for the supervisor.

## What must always hold
1. No two fields of a village ever overlap, whatever an adviser or a supervisor sends.
2. When an edge that I share with a neighbor moves, both of our fields change together.
3. Dividing a field between two of its corners, or joining two fields, neither makes nor loses land.
4. A planting follows its land into the fields that replace its own, and a late one never spreads
   outside the field that its author saw.
5. No edit that I was told had arrived is lost or applied twice. It's on the map, or it's kept for
   the supervisor and has changed nothing.
6. My seed quantity is for the land that the crop has today.
7. Only a village's advisers and its district's supervisors change its map, only those supervisors
   decide held edits, and a farmer sees only their own fields.
