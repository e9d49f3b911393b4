# Reviews

## 2027-01-08, at 6abf795

**No bug found.** Some cases could hurt a user though an owner might want them. They're listed below.

### What I tried, on the built server
- 575 random histories, of about 48,000 edits with closings between them, on fields from 4 cm to
  kilometers across and near the grid's ends. Checked in separate exact arithmetic, no fields overlapped,
  no late planting exceeded what its author saw, and no division, join or amendment changed a crop's area
  beyond rounding. Seed, totals, closed seasons and syncing by `since` all agreed.
- Odd names (NUL, Devanagari, invisible spaces, 300 bytes), odd rates, misspelled members, degenerate
  cuts and outlines, and a correction that fails partway.
- A stranger and each lower role on the reads and writes, another village's cursor, a repeated request,
  a removed account's name taken again, and 12 amendments of one planting at once.
- A kill and a restart, a second server on the same data, and data that's linked, replaced in use or cut
  short. A cut journal is refused after a clean stop. After a kill, the store's library may open it without
  the lost writes, and logs that it dropped a torn line.
- 169 villages saved by c39df53. Each crop's area was within half a square centimeter after the upgrade,
  and amending and closing worked.
- 10,000 fields with 30,000 late plantings, 3,000 fields of 500 corners, and one field divided into 6,400.

### For the owner to decide
I saw each of these, and the likeliest to hurt come first. W has corners a (0,0), b (10000,0),
c (10000,10000) and d (0,10000), and E is the hectare east of b and c. Wheat is at 100 kg a hectare.
"Widen W" moves b and c 10 m east.

1. **Should an undo of a held amendment or relabeling be held, as a move's is?** In a closed season, an
   adviser amends W's wheat from 100 to 1000, and then back. The first is held, and the undo is `applied`,
   as the ticket asks. After reopening, the supervisor's list has only the first, and accepting it orders
   1,000 kg. Likewise, relabel W to someone who isn't enrolled, and back. Once they're enrolled, accepting
   the held edit gives them W.
2. **Should a withdrawal say what its author saw?** One adviser amends a planting from the wrong season to
   the right one. Another, who still sees the wrong one, withdraws it. Both are applied, and the right
   season has no wheat.
3. **Is a record late if it only waited for the supervisor?** Wheat on W arrives in time, and is held as a
   duplicate. Widen W, withdraw the other record, and accept this one. It's late for good, with 100 kg.
   NOTES.md judges lateness "by the time it arrived", which would give 110 kg. README.md says that accepting
   tries an edit again, which is what happened. A record is also late if its `seen` includes its author's
   own held move, though the field never changed.
4. **Should two late records leave a strip without seed?** Widen W, and then send wheat for W and for E as
   they were. All 20,000 m² was sown, but the order is for 19,000 m² and 190 kg. Recording wheat on the
   wider W is then held as a duplicate. NOTES.md allows this.
5. **Should names that look the same count as the same?** "wheat" with and without a trailing no-break
   space are both applied to W, so it gets its seed twice. So are "ज़ीरा" typed with U+095B and with
   U+091C U+093C. With "rabi" closed, a record for "rabi" and a no-break space is applied, in a new season.
   README.md says that only outer spaces and the case of A to Z are ignored.
6. **Should a drawing say which edges its author saw?** With only W drawn, add a corner at (9999,5000)
   between b and c. A stale drawing of E on b and c is applied, and leaves a gap of 1 cm. The two can't be
   joined, and moving that corner changes W alone. NOTES.md allows gaps.
7. **Should a planting in a closed season be correctable without losing the rest?** Close a season, sell W,
   reopen it (as any amendment needs), and close it again. The seller's line is gone. README.md warns of it.
8. **Should two crops on one field be able to swap names?** W has wheat and gram, each recorded as the
   other. Both amendments are held as `duplicate_planting`, and so is the pair as one `instead`, though the
   result has no duplicate. This belongs with the open question in NOTES.md.
9. **Are these documented gaps still acceptable?**
   - A move can double seed. Sow W, join it to E, move the whole off W's land, sow it again, and move a and d
     back. A field of 20,000 m² has 30,000 m² of wheat.
   - Without `seen_farmers`, a stale division gives sold land back to its seller. Without `seen` or `edges`,
     a new corner and a widening leave W with 10,500 m², in either order. Even with `edges`, a widening takes
     1,000 m² from a new farmer of E.
   - After a restore, 30 new edits on E raised the revision past a device's `since`. It got 200, and wasn't
     sent W, whose amendments had been lost.
   - A supervisor who enrolls themselves as an adviser can still give themselves a field once dismissed.
   - One late record for a field that's now 6,400 fields gets 422, and is neither applied nor held. For
     3,600 fields it takes 2.7 s. A season of 3,000 fields of 500 corners gets 413, and can't be closed.

## 2027-01-08, a second review, at cb74138

**One bug, in very large villages.** It loses no data, and gives no wrong figure.

### The bug: a season of the size that README.md promises can't be closed
- **Input.** Draw 100 by 100 adjoining fields, each 60 m square with a corner every 2 m, which makes 120
  corners. Use UUIDs for fields, corners and plantings, and give each field a farmer and a name of four
  letters. On each, record "wheat", "gram", "mustard" and "pea" in time for "rabi 2026", at 100 kg a hectare.
  Every edit is applied. Then close the season.
- **The right answer** is 200, with the season closed. README.md says that "10,000 fields of 120 corners
  each, with ids as long as UUIDs, are within" a closing's limits, and gives no limit on crops. NOTES.md
  allows intercropping, and the ticket for seasons asked for 10,000 planted fields.
- **What it did.** It gave 413 `over_memory`, with "ask for less at once", and again after a restart. A
  closing can't be sent in parts, so the season stays open. With three of those crops, it closes.
- **It also fails** with three late crops on each field, if the crops and the season have Devanagari names
  and the fields are named by their UUIDs. That gets 413 `too_large`.
- **A season can be stuck closed too.** Close it with three crops, and divide 4,000 of the fields diagonally.
  Reopening gets 413, even after a restart, so its plantings can't be amended. That's past the size that
  README.md promises. With 3,000 divided, it reopens.

With eight crops on each, 10,000 fields of 8 corners, or of 60, closed and reopened.

### What else I tried, on the built server
- 80 random histories, of about 15,000 edits and 2,800 attempts to accept or correct one, against a separate
  model in exact fractions. They agreed on which edits applied, each crop's area and seed in each field, and
  each farmer's share. A device that fetched two fields at a time, between edits, ended with the whole map.
- Half of those began on e56f04b or 4c15ade, and were upgraded after a kill, directly or by way of each later
  layout. Areas and decisions were kept, and an edit that was sent again got its old answer.
- Paging, down to one item at a time, through names such as "a+b", "50%", "null" and 300 control characters,
  both open and closed. Another farmer's cursor, repeated members and parameters, and lists of the wrong length.
- Eight decisions on one edit at once, an account removed while it's being enrolled or just before a kill, an
  idempotency key used by another caller or after a demotion, and a stranger who takes the operator's old name.
- 25 kills and stops under four writers, and running out of file space and of memory. No batch that had been
  answered was lost, and none was kept in part. Also 50,000 held edits, and 60 of 1 MB each.

### For the owner to decide
I saw each of these, and the likeliest to hurt come first. W, E, the rate and "widen W" are as above.

10. **Should a sliver make a duplicate?** Add a corner at (10001,5000) between b and c, sow W, join it to E,
    and divide the whole from b to c. The east part now has 0.5 m² of that wheat. Its own wheat is held as
    `duplicate_planting`, and accepting that gets 409, so a hectare has 5 g of seed. The rule does say "any land".
11. **Should a late record be held if little of its land is found?** Move b 1 cm east, and record wheat on W
    with E's outline as `seen` by mistake. It's `applied`, for 0.5 m². Or move the whole map 90 m east to mend
    its reference point, and then send wheat for W as it was. That's `applied`, with 10 kg and not 100.
12. **Should a restore be able to bring back a rejected edit?** After a backup, one adviser widens W. Another's
    move of b and c 20 m west is held, and rejected. Restore, and have both send their edits again, as README.md
    says. If the second is quicker, the rejected move is applied and the good one is held, so W has 8,000 m².
    README.md says to redo closings, but doesn't mention decisions or the order of edits.
13. **Should a held sale stop a closing?** Relabel W to a buyer who isn't enrolled yet, which is held. The season
    closes with no warning. Once the sale is accepted, the seller still has its 100 kg, and the buyer nothing.
14. **Should a field that's all wheat go on being so after a join?** Sow W and E, join them, and move the east
    edge out 10 m. The field has 21,000 m², with seed for 20,000, and a new record for it is held as a duplicate.
    NOTES.md allows this.
15. **Should an undo that's made in two steps be held?** One edit moves b and c 110 m east, and is held. Its
    author moves b back, and then c, and both count as applied. Once E has been extended, a supervisor can accept
    the first, and W has 21,000 m². Only an exact reversal is held.
16. **Should a renaming that leaves out `farmer` remove the farmer?** Relabel E with a `to` of just a new `name`.
    It's applied, and E is no longer among its farmer's fields. In a division or a join, leaving it out keeps them.
17. **Should the only operator be able to leave?** Their `DELETE /me` gets 204, and a restart with the same
    settings doesn't bring them back. The library's cure is to start with a new `OPERATOR_NAME`, which README.md
    doesn't say.
