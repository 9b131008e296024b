# Notes

## Open questions about the spec
- **What should happen when the exact search is too big?** Here it runs until it finishes or memory
  runs out, even on a perfect input. One record with 20 required subrecords takes 2 GB, and each one
  more nearly doubles that. README.md lists the other slow cases. It could fail at a limit that the
  caller sets, or return a division that may not be the cheapest.

## Rules that must always hold
1. Every value that I pass in comes back exactly once, unchanged: in one record, or as a stray.
2. Records, their values and their subrecords come back in the order of my input.
3. A field never holds more values than I allowed, so a single value is never overwritten.
4. No other division is cheaper under my penalties, and the cost that I'm told is the real one.
5. A boundary is marked exactly when the cheapest divisions disagree about it.
6. A record only holds what I gave it a field for, and what it lists as missing or out of order is
   true of it.

## Other rules
- A field may keep a later value and leave an earlier one stray, but only where that's strictly
  cheaper, as with the two emails of `name email phone email` when `missing` is 10.
- The fields out of order are the fewest that would have to move for the rest to be in order. So one
  misplaced field is charged once, however far it has moved.
- A boundary is the first or the last value of a record or a subrecord, so a tie that moves no
  boundary isn't marked.
- Of the cheapest divisions, the one returned has the fewest strays, and then the fewest records and
  subrecords. Then it leaves the latest values stray, so no value is kept in place of an earlier one
  at the same cost. After that it favors fewer out of order, earlier fields and longer records.
- A value may be left stray even if its field has room, where the penalties make that cheaper.
- A value whose label isn't in the schema is stray, and doesn't end the record around it.
- No record or subrecord is empty. A missing subrecord is charged once, and not for its own fields.
