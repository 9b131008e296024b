# Notes

## Open questions about the spec
- **What should happen when the exact search is too big?** Here it runs until it finishes or memory
  runs out, even on a perfect input. One record with 20 required subrecords takes 2 GB, and each one
  more nearly doubles that. README.md lists the other slow cases. It could fail at a limit that the
  caller sets, or return a division that may not be the cheapest.
- **May a single-valued field keep a later value, and leave an earlier one stray?** Here it may where
  that's cheaper, as with the two emails of `name email phone email`. The earlier value is then
  listed as stray, so nothing is lost. If "never overwritten" means that the first value always wins,
  the cheapest division would sometimes have to be refused.
- **How many fields are out of order?** Here, the fewest that would have to move for the rest of the
  record to be in order. So one misplaced field is charged once, however far it has moved.
- **What is a boundary?** Here, the first or the last value of a record or a subrecord. It's tied if
  some of the cheapest divisions have it and others don't. A tie that moves no boundary isn't marked.
  So if a firm and its contact may each have one phone, nothing warns that the two in
  `title name phone phone email` could be the other way around.

## Rules that must always hold
1. Every value that I pass in comes back exactly once, unchanged: in one record, or as a stray.
2. Records, their values and their subrecords come back in the order of my input.
3. A field never holds more values than I allowed, so a single value is never overwritten.
4. No other division is cheaper under my penalties, and the cost that I'm told is the real one.
5. A boundary is marked exactly when the cheapest divisions disagree about it.
6. A record only holds what I gave it a field for, and what it lists as missing or out of order is
   true of it.

## Other rules
- Of the cheapest divisions, the one returned has the fewest strays, and then the fewest records and
  subrecords. Then it leaves the latest values stray, so no value is kept in place of an earlier one
  at the same cost. After that it favors fewer out of order, earlier fields and longer records.
- A value may be left stray even if its field has room, where the penalties make that cheaper.
- A value whose label isn't in the schema is stray, and doesn't end the record around it.
- No record or subrecord is empty. A missing subrecord is charged once, and not for its own fields.
