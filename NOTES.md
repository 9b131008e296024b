# Notes

## Open questions about the spec
- **Should the limit count the values' own text?** The answer has a copy of each label and text.
  Here those aren't counted, so values of over about 1 KB each take more than the 1 KB that a value
  is allowed. Counting them would refuse a long stream of such records for its length.

## Rules that must always hold
1. Every value that I pass in comes back exactly once, unchanged: in one record, or as a stray.
2. Records, their values and their subrecords come back in the order of my input.
3. A field never holds more values than I allowed, so a single value is never overwritten.
4. No other division is cheaper under my penalties, and the cost that I'm told is the real one.
5. A boundary is marked exactly when the cheapest divisions disagree about it.
6. A record only holds what I gave it a field for, and what it lists as missing or out of order is
   true of it.
7. A search that's too big ends in an error that I can handle, before it outgrows its limit.
8. The limit never changes an answer. A call that isn't refused returns what it would with none.
9. A call that's answered under one limit is answered under every higher one.

## Other rules
- A field may keep a later value and leave an earlier one stray, but only where that's strictly
  cheaper, as with the two emails of `name email phone email` when `missing` is 10.
- The fields out of order are the fewest that would have to move for the rest to be in order. So one
  misplaced field is charged once, however far it has moved.
- A boundary is the first or the last value of a record or a subrecord, so a tie that moves no
  boundary isn't marked.
- Of the cheapest divisions, the one returned has the fewest strays, and then the fewest records and
  subrecords. Then it leaves the latest values stray, so no value is kept in place of an earlier one
  at the same cost. After that it favors fewer out of order, earlier fields and longer records.
- A value may be left stray even if its field has room, where the penalties make that cheaper.
- A value whose label isn't in the schema is stray, and doesn't end the record around it.
- No record or subrecord is empty. A missing subrecord is charged once, and not for its own fields.
- A stream that's counted at over 1 KB a value isn't ordinary, and is refused if it's long enough.
  That's one where each value brings several ties, several missing fields or three new records.
