# Notes

## Open questions about the spec
None.

## Rules that must always hold
1. Every value that I pass in comes back exactly once, unchanged: in one record, or as a stray.
2. Records, their values and their subrecords come back in the order of my input.
3. A field never holds more values than I allowed, so a single value is never overwritten.
4. No other division that keeps my pins is cheaper under my penalties, and the cost that I'm told is
   the real one.
5. A boundary is marked exactly when the cheapest divisions that keep my pins disagree about it.
6. A record only holds what I gave it a field for, and what it lists as missing or out of order is
   true of it.
7. A search that's too big ends in an error that I can handle, before it outgrows its limit.
8. The limit never changes an answer. A call that isn't refused returns what it would with none.
9. A call that's answered under one limit is answered under every higher one.
10. A division that comes back keeps every one of my pins.
11. I'm told of a conflict only if no division keeps my pins, and at the lowest position where those
    at or before it can't all be kept.
12. Pins that the answer keeps already move no value, and their order and repeats change nothing.
13. With `skip_repeats` on, doubling a value changes nothing about my records, ties or cost but the
    positions. So the divisions in rules 4, 5 and 11 are those that leave the skipped repeats out.
14. With it off, nothing is skipped, and a repeat is a value like any other.
15. A stream of ordinary records is never refused for its length under the default limit, whatever
    the order of its fields or the price of disorder.

## Other rules
- A field may keep a later value and leave an earlier one stray, but only where a pin calls for it or
  that's strictly cheaper, as with the two emails of `name email phone email` when `missing` is 10.
- The fields out of order are the fewest that would have to move for the rest to be in order. So one
  misplaced field is charged once, however far it has moved.
- A boundary is the first or the last value of a record or a subrecord, so a tie that moves no
  boundary isn't marked.
- Of the cheapest divisions, the one returned has the fewest strays, and then the fewest records and
  subrecords. Then it leaves the latest values stray, so no value is kept in place of an earlier one
  at the same cost. After that it favors fewer out of order, earlier fields and longer records.
- A value may be left stray even if its field has room, where the penalties make that cheaper.
- A value whose label isn't in the schema is stray, and doesn't end the record around it.
- No record or subrecord is empty. A missing subrecord is charged once, and not for its own fields.
- A stream that's counted at over 1 KB a value isn't ordinary, and is refused if it's long enough.
  That's one where each value brings several ties, several missing fields, three new records or
  about ten pins.
- A record isn't ordinary if the search can't hold two or three of them, as with 200 columns whose
  order says nothing. Nor is one record with a whole stream of subrecords inside it.
- The limit doesn't count the values' own labels and text, though the answer has a copy of each.
- If pins force a cost that's too large for an Int, the call fails with `SearchTooBig`, under any
  limit. That takes a minimum and a `missing` whose product is in the billions of billions.
- A pin whose position and path are both wrong is reported for its position.
- A pin that puts a value in a kind of record with no field for its label is valid, and conflicts.
- A repeat has exactly the label and text of the value just before it in the input, even if that one
  is stray or skipped, or the label isn't in the schema.
- A skipped repeat is a stray that isn't charged, even if it's pinned as stray.
- Every position counts the skipped repeats, in pins and errors too.
- A caller that writes out its own `fails` list has to include `InvalidPin` and `PinConflict`, even
  if it passes no pins.
