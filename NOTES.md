# Notes

## Open questions about the spec
None.

## Rules that must always hold
1. Every value that I pass in comes back exactly once, unchanged: in one record, or as a stray.
2. Records, their values and their subrecords come back in the order of my input.
3. A field never holds more values than I allowed, so a single value is never overwritten.
4. A record only holds what I gave it a field for, and what it lists as missing or out of order is
   true of it.
5. A division that comes back keeps every one of my pins, no other that keeps them is cheaper under
   my penalties, and the cost that I'm told is the real one.
6. A boundary is marked exactly when the cheapest divisions that keep my pins disagree about it.
7. I'm told of a conflict only if no division keeps my pins, and at the lowest position where those
   at or before it can't all be kept.
8. Pins that the answer keeps already move no value, and their order and repeats change nothing.
9. With `skip_repeats` on, doubling a value changes nothing about my records, ties or cost but the
   positions. So the divisions in rules 5, 6 and 7 are those that leave the skipped repeats out.
10. A search that's too big ends in an error that I can handle, before it outgrows its limit.
11. The limit never changes an answer. A call that's answered under one limit gets the same answer
    under every higher one, and would with none.
12. A stream of ordinary records is never refused for its length under the default limit, whatever
    the order of its fields or the price of disorder. These aren't ordinary:
    - A record so wide that the search can't hold two or three of them, as with 200 columns whose
      order says nothing.
    - One record with a whole stream of subrecords inside it.
    - A stream that's counted at over 1 KB a value, because each value brings several ties, several
      missing fields, three new records or about ten pins.

## Other rules
- Of the cheapest divisions, the one returned has the fewest strays, and then the fewest records and
  subrecords. Then it leaves the latest values stray. That compares from the last value back: at the
  first value that only one of two divisions leaves stray, that division wins. After that it favors
  fewer out of order, earlier fields and longer records.
- A value may be left stray even if its field has room, where the penalties make that cheaper.
- A value whose label isn't in the schema is stray, and doesn't end the record around it. A record's
  name isn't a label.
- A missing subrecord is charged and listed once, and not for its own fields.
- If pins force a cost that's too large for an Int, the call fails with `SearchTooBig`, under any
  limit. That takes a minimum and a `missing` whose product is in the billions of billions.
- A pin whose position and path are both wrong is reported for its position.
- A pin that puts a value in a kind of record with no field for its label is valid, and conflicts.
- A value is a repeat of the one just before it even if that one is stray or skipped.
- A skipped repeat isn't charged even if it's pinned as stray.
