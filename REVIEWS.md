# Reviews

## 2027-01-08, at 60800a8
Two bugs, both about size and speed. I found no wrong division, lost value or panic.

### Bugs
**1. A long stream of perfect, flat rows is refused for its length.**
- Input: a `row` is `id` once, then `c0` to `c28`, each optional. Give `id c0 c1 … c28` 600 times
  (18,000 values), with `Penalties { out_of_order: 0 }` and the default limit.
- Right answer: 600 rows at cost 0, with no strays or ties. README.md says that "a stream of
  ordinary records is never refused for its length under the default". NOTES.md excepts streams in
  which each value brings several ties or missing fields, three records or about ten pins, and this
  has none of those. README.md does warn that `out_of_order: 0` is dear, but 500 of these rows are
  answered in a second, so it's the length that's refused.
- What it did: `SearchTooBig` at value 16,073. Memory grows by about 30 KB a value: under a limit of
  8,000,000,000, 2,000 rows got the right answer in 1.9 GB.
- It happens with the default penalties too, if the columns come backward, as `id c28 c27 … c0`. 600
  rows are answered at cost 56 each, with no ties or strays, and 800 are refused at value 23,238.
- Narrower rows last longer. With `out_of_order: 0`, 50,000 perfect rows of 10 fields are refused at
  value 197,933.

**2. Two more fields at each level turn seconds into minutes, on a perfect input.**
- Input: three levels of w fields each. An `a` is `a0` once, `a1` to `a(w-1)` optional, and any
  number of `b`. A `b` is the same with `b0` and so on, and any number of `c`. A `c` is the same, with
  no subrecord. Each `a` in the input has all its fields in order and two full `b`s, which each have
  two full `c`s. Penalties and the limit are the defaults, and there are no pins.
- Right answer: one record for each `a`, at cost 0, in seconds. No label is shared, no subrecord has
  a maximum or is required, and README.md's table has three levels at 1.3 s for 100,000 values.
- What it did: gave that answer, in these times. A limit of 10,000,000,000 didn't help (33 s for the
  second row). The machine was running up to three of these at once, so the times are rough.

  | w | Records | Values | Time | Memory |
  |-|-|-|-|-|
  | 12 | 100 | 8,400 | 2 s | 150 MB |
  | 14 | 100 | 9,800 | 40 s | 390 MB |
  | 12 | 500 | 42,000 | 6 s | 150 MB |
  | 14 | 500 | 49,000 | 199 s | 400 MB |
  | 16 | 90 | 10,080 | 109 s | 320 MB |
  | 20 | 71 | 9,940 | 264 s | 510 MB |

- Seconds would do, at least up to w = 16. A scratch build with a larger `Tuning.cache_size` took 3 s
  for the second row and 5 s for the fifth, under the default limit. It was no faster for w = 20.

### For the owner to decide
These follow README.md and NOTES.md, but could hurt a user. The first two are with `skip_repeats` on,
and the `person` of TICKET.md.
- **A true pin on the second copy of a value brings the phantom back, with no mark.** This is the
  open question in NOTES.md. In `name=Ada name=Ada phone=1`, pinning that a person starts at value 1
  (the heading), or holds it, gives two people at cost 0. In `name=Ada email=a email=a name=Bo`,
  pinning that a person ends at value 2 gives a third person who has only that email. Should such a
  pin apply to the copy that's kept?
- **Pinning the first copy as stray loses both.** In `name=Ada name=Ada phone=1`, `Pin.stray(0)` (the
  caption) gives a person with no name, at cost 7. Value 1 is still listed as a skipped repeat, which
  the user is told not to review.
- **Small maximums are dear too,** though README.md only warns of huge ones. A firm is `title` and
  one or more sites. A site is `street`, 1 to 10 `phone`, `city` and 1 to 10 contacts. A contact is
  `name`, 0 to 3 `role`, 1 to 10 `mobile` and 1 to 10 `email`. 100 perfect firms of varied sizes
  (3,400 values) took 15 s and 450 MB, against 0.3 s with `:at_least(1)` for each "1 to 10". The
  limit doesn't bound time, so a caller can't cut this short with it, or bug 2.

A tie that moves no boundary is unmarked, as README.md says. The owner has already settled that.

### What I tried
All through a caller that isn't committed.
- 1.1 million calls against a brute-force oracle of my own: up to 8 values, up to three levels,
  shared labels, penalties from 0 to the largest, up to four pins, and skipping on and off. The cost,
  the division, the ties, the choice among equals, `skipped` and each conflict's position all agreed.
- About 4,700 calls on damaged inputs of up to about 80 values, with pins against one answer after
  another. On the quicker ones, doubling values changed only positions, agreeing pins moved nothing,
  and pinning a tie the other way kept the cost.
- Six everyday schemas with every value or boundary pinned, with two records forced into one, and
  with conflicts at the start, the middle and the end.
- Two dozen shapes at two lengths, to compare times, and about 1,900 drawn schemas on perfect input.
  Also the largest minimum, penalties and limit, and the lowest position for a pin.

## 2027-01-08, a second look, at 8def255
Three more bugs, all about size and speed. I found no wrong division, lost value or panic. The code
hasn't changed since the review above, so its two bugs are still open.

### Bugs
All are on perfect input, with the default penalties and limit, and no pins. The machine was running
up to three calls at once, so the times are rough.

**1. Two flat records of three fields are refused, if one field has a minimum of a few hundred.**
- Input: a `year` is `meter` once, `date` once and `reading` `:at_least(365)`. Give `meter`, `date`
  and 365 `reading`s, twice (734 values).
- Right answer: two records at cost 0, with no strays or ties. The schema has no nesting, shared
  label or large maximum, and README.md doesn't warn of a large minimum. It says that ordinary
  records are never refused for their length, and one of these alone is answered. A plain search of
  mine, with no shortcuts, answers both in 0.7 s and under 200 MB.
- What it did: `SearchTooBig` at value 649, after 5 s. The message says to "write :any_number in
  place of a large maximum", though there isn't one. A limit of 4,000,000,000 got the answer in 7 s.
- Three such records are refused with `:between(365, 366)`, at value 688. So is a single record of
  1,440 readings (one a minute) with `:at_least(1440)`, at value 365.

**2. A smaller minimum is answered, but takes minutes.**
- Input: the same three fields, and 100 records of n readings each. 288 is one every five minutes.
- Right answer: 100 records at cost 0, in seconds, as the last two rows get for the same input. My
  plain search takes 27 s with `:at_least(288)`, so the package is ten times as slow as that.
- What it did: gave that answer, in these times. A scratch build with a larger `Tuning.cache_size`
  was no faster, and still refused bug 1's input, so these differ from bug 2 of the review above.

  | `reading` occurs | n | Values | Time |
  |-|-|-|-|
  | `:at_least(96)` | 96 | 9,800 | 2 s |
  | `:at_least(144)` | 144 | 14,600 | 9 s |
  | `:at_least(288)` | 288 | 29,000 | 260 s |
  | `:between(288, 288)` | 288 | 29,000 | 115 s |
  | `:between(1, 288)` | 288 | 29,000 | 0.8 s |
  | `:at_least(1)` | 288 | 29,000 | 0.02 s |

**3. Three subrecords with the same labels turn seconds into minutes.**
- Input: an `order` is `id`, `date`, the subrecords `buyer`, `seller` and `payer`, one or more `item`
  and `total`. Each party is `name`, `phone?`, `email?` and an `address`, which is `street`,
  `street2?`, `city`, `region?`, `zip` and `country?`. An item is `sku`, `qty` and `price`. A `?` means
  optional, and the rest occur once. Give 500 orders, each with every field in order and two items
  (18,000 values).
- Right answer: 500 orders at cost 0, with no ties, in seconds. If each party has labels of its own,
  such as `buyer_name`, that takes 2 s. README.md warns of depth and of subrecords with a maximum,
  which are the same in both. It only warns of labels that a record shares with its own subrecords,
  and no record here does.
- What it did: gave that answer in 212 s. With two parties it took 4 s, and with four, just five
  orders took 13 s. The build with the larger cache took 24 s for three, so this may share a cause
  with bug 2 of the review above.

### For the owner to decide
- **`stray: 0` alone can get a short, perfect input refused.** README.md only shows it along with
  `out_of_order: 0`. A `shop` is `name` and seven optional subrecords, `mon` to `sun`. Each of those
  has a label of its own, `open` and `close`, all once. 100 full shops (2,200 values) are refused at
  value 1,217, and take 0.1 s with `stray: 1`. Free strays bring about three ties a value, so NOTES.md
  allows this. Should README.md warn of it?

### What I tried
All through a caller that isn't committed, and that gets the package by `stet add`.
- Longer inputs with pins, against an exact search of my own that has no shortcuts. About 15,000
  calls had up to some 200 values, and 210 had from 2,500 to 40,000. They had runs of pins, long
  records, junk, and empty, dotted, accented and shared names. The cost, the ties, the numbers of
  strays and records, and each conflict's position all agreed. About 470 more weren't compared,
  because they were too big for my search or for the package, or took it over 30 s.
- About 9,300 calls that pin the way a person would who's checking an answer, on eleven everyday
  schemas: merging, splitting, moving a value, and settling a tie the other way. None was refused,
  panicked or took over 1.5 s more than twenty times as long as it did without pins.
- Records with thousands of subrecords, with and without pins; runs of 60,000 junk or surplus values;
  sparse rows of up to 400 fields; shuffled rows; and seven schemas under eight sets of penalties.
- README.md's four examples, which print what it shows, and 64 tasks that share one schema.

This job left out the check of what README.md calls proved, which the review above did.
