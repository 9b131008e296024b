# boundaries

This Stet package groups an unbroken stream of labeled values into records and subrecords.

Scraped pages and old exports often yield `name, phone, phone, name, email`, with nothing to mark
where one record ends. You describe a record's fields, how often they may occur and their usual
order. The package then finds the cheapest *division* of the values into records. It charges a
penalty for each field that's missing, each value that's out of order, and each *stray*, which is a
value that it leaves in no record. Where another division would be equally good, it marks the
boundary as a *tie*, so that you can check it.

## Dividing a stream
Make a program and add the package to it, where DIR is this folder.

```sh
stet new contacts tool empty
cd contacts
stet add DIR local/boundaries
```

Put this in src/main.stet, and run it with `stet run`.

```stet
import local/boundaries { Field, Labeled, Schema }

fn main() {
  schema = Schema("person", [
    Field.value("name", :once),
    Field.value("phone", :between(0, 2)),
    Field.record("address", :optional, [Field.value("street", :once), Field.value("city", :once)]),
  ])

  division = boundaries.divide(schema, [
    Labeled("name", "Ada"),
    Labeled("phone", "555-0100"),
    Labeled("phone", "555-0101"),
    Labeled("name", "Bo"),
    Labeled("advert", "Buy now!"),
    Labeled("street", "1 Quay Road"),
    Labeled("city", "Leith"),
  ])

  for person in division.records {
    cities = person.subrecords_named("address").flat_map(address => address.texts("city"))
    Console.print("{person.text("name") else "?"}: {(person.texts("phone") + cities).join(", ")}")
  }

  for stray in division.strays { Console.print("stray: {stray.text}") }
  for tie in division.ties { Console.print("check the boundary at value {tie.position}") }
}
```

It prints this.

```text
Ada: 555-0100, 555-0101
Bo: Leith
stray: Buy now!
```

demo/main.stet divides a messier page. Run it from this folder with `stet run demo/main.stet`.

`divide` takes a few more arguments, which the later sections explain. You can set your own
[penalties](#penalties), give [pins](#pins) that say what you know about a value, have it
[skip repeats](#skipping-repeats) where a page shows a value twice, and change the
[limit](#the-limit) on its memory. To change the package itself, start with [DESIGN.md](DESIGN.md).

## What's proved, and what's tested
It's proved that a division loses no value, keeps the input's order, fits your description and
reports its cost correctly. That it's the cheapest one, and that its ties are right, is only tested.

**These are proved** for every call of `divide` that returns a division.
- Every input value comes back exactly once, with its own position, label and text, either in one
  record or as a stray. Nothing else comes back.
- Records are in input order and don't overlap, and so are each record's subrecords. Strays and each
  record's values are in input order. No record is empty, and its `first` and `last` are the
  positions of its first and last values.
- A record only holds values and subrecords that your description gives it a field for.
- No field holds more than its maximum, so a single-valued field never gets a second value.
- A record's `missing` lists just the fields that are short of their minimum, and by how many.
- Its `out_of_order` lists only its own values and subrecords, each at most once. The rest are in
  their usual order, and none of the rest is in the middle of a subrecord.
- `cost` is what your penalties come to for the strays that weren't skipped, and for what the records
  list as `missing` and `out_of_order`.
- With `skip_repeats`, `skipped` lists just the repeats that have no `Pin.start`, `Pin.end` or
  `Pin.held` on them, once each and in order, and they're all among the strays. Without it, `skipped`
  is empty.

**The proofs stop there.** They say that the answer is a valid division, and not that it's a good
one: leaving every value stray would meet them all. They don't say that `out_of_order` is as short
as it could be, or anything about ties, errors or the limit. Nor do they rule out a panic, or
refusing every input.

**These are checked on every call,** so that a bug would panic, and not give a wrong answer.
- Every pin is kept. The check looks at the finished records, and it's proved that no division that
  breaks a pin gets past it. That the search always finds one that passes is only tested.
- A value that a pin makes a field take out of order doesn't put that field over its maximum.
- The search's choices join up into one division, and every record that it starts is ended.
- `cost` is the same total that the search used to choose the division.

The proofs about maximums and about every value coming back rely on the second and third of these.

**These are only tested.**
- No division that keeps the pins is cheaper, and of the cheapest, none has fewer strays, or as many
  and fewer records.
- Exactly the tied boundaries are marked, with pins or without.
- A conflict is given just when no division keeps the pins, and at the right position. The first
  invalid pin is reported, and `Pin.start`, `tie.pin` and the rest make the pins that they say.
- Pins that the answer keeps already move no value, and their order and repeats change nothing.
- With `skip_repeats`, doubling a value changes nothing about the records, ties, cost or a conflict
  but the positions. The cheapest division, ties and conflicts are then those of your input without
  its skipped repeats.
- Each `out_of_order` is as short as it could be.
- A field only keeps a later value and leaves an earlier one stray if that's cheaper, or a pin calls
  for it.
- A call stays within its limit's memory. That's measured on hundreds of randomly drawn schemas,
  and on one aimed at each part of a call.
- The limit never changes an answer, and a higher one never refuses what a lower one answered. A
  refusal's position is that of a value, and an empty input isn't refused.
- A long stream of ordinary records isn't refused, though [some records aren't ordinary](#the-limit).
  That's tested on rows of drawn widths, orders and penalties, and on a few streams of millions of
  values.
- Everyday schemas are answered in seconds. That's tested on drawn ones of up to three levels, with
  perfect and lightly damaged input.
- `divide` ends, `Schema(…)` accepts every valid description and says what's wrong with the
  others, and `text`, `texts` and `subrecords_named` find what a record holds.

A thorough test run compares `divide` with a plain search on thousands of random schemas and inputs
of 40 to 60 values, of 12 to 30 with pins, and of 16 with skipped repeats. The plain search is
compared with a model that tries every division of five or six values, and so is `divide` without
pins. A bug in one of the search's shortcuts seldom changes a cheapest division, so they're tested
one at a time too, and those that only a large search takes are forced on small ones.

## Describing a record
List the fields in their usual order. Each occurs `:once`, `:optional`, `:any_number`,
`:at_least(n)` or `:between(least, most)` times. Labels are matched exactly, and different records
may share one. `Schema(…)` fails with a `SchemaError` if a record has no fields, has two with the
same name, or has one that could never occur.

## Penalties
Pass your own as a third argument, as in `divide(schema, input, Penalties { missing: 5 })`.

| Penalty | Default | Charged for each |
|-|-|-|
| `missing` | 3 | value or subrecord by which a field falls short of its minimum |
| `stray` | 4 | value that's in no record, unless it's a skipped repeat |
| `out_of_order` | 2 | value or subrecord that has to move to put its record in order, moving as few as possible |

A field's maximum is never exceeded, at any price. A record's own value may fall in the middle of
one of its subrecords, and is then out of order.

**A large minimum can join two records, with no tie to warn of it.** Say that a record is `meter`,
`date` and at least 288 readings. A full record and one of 285 readings come back as one, since
leaving the second `meter` and `date` stray costs 8, and three missing readings cost 9. To keep such
records apart, raise `stray` or lower the minimum.

## What comes back
Positions count the input's values from 0.

| Type | Fields |
|-|-|
| `Division` | `records`, `strays`, `cost` and `ties`, and the positions of the repeats that were `skipped` |
| `Record` | `name`, `values` and `subrecords`; its `first` and `last` positions; the fields that it's `missing`, and the positions that are `out_of_order`; `is_start_tied` and `is_end_tied` |
| `Value` | `position`, `label` and `text` |
| `Tie` | `position`, `side` (`:start` or `:end`), the `path` of the kind of record, and `is_chosen` |

A boundary is the first or the last value of a record or a subrecord. It's *tied* if some of the
cheapest divisions have it and others don't. `ties` lists them all, including those that the
returned division doesn't have.

**A tie that moves no boundary isn't marked.** Say that a firm has a `title`, an optional `phone`
and any number of contacts, and a contact has a `name`, an optional `phone` and an optional `email`.
In `title name phone phone email`, the contact gets the first phone and the firm gets the second.
The other way around costs the same, but both records would start and end where they do now, so
`ties` is empty.

## Pins
If you know the truth about a value, pin it and divide again. `tie.pin(is_there)` makes a pin from a
tie. The examples from here on go inside `main`.

```stet
person = Schema("person", [
  Field.value("name", :once),
  Field.value("phone", :between(0, 2)),
  Field.value("email", :optional),
])

input = "name phone phone phone name email".words().map(label => Labeled(label, "…"))
first = boundaries.divide(person, input)
Console.print("{first.records.map(one => (one.first, one.last))}, {first.ties.size} ties")

// The page shows that the second person starts at value 2.
tie = first.ties.first_where(tie => tie.side == :start and tie.position == 2) else return
settled = boundaries.divide(person, input, pins: [tie.pin(is_there: true)])
Console.print("{settled.records.map(one => (one.first, one.last))}, {settled.ties.size} ties")
```
```text
[(0, 2), (3, 5)], 4 ties
[(0, 1), (2, 5)], 0 ties
```

A kind of record is a path, as in a tie, such as `["firm", "contact"]`.

| Pin | Says |
|-|-|
| `Pin.start(position, path)`, `Pin.end(…)` | A record of this kind starts, or ends, at this value |
| `Pin.no_start(position, path)`, `Pin.no_end(…)` | None does. The value may be inside one, in another kind of record, or stray |
| `Pin.held(position, path)` | A record of this kind holds this value as its own, and not through a subrecord |
| `Pin.stray(position)` | This value is in no record |

The answer is the cheapest division that keeps every pin, and its ties are what such divisions
disagree about. A pin is free and is never broken, but what it forces is listed and charged as
usual, and a maximum is still never exceeded. Pins that the answer keeps already move no value, and
their order and repeats make no difference.

| Error | When | Holds |
|-|-|-|
| `InvalidPin` | A position isn't one of the input's, or a path isn't a kind of record. This is checked first | The first such pin's `index` in your list, and its `fault` |
| `PinConflict` | No division keeps all the pins | The lowest `position` such that those at or before it can't all be kept |

A call with no pins gives neither, but they're in `divide`'s list of failures. So if you write out a
`fails` list of your own, add them, and catch a refusal by its type, as below.

## Skipping repeats
A scraped page often shows a value twice running, such as a name in a photo's caption and again in
the heading. The second name would start another person, at no cost and with no mark. Pass
`skip_repeats: true` to get the records that you'd get if the page had shown it once. It's off by
default. This example uses the `person` of the last one.

```stet
page = [
  Labeled("name", "Ada"),
  Labeled("name", "Ada"),
  Labeled("advert", "Buy now!"),
  Labeled("phone", "555-0100"),
]

division = boundaries.divide(person, page, skip_repeats: true)
Console.print("{division.records.map(one => (one.first, one.last))}, cost {division.cost}")

skipped = Set.of(division.skipped)
for stray in division.strays {
  if not skipped.has(stray.position) { Console.print("review value {stray.position}") }
}
```
```text
[(0, 3)], cost 4
review value 2
```

A value is a *repeat* if its label and text are both exactly those of the value just before it. Case
and spaces count, and the label needn't be in the schema. A skipped repeat comes back among the
`strays` and isn't charged, and `skipped` lists its position. Positions still count every value of
your input, in ties, pins and errors too.

**Two real neighbors with the same label and text look like a repeat,** so the second is skipped, as
with two people called Ada who have no other values. If you know that it's real, pin it with
`Pin.start`, `Pin.end` or `Pin.held`, and it's treated like any other value. No other pin brings a
repeat back, so pins that could only be kept by using a skipped one conflict.

**To say something of a doubled value, pin its first showing,** which speaks for its repeats too. In
`name=Ada name=Ada phone=1`, pinning a start at value 1 says that the second Ada is real, and gives
two people. Pinning value 0 as stray says that Ada is, so value 1 is still skipped and the person
has no name.

## The limit
The search is exact, and for some schemas and penalties it's huge, even on a perfect input. `divide`
then fails with `SearchTooBig`, and never settles for a division that may not be the cheapest. The
error's `position` is that of the value that the search had reached. It's the last value's if what
was too big was the choice among the cheapest divisions, or the answer itself.

```stet
limited = boundaries.divide(person, input, limit: 200_000_000) catch SearchTooBig(refusal) {
  Log.line("skipped a page: {refusal}")
  return
}

Console.print("{limited.records.size} people")
```

For that example, add `SearchTooBig` to the names that you import.

**The limit is in bytes.** A call may hold that many at once, and 1,000 more for each input value.
The default is 1,000,000,000 (`default_limit`), and a `Limit` is any Int from 1 up.

**Under the default, a stream of ordinary records is never refused for its length,** whatever the
order of its fields or the price of disorder. Under a much lower limit, a long stream may be refused
where its first few records wouldn't be. Three things aren't ordinary, and may be refused.

- A record may be too wide to search, as one of 200 columns is if their order says nothing.
- One record may have a whole stream of subrecords inside it, such as a table with 1,000 rows whose
  order is free. Divide those as records of their own.
- Each value may bring several ties, several missing fields, three new records or about ten pins.
  That's counted at more than its 1,000 bytes, so such a stream is refused if it's long enough.

The bytes aren't measured. The call counts its states, moves, records and ties at fixed sizes, so
the same call always has the same outcome, on any machine. The sizes err on the high side, and a
call that's refused has typically used 60% of its limit.

- A call that's answered has the same answer under every higher limit.
- An empty input is never refused.
- Pins count, apart from their repeats, and so does looking for a conflict's position. A call with
  pins may search more than once, and a refusal's position is from the search that was too big.
- `skip_repeats` counts 100 more bytes for each value that it doesn't skip.
- The answer has a copy of each value's label and text, and those aren't counted.
- It doesn't limit time. A search that fits can still be slow, as the tables below show.
- Inside `tasks.isolated`, the runtime keeps freed memory for reuse until that task nears its own
  cap, so the process can grow by more than the call ever holds.

## Speed
The search is exact. For a given schema, its time and memory grow roughly in proportion to the
input. These times are for 100,000 values of which a tenth are damaged, with the default penalties.
None takes more than about 270 MB.

| Schema | Time |
|-|-|
| 3 fields | 0.1 s |
| 30 fields, 1 required | 0.4 s |
| 30 fields, all required | 1.5 s |
| 3 levels | 1.2 s |
| 3 levels, 5 shared labels | 1.2 s |

In the next tables, a *damaged* input has one value in fifty dropped or followed by an advert,
unless it says a tenth.

| Input | Values | Perfect | Damaged |
|-|-|-|-|
| 100 records of at least 288 readings | 29,000 | 0.6 s | 2 s |
| 100 records of exactly 288 readings | 29,000 | 1.2 s | 2 s |
| 100 records of at least 1,440 readings | 144,000 | 8 s | 65 s |
| 2,000 rows of 30 fields, with `out_of_order: 0` | 60,000 | 3 s | 19 s |
| 2,000 rows of 30 fields, whose columns come backward | 60,000 | 2.5 s | 12 s |
| 500 orders, with three subrecords that have the same labels | 18,000 | 1 s | 1.1 s |
| 500 records, with three levels of 14 fields | 49,000 | 0.5 s | 0.8 s |

Damage costs most where it leaves many boundaries tied. In rows whose order says little, one dropped
`id` can put every boundary in doubt, and spare readings can belong to any of many records.

Pinning every tie the way it was chosen takes about as long again. A pin that contradicts the answer
may need more searches of the whole input, which typically takes two to five times as long. Ruling
out thousands of likely starts can take fifty times as long, or be too big.

Skipping repeats takes about as long as dividing the same page without them, even if every value is
doubled.

**Some schemas and penalties cost far more, even on a perfect input.** A large search looks ahead,
to rule out the divisions that are sure to cost more. That does little where many cost the same, as
they do when `out_of_order` or `stray` is 0, and less as the damage grows. It can't be done at all
for a minimum in the tens of thousands, or for many levels that each have many required fields. The
time and memory for each value then grow exponentially with the depth of nesting, with shared
labels, and with the kinds of subrecord that have a maximum. All of these are under the default
limit.

| Slow or refused case | Values | Takes |
|-|-|-|
| 100 damaged records of exactly 288 readings, with `out_of_order: 5` | 29,000 | 31 s |
| 20 records of 1 to 288 readings, with `out_of_order: 0` | 5,800 | 18 s |
| One record of exactly 50,000 readings | 50,000 | Refused after 12 s |
| 100,500 lines, in batches of 1 to 1,000 | 100,500 | 50 s |
| 20 rows of 100 fields, with `out_of_order: 0` | 2,000 | 37 s |
| 12 rows of 150 fields, with `out_of_order: 0` | 1,800 | 90 s |
| 10 rows of 200 fields, whose columns come backward | 2,000 | Refused after 30 s |
| 500 rows of 30 fields as subrecords of one record, with `out_of_order: 0` | 15,000 | 5 s |
| The same, with 1,000 rows | 30,000 | Refused after 4 s |
| 30 required fields, a tenth damaged, with `stray` and `out_of_order` both 0 | 240 | 1 s |
| The 500 orders, with a tenth of their values damaged | 18,000 | 4 s |
| The three levels of 14 fields, with a tenth damaged | 49,000 | 5 s |
| One perfect record of those, with `out_of_order: 0` | 98 | Refused after 1 s |
| 3 levels with 5 shared labels, a tenth damaged, with `out_of_order: 0` | 1,000 | 4 s |

It helps most to keep `out_of_order` above 0 and below `stray`, and to divide rows as records of
their own, and not as subrecords of one. Write `:any_number` and not a large maximum, which has to
be counted up to.
