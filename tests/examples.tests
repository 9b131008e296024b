import boundaries { Field, Missing, Occurs, Penalties, Schema, divide }
import ../bench/workloads { people, rows, years }
import ./helpers { firms, firms_with_sites, outline, summary, values_of }

fn divided(schema: Schema, labels: Str, penalties: Penalties = Penalties {}) -> Text {
  summary(divide(schema, values_of(labels), penalties))
}

test "a second name starts a second person" {
  expect divided(people().schema, "name phone phone name email")
    == "person(0 1 2) person(3 4) for 0"
}

test "an empty input has no records" { expect divided(people().schema, "") == " for 0" }

test "an unknown label is stray, and doesn't end its record" {
  expect divided(people().schema, "ad name ad email ad")
    == "person(1 3) stray(0) stray(2) stray(4) for 12"
}

test "the penalties decide whether a value too many is stray or starts a record" {
  labels = "name phone phone phone"
  expect divided(people().schema, labels) == "person(0 1 2) person(3) for 3, with 4 ties"
  expect divided(people().schema, labels, Penalties { missing: 9 })
    == "person(0 1 2) stray(3) for 4, with 2 ties"
}

test "a single value isn't overwritten by a later one" {
  penalties = Penalties { missing: 9 }
  expect divided(people().schema, "name email email", penalties)
    == "person(0 1) stray(2) for 4, with 2 ties"
}

test "an earlier value is stray if the later one fits better" {
  penalties = Penalties { missing: each(9, 10) }
  expect divided(people().schema, "name email phone email", penalties)
    == "person(0 2 3) stray(1) for 4"
}

test "a single value that would start its record isn't overwritten by a later one" {
  any_order = Penalties { missing: 9, stray: 1, out_of_order: 0 }
  expect divided(people().schema, "email name email", any_order)
    == "person(0 1) stray(2) for 1, with 4 ties"

  phone = Field.value("phone", :once)
  schema =
    Schema("firm", [Field.record("site", :once, [phone]), Field.value("title", :once), phone])
  expect divided(schema, "phone phone title phone")
    == "firm(site(0) 2 3) stray(1) for 4, with 6 ties"
}

// No boundary moves here, so no tie would warn that the earlier `a` had been passed over.
test "a single value in the middle of a subrecord isn't overwritten by a later one" {
  bs = Field.record("bs", :between(2, 3), [Field.value("b", :between(1, 2))])
  schema = Schema("row", [
    Field.record("part", :optional, [bs, Field.value("a", :once)]),
    Field.value("a", :between(1, 3)),
    Field.value("c", :at_least(2)),
  ])

  division = divide(schema, values_of("b a b a c c b a a a"))
  expect division.records[0].subrecords[0].text("a") == "1"
}

test "one misplaced value is charged once, however many it has jumped" {
  division = divide(people().schema, values_of("name email phone phone"))
  expect outline(division) == "person(0 1 2 3)" and division.cost == 2
  expect division.records[0].out_of_order == [1]
}

test "a misplaced value is dropped if that's cheaper" {
  penalties = Penalties { stray: 1 }
  expect divided(people().schema, "name email phone phone", penalties)
    == "person(0 2 3) stray(1) for 1"
}

test "a record says what it's missing" {
  division = divide(people().schema, values_of("phone email"))
  expect division.records.map(record => record.missing) == [[Missing { name: "name", count: 1 }]]
}

test "subrecords are nested" {
  expect divided(firms(), "title street city name phone name title name")
    == "firm(0 site(1 2) contact(3 4) contact(5)) firm(6 contact(7)) for 0"
}

test "a missing subrecord is charged once, and not for its own fields" {
  item = ["sku", "qty", "price"].map(label => Field.value(label, :once))
  schema = Schema("order", [Field.value("id", :once), Field.record("item", :at_least(2), item)])
  division = divide(schema, values_of("id"), Penalties { stray: 10 })
  expect outline(division) == "order(0)" and division.cost == 6 and division.ties.is_empty()
  expect division.records[0].missing == [Missing { name: "item", count: 2 }]
}

test "a record's name isn't a label, and case counts" {
  division = divide(firms_with_sites(), values_of("title site Street street city firm"))
  expect outline(division) == "firm(0 site(3 4)) stray(1) stray(2) stray(5)"
  expect division.cost == 12 and division.ties.is_empty()
}

test "a large minimum joins a short record to the one before, unless strays cost more" {
  schema = years(5, :at_least(5)).schema
  input = values_of("meter date " + "reading ".repeat(5) + "meter date reading reading")
  joined = divide(schema, input)
  expect outline(joined) == "year(0 1 2 3 4 5 6 9 10) stray(7) stray(8)"
  expect joined.cost == 8 and joined.ties.is_empty() and joined.records[0].missing.is_empty()

  apart = divide(schema, input, Penalties { stray: 5 })
  expect outline(apart) == "year(0 1 2 3 4 5 6) year(7 8 9 10)"
  expect apart.cost == 9 and apart.ties.is_empty()
  expect apart.records.map(year => year.missing) == [[], [Missing { name: "reading", count: 3 }]]
}

test "a misplaced subrecord is charged once" {
  division = divide(firms(), values_of("title name name street city"))
  expect outline(division) == "firm(0 contact(1) contact(2) site(3 4))" and division.cost == 2
  expect division.records[0].out_of_order == [3]
}

test "a value that interrupts a subrecord is out of order" {
  expect divided(firms(), "title street phone city") == "firm(0 site(1 3) 2) for 2"
}

test "values are still kept together when nothing is charged" {
  free = Penalties { missing: 0, stray: 0, out_of_order: 0 }
  expect divided(people().schema, "name phone name email", free)
    == "person(0 1) person(2 3) for 0, with 8 ties"
}

test "the largest penalties and counts don't overflow" {
  most = u32.max_value()
  schema = Schema.new("row", ["a", "b"].map(label => Field.value(label, :between(most, most))))
  penalties = Penalties { missing: most, stray: most, out_of_order: most }
  expect divided(schema, "b a", penalties) == "stray(0) stray(1) for 8589934590"
}

test "a long stream is divided as each of its parts would be" {
  division = divide(people().schema, values_of("name email phone phone ad name ".repeat(5000)))
  expect division.records.size == 10_000 and division.strays.size == 5000
  expect division.cost == 5000 * (2 + 4)
}

test "two wide rows are divided at once, even where dropping a value is cheaper than moving it" {
  (occurs, penalties) = each(
    (Occurs.once, Penalties { out_of_order: 8 }),
    (Occurs.optional, Penalties { missing: 10, stray: 1 }),
  )

  row = rows(30, occurs)
  division = divide(row.schema, values_of("{row.labels} ".repeat(2)), penalties)
  expect division.records.map(record => record.values.size) == [30, 30] and division.cost == 0
}
