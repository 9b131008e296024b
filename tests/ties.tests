import boundaries { Field, Penalties, Schema, divide }
import ../bench/workloads { people }
import ./helpers { firms, outline, plain_firms, values_of }

// Puts the boundaries that weren't chosen in parentheses.
fn ties_in(schema: Schema, labels: Str, penalties: Penalties = Penalties {}) -> List<Text> {
  divide(schema, values_of(labels), penalties).ties.map(tie => {
    text = "{tie.path.join(".")} {tie.side.name} {tie.position}"
    if tie.is_chosen { text } else { "({text})" }
  })
}

test "a clear division has no ties" {
  expect ties_in(people().schema, "name phone phone name email").is_empty()
}

test "a phone that could be either person's ties the boundary between them" {
  labels = "name phone phone phone"
  expect ties_in(people().schema, labels)
    == ["(person end 1)", "(person start 2)", "person end 2", "person start 3"]

  records = divide(people().schema, values_of(labels)).records
  expect records.map(record => (record.is_start_tied, record.is_end_tied))
    == [(false, true), (true, false)]
}

test "a phone that could be the firm's ties the end of its last contact" {
  expect ties_in(firms(), "title name phone") == ["(firm.contact end 1)", "firm.contact end 2"]
  expect ties_in(firms(), "title name phone phone").is_empty()
}

test "a subrecord that could be of either kind is tied, and gets the first" {
  parts =
    ["billing", "shipping"].map(name => Field.record(name, :optional, [Field.value("city", :once)]))
  division = divide(Schema.new("order", parts), values_of("city"))
  expect outline(division) == "order(billing(0))"
  expect division.records[0].subrecords[0].is_start_tied and not division.records[0].is_start_tied
}

test "a tie that moves no boundary isn't marked" {
  expect ties_in(people().schema, "name phone phone phone email", Penalties { missing: 9 })
    .is_empty()
}

test "a firm's phone and its contact's could be the other way around, and aren't marked" {
  division = divide(plain_firms(), values_of("title name phone phone email"))
  expect outline(division) == "firm(0 contact(1 2 4) 3)" and division.cost == 2
  expect division.records[0].out_of_order == [3] and division.ties.is_empty()
}

test "a record that could end with either of two values is tied, even if they're out of order" {
  schema = Schema.new("row", ["a", "b", "c", "d"].map(label => Field.value(label, :once)))
  labels = each("a b c d d", "a c d b b")
  expect ties_in(schema, labels) == ["row end 3", "(row end 4)"]
  expect ties_in(schema, "a b c d b").is_empty()
}

// The last b could replace the one before it in a second row, but can't extend the first row.
test "a value that could end one division's record doesn't tie another's" {
  pair = Field.record("pair", :once, [Field.value("x", :once), Field.value("y", :once)])
  schema = Schema.new("row", [Field.value("b", :once), pair])
  expect ties_in(schema, "b x y x b b", Penalties { missing: 3, stray: 2, out_of_order: 1 })
    == ["row start 3", "row.pair start 3", "row.pair end 3", "row end 4", "(row end 5)"]
}
