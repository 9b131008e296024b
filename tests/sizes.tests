// Inputs that are long or wide, and whose answers are plain.
import boundaries { Division, Field, Missing, Occurs, Penalties, Pin, Record, Schema, divide }
import ./helpers { values_of }

fn values(labels: Str, occurs: Occurs) -> List<Field> {
  labels.words().map(label => Field.value(label, occurs))
}

fn spans(division: Division) -> List<(Size, Size)> {
  division.records.map(record => (record.first, record.last))
}

// The spans of records that all have this many positions.
fn even_spans(count: Size, length: Size) -> List<(Size, Size)> {
  List.filled_by(count, index => (Size(index * length), Size((index + 1) * length - 1)))
}

// A hundred records, of which the 10th, the 20th and so on are damaged.
fn divide_hundred(schema: Schema, whole: Str, damaged: Str) -> Division {
  divide(schema, values_of(("{whole} ".repeat(9) + "{damaged} ").repeat(10)))
}

// Each damaged record has an advert after its first value, and this much missing at any depth.
fn expect_hundred(division: Division, length: Size, missing: [Missing], cost: Int) {
  expect spans(division) == even_spans(100, length)
  expect division.cost == cost and division.ties.is_empty()
  expect division.strays.map(stray => stray.position)
    == List.filled_by(10, tenth => Size((10 * tenth + 9) * length + 1))
  for index, record in division.records {
    expect all_missing(record) == if index % 10 == 9 { missing } else { [] }
  }
}

fn all_missing(record: Record) -> List<Missing> {
  record.missing + record.subrecords.flat_map(all_missing)
}

fn years(readings: Occurs) -> Schema {
  Schema("year", values("meter date", :once) + values("reading", readings))
}

fn year(readings: Size) -> Text { "meter date " + "reading ".repeat(readings) }

test "full records with a minimum of hundreds are answered" {
  set_time_limit(120s)
  (least, count) = each((u32(365), 2), (u32(1440), 1))
  division = divide(years(:at_least(least)), values_of(year(least).repeat(count)))
  expect spans(division) == even_spans(count, least + 2)
  expect division.cost == 0 and division.strays.is_empty() and division.ties.is_empty()
}

test "two years of readings under one heading tie over the leap day, until it's pinned" {
  set_time_limit(120s)
  (schema, input) = (years(:between(365, 366)), values_of(year(731)))
  division = divide(schema, input)
  expect spans(division) == [(0, 367), (368, 732)]
  expect division.cost == 6 and division.strays.is_empty()
  expect division.records[1].missing.map(field => field.name) == ["meter", "date"]
  expect division.ties.map(tie => "{tie.side} {tie.position}")
    == ["end 366", "start 367", "end 367", "start 368"]

  pinned = divide(schema, input, pins: [Pin.start(367, ["year"])])
  expect spans(pinned) == [(0, 366), (367, 732)]
  expect pinned.cost == 6 and pinned.strays.is_empty() and pinned.ties.is_empty()
}

// README.md warns of this.
test "a record that's three readings short of 288 is joined to the one before, with no tie" {
  set_time_limit(120s)
  (schema, input) = (years(:at_least(288)), values_of(year(288) + year(285)))
  joined = divide(schema, input)
  expect spans(joined) == [(0, 576)] and joined.cost == 8 and joined.ties.is_empty()
  expect joined.strays.map(stray => stray.position) == [290, 291]
  expect spans(divide(schema, input, Penalties { stray: 5 })) == [(0, 289), (290, 576)]
  expect spans(divide(years(:at_least(285)), input)) == [(0, 289), (290, 576)]
}

test "a hundred records with a minimum of 288 are answered, though some are a reading short" {
  set_time_limit(120s)
  damaged = "meter advert date " + "reading ".repeat(287)
  division = divide_hundred(years(:at_least(288)), year(288), damaged)
  expect_hundred(division, 290, [Missing { name: "reading", count: 1 }], cost: 70)
}

test "a hundred orders whose parties share their labels are answered, though some lack a zip" {
  set_time_limit(120s)
  address = ["street", "street2", "city", "region", "zip", "country"].map(label => {
    Field.value(label, if label is "street" | "city" | "zip" { :once } else { :optional })
  })

  party = values("name", :once)
    + values("phone email", :optional)
    + [Field.record("address", :once, address)]
  fields = values("id date", :once)
    + ["buyer", "seller", "payer"].map(name => Field.record(name, :once, party))
    + [Field.record("item", :at_least(1), values("sku qty price", :once))]
    + values("total", :once)

  full = "name phone email street street2 city region zip country"
  rest = "{full} {full} sku qty price sku qty price total"
  damaged = "id advert date {full.replace("zip", "")} {rest}"
  division = divide_hundred(Schema("order", fields), "id date {full} {rest}", damaged)
  expect_hundred(division, 36, [Missing { name: "zip", count: 1 }], cost: 70)
  expect all_missing(division.records[9].subrecords_named("buyer")[0]).size == 1
}

// Such as "a1 a2 a3".
fn numbered(prefix: Str, first: Int, last: Int) -> Text {
  List.filled_by(last - first + 1, index => "{prefix}{first + index}").join(" ")
}

fn level(name: Str) -> List<Field> {
  values("{name}0", :once) + values(numbered(name, 1, 13), :optional)
}

test "a hundred records with three levels of fourteen fields are answered, though some lack one" {
  set_time_limit(120s)
  b = level("b") + [Field.record("c", :any_number, level("c"))]
  schema = Schema("a", level("a") + [Field.record("b", :any_number, b)])
  c = numbered("c", 0, 13)
  rest = "{numbered("b", 0, 13)} {c} {c} ".repeat(2)
  damaged = "a0 advert {numbered("a", 1, 4)} {numbered("a", 6, 13)} {rest}"
  division = divide_hundred(schema, "{numbered("a", 0, 13)} {rest}", damaged)
  expect_hundred(division, 98, [], cost: 40)
}

fn rows() -> Schema {
  Schema("row", values("id", :once) + values(numbered("c", 0, 28), :optional))
}

test "2,000 rows are answered when order is free" {
  set_time_limit(300s)
  input = values_of("id {numbered("c", 0, 28)} ".repeat(2000))
  division = divide(rows(), input, Penalties { out_of_order: 0 })
  expect spans(division) == even_spans(2000, 30)
  expect division.cost == 0 and division.strays.is_empty() and division.ties.is_empty()
}

test "2,000 rows are answered when their columns come backward" {
  set_time_limit(300s)
  backward = numbered("c", 0, 28).words().list().reversed().join(" ")
  division = divide(rows(), values_of("id {backward} ".repeat(2000)))
  expect spans(division) == even_spans(2000, 30)
  expect division.cost == 112_000 and division.strays.is_empty() and division.ties.is_empty()
  expect division.records.all(row => row.out_of_order.size == 28)
}
