// Schemas, each with the labels of one perfect record. The benchmarks and the tests share these.
import boundaries { Field, Occurs, Schema }
import random { Rng }

pub data Workload { schema: Schema, labels: Text }

pub fn values(labels: Str, occurs: Occurs) -> List<Field> {
  labels.words().map(label => Field.value(label, occurs))
}

// Such as column0, column1 and column2.
fn numbered(prefix: Str, count: Size) -> List<Text> {
  List.filled_by(count, index => "{prefix}{index}")
}

pub fn people(phones: Occurs = :between(0, 2)) -> Workload {
  fields = values("name", :once) + values("phone", phones) + values("email", :optional)
  Workload { schema: Schema("person", fields), labels: "name phone phone email" }
}

// A row of this many fields, which are an id and then columns that each occur this often.
pub fn rows(width: Size, occurs: Occurs = :optional, is_backward: Bool = false) -> Workload {
  var columns = numbered("column", width - 1)
  schema = Schema("row", row_fields(columns, occurs))
  if is_backward { columns.reverse() }
  Workload { schema, labels: "id {columns.join(" ")}" }
}

fn row_fields(columns: [Text], occurs: Occurs) -> List<Field> {
  values("id", :once) + columns.map(label => Field.value(label, occurs))
}

// Rows of 8 to 30 fields, of which some are required. They all come in the same drawn order.
pub fn reordered(edit rng: Rng) -> Workload {
  var columns = numbered("column", 7 + rng.below(23))
  required = rng.below(3)
  fields = row_fields(columns[..required], :once) + values(columns[required..].join(" "), :optional)
  match rng.below(3) {
    0 => columns.reverse()
    1 => rng.shuffle(edit columns)
    else => {}
  }

  Workload { schema: Schema("row", fields), labels: "id {columns.join(" ")}" }
}

// This many rows of 30 fields are all subrecords of one record.
pub fn one_table(count: Size) -> Workload {
  row = Field.record("row", :any_number, row_fields(numbered("column", 29), :optional))
  Workload {
    schema: Schema("table", values("title", :once) + [row]),
    labels: "title " + "{rows(30).labels} ".repeat(count),
  }
}

// A page has some values of its own, and then this many subrecords that are each required once.
pub fn page(own: Str, count: Size) -> Workload {
  labels = List.filled_by(count, part => "key{part} value{part}")
  parts =
    List.filled_by(count, part => Field.record("part{part}", :once, values(labels[part], :once)))
  Workload {
    schema: Schema("page", values(own, :once) + parts),
    labels: "{own} {labels.join(" ")}",
  }
}

// An item could start any of this many kinds of subrecord, whose names are this and a number.
pub fn kinds(count: Size, occurs: Occurs, name: Str = "kind") -> Workload {
  fields = numbered(name, count).map(kind => Field.record(kind, occurs, values("item", :once)))
  Workload { schema: Schema("list", fields), labels: "item" }
}

pub fn orders() -> Workload {
  address =
    Field.record("address", :optional, values("street city", :once) + values("zip", :optional))
  option = Field.record("option", :any_number, values("kind choice", :once))
  item = Field.record(
    "item",
    :at_least(1),
    values("sku", :once) + values("count price", :optional) + [option],
  )
  Workload {
    schema: Schema("order", values("id date", :once) + [address, item] + values("note", :optional)),
    labels: "id date street city zip sku count price kind choice kind choice sku price note",
  }
}

pub fn firms() -> Workload {
  details = values("phone", :between(0, 3)) + values("email", :optional)
  address =
    Field.record("address", :optional, values("street city", :once) + values("zip", :optional))
  contact = values("name", :once) + values("role", :optional) + details + [address]
  firm =
    values("title id", :once) + details + [address, Field.record("contact", :any_number, contact)]
  Workload {
    schema: Schema("firm", firm + values("note", :any_number)),
    labels: "title id phone email street city zip name role phone street city name phone email note",
  }
}

pub fn years(readings: Size, occurs: Occurs) -> Workload {
  schema = Schema("year", values("meter date", :once) + values("reading", occurs))
  Workload { schema, labels: "meter date " + "reading ".repeat(readings) }
}

// The buyer, the seller and the payer have the same labels.
pub fn parties() -> Workload {
  address = ["street", "street2", "city", "region", "zip", "country"].map(label => {
    Field.value(label, if label is "street" | "city" | "zip" { :once } else { :optional })
  })

  party = values("name", :once)
    + values("phone email", :optional)
    + [Field.record("address", :once, address)]
  fields = values("id date", :once)
    + ["buyer", "seller", "payer"].map(name => Field.record(name, :once, party))
    + [Field.record("item", :at_least(1), values("sku qty price", :once))]
    + values("total", :once)
  labels = "id date "
    + "name phone email street street2 city region zip country ".repeat(3)
    + "sku qty price sku qty price total"
  Workload { schema: Schema("order", fields), labels }
}

// Three levels of this many fields, of which the first is required. Each has two of the next.
pub fn levels(width: Size) -> Workload {
  var fields = List<Field>(), labels = ""
  for level in ["c", "b", "a"] {
    rest = List.filled_by(width - 1, before => "{level}{before + 1}").join(" ")
    own = values("{level}0", :once) + values(rest, :optional)
    fields = if fields.is_empty() { own } else { own + [Field.record("part", :any_number, fields)] }
    labels = "{level}0 {rest} {labels} {labels}"
  }

  Workload { schema: Schema("a", fields), labels }
}

// A drawn schema of up to three levels. A record has up to sixteen fields for values, or else just
// a few, of which one has a minimum of up to 500. Its subrecords may all have the same labels.
pub fn everyday(seed: Size) -> Workload {
  var rng = random.new(u64(seed))
  (fields, labels) = everyday_record(edit rng, "f", levels_below: rng.below(3))
  Workload { schema: Schema("top", fields), labels }
}

// Its fields, and the labels of one that's full.
fn everyday_record(edit rng: Rng, prefix: Str, levels_below: Size) -> (List<Field>, Text) {
  has_series = prefix == "f" and levels_below == 0
  var fields = values("{prefix}0", :once), labels = "{prefix}0 "
  for index in 1..=1 + rng.below(if has_series { 4 } else { 15 }) {
    fields += values("{prefix}{index}", if rng.below(4) == 0 { :once } else { :optional })
    labels += "{prefix}{index} "
  }

  if has_series {
    least = u32(100 + rng.below(401))
    choices: List<Occurs> = [:at_least(least), :between(least, least), :between(least, least + 9)]
    fields += values("reading", choices[rng.below(choices.size)])
    labels += "reading ".repeat(least)
  }

  if levels_below == 0 { return (fields, labels) }

  // allow(may-not-terminate): each call has fewer levels below it.
  (inner, inner_labels) = everyday_record(edit rng, "{prefix}f", levels_below - 1)
  if rng.below(2) == 0 {
    fields.push(Field.record("part", :any_number, inner))
    return (fields, labels + inner_labels.repeat(2))
  }

  count = 1 + rng.below(3)
  fields += List.filled_by(count, part => Field.record("part{part}", :once, inner))
  (fields, labels + inner_labels.repeat(count))
}
