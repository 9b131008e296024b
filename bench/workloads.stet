// Schemas, each with the labels of one perfect record. The benchmarks and the tests share these.
import boundaries { Field, Occurs, Schema }
import random { Rng }

pub data Workload { schema: Schema, labels: Text }

pub fn values(labels: Str, occurs: Occurs) -> List<Field> {
  labels.words().map(label => Field.value(label, occurs))
}

pub fn people() -> Workload {
  fields = values("name", :once) + values("phone", :any_number) + values("email", :optional)
  Workload { schema: Schema("person", fields), labels: "name phone phone email" }
}

pub fn rows(occurs: Occurs) -> Workload {
  columns = List.filled_by(29, column => "column{column}").join(" ")
  schema = Schema("row", values("id", :once) + values(columns, occurs))
  Workload { schema, labels: "id {columns}" }
}

pub fn orders() -> Workload {
  address =
    Field.record("address", :optional, values("street city", :once) + values("zip", :optional))
  option = Field.record("option", :any_number, values("kind choice", :once))
  item = Field.record(
    "item",
    :at_least(1),
    values("sku", :once) + values("count price", :optional) + [option],
  )
  Workload {
    schema: Schema("order", values("id date", :once) + [address, item] + values("note", :optional)),
    labels: "id date street city zip sku count price kind choice kind choice sku price note",
  }
}

pub fn firms() -> Workload {
  reach = values("phone", :between(0, 3)) + values("email", :optional)
  address =
    Field.record("address", :optional, values("street city", :once) + values("zip", :optional))
  contact = values("name", :once) + values("role", :optional) + reach + [address]
  firm =
    values("title id", :once) + reach + [address, Field.record("contact", :any_number, contact)]
  Workload {
    schema: Schema("firm", firm + values("note", :any_number)),
    labels: "title id phone email street city zip name role phone street city name phone email note",
  }
}

pub fn years(readings: Size, occurs: Occurs) -> Workload {
  schema = Schema("year", values("meter date", :once) + values("reading", occurs))
  Workload { schema, labels: "meter date " + "reading ".repeat(readings) }
}

// The buyer, the seller and the payer have the same labels.
pub fn parties() -> Workload {
  address = ["street", "street2", "city", "region", "zip", "country"].map(label => {
    Field.value(label, if label is "street" | "city" | "zip" { :once } else { :optional })
  })

  party = values("name", :once)
    + values("phone email", :optional)
    + [Field.record("address", :once, address)]
  fields = values("id date", :once)
    + ["buyer", "seller", "payer"].map(name => Field.record(name, :once, party))
    + [Field.record("item", :at_least(1), values("sku qty price", :once))]
    + values("total", :once)
  labels = "id date "
    + "name phone email street street2 city region zip country ".repeat(3)
    + "sku qty price sku qty price total"
  Workload { schema: Schema("order", fields), labels }
}

// Three levels of this many fields, of which the first is required. Each has two of the next.
pub fn levels(width: Size) -> Workload {
  var fields = List<Field>(), labels = ""
  for level in ["c", "b", "a"] {
    rest = List.filled_by(width - 1, before => "{level}{before + 1}").join(" ")
    own = values("{level}0", :once) + values(rest, :optional)
    fields = if fields.is_empty() { own } else { own + [Field.record("part", :any_number, fields)] }
    labels = "{level}0 {rest} {labels} {labels}"
  }

  Workload { schema: Schema("a", fields), labels }
}

// Rows of 8 to 30 fields, of which some are required. They all come in the same drawn order.
pub fn reordered(edit rng: Rng) -> Workload {
  var columns = List.filled_by(7 + rng.below(23), column => "c{column}")
  required = rng.below(3)
  fields = values("id", :once)
    + values(columns[..required].join(" "), :once)
    + values(columns[required..].join(" "), :optional)
  match rng.below(3) {
    0 => columns.reverse()
    1 => rng.shuffle(edit columns)
    else => {}
  }

  Workload { schema: Schema("row", fields), labels: "id {columns.join(" ")}" }
}

// A drawn schema of up to three levels. A record has up to sixteen fields for values, or else just
// a few, of which one has a minimum of up to 500. Its subrecords may all have the same labels.
pub fn everyday(seed: Size) -> Workload {
  var rng = random.new(u64(seed))
  (fields, labels) = everyday_record(edit rng, "f", levels_below: rng.below(3))
  Workload { schema: Schema("top", fields), labels }
}

// Its fields, and the labels of one that's full.
fn everyday_record(edit rng: Rng, prefix: Str, levels_below: Size) -> (List<Field>, Text) {
  has_series = prefix == "f" and levels_below == 0
  var fields = values("{prefix}0", :once), labels = "{prefix}0 "
  for index in 1..=1 + rng.below(if has_series { 4 } else { 15 }) {
    fields += values("{prefix}{index}", if rng.below(4) == 0 { :once } else { :optional })
    labels += "{prefix}{index} "
  }

  if has_series {
    least = u32(100 + rng.below(401))
    choices: List<Occurs> = [:at_least(least), :between(least, least), :between(least, least + 9)]
    fields += values("reading", choices[rng.below(choices.size)])
    labels += "reading ".repeat(least)
  }

  if levels_below == 0 { return (fields, labels) }

  // allow(may-not-terminate): each call has fewer levels below it.
  (inner, inner_labels) = everyday_record(edit rng, "{prefix}f", levels_below - 1)
  if rng.below(2) == 0 {
    fields.push(Field.record("part", :any_number, inner))
    return (fields, labels + inner_labels.repeat(2))
  }

  count = 1 + rng.below(3)
  fields += List.filled_by(count, part => Field.record("part{part}", :once, inner))
  (fields, labels + inner_labels.repeat(count))
}

// An id and optional columns, which come in their usual order or backward.
pub fn columns(count: Size, is_backward: Bool) -> Workload {
  columns = List.filled_by(count, column => "c{column}")
  schema = Schema("row", values("id", :once) + values(columns.join(" "), :optional))
  given = if is_backward { columns.reversed() } else { columns }
  Workload { schema, labels: "id {given.join(" ")}" }
}
