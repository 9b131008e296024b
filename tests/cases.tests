// Random schemas, penalties and inputs, in the forms that the model and the package each take.
import boundaries { Division, Field, Labeled, Penalties, Record, Schema }
import random { Rng }
import ./model { Home, Prices, Shape }

pub data Case { top: Shape, labels: List<Text>, prices: Prices }

// There are few labels and low prices, so that fields often share a label and divisions often tie.
pub fn Case.new(seed: u64, size: Size) -> Case {
  var rng = random.new(seed)
  top = Shape { name: "top", least: 0, most: none, fields: random_fields(edit rng, 2) }
  choices = labels_in(top) + labels_in(top) + ["junk"]
  labels = List.filled_by(size, _ => choices[rng.below(choices.size)])
  prices = Prices { missing: rng.below(7), stray: rng.below(7), out_of_order: rng.below(5) }
  Case { top, labels, prices }
}

fn random_fields(edit rng: Rng, levels_below: Int) -> List<Shape> {
  var names: List<Text> = ["a", "b", "c", "d", "e"]
  rng.shuffle(edit names)
  names[..1 + rng.below(2 + levels_below)].map(name => {
    least = [0, 0, 1, 1, 2][rng.below(5)]
    most: Int? = if rng.below(4) == 0 { none } else { max(least, 1) + rng.below(3) / 2 }
    is_record = levels_below > 0 and rng.below(3) == 0
    fields = if is_record { random_fields(edit rng, levels_below - 1) } else { [] }
    Shape { name, least, most, fields }
  })
}

// A small schema that's dense with what the search finds hard: nesting, shared labels and maximums.
// Its input is a run of records, of which some share of the values is damaged.
pub fn Case.damaged(seed: u64, size: Size) -> Case {
  var rng = random.new(seed)
  top = Shape { name: "top", least: 0, most: none, fields: few_fields(edit rng, 2 + rng.below(6)) }
  choices = labels_in(top)
  damage = 1 + rng.below(4)
  var labels = List<Text>()
  while labels.size < size {
    for label in well_formed(edit rng, top) {
      labels.push(label)
      if rng.below(6) >= damage { continue }
      match rng.below(9) {
        0..=1 => _ = labels.pop()
        2..=3 => labels.push(label)
        4..=5 => labels.swap(labels.size - 1, max(labels.size - 2 - rng.below(3), 0))
        6..=7 => labels.push(choices[rng.below(choices.size)])
        else => labels.push("junk")
      }
    }
  }

  labels.truncate(size)
  prices = Prices { missing: rng.below(7), stray: rng.below(7), out_of_order: rng.below(4) }
  Case { top, labels, prices }
}

// Makes about this many fields, counting those of subrecords.
fn few_fields(edit rng: Rng, count: Int) -> List<Shape> {
  var names: List<Text> = ["a", "b", "c", "d"], shapes = List<Shape>(), left = count
  rng.shuffle(edit names)
  while left > 0 and names.pop() is some(name) {
    least = [0, 0, 1, 1, 1, 2][rng.below(6)]
    most: Int? = if rng.below(4) == 0 { none } else { max(least, 1) + rng.below(4) / 3 }
    inside = if left > 1 and rng.below(3) == 0 { 1 + rng.below(left - 1) } else { 0 }
    shapes.push(Shape { name, least, most, fields: few_fields(edit rng, inside) })
    left -= 1 + inside
  }

  rng.shuffle(edit shapes)
  shapes
}

fn well_formed(edit rng: Rng, shape: Shape) -> List<Text> {
  if shape.fields.is_empty() { return [shape.name] }

  var labels = List<Text>()
  for field in shape.fields {
    count = field.least + rng.below((field.most else (field.least + 2)) - field.least + 1)
    for _ in 0..count { labels += well_formed(edit rng, field) }
  }

  labels
}

// A test gets 200 runs, and some bugs show in one case of thousands, so a run tries a batch.
pub fn seeds_in(batch: u32, count: u16) -> List<u64> {
  List.filled_by(count, index => u64(batch) * count + u64(index))
}

fn labels_in(shape: Shape) -> List<Text> {
  if shape.fields.is_empty() { [shape.name] } else { shape.fields.flat_map(labels_in) }
}

pub fn Case.schema(self) -> Schema { Schema.new(@top.name, @top.fields.map(field_of)) }

fn field_of(shape: Shape) -> Field {
  least = u32(shape.least)
  occurs: boundaries.Occurs = if shape.most is some(most) {
    :between(least, u32(most))
  } else {
    :at_least(least)
  }

  if shape.fields.is_empty() { return Field.value(shape.name, occurs) }
  Field.record(shape.name, occurs, shape.fields.map(field_of))
}

pub fn Case.input(self) -> List<Labeled> {
  List.filled_by(@labels.size, position => Labeled(@labels[position], "{position}"))
}

pub fn Case.penalties(self) -> Penalties {
  Penalties {
    missing: u32(@prices.missing),
    stray: u32(@prices.stray),
    out_of_order: u32(@prices.out_of_order),
  }
}

pub fn Case.divide(self) -> Division { boundaries.divide(@schema(), @input(), @penalties()) }

// The package's answer, in the model's terms.
pub fn homes_of(division: Division, size: Size) -> List<Home> {
  var homes = List.filled(size, Home())
  for record in division.records { note_homes(record, [], edit homes) }
  homes
}

fn note_homes(record: Record, outer: Home, edit homes: List<Home>) {
  home = outer + [(record.name, record.first)]
  for value in record.values {
    homes[value.position] = home + [(value.label, value.position)]
  }

  for subrecord in record.subrecords { note_homes(subrecord, home, edit homes) }
}

pub fn with_subrecords(records: [Record]) -> List<Record> {
  records.flat_map(record => [record] + with_subrecords(record.subrecords))
}
