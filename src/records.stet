// The records that are returned, and how they're built from a division's placements.
import ./moves { Order, Placement }
import ./schema { RuleId, Schema }
import ./ties { Tie, is_tied }

// One value of the input.
pub data Labeled { label: Text, text: Text }

pub fn Labeled.new(take label: Text, take text: Text) -> Labeled { Labeled { label, text } }

// A value, and where it was in the input, counting from 0.
pub data Value { position: Size, label: Text, text: Text }

// A field that's short of its minimum, and by how many.
pub data Missing { name: Text, count: Size }

pub type Record {
  pub readonly name: Text,
  // The positions of its first and last values, counting those of its subrecords.
  pub readonly first: Size,
  pub readonly last: Size,
  pub readonly values: List<Value> = [],
  pub readonly subrecords: List<Record> = [],
  pub readonly missing: List<Missing> = [],
  // The positions of its values, and the first positions of its subrecords, that are out of order.
  pub readonly out_of_order: List<Size> = [],
  // Whether an equally cheap division has no record of this kind that starts at `first`.
  pub readonly is_start_tied: Bool = false,
  // Whether an equally cheap division has no record of this kind that ends at `last`.
  pub readonly is_end_tied: Bool = false,
}

// The text of the record's first value with this label. It doesn't look in subrecords.
pub fn Record.text(self, label: Str) -> Str? {
  (try @values.first_where(value => value.label == label)).text
}

// The texts of all the record's values with this label. It doesn't look in subrecords.
pub fn Record.texts(self, label: Str) -> List<Text> {
  @values.filter(value => value.label == label).map(value => value.text)
}

pub fn Record.subrecords_named(self, name: Str) -> List<Record> {
  @subrecords.filter(subrecord => subrecord.name == name)
}

fn Record.add_value(edit self, take value: Value, order: Order) {
  if order == :out_of_order { @out_of_order.push(value.position) }
  @last = value.position
  @values.push(value)
}

fn Record.add_subrecord(edit self, take subrecord: Record) {
  @last = max(@last, subrecord.last)
  @subrecords.push(subrecord)
}

// Counts what a finished record really holds, without relying on the search's own counts.
fn find_missing(schema: Schema, id: RuleId, record: Record) -> List<Missing> {
  var missing = List<Missing>()
  for field in schema.rule(id).fields {
    rule = schema.rule(field)
    held = if rule.fields.is_empty() {
      record.values.count(value => value.label == rule.name)
    } else {
      record.subrecords.count(subrecord => subrecord.name == rule.name)
    }

    if not rule.limits.allows(held) { panic("no move overfills a field") }
    count = rule.limits.shortfall(held)
    if count > 0 { missing.push(Missing { name: rule.name, count }) }
  }

  missing
}

pub data Assembly {
  records: List<Record> = [],
  strays: List<Value> = [],
  // The records that haven't ended yet, outermost first.
  open: List<Record> = [],
}

// Builds the records. A value that has no placement is stray.
pub fn assemble(
  schema: Schema,
  input: [Labeled],
  placements: [Placement?],
  ties: [Tie],
) -> Assembly {
  var assembly = Assembly {}
  for position, item in input {
    value = Value { position, label: item.label, text: item.text }
    if placements[position] is some(placement) {
      assembly.place(schema, value, placement)
      for id in reverse placement.closed_records(schema) { assembly.close(schema, id, ties) }
    } else {
      assembly.strays.push(value)
    }
  }

  if not assembly.open.is_empty() { panic("a division closes all of its records") }
  assembly
}

fn Assembly.place(edit self, schema: Schema, take value: Value, placement: Placement) {
  position = value.position
  for opening in placement.opens {
    if opening.order == :out_of_order { @open[@open.size - 1].out_of_order.push(position) }
    @open.push(Record { name: schema.rule(opening.record).name, first: position, last: position })
  }

  // The field's first ancestor is the stream, which isn't one of the open records.
  @open[schema.rule(placement.field).ancestors.size - 2].add_value(value, placement.order)
}

fn Assembly.close(edit self, schema: Schema, id: RuleId, ties: [Tie]) {
  var record = @open.pop() else panic("a division only closes records that it has opened")
  record.missing = find_missing(schema, id, record)
  path = schema.path(id)
  record.is_start_tied = is_tied(ties, record.first, :start, path)
  record.is_end_tied = is_tied(ties, record.last, :end, path)
  if @open.is_empty() { @records.push(record) } else { @open[@open.size - 1].add_subrecord(record) }
}
