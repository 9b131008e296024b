// The user's description of a record, and the numbered form of it that the search works with.

// How many times a field may occur in one record. Both ends of `between` are included.
pub type Occurs = once | optional | any_number | at_least(u32) | between(u32, u32)

// A record is charged for having fewer than `least` of a field, and never has more than `most`.
internal data Limits { least: u32, most: u32? }

fn Occurs.limits(self) -> Limits {
  match self {
    :once => Limits { least: 1, most: 1 }
    :optional => Limits { least: 0, most: 1 }
    :any_number => Limits { least: 0, most: none }
    :at_least(least) => Limits { least, most: none }
    :between(least, most) => Limits { least, most }
  }
}

internal fn Limits.allows(self, count: Int) -> Bool {
  if @most is some(most) { count <= most } else { true }
}

internal fn Limits.shortfall(self, count: Size) -> Size { max(Int(@least) - count, 0) }

// One part of a record, which holds either values or subrecords.
pub type Field { name: Text, occurs: Occurs, fields: List<Field>? }

// A field for the values that have exactly this label.
pub fn Field.value(take label: Text, occurs: Occurs) -> Field {
  Field { name: label, occurs, fields: none }
}

// A field for subrecords, whose own fields are given in their usual order.
pub fn Field.record(take name: Text, occurs: Occurs, take fields: List<Field>) -> Field {
  Field { name, occurs, fields }
}

// Each case holds the path of the field at fault, such as "person.address.city".
pub type SchemaError = no_fields(Text) | duplicate_name(Text) | impossible_count(Text)

pub SchemaError is Shown {
  fn text(self) -> Text {
    match self {
      :no_fields(path) => "{path} has no fields"
      :duplicate_name(path) => "{path} is described twice"
      :impossible_count(path) => "{path} needs a maximum of at least 1, and at least its minimum"
    }
  }
}

// A position in a schema's list of rules.
internal type RuleId = Size

// The whole input is treated as a record that's always open. Its one field is the user's record.
internal const stream: RuleId = 0

// A field, with its place in the schema.
internal data Rule {
  name: Text,
  limits: Limits,
  // The records that it's inside, from the stream inward.
  ancestors: List<RuleId>,
  // Its own fields, in their usual order. A field for values has none.
  fields: List<RuleId> = [],
  // Its position among the fields of all its ancestors, with the outermost record's first.
  slot: Size,
}

// The record that this is a field of.
internal fn Rule.owner(self) -> RuleId { @ancestors.last() else panic("the stream has no owner") }

// A description that has been checked. One schema can divide any number of inputs.
pub type Schema { rules: List<Rule>, fields_by_label: Map<Text, List<RuleId>> }

// Describes a record by its name and its fields, in their usual order.
pub fn Schema.new(name: Str, take fields: List<Field>) -> Schema fails SchemaError {
  root = Rule { name: "", limits: Occurs.once.limits(), ancestors: [], slot: 0 }
  var schema = Schema { rules: [root], fields_by_label: Map() }
  schema.add_fields(stream, [Field.record(name, :any_number, fields)], 0)
  schema
}

fn Schema.add_fields(edit self, owner: RuleId, fields: [Field], first_slot: Size)
    fails SchemaError {
  var names = Set<Text>()
  for index, field in fields {
    id = @rules.size
    limits = field.occurs.limits()
    ancestors = @rules[owner].ancestors + [owner]
    @rules.push(Rule { name: field.name, limits, ancestors, slot: first_slot + index })
    @rules[owner].fields.push(id)

    // A record's contents are looked up by name, so two fields can't share one.
    path = @path(id).join(".")
    if names.has(field.name) { fail :duplicate_name(path) }
    if not limits.allows(max(limits.least, 1)) { fail :impossible_count(path) }
    names.add(field.name)

    if field.fields is some(inner) {
      if inner.is_empty() { fail :no_fields(path) }
      @add_fields(id, inner, first_slot + fields.size)
    } else {
      @fields_by_label.get_or_insert(field.name, []).push(id)
    }
  }
}

internal fn Schema.rule(self, id: RuleId) -> read Rule { @rules[id] }

internal fn Schema.rule_count(self) -> Size { @rules.size }

// The fields that a value with this label could go in.
internal fn Schema.fields_for(self, label: Str) -> [RuleId] { @fields_by_label.get(label) else [] }

// The names that lead to a field, starting with that of the user's record.
internal fn Schema.path(self, id: RuleId) -> List<Text> {
  (@rules[id].ancestors[1..] + [id]).map(step => @rules[step].name)
}
