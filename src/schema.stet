// The user's description of a record, and the numbered form of it that the search works with.

// How many times a field may occur in one record. Both ends of `between` are included.
pub type Occurs = once | optional | any_number | at_least(u32) | between(u32, u32)

// A record is charged for having fewer than `least` of a field, and never has more than `most`.
internal data Limits { least: u32, most: u32? }

internal fn Occurs.limits(self) -> Limits {
  match self {
    :once => Limits { least: 1, most: 1 }
    :optional => Limits { least: 0, most: 1 }
    :any_number => Limits { least: 0, most: none }
    :at_least(least) => Limits { least, most: none }
    :between(least, most) => Limits { least, most }
  }
}

internal fn Limits.allows(self, count: Int) -> Bool {
  if @most is some(most) { count <= most } else { true }
}

internal fn Limits.shortfall(self, count: Size) -> Size { max(Int(@least) - count, 0) }

// One part of a record, which holds either values or subrecords.
pub type Field { internal name: Text, internal occurs: Occurs, internal fields: List<Field>? }

// A record's own fields. A field for values has none.
internal spec fn Field.parts(self) -> [Field] {
  if @fields is some(inner) { inner } else { [] }
}

// Where the field with this name comes in a record's usual order, or -1 if it has none.
internal spec fn Field.index_of(self, name: Str) -> Int {
  @parts().find_where(part => part.name == name) else -1
}

// A field for the values that have exactly this label.
pub fn Field.value(take label: Text, occurs: Occurs) -> Field {
  Field { name: label, occurs, fields: none }
}

// A field for subrecords, whose own fields are given in their usual order.
pub fn Field.record(take name: Text, occurs: Occurs, take fields: List<Field>) -> Field {
  Field { name, occurs, fields }
}

// Each case holds the path of the field at fault, such as "person.address.city".
pub type SchemaError = no_fields(Text) | duplicate_name(Text) | impossible_count(Text)

pub SchemaError is Shown {
  fn text(self) -> Text {
    match self {
      :no_fields(path) => "{path} has no fields"
      :duplicate_name(path) => "{path} is described twice"
      :impossible_count(path) => "{path} needs a maximum of at least 1, and at least its minimum"
    }
  }
}

// A position in a schema's list of rules.
internal type RuleId = Size

// The whole input is treated as a record that's always open. Its one field is the user's record.
internal const stream: RuleId = 0

// A field, with its place in the schema.
internal data Rule {
  name: Text,
  limits: Limits,
  // The record that it's a field of. The stream names itself.
  owner: RuleId,
  // The records that it's inside, from the stream inward.
  ancestors: List<RuleId>,
  // Its own fields, in their usual order. A field for values has none.
  fields: List<RuleId> = [],
  // Its position among the fields of all its ancestors, with the outermost record's first.
  slot: Size,
  // The slot of its own first field.
  first_slot: Size,
  // What the user wrote, which is what `divide` makes its claims about.
  source: ProofOnly<Field>,
}

// A description that has been checked. One schema can divide any number of inputs.
pub type Schema { rules: List<Rule>, fields_by_label: Map<Text, List<RuleId>> }
  // The rules are a tree that mirrors the user's description.
  claim is_tree(@rules) and @rules[stream].source.parts().size == 1
  claim every rule in @rules { rule.fields.size == rule.source.parts().size }
  claim is_indexed(@rules, @fields_by_label)

spec fn is_tree(rules: [Rule]) -> Bool {
  rules.size > 0
    and rules[stream].owner == stream
    and rules[stream].first_slot == 0
    and rules[stream].ancestors.is_empty()
    and (every id in 1..rules.size { is_linked(rules, id) })
    and every id, rule in rules {
      every index, field in rule.fields {
        id < field < rules.size
          and rules[field].owner == id
          and rules[field].slot == rule.first_slot + index
      }
    }
}

// A rule is the one that its owner lists in its slot, and says what its source does.
spec fn is_linked(rules: [Rule], id: Int) -> Bool {
  require 0 <= id < rules.size

  rule = rules[id]
  if rule.owner >= id { return false }
  owner = rules[rule.owner]
  index = rule.slot - owner.first_slot
  rule.ancestors == owner.ancestors + [rule.owner]
    and rule.first_slot == owner.first_slot + owner.source.parts().size
    and 0 <= index < owner.fields.size <= owner.source.parts().size
    and owner.fields[index] == id
    and identical(rule.source, owner.source.parts()[index])
    and owner.source.index_of(rule.name) == index
    and rule.name == rule.source.name
    and rule.limits == rule.source.occurs.limits()
    and rule.limits.allows(max(rule.limits.least, 1))
    and (rule.source.fields is none) == rule.source.parts().is_empty()
}

// Each label leads only to fields for values that have it as their name.
spec fn is_indexed(rules: [Rule], fields_by_label: Map<Text, List<RuleId>>) -> Bool {
  every label, ids in fields_by_label {
    every id in ids {
      0 < id < rules.size and rules[id].name == label and rules[id].source.fields is none
    }
  }
}

// The user's record, as a field of the stream.
pub spec fn Schema.description(self) -> Field { @rules[stream].source.parts()[0] }

// Describes a record by its name and its fields, in their usual order.
pub fn Schema.new(name: Str, take fields: List<Field>) -> Schema fails SchemaError {
  claim if succeeds {
    identical(result.description(), Field.record(name, :any_number, old fields))
  }

  top: List<Field> = [Field.record(name, :any_number, fields)]
  root = Rule {
    name: "",
    limits: Occurs.once.limits(),
    owner: stream,
    ancestors: [],
    slot: 0,
    first_slot: 0,
    source: proof_only(Field.record("", :once, top)),
  }

  var draft = Draft { rules: [root] }
  draft.add_fields(stream, top)
  Schema { rules: draft.rules, fields_by_label: draft.fields_by_label }
}

// A schema in which some records don't have all their fields yet.
data Draft { rules: List<Rule>, fields_by_label: Map<Text, List<RuleId>> = Map() }

fn Draft.add_fields(edit self, owner: RuleId, fields: [Field]) fails SchemaError {
  proved require is_tree(@rules) and is_indexed(@rules, @fields_by_label)
  proved require owner == @rules.size - 1 and @rules[owner].fields.is_empty()
  proved require identical(@rules[owner].source.parts(), fields)
  claim if succeeds { is_tree(@rules) and is_indexed(@rules, @fields_by_label) }
  claim @rules.size > owner and identical(@rules[owner].source, old @rules[owner].source)
  claim every id in 0..owner { identical(@rules[id], (old @rules)[id]) }
  claim if succeeds {
    every id in owner..@rules.size { @rules[id].fields.size == @rules[id].source.parts().size }
  }

  var names = Set<Text>()
  for index, field in fields {
    invariant is_tree(@rules) and is_indexed(@rules, @fields_by_label)
    invariant @rules.size > owner and identical(@rules[owner].source, old @rules[owner].source)
    invariant @rules[owner].fields.size == index
    invariant every id in 0..owner { identical(@rules[id], (old @rules)[id]) }
    invariant every id in owner + 1..@rules.size {
      @rules[id].fields.size == @rules[id].source.parts().size
    }

    invariant every earlier in 0..index { names.has(fields[earlier].name) }

    id = @rules.size
    limits = field.occurs.limits()
    first_slot = @rules[owner].first_slot
    @rules.push(Rule {
      name: field.name,
      limits,
      owner,
      ancestors: @rules[owner].ancestors + [owner],
      slot: first_slot + index,
      first_slot: first_slot + fields.size,
      source: proof_only(field),
    })

    @rules[owner].fields.push(id)

    // A record's contents are looked up by name, so two fields can't share one.
    path = path_of(@rules, id).join(".")
    if names.has(field.name) { fail :duplicate_name(path) }
    if not limits.allows(max(limits.least, 1)) { fail :impossible_count(path) }
    names.add(field.name)

    if field.fields is some(inner) {
      if inner.is_empty() { fail :no_fields(path) }
      @add_fields(id, inner)
    } else {
      @fields_by_label.get_or_insert(field.name, []).push(id)
    }
  }
}

internal fn Schema.rule(self, id: RuleId) -> read Rule { @rules[id] }

internal fn Schema.rule_count(self) -> Size { @rules.size }

// The fields that a value with this label could go in.
internal fn Schema.fields_for(self, label: Str) -> [RuleId] { @fields_by_label.get(label) else [] }

// The names that lead to a field, starting with that of the user's record.
internal fn Schema.path(self, id: RuleId) -> List<Text> { path_of(@rules, id) }

// The kind of record that has this path.
internal fn Schema.record_at(self, path: [Text]) -> RuleId? {
  var id = stream
  for name in path {
    id = try @rules[id].fields.first_where(field => @rules[field].name == name)
  }

  if id == stream or @rules[id].fields.is_empty() { none } else { id }
}

fn path_of(rules: [Rule], id: RuleId) -> List<Text> {
  (rules[id].ancestors[1..] + [id]).map(step => rules[step].name)
}

// A rule, for proofs. It has a value for any id, so that a claim needn't test that first.
internal spec fn Schema.at(self, id: Int) -> Rule {
  if 0 <= id < @rules.size { @rules[id] } else { @rules[stream] }
}

internal spec fn Schema.has_field(self, id: Int) -> Bool { 0 < id < @rules.size }

internal spec fn Schema.is_for_values(self, id: Int) -> Bool { @at(id).source.fields is none }

internal spec fn Schema.takes_label(self, id: Int, label: Str) -> Bool {
  @has_field(id) and @is_for_values(id) and @at(id).name == label
}

internal spec fn Schema.has_room(self, id: Int, count: Int) -> Bool {
  if @at(id).limits.most is some(most) { count <= most } else { true }
}

// Where a field comes in its record's usual order.
internal spec fn Schema.index_of(self, id: Int) -> Int {
  @at(id).slot - @at(@at(id).owner).first_slot
}

// Whether a rule is that record, or is inside it at any depth.
internal spec fn Schema.is_within(self, id: Int, record: Int) -> Bool {
  decreases max(id, 0)
  claim if result { record <= id }

  id == record or (@has_field(id) and @is_within(@at(id).owner, record))
}

// The stream, the records that lead from it to a rule, and that rule.
internal spec fn Schema.lineage(self, id: Int) -> [Int] { @at(id).ancestors + [id] }

// Each rule in a lineage is at its own depth, and they're the rules that its last is within.
internal proof fn lineage_encloses(schema: Schema, id: Int) {
  require 0 <= id < schema.rule_count()
  decreases id

  spec lineage = schema.lineage(id)
  claim every depth, record in lineage {
    schema.is_within(id, record) and 0 <= record and schema.at(record).ancestors.size == depth
  }

  claim every record in lineage { record == id or not schema.is_for_values(record) }
  claim every record in 0..schema.rule_count() {
    if schema.is_within(id, record) { lineage.get(schema.at(record).ancestors.size) == record }
  }

  if id > 0 { lineage_encloses(schema, schema.at(id).owner) }
}

internal proof fn ancestors_enclose(schema: Schema, id: RuleId, record: RuleId) {
  require id < schema.rule_count()
  decreases id
  claim schema.is_within(id, record) == (id == record or schema.at(id).ancestors.has(record))

  if id > 0 { ancestors_enclose(schema, schema.at(id).owner, record) }
}

// A rule's ancestors are records, each inside those before it.
internal proof fn ancestors_are_linked(schema: Schema, id: Int, level: Int) {
  require 0 <= level < schema.at(id).ancestors.size
  decreases max(id, 0)

  spec ancestors = schema.at(id).ancestors
  claim ancestors[level] < schema.rule_count() and not schema.is_for_values(ancestors[level])
  claim schema.at(ancestors[level]).ancestors == ancestors[..level]

  if level < ancestors.size - 1 { ancestors_are_linked(schema, schema.at(id).owner, level) }
}

// The slots of a record's fields come after those of the records around it.
internal proof fn slots_are_nested(schema: Schema, id: Int, record: Int) {
  require schema.is_within(id, record), id != record
  decreases max(id, 0)
  claim schema.at(record).first_slot + schema.at(record).fields.size <= schema.at(id).first_slot

  if schema.at(id).owner != record { slots_are_nested(schema, schema.at(id).owner, record) }
}
