// The records that are returned, and how they're built from a division's placements.
import ./budget { Budget, name_bytes }
import ./fit { fits, shortfalls }
import ./moves { Move, Order, Placement }
import ./schema { RuleId, Schema, lineage_encloses }
import ./ties { Tie, is_tied }
import ./reasons/building {
  are_counted, counts_keep_up, effect_of_nesting, finished_record_fits, follow, has_room_for_values,
  have_begun, have_gained,
}
import ./reasons/ordering {
  adding_keeps_order, closing_keeps_order, innermost_is_in_order, keep_order, opening_keeps_order,
}
import ./reasons/progress { Progress, are_allowed, each_can_open, effect_of_closing }
import ./reasons/settled { are_settled, effect_of_next }

// One value of the input.
pub data Labeled { label: Text, text: Text }

pub fn Labeled.new(take label: Text, take text: Text) -> Labeled { Labeled { label, text } }

// A value, and where it was in the input, counting from 0.
pub data Value { position: Size, label: Text, text: Text }

// A field that's short of its minimum, and by how many.
pub data Missing { name: Text, count: Size }

pub type Record {
  pub readonly name: Text,
  // The positions of its first and last values, counting those of its subrecords.
  pub readonly first: Size,
  pub readonly last: Size,
  pub readonly values: List<Value> = [],
  pub readonly subrecords: List<Record> = [],
  pub readonly missing: List<Missing> = [],
  // The positions of its values, and the first positions of its subrecords, that are out of order.
  pub readonly out_of_order: List<Size> = [],
  // Whether an equally cheap division has no record of this kind that starts at `first`.
  pub readonly is_start_tied: Bool = false,
  // Whether an equally cheap division has no record of this kind that ends at `last`.
  pub readonly is_end_tied: Bool = false,
}
  // A record's contents are in input order, and lie between its first and last positions.
  claim @first <= @last
  claim values_ascend(@values) and records_ascend(@subrecords)
  claim every value in @values { @first <= value.position <= @last }
  claim every subrecord in @subrecords { @first <= subrecord.first and subrecord.last <= @last }
  // It ends where it starts, until it's given something that ends later.
  claim @last == @first
    or @values.any(value => value.position == @last)
    or @subrecords.any(inner => inner.last == @last)

pub spec fn values_ascend(values: [Value]) -> Bool {
  every i in 1..values.size { values[i - 1].position < values[i].position }
}

// Each record ends before the next one starts.
pub spec fn records_ascend(records: [Record]) -> Bool {
  every i in 1..records.size { records[i - 1].last < records[i].first }
}

// How many times a value appears in these records, at any depth.
pub spec fn times_held(records: [Record], value: Value) -> Int {
  records.sum(record => times_held_by(record, value))
}

pub spec fn times_held_by(record: Record, value: Value) -> Int {
  record.values.count_of(value)
    + record.subrecords.sum(subrecord => times_held_by(subrecord, value))
}

// This is 1 if the input has that label and text at that position, and otherwise 0.
pub spec fn times_given(input: [Labeled], value: Value) -> Int {
  item = input.get(value.position) else return 0
  if item.label == value.label and item.text == value.text { 1 } else { 0 }
}

// The text of the record's first value with this label. It doesn't look in subrecords.
pub fn Record.text(self, label: Str) -> Str? {
  (try @values.first_where(value => value.label == label)).text
}

// The texts of all the record's values with this label. It doesn't look in subrecords.
pub fn Record.texts(self, label: Str) -> List<Text> {
  @values.filter(value => value.label == label).map(value => value.text)
}

pub fn Record.subrecords_named(self, name: Str) -> List<Record> {
  @subrecords.filter(subrecord => subrecord.name == name)
}

const record_bytes = 160

// The bytes of a record apart from its values and subrecords, which have their own.
fn Record.bytes(self) -> Int {
  record_bytes + name_bytes(@name) + @missing.sum(field => 64 + name_bytes(field.name))
}

fn Record.add_value(edit self, take value: Value, order: Order) {
  proved require @last <= value.position
  proved require every earlier in @values { earlier.position < value.position }

  if order == :out_of_order { @out_of_order.push(value.position) }
  @last = value.position
  @values.push(value)
}

spec fn Record.can_take(self, subrecord: Record) -> Bool {
  @first <= subrecord.first and all_end_before(@subrecords, subrecord.first)
}

spec fn all_end_before(records: [Record], position: Int) -> Bool {
  every record in records { record.last < position }
}

fn Record.add_subrecord(edit self, take subrecord: Record) {
  proved require @can_take(subrecord)
  claim every value: Value {
    times_held_by(self, value)
      == times_held_by(old self, value) + times_held_by(old subrecord, value)
  }

  @last = max(@last, subrecord.last)
  @subrecords.push(subrecord)
}

// Counts what a finished record really holds, without relying on the search's own counts.
fn find_missing(schema: Schema, id: RuleId, record: Record) -> List<Missing> {
  spec fields = schema.at(id).source.parts()
  claim result.map(field => (field.name, Int(field.count))) == shortfalls(record, fields)

  var missing = List<Missing>()
  for done, field in schema.rule(id).fields {
    invariant missing.map(short => (short.name, Int(short.count)))
      == shortfalls(record, fields[..done])

    rule = schema.rule(field)
    held = if rule.fields.is_empty() {
      record.values.count(value => value.label == rule.name)
    } else {
      record.subrecords.count(subrecord => subrecord.name == rule.name)
    }

    count = rule.limits.shortfall(held)
    if count > 0 { missing.push(Missing { name: rule.name, count }) }
  }

  missing
}

pub data Assembly {
  records: List<Record> = [],
  strays: List<Value> = [],
  // The records that haven't ended yet, outermost first.
  open: List<Record> = [],
}

// Each open record could be closed without breaking the order.
spec fn Assembly.is_ordered(self) -> Bool {
  records_ascend(@records)
    and (@open.is_empty() or all_end_before(@records, @open[0].first))
    and every i in 1..@open.size { @open[i - 1].can_take(@open[i]) }
}

spec fn Assembly.ends_before(self, position: Int) -> Bool {
  all_end_before(@records, position) and all_end_before(@open, position)
}

spec fn Assembly.times_placed(self, value: Value) -> Int {
  times_held(@records, value) + times_held(@open, value)
}

// The finished records fit their description, and the open ones are on their way to it.
spec fn Assembly.is_at(self, schema: Schema, progress: Progress) -> Bool {
  (every record in @records { fits(record, schema.description()) })
    and follow(@open, schema, progress)
    and keep_order(@open, schema, progress)
    and have_begun(@open, @open.size)
}

// Builds the records. A value that has no placement is stray. The placements are settled from
// `moves`, which only the proof needs.
pub fn assemble(
  schema: Schema,
  input: [Labeled],
  placements: [Placement?],
  ties: [Tie],
  edit budget: Budget,
  moves: ProofOnly<[Move]>,
) -> Assembly {
  proved require are_allowed(schema, input, moves) and are_settled(schema, input, moves, placements)
  proved require placements.size == moves.size
  claim if succeeds {
    every record in result.records { fits(record, schema.description()) }
  }

  claim if succeeds {
    records_ascend(result.records) and values_ascend(result.strays)
  }

  claim if succeeds {
    every value: Value {
      times_held(result.records, value) + result.strays.count_of(value) == times_given(input, value)
    }
  }

  claim if succeeds {
    every position, move in moves {
      if move == :stray {
        any stray in result.strays { stray.position == position }
      }
    }
  }

  var assembly = Assembly {}
  for position, item in input {
    spec before = Progress.of(schema, moves[..position])

    invariant assembly.is_at(schema, before)
    invariant are_counted(assembly.open, schema, before.innermost, moves, placements, position)
    invariant assembly.is_ordered() and assembly.ends_before(position)

    invariant every at in 0..position {
      if moves[at] == :stray {
        any stray in assembly.strays { stray.position == at }
      }
    }

    // This is why the strays stay in input order.
    invariant every stray in assembly.strays { stray.position < position }
    invariant every other: Value {
      assembly.times_placed(other) + assembly.strays.count_of(other)
        == if other.position < position { times_given(input, other) } else { 0 }
    }

    value = Value { position, label: item.label, text: item.text }
    proof effect_of_next(schema, moves, placements, position)
    if placements[position] is some(placement) {
      spec earlier = assembly.open
      spec full = if moves[position] is :place(_) {
        before.placed(schema, placement)
      } else {
        before
      }

      assembly.place(schema, value, placement, proof_only(before))
      proof counts_keep_up(schema, input, moves, placements, value, earlier, assembly.open)
      for closed in 0..placement.closes {
        spec now = full.closed(schema, closed)

        invariant assembly.is_at(schema, now)
        invariant are_counted(assembly.open, schema, now.innermost, moves, placements, position + 1)

        proof effect_of_closing(schema, full, placement.field, closed)
        ancestors = schema.rule(placement.field).ancestors
        bytes =
          assembly.close(schema, ancestors[ancestors.size - 1 - closed], ties, proof_only(now))
        budget.charge(:lasting, bytes)
      }
    } else {
      assembly.strays.push(value)
    }
  }

  if not assembly.open.is_empty() { panic("a division closes all of its records") }
  assembly
}

fn Assembly.place(
  edit self,
  schema: Schema,
  value: Value,
  placement: Placement,
  before: ProofOnly<Progress>,
) {
  spec opened = before.opened(schema, placement.opens)
  proved require @is_ordered() and @ends_before(value.position)
  proved require @is_at(schema, before) and before.can_open(schema, placement.opens)
  proved require opened.allows(schema, value.label, :spare(placement.field))
  proved require opened.can_enter(schema, placement.field, placement.order)
    or (placement.opens.is_empty() and placement.order == :out_of_order)
  claim @is_at(schema, before.placed(schema, placement))

  // A spare is placed here too, but a Progress doesn't count it.
  claim if placement.order == :out_of_order { @is_at(schema, opened) }
  claim follow(@open, schema, opened)
  claim have_gained(@open, old @open, value, schema.at(placement.field).ancestors.size - 2)
  claim @is_ordered() and @ends_before(value.position + 1) and @strays == old @strays
  claim every other: Value {
    @times_placed(other) == (old self).times_placed(other) + Int(other == value)
  }

  position = value.position
  for done, opening in placement.opens {
    spec now = before.opened(schema, placement.opens[..done])

    invariant follow(@open, schema, now) and have_gained(@open, old @open, value, -1)
    invariant keep_order(@open, schema, now)
    invariant if done == 0 {
      @open == old @open
    } else {
      @open.last()?.first == position and have_begun(@open, @open.size - 1)
    }

    invariant every record in @open {
      all_end_before(record.subrecords, position)
        and every earlier in record.values { earlier.position < position }
    }

    invariant every other: Value { times_held(@open, other) == times_held(old @open, other) }

    proof each_can_open(schema, before, placement.opens, done)
    proof lineage_encloses(schema, now.innermost)
    spec earlier_open = @open
    if opening.order == :out_of_order { @open[@open.size - 1].out_of_order.push(position) }
    @open.push(Record { name: schema.rule(opening.record).name, first: position, last: position })
    proof opening_keeps_order(schema, now, earlier_open, @open, opening, position)
  }

  proof lineage_encloses(schema, opened.innermost)
  spec earlier_open = @open

  // The field's first ancestor is the stream, which isn't one of the open records.
  @open[schema.rule(placement.field).ancestors.size - 2].add_value(value, placement.order)
  proof adding_keeps_order(
    schema, opened, earlier_open, @open, placement.field, value, placement.order,
  )
}

// Finishes the innermost open record, and returns its bytes.
fn Assembly.close(
  edit self,
  schema: Schema,
  id: RuleId,
  ties: [Tie],
  before: ProofOnly<Progress>,
) -> Int {
  proved require @is_ordered() and @is_at(schema, before) and id == before.innermost
  proved require if @open.last() is some(record) { has_room_for_values(record, schema, id) }
  claim @is_at(schema, before.closed(schema, 1)) and @open.size == old @open.size - 1
  claim every depth, record in @open { record.values == (old @open)[depth].values }
  claim @is_ordered() and @strays == old @strays
  claim every position: Int {
    if (old self).ends_before(position) { @ends_before(position) }
  }

  claim every value: Value { @times_placed(value) == (old self).times_placed(value) }

  var record = @open.pop() else panic("a division only closes records that it has opened")
  record.missing = find_missing(schema, id, record)
  path = schema.path(id)
  record.is_start_tied = is_tied(ties, record.first, :start, path)
  record.is_end_tied = is_tied(ties, record.last, :end, path)
  proof {
    lineage_encloses(schema, id)
    innermost_is_in_order(schema, before, old @open, record)
    finished_record_fits(schema, before, id, record)
    if @open.last() is some(outer) { effect_of_nesting(schema, before, id, record, outer) }
  }

  // A list of subrecords has room for up to one more for each after its first.
  has_sibling = @open.last() is some(outer) and not outer.subrecords.is_empty()
  bytes = record.bytes() + if has_sibling { record_bytes } else { 0 }

  spec finished = record
  if @open.is_empty() { @records.push(record) } else { @open[@open.size - 1].add_subrecord(record) }
  proof closing_keeps_order(schema, before, old @open, @open, finished)
  bytes
}
