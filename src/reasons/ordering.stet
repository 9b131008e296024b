// Why the open records are in order, apart from what they list as out of order. For proofs.
import ../fit {
  Member, are_in_order_but_for, is_listed, lists_interruptions, lists_out_of_order, members_of,
}
import ../moves { Opening, Order }
import ../records { Record, Value }
import ../schema { Field, RuleId, Schema, lineage_encloses }
import ./progress { Progress, reached }

// Each open record is in order so far, counting its open subrecord.
pub spec fn keep_order(open: [Record], schema: Schema, progress: Progress) -> Bool {
  kinds = schema.lineage(progress.innermost)
  kinds.size == open.size + 1 and every depth, record in open {
    id = kinds[depth + 1]
    is_in_order(
      record,
      schema.at(id).source,
      reached(schema, progress.entries, id),
      child_at(open, schema, kinds, depth),
    )
  }
}

// The open subrecord of the record at this depth, if it has one.
pub spec fn child_at(open: [Record], schema: Schema, kinds: [Int], depth: Int) -> Member? {
  Member {
    position: (try open.get(depth + 1)).first,
    rank: schema.index_of(try kinds.get(depth + 2)),
  }
}

// `reach` is the rank of the last field that was filled in order.
pub spec fn is_in_order(record: Record, kind: Field, reach: Int, child: Member?) -> Bool {
  opaque
  members = members_of(record, kind) + if child is some(inner) { [inner] } else { [] }
  are_in_order_but_for(members, record.out_of_order)
    and (every member in members {
      member.rank <= reach or is_listed(member, record.out_of_order)
    })
    and lists_interruptions(record)
    and if child is some(inner) {
      every value in record.values {
        value.position < inner.position or record.out_of_order.has(value.position)
      }
    }
}

// Whether all that a record holds comes before a position.
pub spec fn is_before(record: Record, position: Int) -> Bool {
  (every value in record.values { value.position < position })
    and every inner in record.subrecords { inner.last < position }
}

// A record's out_of_order list, after it has been given a member.
pub spec fn with_mark(listed: [Size], position: Size, order: Order) -> [Size] {
  if order == :out_of_order { listed + [position] } else { listed }
}

// The next four lemmas are about one record, and the rest about all the open ones.
proof fn order_after_value(
  record: Record,
  next: Record,
  kind: Field,
  reach: Int,
  child: Member?,
  value: Value,
  order: Order,
) {
  spec rank = kind.index_of(value.label)

  require is_in_order(record, kind, reach, child), is_before(record, value.position)
  require if child is some(inner) { inner.position < value.position and order == :out_of_order }
  require order == :out_of_order or reach <= rank
  require next.values == record.values + [value], next.subrecords == record.subrecords
  require next.out_of_order == with_mark(record.out_of_order, value.position, order)

  claim is_in_order(next, kind, if order == :in_order { rank } else { reach }, child)

  pending: [Member] = if child is some(inner) { [inner] } else { [] }
  adding_a_member(
    members_of(record, kind) + pending,
    members_of(next, kind) + pending,
    record.out_of_order,
    reach,
    value.position,
    rank,
    order,
  )
}

proof fn adding_a_member(
  members: [Member],
  more: [Member],
  listed: [Size],
  reach: Int,
  position: Size,
  rank: Int,
  order: Order,
) {
  spec new = Member { position, rank }
  spec marked = with_mark(listed, position, order)

  require are_in_order_but_for(members, listed), order == :out_of_order or reach <= rank
  require every member in members {
    member.position < position
      and more.has(member)
      and (member.rank <= reach or is_listed(member, listed))
  }

  require more.has(new), every member in more { member == new or members.has(member) }

  claim are_in_order_but_for(more, marked)
  claim every member in more {
    member.rank <= (if order == :in_order { rank } else { reach }) or is_listed(member, marked)
  }
}

proof fn order_after_opening(
  record: Record,
  next: Record,
  kind: Field,
  reach: Int,
  position: Size,
  rank: Int,
  order: Order,
) {
  spec child = Member { position, rank }

  require is_in_order(record, kind, reach, none), is_before(record, position)
  require order == :out_of_order or reach <= rank
  require next.values == record.values, next.subrecords == record.subrecords
  require next.out_of_order == with_mark(record.out_of_order, position, order)

  claim is_in_order(next, kind, if order == :in_order { rank } else { reach }, child)

  adding_a_member(
    members_of(record, kind),
    members_of(next, kind) + [child],
    record.out_of_order,
    reach,
    position,
    rank,
    order,
  )
}

proof fn order_after_nesting(record: Record, next: Record, kind: Field, reach: Int, inner: Record) {
  spec child = Member { position: inner.first, rank: kind.index_of(inner.name) }

  require is_in_order(record, kind, reach, child)
  require next.values == record.values, next.subrecords == record.subrecords + [inner]
  require next.out_of_order == record.out_of_order

  claim is_in_order(next, kind, reach, none)

  prove members_of(next, kind) == members_of(record, kind) + [child]
}

// Whether two records have the same contents, apart from the marks on them.
spec fn is_marked_copy(next: Record, record: Record, listed: [Size]) -> Bool {
  next.first == record.first
    and next.values == record.values
    and next.subrecords == record.subrecords
    and next.out_of_order == listed
}

// Opening a record, as a member of the innermost one.
pub proof fn opening_keeps_order(
  schema: Schema,
  before: Progress,
  earlier: [Record],
  open: [Record],
  opening: Opening,
  position: Size,
) {
  spec after = before.entered(schema, opening.record, opening.order)
  spec size = earlier.size

  require keep_order(earlier, schema, before),
    every record in earlier { is_before(record, position) }
  require before.can_enter(schema, opening.record, opening.order),
    not schema.is_for_values(opening.record)
  require open.size == size + 1, every depth in 0..size - 1 { open[depth] == earlier[depth] }
  require size == 0
    or is_marked_copy(
      open[size - 1],
      earlier[size - 1],
      with_mark(earlier[size - 1].out_of_order, position, opening.order),
    )
  require open[size].first == position,
    open[size].values.is_empty(),
    open[size].subrecords.is_empty(),
    open[size].out_of_order.is_empty()

  claim keep_order(open, schema, after)

  lineage_encloses(schema, before.innermost)

  if size > 0 {
    order_after_opening(
      earlier[size - 1],
      open[size - 1],
      schema.at(before.innermost).source,
      reached(schema, before.entries, before.innermost),
      position,
      schema.index_of(opening.record),
      opening.order,
    )
  }
}

// Adding a value to any open record. Only the innermost can take it in order.
pub proof fn adding_keeps_order(
  schema: Schema,
  before: Progress,
  earlier: [Record],
  open: [Record],
  field: RuleId,
  value: Value,
  order: Order,
) {
  spec owner = schema.at(field).owner
  spec target = schema.at(field).ancestors.size - 2

  require keep_order(earlier, schema, before), before.allows(schema, value.label, :spare(field))
  require not schema.is_for_values(before.innermost)
  require before.innermost < schema.rule_count(), open.size == earlier.size, 0 <= target < open.size
  require order == :out_of_order or before.can_enter(schema, field, order)
  require is_before(earlier[target], value.position)
  require if earlier.get(target + 1) is some(child) { child.first < value.position }
  require every depth in 0..open.size { depth == target or open[depth] == earlier[depth] }
  require open[target].first == earlier[target].first,
    open[target].subrecords == earlier[target].subrecords
  require open[target].values == earlier[target].values + [value]
  require open[target].out_of_order
    == with_mark(earlier[target].out_of_order, value.position, order)

  claim keep_order(open, schema, before.entered(schema, field, order))
  claim if order == :out_of_order { keep_order(open, schema, before) }

  lineage_encloses(schema, before.innermost)
  kinds = schema.lineage(before.innermost)
  prove kinds[target + 1] == owner and every record in kinds { record != field }

  prove every depth in 0..open.size {
    child_at(open, schema, kinds, depth) == child_at(earlier, schema, kinds, depth)
  }

  order_after_value(
    earlier[target],
    open[target],
    schema.at(owner).source,
    reached(schema, before.entries, owner),
    child_at(earlier, schema, kinds, target),
    value,
    order,
  )
}

// A record with no open subrecord already has what `fits` asks of its order.
pub proof fn innermost_is_in_order(
  schema: Schema,
  before: Progress,
  open: [Record],
  record: Record,
) {
  spec kind = schema.at(before.innermost).source

  require keep_order(open, schema, before), open.size > 0
  require is_marked_copy(record, open[open.size - 1], open[open.size - 1].out_of_order)

  claim lists_out_of_order(record, kind)
}

// Closing the innermost record, and adding it to the one around it.
pub proof fn closing_keeps_order(
  schema: Schema,
  before: Progress,
  earlier: [Record],
  open: [Record],
  inner: Record,
) {
  spec (size, rule) = (open.size, schema.at(before.innermost))

  require keep_order(earlier, schema, before), schema.has_field(before.innermost)
  require earlier.size == size + 1, inner.first == earlier[size].first, inner.name == rule.name
  require every depth in 0..size - 1 { open[depth] == earlier[depth] }
  require if size > 0 {
    open[size - 1].first == earlier[size - 1].first
      and open[size - 1].values == earlier[size - 1].values
      and open[size - 1].subrecords == earlier[size - 1].subrecords + [inner]
      and open[size - 1].out_of_order == earlier[size - 1].out_of_order
  }

  claim keep_order(open, schema, before.closed(schema, 1))

  prove schema.lineage(before.innermost) == schema.lineage(rule.owner) + [before.innermost]
  if size > 0 {
    order_after_nesting(
      earlier[size - 1],
      open[size - 1],
      schema.at(rule.owner).source,
      reached(schema, before.entries, rule.owner),
      inner,
    )
  }
}
