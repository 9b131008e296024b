// What's true of the open records while they're being built, for proofs.
import ../fit {
  count_in, ends_with_member, fits, has_fields_for_values, keeps_maximums, lists_missing,
  lists_out_of_order, starts_with_member,
}
import ../moves { Move, Placement }
import ../records { Labeled, Record, Value }
import ../schema { RuleId, Schema, lineage_encloses }
import ./progress { Progress, are_allowed, effect_of_opening, held }
import ./settled { are_settled, effect_of_next, filled }

// The open records are those that the progress says, and could each come to fit its description.
pub spec fn follow(open: [Record], schema: Schema, progress: Progress) -> Bool {
  kinds = schema.lineage(progress.innermost)
  0 <= progress.innermost < schema.rule_count()
    and not schema.is_for_values(progress.innermost)
    and kinds.size == open.size + 1
    and every depth, record in open {
      is_building(record, schema, progress, kinds[depth + 1], kinds.get(depth + 2) else -1)
    }
}

// `child` is the field of the subrecord that's open, which the record doesn't hold yet, or else -1.
pub spec fn is_building(
  record: Record,
  schema: Schema,
  progress: Progress,
  id: Int,
  child: Int,
) -> Bool {
  kind = schema.at(id).source
  record.name == kind.name
    and has_fields_for_values(record, kind)
    and (every inner in record.subrecords {
      kind.parts().get(kind.index_of(inner.name)) is some(field) and fits(inner, field)
    })
    and every field in 1..schema.rule_count() {
      if schema.at(field).owner == id and not schema.is_for_values(field) {
        count = count_in(record, schema.at(field).source) + Int(field == child)
        count <= held(schema, progress.entries, field) and schema.has_room(field, count)
      }
    }
}

// Each of the outermost `count` records has its first value, or its open subrecord has.
pub spec fn have_begun(open: [Record], count: Int) -> Bool {
  every depth, record in open {
    depth >= count
      or starts_with_member(record)
      or (open.get(depth + 1) is some(child) and child.first == record.first)
  }
}

// The open records have no more values than the placements before `end` give them.
pub spec fn are_counted(
  open: [Record],
  schema: Schema,
  innermost: Int,
  moves: [Move],
  placements: [Placement?],
  end: Int,
) -> Bool {
  every depth, record in open {
    every field in 1..schema.rule_count() {
      if schema.lineage(innermost).get(depth + 1) == schema.at(field).owner
          and schema.is_for_values(field) {
        count_in(record, schema.at(field).source) <= filled(schema, moves, placements, end, field)
      }
    }
  }
}

pub spec fn has_room_for_values(record: Record, schema: Schema, id: Int) -> Bool {
  every field in 1..schema.rule_count() {
    if schema.at(field).owner == id and schema.is_for_values(field) {
      schema.has_room(field, count_in(record, schema.at(field).source))
    }
  }
}

// The records have the values that they had, and the one at that depth has one more.
pub spec fn have_gained(open: [Record], earlier: [Record], value: Value, target: Int) -> Bool {
  earlier.size <= open.size and every depth, record in open {
    record.values
      == (if depth < earlier.size { earlier[depth].values } else { [] })
        + if depth == target { [value] } else { [] }
  }
}

// Adding a value where its placement says keeps the records' counts within the placements'.
pub proof fn counts_keep_up(
  schema: Schema,
  input: [Labeled],
  moves: [Move],
  placements: [Placement?],
  value: Value,
  earlier: [Record],
  open: [Record],
) {
  spec at = value.position

  require are_allowed(schema, input, moves), are_settled(schema, input, moves, placements)
  require at < placements.size, value.label == input[at].label

  spec before = Progress.of(schema, moves[..at])

  require follow(earlier, schema, before),
    are_counted(earlier, schema, before.innermost, moves, placements, at)
  require placements[at] is some(placement)
    and have_gained(open, earlier, value, schema.at(placement.field).ancestors.size - 2)
    and follow(open, schema, before.opened(schema, placement.opens))

  claim placements[at] is some(placement)
    and are_counted(
      open,
      schema,
      before.opened(schema, placement.opens).innermost,
      moves,
      placements,
      at + 1,
    )

  effect_of_next(schema, moves, placements, at)
  if placements[at] is some(placement) {
    opened = before.opened(schema, placement.opens)
    prove before.can_open(schema, placement.opens)
      and opened.allows(schema, value.label, :spare(placement.field))
    effect_of_opening(schema, before, placement.opens)
    lineage_encloses(schema, before.innermost)
    lineage_encloses(schema, opened.innermost)
    prove every depth in 0..earlier.size {
      schema.lineage(opened.innermost)[depth + 1] == schema.lineage(before.innermost)[depth + 1]
    }
  }
}

// A record fits its description once it has no open subrecord, and lists what it's missing.
pub proof fn finished_record_fits(schema: Schema, progress: Progress, id: RuleId, record: Record) {
  spec kind = schema.at(id).source

  require id < schema.rule_count(), not schema.is_for_values(id), lists_missing(record, kind)
  require lists_out_of_order(record, kind), starts_with_member(record)
  require is_building(record, schema, progress, id, -1), has_room_for_values(record, schema, id)

  claim fits(record, kind)

  prove every index, part in kind.parts() {
    field = schema.at(id).fields[index]
    identical(schema.at(field).source, part) and schema.has_room(field, count_in(record, part))
  }

  prove keeps_maximums(record, kind) and ends_with_member(record)
}

// A record can take its open subrecord, once that fits.
pub proof fn effect_of_nesting(
  schema: Schema,
  progress: Progress,
  child: RuleId,
  inner: Record,
  outer: Record,
) {
  spec id = schema.at(child).owner

  require schema.has_field(child), fits(inner, schema.at(child).source)
  require is_building(outer, schema, progress, id, child)

  claim every record: Record {
    if record.name == outer.name
        and record.values == outer.values
        and record.subrecords == outer.subrecords + [inner] {
      is_building(record, schema, progress, id, -1)
    }
  }
}
