// Which moves break no rule of the schema, for proofs.
//
// A State forgets all that it can, so that the search has few of them. A Progress forgets nothing.
// The search is proved to choose only moves that a Progress allows, and the records that are built
// from such moves are proved to fit the schema.
import ../moves { Move, Opening, Order, Placement }
import ../records { Labeled }
import ../schema { RuleId, Schema, ancestors_are_linked, stream }

// A value or a subrecord that has been given a place in a field.
pub spec data Entry { field: Int, order: Order }

pub spec data Progress { innermost: Int = stream, entries: List<Entry> = [] }

// How many entries a field has had since its record was last opened.
pub spec fn held(schema: Schema, entries: [Entry], field: Int) -> Int {
  claim result >= 0

  last = entries.last() else return 0
  if last.field == schema.at(field).owner { return 0 }
  held(schema, entries[..entries.size - 1], field) + Int(last.field == field)
}

// The index of the last field that a record has filled in order, since it was last opened.
pub spec fn reached(schema: Schema, entries: [Entry], record: Int) -> Int {
  last = entries.last() else return 0
  if last.field == record { return 0 }
  if last.order == :in_order and schema.at(last.field).owner == record {
    return schema.index_of(last.field)
  }

  reached(schema, entries[..entries.size - 1], record)
}

pub spec fn Progress.can_enter(self, schema: Schema, field: Int, order: Order) -> Bool {
  schema.has_field(field)
    and schema.at(field).owner == @innermost
    and schema.has_room(field, held(schema, @entries, field) + 1)
    and (order == :out_of_order or reached(schema, @entries, @innermost) <= schema.index_of(field))
}

pub spec fn Progress.entered(self, schema: Schema, field: Int, order: Order) -> Progress {
  Progress {
    innermost: if schema.is_for_values(field) { @innermost } else { field },
    entries: @entries + [Entry { field, order }],
  }
}

pub spec fn Progress.can_open(self, schema: Schema, opens: [Opening]) -> Bool {
  last = opens.last() else return true
  earlier = opens[..opens.size - 1]
  @can_open(schema, earlier)
    and not schema.is_for_values(last.record)
    and @opened(schema, earlier).can_enter(schema, last.record, last.order)
}

pub spec fn Progress.opened(self, schema: Schema, opens: [Opening]) -> Progress {
  last = opens.last() else return self
  @opened(schema, opens[..opens.size - 1]).entered(schema, last.record, last.order)
}

// Ending a record changes no count. Those start again when the next one of its kind opens.
pub spec fn Progress.closed(self, schema: Schema, count: Int) -> Progress {
  claim result.entries == @entries

  if count <= 0 { return self }
  before = @closed(schema, count - 1)
  Progress { ..before, innermost: schema.at(before.innermost).owner }
}

// Just after a placement's value has gone in, and before it closes anything.
pub spec fn Progress.placed(self, schema: Schema, placement: Placement) -> Progress {
  @opened(schema, placement.opens).entered(schema, placement.field, placement.order)
}

// Whether a placement's field has room for it, once it has opened its records.
pub spec fn Progress.has_room_for(self, schema: Schema, placement: Placement) -> Bool {
  entries = @opened(schema, placement.opens).entries
  schema.has_room(placement.field, held(schema, entries, placement.field) + 1)
}

// A pin can place a value wherever a spare could go, if there's room.
pub spec fn Progress.can_hold(self, schema: Schema, placement: Placement) -> Bool {
  placement.is_like_spare()
    and schema.is_within(@innermost, schema.at(placement.field).owner)
    and @has_room_for(schema, placement)
}

// Whether a value with this label may make this move.
pub spec fn Progress.allows(self, schema: Schema, label: Str, move: Move) -> Bool {
  match move {
    :place(placement) => schema.takes_label(placement.field, label)
      and @can_open(schema, placement.opens)
      and (@opened(schema, placement.opens).can_enter(schema, placement.field, placement.order)
        or @can_hold(schema, placement))
      and placement.closes < schema.at(placement.field).ancestors.size
    :spare(field) =>
      schema.takes_label(field, label) and schema.is_within(@innermost, schema.at(field).owner)
    :stray => true
  }
}

// A spare isn't counted here, since whether it's kept is settled later.
pub spec fn Progress.after(self, schema: Schema, move: Move) -> Progress {
  :place(placement) = move else return self
  @placed(schema, placement).closed(schema, placement.closes)
}

pub spec fn Progress.of(schema: Schema, moves: [Move]) -> Progress {
  last = moves.last() else return Progress {}
  Progress.of(schema, moves[..moves.size - 1]).after(schema, last)
}

// Each value has a move, which is allowed after those before it.
pub spec fn are_allowed(schema: Schema, input: [Labeled], moves: [Move]) -> Bool {
  moves.size == input.size and every position, move in moves {
    Progress.of(schema, moves[..position]).allows(schema, input[position].label, move)
  }
}

pub spec fn Progress.is_open(self, schema: Schema, record: Int) -> Bool {
  schema.is_within(@innermost, record)
}

// `can_open` and `opened`, one record at a time.
pub proof fn each_can_open(schema: Schema, before: Progress, opens: [Opening], index: Int) {
  require before.can_open(schema, opens), 0 <= index < opens.size

  spec (now, next) = (before.opened(schema, opens[..index]), opens[index])
  claim now.can_enter(schema, next.record, next.order) and not schema.is_for_values(next.record)
  claim before.opened(schema, opens[..index + 1]) == now.entered(schema, next.record, next.order)

  if index < opens.size - 1 {
    each_can_open(schema, before, opens[..opens.size - 1], index)
  }
}

// What opening some records does to the open ones, and to the counts of values.
pub proof fn effect_of_opening(schema: Schema, before: Progress, opens: [Opening]) {
  require before.can_open(schema, opens)

  spec after = before.opened(schema, opens)
  claim every opening in opens { not before.is_open(schema, opening.record) }
  claim every record: RuleId {
    after.is_open(schema, record)
      == (before.is_open(schema, record) or opens.any(opening => opening.record == record))
  }

  claim every field: RuleId {
    if schema.is_for_values(field) {
      held(schema, after.entries, field)
        == if opens.any(opening => opening.record == schema.at(field).owner) {
          0
        } else {
          held(schema, before.entries, field)
        }
    }
  }

  if not opens.is_empty() { effect_of_opening(schema, before, opens[..opens.size - 1]) }
}

// Closing records leaves one of a field's ancestors innermost, and just those outside it open.
pub proof fn effect_of_closing(schema: Schema, before: Progress, field: RuleId, count: Int) {
  spec ancestors = schema.at(field).ancestors
  spec after = before.closed(schema, count)

  require schema.has_field(field), before.innermost == schema.at(field).owner
  require 0 <= count < ancestors.size
  decreases count

  claim after.entries == before.entries and after.innermost == ancestors[ancestors.size - 1 - count]
  claim every record: RuleId {
    after.is_open(schema, record)
      == (before.is_open(schema, record) and not ancestors[ancestors.size - count..].has(record))
  }

  if count > 0 {
    effect_of_closing(schema, before, field, count - 1)
    ancestors_are_linked(schema, field, ancestors.size - count)
  }
}
