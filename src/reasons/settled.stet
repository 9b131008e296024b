// What it means for spares to have been settled without breaking a rule, for proofs.
import ../moves { Move, Placement }
import ../records { Labeled }
import ../schema { RuleId, Schema }
import ./progress { Progress, are_allowed, effect_of_closing, effect_of_opening }

// Where the last record of this kind was opened, among the moves before `end`.
pub spec fn start_of(moves: [Move], end: Int, record: Int) -> Int {
  decreases max(end, 0)
  claim 0 <= result and (result == 0 or result < end <= moves.size)

  move = moves.get(end - 1) else return 0
  if move is :place(placement) and placement.opens_record(record) { return end - 1 }
  start_of(moves, end - 1, record)
}

pub spec fn is_in(placement: Placement?, field: Int) -> Bool {
  placement is some(chosen) and chosen.field == field
}

// How many of the values before `end` are in a field, since its record was last opened.
pub spec fn filled(
  schema: Schema,
  moves: [Move],
  placements: [Placement?],
  end: Int,
  field: Int,
) -> Int {
  if end < 0 or end > placements.size { return 0 }
  placements[start_of(moves, end, schema.at(field).owner)..end].count(
    placement => is_in(placement, field)
  )
}

// The placements so far follow the moves, and overfill no field.
pub spec fn are_settled(
  schema: Schema,
  input: [Labeled],
  moves: [Move],
  placements: [Placement?],
) -> Bool {
  follow_moves(schema, input, moves, placements) and keep_limits(schema, moves, placements)
}

// No field is ever given more values than it has room for.
spec fn keep_limits(schema: Schema, moves: [Move], placements: [Placement?]) -> Bool {
  every end in 0..=placements.size {
    every field in 1..schema.rule_count() {
      schema.has_room(field, filled(schema, moves, placements, end, field))
    }
  }
}

// Each value is where its move put it, or is stray, or is a spare that's out of order in an open
// record.
spec fn follow_moves(
  schema: Schema,
  input: [Labeled],
  moves: [Move],
  placements: [Placement?],
) -> Bool {
  placements.size <= moves.size == input.size and every position, outcome in placements {
    if moves[position] is :place(placement) {
      outcome == placement
    } else {
      if outcome is some(kept) {
        moves[position] is :spare(_)
          and can_keep(schema, input[position].label, moves[..position], kept)
      }
    }
  }
}

// Whether a value with this label could be kept as a spare, after these moves.
pub spec fn can_keep(schema: Schema, label: Str, earlier: [Move], kept: Placement) -> Bool {
  kept.opens.is_empty()
    and kept.closes == 0
    and kept.order == :out_of_order
    and Progress.of(schema, earlier).allows(schema, label, :spare(kept.field))
}

// A count only grows until its record is opened again.
pub proof fn counts_only_grow(
  schema: Schema,
  moves: [Move],
  placements: [Placement?],
  end: Size,
  field: RuleId,
) {
  require end <= placements.size <= moves.size

  spec owner = schema.at(field).owner
  claim every earlier in start_of(moves, end, owner) + 1..=end {
    start_of(moves, earlier, owner) == start_of(moves, end, owner)
      and filled(schema, moves, placements, earlier, field)
        <= filled(schema, moves, placements, end, field)
  }
}

// What adding the next value's placement does to the counts.
pub proof fn effect_of_push(
  schema: Schema,
  moves: [Move],
  placements: [Placement?],
  next: Placement?,
) {
  require placements.size < moves.size

  spec (size, longer) = (placements.size, placements + [next])
  claim every end in 0..=size {
    every field in 1..schema.rule_count() {
      filled(schema, moves, longer, end, field) == filled(schema, moves, placements, end, field)
    }
  }

  claim every field in 1..schema.rule_count() {
    filled(schema, moves, longer, size + 1, field)
      == Int(is_in(next, field))
        + if moves[size] is :place(placement) and placement.opens_record(schema.at(field).owner) {
          0
        } else {
          filled(schema, moves, placements, size, field)
        }
  }
}

// The same, for a placement that's in the list already.
pub proof fn effect_of_next(schema: Schema, moves: [Move], placements: [Placement?], at: Size) {
  require at < placements.size <= moves.size
  claim every field in 1..schema.rule_count() {
    filled(schema, moves, placements, at + 1, field)
      == Int(is_in(placements[at], field))
        + if moves[at] is :place(placement) and placement.opens_record(schema.at(field).owner) {
          0
        } else {
          filled(schema, moves, placements, at, field)
        }
  }
}

// A spare can be kept in a field that has room at the end of its record.
pub proof fn effect_of_keeping(
  schema: Schema,
  input: [Labeled],
  moves: [Move],
  placements: [Placement?],
  at: Size,
  end: Size,
  kept: Placement,
) {
  require are_settled(schema, input, moves, placements), end == placements.size
  require start_of(moves, end, schema.at(kept.field).owner) <= at < end
  require moves[at] is :spare(_), can_keep(schema, input[at].label, moves[..at], kept)
  require schema.has_room(kept.field, filled(schema, moves, placements, end, kept.field) + 1)

  spec changed = placements.with_item_at(at, kept)
  claim are_settled(schema, input, moves, changed)
  claim every field in 1..schema.rule_count() {
    filled(schema, moves, changed, end, field)
      <= filled(schema, moves, placements, end, field) + Int(field == kept.field)
  }

  counts_only_grow(schema, moves, placements, end, kept.field)
}
