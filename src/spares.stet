// Decides which spares are kept, once the search has chosen a division. See costs.stet.
import ./moves { Grammar, Move, Placement }
import ./records { Labeled }
import ./schema { RuleId, Schema }
import ./reasons/progress { Progress, are_allowed, effect_of_closing, effect_of_opening, held }
import ./reasons/settled { are_settled, effect_of_keeping, effect_of_push, filled, start_of }

// What one field of an open record has been given.
data Holding { placed: Size = 0, spare_positions: List<Size> = [] }

// Whether a holding is up to date, after the values that have placements so far.
spec fn Holding.is_current(
  self,
  schema: Schema,
  moves: [Move],
  placements: [Placement?],
  field: RuleId,
) -> Bool {
  filled(schema, moves, placements, placements.size, field) <= @placed
    and every position in @spare_positions {
      start_of(moves, placements.size, schema.at(field).owner) <= position < placements.size
        and moves.get(position) == :spare(field)
    }
}

// While a record is open it has kept no spares, so the search has counted all its values.
spec fn has_counted(
  progress: Progress,
  schema: Schema,
  moves: [Move],
  placements: [Placement?],
  field: RuleId,
) -> Bool {
  not schema.is_for_values(field)
    or filled(schema, moves, placements, placements.size, field)
      <= held(schema, progress.entries, field)
}

// Returns each value's placement, or none for a stray.
pub fn settle(grammar: Grammar, moves: [Move], input: ProofOnly<[Labeled]>) -> List<Placement?> {
  spec schema = grammar.schema
  proved require are_allowed(schema, input, moves)
  claim result.size == moves.size and are_settled(schema, input, moves, result)

  var placements = List<Placement?>()

  // Only one record of each kind is open at a time, so a field's id is enough to find these.
  var holdings = List.filled(grammar.schema.rule_count(), Holding {})
  for position, move in moves {
    spec before = Progress.of(schema, moves[..position])

    invariant placements.size == position and holdings.size == schema.rule_count()
    invariant are_settled(schema, input, moves, placements)
    invariant every field in 1..holdings.size {
      if before.is_open(schema, schema.at(field).owner) {
        holdings[field].is_current(schema, moves, placements, field)
          and has_counted(before, schema, moves, placements, field)
      } else {
        holdings[field].spare_positions.is_empty()
      }
    }

    spec after = Progress.of(schema, moves[..position + 1])
    prove after == before.after(schema, move) and before.allows(schema, input[position].label, move)
    proof effect_of_push(
      schema,
      moves,
      placements,
      if move is :place(placement) { placement } else { none },
    )
    match move {
      :stray => placements.push(none)
      :spare(field) => {
        placements.push(none)
        holdings[field].spare_positions.push(position)
      }
      :place(placement) => {
        proof effect_of_opening(schema, before, placement.opens)
        proof if placement.closes > 0 {
          effect_of_closing(
            schema,
            before.placed(schema, placement),
            placement.field,
            placement.closes,
          )
        }

        placements.push(placement)
        holdings[placement.field].placed += 1
        spec full = before.placed(schema, placement)
        prove every field in 1..holdings.size {
          if full.is_open(schema, schema.at(field).owner) {
            holdings[field].is_current(schema, moves, placements, field)
              and has_counted(full, schema, moves, placements, field)
          } else {
            holdings[field].spare_positions.is_empty()
          }
        }

        closed = placement.closed_records(grammar.schema)
        for done, record in closed {
          invariant placements.size == position + 1 and holdings.size == schema.rule_count()
          invariant are_settled(schema, input, moves, placements)
          invariant every field in 1..holdings.size {
            if full.is_open(schema, schema.at(field).owner)
                and not closed[..done].has(schema.at(field).owner) {
              holdings[field].is_current(schema, moves, placements, field)
                and has_counted(full, schema, moves, placements, field)
            } else {
              holdings[field].spare_positions.is_empty()
            }
          }

          end_record(grammar, record, edit holdings, edit placements, proof_only(moves), input)
        }
      }
    }
  }

  placements
}

// Settles the spares of a record's own fields, and empties its holdings.
fn end_record(
  grammar: Grammar,
  record: RuleId,
  edit holdings: [Holding],
  edit placements: [Placement?],
  moves: ProofOnly<[Move]>,
  input: ProofOnly<[Labeled]>,
) {
  spec schema = grammar.schema
  proved require are_allowed(schema, input, moves) and are_settled(schema, input, moves, placements)
  proved require holdings.size == schema.rule_count()
  proved require every field in 1..holdings.size {
    holdings[field].spare_positions.is_empty()
      or holdings[field].is_current(schema, moves, placements, field)
  }

  claim are_settled(schema, input, moves, placements)
  claim every field in 1..holdings.size {
    if schema.at(field).owner == record {
      holdings[field].spare_positions.is_empty()
    } else {
      holdings[field] == (old holdings)[field]
        and filled(schema, moves, placements, placements.size, field)
          <= filled(schema, moves, old placements, placements.size, field)
    }
  }

  for done, field in grammar.schema.rule(record).fields {
    invariant are_settled(schema, input, moves, placements)
    invariant every other in 1..holdings.size {
      if schema.at(other).owner == record and schema.index_of(other) < done {
        holdings[other].spare_positions.is_empty()
      } else {
        holdings[other] == (old holdings)[other]
          and filled(schema, moves, placements, placements.size, other)
            <= filled(schema, moves, old placements, placements.size, other)
      }
    }

    keep_spares(
      grammar,
      field,
      replace(edit holdings[field], Holding {}),
      edit placements,
      moves,
      input,
    )
  }
}

// Places those of a field's spares that are worth keeping, earliest first.
fn keep_spares(
  grammar: Grammar,
  field: RuleId,
  holding: Holding,
  edit placements: [Placement?],
  moves: ProofOnly<[Move]>,
  input: ProofOnly<[Labeled]>,
) {
  spec schema = grammar.schema
  proved require are_allowed(schema, input, moves) and are_settled(schema, input, moves, placements)
  proved require holding.spare_positions.is_empty()
    or holding.is_current(schema, moves, placements, field)
  claim are_settled(schema, input, moves, placements)
  claim every other in 1..schema.rule_count() {
    other == field
      or filled(schema, moves, placements, placements.size, other)
        <= filled(schema, moves, old placements, placements.size, other)
  }

  limits = grammar.schema.rule(field).limits
  for index, position in holding.spare_positions {
    invariant are_settled(schema, input, moves, placements)
    invariant every other in 1..schema.rule_count() {
      filled(schema, moves, placements, placements.size, other)
        <= filled(schema, moves, old placements, placements.size, other)
          + if other == field { index } else { 0 }
    }

    if grammar.penalties.keeps_spare(limits, holding.placed + index + 1) {
      kept = Placement { field, order: :out_of_order }
      proof effect_of_keeping(schema, input, moves, placements, position, placements.size, kept)
      placements[position] = kept
    }
  }
}
