// Decides which spares are kept, once the search has chosen a division. See costs.stet.
import ./moves { Grammar, Move, Placement }
import ./schema { RuleId, Schema }

// What one field of an open record has been given.
data Holding { placed: Size = 0, spare_positions: List<Size> = [] }

// Returns each value's placement, or none for a stray.
pub fn settle(grammar: Grammar, moves: [Move]) -> List<Placement?> {
  var placements = List<Placement?>()

  // Only one record of each kind is open at a time, so a field's id is enough to find these.
  var holdings = List.filled(grammar.schema.rule_count(), Holding {})
  for position, move in moves {
    match move {
      :stray => placements.push(none)
      :spare(field) => {
        placements.push(none)
        holdings[field].spare_positions.push(position)
      }
      :place(placement) => {
        placements.push(placement)
        holdings[placement.field].placed += 1
        for record in placement.closed_records(grammar.schema) {
          for field in grammar.schema.rule(record).fields {
            keep_spares(grammar, field, replace(edit holdings[field], Holding {}), edit placements)
          }
        }
      }
    }
  }

  prefer_earlier_spares(grammar.schema, moves, edit placements)
  placements
}

// Places those of a field's spares that are worth keeping, earliest first.
fn keep_spares(grammar: Grammar, field: RuleId, holding: Holding, edit placements: [Placement?]) {
  limits = grammar.schema.rule(field).limits
  for index, position in holding.spare_positions {
    if grammar.penalties.keeps_spare(limits, holding.placed + index + 1) {
      placements[position] = Placement { field, order: :out_of_order }
    }
  }
}

// Where two open records share a label, one may have dropped a spare while the other kept a later
// one. A spare costs the same anywhere in its record, so this keeps the earlier one instead.
fn prefer_earlier_spares(schema: Schema, moves: [Move], edit placements: [Placement?]) {
  var starts = List.filled(schema.rule_count(), 0), dropped = Map<Text, List<Size>>()
  for position, move in moves {
    match move {
      :stray => {}
      :place(placement) => for opening in placement.opens { starts[opening.record] = position }
      :spare(field) => {
        rule = schema.rule(field)
        edit strays = dropped.get_or_insert(rule.name, [])
        strays.push(position)
        if placements[position] is not none {
          earliest = strays.remove(strays.partition_point(stray => stray < starts[rule.owner]))
          placements.swap(earliest, position)
        }
      }
    }
  }
}
