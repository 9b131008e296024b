// A bug here seldom changes a cheapest division, so these tests settle any moves that the grammar
// allows, at any cost.
import random
import ../tests/cases { Case, seeds_in, with_subrecords }
import ../tests/helpers { all_steps, random_roles, unlimited }
import ./costs { Score }
import ./moves { State }
import ./records { Assembly, assemble }

data Walk { moves: List<Move> = [], score: Score = Score {} }

// Takes a random step for each label, but no impossible swaps, and ends where the last record does.
fn random_walk(seed: u64, grammar: Grammar, labels: [Text]) -> Walk {
  var rng = random.new(seed), state = State.between_records()
  var walk = Walk {}, finished = Walk {}
  var placed = List.filled(grammar.schema.rule_count(), 0)
  roles = random_roles(seed, grammar, labels.size)
  for position, label in labels {
    // Most steps close a record, so an even choice would leave few long enough to fill up.
    may_close = rng.below(5) == 0
    steps = all_steps(grammar, state, label, roles[position]).filter(step => {
      :place(placement) = step.move else return true
      (not placement.is_swap or placed[placement.field] < placement.last_rank)
        and (may_close or placement.closes == 0)
    })

    // A held value may have nowhere to go.
    step = rng.choice(steps)
      else rng.choice(all_steps(grammar, state, label, :stray))
      else panic("every value can be stray")
    if step.move is :place(placement) {
      placed[placement.field] += 1
      for record in placement.closed_records(grammar.schema) {
        for field in grammar.schema.rule(record).fields { placed[field] = 0 }
      }
    }

    walk.moves.push(step.move)
    walk.score = walk.score.plus(step.score)
    state = step.state
    if state == State.between_records() { finished = walk }
  }

  finished
}

fn settled_records(grammar: Grammar, input: [Labeled], moves: [Move]) -> Assembly {
  var budget = unlimited()
  placements = settle(grammar, moves, proof_only(input))
  assemble(grammar.schema, input, placements, [], edit budget, proof_only(moves))
}

test "settled records have just the faults that their moves were charged for" (batch: u32) {
  set_time_limit(120s)
  has_pins = each(false, true)
  for seed in seeds_in(batch, 20) {
    case = Case.damaged(seed, 60)
    schema = case.schema()
    grammar = Grammar { schema, penalties: case.penalties(), has_pins }
    Walk { moves, score } = random_walk(seed, grammar, case.labels)
    assembly = settled_records(grammar, case.input()[..moves.size], moves)

    records = with_subrecords(assembly.records)
    missing = records.sum(record => record.missing.sum(field => field.count))
    out_of_order = records.sum(record => record.out_of_order.size)
    strays = assembly.strays.size
    expect score == Score {
      cost: case.prices.missing * missing
        + case.prices.stray * strays
        + case.prices.out_of_order * out_of_order,
      strays,
      records: records.size,
      out_of_order,
    }

    expect strays - moves.count(move => move == :stray)
      == moves.count(move => move is :place(placement) and placement.is_displacing)
  }
}
