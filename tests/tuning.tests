// The model can only try short inputs, so this tries the search's shortcuts on longer ones.
import ../src/moves { Grammar, Move }
import ../src/search { Tuning }
import ./cases { Case }

// The moves that each value makes in any of the cheapest divisions.
fn cheapest_moves(case: Case, tuning: Tuning) -> List<Set<Move>> {
  schema = case.schema()
  grammar = Grammar { schema, penalties: case.penalties() }
  lattice = search.cheapest_divisions(grammar, case.input(), tuning)
  lattice.layers.map(layer => Set.of(layer.map(edge => edge.move)))
}

test "dropping beaten states loses no cheapest division" (seed: u64) {
  set_time_limit(120s)
  case = Case(seed, 16)
  expect cheapest_moves(case, Tuning {})
    == cheapest_moves(case, Tuning { drops_beaten_states: false })
}
