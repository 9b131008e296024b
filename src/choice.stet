// Chooses a move for each value, and finds the ties.
import ./budget { Budget }
import ./lattice { Route }
import ./moves { Grammar }
import ./pins { Demands }
import ./records { Labeled }
import ./search
import ./ties { Tie, find_ties }
import ./reasons/progress { are_allowed }

pub data Choice { route: Route, ties: List<Tie>, skipped: List<Size> = [] }

pub fn choose(grammar: Grammar, input: [Labeled], demands: Demands, edit budget: Budget) -> Choice {
  claim if succeeds {
    are_allowed(grammar.schema, input, result.route.moves) and result.skipped.is_empty()
  }

  paths = search.cheapest_divisions(grammar, input, demands, edit budget)
  route = paths.lattice.preferred_route(grammar, edit budget, proof_only(input))
  ties = find_ties(grammar.schema, paths, route.moves, edit budget)
  Choice { route, ties }
}
