// The divisions that a search has kept, as a graph in which each path is one division.
import ./automaton { Action }
import ./costs { Score }
import ./moves { Grammar, Move }

// A move, from a state before its value to a state after it. States are numbered afresh after
// each value, and every path starts from state 0.
pub data Edge { from: Size, to: Size, action: Size }

pub data Lattice {
  // One for each value.
  layers: List<List<Edge>> = [],
  actions: List<Action> = [],
  // In this many layers from the start, every path goes all the way through.
  swept: Size = 0,
}

// The moves that the value at this position makes, on any path.
pub fn Lattice.moves_at(self, position: Size) -> Set<Move> {
  Set.of(@layers[position].map(edge => @actions[edge.action].move))
}

// Drops the edges that don't lead to any of these states after the last value.
pub fn Lattice.keep_paths_to(edit self, take targets: Set<Size>) {
  for position in reverse 0..@layers.size {
    kept = @layers[position].filter(edge => targets.has(edge.to))

    // Stopping here keeps repeated sweeps from going over the whole input each time.
    if position < @swept and kept.size == @layers[position].size { break }
    targets = Set.of(kept.map(edge => edge.from))
    @layers[position] = kept
  }

  @swept = @layers.size
}

// Drops each swap that has no spare to swap with on any path, and the edges that only it led to.
pub fn Lattice.drop_impossible_swaps(edit self, grammar: Grammar) {
  // For each state and field, the fewest values that any path has placed in its open record.
  var fewest = Map<Size, List<Size>>()
  fewest[0] = List.filled(grammar.schema.rule_count(), Size(0))
  for edit layer in @layers {
    var next = Map<Size, List<Size>>(), possible = List<Edge>()
    for edge in layer {
      before = fewest.get(edge.from) else continue
      after = placed_after(grammar, before, @actions[edge.action].move) else continue
      edit known = next.get_or_insert(edge.to, after)
      for field, count in after { known[field] = min(known[field], count) }
      possible.push(edge)
    }

    (layer, fewest) = (possible, next)
  }

  @swept = 0
}

// How many values each field has had placed after a move, or none if it's an impossible swap.
fn placed_after(grammar: Grammar, take placed: List<Size>, move: Move) -> List<Size>? {
  :place(placement) = move else return placed
  placed[placement.field] += 1
  limits = grammar.schema.rule(placement.field).limits
  if placement.is_swap and not grammar.penalties.keeps_spare(limits, placed[placement.field]) {
    return none
  }

  for record in placement.closed_records(grammar.schema) {
    for field in grammar.schema.rule(record).fields { placed[field] = 0 }
  }

  placed
}

pub data Route { moves: List<Move>, cost: i128 }

// The path with the best score. Of several, it's the one whose earliest moves are preferred.
//
// It has no swaps, since a swap may be possible on only some of the paths that lead to it. Keeping
// the earlier value is always as cheap, so there is such a path.
pub fn Lattice.preferred_route(self) -> Route {
  last_layer = @layers.last() else return Route { moves: [], cost: 0 }

  // Work backward, noting each state's best edge and the score from there to the end.
  var choices = List<List<Size>>(), ahead = Map.of_pairs([(last_layer[0].to, Score {})])
  for layer in reverse @layers {
    var best = Map<Size, (Score, Size)>()
    for index, edge in layer {
      action = @actions[edge.action]
      if action.move is :place(placement) and placement.is_swap { continue }
      rest = ahead.get(edge.to) else continue
      score = action.score.plus(rest)
      edit choice = best.get_or_insert(edge.from, (score, index))
      rival = @actions[layer[choice.1].action].move
      if (score, action.move.preference()) < (choice.0, rival.preference()) {
        choice = (score, index)
      }
    }

    ahead = Map.of_pairs(best.map((id, choice) => (id, choice.0)))
    choices.push(best.map((_, choice) => choice.1))
  }

  choices.reverse()
  var route = Route { moves: [], cost: 0 }, at: Size = 0
  for position, layer in @layers {
    index = choices[position].first_where(index => layer[index].from == at)
      else panic("a path with no swaps reaches the end")
    action = @actions[layer[index].action]
    route.moves.push(action.move)
    route.cost += action.score.cost
    at = layer[index].to
  }

  route
}
