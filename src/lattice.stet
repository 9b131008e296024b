// The divisions that a search has kept, as a graph in which each path is one division.
import ./automaton { Action }
import ./costs { Score }
import ./moves { Grammar, Move }
import ./schema { RuleId }

// A move, from a state before its value to a state after it. States are numbered afresh after
// each value, and every path starts from state 0.
pub data Edge { from: Size, to: Size, action: Size }

pub data Lattice {
  // One for each value.
  layers: List<List<Edge>> = [],
  actions: List<Action> = [],
  // In this many layers from the start, every path goes all the way through.
  swept: Size = 0,
}

// The moves that the value at this position makes, on any path.
pub fn Lattice.moves_at(self, position: Size) -> Set<Move> {
  Set.of(@layers[position].map(edge => @actions[edge.action].move))
}

// Drops the edges that don't lead to any of these states after the last value.
pub fn Lattice.keep_paths_to(edit self, take targets: Set<Size>) {
  for position in reverse 0..@layers.size {
    kept = @layers[position].filter(edge => targets.has(edge.to))

    // Stopping here keeps repeated sweeps from going over the whole input each time.
    if position < @swept and kept.size == @layers[position].size { break }
    targets = Set.of(kept.map(edge => edge.from))
    @layers[position] = kept
  }

  @swept = @layers.size
}

// A swap that's still to come, and how many values its field is given from here on, counting it.
data Promise { field: RuleId, placed: Size }

// Drops the paths on which a swap has no spare to swap with. A state may be on both kinds of path,
// so this works backward, and makes a copy of it for each list of promises that it has to keep.
pub fn Lattice.drop_impossible_swaps(edit self, grammar: Grammar) {
  last_layer = @layers.last() else return
  var later = Map<Size, List<(List<Promise>, Size)>>()
  later[last_layer[0].to] = [([], 0)]
  for position in reverse 0..@layers.size {
    var copies = Map<(Size, List<Promise>), Size>(), edges = List<Edge>()
    for edge in @layers[position] {
      for (promises, to) in later.get(edge.to) else [] {
        earlier = promises_before(grammar, @actions[edge.action].move, promises) else continue
        from = copies.get_or_insert((edge.from, earlier), copies.size)
        edges.push(Edge { from, to, action: edge.action })
      }
    }

    @layers[position] = edges
    later.clear()
    for (state, promises), number in copies {
      later.get_or_insert(state, []).push((promises, number))
    }
  }

  @drop_unreachable()
}

// Returns none if the move takes the place that a promised swap needs.
fn promises_before(grammar: Grammar, move: Move, take promises: List<Promise>) -> List<Promise>? {
  :place(placement) = move else return promises
  if placement.is_swap { promises.push(Promise { field: placement.field, placed: 0 }) }
  if edit promises.first_where(other => other.field == placement.field) is some(promise) {
    promise.placed += 1
    limits = grammar.schema.rule(promise.field).limits
    if not grammar.penalties.keeps_spare(limits, promise.placed) { return none }
  }

  for opening in placement.opens {
    promises.retain(promise => grammar.schema.rule(promise.field).owner != opening.record)
  }

  promises
}

fn Lattice.drop_unreachable(edit self) {
  var reached = Set.of([Size(0)])
  for edit layer in @layers {
    layer.retain(edge => reached.has(edge.from))
    reached = Set.of(layer.map(edge => edge.to))
  }
}

pub data Route { moves: List<Move>, cost: i128 }

// The path with the best score. Of several, it's the one whose earliest moves are preferred.
//
// It has no swaps, since keeping the earlier value is always as cheap.
pub fn Lattice.preferred_route(self) -> Route {
  last_layer = @layers.last() else return Route { moves: [], cost: 0 }

  // Work backward, noting each state's best edge and the score from there to the end.
  var choices = List<List<Size>>(), ahead = Map.of_pairs([(last_layer[0].to, Score {})])
  for layer in reverse @layers {
    var best = Map<Size, (Score, Size)>()
    for index, edge in layer {
      action = @actions[edge.action]
      if action.move is :place(placement) and placement.is_swap { continue }
      rest = ahead.get(edge.to) else continue
      score = action.score.plus(rest)
      edit choice = best.get_or_insert(edge.from, (score, index))
      rival = @actions[layer[choice.1].action].move
      if (score, action.move.preference()) < (choice.0, rival.preference()) {
        choice = (score, index)
      }
    }

    ahead = Map.of_pairs(best.map((id, choice) => (id, choice.0)))
    choices.push(best.map((_, choice) => choice.1))
  }

  choices.reverse()
  var route = Route { moves: [], cost: 0 }, at: Size = 0
  for position, layer in @layers {
    index = choices[position].first_where(index => layer[index].from == at)
      else panic("a path with no swaps reaches the end")
    action = @actions[layer[index].action]
    route.moves.push(action.move)
    route.cost += action.score.cost
    at = layer[index].to
  }

  route
}
