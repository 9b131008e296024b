// Finds the cheapest divisions, as shortest paths through the states that the values lead to.
import ./costs { Score }
import ./moves { Grammar, Move, State }
import ./records { Labeled }

// A move, from a state before its value to a state after it. States are numbered afresh after
// each value.
pub data Edge { from: Size, to: Size, move: Move, score: Score }

// For each value, the moves that it makes in the cheapest divisions. Each path is one of those.
pub data Lattice { layers: List<List<Edge>> = [] }

// A state's number, and the lowest cost of reaching it.
data Node { id: Size, cost: i128 }

type Frontier = Map<State, Node>

// These change how much time and memory a search takes, but never its answer.
pub data Tuning { drops_beaten_states: Bool = true }

pub fn cheapest_divisions(
  grammar: Grammar,
  input: [Labeled],
  tuning: Tuning = Tuning {},
) -> Lattice {
  var lattice = Lattice {}
  var frontier = Map.of_pairs([(State.between_records(), Node { id: 0, cost: 0 })])
  for item in input {
    lattice.layers.push(advance(grammar, edit frontier, item.label, tuning))
  }

  finish = Set.of([between_records(frontier).id])
  lattice.keep_paths_to(copy finish)
  lattice.drop_impossible_swaps(grammar)
  lattice.keep_paths_to(finish)
  lattice
}

fn between_records(frontier: Frontier) -> Node {
  frontier.get(State.between_records()) else panic("every value can be stray")
}

// Moves the frontier past one value, and returns the cheapest edges into each new state.
fn advance(grammar: Grammar, edit frontier: Frontier, label: Str, tuning: Tuning) -> List<Edge> {
  var next = Frontier(), arrivals = List<List<Edge>>()
  for state, source in frontier {
    for step in grammar.steps(state, label) {
      cost = source.cost + step.score.cost
      edit target = next.get_or_insert(step.state, Node { id: arrivals.size, cost })
      if target.id == arrivals.size { arrivals.push([]) }
      if cost > target.cost { continue }
      if cost < target.cost { arrivals[target.id].clear() }
      target.cost = cost
      edge = Edge { from: source.id, to: target.id, move: step.move, score: step.score }
      arrivals[target.id].push(edge)
    }
  }

  frontier = next.filter((state, node) => {
    not (tuning.drops_beaten_states and is_beaten(grammar, next, state, node.cost))
  })

  frontier.values().flat_map(node => arrivals[node.id])
}

// Whether no cheapest division goes through a state. One that could only tie isn't beaten, since
// ties have to be marked.
fn is_beaten(grammar: Grammar, frontier: Frontier, state: State, cost: i128) -> Bool {
  grammar.splits(state).any(split => {
    frontier.get(split.state) is some(rival) and rival.cost + split.most_added < cost
  })
}

// Drops the edges that don't lead to any of these states after the last value.
fn Lattice.keep_paths_to(edit self, take targets: Set<Size>) {
  for position in reverse 0..@layers.size {
    @layers[position] = @layers[position].filter(edge => targets.has(edge.to))
    targets = Set.of(@layers[position].map(edge => edge.from))
  }
}

// Drops each swap that has no spare to swap with on any path, and the edges that only it led to.
fn Lattice.drop_impossible_swaps(edit self, grammar: Grammar) {
  // For each state and field, the fewest values that any path has placed in its open record.
  var fewest = Map<Size, List<Size>>()
  fewest[0] = List.filled(grammar.schema.rule_count(), Size(0))
  for edit layer in @layers {
    var next = Map<Size, List<Size>>(), possible = List<Edge>()
    for edge in layer {
      before = fewest.get(edge.from) else continue
      after = placed_after(grammar, before, edge.move) else continue
      edit known = next.get_or_insert(edge.to, after)
      for field, count in after { known[field] = min(known[field], count) }
      possible.push(edge)
    }

    (layer, fewest) = (possible, next)
  }
}

// How many values each field has had placed after a move, or none if it's an impossible swap.
fn placed_after(grammar: Grammar, take placed: List<Size>, move: Move) -> List<Size>? {
  :place(placement) = move else return placed
  placed[placement.field] += 1
  limits = grammar.schema.rule(placement.field).limits
  if placement.is_swap and not grammar.penalties.keeps_spare(limits, placed[placement.field]) {
    return none
  }

  for record in placement.closed_records(grammar.schema) {
    for field in grammar.schema.rule(record).fields { placed[field] = 0 }
  }

  placed
}

pub data Route { moves: List<Move>, cost: i128 }

// The path with the best score. Of several, it's the one whose earliest moves are preferred.
//
// It has no swaps, since a swap may be possible on only some of the paths that lead to it. Keeping
// the earlier value is always as cheap, so there is such a path.
pub fn Lattice.preferred_route(self) -> Route {
  last_layer = @layers.last() else return Route { moves: [], cost: 0 }

  // Work backward, noting each state's best edge and the score from there to the end.
  var choices = List<List<Size>>(), ahead = Map.of_pairs([(last_layer[0].to, Score {})])
  for layer in reverse @layers {
    var best = Map<Size, (Score, Size)>()
    for index, edge in layer {
      if edge.move is :place(placement) and placement.is_swap { continue }
      rest = ahead.get(edge.to) else continue
      score = edge.score.plus(rest)
      edit choice = best.get_or_insert(edge.from, (score, index))
      if (score, edge.move.preference()) < (choice.0, layer[choice.1].move.preference()) {
        choice = (score, index)
      }
    }

    ahead = Map.of_pairs(best.map((id, choice) => (id, choice.0)))
    choices.push(best.map((_, choice) => choice.1))
  }

  choices.reverse()
  var route = Route { moves: [], cost: 0 }, at: Size = 0
  for position, layer in @layers {
    index = choices[position].first_where(index => layer[index].from == at)
      else panic("a path with no swaps reaches the end")
    route.moves.push(layer[index].move)
    route.cost += layer[index].score.cost
    at = layer[index].to
  }

  route
}
