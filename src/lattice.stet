// The divisions that a search has kept, as a graph in which each path is one division.
import ./automaton { Action }
import ./costs { Score }
import ./moves { Grammar, Move, State, is_safe_step }
import ./records { Labeled }
import ./schema { RuleId, Schema }
import ./reasons/progress { Progress, are_allowed }

// A move, from a state before its value to a state after it. States are numbered afresh after
// each value, and every path starts from state 0.
pub data Edge { from: Size, to: Size, action: Size }

pub data Lattice {
  // One for each value.
  layers: List<List<Edge>> = [],
  actions: List<Action> = [],
  // In this many layers from the start, every path goes all the way through.
  swept: Size = 0,
  // What the numbers stand for, before each value and after the last.
  states: ProofOnly<List<List<State>>> = proof_only([[State.between_records()]]),
}

// Every edge is a safe step, and every path starts between records.
pub spec fn Lattice.is_safe(self, schema: Schema, input: [Labeled], actions: [Action]) -> Bool {
  @layers.size <= input.size
    and @states.size == @layers.size + 1
    and (every state in @states[0] { state == State.between_records() })
    and every position, layer in @layers {
      are_safe(
        layer,
        schema,
        input[position].label,
        actions,
        @states[position],
        @states[position + 1],
      )
    }
}

pub spec fn are_safe(
  edges: [Edge],
  schema: Schema,
  label: Str,
  actions: [Action],
  before: [State],
  after: [State],
) -> Bool {
  every edge in edges {
    edge.from < before.size
      and edge.to < after.size
      and edge.action < actions.size
      and is_safe_step(schema, before[edge.from], label, actions[edge.action].move, after[edge.to])
  }
}

// Whether it's an earlier lattice with some edges dropped.
pub spec fn Lattice.is_part_of(self, earlier: Lattice) -> Bool {
  @actions == earlier.actions
    and @states == earlier.states
    and @layers.size == earlier.layers.size
    and every position, layer in @layers {
      every edge in layer { earlier.layers[position].has(edge) }
    }
}

// The moves that the value at this position makes, on any path.
pub fn Lattice.moves_at(self, position: Size) -> Set<Move> {
  Set.of(@layers[position].map(edge => @actions[edge.action].move))
}

// Drops the edges that don't lead to any of these states after the last value.
pub fn Lattice.keep_paths_to(edit self, take targets: Set<Size>) {
  claim @is_part_of(old self)

  for position in reverse 0..@layers.size {
    kept = @layers[position].filter(edge => targets.has(edge.to))

    // Stopping here keeps repeated sweeps from going over the whole input each time.
    if position < @swept and kept.size == @layers[position].size { break }
    targets = Set.of(kept.map(edge => edge.from))
    @layers[position] = kept
  }

  @swept = @layers.size
}

// A swap that's still to come, and how many values its field is given from here on, counting it.
data Promise { field: RuleId, placed: Size }

// Drops the paths on which a swap has no spare to swap with. A state may be on both kinds of path,
// so this works backward, and makes a copy of it for each list of promises that it has to keep.
pub fn Lattice.drop_impossible_swaps(edit self, grammar: Grammar, input: ProofOnly<[Labeled]>) {
  proved require @is_safe(grammar.schema, input, @actions)
  claim @is_safe(grammar.schema, input, @actions) and @layers.size == old @layers.size

  spec original = @states
  last_layer = @layers.last() else return
  var later = Map<Size, List<(List<Promise>, Size)>>()
  later[last_layer[0].to] = [([], 0)]
  @states =
    proof_only(@states.with_item_at(@layers.size, [original[@layers.size][last_layer[0].to]]))
  for position in reverse 0..@layers.size {
    invariant @states.size == original.size
    invariant every state in @states[0] { state == State.between_records() }
    invariant every at in 0..position { @layers[at] == (old @layers)[at] }
    invariant every at in position..@layers.size {
      are_safe(@layers[at], grammar.schema, input[at].label, @actions, @states[at], @states[at + 1])
    }

    invariant are_copies(later, original[position], @states[position])

    spec (label, after) = (input[position].label, @states[position + 1])
    spec var copied: [State] = []
    var copies = Map<(Size, List<Promise>), Size>(), edges = List<Edge>()
    for edge in @layers[position] {
      for (promises, to) in later.get(edge.to) else [] {
        invariant are_numbered(copies, original[position], copied)
        invariant are_safe(edges, grammar.schema, label, @actions, copied, after)

        earlier = promises_before(grammar, @actions[edge.action].move, promises) else continue
        from = copies.get_or_insert((edge.from, earlier), copies.size)
        spec copied = if from < copied.size {
          copied
        } else {
          copied + [original[position][edge.from]]
        }

        edges.push(Edge { from, to, action: edge.action })
      }
    }

    @layers[position] = edges
    @states = proof_only(@states.with_item_at(position, copied))
    later.clear()
    for (state, promises), number in copies {
      invariant are_copies(later, original[position], copied)

      later.get_or_insert(state, []).push((promises, number))
    }
  }

  @drop_unreachable()
}

// Each state is numbered in `copied` once for each list of promises, and nothing else is.
spec fn are_numbered(
  copies: Map<(Size, List<Promise>), Size>,
  states: [State],
  copied: [State],
) -> Bool {
  copies.size == copied.size
    and (every state in copied { states.has(state) })
    and every key, number in copies {
      key.0 < states.size and number < copied.size and copied[number] == states[key.0]
    }
}

spec fn are_copies(
  later: Map<Size, List<(List<Promise>, Size)>>,
  states: [State],
  copied: [State],
) -> Bool {
  every state, numbers in later {
    every entry in numbers {
      state < states.size and entry.1 < copied.size and copied[entry.1] == states[state]
    }
  }
}

// Returns none if the move takes the place that a promised swap needs.
fn promises_before(grammar: Grammar, move: Move, take promises: List<Promise>) -> List<Promise>? {
  :place(placement) = move else return promises
  if placement.is_swap { promises.push(Promise { field: placement.field, placed: 0 }) }
  if edit promises.first_where(other => other.field == placement.field) is some(promise) {
    promise.placed += 1
    limits = grammar.schema.rule(promise.field).limits
    if not grammar.penalties.keeps_spare(limits, promise.placed) { return none }
  }

  for opening in placement.opens {
    promises.retain(promise => grammar.schema.rule(promise.field).owner != opening.record)
  }

  promises
}

fn Lattice.drop_unreachable(edit self) {
  claim @is_part_of(old self)

  var reached = Set.of([Size(0)])
  for edit layer in @layers {
    layer.retain(edge => reached.has(edge.from))
    reached = Set.of(layer.map(edge => edge.to))
  }
}

pub data Route { moves: List<Move>, cost: i128 }

// The path with the best score. Of several, it's the one whose earliest moves are preferred.
//
// It has no swaps, since keeping the earlier value is always as cheap. Only the proof needs the
// schema and the input.
pub fn Lattice.preferred_route(
  self,
  schema: ProofOnly<Schema>,
  input: ProofOnly<[Labeled]>,
) -> Route {
  proved require @is_safe(schema, input, @actions) and @layers.size == input.size
  claim are_allowed(schema, input, result.moves)

  last_layer = @layers.last() else return Route { moves: [], cost: 0 }

  // Work backward, noting each state's best edge and the score from there to the end.
  var choices = List<List<Size>>(), ahead = Map.of_pairs([(last_layer[0].to, Score {})])
  for position, layer in reverse @layers {
    invariant choices.size == @layers.size - position
    invariant every back, indexes in choices {
      every index in indexes { @is_plain(@layers.size - 1 - back, index) }
    }

    var best = Map<Size, (Score, Size)>()
    for index, edge in layer {
      invariant every _, choice in best { @is_plain(position, choice.1) }

      action = @actions[edge.action]
      if action.move is :place(placement) and placement.is_swap { continue }
      rest = ahead.get(edge.to) else continue
      score = action.score.plus(rest)
      edit choice = best.get_or_insert(edge.from, (score, index))
      rival = @actions[layer[choice.1].action].move
      if (score, action.move.preference()) < (choice.0, rival.preference()) {
        choice = (score, index)
      }
    }

    ahead = Map.of_pairs(best.map((id, choice) => (id, choice.0)))
    choices.push(best.map((_, choice) => choice.1))
  }

  choices.reverse()
  var route = Route { moves: [], cost: 0 }, at: Size = 0
  for position, layer in @layers {
    invariant are_allowed(schema, input[..position], route.moves)
    invariant if @states[position].get(at) is some(state) {
      state.tracks(schema, Progress.of(schema, route.moves))
    }

    index = choices[position].first_where(index => layer[index].from == at)
      else panic("a path with no swaps reaches the end")
    action = @actions[layer[index].action]
    route.moves.push(action.move)
    route.cost += action.score.cost
    at = layer[index].to
  }

  route
}

// Whether there's such an edge, and it isn't a swap.
spec fn Lattice.is_plain(self, position: Int, index: Int) -> Bool {
  @layers.get(position) is some(layer)
    and layer.get(index) is some(edge)
    and @actions.get(edge.action) is some(action)
    and not action.move.is_swap()
}
