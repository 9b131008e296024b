// The divisions that a search has kept, as a graph in which each path is one division.
import ./automaton { Action }
import ./budget { Budget }
import ./moves { Grammar, Move, State, is_safe_step }
import ./preference { Counts, Merit, is_left_stray, is_preferred }
import ./ranks { Ranks }
import ./records { Labeled }
import ./schema { RuleId, Schema }
import ./reasons/progress { Progress, are_allowed }

// A move, from a state before its value to a state after it. States are numbered afresh after
// each value, and every path starts from state 0. It would take terabytes to outgrow these numbers.
pub data Edge { from: u32, to: u32, action: u32 }

pub const edge_bytes = 25

// The bytes of each of a layer's edges, while that layer is being swept or scored.
const sweeping_bytes = 120
const scoring_bytes = 400

// The bytes of each value of a sample path.
const path_bytes = 24

pub data Lattice {
  // One for each value.
  layers: List<List<Edge>> = [],
  actions: List<Action> = [],
  // In this many layers from the start, every path goes all the way through.
  swept: Size = 0,
  // What the numbers stand for, before each value and after the last.
  states: ProofOnly<List<List<State>>> = proof_only([[State.between_records()]]),
}

// Every edge is a safe step or a phantom's, and every path starts between records.
pub spec fn Lattice.is_safe(self, schema: Schema, input: [Labeled], actions: [Action]) -> Bool {
  @layers.size <= input.size
    and @states.size == @layers.size + 1
    and (every state in @states[0] { state == State.between_records() })
    and every position, layer in @layers {
      are_safe(
        layer,
        schema,
        input[position].label,
        actions,
        @states[position],
        @states[position + 1],
      )
    }
}

pub spec fn are_safe(
  edges: [Edge],
  schema: Schema,
  label: Str,
  actions: [Action],
  before: [State],
  after: [State],
) -> Bool {
  every edge in edges {
    edge.from < before.size
      and edge.to < after.size
      and edge.action < actions.size
      and (actions[edge.action].is_phantom
        or is_safe_step(
          schema,
          before[edge.from],
          label,
          actions[edge.action].move,
          after[edge.to],
        ))
  }
}

pub spec fn Lattice.has_no_phantoms(self) -> Bool {
  every layer in @layers { are_real(layer, @actions) }
}

spec fn are_real(edges: [Edge], actions: [Action]) -> Bool {
  every edge in edges {
    actions.get(edge.action) is some(action) and not action.is_phantom
  }
}

// Whether it's an earlier lattice with some edges dropped.
pub spec fn Lattice.is_part_of(self, earlier: Lattice) -> Bool {
  @actions == earlier.actions
    and @states == earlier.states
    and @layers.size == earlier.layers.size
    and every position, layer in @layers {
      every edge in layer { earlier.layers[position].has(edge) }
    }
}

// Drops the edges that don't lead to any of these states after the last value.
pub fn Lattice.keep_paths_to(edit self, take targets: Set<Size>, edit budget: Budget) {
  claim @is_part_of(old self)

  for position in reverse 0..@layers.size {
    budget.carry_scratch()
    budget.charge(:scratch, sweeping_bytes * @layers[position].size)
    kept = @layers[position].filter(edge => targets.has(edge.to))

    // Stopping here keeps repeated sweeps from going over the whole input each time.
    if position < @swept and kept.size == @layers[position].size { break }
    targets = Set.of(kept.map(edge => edge.from))
    budget.refund(:paths, edge_bytes * (@layers[position].size - kept.size))
    @set_layer(position, kept)
  }

  budget.end_pass()
  @swept = @layers.size
}

// The new layer is often put where an old one was, and the gap that's left there may be nearly as
// large as it is. An edge's bytes allow for that or for a list's spare room, but not for both.
fn Lattice.set_layer(edit self, position: Size, take edges: List<Edge>) {
  edges.shrink_to_fit()
  @layers[position] = edges
}

// The numbers of the actions along one path, which makes a guess only where it has no other edge.
pub fn Lattice.sample_path(self, edit budget: Budget) -> List<Size> {
  budget.charge(:lasting, path_bytes * @layers.size)
  var path = List<Size>(), at: Size = 0
  for layer in @layers {
    onward = layer.filter(edge => edge.from == at)
    edge = onward.min_by(edge => @actions[edge.action].is_guess())
      else panic("every path goes all the way through")
    path.push(edge.action)
    at = edge.to
  }

  path
}

// A field with a swap still to come, and how many values it may be given before here.
pub data Promise { field: RuleId, room: Int }

// The bytes of a state's copy, while its layer or the one before is being worked on.
fn copy_bytes(promises: [Promise]) -> Int { 280 + 56 * promises.size }

// Drops the paths that have a phantom, or a swap with no spare to swap with. A state may be on both
// kinds of path, so this works backward, and copies it for each list of promises that it has to
// keep.
pub fn Lattice.drop_wrong_guesses(
  edit self,
  grammar: Grammar,
  edit budget: Budget,
  input: ProofOnly<[Labeled]>,
) {
  proved require @is_safe(grammar.schema, input, @actions)
  claim if succeeds {
    @is_safe(grammar.schema, input, @actions)
      and @layers.size == old @layers.size
      and @has_no_phantoms()
  }

  spec original = @states
  last_layer = @layers.last() else return
  var later = Map<Size, List<(List<Promise>, Size)>>()
  later[last_layer[0].to] = [([], 0)]
  @states =
    proof_only(@states.with_item_at(@layers.size, [original[@layers.size][last_layer[0].to]]))
  for position in reverse 0..@layers.size {
    invariant @states.size == original.size
    invariant every state in @states[0] { state == State.between_records() }
    invariant every at in 0..position { @layers[at] == (old @layers)[at] }
    invariant every at in position..@layers.size {
      are_safe(@layers[at], grammar.schema, input[at].label, @actions, @states[at], @states[at + 1])
    }

    invariant every at in position..@layers.size { are_real(@layers[at], @actions) }
    invariant are_copies(later, original[position], @states[position])

    spec (label, after) = (input[position].label, @states[position + 1])
    spec var copied: [State] = []
    var copies = Map<(Size, List<Promise>), Size>(), edges = List<Edge>()
    for edge in @layers[position] {
      if @actions[edge.action].is_phantom { continue }
      for (promises, to) in later.get(edge.to) else [] {
        invariant are_numbered(copies, original[position], copied)
        invariant are_safe(edges, grammar.schema, label, @actions, copied, after)

        earlier = promises_before(grammar, @actions[edge.action].move, promises) else continue
        (known, bytes) = (copies.size, copy_bytes(earlier))
        from = copies.get_or_insert((edge.from, earlier), known)
        if from == known { budget.charge(:scratch, bytes) }
        spec copied = if from < copied.size {
          copied
        } else {
          copied + [original[position][edge.from]]
        }

        budget.charge(:paths, edge_bytes)
        edges.push(Edge { from: u32(from), to: u32(to), action: edge.action })
      }
    }

    budget.refund(:paths, edge_bytes * @layers[position].size)
    budget.carry_scratch()
    @set_layer(position, edges)
    @states = proof_only(@states.with_item_at(position, copied))
    later.clear()
    for (state, promises), number in copies {
      later.get_or_insert(state, []).push((promises, number))
    }
  }

  budget.end_pass()
  @drop_unreachable(edit budget)
}

// Each state is numbered in `copied` once for each list of promises, and nothing else is.
spec fn are_numbered(
  copies: Map<(Size, List<Promise>), Size>,
  states: [State],
  copied: [State],
) -> Bool {
  copies.size == copied.size
    and (every state in copied { states.has(state) })
    and every key, number in copies {
      key.0 < states.size and number < copied.size and copied[number] == states[key.0]
    }
}

spec fn are_copies(
  later: Map<Size, List<(List<Promise>, Size)>>,
  states: [State],
  copied: [State],
) -> Bool {
  every state, numbers in later {
    every entry in numbers {
      state < states.size and entry.1 < copied.size and copied[entry.1] == states[state]
    }
  }
}

// Returns none if the move takes the place that a promised swap needs.
pub fn promises_before(
  grammar: Grammar,
  move: Move,
  take promises: List<Promise>,
) -> List<Promise>? {
  :place(placement) = move else return promises
  if placement.is_swap and not promises.any(other => other.field == placement.field) {
    promises.push(Promise { field: placement.field, room: placement.last_rank })
  }

  if edit promises.first_where(other => other.field == placement.field) is some(promise) {
    if placement.is_swap { promise.room = min(promise.room, placement.last_rank) }
    if promise.room == 0 { return none }
    promise.room -= 1
  }

  for opening in placement.opens {
    promises.retain(promise => grammar.schema.rule(promise.field).owner != opening.record)
  }

  promises
}

fn Lattice.drop_unreachable(edit self, edit budget: Budget) {
  claim @is_part_of(old self)

  var reached = Set.of([Size(0)])
  for edit layer in @layers {
    layer.retain(edge => reached.has(edge.from))
    budget.carry_scratch()
    budget.charge(:scratch, sweeping_bytes * layer.size)
    reached = Set.of(layer.map(edge => edge.to))
  }

  budget.end_pass()
}

pub data Route { moves: List<Move>, cost: i128 }

// The rest of a path: its first edge, and where the rest of that is among the next value's tails.
data Tail { edge: Size, rest: Size, out_of_order: Int }

// The tails that are compared are level by all the earlier steps.
fn Tail.merit(self) -> Merit { Merit { out_of_order: @out_of_order } }

// The state where a tail starts, and a field for each earlier spare that the tail displaces.
data Start { state: Size, displaced: List<RuleId> = [] }

// The bytes of a start and its tail, while its value or the one before is being worked on.
fn Start.bytes(self) -> Int { 300 + 30 * @displaced.size }

// The bytes of what's kept until the route has been chosen.
const tail_bytes = 30
const best_edge_bytes = 10

// The cheapest path, or of several, the one that preference.stet puts first. Only the proof needs
// the input.
pub fn Lattice.preferred_route(
  self,
  grammar: Grammar,
  edit budget: Budget,
  input: ProofOnly<[Labeled]>,
) -> Route {
  spec schema = grammar.schema
  proved require @is_safe(schema, input, @actions) and @layers.size == input.size
  proved require @has_no_phantoms()
  claim if succeeds { are_allowed(schema, input, result.moves) }

  last_layer = @layers.last() else return Route { moves: [], cost: 0 }

  // Only later moves say whether a spare is kept, so this works backward.
  var ahead =
    Map.of_pairs([(Start { state: last_layer[0].to }, Tail { edge: 0, rest: 0, out_of_order: 0 })])
  var tails = List<List<Tail>>()
  for position, edges in reverse @best_edges(may_swap: grammar.has_pins, edit budget) {
    ahead = @longer_tails(position, edges, ahead, edit budget)
    budget.carry_scratch()
    budget.charge(:lasting, tail_bytes * ahead.size)
    tails.push(ahead.map((_, tail) => tail))
  }

  budget.end_pass()
  tails.reverse()
  var route = Route { moves: [], cost: 0 }, at: Size = 0, rest: Size = 0
  var ranks = Ranks(grammar.schema)
  for position, layer in @layers {
    invariant are_allowed(schema, input[..position], route.moves)
    invariant ranks.covers(schema, Progress.of(schema, route.moves))
    invariant if @states[position].get(at) is some(state) {
      state.tracks(schema, Progress.of(schema, route.moves))
    }

    tail = tails[position][rest]
    edge = layer[tail.edge]
    if edge.from != at { panic("a tail's edges are joined") }
    action = @actions[edge.action]

    spec (before, label) = (Progress.of(schema, route.moves), input[position].label)
    spec (from, to) = (@states[position][at], @states[position + 1][edge.to])
    prove is_safe_step(schema, from, label, action.move, to)
    if action.move is :place(placement) {
      rank = ranks.add(grammar.schema, placement)
      if placement.is_swap and not grammar.schema.rule(placement.field).limits.allows(rank) {
        panic("the impossible swaps have been dropped")
      }
    }

    prove not action.move.overfills(schema, before)

    // It's copied again when its spares are settled.
    budget.charge(:lasting, 2 * action.move.bytes())
    route.moves.push(action.move)
    route.cost += action.score.cost
    at = edge.to
    rest = tail.rest
  }

  route
}

// For each value, the edges that reach a state with the lowest cost, and then the best merit by
// steps 2 and 3. Any path along them is as good as any other by those measures.
fn Lattice.best_edges(self, may_swap: Bool, edit budget: Budget) -> List<List<Size>> {
  claim if succeeds { result.size == @layers.size }

  var found = List<List<Size>>(), behind = Map.of_pairs([(Size(0), (i128(0), Counts {}))])
  for layer in @layers {
    budget.carry_scratch()
    budget.charge(:scratch, scoring_bytes * layer.size)
    var arrivals = List<(Size, (i128, Counts))>(), lowest = Map<Size, (i128, Counts)>()
    for index, edge in layer {
      action = @actions[edge.action]
      if not may_swap and action.move is :place(placement) and placement.is_swap { continue }
      (cost, counts) = behind.get(edge.from) else continue
      score = (cost + action.score.cost, counts.plus(action.score))
      arrivals.push((index, score))
      edit known = lowest.get_or_insert(edge.to, score)
      if score < known { known = score }
    }

    best = arrivals.filter(((index, score)) => score == lowest[layer[index].to])
    budget.charge(:lasting, best_edge_bytes * best.size)
    found.push(best.map(((index, _)) => index))
    behind = lowest
  }

  budget.end_pass()
  found
}

// Puts these edges in front of the next value's tails, and returns the best tail for each start, by
// steps 4 to 6 of a merit. So if any of them leaves this value stray, it returns only those that
// do.
fn Lattice.longer_tails(
  self,
  position: Size,
  edges: [Size],
  ahead: Map<Start, Tail>,
  edit budget: Budget,
) -> Map<Start, Tail> {
  layer = @layers[position]
  later = ahead.entry_list()
  by_state = List.filled_by(later.size, rest => rest).group_by(rest => later[rest].key.state)
  var keeping = Map<Start, Tail>(), dropping = Map<Start, Tail>()
  for edge in edges {
    action = @actions[layer[edge].action]
    for rest in by_state.get(layer[edge].to) else [] {
      var start = Start { state: layer[edge].from, displaced: later[rest].key.displaced }
      edit tails = if is_left_stray(action.move, edit start.displaced) { dropping } else { keeping }
      out_of_order = action.score.out_of_order + later[rest].value.out_of_order
      tail = Tail { edge, rest, out_of_order }
      (known, bytes) = (tails.size, start.bytes())
      edit best = tails.get_or_insert(start, tail)
      rival = @actions[layer[best.edge].action].move
      if is_preferred(tail.merit(), action.move, best.merit(), rival) { best = tail }

      if tails.size > known { budget.charge(:scratch, bytes) }
    }
  }

  if dropping.is_empty() { keeping } else { dropping }
}
