// The states that the values so far can lead to, and how they move past the next value.
part phantoms

import ./automaton { Arc, Automaton, StateId, Symbol }
import ./budget { Budget }
import ./lattice { Edge, are_safe, edge_bytes }
import ./moves { Grammar, State }
import ./pins { Demand, meets_all }
import ./pruning { Pruning }
import ./schema { RuleId, Schema, stream }

// A state, its number in the lattice, and the lowest cost of reaching it.
pub data Node { state: StateId, number: Size, cost: i128 }

pub type Frontier {
  pub readonly automaton: Automaton = Automaton(),
  pub readonly nodes: List<Node> = [],
  // How many numbers the nodes have used, counting those of the states that were dropped.
  numbers: Size = 1,
  // Each state's place among the nodes that are being built. These are all none between values.
  places: List<Size?> = [],
  // What the numbers stand for.
  pub readonly numbered: ProofOnly<List<State>> = proof_only([State.between_records()]),
}

// This holds between values.
pub spec fn Frontier.is_safe(self, schema: Schema) -> Bool {
  @automaton.is_safe(schema)
    and @has_numbered(@nodes)
    and @numbered.size == @numbers
    and @places.size <= @automaton.states.size
    and every place in @places { place is none }
}

spec fn Frontier.has_numbered(self, nodes: [Node]) -> Bool {
  every node in nodes {
    node.number < @numbered.size
      and node.state < @automaton.states.size
      and @numbered[node.number] == @automaton.states[node.state]
  }
}

// Whether `places` says where each of these nodes is, and has nothing else.
spec fn Frontier.has_placed(self, nodes: [Node]) -> Bool {
  (every index, node in nodes { node.number == index and node.state < @automaton.states.size })
    and every state, entry in @places {
      if entry is some(place) { place < nodes.size and nodes[place].state == state }
    }
}

pub fn Frontier.new() -> Frontier { Frontier {} }

// Goes to the start of the input.
pub fn Frontier.start(edit self, grammar: Grammar, edit budget: Budget) {
  state = @automaton.id_of(grammar, State.between_records(), edit budget)
  @nodes = [Node { state, number: 0, cost: 0 }]
  @numbers = 1
  @numbered = proof_only([State.between_records()])
}

pub fn Frontier.between_records(self) -> Node? {
  @nodes.first_where(node => @automaton.states[node.state].innermost == stream)
}

pub fn Frontier.node_numbers(self) -> Set<Size> { Set.of(@nodes.map(node => node.number)) }

pub fn Frontier.retain<E>(edit self, is_kept: fn(Node, State) -> Bool fails E) fails E {
  @nodes = @nodes.filter(node => is_kept(node, @automaton.states[node.state]))
}

// Works out the arcs that `advance` will follow.
pub inline fn Frontier.explore(edit self, grammar: Grammar, symbol: Symbol, edit budget: Budget) {
  proved require @is_safe(grammar.schema) and symbol.is_from(grammar.schema)
  claim if succeeds {
    @is_safe(grammar.schema) and @automaton.extends(old @automaton)
  }

  for source in @nodes {
    @automaton.explore(grammar, source.state, symbol, edit budget)
  }
}

// Which splits may beat a state. One doesn't count if it may have to start a kind of record that's
// barred.
pub data Splits { are_used: Bool, barred: [RuleId] }

// Moves past a value that has been explored, and returns the cheapest edges into each new node.
pub fn Frontier.advance(
  edit self,
  grammar: Grammar,
  symbol: Symbol,
  demands: [Demand],
  splits: Splits,
  edit pruning: Pruning,
  edit budget: Budget,
) -> List<Edge> {
  proved require @is_safe(grammar.schema) and symbol.is_from(grammar.schema)
  claim if succeeds {
    @is_safe(grammar.schema)
      and (old @automaton).actions.is_prefix_of(@automaton.actions)
      and are_safe(
        result,
        grammar.schema,
        symbol.label,
        @automaton.actions,
        old @numbered,
        @numbered,
      )
  }

  reached = @successors(grammar.schema, symbol, demands)
  var is_kept = reached.map(node => not @is_beaten(grammar.schema, node, reached, splits))
  pruning.apply(grammar, @automaton.states, reached, edit is_kept, edit budget)

  spec after = reached.map(node => @automaton.states.get(node.state) else State.between_records())
  var edges = List<Edge>()
  for source in @nodes {
    invariant are_safe(edges, grammar.schema, symbol.label, @automaton.actions, @numbered, after)

    for arc in @automaton.arcs_from(source.state, symbol) {
      if not @meets(grammar.schema, arc, demands) { continue }
      to = @places[arc.to] else panic("`successors` has followed every arc")
      if is_kept[to] and source.cost + arc.cost == reached[to].cost {
        budget.charge(:paths, edge_bytes)
        edges.push(Edge { from: u32(source.number), to: u32(to), action: u32(arc.action) })
      }
    }
  }

  for done, node in reached {
    invariant every state, entry in @places {
      if entry is some(place) {
        done <= place < reached.size and reached[place].state == state
      }
    }

    @places[node.state] = none
  }

  @numbers = reached.size
  @numbered = proof_only(after)
  @nodes = reached.filter(node => is_kept[node.number])
  edges
}

// This is in the innermost loops, and most values have no demands.
inline fn Frontier.meets(self, schema: Schema, arc: Arc, demands: [Demand]) -> Bool {
  demands.is_empty() or meets_all(schema, @automaton.actions[arc.action].move, demands)
}

// Returns every state that's one move from the frontier, and notes their places in that list.
fn Frontier.successors(edit self, schema: Schema, symbol: Symbol, demands: [Demand]) -> List<Node> {
  proved require @places.size <= @automaton.states.size
  proved require every place in @places { place is none }
  claim @has_placed(result) and @places.size == @automaton.states.size

  @places.grow_to(@automaton.state_count(), none)

  // There are usually about as many as after the value before.
  var reached = List<Node>()
  reached.reserve(@numbers)
  for source in @nodes {
    for arc in @automaton.arcs_from(source.state, symbol) {
      if not @meets(schema, arc, demands) { continue }
      cost = source.cost + arc.cost
      if @places[arc.to] is some(place) {
        reached[place].cost = min(reached[place].cost, cost)
      } else {
        @places[arc.to] = reached.size
        reached.push(Node { state: arc.to, number: reached.size, cost })
      }
    }
  }

  reached
}

// Whether no cheapest division goes through a node. One that could only tie isn't beaten, since
// ties have to be marked.
fn Frontier.is_beaten(self, schema: Schema, node: Node, reached: [Node], splits: Splits) -> Bool {
  splits.are_used and @automaton.rivals[node.state].any(rival => {
    @places[rival.state] is some(place)
      and reached[place].cost + rival.most_added < node.cost
      and not splits.barred.any(
        kind => kind == rival.record or schema.rule(kind).ancestors.has(rival.record)
      )
  })
}

// Frees the rest of the automaton's states, and gives these new ids.
pub fn Frontier.forget_other_states(edit self, grammar: Grammar, edit budget: Budget) {
  proved require @is_safe(grammar.schema)
  claim if succeeds {
    @is_safe(grammar.schema) and @automaton.actions == old @automaton.actions
  }

  ids = @automaton.keep_only(grammar, @nodes.map(node => node.state), edit budget)
  for index, id in ids { @nodes[index].state = id }
  @places.clear()
}
