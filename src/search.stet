// Finds the cheapest divisions, as shortest paths through the states that the values lead to.
import ./automaton { Automaton, StateId, Symbol }
import ./lattice { Edge, Lattice }
import ./moves { Grammar, State }
import ./records { Labeled }

// These change how much time and memory a search takes, but never its answer.
pub data Tuning {
  drops_beaten_states: Bool = true,
  // How much the automaton may remember, in states times the schema's fields.
  cache_size: Size = 1 << 22,
  // How many edges may be added to the lattice before its dead ends are swept away.
  sweep_size: Size = 1 << 20,
}

// A state, its number in the lattice, and the lowest cost of reaching it.
data Node { state: StateId, number: Size, cost: i128 }

type Search {
  tuning: Tuning,
  automaton: Automaton = Automaton(),
  // The states that the values so far can lead to.
  frontier: List<Node> = [],
  // Each state's place in the frontier that's being built. These are all none between values.
  places: List<Size?> = [],
}

// Returns a lattice whose paths are the cheapest divisions.
pub fn cheapest_divisions(
  grammar: Grammar,
  input: [Labeled],
  tuning: Tuning = Tuning {},
) -> Lattice {
  var search = Search { tuning }, lattice = Lattice {}
  start = search.automaton.id_of(grammar, State.between_records())
  search.frontier.push(Node { state: start, number: 0, cost: 0 })
  var unswept = 0
  for item in input {
    edges = search.advance(grammar, Symbol(grammar, item.label))
    unswept += edges.size
    lattice.layers.push(edges)
    search.trim_cache(grammar)
    if unswept > tuning.sweep_size {
      lattice.keep_paths_to(Set.of(search.frontier.map(node => node.number)))
      unswept = 0
    }
  }

  end = search.automaton.id_of(grammar, State.between_records())
  finish =
    search.frontier.first_where(node => node.state == end) else panic("every value can be stray")
  lattice.actions = search.automaton.actions
  lattice.keep_paths_to(Set.of([finish.number]))
  lattice.drop_impossible_swaps(grammar)
  lattice
}

// Moves the frontier past one value, and returns the cheapest edges into each of its new states.
fn Search.advance(edit self, grammar: Grammar, symbol: Symbol) -> List<Edge> {
  for source in @frontier { @automaton.explore(grammar, source.state, symbol) }
  reached = @reach(symbol)
  is_kept = reached.map(node => not @is_beaten(node, reached))

  var edges = List<Edge>()
  for source in @frontier {
    for arc in @automaton.arcs_from(source.state, symbol) {
      to = @places[arc.to] else panic("`reach` has followed every arc")
      if is_kept[to] and source.cost + arc.cost == reached[to].cost {
        edges.push(Edge { from: source.number, to, action: arc.action })
      }
    }
  }

  for node in reached { @places[node.state] = none }
  @frontier = reached.filter(node => is_kept[node.number])
  edges
}

// Returns every state that's one move from the frontier, and notes their places in that list.
fn Search.reach(edit self, symbol: Symbol) -> List<Node> {
  @places.grow_to(@automaton.state_count(), none)
  var reached = List<Node>()
  for source in @frontier {
    for arc in @automaton.arcs_from(source.state, symbol) {
      cost = source.cost + arc.cost
      if @places[arc.to] is some(place) {
        reached[place].cost = min(reached[place].cost, cost)
      } else {
        @places[arc.to] = reached.size
        reached.push(Node { state: arc.to, number: reached.size, cost })
      }
    }
  }

  reached
}

// Whether no cheapest division goes through a node. One that could only tie isn't beaten, since
// ties have to be marked.
fn Search.is_beaten(self, node: Node, reached: [Node]) -> Bool {
  @tuning.drops_beaten_states and @automaton.rivals[node.state].any(rival => {
    @places[rival.state] is some(place) and reached[place].cost + rival.most_added < node.cost
  })
}

// Where every record has its own mix of optional fields, new states never stop coming.
fn Search.trim_cache(edit self, grammar: Grammar) {
  // The frontier's own states, and their neighbors, would be needed again at once.
  needed = 16 * @frontier.size
  if @automaton.state_count() <= needed + @tuning.cache_size / grammar.schema.rule_count() {
    return
  }

  ids = @automaton.keep_only(grammar, @frontier.map(node => node.state))
  for index, id in ids { @frontier[index].state = id }
  @places.clear()
}
