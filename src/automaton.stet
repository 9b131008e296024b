// Numbers the states that a search meets, and remembers their moves. Records resemble each other,
// so most states are met many times.
import ./costs { Score }
import ./moves { Grammar, Move, State }
import ./schema { stream }

pub type StateId = Size

// A move and its score. There are few of these, so arcs and edges hold just a number for one.
pub data Action { move: Move, score: Score }

pub data Arc { to: StateId, action: Size, cost: i128 }

// A split of some state, as in moves.Split.
pub data Rival { state: StateId, most_added: i128 }

pub type Automaton {
  states: List<State> = [],
  state_ids: Map<State, StateId> = Map(),
  // By state.
  pub readonly rivals: List<List<Rival>> = [],
  // By a label's column, and then by state. A list is empty until it has been worked out.
  arcs: List<List<List<Arc>>> = [],
  pub readonly actions: List<Action> = [],
  action_ids: Map<Action, Size> = Map(),
}

pub fn Automaton.new() -> Automaton { Automaton {} }

// A label, looked up. All the labels that the schema doesn't know have the same column.
pub type Symbol { label: Str, column: Size }

pub fn Symbol.new(grammar: Grammar, label: Str) -> Symbol {
  Symbol { label, column: grammar.schema.fields_for(label).first() else stream }
}

pub fn Automaton.state_count(self) -> Size { @states.size }

pub fn Automaton.id_of(edit self, grammar: Grammar, state: State) -> StateId {
  if @state_ids.get(state) is some(id) { return id }

  rivals = grammar.splits(state).map(split => {
    // allow(may-not-terminate): a split's state has fewer open records.
    Rival { state: @id_of(grammar, split.state), most_added: split.most_added }
  })

  id = @states.size
  @states.push(state)
  @state_ids[state] = id
  @rivals.push(rivals)
  id
}

// Works out a state's arcs for a symbol, unless they're known already.
pub fn Automaton.explore(edit self, grammar: Grammar, from: StateId, symbol: Symbol) {
  if @arcs.size <= symbol.column { @arcs.grow_to(symbol.column + 1, []) }
  if @arcs[symbol.column].size <= from { @arcs[symbol.column].grow_to(from + 1, []) }
  if not @arcs[symbol.column][from].is_empty() { return }

  var arcs = List<Arc>()
  for step in grammar.steps(@states[from], symbol.label) {
    action = @action_id(Action { move: step.move, score: step.score })
    arcs.push(Arc { to: @id_of(grammar, step.state), action, cost: step.score.cost })
  }

  @arcs[symbol.column][from] = arcs
}

// The arcs that `explore` found.
pub fn Automaton.arcs_from(self, from: StateId, symbol: Symbol) -> [Arc] {
  @arcs[symbol.column][from]
}

fn Automaton.action_id(edit self, take action: Action) -> Size {
  id = @action_ids.get_or_insert(action, @actions.size)
  if id == @actions.size { @actions.push(action) }
  id
}

// Frees all but these states, and returns their new ids. Actions keep their numbers.
pub fn Automaton.keep_only(edit self, grammar: Grammar, ids: [StateId]) -> List<StateId> {
  kept = ids.map(id => @states[id])
  self = Automaton { actions: @actions, action_ids: @action_ids }
  kept.map(state => @id_of(grammar, state))
}
