// Numbers the states that a search meets, and remembers their moves. Records resemble each other,
// so most states are met many times.
import ./costs { Score }
import ./moves { Grammar, Move, State, is_safe_step }
import ./schema { Schema, stream }

pub type StateId = Size

// A move and its score. There are few of these, so arcs and edges hold just a number for one.
pub data Action { move: Move, score: Score }

pub data Arc { to: StateId, action: Size, cost: i128 }

// A split of some state, as in moves.Split.
pub data Rival { state: StateId, most_added: i128 }

pub type Automaton {
  pub readonly states: List<State> = [],
  state_ids: Map<State, StateId> = Map(),
  // By state.
  pub readonly rivals: List<List<Rival>> = [],
  // By a label's column, and then by state. A list is empty until it has been worked out.
  arcs: List<List<List<Arc>>> = [],
  pub readonly actions: List<Action> = [],
  action_ids: Map<Action, Size> = Map(),
}
  // Each number leads back to what it was given for.
  claim every state, id in @state_ids { @states.get(id) == state }
  claim every action, id in @action_ids { @actions.get(id) == action }

// Every arc that's remembered is a safe step for its column's label.
pub spec fn Automaton.is_safe(self, schema: Schema) -> Bool {
  every column, by_state in @arcs {
    every from, arcs in by_state {
      every arc in arcs {
        @has_step(schema, from, schema.at(column).name, arc)
          and (column != stream or @actions[arc.action].move == :stray)
      }
    }
  }
}

pub spec fn Automaton.has_step(self, schema: Schema, from: Int, label: Str, arc: Arc) -> Bool {
  0 <= from < @states.size
    and arc.to < @states.size
    and arc.action < @actions.size
    and is_safe_step(schema, @states[from], label, @actions[arc.action].move, @states[arc.to])
}

// Whether all of an earlier automaton's numbers still mean the same.
pub spec fn Automaton.extends(self, earlier: Automaton) -> Bool {
  earlier.states.is_prefix_of(@states) and earlier.actions.is_prefix_of(@actions)
}

pub fn Automaton.new() -> Automaton { Automaton {} }

// A label, looked up. All the labels that the schema doesn't know have the same column.
pub type Symbol { pub readonly label: Str, column: Size }

pub spec fn Symbol.is_from(self, schema: Schema) -> Bool {
  @column == (schema.fields_for(@label).first() else stream)
}

pub fn Symbol.new(grammar: Grammar, label: Str) -> Symbol {
  Symbol { label, column: grammar.schema.fields_for(label).first() else stream }
}

pub fn Automaton.state_count(self) -> Size { @states.size }

pub fn Automaton.id_of(edit self, grammar: Grammar, state: State) -> StateId {
  claim @states.get(result) == state and (old @states).is_prefix_of(@states)
  claim @actions == old @actions and @arcs == old @arcs

  if @state_ids.get(state) is some(id) { return id }

  rivals = grammar.splits(state).map(split => {
    // allow(may-not-terminate): a split's state has fewer open records.
    Rival { state: @id_of(grammar, split.state), most_added: split.most_added }
  })

  id = @states.size
  @states.push(state)
  @state_ids[state] = id
  @rivals.push(rivals)
  id
}

// Works out a state's arcs for a symbol, unless they're known already.
pub fn Automaton.explore(edit self, grammar: Grammar, from: StateId, symbol: Symbol) {
  proved require @is_safe(grammar.schema) and symbol.is_from(grammar.schema)
  claim @is_safe(grammar.schema) and @extends(old self)

  if @arcs.size <= symbol.column { @arcs.grow_to(symbol.column + 1, []) }
  if @arcs[symbol.column].size <= from { @arcs[symbol.column].grow_to(from + 1, []) }
  if not @arcs[symbol.column][from].is_empty() { return }

  var arcs = List<Arc>()
  for step in grammar.steps(@states[from], symbol.label) {
    invariant @is_safe(grammar.schema) and @extends(old self)
    invariant every arc in arcs {
      @has_step(grammar.schema, from, symbol.label, arc)
        and (symbol.column != stream or @actions[arc.action].move == :stray)
    }

    action = @action_id(Action { move: step.move, score: step.score })
    arcs.push(Arc { to: @id_of(grammar, step.state), action, cost: step.score.cost })
  }

  @arcs[symbol.column][from] = arcs
}

// The arcs that `explore` found.
pub fn Automaton.arcs_from(self, from: StateId, symbol: Symbol) -> [Arc] {
  claim every schema: Schema {
    if @is_safe(schema) and symbol.is_from(schema) {
      every arc in result { @has_step(schema, from, symbol.label, arc) }
    }
  }

  @arcs[symbol.column][from]
}

fn Automaton.action_id(edit self, take action: Action) -> Size {
  id = @action_ids.get_or_insert(action, @actions.size)
  if id == @actions.size { @actions.push(action) }
  id
}

// Frees all but these states, and returns their new ids. Actions keep their numbers.
pub fn Automaton.keep_only(edit self, grammar: Grammar, ids: [StateId]) -> List<StateId> {
  claim @is_safe(grammar.schema) and @actions == old @actions and result.size == ids.size
  claim every index, id in ids { @states.get(result[index]) == (old @states)[id] }

  kept = ids.map(id => @states[id])
  self = Automaton { actions: @actions, action_ids: @action_ids }
  kept.map(state => @id_of(grammar, state))
}
