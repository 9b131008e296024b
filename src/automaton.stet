// Numbers the states that a search meets, and remembers their moves. Records resemble each other,
// so most states are met many times.
import ./budget { Budget }
import ./costs { Score }
import ./moves { Grammar, Move, Role, State, is_safe_step }
import ./schema { RuleId, Schema, stream }

pub type StateId = Size

// A move and its score. There are few of these, so arcs and edges hold just a number for one.
pub data Action {
  move: Move,
  score: Score,
  // Whether it goes on to open a phantom, so that it's on no real division's path.
  is_phantom: Bool = false,
}

// Whether it may turn out to be impossible, as caution.stet explains.
pub fn Action.is_guess(self) -> Bool {
  @is_phantom or (@move is :place(placement) and placement.is_swap)
}

pub data Arc { to: StateId, action: Size, cost: i128 }

// A split of some state, as in moves.Split.
pub data Rival { record: RuleId, state: StateId, most_added: i128 }

// A state's bytes leave out its two copies, and include its place in the search's frontier.
const state_bytes = 256
const rival_bytes = 64
const arc_bytes = 64
const arc_list_bytes = 48

// An action is also copied to the lattice, and its boundaries are listed to look for ties.
fn Action.bytes(self) -> Int {
  :place(placement) = @move else return 1000
  1000 + 200 * (placement.opens.size + placement.closes)
}

pub type Automaton {
  pub readonly states: List<State> = [],
  state_ids: Map<State, StateId> = Map(),
  // By state.
  pub readonly rivals: List<List<Rival>> = [],
  // By a symbol's column, and then by state. A list is empty until it has been worked out.
  arcs: List<List<List<Arc>>> = [],
  pub readonly actions: List<Action> = [],
  action_ids: Map<Action, Size> = Map(),
}
  // Each number leads back to what it was given for.
  claim every state, id in @state_ids { @states.get(id) == state }
  claim every action, id in @action_ids { @actions.get(id) == action }

// Every arc that's remembered is a safe step for its column's label.
pub spec fn Automaton.is_safe(self, schema: Schema) -> Bool {
  every column, by_state in @arcs {
    every from, arcs in by_state {
      every arc in arcs {
        @has_step(schema, from, schema.at(column / roles).name, arc)
          and (column / roles != stream or @actions[arc.action].move == :stray)
      }
    }
  }
}

pub spec fn Automaton.has_step(self, schema: Schema, from: Int, label: Str, arc: Arc) -> Bool {
  0 <= from < @states.size
    and arc.to < @states.size
    and arc.action < @actions.size
    and is_safe_step(schema, @states[from], label, @actions[arc.action].move, @states[arc.to])
}

// Whether all of an earlier automaton's numbers still mean the same.
pub spec fn Automaton.extends(self, earlier: Automaton) -> Bool {
  earlier.states.is_prefix_of(@states) and earlier.actions.is_prefix_of(@actions)
}

pub fn Automaton.new() -> Automaton { Automaton {} }

const roles = Role.all.size

// A label, looked up, and its value's role. All the labels that the schema doesn't know have the
// same column for each role, and so do all the values that are pinned as stray.
pub type Symbol { pub readonly label: Str, role: Role, column: Size }

pub spec fn Symbol.is_from(self, schema: Schema) -> Bool {
  @column / roles
    == if @role == :stray { stream } else { schema.fields_for(@label).first() else stream }
}

pub fn Symbol.new(grammar: Grammar, label: Str, role: Role) -> Symbol {
  field = if role == :stray { stream } else { grammar.schema.fields_for(label).first() else stream }
  Symbol { label, role, column: field * roles + Int(role) }
}

pub fn Automaton.state_count(self) -> Size { @states.size }

pub fn Automaton.id_of(edit self, grammar: Grammar, state: State, edit budget: Budget) -> StateId {
  claim if succeeds { @states.get(result) == state }
  claim (old @states).is_prefix_of(@states)
  claim @actions == old @actions and @arcs == old @arcs

  if @state_ids.get(state) is some(id) { return id }

  // Each open record may give a split, whose state is no larger.
  splits_bytes = grammar.schema.rule(state.innermost).ancestors.size * (96 + state.bytes())
  budget.charge(:scratch, splits_bytes)
  rivals = grammar.splits(state).map(split => {
    // allow(may-not-terminate): a split's state has fewer open records.
    rival = @id_of(grammar, split.state, edit budget)
    Rival { record: split.record, state: rival, most_added: split.most_added }
  })

  budget.refund(:scratch, splits_bytes)
  budget.charge(:cache, state_bytes + 2 * state.bytes() + rival_bytes * rivals.size)
  id = @states.size
  @states.push(state)
  @state_ids[state] = id
  @rivals.push(rivals)
  id
}

// Works out a state's arcs for a symbol, unless they're known already.
pub fn Automaton.explore(
  edit self,
  grammar: Grammar,
  from: StateId,
  symbol: Symbol,
  edit budget: Budget,
) {
  proved require @is_safe(grammar.schema) and symbol.is_from(grammar.schema)
  claim if succeeds { @is_safe(grammar.schema) and @extends(old self) }

  if @arcs.size <= symbol.column { @arcs.grow_to(symbol.column + 1, []) }
  if @arcs[symbol.column].size <= from {
    budget.charge(:cache, arc_list_bytes * (from + 1 - @arcs[symbol.column].size))
    @arcs[symbol.column].grow_to(from + 1, [])
  }

  if not @arcs[symbol.column][from].is_empty() { return }

  var arcs = List<Arc>()
  for step in grammar.steps(@states[from], symbol.label, symbol.role, edit budget) {
    invariant @is_safe(grammar.schema) and @extends(old self)
    invariant every arc in arcs {
      @has_step(grammar.schema, from, symbol.label, arc)
        and (symbol.column / roles != stream or @actions[arc.action].move == :stray)
    }

    budget.charge(:cache, arc_bytes)
    action = @action_id(Action { move: step.move, score: step.score }, edit budget)
    arcs.push(Arc { to: @id_of(grammar, step.state, edit budget), action, cost: step.score.cost })
  }

  budget.clear(:scratch)
  @arcs[symbol.column][from] = arcs
}

// The arcs that `explore` found.
pub fn Automaton.arcs_from(self, from: StateId, symbol: Symbol) -> [Arc] {
  claim every schema: Schema {
    if @is_safe(schema) and symbol.is_from(schema) {
      every arc in result { @has_step(schema, from, symbol.label, arc) }
    }
  }

  @arcs[symbol.column][from]
}

// The action that makes the same move as this one, and then opens a phantom.
pub fn Automaton.with_phantom(edit self, action: Size, edit budget: Budget) -> Size {
  claim if succeeds { @actions.get(result) is some(found) and found.is_phantom }
  claim @extends(old self) and @states == old @states and @arcs == old @arcs

  @action_id(Action { ..@actions[action], is_phantom: true }, edit budget)
}

fn Automaton.action_id(edit self, take action: Action, edit budget: Budget) -> Size {
  if @action_ids.get(action) is some(id) { return id }

  budget.charge(:lasting, action.bytes())
  id = @actions.size
  @action_ids[action] = id
  @actions.push(action)
  id
}

// Frees all but these states, and returns their new ids. Actions keep their numbers.
pub fn Automaton.keep_only(
  edit self,
  grammar: Grammar,
  ids: [StateId],
  edit budget: Budget,
) -> List<StateId> {
  claim if succeeds {
    @is_safe(grammar.schema) and @actions == old @actions and result.size == ids.size
  }

  claim if succeeds {
    every index, id in ids { @states.get(result[index]) == (old @states)[id] }
  }

  budget.charge(:scratch, ids.sum(id => @states[id].bytes()))
  kept = ids.map(id => @states[id])
  self = Automaton { actions: @actions, action_ids: @action_ids }
  budget.clear(:cache)
  renumbered = kept.map(state => @id_of(grammar, state, edit budget))
  budget.clear(:scratch)
  renumbered
}
