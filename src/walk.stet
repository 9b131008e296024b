// Takes a frontier through the input, one value at a time.
//
// Every pass of a search is a walk. They differ in what they do with each step's edges.
import ./automaton { Symbol }
import ./budget { Budget }
import ./caution { Caution }
import ./frontier { Frontier, Splits }
import ./lattice { Edge, are_safe }
import ./moves { Grammar }
import ./pruning { Pruning }
import ./records { Labeled }
import ./schema { RuleId }
import ./tuning { Tuning }

// All that stays the same during one search.
pub data Problem { grammar: Grammar, input: [Labeled], caution: read Caution, tuning: Tuning }

// How many states a step went on from, and the bytes of the states and arcs that it worked out.
pub data Effort { width: Size = 0, new_bytes: Int = 0 }

pub type Walk {
  pub frontier: Frontier = Frontier(),
  pub pruning: Pruning,
  // The kinds of record that a pin stops from starting, as in Caution.barred_after.
  barred: List<RuleId> = [],
  pub readonly last_effort: Effort = Effort {},
}

pub fn Walk.new(take pruning: Pruning = :off) -> Walk { Walk { pruning } }

// Moves past the value at this position, and returns its edges, with those of any phantoms.
pub fn Walk.step(edit self, problem: Problem, position: Size, edit budget: Budget) -> List<Edge> {
  proved require @frontier.is_safe(problem.grammar.schema) and position < problem.input.size
  claim if succeeds {
    @frontier.is_safe(problem.grammar.schema)
      and (old @frontier).automaton.actions.is_prefix_of(@frontier.automaton.actions)
      and are_safe(
        result,
        problem.grammar.schema,
        problem.input[position].label,
        @frontier.automaton.actions,
        (old @frontier).numbered,
        @frontier.numbered,
      )
  }

  Problem { grammar, input, caution, tuning } = problem
  @move_floors_past(problem, position)
  symbol = Symbol(grammar, input[position].label, caution.role_of(position))
  cached = budget.held_in(:cache)
  @frontier.explore(grammar, symbol, edit budget)
  @last_effort = Effort { width: @frontier.nodes.size, new_bytes: budget.held_in(:cache) - cached }

  // Where a pin bars a split, either phantoms stand in for the states that it beats, or it beats
  // none.
  may_split = caution.may_split_after(position)
  if may_split or position == 0 { @barred = caution.barred_after(position) }
  splits = Splits {
    are_used: tuning.drops_beaten_states,
    barred: if may_split { [] } else { @barred[..] },
  }

  demands = caution.demands.at(position)
  var edges = @frontier.advance(grammar, symbol, demands, splits, edit @pruning, edit budget)
  if may_split and not @barred.is_empty() {
    edges += @frontier.add_phantoms(grammar, @barred, edges, edit budget)
  }

  if @is_cache_full(problem, budget) { @empty_cache(grammar, edit budget) }
  edges
}

fn Walk.move_floors_past(edit self, problem: Problem, position: Size) {
  if edit @pruning is :exact(floors) and @frontier.between_records() is some(node) {
    floors.compare(position, node.cost)
  }

  if edit @pruning.floors() is some(floors) {
    floors.move_to(problem.grammar, problem.input, problem.caution.demands, position + 1)
  }
}

// Where every record has its own mix of optional fields, new states never stop coming.
fn Walk.is_cache_full(self, problem: Problem, budget: Budget) -> Bool {
  Problem { grammar, tuning, .. } = problem

  // One value can take the cache well past its size, so a large lattice has to leave it more room.
  lattice_share = min(budget.held_in(:paths), tuning.lattice_bytes) / 2
  others = (@pruning.floors()?.row_bytes else 0) + lattice_share

  // The frontier's own states, and their neighbors, would be needed again at once.
  wanted = if budget.held_in(:cache) + others > tuning.cache_bytes {
    4 * @frontier.nodes.size
  } else {
    16 * @frontier.nodes.size + tuning.cache_size / grammar.schema.rule_count()
  }

  @frontier.automaton.state_count() > wanted
}

// Forgets every state but the frontier's.
pub fn Walk.empty_cache(edit self, grammar: Grammar, edit budget: Budget) {
  proved require @frontier.is_safe(grammar.schema)
  claim if succeeds {
    @frontier.is_safe(grammar.schema)
      and @frontier.automaton.actions == (old @frontier).automaton.actions
  }

  @frontier.forget_other_states(grammar, edit budget)
  if edit @pruning.floors() is some(floors) { floors.forget_states() }
}
