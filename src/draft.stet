// Builds a lattice from the edges of a walk.
import ./budget { Budget }
import ./frontier { Frontier }
import ./lattice { Edge, Lattice }
import ./walk { Problem, Walk }

pub type Draft {
  pub readonly lattice: Lattice = Lattice {},
  // How many edges have been added since the dead ends were swept away.
  unswept: Int = 0,
}

pub fn Draft.new() -> Draft { Draft {} }

// Whether its edges are safe, and lead to this frontier's numbers.
pub spec fn Draft.leads_to(self, frontier: Frontier, problem: Problem) -> Bool {
  @lattice.is_safe(problem.grammar.schema, problem.input, frontier.automaton.actions)
    and @lattice.states[@lattice.layers.size] == frontier.numbered
}

// Adds the edges of the step that led to this frontier.
pub fn Draft.add(
  edit self,
  take edges: List<Edge>,
  frontier: Frontier,
  problem: Problem,
  edit budget: Budget,
) {
  @unswept += edges.size
  @lattice.layers.push(edges)
  @lattice.states = proof_only(@lattice.states + [frontier.numbered])
  if @unswept > problem.tuning.sweep_size {
    @lattice.keep_paths_to(frontier.node_numbers(), edit budget)
    @unswept = 0
  }
}

pub fn Draft.into_layers(take self) -> List<List<Edge>> { take @lattice.layers }

// Ends the walk, which has passed the last value. Returns the paths that end between records, if
// there are any.
pub fn Draft.finish(take self, take walk: Walk, edit budget: Budget) -> Lattice? {
  end = try walk.frontier.between_records()
  var lattice = take @lattice
  lattice.actions = walk.frontier.automaton.actions

  // The passes that follow can use its memory.
  walk.pruning.turn_off(edit budget)
  _ = take walk
  budget.clear(:cache)
  lattice.keep_paths_to(Set.of([end.number]), edit budget)
  lattice
}
