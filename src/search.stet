// Finds the cheapest divisions, as shortest paths through the states that the values lead to.
//
// The ordinary search is `lay_out`, which walks through the input once and keeps the edges as a
// lattice. One that grows wide gets help from survey.stet, and one that grows long is handed over
// to sifting.stet. With pins it may have to be run again, as caution.stet explains.
import ./budget { Budget }
import ./caution { Caution }
import ./conflicts { find_conflict }
import ./draft { Draft }
import ./lattice { Edge, Lattice }
import ./moves { Grammar }
import ./paths { Paths }
import ./pins { Demands }
import ./records { Labeled }
import ./sifting { sifted_paths }
import ./survey { Surveyor }
import ./tuning { Tuning }
import ./walk { Problem, Walk }

// Finds the paths of the cheapest divisions that keep the pins.
pub fn cheapest_divisions(
  grammar: Grammar,
  input: [Labeled],
  demands: Demands,
  edit budget: Budget,
  tuning: Tuning = Tuning {},
) -> Paths {
  claim if succeeds {
    result.lattice.is_safe(grammar.schema, input, result.lattice.actions)
      and result.lattice.layers.size == input.size
      and result.lattice.has_no_phantoms()
  }

  // Even the first state takes memory, and there'd be no value to refuse it at.
  if input.is_empty() { return Paths { lattice: Lattice {} } }

  var caution = Caution(demands, input.size), may_conflict = true
  checkpoint = budget.checkpoint()
  loop {
    decreases caution.shortcuts()

    problem = Problem { grammar, input, caution, tuning }
    var paths = cheapest_paths(problem, edit budget) else {
      budget.end_search(checkpoint)
      fail find_conflict(grammar.schema, input, demands, edit budget)
        else panic("a search finds a path if there's a division")
    }

    sample = if demands.is_empty() { [] } else { paths.lattice.sample_path(edit budget) }
    paths.lattice.drop_wrong_guesses(grammar, edit budget, proof_only(input))
    if not paths.lattice.layers[0].is_empty() { return paths }

    shortcuts = caution.shortcuts()
    caution.learn(grammar.schema, input, paths.lattice.actions, sample)
    if caution.shortcuts() >= shortcuts { panic("a path that's dropped has a new wrong guess") }
    _ = (take paths, take sample)
    budget.end_search(checkpoint)

    // Wrong guesses can hide a conflict until the search has no shortcuts left.
    if may_conflict {
      if find_conflict(grammar.schema, input, demands, edit budget) is some(found) { fail found }
      may_conflict = false
    }
  }
}

// The cheapest paths that keep the pins, if there are any. They may have wrong guesses.
fn cheapest_paths(problem: Problem, edit budget: Budget) -> Paths? {
  claim if succeeds and result is some(found) {
    found.lattice.is_safe(problem.grammar.schema, problem.input, found.lattice.actions)
      and found.lattice.layers.size == problem.input.size
  }

  var walk = Walk(), surveyor = Surveyor(problem)
  match take lay_out(edit walk, edit surveyor, problem, edit budget) {
    :whole(draft) => Paths { lattice: try draft.finish(take walk, edit budget) }
    :too_long(layers) => sifted_paths(layers, take walk, edit surveyor, problem, edit budget)
    :no_path => none
  }
}

type Layout =
  | whole(Draft)
  // These are the layers as far as the walk has got.
  | too_long(List<List<Edge>>)
  | no_path

// Walks from the start of the input, and keeps every step's edges.
fn lay_out(
  edit walk: Walk,
  edit surveyor: Surveyor,
  problem: Problem,
  edit budget: Budget,
) -> Layout {
  proved require walk.frontier.is_safe(problem.grammar.schema)
  claim if succeeds { walk.frontier.is_safe(problem.grammar.schema) }
  claim if succeeds and result is :whole(draft) {
    draft.leads_to(walk.frontier, problem) and draft.lattice.layers.size == problem.input.size
  }

  Problem { grammar, input, tuning, .. } = problem
  walk.frontier.start(grammar, edit budget)
  var draft = Draft()
  for position in 0..input.size {
    invariant walk.frontier.is_safe(grammar.schema) and draft.lattice.layers.size == position

    // Each step starts from the numbers that the last layer ended with, so the edges join up.
    invariant draft.leads_to(walk.frontier, problem)

    room = tuning.lattice_bytes + tuning.lattice_allowance * position
    if budget.held_in(:paths) > room { return :too_long(draft.into_layers()) }

    budget.set_position(position)
    surveyor.survey_if_strained(edit walk, problem, position, edit budget)
    edges = walk.step(problem, position, edit budget)
    if edges.is_empty() { return :no_path }
    draft.add(edges, walk.frontier, problem, edit budget)
  }

  :whole(draft)
}
