// Finds the cheapest divisions, as shortest paths through the states that the values lead to.
//
// Most lattices are thin, since all but a few paths soon lose. But rows whose order says little can
// be cut at any column for the same price, until the input ends. A lattice that grows too long is
// dropped, and the search goes through the input again with a scout's help, as sieve.stet explains.
import ./budget { Budget }
import ./caution { Caution }
import ./conflicts { find_conflict }
import ./lattice { Edge, Lattice, edge_bytes }
import ./moves { Grammar }
import ./pins { Demands }
import ./records { Labeled }
import ./schema { stream }
import ./scout { Scout, Waypoint }
import ./sieve { Findings, Sieve }
import ./survey { Surveyor }
import ./tuning { Tuning }
import ./walk { Problem, Walk }

// Returns a lattice whose paths are the cheapest divisions that keep the pins, or that has the
// preferred one and the others' options.
pub fn cheapest_divisions(
  grammar: Grammar,
  input: [Labeled],
  demands: Demands,
  edit budget: Budget,
  tuning: Tuning = Tuning {},
) -> Lattice {
  claim if succeeds {
    result.is_safe(grammar.schema, input, result.actions)
      and result.layers.size == input.size
      and result.has_no_phantoms()
  }

  // Even the first state takes memory, and there'd be no value to refuse it at.
  if input.is_empty() { return Lattice {} }

  var caution = Caution(demands, input.size), may_conflict = true
  checkpoint = budget.checkpoint()
  loop {
    decreases caution.shortcuts()

    problem = Problem { grammar, input, caution, tuning }
    var lattice = cheapest_paths(problem, edit budget) else {
      budget.end_search(checkpoint)
      fail find_conflict(grammar.schema, input, demands, edit budget)
        else panic("a search finds a path if there's a division")
    }

    sample = if demands.is_empty() { [] } else { lattice.sample_path(edit budget) }
    lattice.drop_wrong_guesses(grammar, edit budget, proof_only(input))
    if not lattice.layers[0].is_empty() { return lattice }

    shortcuts = caution.shortcuts()
    caution.learn(grammar.schema, input, lattice.actions, sample)
    if caution.shortcuts() >= shortcuts { panic("a path that's dropped has a new wrong guess") }
    _ = (take lattice, take sample)
    budget.end_search(checkpoint)

    // Wrong guesses can hide a conflict until the search has no shortcuts left.
    if may_conflict {
      if find_conflict(grammar.schema, input, demands, edit budget) is some(found) { fail found }
      may_conflict = false
    }
  }
}

// The cheapest paths that keep the pins, if there are any. They may have wrong guesses.
fn cheapest_paths(problem: Problem, edit budget: Budget) -> Lattice? {
  claim if succeeds and result is some(found) {
    found.is_safe(problem.grammar.schema, problem.input, found.actions)
      and found.layers.size == problem.input.size
  }

  var walk = Walk(), surveyor = Surveyor(problem)
  var lattice = try lay_out(edit walk, edit surveyor, problem, none, edit budget)
  if lattice.layers.size < problem.input.size {
    waypoints = try scout_on(edit walk, edit surveyor, problem, take lattice.layers, edit budget)
    (route, options) = route_along(edit walk, waypoints, problem, edit budget)
    walk.pruning.turn_off(edit budget)
    lattice = lay_out(edit walk, edit surveyor, problem, route, edit budget)
      else panic("a sieve's route is a path")
    lattice.options = options
  }

  finish = try walk.frontier.between_records()
  lattice.actions = walk.frontier.automaton.actions

  // The passes that follow can use its memory.
  walk.pruning.turn_off(edit budget)
  _ = take walk
  budget.clear(:cache)
  lattice.keep_paths_to(Set.of([finish.number]), edit budget)
  lattice
}

// Builds a lattice from the start of the input, or returns none if it has no path. Given the action
// of each value on a route, it only follows that. Otherwise it stops early if it grows too long.
fn lay_out(
  edit walk: Walk,
  edit surveyor: Surveyor,
  problem: Problem,
  route: [u32]?,
  edit budget: Budget,
) -> Lattice? {
  proved require walk.frontier.is_safe(problem.grammar.schema)
  claim if succeeds and result is some(found) {
    walk.frontier.is_safe(problem.grammar.schema)
      and found.is_safe(problem.grammar.schema, problem.input, walk.frontier.automaton.actions)
      and (route is none or found.layers.size == problem.input.size)
  }

  walk.frontier.start(problem.grammar, edit budget)
  var lattice = Lattice {}, unswept = 0
  for position in 0..problem.input.size {
    invariant walk.frontier.is_safe(problem.grammar.schema) and lattice.layers.size == position
    invariant lattice.is_safe(
      problem.grammar.schema, problem.input, walk.frontier.automaton.actions,
    )
    invariant lattice.states[position] == walk.frontier.numbered

    if route is none {
      room = problem.tuning.lattice_bytes + problem.tuning.lattice_allowance * position
      if budget.held_in(:paths) > room { break }
      budget.set_position(position)
      surveyor.survey_if_strained(edit walk, problem, position, edit budget)
    }

    var edges = walk.step(problem, position, edit budget)
    if route is some(actions) {
      budget.refund(:paths, edge_bytes * edges.count(edge => edge.action != actions[position]))
      edges = edges.filter(edge => edge.action == actions[position])
      walk.frontier.retain((node, _) => edges.any(edge => edge.to == node.number))
    }

    if edges.is_empty() { return none }
    unswept += edges.size
    lattice.layers.push(edges)
    lattice.states = proof_only(lattice.states + [walk.frontier.numbered])
    if unswept > problem.tuning.sweep_size {
      lattice.keep_paths_to(walk.frontier.node_numbers(), edit budget)
      unswept = 0
    }
  }

  lattice
}

// Shows a scout the layers so far, and then goes on to the end without keeping any.
fn scout_on(
  edit walk: Walk,
  edit surveyor: Surveyor,
  problem: Problem,
  take layers: List<List<Edge>>,
  edit budget: Budget,
) -> List<Waypoint>? {
  proved require walk.frontier.is_safe(problem.grammar.schema)
  claim if succeeds { walk.frontier.is_safe(problem.grammar.schema) }

  var scouting = Scout()
  for position in 0..problem.input.size {
    edges = if position < layers.size {
      replace(edit layers[position], [])
    } else {
      budget.set_position(position)
      surveyor.survey_if_strained(edit walk, problem, position, edit budget)
      walk.step(problem, position, edit budget)
    }

    scouting.follow(problem.grammar.schema, walk.frontier.automaton.actions, edges, edit budget)
    budget.refund(:paths, edge_bytes * edges.size)
  }

  scouting.finish(edit budget)
}

// Returns the action of each value on the preferred route, and its actions on all the paths that
// have no wrong guess.
fn route_along(
  edit walk: Walk,
  take waypoints: List<Waypoint>,
  problem: Problem,
  edit budget: Budget,
) -> (List<u32>, List<List<u32>>) {
  proved require walk.frontier.is_safe(problem.grammar.schema)
  claim if succeeds { walk.frontier.is_safe(problem.grammar.schema) }

  // Every list of waypoints is as long, so the charge for these can stand for any that replace
  // them.
  checkpoint = budget.checkpoint()
  var first = Sieve.for_findings(edit budget)
  sift(edit walk, edit first, waypoints, problem, edit budget)
  Findings { right, options, preferred } = take first.findings(edit budget)
  if take right is some(fewer) {
    // If only a wrong guess goes on from a waypoint, the records that end there aren't options.
    if fewer.count(each => each.is_between) < waypoints.count(each => each.is_between) {
      _ = (take waypoints, take options, take preferred)
      budget.free_since(checkpoint)

      // allow(may-not-terminate): there are fewer waypoints between records each time.
      return route_along(edit walk, fewer, problem, edit budget)
    }

    scout.release(fewer, edit budget)
  }

  // With pins, even the paths that lose can decide which of two promises is met with first.
  var second = Sieve.for_route(preferred, edit budget)
  kept_to = if problem.grammar.has_pins { waypoints[..] } else { preferred[..] }
  sift(edit walk, edit second, kept_to, problem, edit budget)
  scout.release(waypoints, edit budget)
  scout.release(preferred, edit budget)
  (second.route(edit budget), options)
}

// Goes through the input again, keeping to the waypoints, and gives the layers to a sieve.
fn sift(
  edit walk: Walk,
  edit sifting: Sieve,
  waypoints: [Waypoint],
  problem: Problem,
  edit budget: Budget,
) {
  proved require walk.frontier.is_safe(problem.grammar.schema)
  claim if succeeds { walk.frontier.is_safe(problem.grammar.schema) }

  walk.frontier.start(problem.grammar, edit budget)
  var unswept = 0
  for position in 0..problem.input.size {
    invariant walk.frontier.is_safe(problem.grammar.schema)

    edges = walk.step(problem, position, edit budget)
    Waypoint { is_between, earliest_origin, .. } = waypoints[position + 1]
    walk.frontier.retain((_, state) => {
      if state.innermost == stream { is_between } else { earliest_origin <= position }
    })

    unswept += edges.size
    sifting.add(edges, walk.frontier.between_records()?.number)
    if unswept > problem.tuning.sweep_size or position == problem.input.size - 1 {
      sifting.sift(
        problem.grammar,
        walk.frontier.automaton.actions,
        walk.frontier.node_numbers(),
        earliest_origin,
        edit budget,
      )
      unswept = 0
    }
  }
}
