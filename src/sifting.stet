// Finishes a search whose lattice has grown too long to hold.
//
// Most lattices are thin, since all but a few paths soon lose. But rows whose order says little can
// be cut at any column for the same price, until the input ends. Such an input is walked through
// several times, and no pass keeps many edges.
// 1. The first goes on to the end, while a scout finds where the cheapest paths are between
//    records.
// 2. A sieve finds each value's options, and where the preferred route is between records.
// 3. Another sieve finds that route's actions.
// 4. The last replays those, to make a lattice of one path.
import ./budget { Budget }
import ./draft { Draft }
import ./lattice { Edge, edge_bytes }
import ./paths { Paths }
import ./schema { stream }
import ./scout { Scout, Waypoint }
import ./sieve { Findings, Sieve }
import ./survey { Surveyor }
import ./walk { Problem, Walk }

// Takes over a walk that has made these layers so far. Returns none if there's no path.
pub fn sifted_paths(
  take layers: List<List<Edge>>,
  take walk: Walk,
  edit surveyor: Surveyor,
  problem: Problem,
  edit budget: Budget,
) -> Paths? {
  proved require walk.frontier.is_safe(problem.grammar.schema)
  claim if succeeds and result is some(found) {
    found.lattice.is_safe(problem.grammar.schema, problem.input, found.lattice.actions)
      and found.lattice.layers.size == problem.input.size
  }

  waypoints = try scout_on(edit walk, edit surveyor, problem, take layers, edit budget)
  (route, options) = take route_along(edit walk, waypoints, problem, edit budget)
  walk.pruning.turn_off(edit budget)
  draft = replay(edit walk, take route, problem, edit budget)
  Paths { lattice: try draft.finish(take walk, edit budget), options }
}

// Shows a scout the layers so far, and then goes on to the end without keeping any.
fn scout_on(
  edit walk: Walk,
  edit surveyor: Surveyor,
  problem: Problem,
  take layers: List<List<Edge>>,
  edit budget: Budget,
) -> List<Waypoint>? {
  proved require walk.frontier.is_safe(problem.grammar.schema)
  claim if succeeds { walk.frontier.is_safe(problem.grammar.schema) }

  var scouting = Scout()
  for position in 0..problem.input.size {
    edges = if position < layers.size {
      replace(edit layers[position], [])
    } else {
      budget.set_position(position)
      surveyor.survey_if_strained(edit walk, problem, position, edit budget)
      walk.step(problem, position, edit budget)
    }

    scouting.follow(problem.grammar.schema, walk.frontier.automaton.actions, edges, edit budget)
    budget.refund(:paths, edge_bytes * edges.size)
  }

  scouting.finish(edit budget)
}

// Returns the action of each value on the preferred route, and its actions on all the paths that
// have no wrong guess.
fn route_along(
  edit walk: Walk,
  take waypoints: List<Waypoint>,
  problem: Problem,
  edit budget: Budget,
) -> (List<u32>, List<List<u32>>) {
  proved require walk.frontier.is_safe(problem.grammar.schema)
  claim if succeeds { walk.frontier.is_safe(problem.grammar.schema) }

  // Every list of waypoints is as long, so the charge for these can stand for any that replace
  // them.
  checkpoint = budget.checkpoint()
  var first = Sieve.for_findings(edit budget)
  sift(edit walk, edit first, waypoints, problem, edit budget)
  Findings { right, options, preferred } = take first.findings(edit budget)
  if take right is some(fewer) {
    // If only a wrong guess goes on from a waypoint, the records that end there aren't options.
    if fewer.count(each => each.is_between) < waypoints.count(each => each.is_between) {
      _ = (take waypoints, take options, take preferred)
      budget.free_since(checkpoint)

      // allow(may-not-terminate): there are fewer waypoints between records each time.
      return route_along(edit walk, fewer, problem, edit budget)
    }

    scout.release(fewer, edit budget)
  }

  // With pins, even the paths that lose can decide which of two promises is met with first.
  var second = Sieve.for_route(preferred, edit budget)
  kept_to = if problem.grammar.has_pins { waypoints[..] } else { preferred[..] }
  sift(edit walk, edit second, kept_to, problem, edit budget)
  scout.release(waypoints, edit budget)
  scout.release(preferred, edit budget)
  (second.route(edit budget), options)
}

// Goes through the input again, keeping to the waypoints, and gives the layers to a sieve.
fn sift(
  edit walk: Walk,
  edit sieve: Sieve,
  waypoints: [Waypoint],
  problem: Problem,
  edit budget: Budget,
) {
  proved require walk.frontier.is_safe(problem.grammar.schema)
  claim if succeeds { walk.frontier.is_safe(problem.grammar.schema) }

  walk.frontier.start(problem.grammar, edit budget)
  var unswept = 0
  for position in 0..problem.input.size {
    edges = walk.step(problem, position, edit budget)
    Waypoint { is_between, earliest_origin, .. } = waypoints[position + 1]
    walk.frontier.retain((_, state) => {
      if state.innermost == stream { is_between } else { earliest_origin <= position }
    })

    unswept += edges.size
    sieve.add(edges, walk.frontier.between_records()?.number)
    if unswept > problem.tuning.sweep_size or position == problem.input.size - 1 {
      sieve.sift(
        problem.grammar,
        walk.frontier.automaton.actions,
        walk.frontier.node_numbers(),
        earliest_origin,
        edit budget,
      )
      unswept = 0
    }
  }
}

// Goes through the input again, following just the action that each value has on a route.
fn replay(edit walk: Walk, take route: List<u32>, problem: Problem, edit budget: Budget) -> Draft {
  proved require walk.frontier.is_safe(problem.grammar.schema)
  claim if succeeds {
    result.leads_to(walk.frontier, problem) and result.lattice.layers.size == problem.input.size
  }

  walk.frontier.start(problem.grammar, edit budget)
  var draft = Draft()
  for position in 0..problem.input.size {
    invariant draft.leads_to(walk.frontier, problem) and draft.lattice.layers.size == position

    var edges = walk.step(problem, position, edit budget)
    budget.refund(:paths, edge_bytes * edges.count(edge => edge.action != route[position]))
    edges = edges.filter(edge => edge.action == route[position])
    if edges.is_empty() { panic("a sieve's route is a path") }
    walk.frontier.retain((node, _) => edges.any(edge => edge.to == node.number))
    draft.add(edges, walk.frontier, problem, edit budget)
  }

  draft
}
