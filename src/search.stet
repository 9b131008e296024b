// Finds the cheapest divisions, as shortest paths through the states that the values lead to.
//
// Most searches have few states at a time. One that has many makes a *survey* of the input, and
// from then on drops those that are hopeless, as floors.stet explains.
//
// Most lattices are thin, since all but a few paths soon lose. But rows whose order says little can
// be cut at any column for the same price, until the input ends. A lattice that grows too long is
// dropped, and the search goes through the input again with a scout's help, as sieve.stet explains.
import ./automaton { Symbol }
import ./budget { Budget }
import ./caution { Caution }
import ./conflicts { find_conflict }
import ./floors { Ceiling, Floors, ceilings_of }
import ./frontier { Frontier, Splits }
import ./lattice { Edge, Lattice, are_safe, edge_bytes }
import ./moves { Grammar }
import ./pins { Demands }
import ./pruning { Pruning, is_hopeless }
import ./records { Labeled }
import ./schema { RuleId, stream }
import ./scout { Scout, Waypoint }
import ./sieve { Findings, Sieve }
import ./sketch { Sketch }

// These change how much time and memory a search takes, but never its answer.
pub data Tuning {
  drops_beaten_states: Bool = true,
  // How much the automaton may remember, in states times the schema's fields.
  cache_size: Size = 1 << 22,
  // How much it and a survey may remember in bytes, which leaves room for more under the default
  // limit. This can't follow the caller's limit, or a higher one could refuse what a lower one
  // answers.
  cache_bytes: Size = 650_000_000,
  // How many edges may be added to the lattice before its dead ends are swept away.
  sweep_size: Size = 1 << 20,
  // How large the lattice may grow, apart from the allowance below. It leaves room for a full
  // cache, or for the passes that follow.
  lattice_bytes: Size = 300_000_000,
  // How much more it may hold for each value.
  lattice_allowance: Size = 5 * edge_bytes,
  // The most strain that a search puts up with before it makes a survey, if it may make one.
  patience: Size? = 4_000_000,
  // How many states a survey follows, besides the one that's between records.
  beam_width: Size = 16,
}

// Work is counted in visits to a state whose arcs are known. A survey takes about this many for
// each value, and one more for every few cells of its sketch.
const survey_visits = 256
const cells_per_visit = 4

// Working out new states and arcs takes about one visit for this many of their bytes.
const bytes_per_visit = 25

// A survey has to work out its own states, so it can only pay if the search is this many times as
// wide.
const beams_to_strain = 8

// The bytes that a survey keeps for each position.
const surveyed_bytes = 100

type Search {
  tuning: Tuning,
  frontier: Frontier = Frontier(),
  // The kinds of record that a pin stops from starting, as in Caution.barred_after.
  barred: List<RuleId> = [],
  // There's a sketch for as long as a survey may still be made.
  sketch: Sketch? = none,
  // How much more work the latest values have taken than a survey of them would.
  strain: Int = 0,
  pruning: Pruning = :off,
}

// Returns a lattice whose paths are the cheapest divisions that keep the pins, or that has the
// preferred one and the others' options.
pub fn cheapest_divisions(
  grammar: Grammar,
  input: [Labeled],
  demands: Demands,
  edit budget: Budget,
  tuning: Tuning = Tuning {},
) -> Lattice {
  claim if succeeds {
    result.is_safe(grammar.schema, input, result.actions)
      and result.layers.size == input.size
      and result.has_no_phantoms()
  }

  // Even the first state takes memory, and there'd be no value to refuse it at.
  if input.is_empty() { return Lattice {} }

  var caution = Caution(demands, input.size), may_conflict = true
  checkpoint = budget.checkpoint()
  loop {
    decreases caution.shortcuts()

    var lattice = cheapest_paths(grammar, input, caution, edit budget, tuning) else {
      budget.end_search(checkpoint)
      fail find_conflict(grammar.schema, input, demands, edit budget)
        else panic("a search finds a path if there's a division")
    }

    sample = if demands.is_empty() { [] } else { lattice.sample_path(edit budget) }
    lattice.drop_wrong_guesses(grammar, edit budget, proof_only(input))
    if not lattice.layers[0].is_empty() { return lattice }

    shortcuts = caution.shortcuts()
    caution.learn(grammar.schema, input, lattice.actions, sample)
    if caution.shortcuts() >= shortcuts { panic("a path that's dropped has a new wrong guess") }
    _ = (take lattice, take sample)
    budget.end_search(checkpoint)

    // Wrong guesses can hide a conflict until the search has no shortcuts left.
    if may_conflict {
      if find_conflict(grammar.schema, input, demands, edit budget) is some(found) { fail found }
      may_conflict = false
    }
  }
}

// The cheapest paths that keep the pins, if there are any. They may have wrong guesses.
fn cheapest_paths(
  grammar: Grammar,
  input: [Labeled],
  caution: Caution,
  edit budget: Budget,
  tuning: Tuning,
) -> Lattice? {
  claim if succeeds and result is some(found) {
    found.is_safe(grammar.schema, input, found.actions) and found.layers.size == input.size
  }

  var search = Search { tuning, sketch: Sketch.of(grammar, input.size) }
  var lattice = try search.lay_out(grammar, input, caution, none, edit budget)
  if lattice.layers.size < input.size {
    waypoints = try search.scout_on(grammar, input, caution, take lattice.layers, edit budget)
    (route, options) = search.route_along(waypoints, grammar, input, caution, edit budget)
    search.pruning.turn_off(edit budget)
    lattice = search.lay_out(grammar, input, caution, route, edit budget)
      else panic("a sieve's route is a path")
    lattice.options = options
  }

  finish = try search.frontier.between_records()
  lattice.actions = search.frontier.automaton.actions

  // The passes that follow can use its memory.
  search.pruning.turn_off(edit budget)
  _ = take search
  budget.clear(:cache)
  lattice.keep_paths_to(Set.of([finish.number]), edit budget)
  lattice
}

// Builds a lattice from the start of the input, or returns none if it has no path. Given the action
// of each value on a route, it only follows that. Otherwise it stops early if it grows too long.
fn Search.lay_out(
  edit self,
  grammar: Grammar,
  input: [Labeled],
  caution: Caution,
  route: [u32]?,
  edit budget: Budget,
) -> Lattice? {
  proved require @frontier.is_safe(grammar.schema)
  claim if succeeds and result is some(found) {
    @frontier.is_safe(grammar.schema)
      and found.is_safe(grammar.schema, input, @frontier.automaton.actions)
      and (route is none or found.layers.size == input.size)
  }

  @frontier.start(grammar, edit budget)
  var lattice = Lattice {}, unswept = 0
  for position in 0..input.size {
    invariant @frontier.is_safe(grammar.schema) and lattice.layers.size == position
    invariant lattice.is_safe(grammar.schema, input, @frontier.automaton.actions)
    invariant lattice.states[position] == @frontier.numbered

    if route is none {
      room = @tuning.lattice_bytes + @tuning.lattice_allowance * position
      if budget.held_in(:paths) > room { break }
      budget.set_position(position)
      @survey_if_strained(grammar, input, caution, position, edit budget)
    }

    var edges = @step(grammar, input, caution, position, edit budget)
    if route is some(actions) {
      budget.refund(:paths, edge_bytes * edges.count(edge => edge.action != actions[position]))
      edges = edges.filter(edge => edge.action == actions[position])
      @frontier.retain((node, _) => edges.any(edge => edge.to == node.number))
    }

    if edges.is_empty() { return none }
    unswept += edges.size
    lattice.layers.push(edges)
    lattice.states = proof_only(lattice.states + [@frontier.numbered])
    if unswept > @tuning.sweep_size {
      lattice.keep_paths_to(@frontier.node_numbers(), edit budget)
      unswept = 0
    }
  }

  lattice
}

// Shows a scout the layers so far, and then goes on to the end without keeping any.
fn Search.scout_on(
  edit self,
  grammar: Grammar,
  input: [Labeled],
  caution: Caution,
  take layers: List<List<Edge>>,
  edit budget: Budget,
) -> List<Waypoint>? {
  proved require @frontier.is_safe(grammar.schema)
  claim if succeeds { @frontier.is_safe(grammar.schema) }

  var scouting = Scout()
  for position in 0..input.size {
    edges = if position < layers.size {
      replace(edit layers[position], [])
    } else {
      budget.set_position(position)
      @survey_if_strained(grammar, input, caution, position, edit budget)
      @step(grammar, input, caution, position, edit budget)
    }

    scouting.follow(grammar.schema, @frontier.automaton.actions, edges, edit budget)
    budget.refund(:paths, edge_bytes * edges.size)
  }

  scouting.finish(edit budget)
}

// Returns the action of each value on the preferred route, and its actions on all the paths that
// have no wrong guess.
fn Search.route_along(
  edit self,
  take waypoints: List<Waypoint>,
  grammar: Grammar,
  input: [Labeled],
  caution: Caution,
  edit budget: Budget,
) -> (List<u32>, List<List<u32>>) {
  proved require @frontier.is_safe(grammar.schema)
  claim if succeeds { @frontier.is_safe(grammar.schema) }

  // Every list of waypoints is as long, so the charge for these can stand for any that replace
  // them.
  checkpoint = budget.checkpoint()
  var first = Sieve.for_findings(edit budget)
  @sift(edit first, waypoints, grammar, input, caution, edit budget)
  Findings { right, options, preferred } = take first.findings(edit budget)
  if take right is some(fewer) {
    // If only a wrong guess goes on from a waypoint, the records that end there aren't options.
    if fewer.count(each => each.is_between) < waypoints.count(each => each.is_between) {
      _ = (take waypoints, take options, take preferred)
      budget.free_since(checkpoint)

      // allow(may-not-terminate): there are fewer waypoints between records each time.
      return @route_along(fewer, grammar, input, caution, edit budget)
    }

    scout.release(fewer, edit budget)
  }

  // With pins, even the paths that lose can decide which of two promises is met with first.
  var second = Sieve.for_route(preferred, edit budget)
  kept_to = if grammar.has_pins { waypoints[..] } else { preferred[..] }
  @sift(edit second, kept_to, grammar, input, caution, edit budget)
  scout.release(waypoints, edit budget)
  scout.release(preferred, edit budget)
  (second.route(edit budget), options)
}

// Goes through the input again, keeping to the waypoints, and gives the layers to a sieve.
fn Search.sift(
  edit self,
  edit sifting: Sieve,
  waypoints: [Waypoint],
  grammar: Grammar,
  input: [Labeled],
  caution: Caution,
  edit budget: Budget,
) {
  proved require @frontier.is_safe(grammar.schema)
  claim if succeeds { @frontier.is_safe(grammar.schema) }

  @frontier.start(grammar, edit budget)
  var unswept = 0
  for position in 0..input.size {
    invariant @frontier.is_safe(grammar.schema)

    edges = @step(grammar, input, caution, position, edit budget)
    Waypoint { is_between, earliest_origin, .. } = waypoints[position + 1]
    @frontier.retain((_, state) => {
      if state.innermost == stream { is_between } else { earliest_origin <= position }
    })

    unswept += edges.size
    sifting.add(edges, @frontier.between_records()?.number)
    if unswept > @tuning.sweep_size or position == input.size - 1 {
      sifting.sift(
        grammar,
        @frontier.automaton.actions,
        @frontier.node_numbers(),
        earliest_origin,
        edit budget,
      )
      unswept = 0
    }
  }
}

// Waiting until the strain is as much as a whole survey means that one that's of no use can't make
// a search much slower. A long input can't wait for that, or its states would fill the limit.
fn Search.survey_if_strained(
  edit self,
  grammar: Grammar,
  input: [Labeled],
  caution: Caution,
  position: Size,
  edit budget: Budget,
) {
  proved require @frontier.is_safe(grammar.schema)
  claim if succeeds {
    @frontier.is_safe(grammar.schema)
      and @frontier.automaton.actions == old @frontier.automaton.actions
      and @frontier.numbered == old @frontier.numbered
  }

  patience = @tuning.patience else return
  visits = survey_visits + (@sketch?.cells else return) / cells_per_visit
  @strain = max(@strain - visits, 0)
  if @strain < min(visits * input.size, patience) { return }
  sketch = @sketch.take() else return

  // The survey has a cache of its own.
  @keep_only_frontier(grammar, edit budget)
  var loan = budget.lend()
  found = survey(sketch, grammar, input, caution, edit loan, @tuning)
  var known = Floors(sketch, input.size, take found else return, edit budget)

  // It has just been growing, so one more value could take more than all those before it.
  known.move_to(grammar, input, caution.demands, position)
  @frontier.retain((node, state) => not is_hopeless(edit known, grammar, node, state, edit budget))

  @pruning = :exact(known)
}

// Finds ceilings, by a search that only follows the states whose costs and floors are lowest. It
// returns none if those can't keep the pins.
fn survey(
  sketch: Sketch,
  grammar: Grammar,
  input: [Labeled],
  caution: Caution,
  edit budget: Budget,
  tuning: Tuning,
) -> List<Ceiling?>? {
  budget.charge(:lasting, surveyed_bytes * input.size)
  floors = Floors(sketch, input.size, [], edit budget)
  var search = Search { tuning, pruning: :beam(floors, tuning.beam_width) }
  var scouting = Scout(), costs: List<i128?> = [0]
  search.frontier.start(grammar, edit budget)
  for position in 0..input.size {
    edges = search.step(grammar, input, caution, position, edit budget)
    scouting.follow(grammar.schema, search.frontier.automaton.actions, edges, edit budget)
    budget.refund(:paths, edge_bytes * edges.size)
    costs.push(search.frontier.between_records()?.cost)
  }

  ceilings_of(costs, try scouting.finish(edit budget))
}

// Moves past the value at this position, and returns its edges, with those of any phantoms.
fn Search.step(
  edit self,
  grammar: Grammar,
  input: [Labeled],
  caution: Caution,
  position: Size,
  edit budget: Budget,
) -> List<Edge> {
  proved require @frontier.is_safe(grammar.schema) and position < input.size
  claim if succeeds {
    @frontier.is_safe(grammar.schema)
      and (old @frontier.automaton).actions.is_prefix_of(@frontier.automaton.actions)
      and are_safe(
        result,
        grammar.schema,
        input[position].label,
        @frontier.automaton.actions,
        old @frontier.numbered,
        @frontier.numbered,
      )
  }

  between = if @pruning is :exact(_) { @frontier.between_records() } else { none }
  if edit @pruning.floors() is some(known) {
    if between is some(node) { known.compare(position, node.cost) }
    known.move_to(grammar, input, caution.demands, position + 1)
  }

  symbol = Symbol(grammar, input[position].label, caution.role_of(position))
  may_split = caution.may_split_after(position)
  if may_split or position == 0 { @barred = caution.barred_after(position) }
  (demands, barred) = (caution.demands.at(position), copy @barred)
  cached = budget.held_in(:cache)
  @frontier.explore(grammar, symbol, edit budget)
  if @frontier.nodes.size > beams_to_strain * @tuning.beam_width {
    @strain += @frontier.nodes.size + (budget.held_in(:cache) - cached) / bytes_per_visit
  }

  splits = Splits {
    are_used: @tuning.drops_beaten_states,
    barred: if may_split { [] } else { barred[..] },
  }

  var edges = @frontier.advance(grammar, symbol, demands, splits, edit @pruning, edit budget)
  if may_split and not barred.is_empty() {
    edges += @frontier.add_phantoms(grammar, barred, edges, edit budget)
  }

  @trim_cache(grammar, edit budget)
  edges
}

// Where every record has its own mix of optional fields, new states never stop coming.
fn Search.trim_cache(edit self, grammar: Grammar, edit budget: Budget) {
  proved require @frontier.is_safe(grammar.schema)
  claim if succeeds {
    @frontier.is_safe(grammar.schema)
      and @frontier.automaton.actions == old @frontier.automaton.actions
  }

  // One value can take the cache well past its size, so a large lattice has to leave it more room.
  others =
    (@pruning.floors()?.row_bytes else 0) + min(budget.held_in(:paths), @tuning.lattice_bytes) / 2

  // The frontier's own states, and their neighbors, would be needed again at once.
  wanted = if budget.held_in(:cache) + others > @tuning.cache_bytes {
    4 * @frontier.nodes.size
  } else {
    16 * @frontier.nodes.size + @tuning.cache_size / grammar.schema.rule_count()
  }

  if @frontier.automaton.state_count() > wanted { @keep_only_frontier(grammar, edit budget) }
}

fn Search.keep_only_frontier(edit self, grammar: Grammar, edit budget: Budget) {
  @frontier.forget_other_states(grammar, edit budget)
  if edit @pruning.floors() is some(known) { known.forget_states() }
}
