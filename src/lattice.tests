// A bug here seldom changes a cheapest division, so these tests use lattices of any moves that the
// grammar allows, at any cost, and compare them with a list of their paths.
import random
import ../tests/cases { Case, seeds_in }
import ../tests/helpers { all_steps, random_roles, unlimited }
import ./costs { Score }
import ./moves { State }
import ./spares

// Keeps a few of each state's steps, so that paths part and meet, but there aren't too many to
// list.
fn random_lattice(seed: u64, grammar: Grammar, labels: [Text]) -> Lattice {
  var rng = random.new(seed), lattice = Lattice {}, budget = unlimited()
  var states = Map.of_pairs([(State.between_records(), Size(0))])
  roles = random_roles(seed, grammar, labels.size)
  for position, label in labels {
    var next = Map<State, Size>(), edges = List<Edge>()
    for state, from in states {
      var steps = all_steps(grammar, state, label, roles[position])
      rng.shuffle(edit steps)
      for step in steps.first_items(3) {
        to = next.get_or_insert(step.state, next.size)
        edges.push(Edge { from: u32(from), to: u32(to), action: u32(lattice.actions.size) })
        lattice.actions.push(Action { move: step.move, score: step.score })
      }
    }

    lattice.layers.push(edges)
    states = next
  }

  lattice.keep_paths_to(Set.of([states.get(State.between_records()) else 0]), edit budget)
  lattice
}

// The numbers of each path's actions.
fn Lattice.paths(self, position: Size = 0, at: Size = 0) -> List<List<Size>> {
  if position == @layers.size { return [[]] }
  @layers[position].filter(edge => edge.from == at).flat_map(edge => {
    @paths(position + 1, edge.to).map(rest => [edge.action] + rest)
  })
}

fn is_swap(move: Move) -> Bool { move is :place(placement) and placement.is_swap }

// A swap is possible if its field would still be worth filling, had it been given no spares. With
// pins it needn't be worth it, and spares.tests checks that the last rank is the right one.
fn has_possible_swaps(grammar: Grammar, moves: [Move]) -> Bool {
  var placed = List.filled(grammar.schema.rule_count(), 0)
  for move in moves {
    :place(placement) = move else continue
    placed[placement.field] += 1
    limits = grammar.schema.rule(placement.field).limits
    is_possible = if grammar.has_pins {
      placed[placement.field] <= placement.last_rank
    } else {
      grammar.penalties.keeps_spare(limits, placed[placement.field])
    }

    if placement.is_swap and not is_possible { return false }

    for record in placement.closed_records(grammar.schema) {
      for field in grammar.schema.rule(record).fields { placed[field] = 0 }
    }
  }

  true
}

test "just the paths with an impossible swap are dropped" (batch: u32) {
  set_time_limit(120s)
  has_pins = each(false, true)
  for seed in seeds_in(batch, 20) {
    case = Case.damaged(seed, 7)
    schema = case.schema()
    grammar = Grammar { schema, penalties: case.penalties(), has_pins }
    var lattice = random_lattice(seed, grammar, case.labels)
    possible = lattice.paths()
      .filter(path => has_possible_swaps(grammar, path.map(id => lattice.actions[id].move)))
    if possible.is_empty() { continue }

    var budget = unlimited()
    lattice.drop_wrong_guesses(grammar, edit budget, proof_only(case.input()))
    expect lattice.paths().sorted() == possible.sorted()

    // An edge that's on no path could still mark a tie.
    for position, layer in lattice.layers {
      expect Set.of(layer.map(edge => Size(edge.action)))
        == Set.of(possible.map(path => path[position]))
    }
  }
}

// What a path is chosen by, in this order. Its score is its cost, its strays and its records.
data Rank is Ordered { score: (i128, Int, Int), latest_kept: List<Bool>, out_of_order: Int }

fn rank_of(grammar: Grammar, input: [Labeled], path: [Action]) -> Rank {
  var total = Score {}
  for action in path { total = total.plus(action.score) }

  placements = spares.settle(grammar, path.map(action => action.move), proof_only(input))
  Rank {
    score: (total.cost, total.strays, total.records),
    latest_kept: placements.map(placement => placement is not none).reversed(),
    out_of_order: total.out_of_order,
  }
}

// Whether a path ends inside a record, whose spares are then never settled.
fn is_unfinished(moves: [Move]) -> Bool {
  moves.sum(move => {
    :place(placement) = move else return 0
    placement.opens.size - placement.closes
  }) > 0
}

test "the preferred route has the best rank of the paths that have no swap" (batch: u32) {
  set_time_limit(120s)
  for seed in seeds_in(batch, 20) {
    case = Case.damaged(seed, 7)
    (schema, input) = (case.schema(), case.input())
    grammar = Grammar { schema, penalties: case.penalties() }
    lattice = random_lattice(seed, grammar, case.labels)
    paths = lattice.paths()
      .map(path => path.map(id => lattice.actions[id]))
      .filter(path => not path.any(action => is_swap(action.move)))
    expect_best_route(grammar, input, lattice, paths)
  }
}

test "with pins, the preferred route has the best rank of all the possible paths" (batch: u32) {
  set_time_limit(120s)
  for seed in seeds_in(batch, 20) {
    case = Case.damaged(seed, 7)
    (schema, input) = (case.schema(), case.input())
    grammar = Grammar { schema, penalties: case.penalties(), has_pins: true }
    var lattice = random_lattice(seed, grammar, case.labels), budget = unlimited()
    lattice.drop_wrong_guesses(grammar, edit budget, proof_only(input))
    paths = lattice.paths().map(path => path.map(id => lattice.actions[id]))
    expect_best_route(grammar, input, lattice, paths)
  }
}

fn expect_best_route(grammar: Grammar, input: [Labeled], lattice: Lattice, paths: [List<Action>]) {
  best = paths.map(path => rank_of(grammar, input, path)).min() else return

  var budget = unlimited()
  route = lattice.preferred_route(grammar, edit budget, proof_only(input))
  chosen = paths.first_where(path => path.map(action => action.move) == route.moves)
    else panic("the route isn't one of the paths")
  rank = rank_of(grammar, input, chosen)
  expect route.cost == best.score.0 and rank.score == best.score
  expect rank == best or is_unfinished(route.moves)
}
