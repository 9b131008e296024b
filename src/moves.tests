import random
import ../tests/cases { Case, seeds_in }
import ../tests/helpers { all_steps, random_roles }
import ./schema { Field, Occurs }

// Both fields are required, so a record that ends early is charged.
fn sign_ups() -> Schema {
  Schema.new("sign-up", [Field.value("name", :once), Field.value("email", :once)])
}

// The step that puts a value in its usual place, and leaves the record open.
fn usual_step(grammar: Grammar, state: State, label: Str) -> Step {
  all_steps(grammar, state, label)[0]
}

test "an unknown label can only be stray" {
  schema = sign_ups()
  state = State.between_records()
  steps = all_steps(Grammar { schema, penalties: Penalties {} }, state, "advert")
  expect steps == [Step { move: :stray, score: Score { cost: 4, strays: 1 }, state }]
}

test "a first value starts a record, is a whole record, or is stray" {
  schema = sign_ups()
  steps = all_steps(Grammar { schema, penalties: Penalties {} }, State.between_records(), "name")

  // It stays open or closes, first in order and then out of order.
  expect steps.map(step => step.score.cost) == [0, 3, 2, 5, 4]
}

test "a name that has been placed can't be replaced" {
  schema = sign_ups()
  grammar = Grammar { schema, penalties: Penalties {} }
  named = usual_step(grammar, State.between_records(), "name").state
  expect all_steps(grammar, named, "name").map(step => step.move) == [Move.stray]
}

test "a field that has been passed can only be filled out of order" {
  schema = sign_ups()
  grammar = Grammar { schema, penalties: Penalties {} }
  late = usual_step(grammar, State.between_records(), "email").state
  expect all_steps(grammar, late, "name").map(step => step.score.out_of_order) == [1, 1]
}

// The lowest cost of placing the labels from a position on, or none if the open records can't end.
type Costs = Map<(State, Size), i128?>

fn cost_ahead(
  edit known: Costs,
  grammar: Grammar,
  labels: [Text],
  roles: [Role],
  state: State,
  at: Size,
) -> i128? {
  if at == labels.size {
    return if state == State.between_records() { 0 } else { none }
  }

  if known.get((state, at)) is some(cost) { return cost }

  var lowest: i128? = none
  for step in all_steps(grammar, state, labels[at], roles[at]) {
    rest = cost_ahead(edit known, grammar, labels, roles, step.state, at + 1) else continue
    cost = step.score.cost + rest
    lowest = min(cost, lowest else cost)
  }

  known[(state, at)] = lowest
  lowest
}

// The search drops a state on the strength of this promise. One that's too good rarely loses a
// cheapest division, so this checks the promise itself, in every state that the labels lead to.
test "a split never adds more than it promises" (batch: u32) {
  set_time_limit(120s)
  has_pins = each(false, true)
  for seed in seeds_in(batch, 20) {
    case = Case.damaged(seed, 10)
    schema = case.schema()
    grammar = Grammar { schema, penalties: case.penalties(), has_pins }
    roles = random_roles(seed, grammar, case.labels.size)
    var known = Costs()
    _ = cost_ahead(edit known, grammar, case.labels, roles, State.between_records(), 0)
    for (state, at), whole in copy known {
      cost = whole else continue
      for split in grammar.splits(state) {
        expect cost_ahead(edit known, grammar, case.labels, roles, split.state, at)
            is some(after_split)
          and after_split <= cost + split.most_added
      }
    }
  }
}

type Small = u32 where it <= 12

// The search takes time for each state, so a state for each subset of the fields would never end.
test "a flat record's states differ only in where it starts and how far it has got" (
  seed: u64,
  missing: Small,
  stray: Small,
  out_of_order: Small,
) {
  set_time_limit(120s)
  var rng = random.new(seed)
  kinds: List<Occurs> = [:once, :optional, :at_least(1), :between(0, 2), :between(2, 2)]
  labels = List.filled_by(12, index => "column{index}")
  schema = Schema("row", labels.map(label => Field.value(label, kinds[rng.below(kinds.size)])))
  grammar = Grammar { schema, penalties: Penalties { missing, stray, out_of_order } }

  var states = Set.of([State.between_records()])
  for position, label in labels {
    steps = states.keys().flat_map(state => all_steps(grammar, state, label))
    states = Set.of(steps.map(step => step.state))

    // Any value so far can be the open record's first, and any or none its last that's in order.
    values = position + 1
    expect states.size <= 1 + values * (values + 1)
  }
}

test "a minimum alone doesn't take a state for each number of spares" {
  schema = Schema("log", [Field.value("line", :at_least(30))])
  grammar = Grammar { schema, penalties: Penalties {} }
  var states = Set.of([State.between_records()])
  for _ in 0..30 {
    steps = states.keys().flat_map(state => all_steps(grammar, state, "line"))
    states = Set.of(steps.map(step => step.state))
  }

  expect states.size == 1 + 30
}
