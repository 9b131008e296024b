import ./schema { Field }

fn people() -> Schema {
  Schema.new("person", [Field.value("name", :once), Field.value("email", :once)])
}

// The step that puts a value in its usual place, and leaves the record open.
fn usual_step(grammar: Grammar, state: State, label: Str) -> Step { grammar.steps(state, label)[0] }

test "an unknown label can only be stray" {
  schema = people()
  state = State.between_records()
  steps = Grammar { schema, penalties: Penalties {} }.steps(state, "advert")
  expect steps == [Step { move: :stray, score: Score { cost: 4, strays: 1 }, state }]
}

test "a first value starts a record, is a whole record, or is stray" {
  schema = people()
  steps = Grammar { schema, penalties: Penalties {} }.steps(State.between_records(), "name")

  // It stays open or closes, first in order and then out of order.
  expect steps.map(step => step.score.cost) == [0, 3, 2, 5, 4]
}

test "a name that has been placed can't be replaced" {
  schema = people()
  grammar = Grammar { schema, penalties: Penalties {} }
  named = usual_step(grammar, State.between_records(), "name").state
  expect grammar.steps(named, "name").map(step => step.move) == [Move.stray]
}

test "a field that has been passed can only be filled out of order" {
  schema = people()
  grammar = Grammar { schema, penalties: Penalties {} }
  late = usual_step(grammar, State.between_records(), "email").state
  expect grammar.steps(late, "name").map(step => step.score.out_of_order) == [1, 1]
}
