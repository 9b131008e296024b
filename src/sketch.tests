import random
import ../bench/workloads { people }
import ../tests/cases { Case, seeds_in }
import ../tests/helpers { all_steps, random_roles, unlimited }
import ./moves { Role }
import ./pins { Fact, meets_all }
import ./schema { Field }

// The row before each value, and after the last.
fn Sketch.rows(self, grammar: Grammar, labels: [Text], demands: [List<Demand>]) -> List<List<Int>> {
  var row = @last_row(), rows: List<List<Int>> = [row]
  for position, label in reverse labels {
    @step_back(grammar, edit row, label, demands[position])
    rows.push(row)
  }

  rows.reversed()
}

fn Sketch.floor(self, grammar: Grammar, row: [Int], state: State) -> Int {
  spot = @spot_of(grammar, state)
  row[spot.cell] - spot.refund
}

fn sketch_of(grammar: Grammar) -> Sketch { Sketch.of(grammar, 100) else panic("it's small") }

// With pins, about one value in five has to start or end some kind of record.
fn random_demands(seed: u64, grammar: Grammar, roles: [Role]) -> List<List<Demand>> {
  var rng = random.new(seed +% 1)
  records = List
    .filled_by(grammar.schema.rule_count(), id => id)
    .filter(id => id != stream and not grammar.schema.rule(id).fields.is_empty())
  roles.map(role => {
    if role == :stray { return [Demand { record: stream, fact: :stray }] }
    if not grammar.has_pins or rng.below(5) > 0 { return List<Demand>() }
    fact: Fact = if rng.below(2) == 0 { :start } else { :end }
    [Demand { record: records[rng.below(records.size)], fact }]
  })
}

// A floor that's too high rarely loses a cheapest division, so this checks each step from every
// state that the labels lead to. It follows that no path costs less than its first state's floor.
test "no step or phantom lowers a floor by more than it costs" (batch: u32) {
  set_time_limit(120s)
  has_pins = each(false, true)
  for seed in seeds_in(batch, 10) {
    case = if seed % 2 == 0 { Case.damaged(seed, 8) } else { Case(seed, 6) }
    schema = case.schema()
    grammar = Grammar { schema, penalties: case.penalties(), has_pins }
    sketch = sketch_of(grammar)
    roles = random_roles(seed, grammar, case.labels.size)
    demands = random_demands(seed, grammar, roles)
    rows = sketch.rows(grammar, case.labels, demands)

    // A wall is only a floor for the states that can't keep the pins, so this goes backward too.
    var layers: List<Set<State>> = [Set.of([State.between_records()])]
    for position, label in case.labels {
      steps =
        layers[position].keys().flat_map(state => all_steps(grammar, state, label, roles[position]))
      layers.push(Set.of(steps.map(step => step.state)))
    }

    var can_end = Set.of([State.between_records()])
    expect sketch.floor(grammar, rows[case.labels.size], State.between_records()) == 0
    for position, label in reverse case.labels {
      var earlier = Set<State>()
      for state in layers[position] {
        for (from, opening) in [(state, i128(0))] + phantoms_of(grammar, state) {
          for step in all_steps(grammar, from, label, roles[position]) {
            if not can_end.has(step.state) { continue }
            if not meets_all(schema, step.move, demands[position]) { continue }
            earlier.add(state)
            expect sketch.floor(grammar, rows[position], state)
              <= opening + step.score.cost + sketch.floor(grammar, rows[position + 1], step.state)
          }
        }
      }

      can_end = earlier
    }
  }
}

fn phantoms_of(grammar: Grammar, state: State) -> List<(State, i128)> {
  if not grammar.has_pins { return [] }

  var budget = unlimited(), found = List<(State, i128)>()
  for id in 1..grammar.schema.rule_count() {
    if grammar.schema.rule(id).fields.is_empty() { continue }
    found += grammar.phantoms(state, id, edit budget)
  }

  found
}

fn floor_for(schema: Schema, labels: Str, pin: (Size, Fact)? = none) -> Int {
  grammar = Grammar { schema, penalties: Penalties {} }
  words: List<Text> = labels.words().map(word => "{word}")
  var demands = List.filled(words.size, List<Demand>())
  if pin is some((position, fact)) { demands[position].push(Demand { record: 1, fact }) }
  sketch_of(grammar).rows(grammar, words, demands)[0][between_records]
}

// Floors of 0 would pass the test above.
test "a floor counts what's stray, missing and out of order, and what a pin forces" {
  expect floor_for(people().schema, "name phone email name") == 0
  expect floor_for(people().schema, "name advert phone") == 4
  expect floor_for(people().schema, "phone email") == 3
  expect floor_for(people().schema, "name email phone") == 2
  expect floor_for(people().schema, "name phone", (1, :start)) == 3
  expect floor_for(people().schema, "name phone", (0, :end)) == 3

  week = Schema("week", [Field.value("day", :between(7, 7))])
  expect floor_for(week, "day ".repeat(12)) == 6

  // The eighth day can't stand in for the title.
  titled = Schema("week", [Field.value("title", :once), Field.value("day", :between(7, 7))])
  expect floor_for(titled, "day ".repeat(8)) > 3
}

test "there's no sketch where it would be huge, or its prices could reach a wall's" {
  huge = Schema("log", [Field.value("line", :at_least(u32.max_value()))])
  expect Sketch.of(Grammar { schema: huge, penalties: Penalties {} }, 1) is none

  schema = people().schema
  dear = Grammar { schema, penalties: Penalties { missing: u32.max_value() } }
  expect Sketch.of(dear, 1000) is not none and Sketch.of(dear, 1_000_000_000) is none
}
