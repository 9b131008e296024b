// The model can only try short inputs, so this tries the search's shortcuts on longer ones.
import random
import ../src/budget { Budget }
import ../src/conflicts { PinConflict }
import ../src/moves { Grammar, Move }
import ../src/pins { Demands, Pin }
import ../src/search
import ../src/tuning { Tuning }
import ./cases { Case, homes_of, seeds_in }
import ./helpers { unlimited }
import ./model { Prices, Shape }
import ./pinning { contrary_pins, costly_pins, pins_for, risky_pins }

// The moves that each value makes in any of the cheapest divisions, and those of the preferred one.
fn cheapest_moves(case: Case, tuning: Tuning, pins: [Pin] = []) -> (List<Set<Move>>, List<Move>) {
  var budget = unlimited()
  search_within(edit budget, case, tuning, pins)
}

fn search_within(
  edit budget: Budget,
  case: Case,
  tuning: Tuning,
  pins: [Pin] = [],
) -> (List<Set<Move>>, List<Move>) {
  (schema, input) = (case.schema(), case.input())
  grammar = Grammar { schema, penalties: case.penalties(), has_pins: not pins.is_empty() }
  demands = Demands(schema, input.size, pins, edit budget)
  paths = search.cheapest_divisions(grammar, input, demands, edit budget, tuning)
  route = paths.lattice.preferred_route(grammar, edit budget, proof_only(input))
  (List.filled_by(input.size, position => paths.moves_at(position)), route.moves)
}

const no_shortcuts = Tuning { drops_beaten_states: false, patience: none }

test "dropping beaten states loses no cheapest division" (seed: u64) {
  set_time_limit(120s)
  expect_dropping_is_safe(seed)
}

// These once lost a division, as a split didn't charge for reopening a subrecord out of order.
test "a state isn't beaten by a split that reopens a misplaced subrecord" {
  expect_dropping_is_safe(each(1962, 2942, 3732, 4477, 5061, 5779))
}

fn expect_dropping_is_safe(seed: u64) {
  case = Case(seed, 16)
  expect cheapest_moves(case, Tuning { patience: none }) == cheapest_moves(case, no_shortcuts)
}

// Rows of twelve columns, f0 to f11, of which only the first is required.
fn twelve_columns() -> Shape {
  fields =
    List.filled_by(12, at => Shape { name: "f{at}", least: Int(at == 0), most: 1, fields: [] })
  Shape { name: "top", least: 0, most: none, fields }
}

// Each record has another mix of fields, so the automaton keeps growing until it's trimmed.
fn varied_case(seed: u64) -> Case {
  top = twelve_columns()
  var rng = random.new(seed), labels = List<Text>()
  for _ in 0..100 {
    for field in top.fields {
      if rng.below(3) > 0 { labels.push(field.name) }
    }
  }

  Case { top, labels, prices: Prices { missing: 2, stray: 2, out_of_order: 2 } }
}

test "trimming the cache loses no cheapest division" {
  case = varied_case(each(1, 2, 3))
  tuning = each(Tuning { cache_size: 0 }, Tuning { cache_bytes: 0 })
  expect cheapest_moves(case, Tuning {}) == cheapest_moves(case, tuning)
}

test "sweeping the lattice early changes no cheapest division" (seed: u64, sweep_size: u8) {
  set_time_limit(120s)
  case = Case(seed, 16)
  expect cheapest_moves(case, Tuning {}) == cheapest_moves(case, Tuning { sweep_size })
}

test "no shortcut changes a cheapest division that keeps its pins" (seed: u64, sweep_size: u8) {
  set_time_limit(120s)
  case = Case.damaged(seed, 20)
  pins = pins_for(costly_pins(seed, case))
  expect cheapest_moves(case, no_shortcuts, pins)
    == cheapest_moves(case, Tuning { cache_bytes: 0, sweep_size }, pins)
}

// A narrow survey makes mistakes, which the search then has to allow for.
type BeamWidth = Size where it <= 8

test "a survey loses no cheapest division, however narrow or late it is" (
  batch: u32,
  beam_width: BeamWidth,
  is_late: Bool,
) {
  set_time_limit(120s)
  tuning = Tuning { patience: if is_late { 300 } else { 0 }, beam_width }
  for seed in seeds_in(batch, 5) {
    case = if seed % 2 == 0 { Case.damaged(seed, 40) } else { Case(seed, 16) }
    expect cheapest_moves(case, tuning) == cheapest_moves(case, Tuning { patience: none })
  }
}

test "a survey loses no cheapest division that keeps its pins" (batch: u32, beam_width: BeamWidth) {
  set_time_limit(120s)
  for seed in seeds_in(batch, 3) {
    case = Case.damaged(seed, 20)
    pins = pins_for(costly_pins(seed, case))
    expect cheapest_moves(case, Tuning { patience: 0, beam_width, cache_bytes: 0 }, pins)
      == cheapest_moves(case, Tuning { patience: none }, pins)
  }
}

// Its floors need three levels of rows.
test "a survey of a long input loses no cheapest division" {
  set_time_limit(120s)
  case = Case.damaged(each(1, 2, 3), 5000)
  expect cheapest_moves(case, Tuning { patience: 0, beam_width: 2 })
    == cheapest_moves(case, Tuning { patience: none })
}

// It gives up its lattice after a few values, and sifts every few more.
fn sifting(lattice_bytes: u8, sweep_size: u8, surveys: Bool) -> Tuning {
  patience: Size? = if surveys { 100 } else { none }
  Tuning { lattice_bytes, lattice_allowance: 0, sweep_size, patience }
}

test "sifting changes no cheapest move, and prefers the same route" (
  batch: u32,
  lattice_bytes: u8,
  sweep_size: u8,
  surveys: Bool,
) {
  set_time_limit(120s)
  tuning = sifting(lattice_bytes, sweep_size, surveys)
  for seed in seeds_in(batch, 6) {
    case = if seed % 2 == 0 { Case.damaged(seed, 30) } else { Case(seed, 12) }
    expect cheapest_moves(case, tuning) == cheapest_moves(case, Tuning {})
  }
}

// Returns none for a conflict.
fn outcome(case: Case, tuning: Tuning, pins: [Pin]) -> (List<Set<Move>>, List<Move>)? {
  cheapest_moves(case, tuning, pins) catch PinConflict(_) { return none }
}

test "sifting changes no outcome with pins" (
  batch: u32,
  lattice_bytes: u8,
  sweep_size: u8,
  surveys: Bool,
) {
  set_time_limit(120s)
  for seed in seeds_in(batch, 2) {
    expect_same_with_pins(seed, sifting(lattice_bytes, sweep_size, surveys))
  }
}

// This once chose a swap where a lattice chooses the same value out of order.
test "sifting settles a tie between two promises the way that a lattice does" {
  expect_same_with_pins(6015781555, sifting(0, 0, surveys: false))
}

fn expect_same_with_pins(seed: u64, tuning: Tuning) {
  case = Case.damaged(seed, 20)
  var rng = random.new(seed)
  contrary = contrary_pins(edit rng, homes_of(case.divide(), 20))
  for known in [costly_pins(seed, case), risky_pins(seed, case), contrary] {
    expect outcome(case, tuning, pins_for(known)) == outcome(case, Tuning {}, pins_for(known))
  }
}

// With its first id gone, any column could start every row. That's a tie at each value.
test "sifting a long stream needs little more than each value's allowance" {
  set_time_limit(120s)
  labels = List.filled_by(12 * 600, at => "f{at % 12}")[each(0, 1)..]
  top = twelve_columns()
  case = Case { top, labels, prices: Prices { missing: 3, stray: 4, out_of_order: 0 } }
  tuning = Tuning { lattice_bytes: 0, sweep_size: 5000 }
  var budget = Budget(3_000_000, labels.size)
  expect search_within(edit budget, case, tuning) == cheapest_moves(case, Tuning {})
}

// The first record has 39 days to spare, which any later one could be given. So a record could
// start on any of 40 days, each by a path of its own from the start of the input.
test "sifting needs little more than the allowance, even if the best paths never run together" {
  set_time_limit(120s)
  title = Shape { name: "title", least: 1, most: 1, fields: [] }
  day = Shape { name: "day", least: 40, most: none, fields: [] }
  top = Shape { name: "top", least: 0, most: none, fields: [title, day] }
  record = "title " + "day ".repeat(40)
  labels = (record + "day ".repeat(39) + record.repeat(200)).words().map(word => copy word)
  case = Case { top, labels, prices: Prices { missing: 3, stray: 4, out_of_order: 0 } }
  tuning = Tuning { lattice_bytes: 0, sweep_size: 5000 }
  var budget = Budget(3_000_000, labels.size)
  expect search_within(edit budget, case, tuning) == cheapest_moves(case, Tuning {})
}
