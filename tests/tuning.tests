// The model can only try short inputs, so this tries the search's shortcuts on longer ones.
import random
import ../src/moves { Grammar, Move }
import ../src/pins { Demands, Pin }
import ../src/search { Tuning }
import ./cases { Case, seeds_in }
import ./helpers { unlimited }
import ./model { Prices, Shape }
import ./pinning { costly_pins, pins_for }

// The moves that each value makes in any of the cheapest divisions.
fn cheapest_moves(case: Case, tuning: Tuning, pins: [Pin] = []) -> List<Set<Move>> {
  schema = case.schema()
  grammar = Grammar { schema, penalties: case.penalties(), has_pins: not pins.is_empty() }
  var budget = unlimited()
  demands = Demands(schema, case.labels.size, pins, edit budget)
  lattice = search.cheapest_divisions(grammar, case.input(), demands, edit budget, tuning)
  List.filled_by(case.labels.size, position => lattice.moves_at(position))
}

const no_shortcuts = Tuning { drops_beaten_states: false, patience: none }

test "dropping beaten states loses no cheapest division" (seed: u64) {
  set_time_limit(120s)
  expect_dropping_is_safe(seed)
}

// These once lost a division, as a split didn't charge for reopening a subrecord out of order.
test "a state isn't beaten by a split that reopens a misplaced subrecord" {
  expect_dropping_is_safe(each(1962, 2942, 3732, 4477, 5061, 5779))
}

fn expect_dropping_is_safe(seed: u64) {
  case = Case(seed, 16)
  expect cheapest_moves(case, Tuning { patience: none }) == cheapest_moves(case, no_shortcuts)
}

// Each record has another mix of fields, so the automaton keeps growing until it's trimmed.
fn varied_case(seed: u64) -> Case {
  var rng = random.new(seed), labels = List<Text>()
  fields =
    List.filled_by(12, at => Shape { name: "f{at}", least: Int(at == 0), most: 1, fields: [] })
  for _ in 0..100 {
    for field in fields {
      if rng.below(3) > 0 { labels.push(field.name) }
    }
  }

  top = Shape { name: "top", least: 0, most: none, fields }
  Case { top, labels, prices: Prices { missing: 2, stray: 2, out_of_order: 2 } }
}

test "trimming the cache loses no cheapest division" {
  case = varied_case(each(1, 2, 3))
  tuning = each(Tuning { cache_size: 0 }, Tuning { cache_bytes: 0 })
  expect cheapest_moves(case, Tuning {}) == cheapest_moves(case, tuning)
}

test "sweeping the lattice early changes no cheapest division" (seed: u64, sweep_size: u8) {
  set_time_limit(120s)
  case = Case(seed, 16)
  expect cheapest_moves(case, Tuning {}) == cheapest_moves(case, Tuning { sweep_size })
}

test "no shortcut changes a cheapest division that keeps its pins" (seed: u64, sweep_size: u8) {
  set_time_limit(120s)
  case = Case.damaged(seed, 20)
  pins = pins_for(costly_pins(seed, case))
  expect cheapest_moves(case, no_shortcuts, pins)
    == cheapest_moves(case, Tuning { cache_bytes: 0, sweep_size }, pins)
}

// A narrow survey makes mistakes, which the search then has to allow for.
type BeamWidth = Size where it <= 8

test "a survey loses no cheapest division, however narrow or late it is" (
  batch: u32,
  beam_width: BeamWidth,
  is_late: Bool,
) {
  set_time_limit(120s)
  tuning = Tuning { patience: if is_late { 300 } else { 0 }, beam_width }
  for seed in seeds_in(batch, 5) {
    case = if seed % 2 == 0 { Case.damaged(seed, 40) } else { Case(seed, 16) }
    expect cheapest_moves(case, tuning) == cheapest_moves(case, Tuning { patience: none })
  }
}

test "a survey loses no cheapest division that keeps its pins" (batch: u32, beam_width: BeamWidth) {
  set_time_limit(120s)
  for seed in seeds_in(batch, 3) {
    case = Case.damaged(seed, 20)
    pins = pins_for(costly_pins(seed, case))
    expect cheapest_moves(case, Tuning { patience: 0, beam_width, cache_bytes: 0 }, pins)
      == cheapest_moves(case, Tuning { patience: none }, pins)
  }
}

// Its floors need three levels of rows.
test "a survey of a long input loses no cheapest division" {
  set_time_limit(120s)
  case = Case.damaged(each(1, 2, 3), 5000)
  expect cheapest_moves(case, Tuning { patience: 0, beam_width: 2 })
    == cheapest_moves(case, Tuning { patience: none })
}
