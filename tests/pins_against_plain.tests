import boundaries { Division, PinConflict }
import random
import ./audit { expect_right }
import ./cases { Case, homes_of, seeds_in }
import ./model { Known, Prices }
import ./pinning { contrary_pins, costly_pins, pins_for, pins_true_of, risky_pins }
import ./plain { Solver }

fn divide_with(case: Case, pins: [Known]) -> Division {
  boundaries.divide(case.schema(), case.input(), case.penalties(), pins: pins_for(pins))
}

fn expect_plain_outcome(case: Case, pins: [Known]) {
  var solver = Solver(case.top, case.prices)
  answer = solver.solve_with(case.labels, pins) else {
    expect divide_with(case, pins) fails PinConflict(found)
      and found.position == solver.conflict(case.labels, pins)
    return
  }

  division = divide_with(case, pins)
  expect_right(case, division, answer)
  expect model.kept_pins(homes_of(division, case.labels.size), pins) == pins
}

test "costly pins get the plain search's cost and ties" (batch: u32) {
  set_time_limit(120s)
  for seed in seeds_in(batch, 5) {
    case = Case.damaged(seed, 30)
    expect_plain_outcome(case, costly_pins(seed, case))
  }
}

// These are few and far apart, so the search keeps its shortcuts, and has to guess.
test "pins against one answer after another get the plain search's outcome" (batch: u32) {
  set_time_limit(120s)
  for seed in seeds_in(batch, 2) {
    case = Case.damaged(seed, 24)
    var rng = random.new(seed), pins = List<Known>(), division = case.divide()
    for _ in 0..5 {
      pins += contrary_pins(edit rng, homes_of(division, 24))
      expect_plain_outcome(case, pins)
      division = divide_with(case, pins) catch PinConflict(_) { break }
    }
  }
}

test "pins that may conflict get the plain search's outcome" (batch: u32) {
  set_time_limit(120s)
  for seed in seeds_in(batch, 3) {
    for case in [Case(seed, 12), Case.damaged(seed, 12)] {
      expect_plain_outcome(case, risky_pins(seed, case))
    }
  }
}

test "pins get the plain search's outcome under penalties of any size" (
  seed: u64,
  missing: u32,
  stray: u32,
  out_of_order: u32,
) {
  set_time_limit(120s)
  case = Case { ..Case.damaged(seed, 30), prices: Prices { missing, stray, out_of_order } }
  expect_plain_outcome(case, risky_pins(seed, case))
}

test "pins that the answer keeps already move no value" (batch: u32) {
  set_time_limit(120s)
  for seed in seeds_in(batch, 5) {
    case = Case.damaged(seed, 30)
    homes = homes_of(case.divide(), 30)
    expect homes_of(divide_with(case, pins_true_of(seed, case, homes)), 30) == homes
  }
}

test "the pins' order and repeats change nothing" (seed: u64) {
  set_time_limit(120s)
  case = Case.damaged(seed, 20)
  pins = costly_pins(seed, case)
  expect divide_with(case, pins.reversed() + pins) == divide_with(case, pins)
}
