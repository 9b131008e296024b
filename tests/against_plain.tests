import ./audit { expect_right }
import ./cases { Case, seeds_in }
import ./model { Prices }
import ./pinning { risky_pins }
import ./plain { Solver }

test "the plain search agrees with the model that tries every division" (seed: u64) {
  set_time_limit(120s)
  case = Case(seed, 6)
  var solver = Solver(case.top, case.prices)
  answer = solver.solve(case.labels)
  divisions = model.all_divisions(case.top, case.labels, case.prices)
  expect divisions.map(((_, cost)) => cost).min() == answer.best.cost

  cheapest = divisions.filter(((_, cost)) => cost == answer.best.cost)
  expect answer.disputed == model.disputed(cheapest.map(((homes, _)) => homes))
}

test "the plain search agrees with the model about pins, and where they conflict" (seed: u64) {
  set_time_limit(120s)
  case = Case(seed, 5)
  pins = risky_pins(seed, case)
  var solver = Solver(case.top, case.prices)

  // Each division, and the position of the first pin that it breaks.
  divisions = model.all_divisions(case.top, case.labels, case.prices).map(((homes, cost)) => {
    kept = model.kept_pins(homes, pins)
    (homes, cost, pins.filter(pin => not kept.has(pin)).map(pin => pin.position).min())
  })

  keeping = divisions.filter(division => division.2 is none)
  answer = solver.solve_with(case.labels, pins)
  expect answer?.best.cost == keeping.map(division => division.1).min()
  if answer is some(found) {
    cheapest = keeping.filter(division => division.1 == found.best.cost)
    expect found.disputed == model.disputed(cheapest.map(division => division.0))
    expect solver.conflict(case.labels, pins) is none
  } else {
    expect solver.conflict(case.labels, pins) == divisions.filter_map(division => division.2).max()
  }
}

test "a long input gets the plain search's cost and ties" (seed: u64) {
  set_time_limit(120s)
  case = Case(seed, 40)
  var solver = Solver(case.top, case.prices)
  expect_right(case, case.divide(), solver.solve(case.labels))
}

test "many damaged inputs get the plain search's cost and ties" (batch: u32) {
  set_time_limit(300s)
  for seed in seeds_in(batch, 25) {
    case = Case.damaged(seed, 60)
    var solver = Solver(case.top, case.prices)
    expect_right(case, case.divide(), solver.solve(case.labels))
  }
}

// The other cases' penalties are all under 7, so none of them dwarfs another.
test "penalties of any size get the plain search's cost and ties" (
  seed: u64,
  missing: u32,
  stray: u32,
  out_of_order: u32,
) {
  set_time_limit(120s)
  case = Case { ..Case.damaged(seed, 40), prices: Prices { missing, stray, out_of_order } }
  var solver = Solver(case.top, case.prices)
  expect_right(case, case.divide(), solver.solve(case.labels))
}
