import boundaries { Division, Labeled, PinConflict, Record, SearchTooBig, Tie, divide }
import random
import ./audit { expect_right }
import ./cases { Case, seeds_in, with_subrecords }
import ./model { Known }
import ./pinning { pins_for, risky_pins }
import ./plain { Solver }

fn skipping(case: Case, input: [Labeled], pins: [Known]) -> Division {
  divide(case.schema(), input, case.penalties(), pins: pins_for(pins), skip_repeats: true)
}

// The plain search sees the whole input, and is told to leave the skipped repeats stray.
fn expect_plain_outcome(case: Case, values: [(Text, Text)], pins: [Known]) {
  input = values.map(((label, text)) => Labeled(label, text))
  skipped = model.skipped_of(values, pins)
  strays = skipped.map(position => Known { position, saying: :is_stray, path: "" })
  var solver = Solver(case.top, case.prices)
  answer = solver.solve_with(case.labels, pins + strays) else {
    // The repeats are skipped wherever they are, so only the caller's pins are cut off.
    lowest = pins.map(pin => pin.position).sorted().first_where(position => {
      solver.solve_with(case.labels, pins.filter(pin => pin.position <= position) + strays) is none
    })

    expect skipping(case, input, pins) fails PinConflict(found) and found.position == lowest
    return
  }

  division = skipping(case, input, pins)
  expect division.skipped == skipped
  cost = division.cost + case.prices.stray * skipped.size
  expect_right(case, Division { ..division, cost }, answer)
}

test "an input with repeats gets the plain search's outcome, with pins or without" (batch: u32) {
  set_time_limit(120s)
  for seed in seeds_in(batch, 3) {
    case = Case.damaged(seed, 16)
    var rng = random.new(seed)
    values = case.labels.map(label => (label, "{rng.below(4) / 3}"))
    expect_plain_outcome(case, values, [])
    expect_plain_outcome(case, values, risky_pins(seed, case))
  }
}

// All that a division says but its skipped repeats, with its positions looked up in `places`.
fn described(division: Division, places: [Size]) -> Text {
  records = with_subrecords(division.records).map(record => described_record(record, places))
  strays = division.strays.filter(value => not division.skipped.has(value.position))
  ties = division.ties.map(tie => Tie { ..tie, position: places[tie.position] })
  "{records} {strays.map(value => places[value.position])} {ties} {division.cost}"
}

fn described_record(record: Record, places: [Size]) -> Text {
  values = record.values.map(value => (places[value.position], value.label, value.text))
  moved = record.out_of_order.map(position => places[position])
  "{record.name} {places[record.first]} {places[record.last]} {values} {record.subrecords.size} "
    + "{record.missing} {moved} {record.is_start_tied} {record.is_end_tied}"
}

// Shows some values more than once. Returns that input, and where each value is first shown in it.
fn doubled(seed: u64, input: [Labeled]) -> (List<Labeled>, List<Size>) {
  var rng = random.new(seed), longer = List<Labeled>(), places = List<Size>()
  for item in input {
    places.push(longer.size)
    longer.grow_by([1, 1, 2, 4][rng.below(4)], item)
  }

  (longer, places)
}

test "doubling values changes nothing but the positions, with pins or without" (batch: u32) {
  set_time_limit(120s)
  for seed in seeds_in(batch, 3) {
    case = Case.damaged(seed, 24)
    (longer, places) = doubled(seed, case.input())
    unmoved = List.filled_by(longer.size, position => Size(position))
    for pins in [[], risky_pins(seed, case)] {
      moved = pins.map(pin => Known { ..pin, position: places[pin.position] })
      once = divide(
        case.schema(),
        case.input(),
        case.penalties(),
        pins: pins_for(pins),
      ) catch PinConflict(conflict) {
        expect skipping(case, longer, moved) fails PinConflict(found)
          and found.position == places[conflict.position]
        continue
      }

      division = skipping(case, longer, moved)
      expect described(division, unmoved) == described(once, places)
      expect division.skipped == unmoved.filter(position => not places.has(position))
    }
  }
}

test "with the switch off, a repeat is a value like any other" (seed: u64) {
  set_time_limit(120s)
  case = Case.damaged(seed, 24)
  input = case.labels.map(label => Labeled(label, "the same"))
  division = divide(case.schema(), input, case.penalties())
  var solver = Solver(case.top, case.prices)
  expect division.skipped.is_empty()
  expect_right(case, division, solver.solve(case.labels))
}

test "no limit changes an answer with repeats, and a higher one gets at least as far" (seed: u64) {
  set_time_limit(120s)
  case = Case.damaged(seed, 12)
  (input, _) = doubled(seed, case.input())
  answer = skipping(case, input, [])
  var reached = 0
  for power in 10..24 {
    division = divide(
      case.schema(),
      input,
      case.penalties(),
      1 << power,
      skip_repeats: true,
    ) catch SearchTooBig(refusal) {
      expect reached <= refusal.position < input.size
      reached = refusal.position
      continue
    }

    expect division == answer
    reached = input.size
  }
}
