import boundaries { Division, Field, Limit, Penalties, PinConflict, Schema, SearchTooBig, divide }
import ../bench/workloads { Workload, kinds, page, people, rows }
import ./cases { Case }
import ./helpers { outline, page_of, values_of }
import ./pinning { pins_for, risky_pins }

const lowest: Limit = 1
const highest: Limit = Int.max_value()

// A perfect page, with this many subrecords that are each required once.
fn divide_page(count: Size, limit: Limit) -> Division {
  Workload { schema, labels } = page("id", count)
  divide(schema, values_of(labels), limit: limit)
}

test "a page of 16 subrecords is answered under the default limit" {
  set_time_limit(120s)
  division = divide_page(16, boundaries.default_limit)
  expect division.records.map(page => page.subrecords.size) == [16] and division.cost == 0
  expect division.strays.is_empty() and division.ties.is_empty()
}

test "a refusal says where the search had got to, and other input can still be divided" {
  var refusal: SearchTooBig? = none
  _ = divide_page(16, lowest) catch SearchTooBig(error) { refusal = error }
  expect refusal is some(error) and error.position < 33

  division = divide(people().schema, values_of("name email name phone"))
  expect outline(division) == "person(0 1) person(2 3)" and division.cost == 0
}

test "a refusal is at the value that's too much, and not at those before it" {
  input = values_of("advert advert advert item advert")
  expect divide(kinds(200, :once).schema, input, limit: 100_000) fails SearchTooBig { position: 3 }
}

test "a refusal's message gives its position, and says what helps" {
  expect "{SearchTooBig { position: 17 }}"
    == "the search grew too big at value 17: require fewer fields and subrecords, "
      + "write :any_number in place of a large maximum, or pass a higher limit"
}

test "the default limit is a gigabyte" { expect boundaries.default_limit == 1_000_000_000 }

test "an empty input is never refused" {
  expect divide(people().schema, [], limit: each(lowest, highest))
    == Division { records: [], strays: [], cost: 0, ties: [] }
}

// From the lowest to the highest, doubling.
fn all_limits() -> List<Limit> { List.filled_by(63, power => Limit(1 << power)) + [highest] }

test "a page is refused up to some limit, and answered from there on" {
  set_time_limit(120s)
  outcomes = all_limits().map(limit => {
    division = divide_page(8, limit) catch SearchTooBig(_) { return "refused" }
    "{division.records.size} page for {division.cost}"
  })

  expect outcomes.chunks_by(outcome => outcome).map(run => run[0]) == ["refused", "1 page for 0"]
}

test "a higher limit gets at least as far, and no limit changes an answer" (seed: u64) {
  set_time_limit(120s)
  case = Case.damaged(seed, 12)
  (schema, input) = (case.schema(), case.input())
  answer = divide(schema, input, case.penalties(), highest)

  // An answer counts as getting past the last value.
  var reached = 0
  for limit in all_limits()[10..26] {
    division = divide(schema, input, case.penalties(), limit) catch SearchTooBig(refusal) {
      expect reached <= refusal.position < input.size
      reached = refusal.position
      continue
    }

    expect division == answer
    reached = input.size
  }
}

test "no limit changes an answer or a conflict with pins, and a higher one refuses no more" (
  seed: u64,
) {
  set_time_limit(120s)
  case = Case.damaged(seed, 12)
  pins = pins_for(risky_pins(seed, case))
  outcomes = (all_limits()[10..24] + [highest]).map(limit => {
    division = divide(case.schema(), case.input(), case.penalties(), limit, pins) catch problem {
      if problem is SearchTooBig(refusal) and refusal.position < 12 { return "refused" }
      PinConflict(conflict) = problem else panic("the pins are valid")
      return "conflict at {conflict.position}"
    }

    "{outline(division)} for {division.cost}, with ties {division.ties}"
  })

  settled = outcomes[outcomes.count(outcome => outcome == "refused")..]
  expect settled.size > 0 and settled.all(outcome => outcome == outcomes.last())
}

// With these penalties nearly every division ties, and sorting out their swaps takes most memory.
test "a search that reaches the end, but has too many divisions to choose from, is refused there" {
  set_time_limit(120s)
  Workload { schema, labels } = rows(12, :once)
  input = values_of("{labels} ".repeat(4))
  expect divide(
    schema,
    input,
    Penalties { stray: 0, out_of_order: 0 },
    5_000_000,
  ) fails SearchTooBig { position: 47 }
}

test "an answer whose lists of missing fields are too big is refused" {
  input = values_of("id ".repeat(200))
  expect divide(
    rows(200, :once).schema,
    input,
    Penalties { missing: 0 },
    1_000_000,
  ) fails SearchTooBig { position: 199 }
}

// Each tie has a copy of one of these names.
fn long_named_kinds() -> Schema { kinds(2, :any_number, "x".repeat(4999)).schema }

test "an answer whose ties are too big is refused" {
  expect divide(
    long_named_kinds(),
    values_of("item ".repeat(100)),
    limit: 1_500_000,
  ) fails SearchTooBig { position: 99 }
}

test "a refusal's position counts the skipped repeats" {
  input = page_of("advert=a advert=a advert=a item=b item=b advert=a")
  expect divide(
    kinds(200, :once).schema,
    input,
    limit: 100_000,
    skip_repeats: true,
  ) fails SearchTooBig { position: 3 }
}

test "ties or an answer that are too big are refused at the last value, even if it's skipped" {
  columns = List.filled_by(500, column => Field.value("column{column}", :once))
  schema = each(long_named_kinds(), Schema("list", [Field.value("item", :once)] + columns))
  input = page_of("item=a item=a item=b item=b ".repeat(50))
  expect divide(
    schema,
    input,
    Penalties { missing: 0 },
    1_500_000,
    skip_repeats: true,
  ) fails SearchTooBig { position: 199 }
}
