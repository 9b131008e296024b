import boundaries { Record }
import ./cases { Case, homes_of, seeds_in, with_subrecords }
import ./model { Boundary, Home }

test "no division is cheaper than the chosen one" (seed: u64) {
  set_time_limit(120s)
  case = Case(seed, 6)
  division = case.divide()
  lowest = model.all_divisions(case.top, case.labels, case.prices).map(((_, cost)) => cost).min()
  expect lowest == division.cost
  expect model.cost_of(case.top, homes_of(division, 6), case.prices) == division.cost
}

test "a long input's division keeps the limits, and its faults add up to its cost" (seed: u64) {
  set_time_limit(120s)
  expect_true_cost(Case(seed, 30))
}

// This once chose a swap on a path that had nothing to swap, and so overfilled a field.
test "a swap isn't chosen where only another division could make it" {
  expect_true_cost(Case(8807, 30))
}

fn expect_true_cost(case: Case) {
  division = case.divide()
  expect model.cost_of(case.top, homes_of(division, case.labels.size), case.prices) == division.cost

  records = with_subrecords(division.records)
  expect division.cost
    == case.prices.stray * division.strays.size
      + case.prices.missing * records.sum(record => record.missing.sum(field => field.count))
      + case.prices.out_of_order * records.sum(record => record.out_of_order.size)
}

test "every value comes back once, unchanged" (seed: u64) {
  set_time_limit(120s)
  case = Case(seed, 30)
  division = case.divide()
  values = with_subrecords(division.records).flat_map(record => record.values) + division.strays
  expect values.sorted_by(value => value.position).map(value => (value.label, value.text))
    == case.input().map(item => (item.label, item.text))
}

test "a boundary is marked exactly when the cheapest divisions disagree about it" (seed: u64) {
  set_time_limit(120s)
  case = Case(seed, 6)
  division = case.divide()
  cheapest = model.all_divisions(case.top, case.labels, case.prices)
    .filter(((_, cost)) => cost == division.cost)
  disputed = model.disputed(cheapest.map(((homes, _)) => homes))
  chosen = model.boundaries_of(homes_of(division, 6))

  expect division.ties.size == disputed.size
  for tie in division.ties {
    boundary = Boundary {
      position: tie.position,
      is_end: tie.side == :end,
      path: tie.path.join("."),
    }

    expect disputed.has(boundary) and tie.is_chosen == chosen.has(boundary)
  }

  for record in division.records { expect_marks(record, record.name, disputed) }
}

fn expect_marks(record: Record, path: Str, disputed: Set<Boundary>) {
  expect record.is_start_tied
    == disputed.has(Boundary { position: record.first, is_end: false, path })
  expect record.is_end_tied == disputed.has(Boundary { position: record.last, is_end: true, path })
  for inner in record.subrecords { expect_marks(inner, "{path}.{inner.name}", disputed) }
}

test "a field only passes over a value for a later one if that's cheaper" (batch: u32) {
  set_time_limit(120s)
  for seed in seeds_in(batch, 5) {
    expect_earliest_kept(Case(seed, 16))
    expect_earliest_kept(Case.damaged(seed, 16))
  }
}

// Each of these once kept the later value, where a record and its subrecord share its label.
test "a shared label doesn't let a later value win a tie" {
  expect_earliest_kept(Case(each(641, 762, 883, 25281, 26760), 16))
}

fn expect_earliest_kept(case: Case) {
  division = case.divide()
  homes = homes_of(division, case.labels.size)
  for kept in with_subrecords(division.records).flat_map(record => record.values) {
    for stray in division.strays {
      if stray.label != kept.label or stray.position > kept.position { continue }

      // It has no cost if the stray is too early to join the record without overlapping another.
      exchanged = with_earlier_value(homes, kept.position, stray.position)
      if model.cost_of(case.top, exchanged, case.prices) is some(cost) {
        expect cost > division.cost
      }
    }
  }
}

// Gives a value's home to an earlier stray, which may then be where its records start.
fn with_earlier_value(homes: [Home], kept: Size, stray: Size) -> List<Home> {
  var exchanged = copy homes
  exchanged.swap(stray, kept)
  for edit home in exchanged {
    for depth in reverse 0..min(home.size, homes[kept].size) {
      if home[..=depth] == homes[kept][..=depth] { home[depth].1 = min(home[depth].1, stray) }
    }
  }

  exchanged
}
