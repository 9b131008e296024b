// Inputs that are long or wide, and whose answers are plain.
import boundaries { Division, Missing, Penalties, Pin, Record, divide }
import ../bench/workloads { Workload, levels, parties, rows, years }
import ./helpers { values_of }

fn divide_copies(workload: Workload, count: Size, penalties: Penalties = Penalties {}) -> Division {
  divide(workload.schema, values_of("{workload.labels} ".repeat(count)), penalties)
}

fn spans(division: Division) -> List<(Size, Size)> {
  division.records.map(record => (record.first, record.last))
}

// The spans of records that all have this many positions.
fn even_spans(count: Size, length: Size) -> List<(Size, Size)> {
  List.filled_by(count, index => (Size(index * length), Size((index + 1) * length - 1)))
}

// A hundred records, of which the 10th, the 20th and so on are damaged. Those have an advert after
// their first value, and lack the first value with this label.
fn divide_hundred(workload: Workload, lacking: Str) -> Division {
  var damaged = workload.labels.words().list()
  _ = damaged.remove(damaged.find(lacking) else panic("a perfect record has that label"))
  damaged.insert(1, "advert")
  ten = "{workload.labels} ".repeat(9) + "{damaged.join(" ")} "
  divide(workload.schema, values_of(ten.repeat(10)))
}

// Each damaged record has its advert stray, and this much missing at any depth.
fn expect_hundred(division: Division, length: Size, missing: [Missing], cost: Int) {
  expect spans(division) == even_spans(100, length)
  expect division.cost == cost and division.ties.is_empty()
  expect division.strays.map(stray => stray.position)
    == List.filled_by(10, tenth => Size((10 * tenth + 9) * length + 1))
  for index, record in division.records {
    expect all_missing(record) == if index % 10 == 9 { missing } else { [] }
  }
}

fn all_missing(record: Record) -> List<Missing> {
  record.missing + record.subrecords.flat_map(all_missing)
}

test "full records with a minimum of hundreds are answered" {
  set_time_limit(120s)
  (least, count) = each((u32(365), 2), (u32(1440), 1))
  division = divide_copies(years(least, :at_least(least)), count)
  expect spans(division) == even_spans(count, least + 2)
  expect division.cost == 0 and division.strays.is_empty() and division.ties.is_empty()
}

test "two years of readings under one heading tie over the leap day, until it's pinned" {
  set_time_limit(120s)
  Workload { schema, labels } = years(731, :between(365, 366))
  input = values_of(labels)
  division = divide(schema, input)
  expect spans(division) == [(0, 367), (368, 732)]
  expect division.cost == 6 and division.strays.is_empty()
  expect division.records[1].missing.map(field => field.name) == ["meter", "date"]
  expect division.ties.map(tie => "{tie.side} {tie.position}")
    == ["end 366", "start 367", "end 367", "start 368"]

  pinned = divide(schema, input, pins: [Pin.start(367, ["year"])])
  expect spans(pinned) == [(0, 366), (367, 732)]
  expect pinned.cost == 6 and pinned.strays.is_empty() and pinned.ties.is_empty()
}

// README.md warns of this.
test "a record that's three readings short of 288 is joined to the one before, with no tie" {
  set_time_limit(120s)
  (full, short) = (years(288, :at_least(288)), years(285, :at_least(285)))
  input = values_of(full.labels + short.labels)
  joined = divide(full.schema, input)
  expect spans(joined) == [(0, 576)] and joined.cost == 8 and joined.ties.is_empty()
  expect joined.strays.map(stray => stray.position) == [290, 291]
  expect spans(divide(full.schema, input, Penalties { stray: 5 })) == [(0, 289), (290, 576)]
  expect spans(divide(short.schema, input)) == [(0, 289), (290, 576)]
}

test "a hundred records with a minimum of 288 are answered, though some are a reading short" {
  set_time_limit(120s)
  division = divide_hundred(years(288, :at_least(288)), lacking: "reading")
  expect_hundred(division, 290, [Missing { name: "reading", count: 1 }], cost: 70)
}

test "a hundred orders whose parties share their labels are answered, though some lack a zip" {
  set_time_limit(120s)
  division = divide_hundred(parties(), lacking: "zip")
  expect_hundred(division, 36, [Missing { name: "zip", count: 1 }], cost: 70)
  expect all_missing(division.records[9].subrecords_named("buyer")[0]).size == 1
}

test "a hundred records with three levels of fourteen fields are answered, though some lack one" {
  set_time_limit(120s)
  division = divide_hundred(levels(14), lacking: "a5")
  expect_hundred(division, 98, [], cost: 40)
}

test "2,000 rows are answered when order is free" {
  set_time_limit(300s)
  division = divide_copies(rows(30), 2000, Penalties { out_of_order: 0 })
  expect spans(division) == even_spans(2000, 30)
  expect division.cost == 0 and division.strays.is_empty() and division.ties.is_empty()
}

test "2,000 rows are answered when their columns come backward" {
  set_time_limit(300s)
  division = divide_copies(rows(30, is_backward: true), 2000)
  expect spans(division) == even_spans(2000, 30)
  expect division.cost == 112_000 and division.strays.is_empty() and division.ties.is_empty()
  expect division.records.all(row => row.out_of_order.size == 28)
}
