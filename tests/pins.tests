import boundaries {
  Division, Field, InvalidPin, Missing, Penalties, Pin, PinConflict, Schema, SearchTooBig, divide,
}
import ../bench/workloads { people }
import ./helpers { firms_with_sites, plain_firms, summary, values_of }

const person: List<Text> = ["person"]

fn divide_people(labels: Str, pins: [Pin]) -> Division {
  divide(people().schema, values_of(labels), pins: pins)
}

test "a tie is settled by a pin that its boundary is there, or that it isn't" {
  labels = "name phone phone phone name email"
  first = divide_people(labels, [])
  expect summary(first) == "person(0 1 2) person(3 4 5) for 2, with 4 ties"

  (position, is_there) = each((2, true), (3, false))
  tie = first.ties.first_where(tie => tie.side == :start and tie.position == position)
    else panic("that start is tied")
  expect summary(divide_people(labels, [tie.pin(is_there)])) == "person(0 1) person(2 3 4 5) for 2"
  expect summary(divide_people(labels, first.ties.map(other => other.pin(other.is_chosen))))
    == "person(0 1 2) person(3 4 5) for 2"
}

test "what a pin forces is listed and charged as usual" {
  split = divide_people("name phone email", [Pin.start(1, person)])
  expect summary(split) == "person(0) person(1 2) for 3"
  expect split.records[1].missing == [Missing { name: "name", count: 1 }]
  expect summary(divide_people("name phone email", [Pin.stray(1)])) == "person(0 2) stray(1) for 4"
}

test "pins can make a field keep a later value, in any order and however often they're given" {
  pins: List<Pin> = [Pin.end(2, person), Pin.no_start(2, person)]
  division = divide_people("name email email", pins)
  expect summary(division) == "person(0 2) stray(1) for 4"
  expect divide_people("name email email", each(pins.reversed(), pins + pins)) == division
}

test "pins can keep a value that would be cheaper left stray" {
  pins = [Pin.held(1, person), Pin.held(2, person), Pin.no_start(2, person)]
  division = divide(
    people().schema,
    values_of("name email phone"),
    Penalties { out_of_order: 10 },
    pins: pins,
  )
  expect summary(division) == "person(0 1 2) for 10"
  expect division.records[0].out_of_order.size == 1
}

test "a value in the middle of a contact can be pinned as the firm's own" {
  division =
    divide(plain_firms(), values_of("title name phone phone email"), pins: [Pin.held(2, ["firm"])])
  expect summary(division) == "firm(0 contact(1 3 4) 2) for 2"
  expect division.records[0].out_of_order == [2]
}

test "a contact's end can be pinned" {
  division =
    divide(plain_firms(), values_of("title name phone"), pins: [Pin.end(1, ["firm", "contact"])])
  expect summary(division) == "firm(0 contact(1) 2) for 2"
}

// Only the first phone can start the last name's record, and a split would have dropped that state.
test "a pin can stretch a record back any distance, and past better ones" {
  count = each(1, 2, 7, 300)
  last = count + 1
  pins = [Pin.held(last, person), Pin.no_start(last, person)]
  division = divide_people("phone " + "name ".repeat(last), pins)
  expect division.records.map(record => record.values.map(value => value.position)) == [[0, last]]
  expect division.cost == 4 * count + 2 and division.ties.is_empty()
}

test "a pin can stretch a record forward any distance, and past better ones" {
  count = each(1, 2, 7, 300)
  pins = [Pin.start(0, person), Pin.no_end(0, person)]
  division = divide_people("name ".repeat(count + 1) + "phone", pins)
  expect division.records.map(record => record.values.map(value => value.position))
    == [[0, count + 1]]
  expect division.cost == 4 * count and division.ties.is_empty()
}

test "pins can make one firm of many" {
  set_time_limit(120s)
  input = values_of("title phone name phone email name phone email ".repeat(20))
  pins = List.filled_by(input.size - 1, position => Pin.no_start(position + 1, ["firm"]))
  division = divide(plain_firms(), input, pins: pins)
  expect division.records.map(firm => (firm.first, firm.last)) == [(0, 159)]
  expect division.cost == 19 * (4 + 3)
}

test "a conflict is found even if every shortcut would hide it" {
  pins = [Pin.held(300, person), Pin.no_start(300, person)]
  expect divide_people("name ".repeat(400), pins) fails PinConflict { position: 300 }
}

test "a cost that's too large for an Int is refused" {
  schema = Schema("row", [Field.value("cell", :at_least(u32.max_value()))])
  (input, pins) = (values_of("cell advert"), [Pin.held(0, ["row"])])
  expect divide(schema, input, Penalties { missing: 1 << 30 }, pins: pins).cost
    == (1 << 30) * (Int(u32.max_value()) - 1) + 4
  expect divide(
    schema,
    input,
    Penalties { missing: u32.max_value() },
    pins: pins,
  ) fails SearchTooBig { position: 1 }
}

test "a conflict is at the lowest position whose pins can't be kept with those before" {
  expect divide_people("name advert name", [Pin.start(1, person)]) fails PinConflict { position: 1 }

  goes_on: List<Pin> = [Pin.start(0, person), Pin.no_end(0, person)]
  expect divide_people(
    "name name phone",
    goes_on + [Pin.held(1, person), Pin.held(2, person)],
  ) fails PinConflict { position: 1 }
  expect divide_people("name name", goes_on + [Pin.stray(1)]) fails PinConflict { position: 0 }
}

test "a pin that puts a value in a record with no field for it is valid, and conflicts" {
  (input, pins) = (values_of("title street city"), [Pin.held(1, ["firm"])])
  expect divide(firms_with_sites(), input, pins: pins) fails PinConflict { position: 1 }
}

test "a pin in each of 50,000 repeats settles its tie" {
  set_time_limit(120s)
  pins = List.filled_by(50_000, repeat => Pin.no_start(6 * repeat + 3, person))
  division = divide_people("name phone phone phone name email ".repeat(50_000), pins)
  expect division.cost == 100_000 and division.ties.is_empty()
  expect division.records.map(record => record.values.size)
    == List.filled_by(100_000, index => 2 + 2 * (index % 2))
}

test "an invalid pin is reported before a conflict" {
  labels = "name advert name"
  pins = [Pin.start(1, person), Pin.stray(3), Pin.start(0, ["firm"])]
  expect divide_people(labels, pins) fails InvalidPin { index: 1, .. }

  pathless = each(Pin.start(0, ["person", "phone"]), Pin.start(0, []))
  expect divide_people(labels, [pathless]) fails InvalidPin { index: 0, .. }
}

test "a pin whose position and path are both wrong is reported for its position" {
  pins = [Pin.start(5, ["firm"])]
  expect divide_people("name", pins) fails InvalidPin { index: 0, fault: :no_such_value(5) }
}

test "any pin on an empty input is invalid" {
  pin = each(Pin.stray(0), Pin.no_start(0, person))
  expect divide_people("", [pin]) fails InvalidPin { index: 0, .. }
}
