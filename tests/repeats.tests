import boundaries { Division, InvalidPin, Pin, PinConflict, Schema, divide }
import ../bench/workloads { people }
import ./helpers { page_of, plain_firms, summary }

const person: List<Text> = ["person"]

fn skipping(page: Str, pins: [Pin] = [], schema: Schema = people().schema) -> Division {
  divide(schema, page_of(page), pins: pins, skip_repeats: true)
}

test "a doubled name starts a second person only if the switch is off, as it is by default" {
  page = "name=Ada name=Ada phone=1"
  expect summary(skipping(page)) == "person(0 2) stray(1) for 0, skipping [1]"

  off = divide(people().schema, page_of(page), skip_repeats: false)
  expect summary(off) == "person(0) person(1 2) for 0"
  expect divide(people().schema, page_of(page)) == off
}

test "a repeated phone fills no place" {
  division = skipping("name=Ada phone=1 phone=1 phone=1 email=a")
  expect summary(division) == "person(0 1 4) stray(2) stray(3) for 0, skipping [2, 3]"
  expect division.ties.is_empty()
}

test "values that differ, or aren't neighbors, aren't repeats" {
  (page, records) = each(
    ("name=Ada name=ada", "person(0) person(1)"),
    ("name=Ada phone=1 name=Ada phone=1", "person(0 1) person(2 3)"),
    ("name=Ada phone=1 phone=2", "person(0 1 2)"),
    ("name=x email=x", "person(0 1)"),
  )
  expect summary(skipping(page)) == "{records} for 0"
}

test "a doubled stray is charged once, and a stray keeps equal values apart" {
  expect summary(skipping("name=Ada advert=Buy advert=Buy phone=1"))
    == "person(0 3) stray(1) stray(2) for 4, skipping [2]"
  expect summary(skipping("name=Ada advert=Buy name=Ada")) == "person(0) person(2) stray(1) for 4"
}

test "the ties' positions count the repeats, and can be pinned" {
  page = "name=Ada phone=1 phone=2 phone=2 phone=3 name=Bo email=b"
  division = skipping(page)
  expect summary(division)
    == "person(0 1 2) person(4 5 6) stray(3) for 2, with 4 ties, skipping [3]"
  expect division.ties.map(tie => "{tie.side} {tie.position}")
    == ["end 1", "start 2", "end 2", "start 4"]
  expect division.records[0].is_end_tied and division.records[1].is_start_tied

  settled = skipping(page, [division.ties[3].pin(is_there: false)])
  expect summary(settled) == "person(0 1) person(2 4 5 6) stray(3) for 2, skipping [3]"
  expect settled.ties.is_empty()
}

test "a firm and its contact end before the repeat of their last value" {
  page = "title=Acme title=Acme name=Bo name=Bo phone=1 email=b email=b"
  division = skipping(page, schema: plain_firms())
  expect summary(division)
    == "firm(0 contact(2 4 5)) stray(1) stray(3) stray(6) for 0, skipping [1, 3, 6]"
  expect division.records.map(firm => (firm.first, firm.last)) == [(0, 5)]
}

test "a doubled name is skipped in each of 100,000 people" {
  set_time_limit(120s)
  division = skipping("name=Ada name=Ada phone=1 ".repeat(100_000))
  expect division.records.size == 100_000 and division.cost == 0
  expect division.skipped == List.filled_by(100_000, index => Size(3 * index + 1))
}

test "an empty input has no records, skips nothing and is never refused" {
  expect divide(people().schema, [], limit: 1, skip_repeats: true)
    == Division { records: [], strays: [], cost: 0, ties: [], skipped: [] }
}

test "a pin can say that a repeat is a real neighbor" {
  pin = each(Pin.start(2, person), Pin.held(2, person), Pin.end(2, person))
  expect summary(skipping("name=Ada name=Ada name=Ada name=Ada", [pin]))
    == "person(0) person(2) stray(1) stray(3) for 0, skipping [1, 3]"
}

test "a pin on a value's first showing speaks for its repeat, and one on the repeat makes it real" {
  page = "name=Ada name=Ada phone=1"
  expect summary(skipping(page, [Pin.start(1, person)])) == "person(0) person(1 2) for 0"
  expect summary(skipping(page, [Pin.stray(0)]))
    == "person(2) stray(0) stray(1) for 7, skipping [1]"
}

test "a pin that's true of a skipped repeat says nothing about the value that it repeats" {
  pin = each(Pin.stray(1), Pin.no_start(1, person), Pin.no_end(1, person))
  expect summary(skipping("name=Ada name=Ada", [pin])) == "person(0) stray(1) for 0, skipping [1]"
}

test "a repeat doesn't take the place of a value that's pinned as stray" {
  expect summary(skipping("name=Ada phone=1 phone=1", [Pin.stray(1)]))
    == "person(0) stray(1) stray(2) for 4, skipping [2]"
}

test "a conflict's position counts the repeats" {
  page = "name=Ada name=Ada advert=Buy advert=Buy"
  expect skipping(page, [Pin.held(2, person)]) fails PinConflict { position: 2 }
  expect skipping(page, [Pin.held(3, person)]) fails PinConflict { position: 3 }
  expect skipping(page, [Pin.held(1, person), Pin.stray(1)]) fails PinConflict { position: 1 }
}

test "pins on other values don't bring a repeat back" {
  pins: List<Pin> = [Pin.start(0, person), Pin.no_end(0, person)]
  page = each("phone=1", "phone=1 phone=1")
  expect skipping(page, pins) fails PinConflict { position: 0 }
}

test "a pin is checked against the whole input, even on a repeat" {
  pin = each(Pin.held(2, person), Pin.start(-1, person), Pin.no_start(1, ["firm"]))
  expect skipping("name=Ada name=Ada", [Pin.stray(1), pin]) fails InvalidPin { index: 1, .. }
}
