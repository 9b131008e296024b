import ../bench/workloads { people }
import ../tests/helpers { firms, unlimited }
import ./budget { SearchTooBig }
import ./ties { Side, Tie }

fn demands_of(schema: Schema, size: Size, pins: [Pin]) -> Demands {
  var budget = unlimited()
  Demands(schema, size, pins, edit budget)
}

test "the first invalid pin is reported by its place in the list" {
  pins = [Pin.start(1, ["person"]), Pin.stray(3), Pin.start(0, ["firm"])]
  expect demands_of(people().schema, 3, pins) fails InvalidPin {
    index: 1,
    fault: :no_such_value(3),
  }

  expect demands_of(people().schema, 4, pins) fails InvalidPin { index: 2, .. }
}

test "a pin's position has to be one of the input's" {
  position = each(Int.min_value(), -1, 3, Int.max_value())
  pin = each(Pin.stray(position), Pin.no_end(position, ["person"]))
  expect demands_of(people().schema, 3, [pin]) fails InvalidPin {
    index: 0,
    fault: :no_such_value(_),
  }
}

test "a pin's path has to be a kind of record" {
  path: List<Text> = each("", "contact", "firm phone", "firm contact name", "firm firm")
    .words()
    .map(name => Text(name))
  pin = each(Pin.start(0, path), Pin.no_end(0, path), Pin.held(0, path))
  expect demands_of(firms(), 3, [pin]) fails InvalidPin { index: 0, fault: :no_such_kind(_) }
}

test "an invalid pin is reported before the limit is looked at" {
  pins = List.filled_by(100, position => Pin.stray(position))
  var budget = Budget(1, 0)
  expect Demands(people().schema, 99, pins, edit budget) fails InvalidPin { index: 99, .. }
  expect Demands(people().schema, 100, pins, edit budget) fails SearchTooBig { position: 0 }
}

test "an invalid pin's message says what's wrong" {
  expect "{InvalidPin { index: 1, fault: :no_such_value(3) }}"
    == "pin 1 is invalid: the input has no value at position 3"
  expect "{InvalidPin { index: 0, fault: :no_such_kind(["person", "phone"]) }}"
    == "pin 0 is invalid: the schema has no kind of record with the path [person, phone]"
}

test "the pins' order and repeats change neither their demands nor their bytes" {
  pins: List<Pin> = [
    Pin.no_end(1, ["firm", "site"]),
    Pin.end(1, ["firm"]),
    Pin.start(1, ["firm"]),
    Pin.stray(0),
  ]
  var once = unlimited(), twice = unlimited()
  demands = Demands(firms(), 3, pins, edit once)
  expect Demands(firms(), 3, pins.reversed() + pins, edit twice) == demands and once == twice
  expect [0, 1, 2].map(position => demands.at(position).size) == [1, 3, 0]
}

test "a tie turns into a pin that its boundary is there, or isn't" {
  path: List<Text> = ["firm", "contact"]
  start = Tie { position: 2, side: :start, path, is_chosen: each(true, false) }
  end = Tie { ..start, side: :end }
  expect start.pin(is_there: true) == Pin.start(2, path)
  expect start.pin(is_there: false) == Pin.no_start(2, path)
  expect end.pin(is_there: true) == Pin.end(2, path)
  expect end.pin(is_there: false) == Pin.no_end(2, path)
}
