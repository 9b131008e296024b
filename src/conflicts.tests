import ../bench/workloads { kinds, people }
import ../tests/cases { Case, seeds_in }
import ../tests/helpers { unlimited, values_of }
import ../tests/pinning { pins_for, risky_pins }
import ../tests/plain { Solver }
import ./budget { SearchTooBig }
import ./pins { Pin }

fn conflict_in(schema: Schema, input: [Labeled], pins: [Pin]) -> Size? {
  var budget = unlimited()
  demands = Demands(schema, input.size, pins, edit budget)
  find_conflict(schema, input, demands, edit budget)?.position
}

test "a conflict is found just where the plain search finds one" (batch: u32) {
  set_time_limit(120s)
  for seed in seeds_in(batch, 5) {
    case = Case.damaged(seed, 12)
    pins = risky_pins(seed, case)
    var solver = Solver(case.top, case.prices)
    expect conflict_in(case.schema(), case.input(), pins_for(pins))
      == solver.conflict(case.labels, pins)
  }
}

test "a pin conflicts at its own position if no later value could keep it" {
  path: List<Text> = ["person"]
  pins: List<Pin> = [Pin.start(0, path), Pin.no_end(0, path)]
  expect conflict_in(people().schema, values_of("name name advert name"), pins) == 0
  expect conflict_in(people().schema, values_of("name name advert phone"), pins) is none
  expect conflict_in(people().schema, values_of("name name advert phone"), pins + [Pin.stray(3)])
    == 3
}

test "looking for a conflict is refused if it's too much for the limit" {
  (schema, input) = (kinds(200, :once).schema, values_of("advert item advert"))
  var budget = Budget(50_000, 0)
  demands = Demands(schema, 3, [Pin.held(2, ["list"])], edit budget)
  expect find_conflict(schema, input, demands, edit budget) fails SearchTooBig { position: 1 }
}

test "a conflict's message gives its position" {
  expect "{PinConflict { position: 4 }}" == "no division keeps all of the pins at or before value 4"
}
