import ../tests/cases { Case, homes_of }
import ../tests/model
import ../tests/pinning { every_pin, pins_for }

test "just the pins that the model says a division keeps are found to be kept" (seed: u64) {
  set_time_limit(120s)
  case = Case.damaged(seed, 12)
  division = case.divide()
  pins = every_pin(case)
  expect pins_for(pins).filter(pin => is_kept(division.records, division.strays, pin))
    == pins_for(model.kept_pins(homes_of(division, 12), pins))
}
