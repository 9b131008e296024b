// Random pins for a case, in the forms that the model and the package each take.
import boundaries { Pin }
import random { Rng }
import ./cases { Case, homes_of }
import ./model { Home, Known, Prices, Saying, Shape }

fn kinds_in(shape: Shape) -> List<Text> {
  if shape.fields.is_empty() { return [] }
  [shape.name] + shape.fields.flat_map(kinds_in).map(path => "{shape.name}.{path}")
}

pub fn every_pin(case: Case) -> List<Known> {
  var pins = List<Known>()
  for position in 0..case.labels.size {
    pins.push(Known { position, saying: :is_stray, path: "" })
    for path in kinds_in(case.top) {
      for saying in Saying.all {
        if saying != :is_stray { pins.push(Known { position, saying, path }) }
      }
    }
  }

  pins
}

// Each saying has its own share, so that some cases have a long run of one and none of another.
fn some_of(edit rng: Rng, pins: [Known]) -> List<Known> {
  shares = Saying.all.map(_ => [0, 0, 1, 3, 8, 15][rng.below(6)])
  var chosen = List<Known>()
  for pin in pins {
    if rng.below(16) < shares[Int(pin.saying)] { chosen.push(pin) }
  }

  rng.shuffle(edit chosen)
  chosen
}

// Some of the pins that this division keeps.
pub fn pins_true_of(seed: u64, case: Case, homes: [Home]) -> List<Known> {
  var rng = random.new(seed)
  some_of(edit rng, model.kept_pins(homes, every_pin(case)))
}

// Pins that can be kept, but usually at a price. They're true of the cheapest division under other
// penalties, and with some values hidden.
pub fn costly_pins(seed: u64, case: Case) -> List<Known> {
  var rng = random.new(seed), other = copy case
  other.prices = Prices { missing: rng.below(7), stray: rng.below(7), out_of_order: rng.below(3) }
  for edit label in other.labels {
    if rng.below(6) == 0 { label = "junk" }
  }

  pins_true_of(seed +% 1, case, homes_of(other.divide(), case.labels.size))
}

// The same, and a few that are drawn blindly, so that they often conflict.
pub fn risky_pins(seed: u64, case: Case) -> List<Known> {
  var rng = random.new(seed), choices = every_pin(case)
  rng.shuffle(edit choices)
  costly_pins(seed, case) + choices.first_items(rng.below(4))
}

// Keeps a value that starts or ends one of this division's records, but not as that boundary. Some
// other value has to take its place, which may be far away.
pub fn contrary_pins(edit rng: Rng, homes: [Home]) -> List<Known> {
  boundary = rng.choice(model.boundaries_of(homes).keys()) else return []
  position = boundary.position
  saying: Saying = if boundary.is_end { :does_not_end } else { :does_not_start }
  [
    Known { position, saying, path: boundary.path },
    Known { position, saying: :holds, path: model.holder_of(homes[position]) },
  ]
}

pub fn pins_for(pins: [Known]) -> List<Pin> {
  pins.map(pin => {
    path = pin.path.split('.').map(name => Text(name))
    match pin.saying {
      :starts => Pin.start(pin.position, path)
      :ends => Pin.end(pin.position, path)
      :does_not_start => Pin.no_start(pin.position, path)
      :does_not_end => Pin.no_end(pin.position, path)
      :holds => Pin.held(pin.position, path)
      :is_stray => Pin.stray(pin.position)
    }
  })
}
