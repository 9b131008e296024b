// What the caller knows about the division, and the numbered form of it that the search works with.
import ./budget { Budget }
import ./moves { Move }
import ./schema { RuleId, Schema, stream }

pub type Fact = start | end | no_start | no_end | held | stray

// A fact about one value, which the division has to agree with.
pub type Pin {
  pub readonly position: Int,
  pub readonly fact: Fact,
  // The kind of record, as in a Tie. A stray has none.
  pub readonly path: List<Text>,
}

// A record of this kind starts at this value.
pub fn Pin.start(position: Int, take path: List<Text>) -> Pin {
  Pin { position, fact: :start, path }
}

// A record of this kind ends at this value.
pub fn Pin.end(position: Int, take path: List<Text>) -> Pin { Pin { position, fact: :end, path } }

// No record of this kind starts at this value.
pub fn Pin.no_start(position: Int, take path: List<Text>) -> Pin {
  Pin { position, fact: :no_start, path }
}

// No record of this kind ends at this value.
pub fn Pin.no_end(position: Int, take path: List<Text>) -> Pin {
  Pin { position, fact: :no_end, path }
}

// A record of this kind holds this value as its own, and not through a subrecord.
pub fn Pin.held(position: Int, take path: List<Text>) -> Pin { Pin { position, fact: :held, path } }

// This value is in no record.
pub fn Pin.stray(position: Int) -> Pin { Pin { position, fact: :stray, path: [] } }

pub type PinFault = no_such_value(Int) | no_such_kind(List<Text>)

// The index is the pin's place in the caller's list, from 0.
pub data InvalidPin { index: Size, fault: PinFault }

pub InvalidPin is Shown {
  fn text(self) -> Text {
    "pin {@index} is invalid: " + match @fault {
      :no_such_value(position) => "the input has no value at position {position}"
      :no_such_kind(path) => "the schema has no kind of record with the path [{path.join(", ")}]"
    }
  }
}

// What a pin asks of its value. A stray's record is the stream.
pub data Demand { record: RuleId, fact: Fact }

fn Demand.key(self) -> (RuleId, Int) { (@record, Int(@fact)) }

// A spare may end up kept or stray, so it meets no demand for either.
fn Demand.is_met_by(self, schema: Schema, move: Move) -> Bool {
  match @fact {
    :start => move.starts(@record)
    :no_start => not move.starts(@record)
    :end => move.ends(schema, @record)
    :no_end => not move.ends(schema, @record)
    :held => move is :place(placement) and schema.rule(placement.field).owner == @record
    :stray => move == :stray
  }
}

pub fn meets_all(schema: Schema, move: Move, demands: [Demand]) -> Bool {
  demands.all(demand => demand.is_met_by(schema, move))
}

// The pins of one call. Their order and repeats leave no trace here.
pub type Demands { by_position: List<List<Demand>> = [] }

const position_bytes = 32
const list_bytes = 48
const demand_bytes = 40

// Checks the pins, for an input of this size.
pub fn Demands.new(schema: Schema, size: Size, pins: [Pin], edit budget: Budget) -> Demands {
  if pins.is_empty() { return Demands {} }

  // An invalid pin is reported even if those before it are too much for the limit.
  for index, pin in pins { _ = pin.demand(schema, size, index) }

  budget.charge(:lasting, position_bytes * size)
  var by_position = List.filled(size, List<Demand>())
  for index, pin in pins {
    demand = pin.demand(schema, size, index)
    edit known = by_position[pin.position]
    place = known.partition_point(other => other.key() < demand.key())
    if known.get(place) == demand { continue }
    budget.charge(:lasting, demand_bytes + if known.is_empty() { list_bytes } else { 0 })
    known.insert(place, demand)
  }

  Demands { by_position }
}

fn Pin.demand(self, schema: Schema, size: Size, index: Size) -> Demand {
  if not 0 <= @position < size { fail InvalidPin { index, fault: :no_such_value(@position) } }
  if @fact == :stray { return Demand { record: stream, fact: :stray } }
  record = schema.record_at(@path) else fail InvalidPin { index, fault: :no_such_kind(@path) }
  Demand { record, fact: @fact }
}

pub fn Demands.is_empty(self) -> Bool { @by_position.is_empty() }

pub fn Demands.at(self, position: Size) -> [Demand] {
  if @is_empty() { [] } else { @by_position[position] }
}

// Leaves the demands on just these values, which are numbered afresh.
pub fn Demands.keep_only(edit self, positions: [Size]) {
  if @is_empty() { return }
  @by_position = positions.map(position => replace(edit @by_position[position], []))
}
