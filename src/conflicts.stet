// Finds whether any division keeps the pins, and if none does, where they first conflict.
//
// Order and minimums only change what a division costs, so all that matters here is how full the
// open records are. That leaves far fewer states than the search for the cheapest division has.
import ./budget { Budget }
import ./moves { Move, Opening, Placement }
import ./pins { Demand, Demands, meets_all }
import ./records { Labeled }
import ./schema { RuleId, Schema, stream }

// No division keeps all the pins at or before this position, though one keeps all those before it.
pub data PinConflict { position: Size }

pub PinConflict is Shown {
  fn text(self) -> Text {
    "no division keeps all of the pins at or before value {@position}"
  }
}

// The open records, and how much is in those of their fields that have a maximum and aren't empty.
data Filling { innermost: RuleId = stream, counts: List<(RuleId, Size)> = [] }

fn Filling.bytes(self) -> Int { 300 + 64 * @counts.size }

fn Filling.total(self) -> Int { @counts.sum(entry => entry.1) }

// Whether whatever can follow the other can follow this too.
fn Filling.covers(self, other: Filling) -> Bool {
  @innermost == other.innermost
    and @counts.all(own => other.counts.any(entry => entry.0 == own.0 and entry.1 >= own.1))
}

// Returns false if the field is full.
fn Filling.add(edit self, schema: Schema, field: RuleId) -> Bool {
  most = schema.rule(field).limits.most else return true
  place = @counts.partition_point(entry => entry.0 < field)
  if not (@counts.get(place) is some(entry) and entry.0 == field) {
    @counts.insert(place, (field, 0))
  }

  @counts[place].1 += 1
  @counts[place].1 <= most
}

fn Filling.close(edit self, schema: Schema) {
  record = @innermost
  @counts.retain(entry => schema.rule(entry.0).owner != record)
  @innermost = schema.rule(record).owner
}

// The fillings that a value can lead to, by the moves that meet its demands.
data Successors { schema: read Schema, demands: [Demand], found: Set<Filling> = Set() }

fn Successors.offer(edit self, move: Move, filling: Filling, edit budget: Budget) {
  if not meets_all(@schema, move, @demands) or @found.has(filling) { return }
  budget.charge(:scratch, filling.bytes())
  @found.add(filling)
}

fn Successors.place(edit self, take filling: Filling, field: RuleId, edit budget: Budget) {
  rule = @schema.rule(field)
  var placement = Placement { field, order: :out_of_order }
  depth = rule.ancestors.find(filling.innermost) else {
    // In the middle of a subrecord, a value can't start or end anything.
    is_open = @schema.rule(filling.innermost).ancestors.has(rule.owner)
    if is_open and filling.add(@schema, field) { @offer(:place(placement), filling, edit budget) }
    return
  }

  for record in rule.ancestors[depth + 1..] {
    if not filling.add(@schema, record) { return }
    placement.opens.push(Opening { record, order: :out_of_order })
  }

  filling.innermost = rule.owner
  if not filling.add(@schema, field) { return }
  for closes in 0..rule.ancestors.size {
    if closes > 0 { filling.close(@schema) }
    placement.closes = closes
    @offer(:place(copy placement), filling, edit budget)
  }
}

// Moves past one value, and drops each filling that another covers.
fn advance(
  schema: Schema,
  fillings: [Filling],
  label: Str,
  demands: [Demand],
  edit budget: Budget,
) -> List<Filling> {
  budget.carry_scratch()
  var next = Successors { schema, demands }
  for filling in fillings {
    next.offer(:stray, filling, edit budget)
    for field in schema.fields_for(label) { next.place(filling, field, edit budget) }
  }

  // Only an emptier one can cover it.
  var kept = List<Filling>(), emptier = 0
  for filling in next.found.keys().sorted_by(filling => filling.total()) {
    if kept.last() is some(last) and last.total() < filling.total() { emptier = kept.size }
    if not kept[..emptier].any(other => other.covers(filling)) { kept.push(filling) }
  }

  kept
}

// Whether the open records can all be ended by the values from `from` on, if those have no pins.
fn can_finish(
  schema: Schema,
  input: [Labeled],
  take fillings: List<Filling>,
  from: Size,
  edit budget: Budget,
) -> Bool {
  for position in from..input.size {
    if fillings.is_empty() or fillings.has(Filling {}) { break }
    budget.set_position(position)
    fillings = advance(schema, fillings, input[position].label, [], edit budget)
  }

  fillings.has(Filling {})
}

// Returns none if some division keeps every pin.
pub fn find_conflict(
  schema: Schema,
  input: [Labeled],
  demands: Demands,
  edit budget: Budget,
) -> PinConflict? {
  // Later values may be needed to keep a pin, so this is a binary search for how many values' pins
  // can be kept. Each trial goes on from the last that passed, so their total length is linear.
  var possible = 0, impossible = input.size + 1
  var settled: List<Filling> = [Filling {}]
  while impossible - possible > 1 {
    count = (possible + impossible) / 2
    var trial = settled
    for position in possible..count {
      budget.set_position(position)
      trial = advance(schema, trial, input[position].label, demands.at(position), edit budget)
    }

    bytes = trial.sum(filling => filling.bytes())
    budget.charge(:fillings, bytes)
    if can_finish(schema, input, trial, count, edit budget) {
      // These take the place of those that were settled.
      budget.clear(:fillings)
      budget.charge(:fillings, bytes)
      settled = trial
      possible = count
    } else {
      budget.refund(:fillings, bytes)
      impossible = count
    }
  }

  budget.clear(:fillings)
  budget.end_pass()
  if possible == input.size { none } else { PinConflict { position: possible } }
}
