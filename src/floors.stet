// Looks at the rest of the input, to tell which states are on no cheapest path.
//
// A sketch gives each state a floor, but that alone rules nothing out. It takes a *ceiling*, which
// is what some known path has cost by a position where it's between records. A cheapest path that's
// between records there too can't have cost more. So each ceiling goes in the sketch's row as a
// negative price, and a state is *hopeless* if its cost and its floor come to more than 0.
//
// One ceiling at the end would be enough for a perfect input. But floors are too low around some
// kinds of damage, and those errors would add up. The ceilings on the way keep each one local.
import ./automaton { StateId }
import ./budget { Budget }
import ./moves { Grammar, State }
import ./pins { Demands }
import ./records { Labeled }
import ./scout { Waypoint }
import ./sketch { Sketch, Spot, between_records }

// It's *shared* if the known paths to all the later ceilings go through it.
pub data Ceiling { cost: Int, is_shared: Bool }

// The ceilings that a search found, given its cost of being between records at each position.
pub fn ceilings_of(costs: [i128?], waypoints: [Waypoint]) -> List<Ceiling?> {
  var ceilings: List<Ceiling?> = [Ceiling { cost: 0, is_shared: true }], last_shared = 0
  ceilings.reserve(costs.size - 1)
  for position in 1..costs.size {
    waypoint = waypoints[position]
    is_shared = waypoint.earliest_origin == position
    is_usable = waypoint.latest_source is some(source)
      and source >= last_shared
      and ceilings[source] is not none
    cost = if is_usable { costs[position] } else { none }
    ceilings.push(cost.map(known => Ceiling { cost: Int(known), is_shared }))
    if is_shared { last_shared = position }
  }

  ceilings
}

// The sketch's prices before the value at this position.
data Row { position: Size, prices: List<Int> }

// Every row would take too much memory, so only this many are kept, evenly spaced. The gap that a
// search is in gets as many again, and so on down to a row for each value.
const rows_per_level = 64

const ceiling_bytes = 30
const spot_bytes = 50

pub type Floors {
  sketch: Sketch,
  // One before each value and one after the last. The survey that looks for them has none yet.
  ceilings: List<Ceiling?>,
  // The last of these is for where the search is, and the rest are ahead of it.
  rows: List<Row>,
  // The bytes of the most rows that it holds at once.
  pub readonly row_bytes: Int,
  // How much too high the ceilings ahead are known to be.
  saved: Int = 0,
  // By a state's id.
  spots: List<Spot?> = [],
}

// It's charged as lasting, until it's released.
pub fn Floors.new(
  take sketch: Sketch,
  values: Size,
  take ceilings: List<Ceiling?>,
  edit budget: Budget,
) -> Floors {
  // Some more rows are needed while one is worked out.
  var rows = 8, gap = values
  while gap > 1 {
    rows += min(gap, rows_per_level)
    gap = gap.ceil_div(rows_per_level)
  }

  row_bytes = rows * (64 + 10 * sketch.cells)
  budget.charge(:lasting, row_bytes + ceiling_bytes * ceilings.size)
  var prices = sketch.last_row()
  if ceilings.get(values) is some(some(ceiling)) { prices[between_records] = -ceiling.cost }
  Floors { sketch, ceilings, rows: [Row { position: values, prices }], row_bytes }
}

pub fn Floors.release(take self, edit budget: Budget) {
  budget.refund(:lasting, @row_bytes + ceiling_bytes * @ceilings.size)
}

// Takes note of what a search has cost, if it's between records at this position. A better way to a
// shared ceiling is a better way to all the later ones. Without this, each mistake of the search
// that found them would let more states through for the rest of the input.
pub fn Floors.compare(edit self, position: Size, cost: i128) {
  if @ceilings.get(position) is some(some(ceiling)) and ceiling.is_shared {
    @saved = Int(ceiling.cost - cost)
  }
}

// Gets ready for the states before the value at this position.
pub fn Floors.move_to(
  edit self,
  grammar: Grammar,
  input: [Labeled],
  demands: Demands,
  position: Size,
) {
  @rows.retain(row => row.position >= position)
  if @rows[@rows.size - 1].position == position { return }

  var row = copy @rows[@rows.size - 1]
  gap = (row.position - position).ceil_div(rows_per_level)
  for earlier in reverse position..row.position {
    @sketch.step_back(grammar, edit row.prices, input[earlier].label, demands.at(earlier))
    if @ceilings.get(earlier) is some(some(ceiling)) {
      row.prices[between_records] = max(row.prices[between_records], -ceiling.cost)
    }

    row.position = earlier
    if (earlier - position) % gap == 0 { @rows.push(row) }
  }
}

// A state's floor at the position that this was moved to.
pub fn Floors.of(
  edit self,
  grammar: Grammar,
  id: StateId,
  state: State,
  edit budget: Budget,
) -> Int {
  if @spots.size <= id {
    budget.charge(:cache, spot_bytes * (id + 1 - @spots.size))
    @spots.grow_to(id + 1, none)
  }

  spot = @spots[id] else @sketch.spot_of(grammar, state)
  @spots[id] = spot
  @rows[@rows.size - 1].prices[spot.cell] - spot.refund + @saved
}

// The states have been given new ids.
pub fn Floors.forget_states(edit self) { @spots = [] }
