// Finds where the cheapest paths are between records, without keeping the paths.
//
// A path's *origin* is the last position where it was between records. A scout only remembers the
// origins of the cheapest paths to each state, and so takes about as much memory for each value
// however many states there are.
import ./automaton { Action }
import ./budget { Budget }
import ./lattice { Edge }
import ./schema { Schema }

// What the cheapest paths do just before some position.
pub data Waypoint {
  // Whether any of them is between records.
  is_between: Bool,
  // The earliest of their origins, which is this position if they're all between records.
  earliest_origin: Size,
  // If a path could be between records here, the latest origin that the cheapest such have before.
  latest_source: Size?,
}

const waypoint_bytes = 50

// The positions from one to another, with both included.
data Run { first: Size, last: Size }

// The runs ascend, and don't touch. Most states share their origins with the one before.
type Origins = Frozen<List<Run>>

fn bytes_of(runs: [Run]) -> Int { 80 + 24 * runs.size }

fn only(position: Size) -> Origins { Frozen.of([Run { first: position, last: position }]) }

fn covers(runs: [Run], others: [Run]) -> Bool {
  others.all(other => {
    at = runs.partition_point(run => run.last < other.last)
    runs.get(at) is some(run) and run.first <= other.first
  })
}

fn union(runs: [Run], others: [Run]) -> Origins {
  var merged = List<Run>()
  for run in (runs + others).sorted_by(run => run.first) {
    if edit merged.last() is some(earlier) and run.first <= earlier.last + 1 {
      earlier.last = max(earlier.last, run.last)
    } else {
      merged.push(run)
    }
  }

  Frozen.of(merged)
}

pub type Scout {
  // By a state's number, after the values so far.
  origins: List<Origins?> = [only(0)],
  // The number of the state that's between records, if it has been reached.
  between: Size? = 0,
  // The origins of the paths that arrive at that state, for each position so far.
  arrivals: List<List<Run>> = [[]],
}

pub fn Scout.new() -> Scout { Scout {} }

// Moves past one value, given the cheapest edges into each state after it.
pub fn Scout.follow(
  edit self,
  schema: Schema,
  actions: [Action],
  edges: [Edge],
  edit budget: Budget,
) {
  var next = List<Origins?>(), between: Size? = none
  for edge in edges {
    from = @origins[edge.from] else panic("an edge starts where an earlier one ended")
    if next.size <= edge.to { next.grow_to(Int(edge.to) + 1, none) }
    if next[edge.to] is some(known) {
      if covers(known, from) { continue }
      budget.charge(:scratch, 2 * bytes_of(from))
      next[edge.to] = union(known, from)
    } else {
      budget.charge(:scratch, 2 * bytes_of(from))
      next[edge.to] = from
      if between is none and @leads_between(schema, actions[edge.action], edge) {
        between = edge.to
      }
    }
  }

  var arrival = List<Run>()
  if between is some(number) {
    arrival.extend(next[number] else panic("an edge leads there"))
    next[number] = only(@arrivals.size)
  }

  budget.charge(:lasting, bytes_of(arrival))
  budget.carry_scratch()
  @arrivals.push(arrival)
  @origins = next
  @between = between
}

fn Scout.leads_between(self, schema: Schema, action: Action, edge: Edge) -> Bool {
  not action.is_phantom and match action.move {
    :place(placement) => placement.closes == schema.rule(placement.field).ancestors.size - 1
    :spare(_) => false
    :stray => @between == Int(edge.from)
  }
}

// A waypoint before each value and one after the last, or none if no path ends between records.
// They're charged as lasting, until they're passed to `release`.
pub fn Scout.finish(take self, edit budget: Budget) -> List<Waypoint>? {
  end = @arrivals.size - 1
  if @between is not none { budget.charge(:lasting, waypoint_bytes * (end + 1)) }
  budget.refund(:lasting, @arrivals[1..].sum(arrival => bytes_of(arrival)))
  budget.end_pass()
  if @between is none { return none }

  // Of the runs that have been found to be on a path, the first position of those that end at each.
  var firsts = List.filled(end + 1, end), waypoints = List<Waypoint>()
  var run_start = end, earliest_origin = end
  waypoints.reserve(end + 1)
  for position, arrival in reverse @arrivals {
    run_start = min(run_start, firsts[position])
    is_between = run_start <= position
    waypoints.push(Waypoint { is_between, earliest_origin, latest_source: arrival.last()?.last })
    if not is_between { continue }
    for run in arrival {
      firsts[run.last] = min(firsts[run.last], run.first)
      earliest_origin = min(earliest_origin, run.first)
    }
  }

  waypoints.reverse()
  waypoints
}

pub fn release(take waypoints: List<Waypoint>, edit budget: Budget) {
  budget.refund(:lasting, waypoint_bytes * waypoints.size)
}
