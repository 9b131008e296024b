import random
import ../tests/cases { Case, seeds_in }
import ../tests/helpers { all_steps, unlimited }
import ./moves { Grammar, State }

// Which of the positions a path is between records at, so far.
type Marks = List<Bool>

fn origin_at(marks: Marks, position: Size) -> Size {
  marks[..=position].find_last_where(is_set => is_set) else panic("a path starts between records")
}

// It keeps a few of each state's steps, so that paths part and meet.
test "the waypoints are those of a list of all the paths" (batch: u32) {
  set_time_limit(120s)
  for seed in seeds_in(batch, 10) {
    case = Case.damaged(seed, 9)
    schema = case.schema()
    grammar = Grammar { schema, penalties: case.penalties() }
    var rng = random.new(seed), scout = Scout(), budget = unlimited(), actions = List<Action>()
    var paths = Map<State, Set<Marks>>(), sources: List<Size?> = [none]
    paths[State.between_records()] = Set.of([List.filled(1, true)])
    for position, label in case.labels {
      var next = Map<State, Set<Marks>>(), numbers = Map<State, Size>(), edges = List<Edge>()
      for from, state in paths.keys() {
        var steps = all_steps(grammar, state, label)
        rng.shuffle(edit steps)
        for step in steps.first_items(2) {
          to = numbers.get_or_insert(step.state, numbers.size)
          edges.push(Edge { from: u32(from), to: u32(to), action: u32(actions.size) })
          actions.push(Action { move: step.move, score: step.score })
          for marks in paths[state] {
            next.get_or_insert(step.state, Set())
              .add(marks + [step.state == State.between_records()])
          }
        }
      }

      scout.follow(schema, actions, edges, edit budget)
      paths = next
      arrived = paths.get(State.between_records())?.keys() else []
      sources.push(arrived.map(marks => origin_at(marks, position)).max())
    }

    waypoints = scout.finish(edit budget)
    whole = paths.get(State.between_records())?.keys() else []
    expect (waypoints is none) == whole.is_empty()
    for position, waypoint in waypoints else [] {
      expect waypoint.is_between == whole.any(marks => marks[position])
      expect waypoint.earliest_origin == whole.map(marks => origin_at(marks, position)).min()
      expect waypoint.latest_source == sources[position]
    }

    if take waypoints is some(found) { release(found, edit budget) }
    expect budget.held_in(:lasting) == 0
  }
}
