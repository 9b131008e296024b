// Drops states by their floors, which floors.stet explains.
import ./budget { Budget }
import ./floors { Floors }
import ./frontier { Node }
import ./moves { Grammar, State }
import ./schema { stream }

pub type Pruning =
  // A search has no floors unless it has made a survey.
  | off
  // It drops the states that are hopeless, and so loses no cheapest path.
  | exact(Floors)
  // A survey keeps only this many of the most promising states, and the one that's between records.
  | beam(Floors, Size)

pub fn Pruning.floors(self) -> edit Floors? {
  match edit self {
    :off => none
    :exact(floors) | :beam(floors, _) => floors
  }
}

// Unmarks the nodes that are to be dropped. `states` has their states, by id.
pub inline fn Pruning.apply(
  edit self,
  grammar: Grammar,
  states: [State],
  nodes: [Node],
  edit is_kept: [Bool],
  edit budget: Budget,
) {
  match edit self {
    :off => {}
    :exact(floors) => for index, node in nodes {
      if is_kept[index]
          and is_hopeless(edit floors, grammar, node, states[node.state], edit budget) {
        is_kept[index] = false
      }
    }
    :beam(floors, width) => {
      var totals = List<(i128, Size)>()
      for index, node in nodes {
        if not is_kept[index] { continue }
        state = states[node.state]
        total = node.cost + floors.of(grammar, node.state, state, edit budget)
        if state.innermost != stream { totals.push((total, index)) }
      }

      totals.sort()
      for (_, index) in totals[min(width, totals.size)..] { is_kept[index] = false }
    }
  }
}

// The floors have to have ceilings.
pub fn is_hopeless(
  edit floors: Floors,
  grammar: Grammar,
  node: Node,
  state: State,
  edit budget: Budget,
) -> Bool {
  node.cost + floors.of(grammar, node.state, state, edit budget) > 0
}

// Frees its floors.
pub fn Pruning.turn_off(edit self, edit budget: Budget) {
  match take replace(edit self, :off) {
    :off => {}
    :exact(floors) | :beam(floors, _) => floors.release(edit budget)
  }
}
