// What a search finds, which is enough to choose a route and to mark the ties.
import ./lattice { Lattice }
import ./moves { Move }

pub data Paths {
  // All of the cheapest paths, or just the preferred one if they were too many to hold.
  lattice: Lattice,
  // In that case, these are the actions that each value has on any of them.
  options: List<List<u32>> = [],
}

// The moves that the value at this position makes, on any path.
pub fn Paths.moves_at(self, position: Size) -> Set<Move> {
  // A list of them would have a copy for each edge.
  var found = Set<Move>()
  for edge in @lattice.layers[position] { found.add(@lattice.actions[edge.action].move) }
  for action in @options.get(position) else [] { found.add(@lattice.actions[action].move) }
  found
}
