// Says which of the equally cheap divisions is returned.
//
// The order is that of Merit's fields, and then of `is_preferred`. Two pieces of code follow it,
// since they have to go through the input in different ways. tests/tuning.tests compares them.
// - Lattice.preferred_route has every path at once, and narrows them down in three passes. Each
//   pass applies some of the steps, and leaves the rest of a merit at 0.
// - Sieve.score sees each value once, so it keeps a whole merit for the best path to each state.
import ./costs { Score }
import ./moves { Move }
import ./schema { RuleId }

// The steps by which a path is chosen, in order. The lowest wins.
pub data Merit is Ordered {
  // 1. It has no wrong guess. A lattice has lost the others to `drop_wrong_guesses`.
  wrong_links: Int = 0,
  // 2. Without pins it has no swap, since keeping the earlier value is always as cheap. A lattice
  // skips them in `best_edges`.
  swaps: Int = 0,
  // 3. It has the fewest strays, and then the fewest records. That's the rest of `best_edges`.
  counts: Counts = Counts {},
  // 4. It leaves the latest values stray, so that none is kept in place of an earlier one. This
  // compares from the last value back, and the first that only one path leaves stray decides it.
  // A lattice goes that way itself, in `longer_tails`. A sieve keeps the path's place in this
  // order, among those that have got as far.
  place_by_strays: Int = 0,
  // 5. It has the fewest out of order. A lattice adds these up in `longer_tails`.
  out_of_order: Int = 0,
  // 6. Its earliest moves are preferred. This compares from the first value on, by `preference_of`.
  // A lattice compares tails from one start, so only their first moves matter. A sieve keeps the
  // path's place in this order, so only that and its next move do.
  place_by_moves: Int = 0,
}

pub data Counts is Ordered { strays: Int = 0, records: Int = 0 }

pub fn Counts.plus(self, score: Score) -> Counts {
  Counts { strays: @strays + score.strays, records: @records + score.records }
}

// Whether a path beats one that was met before it, given the move that each is being extended by.
//
// So of paths that are level even in their moves, the first that's met wins. Both searches have to
// meet them in the same order, which is by their edges, and then by which list of promises came
// first. A lattice has that order from `drop_wrong_guesses`, and a sieve from `in_lattice_order`.
pub inline fn is_preferred(merit: Merit, move: Move, rival: Merit, rival_move: Move) -> Bool {
  (merit, preference_of(move)) < (rival, preference_of(rival_move))
}

// The lowest wins. It fills early fields, and lets a record run for as long as it can. Pinning a
// spare doesn't change its turn.
pub fn preference_of(move: Move) -> (Int, Int, Int) {
  match move {
    :place(placement) => (Int(placement.is_like_spare()), placement.field, placement.closes)
    :spare(field) => (1, field, 0)
    :stray => (2, 0, 0)
  }
}

// Whether a move's value ends up stray, given the spares that later moves displace. It updates
// those for the value before. A field loses its latest spares first.
pub fn is_left_stray(move: Move, edit displaced: List<RuleId>) -> Bool {
  match move {
    :stray => true
    :spare(field) => {
      index = displaced.find(field) else return false
      _ = displaced.remove(index)
      true
    }
    :place(placement) => {
      if placement.is_displacing {
        displaced.push(placement.field)
        displaced.sort()
      }

      false
    }
  }
}
