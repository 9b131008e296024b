// Finds the boundaries that the cheapest divisions disagree about.
import ./budget { Budget, name_bytes }
import ./moves { Move }
import ./paths { Paths }
import ./pins { Pin }
import ./schema { RuleId, Schema }

// A start is just before a record's first value, and an end is just after its last.
pub type Side = start | end

// A boundary that some of the cheapest divisions have, and others don't.
pub data Tie {
  position: Size,
  side: Side,
  // The kind of record, such as ["firm"] or ["firm", "contact"].
  path: List<Text>,
  // Whether the division that was returned has this boundary.
  is_chosen: Bool,
}

// A pin that says whether this boundary is there. Pass `is_chosen` to confirm the answer.
pub fn Tie.pin(self, is_there: Bool) -> Pin {
  match (@side, is_there) {
    (:start, true) => Pin.start(@position, @path)
    (:start, false) => Pin.no_start(@position, @path)
    (:end, true) => Pin.end(@position, @path)
    (:end, false) => Pin.no_end(@position, @path)
  }
}

fn Tie.bytes(self) -> Int { 64 + @path.sum(name => 32 + name_bytes(name)) }

// Returns the ties by position, with starts before ends.
pub fn find_ties(schema: Schema, paths: Paths, chosen: [Move], edit budget: Budget) -> List<Tie> {
  var ties = List<Tie>()
  for position, chosen_move in chosen {
    options = paths.moves_at(position).map(move => boundaries_of(schema, move))
    candidates = Set.of(options.join([])).keys()
    for (side, record) in candidates.sorted_by(boundary => (Int(boundary.0), boundary.1)) {
      if options.all(option => option.has((side, record))) { continue }
      is_chosen = boundaries_of(schema, chosen_move).has((side, record))
      tie = Tie { position, side, path: schema.path(record), is_chosen }
      budget.charge(:lasting, tie.bytes())
      ties.push(tie)
    }
  }

  ties
}

fn boundaries_of(schema: Schema, move: Move) -> List<(Side, RuleId)> {
  :place(placement) = move else return []
  var found = List<(Side, RuleId)>()
  for opening in placement.opens { found.push((:start, opening.record)) }
  for record in placement.closed_records(schema) { found.push((:end, record)) }
  found
}

// Looks a boundary up in what find_ties returned.
pub fn is_tied(ties: [Tie], position: Size, side: Side, path: [Text]) -> Bool {
  from = ties.partition_point(tie => tie.position < position)
  to = ties.partition_point(tie => tie.position <= position)
  ties[from..to].any(tie => tie.side == side and tie.path == path)
}
