// What a division is charged.
//
// A *spare* is a value inside a record that hasn't been given a place in the record's order. When
// the record ends, each spare is either kept as out of order or left stray. Deciding that as each
// one arrived would have the search try every subset of the fields. But the best outcome depends
// only on how many values a field has, so the search just counts them. A field's values are ranked
// from 1, with the placed ones first and then the spares, and a spare is charged by its rank.
import ./schema { Limits }

// The defaults would rather start an incomplete record than leave a value stray, and would rather
// keep a value out of order than do either.
pub data Penalties {
  // For each value or subrecord by which a field falls short of its minimum.
  missing: u32 = 3,
  // For each value that's in no record.
  stray: u32 = 4,
  // For each value or subrecord that would have to move to put its record in the usual order.
  out_of_order: u32 = 2,
}

// Only the cost says whether divisions are equally good. preference.stet uses the other fields to
// choose among those that are.
internal data Score {
  // A penalty times a field's minimum can be too large for an Int.
  cost: i128 = 0,
  strays: Int = 0,
  records: Int = 0,
  out_of_order: Int = 0,
}

internal fn Score.plus(self, other: Score) -> Score {
  Score {
    cost: @cost + other.cost,
    strays: @strays + other.strays,
    records: @records + other.records,
    out_of_order: @out_of_order + other.out_of_order,
  }
}

internal fn Score.minus(self, other: Score) -> Score {
  Score {
    cost: @cost - other.cost,
    strays: @strays - other.strays,
    records: @records - other.records,
    out_of_order: @out_of_order - other.out_of_order,
  }
}

internal fn Penalties.stray_score(self) -> Score { Score { cost: @stray, strays: 1 } }

internal fn Penalties.out_of_order_score(self) -> Score {
  Score { cost: @out_of_order, out_of_order: 1 }
}

// What a field is charged if its record ends when it has this many values, counting its spares.
internal fn Penalties.shortfall_cost(self, limits: Limits, count: Size) -> i128 {
  i128(@missing) * limits.shortfall(count)
}

// Whether a spare of this rank fits in its field, and is at least as cheap to keep as to drop.
internal fn Penalties.keeps_spare(self, limits: Limits, rank: Int) -> Bool {
  limits.allows(rank) and @out_of_order <= @cost_of_dropping(limits, rank)
}

internal fn Penalties.spare_score(self, limits: Limits, rank: Int) -> Score {
  if @keeps_spare(limits, rank) {
    @out_of_order_score()
  } else {
    Score { cost: @cost_of_dropping(limits, rank), strays: 1 }
  }
}

// Whether a spare's rank can make a difference to what becomes of it.
internal fn Penalties.tells_ranks_apart(self, limits: Limits) -> Bool {
  limits.most is not none or @out_of_order > @stray
}

// The most that a spare is charged for being needed, and gets back when a placed value takes its
// rank.
internal fn Penalties.most_refunded(self) -> Int {
  min(Int(@out_of_order), Int(@stray) + @missing) - min(@out_of_order, @stray)
}

// The last rank that fits in the field and has the same score as this one, unless there's no last.
internal fn Penalties.last_rank_like(self, limits: Limits, rank: Int) -> u32? {
  is_like_the_rest = @spare_score(limits, rank) == @spare_score(limits, Int(limits.least) + 1)
  if rank <= limits.least and not is_like_the_rest { limits.least } else { limits.most }
}

// Dropping a spare that the field needed also leaves that field short.
fn Penalties.cost_of_dropping(self, limits: Limits, rank: Int) -> Int {
  if rank <= limits.least { Int(@stray) + @missing } else { @stray }
}
