import ./schema { Limits }

type Small = u32 where it <= 5

test "charging spares by rank gives the cheapest way to settle them" (
  missing: Small,
  stray: Small,
  out_of_order: Small,
  least: Small,
  extra_room: Small?,
  placed: Small,
  spares: Small,
) {
  penalties = Penalties { missing, stray, out_of_order }
  limits = Limits { least, most: extra_room.map(room => max(least, placed) + room) }
  var charged = penalties.shortfall_cost(limits, placed + spares)
  for rank in placed + 1..=placed + spares { charged += penalties.spare_score(limits, rank).cost }

  var outcomes = List<i128>()
  for kept in 0..=Int(spares) {
    if limits.most is some(most) and placed + kept > most { break }
    short = max(Int(least) - placed - kept, 0)
    outcomes.push(kept * out_of_order + (spares - kept) * stray + short * missing)
  }

  expect outcomes.min() == charged
}

test "a spare is kept if dropping it would cost the same" {
  expect Penalties { stray: 2, out_of_order: 2 }.keeps_spare(Limits { least: 0, most: 1 }, 1)
}
