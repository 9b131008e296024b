// Groups an unbroken stream of labeled values into records and subrecords.
//
// Describe a record with a Schema, and pass that and the values to `divide`. It finds the breaks by
// charging for missing, stray and out-of-order fields, and marks those that are in doubt.

pub module

import ./src/budget as budgets { Budget }
import ./src/choice { Choice, choose }
import ./src/conflicts
import ./src/costs
import ./src/faults
import ./src/fit
import ./src/moves { Grammar }
import ./src/pins as pinning { Demands }
import ./src/records
import ./src/repeats
import ./src/schema as schemas
import ./src/spares
import ./src/ties
import ./src/verify

pub type Occurs = schemas.Occurs
pub type Field = schemas.Field
pub type Schema = schemas.Schema
pub type SchemaError = schemas.SchemaError
pub type Penalties = costs.Penalties
pub type Labeled = records.Labeled
pub type Value = records.Value
pub type Missing = records.Missing
pub type Record = records.Record
pub type Side = ties.Side
pub type Tie = ties.Tie
pub type Fact = pinning.Fact
pub type Pin = pinning.Pin
pub type PinFault = pinning.PinFault
pub type InvalidPin = pinning.InvalidPin
pub type PinConflict = conflicts.PinConflict
pub type Limit = budgets.Limit
pub type SearchTooBig = budgets.SearchTooBig

pub const default_limit: Limit = budgets.default_limit

pub data Division {
  records: List<Record>,
  // The values that are in no record.
  strays: List<Value>,
  // The sum of its penalties.
  cost: Int,
  // Every boundary that some of the cheapest divisions have and others don't, by position.
  ties: List<Tie>,
  // The positions of the strays that are skipped repeats, in order. These aren't charged.
  skipped: List<Size> = [],
}

// Finds the cheapest way to divide the input into records that keeps every pin. It fails if that
// would take more memory than `limit` bytes, and 1,000 more for each value. Only a call with pins
// can fail in the other ways.
//
// With `skip_repeats`, a value with the same label and text as the one before it is skipped, unless
// a pin puts it in a record.
pub fn divide(
  schema: Schema,
  input: [Labeled],
  penalties: Penalties = Penalties {},
  limit: Limit = default_limit,
  pins: [Pin] = [],
  skip_repeats: Bool = false,
) -> Division fails SearchTooBig | InvalidPin | PinConflict {
  // Every value comes back exactly once, with its own label and text, and nothing else does.
  claim if succeeds {
    every value: Value {
      records.times_held(result.records, value) + result.strays.count_of(value)
        == records.times_given(input, value)
    }
  }

  // Records and strays keep their input order. Record's own claims say the same of its contents.
  claim if succeeds {
    records.records_ascend(result.records) and records.values_ascend(result.strays)
  }

  // Each record has a field for all that it holds, and no field has more than its maximum. Each
  // lists just what it's missing, and is in order apart from what it lists as out of order.
  claim if succeeds {
    every record in result.records { fit.fits(record, schema.description()) }
  }

  // The cost is the price of the strays that weren't skipped, and of the faults that the records
  // list.
  claim if succeeds {
    result.cost
      == penalties.stray * (result.strays.size - result.skipped.size)
        + penalties.missing * faults.total_missing(result.records)
        + penalties.out_of_order * faults.total_out_of_order(result.records)
  }

  // Every pin is kept.
  claim if succeeds {
    every pin in pins { fit.keeps_pin(result.records, result.strays, pin) }
  }

  // With the switch on, just the repeats that no pin puts in a record are skipped. With it off,
  // nothing is.
  claim if succeeds {
    every position in 0..input.size {
      result.skipped.has(position) == (skip_repeats and fit.is_skippable(input, pins, position))
    }
  }

  // The skipped values are strays, and are listed once each, in input order.
  claim if succeeds {
    (every position in result.skipped {
      any stray in result.strays { stray.position == position }
    }) and every i in 1..result.skipped.size { result.skipped[i - 1] < result.skipped[i] }
  }

  var budget = Budget(limit, input.size)
  demands = Demands(schema, input.size, pins, edit budget)
  grammar = Grammar { schema, penalties, has_pins: not pins.is_empty() }
  Choice { route, ties: tied, skipped } = take if skip_repeats {
    repeats.choose_without_repeats(grammar, input, pins, demands, edit budget)
  } else {
    choose(grammar, input, demands, edit budget)
  }

  placements = spares.settle(grammar, route.moves, proof_only(input))
  assembly = records.assemble(schema, input, placements, tied, edit budget, proof_only(route.moves))

  for pin in pins {
    if not verify.is_kept(assembly.records, assembly.strays, pin) {
      panic("a route keeps its pins")
    }
  }

  // If the two costs differed, the search would have found the cheapest division by wrong prices.
  cost = i128(penalties.stray) * (assembly.strays.size - skipped.size)
    + faults.cost_of(assembly.records, penalties)
  if cost != route.cost { panic("the records cost what their moves were charged") }

  // Without pins it fits, since it's no more than that of leaving every value stray.
  total = Int.of(cost) else fail SearchTooBig { position: input.size - 1 }
  Division { records: assembly.records, strays: assembly.strays, cost: total, ties: tied, skipped }
}
