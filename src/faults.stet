// Prices the records that are returned, by the faults that they list.
import ./costs { Penalties }
import ./records { Record }

// How many values and subrecords these records are short of, at any depth.
pub spec fn total_missing(records: [Record]) -> Int { records.sum(record => missing_in(record)) }

spec fn missing_in(record: Record) -> Int {
  record.missing.sum(field => field.count) + record.subrecords.sum(inner => missing_in(inner))
}

// How many of their values and subrecords are out of order, at any depth.
pub spec fn total_out_of_order(records: [Record]) -> Int {
  records.sum(record => out_of_order_in(record))
}

spec fn out_of_order_in(record: Record) -> Int {
  record.out_of_order.size + record.subrecords.sum(inner => out_of_order_in(inner))
}

pub fn cost_of(records: [Record], penalties: Penalties) -> i128 {
  claim result
    == penalties.missing * total_missing(records)
      + penalties.out_of_order * total_out_of_order(records)

  var cost: i128 = 0
  for done, record in records {
    invariant cost
      == penalties.missing * total_missing(records[..done])
        + penalties.out_of_order * total_out_of_order(records[..done])

    cost += i128(penalties.missing) * record.missing.sum(field => i128(field.count))
    cost += i128(penalties.out_of_order) * record.out_of_order.size
    cost += cost_of(record.subrecords, penalties)
  }

  cost
}
