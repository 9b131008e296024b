// Checks the finished records against the caller's own pins, without relying on the search.
import ./fit { Mark, has_mark, keeps_pin }
import ./pins { Pin }
import ./records { Record, Value, records_ascend, values_ascend }

pub fn is_kept(records: [Record], strays: [Value], pin: Pin) -> Bool {
  proved require records_ascend(records) and values_ascend(strays)
  claim if result { keeps_pin(records, strays, pin) }

  match pin.fact {
    :start => finds(records, pin.path, :first, pin.position)
    :end => finds(records, pin.path, :last, pin.position)
    :no_start => not finds(records, pin.path, :first, pin.position)
    :no_end => not finds(records, pin.path, :last, pin.position)
    :held => finds(records, pin.path, :own, pin.position)
    :stray => has_position(strays, pin.position)
  }
}

// At each level, only one record can be around the position.
fn finds(records: [Record], path: [Text], mark: Mark, position: Int) -> Bool {
  proved require records_ascend(records)
  decreases path.size
  claim result == has_mark(records, path, mark, position)

  proof records_are_apart(records)
  name = path.first() else return false
  record = records.get(records.partition_point(record => record.last < position)) else return false
  if record.name != name { return false }
  if path.size > 1 { return finds(record.subrecords, path[1..], mark, position) }

  match mark {
    :first => record.first == position
    :last => record.last == position
    :own => has_position(record.values, position)
  }
}

fn has_position(values: [Value], position: Int) -> Bool {
  proved require values_ascend(values)
  claim result == any value in values { value.position == position }

  values.get(values.partition_point(value => value.position < position))?.position == position
}

proof fn records_are_apart(records: [Record]) {
  require records_ascend(records)
  claim every late in 0..records.size {
    every early in 0..late { records[early].last < records[late].first }
  }

  if records.size > 1 { records_are_apart(records[..records.size - 1]) }
}
