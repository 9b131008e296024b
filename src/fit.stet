// What `divide` promises about each record, in terms of the description that the user wrote.
// Nothing here is shared with the code, so that one slip can't change both.
import ./pins { Pin }
import ./records { Labeled, Record, Value }
import ./schema { Field, Occurs }

// Whether a record, and each one inside it, is true to its description.
pub spec fn fits(record: Record, kind: Field) -> Bool {
  record.name == kind.name
    and kind.fields is not none
    and starts_with_member(record)
    and ends_with_member(record)
    and has_fields_for_values(record, kind)
    and keeps_maximums(record, kind)
    and lists_missing(record, kind)
    and lists_out_of_order(record, kind)
    and every inner in record.subrecords {
      kind.parts().get(kind.index_of(inner.name)) is some(field) and fits(inner, field)
    }
}

// No record is empty, and `first` and `last` are the positions of values that it has.
pub spec fn starts_with_member(record: Record) -> Bool {
  record.values.any(value => value.position == record.first)
    or record.subrecords.any(inner => inner.first == record.first)
}

pub spec fn ends_with_member(record: Record) -> Bool {
  record.values.any(value => value.position == record.last)
    or record.subrecords.any(inner => inner.last == record.last)
}

pub spec fn has_fields_for_values(record: Record, kind: Field) -> Bool {
  every value in record.values {
    kind.parts().get(kind.index_of(value.label)) is some(field) and field.fields is none
  }
}

// How many values or subrecords a record has in one of its fields.
pub spec fn count_in(record: Record, field: Field) -> Int {
  if field.fields is none {
    record.values.count(value => value.label == field.name)
  } else {
    record.subrecords.count(inner => inner.name == field.name)
  }
}

pub spec fn keeps_maximums(record: Record, kind: Field) -> Bool {
  every field in kind.parts() {
    match field.occurs {
      :once | :optional => count_in(record, field) <= 1
      :between(_, most) => count_in(record, field) <= most
      :any_number | :at_least(_) => true
    }
  }
}

spec fn minimum(occurs: Occurs) -> Int {
  match occurs {
    :once => 1
    :optional | :any_number => 0
    :at_least(least) | :between(least, _) => least
  }
}

pub spec fn shortfalls(record: Record, fields: [Field]) -> [(Text, Int)] {
  fields
    .filter(field => count_in(record, field) < minimum(field.occurs))
    .map(field => (field.name, minimum(field.occurs) - count_in(record, field)))
}

// It lists just the fields that are short, in their usual order, and by how many.
pub spec fn lists_missing(record: Record, kind: Field) -> Bool {
  record.missing.map(field => (field.name, Int(field.count))) == shortfalls(record, kind.parts())
}

// A value or a subrecord: where it starts, and where its field comes in the usual order.
pub spec data Member { position: Int, rank: Int }

pub spec fn members_of(record: Record, kind: Field) -> [Member] {
  record.values.map(value => Member { position: value.position, rank: kind.index_of(value.label) })
    + record.subrecords.map(inner => Member {
      position: inner.first,
      rank: kind.index_of(inner.name),
    })
}

// Moving what it lists would put the record in order. This doesn't say that no shorter list would.
pub spec fn lists_out_of_order(record: Record, kind: Field) -> Bool {
  are_in_order_but_for(members_of(record, kind), record.out_of_order)
    and lists_interruptions(record)
}

// Only members are listed, each at most once, and the others are in their usual order.
pub spec fn are_in_order_but_for(members: [Member], listed: [Size]) -> Bool {
  (every i in 1..listed.size { listed[i - 1] < listed[i] })
    and (every position in listed {
      any member in members { member.position == position }
    })
    and every early in members {
      every late in members {
        if early.position < late.position and early.rank > late.rank {
          is_listed(early, listed) or is_listed(late, listed)
        }
      }
    }
}

pub spec fn is_listed(member: Member, listed: [Size]) -> Bool {
  any position in listed { position == member.position }
}

// A record's own value is out of order if it's in the middle of one of its subrecords.
pub spec fn lists_interruptions(record: Record) -> Bool {
  every value in record.values {
    every inner in record.subrecords {
      if inner.first < value.position < inner.last { record.out_of_order.has(value.position) }
    }
  }
}

// Whether a value has the label and the text of the one before it, and no pin puts it in a record.
pub spec fn is_skippable(input: [Labeled], pins: [Pin], position: Int) -> Bool {
  0 < position < input.size
    and input[position].label == input[position - 1].label
    and input[position].text == input[position - 1].text
    and every pin in pins {
      pin.position != position or pin.fact is :no_start | :no_end | :stray
    }
}

// Whether these records and strays are as a pin says.
pub spec fn keeps_pin(records: [Record], strays: [Value], pin: Pin) -> Bool {
  match pin.fact {
    :start => has_mark(records, pin.path, :first, pin.position)
    :end => has_mark(records, pin.path, :last, pin.position)
    :no_start => not has_mark(records, pin.path, :first, pin.position)
    :no_end => not has_mark(records, pin.path, :last, pin.position)
    :held => has_mark(records, pin.path, :own, pin.position)
    :stray => any value in strays { value.position == pin.position }
  }
}

// What a value can be to a record.
pub type Mark = first | last | own

// Whether the value at this position is the first, the last or one of its own, for any record that
// has this path.
pub spec fn has_mark(records: [Record], path: [Text], mark: Mark, position: Int) -> Bool {
  decreases path.size
  claim if result {
    any record in records { record.first <= position <= record.last }
  }

  name = path.first() else return false
  any record in records {
    record.name == name
      and if path.size > 1 {
        has_mark(record.subrecords, path[1..], mark, position)
      } else {
        match mark {
          :first => record.first == position
          :last => record.last == position
          :own => any value in record.values { value.position == position }
        }
      }
  }
}
