// What `divide` promises about each record, in terms of the description that the user wrote.
// Nothing here is shared with the code, so that one slip can't change both.
import ./records { Record }
import ./schema { Field, Occurs }

// Whether a record, and each one inside it, is true to its description.
pub spec fn fits(record: Record, kind: Field) -> Bool {
  record.name == kind.name
    and kind.fields is not none
    and has_fields_for_values(record, kind)
    and keeps_maximums(record, kind)
    and lists_missing(record, kind)
    and every inner in record.subrecords {
      kind.parts().get(kind.index_of(inner.name)) is some(field) and fits(inner, field)
    }
}

pub spec fn has_fields_for_values(record: Record, kind: Field) -> Bool {
  every value in record.values {
    kind.parts().get(kind.index_of(value.label)) is some(field) and field.fields is none
  }
}

// How many values or subrecords a record has in one of its fields.
pub spec fn count_in(record: Record, field: Field) -> Int {
  if field.fields is none {
    record.values.count(value => value.label == field.name)
  } else {
    record.subrecords.count(inner => inner.name == field.name)
  }
}

pub spec fn keeps_maximums(record: Record, kind: Field) -> Bool {
  every field in kind.parts() {
    match field.occurs {
      :once | :optional => count_in(record, field) <= 1
      :between(_, most) => count_in(record, field) <= most
      :any_number | :at_least(_) => true
    }
  }
}

spec fn minimum(occurs: Occurs) -> Int {
  match occurs {
    :once => 1
    :optional | :any_number => 0
    :at_least(least) | :between(least, _) => least
  }
}

pub spec fn shortfalls(record: Record, fields: [Field]) -> [(Text, Int)] {
  fields
    .filter(field => count_in(record, field) < minimum(field.occurs))
    .map(field => (field.name, minimum(field.occurs) - count_in(record, field)))
}

// It lists just the fields that are short, in their usual order, and by how many.
pub spec fn lists_missing(record: Record, kind: Field) -> Bool {
  record.missing.map(field => (field.name, Int(field.count))) == shortfalls(record, kind.parts())
}
