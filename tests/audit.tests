// Checks all that a division says against the plain search and against its own records.
import boundaries { Division, Missing, Record }
import ./cases { Case, with_subrecords }
import ./model { Boundary, Shape }
import ./plain { Answer, Total }

pub fn expect_right(case: Case, division: Division, answer: Answer) {
  records = with_subrecords(division.records)
  kept = records.sum(record => record.values.sum(value => i128(1) << value.position))
  expect Total { cost: division.cost, strays: division.strays.size, records: records.size, kept }
    == answer.best
  expect division.cost
    == case.prices.stray * division.strays.size
      + case.prices.missing * records.sum(record => record.missing.sum(field => field.count))
      + case.prices.out_of_order * records.sum(record => record.out_of_order.size)

  var chosen = Set<Boundary>()
  for record in division.records {
    expect_record(record, case.top, case.top.name, answer.disputed, edit chosen)
  }

  marked = division.ties.map(tie => {
    Boundary { position: tie.position, is_end: tie.side == :end, path: tie.path.join(".") }
  })

  expect Set.of(marked) == answer.disputed and marked.size == answer.disputed.size
  expect division.ties.map(tie => tie.is_chosen) == marked.map(boundary => chosen.has(boundary))
  expect marked.map(boundary => (boundary.position, boundary.is_end)).is_sorted()
}

// A value or a subrecord, and the index of its field.
data Member is Ordered { first: Size, last: Size, field: Size }

fn expect_record(
  record: Record,
  shape: Shape,
  path: Str,
  disputed: Set<Boundary>,
  edit chosen: Set<Boundary>,
) {
  start = Boundary { position: record.first, is_end: false, path }
  end = Boundary { position: record.last, is_end: true, path }
  chosen.extend([start, end])
  expect record.name == shape.name
  expect record.is_start_tied == disputed.has(start) and record.is_end_tied == disputed.has(end)

  var members = List<Member>(), missing = List<Missing>()
  for field, part in shape.fields {
    before = members.size
    if part.fields.is_empty() {
      for value in record.values.filter(value => value.label == part.name) {
        members.push(Member { first: value.position, last: value.position, field })
      }
    } else {
      for inner in record.subrecords_named(part.name) {
        members.push(Member { first: inner.first, last: inner.last, field })
        expect_record(inner, part, "{path}.{part.name}", disputed, edit chosen)
      }
    }

    held = members.size - before
    expect held <= (part.most else held)
    if held < part.least {
      missing.push(Missing { name: part.name, count: part.least - held })
    }
  }

  members.sort()
  expect members.size == record.values.size + record.subrecords.size
  expect members.first()?.first == record.first
  expect members.map(member => member.last).max() == record.last
  expect record.missing == missing
  expect_fewest_moved(members, record.out_of_order)
}

// The members that aren't listed are in order, and no shorter list would do.
fn expect_fewest_moved(members: [Member], listed: [Size]) {
  expect members.map(member => member.first).filter(first => listed.has(first)) == listed

  free = members.filter(member => not members.any(other => other.first < member.first < other.last))
  staying = members.filter(member => not listed.has(member.first))
  expect staying.all(member => free.has(member)) and staying.map(member => member.field).is_sorted()

  // The longest run in order that ends with each member.
  var longest = List.filled(free.size, 1)
  for index, member in free {
    for earlier in 0..index {
      if free[earlier].field <= member.field {
        longest[index] = max(longest[index], longest[earlier] + 1)
      }
    }
  }

  expect longest.max() == staying.size
}
