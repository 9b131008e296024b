import ../tests/helpers { unlimited }
import ./moves { Opening }
import ./schema { Field }

test "placements become nested records" {
  schema = Schema.new("person", [
    Field.value("phone", :at_least(3)),
    Field.record("address", :once, [Field.value("street", :once), Field.value("city", :once)]),
  ])

  (person, phone, address, street, city) = (1, 2, 3, 4, 5)
  opens: List<Opening> = [
    Opening { record: person, order: :in_order },
    Opening { record: address, order: :in_order },
  ]

  input = ["street", "advert", "phone", "city"].map(label => Labeled(label, "a {label}"))
  placements: List<Placement?> = [
    Placement { opens, field: street, order: :in_order },
    none,
    Placement { field: phone, order: :out_of_order },
    Placement { field: city, order: :in_order, closes: 2 },
  ]

  var budget = unlimited()
  assembly = assemble(schema, input, placements, [], edit budget, proof_only([]))
  expect assembly.strays == [Value { position: 1, label: "advert", text: "a advert" }]
  expect assembly.records.map(record => (record.first, record.last)) == [(0, 3)]

  found = assembly.records[0]
  expect found.text("phone") == "a phone" and found.text("city") is none
  expect found.out_of_order == [2]
  expect found.missing == [Missing { name: "phone", count: 2 }]
  expect found.subrecords_named("address").flat_map(record => record.texts("city")) == ["a city"]
}
