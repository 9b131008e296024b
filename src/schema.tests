test "a label can belong to a record and to its subrecord" {
  schema = Schema.new("firm", [
    Field.record("contact", :any_number, [Field.value("phone", :once)]),
    Field.value("phone", :optional),
  ])

  phones = schema.fields_for("phone")
  expect phones.map(id => schema.path(id).join(".")) == ["firm.contact.phone", "firm.phone"]
  expect phones.map(id => schema.rule(id).slot) == [3, 2]
  expect schema.fields_for("contact").is_empty()
}

test "a record needs a field" {
  expect Schema.new("firm", []) fails :no_fields("firm")
  expect Schema.new("firm", [Field.record("site", :once, [])]) fails :no_fields("firm.site")
}

test "two fields of one record can't share a name" {
  phone = Field.value("phone", :once)
  other = each(phone, Field.record("phone", :once, [phone]))
  expect Schema.new("firm", [phone, other]) fails :duplicate_name("firm.phone")
}

test "a field has to be able to occur" {
  phone = Field.value("phone", each(Occurs.between(0, 0), Occurs.between(3, 2)))
  expect Schema.new("firm", [phone]) fails :impossible_count("firm.phone")
}

expect "{SchemaError.duplicate_name("firm.phone")}" == "firm.phone is described twice"
