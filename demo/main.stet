// Divides a scraped business directory into firms and their contacts.
import boundaries { Field, Labeled, Record, Schema }

const page = """
  firm: Heron Tools
  phone: 555-0100
  name: Ada Okafor
  email: ada@heron.example
  name: Bo Lind
  advert: Visit our sponsor!
  mobile: 555-0142
  firm: Otter Press
  name: Cy Marsh
  email: cy@otter.example
  phone: 555-0177
  firm: Gull Freight
  email: desk@gull.example
  name: Di Varga
  mobile: 555-0190
  email: di@gull.example
  note: closed on Mondays
  """

// A note can be a contact's or the firm's own, so one after a firm's last contact is ambiguous.
fn directory() -> Schema {
  Schema("firm", [
    Field.value("firm", :once),
    Field.value("phone", :between(0, 2)),
    Field.record("contact", :any_number, [
      Field.value("name", :once),
      Field.value("mobile", :optional),
      Field.value("email", :optional),
      Field.value("note", :optional),
    ]),
    Field.value("note", :optional),
  ])
}

fn print_record(record: Record, indent: Str) {
  Console.print("{indent}{record.name}, values {record.first} to {record.last}")
  for value in record.values {
    remark = if record.out_of_order.has(value.position) { " (out of order)" } else { "" }
    Console.print("{indent}  {value.label}: {value.text}{remark}")
  }

  for field in record.missing { Console.print("{indent}  (missing {field.name})") }
  if record.is_start_tied { Console.print("{indent}  (could start elsewhere)") }
  if record.is_end_tied { Console.print("{indent}  (could end elsewhere)") }
}

fn main() {
  input = page.lines().map(line => {
    (label, text) = line.cut_text(": ")
    Labeled(label, text else panic("each line of the page has a label"))
  })

  division = boundaries.divide(directory(), input)
  for firm in division.records {
    print_record(firm, "")
    for contact in firm.subrecords { print_record(contact, "  ") }
  }

  for stray in division.strays { Console.print("stray {stray.label}: {stray.text}") }
  Console.print("cost: {division.cost}")
}
