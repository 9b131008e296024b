import boundaries { Division, Field, Labeled, Record, Schema }
import random
import ../src/budget { Budget }
import ../src/moves { Grammar, Role, State, Step }

// Makes a value for each word, with its position as its text.
pub fn values_of(labels: Str) -> List<Labeled> {
  words = labels.words().list()
  List.filled_by(words.size, position => Labeled(words[position], "{position}"))
}

// Makes a value for each word, such as "name=Ada".
pub fn page_of(words: Str) -> List<Labeled> {
  words.words().map(word => {
    (label, text) = word.cut('=')
    Labeled(label, text else panic("each word has a label and a text"))
  })
}

// Shows each record's positions, as in "firm(0 site(1 2)) firm(4) stray(3)".
pub fn outline(division: Division) -> Text {
  strays = division.strays.map(value => "stray({value.position})")
  (division.records.map(record => record_outline(record)) + strays).join(" ")
}

fn record_outline(record: Record) -> Text {
  parts = record.values.map(value => (value.position, "{value.position}"))
    + record.subrecords.map(inner => (inner.first, record_outline(inner)))
  "{record.name}({parts.sorted().map(part => part.1).join(" ")})"
}

// Such as "person(0 2) stray(1) for 0, with 4 ties, skipping [1]". It leaves out the ties or the
// skipped repeats if there are none.
pub fn summary(division: Division) -> Text {
  var text = "{outline(division)} for {division.cost}"
  if not division.ties.is_empty() { text += ", with {division.ties.size} ties" }
  if not division.skipped.is_empty() { text += ", skipping {division.skipped}" }
  text
}

pub fn unlimited() -> Budget { Budget(Int.max_value(), 0) }

pub fn all_steps(grammar: Grammar, state: State, label: Str, role: Role = :free) -> List<Step> {
  var budget = unlimited()
  grammar.steps(state, label, role, edit budget)
}

// Without pins every value is free.
pub fn random_roles(seed: u64, grammar: Grammar, size: Size) -> List<Role> {
  var rng = random.new(seed)
  choices: List<Role> = [:free, :free, :free, :free, :watched, :held, :held, :stray]
  List.filled_by(size, _ => if grammar.has_pins { choices[rng.below(choices.size)] } else { :free })
}

pub fn firms_with_sites() -> Schema {
  site = ["street", "city"].map(label => Field.value(label, :once))
  Schema("firm", [Field.value("title", :once), Field.record("site", :optional, site)])
}

// A phone can be a contact's or the firm's own.
pub fn firms() -> Schema {
  Schema.new("firm", [
    Field.value("title", :once),
    Field.record("site", :optional, [Field.value("street", :once), Field.value("city", :once)]),
    Field.record("contact", :any_number, [
      Field.value("name", :once),
      Field.value("phone", :optional),
    ]),
    Field.value("phone", :optional),
  ])
}

// The firm's own phone comes before its contacts.
pub fn plain_firms() -> Schema {
  phone = Field.value("phone", :optional)
  contact: List<Field> = [Field.value("name", :once), phone, Field.value("email", :optional)]
  Schema("firm", [
    Field.value("title", :once),
    phone,
    Field.record("contact", :any_number, contact),
  ])
}
