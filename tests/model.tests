// A slow model that lists every division and prices each one. It shares no code with the package.

// A field. It's for values if it has no fields of its own.
pub data Shape { name: Text, least: Int, most: Int?, fields: List<Shape> }

pub data Prices { missing: Int, stray: Int, out_of_order: Int }

// A value or a record: its field's name, and the position where it starts.
pub type Link = (Text, Size)

// The records that a value is in, outermost first, and then the value. A stray's is empty.
pub type Home = List<Link>

// Every way to give the values homes that breaks no rule, with its cost.
pub fn all_divisions(top: Shape, labels: [Text], prices: Prices) -> List<(List<Home>, Int)> {
  var divisions: List<(List<Home>, Int)> = [([], 0)]
  for label in labels {
    divisions = divisions.flat_map(((homes, _)) => {
      possible_homes(top, homes, label).filter_map(home => {
        longer = homes + [home]
        cost_of(top, longer, prices).map(cost => (longer, cost))
      })
    })
  }

  divisions
}

fn paths_to(shape: Shape, label: Str) -> List<List<Text>> {
  if shape.fields.is_empty() {
    return if shape.name == label { [[shape.name]] } else { [] }
  }

  shape.fields.flat_map(field => paths_to(field, label)).map(path => [shape.name] + path)
}

// The next value can be stray, or share any number of outer records with any earlier value.
fn possible_homes(top: Shape, homes: [Home], label: Str) -> List<Home> {
  var found: List<Home> = [[]]
  for path in paths_to(top, label) {
    fresh: Home = path.map(name => (name, homes.size))
    found.push(fresh)
    for earlier in homes {
      for shared in 1..min(path.size, earlier.size) {
        if earlier[shared - 1].0 != path[shared - 1] { break }
        _ = found.push_unique(earlier[..shared] + fresh[shared..])
      }
    }
  }

  found
}

// The values and records that are directly inside a record, in order.
fn members(homes: [Home], record: [Link]) -> List<Link> {
  var found = List<Link>()
  for home in homes {
    if is_inside(home, record) { _ = found.push_unique(home[record.size]) }
  }

  found
}

fn is_inside(home: [Link], record: [Link]) -> Bool {
  home.size > record.size and home[..record.size] == record
}

// The first and last positions of each record that's directly inside this one.
fn inner_spans(homes: [Home], record: [Link]) -> List<(Size, Size)> {
  members(homes, record).filter_map(member => {
    inner = record + [member]
    homes.find_last_where(home => is_inside(home, inner)).map(last => (member.1, last))
  })
}

fn overlap(spans: [(Size, Size)]) -> Bool {
  any i in 1..spans.size { spans[i].0 <= spans[i - 1].1 }
}

// Returns none if two records overlap, or a field holds too much.
pub fn cost_of(top: Shape, homes: [Home], prices: Prices) -> Int? {
  if overlap(inner_spans(homes, [])) { return none }
  var cost = prices.stray * homes.count(home => home.is_empty())
  for record in members(homes, []) { cost += try record_cost(top, homes, [record], prices) }
  cost
}

fn record_cost(shape: Shape, homes: [Home], record: [Link], prices: Prices) -> Int? {
  spans = inner_spans(homes, record)
  if overlap(spans) { return none }

  held = members(homes, record)
  var cost = 0
  for field in shape.fields {
    found = held.filter(member => member.0 == field.name)
    if field.most is some(most) and found.size > most { return none }
    cost += prices.missing * max(field.least - found.size, 0)
    if field.fields.is_empty() { continue }
    for member in found {
      cost += try record_cost(field, homes, record + [member], prices)
    }
  }

  // A value in the middle of a subrecord always has to move.
  ranks = held
    .filter(member => not spans.any(span => span.0 < member.1 < span.1))
    .filter_map(member => shape.fields.find_where(field => field.name == member.0))
  cost + prices.out_of_order * (held.size - most_in_order(ranks, 0))
}

fn most_in_order(ranks: [Int], lowest: Int) -> Int {
  first = ranks.first() else return 0
  without = most_in_order(ranks[1..], lowest)
  if first < lowest { without } else { max(without, 1 + most_in_order(ranks[1..], first)) }
}

// The first or the last position of a record, whose path is like "top.a".
pub data Boundary { position: Size, is_end: Bool, path: Text }

pub fn boundaries_of(homes: [Home]) -> Set<Boundary> {
  var found = Set<Boundary>()
  for position, home in homes {
    for depth in 1..home.size {
      record = home[..depth]
      path = record.map(link => link.0).join(".")
      for (is_end, others) in [(false, homes[..position]), (true, homes[position + 1..])] {
        if not others.any(other => is_inside(other, record)) {
          found.add(Boundary { position, is_end, path })
        }
      }
    }
  }

  found
}

// The boundaries that some of these divisions have, and others don't.
pub fn disputed(divisions: [List<Home>]) -> Set<Boundary> {
  var counts = Map<Boundary, Int>()
  for homes in divisions {
    for boundary in boundaries_of(homes) { counts.increment(boundary) }
  }

  Set.of(counts.filter((_, count) => count < divisions.size).keys())
}

pub type Saying = starts | ends | does_not_start | does_not_end | holds | is_stray

// A pin. Its path is like a boundary's, and is empty for a stray.
pub data Known { position: Size, saying: Saying, path: Text }

// Whether it's true of a value that has these boundaries, and is this kind of record's own.
pub fn Known.is_true_of(self, marks: [(Text, Bool)], holder: Str) -> Bool {
  match @saying {
    :starts => marks.has((@path, false))
    :ends => marks.has((@path, true))
    :does_not_start => not marks.has((@path, false))
    :does_not_end => not marks.has((@path, true))
    :holds => holder == @path
    :is_stray => holder.is_empty()
  }
}

pub fn holder_of(home: Home) -> Text {
  home.first_items(max(home.size - 1, 0)).map(link => link.0).join(".")
}

pub fn kept_pins(homes: [Home], pins: [Known]) -> List<Known> {
  boundaries = boundaries_of(homes).keys()
  pins.filter(pin => {
    marks = boundaries
      .filter(boundary => boundary.position == pin.position)
      .map(boundary => (boundary.path, boundary.is_end))
    pin.is_true_of(marks, holder_of(homes[pin.position]))
  })
}

// The repeats that are skipped, of values that are each a label and a text.
pub fn skipped_of(values: [(Text, Text)], pins: [Known]) -> List<Size> {
  var skipped = List<Size>()
  for position in 1..values.size {
    may_be_stray = pins.all(pin => pin.position != position or pin.is_true_of([], ""))
    if values[position] == values[position - 1] and may_be_stray { skipped.push(position) }
  }

  skipped
}
