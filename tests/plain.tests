// A plain search, for inputs that are too long for the model. It follows every state that the open
// records can be in, with no spares, swaps, splits or sweeps, and shares no code with the package.
import ./model { Boundary, Known, Prices, Shape }

// Compared in this order, as the package does to choose among its divisions.
pub data Total is Ordered {
  cost: Int = 0,
  strays: Int = 0,
  records: Int = 0,
  // A bit for each position whose value is in a record, so keeping an earlier value is lower.
  kept: i128 = 0,
}

fn Total.plus(self, other: Total) -> Total {
  Total {
    cost: @cost + other.cost,
    strays: @strays + other.strays,
    records: @records + other.records,
    kept: @kept + other.kept,
  }
}

// An open record: which field of the record around it it's in, how much each of its own fields
// holds, and the last of them that was filled in order.
data Frame { field: Size, counts: List<Int>, reached: Size = 0 }

// The open records, inside one that stands for the whole input.
type Stack = List<Frame>

// One way to deal with a value. Each mark is the path of a record, and whether it ends or starts.
data Choice {
  stack: Stack,
  total: Total = Total {},
  marks: List<(Text, Bool)> = [],
  // The path of the record that gets the value.
  holder: Text = "",
}

data Arc { to: Size, total: Total, marks: List<(Text, Bool)>, holder: Text }

fn Arc.keeps(self, pins: [Known]) -> Bool { pins.all(pin => pin.is_true_of(@marks, @holder)) }

pub type Solver {
  whole: Shape,
  prices: Prices,
  stacks: List<Stack>,
  numbers: Map<Stack, Size>,
  // By label, and then by the number of a stack.
  arcs: Map<Text, Map<Size, List<Arc>>> = Map(),
}

pub fn Solver.new(top: Shape, prices: Prices) -> Solver {
  start: Stack = [Frame { field: 0, counts: [0] }]
  whole = Shape { name: "", least: 0, most: none, fields: [top] }
  Solver { whole, prices, stacks: [start], numbers: Map.of_pairs([(start, 0)]) }
}

pub data Answer { best: Total, disputed: Set<Boundary> }

pub fn Solver.solve(edit self, labels: [Text]) -> Answer {
  @solve_with(labels, []) else panic("every value can be stray")
}

// The lowest position such that no division keeps the pins at or before it.
pub fn Solver.conflict(edit self, labels: [Text], pins: [Known]) -> Size? {
  var lowest: Size? = none
  for position in reverse Set.of(pins.map(pin => pin.position)).keys().sorted() {
    if @solve_with(labels, pins.filter(pin => pin.position <= position)) is not none { break }
    lowest = position
  }

  lowest
}

// Returns none if no division keeps the pins.
pub fn Solver.solve_with(edit self, labels: [Text], pins: [Known]) -> Answer? {
  // The best total with which each stack can be reached, before each value and after the last.
  var behind: List<Map<Size, Total>> = [Map.of_pairs([(0, Total {})])]
  for position, label in labels {
    here = pins.filter(pin => pin.position == position)
    var next = Map<Size, Total>()
    for from, total in behind[position] {
      @explore(from, label)
      for arc in @arcs[label][from] {
        if not arc.keeps(here) { continue }
        kept: i128 = if arc.total.strays == 0 { i128(1) << position } else { 0 }
        sum = total.plus(Total { ..arc.total, kept })
        edit known = next.get_or_insert(arc.to, sum)
        if sum < known { known = sum }
      }
    }

    behind.push(next)
  }

  best = try behind[labels.size].get(0)

  // Going back along the cheapest arcs meets just the choices of the cheapest divisions.
  var ahead = Set.of([Size(0)]), disputed = Set<Boundary>()
  for position, label in reverse labels {
    here = pins.filter(pin => pin.position == position)
    var sources = Set<Size>(), options = List<List<(Text, Bool)>>()
    for from, total in behind[position] {
      for arc in @arcs[label][from] {
        if not arc.keeps(here) { continue }
        if ahead.has(arc.to) and total.cost + arc.total.cost == behind[position + 1][arc.to].cost {
          sources.add(from)
          _ = options.push_unique(arc.marks)
        }
      }
    }

    for (path, is_end) in options.join([]) {
      if options.any(marks => not marks.has((path, is_end))) {
        disputed.add(Boundary { position, is_end, path })
      }
    }

    ahead = sources
  }

  Answer { best, disputed }
}

fn Solver.explore(edit self, from: Size, label: Str) {
  if @arcs.get_or_insert(label, Map()).has(from) { return }

  stay = Choice { stack: @stacks[from] }
  var choices: List<Choice> = [Choice { ..stay, total: Total { cost: @prices.stray, strays: 1 } }]
  for depth in 0..stay.stack.size { @add_choices(edit choices, stay, depth, label) }

  var arcs = List<Arc>()
  for choice in choices {
    to = @numbers.get_or_insert(choice.stack, @stacks.size)
    if to == @stacks.size { @stacks.push(choice.stack) }
    arcs.push(Arc { to, total: choice.total, marks: choice.marks, holder: choice.holder })
  }

  @arcs[label][from] = arcs
}

// Adds each way to put a value in the open record at this depth, or in new subrecords of it.
fn Solver.add_choices(self, edit choices: List<Choice>, before: Choice, depth: Size, label: Str) {
  frame = before.stack[depth]
  is_innermost = depth == before.stack.size - 1
  for index, field in @shape_of(before.stack[..=depth]).fields {
    if field.most == frame.counts[index] { continue }
    if not (if field.fields.is_empty() { field.name == label } else { is_innermost }) { continue }

    for is_in_order in [true, false] {
      if is_in_order and (index < frame.reached or not is_innermost) { continue }

      // Without a maximum, nothing past the minimum has to be counted.
      var choice = copy before
      choice.stack[depth].counts[index] = min(frame.counts[index] + 1, field.most else field.least)
      if is_in_order {
        choice.stack[depth].reached = index
      } else {
        choice.total.cost += @prices.out_of_order
      }

      if field.fields.is_empty() {
        choice.holder = @path_of(choice.stack[..=depth])
        choices.push(choice)
        while is_innermost and choice.stack.size > 1 {
          @close(edit choice)
          choices.push(choice)
        }
      } else {
        choice.stack.push(Frame { field: index, counts: List.filled(field.fields.size, 0) })
        choice.total.records += 1
        choice.marks.push((@path_of(choice.stack), false))
        @add_choices(edit choices, choice, depth + 1, label)
      }
    }
  }
}

fn Solver.close(self, edit choice: Choice) {
  choice.marks.push((@path_of(choice.stack), true))
  fields = @shape_of(choice.stack).fields
  frame = choice.stack.remove(choice.stack.size - 1)
  for index, field in fields {
    choice.total.cost += @prices.missing * max(field.least - frame.counts[index], 0)
  }
}

fn Solver.shape_of(self, stack: [Frame]) -> read Shape {
  if stack.size == 1 { return @whole }
  @shape_of(stack[..stack.size - 1]).fields[stack[stack.size - 1].field]
}

fn Solver.path_of(self, stack: [Frame]) -> Text {
  List.filled_by(stack.size - 1, depth => @shape_of(stack[..depth + 2]).name).join(".")
}
