// The calls that the benchmarks and the scripts make, by name. A *load* is a workload's records, or
// an input that's aimed at one part of a call, with any penalties and pins.
import boundaries { Field, Labeled, Occurs, Penalties, Pin, Schema }
import random { Rng }
import ./inputs
import ./workloads { Workload, values }

pub data Load {
  schema: Schema,
  input: List<Labeled>,
  penalties: Penalties = Penalties {},
  pins: List<Pin> = [],
  skip_repeats: Bool = false,
}

const any_order = Penalties { out_of_order: 0 }
const dear_disorder = Penalties { out_of_order: 5 }

fn perfect(workload: Workload, records: Size, penalties: Penalties = Penalties {}) -> Load {
  input = inputs.perfect("{workload.labels} ".repeat(records))
  Load { schema: workload.schema, input, penalties }
}

// About 50,000 values of rows in any order, at any price for disorder.
fn stream(seed: Size) -> Load {
  var rng = random.new(u64(seed))
  workload = workloads.reordered(edit rng)
  prices: List<u32> = [0, 0, 0, 1, 2, 5]
  penalties = Penalties { out_of_order: prices[rng.below(prices.size)] }
  perfect(workload, 50_000 / workload.labels.words().count(), penalties)
}

fn log(lines: Size) -> Load {
  Load {
    schema: Schema("log", values("id", :once) + values("line", :between(0, 1_000_000))),
    input: inputs.perfect("id " + "line ".repeat(lines)),
  }
}

fn batches(lines: Size) -> Load {
  Load {
    schema: Schema("batch", values("line", :between(1, 1000))),
    input: inputs.perfect("line ".repeat(lines)),
  }
}

// Every value has three pins, which agree with the answer.
fn pinned_people(count: Size) -> Load {
  var load = perfect(workloads.people(), count)
  path: List<Text> = ["person"]
  for at in 0..load.input.size {
    load.pins.push(Pin.held(at, path))
    load.pins.push(if at % 4 == 0 { Pin.start(at, path) } else { Pin.no_start(at, path) })
    load.pins.push(if at % 4 == 3 { Pin.end(at, path) } else { Pin.no_end(at, path) })
  }

  load
}

// Shows each value this many times, and moves the pins to match.
fn repeated(take load: Load, times: Size) -> Load {
  // A second list of pins would raise the peak that the call is measured from.
  for edit pin in load.pins { pin = moved(pin, pin.position * times) }
  load.input = inputs.shown(load.input, times)
  load.skip_repeats = true
  load
}

fn moved(pin: Pin, position: Int) -> Pin {
  path = copy pin.path
  match pin.fact {
    :start => Pin.start(position, path)
    :end => Pin.end(position, path)
    :no_start => Pin.no_start(position, path)
    :no_end => Pin.no_end(position, path)
    :held => Pin.held(position, path)
    :stray => Pin.stray(position)
  }
}

// Only the first value can start the last one's record, which takes many searches to find.
fn stretched(names: Size) -> Load {
  path: List<Text> = ["person"]
  Load {
    schema: workloads.people().schema,
    input: inputs.perfect("phone " + "name ".repeat(names)),
    pins: [Pin.held(names, path), Pin.no_start(names, path)],
  }
}

// No state can be dropped for a new firm here, so it matters that they can be for a new contact.
fn as_one_firm(take load: Load) -> Load {
  load.pins = List.filled_by(load.input.size - 1, before => Pin.no_start(before + 1, ["firm"]))
  load
}

// The last value's pin can't be kept. Any of 30 fields could start each level of a record before
// it.
fn hopeless(depth: Size) -> Load {
  var fields = values("leaf", :once), labels = ""
  for level in reverse 0..depth {
    own = List.filled_by(30, column => "field{level}.{column} ").join("")
    fields = values(own, :optional) + [Field.record("level", :optional, fields)]
    labels = own + labels
  }

  input = inputs.perfect("{labels} ".repeat(3) + "advert")
  Load { schema: Schema("tree", fields), input, pins: [Pin.held(input.size - 1, ["tree"])] }
}

// Each level could be in or out of order, so one value can be placed in 2^depth ways.
fn nested(depth: Size) -> Load {
  var fields = values("leaf", :once)
  for _ in 0..depth {
    fields = values("note", :optional) + [Field.record("level", :once, fields)]
  }

  Load { schema: Schema("tree", fields), input: inputs.perfect("leaf") }
}

// Each level could end after any value, and start again.
fn chain(depth: Size) -> Load {
  var fields = values("leaf", :once)
  for _ in 0..depth { fields = [Field.record("level", :any_number, fields)] }

  Load { schema: Schema("chain", fields), input: inputs.perfect("leaf leaf") }
}

// The search is small, but each record lists a thousand fields as missing.
fn stubs(size: Size) -> Load {
  Load {
    schema: workloads.rows(1001, :once).schema,
    input: inputs.perfect("id ".repeat(size)),
    penalties: Penalties { missing: 0 },
  }
}

// Each of these is usually small, and now and then extreme.
data Habits { width: Int, labels: Int, count: Int, name: Text, nests_one_in: Int }

// A field for values, and the path of its record.
data Leaf { label: Text, path: List<Text> }

// A number from 1 to 2^bits, in which each order of size is as likely as the next.
fn any_scale(edit rng: Rng, bits: Int) -> Int { 1 + rng.below(1 << rng.below(bits + 1)) }

fn drawn(seed: Size, has_pins: Bool) -> Load {
  var rng = random.new(u64(seed)), leaves = List<Leaf>()
  habits = Habits {
    width: any_scale(edit rng, 9),
    labels: any_scale(edit rng, 10),
    count: any_scale(edit rng, 12),
    name: "x".repeat(if rng.below(4) == 0 { any_scale(edit rng, 14) } else { 0 }),
    nests_one_in: any_scale(edit rng, 3),
  }

  count = any_scale(edit rng, 10)
  fields = drawn_fields(edit rng, habits, count, ["top"], edit leaves)

  // The input repeats some of the labels, in their usual order or in none.
  leaves.truncate(any_scale(edit rng, 10))
  (is_shuffled, run) = (rng.below(3) == 0, any_scale(edit rng, 2))
  indexes = List.filled_by(any_scale(edit rng, 12), position => {
    if is_shuffled { rng.below(leaves.size) } else { position / run % leaves.size }
  })

  prices: List<u32> = [0, 0, 1, 2, 3, 4, 10, 1000]
  chosen = List.filled_by(3, _ => prices[rng.below(prices.size)])
  penalties = Penalties { missing: chosen[0], stray: chosen[1], out_of_order: chosen[2] }
  input = indexes.map(index => Labeled(leaves[index].label, "some text"))
  pins = List.filled_by(if has_pins { min(any_scale(edit rng, 8), input.size) } else { 0 }, _ => {
    position = rng.below(input.size)
    drawn_pin(edit rng, position, leaves[indexes[position]].path)
  })

  Load { schema: Schema("top", fields), input, penalties, pins }
}

// The path is of a record that could hold the value, so that most of these can be kept.
fn drawn_pin(edit rng: Rng, position: Size, path: [Text]) -> Pin {
  around = path[..1 + rng.below(path.size)]
  match rng.below(8) {
    0 => Pin.start(position, around)
    1 => Pin.end(position, around)
    2..=3 => Pin.no_start(position, around)
    4..=5 => Pin.no_end(position, around)
    6 => Pin.held(position, path)
    else => Pin.stray(position)
  }
}

// Makes at most this many fields, counting those of subrecords, and lists those for values.
fn drawn_fields(
  edit rng: Rng,
  habits: Habits,
  count: Int,
  path: [Text],
  edit leaves: List<Leaf>,
) -> List<Field> {
  var fields = List<Field>(), left = count
  first_label = rng.below(habits.labels)
  while left > 0 and fields.size <= habits.width {
    most = u32(1 + rng.below(habits.count))
    choices: List<Occurs> = [
      :once,
      :once,
      :optional,
      :any_number,
      :at_least(most),
      :between(0, most),
      :between(1, most),
    ]
    occurs = choices[rng.below(choices.size)]
    name = "field{first_label + fields.size}"
    left -= 1
    if left > 0 and rng.below(habits.nests_one_in) == 0 {
      inside = if fields.size == habits.width { left } else { min(any_scale(edit rng, 4), left) }

      // allow(may-not-terminate): each level has fewer fields to make.
      inner = drawn_fields(edit rng, habits, inside, path + [name + habits.name], edit leaves)
      fields.push(Field.record(name + habits.name, occurs, inner))
      left -= inside
    } else {
      fields.push(Field.value(name, occurs))
      leaves.push(Leaf { label: name, path })
    }
  }

  fields
}

// A load is undamaged unless its name says otherwise, or it's drawn.
// - fiftieth-damaged-NAME is the load of the same size, with one value in fifty damaged.
// - tenth-damaged-NAME repeats the load of size 1, with one in ten damaged. Its size is in values.
pub fn named(name: Str, size: Size) -> Load? {
  if name == "tenth-damaged-firms-as-one" {
    return as_one_firm(tenth_damaged(perfect(workloads.firms(), 1), size))
  }

  if name.strip_prefix("tenth-damaged-") is some(rest) {
    return tenth_damaged(try undamaged(rest, 1), size)
  }

  rest = name.strip_prefix("fiftieth-damaged-") else return undamaged(name, size)
  var load = try undamaged(rest, size)
  load.input = inputs.fiftieth_damaged(load.input)
  load
}

fn tenth_damaged(take load: Load, size: Size) -> Load {
  load.input = inputs.tenth_damaged(load.input, size)
  load
}

fn undamaged(name: Str, size: Size) -> Load? {
  match name {
    "page" => perfect(workloads.page("id", size), 1)
    "parts" => perfect(workloads.page("", size), 1)
    "log" => log(size)
    "batches" => batches(size)
    "people" => perfect(workloads.people(), size)
    "3-fields" => perfect(workloads.people(phones: :any_number), size)
    "30-optional" => perfect(workloads.rows(30), size)
    "30-required" => perfect(workloads.rows(30, :once), size)
    "30-free" => perfect(workloads.rows(30, :once), size, Penalties { stray: 0, out_of_order: 0 })
    "orders" => perfect(workloads.orders(), size)
    "firms" => perfect(workloads.firms(), size)
    "firms-missing" => perfect(workloads.firms(), size, Penalties { missing: 10 })
    "firms-any-order" => perfect(workloads.firms(), size, any_order)
    "100-required" => perfect(workloads.rows(100, :once), size)
    "160-required" => perfect(workloads.rows(160, :once), size)
    "at-least-288" => perfect(workloads.years(288, :at_least(288)), size)
    "exactly-288" => perfect(workloads.years(288, :between(288, 288)), size)
    "at-least-1440" => perfect(workloads.years(1440, :at_least(1440)), size)
    "parties" => perfect(workloads.parties(), size)
    "14-a-level" => perfect(workloads.levels(14), size)
    "16-a-level" => perfect(workloads.levels(16), size)
    "everyday" => perfect(workloads.everyday(size), 20)
    "10-any-order" => perfect(workloads.rows(10), size, any_order)
    "30-any-order" => perfect(workloads.rows(30), size, any_order)
    "30-backward" => perfect(workloads.rows(30, is_backward: true), size)
    "100-any-order" => perfect(workloads.rows(100), size, any_order)
    "150-any-order" => perfect(workloads.rows(150), size, any_order)
    "200-backward" => perfect(workloads.rows(200, is_backward: true), size)
    "one-table" => perfect(workloads.one_table(size), 1, any_order)
    "up-to-288-any-order" => perfect(workloads.years(288, :between(1, 288)), size, any_order)
    "exactly-288-dear" => perfect(workloads.years(288, :between(288, 288)), size, dear_disorder)
    "exactly-50000" => perfect(workloads.years(50_000, :between(50_000, 50_000)), size)
    "parties-any-order" => perfect(workloads.parties(), size, any_order)
    "14-a-level-any-order" => perfect(workloads.levels(14), size, any_order)
    "stream" => stream(size)
    "nested" => nested(size)
    "chain" => chain(size)
    "kinds" => perfect(workloads.kinds(size, :any_number), 1)
    "edges" => perfect(workloads.kinds(8, :any_number), size)
    "ties" => perfect(workloads.kinds(2, :any_number, "long name ".repeat(1000)), size)
    "stubs" => stubs(size)
    "drawn" => drawn(size, has_pins: false)
    "drawn-pins" => drawn(size, has_pins: true)
    "pinned-people" => pinned_people(size)
    "stretched" => stretched(size)
    "hopeless" => hopeless(size)
    "doubled-people" => repeated(perfect(workloads.people(), size), 2)
    "skipping-nothing" => repeated(pinned_people(size), 1)
    "one-long-run" => repeated(perfect(workloads.people(), 1), size)
    "drawn-doubled" => repeated(drawn(size, has_pins: size % 2 == 0), 2)
    else => none
  }
}
