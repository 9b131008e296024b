// Schemas, penalties and inputs that are hard on memory.
import boundaries { Field, Labeled, Occurs, Penalties, Schema }

pub data Load { schema: Schema, input: List<Labeled>, penalties: Penalties = Penalties {} }

pub fn values(labels: Str, occurs: Occurs) -> List<Field> {
  labels.words().map(label => Field.value(label, occurs))
}

fn perfect_input(labels: Str) -> List<Labeled> {
  labels.words().map(label => Labeled(label, "some text"))
}

// One page, with this many subrecords that are each required once.
fn page(count: Size) -> Load {
  labels = List.filled_by(count, part => "key{part} value{part}")
  parts =
    List.filled_by(count, part => Field.record("part{part}", :once, values(labels[part], :once)))
  Load {
    schema: Schema("page", values("id", :once) + parts),
    input: perfect_input("id {labels.join(" ")}"),
  }
}

fn log(lines: Size) -> Load {
  Load {
    schema: Schema("log", values("id", :once) + values("line", :between(0, 1_000_000))),
    input: perfect_input("id " + "line ".repeat(lines)),
  }
}

fn batches(lines: Size) -> Load {
  Load {
    schema: Schema("batch", values("line", :between(1, 1000))),
    input: perfect_input("line ".repeat(lines)),
  }
}

pub fn named(name: Str, size: Size) -> Load? {
  match name {
    "page" => page(size)
    "log" => log(size)
    "batches" => batches(size)
    else => none
  }
}
