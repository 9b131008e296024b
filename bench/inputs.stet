// Makes an input from labels, and spoils it in the ways that a scraped page is spoiled.
import boundaries { Labeled }
import random

pub fn perfect(labels: Str) -> List<Labeled> {
  labels.words().map(label => Labeled(label, "some text"))
}

// About one value in fifty is dropped or followed by an advert.
pub fn fiftieth_damaged(input: [Labeled]) -> List<Labeled> {
  var rng = random.new(1)
  input.flat_map(item => match rng.below(100) {
    0 => List<Labeled>()
    1 => [item, Labeled("advert", "Buy now!")]
    else => [item]
  })
}

// Copies a record until there are at least this many values. About one in ten is dropped, repeated,
// swapped with the one before, or followed by junk.
pub fn tenth_damaged(record: [Labeled], size: Size) -> List<Labeled> {
  var rng = random.new(1), input = List<Labeled>()
  while input.size < size {
    for item in record {
      input.push(item)
      match rng.below(40) {
        0 => _ = input.pop()
        1 => input.push(Labeled(item.label, "again"))
        2 if input.size > 1 => input.swap(input.size - 2, input.size - 1)
        3 => input.push(Labeled("junk", "advert"))
        else => {}
      }
    }
  }

  input
}

// Gives each value a text of its own, and shows it this many times.
pub fn shown(input: [Labeled], times: Size) -> List<Labeled> {
  List.filled_by(input.size * times, at => Labeled(input[at / times].label, "text {at / times}"))
}
