import ../tests/helpers { page_of }

const person: List<Text> = ["person"]

fn skipped_in(page: Str, pins: [Pin] = []) -> List<Int> {
  is_skipped = find_skipped(page_of(page), pins)
  List.filled_by(is_skipped.size, position => position).filter(position => is_skipped[position])
}

test "all but the first of a run are repeats" {
  expect skipped_in("a=1 a=1 a=1 b=1 b=1 a=1") == [1, 2, 4]
  expect skipped_in("a= a=") == [1]
  expect skipped_in(each("", "a=1")).is_empty()
}

test "a repeat has exactly the label and the text of the value just before it" {
  other = each(("a", "X"), ("A", "x"), ("a", "x "), (" a", "x"), ("x", "a"), ("ax", ""))
  input = [Labeled("a", "x"), Labeled(other.0, other.1), Labeled("a", "x")]
  expect find_skipped(input, []) == [false, false, false]
}

test "a repeat that a pin puts in a record isn't skipped, and the rest of its run are" {
  pin = each(Pin.start(2, person), Pin.end(2, person), Pin.held(2, person))
  expect skipped_in("a=1 a=1 a=1 a=1", [pin]) == [1, 3]
}

test "a repeat is skipped if its pins are true of a stray" {
  pin = each(Pin.no_start(1, person), Pin.no_end(1, person), Pin.stray(1))
  expect skipped_in("a=1 a=1", [pin]) == [1]
}
