// Finds the values that a page shows twice running.
import ./pins { Pin }
import ./records { Labeled }

// Whether each value is skipped. The pins have to be valid.
pub fn find_skipped(input: [Labeled], pins: [Pin]) -> List<Bool> {
  var is_skipped = List.filled_by(input.size, at => at > 0 and input[at] == input[at - 1])

  // A repeat is only a guess, and a pin is what the caller knows.
  for pin in pins {
    if pin.fact is :start | :end | :held { is_skipped[pin.position] = false }
  }

  is_skipped
}
