// Skips the values that a page shows twice running.
import ./budget { Budget, SearchTooBig }
import ./choice { Choice, choose }
import ./conflicts { PinConflict }
import ./moves { Grammar, Move }
import ./pins { Demands, Pin }
import ./records { Labeled }
import ./reasons/progress { are_allowed }

// Whether each value is skipped. The pins have to be valid.
fn find_skipped(input: [Labeled], pins: [Pin]) -> List<Bool> {
  var is_skipped = List.filled_by(input.size, at => at > 0 and input[at] == input[at - 1])

  // A repeat is only a guess, and a pin is what the caller knows.
  for pin in pins {
    if pin.fact is :start | :end | :held { is_skipped[pin.position] = false }
  }

  is_skipped
}

// The price of a value's position, and of its place in the shorter input and in that one's demands.
const shortened_bytes = 100

// Chooses for the input without its repeats, and then puts those back as strays that cost
// nothing. The positions that go in and come out are all those of the whole input.
pub fn choose_without_repeats(
  grammar: Grammar,
  input: [Labeled],
  pins: [Pin],
  take demands: Demands,
  edit budget: Budget,
) -> Choice {
  claim if succeeds { are_allowed(grammar.schema, input, result.route.moves) }

  is_skipped = find_skipped(input, pins)
  positions = positions_where(is_skipped, false)
  budget.charge(:lasting, shortened_bytes * positions.size)
  demands.keep_only(positions)

  // The search doesn't read the text. The labels' copies are freed before the answer makes its own.
  shorter = positions.map(position => Labeled(input[position].label, ""))
  var choice = choose(grammar, shorter, demands, edit budget) catch problem {
    match problem {
      PinConflict(conflict) => fail PinConflict { position: positions[conflict.position] }
      SearchTooBig(refusal) => {
        is_at_end = refusal.position == positions.size - 1
        fail SearchTooBig {
          position: if is_at_end { input.size - 1 } else { positions[refusal.position] },
        }
      }
    }
  }

  budget.reach(max(input.size - 1, 0))
  for edit tie in choice.ties { tie.position = positions[tie.position] }
  choice.route.moves = with_strays(choice.route.moves, is_skipped)
  choice.skipped = positions_where(is_skipped, true)
  choice
}

fn positions_where(flags: [Bool], wanted: Bool) -> List<Size> {
  var positions = List<Size>()
  for position, flag in flags {
    if flag == wanted { positions.push(position) }
  }

  positions
}

fn with_strays(moves: [Move], is_skipped: [Bool]) -> List<Move> {
  var all = List<Move>(), used = 0
  for skips in is_skipped {
    if skips {
      all.push(:stray)
    } else {
      all.push(moves[used])
      used += 1
    }
  }

  all
}
