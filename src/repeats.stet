// Skips the values that a page shows twice running.
import ./budget { Budget, SearchTooBig }
import ./choice { Choice, choose }
import ./conflicts { PinConflict }
import ./fit { is_skippable }
import ./moves { Grammar, Move }
import ./pins { Demands, Pin }
import ./records { Labeled }
import ./schema { Schema }
import ./reasons/progress { Progress, are_allowed }

// Whether each value is skipped.
fn find_skipped(input: [Labeled], pins: [Pin]) -> List<Bool> {
  require every pin in pins { 0 <= pin.position < input.size }
  claim result.size == input.size
  claim every position, skips in result { skips == is_skippable(input, pins, position) }

  var is_skipped = List.filled_by(input.size, at => at > 0 and input[at] == input[at - 1])

  // A repeat is only a guess, and a pin is what the caller knows.
  for pin in pins {
    if pin.fact is :start | :end | :held { is_skipped[pin.position] = false }
  }

  is_skipped
}

// The bytes of a value's position, and of its place in the shorter input and in that one's demands.
const shortened_bytes = 100

// Chooses for the input without its repeats, and then puts those back as strays that cost
// nothing. The positions that go in and come out are all those of the whole input.
pub fn choose_without_repeats(
  grammar: Grammar,
  input: [Labeled],
  pins: [Pin],
  take demands: Demands,
  edit budget: Budget,
) -> Choice {
  claim if succeeds { are_allowed(grammar.schema, input, result.route.moves) }
  claim if succeeds {
    (every position in 0..input.size {
      result.skipped.has(position) == is_skippable(input, pins, position)
    })
      and (every position in result.skipped { result.route.moves.get(position) == :stray })
      and every i in 1..result.skipped.size { result.skipped[i - 1] < result.skipped[i] }
  }

  is_skipped = find_skipped(input, pins)
  positions = positions_where(is_skipped, false)
  budget.charge(:lasting, shortened_bytes * positions.size)
  demands.keep_only(positions)

  // The search doesn't read the text. The labels' copies are freed before the answer makes its own.
  shorter = positions.map(position => Labeled(input[position].label, ""))
  var choice = choose(grammar, shorter, demands, edit budget) catch problem {
    match problem {
      PinConflict(conflict) => fail PinConflict { position: positions[conflict.position] }
      SearchTooBig(refusal) => {
        // A search that got to the end is refused at the last value, even if that's skipped.
        is_at_end = refusal.position == positions.size - 1
        fail SearchTooBig {
          position: if is_at_end { input.size - 1 } else { positions[refusal.position] },
        }
      }
    }
  }

  budget.set_position(max(input.size - 1, 0))
  for edit tie in choice.ties { tie.position = positions[tie.position] }
  choice.route.moves = with_strays(
    choice.route.moves,
    is_skipped,
    proof_only(grammar.schema),
    proof_only(input),
    proof_only(shorter),
  )
  choice.skipped = positions_where(is_skipped, true)
  choice
}

fn positions_where(flags: [Bool], wanted: Bool) -> List<Size> {
  claim result.size == flags.count_of(wanted)
  claim every position in result { flags.get(position) == wanted }
  claim every position, flag in flags {
    if flag == wanted { result.get(flags[..position].count_of(wanted)) == position }
  }

  claim every i in 1..result.size { result[i - 1] < result[i] }

  var positions = List<Size>()
  for position, flag in flags {
    invariant positions.size == flags[..position].count_of(wanted)
    invariant every found in positions { found < position and flags[found] == wanted }

    if flag == wanted { positions.push(position) }
  }

  positions
}

// Puts a stray among the shorter input's moves for each value that's skipped. Only the proof needs
// the schema and the inputs.
fn with_strays(
  moves: [Move],
  is_skipped: [Bool],
  schema: ProofOnly<Schema>,
  input: ProofOnly<[Labeled]>,
  shorter: ProofOnly<[Labeled]>,
) -> List<Move> {
  proved require are_allowed(schema, shorter, moves) and is_skipped.size == input.size
  proved require every position, skips in is_skipped {
    skips
      or (shorter.get(is_skipped[..position].count_of(false)) is some(item)
        and item.label == input[position].label)
  }

  claim are_allowed(schema, input, result)
  claim every position, skips in is_skipped {
    if skips { result[position] == :stray }
  }

  var all = List<Move>(), used = 0
  for position, skips in is_skipped {
    invariant used == is_skipped[..position].count_of(false) and used <= moves.size

    // A stray leaves the open records as they were, so each later move is still allowed.
    invariant are_allowed(schema, input[..position], all)
    invariant Progress.of(schema, all) == Progress.of(schema, moves[..used])

    if skips {
      all.push(:stray)
    } else {
      all.push(moves[used])
      used += 1
    }
  }

  all
}
