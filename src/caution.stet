// Decides where a search with pins has to do without its shortcuts.
//
// A State forgets which values a passed field has placed, so a swap only guesses that there's a
// spare to swap with. Remembering would take a state for each subset of the fields. A guess never
// makes a division look dearer than it is, so if any cheapest path has no wrong guess, such paths
// are just the cheapest divisions. Without pins there always is one. Otherwise the search is run
// again, with more caution around the wrong guesses.
import ./automaton { Action }
import ./moves { Role }
import ./pins { Demands }
import ./records { Labeled }
import ./schema { Schema }

pub type Caution { pub readonly demands: read Demands, is_watched: List<Bool>, last_no_start: Size }

pub fn Caution.new(demands: Demands, size: Size) -> Caution {
  var last_no_start: Size = 0
  for position in 0..size {
    if demands.at(position).any(demand => demand.fact == :no_start) { last_no_start = position }
  }

  Caution { demands, is_watched: List.filled(size, false), last_no_start }
}

pub fn Caution.role_of(self, position: Size) -> Role {
  facts = @demands.at(position)
  if facts.any(demand => demand.fact == :stray) { return :stray }
  if facts.any(demand => demand.fact == :held) { return :held }
  if @is_watched[position] { :watched } else { :free }
}

// Whether a state after this value may be beaten by a split, whose new record has to start later.
pub fn Caution.may_split_after(self, position: Size) -> Bool { position >= @last_no_start }

// Makes sure that a later search can't repeat this path's wrong guesses. The path is the number of
// each value's action. Returns whether that took any more caution.
pub fn Caution.learn(
  edit self,
  schema: Schema,
  input: [Labeled],
  actions: [Action],
  path: [Size],
) -> Bool {
  before = @extent()
  var placed = List.filled(schema.rule_count(), 0)
  var first = List.filled(schema.rule_count(), Size(0))
  for position, action in path {
    :place(placement) = actions[action].move else continue
    field = placement.field
    if placed[field] == 0 { first[field] = position }
    placed[field] += 1
    if placement.is_swap and placed[field] > placement.last_rank {
      @watch(input, first[field], position)
      placed[field] = 0
    }

    for record in placement.closed_records(schema) {
      for inner in schema.rule(record).fields { placed[inner] = 0 }
    }
  }

  @extent() > before
}

fn Caution.extent(self) -> Int { @is_watched.count(is_set => is_set) }

// Watches a field's values from one position to another. It goes as far again on each side, or the
// same guess could move along by one value in each of many searches.
fn Caution.watch(edit self, input: [Labeled], from: Size, to: Size) {
  reach = to - from
  for position in max(from - reach, 0)..min(to + reach + 1, input.size) {
    if input[position].label == input[to].label { @is_watched[position] = true }
  }
}
