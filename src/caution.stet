// Decides where a search with pins has to do without its shortcuts.
//
// Two of them would be wrong with pins, and doing without them everywhere would take a state for
// each subset of the fields. So the search guesses instead.
// - A State forgets which values a passed field has placed. A *swap* guesses that one was a spare.
// - A state may be dropped for a split, whose new record a pin won't let start where it has to. A
//   *phantom* stands in for such states. It's a record that's opened before the pin, with no value.
//
// A guess never makes a division look dearer than it is. So if any cheapest path has no phantom and
// no impossible swap, such paths are just the cheapest divisions. Without pins there always is one.
// Otherwise the search is run again, with more caution around the wrong guesses.
import ./automaton { Action }
import ./moves { Role }
import ./pins { Demands }
import ./ranks { Ranks }
import ./records { Labeled }
import ./schema { RuleId, Schema }

pub type Caution {
  pub readonly demands: read Demands,
  // These are by position.
  is_watched: List<Bool>,
  may_split: List<Bool>,
}

pub fn Caution.new(demands: Demands, size: Size) -> Caution {
  Caution { demands, is_watched: List.filled(size, false), may_split: List.filled(size, true) }
}

pub fn Caution.role_of(self, position: Size) -> Role {
  facts = @demands.at(position)
  if facts.any(demand => demand.fact == :stray) { return :stray }
  if facts.any(demand => demand.fact == :held) { return :held }
  if @is_watched[position] { :watched } else { :free }
}

// Whether a state after this value may be dropped for a split.
pub fn Caution.may_split_after(self, position: Size) -> Bool { @may_split[position] }

// The next value after which there may be splits, or else the last.
fn Caution.next_split(self, position: Size) -> Size {
  later = @may_split[position + 1..].find(true) else return @may_split.size - 1
  position + 1 + later
}

// The kinds of record that need a phantom after this value. That's put off until the last splits
// before their pin, so that one phantom can stand in for the states of all the earlier ones too.
pub fn Caution.phantoms_after(self, position: Size) -> List<RuleId> {
  if @demands.is_empty() or not @may_split[position] { return [] }

  var records = Set<RuleId>()
  for later in position + 1..=@next_split(position) {
    for demand in @demands.at(later) {
      if demand.fact == :no_start { records.add(demand.record) }
    }
  }

  records.keys()
}

// Makes sure that a later search can't repeat this path's wrong guesses. The path is the number of
// each value's action. Returns whether that took any more caution.
pub fn Caution.learn(
  edit self,
  schema: Schema,
  input: [Labeled],
  actions: [Action],
  path: [Size],
) -> Bool {
  before = @extent()

  // Where each field's values begin in its open record, until they've been watched.
  var first: List<Size?> = List.filled(schema.rule_count(), none)
  var ranks = Ranks(schema)
  for position, action in path {
    if actions[action].is_phantom and @may_split[position] { @stop_splits(position) }
    :place(placement) = actions[action].move else continue
    rank = ranks.add(schema, placement)
    if rank == 1 { first[placement.field] = position }
    if placement.is_swap and rank > placement.last_rank {
      if first[placement.field].take() is some(from) { @watch(input, from, position) }
    }
  }

  @extent() > before
}

fn Caution.extent(self) -> Int {
  @is_watched.count(is_set => is_set) + @may_split.count(is_set => not is_set)
}

// Watches a field's values from one position to another. It goes as far again on each side, or the
// same guess could move along by one value in each of many searches.
fn Caution.watch(edit self, input: [Labeled], from: Size, to: Size) {
  reach = to - from
  for position in max(from - reach, 0)..min(to + reach + 1, input.size) {
    if input[position].label == input[to].label { @is_watched[position] = true }
  }
}

// Moves a phantom further from its pin, so that it has to pay for more values that it can't take.
// The stretch with no splits grows by its own length on each side, for the same reason as above.
fn Caution.stop_splits(edit self, position: Size) {
  to = @next_split(position)
  reach = to - position
  for near in max(position - reach, 0)..min(to + reach, @may_split.size) {
    @may_split[near] = false
  }
}
