// Decides where a search with pins has to do without its shortcuts.
//
// Two of them would be wrong with pins, and doing without them everywhere would take a state for
// each subset of the fields. So the search guesses instead.
// - A State forgets which values a passed field has placed. A *swap* guesses that one was a spare.
// - A state may be dropped for a split, whose new record a pin won't let start where it has to. A
//   *phantom* stands in for such states. It's a record that's opened before the pin, with no value.
//
// A guess never makes a division look dearer than it is. So if any cheapest path has no phantom and
// no impossible swap, such paths are just the cheapest divisions. Without pins there always is one.
// Otherwise the search is run again, with more caution around the wrong guesses.
import ./automaton { Action }
import ./moves { Role }
import ./pins { Demands }
import ./ranks { Ranks }
import ./records { Labeled }
import ./schema { RuleId, Schema }

pub type Caution {
  pub readonly demands: read Demands,
  // These are by position.
  is_watched: List<Bool>,
  may_split: List<Bool>,
  // How far the splits are stopped on each side of a phantom. It doubles, so that few searches are
  // needed. A stretch's own length wouldn't do, since those of nearby pins run together.
  margin: Size = 1,
}

pub fn Caution.new(demands: Demands, size: Size) -> Caution {
  Caution { demands, is_watched: List.filled(size, false), may_split: List.filled(size, true) }
}

pub fn Caution.role_of(self, position: Size) -> Role {
  facts = @demands.at(position)
  if facts.any(demand => demand.fact == :stray) { return :stray }
  if facts.any(demand => demand.fact == :held) { return :held }
  if @is_watched[position] { :watched } else { :free }
}

// Whether a state after this value may be dropped for any split, with phantoms to stand in for it.
// They're put off until the last such value before a pin, and stand in for earlier states too.
pub fn Caution.may_split_after(self, position: Size) -> Bool { @may_split[position] }

// The kinds of record that a pin stops from starting, after this value and up to the next one that
// allows any split.
pub fn Caution.barred_after(self, position: Size) -> List<RuleId> {
  if @demands.is_empty() { return [] }

  var records = Set<RuleId>()
  for later in position + 1..@may_split.size {
    for demand in @demands.at(later) {
      if demand.fact == :no_start { records.add(demand.record) }
    }

    if @may_split[later] { break }
  }

  records.keys()
}

// Makes sure that a later search can't repeat this path's wrong guesses. The path is the number of
// each value's action.
pub fn Caution.learn(edit self, schema: Schema, input: [Labeled], actions: [Action], path: [Size]) {
  if path.any(action => actions[action].is_phantom) { @margin *= 2 }

  // Where each field's values begin in its open record, until they've been watched.
  var first: List<Size?> = List.filled(schema.rule_count(), none)
  var ranks = Ranks(schema)
  for position, action in path {
    if actions[action].is_phantom and @may_split[position] { @stop_splits(position) }
    :place(placement) = actions[action].move else continue
    rank = ranks.add(schema, placement)
    if rank == 1 { first[placement.field] = position }
    if placement.is_swap and rank > placement.last_rank {
      if first[placement.field].take() is some(from) { @watch(input, from, position) }
    }
  }
}

// How many shortcuts are left, counting up to two for each value.
pub fn Caution.shortcuts(self) -> Int {
  @is_watched.count(is_set => not is_set) + @may_split.count(is_set => is_set)
}

// Watches a field's values from one position to another. It goes as far again on each side, or the
// same guess could move along by one value in each of many searches.
fn Caution.watch(edit self, input: [Labeled], from: Size, to: Size) {
  length = to - from
  for position in max(from - length, 0)..min(to + length + 1, input.size) {
    if input[position].label == input[to].label { @is_watched[position] = true }
  }
}

// Moves a phantom further from its pin, so that it has to pay for more values that it can't take.
fn Caution.stop_splits(edit self, position: Size) {
  for near in max(position - @margin, 0)..min(position + @margin + 1, @may_split.size) {
    @may_split[near] = false
  }
}
