// What can be done with the next value, and what each choice costs.
//
// A division is a list of moves, one for each value. A record is opened by its first value and
// closed by its last, so no record is empty, and each of its boundaries is part of one move.
import ./budget { Budget }
import ./costs { Penalties, Score }
import ./schema {
  Limits, Rule, RuleId, Schema, ancestors_are_linked, ancestors_enclose, slots_are_nested, stream,
}
import ./reasons/progress { Progress, held, reached }

pub type Order = in_order | out_of_order

pub data Opening { record: RuleId, order: Order }

// Opens some records, outermost first, puts the value in the innermost open one, and then closes
// some number of records. A value that's pinned to an outer record is placed there, out of order.
pub data Placement {
  opens: List<Opening> = [],
  field: RuleId,
  order: Order,
  closes: Size = 0,
  // Whether this value is out of order, and takes the rank of an earlier spare. That never saves
  // anything, so it only matters as a tie, or for a pin. A State doesn't remember whether there is
  // such a spare, and the search checks that afterward.
  is_swap: Bool = false,
  // For a swap, the most values that its field can have placed, counting it, for it to be possible
  // at the price that it's charged.
  last_rank: u32 = 0,
  // Whether this value leaves no room for the last spare that its field still has.
  is_displacing: Bool = false,
}

// The records that end with this value, outermost first.
pub fn Placement.closed_records(self, schema: Schema) -> [RuleId] {
  schema.rule(@field).ancestors.last_items(@closes)
}

// Whether it's out of order, and starts and ends nothing. Only a pin places such a value.
pub fn Placement.is_like_spare(self) -> Bool {
  @order == :out_of_order and @opens.is_empty() and @closes == 0
}

pub spec fn Placement.opens_record(self, record: Int) -> Bool {
  any opening in @opens { opening.record == record }
}

// A spare can go to any open record, even in the middle of one of its subrecords. costs.stet
// explains what becomes of it.
pub type Move = place(Placement) | spare(RuleId) | stray

pub fn Move.starts(self, record: RuleId) -> Bool {
  self is :place(placement) and placement.opens.any(opening => opening.record == record)
}

pub fn Move.ends(self, schema: Schema, record: RuleId) -> Bool {
  self is :place(placement) and placement.closed_records(schema).has(record)
}

// The bytes of one copy of the records that it opens.
pub fn Move.bytes(self) -> Int {
  if self is :place(placement) { 20 * placement.opens.size } else { 0 }
}

// What the pins mean for the moves that a value can make, apart from its boundaries.
pub type Role =
  | free
  // If it's placed, its field goes on counting, so that no later swap takes it for a spare.
  | watched
  // It has to be placed, and is watched.
  | held
  | stray

// What one field of an open record has had so far. `seen` includes its spares and strays. Unless it
// has been given a watched value, `placed` is 0 once it has been passed. It stops at 1 if all the
// field's ranks are alike.
pub type Tally { pub readonly seen: u32 = 0, pub readonly placed: u32 = 0, stage: Stage = :open }

pub fn Tally.is_passed(self) -> Bool { @stage.is_passed }

// Two Bools would make a tally larger than `tally_bytes`.
table Stage      | is_passed: Bool | is_watched: Bool {
  open           | false           | false
  passed         | true            | false
  open_watched   | false           | true
  passed_watched | true            | true
}

const tally_bytes = 16

// All that the cost of later moves depends on. Whatever else it remembered would multiply the
// number of states that the search has to keep apart.
pub type State {
  pub readonly innermost: RuleId,
  // One for each field of each open record, by the field's slot.
  tallies: List<Tally>,
}

pub fn State.between_records() -> State { State { innermost: stream, tallies: [Tally {}] } }

// The field has to be one of an open record's.
pub fn State.tally(self, field: Rule) -> Tally { @tallies[field.slot] }

// The bytes of one copy.
pub fn State.bytes(self) -> Int { 48 + tally_bytes * @tallies.size }

// Whether a state has forgotten nothing that could make a move break a rule.
pub spec fn State.tracks(self, schema: Schema, progress: Progress) -> Bool {
  record = schema.at(@innermost)
  @innermost == progress.innermost
    and @innermost < schema.rule_count()
    and @tallies.size == record.first_slot + record.fields.size
    and every field in 1..schema.rule_count() {
      if schema.is_within(@innermost, schema.at(field).owner) {
        @tallies.get(schema.at(field).slot) is some(tally) and tally.covers(schema, progress, field)
      }
    }
}

spec fn Tally.covers(self, schema: Schema, progress: Progress, field: Int) -> Bool {
  count = held(schema, progress.entries, field)
  (schema.at(field).limits.most is none
      or (count <= @seen and (@stage.is_passed or count <= @placed)))
    and (@stage.is_passed
      or reached(schema, progress.entries, schema.at(field).owner) <= schema.index_of(field))
}

pub spec fn Move.overfills(self, schema: Schema, progress: Progress) -> Bool {
  self is :place(placement) and placement.is_swap and not progress.has_room_for(schema, placement)
}

// Whether a move breaks no rule, however its state was reached. A swap may find its field full, so
// that's checked if it's chosen.
pub spec fn is_safe_step(schema: Schema, from: State, label: Str, move: Move, to: State) -> Bool {
  opaque
  every progress: Progress {
    if from.tracks(schema, progress) and not move.overfills(schema, progress) {
      progress.allows(schema, label, move) and to.tracks(schema, progress.after(schema, move))
    }
  }
}

// A value that's left stray could have had any label.
proof fn strays_ignore_labels(schema: Schema, from: State, label: Str, other: Str, to: State) {
  about is_safe_step(schema, from, label, :stray, to), is_safe_step(schema, from, other, :stray, to)
  claim is_safe_step(schema, from, label, :stray, to)
    == is_safe_step(schema, from, other, :stray, to)
}

pub data Step { move: Move, score: Score, state: State }

const step_bytes = 256

// A state on the way to a placement.
data Approach { opens: List<Opening> = [], score: Score = Score {}, state: State }

// The bytes of an approach, or of a step that's made from it, as one of a list.
fn Approach.bytes(self) -> Int { step_bytes + @state.bytes() + 32 * @opens.size }

spec fn Approach.is_safe_from(self, schema: Schema, from: State) -> Bool {
  every progress: Progress {
    if from.tracks(schema, progress) {
      progress.can_open(schema, @opens) and @state.tracks(schema, progress.opened(schema, @opens))
    }
  }
}

// With pins, a value that would be cheaper left stray may have to start or end a record.
pub data Grammar { schema: read Schema, penalties: Penalties, has_pins: Bool = false }

// Every move that a value with this label can make. They're charged as scratch.
pub fn Grammar.steps(
  self,
  state: State,
  label: Str,
  role: Role,
  edit budget: Budget,
) -> List<Step> {
  claim if succeeds {
    every step in result { is_safe_step(@schema, state, label, step.move, step.state) }
  }

  claim if succeeds and (role == :stray or @schema.fields_for(label).is_empty()) {
    every step in result { step.move == :stray }
  }

  // It could never be kept, so no field counts it.
  if role == :stray { return [@stray_step(state, [])] }

  fields = @schema.fields_for(label)
  var steps = List<Step>()
  for field in fields {
    // Each of these fields is named by the label, so a step for one is a step for the other.
    prove @schema.takes_label(field, label)
    for approach in @approaches(state, field, edit budget) {
      for order in Order.all {
        budget.charge(:scratch, @schema.rule(field).ancestors.size * approach.bytes())
        @add_placements(edit steps, approach, field, order, is_watched: role != :free)
      }
    }
  }

  // A spare may still be left stray, so a value that can be one has no other need to be stray.
  placements = steps.size
  for field in fields {
    // Without this, the proof needs a long search.
    invariant every step in steps { is_safe_step(@schema, state, label, step.move, step.state) }

    found = if role == :held { @held_step(state, field) } else { @spare_step(state, field) }
    step = found else continue
    budget.charge(:scratch, step_bytes + state.bytes())
    steps.push(step)
  }

  if steps.size == placements { steps.push(@stray_step(state, fields)) }

  steps
}

fn Grammar.is_open(self, state: State, record: RuleId) -> Bool {
  record == state.innermost or @schema.rule(state.innermost).ancestors.has(record)
}

// Returns none unless the field's record is open, and could end up keeping the value.
fn Grammar.spare_step(self, state: State, field: RuleId) -> Step? {
  claim if result is some(step) and @schema.takes_label(field, @schema.at(field).name) {
    is_safe_step(@schema, state, @schema.at(field).name, step.move, step.state)
  }

  proof if state.innermost < @schema.rule_count() {
    ancestors_enclose(@schema, state.innermost, @schema.at(field).owner)
  }

  rule = @schema.rule(field)
  if not @is_open(state, rule.owner) { return none }
  seen = state.tallies[rule.slot].seen
  if not @penalties.keeps_spare(rule.limits, Int(seen) + 1) { return none }

  var step = Step { move: :spare(field), score: @penalties.out_of_order_score(), state }
  step.state.tallies[rule.slot].seen = one_more(seen, rule.limits)
  step
}

// Keeps a value where it would otherwise be a spare, whatever that costs. Returns none unless the
// field's record is open, and may have room.
fn Grammar.held_step(self, state: State, field: RuleId) -> Step? {
  claim if result is some(step) and @schema.takes_label(field, @schema.at(field).name) {
    is_safe_step(@schema, state, @schema.at(field).name, step.move, step.state)
  }

  proof if state.innermost < @schema.rule_count() {
    ancestors_enclose(@schema, state.innermost, @schema.at(field).owner)
  }

  rule = @schema.rule(field)
  if not @is_open(state, rule.owner) { return none }
  (placement, score) = try @placing(state.tallies[rule.slot], field, :out_of_order)
  after = @after_placing(state, rule, :out_of_order, is_watched: true)
  Step { move: :place(placement), score, state: after }
}

// The open fields with a stray's label count it as a spare that they'll drop. Otherwise placing a
// value and dropping it would lead to different states, and there'd be one for each set of fields.
fn Grammar.stray_step(self, state: State, fields: [RuleId]) -> Step {
  claim result.move == :stray
  claim every progress: Progress {
    if state.tracks(@schema, progress) { result.state.tracks(@schema, progress) }
  }

  var step = Step { move: :stray, score: @penalties.stray_score(), state }
  for field in fields {
    rule = @schema.rule(field)
    if not @is_open(state, rule.owner) { continue }

    // Once it's counted, the field won't be charged for lacking it when its record ends.
    edit tally = step.state.tallies[rule.slot]
    if tally.seen < rule.limits.least { step.score.cost += @penalties.missing }
    tally.seen = one_more(tally.seen, rule.limits)
  }

  step
}

// Every way to open the records between the innermost open one and a field.
fn Grammar.approaches(self, state: State, field: RuleId, edit budget: Budget) -> List<Approach> {
  claim if succeeds {
    every approach in result {
      approach.is_safe_from(@schema, state) and approach.state.innermost == @schema.at(field).owner
    }
  }

  ancestors = @schema.rule(field).ancestors
  depth = ancestors.find(state.innermost) else return []
  var approaches: List<Approach> = [Approach { state }]
  for level in depth + 1..ancestors.size {
    invariant every approach in approaches {
      approach.is_safe_from(@schema, state) and approach.state.innermost == ancestors[level - 1]
    }

    record = ancestors[level]
    proof ancestors_are_linked(@schema, field, level)

    // Each level can double their number.
    if approaches.first() is some(approach) {
      each_bytes = approach.bytes() + tally_bytes * @schema.rule(record).fields.size
      budget.charge(:scratch, 2 * approaches.size * each_bytes)
    }

    approaches = approaches.flat_map(approach => {
      Order.all.filter_map(order => @open(approach, Opening { record, order }))
    })
  }

  approaches
}

fn Grammar.open(self, approach: Approach, opening: Opening) -> Approach? {
  claim if result is some(next) {
    next.opens == approach.opens + [opening] and next.state.innermost == opening.record
  }

  claim every progress: Progress {
    if result is some(next)
        and approach.state.tracks(@schema, progress)
        and @schema.has_field(opening.record)
        and @schema.at(opening.record).owner == progress.innermost
        and not @schema.is_for_values(opening.record) {
      progress.can_enter(@schema, opening.record, opening.order)
        and next.state.tracks(@schema, progress.entered(@schema, opening.record, opening.order))
    }
  }

  rule = @schema.rule(opening.record)
  tally = approach.state.tallies[rule.slot]
  if not rule.limits.allows(Int(tally.seen) + 1) { return none }

  var score = approach.score.plus(Score { records: 1 })
  match opening.order {
    :in_order => if tally.stage.is_passed { return none }
    :out_of_order => {
      if @is_current(approach.state, rule) { return none }
      score = score.plus(@penalties.out_of_order_score())
    }
  }

  var state = @after_placing(approach.state, rule, opening.order, is_watched: false)
  state.innermost = opening.record
  state.tallies.grow_by(rule.fields.size, Tally {})
  Approach { opens: approach.opens + [opening], score, state }
}

// Adds a step for each number of records that could end with this value.
fn Grammar.add_placements(
  self,
  edit steps: List<Step>,
  approach: Approach,
  field: RuleId,
  order: Order,
  is_watched: Bool,
) {
  proved require @schema.has_field(field) and @schema.is_for_values(field)
  proved require approach.state.innermost == @schema.at(field).owner
  claim (old steps).is_prefix_of(steps)
  claim every from: State {
    if approach.is_safe_from(@schema, from) {
      every index in (old steps).size..steps.size {
        is_safe_step(@schema, from, @schema.at(field).name, steps[index].move, steps[index].state)
      }
    }
  }

  rule = @schema.rule(field)
  (bare, charge) = @placing(approach.state.tallies[rule.slot], field, order) else return
  var score = approach.score.plus(charge)
  var state = @after_placing(approach.state, rule, order, is_watched)
  for closes in 0..rule.ancestors.size {
    invariant state.innermost == rule.ancestors[rule.ancestors.size - max(closes, 1)]
    invariant every progress: Progress {
      if approach.state.tracks(@schema, progress)
          and not Move.place(bare).overfills(@schema, progress) {
        progress.can_enter(@schema, field, order)
          and state.tracks(
            @schema,
            progress.entered(@schema, field, order).closed(@schema, closes - 1),
          )
      }
    }

    proof if closes > 0 {
      ancestors_are_linked(@schema, field, rule.ancestors.size - closes)
    }

    if closes > 0 { score.cost += @close(edit state) }

    // A value that's out of order is left spare, unless a record starts or ends with it.
    placement = Placement { ..bare, opens: approach.opens, closes }
    if not placement.is_like_spare() { steps.push(Step { move: :place(placement), score, state }) }
  }
}

// A placement that opens and closes nothing, and its score. Returns none if the field can't take a
// value in that order. If `placed` has been forgotten, the cost may be too low, but never too high.
fn Grammar.placing(self, tally: Tally, field: RuleId, order: Order) -> (Placement, Score)? {
  limits = @schema.rule(field).limits
  (rank, back) = (Int(tally.placed) + 1, Int(tally.seen) + 1)
  if not limits.allows(rank) { return none }

  // The value takes the rank of the field's first spare, which moves to the back.
  shift = @penalties.spare_score(limits, back).minus(@penalties.spare_score(limits, rank))
  var placement = Placement { field, order, is_displacing: shift.strays > 0 }
  if order == :in_order {
    return if tally.stage.is_passed { none } else { (placement, shift) }
  }

  if not (@has_pins or @penalties.keeps_spare(limits, rank)) { return none }
  if @penalties.last_rank_like(limits, rank) is some(last_rank) and last_rank < back {
    placement.is_swap = true
    placement.last_rank = last_rank
  }

  (placement, shift.plus(@penalties.out_of_order_score()))
}

// Counts a value or a subrecord in a field of an open record.
fn Grammar.after_placing(
  self,
  take state: State,
  rule: Rule,
  order: Order,
  is_watched: Bool,
) -> State {
  edit tally = state.tallies[rule.slot]
  tally.seen = one_more(tally.seen, rule.limits)
  if is_watched {
    tally.stage = if tally.stage.is_passed { :passed_watched } else { :open_watched }
  }

  if tally.stage != :passed and (tally.placed == 0 or @penalties.tells_ranks_apart(rule.limits)) {
    tally.placed = one_more(tally.placed, rule.limits)
  }

  if order == :in_order {
    for edit earlier in state.tallies[@schema.rule(rule.owner).first_slot..rule.slot] {
      // Nothing more can be placed in order there, so `placed` only matters to a swap.
      earlier = if earlier.stage.is_watched {
        Tally { ..earlier, stage: :passed_watched }
      } else {
        Tally { seen: earlier.seen, stage: :passed }
      }
    }
  }

  state
}

// Closes the innermost open record, and returns the cost of what it's missing.
fn Grammar.close(self, edit state: State) -> i128 {
  claim state.innermost == @schema.at(old state.innermost).owner
  claim every progress: Progress {
    if (old state).tracks(@schema, progress) and progress.innermost != stream {
      state.tracks(@schema, progress.closed(@schema, 1))
    }
  }

  prove every outer: RuleId {
    if @schema.is_within(state.innermost, outer) and outer != state.innermost {
      @schema.at(outer).first_slot + @schema.at(outer).fields.size
        <= @schema.at(state.innermost).first_slot
    }
  } by {
    slots_are_nested(@schema, state.innermost, outer)
  }

  record = @schema.rule(state.innermost)
  var cost: i128 = 0
  for field in record.fields {
    rule = @schema.rule(field)
    cost += @penalties.shortfall_cost(rule.limits, state.tallies[rule.slot].seen)
  }

  state.tallies.truncate(record.first_slot)
  state.innermost = record.owner
  cost
}

// Each way to open a record of this kind, and any around it, with no value. Each is a state and its
// cost, and they're charged as scratch.
pub fn Grammar.phantoms(
  self,
  state: State,
  record: RuleId,
  edit budget: Budget,
) -> List<(State, i128)> {
  if state.innermost == record { return [] }
  @approaches(state, @schema.rule(record).fields[0], edit budget)
    .map(approach => (approach.state, approach.score.cost))
}

// Ending an open record here, and putting the rest of it in a new record of the same kind.
pub data Split { record: RuleId, state: State, most_added: i128 }

// The splits that a state always has room for. Whatever can follow the state can also follow a
// split's state, for at most `most_added` more, unless a pin stops the new record from starting.
pub fn Grammar.splits(self, take state: State) -> List<Split> {
  var splits = List<Split>(), most_added: i128 = 0
  for _ in 0..@schema.rule(state.innermost).ancestors.size {
    // The new record would be missing the required fields that this one already has.
    id = state.innermost
    record = @schema.rule(id)
    if_empty = record.fields.sum(field => @penalties.shortfall_cost(@schema.rule(field).limits, 0))
    most_added += if_empty - @close(edit state)

    // If this one is out of order, the new one may have to be too, even inside a new outer record.
    if not @is_current(state, record) { most_added += @penalties.out_of_order }
    if record.limits.most is none { splits.push(Split { record: id, state, most_added }) }
  }

  splits
}

// Whether its record has got exactly as far as this field, so that being in order passes nothing.
fn Grammar.is_current(self, state: State, rule: Rule) -> Bool {
  not state.tallies[rule.slot].stage.is_passed
    and (rule.slot == @schema.rule(rule.owner).first_slot
      or state.tallies[rule.slot - 1].stage.is_passed)
}

// A count stops at the field's highest limit, since larger ones all lead to the same costs.
fn one_more(count: u32, limits: Limits) -> u32 {
  if count < (limits.most else limits.least) { count + 1 } else { count }
}
