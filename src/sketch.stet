// A rough version of the states, with so few that all of them can be priced at once.
//
// An open record is reduced to one count, of what its required fields have had. The innermost one
// also has a *stage*, which is how far it has got, and the others only say whether they've got as
// far as the subrecord that's open. Each such combination is a *cell*, and a *row* has a price for
// every cell.
//
// Whatever a state can do, its cell can do for no more. So a row that's worked out backward from
// the end of the input has a *floor* for each state, which the rest of a path costs at least.
import ./costs { Penalties }
import ./moves { Grammar, State }
import ./pins { Demand }
import ./schema { Limits, RuleId, Schema, stream }

// With more, the rows that are held at once would take too much of the default limit.
const most_cells = 100_000

// The price of a cell that no path goes through. Any price would be a floor there.
const wall = 1 << 60

// The cells for one kind of innermost record. They're ordered by its stage, then by its count, and
// then by its *context*, which is what's known of the records around it. So a context is a place
// within one of its owner's stages, and comes a stride later if the owner has got this far.
data Region {
  start: Size = 0,
  stages: Size = 0,
  counts: Size = 0,
  contexts: Size = 0,
  // Its *series* is a field that makes up most of its count, and has a maximum. The other fields
  // then have a lower digit of the count to themselves. Otherwise a reading too many would make up
  // for a heading that's missing, and over a long input those errors would let most states through.
  series: RuleId? = none,
  // How many counts the other fields can have, and the sum of their minimums.
  low_counts: Size = 0,
  required: Size = 0,
}

// How many cells each stage has.
fn Region.stride(self) -> Size { @counts * @contexts }

// Where a stage starts in a row.
fn Region.at(self, stage: Size) -> Size { @start + stage * @stride() }

fn Region.end(self) -> Size { @at(@stages) }

// How far apart the cells are whose counts differ by one of this field's members, and the length of
// each run of cells that differ in no higher digit.
fn Region.digit_of(self, field: RuleId) -> (Size, Size) {
  low = @low_counts * @contexts
  if @series == field { (low, @stride()) } else { (@contexts, low) }
}

// The regions are by a record's id, and a field for values has an empty one.
pub type Sketch { regions: List<Region>, pub readonly cells: Size }

pub const between_records = 0

// How many of a field's members add to its record's count. Going on to a nearby maximum lets the
// sketch see that a record is full.
fn counted(limits: Limits) -> Size {
  if limits.most is some(most) and most <= 2 * Int(limits.least) { most } else { limits.least }
}

fn counts_all(limits: Limits) -> Bool { limits.most is some(most) and most == counted(limits) }

// Where a field comes in its record's usual order.
fn turn_of(schema: Schema, field: RuleId) -> Size {
  schema.rule(field).slot - schema.rule(schema.rule(field).owner).first_slot
}

// The stage of a record that has just filled this field in order. It's past the field's turn if a
// second member would be impossible, or wouldn't count.
fn stage_after(schema: Schema, field: RuleId) -> Size {
  limits = schema.rule(field).limits
  turn_of(schema, field) + Int(limits.most == 1 or counted(limits) == 1)
}

fn is_inside(schema: Schema, id: RuleId, record: RuleId) -> Bool {
  id == record or schema.rule(id).ancestors.has(record)
}

// Returns none if it would have too many cells, or if dividing this many values could cost as much
// as a wall.
pub fn Sketch.of(grammar: Grammar, values: Size) -> Sketch? {
  schema = grammar.schema
  sketch =
    try (laid_out(schema, may_have_series: true) else laid_out(schema, may_have_series: false))
  Penalties { missing, stray, out_of_order } = grammar.penalties
  dearest_value = (i128(missing) + stray + out_of_order) * (sketch.cells + 2 * schema.rule_count())
  if dearest_value < wall / (values + 1) { sketch } else { none }
}

fn laid_out(schema: Schema, may_have_series: Bool) -> Sketch? {
  var regions = List.filled(schema.rule_count(), Region {}), cells: Size = 0
  for id in 0..schema.rule_count() {
    rule = schema.rule(id)
    last = rule.fields.last() else continue
    series = if may_have_series { series_of(schema, rule.fields) } else { none }
    others = rule.fields.filter(field => series != field).map(field => schema.rule(field).limits)
    low_counts = others.sum(limits => counted(limits)) + 1
    high_counts = (series.map(field => counted(schema.rule(field).limits)) else 0) + 1
    stages = stage_after(schema, last) + 1
    contexts = if id == stream {
      1
    } else {
      regions[rule.owner].stride() * if stage_after(schema, id) > 0 { 2 } else { 1 }
    }

    if low_counts > (most_cells - cells) / stages / high_counts / contexts { return none }
    regions[id] = Region {
      start: cells,
      stages,
      counts: low_counts * high_counts,
      contexts,
      series,
      low_counts,
      required: others.sum(limits => Int(limits.least)),
    }

    cells = regions[id].end()
  }

  Sketch { regions, cells }
}

// The field that's counted furthest, if it's counted to its maximum and further than all the rest.
fn series_of(schema: Schema, fields: [RuleId]) -> RuleId? {
  field = try fields.max_by(field => counted(schema.rule(field).limits))
  limits = schema.rule(field).limits
  all = fields.sum(other => counted(schema.rule(other).limits))
  if counts_all(limits) and 2 * counted(limits) > all { field } else { none }
}

// A state's floor is its cell's price, less what its spares may yet be refunded.
pub data Spot { cell: Size, refund: Int }

pub fn Sketch.spot_of(self, grammar: Grammar, state: State) -> Spot {
  schema = grammar.schema
  var within_stage = 0, stage = 0, refundable = 0
  for record in schema.rule(state.innermost).ancestors + [state.innermost] {
    rule = schema.rule(record)
    if record != stream and 0 < stage_after(schema, record) <= stage {
      within_stage += @regions[rule.owner].stride()
    }

    for field in rule.fields {
      limits = schema.rule(field).limits
      tally = state.tally(schema.rule(field))
      within_stage += min(Int(tally.seen), counted(limits)) * @regions[record].digit_of(field).0
      if tally.is_passed() { continue }
      refundable += Int(min(tally.seen, limits.least)) - min(tally.placed, limits.least)
    }

    current = rule.fields.first_where(field => not state.tally(schema.rule(field)).is_passed())
      else panic("only a later field passes one")
    is_started = state.tally(schema.rule(current)).placed > 0
    stage = if is_started { stage_after(schema, current) } else { turn_of(schema, current) }
  }

  Spot {
    cell: @regions[state.innermost].at(stage) + within_stage,
    refund: refundable * grammar.penalties.most_refunded(),
  }
}

// The row for the end of the input, where every record has to have ended.
pub fn Sketch.last_row(self) -> List<Int> {
  List.filled_by(@cells, cell => if cell == between_records { 0 } else { wall })
}

// Turns the row for after a value into the row for before it. It ignores the pins that can only
// add a little to a division's cost.
pub fn Sketch.step_back(self, grammar: Grammar, edit row: [Int], label: Str, demands: [Demand]) {
  schema = grammar.schema
  for demand in demands {
    if demand.fact == :end { @wall_off(schema, edit row, demand.record, inside: true) }
  }

  @allow_ends(grammar, edit row)
  for demand in demands {
    if demand.fact is :start | :end { @wall_off(schema, edit row, demand.record, inside: false) }
  }

  is_stray = demands.any(demand => demand.fact == :stray)
  @allow_value(grammar, edit row, if is_stray { [] } else { schema.fields_for(label) })
  @allow_starts(grammar, edit row)
  for demand in demands {
    if demand.fact == :start { @wall_off(schema, edit row, demand.record, inside: true) }
  }
}

// Rules out the cells that are inside a kind of record, or else those that aren't.
fn Sketch.wall_off(self, schema: Schema, edit row: [Int], record: RuleId, inside: Bool) {
  for id, region in @regions {
    if is_inside(schema, id, record) == inside { row[region.start..region.end()].fill(wall) }
  }
}

// Lowers each price to that of going on from the matching cell, for this much more.
fn lower(edit prices: [Int], onward: [Int], cost: Int) {
  require prices.size == onward.size

  for index in 0..prices.size { prices[index] = min(prices[index], onward[index] + cost) }
}

// The same, but going on with one more counted for this field of the region's record.
fn lower_counting(edit prices: [Int], onward: [Int], region: Region, field: RuleId, cost: Int) {
  (step, run) = region.digit_of(field)
  for from in 0..prices.size by run {
    lower(edit prices[from..from + run - step], onward[from + step..from + run], cost)
  }
}

// Lets any number of records end, each for what its count falls short by.
fn Sketch.allow_ends(self, grammar: Grammar, edit row: [Int]) {
  var outside = List<Int>(), ending = List<Int>()
  for id, region in @regions {
    if id == stream or region.stages == 0 { continue }

    // An owner that hadn't got this far is taken to be at its start.
    owner = @regions[grammar.schema.rule(id).owner]
    stage = stage_after(grammar.schema, id)
    outside.clear()
    outside.extend(row[owner.at(0)..owner.at(1)])
    if stage > 0 { outside.extend(row[owner.at(stage)..owner.at(stage + 1)]) }

    ending.clear()
    least = region.series.map(field => Int(grammar.schema.rule(field).limits.least)) else 0
    for high in 0..region.counts / region.low_counts {
      for low in 0..region.low_counts {
        shortfall = max(least - high, 0) + max(region.required - low, 0)
        for price in outside { ending.push(price + grammar.penalties.missing * shortfall) }
      }
    }

    for at in 0..region.stages { lower(edit row[region.at(at)..region.at(at + 1)], ending, 0) }
  }
}

// What a value costs at least if it isn't placed in order.
fn spare_cost(grammar: Grammar) -> Int {
  min(grammar.penalties.out_of_order, grammar.penalties.stray)
}

// Lets a value be stray, or go in one of these fields.
fn Sketch.allow_value(self, grammar: Grammar, edit row: [Int], fields: [RuleId]) {
  schema = grammar.schema
  for id, region in @regions {
    if region.stages == 0 { continue }
    edit prices = row[region.start..region.end()]
    open = fields.filter(field => is_inside(schema, id, schema.rule(field).owner))
    field = open.first_where(field => schema.rule(field).owner == id) else {
      @allow_spare(grammar, edit prices, open)
      continue
    }

    (stage, stride) = (stage_after(schema, field), region.stride())
    onward = copy prices[stage * stride..(stage + 1) * stride]
    @allow_spare(grammar, edit prices, open)

    // One that doesn't count in a full field takes the place of a spare, which is left stray.
    limits = schema.rule(field).limits
    uncounted = if counts_all(limits) { grammar.penalties.stray - spare_cost(grammar) } else { 0 }
    for at in 0..=stage {
      edit before = prices[at * stride..(at + 1) * stride]
      is_ahead = at <= turn_of(schema, field)
      if is_ahead and counted(limits) > 0 { lower_counting(edit before, onward, region, field, 0) }
      if is_ahead or limits.most != 1 { lower(edit before, onward, uncounted) }
    }
  }
}

// Lets a value be stray, or out of order in one of these fields, whose records are all open in
// these cells. It may count for any number of them, as a stray can.
fn Sketch.allow_spare(self, grammar: Grammar, edit prices: [Int], fields: [RuleId]) {
  schema = grammar.schema
  spare = spare_cost(grammar)
  may_not_count = fields.any(field => not counts_all(schema.rule(field).limits))
  uncounted = if may_not_count { spare } else { Int(grammar.penalties.stray) }
  counting = fields.filter(field => counted(schema.rule(field).limits) > 0)
  var onward = if counting.is_empty() { List<Int>() } else { copy prices }
  for edit price in prices { price += uncounted }
  for field in counting {
    (step, run) = @regions[schema.rule(field).owner].digit_of(field)
    for from in 0..prices.size by run {
      for cell in from..from + run - step {
        price = onward[cell + step]
        prices[cell] = min(prices[cell], price + spare)
        onward[cell] = min(onward[cell], price)
      }
    }
  }
}

// Lets any number of records start. They needn't start with a value, so this allows for phantoms.
fn Sketch.allow_starts(self, grammar: Grammar, edit row: [Int]) {
  schema = grammar.schema
  for id, region in reverse @regions {
    if id == stream or region.stages == 0 { continue }
    (owner, limits) = (@regions[schema.rule(id).owner], schema.rule(id).limits)
    (stage, turn) = (stage_after(schema, id), turn_of(schema, id))

    // The new record's prices, if its owner hasn't got this far and if it has.
    started = copy row[region.start..region.start + region.contexts]
    (early, level) = (started[..owner.stride()], started[started.size - owner.stride()..])
    out_of_order = Int(grammar.penalties.out_of_order)
    for at in 0..owner.stages {
      edit before = row[owner.at(at)..owner.at(at + 1)]
      misplaced = if at < stage { early } else { level }
      if counted(limits) > 0 {
        if at <= turn { lower_counting(edit before, level, owner, id, 0) }
        lower_counting(edit before, misplaced, owner, id, out_of_order)
      }

      if not counts_all(limits) {
        if at <= turn or (at == stage and limits.most != 1) { lower(edit before, level, 0) }
        lower(edit before, misplaced, out_of_order)
      }
    }
  }
}
