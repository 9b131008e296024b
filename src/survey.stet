// Looks ahead for a search that has grown wide.
//
// Most searches have few states at a time. One that has many makes a *survey* of the input, which
// is a narrow walk to its end. That gives it ceilings, and from then on it drops the states that
// are hopeless, as floors.stet explains.
import ./budget { Budget }
import ./floors { Ceiling, Floors, ceilings_of }
import ./lattice { edge_bytes }
import ./pruning { is_hopeless }
import ./scout { Scout }
import ./sketch { Sketch }
import ./walk { Effort, Problem, Walk }

// Work is counted in visits to a state whose arcs are known. A survey takes about this many for
// each value, and one more for every few cells of its sketch.
const survey_visits = 256
const cells_per_visit = 4

// Working out new states and arcs takes about one visit for this many of their bytes.
const bytes_per_visit = 25

// A survey has to work out its own states, so it can only pay if the search is this many times as
// wide.
const beams_to_strain = 8

// The bytes that a survey keeps for each position.
const surveyed_bytes = 100

// Watches a walk, and makes at most one survey for it.
pub type Surveyor {
  // There's a sketch for as long as a survey may still be made.
  sketch: Sketch?,
  // How much more work the latest values have taken than a survey of them would.
  strain: Int = 0,
}

pub fn Surveyor.new(problem: Problem) -> Surveyor {
  Surveyor { sketch: Sketch.of(problem.grammar, problem.input.size) }
}

// This is called once before each step of the walk, which is about to pass this position.
pub fn Surveyor.survey_if_strained(
  edit self,
  edit walk: Walk,
  problem: Problem,
  position: Size,
  edit budget: Budget,
) {
  proved require walk.frontier.is_safe(problem.grammar.schema)
  claim if succeeds {
    walk.frontier.is_safe(problem.grammar.schema)
      and walk.frontier.automaton.actions == (old walk).frontier.automaton.actions
      and walk.frontier.numbered == (old walk).frontier.numbered
  }

  if not @is_strained_after(walk.last_effort, problem) { return }
  sketch = @sketch.take() else return

  // The survey has a cache of its own, which needs the room.
  Problem { grammar, input, caution, .. } = problem
  walk.empty_cache(grammar, edit budget)
  var loan = budget.lend()
  found = find_ceilings(sketch, problem, edit loan)
  var floors = Floors(sketch, input.size, take found else return, edit budget)

  // It has just been growing, so one more value could take more than all those before it.
  floors.move_to(grammar, input, caution.demands, position)
  walk.frontier.retain(
    (node, state) => not is_hopeless(edit floors, grammar, node, state, edit budget)
  )
  walk.pruning = :exact(floors)
}

// Waiting until the strain is as much as a whole survey means that one that's of no use can't make
// a search much slower. A long input can't wait for that, or its states would fill the limit.
fn Surveyor.is_strained_after(edit self, effort: Effort, problem: Problem) -> Bool {
  patience = problem.tuning.patience else return false
  visits = survey_visits + (@sketch?.cells else return false) / cells_per_visit
  if effort.width > beams_to_strain * problem.tuning.beam_width {
    @strain += effort.width + effort.new_bytes / bytes_per_visit
  }

  @strain = max(@strain - visits, 0)
  @strain >= min(visits * problem.input.size, patience)
}

// The survey itself, which only follows the states whose costs and floors are lowest. It returns
// none if those can't keep the pins.
fn find_ceilings(sketch: Sketch, problem: Problem, edit budget: Budget) -> List<Ceiling?>? {
  Problem { grammar, input, tuning, .. } = problem
  budget.charge(:lasting, surveyed_bytes * input.size)
  var walk = Walk(:beam(Floors(sketch, input.size, [], edit budget), tuning.beam_width))
  var scouting = Scout(), costs: List<i128?> = [0]
  walk.frontier.start(grammar, edit budget)
  for position in 0..input.size {
    edges = walk.step(problem, position, edit budget)
    scouting.follow(grammar.schema, walk.frontier.automaton.actions, edges, edit budget)
    budget.refund(:paths, edge_bytes * edges.size)
    costs.push(walk.frontier.between_records()?.cost)
  }

  ceilings_of(costs, try scouting.finish(edit budget))
}
