// Finds the preferred route and the ties' moves of a lattice that's too long to hold.
//
// It's given the layers one at a time, by a walk that a scout has told where the cheapest paths
// are between records. So once a record has ended, it's known which of its edges are on those
// paths, which of its guesses were wrong and which of its spares were displaced. The sieve then
// picks the best edge into each state, by the order in preference.stet. Those lead back along the
// path that Lattice.preferred_route would choose.
//
// The best paths to different states may never run together, so even their edges can be too many.
// One sieve finds where the preferred route is between records, and a second finds its moves.
import ./automaton { Action }
import ./budget { Budget }
import ./lattice { Edge, Lattice, Promise, edge_bytes, promises_before }
import ./moves { Grammar }
import ./preference { Merit, is_left_stray, is_preferred, preference_of }
import ./schema { RuleId, Schema }
import ./scout { Scout, Waypoint }

// A state's number, and what the rest of its record means for the values before it.
data Variant {
  number: Size,
  promises: List<Promise> = [],
  displaced: List<RuleId> = [],
  has_wrong_guess: Bool = false,
}

// The bytes of a variant and its merit, while its value or the next is being worked on.
fn Variant.bytes(self) -> Int { 600 + 112 * @promises.size + 60 * @displaced.size }

// An edge between two variants. It's wrong if it or a later one in its record has a wrong guess.
data Link { edge: Edge, is_stray: Bool, is_wrong: Bool }

const link_bytes = 35

// The bytes of each of a layer's links, while that layer is being scored.
const scoring_bytes = 400

// The bytes of a value's options, and of its action on the route.
fn bytes_of(options: [u32]) -> Int { 80 + 8 * options.size }

// The best path to a variant, and the index of its last link.
data Leader { merit: Merit, link: Size }

// What the first sieve keeps. An edge is *right* if no wrong guess leads up to it, or follows it in
// the same record.
data Notes {
  // The actions of each value's right edges.
  options: List<List<u32>> = [],
  right: Scout = Scout(),
  best: Scout = Scout(),
}

// What the second keeps.
data Trail {
  // Whether the preferred route is between records, at each waypoint.
  is_between: List<Bool>,
  // The best edges that may still be on it.
  best: Lattice = Lattice {},
}

// The bytes of each Bool in `is_between`.
const flag_bytes = 1

type Kept = notes(Notes) | trail(Trail)

pub type Sieve {
  // How many values have been sifted, and the layers of those that haven't.
  done: Size = 0,
  waiting: Lattice = Lattice {},
  // The number of the state that's between records, before each of those and after the last.
  betweens: List<Size?> = [0],
  // The variants after the last value that was sifted, and the best path to each.
  variants: List<Variant> = [Variant { number: 0 }],
  leaders: List<Leader?> = [Leader { merit: Merit {}, link: 0 }],
  kept: Kept,
}

pub fn Sieve.for_findings(edit budget: Budget) -> Sieve { sieve_of(:notes(Notes {}), edit budget) }

pub fn Sieve.for_route(preferred: [Waypoint], edit budget: Budget) -> Sieve {
  budget.charge(:paths, flag_bytes * preferred.size)
  sieve_of(
    :trail(Trail { is_between: preferred.map(waypoint => waypoint.is_between) }),
    edit budget,
  )
}

fn sieve_of(take kept: Kept, edit budget: Budget) -> Sieve {
  sieve = Sieve { kept }
  budget.charge(:paths, sieve.variants[0].bytes())
  sieve
}

// Adds a value's edges. If a cheapest path is between records after it, that state has this number.
pub fn Sieve.add(edit self, take edges: List<Edge>, between: Size?) {
  @waiting.layers.push(edges)
  @betweens.push(between)
}

// Frees what it can. The states after the last value have these numbers, and the records that they
// have open start no earlier than `until`.
pub fn Sieve.sift(
  edit self,
  grammar: Grammar,
  actions: [Action],
  take frontier: Set<Size>,
  until: Size,
  edit budget: Budget,
) {
  // The layers that have to wait are linked in vain, so they mustn't be most of the work.
  count = until - @done
  if 2 * count < @waiting.layers.size {
    @waiting.keep_paths_to(frontier, edit budget)
    return
  }

  var later = Map<Variant, Size>(), last = List<Variant>()

  // Each has the variant that's between records after it.
  var layers = List<(List<Link>, Size?)>()
  for index in reverse 0..@waiting.layers.size {
    end = @betweens[index + 1].map(number => later.get_or_insert(Variant { number }, later.size))
    if index + 1 == count {
      last = later.keys()
      budget.charge(:paths, last.sum(variant => variant.bytes()))
    }

    links = @link(grammar, actions, index, edit later, edit budget)
    if index < count {
      budget.refund(:paths, edge_bytes * @waiting.layers[index].size)
      @waiting.layers[index] = []
      layers.push((links, end))
    } else {
      budget.refund(:paths, link_bytes * links.size)
    }
  }

  // The first layer has to start from the numbers that the last sifting ended with.
  var numbers: List<Size?> = List.filled(later.size, none)
  for number, variant in @variants {
    if later.get(variant) is some(from) { numbers[from] = number }
  }

  layers[count - 1].0 = layers[count - 1].0.filter_map(link => {
    Link { ..link, edge: Edge { ..link.edge, from: u32(try numbers[link.edge.from]) } }
  })

  while layers.pop() is some((links, end)) {
    (right, best) = @score(grammar, actions, links, edit budget)
    budget.refund(:paths, link_bytes * links.size)
    @kept.add(grammar.schema, actions, right, best, end, edit budget)
  }

  budget.refund(:paths, @variants.sum(variant => variant.bytes()))
  @waiting = Lattice { layers: @waiting.layers.split_off(count) }
  @betweens.remove_range(0, count)
  @variants = last
  @done = until
  if edit @kept is :trail(trail) {
    trail.best.keep_paths_to(Set.of(List.filled_by(@leaders.size, number => number)), edit budget)
  }
}

// Links one waiting layer to the variants after it, and replaces those with the ones before it.
fn Sieve.link(
  self,
  grammar: Grammar,
  actions: [Action],
  index: Size,
  edit variants: Map<Variant, Size>,
  edit budget: Budget,
) -> List<Link> {
  budget.carry_scratch()
  later = variants.keys()
  by_number = in_lattice_order(later)
  variants.clear()
  var links = List<Link>()
  for edge in @waiting.layers[index] {
    action = actions[edge.action]
    for to in by_number.get(edge.to) else [] {
      var displaced = copy later[to].displaced
      is_stray = is_left_stray(action.move, edit displaced)
      promises = if later[to].has_wrong_guess or action.is_phantom {
        none
      } else {
        promises_before(grammar, action.move, later[to].promises)
      }

      is_wrong = promises is none
      before = if @betweens[index] == Int(edge.from) {
        Variant { number: edge.from }
      } else if take promises is some(kept) {
        Variant { number: edge.from, promises: kept, displaced }
      } else {
        Variant { number: edge.from, has_wrong_guess: true }
      }

      (known, bytes) = (variants.size, before.bytes())
      from = variants.get_or_insert(before, known)
      if from == known { budget.charge(:scratch, bytes) }
      budget.charge(:paths, link_bytes)
      links.push(Link { edge: Edge { ..edge, from: u32(from), to: u32(to) }, is_stray, is_wrong })
    }
  }

  links
}

// The indexes of each state's variants, with those that have the same promises together. That's the
// order that a lattice meets them in, which `is_preferred` relies on.
fn in_lattice_order(variants: [Variant]) -> Map<Size, List<Size>> {
  var groups = List.filled_by(variants.size, at => Size(at)).group_by(at => variants[at].number)
  for _, edit group in groups {
    if group.size == 1 { continue }
    by_promises = group.group_by(at => (variants[at].promises, variants[at].has_wrong_guess))
    group = by_promises.values().join([])
  }

  groups
}

// Moves the leaders past one value. Returns the right edges, and the best edge into each variant.
fn Sieve.score(
  edit self,
  grammar: Grammar,
  actions: [Action],
  links: [Link],
  edit budget: Budget,
) -> (List<Edge>, List<Edge>) {
  budget.charge(:scratch, scoring_bytes * links.size)
  var leaders = List<Leader?>(), right = List<Edge>()
  for index, link in links {
    before = (@leaders.get(link.edge.from) else none)?.merit else continue
    action = actions[link.edge.action]

    // This is the latest value so far, so keeping it puts a path behind all that leave it stray.
    merit = Merit {
      wrong_links: before.wrong_links + Int(link.is_wrong),
      swaps: before.swaps + Int(action.is_guess() and not grammar.has_pins),
      counts: before.counts.plus(action.score),
      place_by_strays: before.place_by_strays + if link.is_stray { 0 } else { @leaders.size },
      out_of_order: before.out_of_order + action.score.out_of_order,
      place_by_moves: before.place_by_moves,
    }

    if merit.wrong_links == 0 { right.push(link.edge) }
    if leaders.size <= link.edge.to { leaders.grow_to(Int(link.edge.to) + 1, none) }
    if leaders[link.edge.to] is some(known) {
      rival = actions[links[known.link].edge.action].move
      if not is_preferred(merit, action.move, known.merit, rival) { continue }
    }

    leaders[link.edge.to] = Leader { merit, link: index }
  }

  best = renumber_places(edit leaders, actions, links)
  @leaders = leaders
  (right, best)
}

// Brings the two places in each leader's merit up to date with its last link, and counts them from
// 0 again. Returns the edges of those links, in the order of their places by moves.
fn renumber_places(edit leaders: [Leader?], actions: [Action], links: [Link]) -> List<Edge> {
  var ranked = leaders.filter_map(leader => leader)
  ranked.sort_by(leader => {
    move = actions[links[leader.link].edge.action].move
    (leader.merit.place_by_moves, preference_of(move), leader.link)
  })

  stray_places = Set.of(ranked.map(leader => leader.merit.place_by_strays)).keys().sorted()
  for place_by_moves, leader in ranked {
    place_by_strays = stray_places.partition_point(place => place < leader.merit.place_by_strays)
    merit = Merit { ..leader.merit, place_by_strays, place_by_moves }
    leaders[links[leader.link].edge.to] = Leader { ..leader, merit }
  }

  ranked.map(leader => links[leader.link].edge)
}

fn Kept.add(
  edit self,
  schema: Schema,
  actions: [Action],
  right: [Edge],
  take best: List<Edge>,
  end: Size?,
  edit budget: Budget,
) {
  match edit self {
    :notes(notes) => {
      options = Set.of(right.map(edge => edge.action)).keys()
      budget.charge(:lasting, bytes_of(options))
      notes.options.push(options)
      notes.right.follow(schema, actions, right, edit budget)
      notes.best.follow(schema, actions, best, edit budget)
    }
    :trail(trail) => {
      if trail.is_between[trail.best.layers.size + 1] {
        best = best.filter(edge => end == Int(edge.to))
      }

      budget.carry_scratch()
      budget.charge(:paths, edge_bytes * best.size)
      trail.best.layers.push(best)
    }
  }
}

// All of these are charged as lasting.
pub data Findings {
  // The waypoints of the paths with no wrong guess, if there are any.
  right: List<Waypoint>?,
  // Each value's actions on those paths, if the search kept to just those waypoints.
  options: List<List<u32>>,
  // The waypoints of the preferred route, which has a wrong guess only if every path does.
  preferred: List<Waypoint>,
}

// Every value has to have been sifted.
pub fn Sieve.findings(take self, edit budget: Budget) -> Findings {
  :notes(notes) = take @kept else panic("this sieve is for findings")
  budget.clear(:paths)
  Findings {
    right: notes.right.finish(edit budget),
    options: notes.options,
    preferred: notes.best.finish(edit budget) else panic("a sieve is given a path"),
  }
}

// The action of each value on the preferred route. Every value has to have been sifted.
pub fn Sieve.route(take self, edit budget: Budget) -> List<u32> {
  :trail(trail) = @kept else panic("this sieve is for the route")
  budget.clear(:paths)
  trail.best.layers.map(layer => layer[0].action)
}
