// Opens phantoms, which caution.stet explains.
part of frontier

// The bytes of a phantom's node, or of the one that it's opened from, while they're being linked.
const phantom_bytes = 150

// Whether each of these edges leads to a phantom, from where one of the real ones does.
pub spec fn Frontier.are_phantoms(self, edges: [Edge], real: [Edge]) -> Bool {
  every edge in edges {
    real.any(other => other.from == edge.from)
      and edge.to < @numbers
      and @automaton.actions.get(edge.action) is some(action)
      and action.is_phantom
  }
}

// Adds to the frontier each way to open a phantom of one of these kinds. Returns a copy for it of
// each edge that led to the state that it's opened from.
pub fn Frontier.add_phantoms(
  edit self,
  grammar: Grammar,
  records: [RuleId],
  edges: [Edge],
  edit budget: Budget,
) -> List<Edge> {
  proved require @is_safe(grammar.schema)
  claim if succeeds {
    @is_safe(grammar.schema)
      and (old @automaton).actions.is_prefix_of(@automaton.actions)
      and (old @numbered).is_prefix_of(@numbered)
      and @are_phantoms(result, edges)
  }

  budget.charge(:scratch, phantom_bytes * @numbers)
  var opened = List.filled(@numbers, List<Size>())
  for source in copy @nodes {
    for record in records {
      for (state, cost) in grammar.phantoms(@automaton.states[source.state], record, edit budget) {
        invariant every numbers in opened {
          every number in numbers { number < @numbers }
        }

        budget.charge(:scratch, phantom_bytes)
        id = @automaton.id_of(grammar, state, edit budget)
        @nodes.push(Node { state: id, number: @numbers, cost: source.cost + cost })
        opened[source.number].push(@numbers)
        @numbers += 1
        @numbered = proof_only(@numbered + [state])
      }
    }
  }

  var copies = List<Edge>()
  for edge in edges {
    for to in opened[edge.to] {
      budget.charge(:paths, edge_bytes)
      action = @automaton.with_phantom(edge.action, edit budget)
      copies.push(Edge { ..edge, to: u32(to), action: u32(action) })
    }
  }

  budget.clear(:scratch)
  copies
}
