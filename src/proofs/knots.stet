// The lemmas behind knots.stet's claims, and the terms that only they and its helpers use.

part of knots

spec fn is_leader(at: Int, nodes: [Int], sources: [Size?]) -> Bool {
  0 <= at < nodes.size and 0 <= nodes[at] < sources.size and (sources[nodes[at]] else -1) == at
}

spec fn are_candidates(
  candidates: [Size],
  nodes: [Int],
  sources: [Size?],
  is_flagged: [Bool],
) -> Bool {
  is_flagged.size == nodes.size
    and (every at in candidates {
      at < nodes.size and (is_flagged[at] or is_leader(at, nodes, sources))
    })
    and (every at in 0..nodes.size {
      if is_flagged[at] or is_leader(at, nodes, sources) {
        any each in candidates { each == at }
      }
    })
    and are_in_turn(candidates, is_flagged)
}

// The flagged candidates come first, and the rest decrease.
spec fn are_in_turn(candidates: [Size], is_flagged: [Bool]) -> Bool {
  (every at in candidates { at < is_flagged.size }) and every later in 0..candidates.size {
    every nth in 0..later {
      is_flagged[candidates[nth]]
        or (not is_flagged[candidates[later]] and candidates[later] < candidates[nth])
    }
  }
}

// This node is a candidate, and no earlier one leads to it.
spec fn wins(at: Int, nodes: [Int], candidates: [Size], winners: [Size?]) -> Bool {
  0 <= at < nodes.size
    and 0 <= nodes[at] < winners.size
    and winners[nodes[at]] is some(nth)
    and nth < candidates.size
    and candidates[nth] == at
}

// All that `flag_knots` has worked out by its end, for the lemmas below.
spec data Search {
  graph: Graph,
  nodes: List<Int>,
  sources: List<Size?>,
  was_flagged: List<Bool>,
  candidates: List<Size>,
  winners: List<Size?>,
  is_flagged: List<Bool>,
}

spec fn Search.is_done(self) -> Bool {
  are_nodes(@graph, @nodes)
    and are_first_sources(@sources, @graph, @nodes, @nodes.size)
    and are_candidates(@candidates, @nodes, @sources, @was_flagged)
    and are_first_sources(@winners, @graph, @candidates.map(at => @nodes[at]), @candidates.size)
    and @is_flagged.size == @nodes.size
    and every at in 0..@nodes.size {
      @is_flagged[at] == (@was_flagged[at] or wins(at, @nodes, @candidates, @winners))
    }
}

// If a node leads to a winner then so does its leader, which can only be that winner.
proof fn flags_only_knots(search: Search, at: Int) {
  require search.is_done() and 0 <= at < search.nodes.size
  require search.is_flagged[at] and not search.was_flagged[at]
  claim stands_for_knot(at, search.graph, search.nodes, search.is_flagged)

  Search { graph, nodes, sources, was_flagged, candidates, winners, is_flagged } = search

  // The candidates ahead of a winner don't lead to it, and nor do those behind, as it's a leader.
  prove every turn, candidate in candidates {
    if leads_to(graph, nodes[candidate], nodes[at]) { candidate == at }
  } by {
    prove candidates.map(each => nodes[each])[turn] == nodes[candidate]
  }

  prove every other in 0..nodes.size {
    if other != at and leads_to(graph, nodes[other], nodes[at]) {
      leads_to(graph, nodes[at], nodes[other]) and at < other and not is_flagged[other]
    }
  } by {
    leads_to_itself(graph, nodes[other])
    leader = sources[nodes[other]] else 0
    leads_through(graph, nodes[leader], nodes[other], nodes[at])
  }
}
