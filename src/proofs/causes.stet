// The lemmas behind causes.stet's claims, and the terms that only they and its helpers use.

part of causes

pub spec fn Merged.agrees_with(self, logs: Logs) -> Bool {
  are_dependencies(@first.dependencies, logs.first)
    and are_dependencies(@second.dependencies, logs.second)
    and @first.nodes.size == logs.first.size
    and agrees(@graph, places_to_nodes(@first.nodes, @second.nodes), logs)
}

spec fn places_to_nodes(first: [Size], second: [Size]) -> [Int] {
  (first + second).map(node => Int(node))
}

spec fn Run.has_edge(self, edge: (Int, Int)) -> Bool {
  @nodes.size == @dependencies.direct.size and any at in 0..@nodes.size {
    any earlier in @dependencies.direct[at] {
      earlier < @nodes.size and edge.0 == @nodes[earlier] and edge.1 == @nodes[at]
    }
  }
}

// `edges` has those that lead to the events before `end`.
spec fn Run.has_edges_in(self, edges: [(Int, Int)], end: Int) -> Bool {
  end <= @nodes.size and @nodes.size == @dependencies.direct.size and every at in 0..end {
    every earlier in @dependencies.direct[at] {
      earlier < @nodes.size
        and any edge in edges { edge.0 == @nodes[earlier] and edge.1 == @nodes[at] }
    }
  }
}

// A graph that has just the edges of two runs agrees with their logs.
proof fn runs_agree(graph: Graph, first: Run, second: Run, logs: Logs) {
  spec nodes = places_to_nodes(first.nodes, second.nodes)

  require are_dependencies(first.dependencies, logs.first)
    and are_dependencies(second.dependencies, logs.second)
  require has_edges_for(graph, first.nodes, first.dependencies)
    and has_edges_for(graph, second.nodes, second.dependencies)
  require graph.node_count == nodes.size and are_merged(nodes, logs)
  require every from in 0..nodes.size {
    every to in 0..nodes.size {
      if is_edge(graph, from, to) { first.has_edge((from, to)) or second.has_edge((from, to)) }
    }
  }

  claim agrees(graph, nodes, logs)

  conflicts_are_paths(graph, first.nodes, first.dependencies, logs.first, logs.first.size)
  conflicts_are_paths(graph, second.nodes, second.dependencies, logs.second, logs.second.size)

  graph_agrees(graph, nodes, logs)
}

spec fn Merged.node_at(self, place: Int) -> Int {
  places_to_nodes(@first.nodes, @second.nodes).get(place) else -1
}

// Each divergence with a common past is flagged, and a flagged one leads to each of the others. Any
// other that's flagged stands alone for a knot.
spec fn are_earliest(is_earliest: [Bool], divergences: [Divergence], logs: Logs) -> Bool {
  is_earliest.size == divergences.size and every at, each in divergences {
    (is_earliest[at] or not logs.has_common_past(each))
      and (any other, cause in divergences {
        is_earliest[other] and logs.is_downstream(each, cause)
      })
      and (logs.has_common_past(each) or not is_earliest[at] or every other, cause in divergences {
        if other != at and logs.is_downstream(each, cause) {
          logs.is_downstream(cause, each) and not is_earliest[other]
        }
      })
  }
}

// `flags` says which events have no direct dependency with a source.
spec fn Run.has_common_pasts(self, flags: [Bool], sources: [Size?]) -> Bool {
  flags.size == @dependencies.size and every at, direct in @dependencies.direct[..flags.size] {
    flags[at] == every earlier in direct {
      earlier < @nodes.size and @nodes[earlier] < sources.size and sources[@nodes[earlier]] is none
    }
  }
}

// It's enough to look at an event's direct dependencies, since the rest of its past leads to them.
proof fn pasts_agree(
  merged: Merged,
  divergences: [Divergence],
  nodes: [Int],
  sources: [Size?],
  in_first: [Bool],
  in_second: [Bool],
  logs: Logs,
) {
  require merged.agrees_with(logs) and logs.is_summed_up_by(divergences)
  require nodes.size == divergences.size
    and every at, each in divergences { nodes[at] == merged.node_at(logs.place_of(each)) }
  require are_first_sources(sources, merged.graph, nodes, nodes.size)
  require merged.first.has_common_pasts(in_first, sources)
    and merged.second.has_common_pasts(in_second, sources)
  claim every at in 0..logs.first.size { in_first[at] == logs.follows_no_difference(at) }
  claim every at in 0..logs.second.size {
    in_second[at] == logs.follows_no_difference(logs.first.size + at)
  }

  prove every place in 0..logs.place_count() {
    logs.is_affected(place) == (sources[merged.node_at(place)] is not none)
  } by {
    logs.is_affected_by_one(divergences, place)
  }

  offset = logs.first.size

  prove every at in 0..logs.first.size { in_first[at] == logs.follows_no_difference(at) } by {
    direct_past_is_enough(logs, 0, logs.first, merged.first.dependencies, at)
  }

  prove every at in 0..logs.second.size {
    in_second[at] == logs.follows_no_difference(offset + at)
  } by {
    direct_past_is_enough(logs, offset, logs.second, merged.second.dependencies, at)
  }
}

// `log` is one of the two, and its places begin at `offset`.
proof fn direct_past_is_enough(
  logs: Logs,
  offset: Int,
  log: [Event],
  dependencies: Dependencies,
  at: Int,
) {
  require (offset == 0 and log == logs.first) or (offset == logs.first.size and log == logs.second)
  require are_dependencies(dependencies, log) and 0 <= at < log.size
  claim logs.follows_no_difference(offset + at)
    == every step in dependencies.direct[at] { not logs.is_affected(offset + step) }

  prove every earlier in 0..offset + at {
    if logs.precedes(earlier, offset + at) and logs.is_affected(earlier) {
      any step in dependencies.direct[at] { logs.is_affected(offset + step) }
    }
  } by {
    prove every step in dependencies.direct[at] {
      if earlier - offset < step and conflict(log[earlier - offset], log[step]) {
        logs.is_affected(offset + step)
      }
    } by {
      logs.affects_what_follows(earlier, offset + step)
    }
  }
}
