// The lemmas behind merged.stet's claims, and the terms that only they and its helpers use.

part of merged

spec fn places_to_nodes(first: Run, second: Run) -> [Int] {
  (first.event_nodes() + second.event_nodes()).map(node => Int(node))
}

spec fn Run.event_nodes(self) -> [Size] { @nodes[..min(@dependencies.size, @nodes.size)] }

// No group shares a node with an event, and the edges that lead to it are just its own events'.
spec fn Run.has_groups_in(self, graph: Graph, event_nodes: [Int]) -> Bool {
  @nodes.size == @dependencies.direct.size
    and (every node in event_nodes { node < event_nodes.size })
    and every group in @dependencies.size..@nodes.size {
      event_nodes.size <= @nodes[group] < graph.node_count and @has_group_in(graph, group)
    }
}

spec fn Run.has_group_in(self, graph: Graph, group: Int) -> Bool {
  opaque
  0 <= group < @nodes.size
    and @nodes.size == @dependencies.direct.size
    and (every at in @dependencies.direct[group] {
      at < @nodes.size and is_edge(graph, @nodes[at], @nodes[group])
    })
    and every from in 0..graph.node_count {
      if is_edge(graph, from, @nodes[group]) {
        any at in @dependencies.direct[group] { at < @nodes.size and @nodes[at] == from }
      }
    }
}

// The run is of `log`, which is one of the two, and whose places begin at `offset`.
spec fn Run.is_of(self, log: [Event], offset: Int, nodes: [Int], logs: Logs) -> Bool {
  ((offset == 0 and log == logs.first) or (offset == logs.first.size and log == logs.second))
    and are_dependencies(@dependencies, log)
    and @nodes.size == @dependencies.direct.size
    and nodes.size == logs.place_count()
    and every at in 0..log.size { @nodes[at] == nodes[offset + at] }
}

// An edge to an event comes from one that it conflicts with, or from a group of them.
proof fn Run.edge_is_conflict(
  self,
  graph: Graph,
  from: Int,
  to: Int,
  log: [Event],
  offset: Int,
  nodes: [Int],
  logs: Logs,
) {
  require @is_of(log, offset, nodes, logs) and @has_groups_in(graph, nodes)
  require @has_edge((from, to)) and to < nodes.size
  claim stands_for_conflicts(graph, from, to, nodes, logs)

  prove every at in 0..log.size {
    every node in @dependencies.direct[at] {
      stands_for_conflicts(graph, @nodes[node], @nodes[at], nodes, logs)
    }
  } by {
    prove every earlier in 0..at {
      if @dependencies.includes(node, earlier) {
        is_conflict(@nodes[earlier], @nodes[at], nodes, logs)
      }
    }
  }
}

// Whatever leads to a group does so through one of its events.
proof fn Run.group_has_source(self, graph: Graph, group: Int, starts: [Int], sources: [Size?]) {
  require @has_group_in(graph, group) and every node in @nodes { node < graph.node_count }
  require are_first_sources(sources, graph, starts, starts.size)
    and every start in starts { start != @nodes[group] }
  claim (sources[@nodes[group]] is none)
    == every at in @dependencies.direct[group] { sources[@nodes[at]] is none }

  prove every at in @dependencies.direct[group] {
    if sources[@nodes[at]] is not none { sources[@nodes[group]] is not none }
  } by {
    leads_on(graph, starts[sources[@nodes[at]] else 0], @nodes[at], @nodes[group])
  }
}

// To look at a group's source is to look at those of all its events.
proof fn Run.past_agrees(
  self,
  at: Int,
  flags: [Bool],
  graph: Graph,
  starts: [Int],
  sources: [Size?],
  log: [Event],
  offset: Int,
  nodes: [Int],
  logs: Logs,
) {
  require @is_of(log, offset, nodes, logs) and @has_groups_in(graph, nodes) and 0 <= at < log.size
  require every node in nodes { 0 <= node < graph.node_count }
  require are_first_sources(sources, graph, starts, starts.size)
    and every start in starts { start < nodes.size }
  require every place in 0..nodes.size {
    logs.is_affected(place) == (sources[nodes[place]] is not none)
  }

  require @has_common_pasts(flags, sources)
  claim flags[at] == logs.follows_no_difference(offset + at)

  prove every node in @dependencies.direct[at] {
    (sources[@nodes[node]] is none) == every step in 0..at {
      if @dependencies.includes(node, step) { not logs.is_affected(offset + step) }
    }
  } by {
    if node >= log.size { @group_has_source(graph, node, starts, sources) }
  }

  direct_past_is_enough(logs, offset, log, @dependencies, at)
}

spec fn Run.has_edge(self, edge: (Int, Int)) -> Bool {
  @nodes.size == @dependencies.direct.size and any at in 0..@nodes.size {
    any earlier in @dependencies.direct[at] {
      earlier < @nodes.size and edge.0 == @nodes[earlier] and edge.1 == @nodes[at]
    }
  }
}

// `edges` has those that lead to the events before `end`.
spec fn Run.has_edges_in(self, edges: [(Int, Int)], end: Int) -> Bool {
  end <= @nodes.size and @nodes.size == @dependencies.direct.size and every at in 0..end {
    every earlier in @dependencies.direct[at] {
      earlier < @nodes.size
        and any edge in edges { edge.0 == @nodes[earlier] and edge.1 == @nodes[at] }
    }
  }
}

// A graph that has just the edges of two runs agrees with their logs.
proof fn runs_agree(graph: Graph, first: Run, second: Run, logs: Logs) {
  spec nodes = places_to_nodes(first, second)

  require are_dependencies(first.dependencies, logs.first)
    and are_dependencies(second.dependencies, logs.second)
  require has_edges_for(graph, first.nodes, first.dependencies)
    and has_edges_for(graph, second.nodes, second.dependencies)
  require graph.node_count == first.nodes.size + second.nodes.size and are_merged(nodes, logs)
  require every group in logs.first.size..first.nodes.size {
    first.nodes[group] == logs.second.size + group
  }

  require every group in logs.second.size..second.nodes.size {
    second.nodes[group] == first.nodes.size + group
  }

  require every from in 0..graph.node_count {
    every to in 0..graph.node_count {
      if is_edge(graph, from, to) { first.has_edge((from, to)) or second.has_edge((from, to)) }
    }
  }

  claim agrees(graph, nodes, logs)
  claim first.has_groups_in(graph, nodes) and second.has_groups_in(graph, nodes)

  prove first.is_of(logs.first, 0, nodes, logs)
    and second.is_of(logs.second, logs.first.size, nodes, logs)
  prove first.has_groups_in(graph, nodes) and second.has_groups_in(graph, nodes)
  prove every from in 0..graph.node_count {
    every to in 0..nodes.size {
      if is_edge(graph, from, to) { stands_for_conflicts(graph, from, to, nodes, logs) }
    }
  } by {
    if first.has_edge((from, to)) {
      first.edge_is_conflict(graph, from, to, logs.first, 0, nodes, logs)
    } else {
      second.edge_is_conflict(graph, from, to, logs.second, logs.first.size, nodes, logs)
    }
  }

  conflicts_are_paths(graph, first.nodes, first.dependencies, logs.first, logs.first.size)
  conflicts_are_paths(graph, second.nodes, second.dependencies, logs.second, logs.second.size)

  graph_agrees(graph, nodes, logs)
}

// `flags` says which events have no direct dependency with a source.
spec fn Run.has_common_pasts(self, flags: [Bool], sources: [Size?]) -> Bool {
  flags.size == @dependencies.size and every at, direct in @dependencies.direct[..flags.size] {
    flags[at] == every earlier in direct {
      earlier < @nodes.size and @nodes[earlier] < sources.size and sources[@nodes[earlier]] is none
    }
  }
}

// It's enough to look at an event's direct dependencies, since the rest of its past leads to them.
proof fn pasts_agree(
  merged: Merged,
  divergences: [Divergence],
  nodes: [Int],
  sources: [Size?],
  in_first: [Bool],
  in_second: [Bool],
  logs: Logs,
) {
  require merged.agrees_with(logs) and logs.is_summed_up_by(divergences)
  require nodes.size == divergences.size
    and every at, each in divergences { nodes[at] == merged.node_at(logs.place_of(each)) }
  require are_first_sources(sources, merged.graph, nodes, nodes.size)
  require merged.first.has_common_pasts(in_first, sources)
    and merged.second.has_common_pasts(in_second, sources)
  claim every at in 0..logs.first.size {
    logs.is_affected(at) == (sources[merged.first.nodes[at]] is not none)
  }

  claim every at in 0..logs.second.size {
    logs.is_affected(logs.first.size + at) == (sources[merged.second.nodes[at]] is not none)
  }

  claim every at in 0..logs.first.size { in_first[at] == logs.follows_no_difference(at) }
  claim every at in 0..logs.second.size {
    in_second[at] == logs.follows_no_difference(logs.first.size + at)
  }

  prove every place in 0..logs.place_count() {
    logs.is_affected(place) == (sources[merged.node_at(place)] is not none)
  } by {
    logs.is_affected_by_one(divergences, place)
  }

  offset = logs.first.size
  places = places_to_nodes(merged.first, merged.second)

  prove every at in 0..logs.first.size { in_first[at] == logs.follows_no_difference(at) } by {
    merged.first.past_agrees(
      at,
      in_first,
      merged.graph,
      nodes,
      sources,
      logs.first,
      0,
      places,
      logs,
    )
  }

  prove every at in 0..logs.second.size {
    in_second[at] == logs.follows_no_difference(offset + at)
  } by {
    merged.second.past_agrees(
      at, in_second, merged.graph, nodes, sources, logs.second, offset, places, logs,
    )
  }
}

// `log` is one of the two, and its places begin at `offset`.
proof fn direct_past_is_enough(
  logs: Logs,
  offset: Int,
  log: [Event],
  dependencies: Dependencies,
  at: Int,
) {
  require (offset == 0 and log == logs.first) or (offset == logs.first.size and log == logs.second)
  require are_dependencies(dependencies, log) and 0 <= at < log.size
  claim logs.follows_no_difference(offset + at) == every step in 0..at {
    if dependencies.needs(at, step) { not logs.is_affected(offset + step) }
  }

  prove every earlier in 0..offset + at {
    if logs.precedes(earlier, offset + at) and logs.is_affected(earlier) {
      any step in 0..at {
        dependencies.needs(at, step) and logs.is_affected(offset + step)
      }
    }
  } by {
    from = earlier - offset
    prove every middle in from + 1..at {
      if conflict(log[from], log[middle]) { logs.is_affected(offset + middle) }
    }

    prove every step in 0..at {
      every middle in from + 1..step {
        if conflict(log[from], log[middle]) and conflict(log[middle], log[step]) {
          logs.is_affected(offset + step)
        }
      }
    } by {
      logs.affects_what_follows(offset + middle, offset + step)
    }
  }
}
