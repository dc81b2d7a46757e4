// The lemmas behind causes.stet's claims, and the terms that only they and its helpers use.

part of causes

spec fn Merged.agrees_with(self, logs: Logs) -> Bool {
  are_dependencies(@first.dependencies, logs.first)
    and are_dependencies(@second.dependencies, logs.second)
    and @first.nodes.size == logs.first.size
    and agrees(@graph, places_to_nodes(@first.nodes, @second.nodes), logs)
}

spec fn places_to_nodes(first: [Size], second: [Size]) -> [Int] {
  (first + second).map(node => Int(node))
}

spec fn Run.has_edge(self, edge: (Int, Int)) -> Bool {
  @nodes.size == @dependencies.size and any at in 0..@nodes.size {
    any earlier in @dependencies[at] {
      earlier < @nodes.size and edge.0 == @nodes[earlier] and edge.1 == @nodes[at]
    }
  }
}

// `edges` has those that lead to the events before `end`.
spec fn Run.has_edges_in(self, edges: [(Int, Int)], end: Int) -> Bool {
  end <= @nodes.size and @nodes.size == @dependencies.size and every at in 0..end {
    every earlier in @dependencies[at] {
      earlier < @nodes.size
        and any edge in edges { edge.0 == @nodes[earlier] and edge.1 == @nodes[at] }
    }
  }
}

// A graph that has just the edges of two runs agrees with their logs.
proof fn runs_agree(graph: Graph, first: Run, second: Run, logs: Logs) {
  spec nodes = places_to_nodes(first.nodes, second.nodes)

  require are_dependencies(first.dependencies, logs.first)
    and are_dependencies(second.dependencies, logs.second)
  require has_edges_for(graph, first.nodes, first.dependencies)
    and has_edges_for(graph, second.nodes, second.dependencies)
  require graph.node_count == nodes.size and are_merged(nodes, logs)
  require every from in 0..nodes.size {
    every to in 0..nodes.size {
      if is_edge(graph, from, to) { first.has_edge((from, to)) or second.has_edge((from, to)) }
    }
  }

  claim agrees(graph, nodes, logs)

  conflicts_are_paths(graph, first.nodes, first.dependencies, logs.first, logs.first.size)
  conflicts_are_paths(graph, second.nodes, second.dependencies, logs.second, logs.second.size)
  prove every at, direct in first.dependencies {
    every earlier in direct {
      is_conflict(first.nodes[earlier], first.nodes[at], nodes, logs)
    }
  } by {
    prove logs.precedes(earlier, at)
    prove nodes[earlier] == first.nodes[earlier] and nodes[at] == first.nodes[at]
  }

  offset = logs.first.size
  prove every at, direct in second.dependencies {
    every earlier in direct {
      is_conflict(second.nodes[earlier], second.nodes[at], nodes, logs)
    }
  } by {
    prove logs.precedes(offset + earlier, offset + at)
    prove nodes[offset + earlier] == second.nodes[earlier]
      and nodes[offset + at] == second.nodes[at]
  }

  graph_agrees(graph, nodes, logs)
}
