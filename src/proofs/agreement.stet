// Why the graph of both logs' direct dependencies says what leads to what in the logs themselves.
// Nothing here is compiled.

import graph { Graph }
import ../dependencies { Dependencies, are_dependencies, is_behind }
import ../events { Event, conflict }
import ../reach { Steps, are_nodes, is_edge, is_within, leads_on, leads_through, leads_to }
import ./influence { Logs }

// One event leads to another in the logs exactly when its node leads to the other's in the graph.
pub spec fn agrees(graph: Graph, nodes: [Int], logs: Logs) -> Bool {
  nodes.size == logs.place_count() and are_nodes(graph, nodes) and every from in 0..nodes.size {
    every to in 0..nodes.size {
      logs.leads_to(from, to) == leads_to(graph, nodes[from], nodes[to])
    }
  }
}

// Each event's node is its own place or its partner's, and partners share one.
pub spec fn are_merged(nodes: [Int], logs: Logs) -> Bool {
  nodes.size == logs.place_count() and every place in 0..nodes.size {
    0 <= nodes[place] < nodes.size
      and (nodes[place] == place or logs.are_paired(nodes[place], place))
      and every other in 0..nodes.size {
        if logs.are_paired(other, place) { nodes[other] == nodes[place] }
      }
  }
}

// Each edge between events is a conflict, as is each way through a group. A path joins each two
// events that conflict.
spec fn is_graph_of(graph: Graph, nodes: [Int], logs: Logs) -> Bool {
  graph.node_count >= nodes.size
    and are_merged(nodes, logs)
    and (every from in 0..graph.node_count {
      every to in 0..nodes.size {
        if is_edge(graph, from, to) { stands_for_conflicts(graph, from, to, nodes, logs) }
      }
    })
    and every from in 0..nodes.size {
      every to in 0..nodes.size {
        if logs.precedes(from, to) { leads_to(graph, nodes[from], nodes[to]) }
      }
    }
}

pub spec fn stands_for_conflicts(
  graph: Graph,
  from: Int,
  to: Int,
  nodes: [Int],
  logs: Logs,
) -> Bool {
  if from < nodes.size {
    is_conflict(from, to, nodes, logs)
  } else {
    every member in 0..graph.node_count {
      if is_edge(graph, member, from) { is_conflict(member, to, nodes, logs) }
    }
  }
}

pub spec fn is_conflict(from: Int, to: Int, nodes: [Int], logs: Logs) -> Bool {
  any earlier in 0..nodes.size {
    any later in 0..nodes.size {
      logs.precedes(earlier, later) and nodes[earlier] == from and nodes[later] == to
    }
  }
}

pub proof fn graph_agrees(graph: Graph, nodes: [Int], logs: Logs) {
  require is_graph_of(graph, nodes, logs)
  claim agrees(graph, nodes, logs)

  prove every from in 0..nodes.size {
    every to in 0..nodes.size {
      logs.leads_to(from, to) == leads_to(graph, nodes[from], nodes[to])
    }
  } by {
    prove every steps: Steps {
      if logs.is_within(from, to, steps.count) { leads_to(graph, nodes[from], nodes[to]) }
    } by {
      chain_is_path(graph, nodes, logs, from, to, steps.count)
    }

    prove every steps: Steps {
      if is_within(graph, nodes[from], nodes[to], steps.count) { logs.leads_to(from, to) }
    } by {
      path_is_chain(graph, nodes, logs, from, to, steps.count)
    }
  }
}

proof fn chain_is_path(graph: Graph, nodes: [Int], logs: Logs, from: Int, to: Int, count: Int) {
  require is_graph_of(graph, nodes, logs) and 0 <= from < nodes.size and 0 <= to < nodes.size
  require logs.is_within(from, to, count)
  decreases count
  claim leads_to(graph, nodes[from], nodes[to])

  if from == to { return }

  prove every last in 0..nodes.size {
    if logs.is_link(last, to) and logs.is_within(from, last, count - 1) {
      leads_to(graph, nodes[from], nodes[to])
    }
  } by {
    chain_is_path(graph, nodes, logs, from, last, count - 1)
    if logs.precedes(last, to) { leads_through(graph, nodes[from], nodes[last], nodes[to]) }
  }
}

proof fn path_is_chain(graph: Graph, nodes: [Int], logs: Logs, from: Int, to: Int, count: Int) {
  require is_graph_of(graph, nodes, logs) and 0 <= from < nodes.size and 0 <= to < nodes.size
  require is_within(graph, nodes[from], nodes[to], count)
  decreases count
  claim logs.leads_to(from, to)

  if nodes[from] == nodes[to] {
    crosses_over(nodes, logs, from, from, to)
    return
  }

  prove every earlier in 0..nodes.size {
    every later in 0..nodes.size {
      if logs.precedes(earlier, later)
          and nodes[later] == nodes[to]
          and (is_within(graph, nodes[from], nodes[earlier], count - 1)
            or (count > 1 and is_within(graph, nodes[from], nodes[earlier], count - 2))) {
        logs.leads_to(from, to)
      }
    }
  } by {
    // The last conflict takes one edge, or two if it goes through a group.
    rest = if is_within(graph, nodes[from], nodes[earlier], count - 1) {
      count - 1
    } else {
      count - 2
    }

    path_is_chain(graph, nodes, logs, from, earlier, rest)
    logs.leads_on(from, earlier, later)
  }
}

// What leads to an event leads to any that shares its node.
proof fn crosses_over(nodes: [Int], logs: Logs, from: Int, one: Int, other: Int) {
  require are_merged(nodes, logs) and 0 <= one < nodes.size and 0 <= other < nodes.size
  require logs.leads_to(from, one) and nodes[one] == nodes[other]
  claim logs.leads_to(from, other)

  // The chain goes from one event to the node, and from there to the other.
  if nodes[one] != one { logs.leads_on(from, one, nodes[one]) }
  if nodes[other] != other { logs.leads_on(from, nodes[other], other) }
}

// The graph has an edge for each of one log's direct dependencies. `nodes` is that log's alone.
pub spec fn has_edges_for(graph: Graph, nodes: [Size], dependencies: Dependencies) -> Bool {
  nodes.size == dependencies.direct.size and every at in 0..nodes.size {
    every earlier in dependencies.direct[at] {
      earlier < nodes.size and is_edge(graph, nodes[earlier], nodes[at])
    }
  }
}

// If it has those, then it has a path for each conflict among the events before `end`.
pub proof fn conflicts_are_paths(
  graph: Graph,
  nodes: [Size],
  dependencies: Dependencies,
  log: [Event],
  end: Int,
) {
  require are_dependencies(dependencies, log)
    and has_edges_for(graph, nodes, dependencies)
    and 0 <= end <= log.size
  claim every later in 0..end {
    every at in 0..later {
      if conflict(log[at], log[later]) { leads_to(graph, nodes[at], nodes[later]) }
    }
  }

  if end == 0 { return }
  last = end - 1
  conflicts_are_paths(graph, nodes, dependencies, log, last)
  prove every at in 0..last {
    every step in 0..last {
      every node in dependencies.direct[last] {
        if dependencies.includes(node, step) and is_behind(log, at, step) {
          leads_to(graph, nodes[at], nodes[last])
        }
      }
    }
  } by {
    prove every middle in at + 1..step {
      if conflict(log[at], log[middle]) and conflict(log[middle], log[step]) {
        leads_to(graph, nodes[at], nodes[step])
      }
    } by {
      leads_through(graph, nodes[at], nodes[middle], nodes[step])
    }

    if node != step { leads_on(graph, nodes[at], nodes[step], nodes[node]) }
  }
}
