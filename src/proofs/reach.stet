// The lemmas behind reach.stet's claims, and the terms that only they and its helpers use.

part of reach

// No edge leads from a marked node to an unmarked one.
spec fn is_closed(graph: Graph, is_marked: [Bool]) -> Bool {
  is_marked.size == graph.node_count and every from in 0..is_marked.size {
    every to in 0..is_marked.size {
      if is_marked[from] and is_edge(graph, from, to) { is_marked[to] }
    }
  }
}

proof fn has_steps(graph: Graph, from: Int, to: Int, steps: Steps) {
  require is_within(graph, from, to, steps.count)
  claim leads_to(graph, from, to)
}

pub proof fn leads_to_itself(graph: Graph, node: Int) { claim leads_to(graph, node, node) }

pub proof fn leads_on(graph: Graph, from: Int, last: Int, to: Int) {
  require leads_to(graph, from, last) and is_edge(graph, last, to)
  claim leads_to(graph, from, to)

  prove every steps: Steps {
    if is_within(graph, from, last, steps.count) { leads_to(graph, from, to) }
  } by {
    prove is_within(graph, from, last, max(steps.count, 0))
    has_steps(graph, from, to, Steps { count: max(steps.count, 0) + 1 })
  }
}

pub proof fn leads_through(graph: Graph, from: Int, middle: Int, to: Int) {
  require leads_to(graph, from, middle) and leads_to(graph, middle, to)
  claim leads_to(graph, from, to)

  prove every steps: Steps {
    if is_within(graph, middle, to, steps.count) { leads_to(graph, from, to) }
  } by {
    leads_through_within(graph, from, middle, to, steps.count)
  }
}

proof fn leads_through_within(graph: Graph, from: Int, middle: Int, to: Int, count: Int) {
  require leads_to(graph, from, middle) and is_within(graph, middle, to, count)
  decreases count
  claim leads_to(graph, from, to)

  if middle == to { return }
  prove every last in 0..graph.node_count {
    if is_edge(graph, last, to) and is_within(graph, middle, last, count - 1) {
      leads_to(graph, from, to)
    }
  } by {
    leads_through_within(graph, from, middle, last, count - 1)
    leads_on(graph, from, last, to)
  }
}

proof fn stays_marked(graph: Graph, is_marked: [Bool], from: Int, to: Int) {
  require is_closed(graph, is_marked) and 0 <= from < graph.node_count and is_marked[from]
  require 0 <= to < graph.node_count and leads_to(graph, from, to)
  claim is_marked[to]

  prove every steps: Steps {
    if is_within(graph, from, to, steps.count) { is_marked[to] }
  } by {
    stays_marked_within(graph, is_marked, from, to, steps.count)
  }
}

proof fn stays_marked_within(graph: Graph, is_marked: [Bool], from: Int, to: Int, count: Int) {
  require is_closed(graph, is_marked) and 0 <= from < graph.node_count and is_marked[from]
  require 0 <= to < graph.node_count and is_within(graph, from, to, count)
  decreases count
  claim is_marked[to]

  if from == to { return }
  prove every last in 0..graph.node_count {
    if is_within(graph, from, last, count - 1) { is_marked[last] }
  } by {
    stays_marked_within(graph, is_marked, from, last, count - 1)
  }
}

// A search only lists a node after one that has an edge to it.
proof fn search_is_reached(graph: Graph, source: Int, nodes: [u32], end: Int) {
  require 0 <= end <= nodes.size and every nth, node in nodes {
    Int(node) < graph.node_count
      and (Int(node) == source or graph.has_predecessor_in(node, nodes, nth))
  }

  claim every nth in 0..end { leads_to(graph, source, nodes[nth]) }

  if end == 0 { return }
  search_is_reached(graph, source, nodes, end - 1)
  prove every nth in 0..end - 1 {
    if graph.has_edge(nodes[nth], nodes[end - 1]) { leads_to(graph, source, nodes[end - 1]) }
  } by {
    leads_on(graph, source, nodes[nth], nodes[end - 1])
  }
}
