// Separates the earliest divergences from those that are downstream of them.
//
// Both logs' dependencies go in one graph, in which paired events share a node. So a difference in
// one log can explain one in the other, as when a missing write changes what a read sees, and an
// extra event follows that read.

part proofs/causes

import graph { Graph }
import ./dependencies { Dependencies, are_dependencies, is_behind }
import ./divergences { Divergence }
import ./events { Event, conflict }
import ./knots { flag_knots }
import ./proofs/agreement {
  agrees, are_merged, conflicts_are_paths, graph_agrees, has_edges_for, is_conflict,
  stands_for_conflicts,
}
import ./proofs/influence { Logs }
import ./reach { are_first_sources, first_sources, is_edge, leads_on, leads_to }

// `cause` is the index of the first of the earliest divergences that this one is downstream of.
pub data Consequence { divergence: Divergence, cause: Size }

pub data Causes { earliest: List<Divergence>, downstream: List<Consequence> }

// One log's direct dependencies, and the graph's node for each of its events and groups.
type Run { dependencies: read Dependencies, nodes: List<Size> }

pub type Merged { first: Run, second: Run, graph: Graph }

// For each event, whether a difference affects it, though none affects anything that it depends on.
pub data Frontier { in_first: List<Bool>, in_second: List<Bool> }

// Both lists keep the order of `divergences`.
pub fn find_causes(divergences: [Divergence], merged: Merged, logs: ProofOnly<Logs>) -> Causes {
  proved require merged.agrees_with(logs)
  proved require logs.is_summed_up_by(divergences)
  claim result.earliest.size + result.downstream.size == divergences.size
  claim every each in result.downstream { names_first_cause(each, result.earliest, logs) }
  claim every each in divergences {
    if logs.has_common_past(each) { result.earliest.has(each) }
  }

  claim every each in divergences {
    any cause in result.earliest { logs.is_downstream(each, cause) }
  }

  claim every each in result.earliest {
    logs.has_common_past(each) or logs.is_alone_in_knot(each, result.earliest, divergences)
  }

  claim every each in result.earliest { divergences.has(each) }
  claim every each in result.downstream { divergences.has(each.divergence) }
  claim is_permutation(
    result.earliest + result.downstream.map(each => each.divergence),
    divergences,
  )

  is_earliest = merged.choose_earliest(divergences, logs)
  var earliest = List<Divergence>(), later = List<Divergence>()
  for at, divergence in divergences {
    invariant earliest.size + later.size == at
    invariant is_permutation(earliest + later, divergences[..at])
    invariant every each in later { divergences.has(each) }
    invariant every done in 0..at {
      if is_earliest[done] { earliest.has(divergences[done]) }
    }

    invariant every each in earliest {
      any done in 0..at { is_earliest[done] and divergences[done] == each }
    }

    if is_earliest[at] { earliest.push(divergence) } else { later.push(divergence) }
  }

  prove every each in divergences {
    any cause in earliest { logs.is_downstream(each, cause) }
  }

  nodes = earliest.map(each => merged.node_of(each))
  prove every at, each in earliest { nodes[at] == merged.node_at(logs.place_of(each)) }
  causes = first_sources(merged.graph, nodes)
  var downstream = List<Consequence>()
  for nth, divergence in later {
    invariant downstream.map(each => each.divergence) == later[..nth]

    node = merged.node_of(divergence)
    prove causes[node] is not none  // So no logs can reach the panic.
    cause = causes[node] else panic("an earliest divergence leads to it")
    downstream.push(Consequence { divergence, cause })
  }

  Causes { earliest, downstream }
}

pub fn merge(
  first_dependencies: Dependencies,
  second_dependencies: Dependencies,
  in_first: [Size?],
  logs: ProofOnly<Logs>,
) -> Merged {
  proved require are_about(logs, first_dependencies, second_dependencies, in_first)
  claim result.agrees_with(logs)

  // The graph has both logs' events, then the first log's groups, and then the second's.
  first_size = first_dependencies.size
  first_count = first_dependencies.direct.size
  first = Run {
    dependencies: first_dependencies,
    nodes: List.filled_by(first_count, at => if at < first_size { at } else { in_first.size + at }),
  }

  second = Run {
    dependencies: second_dependencies,
    nodes: List.filled_by(second_dependencies.direct.size, at => {
      if at < in_first.size { in_first[at] else first_size + at } else { first_count + at }
    }),
  }

  both = Graph.from_edges(first_count + second.nodes.size, first.edges() + second.edges())
    else panic("the logs have more than 2^30 events or dependencies")

  proof runs_agree(both, first, second, logs)
  Merged { first, second, graph: both }
}

// An edge leads from a node to one that depends on it.
fn Run.edges(self) -> List<(Int, Int)> {
  proved require @nodes.size == @dependencies.direct.size and every direct in @dependencies.direct {
    every earlier in direct { earlier < @nodes.size }
  }

  claim every edge in result { @has_edge(edge) }
  claim @has_edges_in(result, @nodes.size)

  var edges = List<(Int, Int)>()
  for at, direct in @dependencies.direct {
    for earlier in direct { edges.push((@nodes[earlier], @nodes[at])) }
  }

  edges
}

// The two events of a reversal lead to each other, so either can stand for it.
fn Merged.node_of(self, divergence: Divergence) -> Int {
  match divergence {
    :missing(at) => @first.nodes[at]
    :extra(at) => @second.nodes[at]
    :reversed(before, _) => @first.nodes[before.first]
  }
}

pub fn Merged.find_frontier(self, divergences: [Divergence], logs: ProofOnly<Logs>) -> Frontier {
  proved require @agrees_with(logs) and logs.is_summed_up_by(divergences)
  claim result.is_of(logs)

  nodes = divergences.map(each => @node_of(each))
  sources = first_sources(@graph, nodes)
  in_first = @first.common_pasts(sources)
  in_second = @second.common_pasts(sources)
  proof pasts_agree(self, divergences, nodes, sources, in_first, in_second, logs)
  Frontier {
    in_first: List.filled_by(
      in_first.size,
      at => in_first[at] and sources[@first.nodes[at]] is not none,
    ),
    in_second: List.filled_by(
      in_second.size,
      at => in_second[at] and sources[@second.nodes[at]] is not none,
    ),
  }
}

// Returns a flag for each divergence.
fn Merged.choose_earliest(self, divergences: [Divergence], logs: ProofOnly<Logs>) -> List<Bool> {
  proved require @agrees_with(logs) and logs.is_summed_up_by(divergences)
  claim are_earliest(result, divergences, logs)

  nodes = divergences.map(each => @node_of(each))
  prove every at, each in divergences {
    every other, cause in divergences {
      logs.is_downstream(each, cause) == leads_to(@graph, nodes[other], nodes[at])
    }
  }

  sources = first_sources(@graph, nodes)
  in_first = @first.common_pasts(sources)
  in_second = @second.common_pasts(sources)
  proof pasts_agree(self, divergences, nodes, sources, in_first, in_second, logs)
  var is_earliest = divergences.map(each => has_common_past(each, in_first, in_second))

  // Reversals can form a knot, in which each is downstream of another and none has a common past.
  // If nothing outside a knot explains it, its first divergence stands for it.
  flag_knots(@graph, nodes, sources, edit is_earliest)
  is_earliest
}

// Whether all that led up to a divergence went the same way in both logs, given that for each
// event. A reversal begins, in each log, at whichever of its events that log has first.
fn has_common_past(divergence: Divergence, in_first: [Bool], in_second: [Bool]) -> Bool {
  match divergence {
    :missing(at) => in_first[at]
    :extra(at) => in_second[at]
    :reversed(before, after) => in_first[before.first] and in_second[after.second]
  }
}

// Returns, for each event, whether no divergence affects anything that it depends on. `sources`
// has, for each node, the first divergence that does.
fn Run.common_pasts(self, sources: [Size?]) -> List<Bool> {
  claim @has_common_pasts(result, sources)

  @dependencies.direct[..@dependencies.size].map(
    direct => direct.all(earlier => sources[@nodes[earlier]] is none)
  )
}

pub spec fn Frontier.is_of(self, logs: Logs) -> Bool {
  @in_first.size == logs.first.size
    and @in_second.size == logs.second.size
    and (every at, is_on in @in_first { is_on == logs.is_on_frontier(at) })
    and every at, is_on in @in_second { is_on == logs.is_on_frontier(logs.first.size + at) }
}

// Its cause is the first of the earliest divergences that it's downstream of.
pub spec fn names_first_cause(
  consequence: Consequence,
  earliest: [Divergence],
  logs: Logs,
) -> Bool {
  consequence.cause < earliest.size and every at in 0..=consequence.cause {
    logs.is_downstream(consequence.divergence, earliest[at]) == (at == consequence.cause)
  }
}

// These are the logs' direct dependencies, and `in_first` has just their pairs.
spec fn are_about(
  logs: Logs,
  first_dependencies: Dependencies,
  second_dependencies: Dependencies,
  in_first: [Size?],
) -> Bool {
  are_dependencies(first_dependencies, logs.first)
    and are_dependencies(second_dependencies, logs.second)
    and in_first.size == logs.second.size
    and (every pair in logs.pairs {
      pair.first < logs.first.size
        and pair.second < in_first.size
        and in_first[pair.second] == some(pair.first)
    })
    and every at in 0..in_first.size {
      if in_first[at] is some(partner) { logs.are_paired(partner, logs.first.size + at) }
    }
}
