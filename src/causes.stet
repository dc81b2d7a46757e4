// Separates the earliest divergences from those that are downstream of them.

import ./divergences { Divergence }
import ./knots { flag_knots }
import ./merged { Effects, Merged }
import ./proofs/influence { Logs }
import ./reach { first_sources }

// `cause` is the index of the first of the earliest divergences that this one is downstream of.
pub data Consequence { divergence: Divergence, cause: Size }

pub data Causes { earliest: List<Divergence>, downstream: List<Consequence> }

// Both lists keep the order of `divergences`.
pub fn find_causes(divergences: [Divergence], merged: Merged, logs: ProofOnly<Logs>) -> Causes {
  proved require merged.agrees_with(logs)
  proved require logs.is_summed_up_by(divergences)
  claim result.earliest.size + result.downstream.size == divergences.size
  claim result.earliest.is_empty() == divergences.is_empty()
  claim every each in result.downstream { names_first_cause(each, result.earliest, logs) }
  claim every each in divergences {
    if logs.has_common_past(each) { result.earliest.has(each) }
  }

  claim every each: Divergence {
    if logs.is_difference(each) {
      any cause in result.earliest { logs.is_downstream(each, cause) }
    }
  }

  claim every each in result.earliest {
    logs.has_common_past(each) or logs.is_alone_in_knot(each, result.earliest, divergences)
  }

  claim every each in result.earliest { divergences.has(each) }
  claim every each in result.downstream { divergences.has(each.divergence) }
  claim is_permutation(
    result.earliest + result.downstream.map(each => each.divergence),
    divergences,
  )

  is_earliest = choose_earliest(divergences, merged, logs)
  var earliest = List<Divergence>(), later = List<Divergence>()
  for at, divergence in divergences {
    invariant earliest.size + later.size == at
    invariant is_permutation(earliest + later, divergences[..at])
    invariant every each in later { divergences.has(each) }
    invariant every done in 0..at {
      if is_earliest[done] { earliest.has(divergences[done]) }
    }

    invariant every each in earliest {
      any done in 0..at { is_earliest[done] and divergences[done] == each }
    }

    if is_earliest[at] { earliest.push(divergence) } else { later.push(divergence) }
  }

  prove every each in divergences {
    any cause in earliest { logs.is_downstream(each, cause) }
  }

  proof logs.is_summed_up_by_causes(divergences, earliest)
  nodes = earliest.map(each => merged.node_of(each))
  prove every at, each in earliest { nodes[at] == merged.node_at(logs.place_of(each)) }
  causes = first_sources(merged.graph, nodes)
  var downstream = List<Consequence>()
  for nth, divergence in later {
    invariant downstream.map(each => each.divergence) == later[..nth]

    node = merged.node_of(divergence)
    prove causes[node] is not none  // So no logs can reach the panic.
    cause = causes[node] else panic("an earliest divergence leads to it")
    downstream.push(Consequence { divergence, cause })
  }

  Causes { earliest, downstream }
}

// Returns a flag for each divergence.
fn choose_earliest(divergences: [Divergence], merged: Merged, logs: ProofOnly<Logs>) -> List<Bool> {
  proved require merged.agrees_with(logs) and logs.is_summed_up_by(divergences)
  claim are_earliest(result, divergences, logs)

  effects = merged.find_effects(divergences, logs)
  var is_earliest = divergences.map(each => has_common_past(each, effects))

  // Reversals can form a knot, in which each is downstream of another and none has a common past.
  // If nothing outside a knot explains it, its first divergence stands for it.
  flag_knots(merged.graph, effects.nodes, effects.sources, edit is_earliest)
  is_earliest
}

// Whether all that led up to a divergence went the same way in both logs. A reversal begins, in
// each log, at whichever of its events that log has first.
fn has_common_past(divergence: Divergence, effects: Effects) -> Bool {
  match divergence {
    :missing(at) => effects.common_in_first[at]
    :extra(at) => effects.common_in_second[at]
    :reversed(before, after) => {
      effects.common_in_first[before.first] and effects.common_in_second[after.second]
    }
  }
}

// Its cause is the first of the earliest divergences that it's downstream of.
pub spec fn names_first_cause(
  consequence: Consequence,
  earliest: [Divergence],
  logs: Logs,
) -> Bool {
  consequence.cause < earliest.size and every at in 0..=consequence.cause {
    logs.is_downstream(consequence.divergence, earliest[at]) == (at == consequence.cause)
  }
}

// Each divergence with a common past is flagged, and a flagged one leads to each of the others. Any
// other that's flagged stands alone for a knot.
spec fn are_earliest(is_earliest: [Bool], divergences: [Divergence], logs: Logs) -> Bool {
  is_earliest.size == divergences.size and every at, each in divergences {
    (is_earliest[at] or not logs.has_common_past(each))
      and (any other, cause in divergences {
        is_earliest[other] and logs.is_downstream(each, cause)
      })
      and (logs.has_common_past(each) or not is_earliest[at] or every other, cause in divergences {
        if other != at and logs.is_downstream(each, cause) {
          logs.is_downstream(cause, each) and not is_earliest[other]
        }
      })
  }
}
