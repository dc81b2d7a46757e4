// Compares two event logs while ignoring the order of independent events, and points to the
// earliest differences that could matter.

pub module

import ./src/causes { find_causes, names_first_cause }
import ./src/dependencies { depths_grow, find_dependencies, find_depths }
import ./src/divergences { find_divergences }
import ./src/events
import ./src/fingerprint { fingerprint_of }
import ./src/forward { has_each_once }
import ./src/merged { merge }
import ./src/pairing { pair_events }
import ./src/proofs/influence { Logs }
import ./src/proofs/swaps { are_equivalent, equivalent_is_match, match_is_equivalent }
import ./src/ranking { sort_divergences }
import ./src/reordering { find_reordering, swaps_no_conflict }
import ./src/report { line_for_one, write_report }
import ./src/resemblance { out_of_place, pairs_give_places, places_in_first }

pub type Event = events.Event
pub type Pair = pairing.Pair
pub type Divergence = divergences.Divergence
pub type Consequence = causes.Consequence
pub type Limit = Int where it >= 0

// Events are named by their positions in the logs that were compared, counting from 0.
pub data Comparison {
  // The corresponding events, in the first log's order.
  pairs: List<Pair>,

  // The divergences to look at first, and those that may only be their effects. Each list begins
  // with those that have the shortest chain of dependencies before them.
  earliest: List<Divergence>,
  downstream: List<Consequence>,

  // The second log's positions, in an order that resembles the first log and swaps no dependent
  // pair. `reordering.map(at => second[at])` is the reordered log. It never has more events out of
  // place than the second log, but needn't have the fewest possible.
  reordering: List<Size>,

  // How many more downstream divergences would have been listed with no limit. The default lets a
  // comparison that was saved without this field be read.
  left_out: Size = 0,

  // Whether the earliest divergences alone exceed the limit, so that alike ones share a line of the
  // report.
  is_over_limit: Bool = false,

  // A hash of the two logs, by which `report` knows them. It's none in a comparison that was saved
  // without one.
  fingerprint: Text? = none,
}

// Whether swapping adjacent independent events can turn one log into the other.
pub fn Comparison.is_equivalent(self) -> Bool { @earliest.is_empty() and @downstream.is_empty() }

// With a limit, downstream divergences are listed only until the two lists have that many in all.
// The earliest are always listed, even if they exceed it, so that no root cause is hidden.
pub fn compare(first: [Event], second: [Event], limit: Limit? = none) -> Comparison {
  spec logs = Logs { first, second, pairs: result.pairs }
  spec places = places_in_first(result.pairs, second.size)

  claim terminates
  claim result.is_equivalent() == are_equivalent(first, second)

  // The pairs join equal events one to one, and the repeats of an event in order.
  claim every pair in result.pairs { joins_equal_events(pair, first, second) }
  claim every later, b in result.pairs {
    every a in result.pairs[..later] {
      a.first < b.first
        and a.second != b.second
        and (first[a.first] != first[b.first] or a.second < b.second)
    }
  }

  // Nothing is left out unless a limit is reached, and only the earliest can exceed it.
  claim result.left_out == 0 or (limit is some(most) and result.divergences().size >= most)
  claim if limit is some(most) { result.divergences().size <= max(most, result.earliest.size) }
  claim result.is_over_limit == (limit is some(most) and result.earliest.size > most)
  claim not result.is_over_limit or result.downstream.is_empty()

  // Every event that's left over is reported, unless some are left out. Only real differences are.
  claim result.left_out > 0 or every at in 0..first.size {
    (any pair in result.pairs { pair.first == at }) or result.divergences().has(:missing(at))
  }

  claim result.left_out > 0 or every at in 0..second.size {
    (any pair in result.pairs { pair.second == at }) or result.divergences().has(:extra(at))
  }

  claim every each in result.divergences() { logs.is_difference(each) }
  claim every each in result.divergences() { result.divergences().count_of(each) == 1 }

  // Of any two events that are reversed, at least one is in a listed reversal, unless some are left
  // out.
  claim result.left_out > 0 or every each: Divergence {
    if logs.is_difference(each) and each is :reversed(_, _) {
      any listed in result.divergences() { share_an_event(each, listed) }
    }
  }

  // Logs that differ have an earliest divergence, and each other divergence names its cause.
  claim result.earliest.is_empty() == are_equivalent(first, second)
  claim every each in result.downstream { names_first_cause(each, result.earliest, logs) }

  // No root cause is hidden. This is about every real difference, though not every reversal is
  // listed.
  claim every each: Divergence {
    if logs.is_difference(each) and logs.has_common_past(each) { result.earliest.has(each) }
  }

  claim every each: Divergence {
    if logs.is_difference(each) {
      any cause in result.earliest { logs.is_downstream(each, cause) }
    }
  }

  // Nor is a root cause buried among effects.
  claim every each in result.earliest {
    logs.has_common_past(each) or logs.is_alone_in_knot(each, result.earliest, result.divergences())
  }

  claim has_each_once(result.reordering, second.size)
  claim swaps_no_conflict(result.reordering, second)
  claim if are_equivalent(first, second) { result.reordering.map(at => second[at]) == first }
  claim out_of_place(result.reordering.map(at => places[at])) <= out_of_place(places)

  claim result.accepts(first, second) and result.fingerprint is not none

  paired = pair_events(first, second)
  first_dependencies = find_dependencies(first)
  second_dependencies = find_dependencies(second)
  first_depths = find_depths(first_dependencies)
  second_depths = find_depths(second_dependencies)
  proof depths_grow(first_depths, first_dependencies, first)
  proof depths_grow(second_depths, second_dependencies, second)
  pairs = paired.pairs()
  spec compared = Logs { first, second, pairs }
  merged = merge(first_dependencies, second_dependencies, paired.in_first, proof_only(compared))
  var found = find_divergences(
    first,
    first_depths,
    second,
    second_depths,
    paired,
    pairs,
    merged,
    proof_only(compared),
  )

  prove if found.is_empty() { are_equivalent(first, second) } by {
    match_is_equivalent(paired, first, second)
  }

  prove if are_equivalent(first, second) { found.is_empty() } by {
    equivalent_is_match(paired, first, second)
  }

  sort_divergences(edit found, first, first_depths, second, second_depths)

  // Without this step, the claim about equivalence takes a long search.
  prove found.is_empty() == are_equivalent(first, second)
  prove every at in 0..first.size {
    (any pair in pairs { pair.first == at }) or found.has(:missing(at))
  }

  prove every at in 0..second.size {
    (any pair in pairs { pair.second == at }) or found.has(:extra(at))
  }

  prove every each: Divergence {
    if compared.is_difference(each) and each is :reversed(_, _) {
      any listed in found { share_an_event(each, listed) }
    }
  }

  var split = find_causes(found, merged, proof_only(compared))
  proof compared.is_summed_up_by_causes(found, split.earliest)

  order = find_reordering(second_dependencies, paired, proof_only(compared))
  proof pairs_give_places(pairs, paired, first, second)

  // What's kept is the start of the whole list, so each is still real, and listed once.
  spec all = split.earliest + split.downstream.map(each => each.divergence)
  prove every each in all { all.count_of(each) == 1 }
  prove every each in all { found.has(each) }
  left_out = apply_limit(edit split.downstream, split.earliest.size, limit)
  spec kept = split.earliest + split.downstream.map(each => each.divergence)
  prove kept == all[..kept.size]
  prove every each in kept { found.has(each) }

  is_over_limit = limit is some(most) and split.earliest.size > most
  Comparison {
    pairs,
    earliest: split.earliest,
    downstream: split.downstream,
    reordering: order,
    left_out,
    is_over_limit,
    fingerprint: fingerprint_of(first, second),
  }
}

// Drops those that the limit has no room for after the earliest, and returns how many there were.
fn apply_limit(edit downstream: List<Consequence>, earliest_count: Size, limit: Limit?) -> Size {
  most = limit else return 0
  before = downstream.size
  downstream.truncate(max(most - earliest_count, 0))
  before - downstream.size
}

// A limit only drops the last of the downstream divergences, and each of those is counted.
pub proof fn limit_only_shortens(first: [Event], second: [Event], limit: Limit) {
  claim if compare(first, second) returns full and compare(first, second, limit) returns limited {
    limited.pairs == full.pairs
      and limited.reordering == full.reordering
      and limited.earliest == full.earliest
      and limited.divergences().size + limited.left_out == full.divergences().size
      and limited.downstream == full.downstream[..limited.downstream.size]
  }
}

// Lists each earliest divergence on a line, with those downstream of it indented below, and then
// how many were left out, if any. If the earliest exceed the limit, those that are alike share a
// line. It panics unless the logs equal the ones that were compared.
pub fn Comparison.report(self, first: [Event], second: [Event]) -> Text {
  if not @accepts(first, second) { panic("these aren't the logs that were compared") }
  write_report(self, first, second)
}

fn Comparison.accepts(self, first: [Event], second: [Event]) -> Bool {
  compared = @fingerprint else return true
  compared == fingerprint_of(first, second)
}

// Describes a divergence in one line, even if a label holds line breaks or terminal escapes. The
// logs have to be the ones that were compared, which isn't checked.
pub fn describe(divergence: Divergence, first: [Event], second: [Event]) -> Text {
  line_for_one(divergence, first, second)
}

spec fn Comparison.divergences(self) -> [Divergence] {
  @earliest + @downstream.map(each => each.divergence)
}

spec fn joins_equal_events(pair: Pair, first: [Event], second: [Event]) -> Bool {
  pair.first < first.size and pair.second < second.size and first[pair.first] == second[pair.second]
}

spec fn share_an_event(one: Divergence, other: Divergence) -> Bool {
  one is :reversed(a, b) and other is :reversed(c, d) and (a == c or b == d)
}
