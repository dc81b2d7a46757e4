// Compares two event logs while ignoring the order of independent events, and points to the
// earliest differences that could matter.

pub module

import ./src/causes { find_causes, names_first_cause }
import ./src/dependencies { find_dependencies }
import ./src/divergences { find_divergences }
import ./src/events
import ./src/fingerprint { fingerprint_of }
import ./src/forward { has_each_once }
import ./src/merged { merge }
import ./src/pairing { pair_events }
import ./src/proofs/influence { Logs }
import ./src/proofs/listing { has_event_of_every_reversal, has_every_unpaired, start_is_listed }
import ./src/proofs/swaps { are_equivalent }
import ./src/reordering { find_reordering, swaps_no_conflict }
import ./src/report { line_for_one, write_report }
import ./src/resemblance { out_of_place, places_in_first }

pub type Event = events.Event
pub type Pair = pairing.Pair
pub type Divergence = divergences.Divergence
pub type Consequence = causes.Consequence
pub type Limit = Int where it >= 0

// Events are named by their positions in the logs that were compared, counting from 0.
pub data Comparison {
  // The corresponding events, in the first log's order.
  pairs: List<Pair>,

  // The divergences to look at first, and those that may only be their effects. Each list begins
  // with those that have the shortest chain of dependencies before them.
  earliest: List<Divergence>,
  downstream: List<Consequence>,

  // The second log's positions, in an order that resembles the first log and swaps no dependent
  // pair. `reordering.map(at => second[at])` is the reordered log. It never has more events out of
  // place than the second log, but needn't have the fewest possible.
  reordering: List<Size>,

  // How many more downstream divergences would have been listed with no limit. The default lets a
  // comparison that was saved without this field be read.
  left_out: Size = 0,

  // Whether the earliest divergences alone exceed the limit, so that alike ones share a line of the
  // report.
  is_over_limit: Bool = false,

  // A hash of the two logs, by which `report` knows them. It's none in a comparison that was saved
  // without one.
  fingerprint: Text? = none,
}

// Whether swapping adjacent independent events can turn one log into the other.
pub fn Comparison.is_equivalent(self) -> Bool { @earliest.is_empty() and @downstream.is_empty() }

// With a limit, downstream divergences are listed only until the two lists have that many in all.
// The earliest are always listed, even if they exceed it, so that no root cause is hidden.
pub fn compare(first: [Event], second: [Event], limit: Limit? = none) -> Comparison {
  spec logs = Logs { first, second, pairs: result.pairs }
  spec places = places_in_first(result.pairs, second.size)

  claim terminates
  claim result.is_equivalent() == are_equivalent(first, second)

  // The pairs join equal events one to one, and the repeats of an event in order.
  claim every pair in result.pairs { joins_equal_events(pair, first, second) }
  claim every later, b in result.pairs {
    every a in result.pairs[..later] {
      a.first < b.first
        and a.second != b.second
        and (first[a.first] != first[b.first] or a.second < b.second)
    }
  }

  // Nothing is left out unless a limit is reached, and only the earliest can exceed it.
  claim result.left_out == 0 or (limit is some(most) and result.divergences().size >= most)
  claim if limit is some(most) { result.divergences().size <= max(most, result.earliest.size) }
  claim result.is_over_limit == (limit is some(most) and result.earliest.size > most)

  // Only real differences are listed, and each once.
  claim every each in result.divergences() { logs.is_difference(each) }
  claim every each in result.divergences() { result.divergences().count_of(each) == 1 }

  // Unless some are left out, every unpaired event is listed, and of any two events that are
  // reversed, at least one is in a listed reversal.
  claim result.left_out > 0 or has_every_unpaired(logs, result.divergences())
  claim result.left_out > 0 or has_event_of_every_reversal(logs, result.divergences())

  // Logs that differ have an earliest divergence, and each other divergence names its cause.
  claim result.earliest.is_empty() == are_equivalent(first, second)
  claim every each in result.downstream { names_first_cause(each, result.earliest, logs) }

  // No root cause is hidden. This is about every real difference, though not every reversal is
  // listed.
  claim every each: Divergence {
    if logs.is_difference(each) and logs.has_common_past(each) { result.earliest.has(each) }
  }

  claim every each: Divergence {
    if logs.is_difference(each) {
      any cause in result.earliest { logs.is_downstream(each, cause) }
    }
  }

  // Nor is a root cause buried among effects.
  claim every each in result.earliest {
    logs.has_common_past(each) or logs.is_alone_in_knot(each, result.earliest, result.divergences())
  }

  claim has_each_once(result.reordering, second.size)
  claim swaps_no_conflict(result.reordering, second)
  claim if are_equivalent(first, second) { result.reordering.map(at => second[at]) == first }
  claim out_of_place(result.reordering.map(at => places[at])) <= out_of_place(places)

  claim result.accepts(first, second) and result.fingerprint is not none

  paired = pair_events(first, second)
  pairs = paired.pairs()
  spec compared = Logs { first, second, pairs }
  first_dependencies = find_dependencies(first)
  second_dependencies = find_dependencies(second)
  merged = merge(first_dependencies, second_dependencies, paired.in_first, proof_only(compared))
  found = find_divergences(first, second, paired, pairs, merged, proof_only(compared))
  causes = find_causes(found, merged, proof_only(compared))
  var comparison = Comparison {
    pairs,
    earliest: causes.earliest,
    downstream: causes.downstream,
    reordering: find_reordering(second_dependencies, paired, proof_only(compared)),
    fingerprint: fingerprint_of(first, second),
  }

  spec full = comparison
  if limit is some(most) { comparison.apply_limit(most) }
  proof start_is_listed(compared, found, full.divergences(), comparison.divergences())
  comparison
}

// The earliest all count toward the limit, and any room that's left goes to those downstream.
fn Comparison.apply_limit(edit self, limit: Limit) {
  room = limit - @earliest.size
  kept = room.clamp(0, @downstream.size)
  @is_over_limit = room < 0
  @left_out = @downstream.size - kept
  @downstream.truncate(kept)
}

// A limit only drops the last of the downstream divergences, and each of those is counted.
pub proof fn limit_only_shortens(first: [Event], second: [Event], limit: Limit) {
  claim if compare(first, second) returns full and compare(first, second, limit) returns limited {
    limited.pairs == full.pairs
      and limited.reordering == full.reordering
      and limited.earliest == full.earliest
      and limited.divergences().size + limited.left_out == full.divergences().size
      and limited.downstream == full.downstream[..limited.downstream.size]
  }
}

// Lists each earliest divergence on a line, with those downstream of it indented below, and then
// how many were left out, if any. If the earliest exceed the limit, those that are alike share a
// line. It panics unless the logs equal the ones that were compared.
pub fn Comparison.report(self, first: [Event], second: [Event]) -> Text {
  if not @accepts(first, second) { panic("these aren't the logs that were compared") }
  write_report(self, first, second)
}

fn Comparison.accepts(self, first: [Event], second: [Event]) -> Bool {
  compared = @fingerprint else return true
  compared == fingerprint_of(first, second)
}

// Describes a divergence in one line, even if a label holds line breaks or terminal escapes. The
// logs have to be the ones that were compared, which isn't checked.
pub fn describe(divergence: Divergence, first: [Event], second: [Event]) -> Text {
  line_for_one(divergence, first, second)
}

spec fn Comparison.divergences(self) -> [Divergence] {
  @earliest + @downstream.map(each => each.divergence)
}

spec fn joins_equal_events(pair: Pair, first: [Event], second: [Event]) -> Bool {
  pair.first < first.size and pair.second < second.size and first[pair.first] == second[pair.second]
}
