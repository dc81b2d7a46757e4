// What a list of divergences has to hold, and why a limit keeps what's claimed of it. Nothing here
// is compiled.

import ../divergences { Divergence, are_divergences, is_match }
import ../pairing { Pairing, have_same_events, pairs_by_repeat }
import ./influence { Logs, nothing_is_hidden }
import ./swaps { are_equivalent, equivalent_is_match, match_is_equivalent }

// All that's claimed of the divergences that are listed with no limit, whatever their order.
pub spec fn is_full_listing(logs: Logs, listed: [Divergence]) -> Bool {
  listed.is_empty() == are_equivalent(logs.first, logs.second)
    and (every each in listed { listed.count_of(each) == 1 })
    and logs.is_summed_up_by(listed)
    and has_every_unpaired(logs, listed)
    and has_event_of_every_reversal(logs, listed)
    and has_every_root_cause(logs, listed)
}

pub spec fn has_every_unpaired(logs: Logs, listed: [Divergence]) -> Bool {
  (every at in 0..logs.first.size {
    (any pair in logs.pairs { pair.first == at }) or listed.has(:missing(at))
  })
    and every at in 0..logs.second.size {
      (any pair in logs.pairs { pair.second == at }) or listed.has(:extra(at))
    }
}

pub spec fn has_event_of_every_reversal(logs: Logs, listed: [Divergence]) -> Bool {
  every each: Divergence {
    if logs.is_difference(each) and each is :reversed(_, _) {
      any other in listed { share_an_event(each, other) }
    }
  }
}

spec fn share_an_event(one: Divergence, other: Divergence) -> Bool {
  one is :reversed(a, b) and other is :reversed(c, d) and (a == c or b == d)
}

pub spec fn has_every_root_cause(logs: Logs, listed: [Divergence]) -> Bool {
  every each: Divergence {
    if logs.is_difference(each) and logs.has_common_past(each) { listed.has(each) }
  }
}

// `listed` has what was chosen, in any order.
pub proof fn choice_is_full_listing(
  logs: Logs,
  pairing: Pairing,
  chosen: [Divergence],
  listed: [Divergence],
) {
  spec first = logs.first
  spec second = logs.second

  require logs.is_paired_by(pairing)
  require if have_same_events(first, second) { pairs_by_repeat(pairing, first, second) }
  require are_divergences(chosen, first, pairing) and has_every_root_cause(logs, chosen)
  require chosen.is_empty() == is_match(pairing, first)
  require is_permutation(listed, chosen) and every each in chosen { chosen.count_of(each) == 1 }

  claim is_full_listing(logs, listed)

  nothing_is_hidden(logs, pairing, chosen)
  if chosen.is_empty() { match_is_equivalent(pairing, first, second) }
  if are_equivalent(first, second) { equivalent_is_match(pairing, first, second) }
  prove has_every_unpaired(logs, chosen)
  prove has_event_of_every_reversal(logs, chosen)
}

// `all` is the full listing in another order. A limit keeps its start, so each is still real, and
// listed once.
pub proof fn start_is_listed(
  logs: Logs,
  found: [Divergence],
  all: [Divergence],
  kept: [Divergence],
) {
  require is_full_listing(logs, found) and is_permutation(all, found)
  require kept.size <= all.size and kept == all[..kept.size]
  claim every each in kept { found.has(each) and kept.count_of(each) == 1 }
  claim kept.size < all.size
    or (has_every_unpaired(logs, kept) and has_event_of_every_reversal(logs, kept))
}
