// What it means for a difference to be real, to be downstream of another and to have nothing
// different before it. It's all in terms of the logs and their pairs, and not of how `compare`
// works it out. Nothing here is compiled.

import ../divergences { Divergence, are_divergences, is_crossing, stands_for }
import ../events { Event, conflict }
import ../pairing { Pair, Pairing, are_pairs, has_more, is_pairing, leaves_only_surplus }
import ../reach { Steps }

// An event's place is its position in the two logs laid end to end.
pub spec data Logs { first: List<Event>, second: List<Event>, pairs: List<Pair> }

pub spec fn Logs.place_count(self) -> Int { @first.size + @second.size }

// Whether a divergence is real, be it reported or not.
pub spec fn Logs.is_difference(self, divergence: Divergence) -> Bool {
  match divergence {
    :missing(at) => {
      at < @first.size
        and has_more(@first, @second, @first[at])
        and every pair in @pairs { pair.first != at }
    }
    :extra(at) => {
      at < @second.size
        and has_more(@second, @first, @second[at])
        and every pair in @pairs { pair.second != at }
    }
    :reversed(before, after) => {
      @pairs.has(before)
        and @pairs.has(after)
        and before.first < after.first < @first.size
        and after.second < before.second < @second.size
        and conflict(@first[before.first], @first[after.first])
    }
  }
}

// Whether a chain of conflicts, in either log or both, leads to this divergence from `cause`.
pub spec fn Logs.is_downstream(self, divergence: Divergence, cause: Divergence) -> Bool {
  @leads_to(@place_of(cause), @place_of(divergence))
}

// Whether all that led up to a divergence went the same way in both logs. A reversal begins, in
// each log, at whichever of its events that log has first.
pub spec fn Logs.has_common_past(self, divergence: Divergence) -> Bool {
  match divergence {
    :missing(at) => @follows_no_difference(at)
    :extra(at) => @follows_no_difference(@first.size + at)
    :reversed(before, after) => {
      @follows_no_difference(before.first) and @follows_no_difference(@first.size + after.second)
    }
  }
}

// Whatever leads to this divergence is downstream of it too, and isn't among the earliest.
pub spec fn Logs.is_alone_in_knot(
  self,
  divergence: Divergence,
  earliest: [Divergence],
  all: [Divergence],
) -> Bool {
  every other in all {
    if other != divergence and @is_downstream(divergence, other) {
      @is_downstream(other, divergence) and not earliest.has(other)
    }
  }
}

pub spec fn Logs.follows_no_difference(self, place: Int) -> Bool {
  every earlier in 0..place {
    if @precedes(earlier, place) { not @is_affected(earlier) }
  }
}

pub spec fn Logs.is_on_frontier(self, place: Int) -> Bool {
  @is_affected(place) and @follows_no_difference(place)
}

pub spec fn Logs.is_affected(self, place: Int) -> Bool {
  opaque
  any each: Divergence { @is_difference(each) and @leads_to(@place_of(each), place) }
}

// The two events of a reversal lead to each other, so either can stand for it.
pub spec fn Logs.place_of(self, divergence: Divergence) -> Int {
  match divergence {
    :missing(at) => at
    :extra(at) => @first.size + at
    :reversed(before, _) => before.first
  }
}

// Whether a chain of any length, even 0, goes from one event to the other.
pub spec fn Logs.leads_to(self, from: Int, to: Int) -> Bool {
  opaque
  any steps: Steps { @is_within(from, to, steps.count) }
}

pub spec fn Logs.is_within(self, from: Int, to: Int, count: Int) -> Bool {
  decreases count

  from == to
    or (count > 0 and any last in 0..@place_count() {
      @is_link(last, to) and @is_within(from, last, count - 1)
    })
}

// A chain follows conflicts forward in either log, and crosses between the logs at paired events.
pub spec fn Logs.is_link(self, from: Int, to: Int) -> Bool {
  0 <= from < @place_count()
    and 0 <= to < @place_count()
    and (@precedes(from, to) or @are_paired(from, to) or @are_paired(to, from))
}

// The two events are in the same log, in this order, and they conflict.
pub spec fn Logs.precedes(self, from: Int, to: Int) -> Bool {
  if 0 <= from < to < @first.size {
    conflict(@first[from], @first[to])
  } else {
    @first.size <= from < to < @place_count()
      and conflict(@second[from - @first.size], @second[to - @first.size])
  }
}

pub spec fn Logs.are_paired(self, in_first: Int, in_second: Int) -> Bool {
  any pair in @pairs {
    pair.first == in_first and @first.size + pair.second == in_second
  }
}

// These divergences are real, and are enough to tell which events any difference affects.
pub spec fn Logs.is_summed_up_by(self, divergences: [Divergence]) -> Bool {
  (every each in divergences { @is_difference(each) }) and every difference: Divergence {
    if @is_difference(difference) {
      any each in divergences { @is_downstream(difference, each) }
    }
  }
}

// The pairs are those of a pairing that leaves out only surplus events.
pub spec fn Logs.is_paired_by(self, pairing: Pairing) -> Bool {
  is_pairing(pairing, @first, @second)
    and are_pairs(@pairs, pairing.in_second)
    and leaves_only_surplus(pairing.in_second, @first, @second)
    and leaves_only_surplus(pairing.in_first, @second, @first)
}

// Whether these include each difference with nothing different before it, apart from crossings.
pub spec fn Logs.lacks_only_crossings(self, found: [Divergence]) -> Bool {
  every each: Divergence {
    if @is_difference(each) and @has_common_past(each) { found.has(each) or @is_crossing(each) }
  }
}

pub spec fn Logs.is_crossing(self, divergence: Divergence) -> Bool {
  divergence is :reversed(before, after) and is_crossing(before, after, @first)
}

// A difference that isn't found is downstream of one that is. Unless it's a crossing, it has
// something different before it.
pub proof fn nothing_is_hidden(logs: Logs, pairing: Pairing, found: [Divergence]) {
  require logs.is_paired_by(pairing) and are_divergences(found, logs.first, pairing)
  claim logs.is_summed_up_by(found)
  claim logs.lacks_only_crossings(found)

  prove every difference: Divergence {
    if logs.is_difference(difference) {
      (any each in found { logs.is_downstream(difference, each) })
        and (found.has(difference)
          or logs.is_crossing(difference)
          or not logs.has_common_past(difference))
    }
  } by {
    logs.leads_to_itself(logs.place_of(difference))
    if difference is :reversed(before, after) {
      prove every each in found {
        if stands_for(each, before, after, logs.first) {
          logs.is_downstream(difference, each)
            and (each == difference
              or logs.is_crossing(difference)
              or not logs.has_common_past(difference))
        }
      } by {
        stand_in_is_upstream(logs, pairing, each, before, after)
      }
    }
  }
}

proof fn stand_in_is_upstream(
  logs: Logs,
  pairing: Pairing,
  stand_in: Divergence,
  before: Pair,
  after: Pair,
) {
  require logs.is_paired_by(pairing) and logs.is_difference(:reversed(before, after))
  require logs.is_difference(stand_in) and stands_for(stand_in, before, after, logs.first)
  claim logs.is_downstream(:reversed(before, after), stand_in)
  claim stand_in == :reversed(before, after)
    or is_crossing(before, after, logs.first)
    or not logs.has_common_past(:reversed(before, after))

  :reversed(one, other) = stand_in else return
  logs.leads_to_itself(one.first)
  if is_crossing(before, after, logs.first) {
    if one != before {
      // They share their other event, which follows the stand-in's start in the first log.
      logs.leads_on(one.first, one.first, after.first)

      // The chain crosses to the second log there.
      logs.leads_on(one.first, after.first, logs.first.size + after.second)

      // In the second log, that event comes before this reversal's start.
      logs.leads_on(one.first, logs.first.size + after.second, logs.first.size + before.second)
      logs.leads_on(one.first, logs.first.size + before.second, before.first)
    }
  } else if one != before {
    // The stand-in's own event comes before this reversal's start in the first log.
    logs.leads_on(one.first, one.first, before.first)
  } else if other != after {
    // Its other event comes before this reversal's start in the second log.
    other_place = logs.first.size + other.second
    logs.leads_on(one.first, other.first, other_place)
  }
}

// To be downstream of any difference is to be downstream of one that sums them up.
pub proof fn Logs.is_affected_by_one(self, divergences: [Divergence], place: Int) {
  require @is_summed_up_by(divergences)
  claim @is_affected(place) == any each in divergences { @leads_to(@place_of(each), place) }

  prove every difference: Divergence {
    every each in divergences {
      if @is_downstream(difference, each) and @leads_to(@place_of(difference), place) {
        @leads_to(@place_of(each), place)
      }
    }
  } by {
    @leads_through(@place_of(each), @place_of(difference), place)
  }
}

pub proof fn Logs.is_summed_up_by_causes(self, divergences: [Divergence], causes: [Divergence]) {
  require @is_summed_up_by(divergences)
  require every each in divergences {
    any cause in causes { @is_downstream(each, cause) }
  }

  claim every difference: Divergence {
    if @is_difference(difference) {
      any cause in causes { @is_downstream(difference, cause) }
    }
  }

  prove every difference: Divergence {
    every each in divergences {
      every cause in causes {
        if @is_downstream(difference, each) and @is_downstream(each, cause) {
          @is_downstream(difference, cause)
        }
      }
    }
  } by {
    @leads_through(@place_of(cause), @place_of(each), @place_of(difference))
  }
}

pub proof fn Logs.affects_what_follows(self, earlier: Int, place: Int) {
  require @is_affected(earlier) and @is_link(earlier, place)
  claim @is_affected(place)

  prove every each: Divergence {
    if @leads_to(@place_of(each), earlier) { @leads_to(@place_of(each), place) }
  } by {
    @leads_on(@place_of(each), earlier, place)
  }
}

proof fn Logs.has_steps(self, from: Int, to: Int, steps: Steps) {
  require @is_within(from, to, steps.count)
  claim @leads_to(from, to)
}

pub proof fn Logs.leads_to_itself(self, place: Int) { claim @leads_to(place, place) }

pub proof fn Logs.leads_on(self, from: Int, last: Int, to: Int) {
  require @leads_to(from, last) and @is_link(last, to)
  claim @leads_to(from, to)

  prove every steps: Steps {
    if @is_within(from, last, steps.count) { @leads_to(from, to) }
  } by {
    prove @is_within(from, last, max(steps.count, 0))
    @has_steps(from, to, Steps { count: max(steps.count, 0) + 1 })
  }
}

pub proof fn Logs.leads_through(self, from: Int, middle: Int, to: Int) {
  require @leads_to(from, middle) and @leads_to(middle, to)
  claim @leads_to(from, to)

  prove every steps: Steps {
    if @is_within(middle, to, steps.count) { @leads_to(from, to) }
  } by {
    @leads_through_within(from, middle, to, steps.count)
  }
}

proof fn Logs.leads_through_within(self, from: Int, middle: Int, to: Int, count: Int) {
  require @leads_to(from, middle) and @is_within(middle, to, count)
  decreases count
  claim @leads_to(from, to)

  if middle == to { return }
  prove every last in 0..@place_count() {
    if @is_link(last, to) and @is_within(middle, last, count - 1) { @leads_to(from, to) }
  } by {
    @leads_through_within(from, middle, last, count - 1)
    @leads_on(from, last, to)
  }
}
