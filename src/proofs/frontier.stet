// The lemmas behind frontier.stet's claims, and the terms that only they and its helpers use.

part of frontier

spec fn Frontier.is_of(self, logs: Logs) -> Bool {
  @in_first.size == logs.first.size
    and @in_second.size == logs.second.size
    and (every at, is_on in @in_first { is_on == logs.is_on_frontier(at) })
    and every at, is_on in @in_second { is_on == logs.is_on_frontier(logs.first.size + at) }
}

spec fn is_indexed(nth: Int, resource: Str, by_resource: Map<Str, List<Size>>) -> Bool {
  by_resource.get(resource) is some(indexes) and any index in indexes { index == nth }
}

spec fn updates(pair: Pair, resource: Str, first: [Event]) -> Bool {
  pair.first < first.size and first[pair.first].updates.has(resource)
}

// Whether one event reads what another updates.
spec fn sees(reader: Pair, updater: Pair, first: [Event]) -> Bool {
  updater != reader
    and max(updater.first, reader.first) < first.size
    and reads_update(first[reader.first], first[updater.first])
}

proof fn frontiers_are_reversed(logs: Logs, before: Pair, after: Pair) {
  require are_one_to_one(logs) and logs.pairs.has(before) and logs.pairs.has(after)
  require before != after and is_crossing(before, after, logs.first)
  require logs.is_on_frontier(before.first) and logs.is_on_frontier(logs.first.size + after.second)
  claim logs.is_difference(:reversed(before, after))

  // Each is affected in the other's log too, so it can't come before the other there.
  logs.affects_what_follows(before.first, logs.first.size + before.second)
  logs.affects_what_follows(logs.first.size + after.second, after.first)
}

proof fn starts_are_affected(logs: Logs, before: Pair, after: Pair) {
  require logs.is_difference(:reversed(before, after))
  claim logs.is_affected(before.first) and logs.is_affected(logs.first.size + after.second)

  logs.affects_what_follows(before.first, after.first)
}
