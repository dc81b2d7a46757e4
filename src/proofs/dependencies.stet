// The lemmas behind dependencies.stet's claims, and the terms that only they and its helpers use.

part of dependencies

// The events that a node stands for, while the groups are still being found.
spec fn members(node: Size?, log_size: Int, groups: [List<Size>]) -> [Size] {
  at = node else return []
  if at < log_size {
    [at]
  } else if at - log_size < groups.size {
    groups[at - log_size]
  } else {
    []
  }
}

spec fn extends(groups: [List<Size>], before: [List<Size>]) -> Bool {
  before.size <= groups.size and every nth in 0..before.size { groups[nth] == before[nth] }
}

spec fn are_groups(groups: [List<Size>], log_size: Int) -> Bool {
  every group in groups {
    every at in group { at < log_size }
  }
}

// This is the resource's last turn before `end`, and `before` has the events of the previous one.
spec fn Turn.is_latest(self, before: [Size], log: [Event], resource: Str, end: Int) -> Bool {
  opaque
  end <= log.size
    and @access != :unused
    and not @events.is_empty()
    and (@access != :exclusive or @events.size == 1)
    and (every at in @events {
      @events[0] <= at < end and access_of(log[at], resource) == @access
    })
    and (every at in before {
      at < @events[0] and clash(access_of(log[at], resource), @access)
    })
    and every at in 0..end {
      access_of(log[at], resource) == :unused
        or (any each in @events { each == at })
        or any step in before { is_behind(log, at, step) }
    }
}

// A turn sums up the uses before the event at `at`, and that event's too if it has had its turn.
spec fn Turn.sums_up(self, log: [Event], resource: Str, at: Int, groups: [List<Size>]) -> Bool {
  end = if @ends_with(at) { at + 1 } else { at }
  @is_latest(members(@previous, log.size, groups), log, resource, end)
    and if @previous is some(node) { node < log.size + groups.size }
}

spec fn Turn.ends_with(self, at: Int) -> Bool {
  not @events.is_empty() and @events[@events.size - 1] == at
}

spec fn are_turns(turns: Map<Str, Turn>, log: [Event], at: Int, groups: [List<Size>]) -> Bool {
  at <= log.size
    and (every resource, turn in turns { turn.sums_up(log, resource, at, groups) })
    and every earlier in 0..at {
      every resource: Text {
        if access_of(log[earlier], resource) != :unused { turns.has(resource) }
      }
    }
}

spec fn has_had_turn(at: Int, resource: Str, turns: Map<Str, Turn>) -> Bool {
  turns.get(resource) is some(turn) and turn.ends_with(at)
}

// `found` has just the turns before those that the event has had.
spec fn are_previous(found: [Size], turns: Map<Str, Turn>, at: Int) -> Bool {
  (every _, turn in turns {
    if turn.ends_with(at) and turn.previous is some(node) { found.has(node) }
  })
    and every node in found {
      any _, turn in turns { turn.ends_with(at) and turn.previous == some(node) }
    }
}

// What `are_dependencies` asks of one event.
spec fn are_direct(direct: [Size], log: [Event], at: Int, groups: [List<Size>]) -> Bool {
  opaque
  0 <= at < log.size
    and (every node in direct {
      node < log.size + groups.size and every step in members(node, log.size, groups) {
        step < at and conflict(log[step], log[at])
      }
    })
    and every earlier in 0..at {
      if conflict(log[earlier], log[at]) {
        any node in direct {
          any step in members(node, log.size, groups) { is_behind(log, earlier, step) }
        }
      }
    }
}

// A use from before this turn conflicts with its first event, or else with the turn in between.
proof fn Turn.follows_all(self, before: [Size], log: [Event], resource: Str, end: Int) {
  require @is_latest(before, log, resource, end)
  claim end <= log.size and every at in 0..end {
    access_of(log[at], resource) == :unused or any step in @events { is_behind(log, at, step) }
  }
}

// The previous turn is all that an event has to follow for this resource.
proof fn Turn.gives_dependencies(self, before: [Size], log: [Event], resource: Str, at: Int) {
  require 0 <= at < log.size and @is_latest(before, log, resource, at + 1) and @ends_with(at)
  claim every step in before { step < at and conflict(log[step], log[at]) }
  claim every earlier in 0..at {
    if clash(access_of(log[earlier], resource), access_of(log[at], resource)) {
      any step in before { is_behind(log, earlier, step) }
    }
  }
}

proof fn turns_give_dependencies(
  found: [Size],
  turns: Map<Str, Turn>,
  log: [Event],
  at: Int,
  groups: [List<Size>],
) {
  require 0 <= at < log.size
    and are_turns(turns, log, at, groups)
    and are_previous(found, turns, at)
  require every resource: Text {
    if access_of(log[at], resource) != :unused { has_had_turn(at, resource, turns) }
  }

  claim are_direct(found, log, at, groups)

  prove every resource, turn in turns {
    if turn.ends_with(at) {
      every step in members(turn.previous, log.size, groups) {
        step < at and conflict(log[step], log[at])
      }
    }
  } by {
    turn.gives_dependencies(members(turn.previous, log.size, groups), log, resource, at)
  }

  prove every earlier in 0..at {
    if conflict(log[earlier], log[at]) {
      any node in found {
        any step in members(node, log.size, groups) { is_behind(log, earlier, step) }
      }
    }
  } by {
    conflict_is_clash(log[earlier], log[at])
    prove every resource, turn in turns {
      if clash(access_of(log[earlier], resource), access_of(log[at], resource)) {
        any step in members(turn.previous, log.size, groups) { is_behind(log, earlier, step) }
      }
    }
  }
}

proof fn are_joined(
  dependencies: Dependencies,
  direct: [List<Size>],
  groups: [List<Size>],
  log: [Event],
) {
  require dependencies.size == log.size
    and direct.size == log.size
    and dependencies.direct == direct + groups
  require are_groups(groups, log.size)
    and every at in 0..log.size { are_direct(direct[at], log, at, groups) }
  claim are_dependencies(dependencies, log)
}

proof fn depths_grow_up_to(end: Int, depths: [Size], dependencies: Dependencies, log: [Event]) {
  require are_dependencies(dependencies, log) and grow_along(depths, dependencies)
  require 0 <= end <= log.size and depths.size == log.size
  claim every later in 0..end {
    every at in 0..later {
      if conflict(log[at], log[later]) { depths[at] < depths[later] }
    }
  }

  if end > 0 { depths_grow_up_to(end - 1, depths, dependencies, log) }
}

spec fn are_group_depths(known: [Size?], depths: [Size], dependencies: Dependencies) -> Bool {
  dependencies.size + known.size == dependencies.direct.size and every group in 0..known.size {
    if known[group] is some(deepest) {
      every at in dependencies.direct[dependencies.size + group] {
        at < depths.size and depths[at] <= deepest
      }
    }
  }
}
