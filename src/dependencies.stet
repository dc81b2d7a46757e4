// Builds the order that matters in one log.
//
// A resource's uses fall into turns. A turn is one exclusive use, a run of reads or a run of
// updates, and each of its events depends on all those of the turn before. To keep that from taking
// a link for each pair, a turn of several events gets a node of its own, called a group.

part proofs/dependencies

import ./events { Access, Event, access_of, access_to, clash, conflict, conflict_is_clash }

// The first `size` nodes are the log's events, and the rest are groups. `direct` has, for an event,
// the events and groups that it directly depends on, some perhaps twice. For a group, it has the
// events that are in it.
pub data Dependencies { size: Size, direct: List<List<Size>> }

// A resource's latest turn, and the node for the one before it.
data Turn { access: Access, events: List<Size>, previous: Size? = none }

// A chain of direct dependencies leads to an event from every earlier one that it conflicts with.
// The total size is at most twice the number of uses in the log.
pub fn find_dependencies(log: [Event]) -> Dependencies {
  claim are_dependencies(result, log)

  var direct = List<List<Size>>(), groups = List<List<Size>>(), turns = Map<Str, Turn>()
  for at in 0..log.size {
    invariant direct.size == at
      and every done in 0..at { are_direct(direct[done], log, done, groups) }

    direct.push(take_turns(log, at, edit turns, edit groups))
  }

  spec parts = (direct, groups)
  direct.append(groups)
  dependencies = Dependencies { size: log.size, direct }
  proof are_joined(dependencies, parts.0, parts.1, log)
  dependencies
}

// Gives an event its turn at each of its resources, and returns the nodes that it has to follow.
fn take_turns(
  log: [Event],
  at: Size,
  edit turns: Map<Str, Turn>,
  edit groups: List<List<Size>>,
) -> List<Size> {
  from log

  proved require at < log.size
    and are_turns(turns, log, at, groups)
    and are_groups(groups, log.size)
  proved require every _, turn in turns { not turn.ends_with(at) }
  claim are_turns(turns, log, at + 1, groups)
    and every _, turn in turns { not turn.ends_with(at + 1) }
  claim are_groups(groups, log.size) and extends(groups, old groups)
  claim are_direct(result, log, at, groups)

  event = log[at]
  var found = List<Size>()
  for nth, resource in event.writes {
    invariant every done in event.writes[..nth] { has_had_turn(at, done, turns) }

    take_turn(log, at, resource, :exclusive, edit turns, edit groups, edit found)
  }

  for nth, resource in event.reads {
    invariant every done in event.writes { has_had_turn(at, done, turns) }
    invariant every done in event.reads[..nth] { has_had_turn(at, done, turns) }

    take_turn(log, at, resource, access_to(event, resource), edit turns, edit groups, edit found)
  }

  for resource in event.updates {
    invariant are_turns(turns, log, at, groups) and are_previous(found, turns, at)

    take_turn(log, at, resource, access_to(event, resource), edit turns, edit groups, edit found)
  }

  proof turns_give_dependencies(found, turns, log, at, groups)
  found
}

fn take_turn(
  log: [Event],
  at: Size,
  resource: Str,
  access: Access,
  edit turns: Map<Str, Turn>,
  edit groups: List<List<Size>>,
  edit found: List<Size>,
) {
  from resource

  proved require at < log.size and access == access_of(log[at], resource) and access != :unused
  proved require are_turns(turns, log, at, groups) and are_previous(found, turns, at)
  proved require are_groups(groups, log.size)
  claim are_turns(turns, log, at, groups) and are_previous(found, turns, at)
  claim are_groups(groups, log.size) and extends(groups, old groups)
  claim has_had_turn(at, resource, turns)
  claim every other, turn in old turns {
    if turn.ends_with(at) { has_had_turn(at, other, turns) }
  }

  edit turn = turns.get_or_insert_by(resource, () => Turn { access, events: [at] })

  // An event takes one turn at a resource, however many of its sets list it.
  if turn.events.last() == at { return }
  proof turn.follows_all(members(turn.previous, log.size, groups), log, resource, at)
  turn.add(at, access, log.size, edit groups)
  if turn.previous is some(node) { found.push(node) }
}

// Adds an event to this turn, or else begins the next with it.
fn Turn.add(edit self, at: Size, access: Access, log_size: Size, edit groups: List<List<Size>>) {
  if clash(@access, access) {
    if @events.size == 1 {
      @previous = @events[0]
    } else {
      @previous = log_size + groups.size
      groups.push(@events)
    }

    @access = access
    @events.clear()
  }

  @events.push(at)
}

// Returns, for each event, the length of the longest chain of dependencies before it. Unlike its
// position, that doesn't change when independent events are swapped.
pub fn find_depths(dependencies: Dependencies) -> List<Size> {
  proved require dependencies.look_back()
  claim result.size == dependencies.size and grow_along(result, dependencies)

  // A group is as deep as its deepest event, which is worked out when it's first needed.
  var depths = List<Size>()
  var group_depths = List<Size?>.filled(dependencies.direct.size - dependencies.size, none)
  for at in 0..dependencies.size {
    invariant are_group_depths(group_depths, depths, dependencies)

    var depth = 0
    for nth, node in dependencies.direct[at] {
      invariant every done in dependencies.direct[at][..nth] {
        every earlier in 0..at {
          if dependencies.includes(done, earlier) { depths[earlier] < depth }
        }
      }

      if node < dependencies.size {
        depth = max(depth, depths[node] + 1)
      } else {
        group = node - dependencies.size
        deepest = group_depths[group] else deepest_of(dependencies.direct[node], depths)
        group_depths[group] = deepest
        depth = max(depth, deepest + 1)
      }
    }

    depths.push(depth)
  }

  depths
}

fn deepest_of(events: [Size], depths: [Size]) -> Size {
  claim every at in events { at < depths.size and depths[at] <= result }

  var deepest: Size = 0
  for at in events { deepest = max(deepest, depths[at]) }
  deepest
}

// Each event that has a depth is deeper than those it needs.
pub spec fn grow_along(depths: [Size], dependencies: Dependencies) -> Bool {
  every at in 0..depths.size {
    every earlier in 0..at {
      if dependencies.needs(at, earlier) { depths[earlier] < depths[at] }
    }
  }
}

pub proof fn depths_grow(depths: [Size], dependencies: Dependencies, log: [Event]) {
  require are_dependencies(dependencies, log)
  require depths.size == log.size and grow_along(depths, dependencies)
  claim are_depths(depths, log)

  depths_grow_up_to(log.size, depths, dependencies, log)
}

// Of two events that conflict, the later is the deeper.
pub spec fn are_depths(depths: [Size], log: [Event]) -> Bool {
  depths.size == log.size and every later in 0..log.size {
    every at in 0..later {
      if conflict(log[at], log[later]) { depths[at] < depths[later] }
    }
  }
}

// Whether one event directly depends on another, alone or in a group.
pub spec fn Dependencies.needs(self, at: Int, earlier: Int) -> Bool {
  0 <= at < @size <= @direct.size and any node in @direct[at] { @includes(node, earlier) }
}

// Whether a node is this event, or a group that has it.
pub spec fn Dependencies.includes(self, node: Int, at: Int) -> Bool {
  if node < @size {
    node == at
  } else {
    node < @direct.size and any member in @direct[node] { member == at }
  }
}

// A group only has events, and an event only needs earlier ones.
pub spec fn Dependencies.look_back(self) -> Bool {
  @size <= @direct.size
    and (every node in 0..@direct.size {
      every each in @direct[node] { each < @direct.size and (node < @size or each < @size) }
    })
    and every at in 0..@size {
      every node in @direct[at] {
        if node < @size {
          node < at
        } else {
          every member in @direct[node] { member < at }
        }
      }
    }
}

// An event only needs those that it conflicts with, and a short chain of conflicts leads from any
// other such event to one that it needs.
pub spec fn are_dependencies(dependencies: Dependencies, log: [Event]) -> Bool {
  dependencies.size == log.size and dependencies.look_back() and every at in 0..log.size {
    every earlier in 0..at {
      if conflict(log[earlier], log[at]) {
        any step in 0..at {
          dependencies.needs(at, step) and is_behind(log, earlier, step)
        }
      } else {
        not dependencies.needs(at, earlier)
      }
    }
  }
}

// Whether a chain of at most two conflicts, or none, leads from one event to the other.
pub spec fn is_behind(log: [Event], from: Int, to: Int) -> Bool {
  0 <= from <= to < log.size
    and (from == to or conflict(log[from], log[to]) or any middle in from + 1..to {
      conflict(log[from], log[middle]) and conflict(log[middle], log[to])
    })
}
