// Builds the order that matters in one log.

import ./events { Event, conflict }

// The uses of a resource that the next one may have to follow.
data Uses { last_write: Size? = none, reads_since: List<Size> = [] }

// Returns, for each event, the earlier ones that it directly depends on, some perhaps twice. A
// chain of these leads to every other earlier event that it conflicts with. The total size is at
// most twice the number of reads and writes in the log.
pub fn find_dependencies(log: [Event]) -> List<List<Size>> {
  claim are_dependencies(result, log)

  var dependencies = List<List<Size>>(), uses = Map<Str, Uses>()
  for at in 0..log.size {
    // `uses` sums up the events so far.
    invariant are_real(uses, log, at) and are_complete(uses, log, at)

    dependencies.push(direct_dependencies(log, at, uses))
    record_uses(log, at, edit uses)
  }

  dependencies
}

fn direct_dependencies(log: [Event], at: Size, uses: Map<Str, Uses>) -> List<Size> {
  proved require at < log.size and are_real(uses, log, at) and are_complete(uses, log, at)
  claim are_direct(result, log, at)

  event = log[at]
  var found = List<Size>()
  for nth, resource in event.reads {
    invariant every done in event.reads[..nth] {
      if uses.get(done) is some(earlier) and earlier.last_write is some(write) { found.has(write) }
    }

    if uses.get(resource)?.last_write is some(write) { found.push(write) }
  }

  for nth, resource in event.writes {
    invariant every each in found { each < at and conflict(log[each], event) }
    invariant every done in event.reads {
      if uses.get(done) is some(earlier) and earlier.last_write is some(write) { found.has(write) }
    }

    invariant every done in event.writes[..nth] {
      if uses.get(done) is some(earlier) and earlier.last_write is some(write) { found.has(write) }
    }

    invariant every done in event.writes[..nth] {
      if uses.get(done) is some(earlier) {
        every each in earlier.reads_since { found.has(each) }
      }
    }

    earlier = uses.get(resource) else continue
    if earlier.last_write is some(write) { found.push(write) }
    found.extend(earlier.reads_since)
  }

  found
}

fn record_uses(log: [Event], at: Size, edit uses: Map<Str, Uses>) {
  from log

  proved require at < log.size and are_real(uses, log, at) and are_complete(uses, log, at)
  claim are_real(uses, log, at + 1) and are_complete(uses, log, at + 1)

  event = log[at]
  for nth, resource in event.reads {
    invariant are_real(uses, log, at + 1)
    invariant are_complete(uses, log, at)
    invariant every done in event.reads[..nth] { knows_read(uses, done, at) }

    uses.get_or_insert(resource, Uses {}).reads_since.push(at)
  }

  for nth, resource in event.writes {
    invariant are_real(uses, log, at + 1)
    invariant are_complete(uses, log, at)
    invariant every done in event.reads { knows_read(uses, done, at) }
    invariant every done in event.writes[..nth] { knows_write(uses, done, at) }

    uses[resource] = Uses { last_write: at }
  }
}

// Returns, for each event, the length of the longest chain of dependencies before it. Unlike its
// position, that doesn't change when independent events are swapped.
pub fn find_depths(dependencies: [List<Size>]) -> List<Size> {
  var depths = List<Size>()
  for direct in dependencies {
    var depth = 0
    for earlier in direct { depth = max(depth, depths[earlier] + 1) }
    depths.push(depth)
  }

  depths
}

pub spec fn are_dependencies(dependencies: [List<Size>], log: [Event]) -> Bool {
  dependencies.size == log.size
    and every at in 0..log.size { are_direct(dependencies[at], log, at) }
}

// Each of `direct` is an earlier event that conflicts with the one at `at`, and any other such
// event conflicts with one of them and comes before it.
spec fn are_direct(direct: [Size], log: [Event], at: Int) -> Bool {
  0 <= at < log.size
    and (every each in direct { each < at and conflict(log[each], log[at]) })
    and every earlier in 0..at {
      if conflict(log[earlier], log[at]) {
        any step in direct {
          step == earlier or (earlier < step and conflict(log[earlier], log[step]))
        }
      }
    }
}

// Each use that's recorded is one that an event before `end` made.
spec fn are_real(uses: Map<Str, Uses>, log: [Event], end: Int) -> Bool {
  end <= log.size and every resource, each in uses {
    (if each.last_write is some(write) { write < end and log[write].writes.has(resource) })
      and every at in each.reads_since { at < end and log[at].reads.has(resource) }
  }
}

// Each use by an event before `end` is recorded, or else a write that came after it is.
spec fn are_complete(uses: Map<Str, Uses>, log: [Event], end: Int) -> Bool {
  end <= log.size and every at in 0..end {
    (every resource in log[at].reads { knows_read(uses, resource, at) })
      and every resource in log[at].writes { knows_write(uses, resource, at) }
  }
}

spec fn knows_write(uses: Map<Str, Uses>, resource: Str, at: Int) -> Bool {
  uses.get(resource) is some(each) and each.last_write is some(write) and write >= at
}

spec fn knows_read(uses: Map<Str, Uses>, resource: Str, at: Int) -> Bool {
  knows_write(uses, resource, at)
    or (uses.get(resource) is some(each) and any since in each.reads_since { since == at })
}
