// Events, and what makes two of them depend on each other. `clash` is the rule for that, which
// the dependencies, the stamps of repeats and the contested resources all go by.

part proofs/events

// One entry in a log. The resources are sorted and have no repeats, so that `==` ignores how the
// caller listed them.
pub type Event {
  pub readonly label: Text,
  pub readonly reads: List<Text>,
  pub readonly writes: List<Text>,
  pub readonly updates: List<Text>,
}
  claim is_increasing(@reads) and is_increasing(@writes) and is_increasing(@updates)

pub Event is Equal, Ordered

// Events in two logs can only be paired if they're equal, so leave out of the label whatever
// differs between good runs, such as the time. An update is a change that you promise can swap
// places with any other update of that resource, such as adding to a counter.
pub fn Event.new(
  take label: Text,
  take reads: List<Text> = [],
  take writes: List<Text> = [],
  take updates: List<Text> = [],
) -> Event {
  claim result.label == old label
  claim has_same_members(result.reads, old reads) and has_same_members(result.writes, old writes)
  claim has_same_members(result.updates, old updates)

  Event {
    label,
    reads: sorted_set(reads),
    writes: sorted_set(writes),
    updates: sorted_set(updates),
  }
}

fn sorted_set(take resources: List<Text>) -> List<Text> {
  claim is_increasing(result) and has_same_members(result, old resources)

  resources.sort()
  resources.dedup()
  resources
}

// How an event uses a resource. A write is exclusive, since it conflicts with every other use.
pub type Access = unused | reading | updating | exclusive

// Whether two events conflict on a resource to which they have these kinds of access.
pub table clash(a: Access, b: Access) -> Bool {
  :unused   | _         => false
  _         | :unused   => false
  :reading  | :reading  => false
  :updating | :updating => false
  _         | _         => true
}

// What an event's uses of one resource amount to. To both read and update it conflicts with every
// other use, as a write does.
pub fn access_to(event: Event, resource: Str) -> Access {
  claim result == access_of(event, resource)

  if is_among(resource, event.writes) { return :exclusive }
  match (is_among(resource, event.reads), is_among(resource, event.updates)) {
    (true, true) => :exclusive
    (true, false) => :reading
    (false, true) => :updating
    (false, false) => :unused
  }
}

// Whether the order of two events matters: one of them writes a resource that the other uses, or
// updates one that the other reads.
pub fn Event.conflicts_with(self, other: Event) -> Bool {
  claim result == conflict(self, other)

  // Two reads never conflict, and nor do two updates.
  claim if (@writes + other.writes + @updates + other.updates).is_empty() { not result }
  claim if (@writes + other.writes + @reads + other.reads).is_empty() { not result }

  // No read or write of what an event updates is ever overlooked.
  claim every resource in @updates {
    if other.reads.has(resource) or other.writes.has(resource) { result }
  }

  claim every resource in other.updates {
    if @reads.has(resource) or @writes.has(resource) { result }
  }

  not @contested_resources(other).is_empty()
}

// Returns the resources that two events conflict over, in byte order.
pub fn Event.contested_resources(self, other: Event) -> List<Text> {
  claim every resource in result { contest(self, other, resource) }
  claim every resource in @writes + other.writes + @updates + other.updates {
    if contest(self, other, resource) { result.has(resource) }
  }

  // Whole sets are matched up, so that those which can't clash cost nothing, however large.
  var contested = List<Text>()
  for own in listed_accesses {
    resources = listed_for(self, own)
    if resources.is_empty() { continue }
    for others in listed_accesses {
      if clash(own, others) {
        add_common(edit contested, resources, listed_for(other, others))
      }
    }
  }

  sorted_set(contested)
}

// Returns each resource that an event uses, once and in byte order.
pub fn Event.resources(self) -> List<Str> {
  var all = List<Str>()
  for resource in @reads { all.push(resource) }
  for resource in @writes { all.push(resource) }
  for resource in @updates { all.push(resource) }
  all.sort()
  all.dedup()
  all
}

// The access that each of an event's three sets gives.
const listed_accesses = [Access.reading, :updating, :exclusive]

// Returns the one of an event's sets that gives it this access. A resource may be in several.
fn listed_for(event: Event, access: Access) -> [Text] {
  match access {
    :unused => []
    :reading => event.reads
    :updating => event.updates
    :exclusive => event.writes
  }
}

// Searches the longer list, since an event such as a barrier may name every resource there is.
fn add_common(edit found: List<Text>, left: [Text], right: [Text]) {
  proved require is_increasing(left) and is_increasing(right)
  claim every resource: Text {
    found.has(resource)
      == ((old found).has(resource) or (left.has(resource) and right.has(resource)))
  }

  (short, long) = if left.size <= right.size { (left, right) } else { (right, left) }
  for at, resource in short {
    invariant every each: Text {
      found.has(each) == ((old found).has(each) or (short[..at].has(each) and long.has(each)))
    }

    if is_among(resource, long) { found.push(resource) }
  }
}

fn is_among(resource: Str, sorted: [Text]) -> Bool {
  proved require is_increasing(sorted)
  claim result == sorted.has(resource)

  sorted.get(sorted.partition_point(each => each < resource)) == resource
}

// The claims of the whole package are written in terms of these definitions. They state the rule
// again without `clash`, so that a slip in it fails a proof.

pub spec fn conflict(a: Event, b: Event) -> Bool {
  (any resource in a.writes { is_used(resource, b) })
    or (any resource in b.writes { is_used(resource, a) })
    or reads_update(a, b)
    or reads_update(b, a)
}

pub spec fn reads_update(reader: Event, updater: Event) -> Bool {
  any resource in reader.reads { updater.updates.has(resource) }
}

pub spec fn is_used(resource: Str, event: Event) -> Bool {
  event.reads.has(resource) or event.writes.has(resource) or event.updates.has(resource)
}

spec fn contest(a: Event, b: Event, resource: Text) -> Bool {
  (a.writes.has(resource) and is_used(resource, b))
    or (b.writes.has(resource) and is_used(resource, a))
    or (a.updates.has(resource) and b.reads.has(resource))
    or (b.updates.has(resource) and a.reads.has(resource))
}

pub spec fn access_of(event: Event, resource: Str) -> Access {
  opaque
  is_read = event.reads.has(resource)
  is_updated = event.updates.has(resource)
  if event.writes.has(resource) or (is_read and is_updated) { return :exclusive }
  if is_read { :reading } else if is_updated { :updating } else { :unused }
}

spec fn is_increasing(resources: [Text]) -> Bool {
  every later in 0..resources.size {
    every at in 0..later { resources[at] < resources[later] }
  }
}

spec fn has_same_members(a: [Text], b: [Text]) -> Bool {
  (every resource in a { b.has(resource) }) and every resource in b { a.has(resource) }
}
