// Events, and what makes two of them depend on each other.

part proofs/events

// One entry in a log. The resources are sorted and have no repeats, so that `==` ignores how the
// caller listed them.
pub type Event {
  pub readonly label: Text,
  pub readonly reads: List<Text>,
  pub readonly writes: List<Text>,
  pub readonly updates: List<Text>,
}
  claim is_increasing(@reads) and is_increasing(@writes) and is_increasing(@updates)

pub Event is Equal, Ordered

// Events in two logs can only be paired if they're equal, so leave out of the label whatever
// differs between good runs, such as the time. An update is a change that you promise can swap
// places with any other update of that resource, such as adding to a counter.
pub fn Event.new(
  take label: Text,
  take reads: List<Text> = [],
  take writes: List<Text> = [],
  take updates: List<Text> = [],
) -> Event {
  claim result.label == old label
  claim has_same_members(result.reads, old reads) and has_same_members(result.writes, old writes)
  claim has_same_members(result.updates, old updates)

  Event {
    label,
    reads: sorted_set(reads),
    writes: sorted_set(writes),
    updates: sorted_set(updates),
  }
}

fn sorted_set(take resources: List<Text>) -> List<Text> {
  claim is_increasing(result) and has_same_members(result, old resources)

  resources.sort()
  resources.dedup()
  resources
}

// Whether the order of two events matters: one of them writes a resource that the other uses, or
// updates one that the other reads.
pub fn Event.conflicts_with(self, other: Event) -> Bool {
  claim result == conflict(self, other)

  // Two reads never conflict, and nor do two updates.
  claim if (@writes + other.writes + @updates + other.updates).is_empty() { not result }
  claim if (@writes + other.writes + @reads + other.reads).is_empty() { not result }

  // No read or write of what an event updates is ever overlooked.
  claim every resource in @updates {
    if other.reads.has(resource) or other.writes.has(resource) { result }
  }

  claim every resource in other.updates {
    if @reads.has(resource) or @writes.has(resource) { result }
  }

  not @contested_resources(other).is_empty()
}

// Returns the resources that two events conflict over, in alphabetical order.
pub fn Event.contested_resources(self, other: Event) -> List<Text> {
  claim every resource in result { contest(self, other, resource) }
  claim every resource in @writes + other.writes + @updates + other.updates {
    if contest(self, other, resource) { result.has(resource) }
  }

  sorted_set(
    common(@writes, other.writes)
      + common(@writes, other.reads)
      + common(@reads, other.writes)
      + common(@writes, other.updates)
      + common(@updates, other.writes)
      + common(@reads, other.updates)
      + common(@updates, other.reads)
  )
}

// Returns each resource that an event uses, once and in byte order.
pub fn Event.resources(self) -> List<Str> {
  var all = List<Str>()
  for resource in @reads { all.push(resource) }
  for resource in @writes { all.push(resource) }
  for resource in @updates { all.push(resource) }
  all.sort()
  all.dedup()
  all
}

// What an event's uses of one resource amount to. To both read and update it conflicts with every
// other use, as a write does.
pub type Access = unused | reading | updating | exclusive

pub fn access_to(event: Event, resource: Str) -> Access {
  claim result == access_of(event, resource)

  if is_among(resource, event.writes) { return :exclusive }
  match (is_among(resource, event.reads), is_among(resource, event.updates)) {
    (true, true) => :exclusive
    (true, false) => :reading
    (false, true) => :updating
    (false, false) => :unused
  }
}

// Whether two events conflict on a resource to which they have these kinds of access.
pub fn clash(a: Access, b: Access) -> Bool {
  a != :unused and b != :unused and (a != b or a == :exclusive)
}

// Searches the longer list, since an event such as a barrier may name every resource there is.
fn common(left: [Text], right: [Text]) -> List<Text> {
  proved require is_increasing(left) and is_increasing(right)
  claim every resource in result { left.has(resource) and right.has(resource) }
  claim every resource in left {
    if right.has(resource) { result.has(resource) }
  }

  (short, long) = if left.size <= right.size { (left, right) } else { (right, left) }
  var found = List<Text>()
  for at, resource in short {
    invariant every each in short[..at] {
      if long.has(each) { found.has(each) }
    }

    if is_among(resource, long) { found.push(resource) }
  }

  found
}

fn is_among(resource: Str, sorted: [Text]) -> Bool {
  proved require is_increasing(sorted)
  claim result == sorted.has(resource)

  sorted.get(sorted.partition_point(each => each < resource)) == resource
}

// The claims of the whole package are written in terms of these definitions.

pub spec fn conflict(a: Event, b: Event) -> Bool {
  (any resource in a.writes { is_used(resource, b) })
    or (any resource in b.writes { is_used(resource, a) })
    or reads_update(a, b)
    or reads_update(b, a)
}

pub spec fn reads_update(reader: Event, updater: Event) -> Bool {
  any resource in reader.reads { updater.updates.has(resource) }
}

pub spec fn is_used(resource: Str, event: Event) -> Bool {
  event.reads.has(resource) or event.writes.has(resource) or event.updates.has(resource)
}

spec fn contest(a: Event, b: Event, resource: Text) -> Bool {
  (a.writes.has(resource) and is_used(resource, b))
    or (b.writes.has(resource) and is_used(resource, a))
    or (a.updates.has(resource) and b.reads.has(resource))
    or (b.updates.has(resource) and a.reads.has(resource))
}

pub spec fn access_of(event: Event, resource: Str) -> Access {
  opaque
  is_read = event.reads.has(resource)
  is_updated = event.updates.has(resource)
  if event.writes.has(resource) or (is_read and is_updated) { return :exclusive }
  if is_read { :reading } else if is_updated { :updating } else { :unused }
}

spec fn is_increasing(resources: [Text]) -> Bool {
  every later in 0..resources.size {
    every at in 0..later { resources[at] < resources[later] }
  }
}

spec fn has_same_members(a: [Text], b: [Text]) -> Bool {
  (every resource in a { b.has(resource) }) and every resource in b { a.has(resource) }
}
