// Events, and what makes two of them depend on each other.

// One entry in a log. The resources are sorted and have no repeats, so that `==` ignores how the
// caller listed them.
pub type Event {
  pub readonly label: Text,
  pub readonly reads: List<Text>,
  pub readonly writes: List<Text>,
}

pub Event is Equal, Ordered

// Events in two logs can only be paired if they're equal, so leave out of the label whatever
// differs between good runs, such as the time.
pub fn Event.new(
  take label: Text,
  take reads: List<Text> = [],
  take writes: List<Text> = [],
) -> Event {
  Event { label, reads: sorted_set(reads), writes: sorted_set(writes) }
}

fn sorted_set(take resources: List<Text>) -> List<Text> {
  resources.sort()
  resources.dedup()
  resources
}

// Whether the order of two events matters: one of them writes a resource that the other uses.
pub fn Event.conflicts_with(self, other: Event) -> Bool {
  not @contested_resources(other).is_empty()
}

// Returns the resources that two events conflict over, in alphabetical order.
pub fn Event.contested_resources(self, other: Event) -> List<Text> {
  sorted_set(
    common(@writes, other.writes) + common(@writes, other.reads) + common(@reads, other.writes)
  )
}

// Searches the longer list, since an event such as a barrier may name every resource there is.
fn common(left: [Text], right: [Text]) -> List<Text> {
  (short, long) = if left.size <= right.size { (left, right) } else { (right, left) }
  short.filter(resource => long.get(long.partition_point(each => each < resource)) == resource)
}
