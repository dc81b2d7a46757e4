// Builds the order that matters in one log.

import ./events { Event }

// The uses of a resource that the next one may have to follow.
data Uses { last_write: Size? = none, reads_since: List<Size> = [] }

// Returns, for each event, the earlier ones that it directly depends on, some perhaps twice. A
// chain of these leads to every other earlier event that it conflicts with. The total size is at
// most twice the number of reads and writes in the log.
pub fn find_dependencies(log: [Event]) -> List<List<Size>> {
  var dependencies = List<List<Size>>(), uses = Map<Str, Uses>()
  for at, event in log {
    dependencies.push(direct_dependencies(event, uses))
    for resource in event.reads { uses.get_or_insert(resource, Uses {}).reads_since.push(at) }
    for resource in event.writes { uses[resource] = Uses { last_write: at } }
  }

  dependencies
}

fn direct_dependencies(event: Event, uses: Map<Str, Uses>) -> List<Size> {
  var found = List<Size>()
  for resource in event.reads {
    if uses.get(resource)?.last_write is some(write) { found.push(write) }
  }

  for resource in event.writes {
    earlier = uses.get(resource) else continue
    if earlier.last_write is some(write) { found.push(write) }
    found.extend(earlier.reads_since)
  }

  found
}

// Returns, for each event, the length of the longest chain of dependencies before it. Unlike its
// position, that doesn't change when independent events are swapped.
pub fn find_depths(dependencies: [List<Size>]) -> List<Size> {
  var depths = List<Size>()
  for direct in dependencies {
    var depth = 0
    for earlier in direct { depth = max(depth, depths[earlier] + 1) }
    depths.push(depth)
  }

  depths
}
