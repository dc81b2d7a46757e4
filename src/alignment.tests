import ../tests/samples { log }

test "a stamp counts the earlier landmarks that conflict" {
  events = log("a:X b:x c:x d:X e:XY f:xy")
  expect find_stamps(events, [true, true, true, false, true, true]) == [0, 1, 1, 3, 3, 3]
}

// Tries every way to pair the lists in order.
fn least_distance(longer: [Int], shorter: [Int]) -> Int {
  if shorter.is_empty() { return 0 }
  paired = (longer[0] - shorter[0]).abs() + least_distance(longer[1..], shorter[1..])
  if longer.size == shorter.size {
    paired
  } else {
    min(paired, least_distance(longer[1..], shorter))
  }
}

type Stamp = Int where 0 <= it <= 12
type Stamps = List<Stamp> where it.size <= 10

test "no other choice of stamps is closer, or as close and sooner" (one: Stamps, other: Stamps) {
  (longer, shorter) = if one.size >= other.size { (one, other) } else { (other, one) }
  check_choice(longer.map(stamp => Int(stamp)).sorted(), shorter.map(stamp => Int(stamp)).sorted())
}

fn check_choice(longer: [Int], shorter: [Int]) {
  chosen = choose_closest(longer, shorter)
  var distance = 0
  expect chosen.size == shorter.size
  for nth, at in chosen { distance += (longer[at] - shorter[nth]).abs() }
  expect distance == least_distance(longer, shorter)

  // Each stamp is chosen unless that would add to the distance.
  var passed = 0
  for at, stamp in longer {
    if passed == shorter.size { break }
    if_chosen =
      (stamp - shorter[passed]).abs() + least_distance(longer[at + 1..], shorter[passed + 1..])

    expect chosen.has(at) == (if_chosen == least_distance(longer[at..], shorter[passed..]))
    if chosen.has(at) { passed += 1 }
  }
}
