import ../tests/samples { Resource, names }
import ./pairing { Pair }

type Resources = List<Resource> where it.size <= 4

// There can be enough events for each to be in more than a few reversals.
type Sets = List<[Resources; 3]> where 1 <= it.size <= 24

test "each reversal lists just the resources that its own two events contest" (
  sets: Sets,
  skipped: List<(u8, u8)>,
) {
  log = sets.map(each => Event("e", names(each[0]), names(each[1]), names(each[2])))
  is_skipped = Set.of(skipped.map(((a, b)) => (Int(a) % log.size, Int(b) % log.size)))
  var divergences = List<Divergence>(), expected = List<Text>()
  for after in 0..log.size {
    divergences.push(:missing(after))
    expected.push("")
    for before in 0..after {
      if is_skipped.has((before, after)) { continue }
      divergences.push(
        :reversed(Pair { first: before, second: after }, Pair { first: after, second: before })
      )

      expected.push(log[before].contested_resources(log[after]).join(", "))
    }
  }

  expect list_contested(divergences, log) == expected
}
