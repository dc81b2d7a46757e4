// The lemmas behind resemblance.stet's claims, and the terms that only they and its helpers use.

part of resemblance

pub proof fn pairs_give_places(pairs: [Pair], pairing: Pairing, first: [Event], second: [Event]) {
  require is_pairing(pairing, first, second) and are_pairs(pairs, pairing.in_second)
  claim places_in_first(pairs, second.size) == pairing.in_first
}

pub proof fn none_is_struck(places: [Size?], next: Size?) {
  require every nth, place in places { (place else -1) == nth }
  require if next is some(kept) { kept >= places.size }
  decreases places.size
  claim fewest_struck(places, next) == 0

  if places.is_empty() { return }
  none_is_struck(places[..places.size - 1], next)
  none_is_struck(places[..places.size - 1], places[places.size - 1])
}
