// The lemmas behind divergences.stet's claims, and the terms that only they and its helpers use.

part of divergences

spec fn is_unpaired(divergence: Divergence, pairing: Pairing) -> Bool {
  match divergence {
    :missing(at) => at < pairing.in_second.size and pairing.in_second[at] is none
    :extra(at) => at < pairing.in_first.size and pairing.in_first[at] is none
    :reversed(_, _) => false
  }
}

proof fn none_is_match(found: [Divergence], first: [Event], second: [Event], pairing: Pairing) {
  require are_divergences(found, first, pairing) and is_pairing(pairing, first, second)
  claim found.is_empty() == is_match(pairing, first)

  if not found.is_empty() {
    prove is_real(found[0], first, pairing)
    return
  }

  prove every at, partner in pairing.in_second { partner is not none } by {
    prove not is_real(:missing(at), first, pairing)
  }

  prove every at, partner in pairing.in_first { partner is not none } by {
    prove not is_real(:extra(at), first, pairing)
  }

  prove every later in 0..first.size {
    every at in 0..later {
      if conflict(first[at], first[later])
          and pairing.in_second[at] is some(a)
          and pairing.in_second[later] is some(b) {
        a < b
      }
    }
  } by {
    before = Pair { first: at, second: pairing.in_second[at] else 0 }
    after = Pair { first: later, second: pairing.in_second[later] else 0 }
    prove not is_reversal(before, after, first, pairing.in_second)
  }
}
