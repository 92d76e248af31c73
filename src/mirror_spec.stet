// The terms of the claims about mirrors. None of this is built into the program.
part of mirror

// These are the original's products, each replaced by its antiparticle, in any order.
spec fn Pairing.is_mirror(self, products: [Int], original: SavedDecay) -> Bool {
  is_permutation(products, original.products.map(id => @antiparticle(id)))
}

spec fn Pairing.is_exact_mirror(
  self,
  products: [Int],
  probability: Fraction,
  original: SavedDecay,
) -> Bool {
  @is_mirror(products, original) and probability == original.probability
}

// The parent, and each product of its decays, is mirrored by a particle of the opposite charge.
spec fn Pairing.reverses_charges(
  self,
  parent_id: Int,
  originals: [SavedDecay],
  known: Roster,
) -> Bool {
  are_opposite(known, parent_id, @antiparticle(parent_id)) and every original in originals {
    every id in original.products { are_opposite(known, id, @antiparticle(id)) }
  }
}

spec fn are_opposite(known: Roster, first_id: Int, second_id: Int) -> Bool {
  known.by_id.get(first_id) is some(first)
    and known.by_id.get(second_id) is some(second)
    and first.charge_thirds + second.charge_thirds == 0
}

spec fn is_neutral_or_paired(id: Int, pairs: [(Int, Int)], known: Roster) -> Bool {
  (known.by_id.get(id) is some(particle) and particle.charge_thirds == 0)
    or any pair in pairs { is_in(id, pair) }
}

// No two of these are into the same products.
spec fn has_no_repeats(decays: [SavedDecay]) -> Bool {
  every j in 0..decays.size {
    every i in 0..j { not is_permutation(decays[i].products, decays[j].products) }
  }
}

spec fn are_different(mirrors: [Mirror]) -> Bool {
  every j in 0..mirrors.size {
    every i in 0..j { not is_permutation(mirrors[i].products, mirrors[j].products) }
  }
}

// No particle is in two pairs, or twice in one.
spec fn are_apart(pairs: [(Int, Int)]) -> Bool {
  every j, (first, second) in pairs {
    first != second
      and every i in 0..j { not is_in(first, pairs[i]) and not is_in(second, pairs[i]) }
  }
}

spec fn is_in(id: Int, pair: (Int, Int)) -> Bool { id == pair.0 or id == pair.1 }

// Each particle is its antiparticle's antiparticle.
spec fn Pairing.is_mutual(self) -> Bool {
  every id: Int { @antiparticle(@antiparticle(id)) == id }
}

spec fn are_keyed(mirrors: Mirrors) -> Bool {
  every key, mirror in mirrors { key == mirror.products.sorted() }
}

// In a Fraction's units.
spec fn Plan.total(self) -> Int {
  @kept.sum(saved => saved.probability.units) + @added.sum(mirror => mirror.probability.units)
}
