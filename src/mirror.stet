// Works out what mirroring a particle's decays does to those of its antiparticle.
part mirror_spec, proofs/mirror

import ./decay { Accepted, Fraction, SavedDecay, Refusal, certainty }
import ./particles { Particle, Roster }

// Says which particles are each other's antiparticle. A particle is known by its id.
pub type Pairing { partners: Map<Int, Int> }

// No particle may be in `pairs` twice.
pub fn Pairing.new(pairs: [(Int, Int)]) -> Pairing {
  claim if are_apart(pairs) {
    result.is_mutual() and every (first, second) in pairs {
      result.antiparticle(first) == second and result.antiparticle(second) == first
    }
  }

  claim every id: Int {
    result.antiparticle(id) == id or any pair in pairs { is_in(id, pair) }
  }

  claim every id: Int {
    match result.partners.get(id) {
      some(partner) => pairs.has((id, partner)) or pairs.has((partner, id))
      none => every pair in pairs { not is_in(id, pair) }
    }
  }

  var partners = Map<Int, Int>()
  for (first, second) in pairs {
    partners[first] = second
    partners[second] = first
  }

  Pairing { partners }
}

// A particle in no pair is its own.
pub fn Pairing.antiparticle(self, id: Int) -> Int { @partners.get(id) else id }

// Why some pairs can't mirror a parent's decays. A pair is known by its position.
pub type Mismatch = charges_not_opposite(Int) | unpaired_particle(Particle)

// Returns the pairing for these pairs, if it gives the parent and each product of its decays an
// antiparticle of the opposite charge. `known` has the table's particles.
pub fn accept_pairs(
  pairs: [(Int, Int)],
  parent_id: Int,
  originals: [SavedDecay],
  known: Roster,
) -> Pairing {
  claim if succeeds {
    result == Pairing(pairs) and result.reverses_charges(parent_id, originals, known)
  }

  claim succeeds
    == ((every (first, second) in pairs { are_opposite(known, first, second) })
      and is_neutral_or_paired(parent_id, pairs, known)
      and every original in originals {
        every id in original.products { is_neutral_or_paired(id, pairs, known) }
      })

  for at, (first, second) in pairs {
    invariant every pair in pairs[..at] { are_opposite(known, pair.0, pair.1) }

    if known.get(first).charge_thirds != -known.get(second).charge_thirds {
      fail Mismatch.charges_not_opposite(at)
    }
  }

  pairing = Pairing(pairs)
  pairing.check_are_paired([parent_id], known)
  for original in originals { pairing.check_are_paired(original.products, known) }

  pairing
}

// Only a neutral particle can be its own antiparticle.
fn Pairing.check_are_paired(self, ids: [Int], known: Roster) {
  claim succeeds == every id in ids { are_opposite(known, id, id) or @partners.has(id) }

  for id in ids {
    particle = known.get(id)
    if particle.charge_thirds != 0 and not @partners.has(id) {
      fail Mismatch.unpaired_particle(particle)
    }
  }
}

// A decay of the antiparticle, which has no id until it's saved.
pub data Mirror { products: List<Int>, probability: Fraction }

// All of the antiparticle's decays, as they're to be. `kept` are those that it has already.
pub data Plan { kept: List<SavedDecay>, added: List<Mirror> }

// `originals` are the parent's decays, and `existing` are its antiparticle's. `known` has the
// table's particles.
pub fn Pairing.plan(
  self,
  parent_id: Int,
  originals: [SavedDecay],
  existing: [SavedDecay],
  known: ProofOnly<Roster>,
) -> Plan {
  // Otherwise a "mirror" could be some other decay, whose measured probability would be lost.
  proved require @reverses_charges(parent_id, originals, known)

  // The antiparticle has the mirror of each original.
  claim every original in originals {
    (any saved in result.kept { @is_mirror(saved.products, original) })
      or any mirror in result.added { @is_mirror(mirror.products, original) }
  }

  // If it's a different particle, each mirror has exactly its original's probability.
  claim if @antiparticle(parent_id) != parent_id and @is_mutual() and has_no_repeats(originals) {
    every original in originals {
      (every saved in result.kept {
        if @is_mirror(saved.products, original) { saved.probability == original.probability }
      })
        and every mirror in result.added {
          if @is_mirror(mirror.products, original) { mirror.probability == original.probability }
        }
    }
  }

  // No decay is lost, and only the probability of a mirror onto a different particle changes.
  claim result.kept.size == existing.size and every at, saved in result.kept {
    saved == existing[at]
      or (saved == SavedDecay { ..existing[at], probability: saved.probability }
        and @antiparticle(parent_id) != parent_id
        and any original in originals {
          @is_exact_mirror(saved.products, saved.probability, original)
        })
  }

  // Nothing but a mirror is added, and never one that would repeat a decay.
  claim are_different(result.added)
  claim every mirror in result.added {
    (any original in originals {
      @is_exact_mirror(mirror.products, mirror.probability, original)
    }) and (every saved in existing { not is_permutation(saved.products, mirror.products) })
  }

  mirrors = @mirrors_of(originals)
  added = lacking(existing, mirrors)
  if @antiparticle(parent_id) == parent_id { return Plan { kept: existing, added } }

  kept = existing.map(saved => revised(saved, mirrors))

  // Each kept decay either mirrors no original, or has the probability of one that it mirrors.
  prove every at, saved in kept {
    saved == SavedDecay { ..existing[at], probability: saved.probability }
      and ((saved == existing[at]
          and every _, mirror in mirrors { not is_permutation(saved.products, mirror.products) })
        or any _, mirror in mirrors {
          is_permutation(saved.products, mirror.products)
            and saved.probability == mirror.probability
        })
  }

  prove every at, saved in kept {
    (saved == existing[at]
        and every original in originals { not @is_mirror(saved.products, original) })
      or any original in originals {
        @is_exact_mirror(saved.products, saved.probability, original)
      }
  }

  // A decay can't be the mirror of two originals, so it agrees with each one that it mirrors.
  prove every saved in kept {
    if @is_mutual()
        and has_no_repeats(originals)
        and (any original in originals {
          @is_exact_mirror(saved.products, saved.probability, original)
        }) {
      every original in originals {
        if @is_mirror(saved.products, original) { saved.probability == original.probability }
      }
    }
  } by {
    @is_exact_for_all(saved.products, saved.probability, originals)
  }

  prove every mirror in added {
    if @is_mutual() and has_no_repeats(originals) {
      every original in originals {
        if @is_mirror(mirror.products, original) { mirror.probability == original.probability }
      }
    }
  } by {
    @is_exact_for_all(mirror.products, mirror.probability, originals)
  }

  Plan { kept, added }
}

// The same products in another order are the same decay, so each key is its mirror's, sorted.
type Mirrors = Map<List<Int>, Mirror>

fn Pairing.mirrors_of(self, originals: [SavedDecay]) -> Mirrors {
  claim are_keyed(result)
  claim every _, mirror in result {
    any original in originals {
      @is_exact_mirror(mirror.products, mirror.probability, original)
    }
  }

  claim every original in originals {
    any _, mirror in result { @is_mirror(mirror.products, original) }
  }

  var mirrors = Mirrors()
  for done, original in originals {
    invariant every each in originals[..done] {
      mirrors.has(each.products.map(id => @antiparticle(id)).sorted())
    }

    products = original.products.map(id => @antiparticle(id))
    mirrors[products.sorted()] = Mirror { products, probability: original.probability }
  }

  mirrors
}

fn revised(saved: SavedDecay, mirrors: Mirrors) -> SavedDecay {
  proved require are_keyed(mirrors)
  claim result == SavedDecay { ..saved, probability: result.probability }
  claim every _, mirror in mirrors {
    if is_permutation(saved.products, mirror.products) { result.probability == mirror.probability }
  }

  claim result == saved
    or any _, mirror in mirrors { is_permutation(saved.products, mirror.products) }

  mirror = mirrors.get(saved.products.sorted()) else return saved
  SavedDecay { ..saved, probability: mirror.probability }
}

// Returns the mirrors that aren't among `existing`.
fn lacking(existing: [SavedDecay], mirrors: Mirrors) -> List<Mirror> {
  proved require are_keyed(mirrors)
  claim every _, mirror in mirrors {
    result.has(mirror) or any saved in existing { is_permutation(saved.products, mirror.products) }
  }

  claim every mirror in result {
    (any _, each in mirrors { each == mirror })
      and every saved in existing { not is_permutation(saved.products, mirror.products) }
  }

  claim are_different(result)

  present = Set.of(existing.map(saved => saved.products.sorted()))
  all = mirrors.values()
  prove every mirror in all {
    present.has(mirror.products.sorted())
      == any saved in existing { is_permutation(saved.products, mirror.products) }
  }

  prove all.all_distinct(mirror => mirror.products.sorted())
  prove are_different(all)
  all.filter(mirror => not present.has(mirror.products.sorted()))
}

// Returns the decays to add, if the whole plan may be saved. `known` has the table's particles.
pub fn Plan.accept(self, antiparticle: Particle, known: Roster) -> List<Accepted> {
  claim if succeeds {
    result.size == @added.size and every at, mirror in @added {
      result[at].parent == antiparticle
        and result[at].products == mirror.products.map(id => copy known.get(id))
        and result[at].probability == mirror.probability
    }
  }

  claim succeeds
    == (@total() <= certainty and every mirror in @added {
      mirror.products.size >= 2
        and mirror.products.map(id => copy known.get(id)).sum(product => product.charge_thirds)
          == antiparticle.charge_thirds
        and not antiparticle.is_stable
    })

  // Each is judged alone here, since a plan adds no repeat and its total is judged below.
  accepted = @added.map(mirror => {
    products = mirror.products.map(id => copy known.get(id))
    decay.accept(antiparticle, products, mirror.probability, others: [])
  })

  // Only the final total counts, as one decay may take what another gives up.
  total = @kept.sum(saved => i128(saved.probability.units))
    + @added.sum(mirror => i128(mirror.probability.units))
  if total > certainty { fail Refusal.over_certainty }

  accepted
}

// Returns the kept decays whose probability differs. `existing` is what the plan was made from.
pub fn Plan.changed(self, existing: [SavedDecay]) -> List<SavedDecay> {
  require existing.size == @kept.size
  claim result
    == range_list(0, @kept.size)
      .filter(at => @kept[at].probability != existing[at].probability)
      .map(at => @kept[at])

  var changed = List<SavedDecay>()
  for at, saved in @kept {
    if saved.probability != existing[at].probability { changed.push(saved) }
  }

  changed
}
