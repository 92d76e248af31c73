// Works out what mirroring a particle's decays does to those of its antiparticle.
import ./decay { Accepted, Fraction, Listed, Refusal, certainty }
import ./particles { Particle }

// Says which particles are each other's antiparticle. A particle is known by its id.
pub type Pairing { partners: Map<Int, Int> }

// No particle may be in `pairs` twice.
pub fn Pairing.new(pairs: [(Int, Int)]) -> Pairing {
  var partners = Map<Int, Int>()
  for (first, second) in pairs {
    partners[first] = second
    partners[second] = first
  }

  Pairing { partners }
}

// A particle in no pair is its own.
pub fn Pairing.antiparticle(self, id: Int) -> Int { @partners.get(id) else id }

// A decay of the antiparticle, which has no id until it's saved.
pub data Mirror { products: List<Int>, probability: Fraction }

// All of the antiparticle's decays, as they're to be. `kept` are those that it has already.
pub data Plan { kept: List<Listed>, added: List<Mirror> }

// `originals` are the parent's decays, and `existing` are its antiparticle's.
pub fn Pairing.plan(self, parent_id: Int, originals: [Listed], existing: [Listed]) -> Plan {
  // The same products in another order are the same decay.
  mirrors = Map.of(originals, original => {
    products = original.products.map(id => @antiparticle(id))
    (products.sorted(), Mirror { products, probability: original.probability })
  })

  is_own_antiparticle = @antiparticle(parent_id) == parent_id
  kept = existing.map(listed => match mirrors.get(listed.products.sorted()) {
    some(mirror) if not is_own_antiparticle => Listed { ..listed, probability: mirror.probability }
    else => listed
  })

  present = Set.of(existing.map(listed => listed.products.sorted()))
  Plan { kept, added: mirrors.values().filter(mirror => not present.has(mirror.products.sorted())) }
}

// Returns the decays to add, if the whole plan may be saved. `by_id` has the table's particles.
pub fn Plan.accept(self, antiparticle: Particle, by_id: Map<Int, Particle>) -> List<Accepted> {
  // Each is judged alone here, since a plan adds no repeat and its total is judged below.
  accepted = @added.map(mirror => {
    products = mirror.products.map(id => particle_of(by_id, id))
    decay.accept(antiparticle, products, mirror.probability, others: [])
  })

  // Only the final total counts, as one decay may take what another gives up.
  total = @kept.sum(listed => i128(listed.probability.units))
    + @added.sum(mirror => i128(mirror.probability.units))
  if total > certainty { fail Refusal.over_certainty }

  accepted
}

// Returns the kept decays whose probability differs. `existing` is what the plan was made from.
pub fn Plan.changed(self, existing: [Listed]) -> List<Listed> {
  var changed = List<Listed>()
  for at, listed in @kept {
    if listed.probability != existing[at].probability { changed.push(listed) }
  }

  changed
}

pub fn particle_of(by_id: Map<Int, Particle>, id: Int) -> Particle {
  by_id.get(id) else panic("a decay's particles, and their antiparticles, are in its table")
}
