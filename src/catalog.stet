// A table in the form that a search reads.
import ./decay { Fraction, SavedDecay, certainty }
import ./particles { Particle }
import ./target

// One way for a particle to decay.
pub data Channel { products: List<Int>, probability: Fraction } where products.size >= 2

pub data Species { is_stable: Bool, channels: List<Channel> }

// A particle is known by its position in both lists. They're in order of name, so that a search's
// answer doesn't depend on the order in which the table was entered. `positions` goes by the ids
// of a saved table's particles.
pub data Catalog { names: List<Text>, species: List<Species>, positions: Map<Int, Int> = Map() }

// The decays have to be those of a table that has these particles.
pub fn Catalog.new(particles: [Particle], decays: [SavedDecay]) -> Catalog {
  spec sorted_particles = by_name(particles)
  claim result.names == sorted_particles.map(particle => copy particle.name)
  claim if has_unique_ids(particles) { holds_just(result.species, sorted_particles, decays) }

  sorted = by_name(particles)
  var positions = Map<Int, Int>()
  for position, particle in sorted {
    invariant every id, at in positions { 0 <= at < sorted.size and sorted[at].id == id }

    positions[particle.id] = position
  }

  var species = sorted.map(particle => Species { is_stable: particle.is_stable, channels: [] })
  for done, saved in decays {
    invariant if has_unique_ids(sorted) { holds_just(species, sorted, decays[..done]) }

    products = saved.products.map(id => position_of(positions, id))
    parent = position_of(positions, saved.parent_id)
    species[parent].channels.push(Channel { products, probability: saved.probability })
  }

  Catalog { names: sorted.map(particle => copy particle.name), species, positions }
}

pub fn Catalog.position(self, id: Int) -> Int { position_of(@positions, id) }

fn by_name(particles: [Particle]) -> List<Particle> {
  claim is_permutation(result, particles)

  particles.sorted_by(particle => particle.name[..])
}

spec fn has_unique_ids(particles: [Particle]) -> Bool {
  every j in 0..particles.size {
    every i in 0..j { particles[i].id != particles[j].id }
  }
}

// Each particle is as stable as it was saved, and has its own decays and no others.
spec fn holds_just(species: [Species], particles: [Particle], decays: [SavedDecay]) -> Bool {
  species.size == particles.size and every position, particle in particles {
    species[position].is_stable == particle.is_stable
      and are_same(
        species[position].channels,
        decays.filter(saved => saved.parent_id == particle.id),
        particles,
      )
  }
}

spec fn are_same(channels: [Channel], decays: [SavedDecay], particles: [Particle]) -> Bool {
  channels.size == decays.size
    and every at, channel in channels { is_same(channel, decays[at], particles) }
}

spec fn is_same(channel: Channel, saved: SavedDecay, particles: [Particle]) -> Bool {
  channel.probability == saved.probability
    and channel.products.size == saved.products.size
    and every at, position in channel.products {
      particles.get(position) is some(particle) and particle.id == saved.products[at]
    }
}

fn position_of(positions: Map<Int, Int>, id: Int) -> Int {
  positions.get(id) else panic("foreign keys keep the particles that a row refers to in its table")
}

// The probability of the decays that the table lacks, in a Fraction's units.
pub fn Species.unlisted(self) -> Int {
  claim result >= 0
  claim @channels.sum(channel => channel.probability.units) + result == certainty

  listed = @channels.sum(channel => channel.probability.units)
  if listed > certainty { panic("a particle's decays add up to at most 1") }
  certainty - listed
}

// No particle has two decays into the same products.
pub spec fn has_no_repeats(catalog: Catalog) -> Bool {
  every species in catalog.species { are_distinct(species.channels) }
}

spec fn are_distinct(channels: [Channel]) -> Bool {
  every channel in channels {
    channels.count(other => target.is_same(other.products, channel.products)) == 1
  }
}

// Returns the position of a particle that has the same decay twice, as one that was imported may.
pub fn Catalog.find_repeat(self) -> Int? {
  claim (result is none) == has_no_repeats(self)

  @species.find_where(species => species.has_repeat())
}

fn Species.has_repeat(self) -> Bool {
  claim result == not are_distinct(@channels)

  var seen = Set<List<Int>>()
  for done, channel in @channels {
    invariant are_distinct(@channels[..done])
    invariant every key: List<Int> {
      seen.has(key) == any each in @channels[..done] { each.products.sorted() == key }
    }

    products = channel.products.sorted()
    prove every each in @channels {
      target.is_same(each.products, channel.products) == (each.products.sorted() == products)
    }

    if seen.has(products) { return true }
    seen.add(products)
  }

  false
}
