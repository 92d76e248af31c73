// A table in the form that a search reads.
import ./decay { Fraction, Listed, certainty }
import ./particles { Particle }

// One way for a particle to decay.
pub data Channel { products: List<Int>, probability: Fraction } where products.size >= 2

pub data Species { is_stable: Bool, channels: List<Channel> }

// A particle is known by its position in both lists. They're in order of name, so that a search's
// answer doesn't depend on the order in which the table was entered.
pub data Catalog { names: List<Text>, species: List<Species> }

// The decays have to be those of a table that has these particles.
pub fn Catalog.new(particles: [Particle], decays: [Listed]) -> Catalog {
  sorted = particles.sorted_by(particle => particle.name[..])
  var positions = Map<Int, Int>()
  for position, particle in sorted { positions[particle.id] = position }

  var species = sorted.map(particle => Species { is_stable: particle.is_stable, channels: [] })
  for listed in decays {
    products = listed.products.map(id => position_of(positions, id))
    parent = position_of(positions, listed.parent_id)
    species[parent].channels.push(Channel { products, probability: listed.probability })
  }

  Catalog { names: sorted.map(particle => copy particle.name), species }
}

fn position_of(positions: Map<Int, Int>, id: Int) -> Int {
  positions.get(id) else panic("foreign keys keep a decay's particles in its table")
}

// The probability of the decays that the table lacks, in a Fraction's units.
pub fn Species.unlisted(self) -> Int {
  claim result >= 0
  claim @channels.sum(channel => channel.probability.units) + result == certainty

  listed = @channels.sum(channel => channel.probability.units)
  if listed > certainty { panic("a particle's decays add up to at most 1") }
  certainty - listed
}
