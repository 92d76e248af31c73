// Decides whether a decay may go in a table.
import sql { Row }
import ./particles { Particle }

pub type Probability = Decimal(18) where 0 <= it <= 1

// The probability that a particle decays in one particular way.
pub type Fraction = Decimal(18) where 0 < it <= 1

// The decimal places of those two types, which a Decimal needs written out.
pub const unit_places = 18

// The probability 1, in a Fraction's units.
pub const certainty = 10.pow(unit_places)

expect Probability(1).units == certainty and Fraction(1).units == certainty

// A decay as it's stored. `products` has a particle's id once for each copy of it.
pub data SavedDecay { id: Int, parent_id: Int, products: List<Int>, probability: Fraction }
pub SavedDecay is Row

// A decay that may be saved. Only `accept` makes one.
pub type Accepted {
  pub readonly parent: Particle,
  pub readonly products: List<Particle>,
  pub readonly probability: Fraction,
}
  claim @products.sum(product => product.charge_thirds) == @parent.charge_thirds
  claim @products.size >= 2 and not @parent.is_stable

pub type Refusal =
  | too_few_products
  | charge_not_conserved
  | stable_parent
  | duplicate_decay
  | over_certainty

// `others` are the parent's other decays.
pub fn accept(
  parent: Particle,
  products: [Particle],
  probability: Fraction,
  others: [SavedDecay],
) -> Accepted {
  claim if succeeds {
    result.parent == parent and result.products == products and result.probability == probability
  }

  claim succeeds
    == (products.size >= 2
      and products.sum(product => product.charge_thirds) == parent.charge_thirds
      and not parent.is_stable
      and not is_repeat(products, others)
      and others.sum(other => other.probability.units) + probability.units <= certainty)

  if products.size < 2 { fail Refusal.too_few_products }
  if products.sum(product => Int(product.charge_thirds)) != parent.charge_thirds {
    fail Refusal.charge_not_conserved
  }

  if parent.is_stable { fail Refusal.stable_parent }
  if is_repeat(products, others) { fail Refusal.duplicate_decay }
  if not has_room(others, probability) { fail Refusal.over_certainty }

  Accepted { parent, products, probability }
}

// Whether a parent with these other decays can have one more with this probability.
pub fn has_room(others: [SavedDecay], probability: Fraction) -> Bool {
  claim result == (others.sum(other => other.probability.units) + probability.units <= certainty)

  others.sum(other => i128(other.probability.units)) + probability.units <= certainty
}

// The same products in another order are the same decay.
fn is_repeat(products: [Particle], others: [SavedDecay]) -> Bool {
  // A search's cutoff relies on this, since it takes a route to have one decay at each step.
  claim result == any other in others {
    is_permutation(other.products, products.map(product => product.id))
  }

  ids = products.map(product => product.id).sorted()

  others.any(other => other.products.sorted() == ids)
}
