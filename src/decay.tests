import ./charge { Thirds }

fn particle(id: Int, charge_thirds: Thirds, is_stable: Bool = false) -> Particle {
  Particle { id, name: "p{id}", charge_thirds, is_stable }
}

const w_plus = particle(1, 3)
const up = particle(2, 2)
const anti_down = particle(3, 1)
const photon = particle(4, 0, is_stable: true)

fn saved(take products: List<Int>, probability: Fraction) -> SavedDecay {
  SavedDecay { id: 1, parent_id: w_plus.id, products, probability }
}

test "charge has to balance to the last third" {
  expect accept(w_plus, [up, anti_down], 1, []).products.size == 2
  expect accept(w_plus, [anti_down, anti_down, anti_down], 1, []).products.size == 3
  expect accept(w_plus, [up, up], 1, []) fails :charge_not_conserved
  expect accept(w_plus, [up, photon], 1, []) fails :charge_not_conserved
}

test "only an unstable particle decays, and into two or more" {
  expect accept(photon, [photon, photon], 1, []) fails :stable_parent
  expect accept(w_plus, [w_plus], 1, []) fails :too_few_products
  expect accept(particle(5, 0), [], 1, []) fails :too_few_products
}

test "a decay isn't listed twice by reordering its products" {
  others = [saved([3, 4, 2], 0.1)]
  expect accept(w_plus, [photon, up, anti_down], 0.1, others) fails :duplicate_decay
  expect accept(w_plus, [photon, up, anti_down, photon], 0.1, others).probability == 0.1
}

test "a particle's decays may add up to 1, and not a digit more" {
  others = [saved([1, 4], 0.1), saved([1, 4, 4], 0.2)]
  expect accept(w_plus, [up, anti_down], 0.7, others).probability == 0.7
  expect accept(w_plus, [up, anti_down], 0.700000000000000001, others) fails :over_certainty
}
