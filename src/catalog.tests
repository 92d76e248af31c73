test "particles are numbered by name, and what isn't listed is known" {
  catalog = Catalog(
    [
      Particle { id: 10, name: "pi0", charge_thirds: 0, is_stable: false },
      Particle { id: 20, name: "gamma", charge_thirds: 0, is_stable: true },
      Particle { id: 30, name: "eta", charge_thirds: 0, is_stable: false },
    ],
    [SavedDecay { id: 1, parent_id: 10, products: [20, 20], probability: 0.75 }],
  )

  expect catalog.names == ["eta", "gamma", "pi0"]
  expect catalog.species[2].channels == [Channel { products: [1, 1], probability: 0.75 }]
  expect catalog.species[2].unlisted() == certainty / 4
  expect catalog.species[0].unlisted() == certainty
}
