// Lemmas about mirrors.
part of mirror

// Mirroring again gives the products back, so two different decays never have the same mirror.
proof fn Pairing.one_original(self, products: [Int], originals: [SavedDecay], i: Int, j: Int) {
  require @is_mutual(), has_no_repeats(originals), 0 <= i < originals.size, 0 <= j < originals.size
  require @is_mirror(products, originals[i]), @is_mirror(products, originals[j])
  claim i == j

  @mirrors_back(products, originals[i])
  @mirrors_back(products, originals[j])
  prove is_permutation(originals[i].products, originals[j].products)
}

proof fn Pairing.mirrors_back(self, products: [Int], original: SavedDecay) {
  require @is_mutual(), @is_mirror(products, original)
  claim is_permutation(products.map(id => @antiparticle(id)), original.products)

  mirrored = original.products.map(id => @antiparticle(id))
  permutation_map(products, mirrored, id => @antiparticle(id))
}

// A decay that has the probability of one original that it mirrors has that of them all.
proof fn Pairing.is_exact_for_all(
  self,
  products: [Int],
  probability: Fraction,
  originals: [SavedDecay],
) {
  require @is_mutual(), has_no_repeats(originals)
  require any original in originals { @is_exact_mirror(products, probability, original) }
  claim every original in originals {
    if @is_mirror(products, original) { probability == original.probability }
  }

  prove every i in 0..originals.size {
    every j in 0..originals.size {
      if @is_mirror(products, originals[i]) and @is_mirror(products, originals[j]) { i == j }
    }
  } by {
    @one_original(products, originals, i, j)
  }
}
