// The terms of the search's claims. None of this is built into the program.
part of search

// The weight of everything in the answer.
spec fn Answer.whole(self) -> Int {
  @matches.sum(found => found.weight.value())
    + @lookalikes.sum(found => found.weight.value())
    + @other.value()
    + @below_cutoff.value()
    + @gaps.sum(gap => gap.weight.value())
}

// Whether each route that's listed is what it's said to be, and weighs at least `least`.
spec fn Answer.lists_only(self, wanted: [Int], least: Int) -> Bool {
  (every found in @matches {
    target.is_same(found.route.leaves(), wanted) and found.weight.value() >= least
  })
    and every found in @lookalikes {
      target.is_same(found.route.leaves(), wanted + [found.undetected])
        and found.weight.value() >= least
    }
}

// ## Which routes there are

spec fn is_left_whole(catalog: Catalog, question: Question, particle: Int) -> Bool {
  (catalog.species.get(particle) is some(species) and species.is_stable)
    or question.wanted.has(particle)
    or question.undecayed.has(particle)
}

spec fn is_finished(catalog: Catalog, question: Question, ends: [Int]) -> Bool {
  every particle in ends { is_left_whole(catalog, question, particle) }
}

spec fn channels_of(catalog: Catalog, particle: Int) -> [Channel] {
  if catalog.species.get(particle) is some(species) { species.channels } else { [] }
}

// Each decay on the route is one of the table's, and not of a particle that should be left whole.
spec fn is_in_table(catalog: Catalog, question: Question, route: Route) -> Bool {
  if route.products.is_empty() { return true }
  products = route.products.map(product => product.particle)
  not is_left_whole(catalog, question, route.particle)
    and (any channel in channels_of(catalog, route.particle) {
      is_permutation(products, channel.products)
    })
    and every product in route.products { is_in_table(catalog, question, product) }
}

spec fn is_whole_route(catalog: Catalog, question: Question, route: Route) -> Bool {
  route.particle == question.start
    and is_in_table(catalog, question, route)
    and is_finished(catalog, question, route.leaves())
}

spec fn Search.can_happen(self, outcome: Outcome) -> Bool {
  if outcome is :followed(route) {
    route.particle == @question.start and is_in_table(@catalog, @question, route)
  }
}
