// Lemmas for the search's claims.
part of search

proof fn grown_is_in_table(
  catalog: Catalog,
  question: Question,
  route: Route,
  parent: Int,
  channel: Channel,
) {
  require is_in_table(catalog, question, route), channels_of(catalog, parent).has(channel)
  require not is_left_whole(catalog, question, parent)
  claim is_in_table(catalog, question, route.grown(parent, channel.products))

  longer = route.grown(parent, channel.products)
  if not route.leaves().has(parent) { return }
  if route.products.is_empty() {
    prove longer.products.map(product => product.particle) == channel.products.sorted()
    prove is_permutation(longer.products.map(product => product.particle), channel.products)
    prove every product in longer.products { is_in_table(catalog, question, product) }
  } else if route.products.find_where(product => product.leaves().has(parent)) is some(at) {
    grown_is_in_table(catalog, question, route.products[at], parent, channel)
    changed = route.products.with_item_at(at, route.products[at].grown(parent, channel.products))
    prove is_permutation(longer.products, changed)
    permutation_map(longer.products, changed, product => product.particle)
    prove changed.map(product => product.particle)
      == route.products.map(product => product.particle)
    prove every each in channels_of(catalog, route.particle) {
      if is_permutation(route.products.map(product => product.particle), each.products) {
        is_permutation(longer.products.map(product => product.particle), each.products)
      }
    } by {
      permutation_transitive(
        longer.products.map(product => product.particle),
        route.products.map(product => product.particle),
        each.products,
      )
    }

    prove every product in changed { is_in_table(catalog, question, product) }
    prove every product in longer.products { is_in_table(catalog, question, product) }
  }
}

proof fn settled_is_all(catalog: Catalog, question: Question, ends: [Int]) {
  claim (settled_of(catalog, question, ends).size == ends.size)
    == is_finished(catalog, question, ends)
  claim if is_finished(catalog, question, ends) { settled_of(catalog, question, ends) == ends }
}

proof fn settled_count(catalog: Catalog, question: Question, ends: [Int], kind: Int) {
  claim settled_of(catalog, question, ends).count_of(kind)
    == if is_left_whole(catalog, question, kind) { ends.count_of(kind) } else { 0 }
}

proof fn grown_settled(
  catalog: Catalog,
  question: Question,
  route: Route,
  parent: Int,
  products: [Int],
) {
  require 0 < products.size <= 1 << 48,
    route.leaves().has(parent),
    not is_left_whole(catalog, question, parent)

  spec ends = route.grown(parent, products).leaves()
  claim ends.size == route.leaves().size - 1 + products.size
  claim target.is_same(
    settled_of(catalog, question, ends),
    settled_of(catalog, question, route.leaves()) + settled_of(catalog, question, products),
  )

  grown_leaves(route, parent, products, parent)
  prove every kind: Int {
    settled_of(catalog, question, ends).count_of(kind)
      == settled_of(catalog, question, route.leaves()).count_of(kind)
        + settled_of(catalog, question, products).count_of(kind)
  } by {
    grown_leaves(route, parent, products, kind)
    settled_count(catalog, question, ends, kind)
    settled_count(catalog, question, route.leaves(), kind)
    settled_count(catalog, question, products, kind)
  }
}

proof fn grown_is_hopeless(
  catalog: Catalog,
  question: Question,
  route: Route,
  parent: Int,
  products: [Int],
) {
  require 0 < products.size <= 1 << 48,
    route.leaves().has(parent),
    not is_left_whole(catalog, question, parent)

  spec settled =
    settled_of(catalog, question, route.leaves()) + settled_of(catalog, question, products)
  claim is_other(catalog, question, route.grown(parent, products))
    == is_hopeless(question, route.leaves().size - 1 + products.size, settled)

  grown_settled(catalog, question, route, parent, products)
  after = settled_of(catalog, question, route.grown(parent, products).leaves())
  prove is_permutation(after, settled)
  permutation_size(after, settled)
  target.unwanted_stay(after, settled, question.wanted)
  target.unwanted_stay(settled, after, question.wanted)
}
