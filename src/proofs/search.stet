// Lemmas for the search's claims.
part of search

proof fn grown_is_in_table(
  catalog: Catalog,
  question: Question,
  route: Route,
  parent: Int,
  channel: Channel,
) {
  require is_in_table(catalog, question, route), channels_of(catalog, parent).has(channel)
  require not is_left_whole(catalog, question, parent)
  claim is_in_table(catalog, question, route.grown(parent, channel.products))

  longer = route.grown(parent, channel.products)
  if not route.leaves().has(parent) { return }
  if route.products.is_empty() {
    prove longer.products.map(product => product.particle) == channel.products.sorted()
    prove is_permutation(longer.products.map(product => product.particle), channel.products)
    prove every product in longer.products { is_in_table(catalog, question, product) }
  } else if route.products.find_where(product => product.leaves().has(parent)) is some(at) {
    grown_is_in_table(catalog, question, route.products[at], parent, channel)
    changed = route.products.with_item_at(at, route.products[at].grown(parent, channel.products))
    prove is_permutation(longer.products, changed)
    permutation_map(longer.products, changed, product => product.particle)
    prove changed.map(product => product.particle)
      == route.products.map(product => product.particle)
    prove every each in channels_of(catalog, route.particle) {
      if is_permutation(route.products.map(product => product.particle), each.products) {
        is_permutation(longer.products.map(product => product.particle), each.products)
      }
    } by {
      permutation_transitive(
        longer.products.map(product => product.particle),
        route.products.map(product => product.particle),
        each.products,
      )
    }

    prove every product in changed { is_in_table(catalog, question, product) }
    prove every product in longer.products { is_in_table(catalog, question, product) }
  }
}
