// Lemmas about routes.
part of route

proof fn leaves_by_product(products: [Route], kind: Int) {
  claim products.flat_map(product => product.leaves()).count_of(kind)
    == products.sum(product => product.leaves().count_of(kind))
  claim products.flat_map(product => product.leaves()).size
    == products.sum(product => product.leaves().size)
}

proof fn leaves_of_new(particles: [Int]) {
  claim particles.map(particle => Route { particle }).flat_map(product => product.leaves())
    == particles
}

// A decay takes away one end, the parent, and adds its products.
pub proof fn grown_leaves(route: Route, parent: Int, products: [Int], kind: Int) {
  require 0 < products.size <= 1 << 48, route.leaves().has(parent)
  claim route.grown(parent, products).leaves().count_of(kind) + Int(kind == parent)
    == route.leaves().count_of(kind) + products.count_of(kind)
  claim route.grown(parent, products).leaves().size + 1 == route.leaves().size + products.size

  leaves_by_product(route.products, kind)
  leaves_by_product(route.grown(parent, products).products, kind)
  if route.products.is_empty() { leaves_of_new(products.sorted()) }
  if route.products.find_where(product => product.leaves().has(parent)) is some(at) {
    grown_leaves(route.products[at], parent, products, kind)
    child = route.products[at].grown(parent, products)
    changed = route.products.with_item_at(at, child)
    longer = route.grown(parent, products)
    prove is_permutation(longer.products, changed)
    permutation_sum(longer.products, changed, product => product.leaves().count_of(kind))
    permutation_sum(longer.products, changed, product => product.leaves().size)
    sum_with(route.products, at, child, product => product.leaves().count_of(kind))
    sum_with(route.products, at, child, product => product.leaves().size)
    prove longer.products.size > 0
    prove longer.leaves() == longer.products.flat_map(product => product.leaves())
    prove route.leaves() == route.products.flat_map(product => product.leaves())
  }
}
