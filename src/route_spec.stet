// The terms of the claims about routes. None of this is built into the program.
part of route

// ## Ends and decays

// What `ends` has to return: the particles at the tips of the tree, from left to right.
pub spec fn Route.leaves(self) -> [Int] {
  claim every particle in result { Int.min_value() <= particle <= Int.max_value() }

  if @products.is_empty() { [@particle] } else { @products.flat_map(product => product.leaves()) }
}

// What `with_decay` has to return: the first end that's a `parent` gets the products, and each list
// above it is sorted again.
pub spec fn Route.grown(self, parent: Int, products: [Int]) -> Route {
  require products.size <= 1 << 48  // which is all that any list holds
  claim result.particle == @particle

  if not @leaves().has(parent) { return self }
  if @products.is_empty() {
    return Route {
      particle: @particle,
      products: products.sorted().map(particle => Route { particle }),
    }
  }

  at = @products.find_where(product => product.leaves().has(parent)) else return self
  Route {
    particle: @particle,
    products: in_order(@products.with_item_at(at, @products[at].grown(parent, products))),
  }
}

// ## Order

// What `compare` has to return. Routes go by their particles, and then by their products in turn.
pub spec fn order(a: Route, b: Route) -> Int {
  if a.particle != b.particle {
    return if a.particle < b.particle { -1 } else { 1 }
  }

  order_from(a, b, 0)
}

spec fn order_from(a: Route, b: Route, at: Int) -> Int {
  if at < 0 or at >= a.products.size or at >= b.products.size {
    return a.products.size - b.products.size
  }

  first = order(a.products[at], b.products[at])
  if first != 0 { first } else { order_from(a, b, at + 1) }
}

spec fn is_in_order(routes: [Route]) -> Bool {
  every j in 0..routes.size {
    every i in 0..j { order(routes[i], routes[j]) <= 0 }
  }
}

pub spec fn Route.is_sorted(self) -> Bool {
  is_in_order(@products) and every product in @products { product.is_sorted() }
}

// The two are the same tree, apart from the order of products in the top `depth` levels.
pub spec fn is_reordering(a: Route, b: Route, depth: Int) -> Bool {
  decreases depth

  if depth <= 0 { return a == b }
  a.particle == b.particle
    and (every product in a.products {
      a.products.count(each => is_reordering(product, each, depth - 1))
        == b.products.count(each => is_reordering(product, each, depth - 1))
    })
    and every each in b.products {
      any product in a.products { is_reordering(product, each, depth - 1) }
    }
}

spec fn in_order(routes: [Route]) -> [Route] {
  claim is_permutation(result, routes) and result.size == routes.size
  claim is_in_order(result)

  if routes.size == 0 { return [] }
  last = routes[routes.size - 1]
  others = in_order(routes[..routes.size - 1])
  at = others.find_where(other => order(other, last) > 0) else others.size
  proof insert_keeps_order(others, last, at)
  others[..at] + [last] + others[at..]
}

// ## Orderings

// In how many ways identical particles can be swapped, among the first `count` products and all
// that's below them. For n of one kind, that has the factor n!.
pub spec fn swaps(route: Route, count: Int) -> Int {
  claim result >= 1

  if count <= 0 or count > route.products.size { return 1 }
  last = route.products[count - 1]
  twins = route.products[..count - 1].count(each => each.particle == last.particle)
  swaps(route, count - 1) * (twins + 1) * swaps(last, last.products.size)
}

// How many of those swaps change nothing, since the particles do the same thing.
pub spec fn idle_swaps(route: Route, count: Int) -> Int {
  claim 1 <= result <= swaps(route, count)

  if count <= 0 or count > route.products.size { return 1 }
  last = route.products[count - 1]
  twins = route.products[..count - 1].count_of(last)
  idle_swaps(route, count - 1) * (twins + 1) * idle_swaps(last, last.products.size)
}
