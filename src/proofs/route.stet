// Lemmas about routes.
part of route

// ## Ends

proof fn leaves_by_product(products: [Route], kind: Int) {
  claim products.flat_map(product => product.leaves()).count_of(kind)
    == products.sum(product => product.leaves().count_of(kind))
  claim products.flat_map(product => product.leaves()).size
    == products.sum(product => product.leaves().size)
}

proof fn leaves_of_new(particles: [Int]) {
  claim particles.map(particle => Route { particle }).flat_map(product => product.leaves())
    == particles
}

// A decay takes away one end, the parent, and adds its products.
pub proof fn grown_leaves(route: Route, parent: Int, products: [Int], kind: Int) {
  require 0 < products.size <= 1 << 48, route.leaves().has(parent)
  claim route.grown(parent, products).leaves().count_of(kind) + Int(kind == parent)
    == route.leaves().count_of(kind) + products.count_of(kind)
  claim route.grown(parent, products).leaves().size + 1 == route.leaves().size + products.size

  leaves_by_product(route.products, kind)
  leaves_by_product(route.grown(parent, products).products, kind)
  if route.products.is_empty() { leaves_of_new(products.sorted()) }
  if route.products.find_where(product => product.leaves().has(parent)) is some(at) {
    grown_leaves(route.products[at], parent, products, kind)
    child = route.products[at].grown(parent, products)
    changed = route.products.with_item_at(at, child)
    longer = route.grown(parent, products)
    prove is_permutation(longer.products, changed)
    permutation_sum(longer.products, changed, product => product.leaves().count_of(kind))
    permutation_sum(longer.products, changed, product => product.leaves().size)
    sum_with(route.products, at, child, product => product.leaves().count_of(kind))
    sum_with(route.products, at, child, product => product.leaves().size)
    prove longer.products.size > 0
    prove longer.leaves() == longer.products.flat_map(product => product.leaves())
    prove route.leaves() == route.products.flat_map(product => product.leaves())
  }
}

// ## Order

proof fn order_flips(a: Route, b: Route) {
  claim order(a, b) == -order(b, a)
  claim (order(a, b) == 0) == (a == b)

  order_from_flips(a, b, 0)
}

proof fn order_from_flips(a: Route, b: Route, at: Int) {
  require 0 <= at <= a.products.size, at <= b.products.size
  claim order_from(a, b, at) == -order_from(b, a, at)
  claim (order_from(a, b, at) == 0) == (a.products[at..] == b.products[at..])

  if at < a.products.size and at < b.products.size {
    order_flips(a.products[at], b.products[at])
    order_from_flips(a, b, at + 1)
  }
}

proof fn order_chains(a: Route, b: Route, c: Route) {
  claim if order(a, b) <= 0 and order(b, c) <= 0 { order(a, c) <= 0 }

  order_from_chains(a, b, c, 0)
}

proof fn order_from_chains(a: Route, b: Route, c: Route, at: Int) {
  require 0 <= at <= a.products.size, at <= b.products.size, at <= c.products.size
  claim if order_from(a, b, at) <= 0 and order_from(b, c, at) <= 0 { order_from(a, c, at) <= 0 }

  if at < a.products.size and at < b.products.size and at < c.products.size {
    order_chains(a.products[at], b.products[at], c.products[at])
    order_flips(a.products[at], b.products[at])
    order_flips(b.products[at], c.products[at])
    order_flips(a.products[at], c.products[at])
    order_from_chains(a, b, c, at + 1)
  }
}

proof fn order_is_valid(routes: [Route]) {
  claim is_strict_weak_order(routes, (a, b) => order(a, b) < 0)
  claim every a in routes {
    every b in routes { order(a, b) == -order(b, a) }
  }

  prove every a in routes {
    every b in routes { order(a, b) == -order(b, a) }
  } by {
    order_flips(a, b)
  }

  prove every a in routes {
    every b in routes {
      every c in routes {
        if order(c, b) <= 0 and order(b, a) <= 0 { order(c, a) <= 0 }
      }
    }
  } by {
    order_chains(c, b, a)
  }
}

proof fn insert_keeps_order(routes: [Route], new: Route, at: Int) {
  require is_in_order(routes),
    at == (routes.find_where(other => order(other, new) > 0) else routes.size)
  claim is_in_order(routes[..at] + [new] + routes[at..])

  prove every j in at..routes.size { order(new, routes[j]) <= 0 } by {
    order_flips(new, routes[at])
    order_chains(new, routes[at], routes[j])
  }
}

// Two lists of the same routes, both in order, are equal.
pub proof fn one_order(a: [Route], b: [Route]) {
  require is_permutation(a, b), is_in_order(a), is_in_order(b)
  claim a == b

  prove every j in 0..a.size {
    every i in 0..j { order(a[j], a[i]) >= 0 }
  } by {
    order_flips(a[i], a[j])
  }

  prove every i in 1..b.size { order(b[i - 1], b[i]) < 0 or identical(b[i - 1], b[i]) } by {
    order_flips(b[i - 1], b[i])
  }

  permutation_sorted(a, b, (x, y) => order(x, y) < 0)
}

pub proof fn grown_is_sorted(route: Route, parent: Int, products: [Int]) {
  require products.size <= 1 << 48, route.is_sorted()
  claim route.grown(parent, products).is_sorted()

  if not route.leaves().has(parent) { return }
  if route.products.find_where(product => product.leaves().has(parent)) is some(at) {
    grown_is_sorted(route.products[at], parent, products)
  }
}

// Sorted routes that differ only in the order of their products don't differ at all.
//
// Nothing else calls this, but keep it. README.md's promise that no route is listed twice, even
// with its products in another order, rests on it.
pub proof fn reorderings_are_equal(a: Route, b: Route, depth: Int) {
  decreases depth
  require a.is_sorted(), b.is_sorted()
  claim is_reordering(a, b, depth) == (a == b)

  if depth <= 0 { return }
  prove every product in a.products {
    every each in a.products { is_reordering(product, each, depth - 1) == (product == each) }
  } by {
    reorderings_are_equal(product, each, depth - 1)
  }

  prove every product in a.products {
    every each in b.products { is_reordering(product, each, depth - 1) == (product == each) }
  } by {
    reorderings_are_equal(product, each, depth - 1)
  }

  if is_reordering(a, b, depth) { one_order(a.products, b.products) }
}

// ## Orderings

proof fn twins_are_adjacent(routes: [Route], at: Int) {
  require is_in_order(routes), 0 <= at < routes.size
  claim if at > 0 and routes[at - 1].particle != routes[at].particle {
    routes[..at].count(each => each.particle == routes[at].particle) == 0
  }

  claim if at > 0 and routes[at - 1] != routes[at] { routes[..at].count_of(routes[at]) == 0 }

  if at == 0 { return }

  order_flips(routes[at - 1], routes[at])
}

spec fn choose(n: Int, k: Int) -> Int {
  decreases n

  if k == 0 { 1 } else if k < 0 or n <= 0 { 0 } else { choose(n - 1, k - 1) + choose(n - 1, k) }
}

// This is why the division in `orderings` leaves nothing over.
proof fn choose_one_more(n: Int, k: Int) {
  require n >= 0, k >= 0
  decreases n
  claim choose(n + 1, k + 1) * (k + 1) == choose(n, k) * (n + 1)

  if n > 0 {
    choose_one_more(n - 1, k)
    if k > 0 { choose_one_more(n - 1, k - 1) }
  }
}
