// The probability of one ordering of a route, which is the product of its decays' probabilities.
part of search

spec fn particles_of(routes: [Route]) -> [Int] { routes.map(route => route.particle) }

// The units of one decay's probability. Without `looks_ahead`, it's the units of 1.
spec fn Setting.factor(self, parent: Int, products: [Int]) -> Int {
  claim result >= 0

  if not @looks_ahead { return certainty }
  channels_of(@catalog, parent).sum(channel => if target.is_same(channel.products, products) {
    channel.probability.units
  } else {
    0
  })
}

spec fn product_of(factors: [Int]) -> Int {
  claim if every factor in factors { factor >= 0 } { result >= 0 }
  claim if every factor in factors { factor >= 1 } { result >= 1 }

  if factors.size == 0 {
    1
  } else {
    product_of(factors[..factors.size - 1]) * factors[factors.size - 1]
  }
}

// With `looks_ahead`, this is the numerator of one ordering's probability, and without it the
// denominator.
spec fn Setting.units(self, route: Route) -> Int {
  claim result >= 0 and (@looks_ahead or result >= 1)

  if route.products.is_empty() { return 1 }
  @factor(route.particle, particles_of(route.products))
    * product_of(route.products.map(product => @units(product)))
}

spec fn Setting.units_among(self, routes: [Route]) -> Int {
  claim result >= 0

  product_of(routes.map(route => @units(route)))
}

proof fn units_with_last(setting: Setting, routes: [Route]) {
  require routes.size > 0
  claim setting.units_among(routes)
    == setting.units_among(routes[..routes.size - 1]) * setting.units(routes[routes.size - 1])
}

proof fn units_without(setting: Setting, routes: [Route], at: Int) {
  require 0 <= at < routes.size
  decreases routes.size
  claim setting.units_among(routes)
    == setting.units_among(routes.without(at)) * setting.units(routes[at])

  last = routes.size - 1
  if at == last { return }

  units_without(setting, routes[..last], at)
  units_with_last(setting, routes.without(at))
}

proof fn units_in_any_order(setting: Setting, a: [Route], b: [Route]) {
  require is_permutation(a, b)
  decreases a.size
  claim setting.units_among(a) == setting.units_among(b)

  if a.size == 0 { return }
  at = b.find_where(route => route == a[0]) else return
  units_without(setting, a, 0)
  units_in_any_order(setting, a.without(0), b.without(at))
}

proof fn factor_in_any_order(setting: Setting, parent: Int, a: [Int], b: [Int]) {
  require is_permutation(a, b)
  claim setting.factor(parent, a) == setting.factor(parent, b)
}

// A decay multiplies those by its own factor.
proof fn grown_units(setting: Setting, route: Route, parent: Int, products: [Int]) {
  require 0 < products.size <= 1 << 48, route.leaves().has(parent)
  claim setting.units(route.grown(parent, products))
    == setting.units(route) * setting.factor(parent, products)

  longer = route.grown(parent, products)
  grown_particles(route, parent, products)
  if route.products.is_empty() {
    factor_in_any_order(setting, parent, particles_of(longer.products), products)
    prove every product in longer.products { setting.units(product) == 1 }
    units_of_ends(setting, longer.products)
    return
  }

  at = route.products.find_where(product => product.leaves().has(parent)) else return
  child = route.products[at].grown(parent, products)
  others = route.products.without(at)
  grown_units(setting, route.products[at], parent, products)
  grown_at(route, parent, products, at)
  factor_in_any_order(
    setting,
    route.particle,
    particles_of(longer.products),
    particles_of(route.products),
  )
  units_in_any_order(setting, longer.products, [child] + others)
  units_without(setting, [child] + others, 0)
  units_without(setting, route.products, at)
  prove identical(([child] + others).without(0), others)
  prove setting.units_among(longer.products)
    == setting.units_among(route.products) * setting.factor(parent, products)
}

proof fn units_of_ends(setting: Setting, routes: [Route]) {
  require every route in routes { setting.units(route) == 1 }
  decreases routes.size
  claim setting.units_among(routes) == 1

  if routes.size > 0 { units_of_ends(setting, routes[..routes.size - 1]) }
}

proof fn grown_particles(route: Route, parent: Int, products: [Int]) {
  require products.size <= 1 << 48, route.leaves().has(parent)
  claim is_permutation(
    particles_of(route.grown(parent, products).products),
    if route.products.is_empty() { products } else { particles_of(route.products) },
  )

  longer = route.grown(parent, products)
  if route.products.is_empty() {
    prove particles_of(longer.products) == products.sorted()
  } else if route.products.find_where(product => product.leaves().has(parent)) is some(at) {
    changed = route.products.with_item_at(at, route.products[at].grown(parent, products))
    permutation_map(longer.products, changed, product => product.particle)
  }
}
