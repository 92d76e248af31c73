// A route is a tree of decays. Its particles are numbers, which are positions in a catalog.
part proofs/route

// The products are kept sorted, so routes that differ only in their order are equal. A particle
// that hasn't decayed has none.
pub type Route { pub readonly particle: Int, pub readonly products: List<Route> = [] }
pub Route is Equal

// What `compare` has to return. Routes go by their particles, and then by their products in turn.
pub spec fn order(a: Route, b: Route) -> Int {
  if a.particle != b.particle {
    return if a.particle < b.particle { -1 } else { 1 }
  }

  order_from(a, b, 0)
}

spec fn order_from(a: Route, b: Route, at: Int) -> Int {
  if at < 0 or at >= a.products.size or at >= b.products.size {
    return a.products.size - b.products.size
  }

  first = order(a.products[at], b.products[at])
  if first != 0 { first } else { order_from(a, b, at + 1) }
}

// Returns a negative number if this route comes first, and 0 if they're equal.
pub fn Route.compare(self, other: Route) -> Int {
  claim terminates
  claim never panics except ["deep recursion"]
  claim result == order(self, other)

  if @particle != other.particle {
    return if @particle < other.particle { -1 } else { 1 }
  }

  for at in 0..min(@products.size, other.products.size) {
    first = @products[at].compare(other.products[at])
    if first != 0 { return first }
  }

  @products.size - other.products.size
}

spec fn is_in_order(routes: [Route]) -> Bool {
  every j in 0..routes.size {
    every i in 0..j { order(routes[i], routes[j]) <= 0 }
  }
}

pub spec fn Route.is_sorted(self) -> Bool {
  is_in_order(@products) and every product in @products { product.is_sorted() }
}

// The two are the same tree, apart from the order of products in the top `depth` levels.
pub spec fn is_reordering(a: Route, b: Route, depth: Int) -> Bool {
  decreases depth

  if depth <= 0 { return a == b }
  a.particle == b.particle
    and (every product in a.products {
      a.products.count(each => is_reordering(product, each, depth - 1))
        == b.products.count(each => is_reordering(product, each, depth - 1))
    })
    and every each in b.products {
      any product in a.products { is_reordering(product, each, depth - 1) }
    }
}

spec fn in_order(routes: [Route]) -> [Route] {
  claim is_permutation(result, routes) and result.size == routes.size
  claim is_in_order(result)

  if routes.size == 0 { return [] }
  last = routes[routes.size - 1]
  others = in_order(routes[..routes.size - 1])
  at = others.find_where(other => order(other, last) > 0) else others.size
  proof insert_keeps_order(others, last, at)
  others[..at] + [last] + others[at..]
}

// The route on which nothing has happened yet.
pub fn Route.new(particle: Int) -> Route { Route { particle } }

// What `ends` has to return: the particles at the tips of the tree, from left to right.
pub spec fn Route.leaves(self) -> [Int] {
  claim every particle in result { Int.min_value() <= particle <= Int.max_value() }

  if @products.is_empty() { [@particle] } else { @products.flat_map(product => product.leaves()) }
}

// What `with_decay` has to return: the first end that's a `parent` gets the products, and each list
// above it is sorted again.
pub spec fn Route.grown(self, parent: Int, products: [Int]) -> Route {
  require products.size <= 1 << 48  // which is all that any list holds
  claim result.particle == @particle

  if not @leaves().has(parent) { return self }
  if @products.is_empty() {
    return Route {
      particle: @particle,
      products: products.sorted().map(particle => Route { particle }),
    }
  }

  at = @products.find_where(product => product.leaves().has(parent)) else return self
  Route {
    particle: @particle,
    products: in_order(@products.with_item_at(at, @products[at].grown(parent, products))),
  }
}

// The particles that haven't decayed.
pub fn Route.ends(self) -> List<Int> {
  claim result == @leaves()

  var ends = List<Int>()
  @add_ends(edit ends)
  ends
}

fn Route.add_ends(self, edit ends: List<Int>) {
  claim ends == old ends + @leaves()

  if @products.is_empty() { ends.push(@particle) }
  for product in @products { product.add_ends(edit ends) }
}

// Returns the route on which one of this one's ends, a `parent`, goes on to decay.
pub fn Route.with_decay(self, parent: Int, products: [Int]) -> Route {
  claim result == @grown(parent, products)

  var longer = copy self
  if not longer.decay_first(parent, products) { panic("the parent is one of the route's ends") }
  longer
}

// Returns false if no end is a `parent`.
// allow(deep-input): every decay adds an end, and a search follows at most 33 ends.
fn Route.decay_first(edit self, parent: Int, products: [Int]) -> Bool {
  claim terminates
  claim result == (old self).leaves().has(parent)
  claim self == (old self).grown(parent, products)

  if @products.is_empty() {
    if @particle != parent { return false }
    @products = products.sorted().map(product => Route(product))
    return true
  }

  for index in 0..@products.size {
    invariant self == old self
    invariant every product in @products[..index] { not product.leaves().has(parent) }

    if @products[index].decay_first(parent, products) {
      sort(edit @products)
      return true
    }
  }

  false
}

fn sort(edit routes: List<Route>) {
  claim routes == in_order(old routes)

  proof order_is_valid(routes)
  routes.sort_with((a, b) => a.compare(b) < 0)
  proof one_order(routes, in_order(old routes))
}

// In how many ways identical particles can be swapped, among the first `count` products and all
// that's below them. For n of one kind, that has the factor n!.
pub spec fn swaps(route: Route, count: Int) -> Int {
  claim result >= 1

  if count <= 0 or count > route.products.size { return 1 }
  last = route.products[count - 1]
  twins = route.products[..count - 1].count(each => each.particle == last.particle)
  swaps(route, count - 1) * (twins + 1) * swaps(last, last.products.size)
}

// How many of those swaps change nothing, since the particles do the same thing.
pub spec fn idle_swaps(route: Route, count: Int) -> Int {
  claim 1 <= result <= swaps(route, count)

  if count <= 0 or count > route.products.size { return 1 }
  last = route.products[count - 1]
  twins = route.products[..count - 1].count_of(last)
  idle_swaps(route, count - 1) * (twins + 1) * idle_swaps(last, last.products.size)
}

// In how many ways the route could happen, if identical products could be told apart. That's at
// most the factorial of the number of ends, so it fits for up to 33.
pub fn Route.orderings(self) -> i128 {
  proved require @is_sorted()
  claim result * idle_swaps(self, @products.size) == swaps(self, @products.size)

  var orderings: i128 = 1, same_particle = 0, same_route = 0
  spec var rest = 1
  for index, product in @products {
    invariant orderings * idle_swaps(self, index) == swaps(self, index)
    invariant 0 <= same_route <= same_particle
      and orderings == rest * choose(same_particle, same_route)
    invariant if index > 0 {
      same_particle
          == @products[..index].count(each => each.particle == @products[index - 1].particle)
        and same_route == @products[..index].count_of(@products[index - 1])
    }

    spec was = (orderings, same_particle, same_route)
    proof twins_are_adjacent(@products, index)

    is_twin = index > 0 and @products[index - 1].particle == product.particle
    same_particle = if is_twin { same_particle + 1 } else { 1 }
    same_route = if is_twin and @products[index - 1] == product { same_route + 1 } else { 1 }
    proof choose_one_more(was.1, was.2)
    proof choose_one_more(same_particle - 1, 0)
    spec rest = if same_route == 1 { was.0 } else { rest }
    prove orderings * same_particle == rest * choose(same_particle, same_route) * same_route
    prove orderings * same_particle / same_route == rest * choose(same_particle, same_route)
    inner = product.orderings()
    orderings = orderings * same_particle / same_route * inner
    spec rest *= inner
    prove orderings * same_route == was.0 * same_particle * inner
    prove idle_swaps(self, index + 1)
      == idle_swaps(self, index) * same_route * idle_swaps(product, product.products.size)
    prove swaps(self, index + 1)
      == swaps(self, index) * same_particle * swaps(product, product.products.size)
  }

  orderings
}

// As in "D*+ -> [D0 -> K- pi+] pi+". `names` has each particle's name at its position.
pub fn Route.describe(self, names: [Text]) -> Text {
  var text = copy names[@particle]
  if not @products.is_empty() { text.add(" ->") }
  for product in @products {
    inner = product.describe(names)
    text.add(if product.products.is_empty() { " {inner}" } else { " [{inner}]" })
  }

  text
}
