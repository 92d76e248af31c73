// A route is a tree of decays. Its particles are numbers, which are positions in a catalog.
part route_spec, proofs/route

// The products are kept sorted, so routes that differ only in their order are equal. A particle
// that hasn't decayed has none.
pub type Route { pub readonly particle: Int, pub readonly products: List<Route> = [] }
pub Route is Equal

// Returns a negative number if this route comes first, and 0 if they're equal.
pub fn Route.compare(self, other: Route) -> Int {
  claim terminates
  claim never panics except ["deep recursion"]
  claim result == order(self, other)

  if @particle != other.particle {
    return if @particle < other.particle { -1 } else { 1 }
  }

  for at in 0..min(@products.size, other.products.size) {
    first = @products[at].compare(other.products[at])
    if first != 0 { return first }
  }

  @products.size - other.products.size
}

// The route on which nothing has happened yet.
pub fn Route.new(particle: Int) -> Route { Route { particle } }

// The particles that haven't decayed.
pub fn Route.ends(self) -> List<Int> {
  claim result == @leaves()

  var ends = List<Int>()
  @add_ends(edit ends)
  ends
}

fn Route.add_ends(self, edit ends: List<Int>) {
  claim ends == old ends + @leaves()

  if @products.is_empty() { ends.push(@particle) }
  for product in @products { product.add_ends(edit ends) }
}

// Returns the route on which one of this one's ends, a `parent`, goes on to decay.
pub fn Route.with_decay(self, parent: Int, products: [Int]) -> Route {
  claim result == @grown(parent, products)

  var longer = copy self
  if not longer.decay_first(parent, products) { panic("the parent is one of the route's ends") }
  longer
}

// Returns false if no end is a `parent`.
// allow(deep-input): every decay adds an end, and a search follows a route of at most 33.
fn Route.decay_first(edit self, parent: Int, products: [Int]) -> Bool {
  claim terminates
  claim result == (old self).leaves().has(parent)
  claim self == (old self).grown(parent, products)

  if @products.is_empty() {
    if @particle != parent { return false }
    @products = products.sorted().map(product => Route(product))
    return true
  }

  for index in 0..@products.size {
    invariant self == old self
    invariant every product in @products[..index] { not product.leaves().has(parent) }

    if @products[index].decay_first(parent, products) {
      sort(edit @products)
      return true
    }
  }

  false
}

fn sort(edit routes: List<Route>) {
  claim routes == in_order(old routes)

  proof order_is_valid(routes)
  routes.sort_with((a, b) => a.compare(b) < 0)
  proof one_order(routes, in_order(old routes))
}

// In how many ways the route could happen, if identical products could be told apart. That's at
// most the factorial of the number of ends, so it fits for up to 33. It still does after one more
// decay, whose products have only one ordering among themselves.
pub fn Route.orderings(self) -> i128 {
  proved require @is_sorted()
  claim result * idle_swaps(self, @products.size) == swaps(self, @products.size)

  var orderings: i128 = 1, same_particle = 0, same_route = 0
  spec var rest = 1
  for index, product in @products {
    invariant orderings * idle_swaps(self, index) == swaps(self, index)
    invariant 0 <= same_route <= same_particle
      and orderings == rest * choose(same_particle, same_route)
    invariant if index > 0 {
      same_particle
          == @products[..index].count(each => each.particle == @products[index - 1].particle)
        and same_route == @products[..index].count_of(@products[index - 1])
    }

    spec was = (orderings, same_particle, same_route)
    proof twins_are_adjacent(@products, index)

    is_twin = index > 0 and @products[index - 1].particle == product.particle
    same_particle = if is_twin { same_particle + 1 } else { 1 }
    same_route = if is_twin and @products[index - 1] == product { same_route + 1 } else { 1 }
    proof choose_one_more(was.1, was.2)
    proof choose_one_more(same_particle - 1, 0)
    spec rest = if same_route == 1 { was.0 } else { rest }
    prove orderings * same_particle == rest * choose(same_particle, same_route) * same_route
    prove orderings * same_particle / same_route == rest * choose(same_particle, same_route)
    inner = product.orderings()
    orderings = orderings * same_particle / same_route * inner
    spec rest *= inner
    prove orderings * same_route == was.0 * same_particle * inner
    prove idle_swaps(self, index + 1)
      == idle_swaps(self, index) * same_route * idle_swaps(product, product.products.size)
    prove swaps(self, index + 1)
      == swaps(self, index) * same_particle * swaps(product, product.products.size)
  }

  orderings
}

// As in "D*+ -> [D0 -> K- pi+] pi+". `names` has each particle's name at its position.
pub fn Route.describe(self, names: [Text]) -> Text {
  var text = copy names[@particle]
  if not @products.is_empty() { text.add(" ->") }
  for product in @products {
    inner = product.describe(names)
    text.add(if product.products.is_empty() { " {inner}" } else { " [{inner}]" })
  }

  text
}
