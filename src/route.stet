// A route is a tree of decays. Its particles are numbers, which are positions in a catalog.

// The products are kept sorted, so routes that differ only in their order are equal. A particle
// that hasn't decayed has none.
pub type Route { particle: Int, products: List<Route> = [] }
pub Route is Ordered

// The route on which nothing has happened yet.
pub fn Route.new(particle: Int) -> Route { Route { particle } }

// The particles that haven't decayed.
pub fn Route.ends(self) -> List<Int> {
  var ends = List<Int>()
  @add_ends(edit ends)
  ends
}

fn Route.add_ends(self, edit ends: List<Int>) {
  if @products.is_empty() { ends.push(@particle) }
  for product in @products { product.add_ends(edit ends) }
}

// Returns the route on which one of this one's ends, a `parent`, goes on to decay.
pub fn Route.with_decay(self, parent: Int, products: [Int]) -> Route {
  var longer = copy self
  if not longer.decay_first(parent, products) { panic("the parent is one of the route's ends") }
  longer
}

// Returns false if no end is a `parent`.
// allow(deep-input): every decay adds an end, and a search follows at most 33 ends.
fn Route.decay_first(edit self, parent: Int, products: [Int]) -> Bool {
  claim terminates

  if @products.is_empty() {
    if @particle != parent { return false }
    @products = products.sorted().map(product => Route(product))
    return true
  }

  for index in 0..@products.size {
    if @products[index].decay_first(parent, products) {
      @products.sort()
      return true
    }
  }

  false
}

// In how many ways the route could happen, if identical products could be told apart. That's at
// most the factorial of the number of ends, so it fits for up to 33.
pub fn Route.orderings(self) -> i128 {
  var orderings: i128 = 1, same_particle = 0, same_route = 0
  for index, product in @products {
    is_twin = index > 0 and @products[index - 1].particle == product.particle
    same_particle = if is_twin { same_particle + 1 } else { 1 }
    same_route = if is_twin and @products[index - 1] == product { same_route + 1 } else { 1 }
    orderings = orderings * same_particle / same_route * product.orderings()
  }

  orderings
}

// As in "D*+ -> [D0 -> K- pi+] pi+". `names` has each particle's name at its position.
pub fn Route.describe(self, names: [Text]) -> Text {
  var text = copy names[@particle]
  if not @products.is_empty() { text.add(" ->") }
  for product in @products {
    inner = product.describe(names)
    text.add(if product.products.is_empty() { " {inner}" } else { " [{inner}]" })
  }

  text
}
