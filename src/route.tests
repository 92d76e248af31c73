const names: List<Text> = ["A", "B", "c", "d"]
const a = 0
const b = 1
const c = 2
const d = 3

test "a route shows its decays, and ends in what's left" {
  route = Route(a).with_decay(a, [c, b]).with_decay(b, [d, c])
  expect route.describe(names) == "A -> [B -> c d] c"
  expect route.ends() == [c, d, c]
  expect Route(a).describe(names) == "A" and Route(a).ends() == [a]
}

test "it doesn't matter which of two identical particles went which way" {
  pair = Route(a).with_decay(a, [b, b])
  expect pair.with_decay(b, [c, c]).with_decay(b, [c, d])
    == pair.with_decay(b, [d, c]).with_decay(b, [c, c])
}

test "a particle may decay into its own kind" {
  route = Route(a).with_decay(a, [a, c]).with_decay(a, [a, d])
  expect route.describe(names) == "A -> [A -> A d] c"
}

test "orderings are counted only where identical particles differ in what they do" {
  three = Route(a).with_decay(a, [b, b, b, c])
  expect three.orderings() == 1
  expect three.with_decay(b, [c, c]).orderings() == 3
  expect three.with_decay(b, [c, c]).with_decay(b, [c, c]).orderings() == 3
  expect three.with_decay(b, [c, c]).with_decay(b, [c, d]).orderings() == 6

  nested = Route(a).with_decay(a, [a, a]).with_decay(a, [b, b]).with_decay(b, [c, c])
  expect nested.orderings() == 4
}

test "a route of 33 ends, whose twins all differ, has each of their orders" {
  var route = Route(a).with_decay(a, List.filled(17, b))
  for other in 0..16 { route = route.with_decay(b, [c, 10 + other]) }
  expect route.ends().size == 33
  expect route.orderings() == 355_687_428_096_000  // 17!
}

type Kind = Int where 0 <= it <= 2
data Step { end: u8, products: [Kind; 2], third: Kind? }
type Steps = List<Step> where it.size <= 4

// The route written out in each order that its identical products could take.
fn spellings(route: Route) -> Set<Text> {
  var partial: List<(Text, List<Route>)> = [("{route.particle}(", route.products)]
  for slot in route.products {
    var longer = List<(Text, List<Route>)>()
    for (text, left) in partial {
      for at, product in left {
        if product.particle != slot.particle { continue }
        for inner in spellings(product) { longer.push((text + inner, left[..at] + left[at + 1..])) }
      }
    }

    partial = longer
  }

  Set.of(partial.map(((text, _)) => text + ")"))
}

test "a route has as many orderings as there are ways to write it" (twins: Kind, steps: Steps) {
  var route = Route(a).with_decay(a, List.filled(3 + twins, b))
  for step in steps {
    ends = route.ends()
    var products: List<Int> = [step.products[0], step.products[1]]
    if step.third is some(third) { products.push(third) }
    route = route.with_decay(ends[step.end % ends.size], products)
  }

  expect route.orderings() == spellings(route).size
}
