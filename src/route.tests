const names: List<Text> = ["A", "B", "c", "d"]
const a = 0
const b = 1
const c = 2
const d = 3

test "a route shows its decays, and ends in what's left" {
  route = Route(a).with_decay(a, [c, b]).with_decay(b, [d, c])
  expect route.describe(names) == "A -> [B -> c d] c"
  expect route.ends() == [c, d, c]
  expect Route(a).describe(names) == "A" and Route(a).ends() == [a]
}

test "it doesn't matter which of two identical particles went which way" {
  pair = Route(a).with_decay(a, [b, b])
  expect pair.with_decay(b, [c, c]).with_decay(b, [c, d])
    == pair.with_decay(b, [d, c]).with_decay(b, [c, c])
}

test "a particle may decay into its own kind" {
  route = Route(a).with_decay(a, [a, c]).with_decay(a, [a, d])
  expect route.describe(names) == "A -> [A -> A d] c"
}

test "orderings are counted only where identical particles differ in what they do" {
  three = Route(a).with_decay(a, [b, b, b, c])
  expect three.orderings() == 1
  expect three.with_decay(b, [c, c]).orderings() == 3
  expect three.with_decay(b, [c, c]).with_decay(b, [c, c]).orderings() == 3
  expect three.with_decay(b, [c, c]).with_decay(b, [c, d]).orderings() == 6

  nested = Route(a).with_decay(a, [a, a]).with_decay(a, [b, b]).with_decay(b, [c, c])
  expect nested.orderings() == 4
}
