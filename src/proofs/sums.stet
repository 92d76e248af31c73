// General facts about sums, which the prelude's lemmas don't give.

// Two lists whose items agree, one by one, have the same sum.
pub proof fn sums_agree<A: Exact, B: Exact>(xs: [A], f: fn(A) -> Int, ys: [B], g: fn(B) -> Int) {
  require xs.size == ys.size, every i in 0..xs.size { f(xs[i]) == g(ys[i]) }
  claim xs.sum(f) == ys.sum(g)

  if xs.size > 0 { sums_agree(xs[..xs.size - 1], f, ys[..ys.size - 1], g) }
}

// If each item that counts is at most `most`, and the others add nothing, that bounds their sum.
pub proof fn sum_at_most<T: Exact>(
  items: [T],
  value: fn(T) -> Int,
  counts: fn(T) -> Bool,
  most: Int,
) {
  require every item in items {
    value(item) <= if counts(item) { most } else { 0 }
  }

  claim items.sum(value) <= items.count(counts) * most
}

// The same, from below.
pub proof fn sum_at_least<T: Exact>(
  items: [T],
  value: fn(T) -> Int,
  counts: fn(T) -> Bool,
  least: Int,
) {
  require every item in items {
    value(item) >= if counts(item) { least } else { 0 }
  }

  claim items.sum(value) >= items.count(counts) * least
}

// A weighted sum is at most its total weight times a bound on its values.
pub proof fn weighted_sum<T: Exact>(
  items: [T],
  weight: fn(T) -> Int,
  value: fn(T) -> Int,
  most: Int,
) {
  require every item in items { weight(item) >= 0 and 0 <= value(item) <= most }
  claim 0 <= items.sum(item => weight(item) * value(item)) <= items.sum(weight) * most
}

// An inequality that holds for each item holds for their weighted sums.
pub proof fn both_scaled<T: Exact>(
  items: [T],
  a: Int,
  b: Int,
  weight: fn(T) -> Int,
  low: fn(T) -> Int,
  high: fn(T) -> Int,
) {
  require every item in items { weight(item) >= 0 and a * low(item) <= b * high(item) }
  claim a * items.sum(item => weight(item) * low(item))
    <= b * items.sum(item => weight(item) * high(item))
}

// A sum splits as its items do.
pub proof fn sum_splits<T: Exact>(
  items: [T],
  scale: Int,
  first: fn(T) -> Int,
  second: fn(T) -> Int,
  both: fn(T) -> Int,
) {
  require every item in items { both(item) == scale * first(item) + second(item) }
  claim items.sum(both) == scale * items.sum(first) + items.sum(second)
}

// A weighted sum of weighted sums can be added up in either order.
pub proof fn swap_sums<A: Exact, B: Exact>(
  xs: [A],
  ys: [B],
  f: fn(A) -> Int,
  g: fn(B) -> Int,
  cell: fn(A, B) -> Int,
) {
  claim xs.sum(x => f(x) * ys.sum(y => g(y) * cell(x, y)))
    == ys.sum(y => g(y) * xs.sum(x => f(x) * cell(x, y)))

  prove every x in xs {
    f(x) * ys.sum(y => g(y) * cell(x, y)) == ys.sum(y => f(x) * g(y) * cell(x, y))
  } by {
    sum_scaled(ys, f(x), y => g(y) * cell(x, y), y => f(x) * g(y) * cell(x, y))
  }

  prove every y in ys {
    g(y) * xs.sum(x => f(x) * cell(x, y)) == xs.sum(x => f(x) * g(y) * cell(x, y))
  } by {
    sum_scaled(xs, g(y), x => f(x) * cell(x, y), x => f(x) * g(y) * cell(x, y))
  }

  sum_by_rows_or_columns(
    xs,
    ys,
    (x, y) => f(x) * g(y) * cell(x, y),
    x => f(x) * ys.sum(y => g(y) * cell(x, y)),
    y => g(y) * xs.sum(x => f(x) * cell(x, y)),
  )
}
