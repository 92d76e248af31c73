// The permanent of a square table: for each way of pairing its rows with its columns, multiply the
// paired cells, and add those up. proofs/cutoff.stet pairs two routes' products with it.
import ../route { Route }
import ./sums { both_scaled, sum_splits, swap_sums }

pub spec data Column { route: Route, cells: List<Int> }

pub spec fn Column.at(self, row: Int) -> Int {
  claim result >= 0

  if 0 <= row < @cells.size { max(@cells[row], 0) } else { 0 }
}

pub spec fn removed(columns: [Column], column: Column) -> [Column] {
  claim every other: Column {
    result.count_of(other) == columns.count_of(other) - Int(other == column and columns.has(column))
  }

  claim result.size == columns.size - Int(columns.has(column))
  claim every other in result { columns.has(other) }

  at = columns.find_where(each => each == column) else return columns
  columns.without(at)
}

pub spec fn permanent(columns: [Column], rows: Int) -> Int {
  decreases rows
  claim result >= 0

  if rows <= 0 { return Int(columns.size == 0) }
  columns.sum(column => column.at(rows - 1) * permanent(removed(columns, column), rows - 1))
}

// The order of the columns doesn't matter.
pub proof fn in_any_order(a: [Column], b: [Column], rows: Int) {
  require is_permutation(a, b)
  decreases rows
  claim permanent(a, rows) == permanent(b, rows)

  if rows <= 0 { return }
  prove every column in a {
    permanent(removed(a, column), rows - 1) == permanent(removed(b, column), rows - 1)
  } by {
    in_any_order(removed(a, column), removed(b, column), rows - 1)
  }

  sum_same(
    a,
    column => column.at(rows - 1) * permanent(removed(a, column), rows - 1),
    column => column.at(rows - 1) * permanent(removed(b, column), rows - 1),
  )
}

// The part of the permanent in which `first` isn't paired with the last row.
spec fn without_last(first: Column, rest: [Column], rows: Int) -> Int {
  rest.sum(column => column.at(rows - 1) * permanent([first] + removed(rest, column), rows - 1))
}

proof fn by_first(first: Column, rest: [Column], rows: Int) {
  require rows > 0
  claim permanent([first] + rest, rows)
    == first.at(rows - 1) * permanent(rest, rows - 1) + without_last(first, rest, rows)

  all = [first] + rest
  in_any_order(removed(all, first), rest, rows - 1)
  prove every column in rest {
    permanent(removed(all, column), rows - 1)
      == permanent([first] + removed(rest, column), rows - 1)
  } by {
    in_any_order(removed(all, column), [first] + removed(rest, column), rows - 1)
  }

  sum_join([first], rest, column => column.at(rows - 1) * permanent(removed(all, column), rows - 1))
}

pub spec data Share { column: Column, weight: Int } where weight >= 0

// If a mixture of columns is at most a multiple of `most` in each row, then so is their permanent.
pub proof fn mixture(shares: [Share], scale: Int, most: Column, rest: [Column], rows: Int) {
  require every row in 0..rows {
    shares.sum(share => share.weight * share.column.at(row)) <= scale * most.at(row)
  }

  decreases rows
  claim shares.sum(share => share.weight * permanent([share.column] + rest, rows))
    <= scale * permanent([most] + rest, rows)

  if rows <= 0 { return }
  last = rows - 1
  others = permanent(rest, last)
  by_first(most, rest, rows)
  prove every share in shares {
    share.weight * permanent([share.column] + rest, rows)
      == others * (share.weight * share.column.at(last))
        + share.weight * without_last(share.column, rest, rows)
  } by {
    by_first(share.column, rest, rows)
  }

  sum_splits(
    shares,
    others,
    share => share.weight * share.column.at(last),
    share => share.weight * without_last(share.column, rest, rows),
    share => share.weight * permanent([share.column] + rest, rows),
  )
  mul_monotonic(
    shares.sum(share => share.weight * share.column.at(last)),
    scale * most.at(last),
    others,
  )

  prove every column in rest {
    shares.sum(share => share.weight * permanent([share.column] + removed(rest, column), last))
      <= scale * permanent([most] + removed(rest, column), last)
  } by {
    mixture(shares, scale, most, removed(rest, column), last)
  }

  sum_same(
    shares,
    share => share.weight * without_last(share.column, rest, rows),
    share => share.weight * rest.sum(
      column => column.at(last) * permanent([share.column] + removed(rest, column), last)
    ),
  )
  swap_sums(
    shares,
    rest,
    share => share.weight,
    column => column.at(last),
    (share, column) => permanent([share.column] + removed(rest, column), last),
  )
  prove shares.sum(share => share.weight * without_last(share.column, rest, rows)) == rest.sum(
    column => column.at(last)
      * shares.sum(share => share.weight * permanent([share.column] + removed(rest, column), last))
  )
  both_scaled(
    rest,
    1,
    scale,
    column => column.at(last),
    column => shares.sum(
      share => share.weight * permanent([share.column] + removed(rest, column), last)
    ),
    column => permanent([most] + removed(rest, column), last),
  )
  prove shares.sum(share => share.weight * without_last(share.column, rest, rows))
    <= scale * without_last(most, rest, rows)
}
