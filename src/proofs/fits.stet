// Counts the ways that an unfinished route, the pattern, fits on the top of another. In a fit, each
// of the pattern's particles lies on a different one of its own kind, and those that have decayed
// lie on ones that decayed into the same products. cutoff.stet says what that's for.
part of search

// Without `looks_ahead`, only the decays that are already on a route count.
spec data Setting { catalog: Catalog, question: Question, looks_ahead: Bool }

spec fn Setting.channels(self, particle: Int) -> [Channel] {
  if @looks_ahead and not is_left_whole(@catalog, @question, particle) {
    channels_of(@catalog, particle)
  } else {
    []
  }
}

// The number of fits, or the number to be expected once the route has finished. It's multiplied by
// `certainty` for each of the pattern's decays, and `depth` has to be more than there are of those.
spec fn Setting.fits(self, pattern: Route, route: Route, depth: Int) -> Int {
  decreases (max(depth, 0), 0)
  claim result >= 0

  if depth <= 0 or pattern.particle != route.particle { return 0 }
  if pattern.products.is_empty() { return 1 }
  if not route.products.is_empty() {
    return certainty * @paired(pattern, route.products, depth - 1)
  }

  @channels(route.particle).sum(
    channel => channel.probability.units
      * @paired(pattern, route.grown(route.particle, channel.products).products, depth - 1)
  )
}

// The same for a pattern's products, over each way of pairing them with these routes.
spec fn Setting.paired(self, pattern: Route, routes: [Route], depth: Int) -> Int {
  decreases (max(depth, 0), 2)
  claim result >= 0

  permanent(routes.map(route => @column(pattern, route, depth)), pattern.products.size)
}

spec fn Setting.column(self, pattern: Route, route: Route, depth: Int) -> Column {
  decreases (max(depth, 0), 1)

  Column { route, cells: pattern.products.map(product => @fits(product, route, depth)) }
}

proof fn column_is(setting: Setting, pattern: Route, route: Route, depth: Int) {
  claim setting.column(pattern, route, depth).route == route
  claim every row in 0..pattern.products.size {
    setting.column(pattern, route, depth).at(row)
      == setting.fits(pattern.products[row], route, depth)
  }
}

// Brings one of the routes to the front.
proof fn paired_at(
  setting: Setting,
  pattern: Route,
  routes: [Route],
  first: Route,
  rest: [Route],
  depth: Int,
) {
  require is_permutation(routes, [first] + rest)
  claim setting.paired(pattern, routes, depth) == permanent(
    [setting.column(pattern, first, depth)]
      + rest.map(route => setting.column(pattern, route, depth)),
    pattern.products.size,
  )

  permanents.in_any_order(
    routes.map(route => setting.column(pattern, route, depth)),
    [setting.column(pattern, first, depth)]
      + rest.map(route => setting.column(pattern, route, depth)),
    pattern.products.size,
  )
}

proof fn grown_at(route: Route, parent: Int, products: [Int], at: Int) {
  require products.size <= 1 << 48
  require route.products.find_where(product => product.leaves().has(parent)) == at
  claim is_permutation(
    route.grown(parent, products).products,
    [route.products[at].grown(parent, products)] + route.products.without(at),
  )
  claim route.grown(parent, products).products.size == route.products.size

  prove route.leaves().has(parent)
}

// On average, a decay doesn't add to the ways that the pattern is expected to fit.
proof fn fits_on_average(setting: Setting, pattern: Route, route: Route, parent: Int, depth: Int) {
  require setting.looks_ahead, is_sound(setting.catalog)
  require route.leaves().has(parent), not is_left_whole(setting.catalog, setting.question, parent)
  decreases max(depth, 0)
  claim channels_of(setting.catalog, parent).sum(
    channel => channel.probability.units
      * setting.fits(pattern, route.grown(parent, channel.products), depth)
  ) <= certainty * setting.fits(pattern, route, depth)

  channels = channels_of(setting.catalog, parent)
  if depth <= 0 or pattern.particle != route.particle or pattern.products.is_empty() {
    same = setting.fits(pattern, route, depth)
    prove every channel in channels {
      setting.fits(pattern, route.grown(parent, channel.products), depth) == same
    }

    return
  }

  prove every channel in channels {
    setting.fits(pattern, route.grown(parent, channel.products), depth)
      == certainty
        * setting.paired(pattern, route.grown(parent, channel.products).products, depth - 1)
  }

  sum_scaled(
    channels,
    certainty,
    channel => channel.probability.units
      * setting.paired(pattern, route.grown(parent, channel.products).products, depth - 1),
    channel => channel.probability.units
      * setting.fits(pattern, route.grown(parent, channel.products), depth),
  )
  if route.products.is_empty() { return }

  at = route.products.find_where(product => product.leaves().has(parent)) else return
  child = route.products[at]
  others = route.products.without(at)
  rest = others.map(each => setting.column(pattern, each, depth - 1))
  rows = pattern.products.size
  shares = channels.map(channel => Share {
    column: setting.column(pattern, child.grown(parent, channel.products), depth - 1),
    weight: channel.probability.units,
  })

  prove every row in 0..rows {
    shares.sum(share => share.weight * share.column.at(row))
      <= certainty * setting.column(pattern, child, depth - 1).at(row)
  } by {
    product = pattern.products[row]
    fits_on_average(setting, product, child, parent, depth - 1)
    prove every i in 0..channels.size {
      shares[i].column.at(row)
        == setting.fits(product, child.grown(parent, channels[i].products), depth - 1)
    } by {
      column_is(setting, pattern, child.grown(parent, channels[i].products), depth - 1)
    }

    sums_agree(
      shares,
      share => share.weight * share.column.at(row),
      channels,
      channel => channel.probability.units
        * setting.fits(product, child.grown(parent, channel.products), depth - 1),
    )
  }

  permanents.mixture(shares, certainty, setting.column(pattern, child, depth - 1), rest, rows)
  paired_at(setting, pattern, route.products, child, others, depth - 1)
  prove every i in 0..channels.size {
    setting.paired(pattern, route.grown(parent, channels[i].products).products, depth - 1)
      == permanent([shares[i].column] + rest, rows)
  } by {
    grown_at(route, parent, channels[i].products, at)
    paired_at(
      setting,
      pattern,
      route.grown(parent, channels[i].products).products,
      child.grown(parent, channels[i].products),
      others,
      depth - 1,
    )
  }

  sums_agree(
    shares,
    share => share.weight * permanent([share.column] + rest, rows),
    channels,
    channel => channel.probability.units
      * setting.paired(pattern, route.grown(parent, channel.products).products, depth - 1),
  )
}

// A decay doesn't undo a way that the pattern already fits.
proof fn fits_stay(
  setting: Setting,
  pattern: Route,
  route: Route,
  parent: Int,
  products: [Int],
  depth: Int,
) {
  require not setting.looks_ahead, products.size <= 1 << 48
  decreases max(depth, 0)
  claim setting.fits(pattern, route, depth)
    <= setting.fits(pattern, route.grown(parent, products), depth)

  if depth <= 0
      or pattern.particle != route.particle
      or pattern.products.is_empty()
      or route.products.is_empty() {
    return
  }

  at = route.products.find_where(product => product.leaves().has(parent)) else return
  child = route.products[at]
  longer = child.grown(parent, products)
  others = route.products.without(at)
  prove every row in 0..pattern.products.size {
    setting.column(pattern, child, depth - 1).at(row)
      <= setting.column(pattern, longer, depth - 1).at(row)
  } by {
    fits_stay(setting, pattern.products[row], child, parent, products, depth - 1)
  }

  permanents.mixture(
    [Share { column: setting.column(pattern, child, depth - 1), weight: 1 }],
    1,
    setting.column(pattern, longer, depth - 1),
    others.map(each => setting.column(pattern, each, depth - 1)),
    pattern.products.size,
  )
  grown_at(route, parent, products, at)
  paired_at(setting, pattern, route.products, child, others, depth - 1)
  paired_at(setting, pattern, route.grown(parent, products).products, longer, others, depth - 1)
}

// A finished route has nothing to look ahead to.
proof fn fits_when_finished(setting: Setting, pattern: Route, route: Route, depth: Int) {
  require is_finished(setting.catalog, setting.question, route.leaves())
  decreases max(depth, 0)
  claim setting.fits(pattern, route, depth)
    == Setting { ..setting, looks_ahead: true }.fits(pattern, route, depth)

  ahead = Setting { ..setting, looks_ahead: true }
  if depth <= 0 or route.products.is_empty() { return }
  prove every each in route.products {
    identical(setting.column(pattern, each, depth - 1), ahead.column(pattern, each, depth - 1))
  } by {
    prove every product in pattern.products {
      setting.fits(product, each, depth - 1) == ahead.fits(product, each, depth - 1)
    } by {
      fits_when_finished(setting, product, each, depth - 1)
    }
  }
}
