// Why a route P that's dropped early can't lead to a route F that reaches the cutoff.
//
// Count the ways that P fits on the top of a route (fits.stet).
// 1. At the start, the number to be expected is at most swaps(P) times one ordering's probability.
// 2. On average, a decay doesn't raise that number.
// 3. P fits itself at least idle_swaps(P) times, and so it fits F as often.
// So F's probability is at most one ordering's times swaps(P) / idle_swaps(P), which is what
// Route.orderings returns. The weight that `may_reach` is given is at least one ordering's,
// times the `met` by which its cutoff was multiplied.
part of search

// ## At the start

spec fn Setting.most_fits(self, pattern: Route) -> Int {
  claim result >= 0

  swaps(pattern, pattern.products.size) * @units(pattern)
}

spec fn has_same_particles(columns: [Column], routes: [Route]) -> Bool {
  every kind: Int {
    columns.count(column => column.route.particle == kind)
      == routes.count(route => route.particle == kind)
  }
}

proof fn permanent_at_most(setting: Setting, pattern: Route, columns: [Column], rows: Int) {
  require 0 <= rows <= pattern.products.size
  require every column in columns {
    every row, product in pattern.products {
      column.at(row)
        <= if column.route.particle == product.particle { setting.most_fits(product) } else { 0 }
    }
  }

  decreases rows
  claim if permanent(columns, rows) > 0 { has_same_particles(columns, pattern.products[..rows]) }
  claim permanent(columns, rows)
    <= swaps(pattern, rows) * setting.units_among(pattern.products[..rows])

  if rows == 0 { return }
  last = pattern.products[rows - 1]
  before = pattern.products[..rows - 1]
  most = setting.most_fits(last) * (swaps(pattern, rows - 1) * setting.units_among(before))
  prove every column in columns {
    column.at(rows - 1) * permanent(removed(columns, column), rows - 1)
      <= if column.route.particle == last.particle { most } else { 0 }
  } by {
    permanent_at_most(setting, pattern, removed(columns, column), rows - 1)
    product_grows(
      column.at(rows - 1),
      permanent(removed(columns, column), rows - 1),
      setting.most_fits(last),
      swaps(pattern, rows - 1) * setting.units_among(before),
    )
  }

  prove every column in columns {
    if column.at(rows - 1) * permanent(removed(columns, column), rows - 1) > 0 {
      has_same_particles(columns, pattern.products[..rows])
    }
  } by {
    permanent_at_most(setting, pattern, removed(columns, column), rows - 1)
  }

  sum_at_most(
    columns,
    column => column.at(rows - 1) * permanent(removed(columns, column), rows - 1),
    column => column.route.particle == last.particle,
    most,
  )
  units_with_last(setting, pattern.products[..rows])
  twins = before.count(each => each.particle == last.particle)

  prove (twins + 1) * most == swaps(pattern, rows) * setting.units_among(pattern.products[..rows])
}

// Before any decay, the fits to be expected are one ordering's probability for each swap.
proof fn fits_at_start(setting: Setting, pattern: Route, start: Route, depth: Int) {
  require setting.looks_ahead, start.products.is_empty()
  decreases (max(depth, 0), 0)
  claim setting.fits(pattern, start, depth)
    <= if pattern.particle == start.particle { setting.most_fits(pattern) } else { 0 }

  if depth <= 0 or pattern.particle != start.particle or pattern.products.is_empty() { return }
  if is_left_whole(setting.catalog, setting.question, start.particle) { return }
  channels = channels_of(setting.catalog, start.particle)
  most = swaps(pattern, pattern.products.size) * setting.units_among(pattern.products)
  prove every channel in channels {
    setting.paired(pattern, start.grown(start.particle, channel.products).products, depth - 1)
      <= most * Int(target.is_same(channel.products, particles_of(pattern.products)))
  } by {
    ends = start.grown(start.particle, channel.products).products
    paired_at_start(setting, pattern, ends, depth - 1)
    grown_particles(start, start.particle, channel.products)
  }

  both_scaled(
    channels,
    1,
    most,
    channel => channel.probability.units,
    channel => setting.paired(
      pattern,
      start.grown(start.particle, channel.products).products,
      depth - 1,
    ),
    channel => Int(target.is_same(channel.products, particles_of(pattern.products))),
  )
  prove channels.sum(
    channel => channel.probability.units
      * Int(target.is_same(channel.products, particles_of(pattern.products)))
  ) == setting.factor(pattern.particle, particles_of(pattern.products))
}

proof fn paired_at_start(setting: Setting, pattern: Route, ends: [Route], depth: Int) {
  require setting.looks_ahead, every end in ends { end.products.is_empty() }
  decreases (max(depth, 0), 1)
  claim setting.paired(pattern, ends, depth)
    <= swaps(pattern, pattern.products.size) * setting.units_among(pattern.products)
  claim if setting.paired(pattern, ends, depth) > 0 {
    target.is_same(particles_of(ends), particles_of(pattern.products))
  }

  columns = ends.map(end => setting.column(pattern, end, depth))
  prove every i in 0..ends.size {
    every row, product in pattern.products {
      columns[i].at(row)
        <= if columns[i].route.particle == product.particle {
          setting.most_fits(product)
        } else {
          0
        }
    }
  } by {
    fits_at_start(setting, product, ends[i], depth)
  }

  permanent_at_most(setting, pattern, columns, pattern.products.size)
  prove every kind: Int {
    columns.count(column => column.route.particle == kind) == particles_of(ends).count_of(kind)
  }

  prove every kind: Int {
    pattern.products.count(route => route.particle == kind)
      == particles_of(pattern.products).count_of(kind)
  }
}

// ## In the pattern itself

spec fn Setting.least_fits(self, pattern: Route) -> Int {
  claim result >= 0

  idle_swaps(pattern, pattern.products.size) * @units(pattern)
}

proof fn permanent_at_least(setting: Setting, pattern: Route, columns: [Column], rows: Int) {
  require 0 <= rows <= pattern.products.size, columns.size == rows
  require every route: Route {
    columns.count(column => column.route == route) == pattern.products[..rows].count_of(route)
  }

  require every column in columns {
    every row, product in pattern.products {
      if column.route == product { column.at(row) >= setting.least_fits(product) }
    }
  }

  decreases rows
  claim permanent(columns, rows)
    >= idle_swaps(pattern, rows) * setting.units_among(pattern.products[..rows])

  if rows == 0 { return }
  last = pattern.products[rows - 1]
  before = pattern.products[..rows - 1]
  least = setting.least_fits(last) * (idle_swaps(pattern, rows - 1) * setting.units_among(before))
  prove every column in columns {
    if column.route == last {
      column.at(rows - 1) * permanent(removed(columns, column), rows - 1) >= least
    }
  } by {
    prove every route: Route {
      columns.count(each => each.route == route)
        == removed(columns, column).count(each => each.route == route) + Int(last == route)
    }

    permanent_at_least(setting, pattern, removed(columns, column), rows - 1)
  }

  sum_at_least(
    columns,
    column => column.at(rows - 1) * permanent(removed(columns, column), rows - 1),
    column => column.route == last,
    least,
  )
  units_with_last(setting, pattern.products[..rows])
}

spec fn decay_count(route: Route) -> Int {
  claim result >= 0 and every product in route.products { decay_count(product) < result }

  if route.products.is_empty() {
    0
  } else {
    1 + route.products.sum(product => decay_count(product))
  }
}

// A pattern fits itself once for each swap that changes nothing.
proof fn fits_itself(setting: Setting, pattern: Route, depth: Int) {
  require not setting.looks_ahead, depth > decay_count(pattern)
  decreases depth
  claim setting.fits(pattern, pattern, depth) >= setting.least_fits(pattern)

  if pattern.products.is_empty() { return }
  columns = pattern.products.map(product => setting.column(pattern, product, depth - 1))
  prove every i in 0..columns.size {
    every row, product in pattern.products {
      if columns[i].route == product { columns[i].at(row) >= setting.least_fits(product) }
    }
  } by {
    fits_itself(setting, product, depth - 1)
  }

  permanent_at_least(setting, pattern, columns, pattern.products.size)
}

// ## The bound

proof fn only_routes_lead_on(
  catalog: Catalog,
  question: Question,
  from: Outcome,
  end: Route,
  rounds: Int,
) {
  require from is not :followed(_)
  claim chance(catalog, question, from, :followed(end), rounds) == 0
}

// Whatever a route leads to has all the fits that the route has.
proof fn fits_are_passed_on(
  setting: Setting,
  pattern: Route,
  route: Route,
  end: Route,
  rounds: Int,
  depth: Int,
) {
  require not setting.looks_ahead
  decreases rounds
  claim if chance(setting.catalog, setting.question, :followed(route), :followed(end), rounds)
      != 0 {
    setting.fits(pattern, route, depth)
      <= Setting { ..setting, looks_ahead: true }.fits(pattern, end, depth)
  }

  (catalog, question) = (setting.catalog, setting.question)
  if rounds > 0 and next_parent(catalog, question, :followed(route)) is some(parent) {
    only_routes_lead_on(catalog, question, :missing(parent), end, rounds - 1)
    prove every channel in channels_of(catalog, parent) {
      if setting.fits(pattern, route, depth)
          > Setting { ..setting, looks_ahead: true }.fits(pattern, end, depth) {
        chance(
          catalog,
          question,
          outcome_of(catalog, question, route.grown(parent, channel.products)),
          :followed(end),
          rounds - 1,
        ) == 0
      }
    } by {
      fits_stay(setting, pattern, route, parent, channel.products, depth)
      fits_are_passed_on(
        setting,
        pattern,
        route.grown(parent, channel.products),
        end,
        rounds - 1,
        depth,
      )
    }
  } else {
    if is_finished(catalog, question, route.leaves()) {
      fits_when_finished(setting, pattern, route, depth)
    }
  }
}

// One end's share of the expected fits is at most all of them.
proof fn chance_by_fits(
  setting: Setting,
  pattern: Route,
  route: Route,
  end: Route,
  rounds: Int,
  depth: Int,
) {
  require setting.looks_ahead, is_sound(setting.catalog), rounds >= 0
  decreases rounds
  claim setting.fits(pattern, end, depth)
      * chance(setting.catalog, setting.question, :followed(route), :followed(end), rounds)
    <= power(certainty, rounds) * setting.fits(pattern, route, depth)

  (catalog, question) = (setting.catalog, setting.question)
  if rounds > 0 and next_parent(catalog, question, :followed(route)) is some(parent) {
    channels = channels_of(catalog, parent)
    at_end = setting.fits(pattern, end, depth)
    scale = power(certainty, rounds - 1)
    only_routes_lead_on(catalog, question, :missing(parent), end, rounds - 1)
    prove every channel in channels {
      at_end * chance(
        catalog,
        question,
        outcome_of(catalog, question, route.grown(parent, channel.products)),
        :followed(end),
        rounds - 1,
      ) <= scale * setting.fits(pattern, route.grown(parent, channel.products), depth)
    } by {
      chance_by_fits(
        setting,
        pattern,
        route.grown(parent, channel.products),
        end,
        rounds - 1,
        depth,
      )
    }

    both_scaled(
      channels,
      at_end,
      scale,
      channel => channel.probability.units,
      channel => chance(
        catalog,
        question,
        outcome_of(catalog, question, route.grown(parent, channel.products)),
        :followed(end),
        rounds - 1,
      ),
      channel => setting.fits(pattern, route.grown(parent, channel.products), depth),
    )
    fits_on_average(setting, pattern, route, parent, depth)
    mul_monotonic(
      channels.sum(
        channel => channel.probability.units
          * setting.fits(pattern, route.grown(parent, channel.products), depth)
      ),
      certainty * setting.fits(pattern, route, depth),
      scale,
    )
  }
}

// Nothing that a route leads to is likelier than all of that route's orderings together.
proof fn bounded_by_orderings(
  catalog: Catalog,
  question: Question,
  route: Route,
  end: Route,
  rounds: Int,
  total: Int,
) {
  require is_sound(catalog),
    total >= 0,
    chance(catalog, question, :followed(route), :followed(end), rounds) != 0

  spec ahead = Setting { catalog, question, looks_ahead: true }
  spec so_far = Setting { catalog, question, looks_ahead: false }
  claim so_far.least_fits(route)
      * chance(catalog, question, :followed(Route(question.start)), :followed(end), total)
    <= power(certainty, total) * ahead.most_fits(route)

  depth = decay_count(route) + 1
  start = Route(question.start)
  fits_itself(so_far, route, depth)
  fits_are_passed_on(so_far, route, route, end, rounds, depth)
  chance_by_fits(ahead, route, start, end, total, depth)
  fits_at_start(ahead, route, start, depth)
}

// ## In the search

spec fn Search.ahead(self) -> Setting {
  Setting { catalog: @catalog, question: @question, looks_ahead: true }
}

spec fn Search.so_far(self) -> Setting {
  Setting { catalog: @catalog, question: @question, looks_ahead: false }
}

// A route's weight is at least that of one of its orderings, where `least` is the cutoff's.
spec fn Search.has_one_ordering(self, outcome: Outcome, weight: Int, least: Int) -> Bool {
  if outcome is :followed(route) and has_no_repeats(@catalog) {
    (@question.cutoff.units > 0 or least == 0)
      and least * certainty * @ahead().units(route)
        <= @question.cutoff.units * weight * @so_far().units(route)
  }
}

// It's at least that of `met` of them, which is 1 unless a particle can vanish.
spec fn Search.is_well_counted(self, outcome: Outcome, weight: Int, met: Int, least: Int) -> Bool {
  met >= 1 and (@can_vanish or met == 1) and @has_one_ordering(outcome, weight, least * met)
}

spec fn Search.all_have_one_ordering(self, weights: Weights, least: Int) -> Bool {
  every outcome, tally in weights {
    @is_well_counted(outcome, tally.weight.value(), tally.met, least)
  }
}

// A branch to a route changes nothing, or has the probability of the decay that it adds.
spec fn Search.is_one_step(self, from: Outcome, branch: Branch) -> Bool {
  if branch.outcome is :followed(longer) and has_no_repeats(@catalog) {
    from is :followed(route)
      and ((longer == route and branch.share == certainty)
        or (@ahead().units(longer) == @ahead().units(route) * branch.share
          and @so_far().units(longer) == @so_far().units(route) * certainty))
  }
}

proof fn channel_is_one_step(search: Search, route: Route, parent: Int, channel: Channel) {
  require route.leaves().has(parent), channels_of(search.catalog, parent).has(channel)
  claim search.is_one_step(:followed(route), Branch {
    outcome: :followed(route.grown(parent, channel.products)),
    share: channel.probability.units,
  })

  if not has_no_repeats(search.catalog) { return }
  grown_units(search.ahead(), route, parent, channel.products)
  grown_units(search.so_far(), route, parent, channel.products)
  only_match(channels_of(search.catalog, parent), channel)
}

proof fn only_match(channels: [Channel], channel: Channel) {
  require channels.has(channel),
    channels.count(other => target.is_same(other.products, channel.products)) == 1
  claim channels.sum(other => if target.is_same(other.products, channel.products) {
    other.probability.units
  } else {
    0
  }) == channel.probability.units
}

proof fn step_keeps_one_ordering(
  search: Search,
  from: Outcome,
  weight: Int,
  branch: Branch,
  least: Int,
) {
  require search.has_one_ordering(from, weight * certainty, least),
    search.is_one_step(from, branch),
    branch.share >= 0
  claim search.has_one_ordering(branch.outcome, weight * branch.share, least)
}

// A route that's dropped leads to none that reaches the cutoff.
proof fn dropping_loses_nothing(
  search: Search,
  route: Route,
  part: Int,
  least: Int,
  end: Route,
  rounds: Int,
  total: Int,
) {
  require is_sound(search.catalog),
    has_no_repeats(search.catalog),
    least >= 0,
    part >= 0,
    total >= 0
  require search.has_one_ordering(:followed(route), part, least), is_too_light(route, part, least)
  require search.reaches_cutoff(:followed(end), total)
  claim chance(search.catalog, search.question, :followed(route), :followed(end), rounds) == 0

  if chance(search.catalog, search.question, :followed(route), :followed(end), rounds) == 0 {
    return
  }

  bounded_by_orderings(search.catalog, search.question, route, end, rounds, total)
  cutoff = search.question.cutoff.units
  truth = chance(
    search.catalog,
    search.question,
    :followed(Route(search.question.start)),
    :followed(end),
    total,
  )
  scale = power(certainty, total)
  (all, idle) = (swaps(route, route.products.size), idle_swaps(route, route.products.size))
  (units, unit) = (search.ahead().units(route), search.so_far().units(route))
  mul_monotonic(cutoff * scale, truth * certainty, idle * unit)
  scaling_keeps_order(certainty * all * units, cutoff * idle * unit, scale)

  // All of the route's orderings together reach the cutoff, so it wasn't too light after all.
  prove cutoff * idle * unit <= certainty * all * units
  mul_monotonic(cutoff * idle * unit, certainty * all * units, least)
  mul_monotonic(least * certainty * units, cutoff * part * unit, all)
  scaling_keeps_order(part * all, least * idle, cutoff * unit)
}

// Whether the outcome does so within `total` decays of the start.
spec fn Search.reaches_cutoff(self, outcome: Outcome, total: Int) -> Bool {
  start = Outcome.followed(Route(@question.start))
  chance(@catalog, @question, start, outcome, total) * certainty
    >= @question.cutoff.units * power(certainty, total)
}
