// The terms of the search's claims. None of this is built into the program.
part of search

spec fn weight_in(weights: Weights) -> Int { weights.values().sum(tally => tally.weight.value()) }

spec fn weight_at(weights: Weights, outcome: Outcome) -> Int {
  claim result >= 0

  if weights.get(outcome) is some(tally) { tally.weight.value() } else { 0 }
}

// The weight of everything in the answer.
spec fn Answer.whole(self) -> Int {
  @matches.sum(found => found.weight.value())
    + @lookalikes.sum(found => found.weight.value())
    + @other.value()
    + @below_cutoff.value()
    + @gaps.sum(gap => gap.weight.value())
}

// Whether each route that's listed is what it's said to be, and weighs at least `least`.
pub spec fn Answer.lists_only(self, question: Question, least: Int) -> Bool {
  (every found in @matches {
    target.is_same(visible_of(question, found.route.leaves()), question.final)
      and found.weight.value() >= least
  })
    and every found in @lookalikes {
      target.is_same(
        visible_of(question, found.route.leaves()),
        question.final + [found.undetected],
      ) and found.weight.value() >= least
    }
}

// ## Which routes there are

spec fn is_left_whole(catalog: Catalog, question: Question, particle: Int) -> Bool {
  (catalog.species.get(particle) is some(species) and species.is_stable)
    or question.final.has(particle)
    or question.undecayed.has(particle)
}

spec fn is_finished(catalog: Catalog, question: Question, ends: [Int]) -> Bool {
  every particle in ends { is_left_whole(catalog, question, particle) }
}

spec fn channels_of(catalog: Catalog, particle: Int) -> [Channel] {
  if catalog.species.get(particle) is some(species) { species.channels } else { [] }
}

// Each decay on the route is one of the table's, and not of a particle that should be left whole.
spec fn is_in_table(catalog: Catalog, question: Question, route: Route) -> Bool {
  if route.products.is_empty() { return true }
  products = route.products.map(product => product.particle)
  not is_left_whole(catalog, question, route.particle)
    and (any channel in channels_of(catalog, route.particle) {
      is_permutation(products, channel.products)
    })
    and every product in route.products { is_in_table(catalog, question, product) }
}

spec fn is_whole_route(catalog: Catalog, question: Question, route: Route) -> Bool {
  route.particle == question.start
    and route.is_sorted()
    and is_in_table(catalog, question, route)
    and is_finished(catalog, question, route.leaves())
}

spec fn Answer.times_listed(self, route: Route) -> Int {
  @matches.count(found => found.route == route) + @lookalikes.count(found => found.route == route)
}

spec fn Search.can_happen(self, outcome: Outcome) -> Bool {
  if outcome is :followed(route) {
    route.particle == @question.start
      and route.is_sorted()
      and is_in_table(@catalog, @question, route)
  }
}

// ## Which routes are of no interest

spec fn settled_of(catalog: Catalog, question: Question, ends: [Int]) -> [Int] {
  ends.filter(particle => is_left_whole(catalog, question, particle))
}

pub spec fn visible_of(question: Question, ends: [Int]) -> [Int] {
  ends.filter(particle => not question.invisible.has(particle))
}

// Whether a finished route can have any. An invisible particle that always decays is never an end.
spec fn has_invisible_ends(catalog: Catalog, question: Question) -> Bool {
  any particle in question.invisible { is_left_whole(catalog, question, particle) }
}

// A route with this many ends, of which `settled` won't decay, has ended as neither a match nor a
// lookalike, or is sure to have two visible particles too many.
spec fn is_hopeless(catalog: Catalog, question: Question, end_count: Int, settled: [Int]) -> Bool {
  visible = visible_of(question, settled)
  if settled.size == end_count { return not target.is_of_interest(visible, question.final) }
  fewest = if has_invisible_ends(catalog, question) { visible.size } else { end_count }
  fewest > question.final.size + 1 or target.has_two_spare(visible, question.final)
}

// `other_stays_other`, in proofs/search.stet, shows that nothing of interest can come of these.
spec fn is_other(catalog: Catalog, question: Question, route: Route) -> Bool {
  is_hopeless(catalog, question, route.leaves().size, settled_of(catalog, question, route.leaves()))
}

// ## Where the probability goes

// No particle's decays add up to more than 1.
spec fn is_sound(catalog: Catalog) -> Bool {
  every species in catalog.species {
    species.channels.sum(channel => channel.probability.units) <= certainty
  }
}

spec fn unlisted_of(catalog: Catalog, particle: Int) -> Int {
  certainty - channels_of(catalog, particle).sum(channel => channel.probability.units)
}

spec fn outcome_of(catalog: Catalog, question: Question, route: Route) -> Outcome {
  if is_other(catalog, question, route) { :other } else { :followed(route) }
}

spec fn next_parent(catalog: Catalog, question: Question, outcome: Outcome) -> Int? {
  :followed(route) = outcome else return none
  route.leaves().first_where(particle => not is_left_whole(catalog, question, particle))
}

spec fn ends_as(catalog: Catalog, question: Question, from: Outcome, to: Outcome) -> Bool {
  :followed(route) = from else return from == to
  is_finished(catalog, question, route.leaves()) and outcome_of(catalog, question, route) == to
}

// The true probability that `from` ends as `to` within `rounds` decays, times `certainty` to the
// power of `rounds`. It follows each sequence of decays by itself, and has no cutoff.
spec fn chance(
  catalog: Catalog,
  question: Question,
  from: Outcome,
  to: Outcome,
  rounds: Int,
) -> Int {
  decreases rounds

  if rounds <= 0 { return Int(ends_as(catalog, question, from, to)) }
  if from is :followed(route) and next_parent(catalog, question, from) is some(parent) {
    return unlisted_of(catalog, parent) * chance(
      catalog,
      question,
      :missing(parent),
      to,
      rounds - 1,
    )
      + channels_of(catalog, parent).sum(channel => {
        next = outcome_of(catalog, question, route.grown(parent, channel.products))
        channel.probability.units * chance(catalog, question, next, to, rounds - 1)
      })
  }

  certainty * chance(catalog, question, from, to, rounds - 1)
}

// The weight that the answer gives to a route, to `other` or to a particle's missing decays.
spec fn Answer.weight_of(self, outcome: Outcome) -> Int {
  (if outcome is :other { @other.value() } else { 0 })
    + @matches.sum(found => if outcome == :followed(found.route) {
      found.weight.value()
    } else {
      0
    })
    + @lookalikes.sum(found => if outcome == :followed(found.route) {
      found.weight.value()
    } else {
      0
    })
    + @gaps.sum(gap => if outcome == :missing(gap.particle) { gap.weight.value() } else { 0 })
}

// The outcome has no more than its true probability, and lacks no more than is below the cutoff.
// That's after `more` decays beyond those that the search followed.
spec fn Answer.is_true_to(
  self,
  catalog: Catalog,
  question: Question,
  outcome: Outcome,
  more: Int,
) -> Bool {
  start = Outcome.followed(Route(question.start))
  truth = certainty * chance(catalog, question, start, outcome, @places / unit_places - 1 + more)
  scale = power(certainty, more)
  @weight_of(outcome) * scale <= truth <= (@weight_of(outcome) + @below_cutoff.value()) * scale
}

// If the route's true probability reaches the cutoff, then it's listed with just that.
spec fn Answer.has_all_of(
  self,
  catalog: Catalog,
  question: Question,
  route: Route,
  more: Int,
) -> Bool {
  rounds = @places / unit_places - 1 + more
  truth = certainty
    * chance(catalog, question, :followed(Route(question.start)), :followed(route), rounds)
  if truth >= question.cutoff.units * power(certainty, rounds) {
    @weight_of(:followed(route)) * power(certainty, more) == truth
  }
}

// The route would be under the cutoff even if each of its orderings had this weight.
spec fn is_too_light(route: Route, part: Int, least: Int) -> Bool {
  part * swaps(route, route.products.size) < least * idle_swaps(route, route.products.size)
}

// The part of a weight that goes below the cutoff, when it's shared out among these branches.
spec fn dropped_from(weight: Int, branches: [Branch], least: Int) -> Int {
  branches.sum(branch => match branch.outcome {
    :followed(route) if is_too_light(route, weight * branch.share, least) => weight * branch.share
    :below_cutoff => weight * branch.share
    else => 0
  })
}
