// Lemmas for the search's claims.
part of search

// ## Which routes there are, and which are of no interest

proof fn grown_is_in_table(
  catalog: Catalog,
  question: Question,
  route: Route,
  parent: Int,
  channel: Channel,
) {
  require is_in_table(catalog, question, route), channels_of(catalog, parent).has(channel)
  require not is_left_whole(catalog, question, parent)
  claim is_in_table(catalog, question, route.grown(parent, channel.products))

  longer = route.grown(parent, channel.products)
  if not route.leaves().has(parent) { return }
  if route.products.find_where(product => product.leaves().has(parent)) is some(at) {
    grown_is_in_table(catalog, question, route.products[at], parent, channel)
    changed = route.products.with_item_at(at, route.products[at].grown(parent, channel.products))
    permutation_map(longer.products, changed, product => product.particle)
    prove changed.map(product => product.particle)
      == route.products.map(product => product.particle)
    prove every each in channels_of(catalog, route.particle) {
      if is_permutation(route.products.map(product => product.particle), each.products) {
        is_permutation(longer.products.map(product => product.particle), each.products)
      }
    }
  }
}

proof fn settled_is_all(catalog: Catalog, question: Question, ends: [Int]) {
  claim (settled_of(catalog, question, ends).size == ends.size)
    == is_finished(catalog, question, ends)
  claim if is_finished(catalog, question, ends) { settled_of(catalog, question, ends) == ends }
}

proof fn grown_settled(
  catalog: Catalog,
  question: Question,
  route: Route,
  parent: Int,
  products: [Int],
) {
  require 0 < products.size <= 1 << 48,
    route.leaves().has(parent),
    not is_left_whole(catalog, question, parent)

  spec ends = route.grown(parent, products).leaves()
  claim ends.size == route.leaves().size - 1 + products.size
  claim target.is_same(
    settled_of(catalog, question, ends),
    settled_of(catalog, question, route.leaves()) + settled_of(catalog, question, products),
  )

  prove every kind: Int {
    settled_of(catalog, question, ends).count_of(kind)
      == settled_of(catalog, question, route.leaves()).count_of(kind)
        + settled_of(catalog, question, products).count_of(kind)
  } by {
    grown_leaves(route, parent, products, kind)
  }
}

pub proof fn visible_counts(question: Question, ends: [Int]) {
  claim every kind: Int {
    visible_of(question, ends).count_of(kind)
      == if question.invisible.has(kind) { 0 } else { ends.count_of(kind) }
  }
}

// More ends have more visible ones.
proof fn visible_grows(question: Question, fewer: [Int], more: [Int]) {
  require every kind in fewer { fewer.count_of(kind) <= more.count_of(kind) }

  spec before = visible_of(question, fewer)
  spec after = visible_of(question, more)
  claim before.size <= after.size
  claim every kind in before { before.count_of(kind) <= after.count_of(kind) }
  claim if target.has_two_spare(before, question.final) {
    target.has_two_spare(after, question.final) and not target.is_of_interest(after, question.final)
  }

  target.fits_in(before, after)
  target.spares_stay(before, after, question.final)
}

proof fn settled_are_visible(catalog: Catalog, question: Question, ends: [Int]) {
  spec settled = settled_of(catalog, question, ends)
  claim has_invisible_ends(catalog, question) or visible_of(question, settled).size == settled.size
}

proof fn grown_is_hopeless(
  catalog: Catalog,
  question: Question,
  route: Route,
  parent: Int,
  products: [Int],
) {
  require 0 < products.size <= 1 << 48,
    route.leaves().has(parent),
    not is_left_whole(catalog, question, parent)

  spec settled =
    settled_of(catalog, question, route.leaves()) + settled_of(catalog, question, products)
  claim is_other(catalog, question, route.grown(parent, products))
    == is_hopeless(catalog, question, route.leaves().size - 1 + products.size, settled)

  grown_settled(catalog, question, route, parent, products)
  after = settled_of(catalog, question, route.grown(parent, products).leaves())
  prove is_permutation(after, settled)
  visible_grows(question, after, settled)
  visible_grows(question, settled, after)
}

// What's counted as `other` is neither a match nor a lookalike, and doesn't become one by any
// further decay, even one that the table lacks.
//
// Nothing calls this, but keep it. `run`'s claims only say that `other` is what `is_other` picks
// out, so README.md's promise of what's counted as `other` rests on this lemma.
pub proof fn other_stays_other(
  catalog: Catalog,
  question: Question,
  route: Route,
  parent: Int,
  products: [Int],
) {
  require is_other(catalog, question, route)
  claim if is_finished(catalog, question, route.leaves()) {
    not target.is_of_interest(visible_of(question, route.leaves()), question.final)
  }

  claim if route.leaves().has(parent)
      and not is_left_whole(catalog, question, parent)
      and 0 < products.size <= 1 << 48 {
    is_other(catalog, question, route.grown(parent, products))
  }

  settled_is_all(catalog, question, route.leaves())
  if route.leaves().has(parent)
      and not is_left_whole(catalog, question, parent)
      and 0 < products.size <= 1 << 48 {
    before = settled_of(catalog, question, route.leaves())
    after = settled_of(catalog, question, route.grown(parent, products).leaves())
    grown_settled(catalog, question, route, parent, products)
    visible_grows(question, before, after)
    settled_are_visible(catalog, question, route.grown(parent, products).leaves())
  }
}

// ## Where the probability goes
// For any goal, each weight times the chance that its outcome goes on to the goal adds up to the
// chance at the start. A round changes that sum only by what it drops.

// An outcome to be reached within some number of decays. What the cutoff dropped might have reached
// it. With `has_dropped` all of that is counted, and otherwise none is. A goal with `whole_after`
// is a route that reaches the cutoff within that many decays of the start, and so lacks nothing.
spec data Goal {
  outcome: Outcome,
  rounds: Int,
  has_dropped: Bool = false,
  whole_after: Int? = none,
} where rounds >= 0

spec fn Search.keeps(self, goal: Goal) -> Bool {
  is_sound(@catalog)
    and if goal.whole_after is some(total) {
      has_no_repeats(@catalog)
        and goal.outcome is :followed(_)
        and total >= 0
        and @reaches_cutoff(goal.outcome, total)
    }
}

// The same goal, as it's seen one round before.
spec fn Goal.earlier(self) -> Goal { Goal { ..self, rounds: @rounds + 1 } }

spec fn Goal.allows(self, counted: Int, truth: Int) -> Bool {
  if @has_dropped or @whole_after is not none { counted >= truth } else { counted <= truth }
}

spec fn Search.worth(self, from: Outcome, goal: Goal) -> Int {
  if from is :below_cutoff { return Int(goal.has_dropped) * power(certainty, goal.rounds) }
  chance(@catalog, @question, from, goal.outcome, goal.rounds)
}

spec fn Search.worth_of(self, weights: Weights, goal: Goal) -> Int {
  weights.entry_list().sum(entry => entry.value.weight.value() * @worth(entry.key, goal))
}

spec fn Search.worth_of_branches(self, branches: [Branch], goal: Goal) -> Int {
  branches.sum(branch => branch.share * @worth(branch.outcome, goal))
}

spec fn Search.has_ended_in(self, from: Outcome, goal: Goal) -> Bool {
  if from is :below_cutoff {
    goal.has_dropped
  } else {
    ends_as(@catalog, @question, from, goal.outcome)
  }
}

spec fn Search.ended_in(self, entries: [MapEntry<Outcome, Tally>], goal: Goal) -> Int {
  entries.sum(entry => if @has_ended_in(entry.key, goal) { entry.value.weight.value() } else { 0 })
}

spec fn Answer.counted(self, goal: Goal) -> Int {
  @weight_of(goal.outcome) + if goal.has_dropped { @below_cutoff.value() } else { 0 }
}

proof fn chance_is_bounded(
  catalog: Catalog,
  question: Question,
  from: Outcome,
  to: Outcome,
  rounds: Int,
) {
  require is_sound(catalog)
  decreases rounds
  claim 0 <= chance(catalog, question, from, to, rounds) <= power(certainty, rounds)

  if rounds <= 0 { return }
  chance_is_bounded(catalog, question, from, to, rounds - 1)
  if from is :followed(route) and next_parent(catalog, question, from) is some(parent) {
    most = power(certainty, rounds - 1)
    channels = channels_of(catalog, parent)
    chance_is_bounded(catalog, question, :missing(parent), to, rounds - 1)
    prove every channel in channels {
      0
        <= chance(
          catalog,
          question,
          outcome_of(catalog, question, route.grown(parent, channel.products)),
          to,
          rounds - 1,
        )
        <= most
    } by {
      chance_is_bounded(
        catalog,
        question,
        outcome_of(catalog, question, route.grown(parent, channel.products)),
        to,
        rounds - 1,
      )
    }

    weighted_sum(
      channels,
      channel => channel.probability.units,
      channel => chance(
        catalog,
        question,
        outcome_of(catalog, question, route.grown(parent, channel.products)),
        to,
        rounds - 1,
      ),
      most,
    )
    mul_monotonic(
      chance(catalog, question, :missing(parent), to, rounds - 1),
      most,
      unlisted_of(catalog, parent),
    )
  }
}

proof fn chance_at_rest(
  catalog: Catalog,
  question: Question,
  from: Outcome,
  to: Outcome,
  rounds: Int,
) {
  require next_parent(catalog, question, from) is none
  claim chance(catalog, question, from, to, rounds)
    == Int(ends_as(catalog, question, from, to)) * power(certainty, rounds)
}

proof fn dropping_is_allowed(search: Search, route: Route, goal: Goal, part: Int, least: Int) {
  require search.keeps(goal), part >= 0, least >= 0
  require search.has_one_ordering(:followed(route), part, least), is_too_light(route, part, least)
  claim goal.allows(
    part * search.worth(:below_cutoff, goal),
    part * search.worth(:followed(route), goal),
  )

  chance_is_bounded(search.catalog, search.question, :followed(route), goal.outcome, goal.rounds)
  if goal.whole_after is some(total) and goal.outcome is :followed(end) {
    dropping_loses_nothing(search, route, part, least, end, goal.rounds, total)
  }
}

proof fn finished_outcome(catalog: Catalog, question: Question, outcome: Outcome) {
  require next_parent(catalog, question, outcome) is none
  claim if outcome is :followed(route) {
    is_finished(catalog, question, route.leaves())
      and is_other(catalog, question, route)
        == not target.is_of_interest(visible_of(question, route.leaves()), question.final)
  }
}

proof fn worth_at_rest(search: Search, weights: Weights, goal: Goal) {
  require every outcome, _ in weights {
    next_parent(search.catalog, search.question, outcome) is none
  }

  claim search.worth_of(weights, goal)
    == search.ended_in(weights.entry_list(), goal) * power(certainty, goal.rounds)

  scale = power(certainty, goal.rounds)
  prove every entry in weights.entry_list() {
    search.worth(entry.key, goal) == if search.has_ended_in(entry.key, goal) { scale } else { 0 }
  } by {
    chance_at_rest(search.catalog, search.question, entry.key, goal.outcome, goal.rounds)
  }

  sum_scaled(
    weights.entry_list(),
    scale,
    entry => if search.has_ended_in(entry.key, goal) { entry.value.weight.value() } else { 0 },
    entry => entry.value.weight.value() * search.worth(entry.key, goal),
  )
}

// A route's weight is all in one entry.
proof fn ended_in_one(
  search: Search,
  weights: Weights,
  outcome: Outcome,
  tally: Tally,
  goal: Goal,
) {
  require weights.get(outcome) == tally,
    goal.outcome is :followed(_),
    not goal.has_dropped,
    search.has_ended_in(outcome, goal)
  claim search.ended_in(weights.entry_list(), goal) == tally.weight.value()
}

// The weights that are left after `rounds` decays keep each goal's chance at the start.
spec fn Search.is_on_track(self, weights: Weights, rounds: Int) -> Bool {
  every goal: Goal {
    if @keeps(goal) {
      goal.allows(
        @worth_of(weights, goal),
        certainty * chance(
          @catalog,
          @question,
          :followed(Route(@question.start)),
          goal.outcome,
          rounds + goal.rounds,
        ),
      )
    }
  }
}

spec fn Search.is_next_round(self, next: Weights, weights: Weights) -> Bool {
  every goal: Goal {
    if @keeps(goal) {
      goal.allows(@worth_of(next, goal), @worth_of(weights, goal.earlier()))
    }
  }
}

proof fn round_stays_on_track(search: Search, weights: Weights, next: Weights, rounds: Int) {
  require search.is_on_track(weights, rounds), search.is_next_round(next, weights)
  claim search.is_on_track(next, rounds + 1)
}

// `sort_out` keeps a route whole only if it has enough weight to be listed.
spec fn Search.is_sorted_out(self, weights: Weights, least: Int, goal: Goal) -> Bool {
  if goal.whole_after is not none {
    goal.outcome is :followed(_)
      and not goal.has_dropped
      and @ended_in(weights.entry_list(), goal) >= least
  }
}

proof fn answer_is_true(search: Search, weights: Weights, answer: Answer, rounds: Int, least: Int) {
  require every outcome, _ in weights {
    next_parent(search.catalog, search.question, outcome) is none
  }

  require search.is_on_track(weights, rounds),
    rounds >= 0,
    answer.places == unit_places * (rounds + 1)
  require least == search.question.cutoff.units * power(certainty, rounds)
  require every goal: Goal {
    if search.is_sorted_out(weights, least, goal) {
      goal.allows(answer.counted(goal), search.ended_in(weights.entry_list(), goal))
    }
  }

  spec catalog = search.catalog
  spec question = search.question
  claim if is_sound(catalog) {
    every outcome: Outcome {
      every more: Size { answer.is_true_to(catalog, question, outcome, more) }
    }
  }

  claim if is_sound(catalog) and has_no_repeats(catalog) {
    every route: Route {
      every more: Size { answer.has_all_of(catalog, question, route, more) }
    }
  }

  if not is_sound(catalog) { return }
  prove every outcome: Outcome {
    every more: Size { answer.is_true_to(catalog, question, outcome, more) }
  } by {
    low = Goal { outcome, rounds: more }
    high = Goal { outcome, rounds: more, has_dropped: true }
    worth_at_rest(search, weights, low)
    worth_at_rest(search, weights, high)
  }

  if not has_no_repeats(catalog) { return }
  prove every route: Route {
    every more: Size { answer.has_all_of(catalog, question, route, more) }
  } by {
    goal = Goal { outcome: :followed(route), rounds: more, whole_after: rounds + more }
    if search.keeps(goal) {
      ended = search.ended_in(weights.entry_list(), goal)
      worth_at_rest(search, weights, goal)
      big.exponents_add(certainty, rounds, more)
      scaling_keeps_order(ended, least, power(certainty, more))
      prove ended >= least
    }
  }
}
