// Follows a particle through its decays.
//
// The search keeps a weight for each outcome, and all of them have one denominator. In each round,
// one more particle decays on each unfinished route, and the route's weight is shared out among
// what may follow. Orderings of one route take the same number of rounds and are equal as Routes,
// so their weights meet in one entry. Nothing is ever divided or rounded.
part search_spec, proofs/search, proofs/cutoff, proofs/fits, proofs/one_ordering

import big { Nat, power }
import ./catalog { Catalog, Channel, has_no_repeats }
import ./decay { Probability, certainty, unit_places }
import ./exact { nat }
import ./proofs/permanents { Column, Share, permanent, removed }
import ./proofs/sums { both_scaled, sum_at_least, sum_at_most, sums_agree, weighted_sum }
import ./route { Route, grown_is_sorted, grown_leaves, idle_swaps, swaps }
import ./target

pub const max_final = 32

// A route is followed while it has at most this many ends, which is what Route.orderings allows.
// Only invisible particles let a longer one be of interest.
const max_ends = max_final + 1

pub type Cutoff = Probability

// A particle is left whole, and doesn't decay, if it's stable or is in `final` or `undecayed`. Ends
// that are `invisible` don't count toward a match or a lookalike.
pub data Question {
  start: Int,
  final: List<Int>,
  undecayed: List<Int> = [],
  invisible: Set<Int> = Set(),
  cutoff: Cutoff,
} where final.size <= max_final

fn Question.visible(self, take ends: List<Int>) -> List<Int> {
  claim result == visible_of(self, ends)

  var visible = ends
  visible.retain(particle => not @invisible.has(particle))
  visible
}

// A search that would pass one of these fails, and never returns part of an answer.
pub data Limits {
  work: Size = 20_000_000,  // ends and products, added up over each decay that is tried
  held: Size = 50_000,      // outcomes in one round
  listed: Size = 10_000,    // matches and lookalikes
}

pub data TooWide {}

pub data Match { route: Route, weight: Nat }
pub data Lookalike { route: Route, weight: Nat, undetected: Int }

// The decays of this particle that the table lacks.
pub data Gap { particle: Int, weight: Nat }

// A probability is a weight divided by 10 to the power of `places`. Each list has its likeliest
// first.
pub data Answer {
  places: Size,
  matches: List<Match> = [],
  lookalikes: List<Lookalike> = [],
  other: Nat = Nat.zero(),
  below_cutoff: Nat = Nat.zero(),
  gaps: List<Gap> = [],
}

// The remainder is what's missing and what's below the cutoff.
pub data Totals { matches: Nat, lookalikes: Nat, missing: Nat, remainder: Nat }

pub fn Answer.totals(self) -> Totals {
  claim result.matches.value() == @matches.sum(found => found.weight.value())
  claim result.lookalikes.value() == @lookalikes.sum(found => found.weight.value())
  claim result.missing.value() == @gaps.sum(gap => gap.weight.value())
  claim result.remainder.value() == result.missing.value() + @below_cutoff.value()

  missing = exact.total(@gaps, gap => gap.weight)
  Totals {
    matches: exact.total(@matches, found => found.weight),
    lookalikes: exact.total(@lookalikes, found => found.weight),
    remainder: missing.add(@below_cutoff),
    missing,
  }
}

type Outcome = followed(Route) | other | below_cutoff | missing(Int)

// `share` is the part of a weight that goes to this outcome, in a Fraction's units.
data Branch { outcome: Outcome, share: Int }

// `met` is how many of a route's orderings have met in its weight. The cutoff needs that to end
// routes that could go on forever. Where none can, it's left at 1, which only follows some further.
data Tally { weight: Nat, met: i128 }

type Weights = Map<Outcome, Tally>

// What stays the same throughout a search. `left_whole` has an item for each particle.
// With `can_vanish`, a particle that's still to decay may leave no visible end.
type Search {
  catalog: read Catalog,
  question: read Question,
  left_whole: List<Bool>,
  can_vanish: Bool,
  limits: Limits,
}
  claim @can_vanish == has_invisible_ends(@catalog, @question)
  claim @left_whole.size == @catalog.species.size
  claim every particle, is_whole in @left_whole {
    is_whole == is_left_whole(@catalog, @question, particle)
  }

pub fn run(catalog: Catalog, question: Question, limits: Limits = Limits {}) -> Answer {
  // The cutoff would judge each copy of a repeated decay by itself, and lose part of a route.
  proved require has_no_repeats(catalog)

  // No probability is lost or counted twice.
  claim if succeeds { result.whole() == power(10, result.places) }

  // Each listed route has the visible ends that it's said to, and reaches the cutoff.
  claim if succeeds {
    result.lists_only(question, question.cutoff.units * power(10, result.places - unit_places))
  }

  // Each listed route leads from the starting particle to its ends by the table's decays.
  claim if succeeds {
    (every found in result.matches { is_whole_route(catalog, question, found.route) })
      and every found in result.lookalikes { is_whole_route(catalog, question, found.route) }
  }

  // No route is listed twice. They're sorted, so that covers their other orderings too.
  claim every route: Route {
    if succeeds { result.times_listed(route) <= 1 }
  }

  // Each route, `other` and each particle's missing decays get their true probability, less only
  // what's in `below_cutoff`.
  claim if succeeds and is_sound(catalog) {
    every outcome: Outcome {
      every more: Size { result.is_true_to(catalog, question, outcome, more) }
    }
  }

  // A route that reaches the cutoff is listed, with all of its probability.
  claim if succeeds and is_sound(catalog) {
    every route: Route {
      every more: Size { result.has_all_of(catalog, question, route, more) }
    }
  }

  // With no cutoff, nothing is dropped.
  claim if succeeds and question.cutoff == 0 { result.below_cutoff.value() == 0 }

  left_whole = which_are_left_whole(catalog, question)
  can_vanish = question.invisible.any(particle => left_whole[particle])
  search = Search { catalog, question, left_whole, can_vanish, limits }

  // `least` is the cutoff, as a weight.
  var weights = Weights()
  var places: Size = unit_places
  var least = nat(question.cutoff.units)
  var work = 0
  search.add(edit weights, :followed(Route(question.start)), nat(certainty), 1)
  spec var rounds = 0

  while weights.any((outcome, _) => search.is_unfinished(outcome)) {
    invariant places >= unit_places and weight_in(weights) == power(10, places)
    invariant least.value() == question.cutoff.units * power(10, places - unit_places)
    invariant every outcome, _ in weights { search.can_happen(outcome) }
    invariant if question.cutoff == 0 { weight_at(weights, :below_cutoff) == 0 }
    invariant search.is_on_track(weights, rounds)
      and search.all_have_one_ordering(weights, least.value())

    proof big.exponents_add(10, places, unit_places)
    proof big.exponents_add(10, places - unit_places, unit_places)
    places += unit_places
    least = least.mul(nat(certainty))
    spec before = weights
    weights = search.next_round(weights, least, edit work)
    proof round_stays_on_track(search, before, weights, rounds)
    spec rounds += 1
  }

  answer = search.sort_out(weights, places, least)
  proof answer_is_true(search, weights, answer, rounds, least.value())
  if answer.matches.size + answer.lookalikes.size > limits.listed { fail TooWide {} }
  answer
}

fn which_are_left_whole(catalog: Catalog, question: Question) -> List<Bool> {
  claim result.size == catalog.species.size
  claim every particle, is_whole in result {
    is_whole == is_left_whole(catalog, question, particle)
  }

  var left_whole = catalog.species.map(species => species.is_stable)
  named = question.final + question.undecayed
  for done, particle in named {
    invariant every each in 0..left_whole.size {
      left_whole[each] == (catalog.species[each].is_stable or named[..done].has(each))
    }

    left_whole[particle] = true
  }

  left_whole
}

fn Search.is_unfinished(self, outcome: Outcome) -> Bool {
  claim result
    == (outcome is :followed(route) and not is_finished(@catalog, @question, route.leaves()))

  outcome is :followed(route) and route.ends().any(particle => not @left_whole[particle])
}

// The new weights, and `least`, have `unit_places` more places than the old.
fn Search.next_round(self, weights: Weights, least: Nat, edit work: Int) -> Weights {
  proved require every outcome, _ in weights { @can_happen(outcome) }
  proved require every outcome, tally in weights {
    @is_well_counted(outcome, tally.weight.value() * certainty, tally.met, least.value())
  }

  claim if succeeds { weight_in(result) == weight_in(weights) * certainty }
  claim if succeeds and least.value() == 0 and weight_at(weights, :below_cutoff) == 0 {
    weight_at(result, :below_cutoff) == 0
  }

  claim if succeeds {
    every outcome, _ in result { @can_happen(outcome) }
  }

  claim if succeeds {
    @is_next_round(result, weights) and @all_have_one_ordering(result, least.value())
  }

  var next = Weights()
  for outcome, tally in weights {
    invariant every each, _ in next { @can_happen(each) }
    invariant if least.value() == 0 and weight_at(weights, :below_cutoff) == 0 {
      weight_at(next, :below_cutoff) == 0
    }

    invariant @all_have_one_ordering(next, least.value())
    invariant every goal: Goal {
      if @keeps(goal) {
        goal.allows(
          @worth_of(next, goal) + _rest.entry_list()
            .sum(entry => entry.value.weight.value() * @worth(entry.key, goal.earlier())),
          @worth_of(weights, goal.earlier()),
        )
      }
    }

    branches = @branches(outcome, edit work)
    prove every branch in branches {
      @is_well_counted(
        branch.outcome,
        tally.weight.value() * branch.share,
        tally.met,
        least.value(),
      )
    } by {
      step_keeps_one_ordering(
        self,
        outcome,
        tally.weight.value(),
        branch,
        least.value() * tally.met,
      )
    }

    @share_out(edit next, tally.weight, tally.met, branches, least)
    if work > @limits.work or next.size > @limits.held { fail TooWide {} }
  }

  next
}

fn Search.share_out(
  self,
  edit weights: Weights,
  weight: Nat,
  met: i128,
  branches: [Branch],
  least: Nat,
) {
  proved require every branch in branches {
    @can_happen(branch.outcome)
      and @is_well_counted(branch.outcome, weight.value() * branch.share, met, least.value())
  }

  proved require met >= 1 and @all_have_one_ordering(weights, least.value())
  claim @all_have_one_ordering(weights, least.value())

  // The cutoff takes only routes that are too light, and never what's ruled out or missing.
  claim weight_at(weights, :below_cutoff)
    == weight_at(old weights, :below_cutoff)
      + dropped_from(weight.value(), branches, least.value() * met)

  claim weight_in(weights)
    == weight_in(old weights) + weight.value() * branches.sum(branch => branch.share)
  claim every outcome, _ in weights {
    outcome is :below_cutoff
      or (old weights).has(outcome)
      or branches.any(branch => branch.outcome == outcome)
  }

  claim every goal: Goal {
    if @keeps(goal) {
      goal.allows(
        @worth_of(weights, goal),
        @worth_of(old weights, goal) + weight.value() * @worth_of_branches(branches, goal),
      )
    }
  }

  // Multiplying the cutoff by `met` judges the weight of one ordering, with nothing divided.
  needed = least.mul(big.Integer.from_i128(met).magnitude)
  prove needed.value() == least.value() * met
  for done, branch in branches {
    invariant weight_at(weights, :below_cutoff)
      == weight_at(old weights, :below_cutoff)
        + dropped_from(weight.value(), branches[..done], needed.value())

    spec before = weights
    part = weight.mul(nat(branch.share))
    prove @is_well_counted(branch.outcome, part.value(), met, least.value())
    is_dropped = branch.outcome is :followed(route) and not may_reach(route, part, needed)
    @add(edit weights, if is_dropped { :below_cutoff } else { branch.outcome }, part, met)
    prove every goal: Goal {
      if @keeps(goal) {
        goal.allows(
          @worth_of(weights, goal),
          @worth_of(before, goal) + part.value() * @worth(branch.outcome, goal),
        )
      }
    } by {
      if is_dropped and branch.outcome is :followed(dropped) {
        dropping_is_allowed(self, dropped, goal, part.value(), needed.value())
      }
    }

    prove every goal: Goal {
      weight.value() * @worth_of_branches(branches[..done + 1], goal)
        == weight.value() * @worth_of_branches(branches[..done], goal)
          + part.value() * @worth(branch.outcome, goal)
    }
  }
}

fn Search.add(self, edit weights: Weights, outcome: Outcome, weight: Nat, met: i128) {
  claim every least: Nat {
    if @all_have_one_ordering(old weights, least.value())
        and @is_well_counted(outcome, weight.value(), met, least.value()) {
      @all_have_one_ordering(weights, least.value())
    }
  }

  claim every goal: Goal {
    @worth_of(weights, goal)
      == @worth_of(old weights, goal) + weight.value() * @worth(outcome, goal)
  }

  claim weight_in(weights) == weight_in(old weights) + weight.value()
  claim every each, _ in weights { each == outcome or (old weights).has(each) }
  claim every each: Outcome {
    weight_at(weights, each)
      == weight_at(old weights, each) + if each == outcome { weight.value() } else { 0 }
  }

  edit sum = weights.get_or_insert(outcome, Tally { weight: Nat.zero(), met: 0 })
  sum = @joined(outcome, sum, weight, met)
}

// Weights that meet have the orderings of both.
fn Search.joined(self, outcome: Outcome, earlier: Tally, weight: Nat, met: i128) -> Tally {
  claim result.weight.value() == earlier.weight.value() + weight.value()
  claim every least: Nat {
    if @is_well_counted(outcome, weight.value(), met, least.value())
        and (earlier.met == 0
          or @is_well_counted(outcome, earlier.weight.value(), earlier.met, least.value())) {
      @is_well_counted(outcome, result.weight.value(), result.met, least.value())
    }
  }

  is_counted = @can_vanish and outcome is :followed(_)
  Tally { weight: earlier.weight.add(weight), met: if is_counted { earlier.met + met } else { 1 } }
}

// Whether a route that grows from this one could reach the cutoff. `part` may be the weight of just
// one ordering, and dropping that by itself would leave the others with too little.
// proofs/cutoff.stet shows that this bound is safe.
fn may_reach(route: Route, part: Nat, least: Nat) -> Bool {
  proved require route.is_sorted()
  claim result == not is_too_light(route, part.value(), least.value())

  part.compare(least) >= 0
    or part.mul(big.Integer.from_i128(route.orderings()).magnitude).compare(least) >= 0
}

// All that may follow an outcome, when one more particle decays.
fn Search.branches(self, outcome: Outcome, edit work: Int) -> List<Branch> {
  proved require @can_happen(outcome)
  claim if succeeds { result.sum(branch => branch.share) == certainty }
  claim if succeeds {
    every goal: Goal {
      @worth_of_branches(result, goal) == @worth(outcome, goal.earlier())
    }
  }

  claim if succeeds {
    every branch in result {
      @can_happen(branch.outcome)
        and branch.share >= 0
        and @is_one_step(outcome, branch)
        and if branch.outcome is :below_cutoff { outcome is :below_cutoff }
    }
  }

  if outcome is :followed(route) {
    ends = route.ends()
    if ends.first_where(particle => not @left_whole[particle]) is some(parent) {
      if ends.size > max_ends { fail TooWide {} }
      work += @catalog.species[parent].channels.sum(channel => ends.size + channel.products.size)
      return @decays(route, ends, parent)
    }
  }

  [Branch { outcome, share: certainty }]
}

fn Search.decays(self, route: Route, ends: [Int], parent: Int) -> List<Branch> {
  proved require @can_happen(:followed(route)) and ends == route.leaves()
  proved require next_parent(@catalog, @question, :followed(route)) == parent
  claim result.sum(branch => branch.share) == certainty
  claim every branch in result { @can_happen(branch.outcome) }
  claim every goal: Goal {
    @worth_of_branches(result, goal) == @worth(:followed(route), goal.earlier())
  }

  claim every branch in result { branch.share >= 0 and @is_one_step(:followed(route), branch) }
  claim every branch in result { branch.outcome is not :below_cutoff }

  species = @catalog.species[parent]
  unlisted = species.unlisted()
  settled = ends.filter(particle => @left_whole[particle])

  var branches = List<Branch>(), ruled_out = 0
  for done, channel in species.channels {
    invariant ruled_out >= 0
    invariant every branch in branches { branch.outcome is :followed(_) }
    invariant every goal: Goal {
      @worth_of_branches(branches, goal) + ruled_out * @worth(:other, goal)
        == species.channels[..done].sum(
          each => each.probability.units * chance(
            @catalog,
            @question,
            outcome_of(@catalog, @question, route.grown(parent, each.products)),
            goal.outcome,
            goal.rounds,
          )
        )
    }

    invariant every branch in branches { @can_happen(branch.outcome) }
    invariant every branch in branches {
      branch.share >= 0 and @is_one_step(:followed(route), branch)
    }

    invariant branches.sum(branch => branch.share) + ruled_out
      == species.channels[..done].sum(each => each.probability.units)

    proof grown_is_hopeless(@catalog, @question, route, parent, channel.products)
    spec is_lost = is_other(@catalog, @question, route.grown(parent, channel.products))
    if @is_ruled_out(ends.size - 1 + channel.products.size, settled, channel.products) {
      prove is_lost
      ruled_out += channel.probability.units
    } else {
      proof grown_is_in_table(@catalog, @question, route, parent, channel)
      prove not is_lost
      proof channel_is_one_step(self, route, parent, channel)
      proof grown_is_sorted(route, parent, channel.products)
      longer = route.with_decay(parent, channel.products)
      branches.push(Branch { outcome: :followed(longer), share: channel.probability.units })
    }
  }

  prove every goal: Goal {
    @worth(:followed(route), goal.earlier())
      == @worth_of_branches(branches, goal)
        + ruled_out * @worth(:other, goal)
        + unlisted * @worth(:missing(parent), goal)
  } by {
    prove species.channels[..species.channels.size] == channels_of(@catalog, parent)
    prove unlisted == unlisted_of(@catalog, parent)
  }

  if ruled_out > 0 { branches.push(Branch { outcome: :other, share: ruled_out }) }
  if unlisted > 0 {
    branches.push(Branch { outcome: :missing(parent), share: unlisted })
  }

  branches
}

// Whether a route is of no interest once it has these products, and `end_count` ends in all.
fn Search.is_ruled_out(self, end_count: Int, settled: [Int], products: [Int]) -> Bool {
  claim result == is_hopeless(
    @catalog,
    @question,
    end_count,
    settled + settled_of(@catalog, @question, products),
  )

  now_settled = settled + products.filter(particle => @left_whole[particle])
  has_ended = now_settled.size == end_count
  visible = @question.visible(now_settled)
  if has_ended { return target.judge(visible, @question.final) is :other }
  target.is_out_of_reach(
    if @can_vanish { visible.size } else { end_count },
    visible,
    @question.final,
  )
}

// Every route is finished by now, and has the weight of all its orderings.
fn Search.sort_out(self, weights: Weights, places: Size, least: Nat) -> Answer {
  proved require every outcome, _ in weights { next_parent(@catalog, @question, outcome) is none }
  claim every goal: Goal {
    if @is_sorted_out(weights, least.value(), goal) {
      goal.allows(result.counted(goal), @ended_in(weights.entry_list(), goal))
    }
  }

  claim every route: Route { result.times_listed(route) <= 1 }
  claim if least.value() == 0 {
    result.below_cutoff.value() == weight_at(weights, :below_cutoff)
  }

  claim result.places == places and result.whole() == weight_in(weights)
  claim result.lists_only(@question, least.value())
  claim every found in result.matches { weights.has(:followed(found.route)) }
  claim every found in result.lookalikes { weights.has(:followed(found.route)) }

  var answer = Answer { places }
  for outcome, tally in weights {
    invariant every goal: Goal {
      if @is_sorted_out(weights, least.value(), goal) {
        goal.allows(
          answer.counted(goal) + @ended_in(_rest.entry_list(), goal),
          @ended_in(weights.entry_list(), goal),
        )
      }
    }

    invariant every route: Route {
      answer.times_listed(route) + Int(_rest.has(:followed(route))) <= 1
    }

    invariant if least.value() == 0 {
      answer.below_cutoff.value()
        == if _rest.has(:below_cutoff) { 0 } else { weight_at(weights, :below_cutoff) }
    }

    weight = tally.weight
    prove next_parent(@catalog, @question, outcome) is none
    proof finished_outcome(@catalog, @question, outcome)
    prove every goal: Goal {
      if goal.outcome is :followed(_) and not goal.has_dropped and @has_ended_in(outcome, goal) {
        @ended_in(weights.entry_list(), goal) == weight.value()
      }
    } by {
      ended_in_one(self, weights, outcome, tally, goal)
    }

    match outcome {
      :other => answer.other = answer.other.add(weight)
      :below_cutoff => answer.below_cutoff = answer.below_cutoff.add(weight)
      :missing(particle) => answer.gaps.push(Gap { particle, weight })
      :followed(route) => match target.judge(@question.visible(route.ends()), @question.final) {
        :other => answer.other = answer.other.add(weight)
        _ if weight.compare(least) < 0 => answer.below_cutoff = answer.below_cutoff.add(weight)
        :exact => answer.matches.push(Match { route, weight })
        :lookalike(undetected) => answer.lookalikes.push(Lookalike { route, weight, undetected })
      }
    }
  }

  answer.matches.sort_with((a, b) => comes_first(a.weight, b.weight, a.route.compare(b.route) < 0))
  answer.lookalikes.sort_with(
    (a, b) => comes_first(a.weight, b.weight, a.route.compare(b.route) < 0)
  )
  answer.gaps.sort_with((a, b) => comes_first(a.weight, b.weight, a.particle < b.particle))
  answer
}

fn comes_first(weight: Nat, other: Nat, wins_tie: Bool) -> Bool {
  if weight == other { wins_tie } else { weight.compare(other) > 0 }
}
