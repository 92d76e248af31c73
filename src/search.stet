// Follows a particle through its decays.
//
// The search keeps a weight for each outcome, and all of them have one denominator. In each round,
// one more particle decays on each unfinished route, and the route's weight is shared out among
// what may follow. Orderings of one route take the same number of rounds and are equal as Routes,
// so their weights meet in one entry. Nothing is ever divided or rounded.
import big { Nat, power }
import ./catalog { Catalog }
import ./decay { certainty }
import ./route { Route }
import ./target

// A route is followed while it has at most one end more, which is what Route.orderings allows.
pub const max_wanted = 32

pub type Cutoff = Decimal(18) where 0 <= it <= 1

// Stable particles don't decay, and nor do those in `wanted` or `undecayed`.
pub data Question { start: Int, wanted: List<Int>, undecayed: List<Int> = [], cutoff: Cutoff }
  where wanted.size <= max_wanted

// A search that would pass one of these fails, and never returns part of an answer.
pub data Limits {
  work: Size = 20_000_000,  // ends and products, added up over each decay that is tried
  held: Size = 50_000,      // outcomes in one round
  listed: Size = 10_000,    // matches and lookalikes
}

pub data TooWide {}

pub data Match { route: Route, weight: Nat }
pub data Lookalike { route: Route, weight: Nat, undetected: Int }

// The decays of this particle that the table lacks.
pub data Gap { particle: Int, weight: Nat }

// A probability is a weight divided by 10 to the power of `places`. Each list has its likeliest
// first.
pub data Answer {
  places: Size,
  matches: List<Match> = [],
  lookalikes: List<Lookalike> = [],
  other: Nat = Nat.zero(),
  below_cutoff: Nat = Nat.zero(),
  gaps: List<Gap> = [],
}

// The weight of everything in the answer.
spec fn Answer.whole(self) -> Int {
  @matches.sum(found => found.weight.value())
    + @lookalikes.sum(found => found.weight.value())
    + @other.value()
    + @below_cutoff.value()
    + @gaps.sum(gap => gap.weight.value())
}

// Whether each route that's listed is what it's said to be, and weighs at least `least`.
spec fn Answer.lists_only(self, wanted: [Int], least: Int) -> Bool {
  (every found in @matches {
    target.is_same(found.route.ends(), wanted) and found.weight.value() >= least
  })
    and every found in @lookalikes {
      target.is_same(found.route.ends(), wanted + [found.undetected])
        and found.weight.value() >= least
    }
}

// The remainder is what's missing and what's below the cutoff.
pub data Totals { matches: Nat, lookalikes: Nat, missing: Nat, remainder: Nat }

pub fn Answer.totals(self) -> Totals {
  claim result.matches.value() == @matches.sum(found => found.weight.value())
  claim result.lookalikes.value() == @lookalikes.sum(found => found.weight.value())
  claim result.missing.value() == @gaps.sum(gap => gap.weight.value())
  claim result.remainder.value() == result.missing.value() + @below_cutoff.value()

  missing = total(@gaps, gap => gap.weight)
  Totals {
    matches: total(@matches, found => found.weight),
    lookalikes: total(@lookalikes, found => found.weight),
    remainder: missing.add(@below_cutoff),
    missing,
  }
}

fn total<T>(items: [T], weight_of: fn(T) -> Nat) -> Nat {
  claim result.value() == items.sum(item => weight_of(item).value())

  var sum = Nat.zero()
  for item in items { sum = sum.add(weight_of(item)) }

  sum
}

type Outcome = followed(Route) | other | below_cutoff | missing(Int)

// `share` is the part of a weight that goes to this outcome, in a Fraction's units.
data Branch { outcome: Outcome, share: Int }

type Weights = Map<Outcome, Nat>

spec fn weight_in(weights: Weights) -> Int { weights.values().sum(weight => weight.value()) }

// What stays the same throughout a search. `is_final` has an item for each particle.
type Search { catalog: read Catalog, question: read Question, is_final: List<Bool>, limits: Limits }

pub fn run(catalog: Catalog, question: Question, limits: Limits = Limits {}) -> Answer {
  // No probability is lost or counted twice.
  claim if succeeds { result.whole() == power(10, result.places) }
  claim if succeeds {
    result.lists_only(question.wanted, question.cutoff.units * power(10, result.places - 18))
  }

  var is_final = catalog.species.map(species => species.is_stable)
  for particle in question.wanted + question.undecayed { is_final[particle] = true }
  search = Search { catalog, question, is_final, limits }

  // `least` is the cutoff, as a weight.
  var weights = Weights(), places: Size = 18, least = nat(question.cutoff.units), work = 0
  add(edit weights, :followed(Route(question.start)), nat(certainty))
  while weights.any((outcome, _) => search.is_unfinished(outcome)) {
    invariant places >= 18 and weight_in(weights) == power(10, places)
    invariant least.value() == question.cutoff.units * power(10, places - 18)

    proof big.exponents_add(10, places, 18)
    proof big.exponents_add(10, places - 18, 18)
    places += 18
    least = least.mul(nat(certainty))
    weights = search.next_round(weights, least, edit work)
  }

  answer = sort_out(weights, places, question.wanted, least)
  if answer.matches.size + answer.lookalikes.size > limits.listed { fail TooWide {} }
  answer
}

fn nat(number: Int) -> Nat { Nat.from_u64(u64(number)) }

fn Search.is_unfinished(self, outcome: Outcome) -> Bool {
  outcome is :followed(route) and route.ends().any(particle => not @is_final[particle])
}

// The new weights, and `least`, have 18 more places than the old.
fn Search.next_round(self, weights: Weights, least: Nat, edit work: Int) -> Weights {
  claim if succeeds { weight_in(result) == weight_in(weights) * certainty }

  var next = Weights()
  for outcome, weight in weights {
    share_out(edit next, weight, @branches(outcome, edit work), least)
    if work > @limits.work or next.size > @limits.held { fail TooWide {} }
  }

  next
}

fn share_out(edit weights: Weights, weight: Nat, branches: [Branch], least: Nat) {
  claim weight_in(weights)
    == weight_in(old weights) + weight.value() * branches.sum(branch => branch.share)

  for done, branch in branches {
    invariant weight_in(weights)
      == weight_in(old weights) + weight.value() * branches[..done].sum(each => each.share)

    part = weight.mul(nat(branch.share))
    is_dropped = branch.outcome is :followed(route) and not may_reach(route, part, least)
    add(edit weights, if is_dropped { :below_cutoff } else { branch.outcome }, part)
  }
}

fn add(edit weights: Weights, outcome: Outcome, weight: Nat) {
  claim weight_in(weights) == weight_in(old weights) + weight.value()

  edit sum = weights.get_or_insert(outcome, Nat.zero())
  sum = sum.add(weight)
}

// Whether a route that grows from this one could reach the cutoff. `part` may be the weight of just
// one ordering, and dropping that by itself would leave the others with too little.
fn may_reach(route: Route, part: Nat, least: Nat) -> Bool {
  part.compare(least) >= 0
    or part.mul(big.Integer.from_i128(route.orderings()).magnitude).compare(least) >= 0
}

// All that may follow an outcome, when one more particle decays.
fn Search.branches(self, outcome: Outcome, edit work: Int) -> List<Branch> {
  claim result.sum(branch => branch.share) == certainty

  if outcome is :followed(route) {
    ends = route.ends()
    if ends.first_where(particle => not @is_final[particle]) is some(parent) {
      work += @catalog.species[parent].channels.sum(channel => ends.size + channel.products.size)
      return @decays(route, ends, parent)
    }
  }

  [Branch { outcome, share: certainty }]
}

fn Search.decays(self, route: Route, ends: [Int], parent: Int) -> List<Branch> {
  claim result.sum(branch => branch.share) == certainty

  species = @catalog.species[parent]
  unlisted = species.unlisted()
  settled = ends.filter(particle => @is_final[particle])

  var branches = List<Branch>(), ruled_out = 0
  for done, channel in species.channels {
    invariant ruled_out >= 0
    invariant branches.sum(branch => branch.share) + ruled_out
      == species.channels[..done].sum(each => each.probability.units)

    if @is_ruled_out(ends.size - 1 + channel.products.size, settled, channel.products) {
      ruled_out += channel.probability.units
    } else {
      longer = route.with_decay(parent, channel.products)
      branches.push(Branch { outcome: :followed(longer), share: channel.probability.units })
    }
  }

  if ruled_out > 0 { branches.push(Branch { outcome: :other, share: ruled_out }) }
  if unlisted > 0 {
    branches.push(Branch { outcome: :missing(parent), share: unlisted })
  }

  branches
}

// Whether a route is of no interest once it has these products, and `end_count` ends in all.
fn Search.is_ruled_out(self, end_count: Int, settled: [Int], products: [Int]) -> Bool {
  now_settled = settled + products.filter(particle => @is_final[particle])
  if now_settled.size == end_count { return target.judge(now_settled, @question.wanted) is :other }
  target.is_out_of_reach(end_count, now_settled, @question.wanted)
}

// Every route is finished by now, and has the weight of all its orderings.
fn sort_out(weights: Weights, places: Size, wanted: [Int], least: Nat) -> Answer {
  claim result.places == places and result.whole() == weight_in(weights)
  claim result.lists_only(wanted, least.value())

  var answer = Answer { places }
  for outcome, weight in weights {
    match outcome {
      :other => answer.other = answer.other.add(weight)
      :below_cutoff => answer.below_cutoff = answer.below_cutoff.add(weight)
      :missing(particle) => answer.gaps.push(Gap { particle, weight })
      :followed(route) => match target.judge(route.ends(), wanted) {
        :other => answer.other = answer.other.add(weight)
        _ if weight.compare(least) < 0 => answer.below_cutoff = answer.below_cutoff.add(weight)
        :exact => answer.matches.push(Match { route, weight })
        :lookalike(undetected) => answer.lookalikes.push(Lookalike { route, weight, undetected })
      }
    }
  }

  answer.matches.sort_with((a, b) => comes_first(a.weight, b.weight, a.route < b.route))
  answer.lookalikes.sort_with((a, b) => comes_first(a.weight, b.weight, a.route < b.route))
  answer.gaps.sort_with((a, b) => comes_first(a.weight, b.weight, a.particle < b.particle))
  answer
}

fn comes_first(weight: Nat, other: Nat, wins_tie: Bool) -> Bool {
  if weight == other { wins_tie } else { weight.compare(other) > 0 }
}
