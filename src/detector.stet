// What a detector sees of a search's routes.
part detector_spec, proofs/detector

import big { Nat, power }
import ./decay { Probability, certainty, unit_places }
import ./exact { nat }
import ./route { Route }
import ./search { Answer, Question, visible_counts, visible_of }
import ./target

// The chance of detecting one copy of a particle.
pub type Efficiency = Probability

// Each key is a particle's position in a catalog.
pub data Detector { efficiencies: Map<Int, Efficiency> }

// In a Fraction's units.
fn Detector.efficiency(self, particle: Int) -> Int {
  claim result == @units(particle)

  if @efficiencies.get(particle) is some(listed) { listed.units } else { certainty }
}

// Returns the same question, as it's asked of this detector.
pub fn Detector.applied_to(self, plain: Question) -> Question {
  claim result.start == plain.start
    and result.final == plain.final
    and result.cutoff == plain.cutoff
  claim every particle: Int {
    result.undecayed.has(particle)
      == (plain.undecayed.has(particle)
        or (@efficiencies.has(particle) and particle != plain.start))
  }

  claim @is_asked_by(result)

  listed = @efficiencies.keys()
  Question {
    ..plain,
    undecayed: plain.undecayed + listed.filter(particle => particle != plain.start),
    invisible: Set.of(listed.filter(particle => @efficiency(particle) == 0)),
  }
}

// A listed route. `seen` is the weight of its happening with just the final particles detected.
pub data Sighting { route: Route, weight: Nat, undetected: Int?, invisible: List<Int>, seen: Nat }

// `places` is for each `seen`. Each list has the likeliest to be seen first.
pub data Observation { places: Size, matches: List<Sighting>, lookalikes: List<Sighting> }

pub fn Detector.observe(self, question: Question, answer: Answer) -> Observation {
  proved require @is_asked_by(question)
  proved require answer.lists_only(question, 0)
  claim result.places == answer.places + unit_places * (question.final.size + 1)

  // Each route's `seen` is exact, and no more than its probability.
  claim every sighting in result.matches { @is_right(sighting, question.final) }
  claim every sighting in result.lookalikes { @is_right(sighting, question.final) }

  // The detector loses no route, repeats none and changes no weight.
  claim is_permutation(
    result.matches.map(each => (each.route, each.weight)),
    answer.matches.map(found => (found.route, found.weight)),
  )
  claim is_permutation(
    result.lookalikes.map(each => (each.route, each.weight, each.undetected)),
    answer.lookalikes.map(found => (found.route, found.weight, some(found.undetected))),
  )

  final = question.final
  prove every found in answer.matches { @looks_like(found.route.leaves(), final, none) } by {
    visible_counts(question, found.route.leaves())
  }

  prove every found in answer.lookalikes {
    @looks_like(found.route.leaves(), final, found.undetected)
  } by {
    visible_counts(question, found.route.leaves())
  }

  Observation {
    places: answer.places + unit_places * (final.size + 1),
    matches: most_seen_first(
      answer.matches.map(found => @sight(found.route, found.weight, final, none))
    ),
    lookalikes: most_seen_first(
      answer.lookalikes.map(found => @sight(found.route, found.weight, final, found.undetected))
    ),
  }
}

// `seen` has `unit_places` more places than `weight` for each final particle, and as many again for
// the undetected one.
fn Detector.sight(self, route: Route, weight: Nat, final: [Int], undetected: Int?) -> Sighting {
  proved require @looks_like(route.leaves(), final, undetected)
  claim result.route == route and result.weight == weight and result.undetected == undetected
  claim @is_right(result, final)

  var chance = nat(certainty)
  if undetected is some(lost) {
    // Any one of its copies may be the one that's lost.
    chance = nat(certainty - @efficiency(lost)).mul(nat(final.count(each => each == lost) + 1))
  }

  for done, particle in final {
    invariant chance.value() == @loss(final, undetected) * @all_detected(final[..done])

    chance = chance.mul(nat(@efficiency(particle)))
  }

  ends = route.ends()
  proof formula_is_right(self, ends, final, undetected, weight)
  invisible = ends.filter(particle => @efficiency(particle) == 0).sorted()
  Sighting { route, weight, undetected, invisible, seen: weight.mul(chance) }
}

// Ties keep their order.
fn most_seen_first(take sightings: List<Sighting>) -> List<Sighting> {
  claim is_permutation(result, sightings)

  var sorted = sightings
  sorted.sort_with((a, b) => a.seen.compare(b.seen) > 0)
  sorted
}
