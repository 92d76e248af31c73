import ./catalog { Catalog, Channel, Species }
import ./decay { Fraction }

// Particle 0 decays in these ways, and 1 to 4 are stable.
fn catalog_of(decays: [(List<Int>, Fraction)]) -> Catalog {
  var species = List.filled(5, Species { is_stable: true, channels: [] })
  channels = decays.map(((products, probability)) => Channel { products, probability })
  species[0] = Species { is_stable: false, channels }
  Catalog { names: ["A", "w", "x", "y", "z"], species }
}

fn Detector.search(self, catalog: Catalog, final: List<Int>) -> Observation {
  question = @applied_to(Question { start: 0, final, cutoff: 0 })
  @observe(question, search.run(catalog, question))
}

test "listed particles are left whole, apart from the starting kind, and those with 0 are invisible" {
  detector = Detector { efficiencies: Map.of_pairs([(0, 0), (1, 1), (2, 0), (3, 0.5)]) }
  question = detector.applied_to(Question { start: 0, final: [3], undecayed: [4], cutoff: 0 })
  expect question.undecayed.sorted() == [1, 2, 3, 4] and question.invisible == Set.of([0, 2])
  expect detector.applied_to(Question { start: 0, final: [3], undecayed: [0], cutoff: 0 }).undecayed
    .has(0)
}

test "lookalikes go by what's seen, then by probability, and then by route" {
  detector = Detector { efficiencies: Map.of_pairs([(1, 0), (2, 0.5), (3, 0.75)]) }
  catalog =
    catalog_of([([2, 4], 0.3), ([2, 2], 0.1), ([2, 3], 0.2), ([1, 2, 2], 0.1), ([1, 2, 3], 0.3)])
  observation = detector.search(catalog, [2])
  lines = observation.lookalikes.map(each => {
    "{each.route.describe(catalog.names)}: {exact.decimal(each.seen, observation.places)}"
  })

  expect lines == [
    "A -> w x x: 0.05", "A -> x x: 0.05", "A -> w x y: 0.0375", "A -> x y: 0.025", "A -> x z: 0",
  ]
}

test "ties in what's seen go to the likelier route" {
  detector = Detector { efficiencies: Map.of_pairs([(2, 0.5), (3, 0.75)]) }
  observation = detector.search(catalog_of([([1, 2], 0.1), ([1, 3], 0.2)]), [1])
  expect observation.lookalikes[0].seen == observation.lookalikes[1].seen
  expect observation.lookalikes.map(each => each.undetected) == [3, 2]
}

test "the least efficiencies aren't rounded away" {
  detector = Detector {
    efficiencies: Map.of_pairs([(1, 0.000000000000000001), (2, 0.999999999999999999)]),
  }

  final = List.filled(search.max_final, 1)
  observation = detector.search(catalog_of([(final + [2], 1)]), final)
  expect exact.decimal(observation.lookalikes[0].seen, observation.places)
    == "0.{"0".repeat(18 * 33 - 1)}1"
}

type Kind = Int where 1 <= it <= 4
type Quarters = Int where 0 <= it <= 4
type Ends = List<Kind> where 2 <= it.size <= 7

// The model tries each set of ends that might be the ones detected.
test "what's seen agrees with a plain model" (drawn: Ends, quarters: [Quarters; 4]) {
  ends = drawn.map(kind => Int(kind))
  listed = List.filled_by(4, at => (at + 1, Efficiency.units(quarters[at] * (certainty / 4))))
  detector = Detector { efficiencies: Map.of_pairs(listed) }
  var chances = Map<List<Int>, Int>()
  for choice in 0..1 << ends.size {
    var detected = List<Int>(), chance = certainty
    for at, particle in ends {
      is_detected = ((choice >> at) & 1) == 1
      if is_detected { detected.push(particle) }
      chance = chance / 4
        * if is_detected { quarters[particle - 1] } else { 4 - quarters[particle - 1] }
    }

    chances.get_or_insert(detected.sorted(), 0) += chance
  }

  invisible = ends.filter(particle => quarters[particle - 1] == 0).sorted()
  for final, chance in chances {
    observation = detector.search(catalog_of([(ends, 1)]), final)
    found = observation.matches + observation.lookalikes
    loses_few = final.size + invisible.size + 1 >= ends.size
    expect found.size == Int(loses_few and not final.any(particle => invisible.has(particle)))
    for each in found {
      expect exact.decimal(each.seen, observation.places) == exact.decimal(nat(chance), unit_places)
      expect each.invisible == invisible
    }
  }
}
