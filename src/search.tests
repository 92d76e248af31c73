import ./catalog { Channel, Species }
import ./decay { Fraction }
import ./exact

// Each particle is a letter. Capitals are unstable.
const letters = "ABCDwxyz"

fn positions(particles: Str) -> List<Int> {
  particles.bytes.map(letter => letters.find(letter) else panic("it's one of the letters"))
}

// Each decay is a parent and its products, as in "ABx" for A -> B x.
fn catalog_of(decays: [(Str, Fraction)]) -> Catalog {
  var species = letters.bytes.map(letter => Species { is_stable: letter >= 'a', channels: [] })
  for (particles, probability) in decays {
    all = positions(particles)
    species[all[0]].channels.push(Channel { products: copy all[1..], probability })
  }

  Catalog { names: letters.bytes.map(letter => "{Char(letter)}"), species }
}

fn from_a(wanted: Str, cutoff: Cutoff = 0, undecayed: Str = "") -> Question {
  Question { start: 0, wanted: positions(wanted), undecayed: positions(undecayed), cutoff }
}

// A line for each part of the answer that isn't zero, in sorted order.
fn lines(decays: [(Str, Fraction)], question: Question) -> List<Text> {
  catalog = catalog_of(decays)
  (answer, names) = (run(catalog, question), catalog.names)
  var parts: List<(Text, Nat)> = [("other", answer.other), ("cut", answer.below_cutoff)]
  for found in answer.matches { parts.push((found.route.describe(names), found.weight)) }
  for found in answer.lookalikes {
    parts.push(("{found.route.describe(names)} less {names[found.undetected]}", found.weight))
  }

  for gap in answer.gaps { parts.push(("missing {names[gap.particle]}", gap.weight)) }
  parts.retain(part => not part.1.is_zero())
  parts.map(part => "{part.0}: {exact.decimal(part.1, answer.places)}").sorted()
}

test "every part of the probability is accounted for" {
  decays: List<(Str, Fraction)> = [
    ("ABx", 0.8),
    ("Azz", 0.1),
    ("Bxy", 0.5),
    ("Bxyz", 0.25),
    ("Bxyw", 0.01),
  ]
  expect lines(decays, from_a("xxy", cutoff: 0.01)) == [
    "A -> [B -> x y z] x less z: 0.2",
    "A -> [B -> x y] x: 0.4",
    "cut: 0.008",
    "missing A: 0.1",
    "missing B: 0.192",
    "other: 0.1",
  ]
}

test "orderings are combined before the cutoff is applied" {
  decays: List<(Str, Fraction)> = [("ABB", 1), ("Bxx", 0.1), ("Byy", 0.9)]
  expect lines(decays, from_a("xxyy", 0.18)) == ["A -> [B -> x x] [B -> y y]: 0.18", "other: 0.82"]
  expect lines(decays, from_a("xxyy", 0.180000000000000001)) == ["cut: 0.18", "other: 0.82"]
  expect lines(decays, from_a("xxxx")) == ["A -> [B -> x x] [B -> x x]: 0.01", "other: 0.99"]
}

test "different trees of the same decays stay apart" {
  decays: List<(Str, Fraction)> = [("ABD", 1), ("BDw", 1), ("Dxx", 0.5), ("Dyy", 0.5)]
  expect lines(decays, from_a("wxxyy")) == [
    "A -> [B -> [D -> x x] w] [D -> y y]: 0.25",
    "A -> [B -> [D -> y y] w] [D -> x x]: 0.25",
    "other: 0.5",
  ]
}

test "a particle that's wanted, or listed as undecayed, is left whole" {
  decays: List<(Str, Fraction)> = [("ABxy", 1), ("Bzz", 1)]
  expect lines(decays, from_a("Bxy")) == ["A -> B x y: 1"]
  expect lines(decays, from_a("xy")) == ["other: 1"]
  expect lines(decays, from_a("xy", undecayed: "B")) == ["A -> B x y less B: 1"]
  expect lines(decays, from_a("A", cutoff: 1)) == ["A: 1"]
  expect lines(decays, from_a("x", undecayed: "A")) == ["other: 1"]
}

test "a table that goes round in circles is searched to the end, even with no cutoff" {
  expect lines([("AAx", 1)], from_a("xxx")) == ["other: 1"]
  expect lines([("AAx", 0.5), ("Axx", 0.5)], from_a("xxx"))
    == ["A -> [A -> [A -> x x] x] x less x: 0.125", "A -> [A -> x x] x: 0.25", "other: 0.625"]
}

test "the longest and least likely route isn't rounded away" {
  found = lines([("AAx", 0.000000000000000001), ("Axy", 0.1)], from_a("x".repeat(max_wanted)))
  expect found[0].ends_with("less y: 0.{"0".repeat(18 * 31)}1")
}
