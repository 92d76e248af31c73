// Each particle is a letter, and its id is that letter's byte. Only P and p are charged, and only s
// is stable.
const known = Roster("AaNnPpSs".bytes.map(letter => {
  charge_thirds = match letter {
    'P' => 3
    'p' => -3
    else => 0
  }

  Particle { id: letter, name: "{Char(letter)}", charge_thirds, is_stable: letter == 's' }
}))

fn ids(letters: Str) -> List<Int> { letters.bytes.map(letter => Int(letter)) }

fn spelled(products: [Int]) -> Text { products.map(id => known.get(id).name).join("") }

// `pairs` has spaces between its pairs, as in "Aa Pp".
fn pairs_of(pairs: Str) -> List<(Int, Int)> {
  pairs.words().map(pair => (Int(pair[0]), Int(pair[1])))
}

// Each decay is a parent and its products, as in "APp" for A -> P p.
type Table = List<(Text, Fraction)>

fn decays_of(decays: Table, parent_id: Int) -> List<SavedDecay> {
  List
    .filled_by(decays.size, id => {
      (letters, probability) = decays[id]
      SavedDecay { id, parent_id: letters[0], products: ids(letters[1..]), probability }
    })
    .filter(saved => saved.parent_id == parent_id)
}

// Returns the table after mirroring A. A decay's position is its id.
fn mirrored(decays: Table, pairs: Str) -> Table {
  originals = decays_of(decays, 'A')
  pairing = accept_pairs(pairs_of(pairs), 'A', originals, known)
  antiparticle = known.get(pairing.antiparticle('A'))
  existing = decays_of(decays, antiparticle.id)
  plan = pairing.plan('A', originals, existing, proof_only(known))
  var after = copy decays
  for saved in plan.changed(existing) {
    expect after[saved.id].1 != saved.probability
    after[saved.id].1 = saved.probability
  }

  for new in plan.accept(antiparticle, known) {
    after.push((new.parent.name + spelled(new.products.map(each => each.id)), new.probability))
  }

  after
}

test "a mirror is added or revised, whatever order its products are in" {
  expect mirrored([("APpN", 0.1), ("ANN", 0.2), ("aPnp", 0.3), ("aNN", 0.4)], "aA Pp Nn")
    == [("APpN", 0.1), ("ANN", 0.2), ("aPnp", 0.1), ("aNN", 0.4), ("ann", 0.2)]
  expect mirrored([("AAN", 1)], "Aa") == [("AAN", 1), ("aaN", 1)]
  expect mirrored([], "As").is_empty()
}

test "a particle that's its own antiparticle gains what it lacks, and no probability changes" {
  expect mirrored([("ANN", 0.1), ("Ann", 0.2), ("ANn", 0.3), ("ANNs", 0.2)], "Nn")
    == [("ANN", 0.1), ("Ann", 0.2), ("ANn", 0.3), ("ANNs", 0.2), ("Anns", 0.2)]
  expect mirrored([("ANN", 0.500000000000000001)], "Nn") fails Refusal.over_certainty
}

test "only the final total has to be within certainty" {
  before: Table = [("ANN", 0.8), ("ANNN", 0.1), ("ann", 0.1), ("annn", 0.8)]
  expect mirrored(before + [("ass", 0.1)], "Aa Nn")[2..4] == [("ann", 0.8), ("annn", 0.1)]
  expect mirrored(
    [("ANN", 0.8), ("ass", 0.200000000000000001)],
    "Aa Nn",
  ) fails Refusal.over_certainty
  expect mirrored([("ANN", 0.8), ("ann", 0.1), ("ass", 0.3)], "Aa Nn") fails Refusal.over_certainty
}

test "a decay that was imported twice is mirrored once" {
  expect mirrored([("ANs", 0.1), ("AsN", 0.2)], "Aa Nn")[2..] == [("asn", 0.2)]
}

test "a mirror has to conserve charge, and have an unstable parent" {
  expect mirrored([("ANN", 0.1), ("APp", 0.1)], "Aa PN") fails Mismatch.charges_not_opposite(1)
  expect mirrored([("ANN", 0.1), ("APN", 0.1)], "Aa Pp") fails Refusal.charge_not_conserved
  expect mirrored([("ANN", 0.1)], "As") fails Refusal.stable_parent
}

// ## A plain model
// It follows README.md's rules for mirrors, with none of the mirror's code.

fn is_same_decay(a: Str, b: Str) -> Bool { a[0] == b[0] and a.bytes.sorted() == b.bytes.sorted() }

// Returns none if the pairs don't fit the charges, or the table that it would leave breaks a rule.
fn model(decays: Table, pairs: Str) -> Table? {
  if pairs.words().any(pair => pair.count("P") != pair.count("p")) { return none }
  var after = copy decays
  for (letters, probability) in decays.filter(each => each.0[0] == 'A') {
    var mirror = ""
    for letter in letters.bytes {
      pair = pairs.words().first_where(each => each.has(letter))
      if pair is none and letter is 'P' | 'p' { return none }
      mirror.push_char(Char(if pair is some(two) { two[Int(two[0] == letter)] } else { letter }))
    }

    match after.find_where(each => is_same_decay(each.0, mirror)) {
      some(at) => if mirror[0] != 'A' { after[at].1 = probability }
      none => after.push((mirror, probability))
    }
  }

  if is_sound(after) { after } else { none }
}

fn is_sound(decays: Table) -> Bool {
  decays.all(((letters, _)) => {
    total = decays.filter(each => each.0[0] == letters[0]).sum(each => each.1.units)
    letters[0] != 's' and letters.count("P") == letters.count("p") and total <= certainty
  })
}

const some_products: List<Text> = ["NN", "nn", "Nn", "nN", "PpN", "npP", "Pp", "AN", "na", "Ns"]

const some_pairs: List<Text> = [
  "", "Nn", "Nn Pp", "Aa", "aA Nn", "Aa Nn Pp", "Aa PN", "As Nn", "AP",
]

type Choice = Int where 0 <= it < 10
type Tenths = Int where 1 <= it <= 5
data Drawn { is_anti: Bool, products: Choice, tenths: Tenths }

test "mirroring agrees with the model, and a second time changes nothing" (drawn: [Drawn; 8]) {
  var before = Table()
  for each in drawn {
    letters = "{if each.is_anti { "a" } else { "A" }}{some_products[each.products]}"
    probability = Fraction.units(each.tenths * (certainty / 10))
    is_new = not before.any(other => is_same_decay(other.0, letters))
    if is_new and is_sound(before + [(letters, probability)]) {
      before.push((letters, probability))
    }
  }

  for pairs in some_pairs {
    after: Table? = mirrored(before, pairs) catch _ { none }
    expect after == model(before, pairs)
    if after is some(once) { expect mirrored(once, pairs) == once }
  }
}
