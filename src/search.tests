import ./catalog { Channel, Species }
import ./decay { Fraction }

// Each particle is a letter. Capitals are unstable.
const letters = "ABCDwxyz"

fn positions(particles: Str) -> List<Int> {
  particles.bytes.map(letter => letters.find(letter) else panic("it's one of the letters"))
}

// Each decay is a parent and its products, as in "ABx" for A -> B x.
fn catalog_of(decays: [(Str, Fraction)]) -> Catalog {
  var species = letters.bytes.map(letter => Species { is_stable: letter >= 'a', channels: [] })
  for (particles, probability) in decays {
    all = positions(particles)
    species[all[0]].channels.push(Channel { products: copy all[1..], probability })
  }

  Catalog { names: letters.bytes.map(letter => "{Char(letter)}"), species }
}

fn from_a(final: Str, cutoff: Cutoff = 0, undecayed: Str = "", invisible: Str = "") -> Question {
  Question {
    start: 0,
    final: positions(final),
    undecayed: positions(undecayed),
    invisible: Set.of(positions(invisible)),
    cutoff,
  }
}

// A line for each part of the answer that isn't zero, in sorted order.
fn lines(decays: [(Str, Fraction)], question: Question) -> List<Text> {
  catalog = catalog_of(decays)
  (answer, names) = (run(catalog, question), catalog.names)
  var parts: List<(Text, Nat)> = [("other", answer.other), ("cut", answer.below_cutoff)]
  for found in answer.matches { parts.push((found.route.describe(names), found.weight)) }
  for found in answer.lookalikes {
    parts.push(("{found.route.describe(names)} less {names[found.undetected]}", found.weight))
  }

  for gap in answer.gaps { parts.push(("missing {names[gap.particle]}", gap.weight)) }
  parts.retain(part => not part.1.is_zero())
  parts.map(part => "{part.0}: {exact.decimal(part.1, answer.places)}").sorted()
}

test "every part of the probability is accounted for" {
  decays: List<(Str, Fraction)> = [
    ("ABx", 0.8),
    ("Azz", 0.1),
    ("Bxy", 0.5),
    ("Bxyz", 0.25),
    ("Bxyw", 0.01),
  ]
  expect lines(decays, from_a("xxy", cutoff: 0.01)) == [
    "A -> [B -> x y z] x less z: 0.2",
    "A -> [B -> x y] x: 0.4",
    "cut: 0.008",
    "missing A: 0.1",
    "missing B: 0.192",
    "other: 0.1",
  ]
}

test "orderings are combined before the cutoff is applied" {
  decays: List<(Str, Fraction)> = [("ABB", 1), ("Bxx", 0.1), ("Byy", 0.9)]
  expect lines(decays, from_a("xxyy", 0.18)) == ["A -> [B -> x x] [B -> y y]: 0.18", "other: 0.82"]
  expect lines(decays, from_a("xxyy", 0.180000000000000001)) == ["cut: 0.18", "other: 0.82"]
  expect lines(decays, from_a("xxxx")) == ["A -> [B -> x x] [B -> x x]: 0.01", "other: 0.99"]
}

test "different trees of the same decays stay apart" {
  decays: List<(Str, Fraction)> = [("ABD", 1), ("BDw", 1), ("Dxx", 0.5), ("Dyy", 0.5)]
  expect lines(decays, from_a("wxxyy")) == [
    "A -> [B -> [D -> x x] w] [D -> y y]: 0.25",
    "A -> [B -> [D -> y y] w] [D -> x x]: 0.25",
    "other: 0.5",
  ]
}

test "a particle that's listed as final or as undecayed is left whole" {
  decays: List<(Str, Fraction)> = [("ABxy", 1), ("Bzz", 1)]
  expect lines(decays, from_a("Bxy")) == ["A -> B x y: 1"]
  expect lines(decays, from_a("xy")) == ["other: 1"]
  expect lines(decays, from_a("xy", undecayed: "B")) == ["A -> B x y less B: 1"]
  expect lines(decays, from_a("A", cutoff: 1)) == ["A: 1"]
  expect lines(decays, from_a("x", undecayed: "A")) == ["other: 1"]
}

test "a table that goes round in circles is searched to the end, even with no cutoff" {
  expect lines([("AAx", 1)], from_a("xxx")) == ["other: 1"]
  expect lines([("AAx", 0.5), ("Axx", 0.5)], from_a("xxx"))
    == ["A -> [A -> [A -> x x] x] x less x: 0.125", "A -> [A -> x x] x: 0.25", "other: 0.625"]
}

test "the longest and least likely route isn't rounded away" {
  found = lines([("AAx", 0.000000000000000001), ("Axy", 0.1)], from_a("x".repeat(max_final)))
  expect found[0].ends_with("less y: 0.{"0".repeat(18 * 31)}1")
}

test "a search that passes a limit fails, and a higher cutoff brings it within" {
  catalog = catalog_of([("ABB", 1), ("BCC", 0.9), ("Bxx", 0.1), ("Cxy", 0.9), ("Cxx", 0.1)])
  limits = each(Limits { work: 70 }, Limits { held: 4 }, Limits { listed: 0 })
  expect run(catalog, from_a("xxxxxxyy")).matches.size == 2
  expect run(catalog, from_a("xxxxxxyy"), limits) fails TooWide {}
  expect run(catalog, from_a("xxxxxxyy", cutoff: 0.9), limits).matches.is_empty()
}

// ## Invisible particles

test "invisible ends don't count, and a particle that's still to decay may vanish" {
  decays: List<(Str, Fraction)> = [("ABBx", 1), ("Bzz", 0.3), ("Bzzz", 0.2)]
  expect lines(decays, from_a("x")) == ["other: 1"]
  expect lines(decays, from_a("x", invisible: "z")) == [
    "A -> [B -> z z z] [B -> z z z] x: 0.04",
    "A -> [B -> z z] [B -> z z z] x: 0.12",
    "A -> [B -> z z] [B -> z z] x: 0.09",
    "missing B: 0.75",
  ]

  // The decays that the table lacks could be into invisible particles too.
  expect lines([("ABBx", 1)], from_a("x", invisible: "z")) == ["missing B: 1"]
  expect lines([("ABxxx", 1)], from_a("x", invisible: "z")) == ["other: 1"]
}

test "a branch isn't ruled out because of what the table's decays always give" {
  // A always gives two x or more, and never a z.
  decays: List<(Str, Fraction)> = [("AAA", 0.5), ("Axx", 0.5)]
  expect lines(decays, from_a("x", 0.5)) == ["A -> x x less x: 0.5", "other: 0.5"]

  // Only A -> [A -> x x] [A -> x x] has shown too many by the time that the cutoff is reached.
  expect lines(decays, from_a("x", 0.5, invisible: "z"))
    == ["A -> x x less x: 0.5", "cut: 0.375", "other: 0.125"]
}

test "an invisible particle that always decays changes nothing" {
  decays: List<(Str, Fraction)> = [("AAA", 0.5), ("Axx", 0.4)]
  expect lines(decays, from_a("xxx", invisible: "A")) == lines(decays, from_a("xxx"))
}

test "endless routes are followed as far as the cutoff, if that's within 33 ends" {
  catalog = catalog_of([("AAz", 0.5), ("Axx", 0.5)])

  // A route that has 33 ends and goes on has the probability 2^-32, and the next has 2^-33.
  expect run(catalog, from_a("xx", 0.000000000232830643, invisible: "z")).matches.size == 32
  expect run(catalog, from_a("xx", 0.000000000116415322, invisible: "z")).matches.size == 32
  expect run(catalog, from_a("xx", 0.000000000116415321, invisible: "z")) fails TooWide {}
  expect run(catalog, from_a("xx", 0, invisible: "z")) fails TooWide {}
}

test "the cutoff ends a shower of invisible particles, whose orderings keep doubling" {
  decays: List<(Str, Fraction)> = [("ABx", 1), ("BBB", 0.5), ("Bzz", 0.5)]
  expect lines(decays, from_a("x", 0.0625, invisible: "z")) == [
    "A -> [B -> [B -> [B -> z z] [B -> z z]] [B -> z z]] x: 0.0625",
    "A -> [B -> [B -> z z] [B -> z z]] x: 0.125",
    "A -> [B -> z z] x: 0.5",
    "cut: 0.3125",
  ]
}

test "a longer route is no trouble if it has ended, is ruled out or is below the cutoff" {
  (first, zs) = ("AB" + "z".repeat(31), "z".repeat(29))
  (ended, ruled_out, going_on) = ("Bxzz{zs}", "BCyy{zs}", "BCxz{zs}")
  decays: List<(Str, Fraction)> = [
    (first[..], 1),
    (ended[..], 0.5),
    (ruled_out[..], 0.4),
    (going_on[..], 0.1),
  ]
  found = lines(decays, from_a("x", 0.2, invisible: "z"))
  expect found[0].ends_with("z: 0.5") and found[1..] == ["cut: 0.1", "other: 0.4"]
  expect run(catalog_of(decays), from_a("x", 0.1, invisible: "z")) fails TooWide {}
}

// ## A plain model
// It writes out every ordering of every small tree, with no pruning and none of the search's code,
// and adds up those that read the same once their products are sorted.

type Chance = Decimal(18)
data Tree { text: Text, ends: Text, probability: Chance }

// Every finished tree from `particle` that has at most `room` ends. The tables are in tenths and
// the trees are small, so no product is rounded.
fn trees(decays: [(Str, Fraction)], whole: Str, particle: u8, room: Int) -> List<Tree> {
  name = "{Char(particle)}"
  if room < 1 { return [] }
  if particle >= 'a' or whole.contains(name) {
    return [Tree { text: copy name, ends: name, probability: 1 }]
  }

  var all = List<Tree>()
  for (letters_of_decay, probability) in decays {
    if letters_of_decay[0] != particle { continue }
    products = letters_of_decay.bytes[1..]
    var partial: List<(List<Text>, Text, Chance)> = [([], "", Chance.units(probability.units))]
    for index, product in products {
      var longer = List<(List<Text>, Text, Chance)>()
      for (texts, ends, so_far) in partial {
        for tree in trees(decays, whole, product, room - ends.size - (products.size - 1 - index)) {
          both = so_far.mul(tree.probability, :down) else panic("it's at most 1")
          longer.push((texts + [tree.text], ends + tree.ends, both))
        }
      }

      partial = longer
    }

    for (texts, ends, product) in partial {
      all.push(Tree { text: "{name}({texts.sorted().join(",")})", ends, probability: product })
    }
  }

  all
}

// Each match and lookalike, with "" or the letter that's undetected. With invisible particles, the
// table mustn't go round in circles.
fn model(
  decays: [(Str, Fraction)],
  final: Str,
  undecayed: Str,
  invisible: Str = "",
) -> Map<(Text, Text), Chance> {
  var found = Map<(Text, Text), Chance>()
  room = if invisible.is_empty() { final.size + 1 } else { 99 }
  for tree in trees(decays, final + undecayed, 'A', room) {
    visible = tree.ends.bytes.filter(letter => not invisible.has(letter))
    for undetected in ["", "A", "B", "C", "x", "y"] {
      if visible.sorted() == (final + undetected).bytes.sorted() {
        found.get_or_insert((copy tree.text, copy undetected), 0) += tree.probability
      }
    }
  }

  found
}

// Rewrites what Route.describe wrote in the model's way, and removes those words.
fn read_tree(edit words: Deque<Text>) -> Text {
  name = words.pop_front() else panic("a route has a name here")
  if name != "[" { return name }
  parent = read_tree(edit words)
  _ = words.pop_front()
  var products = List<Text>()
  while words[0] != "]" { products.push(read_tree(edit words)) }
  _ = words.pop_front()
  "{parent}({products.sorted().join(",")})"
}

fn as_in_model(route: Route, names: [Text]) -> Text {
  text = route.describe(names)
  if not text.contains("->") { return text }
  var words = Deque<Text>()
  for word in "[{text}]".replace("[", "[ ").replace("]", " ]").words() { words.push_back(word) }
  read_tree(edit words)
}

fn expect_as_model(decays: [(Str, Fraction)], final: Str, undecayed: Str, invisible: Str = "") {
  (catalog, all) = (catalog_of(decays), model(decays, final, undecayed, invisible))

  // Each route's own probability is a cutoff that it has to pass by a tie.
  for cutoff in Set.of(all.values().first_items(6) + [0, 0.05]) {
    answer = run(catalog, from_a(final, Cutoff.units(cutoff.units), undecayed, invisible))
    listed = answer.matches.map(found => (found.route, "", found.weight))
      + answer.lookalikes.map(found => {
        (found.route, catalog.names[found.undetected][..], found.weight)
      })

    var found = Map<(Text, Text), Chance>()
    for (route, undetected, weight) in listed {
      probability = as_chance(weight, answer)
      found[(as_in_model(route, catalog.names), copy undetected)] = probability
    }

    var expected = copy all
    expected.retain((_, probability) => probability >= cutoff)
    expect found == expected and listed.size == expected.size
    expect answer.matches.map(each => -as_chance(each.weight, answer).units).is_sorted()
    expect answer.lookalikes.map(each => -as_chance(each.weight, answer).units).is_sorted()

    // What was left out is in the remainder, and not among the outcomes of no interest.
    dropped = all.values().filter(probability => probability < cutoff).sum(each => each.units)
    least = nat(dropped).mul(nat(10).pow(answer.places - unit_places))
    expect answer.below_cutoff.compare(least) >= 0
    expect cutoff > 0 or answer.below_cutoff.is_zero()
  }
}

type Letter = Int where 0 <= it <= 4
type Tenths = Int where 1 <= it <= 5
data Drawn { parent: Letter, first: Letter, second: Letter, third: Letter?, tenths: Tenths }

fn fraction(tenths: Tenths) -> Fraction { Fraction.units(tenths * (certainty / 10)) }

// Keeps the decays that a table would accept, charge aside.
fn table_of(drawn: [Drawn]) -> List<(Text, Fraction)> {
  var decays = Map<Text, Fraction>(), used = [0; 3]
  for each in drawn {
    var products: List<Int> = [each.first, each.second]
    if each.third is some(third) { products.push(third) }
    parent = each.parent % 3
    text = ([parent] + products.sorted()).map(at => "{Char("ABCxy"[at])}").join("")
    if decays.has(text) or used[parent] + each.tenths > 10 { continue }
    used[parent] += each.tenths
    decays[text] = fraction(each.tenths)
  }

  decays.map((text, probability) => (copy text, probability))
}

test "a search agrees with the model on generated tables" (drawn: [Drawn; 12], keeps_c: Bool) {
  set_time_limit(120s)
  table = table_of(drawn)
  decays = table.map(decay => (decay.0[..], decay.1))
  for final in ["xy", "xxy", "Bxy", "xxyy"] {
    expect_as_model(decays, final, if keeps_c { "C" } else { "" })
  }
}

// Each product comes later in the alphabet than its parent, so every route ends.
fn table_without_circles(drawn: [Drawn]) -> List<(Text, Fraction)> {
  table_of(drawn.map(each => {
    later = each.parent % 3 + 1
    Drawn {
      ..each,
      first: later + each.first % (5 - later),
      second: later + each.second % (5 - later),
      third: each.third.map(third => Letter(3 + third % 2)),
    }
  }))
}

test "a search with invisible particles agrees with the model on generated tables" (
  drawn: [Drawn; 8],
  keeps_c: Bool,
) {
  set_time_limit(120s)
  table = table_without_circles(drawn)
  decays = table.map(decay => (decay.0[..], decay.1))
  for (final, invisible) in [("x", "y"), ("xx", "y"), ("xxx", "Cy"), ("Bx", "Ay"), ("xy", "C")] {
    expect_as_model(decays, final, if keeps_c { "C" } else { "" }, invisible)
  }
}

test "a search agrees with the model where twins have twins" {
  set_time_limit(120s)
  decays: List<(Str, Fraction)> = [
    ("ABB", 0.5),
    ("ACCC", 0.3),
    ("ABCx", 0.1),
    ("BCC", 0.6),
    ("BCy", 0.3),
    ("Cxx", 0.2),
    ("Cxy", 0.3),
    ("Cyy", 0.4),
  ]

  for xs in 0..=5 {
    for ys in 1..=4 { expect_as_model(decays, "x".repeat(xs) + "y".repeat(ys), "") }
    expect_as_model(decays, "x".repeat(xs + 1), "", invisible: "y")
  }
}

// ## Wide decays

type Copies = Int where 0 <= it <= 6
type Few = Int where 0 <= it <= 2

// A decays into up to eight particles, most of them twins, and those go on to x and y.
data WideTable { bs: Copies, cs: Few, tenths: [Tenths; 3] }

fn WideTable.decays(self) -> List<(Text, Fraction)> {
  [
    ("A{"B".repeat(@bs)}{"C".repeat(@cs)}{if @bs + @cs < 2 { "xy" } else { "" }}", 1),
    ("Bxx", fraction(@tenths[0])),
    ("Bxy", 0.2),
    ("BCy", 0.3),
    ("Cxy", fraction(@tenths[1])),
    ("Cyy", fraction(@tenths[2])),
  ]
}

test "a search agrees with the model on wide decays, with up to 17 final particles" (
  wide: WideTable,
  xs: Copies,
  extra: Few,
) {
  set_time_limit(120s)
  table = wide.decays()
  size = max(2 * (wide.bs + wide.cs) + extra - 1, 2)
  final = "x".repeat(min(xs, size)) + "y".repeat(max(size - xs, 0))
  expect_as_model(table.map(decay => (decay.0[..], decay.1)), final, "")
}

test "a route of 32 final particles passes a cutoff by a tie, and fails the next one up" {
  // The route has 12,870 orderings, and each is far below the cutoff.
  twins = "A" + "B".repeat(16)
  decays: List<(Str, Fraction)> = [(twins[..], 1), ("Bxx", 0.5), ("Byy", 0.5)]
  final = "x".repeat(16) + "y".repeat(16)
  tie: Cutoff = 0.196380615234375
  expect lines(decays, from_a(final, tie))[0].ends_with("]: 0.196380615234375")
  expect run(catalog_of(decays), from_a(final, Cutoff.units(tie.units + 1))).matches.is_empty()
}

// ## The remainder

fn as_chance(weight: Nat, answer: Answer) -> Chance {
  Chance.read(exact.decimal(weight, answer.places)) else panic("the tables are in tenths")
}

type Percent = Int where 0 <= it <= 20

// The search sees only some of the decays, and the model sees them all.
test "what a search misses, by its cutoff or by gaps in the table, is at most its remainder" (
  drawn: [Drawn; 12],
  hidden: [Bool; 12],
  percent: Percent,
) {
  set_time_limit(120s)
  expect_remainder_covers(table_of(drawn), hidden, percent, ["xy", "xxy", "Bxy", "xxyy"], "")
  expect_remainder_covers(
    table_without_circles(drawn[..8]),
    hidden,
    percent,
    ["x", "xx", "Cx"],
    "y",
  )
}

fn expect_remainder_covers(
  table: [(Text, Fraction)],
  hidden: [Bool],
  percent: Percent,
  searches: [Str],
  invisible: Str,
) {
  all = table.map(decay => (decay.0[..], decay.1))
  var known = List<(Str, Fraction)>()
  for at, decay in all {
    if not hidden[at] { known.push(decay) }
  }

  cutoff = Cutoff.units(percent * (certainty / 100))
  for final in searches {
    answer = run(catalog_of(known), from_a(final, cutoff, "", invisible))
    totals = answer.totals()
    listed = as_chance(totals.matches.add(totals.lookalikes), answer)
    truth = model(all, final, "", invisible).values().sum()
    expect listed <= truth and truth <= listed + as_chance(totals.remainder, answer)
  }
}

// No route here has too many particles, and each kind decays after the last has finished. So a
// gap's share is the chance that a particle of its kind is the first to go missing.
test "each particle's gap gets the chance that its decay is the one that's missing" (
  bs: Few,
  cs: Few,
  tenths: [Tenths; 3],
) {
  (for_a, for_b, for_c) = (fraction(tenths[0]), fraction(tenths[1]), fraction(tenths[2]))
  first = "A{"B".repeat(bs)}{"C".repeat(cs)}zz"
  decays: List<(Str, Fraction)> = [(first[..], for_a), ("Bxx", for_b), ("Cyy", for_c)]
  answer = run(catalog_of(decays), from_a("xx".repeat(bs) + "yy".repeat(cs) + "zz"))

  var reached = certainty, expected = Map<Int, Int>()
  for particle, copies in [1, bs, cs] {
    after = reached / 10.pow(copies) * tenths[particle].pow(copies)
    if after < reached { expected[particle] = reached - after }
    reached = after
  }

  expect Map.of(answer.gaps, gap => (gap.particle, as_chance(gap.weight, answer).units)) == expected
  expect answer.gaps.size == expected.size
  expect answer.gaps.map(gap => -as_chance(gap.weight, answer).units).is_sorted()
  expect answer.matches.map(found => as_chance(found.weight, answer).units) == [reached]
  expect answer.other.is_zero() and answer.below_cutoff.is_zero()
}

test "the cutoff takes all that's below a dropped route, but not what's already ruled out" {
  decays: List<(Str, Fraction)> = [("ABx", 0.1), ("Azzzz", 0.001), ("Bxy", 0.5), ("Bzz", 0.3)]
  expect lines(decays, from_a("xxy", cutoff: 0.1))
    == ["cut: 0.05", "missing A: 0.899", "missing B: 0.02", "other: 0.031"]
  expect lines(decays, from_a("xxy", cutoff: 0.100000000000000001))
    == ["cut: 0.1", "missing A: 0.899", "other: 0.001"]
}
