// The route that searches a table, and its reply.
import big { Nat }
import decimal
import error
import format
import json { Json, RawJson }
import server/db
import server/http
import server/verbs { Verbs }
import ./access { Member, Token }
import ./catalog { Catalog }
import ./decay_rows
import ./decay_tables { TableName }
import ./detector { Detector, Observation, Sighting }
import ./detectors
import ./exact
import ./particles { Name, Roster }
import ./route { Route }
import ./search { Answer, Cutoff, Question }

// This saves nothing. It's a POST because a + in a query string, as in pi+, would be read as a
// space.
pub fn add_routes(edit router: http.Router<Token>) {
  // The widest search that search.Limits allows takes a few seconds, and a few hundred megabytes.
  // A signed-in read may go past the CPU limit without `slow`. With it, a search that ends just as
  // it reaches that limit often gets 500.
  router.with(http.Options { memory: 512 << 20 }, group => {
    group.read("POST /tables/:table_id/search", search_table)
  })
}

type Wanted = List<Name> where 1 <= it.size <= search.max_wanted
type Count = Int where it >= 1

// JSON's reader only takes plain digits for an Int, and a short exponent for a Decimal.
type WrittenCount = json.Number
  where count_of(it) is not none, "must be a whole number from 1 to 9223372036854775807"

// Goes by the number's exact value, so 4.71e8 is a count and 1.0000000000000000001e18 isn't.
fn count_of(number: json.Number) -> Count? {
  written = try decimal.split(number.source)
  if written.is_negative { return none }
  (digits, exponent) = written.significant()
  Count.of(try decimal.from_digits(try digits.to_int(), exponent, places: 0))
}

// `count` is how many starting particles there are.
data NewSearch is Json {
  start: Name,
  final: Wanted,
  cutoff: Cutoff,
  count: WrittenCount = json.Number.from_int(1),
  undecayed: List<Name> = [],
  detector: TableName? = none,
}

fn NewSearch.starting_count(self) -> Count {
  count_of(@count) else panic("a WrittenCount is a count")
}

// These are JSON numbers, which may have hundreds of digits.
data Amount is Json { probability: RawJson, expected: RawJson }

// Only a search with a detector has `invisible` and `seen`.
data RouteView is Json {
  route: Text,
  undetected: Text?,
  invisible: List<Text>? = none,
  amount: format.Flat<Amount>,
  seen: Amount? = none,
}

data TotalView is Json { amount: format.Flat<Amount>, seen: Amount? }
data GapView is Json { particle: Text, amount: format.Flat<Amount> }

data TotalsView is Json {
  matches: TotalView,
  lookalikes: TotalView,
  other: Amount,
  remainder: Amount,
}

data RemainderView is Json { below_cutoff: Amount, missing: Amount, missing_from: List<GapView> }

data AnswerView is Json {
  matches: List<RouteView>,
  lookalikes: List<RouteView>,
  remainder: RemainderView,
  totals: TotalsView,
}

fn search_table(
  member: Member,
  request: http.Request,
  table_id: Int,
  new: NewSearch,
) -> http.Response {
  // One snapshot, so that a curator's change is seen whole or not at all. It ends before the search
  // begins, which then holds no connection.
  (decays, known, efficiencies) = db.snapshot(tx => {
    decay_tables.check_exists(edit tx, member, table_id)
    (
      decay_rows.all(edit tx, member, table_id),
      particles.load_all(edit tx, member, table_id),
      new.detector.map(name => detectors.find(edit tx, member, table_id, name)),
    )
  })

  body = request.compute(() => {
    catalog = Catalog(known.by_id.values(), decays)
    if catalog.find_repeat() is some(parent) {
      fail repeated_decay(known.find(catalog.names[parent], "parent").id)
    }

    plain = question_of(new, known, catalog)
    detector = efficiencies.map(rows => detector_of(rows, catalog))
    question = if detector is some(named) { named.applied_to(plain) } else { plain }
    if question.wanted.find_where(particle => question.invisible.has(particle)) is some(index) {
      fail invisible_particle("final[{index}]")
    }

    answer = search.run(catalog, question) catch _ {
      fail error.new(422, "There are too many routes. Raise the cutoff.", code: "too_wide")
    }

    observation = detector.map(named => named.observe(question, answer))
    json.encode(view(answer, observation, catalog.names, new.starting_count()))
  })

  http.json(200, body)
}

fn invisible_particle(field: Str) -> error.Error {
  error.with_field(
    error.new(422, "is invisible to this detector", code: "invisible_particle"),
    field,
  )
}

// The API refuses to add a decay twice, but Postgres doesn't.
fn repeated_decay(parent_id: Int) -> error.Error {
  error.conflict(
    "Two of the decays with parent_id={parent_id} have the same products. Remove one.",
    code: "duplicate_decay",
  )
}

fn question_of(new: NewSearch, known: Roster, catalog: Catalog) -> Question {
  Question {
    start: catalog.position(known.find(new.start, "start").id),
    wanted: known.find_all(new.final, "final").map(each => catalog.position(each.id)),
    undecayed: known.find_all(new.undecayed, "undecayed").map(each => catalog.position(each.id)),
    cutoff: new.cutoff,
  }
}

fn detector_of(rows: [detectors.SavedEfficiency], catalog: Catalog) -> Detector {
  Detector {
    efficiencies: Map.of(rows, each => (catalog.position(each.particle_id), each.efficiency)),
  }
}

// Turns an answer's weights into the reply's numbers.
data Scale { places: Size, count: Count }

fn Scale.amount(self, weight: Nat) -> Amount {
  Amount { probability: @number(weight), expected: @number(weight.mul(Nat.from_u64(u64(@count)))) }
}

fn Scale.number(self, units: Nat) -> RawJson {
  RawJson.read_json(exact.decimal(units, @places)) else panic("a decimal is a JSON number")
}

fn Scale.route(self, route: Route, weight: Nat, undetected: Int?, names: [Text]) -> RouteView {
  RouteView {
    route: route.describe(names),
    undetected: undetected.map(particle => copy names[particle]),
    amount: format.Flat(@amount(weight)),
  }
}

// The matches or the lookalikes. With a detector, `seen` is their total.
data Listing { routes: List<RouteView>, seen: Amount? = none }

fn listings(
  answer: Answer,
  observation: Observation?,
  scale: Scale,
  names: [Text],
) -> (Listing, Listing) {
  if observation is some(observed) {
    finer = Scale { ..scale, places: observed.places }
    return (
      seen_listing(observed.matches, scale, finer, names),
      seen_listing(observed.lookalikes, scale, finer, names),
    )
  }

  matches = answer.matches.map(found => scale.route(found.route, found.weight, none, names))
  lookalikes =
    answer.lookalikes.map(found => scale.route(found.route, found.weight, found.undetected, names))
  (Listing { routes: matches }, Listing { routes: lookalikes })
}

// `finer` is the scale of what's seen.
fn seen_listing(sightings: [Sighting], scale: Scale, finer: Scale, names: [Text]) -> Listing {
  routes = sightings.map(each => RouteView {
    ..scale.route(each.route, each.weight, each.undetected, names),
    invisible: each.invisible.map(particle => copy names[particle]),
    seen: finer.amount(each.seen),
  })

  Listing { routes, seen: finer.amount(search.total(sightings, each => each.seen)) }
}

fn view(answer: Answer, observation: Observation?, names: [Text], count: Count) -> AnswerView {
  scale = Scale { places: answer.places, count }
  totals = answer.totals()
  (matches, lookalikes) = listings(answer, observation, scale, names)
  AnswerView {
    matches: take matches.routes,
    lookalikes: take lookalikes.routes,
    remainder: RemainderView {
      below_cutoff: scale.amount(answer.below_cutoff),
      missing: scale.amount(totals.missing),
      missing_from: answer.gaps.map(gap => GapView {
        particle: copy names[gap.particle],
        amount: format.Flat(scale.amount(gap.weight)),
      }),
    },
    totals: TotalsView {
      matches: TotalView { amount: format.Flat(scale.amount(totals.matches)), seen: matches.seen },
      lookalikes: TotalView {
        amount: format.Flat(scale.amount(totals.lookalikes)),
        seen: lookalikes.seen,
      },
      other: scale.amount(answer.other),
      remainder: scale.amount(totals.remainder),
    },
  }
}
