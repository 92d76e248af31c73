// Writes a search's reply.
import big { Nat }
import format
import json { Json, RawJson }
import ./count { Count }
import ./detector { Observation, Sighting }
import ./exact
import ./route { Route }
import ./search { Answer, Gap }

// These are JSON numbers, which may have hundreds of digits.
data Amount is Json { probability: RawJson, expected: RawJson }

// Only a search with a detector has `invisible` and `seen`.
data RouteView is Json {
  route: Text,
  undetected: Text?,
  invisible: List<Text>?,
  amount: format.Flat<Amount>,
  seen: Amount?,
}

data TotalView is Json { amount: format.Flat<Amount>, seen: Amount? }
data GapView is Json { particle: Text, amount: format.Flat<Amount> }

data TotalsView is Json {
  matches: TotalView,
  lookalikes: TotalView,
  other: Amount,
  remainder: Amount,
}

data RemainderView is Json { below_cutoff: Amount, missing: Amount, missing_from: List<GapView> }

data AnswerView is Json {
  matches: List<RouteView>,
  lookalikes: List<RouteView>,
  remainder: RemainderView,
  totals: TotalsView,
}

// `names` has each particle's name at its position. Only a search with a detector has an
// `observation`.
pub fn encode(answer: Answer, observation: Observation?, names: [Text], count: Count) -> Text {
  writer = Writer { names, count, places: answer.places, seen_places: observation?.places }
  (matches, lookalikes) = entries(answer, observation)
  totals = answer.totals()
  json.encode(AnswerView {
    matches: matches.map(entry => writer.route(entry)),
    lookalikes: lookalikes.map(entry => writer.route(entry)),
    remainder: RemainderView {
      below_cutoff: writer.amount(answer.below_cutoff),
      missing: writer.amount(totals.missing),
      missing_from: answer.gaps.map(gap => writer.gap(gap)),
    },
    totals: TotalsView {
      matches: writer.total(totals.matches, matches),
      lookalikes: writer.total(totals.lookalikes, lookalikes),
      other: writer.amount(answer.other),
      remainder: writer.amount(totals.remainder),
    },
  })
}

// A match or a lookalike, with what's seen of it if there's a detector.
data Entry {
  route: read Route,
  weight: read Nat,
  undetected: Int? = none,
  sighting: read Sighting? = none,
}

// Returns the matches and the lookalikes. An observation has the same ones as its answer, in the
// order of what's seen.
fn entries(answer: Answer, observation: Observation?) -> (List<Entry>, List<Entry>) {
  if observation is some(observed) {
    return (observed.matches.map(sighted), observed.lookalikes.map(sighted))
  }

  (
    answer.matches.map(found => Entry { route: found.route, weight: found.weight }),
    answer.lookalikes.map(found => {
      Entry { route: found.route, weight: found.weight, undetected: found.undetected }
    }),
  )
}

fn sighted(sighting: Sighting) -> Entry {
  Entry {
    route: sighting.route,
    weight: sighting.weight,
    undetected: sighting.undetected,
    sighting,
  }
}

// Turns positions into names, and weights into numbers. `places` is for an answer's weights, and
// `seen_places` for an observation's.
data Writer { names: [Text], count: Count, places: Size, seen_places: Size? }

fn Writer.route(self, entry: Entry) -> RouteView {
  RouteView {
    route: entry.route.describe(@names),
    undetected: entry.undetected.map(particle => @name(particle)),
    invisible: entry.sighting.map(each => each.invisible.map(particle => @name(particle))),
    amount: format.Flat(@amount(entry.weight)),
    seen: @seen(entry.sighting?.seen),
  }
}

fn Writer.total(self, weight: Nat, entries: [Entry]) -> TotalView {
  seen = exact.total(entries.filter_map(entry => entry.sighting), each => each.seen)
  TotalView { amount: format.Flat(@amount(weight)), seen: @seen(seen) }
}

fn Writer.gap(self, gap: Gap) -> GapView {
  GapView { particle: @name(gap.particle), amount: format.Flat(@amount(gap.weight)) }
}

fn Writer.name(self, particle: Int) -> Text { @names[particle] }

fn Writer.amount(self, weight: Nat) -> Amount { amount_of(weight, @places, @count) }

// Without a detector, this is none.
fn Writer.seen(self, weight: Nat?) -> Amount? { amount_of(try weight, try @seen_places, @count) }

fn amount_of(weight: Nat, places: Size, count: Count) -> Amount {
  Amount {
    probability: number(weight, places),
    expected: number(weight.mul(exact.nat(count)), places),
  }
}

fn number(units: Nat, places: Size) -> RawJson {
  RawJson.read_json(exact.decimal(units, places)) else panic("a decimal is a JSON number")
}
