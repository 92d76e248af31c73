// Writes a search's reply.
import big { Nat }
import format
import json { Json, RawJson }
import ./count { Count }
import ./detector { Observation, Sighting }
import ./exact
import ./route { Route }
import ./search { Answer }

// These are JSON numbers, which may have hundreds of digits.
data Amount is Json { probability: RawJson, expected: RawJson }

// Only a search with a detector has `invisible` and `seen`.
data RouteView is Json {
  route: Text,
  undetected: Text?,
  invisible: List<Text>? = none,
  amount: format.Flat<Amount>,
  seen: Amount? = none,
}

data TotalView is Json { amount: format.Flat<Amount>, seen: Amount? }
data GapView is Json { particle: Text, amount: format.Flat<Amount> }

data TotalsView is Json {
  matches: TotalView,
  lookalikes: TotalView,
  other: Amount,
  remainder: Amount,
}

data RemainderView is Json { below_cutoff: Amount, missing: Amount, missing_from: List<GapView> }

data AnswerView is Json {
  matches: List<RouteView>,
  lookalikes: List<RouteView>,
  remainder: RemainderView,
  totals: TotalsView,
}

// `names` has each particle's name at its position. Only a search with a detector has an
// `observation`.
pub fn encode(answer: Answer, observation: Observation?, names: [Text], count: Count) -> Text {
  json.encode(view(answer, observation, names, count))
}

// Turns an answer's weights into the reply's numbers.
data Scale { places: Size, count: Count }

fn Scale.amount(self, weight: Nat) -> Amount {
  Amount { probability: @number(weight), expected: @number(weight.mul(Nat.from_u64(u64(@count)))) }
}

fn Scale.number(self, units: Nat) -> RawJson {
  RawJson.read_json(exact.decimal(units, @places)) else panic("a decimal is a JSON number")
}

fn Scale.route(self, route: Route, weight: Nat, undetected: Int?, names: [Text]) -> RouteView {
  RouteView {
    route: route.describe(names),
    undetected: undetected.map(particle => copy names[particle]),
    amount: format.Flat(@amount(weight)),
  }
}

// The matches or the lookalikes. With a detector, `seen` is their total.
data Listing { routes: List<RouteView>, seen: Amount? = none }

fn listings(
  answer: Answer,
  observation: Observation?,
  scale: Scale,
  names: [Text],
) -> (Listing, Listing) {
  if observation is some(observed) {
    finer = Scale { ..scale, places: observed.places }
    return (
      seen_listing(observed.matches, scale, finer, names),
      seen_listing(observed.lookalikes, scale, finer, names),
    )
  }

  matches = answer.matches.map(found => scale.route(found.route, found.weight, none, names))
  lookalikes =
    answer.lookalikes.map(found => scale.route(found.route, found.weight, found.undetected, names))
  (Listing { routes: matches }, Listing { routes: lookalikes })
}

// `finer` is the scale of what's seen.
fn seen_listing(sightings: [Sighting], scale: Scale, finer: Scale, names: [Text]) -> Listing {
  routes = sightings.map(each => RouteView {
    ..scale.route(each.route, each.weight, each.undetected, names),
    invisible: each.invisible.map(particle => copy names[particle]),
    seen: finer.amount(each.seen),
  })

  Listing { routes, seen: finer.amount(search.total(sightings, each => each.seen)) }
}

fn view(answer: Answer, observation: Observation?, names: [Text], count: Count) -> AnswerView {
  scale = Scale { places: answer.places, count }
  totals = answer.totals()
  (matches, lookalikes) = listings(answer, observation, scale, names)
  AnswerView {
    matches: take matches.routes,
    lookalikes: take lookalikes.routes,
    remainder: RemainderView {
      below_cutoff: scale.amount(answer.below_cutoff),
      missing: scale.amount(totals.missing),
      missing_from: answer.gaps.map(gap => GapView {
        particle: copy names[gap.particle],
        amount: format.Flat(scale.amount(gap.weight)),
      }),
    },
    totals: TotalsView {
      matches: TotalView { amount: format.Flat(scale.amount(totals.matches)), seen: matches.seen },
      lookalikes: TotalView {
        amount: format.Flat(scale.amount(totals.lookalikes)),
        seen: lookalikes.seen,
      },
      other: scale.amount(answer.other),
      remainder: scale.amount(totals.remainder),
    },
  }
}
