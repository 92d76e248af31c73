# Particle Decay Path Finder

This service helps a particle physics collaboration work out how often a chosen set of particles will turn up, and what else could be mistaken for it. It's an HTTP server that keeps its data in Postgres.

An unstable particle breaks into others, and those may break up again. *Curators* keep tables of those decays and their probabilities. An *analyst* names a starting particle and the *final* particles of interest, and the service searches a table for the ways from one to the other. Its arithmetic is exact, and its answer uses these words:
- A *route* is one way for the starting particle to decay, followed all the way down. For example, `D*+ -> [D0 -> K- pi+] pi+` says that a D*+ gives a D0 and a pi+, and that the D0 then gives a K- and a pi+. The particles that a route finishes with are its *ends*.
- A *match* is a route whose ends are exactly the final particles.
- A *lookalike* is a route that has those ends and one more, so it looks like a match if that one goes undetected.
- The *cutoff* is the least probability that a route must have to be listed. The analyst chooses it.
- The *remainder* is the probability that the search couldn't account for, because it fell below the cutoff or the table lacks the decays. It's the most that the listed routes could have missed.
- Everything else is *other*, which means that it can be neither a match nor a lookalike.

## A first search
You need Stet, Postgres 14 or later, openssl, and curl 7.82 or later. Run all of the commands on this page in one shell, from the top of the project.

These build the server, create a database for it and start it on 127.0.0.1:8080. The last one waits until it's ready. ADMIN_TOKEN is the secret that the first admin signs in with.

    stet build
    export ADMIN_TOKEN=$(openssl rand -hex 16)
    kit/bin/with-database tmp/main 2> server.log &
    curl -s --retry 30 --retry-delay 1 --retry-connrefused 127.0.0.1:8080/healthz

As long as DATABASE_URL isn't set, `with-database` starts a Postgres of its own, and creates an empty database there the first time. server.log says where that's kept. When you've finished, `kill %1` stops the server and its Postgres.

Now add a table, give it five particles and three decays, and search it. The first table in a new database has the id 1.

    post() { curl -s "127.0.0.1:8080$1" -H "Authorization: Bearer $ADMIN_TOKEN" --json "$2"; echo; }
    post /tables '{"name": "charm"}'
    post /tables/1/particles '{"name": "D*+", "charge": 1, "stable": false}'
    post /tables/1/particles '{"name": "D0", "charge": 0, "stable": false}'
    post /tables/1/particles '{"name": "pi0", "charge": 0, "stable": false}'
    post /tables/1/particles '{"name": "K-", "charge": -1, "stable": true}'
    post /tables/1/particles '{"name": "pi+", "charge": 1, "stable": true}'
    post /tables/1/decays '{"parent": "D*+", "products": ["D0", "pi+"], "probability": 0.677}'
    post /tables/1/decays '{"parent": "D0", "products": ["K-", "pi+"], "probability": 0.04}'
    post /tables/1/decays '{"parent": "D0", "products": ["K-", "pi+", "pi0"], "probability": 0.144}'
    post /tables/1/search '{"start": "D*+", "final": ["K-", "pi+", "pi+"], "undecayed": ["pi0"], "cutoff": 1e-6, "count": 1000000}'

The search asks what becomes of a million D*+, and tells the service not to follow the decays of pi0. It finds one match, and one lookalike whose pi0 would have to be missed. Most of the probability is in the remainder, since this table has so few decays:

    {"matches": [{"route": "D*+ -> [D0 -> K- pi+] pi+", "probability": 0.02708, "expected": 27080}],
     "lookalikes": [{"route": "D*+ -> [D0 -> K- pi+ pi0] pi+", "undetected": "pi0", "probability": 0.097488, "expected": 97488}],
     "remainder": {
       "below_cutoff": {"probability": 0, "expected": 0},
       "missing": {"probability": 0.875432, "expected": 875432},
       "missing_from": [{"particle": "D0", "probability": 0.552432, "expected": 552432},
                        {"particle": "D*+", "probability": 0.323, "expected": 323000}]},
     "totals": {
       "matches": {"probability": 0.02708, "expected": 27080},
       "lookalikes": {"probability": 0.097488, "expected": 97488},
       "other": {"probability": 0, "expected": 0},
       "remainder": {"probability": 0.875432, "expected": 875432}}}

A real detector misses some particles. To allow for that, add one with its chance of detecting each kind, and name it in the search:

    post /tables/1/detectors '{"name": "main", "efficiencies": {"K-": 0.8, "pi+": 0.9, "pi0": 0.6}}'
    post /tables/1/search '{"start": "D*+", "final": ["K-", "pi+", "pi+"], "detector": "main", "cutoff": 1e-6, "count": 1000000}'

Each route now says how much of it is `seen`, and `totals.matches` and `totals.lookalikes` gain a `seen` too:

    "matches": [{"route": "D*+ -> [D0 -> K- pi+] pi+", "invisible": [], "probability": 0.02708, "expected": 27080,
                 "seen": {"probability": 0.01754784, "expected": 17547.84}}],
    "lookalikes": [{"route": "D*+ -> [D0 -> K- pi+ pi0] pi+", "undetected": "pi0", "invisible": [], "probability": 0.097488, "expected": 97488,
                    "seen": {"probability": 0.0252688896, "expected": 25268.8896}}]

## Giving a colleague a token
An admin adds an account, and then asks for its token. The first request here answers `{"id":2}`, and the second answers `{"token":"…"}`. The token is only shown once, so pass it on to your colleague, who sends it with each request as the last command does.

    post /accounts '{"name": "Ada", "role": "analyst"}'
    ADA_TOKEN=$(post /accounts/2/token '{}' | cut -d '"' -f 4)
    curl -s 127.0.0.1:8080/tables -H "Authorization: Bearer $ADA_TOKEN"

Asking for a token again ends the old one. A colleague who is to edit tables needs the role `curator`.

## Running it for a collaboration
Give the server an empty database of its own on your Postgres, such as one made by `createdb decays`. Set DATABASE_URL to its address, in the form `postgres://USER:PASSWORD@localhost/decays`, set ADMIN_TOKEN to a secret of at least 16 bytes, and run `tmp/main`. The server sets up the database when it starts. HOST and PORT say where it listens, and HOSTS lists the names that it answers to. NOTES.md gives the limits, and the smaller rules that this page leaves out.

## The API
Every request but `GET /healthz` needs a bearer token. A curator may do all that an analyst may, and an admin all that a curator may.

| Request | Who | Body |
|-|-|-|
| `GET`, `POST /accounts` | admin | `name`, and `role`: `analyst`, `curator` or `admin` |
| `POST /accounts/:id/token` | admin | None. It returns a new `token`, and ends the last |
| `DELETE /accounts/:id` | admin | |
| `GET /tables`, `/tables/:id/particles`, `/tables/:id/decays`, `/tables/:id/detectors` | analyst | Decays can be narrowed by `?parent_id=` |
| `POST /tables` | curator | `name` |
| `POST /tables/:id/particles` | curator | `name`, `stable`, and `charge`, such as `1` or `"-2/3"` |
| `PATCH /tables/:id/particles/:id` | curator | `name` or `stable` |
| `POST /tables/:id/decays` | curator | `parent`, `products`, and `probability`, with up to 18 decimal places |
| `PATCH /tables/:id/decays/:id` | curator | `probability` |
| `POST /tables/:id/mirror` | curator | `parent`, and `pairs`, such as `[["D0", "anti-D0"], ["K-", "K+"]]` |
| `POST /tables/:id/detectors` | curator | `name`, and `efficiencies`, such as `{"nu": 0, "K-": 0.8}`, with up to 18 decimal places |
| `PATCH /tables/:id/detectors/:id` | curator | `name`, or all of `efficiencies` |
| `DELETE` a table, a particle, a decay or a detector | curator | |
| `POST /tables/:id/search` | analyst | `start`, `final`, `cutoff`, and optionally `count`, `undecayed` and `detector` |

A list has `items`, and a `next` to pass as `?after=` if there are more. An empty `after` means the first page, and `?limit=` asks for fewer than 500. Any parameter that a list doesn't take, or an empty `parent_id`, gets 400 with its name as the `field`.

Adding something returns its `id`, and is safe to retry under one `idempotency-key` header. A refusal has an `error`, and may have a `code`, such as `charge_not_conserved`, or the `field` at fault.

In a search, a particle is *left whole*, and doesn't decay, if it's stable or is named in `final` or `undecayed`. List a particle in `final` once for each copy. A route is listed, likeliest first, if its probability is at least `cutoff`, which may be 0. `expected` is the probability times `count`, the number of starting particles, which is 1 by default. It may be any JSON number whose exact value is a whole number from 1 to 9223372036854775807, such as `4.71e8`. In the remainder, `below_cutoff` is what the cutoff dropped, `missing` is what the table lacks, and `missing_from` says whose decays those are. Numbers aren't rounded, so one may have hundreds of digits.

### Mirrors
One request copies a particle's decays onto its antiparticle. This goes on from the table above:

    post /tables/1/particles '{"name": "anti-D0", "charge": 0, "stable": false}'
    post /tables/1/particles '{"name": "K+", "charge": 1, "stable": true}'
    post /tables/1/particles '{"name": "pi-", "charge": -1, "stable": true}'
    post /tables/1/mirror '{"parent": "D0", "pairs": [["D0", "anti-D0"], ["K-", "K+"], ["pi+", "pi-"]]}'

It answers `{"added": 2, "changed": 0, "onto": "anti-D0"}`: how many decays are new, how many got a different probability, and whose they are.
- Each pair names two particles that are each other's antiparticle, in either order, and no name may be there twice. A neutral particle in no pair is its own. Pairs aren't saved.
- A pair whose charges don't add up to 0 gets 422 `charges_not_opposite`, even if no decay uses it. If the parent, or a product of one of its decays, is charged and in no pair, the request gets 422 `unpaired_particle`. These are checked in that order, after unknown names.
- **A forgotten neutral pair, or a wrong pair with opposite charges, can't be detected.** So check `onto`, which is the parent's antiparticle as `pairs` gave it, even if nothing was added or changed. Without D0's own pair, it would be `D0`. It doesn't show a mistake in a product's pair.
- A decay's *mirror* has the antiparticles of its parent and its products, and the same probability. One that the table lacks is added, and one that it has keeps its id and takes the probability. Other decays stay as they are.
- If `parent` is its own antiparticle, the mirrors that it lacks are added, and no probability changes.
- All of the mirrors are saved or none. Once the pairs have passed, they're refused as any decay would be, with `stable_parent`, `over_certainty` or `quota`. A retry under one `idempotency-key` gets the first reply.

### Detectors
An efficiency is the chance of detecting one copy of a particle, independently of the others. An unlisted particle has 1, and one with 0 is *invisible*. In a search that names a `detector`:
- Each listed particle is left whole, as if it were in `undecayed`, unless it's of the starting particle's kind.
- Invisible ends don't count toward a match or a lookalike, and each route names its own in `invisible`. An invisible particle in `final` gets 422 `invisible_particle`.
- A route's `seen` is the chance that it happens and just the `final` particles are detected. Both lists go by that, greatest first. The cutoff and all the other numbers are about what happens, and not about what's seen.
- **Losing two visible particles isn't counted.** A route with two or more to spare is `other`, so the real background may be more than the lookalikes' `seen`.
- Invisible particles can make routes endless. A search that would have to follow one beyond 33 ends gets 422 `too_wide`, which a higher cutoff usually mends.

## What's proved
A proof covers every input, and not just the cases that a test tries. In short, these are proved:
- The check on a new decay passes only if it conserves charge, and its parent's decays add up to at most 1.
- A search lists every match and lookalike that reaches the cutoff, once, with its exact probability. Those, `other` and the remainder add up to exactly 1.
- What a detector sees of each listed route is worked out exactly.
- Mirroring plans to give the antiparticle the mirror of each decay, and to change nothing else.

The code around those rules is only tested. That includes who may do what, reading a request, loading and saving rows, and writing the reply, with its expected counts. Nothing is proved of a search that's refused as too wide.

The rest of this section says exactly what's proved, and what each proof supposes. It uses these terms:
- A particle is *left whole* if it's stable, is named in `final` or `undecayed`, or is kept from decaying by the detector. That goes for every copy of it, and **no proof counts a route on which it decays**. So a search for `pi0 gamma gamma` counts `D0 -> pi0 [pi0 -> gamma gamma]` as `other`, and not in the remainder.
- A *branch* is a route as far as it's been followed. Its *orderings* are the ways to get it by swapping identical particles.
- A *true probability* is what comes of following every sequence of decays with no cutoff, until it ends, reaches a gap in the table or can no longer match or look alike. So a gap that's further down such a branch counts as `other`, and not as missing. The proofs about it suppose that no particle's decays add up to more than 1.

**Tables**
- The check on a new decay passes only if the products' charges add up to the parent's, there are at least two, the parent is unstable, and it has no decay into the same products in any order. It doesn't refuse a sound decay that's new and fits.
- The check on a new or revised probability passes only if it and the parent's other decays add up to at most 1.
- Given a table's rows, with no two particles sharing an id, a search sees each particle's own decays, with their products and probabilities, and no others.
- No search is run on a table that has a decay in it twice. The check for that finds a repeat if and only if there is one.

**Mirrors**

A request first works out a *plan* of what to add and change, and these are about that plan. Apart from their charges, your `pairs` are taken on trust.
- No plan is made unless the parent, and each product of its decays, has an antiparticle of the opposite charge.
- Pairs pass their check if and only if the charges of each add up to 0, and they include the parent and those products wherever they're charged. Which pair or particle a refusal names is only tested.
- Given pairs with no particle in them twice, each particle's antiparticle is the other of its pair, or else itself.
- The plan leaves the antiparticle with the mirror of each of the parent's decays. If it's a different particle, each has exactly its original's probability. That supposes that the parent has no decay twice, which only an import could cause.
- It adds nothing but mirrors, with their originals' probabilities, and never repeats a decay. Every decay that was there keeps its id and its products. Only a mirror's probability changes, and none does if the parent is its own antiparticle.
- A plan passes its check if and only if the antiparticle's decays then add up to at most 1, and each added one conserves charge and has two or more products and an unstable parent. The quotas are only tested.
- The decays that count as `changed` are just those whose probability differs.

**Routes**
- Each listed route begins at the starting particle and is made of the table's decays. It ends only in particles that are left whole, and none of those decays on the way.
- Each match's visible ends are exactly the particles asked for, each lookalike's are those and its undetected particle, and neither is below the cutoff.
- No route is listed twice, even with its products in another order.
- Every match or lookalike whose true probability reaches the cutoff is listed, with exactly that probability. So dropping a branch early never costs one, and nor do invisible particles.

**Detectors**
- A detector leaves whole just the particles that it lists, apart from the starting kind, and its invisible ones are just those with 0.
- A route's `seen` is exactly its probability times the chance that just the particles asked for are detected, and is never more than its probability.
- A route's `invisible` has just its invisible ends, once for each copy.
- Working out what's seen loses no route, repeats none and changes no probability.

**The remainder**
- A search's matches, lookalikes, other outcomes and remainder add up to exactly 1, with or without a detector, and each total is the sum of its parts.
- `other`, and each particle in `missing_from`, is never above its true probability, and falls short of it by at most `below_cutoff`.
- A branch is counted as `other` only if it's neither a match nor a lookalike, and couldn't become one however the particles that aren't left whole go on to decay, even in ways that the table lacks.
- A branch is dropped early only if it's under the cutoff with all of its orderings counted. With a cutoff of 0, `below_cutoff` is 0.

In the code, a true probability is `chance` in src/search_spec.stet, and the chance of being detected is `chance_to_see` in src/detector_spec.stet. The lemmas are in src/proofs/, and cutoff.stet there begins with the argument for the cutoff. The promise of what's counted as `other` rests on the lemma `other_stays_other`, and that of a route in another order on `reorderings_are_equal`.

## What's tested, or checked as it runs
These aren't proved. `stet test --scripts` runs the tests, and `stet prove` checks the proofs above.
- That a route's true probability is the product of its decays' probabilities, added up over its orderings, is tested against a plain model that writes out every ordering. Its generated tables have up to eight products in a decay, and 17 final particles. Those with invisible particles are smaller, and have no circles, which have examples of their own.
- That the remainder covers all that the listed routes missed follows from the proofs above, but isn't a claim of its own. It's tested by hiding some of a table's decays from a search.
- That a search within the limits gets an answer, that its lists are in order, and that `missing_from` names a particle once, are tested.
- Loading and saving rows, reading a table and its detector as of one moment, looking up a request's names, expected counts and writing the reply are tested, and so are roles, tokens that end during a request, retries and curators who write at the same time.
- That a list applies or refuses each parameter, that a `count` is read exactly however it's written, and that a mirror changes only the particle in `onto`, are tested.
- Mirroring is also tested against a plain model. That a request saves all of its mirrors or none, and that no search sees only some, is tested with simulated faults and races.
- Postgres checks charge, the two products and each particle's total again at every commit, whoever writes. It doesn't refuse a repeated decay, so after an import by SQL that has one, the table's searches get 409 `duplicate_decay` until a copy is removed.
- test/largest.py runs the fullest table and the widest searches through the built program, while another curator writes, and test/largest_detectors.py and test/largest_mirrors.py do so for detectors and mirrors. They need Python and `psql`.
- test/new_tables.py times the lists and searches of a table that Postgres hasn't analyzed. slow/new_table.py lists one on a server that was filled through the API, and is run by hand.
