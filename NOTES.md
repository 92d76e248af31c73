# Notes

## Open questions about the spec
- **May the undetected particle be an unstable one?** Here a lookalike ends in the particles asked for and exactly one more. A `pi0` that the table takes on to two photons counts as two, unless the analyst lists it under `undecayed`. Neutrinos get no special treatment, so a route with two of them is found only by naming at least one.
- **Does the remainder hold probability that's known not to matter?** Here it doesn't. Once a branch has two particles too many, or has ended without one that's wanted, it's counted as `other`, however unlikely it is and whatever the table lacks below it. So the remainder is the most that the listed routes could have missed. It can also depend on names, which set the order of decays. Take `A -> B C`, where one product has no decays and the other rules the route out: the remainder is 1 if the first has the earlier name, and 0 if not. The alternative is to report every gap below every branch, which means following branches that can't match.
- **May one copy of a particle be detected whole while another decays?** Here it can't: every copy of a particle that's named in `final` or `undecayed` is left whole, and so is the starting particle. So a search for `pi0 gamma gamma` doesn't find `D0 -> pi0 [pi0 -> gamma gamma]`, and counts it as `other`. If it did, one event could be on several routes, and rule 3 would have to go.
- **Is there more than one collaboration?** Here one server is one collaboration. All of its members read every table, and any of its curators may change any table.
- **Will tables be imported by SQL?** The API has no bulk route, so they may be. Postgres keeps rules 1 and 2, but not rule 9, nor the limits on names, charges and sizes. A charge beyond 1000 makes its table's searches and list of particles fail with 500 until it's mended by SQL. The alternative is a bulk route, or constraints for all of those.

## Rules that must always hold
1. No decay in a table gains or loses electric charge.
2. A particle's decays never add up to more than certainty.
3. No probability is lost or counted twice: a search's matches, lookalikes, other outcomes and remainder add up to exactly 1.
4. A route is listed once, with the whole probability of all its orderings, if and only if that reaches the cutoff.
5. A match ends in exactly the particles that I asked for, and a lookalike in those and one more.
6. Only members read the tables, only curators change them, and only admins manage accounts. Once a token has been replaced, or its account removed, nothing more is saved with it, even by a request that began earlier.
7. A listed route begins at my starting particle, and is made of the table's decays.
8. The remainder is the most that the listed routes could have missed, however the table's gaps are filled in. Nothing that could still become a match or a lookalike is counted as `other`.
9. A particle has one decay for each set of products, in whatever order they're given. Rule 4 depends on this, so a table that was imported with a repeat isn't searched.

## Other rules
- A decay has at least two products, so mixing such as K0 to K0S is entered as a decay straight to K0S. There are no masses, so a table may go round in circles.
- A decay's probability is above 0. A cutoff has up to 18 decimal places, and `count` is a whole number with no exponent, so `1e6` is refused.
- A charge is a whole number of thirds, from -1000 to 1000. It can't be changed: remove the particle and add it again. Antiparticles and their decays are entered separately.
- A particle can't be removed while a decay names it, or be stable while it has decays. An unstable one with none is all missing.
- A particle's name has 1 to 40 bytes, with no space, square bracket or `->`. Names are compared byte for byte.
- A lookalike's expected count is how often its route happens. It isn't scaled by the chance of missing the particle.
- A route's particles decay one at a time, in an order that goes by their names. Renaming them can move probability among `other`, `missing` and `below_cutoff`, but never changes which routes are found, or their probabilities.
- There's room for 1,000 tables. Each holds 2,000 particles and 20,000 decays, with 2,000 for one parent. A decay has up to 32 products, and a search up to 32 final particles.
- A search that would list over 10,000 routes, hold over 50,000 at once or do more than a few seconds' work gets 422 `too_wide`, and never part of an answer.
- The widest search needs a few hundred megabytes. Several at once can get 429, 503, 504 or 507 on a server that's short of time or memory.
- Searches aren't saved, and nor are a table's earlier values.
- Account 1 is the admin whose token is ADMIN_TOKEN. It can't be removed, or given another token.
- One account's writes take turns, except for account 1's. A read that has begun when its token ends may finish.
- Removing a table ignores an `idempotency-key`, so a retry gets 404. The fullest takes about ten seconds, and writes to it wait.
