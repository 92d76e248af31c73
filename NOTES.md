# Notes

## Open questions about the spec
None.

## Rules that must always hold
1. No decay in a table gains or loses electric charge.
2. A particle's decays never add up to more than certainty.
3. No probability is lost or counted twice: a search's matches, lookalikes, other outcomes and remainder add up to exactly 1, with or without a detector.
4. A route is listed once, with the whole probability of all its orderings, if and only if that reaches the cutoff. Invisible particles never cost me one.
5. A match's visible ends are exactly the particles that I asked for, and a lookalike's are those and one more. Without a detector, every end is visible.
6. Only members read the tables and their detectors, only curators change them, and only admins manage accounts. Once a token has been replaced, or its account removed, nothing more is saved with it, even by a request that began earlier.
7. A listed route begins at my starting particle, and is made of the table's decays.
8. The remainder is the most that the listed routes could have missed, however the table's gaps are filled in. Nothing that could still become a match or a lookalike is counted as `other`.
9. A particle has one decay for each set of products, in whatever order they're given. Rule 4 depends on this, so a table that was imported with a repeat isn't searched.
10. `seen` is exactly the chance that the route happens and my detector sees just the particles that I asked for. It never exceeds the route's probability.
11. Once I've mirrored a particle onto a different one, that one has the mirror of each of its decays, with exactly the same probability.
12. A request saves all of its mirrors or none, and no search sees only some of them.
13. A mirror is saved only if each of its particles has the opposite charge to the one that it mirrors.
14. A list never ignores a filter that I sent.
15. A `count` gives exactly the same answer however it's written, and is never rounded.

## Other rules
- One server is one collaboration. All of its members read every table, and any of its curators may change any table.
- Tables are written only through the API. The checks against other writers stay, and no more are added: Postgres keeps rules 1 and 2, and a search checks rule 9. So a decay that was imported twice is mirrored once, with the later copy's probability.
- Every copy of a particle that's named in `final` or `undecayed` is left whole, even the starting particle. So a search for `pi0 gamma gamma` counts `D0 -> pi0 [pi0 -> gamma gamma]` as `other`.
- A particle that the search's detector lists is left whole too, unless it's of the starting particle's kind.
- An unstable particle can be the undetected one only when it's left whole. A `pi0` that goes on to two photons counts as two.
- A branch that's ruled out counts as `other`, however unlikely it is and whatever the table lacks below it. It's ruled out once it has two particles too many, or has ended without one that's wanted. If the detector has an invisible particle that's left whole, only visible ends that are left whole count as too many.
- A branch is never ruled out because of what the table's decays always give. With an invisible particle, anything that's still to decay is taken to be able to vanish. So a table with `A -> A A` can be too wide at a low cutoff, even if A never gives anything invisible.
- A decay has at least two products, so mixing such as K0 to K0S is entered as a decay straight to K0S. There are no masses, so a table may go round in circles.
- A decay's probability is above 0. A cutoff has up to 18 decimal places.
- A charge is a whole number of thirds, from -1000 to 1000. It can't be changed: remove the particle and add it again. An antiparticle is added like any other particle, and the table doesn't record whose it is.
- A mirror is a copy. Revising or removing a decay leaves its mirror alone, and mirroring again never removes one.
- Mirrors are judged by the table that they'd leave, so one may take the probability that another gives up in the same request. Only those that are added count toward a quota, and a parent with no decays gives 0 and 0 even if its antiparticle is stable.
- An added mirror lists its products in the order of the decay that it's from. `pairs` has to be sent, but may be empty. `unpaired_particle` names the parent if it can, and otherwise the first such product of the parent's oldest decay that has one.
- A particle can't be removed while a decay names it or a detector lists it, or be stable while it has decays. An unstable one with none is all missing.
- A particle's name has 1 to 40 bytes, with no space, square bracket or `->`. Names are compared byte for byte.
- A lookalike's expected count is how often its route happens. Only its `seen` is scaled by the chance of missing the particle.
- A route's particles decay one at a time, in an order that goes by their names. Renaming them can move probability among `other`, `missing` and `below_cutoff`, or change whether a search is too wide, but never changes which routes are found, or their probabilities.
- There's room for 1,000 tables. Each holds 2,000 particles, 100 detectors and 20,000 decays, with 2,000 for one parent. A detector may list every particle. A decay has up to 32 products, and a search up to 32 final particles.
- A search that would list over 10,000 routes, hold over 50,000 at once or do more than a few seconds' work gets 422 `too_wide`, and never part of an answer. So does one that would have to decay a particle on a route that already has over 33 ends, invisible ones included.
- The widest search needs a few hundred megabytes. Several at once can get 429, 503, 504 or 507 on a server that's short of time or memory.
- A request's body has up to 64 KiB, or 1 MiB for a detector. So a mirror has room for about 740 `pairs` of the longest names.
- A detector's unknown particle is reported in a `field` such as `efficiencies.K-`. A search's `detector` that no detector could be called, such as an empty one, gets 400.
- A list's bad parameter gets 400 even if there's no such table. Routes that aren't lists ignore a query string.
- Searches aren't saved, and nor are a table's earlier values.
- Account 1 is the admin whose token is ADMIN_TOKEN. It can't be removed, or given another token.
- One account's writes take turns, except for account 1's. A read that has begun when its token ends may finish.
- A new table is listed and searched about as quickly as an old one, whatever else the server holds, with nobody tending the database by hand.
- The largest mirror takes about four seconds, and several times that if others are writing. Writes to any table may then wait for it, for up to 15 seconds.
- Removing a table ignores an `idempotency-key`, so a retry gets 404. The fullest takes about ten seconds, and writes to it wait.
