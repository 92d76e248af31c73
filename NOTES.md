# Notes

## Open questions about the spec
None.

## Rules that must always hold
1. No decay in a table gains or loses electric charge.
2. A particle's decays never add up to more than certainty.
3. No probability is lost or counted twice: a search's matches, lookalikes, other outcomes and remainder add up to exactly 1, with or without a detector.
4. A route is listed once, with the whole probability of all its orderings, if and only if that reaches the cutoff. Invisible particles never cost me one.
5. A match's visible ends are exactly the particles that I asked for, and a lookalike's are those and one more. Without a detector, every end is visible.
6. Only members read the tables and their detectors, only curators change them, and only admins manage accounts. Once a token has been replaced, or its account removed, nothing more is saved with it, even by a request that began earlier.
7. A listed route begins at my starting particle, and is made of the table's decays.
8. The remainder is the most that the listed routes could have missed, however the table's gaps are filled in. Nothing that could still become a match or a lookalike is counted as `other`.
9. A particle has one decay for each set of products, in whatever order they're given. Rule 4 depends on this, so a table that was imported with a repeat isn't searched.
10. `seen` is exactly the chance that the route happens and my detector sees just the particles that I asked for. It never exceeds the route's probability.
11. Once I've mirrored a particle onto a different one, that one has the mirror of each of its decays, with exactly the same probability.
12. A request saves all of its mirrors or none, and no search sees only some of them.
13. A mirror is saved only if each of its particles has the opposite charge to the one that it mirrors.
14. A list never ignores a filter that I sent.
15. A `count` gives exactly the same answer however it's written, and is never rounded.

## Other rules

### Tables
- Tables are meant to be written only through the API, and their earlier values aren't kept.
- A table, a detector or an account has a name of 1 to 100 characters. A particle's has 1 to 40 bytes, with no space, square bracket or `->`. Names are compared byte for byte, so two that differ only by an invisible character are different particles.
- A charge is a whole number of thirds, from -1000 to 1000. It can't be changed: remove the particle and add it again.
- A particle can't be removed while a decay names it or a detector lists it, or be stable while it has decays. An unstable one with none is all missing.
- A decay's probability is above 0. Mixing, such as K0 to K0S, has too few products, so it's entered as a decay straight to K0S. There are no masses, so a table may go round in circles.

### Mirrors
- A mirror is a copy. An antiparticle is added like any other particle, and the table doesn't record whose it is. Revising or removing a decay leaves its mirror alone.
- An added mirror lists its products in the order of the decay that it's from. A decay that was imported twice is mirrored once, with the later copy's probability.
- Mirrors are judged by the table that they'd leave, so one may take the probability that another gives up in the same request. Only those that are added count toward a quota, and a parent with no decays gives 0 and 0 even if its antiparticle is stable.
- `pairs` has to be sent, but may be empty. `unpaired_particle` names the parent if it can, and otherwise the first such product of the parent's oldest decay that has one.

### Searches
- Naming a particle in `final` or `undecayed` leaves it whole even if it's the starting particle. Only a particle that's left whole can be the undetected one, so a `pi0` that goes on to two photons counts as two.
- A branch is ruled out once it has two particles too many, or has ended without one that's in `final`, and never because of what the table's decays always give. It then counts as `other`, however unlikely it is. If the detector has an invisible particle that's left whole, anything that's still to decay is taken to be able to vanish, and only visible ends that are left whole count as too many. So a table with `A -> A A` can then be too wide at a low cutoff, even if A never gives anything invisible.
- A route's particles decay one at a time, in an order that goes by their names. Renaming them can move probability among `other`, `missing` and `below_cutoff`, or change whether a search is too wide, but never changes which routes are found, or their probabilities.
- A cutoff has up to 18 decimal places. Searches aren't saved.

### Accounts and requests
- One server is one collaboration. All of its members read every table, and any of its curators may change any table.
- Account 1 is the admin whose token is ADMIN_TOKEN. It can't be removed, or given another token.
- One account's writes take turns, except for account 1's. A read that has begun when its token ends may finish.
- A detector's unknown particle is reported in a `field` such as `efficiencies.K-`. A search's `detector` that no detector could be called, such as an empty one, gets 400.
- A list's bad parameter gets 400 even if there's no such table. Any other request ignores a query string.
- Removing a table ignores an `idempotency-key`, so a retry gets 404.
- `/healthz` answers 200 even if the database is out of reach.

### Sizes and speed
- There's room for 1,000 tables. Each holds 2,000 particles, 100 detectors and 20,000 decays, with 2,000 for one parent. A detector may list every particle. A decay has up to 32 products, and a search up to 32 final particles.
- A request's body has up to 64 KiB, or 1 MiB for a detector. So a mirror has room for about 740 `pairs` of the longest names.
- A search that would list over 10,000 routes, hold over 50,000 at once, do more than a few seconds' work, or decay a particle on a route that already has over 33 ends (invisible ones included) gets 422 `too_wide`, and never part of an answer.
- The widest search needs a few hundred megabytes. Several at once can get 429, 503, 504 or 507 on a server that's short of time or memory.
- The largest mirror takes about four seconds, and several times that if others are writing. Writes to any table may then wait for it, for up to 15 seconds. Of several of the largest at once, some may get 503 and save nothing.
- Removing the fullest table takes about ten seconds, and writes to it wait.
- A new table is listed and searched about as quickly as an old one, whatever else the server holds, with nobody tending the database by hand.
