# Notes

## Open questions about the spec
- **May the undetected particle be an unstable one?** Here a lookalike ends in the particles asked for and exactly one more. A `pi0` that the table takes on to two photons counts as two, unless the analyst lists it under `undecayed`. Neutrinos get no special treatment, so a route with two of them is found only by naming at least one.
- **Does the remainder hold probability that's known not to matter?** Here it doesn't. Once a branch can be neither a match nor a lookalike, it's counted as `other`, however unlikely it is and whatever the table lacks below it. So the remainder is the most that the listed routes could have missed.
- **Is there more than one collaboration?** Here one server is one collaboration. All of its members read every table, and any of its curators may change any table.

## Rules that must always hold
1. No decay in a table gains or loses electric charge.
2. A particle's decays never add up to more than certainty.
3. No probability is lost or counted twice: a search's matches, lookalikes, other outcomes and remainder add up to exactly 1.
4. A route is listed once, with the whole probability of all its orderings, if and only if that reaches the cutoff.
5. A match ends in exactly the particles that I asked for, and a lookalike in those and one more.
6. Only members read the tables, only curators change them, and only admins manage accounts.
