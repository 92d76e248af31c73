# Reviews

## 2027-01-09, at 167ac7f
**No bug found.**

### What was tried
All of this went over HTTP to the built program, on Postgres 15.
- 5,157 searches of random tables, with and without detectors, and 1,200 random mirrors, against models written for this review. Routes, probabilities, `seen`, order, counts and refusals all agreed, including at a cutoff equal to a route's probability.
- Odd names (quotes, braces, `NULL`, Greek, NUL), the edges of each number, repeated and unknown fields, paging, and ids from another table.
- Strangers, each role, a replaced token, and retries under one key: at once, to a second copy of the server, and after `kill -9` during a mirror. Nothing was saved twice or in part.
- Eight curators at once, loading tables and making about 19,000 random changes and searches while tables were removed. There was no 5xx, and no repeated decay.
- The fullest table and detectors, filled through the API, and eight replies of 9,801 long routes at once.

### For the owner to decide
README.md or NOTES.md allows each of these, but each could hurt a user. The worst is first.
1. **A forgotten pair overwrites a measured value.** Have `D0 -> K- pi+` 0.0395 and `anti-D0 -> K- pi+` 0.00015, and mirror D0 with only `[["D0", "anti-D0"]]`. It answers `{"added": 0, "changed": 1}`, and the 0.00015 becomes 0.0395. Earlier values aren't kept, so it's lost. The pair `["K-", "pi-"]`, whose charges are equal, is accepted too. This is the open question in NOTES.md.
2. **Forgetting the parent's own pair changes the parent.** With only the K and pi pairs, mirroring D0 adds `D0 -> K+ pi-` with 0.0395, and the reply looks like the one that was wanted. Refusing charges that aren't opposite wouldn't catch this. Should the reply name the particle that was written to?
3. **The main background can be missing, with no sign of it in the remainder.** Have `D0 -> K- pi+` 0.04, `D0 -> K- pi+ pi0` 0.144, `pi0 -> gamma gamma` 1, and a detector that lists only gamma, with 0.5. A search for `K- pi+` has no lookalikes, and the 0.144 is `other`. Losing both photons would really add 0.036 to the signal's 0.04.
4. **A real route can be `other`.** With `D0 -> pi0 pi0` 0.1, a search for `pi0 gamma gamma` has no match and `other` is 0.1, since both pi0 are left whole.
5. **One invisible particle can make an easy search too wide.** In a table of 1,685 decays with no circles, a search for four particles took 0.09 s with a cutoff of 0. With an invisible nu it got `too_wide` at 1e-9, and an answer at 1e-6. And with `H -> x` and 16 Z, where Z gives two nu (0.3) or three (0.7), a search for x is told to "Raise the cutoff" even at 1.
6. **Mirroring hides an import's repeat.** Copies with 0.04 and 0.01 give one mirror with 0.01, and no warning. Removing the 0.01 copy wouldn't mend its mirror.

### Slow, but not counted as bugs
- Eight of the largest mirrors at once, while someone wrote to another table: four took 35 to 91 s, and four got 503 after 112 s and saved nothing. Alone, each took 2 to 4 s. Eight of 500 short decays all went through in 16 s.
- Of three copies of the largest mirror, sent at once under one key, two got its counts and one got 503.
- A curator who removed a large table and sent 40 more writes held up an analyst's search of another table for 5 s.
- A page of 500 decays took 2 s in a new table of 2,000 particles, in a database with 15 others of that size, which Postgres hadn't analyzed since.
