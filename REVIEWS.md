# Reviews

## 2027-01-09, at 98a036d
**One bug found.** It's slowness, and no answer was wrong.

### Bug: listing a new table's decays takes nine minutes, and can get 504
**Input.** This was all through the API, on Postgres 15 with its default settings, autovacuum included. Every particle is neutral, every probability is 0.0004, and each decay has 2 to 5 products, drawn at random from its table.
1. Add 100 tables, each with 600 unstable particles and 3,000 decays. It's quickest to add 300 decays of one parent, and mirror it onto nine others. Wait two minutes.
2. Add a table of 2,000 particles, and 20,000 decays spread over 1,000 parents.
3. Read `GET /tables/101/decays`, and follow `next` through its 40 pages.

**The right answer** is the list within seconds. The table is within NOTES.md's limits, and the server has a tenth of the tables that it has room for. A page of an older table took 0.01 s, and a search of the new one, which reads all of its decays, took 0.09 s.

**What the program did.** A page took 12 to 14 s, and the whole list took **546 s**. When ten analysts each asked for the first page at once, on four cores, **all ten got 504** after 30 s. It was no better 12 minutes after the last decay was added, or from a freshly started server. After `ANALYZE` by hand, the whole list took 0.34 s.

A new table of the same size as the older ones took 1.8 s a page. The last review saw 2 s a page and didn't count it, but it grows with the table, and waiting didn't end it.

### What else was tried
This went over HTTP to the built program, and looked where the last review didn't. None of it showed a bug.
- README.md's examples, as they're written.
- Upgrading a database from the first version (b4e8d7f), with three versions serving it at once. Then `pg_dump` and `pg_restore`, a new ADMIN_TOKEN, and starting the previous version again.
- Four curators who built, mirrored, searched and removed 610 tables, retrying under their keys. Meanwhile 2,473 database connections were cut at random, and the database was out of reach for ten seconds. Nothing was lost, saved twice or left behind.
- Exactly 10,000 routes of 64 ends, with names that all need escaping (a reply of 158 MB), and then 10,100. Also 48,400 finished routes that wait for one long one.
- Forty wide searches that were abandoned, and forty more at once. Other members' calls still took 0.02 s.
- One key used by two accounts, on two tables and across a replaced token. Combining and invisible characters, escaped repeats of a detector's key, and exponents that overflow.
- Searches, mirrors and removals in databases of several sizes, and just after a large table was removed.

### For the owner to decide
The last review's six cases still stand. These are smaller.
1. **An unknown query parameter is ignored,** though an unknown field in a body gets 400. So `GET /tables/1/decays?parent=D0` lists every parent's decays, as does an empty `?parent_id=`. A script that removes what's listed would empty the table.
2. **Names that look the same can be different particles.** Names are compared byte for byte, and may hold a byte order mark, a soft hyphen or a zero-width joiner. So a pasted name can add a second particle that looks just like the first.
3. **`GET /healthz` answers 200 while the database is out of reach.**

### Slow, but not counted as bugs
Both of these passed by themselves within a minute.
- A page of 100 new detectors of 2,000 particles each took 25 s, in a database that had one small table before. It then took 0.3 s.
- After all but a tiny table had been removed, adding 1,000 decays of one parent took 59 s, against 10 s in an emptied database.

## 2027-01-09, at 167ac7f
**No bug found.**

### What was tried
All of this went over HTTP to the built program, on Postgres 15.
- 5,157 searches of random tables, with and without detectors, and 1,200 random mirrors, against models written for this review. Routes, probabilities, `seen`, order, counts and refusals all agreed, including at a cutoff equal to a route's probability.
- Odd names (quotes, braces, `NULL`, Greek, NUL), the edges of each number, repeated and unknown fields, paging, and ids from another table.
- Strangers, each role, a replaced token, and retries under one key: at once, to a second copy of the server, and after `kill -9` during a mirror. Nothing was saved twice or in part.
- Eight curators at once, loading tables and making about 19,000 random changes and searches while tables were removed. There was no 5xx, and no repeated decay.
- The fullest table and detectors, filled through the API, and eight replies of 9,801 long routes at once.

### For the owner to decide
README.md or NOTES.md allows each of these, but each could hurt a user. The worst is first.
1. **A forgotten pair overwrites a measured value.** Have `D0 -> K- pi+` 0.0395 and `anti-D0 -> K- pi+` 0.00015, and mirror D0 with only `[["D0", "anti-D0"]]`. It answers `{"added": 0, "changed": 1}`, and the 0.00015 becomes 0.0395. Earlier values aren't kept, so it's lost. The pair `["K-", "pi-"]`, whose charges are equal, is accepted too. This is the open question in NOTES.md.
2. **Forgetting the parent's own pair changes the parent.** With only the K and pi pairs, mirroring D0 adds `D0 -> K+ pi-` with 0.0395, and the reply looks like the one that was wanted. Refusing charges that aren't opposite wouldn't catch this. Should the reply name the particle that was written to?
3. **The main background can be missing, with no sign of it in the remainder.** Have `D0 -> K- pi+` 0.04, `D0 -> K- pi+ pi0` 0.144, `pi0 -> gamma gamma` 1, and a detector that lists only gamma, with 0.5. A search for `K- pi+` has no lookalikes, and the 0.144 is `other`. Losing both photons would really add 0.036 to the signal's 0.04.
4. **A real route can be `other`.** With `D0 -> pi0 pi0` 0.1, a search for `pi0 gamma gamma` has no match and `other` is 0.1, since both pi0 are left whole.
5. **One invisible particle can make an easy search too wide.** In a table of 1,685 decays with no circles, a search for four particles took 0.09 s with a cutoff of 0. With an invisible nu it got `too_wide` at 1e-9, and an answer at 1e-6. And with `H -> x` and 16 Z, where Z gives two nu (0.3) or three (0.7), a search for x is told to "Raise the cutoff" even at 1.
6. **Mirroring hides an import's repeat.** Copies with 0.04 and 0.01 give one mirror with 0.01, and no warning. Removing the 0.01 copy wouldn't mend its mirror.

### Slow, but not counted as bugs
- Eight of the largest mirrors at once, while someone wrote to another table: four took 35 to 91 s, and four got 503 after 112 s and saved nothing. Alone, each took 2 to 4 s. Eight of 500 short decays all went through in 16 s.
- Of three copies of the largest mirror, sent at once under one key, two got its counts and one got 503.
- A curator who removed a large table and sent 40 more writes held up an analyst's search of another table for 5 s.
- A page of 500 decays took 2 s in a new table of 2,000 particles, in a database with 15 others of that size, which Postgres hadn't analyzed since.
