# Reviews

## 2027-01-08, at cc7f3b6
I looked where the review below didn't, and found one more bug, which is slowness with facts. No rule
accepted a wrong case. The code hasn't changed, so that review's two bugs are still open.

Every condition below costs 1, and the times are from `stet build`.

### Bug
**With facts, a table of 30 columns takes minutes if its lines leave most of them open.**
- Input: the 30 columns [`q00 yes`, `q00 no`] to [`q29 yes`, `q29 no`], and 10,000 lines that each
  name eight of them. This Python draws the lines:

      r = random.Random(1)
      [[f"q{c:02} {r.choice(['yes', 'no'])}" for c in r.sample(range(30), 8)] for _ in range(10000)]

- Right answer: a rule within seconds. `factor` takes 1.5 s, and the search may give up on what's
  too hard. README.md only warns about "hundreds of columns", and gives 22 s for 5,000 lines over
  1,200 of them.
- What it did: it returned the very rule that `factor` does, after 277 s. The first 5,000 lines took
  79 s, against 0.7 s. Lines from decision trees are as slow: 7,625 leaves of 50 drawn trees, nine
  levels deep over those columns, took 186 s, against 1.4 s, for a rule that's 13% cheaper.

### For the owner to decide
README.md allows each of these, but they could hurt a user. In a list such as `ab ac`, each letter
is a condition and each word is a line.
- **May facts leave "a or (a and e)" in a rule?** The lines `ab ac ae bce bdf bef cef def`, with the
  scales [c, d, a] and [e, b], give `a or (a and e) or (e and at least 2 of (b, c, f))`. A reviewer
  sees an absorbed line, which SPEC.md says the package removes. It's rare: I saw eight such rules.
- **May an "or" keep a common factor in plain sight?** That's rare too. The lines `ab ae ag be df dg`,
  with the scale [g, e, f], give `(a and g) or (d and g) or at least 2 of (a, b, e)`. Without facts,
  the rule for `abcf abdg abeg abfg adeg adeh adgh bcdf bcef bdfh bdgh cdef cdfh` has
  `(a and e) or (a and g)` in it.
- **Should "from one country to any other" come out shorter?** Take the lines [from i, to j], for all
  i and j that differ. With 27 countries the rule costs 582. Halving the countries again and again
  gives one that costs 260. With 200 countries it's 30,293 against 3,088, and `factor` takes 168 s.
- **Should the caller be told when the search gives up?** Draw lines as above, but 500 of them, each
  naming three of 80 columns. They accept every possible case, but with the columns as facts the rule
  names 1,013 conditions, so a reviewer can't see that it lets everyone in. Such tables of 400 lines
  over 60 columns did give `always`.
- **Should a failure's message escape its text?** `ListedTwice` prints a condition's line feed and
  its terminal escape codes as they are, where every printed rule escapes them.

### What else I tried
All through a caller outside the project, and with no other failure.
- 8,000 known policies, spelled out over columns, and half of them over a scale too. Each rule agreed
  with its policy on every possible case. 7% cost more than the policy, by up to 2.4 times.
- Over three million small tables, with and without facts, some at zero or the highest costs. I
  searched their rules for needless groups, repeated or absorbed parts, and factors left in.
- Conditions that are Bools, tuples, negative numbers, or variants that hold money or durations.
  Facts with no lines, an empty line or a blank value. A `cost_of` that prints what it's asked.
- About 200 large tables, for time: weighted scorecards, full exports with a few lines missing,
  overlapping products, several scales, and postal codes by county. The slowest took 46 s.
- Adding the package to a new project, where `stet prove deps` passes.

## 2027-01-07, at 92a9b4d
I found two bugs, both in `factor_with_facts` on large tables. No rule accepted a wrong case.

### Bugs
Every condition costs 1, and the times are from `stet build`.

**1. A long list from one large column takes nearly two minutes.**
- Input: a column of the 41,000 postal codes `00000` to `40999`, and 40,000 lines of one code each,
  `[00000]` to `[39999]`. README.md tells the user to list every value of a column.
- Right answer: "any of" those 40,000 codes, within seconds. `factor` returns it in 36 ms, and the
  fact leaves nothing to take out. README.md warns about many columns, but not about one large one.
- What it did: it returned that very rule after 105 s. The first 10,000 lines took 7.6 s, and the
  first 5,000 took 2.1 s.

**2. A needless line stays, in a table where README.md says that it never does.**
- Input: 15 columns, which are [`a`, `not a`], [`b`, `not b`], and [`q01 yes`, `q01 no`] to
  [`q13 yes`, `q13 no`]. The 16,384 lines are the combinations of all 15 that have `a` and at least
  seven yeses, or `b` and at least seven noes.
- Right answer: `(a and at least 7 of (q01 yes, …)) or (b and at least 7 of (q01 no, …))`, at a cost
  of 28. "What the search can miss" says that a line never stays for being too hard to work out "if
  every line has a value from each column that the lines use", and each of these has. Such tables
  with 3, 5, 7 and 9 to 12 questions do come back in this form.
- What it did: it took 42 s to return
  `(b and at least 7 of (q01 no, …)) or (a and (b or at least 7 of (q01 yes, …)))`, at a cost of 29.
  That accepts the right cases, but shows a reviewer a third way to qualify, "a and b", which the
  other two cover. So does the table with 14 questions, after 140 s.

### For the owner to decide
README.md or NOTES.md allows each of these, but they could hurt a user.
- **Should more Unicode be quoted?** U+2028 and U+0085, which some viewers show as line breaks, print
  bare in all three forms, as does the control character U+009B. So does a no-break space, which is
  common in exports. With one after its comma, the lines [`a, b`] and [`c`] give `any of: a, b, c`.
  With two around its "or", the line [`a or b`, `c`] gives `a or b and c`.
- **Should texts that look the same be refused?** `Köln` with ö as one code point, and as two, gives
  `Köln or Köln`, and no `SameText`.
- **Should `outline()` quote a text like `any of: a, b`?** NOTES.md asks this too. That one condition
  prints just as the short outline prints the group, so a reviewer has to know which form they got.
- **Is a warning enough for a column that misses a value?** The lines [plus] and [pro], with the
  column [plus, pro], give `always`, which lets in anyone on a forgotten "basic".
- **Is a long chain of columns too slow?** Take 1,000 yes-or-no columns, where line n has n - 1 noes
  and then a yes. That took 314 s and 3.4 GB, where `factor` took 34 s. With 500 it took 23 s and
  450 MB. README.md only gives the time for 300.

### What else I tried
All through a caller outside the project, and with no failure. The drawn cases were checked against
models written from README.md and NOTES.md.
- 100,000 drawn tables with columns and scales, at tied, zero and highest costs: dead lines, columns
  that change no answer, each group's own parts, their order, and needless groups.
- 16,000 tables spelled out from a rule that names each of up to 28 conditions once, and 40,000 with
  a lone "any two of these four", against the plain answer.
- Both outlines of 10,000 rules whose texts resemble headings, commas, quotes and escapes, at every
  width under 80 and at the largest.
- Hand-built groups with one part or none, a rule 2,000 levels deep, and conditions that are records,
  variants, lists or texts of 5,000 bytes.
- About 70 large tables, for time: groups with lines missing, products, long scales, parity and
  majorities. Apart from those above, the slowest took 35 s.
