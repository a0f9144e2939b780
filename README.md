# factoring
A rule that's exported from a table often arrives as dozens of nearly identical *lines*. Each line
is a set of conditions, and a case is accepted if all the conditions of some line hold. This package
turns such lines into a compact nested rule that a person can review. It drops the *absorbed* lines,
which only add conditions to another, pulls out common factors, and spots groups such as "any two of
these four".

## Factoring a table
Add the package to your project with `stet add PATH/TO/THIS/FOLDER local/factoring`. Then put this
in src/main.stet, and run it with `stet run`.

```stet
import local/factoring

type Proof = adult | passport | license | utility_bill | bank_letter

const lines: List<List<Proof>> = [
  [:adult, :passport],
  [:adult, :passport, :license],
  [:adult, :license, :utility_bill],
  [:adult, :license, :bank_letter],
  [:adult, :utility_bill, :bank_letter],
]

fn main() {
  rule = factoring.factor(lines, _ => 1)  // Each condition costs 1 to read.
  Console.print("{rule}")
  Console.print(rule.short_outline(80))
}
```

It prints the rule on one line, and then as a short outline:

    adult and (passport or at least 2 of (bank_letter, license, utility_bill))
    all of:
    - adult
    - any of:
      - passport
      - at least 2 of: bank_letter, license, utility_bill

A condition can be of any type that can be a Map's key and can be printed, such as a variant, a
`data` record or a `Text`. No two may have the same text. demo/main.stet is a larger program, whose
conditions have their own wording and costs.

One rule is *easier to read* than another if it's cheaper, or if it costs the same and names fewer
conditions, counting repeats. The package searches for a rule that's easy to read in that sense.

| Call | What it does |
|-|-|
| `factor(lines, cost_of)` | It returns a `Rule`. `cost_of` gives each condition's reading cost, as a `u32`. |
| `factor_with_facts(lines, facts, cost_of)` | It does the same, given which conditions form a column or a scale. |
| `"{rule}"` | It gives the rule on one line. |
| `rule.outline()` | It gives the rule as an indented list, with a line for each condition. |
| `rule.short_outline(width)` | It does the same, but puts a group of single conditions on one line if that fits. |
| `rule.accepts(holds)` | It says whether the rule accepts the case in which `holds` says which conditions are true. |
| `rule.cost(cost_of)` | It adds up the conditions' costs, counting repeats. "And", "or" and "at least" cost nothing. |
| `rule.conditions()` | It lists the conditions in reading order, with any repeats. |

To walk a `Rule` yourself, match on `:condition(c)`, `:all_of(parts)`, `:any_of(parts)` and
`:at_least(needed, parts)`.

## Columns and scales
`factor` takes each condition as an independent yes or no. It never guesses that "over 65" implies
"over 18", or that "not a member" is the opposite of "member". So an export that spells out every
combination of its columns leaves parts like "(annual or monthly)" in the rule. `factor_with_facts`
takes facts that let it leave those out:
- A `:column` lists its values. Exactly one of them holds.
- A `:scale` lists its steps from lowest to highest. Each implies all the lower ones, and it may be
  that none holds.

**A column must list every value, including those that no line accepts.** If a cell can be blank,
list a value for that too. The rule only has to agree with the lines on the *possible* cases, which
are those that keep every fact, so it may accept anyone whose value you left out.

```stet
import local/factoring { Fact }

const facts: List<Fact<Text>> = [
  :column(["basic", "plus", "pro"]),
  :column(["annual", "monthly"]),
  :scale(["over 18", "over 21", "over 65"]),
]

const lines: List<List<Text>> = [
  ["pro", "annual"],
  ["pro", "monthly"],
  ["plus", "annual", "over 18"],
  ["plus", "monthly", "over 18", "over 65"],
]

fn main() {
  rule = factoring.factor_with_facts(lines, facts, _ => 1)
  Console.print("{rule}")
}
```

This prints:

    pro or (plus and (over 65 or (annual and over 18)))

Leave "basic" out of that column, and the rule no longer asks for "plus". It then accepts anyone on
basic who's over 65.

## Limits
- **The rule is short, but not always the cheapest possible,** because the search is greedy.
- **An "or" can keep a common factor in plain sight,** though that's rare. With a letter for each
  condition, the lines `ab ae ag be df dg` and the scale [g, e, f] give
  `(a and g) or (d and g) or at least 2 of (a, b, e)`. It can happen without facts too.
- **You aren't told when the search with facts gives up.** The rule is still right, but it may be
  far longer than it needs to be. Lines that accept every possible case may not come back as
  `always`.
- **A failure's message shows its text unescaped,** with any line feeds or terminal codes that the
  condition has. Only a printed rule escapes those.

## What's proved
These hold for `factor`:
- The rule accepts exactly the cases that the lines accept.
- The rule never costs more to read than the lines, as they were passed in.
- A condition that's in every line appears exactly once, and one that's in no line doesn't appear.
- The order of the lines doesn't affect the result. Nor does the order inside a line, or repeating a
  line or a condition.
- Absorbed lines leave no trace. Adding some gives the very same rule, and a condition that only
  they have never appears.
- It fails exactly when the table of failures below says.
- It always ends. That's checked on every call: it skips any step that wouldn't leave less to
  factor.
- It can't panic, except by running out of memory or stack, or if a total overflows.

These hold for `factor_with_facts`:
- The rule and the lines give the same answer on every possible case.
- You get the very rule that `factor` returns, unless the new one is easier to read. That's checked
  on every call, by comparing the two.
- A condition that's in every line appears once at most, and one that's in no line doesn't appear.
- Absorbed lines leave no trace in the rule. Nor does the order of the lines, of the facts or of a
  column's values affect it.
- It fails exactly when the table of failures says, and with that kind of failure.
- It always ends, and can only panic in the ways that `factor` can.

These hold for any rule, including one that you build by hand:
- `accepts`, `cost` and `conditions` do what the table of calls says.
- A wider page never makes the short outline take more lines.
- A group that the short outline puts on one line never runs past the width. That's checked on every
  call, by measuring the line. That the line is then printed just as it was measured is only tested.
- The one-line form never has a line feed or any other control character, as listed below. What's
  proved is that quoting leaves none in any text, and that the rule's own words add none. That each
  condition's text goes through the quoting is only tested.
- These calls and all three ways of printing always end. They can't panic, except by running out of
  memory or stack, or if the total in `cost` overflows.

All these proofs have limits:
- What they say about a result only applies if the call returns one.
- They cover any lines and costs, but not every type of condition. Factoring, `short_outline` and
  the one-line form are proved for a sample type that can have any text (proved.stet). A rule's
  other calls are proved for `Int`.
- They assume that a condition's cost and text are the same each time that they're asked for, and
  that your code for those ends and doesn't panic.

## What's only tested
The proofs hold whatever the search proposes, so they don't say that the rule is short. Tests check
these things:
- Common factors and at-least groups are found, and none is skipped to make `factor` end.
- If some rule for the lines names each condition only once, `factor` returns such a rule.
- The rules below on absorbed parts, lone groups and what facts take out all hold. For facts, drawn
  tables of ten conditions are tried on every possible case.
- A group's parts are in order, and no group is needless, as NOTES.md says.
- `cost_of` is asked about each condition once at most, and never about one that no line has.
- A failure gives the right text.
- Each printed form reads back as the same rule, whatever its conditions' texts are. That includes
  which texts are quoted and how, and that each condition takes one line of `outline()`.
- The short outline is laid out as described below. Generated rules are compared with a simple model
  at every width under 100.
- The search with facts gives up as described below. Small drawn tables that spell out their columns
  are tried with any budget, and slow/two_majorities.sh, which is run by hand, tries a large one.
- Totals don't overflow. They're checked at run time, and tested with the highest costs. A cost only
  overflows if it counts over two billion conditions.
- The stack is deep enough for a rule of 200 levels. A table needs about n² / 8 conditions, counting
  repeats, to nest n levels deep.
- Tables with a large column, or many open ones, take 10 s at most (test/large_tables.sh). The proof
  that factoring ends sets no limit.
- For tables of six shapes, `factor` needs at most a megabyte, and a kilobyte more for each
  condition in each line. No test limits the memory that facts take.

## The fine print
### Failures
A call fails with the first of these that applies. `factor` can only fail with the first.

| Failure | When |
|-|-|
| `SameText { text }` | Two different conditions in the lines or the facts have the same text, even if one is only in an absorbed line. |
| `ShortFact {}` | A fact lists fewer than two conditions. |
| `ListedTwice { text }` | A condition is listed twice, in one fact or in two. If several are, `text` is the first in byte order. |

Conditions are put in order by their own text, before any quoting, which is why those must differ.

### Absorbed parts
With or without facts, no "or" or "and" has a part that another of its parts absorbs, as in
`a or (a and e)` or `a and (a or e)`. That goes for any depth, and `a` may be a group.

"Absorbs" goes by the parts as they're written, as it does for lines. So
`(b and e) or ((b or d) and (c or e))` may stay, though its first part adds nothing.

### Lone groups
Drop the absorbed lines, and set aside the conditions that every line shares. If what's left has all
six pairs of exactly one set of four conditions, those are a *lone* "any two of these four". The
*plain answer* is then the shared conditions, and either that group or the rule returned for the
other remaining lines alone.

The result never costs more than the plain answer. It breaks up the group only if it's easier to
read than that. For example, if a, b and c each also qualify together with x, you get
`at least 2 of (a, b, c, d or x)`.

Larger groups, tables with several groups, and a group whose lines need a condition that other lines
don't, have no such guarantee. The search looks for them, but may break one up for a dearer rule.

### What facts take out
A line needn't name a condition if, without it, the line accepts no possible case that the table
rejects. A line isn't needed if the others accept all its possible cases. The search uses both, and
promises this much, even where it gives up:
- A line is *dead* if it has two values of one column, or if another line accepts all its possible
  cases and more. A condition that only dead or absorbed lines have doesn't appear.
- If every line has a value from each column that your lines use, a column that never changes the
  answer isn't named.
- Among its own parts, no "or" has every value of a column, no "and" has two values of a column, and
  neither has two steps of a scale.
- If no fact names a condition in your lines, absorbed lines aside, the facts change nothing.

It shortens the lines and factors them afresh. It also prunes the rule that `factor` returns, and
keeps whichever is easier to read. So it can miss these:
- **A better way to shorten the lines.** It drops the dearest values and lines first, and never goes
  back to see whether another choice would have factored better.
- **A product or a group that takes an impossible line to complete.** It uses such a line if your
  table has it, but never makes one up. So [basic, trial], [staff, pro] and [staff, trial] only give
  `(basic or staff) and (pro or trial)` if [basic, pro] is there too.
- **The best of both rules.** If the pruned one wins, it can keep a condition that the other lost.

### When the search gives up
With facts, the search asks a question about each line, and about each of its values. If it gives up
on one, that line or value stays. It gives up:
- on a question that has looked at as many lines as the table has lines and conditions, and 10,000
  more; and
- on all the remaining questions, once they've looked at 150 million lines between them. That takes
  a second or two, and a few thousand lines that leave most columns open can reach it.

It never gives up if every line has a value from each column that the lines use. It counts lines and
not time, so the same input always gives the same rule.

### The short outline
A group is *plain* if it has at least one part, and all its parts are single conditions. It goes on
one line if that line is no longer than the width, counting its indent, its dash and any quotes. A
character is one Unicode code point, and the width may be 0.

All else is laid out as in `outline()`, including a plain group that doesn't fit. Nothing is wrapped
or cut short, so a heading or a single condition may run past the width. There's no final line feed.

### When a text is quoted
A condition's text is quoted where it could pass for part of the rule, or for another text, as in
`"citizen or resident" and over 18`. Every printed form quotes a text that:
- is empty, or is exactly `always` or `never`;
- begins with a space or a double quote;
- ends with a space or a colon; or
- has a control character, which here means U+0000 to U+001F, U+007F to U+009F, U+2028 or U+2029.

The one-line form also quotes a text that has:
- a comma, a parenthesis or a double quote anywhere; or
- the word `and`, `or` or `and/or`, in any mix of capital and small letters. A word is what stands
  between spaces or the ends of the text.

The short outline also quotes a text that:
- has a comma followed by a space, in a group that's on one line, as in
  `any of: "diabetes, type 2", smoker`; or
- begins with `all of:`, `any of:` or `at least N of:` and then a space, on a line of its own, as in
  `- "any of: a, b"`. N is any run of digits. This goes for every width.

Wherever these rules speak of a space, even inside a heading, these count too: U+00A0, U+1680,
U+2000 to U+200A, U+202F, U+205F and U+3000. Each still prints as it is.

Every other text prints as it is. All this also goes for a rule that's a single condition, and for
one that you build by hand.

**Quoting doesn't show all that's hidden.** Other invisible characters, such as a zero-width space
or a mark that changes the direction of text, stay as they are. So do different texts that look
alike, such as `Köln` with its ö as one code point and as two.

Inside the quotes, a double quote is written `\"`, a backslash `\\`, a line feed `\n`, a carriage
return `\r` and a tab `\t`. U+2028 and U+2029 are `\u2028` and `\u2029`. Any other control character
is `\x` and two small hexadecimal digits, as in `\x1b` or `\x85`. All else is left as it is.

### Time and memory
These figures were measured by hand. Without facts, a table of 60 lines takes about 2 ms, and one of
1,000 short lines up to a second or two. Time grows roughly with the square of the size: random
tables of 5,000 lines took up to 10 s, and 5,000 overlapping runs of ten conditions took 36 s. Very
long lines cost more: 1,000 lines of up to 1,000 conditions, which nest 2,000 levels deep, took 20 s
and 180 MB.

A table with a lone group takes about twice as long, since the other lines are also factored alone.
If those have a lone group in their turn, each such level adds another search.

Facts add to the time, as this table shows.

| Table | With facts | `factor` |
|-|-|-|
| 5,000 lines over six columns of five values | 0.8 s | 0.3 s |
| 40,000 lines, each one code from a column of 41,000 | 0.3 s | 0.03 s |
| 10,000 random lines that answer eight of 30 yes-or-no columns | 3.5 s | 1.5 s |
| 5,000 random lines that answer three of 1,200 such columns | 3.5 s | 2.4 s |
| A chain of 300 such columns, with lines of up to 300 values | 2 s | 0.4 s |

Memory is usually a few hundred bytes for each condition in each line. It grows faster than that if
short lines absorb most of a large group, or if lone groups are nested many levels deep.
Such tables took 23 MB for 5,000 lines, and 50 MB for 160 levels.

## Which files do what
factoring.stet is the only module that users import. Its calls go through these stages, and the last
three are only for facts.

| Stage | Files |
|-|-|
| Drop the absorbed lines, and number the conditions. | tables.stet, lines.stet |
| Choose what to pull out next. | search.stet, kernels.stet, groups.stet, line_index.stet |
| Divide by it, and build the rule. | nesting.stet, divisors.stet, division.stet, building.stet |
| Check the facts, and number them. | facts.stet, fact_index.stet |
| Shorten the lines. | shortening.stet, widening.stet, covering.stet, catalog.stet, budgets.stet |
| Prune and tidy the rules, and keep the best. | improving.stet, pruning.stet, tidying.stet, implication.stet, sameness.stet |

rules.stet and quoting.stet print a rule, and effort.stet says what "easier to read" means. Claims
that compare two calls are in proved.stet, and longer proofs are in proofs/. A module's tests are
beside it, and those of the whole package are in tests/, with the helpers that they share.
