# Notes

## Open questions
- **How far does "absorbs" go in rule 12?** It goes by the parts as they're written, as it does for
  lines. So `(b and e) or ((b or d) and (c or e))` may stay, though its first part adds nothing.
  Such a part showed in one of 800,000 drawn tables with facts.

## Rules that must always hold
1. The nested rule accepts exactly the cases that my lines accept. With facts, that goes for every
   possible case.
2. The nested rule never costs more to read than my lines did.
3. A condition that's in every one of my lines appears only once. With facts, it may not appear.
4. I get the same rule whatever order my lines, my facts and a column's values are in.
5. A line that only adds conditions to another line leaves no trace in the rule.
6. A lone "any two of these four" is never broken up for a rule that's no easier to read.
   - It's lone if, once the absorbed lines are dropped and the conditions that every line shares are
     set aside, what's left has all six pairs of exactly one set of four conditions.
   - The plain answer is then the shared conditions, and either that group or the rule that's
     returned for the other remaining lines alone.
   - The rule never costs more than the plain answer. It breaks up the group only if it's cheaper,
     or costs the same and names fewer conditions, each counted as often as it appears.
7. Factoring always ends, and only panics if it runs out of memory or stack, or a total overflows.
8. Whatever my conditions' texts are, each printed form of a returned rule reads back as that rule
   and no other, with every text exactly as it was. No text passes for part of the rule by any of
   the spaces that README.md lists, and none of its control characters is shown bare.
9. Facts never make the rule worse. I get the very rule that I'd get without them, unless the new
   one is cheaper, or costs the same and names fewer conditions, counting repeats.
10. In the short outline, a group that's put on one line never runs past the width.
11. A wider page never makes the short outline take more lines.
12. With or without facts, and at any depth, no part of an "or" is another of its parts with more
    required, and no part of an "and" is another of its parts with more allowed.

## Other rules
- No lines give the rule "never", which is an empty `any_of`. An empty line gives "always", which is
  an empty `all_of`. An empty group appears nowhere else.
- An "and" is never directly inside an "and", nor an "or" inside an "or", and no group has one part.
- "At least 1 of" is written as an "or", and "at least all of" as an "and".
- A group's shorter parts come first, which are those that name fewer conditions, whatever they
  cost. Ties go by the conditions' text, byte by byte, one condition after another. So the
  conditions that every line shares come first, though facts can put others among them.
- Conditions that cost nothing are still pulled out, since the number of conditions settles ties.
- A condition that is itself a rule goes by its own text, quotes and all. So one that prints as
  `"z or y"` comes before one that prints as `a`.
- With facts, a condition that only dead or absorbed lines have doesn't appear.
- If every line has a value from each column that the lines use, a column that never changes the
  answer isn't named.
- Among its own parts, no "or" has every value of a column, no "and" has two values of a column, and
  neither has two steps of a scale.
- If no fact names a condition in the lines, absorbed lines aside, the facts change nothing.
- Facts are refused for two conditions with the same text, then for a fact with fewer than two
  conditions, and then for a condition that's listed twice.
