# Notes

## Rules that must always hold
1. The nested rule accepts exactly the cases that my lines accept. With facts, that goes for every
   possible case.
2. The nested rule never costs more to read than my lines did, and facts never make it worse. With
   facts I get the very rule that I'd get without them, unless the new one is easier to read. That
   means it's cheaper, or costs the same and names fewer conditions, counting repeats.
3. A condition that's in every one of my lines appears only once. With facts, it may not appear.
4. I get the same rule whatever order my lines, my facts and a column's values are in.
5. Nothing that's absorbed shows, with or without facts. A line that only adds conditions to another
   leaves no trace in the rule. At any depth, no part of an "or" is another of its parts with more
   required, and no part of an "and" is another of its parts with more allowed. This goes by the
   parts as they're written.
6. If my lines have a lone "any two of these four", the rule never costs more than the plain answer,
   and only breaks up the group if it's easier to read than that. README.md defines both terms.
7. Factoring always ends, and only panics if it runs out of memory or stack, or a total overflows.
8. Whatever my conditions' texts are, each printed form of a returned rule reads back as that rule
   and no other, with every text exactly as it was. No text passes for part of the rule by any of
   the spaces that README.md lists, and none of its control characters is shown bare.
9. In the short outline, a group that's put on one line never runs past the width, and a wider page
   never adds to the number of lines.

## Other rules
- No lines give the rule "never", which is an empty `any_of`. An empty line gives "always", which is
  an empty `all_of`.
- No group is needless. None inside a rule is empty, and none has one part. An "and" is never
  directly inside an "and", nor an "or" inside an "or". "At least 1 of" is written as an "or", and
  "at least all of" as an "and".
- A group's shorter parts come first, which are those that name fewer conditions, whatever they
  cost. Ties go by the conditions' own text, byte by byte, one condition after another. (If a
  condition is itself a rule, its own text includes any quotes that it prints.) The conditions that
  every line shares come first, though facts can put others among them.
- Conditions that cost nothing are still pulled out, since the number of conditions settles ties.
