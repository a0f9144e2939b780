// Turns a long list of alternative condition sets into a compact nested rule.

pub module

import ./rules

pub type Rule<C: Owned> = rules.Rule<C>
