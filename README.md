# factoring
Turns a long list of alternative condition sets into a compact nested rule. SPEC.md describes it.
