# lookupmath

A Stet package that builds multiplication, squaring and division from byte additions and small
tables, for a handheld with no multiply instruction. SPEC.md says what it's for.
