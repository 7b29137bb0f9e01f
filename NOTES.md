# Notes

## Rules that must always hold
1. An operation that's marked exact gives me the true integer result, for any operands of its widths,
   signed or unsigned, up to the very top of each range.
2. An approximate operation is never further off than its stated error. That error was checked on
   every input, and is one that I said I'd accept.
3. An approximate quotient fits in a signed byte whenever the true one does.
4. An operand that's too wide, a negative number for an unsigned operand, or a divisor of zero is
   refused. It never gets a wrong answer.
5. My plan fits in my spare memory. Its tables do, with a shared table counted once, and if I made it
   for an address, it always has an image there that does too.
6. No offered combination that fits in that way is cheaper than my plan.
7. Declaring an operand unsigned never gives me a slower plan than declaring it signed and one bit
   wider, whatever my other needs, memory and prices.
8. My runs add up to my plan's bytes, and its operations read no other tables. The entry that they use
   is the low byte, plus 256 times the high byte if it has one.
9. With the bytes that I'm given, placed as README.md says, no call takes more lookups, additions or
   shifts than my plan says, even to find an entry.
10. With an image copied to my address, each of my plan's runs is there whole, at the address that I'm
    given for it, and no two overlap.

## Other rules
- A plan remembers the spare memory that it was made for, but not the address. So plans for two sizes
  are never `==`, though plans for two addresses can be. To see whether two plans chose the same,
  compare their `choices`.
- A need that's never called gets no table of its own, but may use one that's there for another need.
- An operand that doesn't fill its bytes gets no smaller table. But its width as given decides which
  operands are accepted, and which inputs an error is checked on.
- A result is negated only when just one operand is negative. A price has no negation that can't
  happen.
- A carry is a flag, so an unsigned operand that fills its bytes takes no extra step for one.
- A product by shifting goes through the bits of the operand with fewer bytes, or else of the second,
  whichever of them is unsigned.
- In an image, a table's low run comes before its high one, and an empty run is left out. Squares of
  either kind go with their upper table: low, upper low, high, upper high.
- The gap before an image's first run counts against my spare memory, like those between its runs.
- No newline follows the last line of a printed image.
