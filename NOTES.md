# Notes

## Open questions about the spec
None.

## Rules that must always hold
1. An operation that's marked exact gives me the true integer result, for any operands of its widths,
   signed or unsigned, up to the very top of each range.
2. An approximate operation is never further off than its stated error. That error was checked on
   every input, and is one that I said I'd accept.
3. My plan's tables fit in my spare memory, with a shared table counted once, and its operations read
   no others. My runs add up to its bytes.
4. No offered combination that fits is cheaper than my plan. If I gave an address, a combination fits
   when its image does there.
5. With the bytes that I'm given, placed as README.md says, no call takes more lookups, additions or
   shifts than my plan says, even to find an entry.
6. An operand that's too wide, or a divisor of zero, is refused. It never gets a wrong answer.
7. An entry's low byte, plus 256 times its high byte if it has one, is the entry that the operations
   use.
8. Declaring an operand unsigned never gives me a slower plan than declaring it signed and one bit
   wider, whatever my other needs, memory and prices.
9. A negative number is never taken for an unsigned operand.
10. With an image copied to my address, each of my plan's runs is there whole, at the address that I'm
    given for it.
11. No two runs of an image overlap.
12. A plan that I made for an address always has an image there, within my spare memory.
13. An approximate quotient fits in a signed byte whenever the true one does.

## Other rules
- Plans go by the worst case, and not the average.
- A proved bound is enough for a wide division's price, even where no call reaches it.
- Lookups, additions and shifts are counted. Moves, branches and tests of a flag or a bit aren't.
- Only tables are charged to the spare memory when a plan is chosen with no address. An image has to fit
  in it with its gaps, even the one before its first run.
- A plan remembers the spare memory that it was made for, so plans for two sizes are never `==`. To see
  whether they chose the same, compare their `choices`.
- An image has the runs in the order in which the plan lists its tables, low before high, with no empty
  ones. Squares of either kind go with their upper table: low, upper low, high, upper high.
- Each run begins at the first address, past the earlier runs, whose low byte is that of its table's
  first index. Gaps hold 255, and nothing follows the last run.
- An image that starts outside 0 to 65535, or has a byte past 65535, is refused for that, even if it's
  also too large for my spare memory. Spare memory that goes past 65535 is no reason to refuse one.
- No newline follows the last line of a printed image.
- The host may work out the counts, so long as they equal the plain routine's. A value comes from the
  plan's method and tables, and never from the host's multiply or divide.
- The plain routines read the very runs that a maker is given. The kernels may hold the same entries
  in any form.
- Among equally quick plans, the one with the fewest bytes of tables wins, whatever their images take.
- Where my plan with no address has an image at some address, planning for that address gives the same
  plan. It's `==`, as a plan doesn't remember an address.
- Planning for an address is refused only if that's outside 0 to 65535.
- A need that's never called gets no table of its own, but may use one that's there for another need.
- A need that's marked exact is offered only exact methods, even where its operands are so narrow that
  an approximate one happens never to err.
- A width is rounded up to whole bytes for its counts and tables, so a narrow operand gets no smaller
  table. The width as given decides which operands are accepted, and which inputs an error is checked
  on.
- An unsigned operand that leaves the top bit of its last byte clear takes no more tables or steps than
  a signed one of as many bytes.
- An unsigned operand is never negated, and a result is negated only when just one operand is negative.
  A price has no negation that can't happen.
- A carry is a flag, so an unsigned operand that fills its bytes takes no extra step for one.
- In a division of bytes, a divisor above 128 reads the reciprocal of 128, which is 2. That lookup is
  counted like any other.
- A product by shifting goes through the bits of the operand with fewer bytes, or else of the second,
  whichever of them is unsigned.
