# Notes

## Open questions about the spec
- **Is "quickest" the worst case or the average?** The spec gives no spread of operands, so plans are
  priced by the worst case, which is what a frame's deadline needs.
- **Is it enough that a wide division's price is a safe bound?** By reciprocals, it's up to 7% above
  the slowest call at the default prices. So with 640 to 1,149 bytes, `:divide(24, 8)` is planned by
  shifting, at 570 cycles, though reciprocals never take more than 565. Pricing it by the slowest call
  that a search finds would mend that, but a plan's "at most" would then be tested and not proved.
- **What does a step cost?** The spec counts lookups and additions. Shifts are counted too, or plain
  shifting would look almost free. The caller may price all three. Moves, branches and tests of a
  flag or a bit aren't counted.
- **Should a narrow operand get a smaller table?** It doesn't. A 4-bit product needs 258 bytes to
  beat shifting, though it reads only the first 18, and a 9-bit one is priced as a 16-bit one.
- **Does code use the spare memory?** Only tables are charged to it, as the spec names no processor.
- **Must the host take each of the handheld's steps?** I took it that it needn't. A value has to come
  from the plan's method and tables, and never from the host's multiply or divide. Its counts have to
  be the handheld's, but may be worked out from the operands.

## Rules that must always hold
1. An operation that's marked exact gives me the true integer result, for any operands of its widths.
2. An approximate operation is never further off than its stated error. That error was checked on
   every input, and is one that I said I'd accept.
3. My plan's tables fit in my spare memory, with a shared table counted once, and its operations read
   no others. My runs add up to its bytes.
4. No offered combination that fits is cheaper than my plan.
5. With the bytes that I'm given, placed as README.md says, no call takes more lookups, additions or
   shifts than my plan says, even to find an entry.
6. An operand that's too wide, or a divisor of zero, is refused. It never gets a wrong answer.
7. An entry's low byte, plus 256 times its high byte if it has one, is the entry that the operations
   use.

## Other rules
- The plain routines read the very runs that a maker is given. The kernels may hold the same entries
  in any form.
- Among equally quick plans, the one with the fewest bytes of tables wins.
- A need that's never called gets no table of its own, but may use one that's there for another need.
- A need that's marked exact is offered only exact methods, even where its operands are so narrow that
  an approximate one happens never to err.
- A width is rounded up to whole bytes for its counts and tables. The width as given decides which
  operands are accepted, and which inputs an error is checked on.
