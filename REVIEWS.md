# Reviews

## 2027-01-08, at a1dae0b

**No bug found.** I added the package to a separate project, and checked its answers in Python.

- **Calls:** 18.9 million, over all 8,254 operations that can be declared, in several sizes of memory.
  Byte operations got every input, and wider ones their ends and some random values. All got operands
  just out of range, and the ends of an Int. Values, refusals and printed errors were right, and no call
  went over its limit or its price.
- **Plans:** 6,000 random ones, against a search of every combination of offers. They included no needs,
  0 or 2^32 - 1 calls, prices of 0 or 65,535, and 2^56 spare bytes. Planning took 1 s for 100,000 needs,
  and 8 s for 500,000.
- **Images:** 94 sets of tables, from every place in a page, near the last address and outside the
  addresses, against tables and a layout worked out separately. Bytes, addresses, printed lines and
  refusals all agreed.
- README.md's three examples print what it shows.

### For the owner to decide

README.md or NOTES.md allows each of these, but they could hurt a user. The worst is first.

1. **Planning for fewer bytes after `:too_large`, as README.md advises, refuses images that would fit.**
   The new image has to fit the smaller number, and not the real memory. This adds to the open question
   in NOTES.md. Should a maker be able to get the quickest image that fits?
   - Take README.md's first needs, with 1,024 spare bytes at $2010. The image of 1,136 bytes is refused.
     Planning for 767, 638 and 511 bytes gives images of 881, 752 and 624. All three would fit, but each
     is refused as "more than is spare". That leaves no tables, and 40,900 cycles where 23,750 would do.
     No size of plan gives an image there that has a table and is within 1,024 bytes.
   - It happens at the start of a page too. The demo's needs, with 1,024 bytes at $2000, end at 65,004
     cycles, though the plan of 53,262 has an image of exactly 1,024 bytes.
   - The first refusal is common. At $2000, the demo's needs get it for 1,419 of the 2,049 sizes of
     memory up to 2,048 bytes, including 1,024 and 2,048.
2. **An operand that doesn't fill its bytes is overpriced, so a slower method can win.** With
   `Prices { lookup: 4, addition: 3, shift: 2 }` and 4,096 bytes, `:multiply(16, 2)` gets 1,022 bytes of
   quarter squares. Over every input, their slowest call takes 80 cycles, and shifting's takes 69 with no
   tables. At README.md's sample prices of 8, 4 and 4, it's 128 against 124. Should a price go by the
   width as given?
3. **An approximate quotient can be too large for a signed byte when the true one isn't.** With
   `:divide(8, 8)` within 2 units and 256 bytes, 126 / 1 and 127 / 1 both give 128. Within 1 unit and 384
   bytes, 127 / 1 does. That's within the stated error, but a port that keeps the quotient in a signed
   byte would read -128. Should it stop at 127, or should README.md warn of it?

## 2027-01-09, at e08b314

**No bug found.** I looked where the review above didn't, again from a separate project.

- **A port:** I wrote the plain routines in Python with one-byte steps, knowing only a printed plan, its
  printed addresses and its image's bytes. Over 2,247 images and 1.06 million calls, with every method,
  it gave the same values and counts. The printed totals added up.
- **Other builds:** a release, `--dev`, `--min`, `--no-avx512`, JavaScript and Wasm all printed the same
  for those plans, images and calls. I ran nothing on Arm, a Mac or Windows.
- **Wide divisions:** all 17 billion inputs of 24 by 8 bits and of unsigned 16 by 16, with signed and
  unsigned divisors, by reciprocals and whole squares. Every quotient was right.
- **Misuse:** 864 calls with several faults at once, or none, got the answer or the refusal that
  README.md says. Invalid widths, sizes, tolerances and counts stopped the program, even when a Need was
  edited after it was made.
- **Ties:** in 3,000 plans with prices and calls of 0 to 2, reversing or doubling the needs changed no
  table, and a looser tolerance was never slower.
- **Callers:** 16 tasks shared a Calculator. A caller's own claims proved against the added package, under
  `must only panic explicitly`, and a false one didn't.
- README.md's table of methods agrees with the offers for bytes, and the benchmarks are no slower than
  it says.

### For the owner to decide

README.md and NOTES.md allow both of these. The three above are still open.

1. **"At most N cycles" leaves out moves and branches, and they can change which method is quickest.**
   The default prices are a 6502's, where an addition is 3 cycles, but loading and storing its byte makes
   it 9. With 400 bytes, `:divide(8, 8)` spends 385 on tables, for 100 cycles against shifting's 110.
   With `Prices { addition: 9 }`, those tables take 208 against shifting's 170. A maker who budgets a
   frame by the printed figure could overrun it. Should the printed plan say what it leaves out, or
   README.md advise putting moves into the prices?
2. **A wide division can get the slower method at the default prices, even with whole bytes.** With 640
   bytes, `:divide(unsigned(16), unsigned(16))` gets shifting, at 416 cycles for every call. Reciprocals
   and whole squares would fit, and over every input their slowest call takes 394 (62403 / 1), but
   they're priced at 424. So it is with a signed divisor (428 against 406), and for `:divide(24, 8)`
   (570 against 568). Is a loss of about 5% worth a closer price?
