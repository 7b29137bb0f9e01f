# lookupmath

This Stet package is for the makers of a small handheld whose processor can't multiply or divide. Such
a processor has to work a bit at a time, by shifting and adding, which is slow. With a table of
squares, logarithms or reciprocals, it can look most of the answer up. A product of two bytes then
takes 40 cycles and not 110. But tables take memory, and there's seldom room for them all.

You list the products, squares and quotients that you need, how often each occurs, and the error that
you can accept. The package chooses the quickest methods whose tables fit your spare memory, and gives
you those tables as one block of bytes to copy to the handheld. It can also do the arithmetic on your
PC, with only additions, shifts and lookups, and count the steps that the handheld would take. It
doesn't write the handheld's code, so you port the methods that it chose.

## From your needs to an image

In an empty folder, start a program and add the package. The first time, adding it takes a few minutes,
as that checks the proof that the package can't panic.

```sh
stet new . tool empty
stet add PATH_TO_THIS_PACKAGE handheld/lookupmath
```

Put this in src/main.stet. It plans for a handheld that has 1,024 spare bytes at address $2010.

```stet
import handheld/lookupmath { Calculator, Need, Planner }
import io

fn main() {
  planner = Planner([
    Need { operation: :multiply(16, 8), calls: 200 },  // It's exact unless you give a tolerance.
    Need { operation: :divide(8, 8), calls: 50, tolerance: :units(2) },
  ])

  plan = planner.plan_at(spare_bytes: 1024, start: 0x2010)
  Console.print("{plan}")

  // A Calculator builds the plan's tables. Each call names its need by its position in the list.
  calculator = Calculator(plan)
  answer = calculator.multiply(need: 0, a: -1234, b: 56)
  Console.print("\n{answer.value} took {answer.counts}")

  image = calculator.image(start: 0x2010)
  io.save("tables.bin", image.bytes)
  Console.print("\n; tables.bin has {image.bytes.size} bytes\n{image}")
}
```

Allow it to write tables.bin, and run it.

```sh
stet needs --fix
stet run
```
```text
at most 23750 cycles, with 639 bytes of tables
  squares: 258 bytes
  upper_squares: 254 bytes
  byte_reciprocals: 127 bytes
  multiply 16 by 8 bits: whole squares, in 105 cycles (8 lookups, 21 additions, 2 shifts), exact
  divide 8 by 8 bits: rough reciprocals and whole squares, in 55 cycles (5 lookups, 10 additions, 1 shift), off by at most 1

-69104 took 8 lookups, 16 additions, 2 shifts

; tables.bin has 881 bytes
squares_low = $2100
upper_squares_low = $2181
squares_high = $2200
upper_squares_high = $2281
byte_reciprocals_low = $2302
```

The *plan* gives the cycles for all 250 calls, the tables that it chose, and each need's method.
tables.bin is the *image*, which you copy to $2010 as it is. Each table is in it as a *run* of low bytes
and, if its entries have two bytes, a run of high ones. The last lines give the runs' addresses, to
paste into your assembler.

For a larger example, run `stet run demo/main.stet` in this package's folder. It plans a racing game
for four sizes of memory.

## Needs

- An operation is `:multiply(a, b)`, `:square(a)` or `:divide(a, b)`, with widths of 1 to 32 bits,
  sign included. Results are Ints, so none overflows. Quotients are rounded toward zero.
- `calls` says how often it occurs, over any period that's the same for all of your needs.
- A tolerance is `:exact`, `:units(n)` or `:per_mille(n)`, measured from the true integer result.
- A call fails with a `Refusal` if there's no such need, the need is for some other operation, a
  divisor is 0, an unsigned operand is negative, or an operand is too wide. If several apply, you get
  the first of those.

An operand is signed unless its width is `unsigned(n)`. This example has some that are, and plans with
no address.

```stet
import handheld/lookupmath { Need, Planner, unsigned }

fn main() {
  planner = Planner([
    Need { operation: :multiply(16, unsigned(8)), calls: 200 },
    Need { operation: :divide(unsigned(8), unsigned(8)), calls: 50, tolerance: :units(1) },
  ])

  Console.print("{planner.plan(spare_bytes: 1200)}")
}
```
```text
at most 18500 cycles, with 1149 bytes of tables
  quarter_squares: 514 bytes
  upper_quarter_squares: 508 bytes
  byte_reciprocals: 127 bytes
  multiply 16 by unsigned 8 bits: quarter squares, in 83 cycles (8 lookups, 17 additions, 0 shifts), exact
  divide unsigned 8 by unsigned 8 bits: rough reciprocals and quarter squares, in 38 cycles (5 lookups, 6 additions, 0 shifts), off by at most 1
```

- `unsigned(n)` takes 0 to 2^n - 1, for n from 1 to 32. Either operand can be unsigned, whatever the
  other is. It's never negated, so you don't pay for a sign.
- You can't declare a product of two unsigned 32-bit operands, or the square of one, as it may not fit
  in an Int. `operation.fits_in_answer()` says whether an operation can be declared.
- To read a `Width` back, from a pattern or from `operation.operands()`, use its `bits()`,
  `is_unsigned()`, `least()` and `most()`. An unsigned one is an Int with a mark added, so don't do
  arithmetic on it. `operation.operand_bits()` gives just the bits.

## Plans and prices

Each method that's accurate enough for a need makes an *offer*, and a plan takes one offer for each
need. `planner.menus` has every offer that was weighed, and `plan.choices` has those that won.

- `plan_at(spare_bytes, start)` gives the quickest plan whose image fits at that address. A plan with no
  tables always fits, so it fails only for a start outside 0 to 65535, with `:outside_addresses`.
- `plan(spare_bytes)` gives the quickest plan whose tables fit, without the gaps that an image has.
- Among equally quick plans, both take the one with the fewest bytes of tables.
- Plans are priced by each method's slowest call, at 4 cycles a lookup, 3 an addition and 5 a shift,
  each of one byte. For your own, write `Planner(needs, Prices { lookup: 8, addition: 4, shift: 4 })`.
  Widths are first rounded up to whole bytes.
- **The cycles leave out moves, branches and tests of a flag or a bit,** so your handheld can take more
  than a plan's "at most". Put the loads and stores of each step into its price, as they can change which
  method wins. With 400 bytes, an exact `:divide(8, 8)` spends 385 on tables, for 100 cycles against
  shifting's 110. But on a 6502, an addition takes 9 cycles with the load and store of its byte. With
  `Prices { addition: 9 }`, those tables take 208 against shifting's 170, so the plan has none.
- An offer's `limit` has the most steps of each kind. In a wide division by reciprocals those come
  from different calls, so they may add up to more than its `cycles`.

## Images

- The runs are lined up with the 256-byte pages, so the low byte of an index is the low byte of its
  entry's address. Gaps hold 255. A plan with no tables has an empty image.
- `image.addresses` maps each of the plan's runs to its address, in order. A `Run` is named as it's
  printed, as in `image.addresses.get(:squares_low)`.
- `image` fails with an `ImageRefusal`. It's `:outside_addresses` if the start or any byte would be
  outside 0 to 65535, and otherwise `:too_large(bytes)` if the image is larger than `plan.spare_bytes`.
  It never fails at the address that you planned for.
- **A plan made with no address may have no image,** since `plan` doesn't count the gaps. For the first
  example's needs, `planner.plan(1024)` takes 22,050 cycles, but its image at $2010 would take 1,136
  bytes. Where such a plan does have an image, as this one has at $2000, `plan_at` gives that same plan.

## The methods

The widest operand decides which methods a need gets, and their bytes of tables.

| Method | Does | Up to 8 bits, or unsigned 7 | Unsigned 8 bits | Wider | Worst error |
|-|-|-|-|-|-|
| Shifting | all three | 0 | 0 | 0 | exact |
| Quarter squares | multiply, square | 514 | 1,022 | 1,022 | exact |
| Whole squares, which are slower but half the size | multiply, square | 258 | 512 | 512 | exact |
| Reciprocals | divide | 127, and squares | 127, and squares | 128, and squares | exact |
| Rough reciprocals | divide | 127, and squares | 127, and squares | not offered | 1 |
| Fine logarithms | all three | 882, or 384 to divide | not offered | not offered | 2.0%, or 1 to divide |
| Coarse logarithms | all three | 506, or 256 to divide | not offered | not offered | 5.6%, or 2 to divide |

"And squares" is either kind, at its size in the same column. Signed and unsigned needs share tables.

A quotient by logarithms is always from -128 to 127, so you can keep it in a signed byte. Where the
tables give 128, it's 127, even for -128 / -1, and -128 stays as it is. An exact -128 / -1 is 128, and
products don't stop at 127.

## Porting a method

Each method has a *plain routine*, which takes the handheld's steps one at a time and counts them.
That's the code to port. Begin at `Routine.run_on` in src/routine.stet, which takes the signs off and
puts them back. It hands the magnitudes to src/shifting.stet, src/squares.stet, src/reciprocals.stet or
src/logarithms.stet, and src/cpu.stet says what each step does. You can skip the claims, the proof
steps and the `spec` functions. A Calculator gives the same values and counts, to check your port
against.

Your division by logarithms has to stop at 127, as `Scale.divide` does: if the quotient isn't to be
negated and its top bit is set, load 127. That takes no lookup, addition or shift.

## Placing the tables by hand

If your spare memory is in pieces, or you want no gaps, you can do without an image. For each table
in `plan.tables.list()`, `calculator.runs(table)` gives the bytes to copy to the handheld, as a `low`
run and a `high` one. Each is in the order of its indexes, and an entry is its low byte plus 256 times
its high byte. A table of one-byte entries has an empty high run, and one that isn't in the plan has
two empty runs. src/tables.stet defines the entries.

| Table | Its first byte is for index | Bytes in the low run | In the high run |
|-|-|-|-|
| `squares` | 0 | 129 | 129 |
| `upper_squares` | 129 | 127 | 127 |
| `quarter_squares` | 0 | 257 | 257 |
| `upper_quarter_squares` | 257 | 254 | 254 |
| `byte_reciprocals` | 2 | 127 | none |
| `leading_reciprocals` | 128 | 128 | none |
| `coarse_logs` | 1 | 128 | none |
| `coarse_antilogs` | 0 | 128 | none |
| `upper_coarse_antilogs` | 128 | 125 | 125 |
| `fine_logs` | 1 | 128 | none |
| `fine_antilogs` | 0 | 256 | none |
| `upper_fine_antilogs` | 256 | 249 | 249 |

- Put the low run of `upper_squares` right after the low run of `squares`, and its high run right
  after the high one. Do the same for `upper_quarter_squares` and `quarter_squares`. One index then
  reaches both tables, with no test.
- Every other run can go anywhere, even those of the upper antilogarithms, which a flag chooses.
- A lookup reads one byte, at a fixed address plus the index. That address is the run's own less its
  first index, which is `table.first`. So with `fine_logs` at 0x300, the logarithm of n is at
  0x2ff + n. The same index finds both bytes of an entry, and is never scaled.
- An index of quarter squares or of `upper_fine_antilogs` may have nine bits. The ninth is the carry
  of the addition that made it.
- A divisor above 128 reads `byte_reciprocals` at 128, as its reciprocal is 2 too.

## What's proved

These are proved of the calls that you make, for any mix of signed and unsigned operands.

**Answers**
- An exact operation gives the true integer result.
- An approximate one is within its stated error, and within your tolerance. That error is the least
  that covers every input.
- A quotient fits in a signed byte whenever the true one does, whatever its method.
- A call succeeds exactly when its need is for that operation, its operands are within their widths,
  and it doesn't divide by zero. It never allocates.
- A negative number for an unsigned operand is refused as negative, unless the need is missing or for
  another operation, or the divisor is 0.

**Plans**
- Each method under "The methods" is offered if it does your operation at your widths, and is exact
  or within your tolerance on every input. An exact need is offered only exact methods.
- No combination of those offers that fits is cheaper than the plan, and none that's as cheap takes
  fewer bytes of tables. For `plan_at`, a combination fits when its image does at your address.
- Where the plan with no address has an image at your address, `plan_at` gives that same plan.
- Declaring operands unsigned never gives a slower plan than declaring them signed and one bit wider,
  whatever your other needs, memory and prices.
- "Cheaper" and "slower" go by the offers' cycles, which can be more than any call takes. So a plan
  may pass over a method that's really quicker. "What's only tested" says when.

**Images**
- With an image copied to your address, each of the plan's runs is there whole, at the address that
  you're given for it. No two overlap, and a run that isn't in the plan has no address.
- Each run begins at the first address past the earlier runs whose low byte is that of its table's
  first index, and nothing follows the last. Each run of upper squares is right after the lower one.
- You get an image exactly when it lies within 0 to 65535 and, with its gaps, fits the number of bytes
  that you planned for. So a plan made with no address may get no image.
- A plan that you made for an address always has an image there. Planning is refused exactly when that
  address is outside 0 to 65535.

**Tables**
- Your runs add up to the plan's bytes, and those fit your spare memory.
- A call reads nothing outside the plan's tables.
- `runs` gives the low and high bytes of the entries that the calls use, in order, and nothing for a
  table that isn't in the plan. What each entry should be is taken from src/tables.stet.

**Counts**
- A call gives the value, the counts and the refusals of its plain routine. Every step that the
  routine takes on the `Cpu` is counted, and its numbers, apart from a sign or a carry, fit in the
  bytes that it's counted for.
- Each lookup of a plain routine reads one byte of the runs that you're given, at the index less the
  table's first. It stays inside one run, or a run of squares and the upper one after it. Reading an
  entry takes a lookup for each of its bytes, and no other step.
- No count is negative, or more than its offer's limit, and no call costs more than its offer's
  cycles.

**Panics**
- Given valid arguments, nothing in the package panics or runs forever, unless memory runs out.
- An invalid argument stops your program, and isn't a `Refusal`. Examples are a width outside 1 to 32,
  a need whose result may not fit in an Int, and a negative size or tolerance. So are numbers that
  make `Counts.plus`, `Counts.times` or `Prices.cycles` overflow.

## What's only tested

- **Nothing has been run on a real handheld.** Tests show that counts and prices agree with examples
  worked by hand, but it isn't proved that the `Cpu` charges what a handheld would. Moves, branches and
  tests of a flag or a bit aren't counted.
- Tests show how close an offer's cycles are to its slowest call. At widths of 8, 16, 24 and 32 bits,
  signed or not, some call takes all of them. The exception is a wide division by reciprocals, where
  some call takes at least 92% of them at the default prices, or 84% if only additions are priced. With
  an unsigned dividend, that's 91% and 82%. Other widths are priced as whole bytes, so their cycles can
  be well above what any call takes.
- All that's printed for plans, offers, images and refusals is only tested, including the addresses
  that you paste into your assembler.
- It's only tested that an image has its runs in the order of the plan's tables, that each run has the
  right name, and that the gaps hold 255.
- It's only tested that the logarithm tables hold rounded logarithms and antilogarithms. The stated
  errors are proved of whatever they hold.
- It's only tested that an unsigned operand with its top bit clear takes no more tables or steps than a
  signed one of as many bytes.
- Which refusal a call gets is only tested, except for a negative unsigned operand.

Nothing checks that a value doesn't come from the host's multiply or divide, since the answer would be
the same. A plain routine's numbers are in Registers, so it can't use those by accident, but it could
by reading a Register bit by bit.

## Writing your own proofs

Your proofs can rely on all that's under "What's proved", and test/caller_proofs.stet has some that do.
To show that unsigned operands are never slower, use the lemma `Planner.is_never_slower_than`, or
`Planner.is_never_slower_at` for an address.

- Three of the proofs in that file are proved here, but can't be counted on in a project that has added
  the package. `is_no_slower` doesn't go through there. `never panics` of `speed` and of `end_of_image`
  have failed there too, though they go through at present.
- Your own functions can `claim never panics` of their calls. But `must not panic` in your program
  won't accept them, so use `must only panic explicitly`.
- `stet add` still counts 6 guards as unproved, though `stet prove` here proves every one.

## Changing the package

NOTES.md has the rules that must always hold. A change has to pass `stet prove --thorough`, and then
`stet test --thorough --scripts`, which also runs this page's examples. Run slow/as_a_caller.sh too. It
adds the package to a new project, where even a renaming here can stop a caller's proof.

| In src/ | What it does |
|-|-|
| operation.stet | It describes widths and operations. |
| routine.stet, and the files named under "Porting a method" | They have the plain routines. |
| bounds.stet | It bounds a routine's steps, and explains budgets, worst cases and limits. |
| kernel.stet, products.stet, quotients.stet | They have the kernels. |
| accuracy.stet, offers.stet | They measure each method's error, and price it. |
| planner.stet, unions.stet | They search the sets of tables for the quickest that fits. |
| tables.stet, image.stet | They build the tables, and lay them out at an address. |
| calculator.stet | It checks a call, and runs its kernel. |
| proofs/ | It has the longer arguments behind the claims. |

Each method is written twice. A Calculator doesn't run the plain routine, but its *kernel*, which reads
each entry whole, does several steps at once, skips those on leading zeros, and works out the counts
from the operands. Its value has to come from the plan's method and the same entries, and never from
the host's multiply or divide. Both are proved to match `Routine.value` and `Routine.steps`, so a change
to a method's steps has to be made in all three. They check one another, so keep them apart, as well as
the plain searches and the plain layout in the tests.

On a PC, a call takes 7 to 50 ns, and about 15 in a game's mix. Making a Planner for 40 needs takes
about 1 ms, most of it to measure errors, and each plan after that takes under 1 µs, or a few for an
address. A Planner weighs every size of memory at once, which takes about 90 ms for 10,000 needs,
however small the plan that you then ask for. bench/main.stet times single operations, and
bench/games.stet times five whole games.
