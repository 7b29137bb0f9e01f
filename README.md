# lookupmath

A Stet package for a handheld with no multiply instruction. You list the signed products, squares
and quotients that you need, how often each occurs, and the error that you can accept. It chooses
the quickest methods whose tables fit your spare memory, builds those tables, and does the
arithmetic with only additions, shifts and lookups. Each answer comes with the steps that it takes
on the handheld, a byte at a time.

Add it with `stet add PATH_TO_THIS_FOLDER handheld/lookupmath`.

```stet
import handheld/lookupmath { Calculator, Need, Planner }

fn main() {
  planner = Planner([
    Need { operation: :multiply(16, 8), calls: 200 },  // It's exact unless you give a tolerance.
    Need { operation: :divide(8, 8), calls: 50, tolerance: :units(2) },
  ])

  plan = planner.plan(spare_bytes: 1024)
  Console.print("{plan}")

  // Each call names its need by its position in the list.
  calculator = Calculator(plan)
  answer = calculator.multiply(need: 0, a: -1234, b: 56)
  Console.print("{answer.value} took {answer.counts}")
}
```
```text
at most 22050 cycles, with 768 bytes of tables
  squares: 258 bytes
  upper_squares: 254 bytes
  coarse_logs: 128 bytes
  coarse_antilogs: 128 bytes
  multiply 16 by 8 bits: whole squares, in 105 cycles (8 lookups, 21 additions, 2 shifts), exact
  divide 8 by 8 bits: coarse logarithms, in 21 cycles (3 lookups, 3 additions, 0 shifts), off by at most 2
-69104 took 8 lookups, 16 additions, 2 shifts
```

- An operation is `:multiply(a, b)`, `:square(a)` or `:divide(a, b)`, with widths of 1 to 32 bits,
  sign included. Results are Ints, so none overflows. Quotients are rounded toward zero.
- A tolerance is `:exact`, `:units(n)` or `:per_mille(n)`, measured from the true integer result.
- A call fails with a `Refusal` if an operand is too wide, a divisor is 0, or the need is for some
  other operation.
- Plans are priced by each method's worst case, at 4 cycles a lookup, 3 an addition and 5 a shift,
  each of one byte. For your own, write `Planner(needs, Prices { lookup: 8, addition: 4, shift: 4 })`.
- `planner.menus` has every offer that was weighed, and `plan.choices` has those that won.
- `calculator.table_bytes(table)` gives the bytes to copy to the handheld, for each table in
  `plan.tables.list()`. src/tables.stet defines them. Put an upper table right after its lower one.

demo/main.stet plans a racing game for four sizes of memory. Build it with
`stet build demo/main.stet -o tmp/demo`.

## The methods

| Method | Does | Bytes of tables, for 8 bits | For wider operands | Worst error on 8 bits |
|-|-|-|-|-|
| Shifting | all three | 0 | 0 | exact |
| Quarter squares | multiply, square | 514 | 1,022 | exact |
| Whole squares, which are slower but half the size | multiply, square | 258 | 512 | exact |
| Reciprocals | divide | 127, and squares | 128, and squares | exact |
| Rough reciprocals | divide | 127, and squares | not offered | 1 |
| Fine logarithms | all three | 882, or 384 to divide | not offered | 2.0%, or 1 to divide |
| Coarse logarithms | all three | 506, or 256 to divide | not offered | 5.6%, or 2 to divide |

## Speed

On a PC, a call takes 7 to 50 ns, and about 15 in a game's mix. Making a Planner for 40 needs takes
about 1 ms, most of it to measure errors, and each plan after that takes under 1 µs. A Planner weighs
every size of memory at once, which takes 75 ms for 10,000 needs, however small the plan that you
then ask for. bench/main.stet times single operations, and bench/games.stet times five whole games.

Each method is written twice. Its *plain routine* (src/routine.stet) takes the handheld's steps one at
a time and counts them, so that's the one to port. A Calculator runs its *kernel* (src/kernel.stet),
which gets the value from the same tables, or by shifting. A kernel does several steps at once, skips
those on leading zeros, and works out the counts from the operands.

## What's proved

These hold for every call that returns.

- The tables that are built add up to the plan's bytes, and those fit your spare memory.
- No combination of the offers in `planner.menus` that fits is cheaper than the plan, and none that's
  as cheap takes fewer bytes.
- A call succeeds exactly when its need is for that operation and accepts its operands. It never
  allocates.

These are proved of the plain routines. That a Calculator gives the same answers is only tested.

- An exact operation gives the true integer result.
- An approximate one is within its stated error, and within your tolerance.
- An operation reads no table that isn't in the plan.
- No call counts more lookups, additions or shifts than its offer's limit. Every number that's added
  or shifted fits in the bytes that the step is counted for.

## What's only tested

- That each kernel gives its plain routine's value and counts, with only that routine's tables built.
  They're compared on every pair of signed bytes, at the edges of wider operands, and on generated
  operands of every width and length. So your own proofs can't yet rely on an answer's value or counts.
- That a width accepts just its own range, and that every method which is accurate enough is offered.
- That a stated error is really reached, and isn't just an upper bound.
- That counts and prices agree with examples worked by hand. Moves and branches aren't counted, and
  nothing has been run on a real handheld.
- That the limits are close. Some call reaches each one's lookups and shifts, and at least 88% of its
  additions, or 70% for a wide division by reciprocals. So that method may be priced a little high.
- That nothing panics. Some indexes and sums keep their checks at run time.
