// Times the package on the machine that builds the tables, and shows how close calls come to the
// cycles that they're priced at.
import lookupmath { Calculator, Need, Operation, Planner, Prices }
import random

const calls = 1_000_000

fn time_calls(operation: Operation, spare_bytes: Size) {
  calculator = Calculator(Planner([Need { operation, calls: 1 }]).plan(spare_bytes))
  (a_bits, b_bits) = operation.operand_bits()

  // The divisors are of every length, since a long division's time depends on that.
  var rng = random.new(1)
  operands = List.filled_by(calls, _ => {
    b = rng.below(1 << b_bits) - (1 << (b_bits - 1))
    (
      rng.below(1 << a_bits) - (1 << (a_bits - 1)),
      if operation is :divide(_, _) { (b >> rng.below(b_bits)) | 1 } else { b },
    )
  })

  var total = 0, most = 0
  start = Clock.monotonic()
  for (a, b) in operands {
    answer = match operation {
      :multiply(_, _) => calculator.multiply(0, a, b)
      :square(_) => calculator.square(0, a)
      :divide(_, _) => calculator.divide(0, a, b)
    }

    cycles = Prices {}.cycles(answer.counts)
    total += cycles
    most = max(most, cycles)
  }

  nanoseconds = (Clock.monotonic() - start).micros() * 1000 / calls
  choice = calculator.plan.choices[0]
  cycles = "{total / calls} cycles on average, {most} at most, priced at {choice.cycles}"
  Console.print("{operation}, {choice.routine.method}: {nanoseconds} ns, {cycles}")
}

fn time_planning(count: Size) {
  needs = List.filled_by(count, at => {
    (a, b) = (at / 3 % 32 + 1, at / 96 % 32 + 1)
    operations: [Operation; 3] = [:multiply(b, a), :square(a), :divide(a, b)]
    Need { operation: operations[at % 3], calls: u32(at % 1000), tolerance: :units(500) }
  })

  start = Clock.monotonic()
  plan = Planner(needs).plan(4096)
  Console.print("{count} needs: {plan.tables.bytes()} bytes, in {Clock.monotonic() - start}")
}

fn main() {
  for bits in [8, 16, 32] {
    operations: [Operation; 3] = [:multiply(bits, bits), :square(bits), :divide(bits, bits)]
    for operation in operations {
      for spare_bytes in [0, 4096] { time_calls(operation, spare_bytes) }
    }
  }

  for count in [30, 10_000] { time_planning(count) }
}
