// Uses the package as a caller would, with a need for every operation of every width in one plan.
import lookupmath { Calculator, Need, Operation, Planner }
import random

fn every_operation() -> List<Operation> {
  var operations = List<Operation>()
  for a in 1..=32 {
    operations.push(:square(a))
    for b in 1..=32 { operations.extend([:multiply(a, b), :divide(a, b)]) }
  }

  operations
}

// Both ends of a width's range, and some numbers of every length between them.
fn operands(edit rng: random.Rng, bits: Int) -> List<Int> {
  half = 1 << (bits - 1)
  [-half, half - 1] + List.filled_by(12, _ => (rng.below(2 * half) - half) >> rng.below(bits))
}

fn is_right(calculator: Calculator, need: Int, a: Int, b: Int) -> Bool {
  choice = calculator.plan.choices[need]
  (answer, truth) = match choice.need.operation {
    :multiply(_, _) => (calculator.multiply(need, a, b), a * b)
    :square(_) => (calculator.square(need, a), a * a)
    :divide(_, _) if b == 0 => return true
    :divide(_, _) => (calculator.divide(need, a, b), a / b)
  }

  (answer.value - truth).abs() <= choice.error.units and answer.counts.is_within(choice.limit)
}

fn main() -> u8 {
  planner = Planner(every_operation()
    .map(operation => Need { operation, calls: 1, tolerance: :units(300) }))
  var rng = random.new(1)
  for spare_bytes in [0, 700, 4096] {
    calculator = Calculator(planner.plan(spare_bytes))
    for need, choice in calculator.plan.choices {
      (a_bits, b_bits) = choice.need.operation.widths()
      seconds = operands(edit rng, b_bits)
      for a in operands(edit rng, a_bits) {
        b = seconds.first_where(b => not is_right(calculator, need, a, b)) else continue
        Log.line("{choice.need.operation} is wrong for {a} and {b}, in {spare_bytes} bytes")
        return 1
      }
    }
  }

  0
}
