// Uses the package as a caller would, with a need for every operation of every width in one plan.
import lookupmath { Calculator, Need, Operation, Planner, Width, unsigned }
import random

fn every_operation() -> List<Operation> {
  var operations = List<Operation>()
  widths = List<Width>.filled_by(64, at => if at < 32 { at + 1 } else { unsigned(at - 31) })
  for a in widths {
    operations.push(:square(a))
    for b in widths { operations.extend([:multiply(a, b), :divide(a, b)]) }
  }

  operations.filter(operation => operation.fits_in_answer())
}

// Both ends of a width's range, and some numbers of every length between them.
fn operands(edit rng: random.Rng, width: Width) -> List<Int> {
  count = 1 << width.bits()
  least = if width.is_unsigned() { 0 } else { -count / 2 }
  between = List.filled_by(12, _ => (least + rng.below(count)) >> rng.below(width.bits()))
  [least, least + count - 1] + between
}

fn is_right(calculator: Calculator, need: Int, a: Int, b: Int) -> Bool {
  choice = calculator.plan.choices[need]
  (answer, truth) = match choice.need.operation {
    :multiply(_, _) => (calculator.multiply(need, a, b), a * b)
    :square(_) => (calculator.square(need, a), a * a)
    :divide(_, _) if b == 0 => return true
    :divide(_, _) => (calculator.divide(need, a, b), a / b)
  }

  (answer.value - truth).abs() <= choice.error.units and answer.counts.is_within(choice.limit)
}

fn main() -> u8 {
  planner = Planner(every_operation()
    .map(operation => Need { operation, calls: 1, tolerance: :units(300) }))
  var rng = random.new(1)
  plans = [planner.plan(0), planner.plan(700), planner.plan(4096), planner.plan_at(1024, 0x2010)]
  for plan in plans {
    calculator = Calculator(plan)
    for need, choice in calculator.plan.choices {
      (a_width, b_width) = choice.need.operation.operands()
      seconds = operands(edit rng, b_width)
      for a in operands(edit rng, a_width) {
        b = seconds.first_where(b => not is_right(calculator, need, a, b)) else continue
        Log.line("{choice.need.operation} is wrong for {a} and {b}, in {plan.spare_bytes} bytes")
        return 1
      }
    }
  }

  0
}
