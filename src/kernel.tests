import random
import ./helpers { edges, every_mix }
import ./operation { Bits, Width }
import ./routine { routines_for }

fn routines(a_bits: Bits, b_bits: Bits) -> List<Routine> {
  every_mix(a_bits, b_bits).flat_map(routines_for)
}

// A routine and its kernel, with only the tables that the routine asks for.
type Rivals { routine: Routine, kernel: Kernel, memory: Memory }

fn Rivals.new(routine: Routine) -> Rivals {
  Rivals { routine, kernel: Kernel.new(routine), memory: Memory.new(routine.tables()) }
}

fn Rivals.expect_same(self, a: Int, other: Int) {
  b = if @routine.operation is :square(_) { a } else { other }
  if b == 0 and @routine.operation is :divide(_, _) { return }
  is_accepted = @routine.operation.accepts(a, b)
  expect @kernel.is_in_range(a, b) == is_accepted
  if not is_accepted { return }

  expect @kernel.run(@memory, a, b) == @routine.run(@memory, a, b)
}

test "a kernel gives its routine's value and counts, for every pair of bytes" {
  rivals = Rivals(each(routines(8, 8)))
  (first, second) = rivals.routine.operation.operands()
  for a in first.least() - 1..=first.most() + 1 {
    for b in second.least() - 1..=second.most() + 1 { rivals.expect_same(a, b) }
  }
}

test "a kernel gives its routine's value and counts, at the edges of each width" {
  a_bits: Bits = each(1, 8, 9, 16, 24, 32)
  b_bits: Bits = each(1, 8, 9, 16, 24, 32)
  for routine in routines(a_bits, b_bits) {
    rivals = Rivals(routine)
    for a in edges(a_bits) {
      for b in edges(b_bits) { rivals.expect_same(a, b) }
    }
  }
}

fn any_operand(edit rng: random.Rng, width: Width) -> Int {
  (width.least() + rng.below(1 << width.bits())) >> rng.below(width.bits())
}

test "a kernel gives its routine's value and counts, for operands of every length" (
  a_bits: Bits,
  b_bits: Bits,
  seed: u32,
) {
  var rng = random.new(seed)
  for routine in routines(a_bits, b_bits) {
    rivals = Rivals(routine)
    (first, second) = routine.operation.operands()
    for _ in 0..100 {
      rivals.expect_same(any_operand(edit rng, first), any_operand(edit rng, second))
    }
  }
}
