import random
import ./operation { Bits, Operation }
import ./routine { routines_for }

fn routines(a_bits: Bits, b_bits: Bits) -> List<Routine> {
  operations: List<Operation> = [
    :multiply(a_bits, b_bits),
    :square(a_bits),
    :divide(a_bits, b_bits),
  ]
  operations.flat_map(routines_for)
}

// A routine and its kernel, with only the tables that the routine asks for.
type Rivals { routine: Routine, kernel: Kernel, memory: Memory }

fn Rivals.new(routine: Routine) -> Rivals {
  Rivals { routine, kernel: Kernel.new(routine), memory: Memory.new(routine.tables()) }
}

fn Rivals.expect_same(self, a: Int, other: Int) {
  b = if @routine.operation is :square(_) { a } else { other }
  if b == 0 and @routine.operation is :divide(_, _) { return }
  is_accepted = @routine.operation.accepts(a, b)
  expect @kernel.fits(a, b) == is_accepted
  if not is_accepted { return }

  expect @kernel.run(@memory, a, b) == @routine.run(@memory, a, b)
}

test "a kernel gives its routine's value and counts, for every pair of bytes" {
  rivals = Rivals(each(routines(8, 8)))
  for a in -129..=128 {
    for b in -129..=128 { rivals.expect_same(a, b) }
  }
}

// The ends of a width's range, and the numbers around each byte's edge.
fn edges(bits: Bits) -> List<Int> {
  var values = List<Int>()
  for bit in [0, 7, 8, 15, 16, 23, 24, bits - 1] {
    for near in [(1 << bit) - 1, 1 << bit, (1 << bit) + 1] { values.extend([near, -near]) }
  }

  values
}

test "a kernel gives its routine's value and counts, at the edges of each width" {
  a_bits: Bits = each(1, 8, 9, 16, 24, 32)
  b_bits: Bits = each(1, 8, 9, 16, 24, 32)
  for routine in routines(a_bits, b_bits) {
    rivals = Rivals(routine)
    for a in edges(a_bits) {
      for b in edges(b_bits) { rivals.expect_same(a, b) }
    }
  }
}

fn any_operand(edit rng: random.Rng, bits: Bits) -> Int {
  half = 1 << (bits - 1)
  (rng.below(2 * half) - half) >> rng.below(bits)
}

test "a kernel gives its routine's value and counts, for operands of every length" (
  a_bits: Bits,
  b_bits: Bits,
  seed: u32,
) {
  var rng = random.new(seed)
  for routine in routines(a_bits, b_bits) {
    rivals = Rivals(routine)
    for _ in 0..100 {
      rivals.expect_same(any_operand(edit rng, a_bits), any_operand(edit rng, b_bits))
    }
  }
}
