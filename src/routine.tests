import random
import ./helpers { edges, every_mix }
import ./operation { Bits, unsigned }

fn exact_routines(operation: Operation) -> List<Routine> {
  routines_for(operation).filter(routine => routine.method.is_exact())
}

// Compares a call with the host's own arithmetic, unless the operands are ones that it refuses.
fn expect_exact(routine: Routine, memory: Memory, a: Int, other: Int) {
  b = if routine.operation is :square(_) { a } else { other }
  if not routine.operation.accepts(a, b) { return }
  answer = routine.run(memory, a, b)
  expect answer.value == if routine.operation is :divide(_, _) { a / b } else { a * b }
  expect answer.counts.is_within(routine.limit())
}

test "every pair of bytes, signed or not" {
  for routine in exact_routines(each(every_mix(8, 8))) {
    memory = Memory.new(routine.tables())
    for a in -128..256 {
      for b in -128..256 { expect_exact(routine, memory, a, b) }
    }
  }
}

test "the edges of each width" {
  a_bits: Bits = each(1, 8, 9, 16, 24, 32)
  b_bits: Bits = each(1, 8, 9, 16, 24, 32)
  for routine in every_mix(a_bits, b_bits).flat_map(exact_routines) {
    memory = Memory.new(routine.tables())
    for a in edges(a_bits) {
      for b in edges(b_bits) { expect_exact(routine, memory, a, b) }
    }
  }
}

test "any operands of any widths" (a: i32, a_bits: Bits, b: i32, b_bits: Bits) {
  for routine in every_mix(a_bits, b_bits).flat_map(exact_routines) {
    memory = Memory.new(routine.tables())
    (first, second) = routine.operation.operands()
    expect_exact(routine, memory, top_bits(a, first), top_bits(b, second))
  }
}

fn top_bits(number: i32, width: Width) -> Int {
  (if width.is_unsigned() { Int(u32.wrap(number)) } else { Int(number) }) >> (32 - width.bits())
}

test "a quotient is rounded toward zero, and may be wider than its dividend" {
  for routine in exact_routines(:divide(32, 32)) {
    memory = Memory.new(routine.tables())
    expect routine.run(memory, -7, 2).value == -3 and routine.run(memory, 7, -2).value == -3
    expect routine.run(memory, -2_147_483_648, -1).value == 2_147_483_648
  }
}

test "each negation is counted" {
  routine = Routine { operation: :multiply(16, 8), method: :shifting }
  memory = Memory.new(routine.tables())
  expect routine.run(memory, 300, 1).counts.additions == 2
  expect routine.run(memory, -300, -1).counts.additions == 2 + 2 + 1
  expect routine.run(memory, -300, 1).counts.additions == 2 + 2 + 3
}

test "an approximate result never has the wrong sign" {
  operation = each(every_mix(8, 8))
  for routine in routines_for(operation).filter(routine => not routine.method.is_exact()) {
    memory = Memory.new(routine.tables())
    for a in -128..256 {
      for b in -128..256 {
        if not operation.accepts(a, b) { continue }
        value = routine.run(memory, a, b).value
        expect value == 0 or value.sign() == a.sign() * b.sign()
      }
    }
  }
}

test "an approximate quotient fits in a signed byte whenever the true one does" {
  operation = Operation.divide(each(8, unsigned(7), unsigned(8)), each(8, unsigned(7), unsigned(8)))
  for routine in routines_for(operation).filter(routine => not routine.method.is_exact()) {
    memory = Memory.new(routine.tables())
    for a in -128..256 {
      for b in -128..256 {
        if not operation.accepts(a, b) or i8.of(a / b) is none { continue }
        expect -128 <= routine.run(memory, a, b).value <= 127
      }
    }
  }
}

test "only bytes are approximated" {
  operation = each(every_mix(9, 8) + [:multiply(8, 9), :divide(8, 9)])
  expect routines_for(operation).all(routine => routine.method.is_exact())
}

// A plan states these limits, so one that's far too high would mislead its reader.
test "some call comes close to each limit" {
  a_bits: Bits = each(8, 16, 24, 32)
  b_bits: Bits = each(8, 16, 24, 32)
  var rng = random.new(1)
  for routine in every_mix(a_bits, b_bits).flat_map(routines_for) {
    memory = Memory.new(routine.tables())
    (first, second) = routine.operation.operands()
    var most = Counts {}
    for _ in 0..1500 {
      a = busy_operand(edit rng, first)
      b = if routine.operation is :square(_) { a } else { busy_operand(edit rng, second) }
      if b != 0 { most = most.max(routine.run(memory, a, b).counts) }
    }

    // A long division's limit supposes that each later digit's estimate is as short as it can be.
    is_long = routine.method is :reciprocals(_) and not routine.operation.is_on_bytes()
    percent = if is_long { 70 } else { 88 }
    limit = routine.limit()
    expect most.lookups == limit.lookups and most.shifts == limit.shifts
    expect limit.additions * percent <= most.additions * 100 <= limit.additions * 100
  }
}

// An operand of any sign and length, which often has all of its bits set.
fn busy_operand(edit rng: random.Rng, width: Width) -> Int {
  largest = width.most()
  magnitude = match rng.below(3) {
    0 => largest
    1 => rng.below(largest + 1)
    else => rng.below(largest + 1) >> rng.below(width.bits())
  }

  if width.is_unsigned() or rng.below(2) == 0 { magnitude } else { -magnitude }
}
