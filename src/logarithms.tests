import ./helpers { number_in }

test "powers of two come out exactly, but for a quotient of 128 that won't be negated" {
  scale = each(Scale.all)
  memory = Memory.new(scale.multiply_tables())
  var cpu = Cpu.new()
  for i in 0..8 {
    expect number_in(scale.square(edit cpu, memory, Register(1 << i))) == 1 << (2 * i)
    for j in 0..8 {
      expect number_in(scale.multiply(edit cpu, memory, Register(1 << i), Register(1 << j)))
        == 1 << (i + j)
      for is_negative in [true, false] {
        quotient = scale.divide(edit cpu, memory, Register(1 << i), Register(1 << j), is_negative)
        is_stopped = i - j == 7 and not is_negative
        expect number_in(quotient) == if is_stopped { 127 } else { (1 << i) / (1 << j) }
      }
    }
  }
}

test "a product, worked by hand" {
  // At 36 steps to a doubling, 100 is at step 239 and 7 at step 101. Step 340 is 696.6.
  memory = Memory.new(Scale.fine.multiply_tables())
  var cpu = Cpu.new()
  expect number_in(Scale.fine.multiply(edit cpu, memory, Register(100), Register(7))) == 697
  expect cpu.counts == multiply_budget
}

test "zero has no logarithm, and needs none" {
  scale = each(Scale.all)
  memory = Memory.new(scale.multiply_tables())
  var cpu = Cpu.new()
  expect number_in(scale.multiply(edit cpu, memory, Register(0), Register(9))) == 0
    and number_in(scale.multiply(edit cpu, memory, Register(9), Register(0))) == 0
  expect number_in(scale.square(edit cpu, memory, Register(0))) == 0
    and number_in(scale.divide(edit cpu, memory, Register(0), Register(9), false)) == 0
  expect cpu.counts == Counts {}
}
