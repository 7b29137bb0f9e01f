test "powers of two come out exactly" {
  scale = each(Scale.all)
  memory = Memory.new(scale.multiply_tables())
  var cpu = Cpu.new()
  for i in 0..8 {
    expect scale.square(edit cpu, memory, 1 << i) == 1 << (2 * i)
    for j in 0..8 {
      expect scale.multiply(edit cpu, memory, 1 << i, 1 << j) == 1 << (i + j)
      expect scale.divide(edit cpu, memory, 1 << i, 1 << j) == (1 << i) / (1 << j)
    }
  }
}

test "a product, worked by hand" {
  // At 36 steps to a doubling, 100 is at step 239 and 7 at step 101. Step 340 is 696.6.
  memory = Memory.new(Scale.fine.multiply_tables())
  var cpu = Cpu.new()
  expect Scale.fine.multiply(edit cpu, memory, 100, 7) == 697
  expect cpu.counts == multiply_limit
}

test "zero has no logarithm, and needs none" {
  scale = each(Scale.all)
  memory = Memory.new(scale.multiply_tables())
  var cpu = Cpu.new()
  expect scale.multiply(edit cpu, memory, 0, 9) == 0 and scale.multiply(edit cpu, memory, 9, 0) == 0
  expect scale.square(edit cpu, memory, 0) == 0 and scale.divide(edit cpu, memory, 0, 9) == 0
  expect cpu.counts == Counts {}
}
