import ./cpu { Cpu, Register }

test "a division of magnitudes that fill their bytes matches the plain one" (a: u32, b: u32) {
  squares = each(Squares.all)
  memory = Memory.new(reciprocals.long_tables(squares))
  x = Int(a) | (1 << 31)
  for dropped in 0..32 {
    y = (Int(b) | (1 << 31)) >> dropped
    var cpu = Cpu.new()
    plain = reciprocals.divide(edit cpu, memory, squares, Register(x), 4, Register(y), 4)
    (value, counts) = cpu.finish(plain)
    expect by_long_division(memory, squares, x, 4, y) == Answer { value, counts }
    expect by_shifting(x, y) == x / y
  }
}

test "a divisor above 128 has the reciprocal 2" {
  memory = Memory.new(reciprocals.byte_tables(:quarter, 255))
  divisor = each(128, 129, 255)
  expect by_rough_reciprocal(memory, :quarter, 127, divisor).value == 0
  expect by_rough_reciprocal(memory, :quarter, 128, divisor).value == 1
  expect by_byte_reciprocal(memory, :quarter, 128, divisor).value == 128 / divisor
}
