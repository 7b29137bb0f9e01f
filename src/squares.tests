import ./helpers { number_in }

test "every pair of unsigned bytes, and the budget is reached" {
  squares = each(Squares.all)
  memory = Memory.new(squares.tables(255))
  var is_budget_reached = false
  for a in 0..256 {
    for b in 0..256 {
      var cpu = Cpu.new()
      expect number_in(squares.byte_product(edit cpu, memory, Register(a), Register(b))) == a * b
      if cpu.counts == squares.byte_product_budget() { is_budget_reached = true }
    }
  }

  expect is_budget_reached
}

test "a square takes fewer lookups than a product" {
  memory = Memory.new(Squares.quarter.tables(1 << 31))
  var multiplying = Cpu.new(), squaring = Cpu.new()
  a = 0x7654_3210
  expect number_in(
    Squares.quarter.multiply(edit multiplying, memory, Register(a), 4, Register(a), 4)
  ) == a * a
  expect number_in(Squares.quarter.square(edit squaring, memory, Register(a), 4)) == a * a
  expect multiplying.counts.lookups == 16 * 4 and squaring.counts.lookups == 4 * 2 + 6 * 4
}

test "magnitudes that fill their bytes" (a: u32, b: u32) {
  squares = each(Squares.all)
  memory = Memory.new(squares.tables(0xffff_ffff))
  var cpu = Cpu.new()
  (x, y) = (Int(a) | (1 << 31), Int(b) / 2)
  expect number_in(squares.multiply(edit cpu, memory, Register(x), 4, Register(y), 4)) == x * y
  expect number_in(squares.square(edit cpu, memory, Register(x >> 8), 3)) == (x >> 8) * (x >> 8)
}
