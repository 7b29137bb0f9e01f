import ./helpers { number_in }

test "a digit's estimate is never high, and its worst shortfall is the one that's allowed for" {
  memory = Memory.new(long_tables(:quarter))
  var cpu = Cpu.new(), worst = 0

  // The estimate is at its worst for the smallest leading bytes.
  for leading in [128, 129, 130, 131, 132, 133, 134, 135, 191, 254, 255] {
    for window in 0..256 * (leading + 1) {
      digit =
        number_in(estimate_digit(edit cpu, memory, :quarter, Register(window), Register(leading)))
      expect digit <= window / (leading + 1)
      worst = max(worst, min(window / leading, 255) - digit)
    }
  }

  expect worst == max_shortfall
}

test "a dividend just under, at and over a multiple of its divisor" (divisor: u16, quotient: u16) {
  squares = each(Squares.all)
  memory = Memory.new(long_tables(squares))
  var cpu = Cpu.new()
  (d, q) = (Int(divisor) + 1, Int(quotient) / 4 + 1)
  expect number_in(divide(edit cpu, memory, squares, Register(d * q - 1), 4, Register(d), 4))
    == q - 1
  expect number_in(divide(edit cpu, memory, squares, Register(d * q), 4, Register(d), 4)) == q
  expect number_in(divide(edit cpu, memory, squares, Register(d * q + d - 1), 4, Register(d), 4))
    == q
}

test "a long division's counts, worked by hand" {
  memory = Memory.new(long_tables(:quarter))
  var cpu = Cpu.new()
  expect number_in(divide(edit cpu, memory, :quarter, Register(10_000), 2, Register(0x4000), 2))
    == 0

  // One doubling of 3 bytes and 2 makes that 0x004e20 / 0x8000, which has a single digit.
  // - Its estimate takes the reciprocal 252, the product 0 × 252, and an addition of 2 bytes.
  // - Its row takes the products 0 × 0 and 128 × 0, and an addition of 2 bytes.
  // - Taking the row away is a subtraction of 3 bytes, and so is the trial that fails.
  expect cpu.counts
    == Counts { lookups: 1 + 3 * 4, additions: (5 + 2) + (4 + 4 + 2) + (3 + 3), shifts: 3 + 2 }
}

test "every pair of unsigned bytes, and the budget is reached" {
  squares = each(Squares.all)
  memory = Memory.new(byte_tables(squares, 255))
  var most = Counts {}
  for a in 0..256 {
    for b in 1..256 {
      var cpu = Cpu.new()
      expect number_in(divide_byte(edit cpu, memory, squares, Register(a), Register(b))) == a / b
      most = most.max(cpu.counts)
      rough = number_in(estimate(edit cpu, memory, squares, Register(a), Register(b)))
      expect a / b <= rough <= a / b + 1
    }
  }

  expect most == divide_byte_budget(squares)
}

test "a long division of magnitudes that fill their bytes" (a: u32, b: u32) {
  squares = each(Squares.all)
  memory = Memory.new(long_tables(squares))
  var cpu = Cpu.new()
  x = Int(a) | (1 << 31)
  for dropped in 0..32 {
    y = (Int(b) | (1 << 31)) >> dropped
    expect number_in(divide(edit cpu, memory, squares, Register(x), 4, Register(y), 4)) == x / y
  }
}
