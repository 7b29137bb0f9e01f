test "a digit's estimate is never high, and its worst shortfall is the one that's allowed for" {
  memory = Memory.new(long_tables(:quarter))
  var cpu = Cpu.new(), worst = 0

  // The estimate is at its worst for the smallest leading bytes.
  for leading in [128, 129, 130, 131, 132, 133, 134, 135, 191, 254, 255] {
    for window in 0..256 * (leading + 1) {
      digit = estimate_digit(edit cpu, memory, :quarter, window, leading)
      expect digit <= window / (leading + 1)
      worst = max(worst, min(window / leading, 255) - digit)
    }
  }

  expect worst == max_shortfall
}

test "a dividend just under, at and over a multiple of its divisor" (divisor: u16, quotient: u16) {
  squares = each(Squares.all)
  memory = Memory.new(long_tables(squares))
  var cpu = Cpu.new()
  (d, q) = (Int(divisor) + 1, Int(quotient) / 4 + 1)
  expect divide(edit cpu, memory, squares, d * q - 1, 4, d, 4) == q - 1
  expect divide(edit cpu, memory, squares, d * q, 4, d, 4) == q
  expect divide(edit cpu, memory, squares, d * q + d - 1, 4, d, 4) == q
}
