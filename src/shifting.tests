test "a product takes an addition for each set bit" {
  var cpu = Cpu.new()
  expect multiply(edit cpu, 1000, 2, 0b1011, 1) == 11_000
  expect cpu.counts == Counts { additions: 3 * 2, shifts: 8 * 3 }
}

test "a quotient takes a trial subtraction for each bit of the dividend" {
  var cpu = Cpu.new()
  expect divide(edit cpu, 1000, 2, 7, 1) == 142
  expect cpu.counts == Counts { additions: 16, shifts: 16 * 3 }
}

test "the largest magnitudes" {
  var cpu = Cpu.new()
  expect multiply(edit cpu, 1 << 31, 4, 1 << 31, 4) == 1 << 62
  expect multiply(edit cpu, 1 << 31, 4, (1 << 31) - 1, 4) == (1 << 62) - (1 << 31)
  expect divide(edit cpu, 1 << 31, 4, 1, 4) == 1 << 31
  expect divide(edit cpu, (1 << 31) - 1, 4, 1 << 31, 4) == 0
}
