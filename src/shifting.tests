import ./helpers { number_in }

test "a product takes an addition for each set bit" {
  var cpu = Cpu.new()
  expect number_in(multiply(edit cpu, Register(1000), 2, Register(0b1011), 1)) == 11_000
  expect cpu.counts == Counts { additions: 3 * 2, shifts: 8 * 3 }
}

test "a quotient takes a trial subtraction for each bit of the dividend" {
  var cpu = Cpu.new()
  expect number_in(divide(edit cpu, Register(1000), 2, Register(7), 1)) == 142
  expect cpu.counts == Counts { additions: 16, shifts: 16 * 3 }
}

test "the largest magnitudes" {
  var cpu = Cpu.new()
  expect number_in(multiply(edit cpu, Register(1 << 31), 4, Register(1 << 31), 4)) == 1 << 62
  expect number_in(multiply(edit cpu, Register(1 << 31), 4, Register((1 << 31) - 1), 4))
    == (1 << 62) - (1 << 31)
  expect number_in(divide(edit cpu, Register(1 << 31), 4, Register(1), 4)) == 1 << 31
  expect number_in(divide(edit cpu, Register((1 << 31) - 1), 4, Register(1 << 31), 4)) == 0
}
