import ./helpers { number_in }

test "a product takes an addition for each set bit" {
  var cpu = Cpu.new()
  expect number_in(multiply(edit cpu, Register(1000), 2, Register(0b1011), 1)) == 11_000
  expect cpu.counts == Counts { additions: 3 * 2, shifts: 8 * 3 }
}

test "a quotient takes a trial subtraction for each bit of the dividend" {
  var cpu = Cpu.new()
  expect number_in(divide(edit cpu, Register(1000), 2, Register(7), 1)) == 142
  expect cpu.counts == Counts { additions: 16, shifts: 16 * 3 }
}

test "the largest magnitudes" {
  var cpu = Cpu.new()
  expect number_in(multiply(edit cpu, Register(1 << 31), 4, Register(1 << 31), 4)) == 1 << 62
  expect number_in(multiply(edit cpu, Register(1 << 31), 4, Register((1 << 31) - 1), 4))
    == (1 << 62) - (1 << 31)
  expect number_in(divide(edit cpu, Register(1 << 31), 4, Register(1), 4)) == 1 << 31
  expect number_in(divide(edit cpu, Register((1 << 31) - 1), 4, Register(1 << 31), 4)) == 0
}

test "a carry out of the top byte is kept, and takes no step" {
  var cpu = Cpu.new()
  expect number_in(multiply(edit cpu, Register(255), 1, Register(255), 1)) == 65_025
  expect cpu.counts == Counts { additions: 8, shifts: 16 }

  cpu = Cpu.new()
  expect number_in(divide(edit cpu, Register(0xffff), 2, Register(200), 1)) == 327
  expect cpu.counts == Counts { additions: 16, shifts: 16 * 3 }
}

test "magnitudes that fill their bytes" (a: u32, b: u32) {
  var cpu = Cpu.new()
  (x, y) = (Int(a) | (1 << 31), Int(b))
  expect number_in(multiply(edit cpu, Register(x), 4, Register(y / 2), 4)) == x * (y / 2)
  expect number_in(multiply(edit cpu, Register(y / 2), 4, Register(x), 4)) == x * (y / 2)
  expect number_in(divide(edit cpu, Register(y), 4, Register(x >> 16), 2)) == y / (x >> 16)
}
