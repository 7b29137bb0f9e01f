test "magnitudes that fill their bytes" (a: u32, b: u32) {
  squares = each(Squares.all)
  memory = Memory.new(squares.tables(0xffff_ffff))
  for (x, y) in [(Int(a) | (1 << 31), Int(b) / 2), (0xffff_ffff, 1 << 31)] {
    expect by_shifting(x, y) == x * y and by_shifting(y, x) == x * y
    expect Pairs(u32(x), u32(y)).product(memory, squares) == x * y
    expect Pairs(u32(y), u32(x)).product(memory, squares) == x * y
  }
}
