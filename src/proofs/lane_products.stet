// Why a product's lanes add up to the whole product.
part of products

// The bits of a number that a lane takes from its first few bytes.
spec fn lane_bits(b: Magnitude, lane: Int, bytes: Int) -> Int {
  require 0 <= lane < 8, 0 <= bytes <= 4
  claim 0 <= result <= b

  b & (0x0101_0101 << lane) & ((1 << (8 * bytes)) - 1)
}

spec fn lanes_below(b: Magnitude, lane: Int) -> Int {
  require 0 <= lane <= 8
  claim 0 <= result <= b

  b & (0x0101_0101 * ((1 << lane) - 1))
}

proof fn squares_give_product(a: Int, b: Int, smaller: Int, distance: Int) {
  require 0 <= smaller == min(a, b), distance == (a - b).abs()

  spec half = distance >> 1
  claim (a + b) * (a + b) / 4 - distance * distance / 4 == a * b
  claim (smaller + half) * (smaller + half) - half * half
    == a * b - if distance & 1 == 1 { smaller } else { 0 }
}

spec fn Pairs.row(self, j: Position) -> Int {
  @a[0] * @b[j]
    + 0x100 * (@a[1] * @b[j])
    + 0x1_0000 * (@a[2] * @b[j])
    + 0x100_0000 * (@a[3] * @b[j])
}

proof fn multiplies_out(pairs: Pairs) {
  claim pairs.first * pairs.second
    == pairs.row(0) + 0x100 * pairs.row(1) + 0x1_0000 * pairs.row(2) + 0x100_0000 * pairs.row(3)
  claim if pairs.is_short {
    pairs.a[2] == 0 and pairs.a[3] == 0 and pairs.b[2] == 0 and pairs.b[3] == 0
  }

  prove pairs.first
    == pairs.a[0] + 0x100 * pairs.a[1] + 0x1_0000 * pairs.a[2] + 0x100_0000 * pairs.a[3]
  prove pairs.second
    == pairs.b[0] + 0x100 * pairs.b[1] + 0x1_0000 * pairs.b[2] + 0x100_0000 * pairs.b[3]
}

// So adding up the pairs doesn't overflow.
proof fn upper_halves_are_small(pairs: Pairs) {
  require can_multiply(pairs.first, pairs.second)

  spec a = pairs.a
  spec b = pairs.b
  claim a[2] * b[2] + 0x100 * (a[3] * b[2] + a[2] * b[3]) + 0x1_0000 * (a[3] * b[3])
    <= 0x8000 * 0xffff
  claim pairs.first * pairs.second <= Int.max_value()
}
