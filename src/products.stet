// Multiplies magnitudes by the handheld's methods, arranged to be quick on the host.
//
// A mix of needs and operands defeats the host's branch predictor, so this code chooses with masks
// and seldom branches. It counts nothing as it goes: src/kernel.stet works out the counts.
import masks
import ./cpu { Byte }
import ./logarithms { Scale }
import ./squares { Squares }
import ./tables { Memory, Table }

// The absolute value of an operand, and of one that's a single byte.
pub type Magnitude = Int where 0 <= it <= 1 << 31
pub type ByteMagnitude = Int where 0 <= it <= 128

// A product of two bytes, as it comes from the tables.
type Partial = Int where -0xffff <= it <= 0xffff + 0xff

// Adds up `a` shifted by each set bit of `b`, with a lane for each bit.
pub simd fn by_shifting(a: Magnitude, b: Magnitude) -> Int {
  var parts = [0; 32]
  for bit in 0..32 {
    parts[bit] = if (b >> bit) & 1 == 1 { a << bit } else { 0 }
  }

  var total = 0
  for bit in 0..32 { total += parts[bit] }
  total
}

// A long multiplication. Most numbers are shorter than their widths, so it leaves out each upper
// half that's zero.
pub inline fn by_squares(memory: Memory, squares: Squares, a: Magnitude, b: Magnitude) -> Int {
  (large, small) = (max(a, b), min(a, b))
  var total = of_halves(memory, squares, large & 0xffff, small & 0xffff)
  if large >> 16 == 0 { return total }

  total += of_halves(memory, squares, large >> 16, small & 0xffff) << 16
  if small >> 16 == 0 { return total }

  total
    + (of_halves(memory, squares, large & 0xffff, small >> 16) << 16)
    + (of_halves(memory, squares, large >> 16, small >> 16) << 32)
}

pub type Half = Int where 0 <= it <= 0xffff

inline fn of_halves(memory: Memory, squares: Squares, a: Half, b: Half) -> Int {
  of_half_and_byte(memory, squares, a, b & 0xff)
    + (of_half_and_byte(memory, squares, a, b >> 8) << 8)
}

pub inline fn of_half_and_byte(memory: Memory, squares: Squares, a: Half, b: Byte) -> Int {
  of_bytes(memory, squares, a & 0xff, b) + (of_bytes(memory, squares, a >> 8, b) << 8)
}

// Multiplies each pair of different bytes once, and adds it twice.
pub inline fn square_by_squares(memory: Memory, squares: Squares, a: Magnitude) -> Int {
  (low, high) = (a & 0xffff, a >> 16)
  total = square_of_half(memory, squares, low)
  if high == 0 { return total }

  total
    + (of_halves(memory, squares, low, high) << 17)
    + (square_of_half(memory, squares, high) << 32)
}

inline fn square_of_half(memory: Memory, squares: Squares, a: Half) -> Int {
  (low, high) = (a & 0xff, a >> 8)
  square_of_byte(memory, squares, low)
    + (of_bytes(memory, squares, low, high) << 9)
    + (square_of_byte(memory, squares, high) << 16)
}

inline fn square_of_byte(memory: Memory, squares: Squares, a: Byte) -> Int {
  match squares {
    :quarter => memory.word(Table.quarter_squares.start + 4 * a)
    :whole => memory.word(Table.squares.start + 2 * a)
  }
}

// It reads the same two entries as Squares.byte_product.
pub inline fn of_bytes(memory: Memory, squares: Squares, a: Byte, b: Byte) -> Partial {
  (sum, distance) = (a + b, (a - b).abs())
  match squares {
    :quarter => {
      start = Table.quarter_squares.start
      memory.word(start + 2 * sum) - memory.word(start + 2 * distance)
    }
    :whole => {
      start = Table.squares.start
      shortfall = min(a, b) & -(sum & 1)
      memory.word(start + (sum & ~1)) - memory.word(start + (distance & ~1)) + shortfall
    }
  }
}

// A product of two bytes negates their difference if the first is the smaller. With whole squares,
// it also makes up for a difference that's odd.
pub inline fn additions_for_bytes(squares: Squares, a: Byte, b: Byte) -> Int {
  4 + Int(a < b) + if squares is :whole { 2 * ((a ^ b) & 1) } else { 0 }
}

// How many fewer additions than their limit some products of bytes take. Bit i + 4j of `pairs`
// stands for byte i of `a` times byte j of `b`. All sixteen are tested in one vector.
pub inline fn skipped_additions(squares: Squares, a: u32, b: u32, pairs: u16) -> Int {
  (a_bytes, b_bytes) = (a.le_bytes(), b.le_bytes())
  var firsts = [u8(0); 16], seconds = [u8(0); 16]
  for pair in 0..16 { firsts[pair] = a_bytes[pair % 4] }
  for pair in 0..16 { seconds[pair] = b_bytes[pair / 4] }

  in_order = masks.bitmask_x16(pair => firsts[pair] >= seconds[pair]) & pairs
  if squares is :quarter { return in_order.count_ones() }

  even = masks.bitmask_x16(pair => (firsts[pair] ^ seconds[pair]) & 1 == 0) & pairs
  in_order.count_ones() + 2 * even.count_ones()
}

pub inline fn logarithm(memory: Memory, scale: Scale, a: ByteMagnitude) -> Byte {
  memory.byte(scale.logs.start + max(a, 1) - 1)
}

// Returns the product, and the lookups that it took. Zero has no logarithm, so it's looked up as
// if it were 1, and that answer is dropped.
pub inline fn by_logarithms(
  memory: Memory,
  scale: Scale,
  a: ByteMagnitude,
  b: ByteMagnitude,
) -> (Int, Int) {
  log = logarithm(memory, scale, a) + logarithm(memory, scale, b)

  // The upper table follows the lower one, and each of its entries takes a second byte.
  excess = max(log - scale.upper_antilogs.first, 0)
  is_upper = log >= scale.upper_antilogs.first
  at = scale.antilogs.start + log + excess
  entry = memory.byte(at) + (memory.byte(at + Int(is_upper)) & -Int(is_upper)) * 256
  is_zero = min(a, b) == 0
  (if is_zero { 0 } else { entry }, if is_zero { 0 } else { 3 + Int(is_upper) })
}
