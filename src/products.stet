// Multiplies magnitudes by the handheld's methods, arranged to be quick on the host.
//
// A mix of needs and operands defeats the host's branch predictor, so this code chooses with masks
// and seldom branches. Every value still comes from shifts, additions and the plan's tables.
import masks
import ./cpu { Byte }
import ./logarithms { Scale }
import ./squares { Squares }
import ./tables { Memory }

// The absolute value of an operand, and of one that's a single byte.
pub type Magnitude = Int where 0 <= it <= 1 << 31
pub type ByteMagnitude = Int where 0 <= it <= 128

pub type Half = Int where 0 <= it <= 0xffff
type Position = Int where 0 <= it <= 3

// Adds up one number, shifted by each set bit of the other. A lane takes one bit of each byte.
pub simd fn by_shifting(a: Magnitude, b: Magnitude) -> Int {
  var shifted = [0; 8], sums = [0; 8]
  for bit in 0..8 { shifted[bit] = a << bit }
  for byte in 0..4 {
    for bit in 0..8 {
      is_set = u64(b) & (1 << (8 * byte + bit)) != 0
      sums[bit] += if is_set { shifted[bit] << (8 * byte) } else { 0 }
    }
  }

  var total = 0
  for bit in 0..8 { total += sums[bit] }
  total
}

// Every pair of bytes from two numbers, ready for its lookups. Lane i + 4j is for byte i of the
// first number and byte j of the second.
pub type Pairs {
  a: [u8; 4],
  b: [u8; 4],
  is_short: Bool,  // Both upper halves are zero.
  in_order: u16,   // Has a bit for each pair whose first byte isn't the smaller.
  smaller: [u8; 16],
  distance: [u8; 16],
}

pub inline fn Pairs.new(first: u32, second: u32) -> Pairs {
  (a, b) = (first.le_bytes(), second.le_bytes())
  var firsts = [u8(0); 16], seconds = [u8(0); 16], smaller = [u8(0); 16], distance = [u8(0); 16]
  for lane in 0..16 { firsts[lane] = a[lane % 4] }
  for lane in 0..16 { seconds[lane] = b[lane / 4] }
  for lane in 0..16 {
    smaller[lane] = min(firsts[lane], seconds[lane])
    distance[lane] = max(firsts[lane], seconds[lane]) - smaller[lane]
  }

  in_order = masks.bitmask_x16(lane => smaller[lane] == seconds[lane])
  Pairs { a, b, is_short: (first | second) >> 16 == 0, in_order, smaller, distance }
}

// How many fewer additions than their limit some of the pairs take. It agrees with
// `additions_for_bytes`.
pub inline fn Pairs.skipped_additions(self, squares: Squares, lanes: u16) -> Int {
  negations = (@in_order & lanes).count_ones()
  if squares is :quarter { return negations }

  even = masks.bitmask_x16(lane => @distance[lane] & 1 == 0)
  negations + 2 * (even & lanes).count_ones()
}

// A long multiplication. Most numbers are shorter than their widths, so it often needs only the
// four pairs of the lower halves.
pub inline fn Pairs.product(self, memory: Memory, squares: Squares) -> Int {
  var halves = [u8(0); 16], middles = [u8(0); 16], shortfalls = [u8(0); 16]
  for lane in 0..16 {
    halves[lane] = @distance[lane] >> 1
    middles[lane] = @smaller[lane] + halves[lane]
    shortfalls[lane] = if @distance[lane] & 1 == 1 { @smaller[lane] } else { 0 }
  }

  match squares {
    :quarter => add_up(
      @is_short,
      _ => 0,
      (i, j) => {
        entry(memory, squares, Int(@a[i]) + @b[j]) - entry(memory, squares, @distance[i + 4 * j])
      },
    )
    :whole => add_up(
      @is_short,
      j => Int(shortfalls.load_le32(4 * j)),
      (i, j) => {
        entry(memory, squares, middles[i + 4 * j]) - entry(memory, squares, halves[i + 4 * j])
      },
    )
  }
}

// Adds each pair's product in its place, along with what each row is short by.
inline fn add_up(
  is_short: Bool,
  shortfall: fn(Position) -> Int,
  product: fn(Position, Position) -> Int,
) -> Int {
  low = add_block(0, 0, product) + shortfall(0) + (shortfall(1) << 8)
  if is_short { return low }

  middle = add_block(2, 0, product) + add_block(0, 2, product) + shortfall(2) + (shortfall(3) << 8)
  low + (middle << 16) + (add_block(2, 2, product) << 32)
}

inline fn add_block(i: Position, j: Position, product: fn(Position, Position) -> Int) -> Int {
  product(i, j) + ((product(i + 1, j) + product(i, j + 1)) << 8) + (product(i + 1, j + 1) << 16)
}

// Multiplies each pair of different bytes once, and adds it twice.
pub inline fn square_by_squares(memory: Memory, squares: Squares, a: Magnitude) -> Int {
  (low, high) = (a & 0xffff, a >> 16)
  total = square_of_half(memory, squares, low)
  if high == 0 { return total }

  cross = of_half_and_byte(memory, squares, low, high & 0xff)
    + (of_half_and_byte(memory, squares, low, high >> 8) << 8)
  total + (cross << 17) + (square_of_half(memory, squares, high) << 32)
}

inline fn square_of_half(memory: Memory, squares: Squares, a: Half) -> Int {
  (low, high) = (a & 0xff, a >> 8)
  square_of_byte(memory, squares, low)
    + (of_bytes(memory, squares, low, high) << 9)
    + (square_of_byte(memory, squares, high) << 16)
}

inline fn square_of_byte(memory: Memory, squares: Squares, a: Byte) -> Int {
  entry(memory, squares, if squares is :whole { a } else { a + a })
}

pub inline fn of_half_and_byte(memory: Memory, squares: Squares, a: Half, b: Byte) -> Int {
  of_bytes(memory, squares, a & 0xff, b) + (of_bytes(memory, squares, a >> 8, b) << 8)
}

// It reads the same two entries as Squares.byte_product.
pub inline fn of_bytes(memory: Memory, squares: Squares, a: Byte, b: Byte) -> Int {
  sum = a + b
  if squares is :quarter {
    return entry(memory, squares, sum) - entry(memory, squares, (a - b).abs())
  }

  (smaller, middle) = (min(a, b), sum >> 1)
  product = entry(memory, squares, middle) - entry(memory, squares, middle - smaller)
  if sum & 1 == 1 { product + smaller } else { product }
}

// A product of two bytes negates their difference if the first is the smaller. With whole squares,
// it also makes up for a difference that's odd.
pub inline fn additions_for_bytes(squares: Squares, a: Byte, b: Byte) -> Int {
  4 + Int(a < b) + if squares is :whole { 2 * ((a ^ b) & 1) } else { 0 }
}

// The upper table follows the lower one in memory.
inline fn entry(memory: Memory, squares: Squares, index: Int) -> Int {
  memory.word(squares.lower.start + 2 * index)
}

// Zero has no logarithm, so it gets that of 1, and the caller drops the answer.
pub inline fn logarithm(memory: Memory, scale: Scale, a: ByteMagnitude) -> Byte {
  memory.byte(scale.logs.start + max(a, 1) - 1)
}

// Returns the product, and the lookups that it took.
pub inline fn by_logarithms(
  memory: Memory,
  scale: Scale,
  a: ByteMagnitude,
  b: ByteMagnitude,
) -> (Int, Int) {
  log = logarithm(memory, scale, a) + logarithm(memory, scale, b)

  // The upper table follows the lower one, and each of its entries takes a second byte.
  is_upper = Int(log >= scale.upper_antilogs.first)
  at = scale.antilogs.start + log + max(log - scale.upper_antilogs.first, 0)
  antilog = memory.byte(at) + ((memory.byte(at + is_upper) & -is_upper) << 8)
  is_needed = -Int(min(a, b) > 0)
  (antilog & is_needed, (3 + is_upper) & is_needed)
}
