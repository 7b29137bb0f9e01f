// Multiplies magnitudes by the handheld's methods, arranged to be quick on the host.
//
// A mix of needs and operands defeats the host's branch predictor, so this code chooses with masks
// and seldom branches. Every value still comes from shifts, additions and the plan's tables. An
// Answer here has the steps that the handheld would take, but no signs.
part proofs/lane_products, proofs/lane_savings

import masks
import ./cpu { Byte, Counts, OperandBytes, byte_at, can_multiply }
import ./logarithms { Scale }
import ./routine { Answer }
import ./squares { Squares }
import ./tables { Memory, entry_is_stored }

// The absolute value of an operand, and of one that the logarithms reach.
pub type Magnitude = Int where 0 <= it < 1 << 32
pub type SmallMagnitude = Int where 0 <= it <= 128

pub type Half = Int where 0 <= it <= 0xffff
type Position = Int where 0 <= it <= 3

// Adds up one number, shifted by each set bit of the other. A lane takes one bit of each byte.
pub simd fn by_shifting(a: Magnitude, b: Magnitude) -> Int {
  proved require can_multiply(a, b)
  claim result == a * b

  // Any two magnitudes have a product that fits in a u64, so the lanes need no guards.
  var shifted = [u64(0); 8], sums = [u64(0); 8]
  for bit in 0..8 { shifted[bit] = u64(a) << bit }
  for byte in 0..4 {
    for bit in 0..8 {
      invariant every lane in 0..8 { sums[lane] == a * lane_bits(b, lane, byte + Int(lane < bit)) }

      is_set = u64(b) & (1 << (8 * byte + bit)) != 0
      prove lane_bits(b, bit, byte + 1)
        == lane_bits(b, bit, byte) + if is_set { 1 << (8 * byte + bit) } else { 0 }
      prove shifted[bit] << (8 * byte) == a * (1 << (8 * byte + bit))
      sums[bit] += if is_set { shifted[bit] << (8 * byte) } else { 0 }
    }
  }

  var total: u64 = 0
  for bit in 0..8 {
    invariant total == a * lanes_below(b, bit)

    prove lanes_below(b, bit + 1) == lanes_below(b, bit) + lane_bits(b, bit, 4)
    total += sums[bit]
  }

  Int(total)
}

// Every pair of bytes from two numbers, ready for its lookups. Lane i + 4j is for byte i of the
// first number and byte j of the second.
pub type Pairs {
  pub readonly first: ProofOnly<u32>,
  pub readonly second: ProofOnly<u32>,
  a: [u8; 4],
  b: [u8; 4],
  is_short: Bool,  // Both upper halves are zero.
  in_order: u16,   // Has a bit for each pair whose first byte isn't the smaller.
  smaller: [u8; 16],
  distance: [u8; 16],
}
  claim every at in 0..4 {
    @a[at] == byte_at(@first, at) and @b[at] == byte_at(@second, at)
  }
  claim @is_short == (@first < 1 << 16 and @second < 1 << 16)
  claim every lane in 0..16 {
    @smaller[lane] == min(@a[lane % 4], @b[lane / 4])
      and @distance[lane] == (Int(@a[lane % 4]) - @b[lane / 4]).abs()
      and has_bit(@in_order, lane) == (@a[lane % 4] >= @b[lane / 4])
  }

pub inline fn Pairs.new(first: u32, second: u32) -> Pairs {
  claim result.first == first and result.second == second

  (a, b) = (first.le_bytes(), second.le_bytes())
  var firsts = [u8(0); 16], seconds = [u8(0); 16], smaller = [u8(0); 16], distance = [u8(0); 16]
  for lane in 0..16 { firsts[lane] = a[lane % 4] }
  for lane in 0..16 { seconds[lane] = b[lane / 4] }
  for lane in 0..16 {
    smaller[lane] = min(firsts[lane], seconds[lane])
    distance[lane] = max(firsts[lane], seconds[lane]) - smaller[lane]
  }

  in_order = masks.bitmask_x16(lane => smaller[lane] == seconds[lane])
  Pairs {
    first: proof_only(first),
    second: proof_only(second),
    a,
    b,
    is_short: (first | second) >> 16 == 0,
    in_order,
    smaller,
    distance,
  }
}

// How many fewer additions than their budget some of the pairs take. It agrees with
// `additions_for_bytes`.
pub inline fn Pairs.skipped_additions(self, squares: Squares, lanes: u16) -> Int {
  claim result == savings_in(squares, @first, @second, lanes) and 0 <= result <= 192

  negations = (@in_order & lanes).count_ones()
  proof ones_are_counted(@in_order, lanes)
  prove every lane in 0..16 {
    lane_savings(squares, @first, @second, lanes, lane)
      == both_have(@in_order, lanes, lane)
        + if squares is :whole and has_bit(lanes, lane) and @distance[lane] & 1 == 0 {
          2
        } else {
          0
        }
  }

  if squares is :quarter { return negations }

  even = masks.bitmask_x16(lane => @distance[lane] & 1 == 0)
  proof ones_are_counted(even, lanes)
  prove every lane in 0..16 {
    lane_savings(squares, @first, @second, lanes, lane)
      == both_have(@in_order, lanes, lane) + 2 * both_have(even, lanes, lane)
  }

  negations + 2 * (even & lanes).count_ones()
}

// A long multiplication. Most numbers are shorter than their widths, so it often needs only the
// four pairs of the lower halves.
pub inline fn Pairs.product(self, memory: Memory, squares: Squares) -> Int {
  proved require can_multiply(@first, @second), squares.reach(memory, max(@first, @second))
  claim result == @first * @second
  claim never panics

  var halves = [u8(0); 16], middles = [u8(0); 16], shortfalls = [u8(0); 16]
  for lane in 0..16 {
    invariant every done in 0..lane {
      halves[done] == @distance[done] >> 1
        and middles[done] == @smaller[done] + halves[done]
        and shortfalls[done] == if @distance[done] & 1 == 1 { @smaller[done] } else { 0 }
    }

    halves[lane] = @distance[lane] >> 1
    middles[lane] = @smaller[lane] + halves[lane]
    shortfalls[lane] = if @distance[lane] & 1 == 1 { @smaller[lane] } else { 0 }
  }

  proof multiplies_out(self)
  proof upper_halves_are_small(self)
  match squares {
    :quarter => add_up(@is_short, _ => 0, (i, j) => @by_quarters(memory, i, j))
    :whole => add_up(
      @is_short,
      j => shortfall_of_row(shortfalls, j),
      (i, j) => {
        proof squares_give_product(@a[i], @b[j], @smaller[i + 4 * j], @distance[i + 4 * j])
        product =
          entry(memory, squares, middles[i + 4 * j]) - entry(memory, squares, halves[i + 4 * j])
        prove product == @a[i] * @b[j] - shortfalls[i + 4 * j] and 0 <= product <= 255 * 255
        product
      },
    )
  }
}

inline fn Pairs.by_quarters(self, memory: Memory, i: Position, j: Position) -> Int {
  proved require Squares.quarter.reach(memory, max(@first, @second))
  claim result == @a[i] * @b[j] and 0 <= result <= 255 * 255

  proof squares_give_product(@a[i], @b[j], @smaller[i + 4 * j], @distance[i + 4 * j])
  entry(memory, :quarter, Int(@a[i]) + @b[j]) - entry(memory, :quarter, @distance[i + 4 * j])
}

inline fn shortfall_of_row(shortfalls: [u8; 16], j: Position) -> Int {
  claim result
    == shortfalls[4 * j]
      + 0x100 * shortfalls[4 * j + 1]
      + 0x1_0000 * shortfalls[4 * j + 2]
      + 0x100_0000 * shortfalls[4 * j + 3]

  shortfalls.load_le32(4 * j)
}

// Adds each pair's product in its place, along with what each row is short by.
inline fn add_up(
  is_short: Bool,
  shortfall: fn(Position) -> Int,
  product: fn(Position, Position) -> Int,
) -> Int {
  low = add_block(0, 0, product) + shortfall(0) + (shortfall(1) << 8)
  if is_short { return low }

  middle = add_block(2, 0, product) + add_block(0, 2, product) + shortfall(2) + (shortfall(3) << 8)
  low + (middle << 16) + (add_block(2, 2, product) << 32)
}

inline fn add_block(i: Position, j: Position, product: fn(Position, Position) -> Int) -> Int {
  product(i, j) + ((product(i + 1, j) + product(i, j + 1)) << 8) + (product(i + 1, j + 1) << 16)
}

// Multiplies each pair of different bytes once, and adds it twice.
pub inline fn square_by_squares(memory: Memory, squares: Squares, a: Magnitude) -> Int {
  proved require can_multiply(a, a), squares.reach(memory, a)
  claim result == a * a

  (low, high) = (a & 0xffff, a >> 16)
  total = square_of_half(memory, squares, low)
  if high == 0 { return total }

  cross = of_half_and_byte(memory, squares, low, high & 0xff)
    + (of_half_and_byte(memory, squares, low, high >> 8) << 8)
  total + (cross << 17) + (square_of_half(memory, squares, high) << 32)
}

inline fn square_of_half(memory: Memory, squares: Squares, a: Half) -> Int {
  proved require squares.reach(memory, a)
  claim result == a * a

  (low, high) = (a & 0xff, a >> 8)
  square_of_byte(memory, squares, low)
    + (of_bytes(memory, squares, low, high) << 9)
    + (square_of_byte(memory, squares, high) << 16)
}

inline fn square_of_byte(memory: Memory, squares: Squares, a: Byte) -> Int {
  proved require squares.reach(memory, a)
  claim result == a * a

  entry(memory, squares, if squares is :whole { a } else { a + a })
}

pub inline fn of_half_and_byte(memory: Memory, squares: Squares, a: Half, b: Byte) -> Int {
  proved require squares.reach(memory, max(a, b))
  claim result == a * b

  of_bytes(memory, squares, a & 0xff, b) + (of_bytes(memory, squares, a >> 8, b) << 8)
}

// It reads the same two entries as Squares.byte_product.
pub inline fn of_bytes(memory: Memory, squares: Squares, a: Byte, b: Byte) -> Int {
  proved require squares.reach(memory, max(a, b))
  claim result == a * b

  sum = a + b
  if squares is :quarter {
    return entry(memory, squares, sum) - entry(memory, squares, (a - b).abs())
  }

  (smaller, middle) = (min(a, b), sum >> 1)
  product = entry(memory, squares, middle) - entry(memory, squares, middle - smaller)
  if sum & 1 == 1 { product + smaller } else { product }
}

// The steps of `of_bytes` on the handheld. It reads two entries of two bytes each, and with whole
// squares it halves the difference.
pub inline fn counts_for_bytes(squares: Squares, a: Byte, b: Byte) -> Counts {
  additions = additions_for_bytes(squares, a, b)
  Counts { lookups: 2 * 2, additions, shifts: Int(squares is :whole) }
}

// A product of two bytes negates their difference if the first is the smaller. With whole squares,
// it also makes up for a difference that's odd.
pub inline fn additions_for_bytes(squares: Squares, a: Byte, b: Byte) -> Int {
  claim result == squares.byte_product_budget().additions - squares.savings(a, b)

  4 + Int(a < b) + if squares is :whole { 2 * ((a ^ b) & 1) } else { 0 }
}

// The upper table follows the lower one in memory.
inline fn entry(memory: Memory, squares: Squares, index: Int) -> Int {
  proved require 0 <= index <= squares.upper.last
  proved require memory.tables.has(
    if index <= squares.lower.last { squares.lower } else { squares.upper }
  )
  claim result == if squares is :whole { index * index } else { index * index / 4 }

  proof entry_is_stored(
    memory,
    if index <= squares.lower.last { squares.lower } else { squares.upper },
    index,
  )
  memory.entry_at(squares.lower.slot(index))
}

// Zero has no logarithm, so it gets that of 1, and the caller drops the answer. In both scales, the
// logarithms begin at index 1 and the antilogarithms at 0, which is quicker than asking `slot`.
pub inline fn logarithm(memory: Memory, scale: Scale, a: SmallMagnitude) -> Byte {
  proved require memory.tables.has(scale.logs)
  claim result == scale.logs.entry(max(a, 1))

  memory.entry_at(scale.logs.first_slot() + max(a, 1) - 1)
}

pub inline fn by_logarithms(
  memory: Memory,
  scale: Scale,
  a: SmallMagnitude,
  b: SmallMagnitude,
) -> Answer {
  proved require memory.tables.has_all(scale.multiply_tables())
  claim result.value == scale.product(a, b)
  claim result.counts.steps() == scale.multiply_steps(a, b)

  log = logarithm(memory, scale, a) + logarithm(memory, scale, b)
  from_logarithm(memory, scale, log, logs_read: 2, is_needed: min(a, b) > 0)
}

// The handheld reads a square's logarithm once, and adds it to itself.
pub inline fn square_by_logarithms(memory: Memory, scale: Scale, a: SmallMagnitude) -> Answer {
  proved require memory.tables.has_all(scale.multiply_tables())
  claim result.value == scale.product(a, a)
  claim result.counts.steps() == scale.square_steps(a)

  log = logarithm(memory, scale, a)
  from_logarithm(memory, scale, log + log, logs_read: 1, is_needed: a > 0)
}

// Finishes a product from its logarithm. If an operand is zero, that isn't needed, and the handheld
// takes no steps.
inline fn from_logarithm(
  memory: Memory,
  scale: Scale,
  log: Int,
  logs_read: Byte,
  is_needed: Bool,
) -> Answer {
  proved require memory.tables.has_all(scale.multiply_tables()),
    0 <= log <= scale.upper_antilogs.last

  // The upper table follows the lower one here, and each of its entries takes a second lookup.
  is_upper = log >= scale.upper_antilogs.first
  proof entry_is_stored(memory, if is_upper { scale.upper_antilogs } else { scale.antilogs }, log)
  antilog = memory.entry_at(scale.antilogs.first_slot() + log)
  lookups = logs_read + 1 + Int(is_upper)
  Answer {
    value: only_if(is_needed, antilog),
    counts: Counts { lookups: only_if(is_needed, lookups), additions: Int(is_needed) },
  }
}

// Returns a number or 0 with no branch, as -1 has every bit set.
pub inline fn only_if(is_needed: Bool, number: Int) -> Int {
  claim result == if is_needed { number } else { 0 }

  number & -Int(is_needed)
}
