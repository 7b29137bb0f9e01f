// The handheld's processor, which can add, subtract and shift one byte at a time.
//
// Every routine does its arithmetic here, so its counts are those of the steps that it really took.
// A number of several bytes is kept in one Int. Adding two of them stands for a chain of byte
// additions, each of which takes the carry of the one before, and is counted as that many. Each
// step requires its numbers to fit the bytes that it's charged for, so none can be undercounted.

// The bytes in an operand.
pub type OperandBytes = Int where 1 <= it <= 4

// The bytes in any number that a routine works on. The longest is a product of two operands.
pub type Length = Int where 1 <= it <= 8

pub type Byte = Int where 0 <= it <= 255
pub type Bit = Int where 0 <= it <= 1

// The steps that some work takes. Each is on a single byte.
pub data Counts {
  lookups: Int = 0,
  additions: Int = 0,  // Subtracting, comparing and negating count as additions.
  shifts: Int = 0,     // Each moves a byte by one bit.
}

Counts is Shown {
  fn text(self) -> Text {
    lookups = @lookups.with_noun("lookup")
    "{lookups}, {@additions.with_noun("addition")}, {@shifts.with_noun("shift")}"
  }
}

pub fn Counts.plus(self, other: Counts) -> Counts {
  Counts {
    lookups: @lookups + other.lookups,
    additions: @additions + other.additions,
    shifts: @shifts + other.shifts,
  }
}

pub fn Counts.times(self, n: Int) -> Counts {
  Counts { lookups: @lookups * n, additions: @additions * n, shifts: @shifts * n }
}

// The larger count of each kind.
pub fn Counts.max(self, other: Counts) -> Counts {
  Counts {
    lookups: max(@lookups, other.lookups),
    additions: max(@additions, other.additions),
    shifts: max(@shifts, other.shifts),
  }
}

pub fn Counts.is_within(self, limit: Counts) -> Bool {
  @lookups <= limit.lookups and @additions <= limit.additions and @shifts <= limit.shifts
}

pub type Cpu { pub readonly counts: Counts }

pub fn Cpu.new() -> Cpu { Cpu { counts: Counts {} } }

// Whether the steps that were taken since `before` are within a limit.
pub spec fn Cpu.took_at_most(self, before: Cpu, limit: Counts) -> Bool {
  @counts.lookups <= before.counts.lookups + limit.lookups
    and @counts.additions <= before.counts.additions + limit.additions
    and @counts.shifts <= before.counts.shifts + limit.shifts
}

// Whether an unsigned number can be held in so many bytes.
pub spec fn fits(value: Int, bytes: Int) -> Bool { 0 <= value < 1 << (8 * bytes) }

// Whether a number is the absolute value of a signed operand of so many bytes.
pub spec fn is_magnitude(value: Int, bytes: Int) -> Bool { 0 <= value <= 1 << (8 * bytes - 1) }

// Reads a table's entry, of one byte or two.
pub fn Cpu.read(edit self, table: [u8], at: Int, bytes: Int) -> Int {
  proved require 1 <= bytes <= 2, 0 <= at <= table.size - bytes

  @counts.lookups += bytes
  if bytes == 1 { table[at] } else { table.load_le16(at) }
}

pub fn Cpu.add(edit self, a: Int, b: Int, bytes: Length) -> Int {
  proved require a >= 0, b >= 0, fits(a + b, bytes)

  @counts.additions += bytes
  a + b
}

// Adds a part to the bytes of a total from `at` up, and leaves those below alone.
pub fn Cpu.add_at(edit self, total: Int, part: Int, at: Int, bytes: Length) -> Int {
  proved require total >= 0, part >= 0, 0 <= at <= 3, fits(total + (part << (8 * at)), at + bytes)

  @counts.additions += bytes
  total + (part << (8 * at))
}

// The carry is kept, as the result's ninth bit.
pub fn Cpu.add_bytes(edit self, a: Byte, b: Byte) -> Int {
  @counts.additions += 1
  a + b
}

// The borrow is kept, as the result's sign.
pub fn Cpu.subtract_bytes(edit self, a: Byte, b: Byte) -> Int {
  @counts.additions += 1
  a - b
}

pub fn Cpu.subtract(edit self, a: Int, b: Int, bytes: Length) -> Int {
  proved require fits(a, bytes), 0 <= b <= a

  @counts.additions += bytes
  a - b
}

// Returns none if the subtraction borrows, so it also serves as a comparison.
pub fn Cpu.try_subtract(edit self, a: Int, b: Int, bytes: Length) -> Int? {
  proved require fits(a, bytes), fits(b, bytes)

  @counts.additions += bytes
  if a >= b { a - b } else { none }
}

// Gives or removes a sign. A negative number is in two's complement, with its sign in a flag.
pub fn Cpu.negate_if(edit self, is_needed: Bool, value: Int, bytes: Length) -> Int {
  proved require fits(value, bytes) or fits(-value, bytes)

  @counts.additions += if is_needed { bytes } else { 0 }
  if is_needed { -value } else { value }
}

// Doubles a number, and puts the carry in its lowest bit.
pub fn Cpu.shift_left(edit self, value: Int, carry: Bit, bytes: Length) -> Int {
  proved require value >= 0, fits(2 * value + carry, bytes)

  @counts.shifts += bytes
  (value << 1) + carry
}

// Halves a number, puts the carry in its highest bit, and also returns the bit that fell out.
pub fn Cpu.shift_right(edit self, value: Int, carry: Bit, bytes: OperandBytes) -> (Int, Bit) {
  proved require fits(value, bytes)

  @counts.shifts += bytes
  ((value >> 1) + (carry << (8 * bytes - 1)), value & 1)
}

// The functions below take no steps, as they only say which bytes are meant.

pub fn byte_at(value: Int, at: Int) -> Byte { (value >> (8 * at)) & 0xff }

pub fn low_bytes(value: Int, count: OperandBytes) -> Int { value & ((1 << (8 * count)) - 1) }

pub proof fn one_more_byte(value: Int, at: Int) {
  require fits(value, 4), 1 <= at <= 3
  claim low_bytes(value, at + 1) == low_bytes(value, at) + (byte_at(value, at) << (8 * at))
}

// Puts two numbers side by side.
pub fn join(high: Int, low: Int, low_length: Length) -> Int {
  proved require high >= 0, low_length <= 7, fits(low, low_length)

  (high << (8 * low_length)) + low
}
