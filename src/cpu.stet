// The handheld's processor, which can add, subtract and shift one byte at a time.
//
// A plain routine keeps its numbers in Registers, which only this module can look into, so it can't
// take an uncounted step by accident. Adding two numbers of several bytes stands for a chain of
// byte additions, each of which takes the carry of the one before, and is counted as that many.
// Each step requires its numbers to fit the bytes that it's charged for, so none is undercounted.

// The bytes in an operand.
pub type OperandBytes = Int where 1 <= it <= 4

// The bytes in any number that a routine works on. The longest is a product of two operands.
pub type Length = Int where 1 <= it <= 8

pub type Byte = Int where 0 <= it <= 255

// The steps that some work takes. Each is on a single byte.
pub data Counts {
  lookups: Int = 0,
  additions: Int = 0,  // Subtracting, comparing and negating count as additions.
  shifts: Int = 0,     // Each moves a byte by one bit.
}

Counts is Shown {
  fn text(self) -> Text {
    lookups = @lookups.with_noun("lookup")
    "{lookups}, {@additions.with_noun("addition")}, {@shifts.with_noun("shift")}"
  }
}

pub fn Counts.plus(self, other: Counts) -> Counts {
  require Int.min_value() <= @lookups + other.lookups <= Int.max_value()
  require Int.min_value() <= @additions + other.additions <= Int.max_value()
  require Int.min_value() <= @shifts + other.shifts <= Int.max_value()

  Counts {
    lookups: @lookups + other.lookups,
    additions: @additions + other.additions,
    shifts: @shifts + other.shifts,
  }
}

pub fn Counts.times(self, n: Int) -> Counts {
  require Int.min_value() <= @lookups * n <= Int.max_value()
  require Int.min_value() <= @additions * n <= Int.max_value()
  require Int.min_value() <= @shifts * n <= Int.max_value()

  Counts { lookups: @lookups * n, additions: @additions * n, shifts: @shifts * n }
}

// The larger count of each kind.
pub fn Counts.max(self, other: Counts) -> Counts {
  Counts {
    lookups: max(@lookups, other.lookups),
    additions: max(@additions, other.additions),
    shifts: max(@shifts, other.shifts),
  }
}

pub fn Counts.is_within(self, limit: Counts) -> Bool {
  @lookups <= limit.lookups and @additions <= limit.additions and @shifts <= limit.shifts
}

// Counts, as a claim works them out. Each plain routine has a formula for the steps that it takes,
// and its kernel is proved to count by the same one.
pub spec data Steps { lookups: Int = 0, additions: Int = 0, shifts: Int = 0 }

internal spec fn Counts.steps(self) -> Steps { @saving(0) }

// The steps of some work that takes its budget, but for so many additions.
internal spec fn Counts.saving(self, additions: Int) -> Steps {
  Steps { lookups: @lookups, additions: @additions - additions, shifts: @shifts }
}

pub spec fn Steps.plus(self, other: Steps) -> Steps {
  Steps {
    lookups: @lookups + other.lookups,
    additions: @additions + other.additions,
    shifts: @shifts + other.shifts,
  }
}

pub spec fn Steps.times(self, n: Int) -> Steps {
  Steps { lookups: @lookups * n, additions: @additions * n, shifts: @shifts * n }
}

pub spec fn Steps.is_within(self, limit: Counts) -> Bool {
  0 <= @lookups <= limit.lookups
    and 0 <= @additions <= limit.additions
    and 0 <= @shifts <= limit.shifts
}

// Whether an unsigned number can be held in so many bytes.
pub spec fn fits(value: Int, bytes: Int) -> Bool { 0 <= value < 1 << (8 * bytes) }

// Whether a number is the absolute value of a signed operand of so many bytes.
pub spec fn is_magnitude(value: Int, bytes: Int) -> Bool { 0 <= value <= 1 << (8 * bytes - 1) }

// Whether two magnitudes have a product that's sure to fit in an Int.
pub spec fn can_multiply(a: Int, b: Int) -> Bool { min(a, b) <= 1 << 31 }

pub proof fn product_fits(a: Int, a_bytes: OperandBytes, b: Int, b_bytes: OperandBytes) {
  require fits(a, a_bytes), fits(b, b_bytes)
  claim fits(a * b, a_bytes + b_bytes)
}

pub spec fn byte_at(value: Int, at: Int) -> Byte {
  require at >= 0

  (value >> (8 * at)) & 0xff
}

pub spec fn low_bytes(value: Int, count: OperandBytes) -> Int { value & ((1 << (8 * count)) - 1) }

pub proof fn one_more_byte(value: Int, at: Int) {
  require fits(value, 4), 1 <= at <= 3
  claim low_bytes(value, at + 1) == low_bytes(value, at) + (byte_at(value, at) << (8 * at))
}

// A number on the handheld. It's sealed, so that other modules can't even compare two with `==`.
pub type Register { held: Held<Int> }

sealed Held

pub inline fn Register.new(value: Int) -> Register { Register { held: Held(value) } }

inline fn Register.number(self) -> Int { reveal @held }

pub spec fn Register.value(self) -> Int { @number() }

// These take no steps, as they only test a flag or a bit, or say which bytes are meant.

pub fn Register.is_zero(self) -> Bool { @number() == 0 }

pub fn Register.is_negative(self) -> Bool { @number() < 0 }

pub fn Register.has_bit(self, bit: Int) -> Bool {
  proved require 0 <= bit < 32

  (@number() >> bit) & 1 == 1
}

pub fn Register.byte(self, at: Int) -> Register {
  proved require 0 <= at <= 4
  claim result.value() == byte_at(@value(), at)

  Register((@number() >> (8 * at)) & 0xff)
}

pub fn Register.low_bytes(self, count: OperandBytes) -> Register {
  claim result.value() == low_bytes(@value(), count)

  Register(@number() & ((1 << (8 * count)) - 1))
}

pub fn Register.bytes_from(self, at: Int) -> Register {
  proved require 0 <= at <= 4

  Register(@number() >> (8 * at))
}

// Puts two numbers side by side.
pub fn join(high: Register, low: Register, low_length: Length) -> Register {
  proved require high.value() >= 0, low_length <= 7, fits(low.value(), low_length)
  proved require (high.value() << (8 * low_length)) + low.value() <= Int.max_value()

  Register((high.number() << (8 * low_length)) + low.number())
}

// It can't be copied, as the steps of a copy would be lost.
pub unique type Cpu { pub readonly counts: Counts }

pub fn Cpu.new() -> Cpu { Cpu { counts: Counts {} } }

// The only way to get a number out of a Register, after which the processor takes no more steps.
pub fn Cpu.finish(take self, answer: Register) -> (Int, Counts) { (answer.number(), @counts) }

// Whether these are just the steps that were taken since `before`.
pub spec fn Cpu.took(self, before: Cpu, steps: Steps) -> Bool {
  @counts.steps() == before.counts.steps().plus(steps)
}

// Whether so many more steps can be counted with no overflow.
pub spec fn Cpu.has_room(self, budget: Counts) -> Bool {
  max(
    @counts.lookups + budget.lookups,
    max(@counts.additions + budget.additions, @counts.shifts + budget.shifts),
  ) <= Int.max_value()
}

// Reads a byte of a run, where `origin` is the position that index 0 would have. It's the only step
// that reads memory.
pub inline fn Cpu.read(edit self, run: [u8], origin: Int, index: Register) -> Register {
  proved require 0 <= origin + index.value() < run.size, fits(index.value(), 2)
  proved require @has_room(Counts { lookups: 1 })

  // All that a lookup can do is add the index to a fixed address, and read the one byte there.
  claim result.value() == run[origin + index.value()]
  claim @took(old self, Steps { lookups: 1 })

  @counts.lookups += 1
  Register(run[origin + index.number()])
}

fn Cpu.count_additions(edit self, count: Size) {
  proved require @has_room(Counts { additions: count })

  @counts.additions += count
}

pub fn Cpu.add(edit self, a: Register, b: Register, bytes: Length) -> Register {
  proved require a.value() >= 0, b.value() >= 0, fits(a.value() + b.value(), min(bytes, 7))
  proved require @has_room(Counts { additions: bytes })

  @count_additions(bytes)
  Register(a.number() + b.number())
}

// Returns the bytes of the sum, and the carry out of the last of them.
pub fn Cpu.add_with_carry_out(
  edit self,
  a: Register,
  b: Register,
  bytes: OperandBytes,
) -> (Register, Bool) {
  proved require fits(a.value(), bytes), fits(b.value(), bytes)
  proved require @has_room(Counts { additions: bytes })

  @count_additions(bytes)
  split_carry(a.number() + b.number(), bytes)
}

fn split_carry(number: Int, bytes: OperandBytes) -> (Register, Bool) {
  carry = number >= 1 << (8 * bytes)
  (Register(if carry { number - (1 << (8 * bytes)) } else { number }), carry)
}

// Adds a part to the bytes of a total from `at` up, and leaves those below alone.
pub fn Cpu.add_at(edit self, total: Register, part: Register, at: Int, bytes: Length) -> Register {
  proved require total.value() >= 0, part.value() >= 0, 0 <= at <= 3
  proved require fits(total.value() + (part.value() << (8 * at)), at + bytes)
  proved require total.value() + (part.value() << (8 * at)) <= Int.max_value()
  proved require @has_room(Counts { additions: bytes })

  @count_additions(bytes)
  Register(total.number() + (part.number() << (8 * at)))
}

// The carry is kept, as the result's ninth bit.
pub fn Cpu.add_bytes(edit self, a: Register, b: Register) -> Register {
  proved require fits(a.value(), 1), fits(b.value(), 1)
  proved require @has_room(Counts { additions: 1 })

  @count_additions(1)
  Register(a.number() + b.number())
}

// The borrow is kept, as the result's sign.
pub fn Cpu.subtract_bytes(edit self, a: Register, b: Register) -> Register {
  proved require fits(a.value(), 1), fits(b.value(), 1)
  proved require @has_room(Counts { additions: 1 })

  @count_additions(1)
  Register(a.number() - b.number())
}

pub fn Cpu.subtract(edit self, a: Register, b: Register, bytes: Length) -> Register {
  proved require fits(a.value(), bytes), 0 <= b.value() <= a.value()
  proved require @has_room(Counts { additions: bytes })

  @count_additions(bytes)
  Register(a.number() - b.number())
}

// Returns none if the subtraction borrows, so it also serves as a comparison.
pub fn Cpu.try_subtract(edit self, a: Register, b: Register, bytes: Length) -> Register? {
  proved require fits(a.value(), bytes), fits(b.value(), bytes)
  proved require @has_room(Counts { additions: bytes })

  @count_additions(bytes)
  if a.number() >= b.number() { Register(a.number() - b.number()) } else { none }
}

// Subtracts from a number whose highest bit is in the carry, which pays for the borrow.
pub fn Cpu.subtract_from_carried(
  edit self,
  a: Register,
  b: Register,
  bytes: OperandBytes,
) -> Register {
  proved require fits(b.value(), bytes), 0 <= a.value() < b.value()
  proved require @has_room(Counts { additions: bytes })

  @count_additions(bytes)
  Register((1 << (8 * bytes)) + a.number() - b.number())
}

// Gives or removes a sign. A negative number is in two's complement, with its sign in a flag.
pub fn Cpu.negate_if(edit self, is_needed: Bool, a: Register, bytes: Length) -> Register {
  proved require fits(a.value(), bytes) or fits(-a.value(), bytes), a.value() > Int.min_value()
  proved require @has_room(Counts { additions: if is_needed { bytes } else { 0 } })

  @count_additions(if is_needed { bytes } else { 0 })
  Register(if is_needed { -a.number() } else { a.number() })
}

// Doubles a number, and puts the carry in its lowest bit.
pub fn Cpu.shift_left(edit self, a: Register, carry: Bool, bytes: Length) -> Register {
  proved require a.value() >= 0, fits(2 * a.value() + Int(carry), min(bytes, 7))
  proved require @has_room(Counts { shifts: bytes })

  @counts.shifts += bytes
  Register((a.number() << 1) + Int(carry))
}

// The same, and also returns the bit that fell out.
pub fn Cpu.shift_left_with_carry_out(
  edit self,
  a: Register,
  carry: Bool,
  bytes: OperandBytes,
) -> (Register, Bool) {
  proved require fits(a.value(), bytes)
  proved require @has_room(Counts { shifts: bytes })

  @counts.shifts += bytes
  split_carry((a.number() << 1) + Int(carry), bytes)
}

// Halves a number, puts the carry in its highest bit, and also returns the bit that fell out.
pub fn Cpu.shift_right(
  edit self,
  a: Register,
  carry: Bool,
  bytes: OperandBytes,
) -> (Register, Bool) {
  proved require fits(a.value(), bytes)
  proved require @has_room(Counts { shifts: bytes })

  @counts.shifts += bytes
  (Register((a.number() >> 1) + (Int(carry) << (8 * bytes - 1))), a.number() & 1 == 1)
}
