// Divides magnitudes by multiplying by a reciprocal from a table, and then mending the estimate.
part proofs/estimates, proofs/first_digit

import ./cpu { Byte, Counts, Cpu, OperandBytes, Register, Steps, byte_at, fits, is_magnitude, join }
import ./squares { Squares, max_product_savings }
import ./tables { Memory, TableSet }

// They're for a division of bytes whose magnitudes are at most `largest`.
pub fn byte_tables(squares: Squares, largest: Int) -> TableSet {
  squares.tables(largest).union(TableSet.of(:byte_reciprocals))
}

pub fn estimate_budget(squares: Squares) -> Counts {
  squares.byte_product_budget().plus(Counts { lookups: 1, additions: 1 })
}

pub spec fn rough_quotient(dividend: Int, divisor: Int) -> Int {
  if divisor < 2 { dividend } else { dividend * Int(256).ceil_div(divisor) / 256 }
}

pub spec fn estimate_steps(squares: Squares, dividend: Int, divisor: Int) -> Steps {
  claim result.is_within(estimate_budget(squares))

  if divisor < 2 { return Steps { additions: 1 } }
  estimate_budget(squares).saving(squares.savings(dividend, Int(256).ceil_div(divisor)))
}

// Returns the quotient of two one-byte magnitudes, or one more than that.
pub fn estimate(
  edit cpu: Cpu,
  memory: Memory,
  squares: Squares,
  dividend: Register,
  divisor: Register,
) -> Register {
  spec x = dividend.value()
  spec y = divisor.value()
  proved require fits(x, 1), 1 <= y <= 255, memory.tables.has_all(byte_tables(squares, max(x, y)))
  proved require cpu.has_room(estimate_budget(squares))
  claim result.value() == rough_quotient(x, y)
  claim x / y <= result.value() <= min(x / y + 1, x)
  claim cpu.took(old cpu, estimate_steps(squares, x, y))

  proof rough_quotient_is_close(x, y)

  // The reciprocal of 1 would be 256, which isn't a byte.
  if cpu.try_subtract(divisor, Register(2), 1) is none { return dividend }

  // The table ends at 128, whose reciprocal is 2, as is that of every byte above it.
  index = if divisor.has_bit(7) { Register(128) } else { divisor }
  prove Int(256).ceil_div(index.value()) == Int(256).ceil_div(y)
  reciprocal = memory.look_up(edit cpu, :byte_reciprocals, index)
  squares.byte_product(edit cpu, memory, dividend, reciprocal).byte(1)
}

// Mending takes no extra addition. An estimate is only too high for a dividend that's at least its
// reciprocal, and their product has then saved one.
pub fn divide_byte_budget(squares: Squares) -> Counts {
  estimate_budget(squares).plus(squares.byte_product_budget()).plus(Counts { additions: 1 })
}

// The estimate is multiplied back and compared, and only mended if it's too high.
pub spec fn divide_byte_steps(squares: Squares, dividend: Int, divisor: Int) -> Steps {
  require fits(dividend, 1), 1 <= divisor <= 255
  claim result.is_within(divide_byte_budget(squares))

  quotient = rough_quotient(dividend, divisor)
  estimate_steps(squares, dividend, divisor)
    .plus(squares.byte_product_budget().saving(squares.savings(quotient, divisor)))
    .plus(Steps { additions: 1 + Int(dividend < quotient * divisor) })
}

pub fn divide_byte(
  edit cpu: Cpu,
  memory: Memory,
  squares: Squares,
  dividend: Register,
  divisor: Register,
) -> Register {
  spec x = dividend.value()
  spec y = divisor.value()
  proved require fits(x, 1), 1 <= y <= 255, memory.tables.has_all(byte_tables(squares, max(x, y)))
  proved require cpu.has_room(divide_byte_budget(squares))
  claim result.value() == x / y
  claim cpu.took(old cpu, divide_byte_steps(squares, x, y))

  prove divide_byte_steps(squares, x, y).is_within(divide_byte_budget(squares))
  quotient = estimate(edit cpu, memory, squares, dividend, divisor)
  product = squares.byte_product(edit cpu, memory, quotient, divisor)

  // The product is at most a divisor more than the dividend, so it may have a ninth bit.
  if cpu.try_subtract(dividend, product.byte(0), 1) is none or product.has_bit(8) {
    cpu.subtract(quotient, Register(1), 1)
  } else {
    quotient
  }
}

pub fn long_tables(squares: Squares) -> TableSet {
  squares.tables(255).union(TableSet.of(:leading_reciprocals))
}

// The most by which the estimate of a digit can fall short. Unless the dividend fills its bytes, a
// quotient's first digit is at most 128, so its estimate is closer.
pub const max_shortfall = 4
const max_first_shortfall = 2

// A short divisor leaves more digits to find, and a long one makes each of them slower, so this
// takes the worst of its possible lengths.
pub fn divide_budget(
  squares: Squares,
  dividend_bytes: OperandBytes,
  divisor_bytes: OperandBytes,
) -> Counts {
  var budget = Counts {}
  for length in 1..min(dividend_bytes, divisor_bytes) + 1 {
    budget = budget.max(budget_for_length(squares, dividend_bytes, length))
  }

  budget
}

fn budget_for_length(
  squares: Squares,
  dividend_bytes: OperandBytes,
  length: OperandBytes,
) -> Counts {
  scaling = Counts { shifts: 7 * (length + dividend_bytes + 1) }
  scaling.plus(digit_budget(squares, length).times(dividend_bytes - length + 1))
}

// The most steps of a division whose divisor has so many bytes without its leading zeros. Unless
// the dividend is unsigned and fills its bytes, the first digit needs fewer corrections, and is
// never more than the leading byte that it's multiplied by.
pub fn divide_worst_case(
  squares: Squares,
  dividend_bytes: OperandBytes,
  is_dividend_full: Bool,
  length: OperandBytes,
) -> Counts {
  if length > dividend_bytes { return Counts {} }
  budget_for_length(squares, dividend_bytes, length)
    .plus(Counts { additions: if is_dividend_full { 0 } else { -first_digit_savings(length) } })
}

fn first_digit_savings(length: OperandBytes) -> Int {
  (max_shortfall - max_first_shortfall) * correction_additions(length) + 1
}

pub spec fn divide_steps(
  squares: Squares,
  dividend: Int,
  dividend_bytes: OperandBytes,
  divisor: Int,
) -> Steps {
  require fits(dividend, dividend_bytes), fits(divisor, 4), divisor > 0

  (length, doublings) = shape_of(divisor)
  if length > dividend_bytes { return Steps {} }
  Steps { shifts: doublings * (length + dividend_bytes + 1) }.plus(
    scaled_steps(
      squares,
      dividend << doublings,
      dividend_bytes - length + 1,
      divisor << doublings,
      length,
    )
  )
}

// A divisor's length, and the doublings that set its highest bit.
pub spec fn shape_of(divisor: Int) -> (OperandBytes, Int) {
  require fits(divisor, 4), divisor > 0
  claim 0 <= result.1 <= 7 and is_scaled(divisor << result.1, result.0)
  claim fits(divisor, result.0) and not fits(divisor, result.0 - 1)

  zeros = u32(divisor).leading_zeros()
  (4 - zeros / 8, zeros % 8)
}

// Long division in base 256. One table of 128 reciprocals serves for every divisor, since both
// numbers are first doubled until the divisor's leading byte is at least 128.
pub fn divide(
  edit cpu: Cpu,
  memory: Memory,
  squares: Squares,
  dividend: Register,
  dividend_bytes: OperandBytes,
  divisor: Register,
  divisor_bytes: OperandBytes,
) -> Register {
  spec x = dividend.value()
  spec y = divisor.value()
  proved require fits(x, dividend_bytes), fits(y, divisor_bytes)
  proved require y > 0, memory.tables.has_all(long_tables(squares))
  proved require cpu.has_room(divide_budget(squares, dividend_bytes, divisor_bytes))
  claim result.value() == x / y
  claim cpu.took(old cpu, divide_steps(squares, x, dividend_bytes, y))

  length = length_of(divisor)
  proof budget_covers_length(squares, dividend_bytes, divisor_bytes, length)
  prove length == shape_of(y).0
  if length > dividend_bytes { return Register(0) }

  var top = dividend, bottom = divisor
  spec var doublings = 0
  for pass in 0..7 {
    invariant doublings == pass and fits(bottom.value(), length)
    invariant top.value() == x << doublings and bottom.value() == y << doublings
    invariant cpu.took(old cpu, Steps { shifts: doublings * (length + dividend_bytes + 1) })

    if bottom.has_bit(8 * length - 1) { break }
    top = cpu.shift_left(top, false, dividend_bytes + 1)
    bottom = cpu.shift_left(bottom, false, length)
    spec doublings += 1
  }

  prove is_scaled(bottom.value(), length)
  prove doublings == shape_of(y).1
  prove top.value() / bottom.value() == x / y
  divide_scaled(edit cpu, memory, squares, top, dividend_bytes - length + 1, bottom, length)
}

// The bytes of a number, without its leading zeros.
fn length_of(number: Register) -> OperandBytes {
  proved require number.value() > 0, fits(number.value(), 4)
  claim fits(number.value(), result) and not fits(number.value(), result - 1)

  if not number.byte(3).is_zero() { return 4 }
  if not number.byte(2).is_zero() { return 3 }
  if number.byte(1).is_zero() { 1 } else { 2 }
}

// Whether a number has exactly so many bytes, and its highest bit is set.
pub spec fn is_scaled(value: Int, length: Int) -> Bool {
  1 << (8 * length - 1) <= value < 1 << (8 * length)
}

pub spec fn scaled_steps(
  squares: Squares,
  dividend: Int,
  digits: Int,
  divisor: Int,
  length: OperandBytes,
) -> Steps {
  require is_scaled(divisor, length), dividend >= 0, 0 <= digits <= 4
  claim result.is_within(digit_budget(squares, length).times(digits))

  digit_budget(squares, length)
    .times(digits)
    .saving(scaled_savings(squares, dividend, digits, divisor, length))
}

// The last digit comes from the dividend's last byte, and what the digits before it leave.
pub spec fn scaled_savings(
  squares: Squares,
  dividend: Int,
  digits: Int,
  divisor: Int,
  length: OperandBytes,
) -> Int {
  require is_scaled(divisor, length), dividend >= 0, 0 <= digits <= 4
  claim 0 <= result <= digits * max_digit_savings(length)
  decreases digits

  if digits == 0 { return 0 }
  scaled_savings(squares, dividend / 256, digits - 1, divisor, length)
    + digit_savings(squares, last_window(dividend, divisor), divisor, length)
}

pub spec fn last_window(dividend: Int, divisor: Int) -> Int {
  require dividend >= 0, divisor > 0
  claim 0 <= result < 256 * divisor

  dividend / 256 % divisor * 256 + dividend % 256
}

fn divide_scaled(
  edit cpu: Cpu,
  memory: Memory,
  squares: Squares,
  dividend: Register,
  digits: OperandBytes,
  divisor: Register,
  length: OperandBytes,
) -> Register {
  spec x = dividend.value()
  spec y = divisor.value()
  proved require is_scaled(y, length), 0 <= x < y << (8 * digits)
  proved require memory.tables.has_all(long_tables(squares))
  proved require cpu.has_room(digit_budget(squares, length).times(digits))
  claim result.value() == x / y
  claim cpu.took(old cpu, scaled_steps(squares, x, digits, y, length))

  var quotient = Register(0), remainder = dividend.bytes_from(digits)
  for at in reverse 0..digits {
    invariant 0 <= remainder.value() < y and fits(quotient.value(), digits - at)
    invariant quotient.value() * y + remainder.value() == x >> (8 * at)
    invariant cpu.took(old cpu, scaled_steps(squares, x >> (8 * at), digits - at, y, length))

    window = join(remainder, dividend.byte(at), 1)
    prove x >> (8 * at) == 256 * (x >> (8 * (at + 1))) + byte_at(x, at)
    proof is_last_window(x >> (8 * at), y, quotient.value(), window.value())
    (digit, rest) = divide_digit(edit cpu, memory, squares, window, divisor, length)
    quotient = join(quotient, digit, 1)
    remainder = rest
  }

  quotient
}

pub fn digit_budget(squares: Squares, length: OperandBytes) -> Counts {
  estimating = squares.byte_product_budget().plus(Counts { lookups: 1, additions: 2 })

  // One subtraction for the estimate, a trial for each correction, and the trial that fails.
  mending = Counts { additions: (max_shortfall + 2) * (length + 1) + max_shortfall }
  estimating.plus(squares.row_budget(length)).plus(mending)
}

// A digit saves on its estimate's product, on its row, and on each correction that it doesn't need.
pub spec fn digit_savings(
  squares: Squares,
  window: Int,
  divisor: Int,
  length: OperandBytes,
) -> Int {
  opaque

  require is_scaled(divisor, length), 0 <= window < 256 * divisor
  claim 0 <= result <= max_digit_savings(length)

  proof estimate_is_short(window, divisor, length)

  (head, leading) = (window >> (8 * (length - 1)), divisor >> (8 * (length - 1)))
  first = estimate_of(head, leading)
  prove first <= window / divisor <= first + max_shortfall
  squares.savings(head / 256, reciprocal_of(leading))
    + squares.row_savings(divisor, length, first)
    + (first + max_shortfall - window / divisor) * correction_additions(length)
}

// A digit takes a product of bytes for its estimate, and one for each byte of its row. At best,
// each of those saves all that it can, and no correction is needed.
spec fn max_digit_savings(length: OperandBytes) -> Int {
  (1 + length) * max_product_savings + max_shortfall * correction_additions(length)
}

// A correction subtracts the divisor from a window, which is a byte longer, and adds 1 to the
// digit.
fn correction_additions(length: OperandBytes) -> Int { (length + 1) + 1 }

// Returns one byte of a quotient, and the remainder.
fn divide_digit(
  edit cpu: Cpu,
  memory: Memory,
  squares: Squares,
  window: Register,
  divisor: Register,
  length: OperandBytes,
) -> (Register, Register) {
  spec x = window.value()
  spec y = divisor.value()
  proved require is_scaled(y, length), 0 <= x < 256 * y
  proved require memory.tables.has_all(long_tables(squares))
  proved require cpu.has_room(digit_budget(squares, length))
  claim result.0.value() * y + result.1.value() == x
  claim fits(result.0.value(), 1) and 0 <= result.1.value() < y
  claim cpu.took(
    old cpu,
    digit_budget(squares, length).saving(digit_savings(squares, x, y, length)),
  )

  proof estimate_is_short(x, y, length)
  (head, leading) = (window.bytes_from(length - 1), divisor.bytes_from(length - 1))
  var digit = estimate_digit(edit cpu, memory, squares, head, leading)
  var rest = cpu.subtract(window, squares.row(edit cpu, memory, divisor, length, digit), length + 1)
  spec first = digit.value()
  spec before = cpu
  for corrections in 0..max_shortfall + 1 {
    invariant digit.value() == first + corrections
      and corrections <= max_shortfall
      and digit.value() * y + rest.value() == x
      and rest.value() >= 0
    invariant cpu.took(before, Steps {
      additions: (digit.value() - first) * correction_additions(length),
    })

    prove if rest.value() < y { digit.value() == x / y }
    rest = cpu.try_subtract(rest, divisor, length + 1) else break
    digit = cpu.add(digit, Register(1), 1)
  }

  (digit, rest)
}

// Estimates a digit from the window's first two bytes and the divisor's first. The table has the
// reciprocal of one more than that byte, so the estimate is never too high, whatever follows it.
fn estimate_digit(
  edit cpu: Cpu,
  memory: Memory,
  squares: Squares,
  head: Register,
  leading: Register,
) -> Register {
  spec x = head.value()
  spec y = leading.value()
  proved require 128 <= y <= 255, 0 <= x < 256 * (y + 1)
  proved require memory.tables.has_all(long_tables(squares))
  proved require cpu.has_room(squares.byte_product_budget()
    .plus(Counts { lookups: 1, additions: 2 }))
  claim result.value() == estimate_of(x, y)
  claim cpu.took(
    old cpu,
    squares.byte_product_budget()
      .saving(squares.savings(x / 256, reciprocal_of(y)))
      .plus(Steps { lookups: 1, additions: 2 }),
  )

  // The table leaves out each reciprocal's leading 256. Adding the head makes up for that.
  reciprocal = memory.look_up(edit cpu, :leading_reciprocals, leading)
  product = squares.byte_product(edit cpu, memory, head.byte(1), reciprocal)
  cpu.add(product, head, 2).byte(1)
}

pub spec fn reciprocal_of(leading: Int) -> Int {
  require leading > 0

  65_536 / (leading + 1) - 256
}

pub spec fn estimate_of(head: Int, leading: Int) -> Int {
  require 128 <= leading <= 255

  (head / 256 * reciprocal_of(leading) + head) / 256
}
