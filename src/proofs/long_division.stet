// Why `by_long_division` gives the quotient and the steps of reciprocals.divide.
part of quotients

spec fn digits_for(dividend_bytes: OperandBytes, length: OperandBytes) -> Int {
  max(dividend_bytes - length + 1, 0)
}

spec fn Layout.is_for(
  self,
  squares: Squares,
  dividend_bytes: OperandBytes,
  length: OperandBytes,
) -> Bool {
  budget = reciprocals.digit_budget(squares, length)
  left_out = squares.byte_product_budget().additions + max_shortfall * (length + 2)
  @digits == digits_for(dividend_bytes, length)
    and products.is_block(@lanes, 4 - length, 4, @digits)
    and @lookups == @digits * budget.lookups
    and @additions == @digits * (budget.additions - left_out)
    and @shifts == @digits * budget.shifts
    and @shifts_per_doubling == (if @digits > 0 { length + dividend_bytes + 1 } else { 0 })
    and @additions_per_correction == length + 2
}

proof fn layouts_are_right(squares: Squares, dividend_bytes: OperandBytes, length: OperandBytes) {
  claim layouts[Int(squares)][dividend_bytes - 1][4 - length].is_for(
    squares, dividend_bytes, length,
  )
}

// A long division, with both numbers doubled as the handheld doubles them.
spec data Division { squares: Squares, top: Int, bottom: Int, length: OperandBytes, digits: Int }

spec fn Division.is_scaled(self) -> Bool {
  reciprocals.is_scaled(@bottom, @length) and @top >= 0 and 0 <= @digits <= 5 - @length
}

// The divisor as the kernel has it, in four bytes.
spec fn Division.scaled(self) -> Int { @bottom << (8 * (4 - @length)) }

// What a digit saves apart from its row, which the kernel allows for last.
spec fn Division.savings(self, high: Int, corrections: Int) -> Int {
  require @is_scaled()

  @squares.savings(high, reciprocal_of(@bottom >> (8 * (@length - 1))))
    + (max_shortfall - corrections) * (@length + 2)
}

// The kernel's additions while some digits are left, each of which is counted as a zero so far.
spec fn Division.additions(self, left: Int, estimates: Int) -> Int {
  opaque

  require @is_scaled(), 0 <= left <= @digits
  claim -1000 <= result <= 1000

  done = @digits - left
  @digits * reciprocals.digit_budget(@squares, @length).additions
    - scaled_savings(@squares, @top >> (8 * left), done, @bottom, @length)
    + @squares.multiply_savings(@bottom, @length, estimates, done)
    - left * @savings(0, 0)
}

spec fn division_of(
  squares: Squares,
  dividend: Magnitude,
  dividend_bytes: OperandBytes,
  divisor: Divisor,
) -> Division {
  claim result.is_scaled()
  claim result.scaled() == divisor << u32(divisor).leading_zeros()

  (length, doublings) = shape_of(divisor)
  Division {
    squares,
    top: dividend << doublings,
    bottom: divisor << doublings,
    length,
    digits: digits_for(dividend_bytes, length),
  }
}

proof fn zeros_save_alike(division: Division, part: Int, count: Int) {
  require division.is_scaled(), 0 <= part < division.bottom, 0 <= count <= 4
  decreases count

  spec (squares, bottom, length) = (division.squares, division.bottom, division.length)
  claim scaled_savings(squares, part, count, bottom, length)
    == squares.multiply_savings(bottom, length, 0, count) + count * division.savings(0, 0)

  if count > 0 {
    zeros_save_alike(division, part / 256, count - 1)
    estimate_is_short(part, bottom, length)
  }
}

proof fn leading_zeros_are_counted(
  division: Division,
  layout: Layout,
  dividend_bytes: OperandBytes,
  left: Int,
) {
  require division.is_scaled(),
    layout.is_for(division.squares, dividend_bytes, division.length),
    layout.digits == division.digits
  require 0 <= left <= division.digits, division.top >> (8 * left) < division.bottom

  spec zero = division.squares.byte_product_budget().additions
    - division.squares.savings(0, reciprocal_of(division.scaled() >> 24))
  claim division.additions(left, 0) == layout.additions + layout.digits * zero

  zeros_save_alike(division, division.top >> (8 * left), division.digits - left)
}

// The kernel's window has the handheld's in its upper bytes, and the rest of the dividend below.
proof fn windows_agree(division: Division, at: Int, quotient: Int, window: Int, digit: Int) {
  require division.is_scaled(), 0 <= at < division.digits, 0 <= window < 256 * division.scaled()
  require division.top << (8 * (4 - division.length - at))
    == 256 * quotient * division.scaled() + window
  require digit * division.scaled() <= window < (digit + 1) * division.scaled()

  spec (bottom, length) = (division.bottom, division.length)
  spec plain = last_window(division.top >> (8 * at), bottom)
  claim plain >> (8 * (length - 1)) == window >> 24 and plain / bottom == digit
  claim bottom >> (8 * (length - 1)) == division.scaled() >> 24

  spec upper = window >> (8 * (4 - length))
  reciprocals.is_last_window(division.top >> (8 * at), bottom, quotient, upper)
}

proof fn one_more_estimate(division: Division, estimates: Int, estimate: Byte, done: Int) {
  require estimates >= 0, 0 <= done <= 3

  spec (squares, bottom, length) = (division.squares, division.bottom, division.length)
  claim squares.multiply_savings(bottom, length, 256 * estimates + estimate, done + 1)
    == squares.multiply_savings(bottom, length, estimates, done)
      + squares.row_savings(bottom, length, estimate)

  if done > 0 { one_more_estimate(division, estimates, estimate, done - 1) }
}

proof fn one_more_digit(
  division: Division,
  at: Int,
  quotient: Int,
  window: Int,
  estimates: Int,
  estimate: Byte,
  corrections: Int,
) {
  require division.is_scaled(),
    0 <= at < division.digits,
    0 <= window < 256 * division.scaled(),
    estimates >= 0
  require division.top << (8 * (4 - division.length - at))
    == 256 * quotient * division.scaled() + window
  require 128 <= division.scaled() >> 24 <= 255,
    estimate == estimate_of(window >> 24, division.scaled() >> 24)
  require (estimate + corrections) * division.scaled()
    <= window
    < (estimate + corrections + 1) * division.scaled()

  spec reciprocal = reciprocal_of(division.scaled() >> 24)
  claim division.additions(at, 256 * estimates + estimate)
    == division.additions(at + 1, estimates)
      + division.squares.savings(0, reciprocal)
      - division.squares.savings(window >> 32, reciprocal)
      + corrections * (division.length + 2)

  spec (squares, bottom, length) = (division.squares, division.bottom, division.length)
  spec (part, done) = (division.top >> (8 * at), division.digits - at - 1)
  windows_agree(division, at, quotient, window, estimate + corrections)
  one_more_estimate(division, estimates, estimate, done)
  prove part / 256 == division.top >> (8 * (at + 1))
  prove digit_savings(squares, last_window(part, bottom), bottom, length)
    == squares.row_savings(bottom, length, estimate) + division.savings(window >> 32, corrections)
}

proof fn rows_are_counted(
  squares: Squares,
  dividend: Magnitude,
  dividend_bytes: OperandBytes,
  divisor: Divisor,
  layout: Layout,
  estimates: u32,
) {
  spec division = division_of(squares, dividend, dividend_bytes, divisor)

  require fits(dividend, dividend_bytes), layout.is_for(squares, dividend_bytes, division.length)

  claim reciprocals.divide_steps(squares, dividend, dividend_bytes, divisor) == Steps {
    lookups: layout.lookups,
    additions: division.additions(0, estimates)
      - products.savings_in(squares, division.scaled(), estimates, layout.lanes),
    shifts: layout.shifts + shape_of(divisor).1 * layout.shifts_per_doubling,
  }

  products.block_is_saved(
    squares,
    division.scaled(),
    estimates,
    layout.lanes,
    4 - division.length,
    division.length,
    division.digits,
  )
  prove division.scaled() >> (8 * (4 - division.length)) == division.bottom
}

proof fn first_window_fits(dividend: Magnitude, dividend_bytes: OperandBytes, divisor: Divisor) {
  require dividend >= divisor, fits(dividend, dividend_bytes)

  spec scaling = u32(divisor).leading_zeros()
  spec digits_left = (scaling - u32(dividend).leading_zeros()) >> 3
  spec (length, doublings) = (shape_of(divisor).0, shape_of(divisor).1)
  claim 0 <= 8 * digits_left <= scaling and digits_left < digits_for(dividend_bytes, length)
  claim dividend << (scaling - 8 * digits_left) < 256 * (divisor << scaling)
  claim (dividend << doublings) >> (8 * (digits_left + 1)) < divisor << doublings
}

proof fn doublings_come_first(dividend: Magnitude, scaling: Int, at: Int) {
  require 0 <= 8 * at <= scaling < 32
  claim dividend << (scaling - 8 * at) == (dividend << (scaling % 8)) << (8 * (scaling / 8 - at))
}

proof fn scaling_cancels(dividend: Int, divisor: Int, factor: Int, quotient: Int, rest: Int) {
  require dividend >= 0, divisor > 0, factor > 0, 0 <= rest < divisor * factor
  require dividend * factor == quotient * (divisor * factor) + rest
  claim quotient == dividend / divisor
}
