// Why an estimate from a reciprocal is close, and what a long division needs to know of its windows
// and its steps.
part of reciprocals

pub proof fn rough_quotient_is_close(dividend: Byte, divisor: Byte) {
  require divisor >= 1

  spec truth = dividend / divisor
  claim truth <= rough_quotient(dividend, divisor) <= min(truth + 1, dividend)
}

// An estimate is never too high, and is short by at most `max_shortfall`.
pub proof fn estimate_is_short(window: Int, divisor: Int, length: OperandBytes) {
  require is_scaled(divisor, length), 0 <= window < 256 * divisor

  spec (head, leading) = (window >> (8 * (length - 1)), divisor >> (8 * (length - 1)))
  claim 128 <= leading <= 255 and 0 <= head < 256 * (leading + 1)
  claim 0 <= estimate_of(head, leading) <= 255
  claim estimate_of(head, leading) * divisor
    <= window
    < (estimate_of(head, leading) + max_shortfall + 1) * divisor

  prove 128 <= leading <= 255 and 0 <= head < 256 * (leading + 1) by { cases length }
  spec digit = estimate_of(head, leading)
  estimate_is_close(head / 256, head % 256, leading, 65_536 / (leading + 1), digit)
}

proof fn estimate_is_close(high: Int, low: Int, leading: Int, reciprocal: Int, digit: Int) {
  require 128 <= leading <= 255, 0 <= high <= leading, 0 <= low <= 255
  require reciprocal == 65_536 / (leading + 1), digit == (high * reciprocal + low) / 256
  claim 0 <= digit <= 255 and digit * (leading + 1) <= 256 * high + low
  claim digit + max_shortfall >= 255 or 256 * high + low < (digit + max_shortfall + 1) * leading

  next = leading + 1
  sum = high * reciprocal + low

  // Rounding the reciprocal down costs less than `next` parts in 65,536.
  prove 65_536 - leading <= reciprocal * next <= 65_536
  prove 256 * digit * next <= sum * next <= (256 * digit + 255) * next
}

pub proof fn is_last_window(dividend: Int, divisor: Int, quotient: Int, window: Int) {
  require dividend >= 0, 0 <= window < 256 * divisor, dividend == 256 * quotient * divisor + window
  claim window == last_window(dividend, divisor)
}

pub proof fn divide_is_within_budget(
  squares: Squares,
  dividend: Int,
  dividend_bytes: OperandBytes,
  divisor: Int,
  divisor_bytes: OperandBytes,
) {
  require fits(dividend, dividend_bytes), fits(divisor, divisor_bytes), divisor > 0
  claim divide_steps(squares, dividend, dividend_bytes, divisor)
    .is_within(divide_budget(squares, dividend_bytes, divisor_bytes))

  spec length = shape_of(divisor).0
  budget_covers_length(squares, dividend_bytes, divisor_bytes, length)
}

proof fn budget_covers_length(
  squares: Squares,
  dividend_bytes: OperandBytes,
  divisor_bytes: OperandBytes,
  length: OperandBytes,
) {
  spec budget = divide_budget(squares, dividend_bytes, divisor_bytes)
  claim Counts {}.is_within(budget)
  claim if length <= min(dividend_bytes, divisor_bytes) {
    budget_for_length(squares, dividend_bytes, length).is_within(budget)
  }
}
