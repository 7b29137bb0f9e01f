// Why a long division's first digit saves some additions, unless its dividend fills its bytes.
part of reciprocals

pub proof fn divide_is_within_worst_case(
  squares: Squares,
  dividend: Int,
  dividend_bytes: OperandBytes,
  is_dividend_full: Bool,
  divisor: Int,
) {
  require fits(dividend, dividend_bytes), fits(divisor, 4), divisor > 0
  require is_dividend_full or is_magnitude(dividend, dividend_bytes)

  spec (length, doublings) = (shape_of(divisor).0, shape_of(divisor).1)
  claim divide_steps(squares, dividend, dividend_bytes, divisor)
    .is_within(divide_worst_case(squares, dividend_bytes, is_dividend_full, length))

  if length <= dividend_bytes and not is_dividend_full {
    first_digit_saves(
      squares,
      dividend << doublings,
      dividend_bytes - length + 1,
      divisor << doublings,
      length,
    )
  }
}

proof fn first_digit_saves(
  squares: Squares,
  dividend: Int,
  digits: OperandBytes,
  divisor: Int,
  length: OperandBytes,
) {
  require is_scaled(divisor, length), 0 <= dividend <= 1 << (8 * (length + digits) - 2)
  claim scaled_savings(squares, dividend, digits, divisor, length) >= first_digit_savings(length)
  decreases digits

  if digits > 1 {
    first_digit_saves(squares, dividend / 256, digits - 1, divisor, length)
  } else {
    first_window_saves(squares, dividend, divisor, length)
  }
}

proof fn first_window_saves(squares: Squares, window: Int, divisor: Int, length: OperandBytes) {
  require is_scaled(divisor, length), 0 <= window <= 1 << (8 * length + 6)
  claim digit_savings(squares, window, divisor, length) >= first_digit_savings(length)

  spec (head, leading) = (window >> (8 * (length - 1)), divisor >> (8 * (length - 1)))
  estimate_is_short(window, divisor, length)
  first_estimate_is_closer(head, leading)
  spec first = estimate_of(head, leading)
  prove window < (first + max_first_shortfall + 1) * divisor by { cases length }

  // The leading byte isn't the smaller, so their difference needn't be negated.
  prove squares.row_savings(divisor, length, first) >= 1
}

proof fn first_estimate_is_closer(head: Int, leading: Int) {
  require 128 <= leading <= 255, 0 <= head <= 128 * 128
  claim estimate_of(head, leading) <= 128
  claim head < (estimate_of(head, leading) + max_first_shortfall + 1) * leading by { cases leading }
}
