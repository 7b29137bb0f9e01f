// Multiplies and divides magnitudes one bit at a time, with no tables.
import ./cpu { Counts, Cpu, OperandBytes, Register, Steps, can_multiply, fits, is_magnitude, join }

pub fn multiply_budget(a_bytes: OperandBytes, b_bytes: OperandBytes) -> Counts {
  Counts { additions: 8 * b_bytes * a_bytes, shifts: 8 * b_bytes * (a_bytes + b_bytes) }
}

// Only an unsigned operand that fills its bytes can have all of their bits set in its magnitude.
pub fn multiply_worst_case(
  a_bytes: OperandBytes,
  b_bytes: OperandBytes,
  is_b_full: Bool,
) -> Counts {
  multiply_budget(a_bytes, b_bytes).plus(Counts { additions: if is_b_full { 0 } else { -a_bytes } })
}

// There's an addition for each set bit.
pub spec fn multiply_steps(a_bytes: OperandBytes, b: Int, b_bytes: OperandBytes) -> Steps {
  require fits(b, b_bytes)
  claim result.is_within(multiply_worst_case(a_bytes, b_bytes, not is_magnitude(b, b_bytes)))

  Steps { additions: b.count_ones() * a_bytes, shifts: 8 * b_bytes * (a_bytes + b_bytes) }
}

// Takes a pass for each bit of b, so that should be the shorter operand.
pub fn multiply(
  edit cpu: Cpu,
  a: Register,
  a_bytes: OperandBytes,
  b: Register,
  b_bytes: OperandBytes,
) -> Register {
  spec x = a.value()
  spec y = b.value()
  proved require fits(x, a_bytes), fits(y, b_bytes), can_multiply(x, y)
  proved require cpu.has_room(multiply_budget(a_bytes, b_bytes))
  claim result.value() == x * y
  claim cpu.took(old cpu, multiply_steps(a_bytes, y, b_bytes))

  // The product moves into `low` from the top, as b leaves it from the bottom.
  var high = Register(0), low = b
  spec var moved = 0  // The bits of the product that are in `low` so far.
  for pass in 0..8 * b_bytes {
    invariant 0 <= high.value() <= x and 0 <= moved < 1 << pass and fits(low.value(), b_bytes)
    invariant low.value() == moved * (1 << (8 * b_bytes - pass)) + (y >> pass)
    invariant high.value() * (1 << pass) + moved + x * (y >> pass) * (1 << pass) == x * y
    invariant cpu.took(old cpu, Steps {
      additions: (y.count_ones() - (y >> pass).count_ones()) * a_bytes,
      shifts: pass * (a_bytes + b_bytes),
    })

    prove low.value() & 1 == (y >> pass) & 1
    prove y >> pass == 2 * (y >> (pass + 1)) + (low.value() & 1)
    proof one_more_bit(y, pass)
    (sum, overflow) = if low.has_bit(0) {
      cpu.add_with_carry_out(high, a, a_bytes)
    } else {
      (high, false)
    }

    (halved, carry) = cpu.shift_right(sum, overflow, a_bytes)
    spec moved += Int(carry) * (1 << pass)
    high = halved
    low = cpu.shift_right(low, carry, b_bytes).0
  }

  join(high, low, b_bytes)
}

pub fn divide_budget(dividend_bytes: OperandBytes, divisor_bytes: OperandBytes) -> Counts {
  passes = 8 * dividend_bytes
  Counts { additions: passes * divisor_bytes, shifts: passes * (dividend_bytes + divisor_bytes) }
}

pub fn divide(
  edit cpu: Cpu,
  dividend: Register,
  dividend_bytes: OperandBytes,
  divisor: Register,
  divisor_bytes: OperandBytes,
) -> Register {
  spec x = dividend.value()
  spec y = divisor.value()
  proved require fits(x, dividend_bytes), fits(y, divisor_bytes), y > 0
  proved require cpu.has_room(divide_budget(dividend_bytes, divisor_bytes))
  claim result.value() == x / y
  claim cpu.took(old cpu, divide_budget(dividend_bytes, divisor_bytes).steps())

  // On the handheld, the quotient and the dividend share their bytes. The shift that takes in a bit
  // of the one also gives out the next bit of the other.
  var quotient = Register(0), remainder = Register(0)
  for bit in reverse 0..8 * dividend_bytes {
    invariant cpu.took(old cpu, Steps {
      additions: (8 * dividend_bytes - bit) * divisor_bytes,
      shifts: (8 * dividend_bytes - bit) * (dividend_bytes + divisor_bytes),
    })

    invariant 0 <= remainder.value() < y and quotient.value() >= 0
    invariant quotient.value() * y + remainder.value() == x >> bit

    // A remainder that outgrows the divisor's bytes is sure to be the larger.
    (doubled, overflow) =
      cpu.shift_left_with_carry_out(remainder, dividend.has_bit(bit), divisor_bytes)
    reduced: Register? = if overflow {
      cpu.subtract_from_carried(doubled, divisor, divisor_bytes)
    } else {
      cpu.try_subtract(doubled, divisor, divisor_bytes)
    }

    quotient = cpu.shift_left(quotient, reduced is not none, dividend_bytes)
    remainder = reduced else doubled
  }

  quotient
}

proof fn one_more_bit(value: Int, bit: Int) {
  require fits(value, 4), 0 <= bit < 32
  claim (value >> bit).count_ones() == (value >> (bit + 1)).count_ones() + ((value >> bit) & 1)
  claim 0 <= value.count_ones() - (value >> bit).count_ones() <= bit
}
