// Multiplies and divides magnitudes one bit at a time, with no tables.
import ./cpu { Counts, Cpu, OperandBytes, Register, fits, is_magnitude, join }

pub fn multiply_limit(a_bytes: OperandBytes, b_bytes: OperandBytes) -> Counts {
  Counts { additions: 8 * b_bytes * a_bytes, shifts: 8 * b_bytes * (a_bytes + b_bytes) }
}

// Takes a pass for each bit of b, so that should be the shorter operand.
pub fn multiply(
  edit cpu: Cpu,
  a: Register,
  a_bytes: OperandBytes,
  b: Register,
  b_bytes: OperandBytes,
) -> Register {
  spec x = a.value()
  spec y = b.value()
  proved require is_magnitude(x, a_bytes), is_magnitude(y, b_bytes)
  claim result.value() == x * y
  claim cpu.took_at_most(old cpu, multiply_limit(a_bytes, b_bytes))

  // The product moves into `low` from the top, as b leaves it from the bottom.
  var high = Register(0), low = b
  spec var moved = 0  // The bits of the product that are in `low` so far.
  for pass in 0..8 * b_bytes {
    invariant 0 <= high.value() <= x and 0 <= moved < 1 << pass and fits(low.value(), b_bytes)
    invariant low.value() == moved * (1 << (8 * b_bytes - pass)) + (y >> pass)
    invariant high.value() * (1 << pass) + moved + x * (y >> pass) * (1 << pass) == x * y
    invariant cpu.took_at_most(old cpu, Counts {
      additions: pass * a_bytes,
      shifts: pass * (a_bytes + b_bytes),
    })

    prove low.value() & 1 == (y >> pass) & 1
    prove y >> pass == 2 * (y >> (pass + 1)) + (low.value() & 1)
    if low.has_bit(0) { high = cpu.add(high, a, a_bytes) }
    (halved, carry) = cpu.shift_right(high, false, a_bytes)
    spec moved += Int(carry) * (1 << pass)
    high = halved
    low = cpu.shift_right(low, carry, b_bytes).0
  }

  join(high, low, b_bytes)
}

pub fn divide_limit(dividend_bytes: OperandBytes, divisor_bytes: OperandBytes) -> Counts {
  passes = 8 * dividend_bytes
  Counts { additions: passes * divisor_bytes, shifts: passes * (dividend_bytes + divisor_bytes) }
}

pub fn divide(
  edit cpu: Cpu,
  dividend: Register,
  dividend_bytes: OperandBytes,
  divisor: Register,
  divisor_bytes: OperandBytes,
) -> Register {
  spec x = dividend.value()
  spec y = divisor.value()
  proved require is_magnitude(x, dividend_bytes), is_magnitude(y, divisor_bytes), y > 0
  claim result.value() == x / y
  claim cpu.took_at_most(old cpu, divide_limit(dividend_bytes, divisor_bytes))

  // On the handheld, the quotient and the dividend share their bytes. The shift that takes in a bit
  // of the one also gives out the next bit of the other.
  var quotient = Register(0), remainder = Register(0)
  for bit in reverse 0..8 * dividend_bytes {
    invariant cpu.took_at_most(old cpu, Counts {
      additions: (8 * dividend_bytes - bit) * divisor_bytes,
      shifts: (8 * dividend_bytes - bit) * (dividend_bytes + divisor_bytes),
    })

    invariant 0 <= remainder.value() < y and quotient.value() >= 0
    invariant quotient.value() * y + remainder.value() == x >> bit

    remainder = cpu.shift_left(remainder, dividend.has_bit(bit), divisor_bytes)
    reduced = cpu.try_subtract(remainder, divisor, divisor_bytes)
    quotient = cpu.shift_left(quotient, reduced is not none, dividend_bytes)
    remainder = reduced else remainder
  }

  quotient
}
