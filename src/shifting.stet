// Multiplies and divides magnitudes one bit at a time, with no tables.
import ./cpu { Counts, Cpu, OperandBytes, fits, is_magnitude, join }

pub fn multiply_limit(a_bytes: OperandBytes, b_bytes: OperandBytes) -> Counts {
  Counts { additions: 8 * b_bytes * a_bytes, shifts: 8 * b_bytes * (a_bytes + b_bytes) }
}

// Takes a pass for each bit of b, so that should be the shorter operand.
pub fn multiply(
  edit cpu: Cpu,
  a: Int,
  a_bytes: OperandBytes,
  b: Int,
  b_bytes: OperandBytes,
) -> Int {
  proved require is_magnitude(a, a_bytes), is_magnitude(b, b_bytes)
  claim result == a * b
  claim cpu.took_at_most(old cpu, multiply_limit(a_bytes, b_bytes))

  // The product moves into `low` from the top, as b leaves it from the bottom.
  var high = 0, low = b
  spec var moved = 0  // The bits of the product that are in `low` so far.
  for pass in 0..8 * b_bytes {
    invariant 0 <= high <= a and 0 <= moved < 1 << pass and fits(low, b_bytes)
    invariant low == moved * (1 << (8 * b_bytes - pass)) + (b >> pass)
    invariant high * (1 << pass) + moved + a * (b >> pass) * (1 << pass) == a * b
    invariant cpu.took_at_most(old cpu, Counts {
      additions: pass * a_bytes,
      shifts: pass * (a_bytes + b_bytes),
    })

    prove low & 1 == (b >> pass) & 1
    prove b >> pass == 2 * (b >> (pass + 1)) + (low & 1)
    if low & 1 == 1 { high = cpu.add(high, a, a_bytes) }
    (halved, carry) = cpu.shift_right(high, 0, a_bytes)
    spec moved += carry * (1 << pass)
    high = halved
    low = cpu.shift_right(low, carry, b_bytes).0
  }

  join(high, low, b_bytes)
}

pub fn divide_limit(dividend_bytes: OperandBytes, divisor_bytes: OperandBytes) -> Counts {
  passes = 8 * dividend_bytes
  Counts { additions: passes * divisor_bytes, shifts: passes * (dividend_bytes + divisor_bytes) }
}

pub fn divide(
  edit cpu: Cpu,
  dividend: Int,
  dividend_bytes: OperandBytes,
  divisor: Int,
  divisor_bytes: OperandBytes,
) -> Int {
  proved require is_magnitude(dividend, dividend_bytes), is_magnitude(divisor, divisor_bytes)
  proved require divisor > 0
  claim result == dividend / divisor
  claim cpu.took_at_most(old cpu, divide_limit(dividend_bytes, divisor_bytes))

  // On the handheld, the quotient and the dividend share their bytes. The shift that takes in a bit
  // of the one also gives out the next bit of the other.
  var quotient = 0, remainder = 0
  for bit in reverse 0..8 * dividend_bytes {
    invariant cpu.took_at_most(old cpu, Counts {
      additions: (8 * dividend_bytes - bit) * divisor_bytes,
      shifts: (8 * dividend_bytes - bit) * (dividend_bytes + divisor_bytes),
    })

    invariant 0 <= remainder < divisor and quotient >= 0
    invariant quotient * divisor + remainder == dividend >> bit

    remainder = cpu.shift_left(remainder, (dividend >> bit) & 1, divisor_bytes)
    reduced = cpu.try_subtract(remainder, divisor, divisor_bytes)
    quotient = cpu.shift_left(quotient, Int(reduced is not none), dividend_bytes)
    remainder = reduced else remainder
  }

  quotient
}
