// Divides magnitudes by the handheld's methods, arranged to be quick on the host, as
// src/products.stet is. Each function returns the steps that it stands for, with its quotient.
import ./cpu { Byte, Counts, OperandBytes }
import ./logarithms { Scale }
import ./products { ByteMagnitude, Magnitude }
import ./routine { Answer }
import ./squares { Squares }
import ./tables { Memory, Table }

pub type Divisor = Int where 1 <= it <= 1 << 31
pub type ByteDivisor = Int where 1 <= it <= 128

// Enough bytes for the quotient. The handheld also works out those above, but they're zeros.
inline fn quotient_bytes(dividend: Magnitude, divisor: Divisor) -> OperandBytes {
  (max(dividend.bit_width() - divisor.bit_width(), 0) >> 3) + 1
}

// Tries a subtraction for each bit of the quotient. One number holds the remainder, what's left of
// the dividend, and the quotient so far.
pub inline fn by_shifting(dividend: Magnitude, divisor: Divisor) -> Int {
  bytes = quotient_bytes(dividend, divisor)

  // Taking this away subtracts the divisor from the remainder, and sets the quotient's new bit.
  step = (divisor << (8 * bytes)) - 1
  var bits: Int = dividend
  for _ in 0..bytes {
    for _ in 0..8 {
      bits += bits
      bits = if bits >= step { bits - step } else { bits }
    }
  }

  bits & ((1 << (8 * bytes)) - 1)
}

// A zero dividend is looked up as if it were 1, and that answer is dropped.
pub inline fn by_logarithms(
  memory: Memory,
  scale: Scale,
  dividend: ByteMagnitude,
  divisor: ByteDivisor,
) -> Answer {
  difference =
    products.logarithm(memory, scale, dividend) - products.logarithm(memory, scale, divisor)
  is_needed = Int(dividend > 0)
  is_found = is_needed & Int(difference >= 0)
  Answer {
    value: memory.byte(scale.antilogs.start + max(difference, 0)) & -is_found,
    counts: Counts { lookups: 2 * is_needed + is_found, additions: is_needed },
  }
}

// A divisor of 1 has no reciprocal, so it's looked up as if it were 2, and that answer is dropped.
pub inline fn by_rough_reciprocal(
  memory: Memory,
  squares: Squares,
  dividend: ByteMagnitude,
  divisor: ByteDivisor,
) -> Answer {
  reciprocal = memory.byte(Table.byte_reciprocals.start + max(divisor, 2) - 2)
  estimate = products.of_bytes(memory, squares, dividend, reciprocal) >> 8
  is_needed = -Int(divisor > 1)
  Answer {
    value: if divisor > 1 { estimate } else { dividend },
    counts: Counts {
      lookups: 5 & is_needed,
      additions: 1 + (products.additions_for_bytes(squares, dividend, reciprocal) & is_needed),
      shifts: Int(squares is :whole) & is_needed,
    },
  }
}

pub inline fn by_byte_reciprocal(
  memory: Memory,
  squares: Squares,
  dividend: ByteMagnitude,
  divisor: ByteDivisor,
) -> Answer {
  Answer { value: estimate, counts } = by_rough_reciprocal(memory, squares, dividend, divisor)
  excess = Int(dividend < products.of_bytes(memory, squares, estimate, divisor))
  Answer {
    value: estimate - excess,
    counts: Counts {
      lookups: counts.lookups + 4,
      additions: counts.additions
        + products.additions_for_bytes(squares, estimate, divisor)
        + 1
        + excess,
      shifts: counts.shifts + Int(squares is :whole),
    },
  }
}

// The long division of reciprocals.divide, with the same estimate for each digit. Every divisor is
// scaled to four bytes here, so that each part of a window is in a fixed place.
pub inline fn by_leading_reciprocal(
  memory: Memory,
  squares: Squares,
  dividend: Magnitude,
  dividend_bytes: OperandBytes,
  divisor: Divisor,
) -> Answer {
  scaling = 32 - divisor.bit_width()
  scaled = divisor << scaling
  reciprocal = memory.byte(Table.leading_reciprocals.start + (scaled >> 24) - 128)
  found = quotient_bytes(dividend, divisor)

  var window = dividend << (scaling - 8 * (found - 1))
  var quotient = 0, estimates = 0, additions = 0
  for _ in 0..found {
    high: Byte = window >> 32
    estimate: Byte = (products.of_bytes(memory, squares, high, reciprocal) + (window >> 24)) >> 8
    additions += products.additions_for_bytes(squares, high, reciprocal)

    var rest = window - (products.of_half_and_byte(memory, squares, scaled >> 16, estimate) << 16)
    if scaled & 0xffff != 0 {
      rest -= products.of_half_and_byte(memory, squares, scaled & 0xffff, estimate)
    }

    // The estimate is short by at most 4, which three trials make up.
    var digit: Int = estimate
    for bit in reverse 0..3 {
      trial = rest - (scaled << bit)
      digit += Int(trial >= 0) << bit
      rest = if trial >= 0 { trial } else { rest }
    }

    quotient = (quotient << 8) + digit
    estimates = (estimates << 8) + estimate
    additions += (digit - estimate) * (6 - (scaling >> 3))
    window = rest << 8
  }

  // The handheld takes the same steps for each leading zero of the quotient, and takes none at all
  // if the divisor has more bytes than the dividend can.
  length = 4 - (scaling >> 3)
  digits = max(dividend_bytes - length + 1, 0)
  additions += (digits - found) * products.additions_for_bytes(squares, 0, reciprocal)

  pairs = u16((((0xf0 >> length) & 0xf) * 0x1111) & ((1 << (4 * digits)) - 1))
  additions += digits * (length * (squares.byte_product_limit().additions + 4) + 2)
  additions -= products.skipped_additions(squares, u32(scaled), u32(estimates), pairs)

  doublings = (scaling & 7) & -Int(digits > 0)
  Answer {
    value: quotient,
    counts: Counts {
      lookups: digits * (5 + 4 * length),
      additions,
      shifts: doublings * (length + dividend_bytes + 1)
        + Int(squares is :whole) * digits * (length + 1),
    },
  }
}
