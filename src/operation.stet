// The operations that a handheld can ask for, and what each one's true result is.
import ./cpu { OperandBytes }

// The width of a signed operand, including its sign bit.
pub type Bits = Int where 1 <= it <= 32

// Each case has the widths of its operands. A quotient is rounded toward zero.
pub type Operation = multiply(Bits, Bits) | square(Bits) | divide(Bits, Bits)

Operation is Shown {
  fn text(self) -> Text {
    match self {
      :multiply(a, b) => "multiply {a} by {b} bits"
      :square(bits) => "square {bits} bits"
      :divide(a, b) => "divide {a} by {b} bits"
    }
  }
}

// A square is treated as having two operands, which are the same.
pub fn Operation.widths(self) -> (Bits, Bits) {
  match self {
    :multiply(a, b) | :divide(a, b) => (a, b)
    :square(bits) => (bits, bits)
  }
}

pub fn Operation.is_on_bytes(self) -> Bool { @widths().0 <= 8 and @widths().1 <= 8 }

// Whether a number is one of the 2^bits that a signed width has, half of which are negative. Claims
// use this, so that they don't share a slip with the code's own tests of a range.
pub spec fn has_width(value: Int, bits: Bits) -> Bool {
  -Int(2).power(bits) <= 2 * value < Int(2).power(bits)
}

pub fn Operation.accepts(self, a: Int, b: Int) -> Bool {
  match self {
    :multiply(a_bits, b_bits) => is_in_range(a, a_bits) and is_in_range(b, b_bits)
    :square(bits) => is_in_range(a, bits) and b == a
    :divide(a_bits, b_bits) => is_in_range(a, a_bits) and is_in_range(b, b_bits) and b != 0
  }
}

// Only claims use this. The routines have no multiply or divide instruction to work it out with.
pub spec fn Operation.true_result(self, a: Int, b: Int) -> Int {
  if self is :divide(_, _) and b != 0 { a / b } else { a * b }
}

pub fn is_in_range(value: Int, bits: Bits) -> Bool {
  claim result == has_width(value, bits)

  -(1 << (bits - 1)) <= value < 1 << (bits - 1)
}

pub fn bytes_for(bits: Bits) -> OperandBytes { (bits + 7) / 8 }
