// The operations that a handheld can ask for, and what each one's true result is.
import ./cpu { OperandBytes, fits, is_magnitude }

// The bits of an operand, including its sign bit if it has one.
pub type Bits = Int where 1 <= it <= 32

// How an operand is declared: as plain `Bits` if it's signed, and otherwise by `unsigned`. It's a
// marked Int, and not a variant, so that a signed one can be written as a bare number.
pub type Width = Int where 1 <= it <= 32 or unsigned_mark + 1 <= it <= unsigned_mark + 32

// It's far from any number that someone might give as a width by mistake.
const unsigned_mark = 1 << 40

// The width of an operand that takes 0 to 2^bits - 1.
pub fn unsigned(bits: Bits) -> Width {
  claim result.is_unsigned() and result.bits() == bits

  unsigned_mark + bits
}

Width is Shown {
  fn text(self) -> Text {
    if @is_unsigned() { "unsigned {@bits()}" } else { "{@bits()}" }
  }
}

pub fn Width.is_unsigned(self) -> Bool { self > unsigned_mark }

pub fn Width.bits(self) -> Bits {
  if @is_unsigned() { self - unsigned_mark } else { self }
}

// The ends of its range.
pub fn Width.least(self) -> Int {
  if @is_unsigned() { 0 } else { -(1 << (@bits() - 1)) }
}

pub fn Width.most(self) -> Int { (1 << (@bits() - Int(not @is_unsigned()))) - 1 }

internal fn Width.bytes(self) -> OperandBytes { (@bits() + 7) / 8 }

// Whether it's unsigned, and has the top bit of its last byte. Any other width has no magnitude
// that a signed operand of as many bytes doesn't.
internal fn Width.is_full(self) -> Bool { @is_unsigned() and @bits() % 8 == 0 }

internal fn Width.largest_magnitude(self) -> Int {
  claim fits(result, @bytes()) and @is_full() != is_magnitude(result, @bytes())

  max(-@least(), @most())
}

// Each case has the widths of its operands. A quotient is rounded toward zero.
pub type Operation = multiply(Width, Width) | square(Width) | divide(Width, Width)

Operation is Shown {
  fn text(self) -> Text {
    match self {
      :multiply(a, b) => "multiply {a} by {b} bits"
      :square(width) => "square {width} bits"
      :divide(a, b) => "divide {a} by {b} bits"
    }
  }
}

// A square is treated as having two operands, which are the same.
pub fn Operation.operands(self) -> (Width, Width) {
  match self {
    :multiply(a, b) | :divide(a, b) => (a, b)
    :square(width) => (width, width)
  }
}

// The bits of each operand, whether it's signed or not.
pub fn Operation.operand_bits(self) -> (Bits, Bits) { (@operands().0.bits(), @operands().1.bits()) }

// The older name of `operand_bits`, which callers may still use. For the Widths, see `operands`.
pub fn Operation.widths(self) -> (Bits, Bits) { @operand_bits() }

pub fn Operation.is_on_bytes(self) -> Bool { @operand_bits().0 <= 8 and @operand_bits().1 <= 8 }

internal fn Operation.largest_magnitude(self) -> Int {
  max(@operands().0.largest_magnitude(), @operands().1.largest_magnitude())
}

// Whether every result fits in an Int. A product of two unsigned 32-bit operands may not.
pub fn Operation.fits_in_answer(self) -> Bool {
  self is :divide(_, _) or @operands() != (unsigned(32), unsigned(32))
}

// Whether a number is one of the 2^bits that a width has. Half of a signed width's are negative,
// and none of an unsigned one's. Claims use this, so that they don't share a slip with the code's
// own tests of a range.
pub spec fn has_width(value: Int, width: Width) -> Bool {
  count = Int(2).power(width.bits())
  if width.is_unsigned() { 0 <= value < count } else { -count <= 2 * value < count }
}

// Whether a width is the same as another, or is unsigned where that's signed and one bit wider.
pub spec fn Width.is_unsigned_form_of(self, other: Width) -> Bool {
  self == other or (@is_unsigned() and not other.is_unsigned() and other.bits() == @bits() + 1)
}

pub spec fn Operation.is_unsigned_form_of(self, other: Operation) -> Bool {
  match (self, other) {
    (:multiply(a, b), :multiply(other_a, other_b)) | (:divide(a, b), :divide(other_a, other_b)) =>
      a.is_unsigned_form_of(other_a) and b.is_unsigned_form_of(other_b)
    (:square(a), :square(other_a)) => a.is_unsigned_form_of(other_a)
    else => false
  }
}

pub fn Operation.accepts(self, a: Int, b: Int) -> Bool {
  match self {
    :multiply(a_width, b_width) => is_in_range(a, a_width) and is_in_range(b, b_width)
    :square(width) => is_in_range(a, width) and b == a
    :divide(a_width, b_width) => is_in_range(a, a_width) and is_in_range(b, b_width) and b != 0
  }
}

// Only claims use this. The routines have no multiply or divide instruction to work it out with.
pub spec fn Operation.true_result(self, a: Int, b: Int) -> Int {
  if self is :divide(_, _) and b != 0 { a / b } else { a * b }
}

pub fn is_in_range(value: Int, width: Width) -> Bool {
  claim result == has_width(value, width)

  width.least() <= value <= width.most()
}

pub proof fn magnitude_is_bounded(value: Int, width: Width) {
  require is_in_range(value, width)
  claim value.abs() <= width.largest_magnitude() and fits(value.abs(), width.bytes())
  claim width.is_full() or is_magnitude(value.abs(), width.bytes())
  claim width == unsigned(32) or value.abs() <= 1 << 31
}
