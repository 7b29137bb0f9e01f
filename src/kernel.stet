// A routine, prepared so that the host can run it quickly. It gives the value and the counts that
// Routine.run would, which takes the handheld's steps one at a time.
//
// Most of a routine's steps don't depend on its operands, so a kernel has them counted beforehand.
// Each call adds those that do.
import arrays
import masks
import ./cpu { Counts, OperandBytes }
import ./products { Magnitude }
import ./quotients { Divisor }
import ./routine { Answer, Method, Routine }
import ./tables { Memory }

pub type Kind = product | square | quotient

pub type Operand = Int where -(1 << 31) <= it < 1 << 31

pub type Kernel {
  pub readonly kind: Kind,
  method: Method,

  // An operand is accepted from minus its bound, up to just under it.
  a_bound: Magnitude,
  b_bound: Magnitude,

  // A product takes its longer operand first.
  is_swapped: Bool,
  longer: u8,
  a_bytes: u8,

  // Which bytes are multiplied together. Bit i + 4j is for byte i of the first and j of the second.
  pairs: u16,

  // The steps that every call takes. The additions include the negations, by `sign_index`.
  lookups: u16,
  additions: [u16; 4],
  shifts: u16,
}

pub fn Kernel.new(routine: Routine) -> Kernel {
  (a_bits, b_bits) = routine.operation.widths()
  (a_bytes, b_bytes) = routine.operand_bytes()
  (longer, shorter) = (max(a_bytes, b_bytes), min(a_bytes, b_bytes))
  kind: Kind = match routine.operation {
    :multiply(_, _) => :product
    :square(_) => :square
    :divide(_, _) => :quotient
  }

  // A square multiplies each pair of different bytes once, and only negates its one operand.
  pairs = masks.bitmask_x16(pair => {
    pair % 4 < (if kind is :square { pair / 4 } else { longer }) and pair / 4 < shorter
  })

  result_bytes = routine.result_bytes()
  both = if kind is :square { a_bytes } else { a_bytes + b_bytes }
  negations = [0, a_bytes + result_bytes, b_bytes + result_bytes, both]
  fixed = starting_counts(routine)
  Kernel {
    kind,
    method: routine.method,
    a_bound: 1 << (a_bits - 1),
    b_bound: 1 << (b_bits - 1),
    is_swapped: a_bytes < b_bytes,
    longer: u8(longer),
    a_bytes: u8(a_bytes),
    pairs,
    lookups: u16(fixed.lookups),
    additions: arrays.map(negations, count => u16(fixed.additions + count)),
    shifts: u16(fixed.shifts),
  }
}

fn starting_counts(routine: Routine) -> Counts {
  limit = routine.magnitude_limit()
  match (routine.method, routine.operation) {
    (:squares(_), _) | (:shifting, :divide(_, _)) => limit
    (:shifting, _) => Counts { shifts: limit.shifts }
    else => Counts {}
  }
}

pub inline fn Kernel.accepts(self, a: Int, b: Int) -> Bool {
  -@a_bound <= a < @a_bound and -@b_bound <= b < @b_bound
}

pub inline fn Kernel.multiply(self, memory: Memory, a: Operand, b: Operand) -> Answer {
  x: Magnitude = (if @is_swapped { b } else { a }).abs()
  y: Magnitude = (if @is_swapped { a } else { b }).abs()
  var lookups = Int(@lookups), additions = Int(@additions[sign_index(a, b)]), magnitude = 0
  match @method {
    :squares(:quarter) => {
      additions -= products.skipped_additions(:quarter, u32(x), u32(y), @pairs)
      magnitude = products.by_squares(memory, :quarter, x, y)
    }
    :squares(:whole) => {
      additions -= products.skipped_additions(:whole, u32(x), u32(y), @pairs)
      magnitude = products.by_squares(memory, :whole, x, y)
    }
    :logarithms(scale) => {
      (magnitude, lookups) = products.by_logarithms(memory, scale, x, y)
      additions += Int(lookups > 0)
    }
    else => {
      additions += y.count_ones() * @longer
      magnitude = products.by_shifting(x, y)
    }
  }

  Answer {
    value: with_sign(magnitude, a, b),
    counts: Counts { lookups, additions, shifts: @shifts },
  }
}

pub inline fn Kernel.square(self, memory: Memory, a: Operand) -> Answer {
  x: Magnitude = a.abs()
  var lookups = Int(@lookups), additions = Int(@additions[sign_index(a, a)]), value = 0
  match @method {
    :squares(:quarter) => {
      additions -= products.skipped_additions(:quarter, u32(x), u32(x), @pairs)
      value = products.square_by_squares(memory, :quarter, x)
    }
    :squares(:whole) => {
      additions -= products.skipped_additions(:whole, u32(x), u32(x), @pairs)
      value = products.square_by_squares(memory, :whole, x)
    }
    :logarithms(scale) => {
      (value, lookups) = products.by_logarithms(memory, scale, x, x)
      additions += Int(x > 0)
      lookups -= Int(x > 0)  // The handheld reads the logarithm once.
    }
    else => {
      additions += x.count_ones() * @longer
      value = products.by_shifting(x, x)
    }
  }

  Answer { value, counts: Counts { lookups, additions, shifts: @shifts } }
}

pub inline fn Kernel.divide(self, memory: Memory, a: Operand, b: Operand) -> Answer {
  require b != 0

  x: Magnitude = a.abs()
  y: Divisor = b.abs()
  Answer { value, counts } = match @method {
    :reciprocals(:quarter) if @longer == 1 => quotients.by_byte_reciprocal(memory, :quarter, x, y)
    :reciprocals(:whole) if @longer == 1 => quotients.by_byte_reciprocal(memory, :whole, x, y)
    :reciprocals(:quarter) => quotients.by_leading_reciprocal(memory, :quarter, x, @a_bytes, y)
    :reciprocals(:whole) => quotients.by_leading_reciprocal(memory, :whole, x, @a_bytes, y)
    :rough_reciprocals(:quarter) => quotients.by_rough_reciprocal(memory, :quarter, x, y)
    :rough_reciprocals(:whole) => quotients.by_rough_reciprocal(memory, :whole, x, y)
    :logarithms(scale) => quotients.by_logarithms(memory, scale, x, y)
    else => Answer { value: quotients.by_shifting(x, y), counts: Counts { shifts: @shifts } }
  }

  additions = counts.additions + @additions[sign_index(a, b)]
  Answer { value: with_sign(value, a, b), counts: Counts { ..counts, additions } }
}

inline fn sign_index(a: Int, b: Int) -> Int { Int(a < 0) + 2 * Int(b < 0) }

inline fn with_sign(magnitude: Int, a: Int, b: Int) -> Int {
  sign = (a ^ b) >> 63
  (magnitude ^ sign) - sign
}
