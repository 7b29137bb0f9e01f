// A routine, prepared so that the host can run it quickly. It gives the value and the counts that
// Routine.run would, which takes the handheld's steps one at a time.
//
// Most of a routine's steps don't depend on its operands, so a kernel has them counted beforehand.
// Each call then allows for those that do.
import masks
import ./cpu { Counts, OperandBytes, Steps }
import ./operation { Operation, has_width }
import ./products { Magnitude, Pairs, is_block, is_triangle }
import ./quotients { Divisor }
import ./routine { Answer, Method, Routine, magnitudes_are_taken, signs_come_back, step_ceiling }
import ./tables { Memory }

pub type Kind = product | square | quotient

type Operand = Int where -(1 << 31) <= it < 1 << 32

pub type Kernel {
  pub readonly routine: ProofOnly<Routine>,
  pub readonly kind: Kind,
  method: Method,
  a_least: Operand,
  a_most: Operand,
  b_least: Operand,
  b_most: Operand,
  a_bytes: u8,
  longer: u8,        // The bytes of the longer operand.
  is_swapped: Bool,  // A product takes its longer operand first.
  lanes: u16,        // The lanes of a Pairs that the handheld multiplies.

  // The counts that a call starts from. The additions include the negations, by `sign_index`.
  lookups: u16,
  additions: [u16; 4],
  shifts: u16,
} where 1 <= a_bytes <= 4
  claim @kind == kind_of(@routine.operation) and @method == @routine.method
  claim @a_least == @routine.operation.operands().0.least()
    and @a_most == @routine.operation.operands().0.most()
  claim @b_least == @routine.operation.operands().1.least()
    and @b_most == @routine.operation.operands().1.most()
  claim @a_bytes == @routine.operand_bytes().0
  claim @longer == max(@routine.operand_bytes().0, @routine.operand_bytes().1)
  claim @is_swapped == (@routine.operand_bytes().0 < @routine.operand_bytes().1)
  claim if @kind is :square {
    is_triangle(@lanes, @longer)
  } else {
    is_block(@lanes, 0, @longer, shorter_of(@routine))
  }
  claim @lookups == starting_counts(@routine).lookups
    and @shifts == starting_counts(@routine).shifts
  claim every signs in 0..4 {
    @additions[signs]
        == starting_counts(@routine).additions
          + @routine.negations(if signs % 2 == 0 { -1 } else { 0 }, if signs < 2 { -1 } else { 0 })
      or (@kind is :square and 1 <= signs <= 2)
  }

spec fn shorter_of(routine: Routine) -> OperandBytes {
  min(routine.operand_bytes().0, routine.operand_bytes().1)
}

table kind_of(operation: Operation) -> Kind {
  :multiply(_, _) => :product
  :square(_)      => :square
  :divide(_, _)   => :quotient
}

pub fn Kernel.new(routine: Routine) -> Kernel {
  claim result.routine == routine

  (a, b) = routine.operation.operands()
  (a_bytes, b_bytes) = routine.operand_bytes()
  (longer, shorter) = (max(a_bytes, b_bytes), min(a_bytes, b_bytes))
  kind = kind_of(routine.operation)

  // A square multiplies each pair of different bytes once, and only negates its one operand.
  lanes = masks.bitmask_x16(lane => {
    lane % 4 < (if kind is :square { lane / 4 } else { longer }) and lane / 4 < shorter
  })

  both = if kind is :square { a_bytes } else { a_bytes + b_bytes }
  negations = [both, b_bytes + routine.result_bytes(), a_bytes + routine.result_bytes(), 0]
  counts = starting_counts(routine)
  var additions = [u16(0); 4]
  for signs, count in negations { additions[signs] = u16(counts.additions + count) }

  Kernel {
    routine: proof_only(routine),
    kind,
    method: routine.method,
    a_least: a.least(),
    a_most: a.most(),
    b_least: b.least(),
    b_most: b.most(),
    a_bytes: u8(a_bytes),
    longer: u8(longer),
    is_swapped: a_bytes < b_bytes,
    lanes,
    lookups: u16(counts.lookups),
    additions,
    shifts: u16(counts.shifts),
  }
}

// Squares count down from their budget, and a division by shifting always reaches its own. A
// product by shifting always takes its shifts, and the other methods count from nothing.
fn starting_counts(routine: Routine) -> Counts {
  claim 0 <= result.lookups <= step_ceiling,
    0 <= result.additions <= step_ceiling,
    0 <= result.shifts <= step_ceiling

  budget = routine.magnitude_budget()
  match (routine.method, routine.operation) {
    (:squares(_), _) | (:shifting, :divide(_, _)) => budget
    (:shifting, _) => Counts { shifts: budget.shifts }
    else => Counts {}
  }
}

// Whether the operands are within their widths.
pub inline fn Kernel.is_in_range(self, a: Int, b: Int) -> Bool {
  spec operands = @routine.operation.operands()
  claim result == (has_width(a, operands.0) and has_width(b, operands.1))

  @a_least <= a <= @a_most and @b_least <= b <= @b_most
}

inline fn Kernel.is_on_bytes(self) -> Bool {
  claim result == @routine.operation.is_on_bytes()

  @longer == 1
}

// Whether a call is one that the kernel is for, with its routine's tables built.
pub spec fn Kernel.can_run(self, memory: Memory, a: Int, b: Int) -> Bool {
  @routine.operation.accepts(a, b) and memory.tables.has_all(@routine.tables())
}

pub inline fn Kernel.run(self, memory: Memory, a: Operand, b: Operand) -> Answer {
  proved require @can_run(memory, a, b)
  claim @routine.gives(a, b, result)

  match @kind {
    :product => @multiply(memory, a, b)
    :square => @square(memory, a)
    :quotient => @divide(memory, a, b)
  }
}

// In these three, each kind of squares has an arm of its own, so that it's compiled as a constant.

pub inline fn Kernel.multiply(self, memory: Memory, a: Operand, b: Operand) -> Answer {
  proved require @kind is :product, @can_run(memory, a, b)
  claim @routine.gives(a, b, result)

  x: Magnitude = (if @is_swapped { b } else { a }).abs()
  y: Magnitude = (if @is_swapped { a } else { b }).abs()
  proof signs_are_counted(self, a, b)
  prove if @method is :squares(squares) { squares.reach(memory, max(x, y)) }
  prove if @method is :logarithms(_) { max(x, y) <= 128 }
  var lookups = Int(@lookups), additions = Int(@additions[sign_index(a, b)]), magnitude = 0
  match @method {
    :squares(:quarter) => {
      pairs = Pairs(u32(x), u32(y))
      proof products.block_is_saved(:quarter, x, y, @lanes, 0, @longer, shorter_of(@routine))
      additions -= pairs.skipped_additions(:quarter, @lanes)
      magnitude = pairs.product(memory, :quarter)
    }
    :squares(:whole) => {
      pairs = Pairs(u32(x), u32(y))
      proof products.block_is_saved(:whole, x, y, @lanes, 0, @longer, shorter_of(@routine))
      additions -= pairs.skipped_additions(:whole, @lanes)
      magnitude = pairs.product(memory, :whole)
    }
    :logarithms(scale) => {
      answer = products.by_logarithms(memory, scale, x, y)
      (magnitude, lookups) = (answer.value, answer.counts.lookups)
      additions += answer.counts.additions
    }
    else => {
      additions += y.count_ones() * @longer
      magnitude = products.by_shifting(x, y)
    }
  }

  prove magnitude == @routine.magnitude(a.abs(), b.abs(), signs_differ(a, b))
  prove @routine.magnitude_steps(a.abs(), b.abs())
    == Steps { lookups, additions: additions - @routine.negations(a, b), shifts: @shifts }
  proof signs_come_back(@routine, a, b)
  Answer {
    value: with_sign(magnitude, a, b),
    counts: Counts { lookups, additions, shifts: @shifts },
  }
}

pub inline fn Kernel.square(self, memory: Memory, a: Operand) -> Answer {
  proved require @kind is :square, @can_run(memory, a, a)
  claim @routine.gives(a, a, result)

  x: Magnitude = a.abs()
  proof signs_are_counted(self, a, a)
  var lookups = Int(@lookups), additions = Int(@additions[sign_index(a, a)]), value = 0
  match @method {
    :squares(:quarter) => {
      proof products.triangle_is_saved(:quarter, x, @lanes, @longer)
      additions -= Pairs(u32(x), u32(x)).skipped_additions(:quarter, @lanes)
      value = products.square_by_squares(memory, :quarter, x)
    }
    :squares(:whole) => {
      proof products.triangle_is_saved(:whole, x, @lanes, @longer)
      additions -= Pairs(u32(x), u32(x)).skipped_additions(:whole, @lanes)
      value = products.square_by_squares(memory, :whole, x)
    }
    :logarithms(scale) => {
      answer = products.square_by_logarithms(memory, scale, x)
      (value, lookups) = (answer.value, answer.counts.lookups)
      additions += answer.counts.additions
    }
    else => {
      additions += x.count_ones() * @longer
      value = products.by_shifting(x, x)
    }
  }

  prove value == @routine.magnitude(x, x, false)
  prove @routine.magnitude_steps(x, x)
    == Steps { lookups, additions: additions - @routine.negations(a, a), shifts: @shifts }
  proof signs_come_back(@routine, a, a)
  Answer { value, counts: Counts { lookups, additions, shifts: @shifts } }
}

pub inline fn Kernel.divide(self, memory: Memory, a: Operand, b: Operand) -> Answer {
  require b != 0
  proved require @kind is :quotient, @can_run(memory, a, b)
  claim @routine.gives(a, b, result)

  x: Magnitude = a.abs()
  y: Divisor = b.abs()
  proof signs_are_counted(self, a, b)
  Answer { value, counts } = match @method {
    :reciprocals(:quarter) if @is_on_bytes() => quotients.by_byte_reciprocal(memory, :quarter, x, y)
    :reciprocals(:whole) if @is_on_bytes() => quotients.by_byte_reciprocal(memory, :whole, x, y)
    :reciprocals(:quarter) => quotients.by_long_division(memory, :quarter, x, @a_bytes, y)
    :reciprocals(:whole) => quotients.by_long_division(memory, :whole, x, @a_bytes, y)
    :rough_reciprocals(:quarter) => quotients.by_rough_reciprocal(memory, :quarter, x, y)
    :rough_reciprocals(:whole) => quotients.by_rough_reciprocal(memory, :whole, x, y)
    :logarithms(scale) => quotients.by_logarithms(memory, scale, x, y, signs_differ(a, b))
    else => Answer { value: quotients.by_shifting(x, y), counts: Counts { shifts: @shifts } }
  }

  prove value == @routine.magnitude(x, y, signs_differ(a, b))
  prove @routine.magnitude_steps(x, y)
    == counts.steps().plus(Steps { additions: starting_counts(@routine).additions })
  proof signs_come_back(@routine, a, b)

  // So adding the negations can't overflow.
  prove -step_ceiling <= counts.additions <= step_ceiling
  additions = counts.additions + @additions[sign_index(a, b)]
  Answer { value: with_sign(value, a, b), counts: Counts { ..counts, additions } }
}

// It's 0 if both are negative, 1 if only b is, 2 if only a is, and otherwise 3.
inline fn sign_index(a: Int, b: Int) -> Int { 3 + (a >> 63) + 2 * (b >> 63) }

proof fn signs_are_counted(kernel: Kernel, a: Operand, b: Operand) {
  require kernel.routine.operation.accepts(a, b)
  claim kernel.additions[sign_index(a, b)]
    == starting_counts(kernel.routine).additions + kernel.routine.negations(a, b)
  claim kernel.routine.takes_magnitudes(a.abs(), b.abs())

  magnitudes_are_taken(kernel.routine, a, b)
}

// Their exclusive or has its sign bit set just when one of them does, which takes only one test.
inline fn signs_differ(a: Int, b: Int) -> Bool {
  claim result == ((a < 0) != (b < 0))

  a ^ b < 0
}

inline fn with_sign(magnitude: Int, a: Int, b: Int) -> Int {
  if signs_differ(a, b) { -magnitude } else { magnitude }
}
