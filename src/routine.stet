// A routine is one way to do one operation. It takes any signs off, has its method work on
// the magnitudes, and puts the right sign back. src/bounds.stet says how many steps that can take.
part bounds, proofs/routine_facts

import ./cpu {
  Counts, Cpu, Length, OperandBytes, Register, Steps, can_multiply, fits, product_fits,
}
import ./logarithms { Scale }
import ./operation { Operation, Width, magnitude_is_bounded }
import ./reciprocals
import ./shifting
import ./squares { Squares }
import ./tables { Memory, Table, TableSet }

// A reciprocal has to be multiplied by, so those methods say which squares they use for that.
pub type Method =
  | shifting
  | squares(Squares)
  | reciprocals(Squares)
  | rough_reciprocals(Squares)
  | logarithms(Scale)

Method is Shown {
  fn text(self) -> Text {
    match self {
      :shifting => "shifting"
      :squares(squares) => "{squares.name} squares"
      :reciprocals(squares) => "reciprocals and {squares.name} squares"
      :rough_reciprocals(squares) => "rough reciprocals and {squares.name} squares"
      :logarithms(scale) => "{scale.name} logarithms"
    }
  }
}

const methods: [Method; 9] = [
  :shifting,
  :squares(:quarter),
  :squares(:whole),
  :reciprocals(:quarter),
  :reciprocals(:whole),
  :rough_reciprocals(:quarter),
  :rough_reciprocals(:whole),
  :logarithms(:fine),
  :logarithms(:coarse),
]

pub fn Method.is_exact(self) -> Bool {
  match self {
    :shifting | :squares(_) | :reciprocals(_) => true
    :rough_reciprocals(_) | :logarithms(_) => false
  }
}

// The README's table of methods, as claims read it.
pub spec fn Method.is_listed_for(self, operation: Operation) -> Bool {
  match operation {
    :multiply(a, b) =>
      self is :shifting | :squares(_) or (self is :logarithms(_) and has_logs(a) and has_logs(b))
    :square(a) => self is :shifting | :squares(_) or (self is :logarithms(_) and has_logs(a))
    :divide(a, b) => self is :shifting | :reciprocals(_)
      or (self is :rough_reciprocals(_) and max(a.bits(), b.bits()) <= 8)
      or (self is :logarithms(_) and has_logs(a) and has_logs(b))
  }
}

spec fn has_logs(width: Width) -> Bool {
  width.bits() <= if width.is_unsigned() { 7 } else { 8 }
}

// The approximate methods only work on bytes, where every input can be checked.
internal fn Method.suits(self, operation: Operation) -> Bool {
  claim result == @is_listed_for(operation)

  match self {
    :shifting => true
    :squares(_) => operation is not :divide(_, _)
    :reciprocals(_) => operation is :divide(_, _)
    :rough_reciprocals(_) => operation is :divide(_, _) and operation.is_on_bytes()
    :logarithms(scale) => operation.largest_magnitude() <= scale.logs.last
  }
}

pub data Routine { operation: Operation, method: Method }
  where method.suits(operation) and operation.fits_in_answer()

// Every way to do an operation.
pub fn routines_for(operation: Operation) -> List<Routine> {
  proved require operation.fits_in_answer()
  claim result.size > 0 and result[0].method is :shifting
  claim every routine in result { routine.operation == operation }
  claim every method: Method {
    if method.is_listed_for(operation) { result.has(Routine { operation, method }) }
  }

  methods.filter_map(method => if method.suits(operation) {
    Routine { operation, method }
  } else {
    none
  })
}

// A result, and the steps that this call took.
pub data Answer { value: Int, counts: Counts }

internal fn Routine.tables(self) -> TableSet {
  largest = @operation.largest_magnitude()
  match @method {
    :shifting => TableSet {}
    :squares(squares) => squares.tables(largest)
    :reciprocals(squares) if @operation.is_on_bytes() => reciprocals.byte_tables(squares, largest)
    :reciprocals(squares) => reciprocals.long_tables(squares)
    :rough_reciprocals(squares) => reciprocals.byte_tables(squares, largest)
    :logarithms(scale) if @operation is :divide(_, _) => scale.divide_tables()
    :logarithms(scale) => scale.multiply_tables()
  }
}

internal fn Routine.operand_bytes(self) -> (OperandBytes, OperandBytes) {
  (a, b) = @operation.operands()
  (a.bytes(), b.bytes())
}

internal fn Routine.result_bytes(self) -> Length {
  (a_bytes, b_bytes) = @operand_bytes()
  if @operation is :divide(_, _) { a_bytes } else { a_bytes + b_bytes }
}

// The plain routine, which is the code to port. A port can skip its claims and its proof steps.

internal fn Routine.run(self, memory: Memory, a: Int, b: Int) -> Answer {
  proved require @operation.accepts(a, b), memory.tables.has_all(@tables())
  claim @gives(a, b, result)
  claim terminates

  // So there's no second processor to take steps on, or to get a number out of a Register with.
  claim Cpu.new.calls.size == 1

  // So an entry isn't worked out, or read in the kernels' way, which the handheld can't do.
  claim Table.entry never called
  claim Memory.entry_at never called
  claim never uses Cpu.read except [Memory.look_up, Memory.look_up_across]

  var cpu = Cpu.new()
  answer = @run_on(edit cpu, memory, Register(a), Register(b))
  (value, counts) = cpu.finish(answer)
  Answer { value, counts }
}

fn Routine.run_on(self, edit cpu: Cpu, memory: Memory, a: Register, b: Register) -> Register {
  proved require @operation.accepts(a.value(), b.value()), memory.tables.has_all(@tables())
  proved require cpu.has_room(@sign_worst_case().plus(@magnitude_budget()))
  claim result.value() == @value(a.value(), b.value())
  claim cpu.took(old cpu, @steps(a.value(), b.value()))

  (a_bytes, b_bytes) = @operand_bytes()
  proof magnitudes_are_taken(self, a.value(), b.value())
  x = cpu.negate_if(a.is_negative(), a, a_bytes)
  y = if @operation is :square(_) { x } else { cpu.negate_if(b.is_negative(), b, b_bytes) }
  is_negative = a.is_negative() != b.is_negative()
  magnitude = @run_on_magnitudes(edit cpu, memory, x, y, is_negative)
  prove x.value() == a.value().abs() and y.value() == b.value().abs()
  proof signs_come_back(self, a.value(), b.value())
  cpu.negate_if(is_negative, magnitude, @result_bytes())
}

// `is_negative` is the sign that the result will get. Only a quotient by logarithms depends on it.
fn Routine.run_on_magnitudes(
  self,
  edit cpu: Cpu,
  memory: Memory,
  a: Register,
  b: Register,
  is_negative: Bool,
) -> Register {
  proved require memory.tables.has_all(@tables())
  proved require @takes_magnitudes(a.value(), b.value())
  proved require cpu.has_room(@magnitude_budget())
  claim fits(result.value(), @result_bytes())
  claim result.value() == @magnitude(a.value(), b.value(), is_negative)
  claim cpu.took(old cpu, @magnitude_steps(a.value(), b.value()))

  // A product takes the fewest steps with its longer operand first.
  (a_bytes, b_bytes) = @operand_bytes()
  (longer, shorter) = (max(a_bytes, b_bytes), min(a_bytes, b_bytes))
  (x, y) = if a_bytes < b_bytes { (b, a) } else { (a, b) }
  proof product_fits(a.value(), a_bytes, b.value(), b_bytes)
  match (@method, @operation) {
    (:shifting, :divide(_, _)) => shifting.divide(edit cpu, a, a_bytes, b, b_bytes)
    (:shifting, _) => shifting.multiply(edit cpu, x, longer, y, shorter)
    (:squares(squares), :square(_)) => squares.square(edit cpu, memory, a, a_bytes)
    (:squares(squares), _) => squares.multiply(edit cpu, memory, x, longer, y, shorter)
    (:reciprocals(squares), _) if @operation.is_on_bytes() =>
      reciprocals.divide_byte(edit cpu, memory, squares, a, b)
    (:reciprocals(squares), _) =>
      reciprocals.divide(edit cpu, memory, squares, a, a_bytes, b, b_bytes)
    (:rough_reciprocals(squares), _) => reciprocals.estimate(edit cpu, memory, squares, a, b)
    (:logarithms(scale), :multiply(_, _)) => scale.multiply(edit cpu, memory, a, b)
    (:logarithms(scale), :square(_)) => scale.square(edit cpu, memory, a)
    (:logarithms(scale), :divide(_, _)) => scale.divide(edit cpu, memory, a, b, is_negative)
  }
}

// What it returns and the steps that it takes, as claims work them out.

// Whether an answer has a routine's value and its steps. That leaves only one answer.
internal spec fn Routine.gives(self, a: Int, b: Int, answer: Answer) -> Bool {
  @operation.accepts(a, b)
    and answer.value == @value(a, b)
    and answer.counts.steps() == @steps(a, b)
}

// What a routine returns. It doesn't depend on the memory, so an error that's measured with one
// copy of the tables holds for any other.
internal spec fn Routine.value(self, a: Int, b: Int) -> Int {
  opaque

  if @method.is_exact() { return @operation.true_result(a, b) }
  is_negative = (a < 0) != (b < 0)
  magnitude = @magnitude(a.abs(), b.abs(), is_negative)
  if is_negative { -magnitude } else { magnitude }
}

internal spec fn Routine.magnitude(self, a: Int, b: Int, is_negative: Bool) -> Int {
  match @method {
    :shifting | :squares(_) | :reciprocals(_) => @operation.true_result(a, b)
    :rough_reciprocals(_) => reciprocals.rough_quotient(a, b)
    :logarithms(scale) if @operation is :divide(_, _) => scale.quotient(a, b, is_negative)
    :logarithms(scale) => scale.product(a, b)
  }
}

// The steps that a routine takes. A square negates its one operand once, and never its result.
internal spec fn Routine.steps(self, a: Int, b: Int) -> Steps {
  opaque

  require @operation.accepts(a, b)

  @magnitude_steps(a.abs(), b.abs()).plus(Steps { additions: @negations(a, b) })
}

internal spec fn Routine.negations(self, a: Int, b: Int) -> Int {
  (a_bytes, b_bytes) = @operand_bytes()
  (if a < 0 { a_bytes } else { 0 })
    + (if b < 0 and @operation is not :square(_) { b_bytes } else { 0 })
    + (if (a < 0) != (b < 0) { @result_bytes() } else { 0 })
}

// Whether two numbers are the magnitudes of operands that a routine could be given.
internal spec fn Routine.takes_magnitudes(self, a: Int, b: Int) -> Bool {
  fits(a, @operand_bytes().0)
    and fits(b, @operand_bytes().1)
    and max(a, b) <= @operation.largest_magnitude()
    and (if @operation is :divide(_, _) { b > 0 } else { can_multiply(a, b) })
    and (if @operation is :square(_) { b == a })
}

internal spec fn Routine.magnitude_steps(self, a: Int, b: Int) -> Steps {
  require @takes_magnitudes(a, b)
  claim result.is_within(@magnitude_budget())

  (a_bytes, b_bytes) = @operand_bytes()
  (longer, shorter) = (max(a_bytes, b_bytes), min(a_bytes, b_bytes))
  (x, y) = if a_bytes < b_bytes { (b, a) } else { (a, b) }
  match (@method, @operation) {
    (:shifting, :divide(_, _)) => shifting.divide_budget(a_bytes, b_bytes).steps()
    (:shifting, _) => shifting.multiply_steps(longer, y, shorter)
    (:squares(squares), :square(_)) => squares.square_steps(a, a_bytes)
    (:squares(squares), _) => squares.multiply_steps(x, longer, y, shorter)
    (:reciprocals(squares), _) if @operation.is_on_bytes() =>
      reciprocals.divide_byte_steps(squares, a, b)
    (:reciprocals(squares), _) => {
      proof reciprocals.divide_is_within_budget(squares, a, a_bytes, b, b_bytes)
      reciprocals.divide_steps(squares, a, a_bytes, b)
    }
    (:rough_reciprocals(squares), _) => reciprocals.estimate_steps(squares, a, b)
    (:logarithms(scale), :multiply(_, _)) => scale.multiply_steps(a, b)
    (:logarithms(scale), :square(_)) => scale.square_steps(a)
    (:logarithms(scale), :divide(_, _)) => scale.divide_steps(a, b)
  }
}
