// A routine is one way to do one signed operation. It takes the signs off, has its method work on
// the magnitudes, and puts the right sign back.
import ./cpu { Counts, Cpu, Length, OperandBytes, is_magnitude }
import ./operation { Operation, bytes_for }
import ./shifting

pub type Method = shifting

pub data Routine { operation: Operation, method: Method }

// A result, and the steps that this call took.
pub data Answer { value: Int, counts: Counts }

// The most steps of each kind that a call can take.
pub fn Routine.limit(self) -> Counts { @sign_limit().plus(@magnitude_limit()) }

pub fn Routine.run(self, a: Int, b: Int) -> Answer {
  proved require @operation.accepts(a, b)
  claim result.value == @operation.true_result(a, b)
  claim result.counts.is_within(@limit())

  var cpu = Cpu.new()
  (a_bytes, b_bytes) = @operand_bytes()
  x = cpu.negate_if(a < 0, a, a_bytes)
  y = if @operation is :square(_) { x } else { cpu.negate_if(b < 0, b, b_bytes) }
  magnitude = @run_on_magnitudes(edit cpu, x, y)
  value = cpu.negate_if((a < 0) != (b < 0), magnitude, @result_bytes())
  Answer { value, counts: cpu.counts }
}

fn Routine.operand_bytes(self) -> (OperandBytes, OperandBytes) {
  (a_bits, b_bits) = @operation.widths()
  (bytes_for(a_bits), bytes_for(b_bits))
}

fn Routine.result_bytes(self) -> Length {
  (a_bytes, b_bytes) = @operand_bytes()
  if @operation is :divide(_, _) { a_bytes } else { a_bytes + b_bytes }
}

// At worst, the longer operand and the result are negated. With two negative operands, the result
// isn't.
fn Routine.sign_limit(self) -> Counts {
  (a_bytes, b_bytes) = @operand_bytes()
  result_bytes = if @operation is :square(_) { 0 } else { @result_bytes() }
  Counts { additions: max(a_bytes, b_bytes) + result_bytes }
}

fn Routine.magnitude_limit(self) -> Counts {
  (a_bytes, b_bytes) = @operand_bytes()
  (longer, shorter) = (max(a_bytes, b_bytes), min(a_bytes, b_bytes))
  match (@method, @operation) {
    (:shifting, :divide(_, _)) => shifting.divide_limit(a_bytes, b_bytes)
    (:shifting, _) => shifting.multiply_limit(longer, shorter)
  }
}

fn Routine.run_on_magnitudes(self, edit cpu: Cpu, a: Int, b: Int) -> Int {
  proved require is_magnitude(a, @operand_bytes().0), is_magnitude(b, @operand_bytes().1)
  proved require if @operation is :divide(_, _) { b > 0 }
  proved require if @operation is :square(_) { b == a }
  claim result == @operation.true_result(a, b)
  claim cpu.took_at_most(old cpu, @magnitude_limit())

  (a_bytes, b_bytes) = @operand_bytes()
  match (@method, @operation) {
    (:shifting, :divide(_, _)) => shifting.divide(edit cpu, a, a_bytes, b, b_bytes)
    (:shifting, _) if a_bytes < b_bytes => shifting.multiply(edit cpu, b, b_bytes, a, a_bytes)
    (:shifting, _) => shifting.multiply(edit cpu, a, a_bytes, b, b_bytes)
  }
}
