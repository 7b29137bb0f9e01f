import ./cpu { Cpu, Register }
import ./operation { Bits, Operation, Width, unsigned }
import ./planner { Plan }
import ./routine { Method }

// A test may look into a Register, with a processor whose counts nobody reads.
pub fn number_in(register: Register) -> Int { Cpu.new().finish(register).0 }

// The signed width and the unsigned one.
pub fn both_widths(bits: Bits) -> List<Width> { [bits, unsigned(bits)] }

// Each operation that can be declared with these widths.
pub fn operations(a: Width, b: Width) -> List<Operation> {
  all: List<Operation> = [:multiply(a, b), :square(a), :divide(a, b)]
  all.filter(operation => operation.fits_in_answer())
}

// The same, for every mix of signed and unsigned operands.
pub fn every_mix(a_bits: Bits, b_bits: Bits) -> List<Operation> {
  mixes = both_widths(a_bits).flat_map(a => both_widths(b_bits).flat_map(b => operations(a, b)))
  Set.of(mixes).keys()
}

// The ends of a width's range, and the numbers around each byte's edge.
pub fn edges(bits: Bits) -> List<Int> {
  var values = List<Int>()
  for bit in [0, 7, 8, 15, 16, 23, 24, bits - 1, bits] {
    for near in [(1 << bit) - 1, 1 << bit, (1 << bit) + 1] { values.extend([near, -near]) }
  }

  values
}

pub fn methods_of(plan: Plan) -> List<Method> { plan.choices.map(choice => choice.routine.method) }
