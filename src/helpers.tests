import ./cpu { Cpu, Register }
import ./operation { Bits, Operation, Width, unsigned }

// A test may look into a Register, with a processor whose counts nobody reads.
pub fn number_in(register: Register) -> Int { Cpu.new().finish(register).0 }

// The signed width and the unsigned one.
pub fn both_widths(bits: Bits) -> List<Width> { [bits, unsigned(bits)] }

// Each operation that can be declared with these widths.
pub fn operations(a: Width, b: Width) -> List<Operation> {
  all: List<Operation> = [:multiply(a, b), :square(a), :divide(a, b)]
  all.filter(operation => operation.fits_in_answer())
}

// The same, for every mix of signed and unsigned operands.
pub fn every_mix(a_bits: Bits, b_bits: Bits) -> List<Operation> {
  mixes = both_widths(a_bits).flat_map(a => both_widths(b_bits).flat_map(b => operations(a, b)))
  Set.of(mixes).keys()
}
