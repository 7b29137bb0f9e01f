import ./cpu { Cpu, Register }

// A test may look into a Register, with a processor whose counts nobody reads.
pub fn number_in(register: Register) -> Int { Cpu.new().finish(register).0 }
