import ./cpu { Cpu, Register }
import ./operation { Bits, Operation, Width, unsigned }
import ./planner { Plan }
import ./routine { Method }
import ./tables { Memory, Table, TableSet }

// A test may look into a Register, with a processor whose counts nobody reads.
pub fn number_in(register: Register) -> Int { Cpu.new().finish(register).0 }

// The signed width and the unsigned one.
pub fn both_widths(bits: Bits) -> List<Width> { [bits, unsigned(bits)] }

// Each operation that can be declared with these widths.
pub fn operations(a: Width, b: Width) -> List<Operation> {
  all: List<Operation> = [:multiply(a, b), :square(a), :divide(a, b)]
  all.filter(operation => operation.fits_in_answer())
}

// The same, for every mix of signed and unsigned operands.
pub fn every_mix(a_bits: Bits, b_bits: Bits) -> List<Operation> {
  mixes = both_widths(a_bits).flat_map(a => both_widths(b_bits).flat_map(b => operations(a, b)))
  Set.of(mixes).keys()
}

// The ends of a width's range, and the numbers around each byte's edge.
pub fn edges(bits: Bits) -> List<Int> {
  var values = List<Int>()
  for bit in [0, 7, 8, 15, 16, 23, 24, bits - 1, bits] {
    for near in [(1 << bit) - 1, 1 << bit, (1 << bit) + 1] { values.extend([near, -near]) }
  }

  values
}

pub fn methods_of(plan: Plan) -> List<Method> { plan.choices.map(choice => choice.routine.method) }

// The plain way to lay out an image takes its order from the tables and not from Run, and pads a
// byte at a time. It returns the bytes, and each run's label and address.
pub fn plain_layout(memory: Memory, start: Int) -> (List<u8>, List<(Text, Int)>) {
  var bytes = List<u8>(), labels = List<(Text, Int)>()
  for group in memory.tables.list().chunks_by(table => group_of(table)) {
    for half in ["low", "high"] {
      for table in group {
        run = if half == "low" { memory.runs_of(table).low } else { memory.runs_of(table).high }
        if run.is_empty() { continue }
        while u8.wrap(start + bytes.size) != u8.wrap(table.first) { bytes.push(255) }
        labels.push(("{table.name}_{half}", start + bytes.size))
        bytes.extend(run)
      }
    }
  }

  (bytes, labels)
}

table group_of(table: Table) -> Table {
  :upper_squares         => :squares
  :upper_quarter_squares => :quarter_squares
  else                   => table
}

// Really lays an image out, in the plain way. It's none if that passes either limit.
pub fn plain_image_size(tables: TableSet, start: Int, spare_bytes: Size) -> Size? {
  size = plain_layout(Memory.new(tables), start).0.size
  if start + size <= 65_536 and size <= spare_bytes { size } else { none }
}
