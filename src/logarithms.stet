// Multiplies and divides one-byte magnitudes approximately, by adding and subtracting logarithms.
import ./cpu { Counts, Cpu, Register, Steps, fits, is_magnitude }
import ./tables { Memory, Table, TableSet }

// A fine scale has half the error of a coarse one, and twice the antilogarithms.
pub table Scale | logs: Table  | antilogs: Table  | upper_antilogs: Table {
  coarse        | :coarse_logs | :coarse_antilogs | :upper_coarse_antilogs
  fine          | :fine_logs   | :fine_antilogs   | :upper_fine_antilogs
}

internal fn Scale.divide_tables(self) -> TableSet {
  TableSet.of(@logs).union(TableSet.of(@antilogs))
}

internal fn Scale.multiply_tables(self) -> TableSet {
  @divide_tables().union(TableSet.of(@upper_antilogs))
}

pub const multiply_budget = Counts { lookups: 4, additions: 1 }
pub const square_budget = Counts { lookups: 3, additions: 1 }
pub const divide_budget = Counts { lookups: 3, additions: 1 }

internal fn Scale.multiply(
  self,
  edit cpu: Cpu,
  memory: Memory,
  a: Register,
  b: Register,
) -> Register {
  spec x = a.value()
  spec y = b.value()
  proved require is_magnitude(x, 1), is_magnitude(y, 1), memory.tables.has_all(@multiply_tables())
  proved require cpu.has_room(multiply_budget)
  claim result.value() == @product(x, y) and fits(result.value(), 2)
  claim cpu.took(old cpu, @multiply_steps(x, y))

  if a.is_zero() or b.is_zero() { return Register(0) }
  sum = cpu.add_bytes(memory.look_up(edit cpu, @logs, a), memory.look_up(edit cpu, @logs, b))
  @antilog(edit cpu, memory, sum)
}

internal fn Scale.square(self, edit cpu: Cpu, memory: Memory, a: Register) -> Register {
  spec x = a.value()
  proved require is_magnitude(x, 1), memory.tables.has_all(@multiply_tables())
  proved require cpu.has_room(square_budget)
  claim result.value() == @product(x, x) and fits(result.value(), 2)
  claim cpu.took(old cpu, @square_steps(x))

  if a.is_zero() { return Register(0) }
  log = memory.look_up(edit cpu, @logs, a)
  @antilog(edit cpu, memory, cpu.add_bytes(log, log))
}

// The tables can give 128, which a signed byte only holds if it's negative. So a quotient that
// won't be negated stops at 127.
internal fn Scale.divide(
  self,
  edit cpu: Cpu,
  memory: Memory,
  dividend: Register,
  divisor: Register,
  is_negative: Bool,
) -> Register {
  spec x = dividend.value()
  spec y = divisor.value()
  proved require is_magnitude(x, 1), 1 <= y <= 128, memory.tables.has_all(@divide_tables())
  proved require cpu.has_room(divide_budget)
  claim result.value() == @quotient(x, y, is_negative) and fits(result.value(), 1)
  claim cpu.took(old cpu, @divide_steps(x, y))

  if dividend.is_zero() { return Register(0) }
  top = memory.look_up(edit cpu, @logs, dividend)
  bottom = memory.look_up(edit cpu, @logs, divisor)
  difference = cpu.try_subtract(top, bottom, 1) else return Register(0)
  quotient = memory.look_up(edit cpu, @antilogs, difference)

  // Testing a bit and loading a constant aren't counted.
  if not is_negative and quotient.has_bit(7) { Register(127) } else { quotient }
}

// The upper table starts at 128 or at 256, so a flag from the addition says which one to read.
inline fn Scale.antilog(self, edit cpu: Cpu, memory: Memory, log: Register) -> Register {
  proved require 0 <= log.value() <= @upper_antilogs.last, memory.tables.has_all(@multiply_tables())
  proved require cpu.has_room(Counts { lookups: 2 })
  claim result.value() == @antilog_of(log.value()) and fits(result.value(), 2)
  claim cpu.took(old cpu, Steps { lookups: @antilog_bytes(log.value()) })

  is_upper = log.has_bit(if self is :coarse { 7 } else { 8 })
  memory.look_up(edit cpu, if is_upper { @upper_antilogs } else { @antilogs }, log)
}

// What the functions above return, in terms of the tables' entries.

internal spec fn Scale.product(self, a: Int, b: Int) -> Int {
  if 1 <= a <= 128 and 1 <= b <= 128 { @antilog_of(@logs.entry(a) + @logs.entry(b)) } else { 0 }
}

internal spec fn Scale.quotient(self, a: Int, b: Int, is_negative: Bool) -> Int {
  claim 0 <= result <= if is_negative { 128 } else { 127 }

  if not (1 <= a <= 128 and 1 <= b <= 128) { return 0 }
  antilog = @antilog_of(@logs.entry(a) - @logs.entry(b))
  if is_negative { antilog } else { min(antilog, 127) }
}

spec fn Scale.antilog_of(self, log: Int) -> Int {
  if log < 0 or log > @upper_antilogs.last { return 0 }
  if log <= @antilogs.last { @antilogs.entry(log) } else { @upper_antilogs.entry(log) }
}

// The steps that they take. A zero takes none.

internal spec fn Scale.multiply_steps(self, a: Int, b: Int) -> Steps {
  claim result.is_within(multiply_budget)

  if not (1 <= a <= 128 and 1 <= b <= 128) { return Steps {} }
  Steps { lookups: 2 + @antilog_bytes(@logs.entry(a) + @logs.entry(b)), additions: 1 }
}

internal spec fn Scale.square_steps(self, a: Int) -> Steps {
  claim result.is_within(square_budget)

  if not (1 <= a <= 128) { return Steps {} }
  Steps { lookups: 1 + @antilog_bytes(2 * @logs.entry(a)), additions: 1 }
}

internal spec fn Scale.divide_steps(self, a: Int, b: Int) -> Steps {
  claim result.is_within(divide_budget)

  if not (1 <= a <= 128 and 1 <= b <= 128) { return Steps {} }
  Steps { lookups: 2 + Int(@logs.entry(a) >= @logs.entry(b)), additions: 1 }
}

spec fn Scale.antilog_bytes(self, log: Int) -> Int {
  if log <= @antilogs.last { 1 } else { 2 }
}
