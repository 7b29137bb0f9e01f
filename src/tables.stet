// The tables that a plan can choose from, and the bytes of those that it chose.
import ./cpu { Counts, Cpu, Register, Steps, fits, join }

// Each table has an entry for every index from `first` to `last`. An upper table carries on where
// the one before it stops. It's separate so that a plan which doesn't reach it needn't pay for it.
//
// `start` is the slot of its first entry in a Memory, and means nothing on the handheld. It keeps
// that name as callers can read it, but here only `first_slot` does.
pub table Table         | first: Int | last: Int | entry_bytes: Int | start: Int {
  squares               | 0          | 128       | 2                | 0
  upper_squares         | 129        | 255       | 2                | 129
  quarter_squares       | 0          | 256       | 2                | 256
  upper_quarter_squares | 257        | 510       | 2                | 513
  byte_reciprocals      | 2          | 128       | 1                | 767
  leading_reciprocals   | 128        | 255       | 1                | 894
  coarse_logs           | 1          | 128       | 1                | 1022
  coarse_antilogs       | 0          | 127       | 1                | 1150
  upper_coarse_antilogs | 128        | 252       | 2                | 1278
  fine_logs             | 1          | 128       | 1                | 1403
  fine_antilogs         | 0          | 255       | 1                | 1531
  upper_fine_antilogs   | 256        | 504       | 2                | 1787
}

const table_count = 12
pub const set_count = 1 << table_count
const entry_count = 2036

// The steps of a logarithm to each doubling. 128 is seven doublings, so these are the most for
// which a sum of two coarse logarithms, or a single fine one, is still a byte.
const coarse_steps = 18
const fine_steps = 36

// Its entries, and so the bytes in each of its runs.
internal fn Table.size(self) -> Size { @last - @first + 1 }

pub fn Table.bytes(self) -> Size { @size() * @entry_bytes }

// What a table holds. This runs on the machine that builds the tables, which can multiply.
internal fn Table.entry(self, index: Int) -> Int {
  require @first <= index <= @last
  claim 0 <= result <= 0xffff
  claim @entry_bytes != 1 or result <= 0xff
  claim if self is :coarse_logs { result <= 7 * coarse_steps }
  claim if self is :fine_logs { result <= 7 * fine_steps }
  claim if self is :coarse_antilogs and index <= 7 * coarse_steps { result <= 128 }
  claim if self is :fine_antilogs and index <= 7 * fine_steps { result <= 128 }

  match self {
    :squares | :upper_squares => index * index
    :quarter_squares | :upper_quarter_squares => index * index / 4
    :byte_reciprocals => Int(256).ceil_div(index)
    :leading_reciprocals => 65_536 / (index + 1) - 256
    :coarse_logs => coarse_logs[index - 1]
    :fine_logs => fine_logs[index - 1]
    :coarse_antilogs | :upper_coarse_antilogs => coarse_antilogs[index]
    :fine_antilogs | :upper_fine_antilogs => fine_antilogs[index]
  }
}

// These are worked out as the package is compiled, since a proof can't follow the floats. So a bad
// entry would stop the build, and not the caller's program.
const coarse_logs = List.filled_by(128, at => logarithm(at + 1, coarse_steps) else panic("no byte"))
const fine_logs = List.filled_by(128, at => logarithm(at + 1, fine_steps) else panic("no byte"))

const coarse_antilogs = List.filled_by(
  2 * 7 * coarse_steps + 1,
  log => antilogarithm(log, coarse_steps) else panic("no word"),
)

const fine_antilogs = List.filled_by(
  2 * 7 * fine_steps + 1,
  log => antilogarithm(log, fine_steps) else panic("no word"),
)

fn logarithm(value: Int, steps: Int) -> Int? {
  (F64(value).log2() * F64(steps)).round().to_int(0, 255)
}

fn antilogarithm(log: Int, steps: Int) -> Int? {
  (F64(log) / F64(steps)).exp2().round().to_int(1, 128 * 128)
}

// A table's low bytes and its high bytes, each in the order of its indexes. They're kept apart so
// that the handheld never has to scale an index. One-byte entries leave the high run empty.
pub data Runs { low: [u8], high: [u8] }

pub fn Runs.bytes(self) -> Int { @low.size + @high.size }

// Whether two runs have a table's entries, and nothing else.
pub spec fn Table.is_spelled_by(self, runs: Runs) -> Bool {
  runs.low.size == @size()
    and runs.high.size == (if @entry_bytes == 2 { @size() } else { 0 })
    and every index in @first..=@last { runs.entry(index - @first) == @entry(index) }
}

spec fn Runs.entry(self, at: Int) -> Int {
  require 0 <= at < @low.size

  @low[at] + if at < @high.size { 256 * @high[at] } else { 0 }
}

// It has a bit for each table, so a table that's added twice is only in it once.
pub data TableSet { bits: Int = 0 } where 0 <= bits < set_count

pub fn TableSet.of(table: Table) -> TableSet { TableSet { bits: 1 << Int(table) } }

pub fn TableSet.has(self, table: Table) -> Bool { (@bits >> Int(table)) & 1 == 1 }

pub fn TableSet.has_all(self, other: TableSet) -> Bool { other.bits & @bits == other.bits }

pub fn TableSet.union(self, other: TableSet) -> TableSet { TableSet { bits: @bits | other.bits } }

pub fn TableSet.list(self) -> List<Table> { Table.all.filter(table => @has(table)) }

pub fn TableSet.bytes(self) -> Int {
  Table.all.sum(table => if @has(table) { table.bytes() } else { 0 })
}

// The tables that were built. The plain routines read their runs, as the handheld does. The kernels
// read whole entries, since joining bytes would make a wide product take half as long again.
//
// A *slot* is a position in these arrays on the host, and has nothing to do with an address on the
// handheld. Each table has fixed slots, so a kernel follows no pointer and needs no test of its
// slot. Those of a table that wasn't chosen are left as zeros.
pub type Memory {
  pub readonly tables: TableSet,
  entries: [u16; entry_count],
  low: [u8; entry_count],
  high: [u8; entry_count],
}
  claim every table: Table {
    if @tables.has(table) { holds(@entries, table) } else { is_blank(@entries, table) }
  }
  claim every at in 0..entry_count { @low[at] + 256 * @high[at] == @entries[at] }

internal inline fn Table.first_slot(self) -> Int { @start }

// An index past a table's last is in the upper table, whose slots come next.
internal inline fn Table.slot(self, index: Int) -> Int {
  require 0 <= index < entry_count

  @first_slot() + index - @first
}

pub fn Memory.new(tables: TableSet) -> Memory {
  claim result.tables == tables

  var entries = [u16(0); entry_count]
  for at, table in Table.all {
    invariant every done: Table {
      if Int(done) < at and tables.has(done) {
        holds(entries, done)
      } else {
        is_blank(entries, done)
      }
    }

    if tables.has(table) { build(edit entries, table) }
  }

  var low = [u8(0); entry_count], high = [u8(0); entry_count]
  for at in 0..entry_count {
    low[at] = u8(entries[at] & 0xff)
    high[at] = u8(entries[at] >> 8)
  }

  Memory { tables, entries, low, high }
}

pub fn Memory.runs_of(self, table: Table) -> Runs {
  claim if @tables.has(table) { table.is_spelled_by(result) } else { result.bytes() == 0 }

  @runs_from(table, if @tables.has(table) { table.size() } else { 0 })
}

// The runs of a table, each with the upper table's right after it, if that's in the plan.
fn Memory.joined_runs(self, lower: Table, upper: Table) -> Runs {
  proved require upper.is_placed_after(lower), @tables.has(lower)

  @runs_from(lower, lower.size() + if @tables.has(upper) { upper.size() } else { 0 })
}

// These are the only tables whose runs a maker has to put together.
pub spec fn Table.is_placed_after(self, lower: Table) -> Bool {
  (lower, self) is (:squares, :upper_squares) | (:quarter_squares, :upper_quarter_squares)
}

// So many entries, from a table's first.
fn Memory.runs_from(self, table: Table, size: Size) -> Runs {
  proved require table.first_slot() + size <= entry_count

  (first, end) = (table.first_slot(), table.first_slot() + size)
  high_end = if table.entry_bytes == 2 { end } else { first }
  Runs { low: @low[first..end], high: @high[first..high_end] }
}

// Reads an entry from the runs that a maker is given, with a lookup for each of its bytes.
pub inline fn Memory.look_up(self, edit cpu: Cpu, table: Table, index: Register) -> Register {
  proved require @tables.has(table), table.first <= index.value() <= table.last
  proved require cpu.has_room(Counts { lookups: table.entry_bytes })
  claim result.value() == table.entry(index.value())
  claim cpu.took(old cpu, Steps { lookups: table.entry_bytes })

  // So it works wherever a maker puts the runs, and only the index varies.
  spec runs = @runs_of(table)
  claim before Cpu.read(_, run, origin, at) {
    (run == runs.low or run == runs.high) and origin == -table.first and at.value() == index.value()
  }

  @runs_of(table).read(edit cpu, table.first, index)
}

// Reads a table and the upper one that follows it as if they were one, with no test of the index.
pub inline fn Memory.look_up_across(
  self,
  edit cpu: Cpu,
  lower: Table,
  upper: Table,
  index: Register,
) -> Register {
  spec table = if index.value() <= lower.last { lower } else { upper }
  proved require upper.is_placed_after(lower), @tables.has(lower)
  proved require @tables.has(table), table.first <= index.value() <= table.last
  proved require cpu.has_room(Counts { lookups: 2 })
  claim result.value() == table.entry(index.value())
  claim cpu.took(old cpu, Steps { lookups: 2 })

  spec below = @runs_of(lower)
  spec above = @runs_of(upper)
  claim before Cpu.read(_, run, origin, at) {
    (run == below.low + above.low or run == below.high + above.high)
      and origin == -lower.first
      and at.value() == index.value()
  }

  @joined_runs(lower, upper).read(edit cpu, lower.first, index)
}

// The same index finds both bytes of an entry.
fn Runs.read(self, edit cpu: Cpu, first: Int, index: Register) -> Register {
  spec lookups = if @high.is_empty() { 1 } else { 2 }
  proved require first >= 0, fits(index.value(), 2), 0 <= index.value() - first < @low.size
  proved require @high.is_empty() or @high.size == @low.size
  proved require cpu.has_room(Counts { lookups })
  claim result.value() == @entry(index.value() - first)
  claim cpu.took(old cpu, Steps { lookups })

  low = cpu.read(@low, -first, index)
  if @high.is_empty() { low } else { join(cpu.read(@high, -first, index), low, 1) }
}

// The kernels read by slot, and count their own lookups. They have to prove that each slot is
// in a table of the plan, which `entry_is_stored` shows.
pub inline fn Memory.entry_at(self, slot: Int) -> Int {
  proved require @is_built(slot)
  claim result == @stored_at(slot)

  @entries[slot]
}

pub spec fn Memory.is_built(self, slot: Int) -> Bool {
  opaque

  claim if result { 0 <= slot < entry_count }

  Table.all.any(table => @tables.has(table) and table.covers(slot))
}

pub spec fn Memory.stored_at(self, slot: Int) -> Int {
  if 0 <= slot < entry_count { @entries[slot] } else { -1 }
}

pub proof fn entry_is_stored(memory: Memory, table: Table, index: Int) {
  require memory.tables.has(table), table.first <= index <= table.last

  spec slot = table.slot(index)
  claim memory.is_built(slot) and memory.stored_at(slot) == table.entry(index)
}

fn build(edit entries: [u16; entry_count], table: Table) {
  claim holds(entries, table)
  claim every slot in 0..entry_count { table.covers(slot) or entries[slot] == (old entries)[slot] }

  for index in table.first..table.last + 1 { entries[table.slot(index)] = u16(table.entry(index)) }
}

spec fn holds(entries: [u16; entry_count], table: Table) -> Bool {
  every index in table.first..=table.last { entries[table.slot(index)] == table.entry(index) }
}

spec fn is_blank(entries: [u16; entry_count], table: Table) -> Bool {
  every slot in table.first_slot()..table.first_slot() + table.size() { entries[slot] == 0 }
}

// Whether a slot is one of a table's.
spec fn Table.covers(self, slot: Int) -> Bool { @first_slot() <= slot < @first_slot() + @size() }
