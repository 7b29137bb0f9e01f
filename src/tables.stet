// The tables that a plan can choose from, and the bytes of those that it chose.
import ./cpu { Byte, Counts, Cpu, Register }

// Each table has an entry for every index from `first` to `last`. An upper table carries on where
// the one before it stops. It's separate so that a plan which doesn't reach it needn't pay for it.
// `start` is its address in a Memory.
pub table Table         | first: Int | last: Int | entry_bytes: Int | start: Int {
  squares               | 0          | 128       | 2                | 0
  upper_squares         | 129        | 255       | 2                | 258
  quarter_squares       | 0          | 256       | 2                | 512
  upper_quarter_squares | 257        | 510       | 2                | 1026
  byte_reciprocals      | 2          | 128       | 1                | 1534
  leading_reciprocals   | 128        | 255       | 1                | 1661
  coarse_logs           | 1          | 128       | 1                | 1789
  coarse_antilogs       | 0          | 127       | 1                | 1917
  upper_coarse_antilogs | 128        | 252       | 2                | 2045
  fine_logs             | 1          | 128       | 1                | 2295
  fine_antilogs         | 0          | 255       | 1                | 2423
  upper_fine_antilogs   | 256        | 504       | 2                | 2679
}

const table_count = 12
pub const set_count = 1 << table_count
const memory_size = 3177

// The steps of a logarithm to each doubling. 128 is seven doublings, so these are the most for
// which a sum of two coarse logarithms, or a single fine one, is still a byte.
const coarse_steps = 18
const fine_steps = 36

pub fn Table.bytes(self) -> Size { (@last - @first + 1) * @entry_bytes }

// What a table holds. This runs on the machine that builds the tables, which can multiply.
internal fn Table.entry(self, index: Int) -> Int {
  require @first <= index <= @last
  claim 0 <= result <= 0xffff
  claim @entry_bytes != 1 or result <= 0xff
  claim if self is :coarse_logs { result <= 7 * coarse_steps }
  claim if self is :fine_logs { result <= 7 * fine_steps }

  match self {
    :squares | :upper_squares => index * index
    :quarter_squares | :upper_quarter_squares => index * index / 4
    :byte_reciprocals => Int(256).ceil_div(index)
    :leading_reciprocals => 65_536 / (index + 1) - 256
    :coarse_logs => coarse_logs[index - 1]
    :fine_logs => fine_logs[index - 1]
    :coarse_antilogs | :upper_coarse_antilogs => coarse_antilogs[index]
    :fine_antilogs | :upper_fine_antilogs => fine_antilogs[index]
  }
}

// These are worked out as the package is compiled, since a proof can't follow the floats. So a bad
// entry would stop the build, and not the caller's program.
const coarse_logs = List.filled_by(128, at => logarithm(at + 1, coarse_steps) else panic("no byte"))
const fine_logs = List.filled_by(128, at => logarithm(at + 1, fine_steps) else panic("no byte"))

const coarse_antilogs = List.filled_by(
  2 * 7 * coarse_steps + 1,
  log => antilogarithm(log, coarse_steps) else panic("no word"),
)

const fine_antilogs = List.filled_by(
  2 * 7 * fine_steps + 1,
  log => antilogarithm(log, fine_steps) else panic("no word"),
)

fn logarithm(value: Int, steps: Int) -> Int? {
  (F64(value).log2() * F64(steps)).round().to_int(0, 255)
}

fn antilogarithm(log: Int, steps: Int) -> Int? {
  (F64(log) / F64(steps)).exp2().round().to_int(1, 128 * 128)
}

// Whether some bytes are a table's entries, in order, each with its low byte first.
pub spec fn Table.is_spelled_by(self, bytes: [u8]) -> Bool {
  bytes.size == @bytes() and every index in @first..=@last {
    stored(bytes, (index - @first) * @entry_bytes, @entry_bytes) == @entry(index)
  }
}

// It has a bit for each table, so a table that's added twice is only in it once.
pub data TableSet { bits: Int = 0 } where 0 <= bits < set_count

pub fn TableSet.of(table: Table) -> TableSet { TableSet { bits: 1 << Int(table) } }

pub fn TableSet.has(self, table: Table) -> Bool { (@bits >> Int(table)) & 1 == 1 }

pub fn TableSet.has_all(self, other: TableSet) -> Bool { other.bits & @bits == other.bits }

pub fn TableSet.union(self, other: TableSet) -> TableSet { TableSet { bits: @bits | other.bits } }

pub fn TableSet.list(self) -> List<Table> { Table.all.filter(table => @has(table)) }

pub fn TableSet.bytes(self) -> Int {
  Table.all.sum(table => if @has(table) { table.bytes() } else { 0 })
}

// The handheld's spare memory. Each table has a fixed place in it, so a lookup follows no pointer
// and needs no test of its address. The place of one that wasn't chosen is left as zeros.
pub type Memory { pub readonly tables: TableSet, contents: [u8; memory_size] }
  claim every table: Table {
    if @tables.has(table) { holds(@contents, table) } else { is_blank(@contents, table) }
  }

pub fn Memory.new(tables: TableSet) -> Memory {
  claim result.tables == tables

  var contents = [u8(0); memory_size]
  for at, table in Table.all {
    invariant every done: Table {
      if Int(done) < at and tables.has(done) {
        holds(contents, done)
      } else {
        is_blank(contents, done)
      }
    }

    if tables.has(table) { build(edit contents, table) }
  }

  Memory { tables, contents }
}

pub fn Memory.bytes_of(self, table: Table) -> [u8] {
  claim if @tables.has(table) { table.is_spelled_by(result) } else { result.is_empty() }

  @contents[table.start..table.start + if @tables.has(table) { table.bytes() } else { 0 }]
}

// Reads an entry from the bytes that were built. Each of its bytes counts as a lookup.
pub inline fn Memory.look_up(self, edit cpu: Cpu, table: Table, index: Register) -> Register {
  proved require @tables.has(table), table.first <= index.value() <= table.last
  proved require cpu.has_room(Counts { lookups: table.entry_bytes })
  claim result.value() == table.entry(index.value())

  cpu.read(@contents, table.address(0), index, table.entry_bytes)
}

// Reads a table and the upper one that follows it as if they were one, with no test of the index.
pub inline fn Memory.look_up_across(
  self,
  edit cpu: Cpu,
  lower: Table,
  upper: Table,
  index: Register,
) -> Register {
  spec table = if index.value() <= lower.last { lower } else { upper }
  proved require upper.address(0) == lower.address(0), upper.entry_bytes == lower.entry_bytes
  proved require @tables.has(table), table.first <= index.value() <= table.last
  proved require cpu.has_room(Counts { lookups: lower.entry_bytes })
  claim result.value() == table.entry(index.value())

  cpu.read(@contents, lower.address(0), index, lower.entry_bytes)
}

// The kernels read by address, and count their own lookups. They have to prove that each address is
// in a table of the plan, which `entry_is_stored` shows.
pub inline fn Memory.byte(self, at: Int) -> Byte {
  proved require @is_built(at)
  claim result == @stored_at(at, 1)

  @contents[at]
}

pub inline fn Memory.word(self, at: Int) -> Int {
  proved require @is_built(at), @is_built(at + 1)
  claim result == @stored_at(at, 2)

  @contents.load_le16(at)
}

pub spec fn Memory.is_built(self, at: Int) -> Bool {
  opaque

  claim if result { 0 <= at < memory_size }

  Table.all.any(table => @tables.has(table) and table.covers(at))
}

pub spec fn Memory.stored_at(self, at: Int, size: Int) -> Int { stored(@contents, at, size) }

pub proof fn entry_is_stored(memory: Memory, table: Table, index: Int) {
  require memory.tables.has(table), table.first <= index <= table.last

  spec at = table.address(index)
  claim memory.is_built(at) and memory.is_built(at + table.entry_bytes - 1)
  claim memory.stored_at(at, table.entry_bytes) == table.entry(index)
}

internal inline fn Table.address(self, index: Int) -> Int {
  require 0 <= index <= @last

  @start + (index - @first) * @entry_bytes
}

// An entry's low byte comes first.
fn build(edit contents: [u8; memory_size], table: Table) {
  claim holds(contents, table)
  claim every at in 0..memory_size { table.covers(at) or contents[at] == (old contents)[at] }

  for index in table.first..table.last + 1 {
    (at, entry) = (table.address(index), table.entry(index))
    if table.entry_bytes == 1 {
      contents[at] = u8(entry)
    } else {
      contents.store_le16(at, u16(entry))
    }
  }
}

spec fn holds(contents: [u8], table: Table) -> Bool {
  every index in table.first..=table.last {
    stored(contents, table.address(index), table.entry_bytes) == table.entry(index)
  }
}

spec fn is_blank(contents: [u8; memory_size], table: Table) -> Bool {
  every at in table.start..table.start + table.bytes() { contents[at] == 0 }
}

// Whether an address is in a table's place.
spec fn Table.covers(self, at: Int) -> Bool { @start <= at < @start + @bytes() }

spec fn stored(bytes: [u8], at: Int, size: Int) -> Int {
  if at < 0 or at + size > bytes.size or size < 1 { return -1 }
  if size == 1 { bytes[at] } else { bytes[at] + 256 * bytes[at + 1] }
}
