// The tables that a plan can choose from, and the bytes of those that it chose.
import ./cpu { Cpu }

// Each table has an entry for every index from `first` to `last`. An upper table carries on where
// the one before it stops. It's separate so that a plan which doesn't reach it needn't pay for it.
pub table Table         | first: Int | last: Int | entry_bytes: Int {
  squares               | 0          | 128       | 2
  upper_squares         | 129        | 255       | 2
  quarter_squares       | 0          | 256       | 2
  upper_quarter_squares | 257        | 510       | 2
  byte_reciprocals      | 2          | 128       | 1
  leading_reciprocals   | 128        | 255       | 1
  coarse_logs           | 1          | 128       | 1
  coarse_antilogs       | 0          | 127       | 1
  upper_coarse_antilogs | 128        | 252       | 2
  fine_logs             | 1          | 128       | 1
  fine_antilogs         | 0          | 255       | 1
  upper_fine_antilogs   | 256        | 504       | 2
}

const table_count = 12
pub const set_count = 1 << table_count

// The steps of a logarithm to each doubling. 128 is seven doublings, so these are the most for
// which a sum of two coarse logarithms, or a single fine one, is still a byte.
const coarse_steps = 18
const fine_steps = 36

pub fn Table.bytes(self) -> Size { (@last - @first + 1) * @entry_bytes }

// What a table holds. This runs on the machine that builds the tables, which can multiply.
internal fn Table.entry(self, index: Int) -> Int {
  require @first <= index <= @last

  match self {
    :squares | :upper_squares => index * index
    :quarter_squares | :upper_quarter_squares => index * index / 4
    :byte_reciprocals => Int(256).ceil_div(index)
    :leading_reciprocals => 65_536 / (index + 1) - 256
    :coarse_logs => logarithm(index, coarse_steps)
    :fine_logs => logarithm(index, fine_steps)
    :coarse_antilogs | :upper_coarse_antilogs => antilogarithm(index, coarse_steps)
    :fine_antilogs | :upper_fine_antilogs => antilogarithm(index, fine_steps)
  }
}

fn logarithm(value: Int, steps: Int) -> Int {
  (F64(value).log2() * F64(steps)).round().to_int(0, 7 * steps) else panic("a value is over 128")
}

fn antilogarithm(log: Int, steps: Int) -> Int {
  (F64(log) / F64(steps)).exp2().round().to_int(1, 128 * 128) else panic("a product is too large")
}

// It has a bit for each table, so a table that's added twice is only in it once.
pub data TableSet { bits: Int = 0 } where 0 <= bits < set_count

pub fn TableSet.of(table: Table) -> TableSet { TableSet { bits: 1 << Int(table) } }

pub fn TableSet.has(self, table: Table) -> Bool { (@bits >> Int(table)) & 1 == 1 }

pub fn TableSet.has_all(self, other: TableSet) -> Bool { other.bits & @bits == other.bits }

pub fn TableSet.union(self, other: TableSet) -> TableSet { TableSet { bits: @bits | other.bits } }

pub fn TableSet.list(self) -> List<Table> { Table.all.filter(table => @has(table)) }

pub fn TableSet.bytes(self) -> Int {
  Table.all.sum(table => if @has(table) { table.bytes() } else { 0 })
}

// The handheld's spare memory. A table that wasn't chosen is empty.
pub type Memory { pub readonly tables: TableSet, contents: List<List<u8>> }
  claim @contents.size == table_count
  claim every table: Table {
    if @tables.has(table) {
      holds(@contents[Int(table)], table)
    } else {
      @contents[Int(table)].is_empty()
    }
  }

pub fn Memory.new(tables: TableSet) -> Memory {
  claim result.tables == tables

  Memory {
    tables,
    contents: Table.all.map(table => if tables.has(table) { build(table) } else { [] }),
  }
}

pub fn Memory.bytes_of(self, table: Table) -> [u8] {
  claim result.size == if @tables.has(table) { table.bytes() } else { 0 }

  @contents[Int(table)]
}

// Reads an entry from the bytes that were built. Each of its bytes counts as a lookup.
pub inline fn Memory.look_up(self, edit cpu: Cpu, table: Table, index: Int) -> Int {
  proved require @tables.has(table), table.first <= index <= table.last
  claim result == table.entry(index)

  cpu.read(@contents[Int(table)], (index - table.first) * table.entry_bytes, table.entry_bytes)
}

// An entry's low byte comes first.
fn build(table: Table) -> List<u8> {
  claim holds(result, table)

  var bytes = List<u8>()
  for index in table.first..table.last + 1 {
    entry = table.entry(index)
    if table.entry_bytes == 1 { bytes.push(u8(entry)) } else { bytes.put_le16(u16(entry)) }
  }

  bytes
}

spec fn holds(bytes: [u8], table: Table) -> Bool {
  bytes.size == table.bytes() and every index in table.first..=table.last {
    stored(bytes, (index - table.first) * table.entry_bytes, table.entry_bytes)
      == table.entry(index)
  }
}

spec fn stored(bytes: [u8], at: Int, size: Int) -> Int {
  if at < 0 or at + size > bytes.size or size < 1 { return -1 }
  if size == 1 { bytes[at] } else { bytes[at] + 256 * bytes[at + 1] }
}
