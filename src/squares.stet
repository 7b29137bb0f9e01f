// Multiplies and squares magnitudes by looking up squares. Longer numbers go a byte at a time.
import ./cpu {
  Counts, Cpu, OperandBytes, Register, Steps, byte_at, can_multiply, fits, join, low_bytes,
  one_more_byte,
}
import ./tables { Memory, Table, TableSet }

// There are two ways to get a product from two squares.
// - Quarter squares: a·b = ⌊(a + b)² / 4⌋ − ⌊(a − b)² / 4⌋. The two floors drop the same amount.
// - Whole squares: a·b = ((a + b) / 2)² − ((a − b) / 2)². That takes half the memory, but the sum
//   has to be halved, and an odd one has to be made up for.
pub table Squares | lower: Table     | upper: Table {
  whole           | :squares         | :upper_squares
  quarter         | :quarter_squares | :upper_quarter_squares
}

// The upper table is only reached with a magnitude above 128, which a signed byte never has.
internal fn Squares.tables(self, largest: Int) -> TableSet {
  lower = TableSet.of(@lower)
  if largest <= 128 { lower } else { lower.union(TableSet.of(@upper)) }
}

// Whether the memory has the tables for bytes that are as large as this.
internal spec fn Squares.reach(self, memory: Memory, largest: Int) -> Bool {
  memory.tables.has(@lower) and (largest <= 128 or memory.tables.has(@upper))
}

// An upper table's runs carry on from the lower one's, so the handheld has no choice to make here.
inline fn Squares.look_up(self, edit cpu: Cpu, memory: Memory, index: Register) -> Register {
  spec n = index.value()
  proved require 0 <= n <= @upper.last
  proved require memory.tables.has(@lower), n <= @lower.last or memory.tables.has(@upper)
  proved require cpu.has_room(Counts { lookups: 2 })
  claim result.value() == if self is :whole { n * n } else { n * n / 4 }

  memory.look_up_across(edit cpu, @lower, @upper, index)
}

internal fn Squares.byte_product_budget(self) -> Counts {
  match self {
    :whole => Counts { lookups: 4, additions: 7, shifts: 1 }
    :quarter => Counts { lookups: 4, additions: 5 }
  }
}

// The most additions that `savings` can be.
pub const max_product_savings = 3

// A product of bytes needn't negate their difference if the first isn't the smaller. With whole
// squares, it needn't make up for a difference that's even.
internal spec fn Squares.savings(self, a: Int, b: Int) -> Int {
  claim 0 <= result <= if self is :whole { max_product_savings } else { 1 }

  Int(a >= b) + if self is :whole and (a - b) % 2 == 0 { 2 } else { 0 }
}

internal inline fn Squares.byte_product(
  self,
  edit cpu: Cpu,
  memory: Memory,
  a: Register,
  b: Register,
) -> Register {
  spec x = a.value()
  spec y = b.value()
  proved require fits(x, 1), fits(y, 1), @reach(memory, max(x, y))
  proved require cpu.has_room(@byte_product_budget())
  claim result.value() == x * y
  claim cpu.took(old cpu, @byte_product_budget().saving(@savings(x, y)))

  difference = cpu.subtract_bytes(a, b)
  distance = cpu.negate_if(difference.is_negative(), difference, 1)
  match self {
    :quarter => {
      sum = cpu.add_bytes(a, b)
      cpu.subtract(@look_up(edit cpu, memory, sum), @look_up(edit cpu, memory, distance), 2)
    }
    :whole => {
      // An odd distance is halved as if the larger byte were one less, which leaves the product
      // short by the smaller.
      smaller = if difference.is_negative() { a } else { b }
      (half, is_odd) = cpu.shift_right(distance, false, 1)
      middle = cpu.add(smaller, half, 1)
      product =
        cpu.subtract(@look_up(edit cpu, memory, middle), @look_up(edit cpu, memory, half), 2)
      if is_odd { cpu.add(product, smaller, 2) } else { product }
    }
  }
}

internal fn Squares.row_budget(self, a_bytes: OperandBytes) -> Counts {
  @byte_product_budget().times(a_bytes).plus(Counts { additions: 2 * (a_bytes - 1) })
}

internal spec fn Squares.row_savings(self, a: Int, a_bytes: Int, b: Int) -> Int {
  require 0 <= a_bytes <= 4
  claim 0 <= result <= max_product_savings * a_bytes

  if a_bytes == 0 { return 0 }
  @row_savings(a, a_bytes - 1, b) + @savings(byte_at(a, a_bytes - 1), b)
}

// One row of a long multiplication, which is an unsigned number times a byte.
internal inline fn Squares.row(
  self,
  edit cpu: Cpu,
  memory: Memory,
  a: Register,
  a_bytes: OperandBytes,
  b: Register,
) -> Register {
  spec x = a.value()
  spec y = b.value()
  proved require fits(x, a_bytes), fits(y, 1), @reach(memory, max(x, y))
  proved require cpu.has_room(@row_budget(a_bytes))
  claim result.value() == x * y
  claim cpu.took(old cpu, @row_budget(a_bytes).saving(@row_savings(x, a_bytes, y)))

  var total = @byte_product(edit cpu, memory, a.byte(0), b)
  for at in 1..a_bytes {
    invariant total.value() == low_bytes(x, at) * y
    invariant cpu.took(old cpu, @row_budget(at).saving(@row_savings(x, at, y)))

    proof one_more_byte(x, at)
    total = cpu.add_at(total, @byte_product(edit cpu, memory, a.byte(at), b), at, 2)
  }

  total
}

internal fn Squares.multiply_budget(self, a_bytes: OperandBytes, b_bytes: OperandBytes) -> Counts {
  @row_budget(a_bytes).times(b_bytes).plus(Counts { additions: (a_bytes + 1) * (b_bytes - 1) })
}

internal spec fn Squares.multiply_savings(
  self,
  a: Int,
  a_bytes: OperandBytes,
  b: Int,
  b_bytes: Int,
) -> Int {
  require 0 <= b_bytes <= 4
  claim 0 <= result <= max_product_savings * a_bytes * b_bytes

  if b_bytes == 0 { return 0 }
  @multiply_savings(a, a_bytes, b, b_bytes - 1) + @row_savings(a, a_bytes, byte_at(b, b_bytes - 1))
}

internal spec fn Squares.multiply_steps(
  self,
  a: Int,
  a_bytes: OperandBytes,
  b: Int,
  b_bytes: OperandBytes,
) -> Steps {
  claim result.is_within(@multiply_budget(a_bytes, b_bytes))

  @multiply_budget(a_bytes, b_bytes).saving(@multiply_savings(a, a_bytes, b, b_bytes))
}

internal fn Squares.multiply(
  self,
  edit cpu: Cpu,
  memory: Memory,
  a: Register,
  a_bytes: OperandBytes,
  b: Register,
  b_bytes: OperandBytes,
) -> Register {
  spec x = a.value()
  spec y = b.value()
  proved require fits(x, a_bytes), fits(y, b_bytes), can_multiply(x, y)
  proved require @reach(memory, max(x, y))
  proved require cpu.has_room(@multiply_budget(a_bytes, b_bytes))
  claim result.value() == x * y
  claim cpu.took(old cpu, @multiply_steps(x, a_bytes, y, b_bytes))

  var total = @row(edit cpu, memory, a, a_bytes, b.byte(0))
  for at in 1..b_bytes {
    invariant total.value() == x * low_bytes(y, at)
    invariant cpu.took(old cpu, @multiply_steps(x, a_bytes, y, at))

    proof one_more_byte(y, at)
    total = cpu.add_at(total, @row(edit cpu, memory, a, a_bytes, b.byte(at)), at, a_bytes + 1)
  }

  total
}

fn Squares.byte_square_budget(self) -> Counts {
  Counts { lookups: 2, additions: if self is :whole { 0 } else { 1 } }
}

fn Squares.byte_square(self, edit cpu: Cpu, memory: Memory, a: Register) -> Register {
  spec x = a.value()
  proved require fits(x, 1), @reach(memory, x)
  proved require cpu.has_room(@byte_square_budget())
  claim result.value() == x * x
  claim cpu.took(old cpu, @byte_square_budget().steps())

  index = if self is :whole { a } else { cpu.add_bytes(a, a) }
  @look_up(edit cpu, memory, index)
}

internal fn Squares.square_budget(self, bytes: OperandBytes) -> Counts {
  // Each byte has its own square, and is paired with each byte below it. For each byte after the
  // first, a row joins those pairs, and two additions put it in twice.
  pairs = bytes * (bytes - 1) / 2
  joining = Counts { additions: 4 * pairs + 2 * (bytes - 1) }
  @byte_square_budget().times(bytes).plus(@byte_product_budget().times(pairs)).plus(joining)
}

// Of any three bytes, two differ by an even number, and of any four, two pairs do.
internal fn Squares.square_worst_case(self, bytes: OperandBytes) -> Counts {
  even_pairs = if self is :whole { max(bytes - 2, 0) } else { 0 }
  @square_budget(bytes).plus(Counts { additions: -2 * even_pairs })
}

internal spec fn Squares.square_savings(self, a: Int, bytes: OperandBytes) -> Int {
  claim 0 <= 2 * result <= max_product_savings * bytes * (bytes - 1)

  if bytes == 1 { return 0 }
  @square_savings(a, bytes - 1) + @row_savings(a, bytes - 1, byte_at(a, bytes - 1))
}

internal spec fn Squares.square_steps(self, a: Int, bytes: OperandBytes) -> Steps {
  claim result.is_within(@square_worst_case(bytes))

  @square_budget(bytes).saving(@square_savings(a, bytes))
}

// Each pair of different bytes is multiplied once and added twice, which saves almost half of the
// lookups that `multiply` would make.
internal fn Squares.square(
  self,
  edit cpu: Cpu,
  memory: Memory,
  a: Register,
  bytes: OperandBytes,
) -> Register {
  spec x = a.value()
  proved require fits(x, bytes), can_multiply(x, x), @reach(memory, x)
  proved require cpu.has_room(@square_budget(bytes))
  claim result.value() == x * x
  claim cpu.took(old cpu, @square_steps(x, bytes))

  var total = @byte_square(edit cpu, memory, a.byte(0))
  for at in 1..bytes {
    invariant total.value() == low_bytes(x, at) * low_bytes(x, at)
    invariant cpu.took(old cpu, @square_steps(x, at))

    proof one_more_byte(x, at)
    top = a.byte(at)
    total = join(@byte_square(edit cpu, memory, top), total, 2 * at)
    cross = @row(edit cpu, memory, a.low_bytes(at), at, top)
    total = cpu.add_at(total, cpu.add(cross, cross, at + 2), at, at + 2)
  }

  total
}
