// Why counting the bits of a mask of lanes gives the additions that a plain routine saves.
part of products

pub spec fn savings_in(squares: Squares, first: Int, second: Int, lanes: u16) -> Int {
  range_list(0, 16).sum(lane => lane_savings(squares, first, second, lanes, lane))
}

spec fn lane_savings(squares: Squares, first: Int, second: Int, lanes: u16, lane: Int) -> Int {
  opaque

  if not has_bit(lanes, lane) { return 0 }
  squares.savings(byte_at(first, lane % 4), byte_at(second, lane / 4))
}

spec fn both_have(a: u16, b: u16, lane: Int) -> Int { Int(has_bit(a, lane) and has_bit(b, lane)) }

proof fn ones_are_counted(a: u16, b: u16) {
  claim (a & b).count_ones() == range_list(0, 16).sum(lane => both_have(a, b, lane))
}

// Whether some lanes pair the first number's bytes from..end with the second's first few.
pub spec fn is_block(lanes: u16, from: Int, end: Int, rows: Int) -> Bool {
  every lane in 0..16 {
    has_bit(lanes, lane) == (from <= lane % 4 < end and lane / 4 < rows)
  }
}

// Whether some lanes pair each of a number's bytes with those below it.
pub spec fn is_triangle(lanes: u16, rows: Int) -> Bool {
  every lane in 0..16 { has_bit(lanes, lane) == (lane % 4 < lane / 4 < rows) }
}

spec fn savings_in_row(squares: Squares, first: Int, second: Int, lanes: u16, j: Position) -> Int {
  lane_savings(squares, first, second, lanes, 4 * j)
    + lane_savings(squares, first, second, lanes, 4 * j + 1)
    + lane_savings(squares, first, second, lanes, 4 * j + 2)
    + lane_savings(squares, first, second, lanes, 4 * j + 3)
}

proof fn rows_add_up(squares: Squares, first: Int, second: Int, lanes: u16) {
  claim savings_in(squares, first, second, lanes)
    == savings_in_row(squares, first, second, lanes, 0)
      + savings_in_row(squares, first, second, lanes, 1)
      + savings_in_row(squares, first, second, lanes, 2)
      + savings_in_row(squares, first, second, lanes, 3)
}

proof fn row_is_saved(
  squares: Squares,
  first: Int,
  second: Int,
  lanes: u16,
  j: Position,
  from: Position,
  length: Int,
) {
  require first >= 0, 0 <= length <= 4 - from
  require every i in 0..4 { has_bit(lanes, 4 * j + i) == (from <= i < from + length) }
  claim savings_in_row(squares, first, second, lanes, j)
    == squares.row_savings(first >> (8 * from), length, byte_at(second, j))

  prove every i in 0..4 {
    lane_savings(squares, first, second, lanes, 4 * j + i)
      == if from <= i < from + length {
        squares.savings(byte_at(first >> (8 * from), i - from), byte_at(second, j))
      } else {
        0
      }
  }
}

pub proof fn block_is_saved(
  squares: Squares,
  first: Int,
  second: Int,
  lanes: u16,
  from: Position,
  length: OperandBytes,
  rows: Int,
) {
  require first >= 0, from + length <= 4, 0 <= rows <= 4, is_block(lanes, from, from + length, rows)
  claim savings_in(squares, first, second, lanes)
    == squares.multiply_savings(first >> (8 * from), length, second, rows)

  rows_add_up(squares, first, second, lanes)
  prove every j in 0..4 {
    savings_in_row(squares, first, second, lanes, j)
      == if j < rows {
        squares.row_savings(first >> (8 * from), length, byte_at(second, j))
      } else {
        0
      }
  } by {
    row_is_saved(squares, first, second, lanes, j, from, if j < rows { length } else { 0 })
  }
}

pub proof fn triangle_is_saved(squares: Squares, a: Int, lanes: u16, bytes: OperandBytes) {
  require a >= 0, is_triangle(lanes, bytes)
  claim savings_in(squares, a, a, lanes) == squares.square_savings(a, bytes)

  rows_add_up(squares, a, a, lanes)
  prove every j in 0..4 {
    savings_in_row(squares, a, a, lanes, j)
      == if j < bytes { squares.row_savings(a, j, byte_at(a, j)) } else { 0 }
  } by {
    row_is_saved(squares, a, a, lanes, j, 0, if j < bytes { j } else { 0 })
  }
}
