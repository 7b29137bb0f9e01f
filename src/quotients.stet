// Divides magnitudes by the handheld's methods, arranged to be quick on the host, as
// src/products.stet is. Here too, an Answer has the handheld's steps, but no signs.
part proofs/long_division

import masks
import ./cpu { Byte, Counts, OperandBytes, Steps, byte_at, fits }
import ./logarithms { Scale }
import ./products { Magnitude, Pairs, SmallMagnitude, only_if }
import ./reciprocals {
  digit_savings, estimate_is_short, estimate_of, last_window, max_shortfall, reciprocal_of,
  scaled_savings, shape_of,
}
import ./routine { Answer }
import ./squares { Squares }
import ./tables { Memory, Table, entry_is_stored }

pub type Divisor = Int where 1 <= it < 1 << 32
pub type ByteDivisor = Int where 1 <= it <= 255
type SmallDivisor = Int where 1 <= it <= 128

// The handheld takes a pass for each bit of the dividend, but most of those find leading zeros.
pub inline fn by_shifting(dividend: Magnitude, divisor: Divisor) -> Int {
  claim result == dividend / divisor

  if dividend < divisor << 8 { return take_passes(dividend, divisor, 8) & 0xff }
  if dividend < divisor << 16 { return take_passes(dividend, divisor, 16) & 0xffff }
  take_passes(dividend, divisor, 32) & 0xffff_ffff
}

// Finds a quotient of so many bits, by trying a subtraction for each. Returns it in the low bits,
// with the remainder above.
inline fn take_passes(dividend: Int, divisor: Int, passes: Int) -> Int {
  require 0 <= passes <= 32, 0 < divisor <= 1 << (60 - passes), 0 <= dividend < divisor << passes
  claim result >> passes == dividend % divisor
    and result & ((1 << passes) - 1) == dividend / divisor

  // Taking this away subtracts the divisor from the remainder, and sets the quotient's new bit.
  step = (divisor << passes) - 1
  var bits = dividend
  spec var quotient = 0, rest = dividend
  for pass in 0..passes {
    invariant 0 <= bits <= step
    invariant 0 <= quotient < 1 << pass and 0 <= rest < divisor << (passes - pass)
    invariant bits == rest * (1 << pass) + quotient
    invariant dividend == quotient * (divisor << (passes - pass)) + rest

    spec part = divisor << (passes - pass - 1)
    prove divisor << (passes - pass) == 2 * part and step + 1 == 2 * part * (1 << pass)
    prove (2 * bits >= step) == (rest >= part)
    spec quotient = 2 * quotient + Int(rest >= part)
    spec rest = if rest >= part { rest - part } else { rest }
    bits += bits
    bits = if bits >= step { bits - step } else { bits }
  }

  prove quotient == dividend / divisor and rest == dividend % divisor
  bits
}

// A zero dividend is looked up as if it were 1, and that answer is dropped. A quotient stops at
// the largest magnitude that a signed byte holds with its sign.
pub inline fn by_logarithms(
  memory: Memory,
  scale: Scale,
  dividend: SmallMagnitude,
  divisor: SmallDivisor,
  is_negative: Bool,
) -> Answer {
  proved require memory.tables.has_all(scale.divide_tables())
  claim result.value == scale.quotient(dividend, divisor, is_negative)
  claim result.counts.steps() == scale.divide_steps(dividend, divisor)

  difference =
    products.logarithm(memory, scale, dividend) - products.logarithm(memory, scale, divisor)

  // The handheld reads and subtracts two logarithms unless the dividend is zero, and then reads an
  // antilogarithm unless the difference is negative. These are 1 or 0, so they both count those
  // steps and, when negated, mask the value.
  is_needed = Int(dividend > 0)
  is_found = is_needed & Int(difference >= 0)
  proof entry_is_stored(memory, scale.antilogs, max(difference, 0))
  antilog = memory.entry_at(scale.antilogs.first_slot() + max(difference, 0))
  Answer {
    value: min(antilog & -is_found, if is_negative { 128 } else { 127 }),
    counts: Counts { lookups: 2 * is_needed + is_found, additions: is_needed },
  }
}

// A divisor of 1 has no reciprocal, so it's looked up as if it were 2, and that answer is dropped.
// One above 128 has the same reciprocal as 128, where the table ends.
pub inline fn by_rough_reciprocal(
  memory: Memory,
  squares: Squares,
  dividend: Byte,
  divisor: ByteDivisor,
) -> Answer {
  proved require memory.tables.has_all(reciprocals.byte_tables(squares, max(dividend, divisor)))
  claim result.value == reciprocals.rough_quotient(dividend, divisor)
  claim dividend / divisor <= result.value <= min(dividend / divisor + 1, dividend)
  claim result.counts.steps() == reciprocals.estimate_steps(squares, dividend, divisor)

  proof reciprocals.rough_quotient_is_close(dividend, divisor)
  index = divisor.clamp(2, 128)
  proof entry_is_stored(memory, :byte_reciprocals, index)
  reciprocal = memory.entry_at(Table.byte_reciprocals.slot(index))
  estimate = products.of_bytes(memory, squares, dividend, reciprocal) >> 8

  // The handheld always compares the divisor with 2. Unless it's 1, it goes on to look up the
  // reciprocal and multiply by it.
  is_needed = divisor > 1
  product = products.counts_for_bytes(squares, dividend, reciprocal)
  Answer {
    value: if is_needed { estimate } else { dividend },
    counts: Counts {
      lookups: only_if(is_needed, 1 + product.lookups),
      additions: 1 + only_if(is_needed, product.additions),
      shifts: only_if(is_needed, product.shifts),
    },
  }
}

pub inline fn by_byte_reciprocal(
  memory: Memory,
  squares: Squares,
  dividend: Byte,
  divisor: ByteDivisor,
) -> Answer {
  proved require memory.tables.has_all(reciprocals.byte_tables(squares, max(dividend, divisor)))
  claim result.value == dividend / divisor
  claim result.counts.steps() == reciprocals.divide_byte_steps(squares, dividend, divisor)

  Answer { value: estimate, counts } = by_rough_reciprocal(memory, squares, dividend, divisor)
  excess = Int(dividend < products.of_bytes(memory, squares, estimate, divisor))

  // The handheld multiplies the estimate back, compares, and takes 1 off if it's too high.
  product = products.counts_for_bytes(squares, estimate, divisor)
  Answer {
    value: estimate - excess,
    counts: Counts {
      lookups: counts.lookups + product.lookups,
      additions: counts.additions + product.additions + 1 + excess,
      shifts: counts.shifts + product.shifts,
    },
  }
}

// The steps of a long division that depend only on the lengths of its numbers.
data Layout {
  digits: u8,  // There are none if the divisor has more bytes than the dividend can.
  lanes: u16,  // The pairs of a byte of the scaled divisor and a digit that are multiplied.
  lookups: u8,
  additions: u8,  // They leave out each estimate's product, and have every other at its budget.
  shifts: u8,
  shifts_per_doubling: u8,
  additions_per_correction: u8,
}

fn Layout.new(squares: Squares, dividend_bytes: OperandBytes, length: OperandBytes) -> Layout {
  digits = max(dividend_bytes - length + 1, 0)

  // A digit takes an estimate, a row, the row's subtraction, and a trial that fails.
  product = squares.byte_product_budget()
  estimating = Counts { ..product, lookups: product.lookups + 1, additions: 2 }
  subtracting = Counts { additions: 2 * (length + 1) }
  counts = estimating.plus(squares.row_budget(length)).plus(subtracting).times(digits)
  Layout {
    digits: u8(digits),
    lanes: masks.bitmask_x16(lane => lane % 4 >= 4 - length and lane / 4 < digits),
    lookups: u8(counts.lookups),
    additions: u8(counts.additions),
    shifts: u8(counts.shifts),
    shifts_per_doubling: u8(if digits > 0 { length + dividend_bytes + 1 } else { 0 }),
    additions_per_correction: u8(length + 2),
  }
}

// By the squares, the dividend's bytes less one, and the divisor's leading zero bytes out of four.
const layouts = [layouts_for(:whole), layouts_for(:quarter)]

fn layouts_for(squares: Squares) -> [[Layout; 4]; 4] {
  var rows = [[Layout(squares, 1, 1); 4]; 4]
  for bytes in 1..=4 {
    for zeros in 0..4 { rows[bytes - 1][zeros] = Layout(squares, bytes, 4 - zeros) }
  }

  rows
}

// A count of additions that's being worked out. It's far wider than any can be.
type Tally = Int where -10_000 <= it <= 10_000

// The long division of reciprocals.divide, with the same estimate for each digit. Every divisor is
// scaled to four bytes here, so that each part of a window is in a fixed place.
pub inline fn by_long_division(
  memory: Memory,
  squares: Squares,
  dividend: Magnitude,
  dividend_bytes: OperandBytes,
  divisor: Divisor,
) -> Answer {
  proved require memory.tables.has_all(reciprocals.long_tables(squares))
  proved require fits(dividend, dividend_bytes)
  claim result.value == dividend / divisor
  claim result.counts.steps()
    == reciprocals.divide_steps(squares, dividend, dividend_bytes, divisor)
  claim never panics

  scaling = u32(divisor).leading_zeros()
  scaled = scaled_up(divisor)
  prove 1 << 31 <= scaled and scaled == divisor * (1 << scaling)
  proof entry_is_stored(memory, :leading_reciprocals, scaled >> 24)
  reciprocal = memory.entry_at(Table.leading_reciprocals.slot(scaled >> 24))
  layout = layouts[Int(squares)][dividend_bytes - 1][scaling >> 3]
  spec division = division_of(squares, dividend, dividend_bytes, divisor)
  prove shape_of(divisor) == (4 - (scaling >> 3), scaling & 7)
    and reciprocal == reciprocal_of(scaled >> 24)
  proof layouts_are_right(squares, dividend_bytes, division.length)

  // Every leading zero of the quotient takes the same steps, so only the digits after those are
  // worked out. Each of them puts its own additions in place of a zero's.
  zero_additions = products.additions_for_bytes(squares, 0, reciprocal)
  var additions: Tally = layout.additions + layout.digits * zero_additions
  var quotient = 0, estimates: u32 = 0
  proof if dividend < divisor {
    leading_zeros_are_counted(division, layout, dividend_bytes, 0)
  }

  if dividend >= divisor {
    proof first_window_fits(dividend, dividend_bytes, divisor)
    var digits_left = (scaling - u32(dividend).leading_zeros()) >> 3
    var window = first_window(dividend, scaling - 8 * digits_left)
    proof leading_zeros_are_counted(division, layout, dividend_bytes, digits_left + 1)
    loop {
      invariant 0 <= 8 * digits_left <= scaling and 0 <= window < 256 * scaled and quotient >= 0
      invariant dividend << (scaling - 8 * digits_left) == 256 * quotient * scaled + window
      invariant digits_left < division.digits
        and estimates < 1 << (8 * (division.digits - digits_left - 1))
      invariant additions == division.additions(digits_left + 1, estimates)
      invariant quotient < 1 << (8 * (3 - digits_left))
      decreases digits_left

      proof estimate_is_short(window, scaled, 4)
      high = high_byte(window)
      prove high == (window >> 24) / 256
      prove 0 <= high * reciprocal + (window >> 24) < 1 << 16
      estimate: Byte = (products.of_bytes(memory, squares, high, reciprocal) + (window >> 24)) >> 8

      prove estimate == estimate_of(window >> 24, scaled >> 24)

      // The estimate is short by at most 4, which three passes make up.
      mended = take_passes(window - row(memory, squares, scaled, estimate), scaled, 3)
      corrections = mended & 7
      prove window == (estimate + corrections) * scaled + (mended >> 3)
        and 0 <= mended >> 3 < scaled
      proof doublings_come_first(dividend, scaling, digits_left)
      proof one_more_digit(
        division, digits_left, quotient, window, estimates, estimate, corrections,
      )
      prove (estimates << 8) | u32(estimate) == 256 * estimates + estimate
      prove estimate + corrections <= 255
      quotient = (quotient << 8) + estimate + corrections
      prove dividend << (scaling - 8 * digits_left) == quotient * scaled + (mended >> 3)
      estimates = (estimates << 8) | u32(estimate)
      estimating = products.additions_for_bytes(squares, high, reciprocal) - zero_additions
      additions += estimating + corrections * layout.additions_per_correction
      prove additions == division.additions(digits_left, estimates)
      proof if digits_left == 0 {
        scaling_cancels(dividend, divisor, 1 << scaling, quotient, mended >> 3)
      }

      if digits_left <= 0 { break }

      digits_left -= 1
      window = (mended >> 3) << 8
    }
  }

  prove additions == division.additions(0, estimates)
  proof rows_are_counted(squares, dividend, dividend_bytes, divisor, layout, estimates)
  additions -= Pairs(scaled, estimates).skipped_additions(squares, layout.lanes)
  shifts = layout.shifts + (scaling & 7) * layout.shifts_per_doubling
  Answer { value: quotient, counts: Counts { lookups: layout.lookups, additions, shifts } }
}

fn scaled_up(divisor: Divisor) -> u32 { u32(divisor) << u32(divisor).leading_zeros() }

fn first_window(dividend: Magnitude, bits: Int) -> Int {
  proved require 0 <= bits < 32

  dividend << bits
}

fn high_byte(window: Int) -> Byte {
  proved require 0 <= window < 1 << 40

  window >> 32
}

// The lower half is zero unless the divisor has more than 16 bits.
inline fn row(memory: Memory, squares: Squares, scaled: u32, digit: Byte) -> Int {
  proved require squares.reach(memory, 255)
  claim result == scaled * digit

  upper = products.of_half_and_byte(memory, squares, scaled >> 16, digit) << 16
  if scaled & 0xffff == 0 { return upper }
  upper + products.of_half_and_byte(memory, squares, scaled & 0xffff, digit)
}
