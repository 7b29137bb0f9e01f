// Tests what a caller sees. The helpers come first, and then the tests by subject.
import ./src/helpers { methods_of }

fn once(operation: Operation, tolerance: Tolerance = :exact) -> Need {
  Need { operation, calls: 1, tolerance }
}

fn one_of_each(a_bits: Bits, b_bits: Bits, tolerance: Tolerance = :exact) -> List<Need> {
  operations: List<Operation> = [
    :multiply(a_bits, b_bits),
    :square(a_bits),
    :divide(a_bits, b_bits),
  ]
  operations.map(operation => once(operation, tolerance))
}

// README.md's first needs.
const first_needs: List<Need> = [
  Need { operation: :multiply(16, 8), calls: 200 },
  Need { operation: :divide(8, 8), calls: 50, tolerance: :units(2) },
]

// Its needs with unsigned operands.
const unsigned_needs: List<Need> = [
  Need { operation: :multiply(16, unsigned(8)), calls: 200 },
  Need { operation: :divide(unsigned(8), unsigned(8)), calls: 50, tolerance: :units(1) },
]

fn calculator_for(needs: [Need], spare_bytes: Size) -> Calculator {
  Calculator(Planner(needs).plan(spare_bytes))
}

// A calculator for one need, once it's known to have the method and the price that were expected.
fn planned(need: Need, spare_bytes: Size, method: Method, cycles: Int) -> Calculator {
  calculator = calculator_for([need], spare_bytes)
  expect calculator.plan.choices[0].routine.method == method and calculator.plan.cycles == cycles
  calculator
}

fn answer_of(value: Int, lookups: Int, additions: Int, shifts: Int) -> Answer {
  Answer { value, counts: Counts { lookups, additions, shifts } }
}

fn joined(calculator: Calculator, lower: Table, upper: Table) -> (List<u8>, List<u8>) {
  (below, above) = (calculator.runs(lower), calculator.runs(upper))
  (concat([below.low, above.low]), concat([below.high, above.high]))
}

fn byte_at(image: Image, address: Int) -> u8 { image.bytes[address - image.start] }

const lines_of_squares = """
  squares_low = $2000
  upper_squares_low = $2081
  squares_high = $2100
  upper_squares_high = $2181
  """

// Answers, and the steps that they take.

test "a product and its counts, worked by hand" {
  calculator = calculator_for(first_needs[..1], 1024)

  // 1234 is the bytes 4 and 210. Each of their products with 56 takes 4 lookups and 4 additions,
  // and one more where the difference is negative. Joining them takes 2, and the signs take 2
  // and 3.
  expect calculator.multiply(need: 0, a: -1234, b: 56)
    == answer_of(-69_104, 8, 5 + 4 + 2 + 2 + 3, 0)
}

test "exact needs get true results from any plan" (a: i32, b: i32, spare_bytes: u16) {
  calculator = calculator_for(one_of_each(32, 32), spare_bytes % 1200)
  expect calculator.multiply(0, a, b).value == Int(a) * b
  expect calculator.square(1, a).value == Int(a) * a
  if b != 0 { expect calculator.divide(2, a, b).value == Int(a) / b }
}

test "the widest operands, by every method" {
  (spare_bytes, method) =
    each((0, Method.shifting), (512, :squares(:whole)), (1022, :squares(:quarter)))
  needs = [once(:multiply(unsigned(32), 32)), once(:multiply(unsigned(32), unsigned(31)))]
  calculator = calculator_for(needs, spare_bytes)
  expect calculator.plan.choices.all(choice => choice.routine.method == method)
  expect calculator.multiply(0, 4_294_967_295, -2_147_483_648).value == -9_223_372_034_707_292_160
  expect calculator.multiply(1, 4_294_967_295, 2_147_483_647).value == 9_223_372_030_412_324_865

  dividing = calculator_for([once(:divide(unsigned(32), unsigned(32)))], spare_bytes + 128)
  expect dividing.divide(0, 4_294_967_295, 2_147_483_648).value == 1
}

test "an unsigned counter can be divided" {
  need = once(:divide(unsigned(32), unsigned(16)))
  for calculator in [
    planned(need, 0, :shifting, 1152),
    planned(need, 1150, :reciprocals(:quarter), 770),
  ] {
    expect calculator.divide(0, 4_294_967_295, 65_535).value == 65_537
    expect calculator.divide(0, 4_000_000_000, 40_001).value == 99_997
    expect calculator.divide(0, -1, 0) fails :division_by_zero
    expect calculator.divide(0, -1, 65_536) fails :negative_operand
  }

  mixed = calculator_for([once(:divide(unsigned(8), 8))], each(0, 639, 1149))
  expect mixed.divide(0, 255, -1).value == -255
}

test "a product of unsigned bytes takes the upper squares, and no negations" {
  need = once(:multiply(unsigned(8), unsigned(8)))
  by_quarters = planned(need, 1022, :squares(:quarter), 31)
  expect by_quarters.multiply(0, 255, 255) == answer_of(65_025, 4, 4, 0)
  expect by_quarters.multiply(0, 200, 255) == answer_of(51_000, 4, 5, 0)
  expect planned(need, each(1021, 512), :squares(:whole), 42).plan.tables.bytes() == 512
  expect planned(need, 511, :shifting, 104).multiply(0, 255, 255) == answer_of(65_025, 0, 8, 16)
}

test "a mixed product negates only its signed operand and its result" {
  needs = [once(:multiply(16, unsigned(8))), once(:multiply(8, unsigned(16)))]
  expect planned(needs[0], 1022, :squares(:quarter), 83).multiply(0, -32_768, 255)
    == answer_of(-8_355_840, 8, 17, 0)

  calculator = calculator_for(needs, 1022)
  text = "{calculator.plan}"
  expect text.contains("\n  multiply 16 by unsigned 8 bits: quarter squares, in 83 cycles")
  expect text.contains("\n  multiply 8 by unsigned 16 bits: quarter squares, in 80 cycles")
  expect calculator.plan.tables.bytes() == 1022
  expect calculator.multiply(1, -128, 65_535) == answer_of(-8_388_480, 8, 14, 0)
}

test "an unsigned operand with its top bit clear costs what a signed one does" {
  calculator = planned(once(:multiply(16, unsigned(12))), 0, :shifting, 428)
  _ = planned(once(:multiply(16, 13)), 0, :shifting, 428)
  expect calculator.multiply(0, -3, 4095).value == -12_285
  expect calculator.multiply(0, -3, 4096) fails :too_wide(_)
}

test "a product by shifting goes through the bits of its shorter operand, or else its second" {
  expect calculator_for([once(:multiply(8, 16))], 0).multiply(0, 127, 256)
    == answer_of(32_512, 0, 14, 24)
  expect calculator_for([once(:multiply(16, 8))], 0).multiply(0, 256, 127)
    == answer_of(32_512, 0, 14, 24)

  of_bytes = calculator_for([once(:multiply(8, 8))], 0)
  expect of_bytes.multiply(0, 127, 1) == answer_of(127, 0, 1, 16)
  expect of_bytes.multiply(0, 1, 127) == answer_of(127, 0, 7, 16)
}

test "a divisor with more bytes than its dividend takes no steps but for the signs" {
  calculator = calculator_for([once(:divide(8, 24))], 1024)
  expect methods_of(calculator.plan) == [:reciprocals(:whole)]
  expect calculator.divide(0, 100, 300) == answer_of(0, 0, 0, 0)
  expect calculator.divide(0, -100, 300) == answer_of(0, 0, 2, 0)
}

// Approximate answers.

test "the stated error is the worst that the calculator really makes" {
  (tolerance, spare_bytes) = each((Tolerance.units(1000), 506), (Tolerance.units(286), 882))
  calculator = calculator_for(one_of_each(8, 8, tolerance), spare_bytes)
  var worst = [0, 0, 0]
  for a in -128..128 {
    worst[1] = max(worst[1], (calculator.square(1, a).value - a * a).abs())
    for b in -128..128 {
      worst[0] = max(worst[0], (calculator.multiply(0, a, b).value - a * b).abs())
      if b != 0 {
        worst[2] = max(worst[2], (calculator.divide(2, a, b).value - a / b).abs())
      }
    }
  }

  expect worst[0] > 0 and worst[2] > 0
  expect worst == calculator.plan.choices.map(choice => choice.error.units)
}

test "logarithms and the lower squares reach unsigned 7 bits, but not 8" {
  narrow = Operation.multiply(unsigned(7), unsigned(7))
  _ = planned(once(narrow), 514, :squares(:quarter), 31)
  calculator = planned(once(narrow, :per_mille(20)), 882, :logarithms(:fine), 19)
  expect "{calculator.plan}".ends_with("off by at most 286, and at most 2.0%")
  expect calculator.multiply(0, 100, 100).value == 9931

  need = once(:multiply(unsigned(8), unsigned(8)), :per_mille(20))
  expect "{planned(need, 882, :squares(:whole), 42).plan}".ends_with(", exact")
}

test "a quotient of unsigned bytes uses the byte reciprocals" {
  operation = Operation.divide(unsigned(8), unsigned(8))
  pairs = [(200, 3), (128, 255), (255, 1)]
  rough = planned(once(operation, :units(1)), 1149, :rough_reciprocals(:quarter), 38)
  expect rough.plan.choices[0].error.units == 1
  expect pairs.map(((a, b)) => rough.divide(0, a, b).value) == [67, 1, 255]

  exact = planned(once(operation), 1149, :reciprocals(:quarter), 72)
  expect pairs.map(((a, b)) => exact.divide(0, a, b).value) == [66, 0, 255]
  _ = planned(once(operation, each(Tolerance.exact, :units(1))), 638, :shifting, 104)
}

test "a quotient by coarse logarithms stops at 127, in no more steps" {
  calculator = planned(once(:divide(8, 8), :units(2)), 256, :logarithms(:coarse), 21)
  expect calculator.plan.choices[0].error.units == 2
  for a in [127, 126] { expect calculator.divide(0, a, 1) == answer_of(127, 3, 1, 0) }
  for a in [-127, -128] {
    expect calculator.divide(0, a, -1) == answer_of(127, 3, 3, 0)
  }

  expect calculator.divide(0, -128, 1).value == -128 and calculator.divide(0, 127, -1).value == -128
  expect calculator.divide(0, 125, 1).value == 123
}

test "a quotient by fine logarithms stops at 127, signed or not" {
  calculator = planned(once(:divide(8, 8), :units(1)), 384, :logarithms(:fine), 21)
  expect calculator.plan.choices[0].error.units == 1
  expect calculator.divide(0, 127, 1).value == 127 and calculator.divide(0, -128, -1).value == 127
  expect calculator.divide(0, 126, 1).value == 126

  need = once(:divide(unsigned(7), unsigned(7)), :units(1))
  expect planned(need, 384, :logarithms(:fine), 15).divide(0, 127, 1).value == 127
}

test "an exact quotient can be 128, and so can a product by logarithms" {
  expect calculator_for([once(:divide(8, 8))], 882).divide(0, -128, -1).value == 128
  calculator = planned(once(:multiply(8, 8), :per_mille(20)), 882, :logarithms(:fine), 28)
  expect calculator.multiply(0, 2, 64).value == 128 and calculator.multiply(0, 127, 1).value == 128
}

test "a quotient stops at 127 where a product by the same logarithms doesn't" {
  needs = [once(:divide(8, 8), :units(2)), once(:multiply(8, 8), :per_mille(20))]
  calculator = calculator_for(needs, 4096)
  expect methods_of(calculator.plan) == [:logarithms(:fine), :logarithms(:fine)]
  expect calculator.plan.tables.bytes() == 882 and calculator.plan.cycles == 49
  expect calculator.divide(0, 127, 1).value == 127 and calculator.multiply(1, 127, 1).value == 128
}

// Widths, and the calls that are refused.

test "an operation gives its operands back" {
  operation = Operation.divide(12, unsigned(12))
  (first, second) = operation.operands()
  expect "{first}" == "12" and not first.is_unsigned()
  expect first.least() == -2048 and first.most() == 2047
  expect "{second}" == "unsigned 12" and second.is_unsigned()
  expect second.least() == 0 and second.most() == 4095
  expect first.bits() == 12 and second.bits() == 12
  expect operation.operand_bits() == (12, 12) and operation.widths() == (12, 12)
}

test "operands are accepted to the ends of their widths, and no further" {
  calculator = calculator_for(one_of_each(12, 4), each(0, 4096))
  expect calculator.multiply(0, -2048, -8).value == 16_384
  expect calculator.multiply(0, 2047, 7).value == 14_329
  expect calculator.divide(2, -2048, -1).value == 2048
  for a in [-2049, 2048, Int.min_value(), Int.max_value()] {
    expect calculator.multiply(0, a, 1) fails :too_wide(:multiply(12, 4))
    expect calculator.square(1, a) fails :too_wide(:square(12))
    expect calculator.divide(2, a, 1) fails :too_wide(:divide(12, 4))
  }

  for b in [-9, 8] {
    expect calculator.multiply(0, 1, b) fails :too_wide(_)
    expect calculator.divide(2, 1, b) fails :too_wide(_)
  }

  expect calculator.divide(2, 1, 0) fails :division_by_zero
}

test "the narrowest width has -1 and 0, and the widest has an i32's range" {
  (bits, least, most) = each((1, -1, 0), (32, -2_147_483_648, 2_147_483_647))
  calculator = calculator_for(one_of_each(bits, bits), 0)
  expect calculator.multiply(0, least, most).value == least * most
  expect calculator.multiply(0, most, least).value == least * most
  for beyond in [least - 1, most + 1] {
    expect calculator.multiply(0, beyond, 0) fails :too_wide(_)
    expect calculator.multiply(0, 0, beyond) fails :too_wide(_)
  }
}

test "an unsigned operand is accepted from 0 to the top of its range, and no further" {
  bits: Bits = each(1, 7, 8, 12, 31, 32)
  (width, most) = (unsigned(bits), (1 << bits) - 1)
  needs = [once(:multiply(width, 4)), once(:divide(4, width))]
  calculator = calculator_for(needs, each(0, 4096))
  expect calculator.multiply(0, 0, -8).value == 0
  expect calculator.multiply(0, most, -8).value == -8 * most
  expect calculator.divide(1, -8, most).value == -8 / most
  for beyond in [most + 1, Int.max_value()] {
    expect calculator.multiply(0, beyond, -1) fails :too_wide(_)
    expect calculator.divide(1, -1, beyond) fails :too_wide(_)
  }

  for negative in [-1, -most, Int.min_value()] {
    expect calculator.multiply(0, negative, 1) fails :negative_operand
    expect calculator.divide(1, 1, negative) fails :negative_operand
  }
}

test "an unsigned bit is 0 or 1" {
  calculator = calculator_for([once(:square(unsigned(1)))], 0)
  expect calculator.square(0, 0).value == 0 and calculator.square(0, 1).value == 1
  expect calculator.square(0, 2) fails :too_wide(_)
  expect calculator.square(0, -1) fails :negative_operand
}

test "a square of an unsigned word" {
  calculator = planned(once(:square(unsigned(16))), 512, :squares(:whole), 76)
  expect calculator.square(0, 65_535) == answer_of(4_294_836_225, 8, 10, 1)
  expect calculator.square(0, 65_536) fails :too_wide(_)
  expect calculator.square(0, -1) fails :negative_operand
}

test "a signed operand that's too far below zero is too wide, even beside an unsigned one" {
  calculator = calculator_for([once(:multiply(8, unsigned(8)))], 0)
  expect calculator.multiply(0, -129, 1) fails :too_wide(_)
  expect calculator.multiply(0, -129, -1) fails :negative_operand
}

test "a call has to name a need for its own operation" {
  calculator = calculator_for(one_of_each(8, 8), 0)
  expect calculator.multiply(2, 1, 1) fails :wrong_operation(:divide(8, 8))
  expect calculator.square(0, 1) fails :wrong_operation(:multiply(8, 8))
  expect calculator.divide(1, 1, 1) fails :wrong_operation(:square(8))
  expect calculator.multiply(3, 1, 1) fails :no_such_need(3)
  expect calculator.square(-1, 1) fails :no_such_need(-1)
  expect calculator.divide(3, 1, 1) fails :no_such_need(3)
}

test "where several refusals apply, the first in their order is given" {
  calculator = calculator_for([once(:divide(unsigned(8), unsigned(8)))], 0)
  expect calculator.divide(1, -1, 0) fails :no_such_need(1)
  expect calculator.multiply(0, -1, 0) fails :wrong_operation(_)
  expect calculator.divide(0, -1, 0) fails :division_by_zero
  expect calculator.divide(0, -1, 256) fails :negative_operand
  expect calculator.divide(0, 256, -1) fails :negative_operand
  expect calculator.divide(0, 256, 1) fails :too_wide(_)
}

test "refusals in words" {
  expect "{Refusal.no_such_need(3)}" == "the plan has no need number 3"
  expect "{Refusal.wrong_operation(:square(8))}" == "that need is to square 8 bits"
  expect "{Refusal.too_wide(:divide(12, 4))}" == "an operand is too wide to divide 12 by 4 bits"
  expect "{Refusal.division_by_zero}" == "can't divide by zero"
  expect "{Refusal.negative_operand}" == "an unsigned operand can't be negative"
  expect "{Refusal.wrong_operation(:square(unsigned(16)))}"
    == "that need is to square unsigned 16 bits"
  expect "{Refusal.too_wide(:divide(unsigned(12), 4))}"
    == "an operand is too wide to divide unsigned 12 by 4 bits"
}

// The tables' runs.

test "the tables that are built fit the spare memory" (spare_bytes: u16) {
  needs = one_of_each(4, 4, :units(9)) + one_of_each(32, 16)
  calculator = calculator_for(needs, spare_bytes % 2200)
  built = Table.all.sum(table => calculator.runs(table).bytes())
  expect built == calculator.plan.tables.bytes() and built <= spare_bytes % 2200
}

test "a product that's counted with no shifts needs none to find its entries" {
  calculator = calculator_for([once(:multiply(8, 8))], 514)
  expect calculator.multiply(0, 27, -100) == answer_of(-2700, 4, 8, 0)

  // That's entry 127, which is 4032, less entry 73, which is 1332.
  runs = calculator.runs(:quarter_squares)
  expect runs.low[127] == 192 and runs.high[127] == 15
  expect runs.low[73] == 52 and runs.high[73] == 5
}

test "a byte product has the runs of the lower quarter squares, and no others" {
  calculator = planned(once(:multiply(8, 8)), 514, :squares(:quarter), 40)
  Runs { low, high } = calculator.runs(:quarter_squares)
  expect low.size == 257 and high.size == 257
  expect low[..8] == [0, 0, 1, 2, 4, 6, 9, 12] and low.last_items(2) == [128, 0]
  expect high[..32].all(byte => byte == 0) and high[32] == 1 and high.last_items(2) == [63, 64]

  absent = calculator.runs(each(Table.upper_quarter_squares, Table.squares))
  expect absent.low.is_empty() and absent.high.is_empty()
}

test "the upper quarter squares carry on from the lower ones, in each run" {
  calculator = planned(once(:multiply(16, 16)), 1022, :squares(:quarter), 163)
  (low, high) = joined(calculator, :quarter_squares, :upper_quarter_squares)
  expect low.size == 511 and high.size == 511
  expect [256, 257, 510].map(at => (low[at], high[at])) == [(0, 64), (128, 64), (1, 254)]
  expect calculator.multiply(0, 255, 255) == answer_of(65_025, 16, 24, 0)
}

test "the upper squares carry on from the lower ones, in each run" {
  calculator = planned(once(:square(16)), 512, :squares(:whole), 82)
  (low, high) = joined(calculator, :squares, :upper_squares)
  expect low.size == 256 and high.size == 256
  expect [128, 129, 255].map(at => (low[at], high[at])) == [(0, 64), (1, 65), (1, 254)]
  expect calculator.square(0, -200) == answer_of(40_000, 8, 12, 1)
}

test "of the fine logarithms' tables, only the upper antilogarithms have a high run" {
  calculator = planned(once(:multiply(8, 8), :per_mille(20)), 882, :logarithms(:fine), 28)
  (logs, antilogs) = (calculator.runs(:fine_logs), calculator.runs(:fine_antilogs))
  expect logs.low.size == 128 and logs.low[..4] == [0, 36, 57, 72] and logs.high.is_empty()
  expect antilogs.low.size == 256 and antilogs.high.is_empty()

  Runs { low, high } = calculator.runs(:upper_fine_antilogs)
  expect low.size == 249 and low[..2] == [138, 141] and low.last_items(2) == [200, 0]
  expect high.size == 249 and high[..2] == [0, 0] and high.last_items(2) == [62, 64]
  expect calculator.multiply(0, 100, 100) == answer_of(9931, 4, 1, 0)
}

test "a wide division by reciprocals has five runs" {
  calculator = planned(once(:divide(16, 16)), 1150, :reciprocals(:quarter), 371)
  sizes = Table.all.flat_map(table => {
    runs = calculator.runs(table)
    [runs.low.size, runs.high.size].filter(size => size > 0)
  })

  expect sizes == [257, 257, 254, 254, 128]
  expect calculator.divide(0, -30_147, 1) == answer_of(-30_147, 18, 50, 28)
}

// Images.

test "an image has each run of upper squares right after the lower one" {
  image = calculator_for([once(:multiply(unsigned(8), unsigned(8)))], 512).image(0x2000)
  expect image.bytes.size == 512 and "{image}" == lines_of_squares
  expect byte_at(image, 0x20c8) == 64 and byte_at(image, 0x21c8) == 156  // 200 squared
  expect image.addresses.get(:upper_squares_high) == 0x2181
  expect image.addresses.get(:quarter_squares_low) is none
}

test "an image for README.md's first needs has erased bytes in its gaps" {
  image = calculator_for(first_needs, 1024).image(0x2000)
  expect image.bytes.size == 896
  expect "{image}" == "{lines_of_squares}\ncoarse_logs_low = $2201\ncoarse_antilogs_low = $2300"
  expect [0x2200, 0x2201, 0x2280, 0x2300, 0x237f].map(at => byte_at(image, at))
    == [255, 0, 126, 1, 133]
  for address in 0x2281..=0x22ff { expect byte_at(image, address) == 255 }
}

test "the image of README.md's plan with unsigned operands" {
  image = calculator_for(unsigned_needs, 1200).image(0xc000)
  expect image.bytes.size == 1153
  expect "{image}" == """
    quarter_squares_low = $C000
    upper_quarter_squares_low = $C101
    quarter_squares_high = $C200
    upper_quarter_squares_high = $C301
    byte_reciprocals_low = $C402
    """
  expect [0xc12c, 0xc32c, 0xc403].map(at => byte_at(image, at)) == [228, 87, 86]
}

test "an image that starts inside a page begins with a gap" {
  image = calculator_for([once(:multiply(8, 8))], 1024).image(0x30f0)
  expect image.bytes.size == 785 and image.bytes[..16] == [255; 16] and image.bytes.last() == 64
  expect "{image}" == "quarter_squares_low = $3100\nquarter_squares_high = $3300"
}

test "an image of the fine logarithms, at address 0" {
  image = calculator_for([once(:multiply(8, 8), :per_mille(20))], 2048).image(0)
  expect image.bytes.size == 1017 and byte_at(image, 0) == 255 and byte_at(image, 100) == 239
  expect "{image}" == """
    fine_logs_low = $0001
    fine_antilogs_low = $0100
    upper_fine_antilogs_low = $0200
    upper_fine_antilogs_high = $0300
    """
}

test "the leading reciprocals begin halfway through a page" {
  image = calculator_for([once(:divide(32, 16))], 2048).image(0x8000)
  expect image.bytes.size == 1280 and byte_at(image, 0x8480) == 252
  expect "{image}".ends_with("\nleading_reciprocals_low = $8480")
}

test "a plan with no tables has an empty image, which still has to start at an address" {
  calculator = calculator_for([once(:multiply(8, 8))], 0)
  image = calculator.image(65_535)
  expect image.bytes.is_empty() and image.addresses.is_empty() and "{image}" == ""
  for start in [-1, 65_536, Int.min_value(), Int.max_value()] {
    expect calculator.image(start) fails :outside_addresses
  }
}

// Images that are refused.

test "an image may reach the last address, but not pass it" {
  calculator = calculator_for([once(:multiply(unsigned(8), unsigned(8)))], 512)
  image = calculator.image(0xfe00)
  expect image.bytes.size == 512 and byte_at(image, 0xffff) == 254
  expect calculator.image(each(0xfe01, 0xff00, 0xffff)) fails :outside_addresses
  expect "{ImageRefusal.outside_addresses}" == "the image must lie within addresses 0 to 65535"
}

test "an image whose gaps would overrun the spare memory is refused, and its plan still works" {
  needs = [once(:multiply(8, 8))]
  tight = calculator_for(needs, each(514, 768))
  expect tight.image(0x2000) fails :too_large(769)
  expect tight.runs(:quarter_squares).bytes() == 514 and tight.multiply(0, 27, -100).value == -2700
  expect "{ImageRefusal.too_large(769)}"
    == "the image takes 769 bytes with its gaps, which is more than is spare"

  // The gap before the first run counts too.
  just_enough = calculator_for(needs, 769)
  expect just_enough.image(0x2000).bytes.size == 769
  expect just_enough.image(0x1fff) fails :too_large(770)
}

test "addresses are refused before size, and only the image has to lie within them" {
  needs = [once(:multiply(8, 8))]
  expect calculator_for(needs, 514).image(each(-1, 0xfd00)) fails :outside_addresses
  expect calculator_for(needs, 1 << 56).image(0xfc00).bytes.size == 769
}

// Plans for an address.

test "a plan for an address has an image there, where the plan with no address has none" {
  planner = Planner(first_needs)
  plan = planner.plan_at(spare_bytes: 1024, start: 0x2010)
  expect plan.cycles == 23_750 and plan.tables.bytes() == 639
  expect methods_of(plan) == [:squares(:whole), :rough_reciprocals(:whole)]

  calculator = Calculator(plan)
  expect calculator.multiply(0, -1234, 56).value == -69_104
  image = calculator.image(0x2010)
  expect image.bytes.size == 881
  expect "{image}" == """
    squares_low = $2100
    upper_squares_low = $2181
    squares_high = $2200
    upper_squares_high = $2281
    byte_reciprocals_low = $2302
    """

  expect planner.plan(1024).cycles == 22_050
  expect Calculator(planner.plan(1024)).image(0x2010) fails :too_large(1136)
}

test "a plan for an address gives up the reciprocals that its image has no room for" {
  planner = Planner(unsigned_needs)
  plan = planner.plan_at(1200, 0xc080)
  expect plan.cycles == 21_800 and methods_of(plan) == [:squares(:quarter), :shifting]

  image = Calculator(plan).image(0xc080)
  expect image.bytes.size == 1151
  expect "{image}" == """
    quarter_squares_low = $C100
    upper_quarter_squares_low = $C201
    quarter_squares_high = $C300
    upper_quarter_squares_high = $C401
    """

  expect Calculator(planner.plan(1200)).image(0xc080) fails :too_large(1281)
}

test "a plan that already has an image at an address is the plan for that address" {
  planner = Planner(first_needs)
  plan = planner.plan_at(1024, 0x2000)
  expect plan == planner.plan(1024) and plan.cycles == 22_050
  expect methods_of(plan) == [:squares(:whole), :logarithms(:coarse)]
  expect Calculator(plan).image(0x2000).bytes.size == 896
}

test "a plan for an address gets a table once the last byte of its image fits" {
  (spare_bytes, method, cycles) = each(
    (769, Method.squares(:quarter), 40),
    (768, :squares(:whole), 51),
    (385, :squares(:whole), 51),
    (384, :shifting, 110),
  )

  plan = Planner([once(:multiply(8, 8))]).plan_at(spare_bytes, 0x2000)
  expect methods_of(plan) == [method] and plan.cycles == cycles
}

test "a plan for an address gets the coarse logarithms once their image fits" {
  planner = Planner([once(:multiply(8, 8), :per_mille(56))])
  plan = planner.plan_at(765, 0x4000)
  expect methods_of(plan) == [:logarithms(:coarse)] and plan.cycles == 28

  image = Calculator(plan).image(0x4000)
  expect image.bytes.size == 765
  expect "{image}" == """
    coarse_logs_low = $4001
    coarse_antilogs_low = $4100
    upper_coarse_antilogs_low = $4180
    upper_coarse_antilogs_high = $4280
    """

  smaller = planner.plan_at(764, 0x4000)
  expect methods_of(smaller) == [:squares(:whole)] and smaller.cycles == 51
}

test "a plan remembers its spare memory, but not its address" {
  planner = Planner([once(:multiply(8, 8))])
  calculator = Calculator(planner.plan_at(385, 0x2000))
  expect calculator.image(each(0x2000, 0x4000)).bytes.size == 385
  expect calculator.image(0x2001) fails :too_large(640)
  expect calculator.image(0x1fff) fails :too_large(386)
  expect planner.plan_at(1024, 0x2000) == planner.plan_at(1024, 0x30f0)
  expect planner.plan(514).choices == planner.plan(600).choices
  expect planner.plan(514) != planner.plan(600)
}

test "a plan for an address stops at the last one, however much memory is spare" {
  spare_bytes = each(1024, 1 << 56)
  plan = Planner(first_needs).plan_at(spare_bytes, 0xfe00)
  expect plan.cycles == 26_500 and methods_of(plan) == [:squares(:whole), :shifting]
  expect Calculator(plan).image(0xfe00).bytes.size == 512

  last = Planner(first_needs).plan_at(spare_bytes, 0xffff)
  expect last.cycles == 40_900 and Calculator(last).image(0xffff).bytes.is_empty()
}

test "planning is refused only for a start that isn't an address" {
  planner = Planner(each(first_needs, []))
  expect planner.plan_at(0, each(0, 65_535)).tables.bytes() == 0
  for start in [-1, 65_536, Int.min_value(), Int.max_value()] {
    expect planner.plan_at(1024, start) fails :outside_addresses
  }
}
