// Proofs that a caller could write, from its list of needs to its answers. They're in the caller's
// own terms, so they would catch a slip in one of the package's definitions, or a missing claim.
must be proved

import lookupmath { Calculator, Need, Planner, Prices, Run, Table, unsigned }

// An exact product is never wrong, and no operands that fit are refused.
fn area(width: i16, height: i8, spare_bytes: Size) -> Int? {
  claim result == some(Int(width) * height)
  claim never panics

  calculator = calculator_for(Need { operation: :multiply(16, 8), calls: 1 }, spare_bytes)
  calculator.multiply(0, width, height).value catch _ { none }
}

// An operand that's too wide never gets an answer.
fn square(side: Int, spare_bytes: Size) -> Int? {
  claim if -2048 <= side <= 2047 { result == some(side * side) } else { result is none }
  claim never panics

  calculator = calculator_for(Need { operation: :square(12), calls: 1 }, spare_bytes)
  calculator.square(0, side).value catch _ { none }
}

// An approximate quotient is never further off than I said, and a zero divisor gets no answer.
fn speed(distance: i8, time: i8, slack: Size, spare_bytes: Size) -> Int? {
  claim (result is none) == (time == 0)
  claim if result is some(value) { -slack <= value - Int(distance) / time <= slack }
  claim never panics

  need = Need { operation: :divide(8, 8), calls: 1, tolerance: :units(slack) }
  calculator_for(need, spare_bytes).divide(0, distance, time).value catch _ { none }
}

// A call never takes longer than it was priced at, so a frame that was planned to fit does.
fn is_on_time(a: i32, b: i32, prices: Prices, spare_bytes: Size) -> Bool {
  claim result

  planner = Planner([Need { operation: :multiply(32, 32), calls: 1 }], prices)
  calculator = Calculator(planner.plan(spare_bytes))

  // The plan has just the one call, at my prices.
  spec choice = calculator.plan.choices[0]
  prove choice.need.operation == :multiply(32, 32) and choice.prices == prices
  prove calculator.plan.cycles == choice.cycles
  answer = calculator.multiply(0, a, b) catch _ { return false }
  prices.cycles(answer.counts) <= calculator.plan.cycles
}

// An unsigned operand takes its whole range, and a negative number is never taken for one.
fn scaled(count: Int, factor: i32, spare_bytes: Size) -> Int? {
  claim if 0 <= count <= 4_294_967_295 { result == some(count * factor) } else { result is none }
  claim never panics

  need = Need { operation: :multiply(unsigned(32), 32), calls: 1 }
  calculator_for(need, spare_bytes).multiply(0, count, factor).value catch _ { none }
}

// Declaring a byte unsigned never slows my plan, whatever else I need and wherever my memory is.
fn is_no_slower(other: Need, prices: Prices, spare_bytes: Size, start: u16) -> Bool {
  claim result

  as_unsigned = Planner([Need { operation: :divide(unsigned(8), 8), calls: 50 }, other], prices)
  as_signed = Planner([Need { operation: :divide(9, 8), calls: 50 }, other], prices)
  proof as_unsigned.is_never_slower_than(as_signed, prices, spare_bytes)
  proof as_unsigned.is_never_slower_at(as_signed, prices, spare_bytes, start)
  placed = as_unsigned.plan_at(spare_bytes, start) catch _ { return false }
  rival = as_signed.plan_at(spare_bytes, start) catch _ { return false }
  placed.cycles <= rival.cycles
    and as_unsigned.plan(spare_bytes).cycles <= as_signed.plan(spare_bytes).cycles
}

// Copying an image never writes outside my spare memory, or past the handheld's last address.
fn end_of_image(need: Need, spare_bytes: Size, start: Int) -> Int? {
  claim if result is some(end) { 0 <= start <= end <= min(start + spare_bytes, 65_536) }
  claim never panics

  image = Calculator(Planner([need]).plan(spare_bytes)).image(start) catch _ { return none }
  image.start + image.bytes.size
}

// Once I've planned for an address, I always get an image there, and it's within my spare memory.
fn end_of_planned_image(planner: Planner, spare_bytes: Size, start: Int) -> Int? {
  claim (result is not none) == (0 <= start <= 65_535)
  claim if result is some(end) { start <= end <= min(start + spare_bytes, 65_536) }
  claim never panics

  image = Calculator(planner.plan_at(spare_bytes, start)).image(start) catch _ { return none }
  image.start + image.bytes.size
}

// Whatever size I plan for by hand, I never find a quicker plan whose image would fit my memory.
fn is_beaten(planner: Planner, spare_bytes: Size, start: u16, other_bytes: Size) -> Bool {
  claim not result

  plan = planner.plan_at(spare_bytes, start) catch _ { return true }
  other = planner.plan(other_bytes)
  image = Calculator(other).image(start) catch _ { return false }
  image.bytes.size <= spare_bytes and other.cycles < plan.cycles
}

// At the address that I'm given, an entry has its own byte, and its index has the same low byte as
// its address.
fn is_in_place(calculator: Calculator, start: Int, run: Run, index: Int) -> Bool {
  require calculator.plan.tables.has(run.table), run.table.first <= index <= run.table.last
  claim result
  claim never panics

  image = calculator.image(start) catch _ { return true }
  at = index - run.table.first
  address = image.addresses[run] + at
  runs = calculator.runs(run.table)
  image.bytes[address - start] == (if run.is_high { runs.high[at] } else { runs.low[at] })
    and address % 256 == index % 256
}

// No address belongs to two runs.
fn is_shared(calculator: Calculator, start: Int, one: Run, other: Run, address: Int) -> Bool {
  require one != other
  claim not result

  image = calculator.image(start) catch _ { return false }
  [one, other].all(run => {
    image.addresses.get(run) is some(first)
      and first <= address <= first + run.table.last - run.table.first
  })
}

fn calculator_for(need: Need, spare_bytes: Size) -> Calculator {
  claim result.plan.choices.size == 1 and result.plan.choices[0].need == need

  // What I copy to the handheld never overruns its memory.
  claim Table.all.sum(table => result.runs(table).bytes()) <= spare_bytes

  Calculator(Planner([need]).plan(spare_bytes))
}

fn main() -> u8 {
  product = Need { operation: :multiply(8, 8), calls: 1 }
  is_right = area(-1234, 56, 1024) == -69_104
    and square(2048, 512) is none
    and speed(100, 0, 2, 256) is none
    and is_on_time(-1, -1, Prices {}, 2048)
    and scaled(4_294_967_295, -2, 1024) == -8_589_934_590
    and scaled(-1, 1, 1024) is none
    and is_no_slower(Need { operation: :divide(32, 16), calls: 900 }, Prices {}, 1150, 0x2010)
    and end_of_image(product, 1024, 0x30f0) == 0x3401
    and end_of_image(product, 514, 0x2000) is none
    and end_of_planned_image(Planner([product]), 514, 0x2000) == 0x2181
    and not is_beaten(Planner([product]), 768, 0x2000, 1024)
    and is_in_place(calculator_for(product, 1024), 0x30f0, :quarter_squares_high, 256)
    and not is_shared(
      calculator_for(product, 1024),
      0,
      :quarter_squares_low,
      :quarter_squares_high,
      256,
    )
  if is_right { 0 } else { 1 }
}
