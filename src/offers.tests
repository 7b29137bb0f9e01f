import random
import ./helpers { both_widths, every_mix, operations }
import ./operation { Bits, Width, unsigned }
import ./routine { Method }
import ./tables { Memory }

fn menu_for(operation: Operation, tolerance: Tolerance) -> Menu {
  var measurements = Measurements.new()
  Menu.new(Need { operation, calls: 1, tolerance }, Prices {}, edit measurements)
}

// Each offer's method, bytes and cycles.
fn summary(menu: Menu) -> List<(Method, Int, Int)> {
  menu.offers.map(offer => (offer.routine.method, offer.tables.bytes(), offer.cycles))
}

// A byte product's signs take 3 additions, on top of the steps of its method.
test "the offers for a byte product, worked by hand" {
  expect summary(menu_for(:multiply(8, 8), :per_mille(1000))) == [
    (:shifting, 0, (7 + 3) * 3 + 16 * 5),
    (:squares(:quarter), 257 * 2, 4 * 4 + (5 + 3) * 3),
    (:squares(:whole), 129 * 2, 4 * 4 + (7 + 3) * 3 + 5),
    (:logarithms(:fine), 128 + 256 + 249 * 2, 4 * 4 + (1 + 3) * 3),
    (:logarithms(:coarse), 128 + 128 + 125 * 2, 4 * 4 + (1 + 3) * 3),
  ]
}

fn approximate_methods(operation: Operation, tolerance: Tolerance) -> List<Method> {
  methods = menu_for(operation, tolerance).offers.map(offer => offer.routine.method)
  methods.filter(method => not method.is_exact())
}

test approximate_methods {
  :multiply(8, 8), :exact                   => []
  :multiply(3, 3), :exact                   => []
  :multiply(8, 8), :per_mille(19)           => []
  :multiply(8, 8), :per_mille(20)           => [:logarithms(:fine)]
  :square(8), :units(528)                   => [:logarithms(:fine)]
  :square(8), :units(529)                   => [:logarithms(:fine), :logarithms(:coarse)]
  :divide(8, 8), :units(0)                  => []
  :divide(8, 8), :units(1)                  => [:rough_reciprocals(:quarter), :rough_reciprocals(:whole), :logarithms(:fine)]
  :divide(8, 8), :per_mille(1000)           => []
  :multiply(16, 8), :per_mille(1000)        => []
  :multiply(8, unsigned(7)), :per_mille(20) => [:logarithms(:fine)]
  :multiply(8, unsigned(8)), :units(9999)   => []
  :square(unsigned(8)), :units(9999)        => []
  :divide(unsigned(8), 8), :units(9999)     => [:rough_reciprocals(:quarter), :rough_reciprocals(:whole)]
}

test "each step has its own price" {
  prices = Prices { lookup: 100, addition: 10, shift: 1 }
  expect prices.cycles(Counts { lookups: 1, additions: 2, shifts: 3 }) == 123
}

// Every byte. For a wider operand, numbers of each length that are likely to take the most steps.
fn slow_operands(edit rng: random.Rng, width: Width) -> List<Int> {
  bits = width.bits()
  if bits == 8 { return List.filled_by(256, at => width.least() + at) }

  // These are for shifting, for products and for squares by squares, and for a long division.
  var magnitudes =
    [0x7fff_ffff, 0x0202_0202, 0x0403_0201, 0x7ff3_c3c3].map(bytes => bytes >> (32 - bits))
  for byte in 0..bits / 8 {
    least = 1 << (8 * byte)
    magnitudes.extend(List.filled_by(12, _ => least + rng.below(least)))
  }

  magnitudes.extend(List.filled_by(60, _ => rng.below(width.most() + 1)))
  magnitudes.push(268)  // A search found this divisor slow, with the last of the numbers below.
  if not width.is_unsigned() { return magnitudes + magnitudes.map(magnitude => -magnitude) }
  magnitudes + [0xffff_ffff, 0xf7d3_d7d7, 0xf4b9_1983].map(bytes => bytes >> (32 - bits))
}

// The different counts that some slow calls take.
fn slow_counts(routine: Routine) -> List<Counts> {
  var rng = random.new(1), counts = Set<Counts>()
  memory = Memory.new(routine.tables())
  (a_width, b_width) = routine.operation.operands()
  seconds = slow_operands(edit rng, b_width)
  for a in slow_operands(edit rng, a_width) {
    for other in seconds {
      b = if routine.operation is :square(_) { a } else { other }
      if routine.operation.accepts(a, b) { counts.add(routine.run(memory, a, b).counts) }
    }
  }

  counts.keys()
}

// A price that's too high would make a good method lose.
test "an offer is priced at what its slowest call takes" {
  (a_bits, b_bits) = (each(8, 16, 24, 32), each(8, 16, 24, 32))
  operation = each(every_mix(a_bits, b_bits))
  need = Need { operation, calls: 1, tolerance: :units(1000) }
  var measurements = Measurements.new()
  for routine in routines_for(operation) {
    counts = slow_counts(routine)

    // A long division's price allows for more corrections than its digits may need. With a dividend
    // that fills its bytes, that goes for the first digit too.
    is_full = operation.operands().0.is_full()
    is_long = routine.method is :reciprocals(_) and not operation.is_on_bytes()
    for (prices, percent_if_long) in [
      (Prices {}, if is_full { 91 } else { 92 }),
      (Prices { lookup: 1, addition: 0, shift: 0 }, 100),
      (Prices { lookup: 0, addition: 1, shift: 0 }, if is_full { 82 } else { 84 }),
      (Prices { lookup: 0, addition: 0, shift: 1 }, 100),
      (Prices { lookup: 9, addition: 0, shift: 4 }, 100),
    ] {
      offer = make_offer(need, routine, prices, edit measurements) else panic("all are offered")
      slowest = counts.map(call => prices.cycles(call)).max() else panic("some are accepted")
      percent = if is_long { percent_if_long } else { 100 }
      expect offer.cycles * percent <= slowest * 100 <= offer.cycles * 100
    }
  }
}

// Whether an offer is as good as another in any memory, and at any prices.
fn is_as_good(offer: Offer, other: Offer) -> Bool {
  other.tables.has_all(offer.tables) and [1, 2, 3, 4].all(length => {
    counts = offer.routine.worst_case(length)
    [1, 2, 3, 4].any(slowest => counts.is_within(other.routine.worst_case(slowest)))
  })
}

test "an unsigned operand has an offer as good as each of a signed one that's a bit wider" {
  bits: Bits = each(1..32)
  for other in [1, 7, 8, 9, 16, 24, 31, 32].flat_map(both_widths) {
    for (narrow, wide) in [
      (Operation.multiply(unsigned(bits), other), Operation.multiply(bits + 1, other)),
      (:multiply(other, unsigned(bits)), :multiply(other, bits + 1)),
      (:square(unsigned(bits)), :square(bits + 1)),
      (:divide(unsigned(bits), other), :divide(bits + 1, other)),
      (:divide(other, unsigned(bits)), :divide(other, bits + 1)),
    ] {
      offers = menu_for(narrow, :units(300)).offers
      for rival in menu_for(wide, :units(300)).offers {
        expect offers.any(offer => is_as_good(offer, rival))
      }
    }
  }
}

test "with its top bit clear, an unsigned operand takes no more than a signed one of its bytes" {
  (bits, whole) = each((1, 8), (7, 8), (12, 16), (23, 24), (31, 32))
  other = each([8, 16, 32].flat_map(both_widths))
  narrow = operations(unsigned(bits), other)
    + [:multiply(other, unsigned(bits)), :divide(other, unsigned(bits))]
  wide = operations(whole, other) + [:multiply(other, whole), :divide(other, whole)]
  for at, operation in narrow {
    rivals = menu_for(wide[at], :units(1000)).offers
    offers = menu_for(operation, :units(1000)).offers
    expect offers.map(offer => offer.routine.method) == rivals.map(offer => offer.routine.method)
    for position, offer in offers { expect is_as_good(offer, rivals[position]) }
  }
}
