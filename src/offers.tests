import random
import ./operation { Bits }
import ./routine { Method }
import ./tables { Memory }

fn menu_for(operation: Operation, tolerance: Tolerance) -> Menu {
  var measurements = Measurements.new()
  Menu.new(Need { operation, calls: 1, tolerance }, Prices {}, edit measurements)
}

// Each offer's method, bytes and cycles.
fn summary(menu: Menu) -> List<(Method, Int, Int)> {
  menu.offers.map(offer => (offer.routine.method, offer.tables.bytes(), offer.cycles))
}

// A byte product's signs take 3 additions, on top of the steps of its method.
test "the offers for a byte product, worked by hand" {
  expect summary(menu_for(:multiply(8, 8), :per_mille(1000))) == [
    (:shifting, 0, (7 + 3) * 3 + 16 * 5),
    (:squares(:quarter), 257 * 2, 4 * 4 + (5 + 3) * 3),
    (:squares(:whole), 129 * 2, 4 * 4 + (7 + 3) * 3 + 5),
    (:logarithms(:fine), 128 + 256 + 249 * 2, 4 * 4 + (1 + 3) * 3),
    (:logarithms(:coarse), 128 + 128 + 125 * 2, 4 * 4 + (1 + 3) * 3),
  ]
}

fn approximate_methods(operation: Operation, tolerance: Tolerance) -> List<Method> {
  methods = menu_for(operation, tolerance).offers.map(offer => offer.routine.method)
  methods.filter(method => not method.is_exact())
}

test approximate_methods {
  :multiply(8, 8), :exact            => []
  :multiply(3, 3), :exact            => []
  :multiply(8, 8), :per_mille(19)    => []
  :multiply(8, 8), :per_mille(20)    => [:logarithms(:fine)]
  :square(8), :units(528)            => [:logarithms(:fine)]
  :square(8), :units(529)            => [:logarithms(:fine), :logarithms(:coarse)]
  :divide(8, 8), :units(0)           => []
  :divide(8, 8), :units(1)           => [:rough_reciprocals(:quarter), :rough_reciprocals(:whole), :logarithms(:fine)]
  :divide(8, 8), :per_mille(1000)    => []
  :multiply(16, 8), :per_mille(1000) => []
}

test "each step has its own price" {
  prices = Prices { lookup: 100, addition: 10, shift: 1 }
  expect prices.cycles(Counts { lookups: 1, additions: 2, shifts: 3 }) == 123
}

// Every byte. For a wider operand, numbers of each length that are likely to take the most steps.
fn slow_operands(edit rng: random.Rng, bits: Bits) -> List<Int> {
  if bits == 8 { return List.filled_by(256, at => at - 128) }

  // These are for shifting, for products and for squares by squares, and for a long division.
  var magnitudes =
    [0x7fff_ffff, 0x0202_0202, 0x0403_0201, 0x7ff3_c3c3].map(bytes => bytes >> (32 - bits))
  for byte in 0..bits / 8 {
    least = 1 << (8 * byte)
    magnitudes.extend(List.filled_by(12, _ => least + rng.below(least)))
  }

  magnitudes.extend(List.filled_by(60, _ => rng.below(1 << (bits - 1))))
  magnitudes + magnitudes.map(magnitude => -magnitude)
}

// The different counts that some slow calls take.
fn slow_counts(routine: Routine) -> List<Counts> {
  var rng = random.new(1), counts = Set<Counts>()
  memory = Memory.new(routine.tables())
  (a_bits, b_bits) = routine.operation.widths()
  seconds = slow_operands(edit rng, b_bits)
  for a in slow_operands(edit rng, a_bits) {
    for other in seconds {
      b = if routine.operation is :square(_) { a } else { other }
      if routine.operation.accepts(a, b) { counts.add(routine.run(memory, a, b).counts) }
    }
  }

  counts.keys()
}

// A price that's too high would make a good method lose.
test "an offer is priced at what its slowest call takes" {
  (a_bits, b_bits) = (each(8, 16, 24, 32), each(8, 16, 24, 32))
  operation = each(Operation.multiply(a_bits, b_bits), :square(a_bits), :divide(a_bits, b_bits))
  need = Need { operation, calls: 1, tolerance: :units(1000) }
  var measurements = Measurements.new()
  for routine in routines_for(operation) {
    counts = slow_counts(routine)

    // A long division's price allows for more corrections than its digits may need.
    is_long = routine.method is :reciprocals(_) and not operation.is_on_bytes()
    for (prices, percent_if_long) in [
      (Prices {}, 92),
      (Prices { lookup: 1, addition: 0, shift: 0 }, 100),
      (Prices { lookup: 0, addition: 1, shift: 0 }, 84),
      (Prices { lookup: 0, addition: 0, shift: 1 }, 100),
      (Prices { lookup: 9, addition: 0, shift: 4 }, 100),
    ] {
      offer = make_offer(need, routine, prices, edit measurements) else panic("all are offered")
      slowest = counts.map(call => prices.cycles(call)).max() else panic("some are accepted")
      percent = if is_long { percent_if_long } else { 100 }
      expect offer.cycles * percent <= slowest * 100 <= offer.cycles * 100
    }
  }
}
