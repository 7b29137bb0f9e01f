import ./routine { Method }

fn menu_for(operation: Operation, tolerance: Tolerance) -> Menu {
  var measurements = Measurements.new()
  Menu.new(Need { operation, calls: 1, tolerance }, Prices {}, edit measurements)
}

// Each offer's method, bytes and cycles.
fn summary(menu: Menu) -> List<(Method, Int, Int)> {
  menu.offers.map(offer => (offer.routine.method, offer.tables.bytes(), offer.cycles))
}

// A byte product's signs take 3 additions, on top of the steps of its method.
test "the offers for a byte product, worked by hand" {
  expect summary(menu_for(:multiply(8, 8), :per_mille(1000))) == [
    (:shifting, 0, (8 + 3) * 3 + 16 * 5),
    (:squares(:quarter), 257 * 2, 4 * 4 + (5 + 3) * 3),
    (:squares(:whole), 129 * 2, 4 * 4 + (7 + 3) * 3 + 5),
    (:logarithms(:fine), 128 + 256 + 249 * 2, 4 * 4 + (1 + 3) * 3),
    (:logarithms(:coarse), 128 + 128 + 125 * 2, 4 * 4 + (1 + 3) * 3),
  ]
}

fn approximate_methods(operation: Operation, tolerance: Tolerance) -> List<Method> {
  methods = menu_for(operation, tolerance).offers.map(offer => offer.routine.method)
  methods.filter(method => not method.is_exact())
}

test approximate_methods {
  :multiply(8, 8), :exact            => []
  :multiply(3, 3), :exact            => []
  :multiply(8, 8), :per_mille(19)    => []
  :multiply(8, 8), :per_mille(20)    => [:logarithms(:fine)]
  :square(8), :units(528)            => [:logarithms(:fine)]
  :square(8), :units(529)            => [:logarithms(:fine), :logarithms(:coarse)]
  :divide(8, 8), :units(0)           => []
  :divide(8, 8), :units(1)           => [:rough_reciprocals(:quarter), :rough_reciprocals(:whole), :logarithms(:fine)]
  :divide(8, 8), :per_mille(1000)    => []
  :multiply(16, 8), :per_mille(1000) => []
}

test "each step has its own price" {
  prices = Prices { lookup: 100, addition: 10, shift: 1 }
  expect prices.cycles(Counts { lookups: 1, additions: 2, shifts: 3 }) == 123
}
