import ./calculator { Calculator }
import ./helpers { methods_of, plain_image_size }
import ./operation { Bits, Operation }
import ./routine { Method }
import ./tables { set_count }

test "a table is chosen once its last byte fits" {
  planner = Planner([Need { operation: :multiply(8, 8), calls: 10 }])
  expect methods_of(planner.plan(0)) == [:shifting] and methods_of(planner.plan(257)) == [:shifting]
  expect methods_of(planner.plan(258)) == [:squares(:whole)]
  expect methods_of(planner.plan(513)) == [:squares(:whole)]
  expect methods_of(planner.plan(514)) == [:squares(:quarter)]
  expect planner.plan(514).cycles == 10 * 40
  expect planner.plan(1 << 56).tables.bytes() == 514
}

test "three needs share a table that there's only room for once" {
  plan = Planner([
    Need { operation: :multiply(8, 8), calls: 100 },
    Need { operation: :square(8), calls: 100 },
    Need { operation: :divide(8, 8), calls: 100 },
  ]).plan(514 + 127)

  expect methods_of(plan) == [:squares(:quarter), :squares(:quarter), :reciprocals(:quarter)]
  expect plan.tables.list() == [:quarter_squares, :byte_reciprocals]
}

test "the memory goes to the need that's called more often" {
  for (products, quotients, expected) in [
    (100, 1, [Method.squares(:whole), :shifting]),
    (1, 100, [Method.shifting, :logarithms(:coarse)]),
  ] {
    planner = Planner([
      Need { operation: :multiply(8, 8), calls: u32(products) },
      Need { operation: :divide(8, 8), calls: u32(quotients), tolerance: :units(2) },
    ])

    expect methods_of(planner.plan(300)) == expected
  }
}

test "prices decide what's worth a table" {
  needs = [Need { operation: :multiply(8, 8), calls: 1 }]
  expect methods_of(Planner(needs, Prices { lookup: 100 }).plan(4096)) == [:shifting]
  expect Planner(needs, Prices { lookup: 0, addition: 0, shift: 0 }).plan(4096).tables.bytes() == 0
}

test "README.md's example of pricing an addition's load and store" {
  (prices, by_tables, by_shifting, bytes) =
    each((Prices {}, 100, 110, 385), (Prices { addition: 9 }, 208, 170, 0))
  planner = Planner([Need { operation: :divide(8, 8), calls: 1 }], prices)
  fitting = planner.menus[0].offers.filter(offer => offer.tables.bytes() <= 400)
  expect fitting.map(offer => (offer.routine.method, offer.cycles))
    == [(:shifting, by_shifting), (:reciprocals(:whole), by_tables)]
  expect planner.plan(400).tables.bytes() == bytes
}

// Shifting takes 416 to 428 cycles for the first and 232 to 244 for the second, whatever the
// operands. Reciprocals never take more than 400 and 238.
test "a wide division gets the tables that make its every call quicker" {
  operation: Operation = each(Operation.divide(16, 16), Operation.divide(8, 24))
  expect methods_of(Planner([Need { operation, calls: 1 }]).plan(1024)) == [:reciprocals(:whole)]
}

// The slowest product takes 110 cycles by shifting, and 112 by quarter squares.
test "no memory goes to a table that's slower than shifting" {
  planner = Planner([Need { operation: :multiply(8, 8), calls: 1 }], Prices { lookup: 22 })
  expect methods_of(planner.plan(1024)) == [:shifting]
}

test "a need that's never called gets no table of its own, but may share one" {
  idle = Need { operation: :square(8), calls: 0 }
  expect Planner([idle]).plan(4096).tables.bytes() == 0
  plan = Planner([idle, Need { operation: :multiply(8, 8), calls: 1 }]).plan(4096)
  expect methods_of(plan) == [:squares(:quarter), :squares(:quarter)]
}

test "no needs take no tables" {
  plan = Planner([]).plan(4096)
  expect plan.choices.is_empty() and plan.tables.bytes() == 0 and plan.cycles == 0
}

test "the highest counts and prices don't overflow" {
  need = Need { operation: :divide(32, 32), calls: 0xffff_ffff }
  prices = Prices { lookup: 65_535, addition: 65_535, shift: 65_535 }
  plan = Planner(List.filled(200, need), prices).plan(0)
  expect plan.cycles == i128(200) * 0xffff_ffff * 65_535 * (32 * 12 + 8)
}

// A wish is a need that's drawn from a few kinds, so that random ones often share tables.
data Wish { kind: WishKind, size: WishSize, calls: u8, is_tolerant: Bool }
type WishKind = product | square | quotient

// Narrow bytes take the same tables as whole ones, and their errors are quicker to measure.
table WishSize | bits: Bits {
  narrow       | 5
  word         | 16
  long         | 32
}

fn Wish.need(self) -> Need {
  bits = @size.bits
  operation: Operation = match @kind {
    :product => :multiply(bits, bits)
    :square => :square(bits)
    :quotient => :divide(bits, bits)
  }

  Need { operation, calls: @calls, tolerance: if @is_tolerant { :units(8) } else { :exact } }
}

// One offer for each need. It lists a table once, however many of the offers use it.
data Combination { cycles: Int, tables: List<Table> }

// It adds up the tables' bytes for itself, so that it doesn't share a slip with TableSet.
fn Combination.bytes(self) -> Int { @tables.sum(table => table.bytes()) }

fn Combination.cost(self) -> (Int, Int) { (@cycles, @bytes()) }

fn Plan.cost(self) -> (Int, Int) { (Int(@cycles), @tables.bytes()) }

fn Combination.table_set(self) -> TableSet {
  var set = TableSet {}
  for table in @tables { set = set.union(TableSet.of(table)) }
  set
}

// The plain way: every combination of offers, from the best down.
fn every_combination(menus: [Menu]) -> List<Combination> {
  var combinations: List<Combination> = [Combination { cycles: 0, tables: [] }]
  for menu in menus {
    combinations = combinations.flat_map(earlier => menu.offers.map(offer => Combination {
      cycles: earlier.cycles + Int(menu.need.calls) * offer.cycles,
      tables: Set.of(earlier.tables + offer.tables.list()).keys(),
    }))
  }

  combinations.sorted_by(combination => combination.cost())
}

test "the plan is the best of every combination" (wishes: [Wish; 4], prices: [u8; 3], pick: u16) {
  planner = Planner(wishes.map(wish => wish.need()), Prices {
    lookup: prices[0],
    addition: prices[1],
    shift: prices[2],
  })

  combinations = every_combination(planner.menus)

  // The sizes that matter are those at which a combination just fits, or just doesn't.
  edge = combinations[Int(pick) % combinations.size].bytes()
  for spare_bytes in [edge, max(edge - 1, 0), 4096] {
    best = combinations.first_where(combination => combination.bytes() <= spare_bytes)
    expect best?.cost() == planner.plan(spare_bytes).cost()
  }
}

// The plain search, which tries every set of tables for one size of memory.
fn plain_plan(menus: [Menu], spare_bytes: Size) -> Plan {
  var best = TableSet {}, best_cost = (cycles_with(menus, TableSet {}), 0)
  for bits in 1..set_count {
    tables = TableSet { bits }
    bytes = tables.bytes()
    if bytes > spare_bytes { continue }
    cost = (cycles_with(menus, tables), bytes)
    if cost < best_cost { (best, best_cost) = (tables, cost) }
  }

  choices = menus.map(menu => quickest(menu, best))
  Plan { choices, tables: best, cycles: best_cost.0, spare_bytes }
}

// Prices this low make many offers tie, and ties have to be settled in the same way too.
test "the ladder gives the plain search's plan" (wishes: [Wish; 8], prices: [u8; 3], pick: u16) {
  planner = Planner(wishes.map(wish => wish.need()), Prices {
    lookup: prices[0] % 6,
    addition: prices[1] % 6,
    shift: prices[2] % 6,
  })

  edge = planner.ladder[Int(pick) % planner.ladder.size].bytes
  for spare_bytes in [edge, max(edge - 1, 0), Int(pick) % 3000] {
    expect planner.plan(spare_bytes) == plain_plan(planner.menus, spare_bytes)
  }
}

// Low prices make many offers tie, and the last pages cut many images short.
test "a plan for an address is the best combination that has an image there" (
  wishes: [Wish; 3],
  prices: [u8; 3],
  offset: u8,
  pick: u16,
) {
  planner = Planner(wishes.map(wish => wish.need()), Prices {
    lookup: prices[0] % 6,
    addition: prices[1] % 12,
    shift: prices[2] % 12,
  })

  combinations = every_combination(planner.menus)
  picked = combinations[Int(pick) % combinations.size].table_set()
  for start in [0x2000, 0x2000 + Int(offset), 0xffff - Int(pick) % 2048] {
    edge = plain_image_size(picked, start, 1 << 56) else 0
    for spare_bytes in [edge, max(edge - 1, 0), 4096] {
      plan = planner.plan_at(spare_bytes, start)
      expect Calculator(plan).image(start).bytes.size <= spare_bytes

      best = combinations.first_where(combination => {
        plain_image_size(combination.table_set(), start, spare_bytes) is not none
      })

      expect best?.cost() == plan.cost()

      anywhere = planner.plan(spare_bytes)
      if plain_image_size(anywhere.tables, start, spare_bytes) is not none {
        expect plan == anywhere
      }
    }
  }
}
