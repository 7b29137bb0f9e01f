// Chooses an offer for each need, so that the whole is as quick as the spare memory allows.
//
// Needs only affect each other through the tables that they share. Once the set of tables is fixed,
// each simply takes its quickest offer within that set. So the search tries every set of tables,
// and its time grows only in step with the number of needs.
import ./offers { Measurements, Menu, Need, Offer, Prices }
import ./tables { TableSet, set_count }

// Has the offers for each need, so that trying another size of memory measures nothing again.
pub type Planner { pub readonly menus: List<Menu> }

pub type Plan {
  pub readonly choices: List<Offer>,  // One for each need, in the same order.
  pub readonly tables: TableSet,
  pub readonly cycles: i128,  // For all of the needs' calls, if each takes its limit.
}
  claim every choice in @choices { @tables.has_all(choice.tables) }
  claim @cycles == total_cycles(@choices)

// A line for the totals, and then one for each table and each need.
Plan is Shown {
  fn text(self) -> Text {
    var text = "at most {@cycles} cycles, with {@tables.bytes()} bytes of tables"
    for table in @tables.list() { text.add("\n  {table.name}: {table.bytes()} bytes") }
    for choice in @choices { text.add("\n  {choice.need.operation}: {choice}") }
    text
  }
}

pub spec fn total_cycles(choices: [Offer]) -> Int {
  choices.sum(choice => choice.need.calls * choice.cycles)
}

pub fn Planner.new(needs: [Need], prices: Prices = Prices {}) -> Planner {
  claim result.menus.size == needs.size
  claim every at, menu in result.menus {
    menu.need == needs[at]
      and every offer in menu.offers { offer.cycles == prices.cycles(offer.limit) }
  }

  var measurements = Measurements.new(), menus = List<Menu>()
  for need in needs { menus.push(Menu.new(need, prices, edit measurements)) }
  Planner { menus }
}

// Whether there's one of each need's offers, in order, and a set has all of their tables.
pub spec fn Planner.is_combination(self, choices: [Offer], tables: TableSet) -> Bool {
  choices.size == @menus.size and every at, choice in choices {
    @menus[at].offers.has(choice) and tables.has_all(choice.tables)
  }
}

// Returns the quickest plan that fits, and among those, one with the fewest bytes.
pub fn Planner.plan(self, spare_bytes: Size) -> Plan {
  claim @is_combination(result.choices, result.tables) and result.tables.bytes() <= spare_bytes
  claim every tables: TableSet {
    every choices: List<Offer> {
      if @is_combination(choices, tables) and tables.bytes() <= spare_bytes {
        (result.cycles, result.tables.bytes()) <= (total_cycles(choices), tables.bytes())
      }
    }
  }

  tables = @best_tables(spare_bytes)
  choices = @menus.map(menu => quickest(menu, tables))
  prove every other: TableSet {
    every others: List<Offer> {
      if @is_combination(others, other) { least_cycles(@menus, other) <= total_cycles(others) }
    }
  } by {
    none_is_quicker(@menus, other, others)
  }

  Plan { choices, tables, cycles: cycles_with(@menus, tables) }
}

fn Planner.best_tables(self, spare_bytes: Size) -> TableSet {
  claim result.bytes() <= spare_bytes
  claim every other: TableSet {
    if other.bytes() <= spare_bytes {
      (least_cycles(@menus, result), result.bytes()) <= (least_cycles(@menus, other), other.bytes())
    }
  }

  var best = TableSet {}, best_cost = (cycles_with(@menus, TableSet {}), 0)
  for bits in 1..set_count {
    invariant best_cost.0 == least_cycles(@menus, best)
      and best_cost.1 == best.bytes() <= spare_bytes
    invariant every other: TableSet {
      if other.bits < bits and other.bytes() <= spare_bytes {
        best_cost <= (least_cycles(@menus, other), other.bytes())
      }
    }

    tables = TableSet { bits }
    bytes = tables.bytes()
    if bytes > spare_bytes { continue }
    cost = (cycles_with(@menus, tables), bytes)
    if cost < best_cost { (best, best_cost) = (tables, cost) }
  }

  best
}

fn cycles_with(menus: [Menu], tables: TableSet) -> i128 {
  claim result == least_cycles(menus, tables)

  var total: i128 = 0
  for menu in menus {
    total += i128(menu.need.calls) * quickest(menu, tables).cycles
  }

  total
}

// Among offers that are equally quick, it returns the first.
fn quickest(menu: Menu, tables: TableSet) -> read Offer {
  claim menu.offers.has(result) and tables.has_all(result.tables)
  claim every offer in menu.offers {
    if tables.has_all(offer.tables) { result.cycles <= offer.cycles }
  }

  var best = 0
  for at, offer in menu.offers {
    if tables.has_all(offer.tables) and offer.cycles < menu.offers[best].cycles { best = at }
  }

  menu.offers[best]
}

spec fn least_cycles(menus: [Menu], tables: TableSet) -> Int {
  menus.sum(menu => menu.need.calls * quickest(menu, tables).cycles)
}

proof fn none_is_quicker(menus: [Menu], tables: TableSet, choices: [Offer]) {
  claim if choices.size == menus.size and every at, choice in choices {
    menus[at].offers.has(choice) and tables.has_all(choice.tables)
  } {
    least_cycles(menus, tables) <= total_cycles(choices)
  }
}
