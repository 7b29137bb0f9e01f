// Chooses an offer for each need, so that the whole is as quick as the spare memory allows.
//
// Needs only affect each other through the tables that they share. Once the set of tables is fixed,
// each simply takes its quickest offer within that set. So the search is over sets of tables, and
// its time grows only in step with the number of needs. It's made once, for all sizes of memory.
import ./offers { Measurements, Menu, Need, Offer, Prices }
import ./tables { TableSet, set_count }

// Has the offers for each need, and the sets of tables that are worth having, so that trying
// another size of memory measures and searches nothing again.
pub type Planner { pub readonly menus: List<Menu>, ladder: List<Rung> }
  tested claim @ladder == build_ladder(@menus)

pub Planner is Equal

// A set of tables, with its size and the cycles of the quickest plan that it allows.
data Rung { tables: TableSet, bytes: Int, cycles: i128 }

pub type Plan {
  pub readonly choices: List<Offer>,  // One for each need, in the same order.
  pub readonly tables: TableSet,
  pub readonly cycles: i128,  // For all of the needs' calls, if each takes its limit.
}
  claim every choice in @choices { @tables.has_all(choice.tables) }
  claim @cycles == total_cycles(@choices)

// A line for the totals, and then one for each table and each need.
Plan is Shown {
  fn text(self) -> Text {
    var text = "at most {@cycles} cycles, with {@tables.bytes()} bytes of tables"
    for table in @tables.list() { text.add("\n  {table.name}: {table.bytes()} bytes") }
    for choice in @choices { text.add("\n  {choice.need.operation}: {choice}") }
    text
  }
}

pub spec fn total_cycles(choices: [Offer]) -> Int {
  choices.sum(choice => choice.need.calls * choice.cycles)
}

pub fn Planner.new(needs: [Need], prices: Prices = Prices {}) -> Planner {
  claim result.menus.size == needs.size
  claim every at, menu in result.menus {
    menu.need == needs[at]
      and every offer in menu.offers { offer.cycles == prices.cycles(offer.limit) }
  }

  var measurements = Measurements.new(), menus = List<Menu>()
  for need in needs { menus.push(Menu.new(need, prices, edit measurements)) }
  ladder = build_ladder(menus)
  Planner { menus, ladder }
}

// Whether there's one of each need's offers, in order, and a set has all of their tables.
pub spec fn Planner.is_combination(self, choices: [Offer], tables: TableSet) -> Bool {
  choices.size == @menus.size and every at, choice in choices {
    @menus[at].offers.has(choice) and tables.has_all(choice.tables)
  }
}

// Returns the quickest plan that fits, and among those, one with the fewest bytes.
pub fn Planner.plan(self, spare_bytes: Size) -> Plan {
  tested claim @is_combination(result.choices, result.tables)
    and result.tables.bytes() <= spare_bytes
  tested claim every tables: TableSet {
    every choices: List<Offer> {
      if @is_combination(choices, tables) and tables.bytes() <= spare_bytes {
        (result.cycles, result.tables.bytes()) <= (total_cycles(choices), tables.bytes())
      }
    }
  }

  rung = @ladder[@ladder.partition_point(rung => rung.bytes <= spare_bytes) - 1]
  choices = @menus.map(menu => quickest(menu, rung.tables))
  Plan { choices, tables: rung.tables, cycles: rung.cycles }
}

// Returns the sets that are quicker than every smaller one, from the empty set up. Of two that tie
// in both ways, it keeps the one with the lower bits.
fn build_ladder(menus: [Menu]) -> List<Rung> {
  var rungs = unions_of_offers(menus).map(tables => {
    Rung { tables, bytes: tables.bytes(), cycles: cycles_with(menus, tables) }
  })

  rungs.sort_by(rung => (rung.bytes, rung.cycles, rung.tables.bits))
  var ladder = List<Rung>()
  for rung in rungs {
    if ladder.last() is some(below) and below.cycles <= rung.cycles { continue }
    ladder.push(rung)
  }

  ladder
}

// Any other set has a table that no offer can use, and is just as quick without it. That leaves a
// few hundred sets at most.
fn unions_of_offers(menus: [Menu]) -> List<TableSet> {
  var unions: List<TableSet> = [TableSet {}], is_listed = [false; set_count]
  is_listed[0] = true
  for menu in menus {
    for offer in menu.offers {
      if is_listed[offer.tables.bits] { continue }
      for at in 0..unions.size {
        union = unions[at].union(offer.tables)
        if not is_listed[union.bits] { unions.push(union) }
        is_listed[union.bits] = true
      }
    }
  }

  unions
}

fn cycles_with(menus: [Menu], tables: TableSet) -> i128 {
  claim result == least_cycles(menus, tables)

  var total: i128 = 0
  for menu in menus {
    total += i128(menu.need.calls) * quickest(menu, tables).cycles
  }

  total
}

// Among offers that are equally quick, it returns the first.
fn quickest(menu: Menu, tables: TableSet) -> read Offer {
  claim menu.offers.has(result) and tables.has_all(result.tables)
  claim every offer in menu.offers {
    if tables.has_all(offer.tables) { result.cycles <= offer.cycles }
  }

  var best = 0
  for at, offer in menu.offers {
    if tables.has_all(offer.tables) and offer.cycles < menu.offers[best].cycles { best = at }
  }

  menu.offers[best]
}

spec fn least_cycles(menus: [Menu], tables: TableSet) -> Int {
  menus.sum(menu => menu.need.calls * quickest(menu, tables).cycles)
}

proof fn none_is_quicker(menus: [Menu], tables: TableSet, choices: [Offer]) {
  claim if choices.size == menus.size and every at, choice in choices {
    menus[at].offers.has(choice) and tables.has_all(choice.tables)
  } {
    least_cycles(menus, tables) <= total_cycles(choices)
  }
}
