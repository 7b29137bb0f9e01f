// Chooses an offer for each need, so that the whole is as quick as the spare memory allows.
//
// Needs only affect each other through the tables that they share. Once the set of tables is fixed,
// each simply takes its quickest offer within that set. So the search is over sets of tables, and
// its time grows only in step with the number of needs. It's made once, for all sizes of memory.
import ./image { ImageRefusal, fewer_tables_fit, has_image, image_fits, image_holds_tables }
import ./offers { Measurements, Menu, Need, Offer, Prices, has_offer_as_good }
import ./tables { Table, TableSet }
import ./unions { Unions, is_closed }

// Has the offers for each need, and the sets of tables that are worth having, so that trying
// another size of memory measures and searches nothing again.
pub type Planner {
  pub readonly menus: List<Menu>,
  rungs: List<Rung>,   // Every set that some combination of offers takes.
  ladder: List<Rung>,  // Those that can win when only the tables' bytes count.
}
  claim are_rungs(@rungs, @menus)
  claim is_ladder(@ladder, @menus) and is_taken_from(@ladder, @rungs)

pub Planner is Equal

// A set of tables, with its size and the cycles of the quickest plan that it allows.
data Rung { tables: TableSet, bytes: Int, cycles: i128 }

spec fn Rung.is_priced(self, menus: [Menu]) -> Bool {
  @bytes == @tables.bytes() and @cycles == least_cycles(menus, @tables)
}

// The order in which ties are settled.
spec fn Rung.is_no_later_than(self, other: Rung) -> Bool {
  (@bytes, @cycles, @tables.bits) <= (other.bytes, other.cycles, other.tables.bits)
}

spec fn is_in_order(rungs: [Rung]) -> Bool {
  every j in 0..rungs.size {
    every i in 0..j { rungs[i].is_no_later_than(rungs[j]) }
  }
}

// Every set of tables has a part that's among the rungs, and is just as quick.
spec fn are_rungs(rungs: [Rung], menus: [Menu]) -> Bool {
  is_in_order(rungs)
    and every rung in rungs { rung.is_priced(menus) }
    and every tables: TableSet { has_part_of(rungs, tables, least_cycles(menus, tables)) }
}

spec fn has_part_of(rungs: [Rung], tables: TableSet, cycles: Int) -> Bool {
  any rung in rungs { tables.has_all(rung.tables) and rung.cycles <= cycles }
}

// Each of a ladder's rungs is the first of these to be so quick.
spec fn is_taken_from(ladder: [Rung], rungs: [Rung]) -> Bool {
  every rung in ladder {
    rungs.has(rung) and every other in rungs {
      if other.cycles <= rung.cycles { rung.is_no_later_than(other) }
    }
  }
}

// Each rung is quicker than those below it, and every set of tables is matched by one.
spec fn is_ladder(ladder: [Rung], menus: [Menu]) -> Bool {
  ladder.size > 0
    and ladder[0].bytes == 0
    and every rung in ladder { rung.is_priced(menus) }
    and is_climbing(ladder)
    and every tables: TableSet {
      is_matched(ladder, tables.bytes(), least_cycles(menus, tables))
    }
}

spec fn is_climbing(ladder: [Rung]) -> Bool {
  every j in 0..ladder.size {
    every i in 0..j {
      ladder[i].bytes <= ladder[j].bytes and ladder[i].cycles > ladder[j].cycles
    }
  }
}

spec fn is_matched(rungs: [Rung], bytes: Int, cycles: Int) -> Bool {
  any rung in rungs { rung.bytes <= bytes and rung.cycles <= cycles }
}

pub type Plan {
  pub readonly choices: List<Offer>,  // One for each need, in the same order.
  pub readonly tables: TableSet,
  pub readonly cycles: i128,       // For all of the needs' calls, if each is as slow as its price.
  pub readonly spare_bytes: Size,  // The memory that it was planned for.
}
  claim every choice in @choices { @tables.has_all(choice.tables) }
  claim @cycles == total_cycles(@choices)

// A line for the totals, and then one for each table and each need.
Plan is Shown {
  fn text(self) -> Text {
    var text = "at most {@cycles} cycles, with {@tables.bytes()} bytes of tables"
    for table in @tables.list() { text.add("\n  {table.name}: {table.bytes()} bytes") }
    for choice in @choices { text.add("\n  {choice.need.operation}: {choice}") }
    text
  }
}

pub spec fn total_cycles(choices: [Offer]) -> Int {
  choices.sum(choice => choice.need.calls * choice.cycles)
}

pub fn Planner.new(needs: [Need], prices: Prices = Prices {}) -> Planner {
  claim result.menus.size == needs.size
  claim every at, menu in result.menus {
    menu.need == needs[at] and every offer in menu.offers { offer.prices == prices }
  }

  var measurements = Measurements.new(), menus = List<Menu>()
  for need in needs { menus.push(Menu.new(need, prices, edit measurements)) }
  rungs = rungs_for(menus)
  ladder = keep_quicker(rungs)
  proof ladder_is_whole(ladder, rungs, menus)
  Planner { menus, rungs, ladder }
}

// Whether there's one of each need's offers, in order, and a set has all of their tables.
pub spec fn Planner.is_combination(self, choices: [Offer], tables: TableSet) -> Bool {
  choices.size == @menus.size and every at, choice in choices {
    @menus[at].offers.has(choice) and tables.has_all(choice.tables)
  }
}

// Returns the quickest plan that fits, and among those, one with the fewest bytes.
pub fn Planner.plan(self, spare_bytes: Size) -> Plan {
  claim @is_combination(result.choices, result.tables) and result.tables.bytes() <= spare_bytes
  claim result.spare_bytes == spare_bytes
  claim every tables: TableSet {
    every choices: List<Offer> {
      if @is_combination(choices, tables) and tables.bytes() <= spare_bytes {
        (result.cycles, result.tables.bytes()) <= (total_cycles(choices), tables.bytes())
      }
    }
  }

  claim every tables: TableSet {
    if tables.bytes() <= spare_bytes { result.cycles <= least_cycles(@menus, tables) }
  }

  @plan_with(@ladder[@ladder.partition_point(rung => rung.bytes <= spare_bytes) - 1], spare_bytes)
}

// Returns the quickest plan whose image fits the spare memory that begins at `start`, and among
// those, one with the fewest bytes of tables. It fails only if `start` isn't an address.
pub fn Planner.plan_at(self, spare_bytes: Size, start: Int) -> Plan fails ImageRefusal {
  claim if 0 <= start <= 65_535 { succeeds } else { fails :outside_addresses }
  claim if succeeds {
    @is_combination(result.choices, result.tables) and result.spare_bytes == spare_bytes
  }

  claim if succeeds {
    has_image(result.tables, start, spare_bytes) and result.tables.bytes() <= spare_bytes
  }

  claim if succeeds {
    every tables: TableSet {
      every choices: List<Offer> {
        if @is_combination(choices, tables) and has_image(tables, start, spare_bytes) {
          (result.cycles, result.tables.bytes()) <= (total_cycles(choices), tables.bytes())
        }
      }
    }
  }

  claim if succeeds {
    every tables: TableSet {
      if has_image(tables, start, spare_bytes) { result.cycles <= least_cycles(@menus, tables) }
    }
  }

  claim if has_image(@plan(spare_bytes).tables, start, spare_bytes) {
    succeeds and result == @plan(spare_bytes)
  }

  claim never panics
  claim terminates

  address = u16.of(start) else fail :outside_addresses

  // The ladder won't do, as a set that's both larger and slower may still have a smaller image.
  fitting = @rungs.filter(rung => image_fits(rung.tables, address, spare_bytes))
  ladder = keep_quicker(fitting)
  prove every tables: TableSet {
    if has_image(tables, start, spare_bytes) {
      is_matched(fitting, tables.bytes(), least_cycles(@menus, tables))
    }
  } by {
    part_fits_too(@rungs, fitting, @menus, tables, start, spare_bytes)
  }

  // The empty set always fits, so there's a last rung.
  prove has_image(TableSet {}, start, spare_bytes)
  best = ladder[ladder.size - 1]
  prove fitting.has(best) and @rungs.has(best) and has_image(best.tables, start, spare_bytes)
  prove every rung in fitting { (best.cycles, best.bytes) <= (rung.cycles, rung.bytes) }
  proof image_holds_tables(best.tables, start, spare_bytes)
  @plan_with(best, spare_bytes)
}

fn Planner.plan_with(self, rung: Rung, spare_bytes: Size) -> Plan {
  proved require rung.is_priced(@menus)

  choices = @menus.map(menu => quickest(menu, rung.tables))
  prove every other: TableSet {
    every others: List<Offer> {
      if @is_combination(others, other) { least_cycles(@menus, other) <= total_cycles(others) }
    }
  } by {
    none_is_quicker(@menus, other, others)
  }

  Plan { choices, tables: rung.tables, cycles: rung.cycles, spare_bytes }
}

// Declaring operands unsigned never gives a slower plan than declaring them signed and a bit wider.
pub proof fn Planner.is_never_slower_than(
  self,
  signed: Planner,
  prices: Prices,
  spare_bytes: Size,
) {
  require @is_unsigned_form_of(signed, prices)
  claim @plan(spare_bytes).cycles <= signed.plan(spare_bytes).cycles

  @is_as_quick_with(signed.plan(spare_bytes), signed, prices)
}

// Nor does it when both are planned for an address.
pub proof fn Planner.is_never_slower_at(
  self,
  signed: Planner,
  prices: Prices,
  spare_bytes: Size,
  start: u16,
) {
  require @is_unsigned_form_of(signed, prices)
  claim @plan_at(spare_bytes, start).cycles <= signed.plan_at(spare_bytes, start).cycles

  @is_as_quick_with(signed.plan_at(spare_bytes, start), signed, prices)
}

// The other planner's tables would serve this one's needs at least as quickly.
proof fn Planner.is_as_quick_with(self, rival: Plan, signed: Planner, prices: Prices) {
  require @is_unsigned_form_of(signed, prices), signed.is_combination(rival.choices, rival.tables)
  claim least_cycles(@menus, rival.tables) <= rival.cycles

  prove every at, menu in @menus {
    quickest(menu, rival.tables).cycles <= rival.choices[at].cycles
      and menu.need.calls == rival.choices[at].need.calls
  } by {
    prove signed.menus[at].offers.has(rival.choices[at])
    prove rival.tables.has_all(rival.choices[at].tables)
    has_offer_as_good(menu, rival.choices[at])
  }

  each_is_as_quick(@menus, rival.tables, rival.choices)
}

pub spec fn Planner.is_unsigned_form_of(self, signed: Planner, prices: Prices) -> Bool {
  @menus.size == signed.menus.size
    and @is_priced_at(prices)
    and signed.is_priced_at(prices)
    and every at, menu in @menus { menu.need.is_unsigned_form_of(signed.menus[at].need) }
}

pub spec fn Planner.is_priced_at(self, prices: Prices) -> Bool {
  every menu in @menus {
    every offer in menu.offers { offer.prices == prices }
  }
}

// Returns the sets from the smallest up. Of two that are as large, the quicker comes first, or else
// the one with the lower bits.
fn rungs_for(menus: [Menu]) -> List<Rung> {
  claim are_rungs(result, menus)

  unions = unions_of_offers(menus)
  var rungs = unions.map(tables => {
    Rung { tables, bytes: tables.bytes(), cycles: cycles_with(menus, tables) }
  })

  prove every tables: TableSet { has_part_of(rungs, tables, least_cycles(menus, tables)) } by {
    used_is_as_good(menus, unions, tables)
  }

  rungs.sort_by(rung => (rung.bytes, rung.cycles, rung.tables.bits))
  rungs
}

// Keeps each rung that's quicker than all of those before it.
fn keep_quicker(rungs: [Rung]) -> List<Rung> {
  proved require is_in_order(rungs)
  claim is_climbing(result) and is_taken_from(result, rungs)
  claim every rung in rungs { is_matched(result, rung.bytes, rung.cycles) }

  var ladder = List<Rung>()
  for rung in rungs {
    if ladder.last() is some(below) and below.cycles <= rung.cycles { continue }
    ladder.push(rung)
  }

  ladder
}

proof fn ladder_is_whole(ladder: [Rung], rungs: [Rung], menus: [Menu]) {
  require are_rungs(rungs, menus), is_climbing(ladder), is_taken_from(ladder, rungs)
  require every rung in rungs { is_matched(ladder, rung.bytes, rung.cycles) }
  claim is_ladder(ladder, menus)

  prove every tables: TableSet {
    is_matched(ladder, tables.bytes(), least_cycles(menus, tables))
  } by {
    prove every rung in rungs {
      if tables.has_all(rung.tables) { rung.bytes <= tables.bytes() }
    } by {
      part_is_smaller(rung.tables, tables)
    }
  }

  prove is_matched(ladder, TableSet {}.bytes(), least_cycles(menus, TableSet {}))
}

// A set that has an image has a part among the rungs, and that part has an image too.
proof fn part_fits_too(
  rungs: [Rung],
  fitting: [Rung],
  menus: [Menu],
  tables: TableSet,
  start: Int,
  spare_bytes: Int,
) {
  require are_rungs(rungs, menus), has_image(tables, start, spare_bytes)
  require every rung in rungs {
    if has_image(rung.tables, start, spare_bytes) { fitting.has(rung) }
  }

  claim is_matched(fitting, tables.bytes(), least_cycles(menus, tables))

  prove every rung in rungs {
    if tables.has_all(rung.tables) { fitting.has(rung) and rung.bytes <= tables.bytes() }
  } by {
    part_is_smaller(rung.tables, tables)
    fewer_tables_fit(rung.tables, tables, start, spare_bytes)
  }
}

proof fn part_is_smaller(part: TableSet, tables: TableSet) {
  require tables.has_all(part)
  claim part.bytes() <= tables.bytes()
}

// Any other set has a table that no offer can use, and is just as quick without it. That leaves a
// few hundred sets at most.
fn unions_of_offers(menus: [Menu]) -> List<TableSet> {
  claim has_every_union(result, menus)

  var unions = Unions.new()
  for menu in menus {
    for position, offer in menu.offers {
      invariant every other in menu.offers[..position] { unions.sets.has(other.tables) }

      unions.add(offer.tables)
    }
  }

  unions.sets
}

spec fn has_every_union(sets: [TableSet], menus: [Menu]) -> Bool {
  is_closed(sets) and every menu in menus {
    every offer in menu.offers { sets.has(offer.tables) }
  }
}

// The tables that the quickest offers within a set really use.
spec fn used(menus: [Menu], tables: TableSet) -> TableSet {
  claim tables.has_all(result)
  claim every menu in menus { result.has_all(quickest(menu, tables).tables) }

  last = menus.last() else return TableSet {}
  used(menus[..menus.size - 1], tables).union(quickest(last, tables).tables)
}

proof fn used_is_listed(menus: [Menu], sets: [TableSet], tables: TableSet) {
  require has_every_union(sets, menus)
  claim sets.has(used(menus, tables))

  if menus.size > 0 { used_is_listed(menus[..menus.size - 1], sets, tables) }
}

proof fn used_is_as_good(menus: [Menu], sets: [TableSet], tables: TableSet) {
  require has_every_union(sets, menus)

  spec fewer = used(menus, tables)
  claim sets.has(fewer) and tables.has_all(fewer)
  claim least_cycles(menus, fewer) <= least_cycles(menus, tables)

  used_is_listed(menus, sets, tables)
  prove every menu in menus {
    quickest(menu, fewer).cycles <= quickest(menu, tables).cycles
  }
}

fn cycles_with(menus: [Menu], tables: TableSet) -> i128 {
  claim result == least_cycles(menus, tables)

  var total: i128 = 0
  for at, menu in menus {
    invariant 0 <= total <= at << 64

    total += i128(menu.need.calls) * quickest(menu, tables).cycles
  }

  total
}

// Among offers that are equally quick, it returns the first.
fn quickest(menu: Menu, tables: TableSet) -> read Offer {
  claim menu.offers.has(result) and tables.has_all(result.tables)
  claim every offer in menu.offers {
    if tables.has_all(offer.tables) { result.cycles <= offer.cycles }
  }

  var best = 0
  for at, offer in menu.offers {
    if tables.has_all(offer.tables) and offer.cycles < menu.offers[best].cycles { best = at }
  }

  menu.offers[best]
}

spec fn least_cycles(menus: [Menu], tables: TableSet) -> Int {
  menus.sum(menu => menu.need.calls * quickest(menu, tables).cycles)
}

proof fn none_is_quicker(menus: [Menu], tables: TableSet, choices: [Offer]) {
  claim if choices.size == menus.size and every at, choice in choices {
    menus[at].offers.has(choice) and tables.has_all(choice.tables)
  } {
    least_cycles(menus, tables) <= total_cycles(choices)
  }
}

proof fn each_is_as_quick(menus: [Menu], tables: TableSet, choices: [Offer]) {
  require choices.size == menus.size
  require every at, menu in menus {
    quickest(menu, tables).cycles <= choices[at].cycles
      and menu.need.calls == choices[at].need.calls
  }

  claim least_cycles(menus, tables) <= total_cycles(choices)
}
