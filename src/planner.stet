// Chooses an offer for each need, so that the whole is as quick as the spare memory allows.
//
// Needs only affect each other through the tables that they share. Once the set of tables is fixed,
// each simply takes its quickest offer within that set. So the search is over sets of tables, and
// its time grows only in step with the number of needs.
part proofs/whole_ladder, proofs/best_at_address, proofs/unsigned_plans

import ./image { ImageRefusal, fewer_tables_fit, has_image, image_fits, image_holds_tables }
import ./offers { Measurements, Menu, Need, Offer, Prices, has_offer_as_good }
import ./tables { Table, TableSet }
import ./unions { Unions, is_closed }

// Measures every offer and prices every candidate once, for all sizes of memory. After that, `plan`
// looks a size up on the ladder, and `plan_at` takes one pass over the candidates.
pub type Planner {
  pub readonly menus: List<Menu>,

  // Every set of tables that some combination of offers takes, from the smallest up.
  candidates: List<Candidate>,

  // Its rungs are the candidates that can win when only the tables' bytes count.
  ladder: List<Candidate>,
}
  claim are_candidates(@candidates, @menus)
  claim is_ladder(@ladder, @menus) and is_taken_from(@ladder, @candidates)

pub Planner is Equal

// A set of tables, with its size and the cycles of the quickest plan that it allows.
data Candidate { tables: TableSet, bytes: Int, cycles: i128 }

pub type Plan {
  pub readonly choices: List<Offer>,  // One for each need, in the same order.
  pub readonly tables: TableSet,
  pub readonly cycles: i128,       // For all of the needs' calls, if each is as slow as its price.
  pub readonly spare_bytes: Size,  // The memory that it was planned for.
}
  claim every choice in @choices { @tables.has_all(choice.tables) }
  claim @cycles == total_cycles(@choices)

// A line for the totals, and then one for each table and each need.
Plan is Shown {
  fn text(self) -> Text {
    var text = "at most {@cycles} cycles, with {@tables.bytes()} bytes of tables"
    for table in @tables.list() { text.add("\n  {table.name}: {table.bytes()} bytes") }
    for choice in @choices { text.add("\n  {choice.need.operation}: {choice}") }
    text
  }
}

pub fn Planner.new(needs: [Need], prices: Prices = Prices {}) -> Planner {
  claim result.menus.size == needs.size
  claim every at, menu in result.menus {
    menu.need == needs[at] and every offer in menu.offers { offer.prices == prices }
  }

  var measurements = Measurements.new(), menus = List<Menu>()
  for need in needs { menus.push(Menu.new(need, prices, edit measurements)) }
  candidates = candidates_for(menus)
  ladder = ladder_from(candidates)
  proof ladder_is_whole(ladder, candidates, menus)
  Planner { menus, candidates, ladder }
}

// Returns the quickest plan that fits, and among those, one with the fewest bytes.
pub fn Planner.plan(self, spare_bytes: Size) -> Plan {
  claim @is_combination(result.choices, result.tables) and result.tables.bytes() <= spare_bytes
  claim result.spare_bytes == spare_bytes
  claim every tables: TableSet {
    every choices: List<Offer> {
      if @is_combination(choices, tables) and tables.bytes() <= spare_bytes {
        (result.cycles, result.tables.bytes()) <= (total_cycles(choices), tables.bytes())
      }
    }
  }

  claim every tables: TableSet {
    if tables.bytes() <= spare_bytes { result.cycles <= least_cycles(@menus, tables) }
  }

  @plan_with(@ladder[@ladder.partition_point(rung => rung.bytes <= spare_bytes) - 1], spare_bytes)
}

// Returns the quickest plan whose image fits the spare memory that begins at `start`, and among
// those, one with the fewest bytes of tables. It fails only if `start` isn't an address.
pub fn Planner.plan_at(self, spare_bytes: Size, start: Int) -> Plan fails ImageRefusal {
  claim if 0 <= start <= 65_535 { succeeds } else { fails :outside_addresses }
  claim if succeeds {
    @is_combination(result.choices, result.tables) and result.spare_bytes == spare_bytes
  }

  claim if succeeds {
    has_image(result.tables, start, spare_bytes) and result.tables.bytes() <= spare_bytes
  }

  claim if succeeds {
    every tables: TableSet {
      every choices: List<Offer> {
        if @is_combination(choices, tables) and has_image(tables, start, spare_bytes) {
          (result.cycles, result.tables.bytes()) <= (total_cycles(choices), tables.bytes())
        }
      }
    }
  }

  claim if succeeds {
    every tables: TableSet {
      if has_image(tables, start, spare_bytes) { result.cycles <= least_cycles(@menus, tables) }
    }
  }

  claim if has_image(@plan(spare_bytes).tables, start, spare_bytes) {
    succeeds and result == @plan(spare_bytes)
  }

  claim never panics
  claim terminates

  address = u16.of(start) else fail :outside_addresses
  best = @quickest_at(address, spare_bytes)
  proof best_at_address(self, best, start, spare_bytes)
  @plan_with(best, spare_bytes)
}

// The ladder won't do here, as a set that's both larger and slower may still have a smaller image.
// Among candidates that are equally quick, it returns the first.
fn Planner.quickest_at(self, start: u16, spare_bytes: Size) -> Candidate {
  claim result.is_best_of(@candidates, start, spare_bytes) and @candidates.has(result)

  var best = @ladder[0]  // It has no tables, so it fits anywhere.
  for at, candidate in @candidates {
    invariant best.is_best_of(@candidates[..at], start, spare_bytes) and @candidates.has(best)
    invariant every later in @candidates[at..] { best.is_no_later_than(later) }

    if candidate.cycles < best.cycles and image_fits(candidate.tables, start, spare_bytes) {
      best = candidate
    }
  }

  best
}

fn Planner.plan_with(self, candidate: Candidate, spare_bytes: Size) -> Plan {
  proved require candidate.is_priced(@menus)

  choices = @menus.map(menu => quickest(menu, candidate.tables))

  // So the best set of tables gives the best combination of offers, as `plan` and `plan_at` claim.
  prove every other: TableSet {
    every others: List<Offer> {
      if @is_combination(others, other) { least_cycles(@menus, other) <= total_cycles(others) }
    }
  } by {
    none_is_quicker(@menus, other, others)
  }

  Plan { choices, tables: candidate.tables, cycles: candidate.cycles, spare_bytes }
}

// Returns the sets from the smallest up. Of two that are as large, the quicker comes first, or else
// the one with the lower bits.
fn candidates_for(menus: [Menu]) -> List<Candidate> {
  claim are_candidates(result, menus)

  unions = unions_of_offers(menus)
  var candidates = unions.map(tables => {
    Candidate { tables, bytes: tables.bytes(), cycles: cycles_with(menus, tables) }
  })

  prove every tables: TableSet { has_part_of(candidates, tables, least_cycles(menus, tables)) } by {
    used_is_as_good(menus, unions, tables)
  }

  candidates.sort_by(candidate => (candidate.bytes, candidate.cycles, candidate.tables.bits))
  candidates
}

// Keeps each candidate that's quicker than all of those before it.
fn ladder_from(candidates: [Candidate]) -> List<Candidate> {
  proved require is_in_order(candidates)
  claim is_climbing(result) and is_taken_from(result, candidates)
  claim every candidate in candidates { is_matched(result, candidate.bytes, candidate.cycles) }

  var ladder = List<Candidate>()
  for candidate in candidates {
    if ladder.last() is some(below) and below.cycles <= candidate.cycles { continue }
    ladder.push(candidate)
  }

  ladder
}

// Any other set has a table that no offer can use, and is just as quick without it. That leaves a
// few hundred sets at most.
fn unions_of_offers(menus: [Menu]) -> List<TableSet> {
  claim has_every_union(result, menus)

  var unions = Unions.new()
  for menu in menus {
    for position, offer in menu.offers {
      invariant every other in menu.offers[..position] { unions.sets.has(other.tables) }

      unions.add(offer.tables)
    }
  }

  unions.sets
}

fn cycles_with(menus: [Menu], tables: TableSet) -> i128 {
  claim result == least_cycles(menus, tables)

  var total: i128 = 0
  for at, menu in menus {
    invariant 0 <= total <= at << 64

    total += i128(menu.need.calls) * quickest(menu, tables).cycles
  }

  total
}

// Among offers that are equally quick, it returns the first.
fn quickest(menu: Menu, tables: TableSet) -> read Offer {
  claim menu.offers.has(result) and tables.has_all(result.tables)
  claim every offer in menu.offers {
    if tables.has_all(offer.tables) { result.cycles <= offer.cycles }
  }

  var best = 0
  for at, offer in menu.offers {
    if tables.has_all(offer.tables) and offer.cycles < menu.offers[best].cycles { best = at }
  }

  menu.offers[best]
}

// The rest is for claims, including a caller's own.

// Whether there's one of each need's offers, in order, and a set has all of their tables.
pub spec fn Planner.is_combination(self, choices: [Offer], tables: TableSet) -> Bool {
  choices.size == @menus.size and every at, choice in choices {
    @menus[at].offers.has(choice) and tables.has_all(choice.tables)
  }
}

pub spec fn total_cycles(choices: [Offer]) -> Int {
  choices.sum(choice => choice.need.calls * choice.cycles)
}

spec fn least_cycles(menus: [Menu], tables: TableSet) -> Int {
  menus.sum(menu => menu.need.calls * quickest(menu, tables).cycles)
}

// Declaring operands unsigned never gives a slower plan than declaring them signed and a bit wider.
pub proof fn Planner.is_never_slower_than(
  self,
  signed: Planner,
  prices: Prices,
  spare_bytes: Size,
) {
  require @is_unsigned_form_of(signed, prices)
  claim @plan(spare_bytes).cycles <= signed.plan(spare_bytes).cycles

  @is_as_quick_with(signed.plan(spare_bytes), signed, prices)
}

// Nor does it when both are planned for an address.
pub proof fn Planner.is_never_slower_at(
  self,
  signed: Planner,
  prices: Prices,
  spare_bytes: Size,
  start: u16,
) {
  require @is_unsigned_form_of(signed, prices)
  claim @plan_at(spare_bytes, start).cycles <= signed.plan_at(spare_bytes, start).cycles

  @is_as_quick_with(signed.plan_at(spare_bytes, start), signed, prices)
}

pub spec fn Planner.is_unsigned_form_of(self, signed: Planner, prices: Prices) -> Bool {
  @menus.size == signed.menus.size
    and @is_priced_at(prices)
    and signed.is_priced_at(prices)
    and every at, menu in @menus { menu.need.is_unsigned_form_of(signed.menus[at].need) }
}

pub spec fn Planner.is_priced_at(self, prices: Prices) -> Bool {
  every menu in @menus {
    every offer in menu.offers { offer.prices == prices }
  }
}
