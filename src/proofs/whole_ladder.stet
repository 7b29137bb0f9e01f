// Why the ladder is whole: no set of tables, and so no combination of offers, beats all of its
// rungs.
part of planner

spec fn Rung.is_priced(self, menus: [Menu]) -> Bool {
  @bytes == @tables.bytes() and @cycles == least_cycles(menus, @tables)
}

// The order in which ties are settled.
spec fn Rung.is_no_later_than(self, other: Rung) -> Bool {
  (@bytes, @cycles, @tables.bits) <= (other.bytes, other.cycles, other.tables.bits)
}

spec fn is_in_order(rungs: [Rung]) -> Bool {
  every j in 0..rungs.size {
    every i in 0..j { rungs[i].is_no_later_than(rungs[j]) }
  }
}

// Every set of tables has a part that's among the rungs, and is just as quick.
spec fn are_rungs(rungs: [Rung], menus: [Menu]) -> Bool {
  is_in_order(rungs)
    and every rung in rungs { rung.is_priced(menus) }
    and every tables: TableSet { has_part_of(rungs, tables, least_cycles(menus, tables)) }
}

spec fn has_part_of(rungs: [Rung], tables: TableSet, cycles: Int) -> Bool {
  any rung in rungs { tables.has_all(rung.tables) and rung.cycles <= cycles }
}

// Each of a ladder's rungs is the first of these to be so quick.
spec fn is_taken_from(ladder: [Rung], rungs: [Rung]) -> Bool {
  every rung in ladder {
    rungs.has(rung) and every other in rungs {
      if other.cycles <= rung.cycles { rung.is_no_later_than(other) }
    }
  }
}

// Each rung is quicker than those below it, and every set of tables is matched by one.
spec fn is_ladder(ladder: [Rung], menus: [Menu]) -> Bool {
  ladder.size > 0
    and ladder[0].bytes == 0
    and every rung in ladder { rung.is_priced(menus) }
    and is_climbing(ladder)
    and every tables: TableSet {
      is_matched(ladder, tables.bytes(), least_cycles(menus, tables))
    }
}

spec fn is_climbing(ladder: [Rung]) -> Bool {
  every j in 0..ladder.size {
    every i in 0..j {
      ladder[i].bytes <= ladder[j].bytes and ladder[i].cycles > ladder[j].cycles
    }
  }
}

spec fn is_matched(rungs: [Rung], bytes: Int, cycles: Int) -> Bool {
  any rung in rungs { rung.bytes <= bytes and rung.cycles <= cycles }
}

spec fn has_every_union(sets: [TableSet], menus: [Menu]) -> Bool {
  is_closed(sets) and every menu in menus {
    every offer in menu.offers { sets.has(offer.tables) }
  }
}

// The tables that the quickest offers within a set really use.
spec fn used(menus: [Menu], tables: TableSet) -> TableSet {
  claim tables.has_all(result)
  claim every menu in menus { result.has_all(quickest(menu, tables).tables) }

  last = menus.last() else return TableSet {}
  used(menus[..menus.size - 1], tables).union(quickest(last, tables).tables)
}

proof fn used_is_listed(menus: [Menu], sets: [TableSet], tables: TableSet) {
  require has_every_union(sets, menus)
  claim sets.has(used(menus, tables))

  if menus.size > 0 { used_is_listed(menus[..menus.size - 1], sets, tables) }
}

proof fn used_is_as_good(menus: [Menu], sets: [TableSet], tables: TableSet) {
  require has_every_union(sets, menus)

  spec fewer = used(menus, tables)
  claim sets.has(fewer) and tables.has_all(fewer)
  claim least_cycles(menus, fewer) <= least_cycles(menus, tables)

  used_is_listed(menus, sets, tables)
  prove every menu in menus {
    quickest(menu, fewer).cycles <= quickest(menu, tables).cycles
  }
}

proof fn ladder_is_whole(ladder: [Rung], rungs: [Rung], menus: [Menu]) {
  require are_rungs(rungs, menus), is_climbing(ladder), is_taken_from(ladder, rungs)
  require every rung in rungs { is_matched(ladder, rung.bytes, rung.cycles) }
  claim is_ladder(ladder, menus)

  prove every tables: TableSet {
    is_matched(ladder, tables.bytes(), least_cycles(menus, tables))
  } by {
    prove every rung in rungs {
      if tables.has_all(rung.tables) { rung.bytes <= tables.bytes() }
    } by {
      part_is_smaller(rung.tables, tables)
    }
  }

  prove is_matched(ladder, TableSet {}.bytes(), least_cycles(menus, TableSet {}))
}

proof fn part_is_smaller(part: TableSet, tables: TableSet) {
  require tables.has_all(part)
  claim part.bytes() <= tables.bytes()
}

proof fn none_is_quicker(menus: [Menu], tables: TableSet, choices: [Offer]) {
  claim if choices.size == menus.size and every at, choice in choices {
    menus[at].offers.has(choice) and tables.has_all(choice.tables)
  } {
    least_cycles(menus, tables) <= total_cycles(choices)
  }
}
