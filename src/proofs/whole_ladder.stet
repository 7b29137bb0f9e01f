// Why the ladder is whole: no set of tables, and so no combination of offers, beats all of its
// rungs.
part of planner

spec fn Candidate.is_priced(self, menus: [Menu]) -> Bool {
  @bytes == @tables.bytes() and @cycles == least_cycles(menus, @tables)
}

// The order in which ties are settled.
spec fn Candidate.is_no_later_than(self, other: Candidate) -> Bool {
  (@bytes, @cycles, @tables.bits) <= (other.bytes, other.cycles, other.tables.bits)
}

spec fn is_in_order(candidates: [Candidate]) -> Bool {
  every j in 0..candidates.size {
    every i in 0..j { candidates[i].is_no_later_than(candidates[j]) }
  }
}

// Every set of tables has a part that's among the candidates, and is just as quick.
spec fn are_candidates(candidates: [Candidate], menus: [Menu]) -> Bool {
  is_in_order(candidates)
    and every candidate in candidates { candidate.is_priced(menus) }
    and every tables: TableSet { has_part_of(candidates, tables, least_cycles(menus, tables)) }
}

spec fn has_part_of(candidates: [Candidate], tables: TableSet, cycles: Int) -> Bool {
  any candidate in candidates {
    tables.has_all(candidate.tables) and candidate.cycles <= cycles
  }
}

// Each of a ladder's rungs is the first candidate to be so quick.
spec fn is_taken_from(ladder: [Candidate], candidates: [Candidate]) -> Bool {
  every rung in ladder {
    candidates.has(rung) and every other in candidates {
      if other.cycles <= rung.cycles { rung.is_no_later_than(other) }
    }
  }
}

// Each rung is quicker than those below it, and every set of tables is matched by one.
spec fn is_ladder(ladder: [Candidate], menus: [Menu]) -> Bool {
  ladder.size > 0
    and ladder[0].bytes == 0
    and every rung in ladder { rung.is_priced(menus) }
    and is_climbing(ladder)
    and every tables: TableSet {
      is_matched(ladder, tables.bytes(), least_cycles(menus, tables))
    }
}

spec fn is_climbing(ladder: [Candidate]) -> Bool {
  every j in 0..ladder.size {
    every i in 0..j {
      ladder[i].bytes <= ladder[j].bytes and ladder[i].cycles > ladder[j].cycles
    }
  }
}

spec fn is_matched(candidates: [Candidate], bytes: Int, cycles: Int) -> Bool {
  any candidate in candidates { candidate.bytes <= bytes and candidate.cycles <= cycles }
}

spec fn has_every_union(sets: [TableSet], menus: [Menu]) -> Bool {
  is_closed(sets) and every menu in menus {
    every offer in menu.offers { sets.has(offer.tables) }
  }
}

// The tables that the quickest offers within a set really use.
spec fn used(menus: [Menu], tables: TableSet) -> TableSet {
  claim tables.has_all(result)
  claim every menu in menus { result.has_all(quickest(menu, tables).tables) }

  last = menus.last() else return TableSet {}
  used(menus[..menus.size - 1], tables).union(quickest(last, tables).tables)
}

proof fn used_is_listed(menus: [Menu], sets: [TableSet], tables: TableSet) {
  require has_every_union(sets, menus)
  claim sets.has(used(menus, tables))

  if menus.size > 0 { used_is_listed(menus[..menus.size - 1], sets, tables) }
}

proof fn used_is_as_good(menus: [Menu], sets: [TableSet], tables: TableSet) {
  require has_every_union(sets, menus)

  spec fewer = used(menus, tables)
  claim sets.has(fewer) and tables.has_all(fewer)
  claim least_cycles(menus, fewer) <= least_cycles(menus, tables)

  used_is_listed(menus, sets, tables)
  prove every menu in menus {
    quickest(menu, fewer).cycles <= quickest(menu, tables).cycles
  }
}

proof fn ladder_is_whole(ladder: [Candidate], candidates: [Candidate], menus: [Menu]) {
  require are_candidates(candidates, menus), is_climbing(ladder), is_taken_from(ladder, candidates)
  require every candidate in candidates { is_matched(ladder, candidate.bytes, candidate.cycles) }
  claim is_ladder(ladder, menus)

  prove every tables: TableSet {
    is_matched(ladder, tables.bytes(), least_cycles(menus, tables))
  } by {
    prove every candidate in candidates {
      if tables.has_all(candidate.tables) { candidate.bytes <= tables.bytes() }
    } by {
      part_is_smaller(candidate.tables, tables)
    }
  }

  prove is_matched(ladder, TableSet {}.bytes(), least_cycles(menus, TableSet {}))
}

proof fn part_is_smaller(part: TableSet, tables: TableSet) {
  require tables.has_all(part)
  claim part.bytes() <= tables.bytes()
}

proof fn none_is_quicker(menus: [Menu], tables: TableSet, choices: [Offer]) {
  claim if choices.size == menus.size and every at, choice in choices {
    menus[at].offers.has(choice) and tables.has_all(choice.tables)
  } {
    least_cycles(menus, tables) <= total_cycles(choices)
  }
}
