// Why no combination of offers whose image fits at an address beats the plan for that address.
part of planner

// Whether a candidate has an image, and beats each of some others that has one, or wins their tie.
spec fn Candidate.is_best_of(self, others: [Candidate], start: Int, spare_bytes: Int) -> Bool {
  has_image(@tables, start, spare_bytes) and every other in others {
    if has_image(other.tables, start, spare_bytes) {
      @cycles < other.cycles or (@cycles == other.cycles and @is_no_later_than(other))
    }
  }
}

proof fn best_at_address(planner: Planner, best: Candidate, start: Int, spare_bytes: Int) {
  require best.is_best_of(planner.candidates, start, spare_bytes), planner.candidates.has(best)
  claim best.tables.bytes() <= spare_bytes
  claim every tables: TableSet {
    if has_image(tables, start, spare_bytes) {
      (best.cycles, best.bytes) <= (least_cycles(planner.menus, tables), tables.bytes())
    }
  } by {
    part_fits_too(planner.candidates, tables, start, spare_bytes)
  }

  image_holds_tables(best.tables, start, spare_bytes)
}

// Every set has a part among the candidates that's just as quick. That part is no larger, and has
// an image wherever the set does.
proof fn part_fits_too(candidates: [Candidate], tables: TableSet, start: Int, spare_bytes: Int) {
  require has_image(tables, start, spare_bytes)
  claim every part in candidates {
    if tables.has_all(part.tables) {
      has_image(part.tables, start, spare_bytes) and part.tables.bytes() <= tables.bytes()
    }
  } by {
    part_is_smaller(part.tables, tables)
    fewer_tables_fit(part.tables, tables, start, spare_bytes)
  }
}
