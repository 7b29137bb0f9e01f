// What a handheld needs, and the ways to meet each need that are accurate enough for it.
import ./accuracy { Tolerance, WorstError, measure }
import ./cpu { Counts }
import ./operation { Operation }
import ./routine { Routine, routines_for }
import ./tables { TableSet }

pub data Need {
  operation: Operation,
  calls: u32,  // How often it occurs, over any period that's the same for all of the needs.
  tolerance: Tolerance = :exact,
}

// The cycles that each kind of step takes. The defaults are a 6502's, with its numbers in page
// zero.
pub data Prices { lookup: u16 = 4, addition: u16 = 3, shift: u16 = 5 }

pub fn Prices.cycles(self, counts: Counts) -> Int {
  counts.lookups * @lookup + counts.additions * @addition + counts.shifts * @shift
}

// A way to meet a need, with what it costs and how far off it can be.
pub type Offer {
  pub readonly need: Need,
  pub readonly routine: Routine,
  pub readonly tables: TableSet,
  pub readonly limit: Counts,  // No call takes more steps of any kind.
  pub readonly cycles: Int,    // The price of that limit.
  pub readonly error: WorstError,
}
  claim @routine.operation == @need.operation
  claim @tables == @routine.tables() and @limit == @routine.limit()
  claim if @routine.method.is_exact() {
    @error == WorstError {}
  } else {
    @error.holds_for(@routine) and @need.tolerance.admits(@error)
  }

Offer is Shown {
  fn text(self) -> Text {
    accuracy = if @routine.method.is_exact() { "exact" } else { "{@error}" }
    "{@routine.method}, in {@cycles.with_noun("cycle")} ({@limit}), {accuracy}"
  }
}

// The offers for one need. The first takes no memory, so there's always a plan that fits.
pub type Menu { pub readonly need: Need, pub readonly offers: List<Offer> }
  claim @offers.size > 0 and @offers[0].tables == TableSet {}
  claim every offer in @offers { offer.need == @need }

// Remembers each routine's error, since measuring one takes up to 65,536 calls.
pub type Measurements { errors: Map<Routine, WorstError> }
  claim every routine, error in @errors { error.holds_for(routine) }

pub fn Measurements.new() -> Measurements { Measurements { errors: Map() } }

fn Measurements.error_of(edit self, routine: Routine) -> WorstError {
  proved require not routine.method.is_exact()
  claim result.holds_for(routine)

  @errors.get_or_insert_by(routine, () => measure(routine))
}

internal fn Menu.new(need: Need, prices: Prices, edit measurements: Measurements) -> Menu {
  claim result.need == need
  claim every offer in result.offers { offer.cycles == prices.cycles(offer.limit) }

  var offers = List<Offer>()
  for at, routine in routines_for(need.operation) {
    invariant if at > 0 {
      offers.size > 0 and offers[0].tables == TableSet {}
    } else {
      offers.is_empty()
    }

    invariant every offer in offers {
      offer.need == need and offer.cycles == prices.cycles(offer.limit)
    }

    if make_offer(need, routine, prices, edit measurements) is some(offer) { offers.push(offer) }
  }

  Menu { need, offers }
}

// Returns none if the routine isn't accurate enough.
fn make_offer(
  need: Need,
  routine: Routine,
  prices: Prices,
  edit measurements: Measurements,
) -> Offer? {
  proved require routine.operation == need.operation
  claim if routine.method.is_exact() { result is not none }
  claim if result is some(offer) {
    offer.need == need and offer.routine == routine and offer.cycles == prices.cycles(offer.limit)
  }

  var error = WorstError {}
  if not routine.method.is_exact() {
    if need.tolerance is :exact { return none }
    error = measurements.error_of(routine)
    if not need.tolerance.admits(error) { return none }
  }

  limit = routine.limit()
  Offer { need, routine, tables: routine.tables(), limit, cycles: prices.cycles(limit), error }
}
