// What a handheld needs, and the ways to meet each need that are accurate enough for it.
part proofs/unsigned_offers

import ./accuracy { Tolerance, WorstError, admitted_is_allowed, measure }
import ./cpu { Counts, OperandBytes }
import ./operation { Operation, Width }
import ./routine { Method, Routine, routines_for }
import ./tables { TableSet }

pub data Need {
  operation: Operation,
  calls: u32,  // How often it occurs, over any period that's the same for all of the needs.
  tolerance: Tolerance = :exact,
}
  where operation.fits_in_answer(),
    "a product of two unsigned 32-bit operands may not fit in an Int"

// Whether a method does a need's operation, and is accurate enough on every input.
pub spec fn Need.is_met_by(self, method: Method) -> Bool {
  method.is_listed_for(@operation)
    and (method.is_exact()
      or (@tolerance is not :exact
        and @tolerance.is_met_by(Routine { operation: @operation, method })))
}

// Whether a need is the same as another, except that it may have an unsigned operand wherever that
// has a signed one that's a bit wider.
pub spec fn Need.is_unsigned_form_of(self, other: Need) -> Bool {
  @operation.is_unsigned_form_of(other.operation)
    and @calls == other.calls
    and @tolerance == other.tolerance
}

// The cycles that each kind of step takes. The defaults are a 6502's, with its numbers in page
// zero, and leave out the loads and stores around a step.
pub data Prices { lookup: u16 = 4, addition: u16 = 3, shift: u16 = 5 }

pub fn Prices.cycles(self, counts: Counts) -> Int {
  require Int.min_value()
    <= counts.lookups * @lookup + counts.additions * @addition + counts.shifts * @shift
    <= Int.max_value()
  claim result == @price_of(counts)

  Int(
    i128(counts.lookups) * @lookup
      + i128(counts.additions) * @addition
      + i128(counts.shifts) * @shift
  )
}

pub spec fn Prices.price_of(self, counts: Counts) -> Int {
  counts.lookups * @lookup + counts.additions * @addition + counts.shifts * @shift
}

// The price of a routine's dearest worst case.
fn Prices.of_slowest_call(self, routine: Routine) -> Int {
  claim 0 <= result < 1 << 32 and result <= @price_of(routine.limit())
  claim every length: OperandBytes { @price_of(routine.worst_case(length)) <= result }
  claim any length in 1..5 { result == @price_of(routine.worst_case(length)) }

  var most = 0
  for length in 1..5 {
    invariant if length == 1 {
      most == 0
    } else {
      any done in 1..length { most == @price_of(routine.worst_case(done)) }
    }

    most = max(most, @cycles(routine.worst_case(length)))
  }

  most
}

// A way to meet a need, with what it costs and how far off it can be.
pub type Offer {
  pub readonly need: Need,
  pub readonly routine: Routine,
  pub readonly tables: TableSet,
  pub readonly limit: Counts,  // No call takes more steps of any kind.
  pub readonly prices: Prices,
  pub readonly cycles: Int,  // No call costs more at those prices.
  pub readonly error: WorstError,
}
  claim @routine.operation == @need.operation
  claim @tables == @routine.tables() and @limit == @routine.limit()
  claim 0 <= @cycles < 1 << 32 and @cycles == @prices.of_slowest_call(@routine)
  claim if @need.tolerance is :exact { @routine.method.is_exact() }
  claim if @routine.method.is_exact() {
    @error == WorstError {}
  } else {
    @error.is_worst_of(@routine) and @need.tolerance.admits(@error)
  }

Offer is Shown {
  fn text(self) -> Text {
    accuracy = if @routine.method.is_exact() { "exact" } else { "{@error}" }
    "{@routine.method}, in {@cycles.with_noun("cycle")} ({@limit}), {accuracy}"
  }
}

// The offers for one need. The first takes no memory, so there's always a plan that fits.
pub type Menu { pub readonly need: Need, pub readonly offers: List<Offer> }
  claim @offers.size > 0 and @offers[0].tables == TableSet {}
  claim every offer in @offers { offer.need == @need }

  // No method that would do is left out.
  claim every method: Method {
    if @need.is_met_by(method) {
      any offer in @offers { offer.routine.method == method }
    }
  }

// Remembers each routine's error, since measuring one takes up to 65,536 calls.
pub type Measurements { made: Map<Routine, Measurement> }
  claim every routine, measurement in @made { measurement.routine == routine }

type Measurement { routine: Routine, error: WorstError }
  claim @error.is_worst_of(@routine)

pub fn Measurements.new() -> Measurements { Measurements { made: Map() } }

fn Measurements.error_of(edit self, routine: Routine) -> WorstError {
  proved require not routine.method.is_exact()
  claim result.is_worst_of(routine)

  measurement =
    @made.get_or_insert_by(routine, () => Measurement { routine, error: measure(routine) })
  measurement.error
}

internal fn Menu.new(need: Need, prices: Prices, edit measurements: Measurements) -> Menu {
  claim result.need == need
  claim every offer in result.offers { offer.prices == prices }

  routines = routines_for(need.operation)
  var offers = List<Offer>()
  for at, routine in routines {
    invariant if at > 0 {
      offers.size > 0 and offers[0].tables == TableSet {}
    } else {
      offers.is_empty()
    }

    invariant every done in routines[..at] {
      if need.is_met_by(done.method) {
        any offer in offers { offer.routine == done }
      }
    }

    if make_offer(need, routine, prices, edit measurements) is some(offer) { offers.push(offer) }
  }

  Menu { need, offers }
}

// Returns none if the routine isn't accurate enough.
fn make_offer(
  need: Need,
  routine: Routine,
  prices: Prices,
  edit measurements: Measurements,
) -> Offer? {
  proved require routine.operation == need.operation
  claim if need.is_met_by(routine.method) { result is not none }
  claim if result is some(offer) {
    offer.need == need and offer.routine == routine and offer.prices == prices
  }

  var error = WorstError {}
  if not routine.method.is_exact() {
    if need.tolerance is :exact { return none }
    error = measurements.error_of(routine)
    if not need.tolerance.admits(error) { return none }
  }

  cycles = prices.of_slowest_call(routine)
  Offer { need, routine, tables: routine.tables(), limit: routine.limit(), prices, cycles, error }
}
