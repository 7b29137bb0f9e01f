// Why an unsigned operand has an offer as good as each of a signed one that's a bit wider.
part of offers

// A division of bytes can't use a long division's reciprocals, but shifting is as quick as those.
spec fn stand_in(rival: Routine, operation: Operation) -> Method {
  is_long = rival.method is :reciprocals(_) and not rival.operation.is_on_bytes()
  if is_long and operation.is_on_bytes() { :shifting } else { rival.method }
}

pub proof fn has_offer_as_good(menu: Menu, rival: Offer) {
  require menu.need.is_unsigned_form_of(rival.need)
  require every offer in menu.offers { offer.prices == rival.prices }
  claim any offer in menu.offers {
    rival.tables.has_all(offer.tables) and offer.cycles <= rival.cycles
  }

  spec method = stand_in(rival.routine, menu.need.operation)
  stand_in_meets(menu.need, rival)
  prove every offer in menu.offers {
    if offer.routine.method == method {
      rival.tables.has_all(offer.tables) and offer.cycles <= rival.cycles
    }
  } by {
    takes_no_more_tables(offer.routine, rival.routine)
    takes_no_more_cycles(offer.routine, rival.routine, rival.prices)
  }
}

proof fn stand_in_meets(need: Need, rival: Offer) {
  require need.is_unsigned_form_of(rival.need)

  spec method = stand_in(rival.routine, need.operation)
  claim need.is_met_by(method)

  if not method.is_exact() {
    spec routine = Routine { operation: need.operation, method }
    prove every a: Int {
      every b: Int {
        if routine.operation.accepts(a, b) {
          need.tolerance.allows(routine.value(a, b), routine.operation.true_result(a, b))
        }
      }
    } by {
      is_as_accurate(routine, rival, a, b)
    }
  }
}

proof fn is_as_accurate(routine: Routine, rival: Offer, a: Int, b: Int) {
  require routine.operation.is_unsigned_form_of(rival.routine.operation)
  require routine.method == rival.routine.method, not routine.method.is_exact()

  spec (value, truth) = (routine.value(a, b), routine.operation.true_result(a, b))
  claim if routine.operation.accepts(a, b) { rival.need.tolerance.allows(value, truth) }

  if routine.operation.accepts(a, b) {
    prove rival.routine.operation.accepts(a, b)
    prove value == rival.routine.value(a, b) and truth == rival.routine.operation.true_result(a, b)
    prove rival.error.covers_call(rival.routine, a, b)
    admitted_is_allowed(rival.need.tolerance, rival.error, value, truth)
  }
}

proof fn takes_no_more_tables(routine: Routine, rival: Routine) {
  require routine.operation.is_unsigned_form_of(rival.operation)
  require routine.method == stand_in(rival, routine.operation)
  claim rival.tables().has_all(routine.tables())

  prove routine.operation.largest_magnitude() <= rival.operation.largest_magnitude()
}

proof fn takes_no_more_cycles(routine: Routine, rival: Routine, prices: Prices) {
  require routine.operation.is_unsigned_form_of(rival.operation)
  require routine.method == stand_in(rival, routine.operation)
  claim prices.of_slowest_call(routine) <= prices.of_slowest_call(rival)

  prove every length: OperandBytes {
    prices.price_of(routine.worst_case(length)) <= prices.of_slowest_call(rival)
  } by {
    takes_no_more_steps(routine, rival, length)
  }
}

proof fn takes_no_more_steps(routine: Routine, rival: Routine, length: OperandBytes) {
  require routine.operation.is_unsigned_form_of(rival.operation)
  require routine.method == stand_in(rival, routine.operation)
  claim routine.worst_case(length)
    .is_within(rival.worst_case(min(length, routine.operand_bytes().1)))

  grows_only_if_full(routine.operation.operands().0, rival.operation.operands().0)
  grows_only_if_full(routine.operation.operands().1, rival.operation.operands().1)
}

proof fn grows_only_if_full(width: Width, rival: Width) {
  require width.is_unsigned_form_of(rival)
  claim width == rival
    or (not rival.is_full() and rival.bytes() == width.bytes() + Int(width.is_full()))
}
