// Why `measure` finds the least error that covers every call.
part of accuracy

// Whether an error is the worst of the calls that come before a pair of operands, in their order.
spec fn WorstError.is_worst_before(self, routine: Routine, a: Int, b: Int) -> Bool {
  opaque

  @is_tight_for(routine) and every x: Int {
    every y: Int {
      if (x, y) < (a, b) { @covers_call(routine, x, y) }
    }
  }
}

proof fn nothing_comes_before(error: WorstError, routine: Routine, a: Int) {
  require error == WorstError {}, a == routine.operation.operands().0.least()
  claim error.is_worst_before(routine, a, routine.operation.operands().1.least())
}

proof fn nothing_comes_after(error: WorstError, routine: Routine, a: Int, b: Int) {
  require error.is_worst_before(routine, a, b), a == routine.operation.operands().0.most() + 1
  claim error.is_worst_of(routine)
}

proof fn refused_are_skipped(
  error: WorstError,
  routine: Routine,
  from: (Int, Int),
  to: (Int, Int),
) {
  require error.is_worst_before(routine, from.0, from.1)
  require every x: Int {
    every y: Int {
      if from <= (x, y) and (x, y) < to { not routine.operation.accepts(x, y) }
    }
  }

  claim error.is_worst_before(routine, to.0, to.1)
}

proof fn one_more_call(before: WorstError, after: WorstError, routine: Routine, a: Int, b: Int) {
  require before.is_worst_before(routine, a, b), routine.operation.accepts(a, b)
  require after.extends(before, routine.value(a, b), routine.operation.true_result(a, b))
  claim after.is_worst_before(routine, a, b + 1)

  prove every x: Int {
    every y: Int {
      if before.covers_call(routine, x, y) { after.covers_call(routine, x, y) }
    }
  }
}

// Whether an error is the least that covers both an earlier one and another answer.
spec fn WorstError.extends(self, before: WorstError, value: Int, truth: Int) -> Bool {
  opaque

  @covers(value, truth)
    and @units >= before.units
    and (if @per_mille is some(most) { before.per_mille is some(less) and most >= less })
    and every tolerance: Tolerance {
      if tolerance.admits(before) and tolerance.allows(value, truth) { tolerance.admits(self) }
    }
}

// Whether its share can be multiplied by a true result with no overflow. An error is the distance
// between two results, so it's less than twice their bound. Its share, in thousandths, is largest
// where the true result is 1.
spec fn WorstError.is_small(self) -> Bool {
  0 <= (@per_mille else 0) <= 1000 * 2 * byte_result_bound
}
