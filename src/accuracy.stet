// How far off a result may be, and how far off an approximate routine really gets.
import ./kernel { Kernel }
import ./routine { Routine, byte_values_are_small, equal_routines_agree }
import ./tables { Memory }

// The error that a caller accepts in each result.
pub type Tolerance =
  | exact
  | units(Size)      // The most that it may differ from the true integer result.
  | per_mille(Size)  // The same, in thousandths of the true result. A true 0 has to come out as 0.

// A routine's worst error, by each measure.
pub data WorstError {
  units: Int = 0,
  per_mille: Int? = 0,  // It's rounded up, and is none if a true 0 can come out as something else.
}

WorstError is Shown {
  fn text(self) -> Text {
    if @units == 0 { return "never off" }
    share = @per_mille else return "off by at most {@units}"
    "off by at most {@units}, and at most {share / 10}.{share % 10}%"
  }
}

pub spec fn Tolerance.allows(self, value: Int, truth: Int) -> Bool {
  match self {
    :exact => value == truth
    :units(most) => (value - truth).abs() <= most
    :per_mille(most) => 1000 * (value - truth).abs() <= most * truth.abs()
  }
}

pub spec fn WorstError.covers(self, value: Int, truth: Int) -> Bool {
  (value - truth).abs() <= @units
    and if @per_mille is some(most) { 1000 * (value - truth).abs() <= most * truth.abs() }
}

// Whether an approximate routine with this error is good enough.
internal fn Tolerance.admits(self, worst: WorstError) -> Bool {
  match self {
    :exact => false
    :units(most) => worst.units <= most
    :per_mille(most) => worst.per_mille is some(share) and share <= most
  }
}

pub proof fn admitted_is_allowed(tolerance: Tolerance, worst: WorstError, value: Int, truth: Int) {
  claim if tolerance.admits(worst) and worst.covers(value, truth) { tolerance.allows(value, truth) }
}

// Whether an error covers what a routine returns for these operands, if it accepts them.
internal spec fn WorstError.covers_call(self, routine: Routine, a: Int, b: Int) -> Bool {
  opaque

  if routine.operation.accepts(a, b) {
    @covers(routine.value(a, b), routine.operation.true_result(a, b))
  }
}

internal spec fn WorstError.holds_for(self, routine: Routine) -> Bool {
  every a: Int {
    every b: Int { @covers_call(routine, a, b) }
  }
}

// Whether a routine's every answer is within a tolerance.
pub spec fn Tolerance.is_met_by(self, routine: Routine) -> Bool {
  every a: Int {
    every b: Int {
      if routine.operation.accepts(a, b) {
        @allows(routine.value(a, b), routine.operation.true_result(a, b))
      }
    }
  }
}

// Whether an error is no more than a routine really makes, so that it's only turned down by a
// tolerance that some answer breaks.
internal spec fn WorstError.is_tight_for(self, routine: Routine) -> Bool {
  every tolerance: Tolerance {
    if tolerance is not :exact and tolerance.is_met_by(routine) { tolerance.admits(self) }
  }
}

internal spec fn WorstError.is_worst_of(self, routine: Routine) -> Bool {
  opaque

  @holds_for(routine) and @is_tight_for(routine)
}

pub proof fn equal_routines_err_alike(error: WorstError, one: Routine, other: Routine) {
  require one == other, error.is_worst_of(one)
  claim error.is_worst_of(other)

  prove every a: Int {
    every b: Int { one.value(a, b) == other.value(a, b) }
  }

  prove every a: Int {
    every b: Int {
      error.covers_call(one, a, b) and error.covers_call(other, a, b)
    }
  }

  prove every tolerance: Tolerance {
    if tolerance.is_met_by(other) { tolerance.is_met_by(one) }
  }
}

// Runs a byte routine's kernel, which is what a caller runs, on every input that it accepts.
pub fn measure(routine: Routine) -> WorstError {
  proved require routine.operation.is_on_bytes()
  claim result.is_worst_of(routine)

  (kernel, memory) = (Kernel.new(routine), Memory.new(routine.tables()))
  (a_bits, b_bits) = routine.operation.widths()
  (a_end, b_end) = (1 << (a_bits - 1), 1 << (b_bits - 1))
  var worst = WorstError {}
  proof nothing_comes_before(worst, routine, -a_end)
  for a in -a_end..a_end {
    invariant worst.is_worst_before(routine, a, -b_end) and worst.is_small()

    (first, end) = if routine.operation is :square(_) { (a, a + 1) } else { (-b_end, b_end) }
    proof refused_are_skipped(worst, routine, (a, -b_end), (a, first))
    for b in first..end {
      invariant worst.is_worst_before(routine, a, b) and worst.is_small()

      if b == 0 and routine.operation is :divide(_, _) {
        proof refused_are_skipped(worst, routine, (a, b), (a, b + 1))
        continue
      }

      proof equal_routines_agree(kernel.routine, routine, a, b)
      proof byte_values_are_small(routine, a, b)
      truth = if routine.operation is :divide(_, _) { a / b } else { a * b }
      next = worst.including(kernel.run(memory, a, b).value, truth)
      proof one_more_call(worst, next, routine, a, b)
      worst = next
    }

    proof refused_are_skipped(worst, routine, (a, end), (a + 1, -b_end))
  }

  proof nothing_comes_after(worst, routine, a_end, -b_end)
  worst
}

// Whether an error is the worst of the calls that come before a pair of operands, in their order.
spec fn WorstError.is_worst_before(self, routine: Routine, a: Int, b: Int) -> Bool {
  opaque

  @is_tight_for(routine) and every x: Int {
    every y: Int {
      if (x, y) < (a, b) { @covers_call(routine, x, y) }
    }
  }
}

proof fn nothing_comes_before(error: WorstError, routine: Routine, a: Int) {
  require error == WorstError {}, a == -(1 << (routine.operation.widths().0 - 1))
  claim error.is_worst_before(routine, a, -(1 << (routine.operation.widths().1 - 1)))
}

proof fn nothing_comes_after(error: WorstError, routine: Routine, a: Int, b: Int) {
  require error.is_worst_before(routine, a, b), a == 1 << (routine.operation.widths().0 - 1)
  claim error.is_worst_of(routine)

  prove every x: Int {
    every y: Int {
      if (x, y) >= (a, b) { not routine.operation.accepts(x, y) }
    }
  }
}

proof fn refused_are_skipped(
  error: WorstError,
  routine: Routine,
  from: (Int, Int),
  to: (Int, Int),
) {
  require error.is_worst_before(routine, from.0, from.1)
  require every x: Int {
    every y: Int {
      if from <= (x, y) and (x, y) < to { not routine.operation.accepts(x, y) }
    }
  }

  claim error.is_worst_before(routine, to.0, to.1)
}

proof fn one_more_call(before: WorstError, after: WorstError, routine: Routine, a: Int, b: Int) {
  require before.is_worst_before(routine, a, b), routine.operation.accepts(a, b)
  require after.extends(before, routine.value(a, b), routine.operation.true_result(a, b))
  claim after.is_worst_before(routine, a, b + 1)

  prove after.covers_call(routine, a, b)
  prove every x: Int {
    every y: Int {
      if before.covers_call(routine, x, y) { after.covers_call(routine, x, y) }
    }
  }

  prove after.is_tight_for(routine)
}

// Whether an error is the least that covers both an earlier one and another answer.
spec fn WorstError.extends(self, before: WorstError, value: Int, truth: Int) -> Bool {
  opaque

  @covers(value, truth)
    and @units >= before.units
    and (if @per_mille is some(most) { before.per_mille is some(less) and most >= less })
    and every tolerance: Tolerance {
      if tolerance.admits(before) and tolerance.allows(value, truth) { tolerance.admits(self) }
    }
}

spec fn WorstError.is_small(self) -> Bool { 0 <= (@per_mille else 0) <= 1000 << 17 }

fn WorstError.including(self, value: Int, truth: Int) -> WorstError {
  proved require -(1 << 16) < value < 1 << 16, -(1 << 16) < truth < 1 << 16, @is_small()
  claim result.extends(self, value, truth) and result.is_small()

  error = (value - truth).abs()
  per_mille: Int? = match @per_mille {
    some(most) if 1000 * error <= most * truth.abs() => most
    some(_) if truth != 0 => (1000 * error).ceil_div(truth.abs())
    else => none
  }

  WorstError { units: max(@units, error), per_mille }
}
