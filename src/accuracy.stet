// How far off a result may be, and how far off an approximate routine really gets.
part proofs/measuring

import ./kernel { Kernel }
import ./routine { Routine, byte_result_bound, byte_values_are_small, equal_routines_agree }
import ./tables { Memory }

// The error that a caller accepts in each result.
pub type Tolerance =
  | exact
  | units(Size)      // The most that it may differ from the true integer result.
  | per_mille(Size)  // The same, in thousandths of the true result. A true 0 has to come out as 0.

// A routine's worst error, by each measure.
pub data WorstError {
  units: Int = 0,
  per_mille: Int? = 0,  // It's rounded up, and is none if a true 0 can come out as something else.
}

WorstError is Shown {
  fn text(self) -> Text {
    if @units == 0 { return "never off" }
    share = @per_mille else return "off by at most {@units}"
    "off by at most {@units}, and at most {share / 10}.{share % 10}%"
  }
}

pub spec fn Tolerance.allows(self, value: Int, truth: Int) -> Bool {
  match self {
    :exact => value == truth
    :units(most) => (value - truth).abs() <= most
    :per_mille(most) => 1000 * (value - truth).abs() <= most * truth.abs()
  }
}

pub spec fn WorstError.covers(self, value: Int, truth: Int) -> Bool {
  (value - truth).abs() <= @units
    and if @per_mille is some(most) { 1000 * (value - truth).abs() <= most * truth.abs() }
}

// Whether an approximate routine with this error is good enough.
internal fn Tolerance.admits(self, worst: WorstError) -> Bool {
  match self {
    :exact => false
    :units(most) => worst.units <= most
    :per_mille(most) => worst.per_mille is some(share) and share <= most
  }
}

pub proof fn admitted_is_allowed(tolerance: Tolerance, worst: WorstError, value: Int, truth: Int) {
  claim if tolerance.admits(worst) and worst.covers(value, truth) { tolerance.allows(value, truth) }
}

// Whether an error covers what a routine returns for these operands, if it accepts them.
internal spec fn WorstError.covers_call(self, routine: Routine, a: Int, b: Int) -> Bool {
  opaque

  if routine.operation.accepts(a, b) {
    @covers(routine.value(a, b), routine.operation.true_result(a, b))
  }
}

internal spec fn WorstError.holds_for(self, routine: Routine) -> Bool {
  every a: Int {
    every b: Int { @covers_call(routine, a, b) }
  }
}

// Whether a routine's every answer is within a tolerance.
pub spec fn Tolerance.is_met_by(self, routine: Routine) -> Bool {
  every a: Int {
    every b: Int {
      if routine.operation.accepts(a, b) {
        @allows(routine.value(a, b), routine.operation.true_result(a, b))
      }
    }
  }
}

// Whether an error is no more than a routine really makes, so that it's only turned down by a
// tolerance that some answer breaks.
internal spec fn WorstError.is_tight_for(self, routine: Routine) -> Bool {
  every tolerance: Tolerance {
    if tolerance is not :exact and tolerance.is_met_by(routine) { tolerance.admits(self) }
  }
}

internal spec fn WorstError.is_worst_of(self, routine: Routine) -> Bool {
  opaque

  @holds_for(routine) and @is_tight_for(routine)
}

// Runs a byte routine's kernel, which is what a caller runs, on every input that it accepts.
pub fn measure(routine: Routine) -> WorstError {
  proved require routine.operation.is_on_bytes()
  claim result.is_worst_of(routine)

  (kernel, memory) = (Kernel.new(routine), Memory.new(routine.tables()))
  (a_width, b_width) = routine.operation.operands()
  (a_first, a_end) = (a_width.least(), a_width.most() + 1)
  (b_first, b_end) = (b_width.least(), b_width.most() + 1)
  var worst = WorstError {}

  // The proof goes through every pair of Ints in order, and skips those that would be refused.
  proof nothing_comes_before(worst, routine, a_first)
  for a in a_first..a_end {
    invariant worst.is_worst_before(routine, a, b_first) and worst.is_small()

    (first, end) = if routine.operation is :square(_) { (a, a + 1) } else { (b_first, b_end) }

    // A square refuses any other second operand.
    proof refused_are_skipped(worst, routine, (a, b_first), (a, first))
    for b in first..end {
      if b == 0 and routine.operation is :divide(_, _) { continue }

      proof equal_routines_agree(kernel.routine, routine, a, b)
      proof byte_values_are_small(routine, a, b)
      truth = if routine.operation is :divide(_, _) { a / b } else { a * b }
      next = worst.including(kernel.run(memory, a, b).value, truth)
      proof one_more_call(worst, next, routine, a, b)
      worst = next
    }

    // The rest of this row, and the start of the next, are too wide.
    proof refused_are_skipped(worst, routine, (a, end), (a + 1, b_first))
  }

  // So is every later row.
  proof nothing_comes_after(worst, routine, a_end, b_first)
  worst
}

fn WorstError.including(self, value: Int, truth: Int) -> WorstError {
  proved require -byte_result_bound < value < byte_result_bound
  proved require -byte_result_bound < truth < byte_result_bound, @is_small()
  claim result.extends(self, value, truth) and result.is_small()

  error = (value - truth).abs()
  per_mille: Int? = match @per_mille {
    some(most) if 1000 * error <= most * truth.abs() => most
    some(_) if truth != 0 => (1000 * error).ceil_div(truth.abs())
    else => none
  }

  WorstError { units: max(@units, error), per_mille }
}
