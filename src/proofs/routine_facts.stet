// What other modules' proofs need to know of a routine's operands, its value and its steps.
part of routine

pub proof fn magnitudes_are_taken(routine: Routine, a: Int, b: Int) {
  require routine.operation.accepts(a, b)
  claim routine.takes_magnitudes(a.abs(), b.abs())
  claim Int.min_value() < routine.operation.true_result(a, b) <= Int.max_value()

  magnitude_is_bounded(a, routine.operation.operands().0)
  magnitude_is_bounded(b, routine.operation.operands().1)
}

pub proof fn signs_come_back(routine: Routine, a: Int, b: Int) {
  require routine.operation.accepts(a, b)

  spec is_negative = (a < 0) != (b < 0)
  spec magnitude = routine.magnitude(a.abs(), b.abs(), is_negative)
  claim routine.value(a, b) == if is_negative { -magnitude } else { magnitude }
}

pub proof fn equal_routines_agree(one: Routine, other: Routine, a: Int, b: Int) {
  require one == other
  claim one.value(a, b) == other.value(a, b)
  claim one.tables() == other.tables()
  claim if one.operation.accepts(a, b) { one.steps(a, b) == other.steps(a, b) }
}

// An operation on bytes has a result whose magnitude fits in two bytes, even if it's approximate.
pub const byte_result_bound = 1 << 16

pub proof fn byte_values_are_small(routine: Routine, a: Int, b: Int) {
  require routine.operation.is_on_bytes(), routine.operation.accepts(a, b)
  claim routine.value(a, b).abs() < byte_result_bound
    and routine.operation.true_result(a, b).abs() < byte_result_bound

  prove a.abs() <= 255 and b.abs() <= 255
}

pub proof fn quotient_fits_byte(routine: Routine, a: Int, b: Int) {
  require routine.operation is :divide(_, _), routine.operation.accepts(a, b)
  claim if -128 <= a / b <= 127 { -128 <= routine.value(a, b) <= 127 }
}

pub proof fn has_worst_case(routine: Routine, a: Int, b: Int) {
  require routine.operation.accepts(a, b)

  spec length = reciprocals.shape_of(max(b.abs(), 1)).0
  claim routine.steps(a, b).is_within(routine.worst_case(length))

  spec (first, second) = (routine.operation.operands().0, routine.operation.operands().1)
  magnitudes_are_taken(routine, a, b)
  magnitude_is_bounded(a, first)
  magnitude_is_bounded(b, second)
  negations_are_bounded(routine, a, b)
  if routine.method is :reciprocals(squares) {
    reciprocals.divide_is_within_worst_case(
      squares,
      a.abs(),
      first.bytes(),
      first.is_full(),
      b.abs(),
    )
  }
}

proof fn negations_are_bounded(routine: Routine, a: Int, b: Int) {
  require routine.operation.accepts(a, b)
  claim 0 <= routine.negations(a, b) <= routine.sign_worst_case().additions
}
