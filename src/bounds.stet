// The three bounds on a routine's steps. Each is made from the one before it, and its name means
// the same in every module.
// - A *budget* is what a method would take on magnitudes if it never skipped a step. It may be more
//   than any call takes, so no caller sees it. Counts are worked out as savings from it.
// - A *worst case* takes off what every call is sure to save, and adds the signs. Offers are priced
//   by these.
// - The *limit* has the most steps of each kind in any worst case. It's what an offer states.
part of routine

// No bound has more steps of any kind. It's a round number, well above the 256 shifts that are the
// most of all. It only serves to show that a kernel's counts fit in a u16, and a price in 32 bits.
pub const step_ceiling = 500

internal fn Routine.magnitude_budget(self) -> Counts {
  (a_bytes, b_bytes) = @operand_bytes()
  (longer, shorter) = (max(a_bytes, b_bytes), min(a_bytes, b_bytes))
  match (@method, @operation) {
    (:shifting, :divide(_, _)) => shifting.divide_budget(a_bytes, b_bytes)
    (:shifting, _) => shifting.multiply_budget(longer, shorter)
    (:squares(squares), :square(_)) => squares.square_budget(a_bytes)
    (:squares(squares), _) => squares.multiply_budget(longer, shorter)
    (:reciprocals(squares), _) if @operation.is_on_bytes() =>
      reciprocals.divide_byte_budget(squares)
    (:reciprocals(squares), _) => reciprocals.divide_budget(squares, a_bytes, b_bytes)
    (:rough_reciprocals(squares), _) => reciprocals.estimate_budget(squares)
    (:logarithms(_), :multiply(_, _)) => logarithms.multiply_budget
    (:logarithms(_), :square(_)) => logarithms.square_budget
    (:logarithms(_), :divide(_, _)) => logarithms.divide_budget
  }
}

// The most steps of a call whose second operand has so many bytes without its leading zeros. That
// only matters to a long division, where one length takes the most shifts and another the most
// lookups, so that no call takes its whole limit.
internal fn Routine.worst_case(self, length: OperandBytes) -> Counts {
  claim Counts {}.is_within(result) and result.is_within(Counts {
    lookups: step_ceiling,
    additions: step_ceiling,
    shifts: step_ceiling,
  })

  // A caller's proofs about prices need these, and may not find them for themselves.
  claim never panics
  claim terminates

  (a, b) = @operation.operands()
  (longer, shorter) = if a.bytes() < b.bytes() { (b, a) } else { (a, b) }
  @sign_worst_case().plus(match (@method, @operation) {
    (:shifting, :multiply(_, _) | :square(_)) =>
      shifting.multiply_worst_case(longer.bytes(), shorter.bytes(), shorter.is_full())
    (:squares(squares), :square(_)) => squares.square_worst_case(a.bytes())
    (:reciprocals(squares), _) if not @operation.is_on_bytes() =>
      reciprocals.divide_worst_case(squares, a.bytes(), a.is_full(), min(length, b.bytes()))
    else => @magnitude_budget()  // These have a call that saves nothing.
  })
}

// At worst, the longer of the signed operands and the result are negated. With two negative
// operands, the result isn't.
fn Routine.sign_worst_case(self) -> Counts {
  (a, b) = @operation.operands()
  if a.is_unsigned() and b.is_unsigned() { return Counts {} }
  result_bytes = if @operation is :square(_) { 0 } else { @result_bytes() }
  Counts { additions: max(negated_bytes(a), negated_bytes(b)) + result_bytes }
}

fn negated_bytes(width: Width) -> Int {
  if width.is_unsigned() { 0 } else { width.bytes() }
}

internal fn Routine.limit(self) -> Counts {
  @worst_case(1).max(@worst_case(2)).max(@worst_case(3)).max(@worst_case(4))
}
