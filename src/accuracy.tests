import ./operation { Operation, unsigned }
import ./routine { Method }
import ./squares { Squares }

fn worst_of(operation: Operation, method: Method) -> WorstError {
  measure(Routine { operation, method })
}

// These figures came from a separate program, which worked from the formulas with no tables.
test "the errors of each approximate method on whole bytes" {
  expect worst_of(:multiply(8, 8), :logarithms(:fine)) == WorstError { units: 286, per_mille: 20 }
  expect worst_of(:square(8), :logarithms(:fine)) == WorstError { units: 286, per_mille: 20 }
  expect worst_of(:divide(8, 8), :logarithms(:fine)) == WorstError { units: 1, per_mille: none }
  expect worst_of(:multiply(8, 8), :logarithms(:coarse)) == WorstError { units: 529, per_mille: 56 }
  expect worst_of(:square(8), :logarithms(:coarse)) == WorstError { units: 529, per_mille: 41 }
  expect worst_of(:divide(8, 8), :logarithms(:coarse)) == WorstError { units: 2, per_mille: none }
  expect worst_of(:divide(8, 8), :rough_reciprocals(each(Squares.all)))
    == WorstError { units: 1, per_mille: none }
}

test "an exact routine has no error" {
  expect worst_of(:multiply(8, 8), :squares(:whole)) == WorstError {}
}

test "narrow operands are only checked on their own range" {
  expect worst_of(:multiply(3, 3), :logarithms(:fine)) == WorstError {}
}

test "an unsigned operand is checked from 0 to the top of its range" {
  // Its magnitudes are those of a signed operand that's a bit wider, but for that one's largest.
  expect worst_of(:square(unsigned(7)), :logarithms(:fine)).units == 286
  expect worst_of(:square(7), :logarithms(:fine)).units < 286

  // An estimate is only too high for a dividend of at least 256 / divisor.
  expect worst_of(:divide(unsigned(1), unsigned(8)), :rough_reciprocals(:quarter)) == WorstError {}
  expect worst_of(:divide(unsigned(8), unsigned(2)), :rough_reciprocals(:quarter)).units == 1
}

test "a share is rounded up, and a wrong zero has none" {
  expect WorstError {}.including(4, 3) == WorstError { units: 1, per_mille: 334 }
  expect WorstError {}.including(0, 0) == WorstError {}
  expect WorstError {}.including(1, 0).including(5, 5) == WorstError { units: 1, per_mille: none }
}

test "a tolerance admits an error that just meets it" {
  worst = WorstError { units: 7, per_mille: 20 }
  expect Tolerance.units(7).admits(worst) and not Tolerance.units(6).admits(worst)
  expect Tolerance.per_mille(20).admits(worst) and not Tolerance.per_mille(19).admits(worst)
  expect not Tolerance.per_mille(5000).admits(WorstError { units: 1, per_mille: none })
  expect not Tolerance.exact.admits(WorstError {})
}

test "an error in words" {
  expect "{WorstError { units: 7, per_mille: 23 }}" == "off by at most 7, and at most 2.3%"
  expect "{WorstError { units: 1, per_mille: none }}" == "off by at most 1"
  expect "{WorstError {}}" == "never off"
}
