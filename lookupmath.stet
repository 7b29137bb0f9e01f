// Multiplies, squares and divides with only byte additions, shifts and small tables, and chooses
// the quickest tables that fit a handheld's spare memory.
//
//   planner = Planner([Need { operation: :multiply(16, 8), calls: 200 }])
//   calculator = Calculator(planner.plan(spare_bytes: 1024))
//   answer = calculator.multiply(need: 0, a: -1234, b: 56)

pub module

must be proved
must not panic
must terminate

import ./src/accuracy
import ./src/calculator
import ./src/cpu
import ./src/image
import ./src/logarithms
import ./src/offers
import ./src/operation
import ./src/planner
import ./src/routine
import ./src/squares
import ./src/tables

// Describing a handheld.
pub type Need = offers.Need
pub type Operation = operation.Operation
pub type Bits = operation.Bits
pub type Width = operation.Width
pub type Tolerance = accuracy.Tolerance
pub type Prices = offers.Prices

// The width of an operand that takes 0 to 2^bits - 1, as in `:multiply(16, unsigned(8))`.
pub fn unsigned(bits: Bits) -> Width { operation.unsigned(bits) }

// Choosing a plan, and seeing what was weighed.
pub type Planner = planner.Planner
pub type Plan = planner.Plan
pub type Menu = offers.Menu
pub type Offer = offers.Offer
pub type Routine = routine.Routine
pub type Method = routine.Method
pub type Squares = squares.Squares
pub type Scale = logarithms.Scale
pub type WorstError = accuracy.WorstError
pub type Table = tables.Table
pub type TableSet = tables.TableSet

// Using it.
pub type Calculator = calculator.Calculator
pub type Runs = tables.Runs
pub type Run = image.Run
pub type Image = image.Image
pub type ImageRefusal = image.ImageRefusal
pub type Answer = routine.Answer
pub type Counts = cpu.Counts
pub type Refusal = calculator.Refusal
