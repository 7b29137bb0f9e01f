// Plans the arithmetic of a racing game for several sizes of spare memory, and then uses a plan.
import lookupmath { Calculator, Need, Planner }

// The calls are for one frame.
const needs: List<Need> = [
  Need { operation: :multiply(16, 8), calls: 120 },
  Need { operation: :square(16), calls: 60 },
  Need { operation: :divide(32, 24), calls: 12 },
  Need { operation: :multiply(8, 8), calls: 400, tolerance: :per_mille(25) },
  Need { operation: :divide(8, 8), calls: 90, tolerance: :units(2) },
]

// Each need's position in that list.
const scale_position = 0
const square_distance = 1
const project = 2
const set_volume = 3
const find_slope = 4

fn main() {
  planner = Planner(needs)
  for spare_bytes in [0, 512, 1024, 2048] {
    Console.print("With {spare_bytes} bytes to spare: {planner.plan(spare_bytes)}\n")
  }

  calculator = Calculator(planner.plan(2048))
  for (question, answer) in [
    ("-1234 * 56 =", calculator.multiply(scale_position, -1234, 56)),
    ("-30000 squared =", calculator.square(square_distance, -30_000)),
    ("2000000000 / -54321 =", calculator.divide(project, 2_000_000_000, -54_321)),
    ("100 * 7 is about", calculator.multiply(set_volume, 100, 7)),
    ("100 / 7 is about", calculator.divide(find_slope, 100, 7)),
  ] {
    Console.print("{question} {answer.value} ({answer.counts})")
  }
}
