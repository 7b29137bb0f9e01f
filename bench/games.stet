// Weighs and replays five games, as a caller would. It prints a digest of every plan, table and
// answer, so that two builds can be compared, and logs the time that each part took.
import lookupmath { Bits, Calculator, Need, Operation, Planner, Table, Tolerance }
import random { Rng }

const games = 5
const needs_per_game = 40
const calls_per_replay = 2_000_000

// Calls are drawn a batch at a time, so that drawing them can be left out of their time. No batch
// is used twice, since the processor would learn its branches.
const calls_per_batch = 2000

data Call { need: Int, a: Int, b: Int }
data Times { weighing: Duration = 0s, planning: Duration = 0s, building: Duration = 0s }

fn any_bits(edit rng: Rng) -> Bits {
  match rng.below(8) {
    0..=2 => 8
    3..=5 => 16
    6 => 32
    else => rng.between(4, 32)
  }
}

fn any_need(edit rng: Rng, is_tolerant: Bool) -> Need {
  a_bits = any_bits(edit rng)
  b_bits = if rng.below(2) == 0 { a_bits } else { any_bits(edit rng) }
  operation: Operation = match rng.below(10) {
    0..=4 => :multiply(a_bits, b_bits)
    5..=6 => :square(a_bits)
    else => :divide(a_bits, b_bits)
  }

  tolerance: Tolerance = match operation {
    _ if not is_tolerant => :exact
    :divide(_, _) => :units(rng.between(1, 3))
    else => :per_mille(rng.between(20, 80))
  }

  Need { operation, calls: u32(rng.between(1, 1000 >> rng.below(5))), tolerance }
}

fn any_operand(edit rng: Rng, bits: Bits) -> Int {
  half = 1 << (bits - 1)
  (rng.below(2 * half) - half) >> rng.below(bits)
}

// The lottery has a need's position once for each of its calls.
fn any_call(edit rng: Rng, bits: [(Bits, Bits)], lottery: [u8]) -> Call {
  need = Int(lottery[rng.below(lottery.size)])
  a = any_operand(edit rng, bits[need].0)
  b = any_operand(edit rng, bits[need].1)
  Call { need, a, b }
}

fn mix(digest: u64, value: Int) -> u64 { digest.rotate_left(7) +% u64.wrap(value) }

fn play(calculator: Calculator, needs: [Need], calls: [Call]) -> u64 {
  var digest: u64 = 0
  for call in calls {
    answer = match needs[call.need].operation {
      :multiply(_, _) => calculator.multiply(call.need, call.a, call.b)
      :square(_) => calculator.square(call.need, call.a)
      :divide(_, _) => calculator.divide(call.need, call.a, if call.b == 0 { -1 } else { call.b })
    }

    counts = answer.counts
    digest = mix(digest, answer.value)
    digest = mix(digest, counts.lookups + 100 * counts.additions + 100_000 * counts.shifts)
  }

  digest
}

// Returns a digest of the answers, and the time that the calls took.
fn replay(edit rng: Rng, calculator: Calculator, needs: [Need]) -> (u64, Duration) {
  bits = needs.map(need => need.operation.operand_bits())
  var lottery = List<u8>()
  for at, need in needs { lottery.grow_by(need.calls, u8(at)) }

  var digest: u64 = 0, time = 0s, calls = List<Call>()
  for _ in 0..calls_per_replay / calls_per_batch {
    calls.clear()
    for _ in 0..calls_per_batch { calls.push(any_call(edit rng, bits, lottery)) }
    start = Clock.monotonic()
    digest = digest.rotate_left(1) ^ play(calculator, needs, calls)
    time += Clock.monotonic() - start
  }

  (digest, time)
}

fn plan_every_size(planner: Planner) -> u64 {
  var digest: u64 = 0
  for spare_bytes in 0..=4096 by 8 {
    plan = planner.plan(spare_bytes)
    digest = mix(mix(digest, Int(plan.cycles)), plan.tables.bits)
    for choice in plan.choices { digest = mix(mix(digest, choice.cycles), choice.error.units) }
  }

  digest
}

fn tables_digest(calculator: Calculator) -> u64 {
  var digest: u64 = 0
  for table in Table.all {
    runs = calculator.runs(table)
    for at, low in runs.low {
      digest = mix(digest, low)
      if runs.high.get(at) is some(high) { digest = mix(digest, high) }
    }
  }

  digest
}

fn main() {
  sizes = [0, 512, 1024, 2048]
  var times = Times {}, calling = [0s; 4]
  for game in 0..games {
    var rng = random.new(game)
    needs = List.filled_by(needs_per_game, at => any_need(edit rng, at % 3 == 0))

    var start = Clock.monotonic()
    planner = Planner(needs)
    times.weighing += Clock.monotonic() - start

    start = Clock.monotonic()
    plans = plan_every_size(planner)
    times.planning += Clock.monotonic() - start
    Console.print("game {game}: plans {plans.hex(16)}")

    for at, spare_bytes in sizes {
      start = Clock.monotonic()
      calculator = Calculator(planner.plan(spare_bytes))
      times.building += Clock.monotonic() - start

      (answers, time) = replay(edit rng, calculator, needs)
      calling[at] += time
      tables = tables_digest(calculator)
      Console.print("  {spare_bytes} bytes: tables {tables.hex(16)}, answers {answers.hex(16)}")
    }
  }

  Log.line("weighing {times.weighing}, planning {times.planning}, building {times.building}")
  var total = times.weighing + times.planning + times.building
  for at, time in calling {
    Log.line("calls in {sizes[at]} bytes: {time}")
    total += time
  }

  Log.line("in all, without drawing the calls: {total}")
}
