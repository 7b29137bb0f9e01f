// Builds a plan's tables, and does its operations with them.
import ./accuracy { admitted_is_allowed }
import ./cpu { Counts }
import ./image { Image, ImageRefusal, Run, free_after }
import ./kernel { Kernel }
import ./offers { Offer }
import ./operation { Operation, has_width }
import ./planner { Plan }
import ./reciprocals { shape_of }
import ./routine { Answer, equal_routines_agree, has_worst_case, quotient_fits_byte }
import ./tables { Memory, Runs, Table }

pub type Refusal =
  | no_such_need(Int)
  | wrong_operation(Operation)  // It has the operation that the need is really for.
  | too_wide(Operation)
  | division_by_zero
  | negative_operand  // It was given for an unsigned one.

Refusal is Shown {
  fn text(self) -> Text {
    match self {
      :no_such_need(need) => "the plan has no need number {need}"
      :wrong_operation(operation) => "that need is to {operation}"
      :too_wide(operation) => "an operand is too wide to {operation}"
      :division_by_zero => "can't divide by zero"
      :negative_operand => "an unsigned operand can't be negative"
    }
  }
}

// Each operation takes the position of its need, in the list that the Planner was given. Results
// are Ints, so none overflows, not even the most negative number divided by -1.
pub type Calculator { pub readonly plan: Plan, kernels: List<Kernel>, memory: Memory }
  claim @memory.tables == @plan.tables
  claim @kernels.size == @plan.choices.size
  claim every at, choice in @plan.choices { @kernels[at].routine == choice.routine }

pub fn Calculator.new(take plan: Plan) -> Calculator {
  claim result.plan == old plan
  claim Table.all.sum(table => result.runs(table).bytes()) == result.plan.tables.bytes()

  memory = Memory.new(plan.tables)
  kernels = plan.choices.map(choice => Kernel.new(choice.routine))
  Calculator { plan, kernels, memory }
}

// The bytes to copy to the handheld, which the plain routines read too. Both runs are empty for a
// table that isn't in the plan. README.md says how to place them.
pub fn Calculator.runs(self, table: Table) -> Runs {
  claim result.bytes() == if @plan.tables.has(table) { table.bytes() } else { 0 }
  claim if @plan.tables.has(table) { table.is_spelled_by(result) }

  @memory.runs_of(table)
}

// All of the plan's runs in one block, to copy to the spare memory that begins at `start`.
pub fn Calculator.image(self, start: Int) -> Image fails ImageRefusal {
  spec end = free_after(Run.all.size, @plan.tables, start)
  claim if start < 0 or start > 65_535 or end > 65_536 {
    fails :outside_addresses
  } else if end - start > @plan.spare_bytes {
    fails :too_large(_)
  } else {
    succeeds and result.start == start and result.bytes.size == end - start
  }

  claim if succeeds {
    every run: Run { result.addresses.has(run) == @plan.tables.has(run.table) }
  }

  claim if succeeds {
    every run, address in result.addresses {
      address == run.first_address_from(free_after(Int(run), @plan.tables, start))
        and result.holds(run.bytes_in(@runs(run.table)), address)
    }
  }

  // The counts rely on one index reaching both tables of squares.
  claim if succeeds { result.joins_squares() }
  claim never panics
  claim terminates

  Image.new(@memory, start, @plan.spare_bytes)
}

pub fn Calculator.multiply(self, need: Int, a: Int, b: Int) -> Answer fails Refusal {
  claim succeeds == (@operation_of(need) is some(:multiply(_, _)) and @accepts(need, a, b))
  claim if succeeds { keeps_promises(@plan.choices[need], result, a * b) }
  claim if @operation_of(need) is some(:multiply(_, _)) and @is_negative_for_unsigned(need, a, b) {
    fails :negative_operand
  }

  claim same as Calculator.plain_multiply
  claim Table.entry never called  // So an entry has to be read from the plan's tables.
  claim never allocates
  claim never panics
  claim terminates

  kernel = @kernels.get(need) else fail :no_such_need(need)
  if kernel.kind is not :product { fail :wrong_operation(@plan.choices[need].need.operation) }
  if not kernel.is_in_range(a, b) { fail out_of_range(@plan.choices[need].need.operation, a, b) }
  proof value_is_accurate(@plan.choices[need], a, b)
  proof steps_are_priced(@plan.choices[need], a, b)
  proof equal_routines_agree(kernel.routine, @plan.choices[need].routine, a, b)
  kernel.multiply(@memory, a, b)
}

pub fn Calculator.square(self, need: Int, a: Int) -> Answer fails Refusal {
  claim succeeds == (@operation_of(need) is some(:square(_)) and @accepts(need, a, a))
  claim if succeeds { keeps_promises(@plan.choices[need], result, a * a) }
  claim if @operation_of(need) is some(:square(_)) and @is_negative_for_unsigned(need, a, a) {
    fails :negative_operand
  }

  claim same as Calculator.plain_square
  claim Table.entry never called
  claim never allocates
  claim never panics
  claim terminates

  kernel = @kernels.get(need) else fail :no_such_need(need)
  if kernel.kind is not :square { fail :wrong_operation(@plan.choices[need].need.operation) }
  if not kernel.is_in_range(a, a) { fail out_of_range(@plan.choices[need].need.operation, a, a) }
  proof value_is_accurate(@plan.choices[need], a, a)
  proof steps_are_priced(@plan.choices[need], a, a)
  proof equal_routines_agree(kernel.routine, @plan.choices[need].routine, a, a)
  kernel.square(@memory, a)
}

// Rounds toward zero.
pub fn Calculator.divide(self, need: Int, a: Int, b: Int) -> Answer fails Refusal {
  claim succeeds == (@operation_of(need) is some(:divide(_, _)) and @accepts(need, a, b))
  claim if succeeds {
    b != 0 and keeps_promises(@plan.choices[need], result, a / b)
  }

  // However it's approximated, a quotient that a signed byte should hold doesn't overflow one.
  claim if succeeds and b != 0 and -128 <= a / b <= 127 { -128 <= result.value <= 127 }

  claim if @operation_of(need) is some(:divide(_, _)) and @is_negative_for_unsigned(need, a, b) {
    if b == 0 { fails :division_by_zero } else { fails :negative_operand }
  }

  claim same as Calculator.plain_divide
  claim Table.entry never called
  claim never allocates
  claim never panics
  claim terminates

  kernel = @kernels.get(need) else fail :no_such_need(need)
  if kernel.kind is not :quotient { fail :wrong_operation(@plan.choices[need].need.operation) }
  if b == 0 { fail :division_by_zero }
  if not kernel.is_in_range(a, b) { fail out_of_range(@plan.choices[need].need.operation, a, b) }
  proof value_is_accurate(@plan.choices[need], a, b)
  proof steps_are_priced(@plan.choices[need], a, b)
  proof quotient_fits_byte(@plan.choices[need].routine, a, b)
  proof equal_routines_agree(kernel.routine, @plan.choices[need].routine, a, b)
  kernel.divide(@memory, a, b)
}

// Why some operands aren't within their widths. A negative one comes before one that's too wide.
fn out_of_range(operation: Operation, a: Int, b: Int) -> Refusal {
  (a_width, b_width) = operation.operands()
  is_negative = (a < 0 and a_width.is_unsigned()) or (b < 0 and b_width.is_unsigned())
  if is_negative { :negative_operand } else { :too_wide(operation) }
}

// The plain versions take the handheld's steps one at a time. Only claims and tests call them.

fn Calculator.plain_multiply(self, need: Int, a: Int, b: Int) -> Answer fails Refusal {
  claim succeeds == (@operation_of(need) is some(:multiply(_, _)) and @accepts(need, a, b))
  claim if succeeds { keeps_promises(@plan.choices[need], result, a * b) }
  claim never panics
  claim terminates

  choice = @plan.choices.get(need) else fail :no_such_need(need)
  if choice.need.operation is not :multiply(_, _) { fail :wrong_operation(choice.need.operation) }
  run(choice, @memory, a, b)
}

fn Calculator.plain_square(self, need: Int, a: Int) -> Answer fails Refusal {
  claim succeeds == (@operation_of(need) is some(:square(_)) and @accepts(need, a, a))
  claim if succeeds { keeps_promises(@plan.choices[need], result, a * a) }
  claim never panics
  claim terminates

  choice = @plan.choices.get(need) else fail :no_such_need(need)
  if choice.need.operation is not :square(_) { fail :wrong_operation(choice.need.operation) }
  run(choice, @memory, a, a)
}

fn Calculator.plain_divide(self, need: Int, a: Int, b: Int) -> Answer fails Refusal {
  claim succeeds == (@operation_of(need) is some(:divide(_, _)) and @accepts(need, a, b))
  claim if succeeds {
    b != 0 and keeps_promises(@plan.choices[need], result, a / b)
  }

  claim never panics
  claim terminates

  choice = @plan.choices.get(need) else fail :no_such_need(need)
  if choice.need.operation is not :divide(_, _) { fail :wrong_operation(choice.need.operation) }
  if b == 0 { fail :division_by_zero }
  run(choice, @memory, a, b)
}

fn run(choice: Offer, memory: Memory, a: Int, b: Int) -> Answer fails Refusal {
  proved require memory.tables.has_all(choice.tables)
  claim succeeds == choice.need.operation.accepts(a, b)
  claim if succeeds { choice.routine.gives(a, b, result) }
  claim if succeeds {
    keeps_promises(choice, result, choice.need.operation.true_result(a, b))
  }

  if not choice.need.operation.accepts(a, b) { fail out_of_range(choice.need.operation, a, b) }
  proof value_is_accurate(choice, a, b)
  proof steps_are_priced(choice, a, b)
  choice.routine.run(memory, a, b)
}

// All that the plan promises of an answer.
pub spec fn keeps_promises(choice: Offer, answer: Answer, truth: Int) -> Bool {
  is_accurate(choice, answer.value, truth)
    and Counts {}.is_within(answer.counts)
    and answer.counts.is_within(choice.limit)
    and choice.prices.price_of(answer.counts) <= choice.cycles
}

pub spec fn is_accurate(choice: Offer, value: Int, truth: Int) -> Bool {
  (if choice.routine.method.is_exact() { value == truth })
    and choice.need.tolerance.allows(value, truth)
    and choice.error.covers(value, truth)
}

proof fn value_is_accurate(choice: Offer, a: Int, b: Int) {
  require choice.need.operation.accepts(a, b)

  spec (value, truth) = (choice.routine.value(a, b), choice.need.operation.true_result(a, b))
  claim is_accurate(choice, value, truth)

  // These operands were among those that the error was measured on.
  prove if not choice.routine.method.is_exact() { choice.error.covers_call(choice.routine, a, b) }

  // The routine was only offered because that error is within the tolerance.
  admitted_is_allowed(choice.need.tolerance, choice.error, value, truth)
}

proof fn steps_are_priced(choice: Offer, a: Int, b: Int) {
  require choice.need.operation.accepts(a, b)
  claim every counts: Counts {
    if counts.steps() == choice.routine.steps(a, b) {
      Counts {}.is_within(counts)
        and counts.is_within(choice.limit)
        and choice.prices.price_of(counts) <= choice.cycles
    }
  }

  has_worst_case(choice.routine, a, b)
  spec worst = choice.routine.worst_case(shape_of(max(b.abs(), 1)).0)
  prove worst.is_within(choice.limit)
  prove choice.prices.price_of(worst) <= choice.cycles
}

pub spec fn Calculator.operation_of(self, need: Int) -> Operation? {
  @plan.choices.get(need)?.need.operation
}

// The operands that a need has to take. It has to refuse all others.
pub spec fn Calculator.accepts(self, need: Int, a: Int, b: Int) -> Bool {
  match @operation_of(need) {
    some(:multiply(first, second)) => has_width(a, first) and has_width(b, second)
    some(:square(width)) => has_width(a, width) and b == a
    some(:divide(first, second)) => has_width(a, first) and has_width(b, second) and b != 0
    none => false
  }
}

pub spec fn Calculator.is_negative_for_unsigned(self, need: Int, a: Int, b: Int) -> Bool {
  match @operation_of(need) {
    some(:multiply(first, second)) | some(:divide(first, second)) =>
      (first.is_unsigned() and a < 0) or (second.is_unsigned() and b < 0)
    some(:square(width)) => width.is_unsigned() and a < 0
    none => false
  }
}
