// Replays one account at full length, under a family of candidates.
//
// The ledger has a cell for each node on each row. A cell is worked out once those that it needs
// are, so a sum can reach ahead, and nothing is worked out for a branch that isn't taken. Where the
// family's roundings give different values, the ledger goes on with one, and sets the rest aside.
import ./choices { Precision }
import ./expression { Slot }
import ./family { Family }
import ./formula { Formula, Step }
import ./number { Number }
import ./plan { Plan }
import ./rounding { Modes, neighbors }
import ./value { Value, is_long_power }
import ./witness

// The inputs on each of an account's rows.
pub type Inputs = List<List<Number>>

data Cell { row: Size, slot: Slot }

// Scratch space, which is reused from account to account.
pub type Ledger {
  step_at: List<Size?>,  // for each node, the step whose value it is
  agenda: List<Slot>,    // the nodes that every row needs, whichever branches it takes
  cells: List<List<Value?>> = [],
  waiting: List<Cell> = [],  // a stack, in which each cell needs the one after it
  pub stops_at_long_power: Bool = false,
  pub budget: Int = Int.max_value(),  // each value that's worked out takes its bits from this
}

pub fn Ledger.new(plan: Plan) -> Ledger {
  nodes = plan.formula.nodes[..]
  var step_at = List<Size?>.filled(nodes.size, none)
  for index, step in plan.formula.steps { step_at[step.slot] = index }

  steps = plan.stages.filter(stage => stage.is_needed).map(stage => Int(stage.step.slot))
  is_sure = plan.formula.dependencies().reached_along(steps, (from, to) => match nodes[from] {
    :choice(condition, _, _) => to == condition
    :previous(_, _) => false
    :constant(_) | :named | :operation(_, _, _) | :last(_) => true
  })

  Ledger {
    step_at,
    agenda: List.filled_by(nodes.size, slot => Slot(slot)).filter(slot => is_sure[slot]),
  }
}

// Returns a result's value, for the part that was last followed.
pub fn Ledger.answer(self, row: Size, slot: Slot) -> read Value {
  @cells[row][slot] else panic("every result is worked out")
}

// Narrows the family to a part whose candidates all give the same values, and adds its other
// candidates to `others`. Returns false if it stopped at a long power, or the budget ran out.
pub fn Ledger.follow(
  edit self,
  formula: Formula,
  inputs: Inputs,
  edit family: Family,
  edit others: List<Family>,
) -> Bool {
  @start(formula, inputs)
  for row in 0..inputs.size {
    for at in 0..@agenda.size {
      goal = Cell { row, slot: @agenda[at] }
      if @cells[row][goal.slot] is not none { continue }
      if not @work_out(formula, goal, edit family, edit others) { return false }
    }
  }

  true
}

fn Ledger.start(edit self, formula: Formula, inputs: Inputs) {
  @waiting.clear()
  @cells.truncate(inputs.size)
  for row, numbers in inputs {
    if row == @cells.size { @cells.push(List<Value?>.filled(formula.nodes.size, none)) }
    edit values = @cells[row]
    values.fill(none)
    for i, input in formula.inputs { values[input.slot] = Value.number(numbers[i]) }
  }
}

fn Ledger.work_out(
  edit self,
  formula: Formula,
  goal: Cell,
  edit family: Family,
  edit others: List<Family>,
) -> Bool {
  var cell = goal
  loop {
    if @first_missing(formula, cell) is some(missing) {
      @waiting.push(cell)
      cell = missing
      continue
    }

    if @budget < 0 or (@stops_at_long_power and @is_long_power(formula, cell)) { return false }
    value = if @step_at[cell.slot] is some(index) {
      exact = @known(cell.row, formula.steps[index].unrounded)
      round_step(formula, index, exact, edit family, edit others)
    } else {
      @node_value(formula, cell)
    }

    if value is :number(number) { @budget -= number.bits() }
    @cells[cell.row][cell.slot] = value
    cell = @waiting.pop() else return true
  }
}

inline fn Ledger.known(self, row: Size, slot: Slot) -> read Value {
  @cells[row][slot] else panic("a cell waits for those that it needs")
}

inline fn Ledger.if_missing(self, row: Size, slot: Slot) -> Cell? {
  if @cells[row][slot] is none { Cell { row, slot } } else { none }
}

// Returns a cell that has to be worked out before this one.
inline fn Ledger.first_missing(self, formula: Formula, cell: Cell) -> Cell? {
  row = cell.row
  match formula.nodes[cell.slot] {
    :constant(_) => none
    :named => @if_missing(row, formula.steps[try @step_at[cell.slot]].unrounded)
    :operation(_, left, right) => @if_missing(row, left) else @if_missing(row, right)
    :choice(condition, if_true, if_false) => match @cells[row][condition] {
      none => Cell { row, slot: condition }
      some(:number(holds)) => @if_missing(row, if holds.sign() != 0 { if_true } else { if_false })
      some(:undefined(_)) => none
    }
    :previous(source, first) => if row == 0 {
      @if_missing(0, first)
    } else {
      @if_missing(row - 1, source)
    }
    :last(source) => @if_missing(@cells.size - 1, source)
  }
}

fn Ledger.is_long_power(self, formula: Formula, cell: Cell) -> Bool {
  formula.nodes[cell.slot] is :operation(:power, base, exponent)
    and is_long_power(@known(cell.row, base), @known(cell.row, exponent))
}

inline fn Ledger.node_value(self, formula: Formula, cell: Cell) -> Value {
  row = cell.row
  match formula.nodes[cell.slot] {
    :constant(number) => :number(number)
    :named => panic("an input is given, and a step is rounded")
    :operation(operator, left, right) =>
      value.apply(operator, @known(row, left), @known(row, right))
    :choice(condition, if_true, if_false) => {
      :number(holds) = @known(row, condition) else return @known(row, condition)
      @known(row, if holds.sign() != 0 { if_true } else { if_false })
    }
    :previous(source, first) => if row == 0 { @known(0, first) } else { @known(row - 1, source) }
    :last(source) => @known(@cells.size - 1, source)
  }
}

// Returns what one of the family's roundings makes of a step's value. The candidates that make
// something else of it are moved to `others`.
fn round_step(
  formula: Formula,
  index: Size,
  exact: Value,
  edit family: Family,
  edit others: List<Family>,
) -> Value {
  step = formula.steps[index]
  var rounded: Value? = none, parted = Family()
  for choice in step.first..step.end {
    modes = family[choice]
    if modes == 0 { continue }
    kept = modes_giving(edit rounded, exact, formula.choices[choice].precision, modes)
    if kept == modes { continue }
    if parted.is_empty() { parted = without_step(family, step) }
    (family[choice], parted[choice]) = (kept, modes & ~kept)
  }

  if not parted.is_empty() { others.push(parted) }
  rounded else panic("a family has a rounding for each step")
}

fn without_step(family: [Modes], step: Step) -> Family {
  var rest = copy family
  rest[step.first..step.end].fill(0)
  rest
}

// Returns those of the modes that give `rounded`. If that's none, one of the modes first sets it.
inline fn modes_giving(
  edit rounded: Value?,
  exact: Value,
  precision: Precision,
  modes: Modes,
) -> Modes {
  if precision.unit() is some(unit) and exact is :number(number) {
    near = neighbors(number, unit)
    return keep_if_same(edit rounded, :number(near.toward), modes & ~near.away_modes)
      | keep_if_same(edit rounded, :number(near.away), modes & near.away_modes)
  }

  keep_if_same(edit rounded, exact, modes)
}

inline fn keep_if_same(edit rounded: Value?, take value: Value, modes: Modes) -> Modes {
  if modes == 0 { return 0 }
  if rounded is some(first) {
    return if witness.are_same(first, value) { modes } else { 0 }
  }

  rounded = value
  modes
}
