// Replays one account at full length, under a family of candidates.
//
// The ledger has a cell for each node on each row. A cell is worked out once those that it needs
// are, so a sum can reach ahead, and nothing is worked out for a branch that isn't taken. Where the
// family's roundings give different values, the ledger goes on with one, and sets the rest aside.
import ./choices { Precision }
import ./expression { Slot }
import ./family { Family }
import ./formula { Formula, Step, are_separate }
import ./meaning { Candidate, Statement, agree, is_rounded }
import ./number { Number }
import ./plan { Plan }
import ./ratio
import ./rounding { Mode, Modes, neighbors }
import ./value { Value, is_long }
import ./witness

// The inputs on each of an account's rows.
pub type Inputs = List<List<Number>>

data Cell { row: Size, slot: Slot }

// Scratch space, which is reused from account to account.
pub type Ledger {
  step_at: List<Size?>,  // for each node, the step whose value it is
  agenda: List<Slot>,    // the nodes that every row needs, whichever branches it takes
  cells: List<List<Value?>> = [],
  waiting: List<Cell> = [],  // a stack, in which each cell needs the one after it
  pub stops_at_long_number: Bool = false,
  pub budget: Int = Int.max_value(),  // each value that's worked out takes its bits from this
}

pub fn Ledger.new(plan: Plan) -> Ledger {
  nodes = plan.formula.nodes[..]
  var step_at = List<Size?>.filled(nodes.size, none)
  for index, step in plan.formula.steps { step_at[step.slot] = index }

  steps = plan.stages.filter(stage => stage.is_needed).map(stage => Int(stage.step.slot))
  is_sure = plan.formula.dependencies().reached_along(steps, (from, to) => match nodes[from] {
    :choice(condition, _, _) => to == condition
    :previous(_, _) => false
    :constant(_) | :named | :operation(_, _, _) | :last(_) => true
  })

  Ledger {
    step_at,
    agenda: List.filled_by(nodes.size, slot => Slot(slot)).filter(slot => is_sure[slot]),
  }
}

// Each cell that's been worked out has the statement's value.
spec fn are_true(cells: [List<Value?>], s: Statement) -> Bool {
  opaque
  cells.size == s.rows.size and every row, values in cells { is_true(values, s, row) }
}

spec fn is_true(values: [Value?], s: Statement, row: Int) -> Bool {
  every slot, known in values { known is not some(value) or agree(s.at(row, slot), value) }
}

pub spec fn Ledger.is_true_of(self, s: Statement) -> Bool { are_true(@cells, s) }

// A family, and the others that have been set aside from it.
pub spec data Parts { family: List<Modes>, others: List<Family> }

// The family is no larger than it was, and no candidate has been lost or added.
pub spec fn Parts.come_from(self, before: Parts, formula: Formula) -> Bool {
  opaque
  every c: Candidate {
    (c.is_in(formula, before.family) or not c.is_in(formula, @family))
      and (not are_separate(formula.steps) or @have(c, formula) == before.have(c, formula))
  }
}

pub spec fn Parts.have(self, c: Candidate, formula: Formula) -> Bool {
  c.is_in(formula, @family) or c.is_among(formula, @others)
}

// Returns a result's value, for the part that was last followed.
pub fn Ledger.answer(self, row: Size, slot: Slot) -> read Value {
  claim every s: Statement {
    if @is_true_of(s) { agree(s.at(row, slot), result) }
  }

  @cells[row][slot] else panic("every result is worked out")
}

// Narrows the family to a part whose candidates all give the same values, and adds its other
// candidates to `others`. Returns false if it stopped at a long number, or the budget ran out.
pub fn Ledger.follow(
  edit self,
  formula: Formula,
  inputs: Inputs,
  edit family: Family,
  edit others: List<Family>,
) -> Bool {
  spec given = Parts { family: old family, others: old others }
  claim Parts { family, others }.come_from(given, formula)
  claim every s: Statement {
    if s.is_of(formula, inputs) and s.candidate.is_in(formula, family) { @is_true_of(s) }
  }

  @start(formula, inputs)
  for row in 0..inputs.size {
    for at in 0..@agenda.size {
      invariant every s: Statement {
        if s.is_of(formula, inputs) and s.candidate.is_in(formula, family) { are_true(@cells, s) }
      }

      goal = Cell { row, slot: @agenda[at] }
      if @cells[row][goal.slot] is not none { continue }
      if not @work_out(formula, goal, edit family, edit others) { return false }
    }
  }

  true
}

fn Ledger.start(edit self, formula: Formula, inputs: Inputs) {
  claim every s: Statement {
    if s.is_of(formula, inputs) { are_true(@cells, s) }
  }

  @waiting.clear()
  @cells.truncate(inputs.size)
  for row, numbers in inputs {
    invariant row <= @cells.size <= inputs.size
    invariant every s: Statement {
      if s.is_of(formula, inputs) {
        every done in 0..row { is_true(@cells[done], s, done) }
      }
    }

    if row == @cells.size { @cells.push(List<Value?>.filled(formula.nodes.size, none)) }
    start_row(edit @cells[row], formula, numbers)
  }
}

inline fn start_row(edit values: [Value?], formula: Formula, numbers: [Number]) {
  claim every slot, known in values {
    known is not some(value) or any i in 0..min(numbers.size, formula.inputs.size) {
      formula.inputs[i].slot == slot and value == :number(numbers[i])
    }
  }

  values.fill(none)
  for i, input in formula.inputs { values[input.slot] = Value.number(numbers[i]) }
}

fn Ledger.work_out(
  edit self,
  formula: Formula,
  goal: Cell,
  edit family: Family,
  edit others: List<Family>,
) -> Bool {
  spec given = Parts { family: old family, others: old others }
  spec cells_before = (old self).cells
  claim Parts { family, others }.come_from(given, formula)
  claim every s: Statement {
    if s.follows(formula) and s.candidate.is_in(formula, family) and are_true(cells_before, s) {
      are_true(@cells, s)
    }
  }

  var cell = goal
  loop {
    invariant every s: Statement {
      if s.follows(formula) and s.candidate.is_in(formula, family) and are_true(cells_before, s) {
        are_true(@cells, s)
      }
    }

    if @first_missing(formula, cell) is some(missing) {
      @waiting.push(cell)
      cell = missing
      continue
    }

    if @budget < 0 or (@stops_at_long_number and @is_long(formula, cell)) { return false }
    value = if @step_at[cell.slot] is some(index) {
      @step_value(formula, cell, index, edit family, edit others)
    } else {
      @node_value(formula, cell)
    }

    if value is :number(number) { @budget -= number.bits() }
    fill_in(edit @cells, cell, value)
    cell = @waiting.pop() else return true
  }
}

inline fn fill_in(edit cells: [List<Value?>], cell: Cell, take value: Value) {
  claim every s: Statement {
    if are_true(old cells, s) and agree(s.at(cell.row, cell.slot), old value) { are_true(cells, s) }
  }

  cells[cell.row][cell.slot] = value
}

inline fn Ledger.known(self, row: Size, slot: Slot) -> read Value {
  claim every s: Statement {
    if are_true(@cells, s) { row < s.rows.size and agree(s.at(row, slot), result) }
  }

  @cells[row][slot] else panic("a cell waits for those that it needs")
}

inline fn Ledger.if_missing(self, row: Size, slot: Slot) -> Cell? {
  if @cells[row][slot] is none { Cell { row, slot } } else { none }
}

// Returns a cell that has to be worked out before this one.
inline fn Ledger.first_missing(self, formula: Formula, cell: Cell) -> Cell? {
  row = cell.row
  match formula.nodes[cell.slot] {
    :constant(_) => none
    :named => @if_missing(row, formula.steps[try @step_at[cell.slot]].unrounded)
    :operation(_, left, right) => @if_missing(row, left) else @if_missing(row, right)
    :choice(condition, if_true, if_false) => match @cells[row][condition] {
      none => Cell { row, slot: condition }
      some(:number(holds)) => @if_missing(row, if holds.sign() != 0 { if_true } else { if_false })
      some(:undefined(_)) => none
    }
    :previous(source, first) => if row == 0 {
      @if_missing(0, first)
    } else {
      @if_missing(row - 1, source)
    }
    :last(source) => @if_missing(@cells.size - 1, source)
  }
}

fn Ledger.is_long(self, formula: Formula, cell: Cell) -> Bool {
  formula.nodes[cell.slot] is :operation(operator, left, right)
    and is_long(operator, @known(cell.row, left), @known(cell.row, right))
}

inline fn Ledger.node_value(self, formula: Formula, cell: Cell) -> Value {
  claim every s: Statement {
    if s.follows(formula) and are_true(@cells, s) and cell.row < @cells.size {
      agree(s.at(cell.row, cell.slot), result)
    }
  } by {
    (row, node) = (cell.row, formula.nodes[cell.slot])
    node_is_followed(s, formula, row, cell.slot)
    if node is :operation(operator, left, right)
        and @cells[row][left] is some(a)
        and @cells[row][right] is some(b) {
      meaning.results_agree(
        operator,
        (s.at(row, left), s.at(row, right), s.at(row, cell.slot)),
        (a, b, result),
      )
    }

    if node is :choice(condition, _, _) and @cells[row][condition] is some(:number(holds)) {
      if s.at(row, condition) is :number(own) {
        ratio.sides_agree(ratio.of(own), ratio.of(holds), 0)
      }
    }
  }

  row = cell.row
  match formula.nodes[cell.slot] {
    :constant(number) => :number(number)
    :named => panic("an input is given, and a step is rounded")
    :operation(operator, left, right) =>
      value.apply(operator, @known(row, left), @known(row, right))
    :choice(condition, if_true, if_false) => {
      :number(holds) = @known(row, condition) else return @known(row, condition)
      @known(row, if holds.sign() != 0 { if_true } else { if_false })
    }
    :previous(source, first) => if row == 0 { @known(0, first) } else { @known(row - 1, source) }
    :last(source) => @known(@cells.size - 1, source)
  }
}

proof fn node_is_followed(s: Statement, formula: Formula, row: Int, slot: Int) {
  require s.follows(formula), 0 <= row < s.rows.size, 0 <= slot < formula.nodes.size
  claim s.rows[row].follows(formula.nodes[slot], slot) and s.links(formula.nodes[slot], row, slot)
}

fn Ledger.step_value(
  self,
  formula: Formula,
  cell: Cell,
  index: Size,
  edit family: Family,
  edit others: List<Family>,
) -> Value {
  require formula.steps[index].slot == cell.slot
  claim Parts { family, others }.come_from(
    Parts { family: old family, others: old others },
    formula,
  )
  claim every s: Statement {
    if s.follows(formula) and s.candidate.is_in(formula, family) and are_true(@cells, s) {
      agree(s.at(cell.row, cell.slot), result)
    }
  } by {
    step_is_rounded(
      s,
      formula,
      family,
      cell.row,
      index,
      @known(cell.row, formula.steps[index].unrounded),
      result,
    )
  }

  exact = @known(cell.row, formula.steps[index].unrounded)
  round_step(formula, index, exact, edit family, edit others)
}

proof fn step_is_rounded(
  s: Statement,
  formula: Formula,
  family: [Modes],
  row: Int,
  index: Int,
  exact: Value,
  rounded: Value,
) {
  require s.follows(formula), s.candidate.is_in(formula, family)
  require 0 <= row < s.rows.size, 0 <= index < formula.steps.size
  require agree(s.at(row, formula.steps[index].unrounded), exact)
  require all_give(
    formula,
    family,
    formula.steps[index].first,
    formula.steps[index].end,
    exact,
    rounded,
  )
  claim agree(s.at(row, formula.steps[index].slot), rounded)

  step = formula.steps[index]
  pick = s.candidate.picks[index]
  precision = formula.choices[pick.choice].precision
  prove every other: Value {
    if is_rounded(other, exact, precision, pick.mode) and agree(other, rounded) {
      agree(s.at(row, step.slot), rounded)
    }
  } by {
    meaning.roundings_agree(
      (s.at(row, step.unrounded), s.at(row, step.slot)),
      (exact, other),
      precision,
      pick.mode,
    )
  }
}

// The mode rounds `exact` to this number, however that's written.
spec fn gives(exact: Value, precision: Precision, mode: Mode, rounded: Value) -> Bool {
  opaque
  any other: Value {
    is_rounded(other, exact, precision, mode) and agree(other, rounded)
  }
}

// So does each of the family's roundings, of the choices at `first..end`.
spec fn all_give(
  formula: Formula,
  family: [Modes],
  first: Int,
  end: Int,
  exact: Value,
  rounded: Value?,
) -> Bool {
  every choice in max(first, 0)..min(end, min(family.size, formula.choices.size)) {
    are_giving(family[choice], exact, formula.choices[choice].precision, rounded)
  }
}

spec fn are_giving(modes: Modes, exact: Value, precision: Precision, rounded: Value?) -> Bool {
  every mode: Mode {
    modes & mode.bit() == 0 or (rounded is some(value) and gives(exact, precision, mode, value))
  }
}

// Returns what one of the family's roundings makes of a step's value. The candidates that make
// something else of it are moved to `others`.
fn round_step(
  formula: Formula,
  index: Size,
  exact: Value,
  edit family: Family,
  edit others: List<Family>,
) -> Value {
  spec whole = old family
  claim Parts { family, others }.come_from(Parts { family: whole, others: old others }, formula)
  claim all_give(
    formula,
    family,
    formula.steps[index].first,
    formula.steps[index].end,
    exact,
    result,
  )

  step = formula.steps[index]
  var rounded: Value? = none, parted = Family()
  for choice in step.first..step.end {
    invariant all_give(formula, family, step.first, choice, exact, rounded)
    invariant family.size == whole.size and every i in choice..family.size { family[i] == whole[i] }
    invariant if parted.is_empty() {
      family == whole
    } else {
      is_shared(whole, step, family, parted)
    }

    modes = family[choice]
    if modes == 0 { continue }
    kept = modes_giving(edit rounded, exact, formula.choices[choice].precision, modes)
    if kept == modes { continue }
    if parted.is_empty() { parted = without_step(family, step) }
    (family[choice], parted[choice]) = (kept, modes & ~kept)
  }

  proof if not parted.is_empty() {
    sharing_keeps_all(formula, index, whole, family, parted, others)
  }

  if not parted.is_empty() { others.push(parted) }
  rounded else panic("a family has a rounding for each step")
}

// The two have the whole's roundings for this step between them, and all of those for other steps.
spec fn is_shared(whole: [Modes], step: Step, a: [Modes], b: [Modes]) -> Bool {
  a.size == whole.size and b.size == whole.size and every i, modes in whole {
    if step.first <= i < step.end { a[i] | b[i] == modes } else { a[i] == modes and b[i] == modes }
  }
}

proof fn sharing_keeps_all(
  formula: Formula,
  index: Size,
  whole: Family,
  kept: Family,
  parted: Family,
  others: List<Family>,
) {
  require index < formula.steps.size, is_shared(whole, formula.steps[index], kept, parted)
  claim Parts { family: kept, others: others + [parted] }.come_from(
    Parts { family: whole, others },
    formula,
  )
}

fn without_step(family: [Modes], step: Step) -> Family {
  var rest = copy family
  rest[step.first..step.end].fill(0)
  rest
}

// Returns those of the modes that give `rounded`. If that's none, one of the modes first sets it.
inline fn modes_giving(
  edit rounded: Value?,
  exact: Value,
  precision: Precision,
  modes: Modes,
) -> Modes {
  claim result & ~modes == 0 and (old rounded is none or rounded == old rounded)
  claim are_giving(result, exact, precision, rounded)

  if precision.unit() is some(unit) and exact is :number(number) {
    near = neighbors(number, unit)
    return keep_if_same(edit rounded, :number(near.toward), modes & ~near.away_modes)
      | keep_if_same(edit rounded, :number(near.away), modes & near.away_modes)
  }

  keep_if_same(edit rounded, exact, modes)
}

inline fn keep_if_same(edit rounded: Value?, take value: Value, modes: Modes) -> Modes {
  claim old rounded is none or rounded == old rounded
  claim result == 0 or (result == modes and rounded is some(first) and agree(old value, first))

  if modes == 0 { return 0 }
  if rounded is some(first) {
    return if witness.are_same(first, value) { modes } else { 0 }
  }

  rounded = value
  modes
}
