// What it means for a candidate to give an answer, for claims to speak of. Nothing here is run, and
// it knows nothing of plans, lanes or searches.
part proofs/meaning

import ./choices { Precision }
import ./expression { Node, Slot }
import ./formula { Formula, Step }
import ./number { Number }
import ./ratio { Ratio }
import ./rounding { Mode, Modes }
import ./value { Operator, Value }

// One way to round a step: one of the formula's choices, and a mode.
pub spec data Pick { choice: Int, mode: Mode }

pub spec fn Pick.is_in(self, family: [Modes], step: Step) -> Bool {
  step.first <= @choice < min(step.end, family.size) and family[@choice] & @mode.bit() != 0
}

// A pick for each step.
pub spec data Candidate { picks: List<Pick> }

pub spec fn Candidate.is_in(self, formula: Formula, family: [Modes]) -> Bool {
  opaque
  @picks.size == formula.steps.size
    and every i, step in formula.steps { @picks[i].is_in(family, step) }
}

pub spec fn Candidate.is_among(self, formula: Formula, families: [List<Modes>]) -> Bool {
  any family in families { @is_in(formula, family) }
}

// The same number, however it's written, or else both undefined.
pub spec fn agree(a: Value, b: Value) -> Bool {
  match a {
    :number(x) => b is :number(y) and ratio.of(x).equals(ratio.of(y))
    :undefined(_) => b is :undefined(_)
  }
}

pub spec fn is_rounded(rounded: Value, exact: Value, precision: Precision, mode: Mode) -> Bool {
  opaque
  if precision.unit() is some(unit) and exact is :number(x) {
    rounded is :number(y) and rounding.is_rounding(y, x, unit, mode)
  } else {
    agree(rounded, exact)
  }
}

// A candidate, and the value of each of the formula's nodes.
pub spec data Run { candidate: Candidate, values: List<Value> }

pub spec fn Run.at(self, slot: Int) -> Value {
  @values.get(slot) else :undefined(:division_by_zero)
}

// Each node's value follows from its operands, and nothing is rounded but by the candidate's picks.
pub spec fn Run.is_of(self, formula: Formula, inputs: [Number]) -> Bool {
  (every i in 0..min(inputs.size, formula.inputs.size) {
    agree(@at(formula.inputs[i].slot), :number(inputs[i]))
  })
    and (every slot, node in formula.nodes { @follows(node, slot) })
    and every i in 0..formula.steps.size { @rounds_step(formula, i) }
}

pub spec fn Run.follows(self, node: Node, slot: Int) -> Bool {
  opaque
  match node {
    :named | :previous(_, _) | :last(_) => true  // A Statement ties the last two to other rows.
    :constant(number) => agree(@at(slot), :number(number))
    :operation(operator, left, right) => value.is_result(@at(slot), operator, @at(left), @at(right))
    :choice(condition, if_true, if_false) => match @at(condition) {
      :number(holds) => agree(@at(slot), @at(if holds.top() != 0 { if_true } else { if_false }))
      :undefined(_) => @at(slot) is :undefined(_)
    }
  }
}

pub spec fn Run.rounds_step(self, formula: Formula, index: Int) -> Bool {
  step = formula.steps.get(index) else return false
  pick = @candidate.picks.get(index) else return false
  choice = formula.choices.get(pick.choice) else return false
  is_rounded(@at(step.slot), @at(step.unrounded), choice.precision, pick.mode)
}

// The values that are wanted of some nodes. One that's none may be anything.
pub data Answers { slots: [Slot], values: [Value?] } where slots.size == values.size

// Every candidate in the family gives all of these answers for these inputs.
pub spec fn gives(formula: Formula, family: [Modes], inputs: [Number], answers: Answers) -> Bool {
  opaque
  every run: Run {
    if run.candidate.is_in(formula, family) and run.is_of(formula, inputs) { run.has(answers) }
  }
}

pub spec fn Run.has(self, answers: Answers) -> Bool {
  every i, wanted in answers.values {
    wanted is not some(value) or agree(@at(answers.slots[i]), value)
  }
}

// A candidate, and its run on each of an account's rows.
pub spec data Statement { candidate: Candidate, rows: List<Run> }

pub spec fn Statement.at(self, row: Int, slot: Int) -> Value {
  @rows.get(row)?.at(slot) else :undefined(:division_by_zero)
}

// The values come from the account's own inputs, in their order, and from nothing else.
pub spec fn Statement.is_of(self, formula: Formula, inputs: [List<Number>]) -> Bool {
  @follows(formula) and @rows.size == inputs.size and every row, numbers in inputs {
    every i in 0..min(numbers.size, formula.inputs.size) {
      agree(@at(row, formula.inputs[i].slot), :number(numbers[i]))
    }
  }
}

// Every row follows the formula, whatever its inputs, and is rounded by the same picks.
pub spec fn Statement.follows(self, formula: Formula) -> Bool {
  opaque
  every row, run in @rows {
    run.candidate == @candidate
      and run.is_of(formula, [])
      and every slot, node in formula.nodes { @links(node, row, slot) }
  }
}

pub spec fn Statement.links(self, node: Node, row: Int, slot: Int) -> Bool {
  match node {
    :previous(source, first) =>
      agree(@at(row, slot), if row == 0 { @at(0, first) } else { @at(row - 1, source) })
    :last(source) => agree(@at(row, slot), @at(@rows.size - 1, source))
    :constant(_) | :named | :operation(_, _, _) | :choice(_, _, _) => true
  }
}
