// A second opinion on whether a family gives some answers. It's small and slow, and it's proved
// against ./meaning. It works from the formula alone, and shares no search with the rest.
import ./choices { Precision }
import ./expression { Node, Slot }
import ./formula { Formula, Step }
import ./meaning { Answers, Pick, Run, agree, agreement_is_transitive, is_rounded }
import ./number { Number }
import ./ratio
import ./rounding { Mode, Modes, neighbors }
import ./value { Value }

// Nodes that aren't needed are left out, since they could take any time to work out.
pub data Question {
  formula: read Formula,
  is_needed: [Bool],
  family: [Modes],
  inputs: [Number],
  answers: Answers,
}

// Returns false if a candidate gives another answer, or if that's still open when the budget is
// spent. Each value that's worked out takes its length in words from the budget.
pub fn Question.is_so(self, edit budget: Int) -> Bool {
  claim if result { meaning.gives(@formula, @family, @inputs, @answers) }

  var values = List<Value?>()
  values.reserve(@formula.nodes.size)
  @is_so_from(0, edit values, edit budget)
}

spec fn Question.fits(self, run: Run) -> Bool {
  opaque
  run.candidate.is_in(@formula, @family) and run.is_of(@formula, @inputs)
}

// The run has each of the values that have been worked out so far.
spec fn starts(run: Run, values: [Value?]) -> Bool {
  opaque
  every slot, known in values { known is not some(value) or agree(run.at(slot), value) }
}

// `values` has the nodes as far as the step before this one. More are added after those.
fn Question.is_so_from(self, index: Size, edit values: List<Value?>, edit budget: Int) -> Bool {
  spec before = old values
  claim before.is_prefix_of(values)
  claim every run: Run {
    if result and @fits(run) and starts(run, before) { run.has(@answers) }
  }

  step = @formula.steps.get(index) else return @are_answered(values)
  if not @work_out(step.slot, edit values, edit budget) { return false }
  spec worked = values
  for at, rounded in @values_of(index, values) {
    invariant worked.is_prefix_of(values)
    invariant every run: Run {
      if @fits(run)
          and starts(run, worked)
          and is_among(run.at(step.slot), @values_of(index, worked)[..at]) {
        run.has(@answers)
      }
    }

    budget -= 1
    values.truncate(step.slot)
    values.push(rounded)

    if budget < 0 or not @is_so_from(index + 1, edit values, edit budget) { return false }
  }

  true
}

spec fn is_like(value: Value, known: Value?) -> Bool {
  known is not some(other) or agree(value, other)
}

spec fn is_among(value: Value, list: [Value?]) -> Bool {
  any known in list { is_like(value, known) }
}

fn known(values: [Value?], slot: Slot) -> read Value {
  claim every run: Run {
    if starts(run, values) { agree(run.at(slot), result) }
  }

  values[slot] else panic("whatever a needed node depends on is needed")
}

pub fn are_same(a: Value, b: Value) -> Bool {
  claim result == agree(a, b)

  if b is :number(number) { a.is_number(number) } else { a is :undefined(_) }
}

fn Question.are_answered(self, values: [Value?]) -> Bool {
  claim every run: Run {
    if result and starts(run, values) { run.has(@answers) }
  }

  for at, answer in @answers.values {
    wanted = answer else continue
    got = known(values, @answers.slots[at])
    if not are_same(got, wanted) { return false }
  }

  true
}

// Adds the nodes that come before `end`. Returns false if the budget won't cover them.
fn Question.work_out(self, end: Slot, edit values: List<Value?>, edit budget: Int) -> Bool {
  require values.size <= end
  claim (values.size == end or not result) and (old values).is_prefix_of(values)
  claim every run: Run {
    if @fits(run) and starts(run, old values) { starts(run, values) }
  }

  while values.size < end {
    if @is_needed[values.size] { budget -= cost(@formula.nodes[values.size], values) }
    if budget < 0 { return false }
    next = if @is_needed[values.size] { some(@next_value(values)) } else { none }
    values.push(next)
  }

  true
}

// Says about how many words the node's value will take. A power's can be millions.
fn cost(node: Node, values: [Value?]) -> Int {
  :operation(operator, left, right) = node else return 1
  (:number(a), :number(b)) = (known(values, left), known(values, right)) else return 1
  if operator is not :power { return max(length(a), length(b)) }
  exponent = b.abs().to_integer()?.to_int() else 0
  if exponent > value.max_exponent { 1 } else { length(a) * (1 + exponent) }
}

fn length(number: Number) -> Int {
  :long(long) = number else return 1
  long.units.magnitude.limbs.size + long.scale.magnitude.limbs.size
}

fn Question.next_value(self, values: [Value?]) -> Value {
  claim every run: Run {
    if @fits(run) and starts(run, values) { agree(run.at(values.size), result) }
  } by {
    node = @formula.nodes[values.size]
    prove run.follows(node, values.size)
    if node is :operation(operator, left, right)
        and values[left] is some(a)
        and values[right] is some(b) {
      meaning.results_agree(
        operator,
        (run.at(left), run.at(right), run.at(values.size)),
        (a, b, result),
      )
    }

    if node is :choice(condition, if_true, if_false) and values[condition] is some(:number(holds)) {
      if run.at(condition) is :number(own) { ratio.sides_agree(ratio.of(own), ratio.of(holds), 0) }
    }
  }

  match @formula.nodes[values.size] {
    :constant(number) => :number(number)
    :named => {
      at = @formula.inputs.find_where(input => input.slot == values.size)
        else panic("this is an input")
      :number(@inputs[at])
    }
    :previous(_, _) | :last(_) => panic("this witness is only asked about rows that stand alone")
    :operation(operator, left, right) =>
      value.apply(operator, known(values, left), known(values, right))
    :choice(condition, if_true, if_false) => {
      value.choose(known(values, condition), known(values, if_true), known(values, if_false))
    }
  }
}

// Returns each value that the family can give this step, or just none if the step isn't needed.
fn Question.values_of(self, index: Size, values: [Value?]) -> List<Value?> {
  claim every run: Run {
    if @fits(run) and starts(run, values) { is_among(run.at(@formula.steps[index].slot), result) }
  }

  step = @formula.steps[index]
  if not @is_needed[step.slot] { return [none] }
  exact = known(values, step.unrounded)
  var found = List<Value?>()
  for choice in step.first..step.end {
    invariant every run: Run {
      if @fits(run)
          and starts(run, values)
          and run.candidate.picks.get(index) is some(pick)
          and pick.choice < choice {
        is_among(run.at(step.slot), found)
      }
    }

    spec earlier = found
    add_roundings(exact, @formula.choices[choice].precision, @family[choice], edit found)
    prove every run: Run {
      if @fits(run)
          and starts(run, values)
          and run.candidate.picks.get(index) is some(pick)
          and pick.choice == choice {
        is_among(run.at(step.slot), found)
      }
    } by {
      is_covered(
        found,
        exact,
        @formula.choices[choice].precision,
        run.candidate.picks[index].mode,
        run.at(step.unrounded),
        run.at(step.slot),
      )
    }
  }

  found
}

spec fn covers(found: [Value?], exact: Value, precision: Precision, mode: Mode) -> Bool {
  opaque
  any rounded: Value {
    is_rounded(rounded, exact, precision, mode) and is_among(rounded, found)
  }
}

proof fn is_covered(
  found: [Value?],
  exact: Value,
  precision: Precision,
  mode: Mode,
  own: Value,
  rounded: Value,
) {
  require covers(found, exact, precision, mode),
    agree(own, exact),
    is_rounded(rounded, own, precision, mode)
  claim is_among(rounded, found)

  prove every other: Value {
    if is_rounded(other, exact, precision, mode) and is_among(other, found) {
      is_among(rounded, found)
    }
  } by {
    meaning.roundings_agree((own, rounded), (exact, other), precision, mode)
  }
}

fn add_roundings(exact: Value, precision: Precision, modes: Modes, edit found: List<Value?>) {
  claim (old found).is_prefix_of(found)
  claim every mode: Mode {
    if modes & mode.bit() != 0 { covers(found, exact, precision, mode) }
  }

  if modes == 0 { return }
  if precision.unit() is some(unit) and exact is :number(number) {
    near = neighbors(number, unit)
    spec sides = near
    if modes & ~near.away_modes != 0 { add_new(:number(near.toward), edit found) }
    if modes & near.away_modes != 0 { add_new(:number(near.away), edit found) }
    prove every mode: Mode {
      if modes & mode.bit() != 0 { covers(found, exact, precision, mode) }
    } by {
      unfold is_rounded(:number(sides.chosen_by(mode)), exact, precision, mode)
    }
  } else {
    add_new(exact, edit found)
  }
}

fn add_new(value: Value, edit found: List<Value?>) {
  claim (old found).is_prefix_of(found) and is_among(value, found)

  if not found.any(known => known is some(other) and are_same(value, other)) { found.push(value) }
}
