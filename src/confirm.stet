// Has the witness confirm what the searches found, before any of it is printed.
import parallel
import ./family { Family }
import ./meaning { Answers, agree }
import ./number { Number }
import ./plan { Plan, needed_nodes }
import ./ranking { Fit, Miss }
import ./ratio
import ./samples { Samples }
import ./suggestion { Outcome }
import ./value { Value }
import ./witness { Question }

// Only a bug can cause this.
pub data Disagreement {}

// Every candidate in these families gives these values for the result columns.
pub spec fn all_give(plan: Plan, families: [Family], inputs: [Number], values: [Value?]) -> Bool {
  values.size == plan.result_slots.size and every family in families {
    meaning.gives(plan.formula, family, inputs, Answers { slots: plan.result_slots, values })
  }
}

// Returns false if the budget ran out.
fn confirm_all(
  plan: Plan,
  is_needed: [Bool],
  families: [Family],
  inputs: [Number],
  values: [Value?],
  edit budget: Int,
) -> Bool {
  claim if succeeds and result { all_give(plan, families, inputs, values) }

  answers = Answers { slots: plan.result_slots, values }
  for family in families {
    if Question { formula: plan.formula, is_needed, family, inputs, answers }.is_so(edit budget) {
      continue
    }

    if budget < 0 { return false }
    fail Disagreement {}
  }

  true
}

// To confirm every row of a large job would take as long as the plain search. This much takes about
// half a millisecond.
pub const usual_budget = 8192

fn as_values(results: [Number?]) -> List<Value?> {
  claim result.size == results.size
  claim every i, cell in results { result[i] == cell.map(number => Value.number(number)) }

  results.map(cell => cell.map(number => Value.number(number)))
}

// Returns how many of the first rows the budget allowed for.
pub fn survivors(
  families: [Family],
  plan: Plan,
  samples: Samples,
  allowance: Int = usual_budget,
) -> Size {
  claim if succeeds {
    every row in 0..result {
      all_give(plan, families, samples.inputs_of(row), as_values(samples.results_of(row)))
    }
  }

  is_needed = needed_nodes(plan.formula, plan.result_slots)
  var budget = allowance
  for row in 0..samples.row_count() {
    (inputs, values) = (samples.inputs_of(row), as_values(samples.results_of(row)))
    if not confirm_all(plan, is_needed, families, inputs, values, edit budget) { return row }
  }

  samples.row_count()
}

// Each of the families gives the answer that the miss shows, and that isn't the result.
pub spec fn is_missed(
  miss: Miss,
  families: [Family],
  plan: Plan,
  inputs: [Number],
  expected: Number,
) -> Bool {
  not agree(miss.got, :number(expected)) and any values: List<Value?> {
    values.get(miss.column) == some(some(miss.got)) and all_give(plan, families, inputs, values)
  }
}

// Returns how many of the fit's first misses the budget allowed for.
pub fn misses(fit: Fit, plan: Plan, samples: Samples, allowance: Int) -> Size {
  claim if succeeds {
    result <= fit.misses.size and every miss in fit.misses[..result] {
      is_missed(miss, fit.families, plan, samples.inputs_of(miss.row), miss.expected(samples))
    }
  }

  is_needed = needed_nodes(plan.formula, plan.result_slots)
  var budget = allowance
  for at, miss in fit.misses {
    if miss.got.is_number(miss.expected(samples)) { fail Disagreement {} }
    var values = List<Value?>.filled(plan.result_slots.size, none)
    values[miss.column] = miss.got
    if not confirm_all(
      plan,
      is_needed,
      fit.families,
      samples.inputs_of(miss.row),
      values,
      edit budget,
    ) {
      return at
    }
  }

  fit.misses.size
}

// The fits share one budget.
pub fn closest(fits: [Fit], plan: Plan, samples: Samples) {
  for fit in fits { _ = misses(fit, plan, samples, usual_budget / fits.size) }
}

// Each explanation gives the answers that it's listed under, and no two outcomes have the same
// ones.
pub spec fn tell_apart(outcomes: [Outcome], plan: Plan, inputs: [Number]) -> Bool {
  are_distinct(outcomes) and every outcome in outcomes { is_given(outcome, plan, inputs) }
}

// There are at least two outcomes, each has a family, and their answers are in strict order.
pub spec fn are_distinct(outcomes: [Outcome]) -> Bool {
  outcomes.size >= 2
    and (every outcome in outcomes { outcome.families.size > 0 })
    and every j in 0..outcomes.size {
      every i in 0..j { comes_before(outcomes[i].answers, outcomes[j].answers) }
    }
}

spec fn is_given(outcome: Outcome, plan: Plan, inputs: [Number]) -> Bool {
  all_give(
    plan,
    outcome.families,
    inputs,
    outcome.answers.map(answer => some(Value.number(answer))),
  )
}

// The first answers that differ are in order.
spec fn comes_before(a: [Number], b: [Number]) -> Bool {
  opaque
  any at in 0..min(a.size, b.size) { differ_first_at(a, b, at) }
}

spec fn differ_first_at(a: [Number], b: [Number], at: Int) -> Bool {
  0 <= at < min(a.size, b.size)
    and ratio.of(a[at]).is_below(ratio.of(b[at]))
    and every i in 0..at { ratio.of(a[i]).equals(ratio.of(b[i])) }
}

pub fn outcomes(all: [Outcome], plan: Plan, inputs: [Number]) {
  claim if succeeds { tell_apart(all, plan, inputs) }

  check_distinct(all)
  is_needed = needed_nodes(plan.formula, plan.result_slots)
  for outcome in all {
    values = outcome.answers.map(answer => some(Value.number(answer)))
    if not confirm_fully(plan, is_needed, outcome.families, inputs, values) { fail Disagreement {} }
  }
}

pub fn check_distinct(all: [Outcome]) {
  claim if succeeds { are_distinct(all) }

  if all.size < 2 { fail Disagreement {} }
  for at, outcome in all {
    is_confirmed = not outcome.families.is_empty()
      and (at == 0 or is_before(all[at - 1].answers, outcome.answers))
    if not is_confirmed { fail Disagreement {} }

    prove every i in 0..at { comes_before(all[i].answers, outcome.answers) } by {
      if i < at - 1 {
        order_is_transitive(all[i].answers, all[at - 1].answers, outcome.answers)
      }
    }
  }
}

// This is about as much work as the replay that found the families, so it has no budget.
fn confirm_fully(
  plan: Plan,
  is_needed: [Bool],
  families: [Family],
  inputs: [Number],
  values: [Value?],
) -> Bool {
  claim if result { all_give(plan, families, inputs, values) }

  answers = Answers { slots: plan.result_slots, values }
  verdicts = parallel.map(families, family => {
    var budget = Int.max_value()
    Question { formula: plan.formula, is_needed, family, inputs, answers }.is_so(edit budget)
  })

  not verdicts.has(false)
}

fn is_before(a: [Number], b: [Number]) -> Bool {
  claim if result { comes_before(a, b) }

  for at in 0..a.size {
    invariant at <= b.size and every i in 0..at { ratio.of(a[i]).equals(ratio.of(b[i])) }

    order = a[at].compare(b[at])
    if order != 0 { return order < 0 }
  }

  false
}

proof fn order_is_transitive(a: [Number], b: [Number], c: [Number]) {
  require comes_before(a, b), comes_before(b, c)
  claim comes_before(a, c)

  prove every p in 0..b.size, q in 0..b.size {
    if differ_first_at(a, b, p) and differ_first_at(b, c, q) { differ_first_at(a, c, min(p, q)) }
  } by {
    at = min(p, q)
    ratio.order_is_transitive(ratio.of(a[at]), ratio.of(b[at]), ratio.of(c[at]))
  }
}
