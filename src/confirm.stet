// Has the witness confirm what the searches found, before any of it is printed. Only a bug can make
// it disagree, so that ends the program.
import ./family { Family }
import ./meaning { Answers }
import ./number { Number }
import ./plan { Plan, needed_nodes }
import ./ratio
import ./suggest { Outcome }
import ./value { Value }
import ./witness { Question }

// Every candidate in these families gives these values for the result columns.
pub spec fn all_give(plan: Plan, families: [Family], inputs: [Number], values: [Value?]) -> Bool {
  values.size == plan.result_slots.size and every family in families {
    meaning.gives(plan.formula, family, inputs, Answers { slots: plan.result_slots, values })
  }
}

// Returns false if the budget ran out.
fn confirm_all(
  plan: Plan,
  is_needed: [Bool],
  families: [Family],
  inputs: [Number],
  values: [Value?],
  edit budget: Int,
) -> Bool {
  claim if result { all_give(plan, families, inputs, values) }

  answers = Answers { slots: plan.result_slots, values }
  for at, family in families {
    invariant all_give(plan, families[..at], inputs, values)

    if Question { formula: plan.formula, is_needed, family, inputs, answers }.is_so(edit budget) {
      continue
    }

    if budget < 0 { return false }
    panic("the search and its witness disagree")
  }

  true
}

// Each explanation gives the answers that it's listed under, and no two outcomes have the same
// ones.
pub spec fn tell_apart(outcomes: [Outcome], plan: Plan, inputs: [Number]) -> Bool {
  outcomes.size >= 2
    and (every outcome in outcomes {
      outcome.families.size > 0 and is_given(outcome, plan, inputs)
    })
    and every j in 0..outcomes.size {
      every i in 0..j { comes_before(outcomes[i].answers, outcomes[j].answers) }
    }
}

spec fn is_given(outcome: Outcome, plan: Plan, inputs: [Number]) -> Bool {
  all_give(
    plan,
    outcome.families,
    inputs,
    outcome.answers.map(answer => some(Value.number(answer))),
  )
}

// The first answers that differ are in order.
spec fn comes_before(a: [Number], b: [Number]) -> Bool {
  opaque
  any at in 0..min(a.size, b.size) { differ_first_at(a, b, at) }
}

spec fn differ_first_at(a: [Number], b: [Number], at: Int) -> Bool {
  0 <= at < min(a.size, b.size)
    and ratio.of(a[at]).is_below(ratio.of(b[at]))
    and every i in 0..at { ratio.of(a[i]).equals(ratio.of(b[i])) }
}

pub fn outcomes(all: [Outcome], plan: Plan, inputs: [Number]) {
  claim tell_apart(all, plan, inputs)

  if all.size < 2 { panic("a suggested input has two outcomes or more") }
  is_needed = needed_nodes(plan.formula, plan.result_slots)
  var budget = Int.max_value()
  for at, outcome in all {
    invariant every done in all[..at] { done.families.size > 0 and is_given(done, plan, inputs) }
    invariant every j in 0..at {
      every i in 0..j { comes_before(all[i].answers, all[j].answers) }
    }

    values = outcome.answers.map(answer => some(Value.number(answer)))
    is_confirmed = not outcome.families.is_empty()
      and (at == 0 or is_before(all[at - 1].answers, outcome.answers))
      and confirm_all(plan, is_needed, outcome.families, inputs, values, edit budget)
    if not is_confirmed {
      panic("each outcome has explanations, and answers of its own")
    }

    prove every i in 0..at { comes_before(all[i].answers, outcome.answers) } by {
      if i < at - 1 {
        order_is_transitive(all[i].answers, all[at - 1].answers, outcome.answers)
      }
    }
  }
}

fn is_before(a: [Number], b: [Number]) -> Bool {
  claim if result { comes_before(a, b) } by { unfold comes_before(a, b) }

  for at in 0..a.size {
    invariant at <= b.size and every i in 0..at { ratio.of(a[i]).equals(ratio.of(b[i])) }

    order = a[at].compare(b[at])
    prove if order < 0 { differ_first_at(a, b, at) }
    if order != 0 { return order < 0 }
  }

  false
}

proof fn order_is_transitive(a: [Number], b: [Number], c: [Number]) {
  require comes_before(a, b), comes_before(b, c)
  claim comes_before(a, c)

  unfold comes_before(a, b)
  unfold comes_before(b, c)
  unfold comes_before(a, c)
  prove every p in 0..b.size, q in 0..b.size {
    if differ_first_at(a, b, p) and differ_first_at(b, c, q) { differ_first_at(a, c, min(p, q)) }
  } by {
    at = min(p, q)
    ratio.order_is_transitive(ratio.of(a[at]), ratio.of(b[at]), ratio.of(c[at]))
    prove every i in 0..at { ratio.of(a[i]).equals(ratio.of(c[i])) } by {
      ratio.equals_is_transitive(ratio.of(a[i]), ratio.of(b[i]), ratio.of(c[i]))
    }
  }
}
