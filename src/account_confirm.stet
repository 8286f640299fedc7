// Replays what the searches found for accounts on the ledger, before any of it is printed.
import ./confirm { Disagreement }
import ./expression { Slot }
import ./family { Family }
import ./formula { are_separate }
import ./ledger { Inputs, Ledger }
import ./meaning { Statement, agree }
import ./number
import ./plan { Plan }
import ./ranking { Fit, Miss }
import ./samples { Samples }
import ./suggestion { Outcome }
import ./value { Value }
import ./witness

// A value that a node should have, on one of an account's rows.
pub data Answer { row: Size, slot: Slot, value: Value }

spec fn has(s: Statement, answers: [Answer]) -> Bool {
  every answer in answers { agree(s.at(answer.row, answer.slot), answer.value) }
}

// Every candidate in these families gives these answers for the account. The steps of a formula
// that was parsed are always separate.
pub spec fn all_give(plan: Plan, families: [Family], inputs: Inputs, answers: [Answer]) -> Bool {
  opaque
  not are_separate(plan.formula.steps) or every s: Statement {
    if s.is_of(plan.formula, inputs) and s.candidate.is_among(plan.formula, families) {
      has(s, answers)
    }
  }
}

// Returns false if the ledger stopped.
fn confirm_all(
  edit ledger: Ledger,
  plan: Plan,
  families: [Family],
  inputs: Inputs,
  answers: [Answer],
) -> Bool {
  spec formula = plan.formula
  claim if succeeds and result { all_give(plan, families, inputs, answers) }

  var left = copy families
  loop {
    invariant every s: Statement {
      if are_separate(formula.steps)
          and s.is_of(formula, inputs)
          and s.candidate.is_among(formula, families) {
        has(s, answers) or s.candidate.is_among(formula, left)
      }
    }

    spec before = left
    var part = left.pop() else return true
    proof family.one_more_family(formula, left, part)
    prove before == left + [part]
    if not ledger.follow(plan.formula, inputs, edit part, edit left) { return false }
    if not has_answers(ledger, answers) { fail Disagreement {} }
  }
}

fn has_answers(ledger: Ledger, answers: [Answer]) -> Bool {
  claim every s: Statement {
    if result and ledger.is_true_of(s) { has(s, answers) }
  }

  for answer in answers {
    if not witness.are_same(ledger.answer(answer.row, answer.slot), answer.value) { return false }
  }

  true
}

// Returns the account's results, with what came out instead for each of the misses, which are in
// order.
fn answers_in(account: [Size], misses: [Miss], plan: Plan, samples: Samples) -> List<Answer> {
  var answers = List<Answer>()
  for at, row in account {
    for column, result in samples.results_of(row) {
      expected = result else continue
      next = misses.get(misses.partition_point(miss => (miss.row, miss.column) < (row, column)))
      value: Value = if next is some(miss) and miss.row == row and miss.column == column {
        miss.got
      } else {
        :number(expected)
      }

      answers.push(Answer { row: at, slot: plan.result_slots[column], value })
    }
  }

  answers
}

// The ledger's budget is in bits. This is enough for about 250,000 short values, or 10 ms.
pub const usual_budget = 1 << 26

// Checks that the families have just these misses in the accounts, and returns how many of the
// first ones the budget allowed for.
fn confirm_accounts(
  families: [Family],
  misses: [Miss],
  accounts: [[Size]],
  plan: Plan,
  samples: Samples,
  budget: Int,
) -> Size {
  claim if succeeds {
    result <= accounts.size and every account in accounts[..result] {
      all_give(
        plan,
        families,
        samples.inputs_of_account(account),
        answers_in(account, misses, plan, samples),
      )
    }
  }

  var ledger = Ledger.new(plan)
  (ledger.budget, ledger.stops_at_long_number) = (budget, true)
  for done, account in accounts {
    // It would take longer than the budget allows just to lay out so many cells.
    if account.size > ledger.budget / number.short_bits / plan.formula.nodes.size { return done }
    (inputs, answers) =
      (samples.inputs_of_account(account), answers_in(account, misses, plan, samples))
    if not confirm_all(edit ledger, plan, families, inputs, answers) { return done }
  }

  accounts.size
}

// Returns how many of the first accounts the budget allowed for.
pub fn survivors(families: [Family], plan: Plan, samples: Samples) -> Size {
  confirm_accounts(
    families,
    [],
    samples.accounts.map(rows => rows[..]),
    plan,
    samples,
    usual_budget,
  )
}

// The fits share one budget, which goes first to the accounts that they fail.
pub fn closest(fits: [Fit], plan: Plan, samples: Samples) {
  for fit in fits {
    if fit.misses.any(miss => miss.got.is_number(miss.expected(samples))) { fail Disagreement {} }
    failing = Set.of(fit.misses.map(miss => miss.row))
    var accounts = samples.accounts.map(rows => rows[..])
    accounts.sort_by_int(rows => Int(not rows.any(row => failing.has(row))))
    _ = confirm_accounts(
      fit.families,
      fit.misses,
      accounts,
      plan,
      samples,
      usual_budget / fits.size,
    )
  }
}

// Each explanation gives, on the last row, the answers that it's listed under, and no two outcomes
// have the same ones.
pub spec fn tell_apart(outcomes: [Outcome], plan: Plan, inputs: Inputs) -> Bool {
  confirm.are_distinct(outcomes) and every outcome in outcomes { is_given(outcome, plan, inputs) }
}

spec fn is_given(outcome: Outcome, plan: Plan, inputs: Inputs) -> Bool {
  opaque
  outcome.answers.size == plan.result_slots.size
    and (not are_separate(plan.formula.steps) or every s: Statement {
      if s.is_of(plan.formula, inputs) and s.candidate.is_among(plan.formula, outcome.families) {
        every column, answer in outcome.answers {
          agree(s.at(inputs.size - 1, plan.result_slots[column]), :number(answer))
        }
      }
    })
}

// This is about as much work as the replay that found the outcomes, so it has no budget.
pub fn outcomes(all: [Outcome], plan: Plan, inputs: Inputs) {
  claim if succeeds { tell_apart(all, plan, inputs) }

  confirm.check_distinct(all)
  var ledger = Ledger.new(plan)
  for outcome in all {
    if outcome.answers.size != plan.result_slots.size { fail Disagreement {} }
    answers = List.filled_by(outcome.answers.size, column => Answer {
      row: inputs.size - 1,
      slot: plan.result_slots[column],
      value: :number(outcome.answers[column]),
    })

    if not confirm_all(edit ledger, plan, outcome.families, inputs, answers) {
      fail Disagreement {}
    }

    prove is_given(outcome, plan, inputs)
  }
}
