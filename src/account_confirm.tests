import ./account_search
import ./helpers { example, load_accounts }
import ./number { Number }
import ./rounding { Mode }

const halves = "y = previous(y, 0) + x / 2 round up, down to 0 places"

test "every account of a small job is confirmed" {
  (plan, rows) = load_accounts(halves, "id,x,y\nA,2,1\nB,4,\nA,2,2\nB,1,3\n")
  expect survivors(account_search.survivors(plan, rows), plan, rows) == 2
}

test "the budget covers the README's invoice and loan" {
  kind = each("invoice", "loan")
  (plan, rows) = load_accounts(example("{kind}.formula"), example("{kind}.csv").replace(kind, "id"))
  expect survivors(account_search.survivors(plan, rows), plan, rows) == rows.accounts.size
}

test "the budget stops at a long power, or a very long account" {
  (step, rows_of_b) = each(("y = x ^ x", "B,2001,\n"), ("y = sum(x)", "B,1,\n".repeat(100_000)))
  (plan, rows) = load_accounts(step, "id,x,y\nA,1,1\n{rows_of_b}")
  expect survivors([family.every_candidate(plan.formula)], plan, rows) == 1
}

test "an explanation that doesn't fit a later row is caught, whichever part of a family it is" {
  (plan, rows) = load_accounts(halves, "id,x,y\nA,2,1\nB,4,\nB,1,{each(2, 3)}\n")
  expect survivors([family.every_candidate(plan.formula)], plan, rows) fails Disagreement {}
}

test "a miss that isn't real is caught, and so is one that's left out" {
  (plan, rows) = load_accounts("y = sum(x)", "id,x,y\nA,1,1\nB,2,9\nB,3,8\n")
  var fit = copy account_search.closest(plan, rows, 1)[0]
  closest([fit], plan, rows)
  expect closest([Fit { ..fit, misses: fit.misses[..1] }], plan, rows) fails Disagreement {}
  fit.misses[1].got = :number(Number.whole(each(6, 8)))
  expect closest([fit], plan, rows) fails Disagreement {}
}

test "outcomes that are swapped, repeated, alone or those of an earlier row are caught" {
  (plan, _) = load_accounts(halves, "id,x,y\nA,2,1\n")
  inputs: Inputs = [[Number.whole(1)], [Number.whole(1)]]
  [down, up] = [Mode.down, :up].map(mode => Outcome {
    answers: [Number.whole(2 * Int(mode is :up))],
    families: [[mode.bit()]],
  }) else panic("there are two")

  outcomes([down, up], plan, inputs)
  wrong: List<List<Outcome>> = [
    [Outcome { ..down, families: up.families }, Outcome { ..up, families: down.families }],
    [down, down],
    [down],
    [down, Outcome { ..up, answers: [Number.whole(1)] }],
  ]

  expect outcomes(each(wrong), plan, inputs) fails Disagreement {}
}
