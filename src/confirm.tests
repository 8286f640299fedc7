import ./helpers { example, load }
import ./solve
import ./span
import ./rounding

test "the budget covers every row of the README's example" {
  (plan, rows) = load(example("late_fee.formula"), example("late_fee.csv"))
  expect survivors(solve.survivors(plan, rows), plan, rows) == 12
}

test "the budget covers every miss of a small job" {
  (plan, rows) = load(example("late_fee.formula").replace("1.2", "1.3"), example("late_fee.csv"))
  for fit in solve.closest(plan, rows, 3) { expect misses(fit, plan, rows, usual_budget / 3) == 12 }
}

test "a power with a million digits isn't begun" {
  (plan, rows) = load("y = x ^ 100000 round down to 2 places", "x,y\n1.000001,1.10\n")
  expect survivors(solve.survivors(plan, rows), plan, rows) == 0
}

test "a miss is confirmed if its exponent is too large to work out" {
  (plan, rows) = load("y = x ^ 100001 round down to 2 places", "x,y\n1.000001,1.10\n")
  expect misses(solve.closest(plan, rows, 1)[0], plan, rows, usual_budget) == 1
}

test "an explanation that doesn't fit is caught" {
  (plan, rows) = load("y = x round up, down to 0 places", "x,y\n1,1\n0.5,1\n")
  expect survivors([family.every_candidate(plan.formula)], plan, rows) fails Disagreement {}
}

test "a miss that isn't real is caught" {
  (plan, rows) = load("y = x round down to 0 places", "x,y\n0.5,1\n")
  var fit = copy solve.closest(plan, rows, 1)[0]
  fit.misses[0].got = :number(Number.whole(each(1, 2)))
  expect misses(fit, plan, rows, usual_budget) fails Disagreement {}
  expect closest(solve.closest(plan, rows, 1) + [fit], plan, rows) fails Disagreement {}
}

test "outcomes that are swapped, repeated or alone are caught" {
  (plan, _) = load("y = x round up, down to 0 places", "x,y\n1,1\n")
  half = span.number_on_scale(5, 1, 1)
  [down, up] = [rounding.Mode.down, :up].map(mode => Outcome {
    answers: [Number.whole(Int(mode is :up))],
    families: [[mode.bit()]],
  }) else panic("there are two")

  outcomes([down, up], plan, [half])
  swapped: List<Outcome> = [
    Outcome { ..down, families: up.families },
    Outcome { ..up, families: down.families },
  ]
  wrong: List<List<Outcome>> = [swapped, [down, down], [down]]
  expect outcomes(each(wrong), plan, [half]) fails Disagreement {}
}
