import random
import ./block { Block }
import ./helpers { load }

test "a try isn't dropped if the replay stops before the families that disagree" {
  (plan, rows) = load("input x from 0.1 to 0.9\ny = x round up, down to 0 places", "x,y\n1,1")
  domains = domain.usual_domains(plan.formula, rows).filter_map(one => one.small())
  var rng = random.new(0), walk = Walk.new(Block.new(plan) else panic("this unit is short"))
  var tries = Tries.draw(rows, domains, 10, edit rng)
  tries.drop_by_replay(
    plan,
    edit walk,
    Batch.of(plan, [family.every_candidate(plan.formula)]),
    each(1, 2),
  )
  expect tries.count == 10
}
