import random
import ./block { Block }
import ./formula

test "a try isn't dropped if the replay stops before the families that disagree" {
  parsed = formula.parse("input x from 0.1 to 0.9\ny = x round up, down to 0 places")
  rows = samples.parse("x,y\n1,1", parsed)
  plan = Plan.new(parsed, rows.result_columns)
  domains = domain.usual_domains(parsed, rows).filter_map(one => one.small())
  var rng = random.new(0), walk = Walk.new(Block.new(plan) else panic("this unit is short"))
  var tries = Tries.draw(rows, domains, 10, edit rng)
  tries.drop_by_replay(
    plan,
    edit walk,
    Batch.of(plan, [family.every_candidate(parsed)]),
    each(1, 2),
  )
  expect tries.count == 10
}
