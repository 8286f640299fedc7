import ./model
import ./replay { Replay, Row }
import ./samples { Samples }
import ./formula

fn one_at_a_time(
  plan: Plan,
  rows: Samples,
  start: Batch,
  indexes: [Size],
  max_failures: Size,
) -> Batch {
  var batch = copy start, replay = Replay.new(plan)
  for index in indexes {
    var next = Batch.new(plan)
    (inputs, results) = (rows.inputs_of(index), rows.results_of(index))
    replay.run(
      plan,
      batch,
      Row { inputs, results, max_failures },
      part => next.push(part.family, part.failures),
    )
    batch = next
  }

  batch
}

test "a block gives the parts that its rows give one at a time, in the same order" (
  seed: Int,
  allowed: u8,
) {
  (plan, rows) = model.random_case(seed, 0.1, model.short_rows).load()
  max_failures = [0, 2, 100][allowed % 3]
  start = one_at_a_time(
    plan,
    rows,
    Batch.of(plan, [family.every_candidate(plan.formula)]),
    [Size(0)].first_items(allowed & 1),
    1,
  )
  var walk = Walk.new(Block.new(plan) else panic("these units are short"))
  var indexes: List<Size> = List.filled_by(rows.row_count(), i => i)
  while not indexes.is_empty() {
    var parts = Batch.new(plan)
    walk.block.load(plan, rows, indexes)
    expect walk.run(plan, start, max_failures, 1_000_000, part => {
      if part.failures <= max_failures { parts.push(part.family, part.failures) }
    })

    if walk.unsure == 0 {
      expect parts == one_at_a_time(plan, rows, start, indexes, max_failures)
      return
    }

    _ = indexes.remove(lanes.first_in(walk.unsure))
  }
}

test "a walk stops once it has too many parts" {
  parsed = formula.parse("y = x round up, down to 0..1 places")
  rows = samples.parse("x,y\n0.25,1", parsed)
  plan = Plan.new(parsed, rows.result_columns)
  var walk = Walk.new(Block.new(plan) else panic("these units are short"))
  walk.block.load_run(plan, rows, 0, 1)
  all = Batch.of(plan, [family.every_candidate(parsed)])
  expect walk.run(plan, all, 1, 4, _ => {}) and walk.unsure == 0
  expect not walk.run(plan, all, 1, 3, _ => {})
}
