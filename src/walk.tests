import ./helpers { load }
import ./model
import ./samples { Samples }

// Takes out the rows that the walk is unsure of, and compares the rest.
fn expect_same_parts(plan: Plan, rows: Samples, allowed: u8) {
  max_failures = [0, 2, 100][allowed % 3]
  start = model.one_at_a_time(
    plan,
    rows,
    Batch.of(plan, [family.every_candidate(plan.formula)]),
    [Size(0)].first_items(allowed & 1),
    1,
  )
  var walk = Walk.new(Block.new(plan) else panic("these units are short"))
  var indexes: List<Size> = List.filled_by(rows.row_count(), i => i)
  while not indexes.is_empty() {
    var parts = Batch.new(plan)
    walk.block.load(plan, rows, indexes)
    expect walk.run(plan, start, max_failures, 1_000_000, part => {
      if part.failures <= max_failures { parts.push(part.family, part.failures) }
    })

    if walk.unsure == 0 {
      expect parts == model.one_at_a_time(plan, rows, start, indexes, max_failures)
      return
    }

    _ = indexes.remove(lanes.first_in(walk.unsure))
  }
}

test "a block gives the parts that its rows give one at a time, in the same order" (
  seed: Int,
  allowed: u8,
) {
  (plan, rows) = model.random_case(seed, 0.1, model.short_rows).load()
  expect_same_parts(plan, rows, allowed)
}

test "a row that bounds don't settle is owned up to, and not guessed at" (seed: Int, allowed: u8) {
  (plan, rows) = model.random_case(seed, 0.1, model.doubtful_rows).load()
  expect_same_parts(plan, rows, allowed)
}

test "each way in which words fall short makes its row unsure" {
  (formula_text, csv) = each(
    // The value is lost, on a scale that needs no rounding, and the result is blank.
    ("y = (0 - x) ^ 3 + z round up, down to 18 places", "x,z,y\n0.0000001,0,\n-1,0,1"),
    // It's lost in a step that splits the family, though the result doesn't come from that.
    (
      "a = x * 1.{"0".repeat(29)}1 round up, down to 0 places\ny = if x > 5 then a else 0",
      "x,y\n1,0",
    ),
    // Its bounds are on both sides of a multiple, or of the result.
    ("y = 1 / x * x round up, down to 0 places", "x,y\n3,1"),
    ("y = 1 / x * x", "x,y\n3,1"),
    // Its bounds have fewer places than the unit.
    ("a = 10000000000000 / x round up, down to 9 places\ny = a", "x,y\n3,1"),
    // The result is too long for a word, or has no scale in common with the value.
    ("y = x round up, down to 0 places", "x,y\n0.5,1{"0".repeat(30)}"),
    ("y = x round up, down to 17 places", "x,y\n0.000000000000000001,1000"),
  )

  (plan, rows) = load(formula_text, csv)
  var walk = Walk.new(Block.new(plan) else panic("these units are short"))
  walk.block.load_run(plan, rows, 0, 1)
  expect walk.run(plan, Batch.of(plan, [family.every_candidate(plan.formula)]), 1, 100, _ => {})
  expect walk.unsure == 1
}

test "roundings to different units stay together just when they give the same value" {
  (plan, rows) = load(
    "y = x round up, down to 0..1 places or up, down to multiples of 0.25, 0.3, 2",
    "x,y\n{each("0.96", "0.04", "0.51", "1.49", "1.99", "-2.95")},1",
  )
  expect_same_parts(plan, rows, 2)
}

test "a walk stops once it has too many parts" {
  (plan, rows) = load("y = x round up, down to 0..1 places", "x,y\n0.25,1")
  var walk = Walk.new(Block.new(plan) else panic("these units are short"))
  walk.block.load_run(plan, rows, 0, 1)
  all = Batch.of(plan, [family.every_candidate(plan.formula)])
  expect walk.run(plan, all, 1, 4, _ => {}) and walk.unsure == 0
  expect not walk.run(plan, all, 1, 3, _ => {})
}
