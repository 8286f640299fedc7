import ./model

test "the finalists fail just their rows, and no other candidate fails as few" (
  seed: Int,
  count: u8,
  limit: u8,
  has_doubts: Bool,
) {
  style = if has_doubts {
    model.doubtful_rows
  } else {
    model.Style { max_rows: 12, long_chance: 0.02 }
  }

  case = model.random_case(seed, 0.1, style)
  (plan, samples) = case.load()
  engine = case.engine(plan)
  splitter = Splitter.new(plan, samples, engine.walk.block)
  (wanted, max_failures) = (1 + count % 3, limit % 8)
  scout = Scout { plan, samples, engine, splitter, row_count: samples.row_count() }
  found = scout.finalists([family.every_candidate(plan.formula)], wanted, max_failures)

  cutoff = found.get(wanted - 1)?.rows.size else max_failures
  expect found.all(finalist => finalist.rows.size <= cutoff)
  for candidate in case.candidates() {
    var rows: List<Size> = case.misses(candidate).map(miss => Size(miss.row))
    rows.dedup()
    for finalist in found {
      expect model.holders(plan.formula, finalist.families, candidate) == Int(finalist.rows == rows)
    }

    expect rows.size > cutoff or found.any(finalist => finalist.rows == rows)
  }
}

test "each part of a lead has the failures from before it was divided, and its own" {
  before = each(3, rows_worth_sharing, 3 * rows_worth_sharing + 5)
  var whole = Failures {}
  for row in reverse 0..before {
    whole.push(row)
    whole.share()
  }

  var part = copy whole
  part.push(before)
  expect whole.size == before and whole.sorted() == List.filled_by(before, row => Size(row))
  expect part.size == before + 1 and part.sorted() == whole.sorted() + [Size(before)]
}
