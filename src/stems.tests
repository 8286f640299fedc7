import ./model

test "the stems' parts are the row's parts, with the same numbers" (seed: Int, allowed: u8) {
  case = model.random_case(seed, 0.3, model.doubtful_rows)
  (plan, rows) = case.load()
  (all, last, max_failures) =
    (family.every_candidate(plan.formula), rows.row_count() - 1, allowed % 3)
  batch = model.one_at_a_time(plan, rows, Batch.of(plan, [all]), [0], max_failures)
  if batch.size() == 0 { return }

  var engine = case.engine(plan), parts = Batch.new(plan)
  stems = find(plan, rows, copy engine, batch, Rows { first: last, max_failures }, [all], 2)
  stems.each_wanted_part(edit engine, (index, part, failures) => {
    expect index == parts.size()
    parts.push(part, failures)
  })

  expect parts == model.one_at_a_time(plan, rows, batch, [last], max_failures)
}
