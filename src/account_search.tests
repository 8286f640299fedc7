import ./helpers { describe_fits, load_accounts }
import ./model
import ./rounding

test "bounds lead to the same findings as the ledger alone, down to the groups" (
  seed: Int,
  more: u8,
) {
  set_time_limit(120s)
  (plan, rows) = model.random_accounts(seed, [0.0, 0.03, 0.2, 1.0][more % 4]).load()
  search = Search.new(plan, rows)
  (fit_count, max_failures) = each((1, 0), (1 + Int(more) % 5, rows.row_count()))
  expect search.bounds is not none
  expect describe_fits(search.run(fit_count, max_failures))
    == describe_fits(Search { ..search, bounds: none }.run(fit_count, max_failures))
}

test "an account's misses don't change with the accounts around it" (seed: Int) {
  set_time_limit(120s)
  var case = model.random_accounts(seed, 0.3)
  for edit step in case.steps { step.ways.truncate(1) }
  (plan, rows) = case.load()
  own = rows.accounts[0][..]
  var together = closest(plan, rows, 1)[0].misses.filter(miss => own.has(miss.row))
  for edit miss in together {
    miss.row = own.find(miss.row) else panic("this row is the account's")
  }

  (_, alone) = model.Case { ..case, layout: own }.load()
  fit = closest(plan, alone, 1)[0]
  expect describe_fits([fit]) == describe_fits([Fit { ..fit, misses: together }])
}

test "a formula that doesn't suit lanes still has its one explanation" {
  (sums, places) = each((33, 2), (1, 19))
  unit = "0.{"1".pad_start(places, '0')}"
  total = List.filled(sums, "sum(x)").join(" + ")
  (plan, rows) = load_accounts(
    "y = ({total}) / {3 * sums} round up, down to multiples of {unit}",
    "id,x,y\nA,0.5,\nA,0.5,0.{"3".repeat(places)}\n",
  )
  expect Search.new(plan, rows).bounds is none
  expect survivors(plan, rows) == [[rounding.Mode.down.bit()]]
}
