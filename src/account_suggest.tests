import ./account_search
import ./digits
import ./helpers { describe_suggestion, load_accounts }
import ./model

test "short accounts come first, and each row that's tried is a try" (longest: u16, tries: u16) {
  limit = 1 + Int(longest)
  lengths = bands(limit, tries).flat_map(band => List.filled_by(band.count, i => band.length(i)))
  expect lengths.is_sorted() and lengths.all(length => 1 <= length <= limit)
  expect lengths.sum() <= tries and lengths.is_empty() == (tries == 0)
}

test "the usual tries reach every length up to 64, and the longest loan" {
  lengths = bands(360, 50_000).flat_map(band => List.filled_by(band.count, i => band.length(i)))
  expect 64.all_below(i => lengths.has(i + 1)) and lengths.last() == 360
}

test "bounds lead to the same account as the ledger alone" (seed: Int, tries: u8) {
  set_time_limit(120s)
  (plan, rows) = model.random_accounts(seed, 0.0).load()
  survivors = account_search.survivors(plan, rows)
  if survivors.is_empty() { return }
  expect describe_suggestion(find(plan, rows, survivors, tries))
    == describe_suggestion(Hunt.new(plan, rows, survivors, none).run(tries))
}

// Returns the inputs of the account that's suggested, as in "1,2; 1,3".
fn suggested(formula_text: Str, csv: Str, tries: Size = 2000) -> Text {
  (plan, rows) = load_accounts(formula_text, csv)
  survivors = account_search.survivors(plan, rows)
  expect not survivors.is_empty()
  found = find(plan, rows, survivors, tries) else return "none"
  found.rows.map(inputs => inputs.map(n => digits.format_exact(n)).join(",")).join("; ")
}

const third_row = """
  input x from 1 to 1
  n = previous(n, 0) + 1
  y = if n < 3 then 0 else x / 2  round up, down to 0 places
  """

test "an account is as short as will do, and no longer than the samples' longest" {
  expect suggested(third_row, "id,x,y\n{"A,2,\n".repeat(19)}A,2,1\n") == "1; 1; 1"
  expect suggested(third_row, "id,x,y\nA,2,0\nA,2,0\nB,2,0\n") == "none"
}

test "the tries have to cover each row" {
  csv = "id,x,y\nA,2,0\nA,2,0\nA,2,1\n"
  expect suggested(third_row, csv, 5) == "none" and suggested(third_row, csv, 18) == "1; 1; 1"
}

test "a sample account isn't suggested, though the start of one may be" {
  expect suggested(third_row, "id,x,y\nA,1,0\nA,1,\nA,1,\n") == "none"
  expect suggested(third_row, "id,x,y\nA,1,0\nA,1,\nA,1,\nA,1,\n") == "1; 1; 1"
}

test "an input changes within the account only if it does within a sample" {
  step = "y = (x - previous(x, x)) / 2 round up, down to 0 places"
  expect suggested(step, "id,x,y\nA,1,0\nA,1.0,0\nB,9,0\nB,9,0\n") == "none"
  expect suggested(step, "id,x,y\nA,1,0\nA,1,0\nB,7,0\nB,9,1\n") != "none"
}

test "only the last row tells explanations apart" {
  // The last row is the one whose number is the count.
  steps = "n = previous(n, 0) + 1\ny = if n == sum(1) then 0 else x / 2 round up, down to 0 places"
  expect suggested(steps, "id,x,y\nA,2,1\nA,8,0\n") == "none"
}

test "an undefined answer or a long power on an earlier row rules an account out" {
  (first, expected) = each(("1 / 0", "none"), ("1 ^ 2001", "none"), ("1 ^ 2000", "1; 1; 1"))
  steps = third_row.replace("then 0", "then (if x == 1 then {first} else 0)")
  expect suggested(steps, "id,x,y\nA,2,0\nA,2,0\nA,2,1\n") == expected
}

test "an account is passed over just if a number would have over 2,000,000 bits, however it grows" {
  // From 2, each of these has between 1,000,000 and 2,000,000 bits on the twentieth row.
  (growth, length) = (each("p * p", "p / (1 / p)", "1 / p / p"), each(20, 21, 22))
  steps = """
    input x from 2 to 2
    n = previous(n, 0) + 1
    p = previous(v, x)
    v = {growth}
    y = min(v, 0) + (if n < {length} then 0 else 1 / x)  round up, down to 0 places
    """
  found = suggested(steps, "id,x,y\n{"A,1,0\n".repeat(length - 1)}A,1,1\n", 240)
  expect (found != "none") == (length == 20)
}

test "the outcomes cover every explanation, when only a few are probed" {
  (plan, rows) = load_accounts(
    "a = x / 7 round any to 1..3 places\nb = sum(a) / 3 round any to 1..3 places",
    "id,x,b\nA,21,11\nA,210,\n",
  )
  outcomes = find(plan, rows, account_search.survivors(plan, rows), 2000)?.outcomes else []
  all = outcomes.flat_map(outcome => outcome.families)
  expect outcomes.size > 2
    and family.regroup(plan.formula, all) == [family.every_candidate(plan.formula)]
}
