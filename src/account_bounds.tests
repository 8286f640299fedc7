import random
import ./digits
import ./family
import ./helpers { load_accounts, random_family }
import ./model
import ./plain { value_of }

test "what the bounds say of a family is true of each of its candidates" (seed: Int) {
  set_time_limit(120s)
  case = model.random_accounts(seed, 0.1)
  (plan, rows) = case.load()
  var rng = random.new(seed)
  some_family = random_family(plan.formula, 0.2, edit rng)
  bounds = Bounds.new(plan, rows, rows.accounts) else panic("the model's formulas suit lanes")
  accounts = rows.accounts.first_items(lane_count).map(account => account[..])
  var block = copy bounds.block
  findings = bounds.judge(edit block, some_family, accounts, rows.row_count())

  members = case.candidates().filter(one => model.holders(plan.formula, [some_family], one) == 1)
  misses = members.map(one => case.misses(one))
  for own in misses {
    worst = case.distance(own).worst
    expect worst is not some(size) or value_of(findings.worst_miss).compare(size) <= 0
  }

  for lane, account in accounts {
    here = misses.map(own => own.filter(miss => account.has(miss.row)))
    expect here.all(own => case.distance(own).rows >= findings.failing_rows[lane])
    if lanes.is_in(findings.open, lane) { continue }
    expect here.all(own => own == here[0])
      and case.distance(here[0]).rows == findings.failing_rows[lane]
  }
}

fn findings_for(formula_text: Str, csv: Str, max_failures: Size = 10_000) -> Findings {
  (plan, rows) = load_accounts(formula_text, csv)
  bounds = Bounds.new(plan, rows, rows.accounts) else panic("this formula suits lanes")
  accounts = rows.accounts.map(account => account[..])
  var block = copy bounds.block
  bounds.judge(edit block, family.every_candidate(plan.formula), accounts, max_failures)
}

test "lanes settle a balance that's carried unrounded for 360 months" {
  steps = """
    balance = previous(balance, principal) * (1 + rate / 1200) - paid
    shown = balance  round half_up to 2 places
    """
  month = "A,100000.00,6.00,599.55,"
  findings =
    findings_for(steps, "id,principal,rate,paid,shown\n{"{month}\n".repeat(359)}{month}0.53\n")
  expect findings.open == 0 and findings.failing_rows[0] == 0
}

test "lanes settle roundings that have more places than they hold" {
  steps = """
    interest = previous(balance, principal) * rate / 1200  round any to {each(16, 19, 28)} places
    balance = previous(balance, principal) + interest - paid
    shown = balance  round half_up to 2 places
    """
  month = "A,100000.00,6.00,599.55,"
  findings =
    findings_for(steps, "id,principal,rate,paid,shown\n{"{month}\n".repeat(359)}{month}0.53\n")
  expect findings.open == 0 and findings.failing_rows[0] == 0
}

test "a rounding to more places than a block has isn't taken for a shorter one" {
  steps = "a = x / 3000000000 round down to 20 places\ny = a * 1000000000 round down to 11 places"
  findings = findings_for(steps, "id,x,y\nA,1,0.33333333333\n")
  expect findings.failing_rows[0] == 0
}

test "a step can have both a coarse unit and more places than a lane holds" {
  steps = "y = sum(x) round up to multiples of 10 or down to {each(18, 20)} places"
  findings = findings_for(steps, "id,x,y\nA,20,20\nB,20,30\n")
  expect findings.open == 0 and findings.failing_rows[..2] == [0, 1]
}

test "lanes settle a remainder that's carried for 360 rows" {
  steps = "due = x + previous(left, 0)\ny = due round down to 0 places\nleft = due - y"
  findings = findings_for(steps, "id,x,y\n{"A,0.5,0\nA,0.5,1\n".repeat(180)}")
  expect findings.open == 0 and findings.failing_rows[0] == 0
}

test "accounts of different lengths, whose rows are on different pages, keep their own sums" {
  csv = "id,x,y\nA,1,3\nB,0.5,\nC,7,8\n{"B,0.25,\n".repeat(4096)}B,1,1025.5\nA,2,3\n"
  findings = findings_for("y = sum(x)", csv)
  expect findings.open == 0 and findings.failing_rows[..3] == [0, 0, 1]
  expect findings.worst_miss.equals(Number.whole(1))
}

test "a result that's far too large leaves only its own account open" {
  typo = "1234567890123456789012"
  csv = "id,x,y\nA,500000,500000\nB,1,{typo}\nC,1,2\nD,700000,700000\n"
  findings = findings_for("y = sum(x)", csv)
  expect findings.open == 0b10 and findings.failing_rows[..4] == [0, 0, 1, 0]
}

test "a result with far too many places is settled, with the exact size of its miss" {
  (typo, miss) = each(
    ("0.12345678901234", "0.87654321098766"),
    ("999999.999999999999998", "999998.999999999999998"),
    ("1.00000000000000000001", "0.00000000000000000001"),
  )

  csv = "id,x,y\nA,500000,500000\nB,1,{typo}\nC,1,1\nD,700000,700000\n"
  findings = findings_for("y = sum(x)", csv)
  expect findings.open == 0 and findings.failing_rows[..4] == [0, 1, 0, 0]
  expect digits.format_exact(findings.worst_miss) == miss
}

test "nothing is settled by a run that stops early" {
  findings = findings_for("y = x", "id,x,y\nA,1,2\nB,1,1\nA,1,2\nB,1,1\nA,1,2\nB,1,2\n", 1)
  expect findings.open == 0b11 and findings.failing_rows[..2] == [2, 0]
}
