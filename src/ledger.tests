import ./digits
import ./helpers { load_accounts }
import ./model
import ./plain { Fraction, value_of }

fn Ledger.answers(self, plan: Plan) -> List<List<Fraction?>> {
  List.filled_by(@cells.size, row => plan.result_slots.map(slot => {
    if @answer(row, slot) is :number(number) { some(value_of(number)) } else { none }
  }))
}

test "each candidate is in one part, and gives that part's answers on every row" (seed: Int) {
  set_time_limit(120s)
  case = model.random_accounts(seed, 0.0)
  (plan, rows) = case.load()
  expect rows.accounts == case.accounts()

  var ledger = Ledger.new(plan)
  for account in rows.accounts.first_items(2) {
    var left = [family.every_candidate(plan.formula)].map(one => one)
    var parts = List<(Family, List<List<Fraction?>>)>()
    while left.pop() is some(next) {
      var part = next
      expect ledger.follow(plan.formula, rows.inputs_of_account(account), edit part, edit left)
      parts.push((part, ledger.answers(plan)))
    }

    for candidate in case.candidates() {
      holding = parts.filter(((part, _)) => model.holders(plan.formula, [part], candidate) == 1)
      expect holding.map(((_, answers)) => answers)
        == [case.account_answers(candidate, account.map(row => case.rows[row].inputs))]
    }
  }
}

// Returns y on each row of an account that has these values of x, unless it takes a long number.
fn column_of(steps: Str, values: [Int]) -> Text {
  csv = "id,x,y\n{values.map(x => "A,{x},0\n").join("")}"
  (plan, rows) = load_accounts(steps, csv)
  var ledger = Ledger.new(plan)
  var part = family.every_candidate(plan.formula)
  var others = List<Family>()
  ledger.stops_at_long_number = true
  inputs = rows.inputs_of_account(rows.accounts[0])
  if not ledger.follow(plan.formula, inputs, edit part, edit others) { return "a long number" }
  List
    .filled_by(values.size, row => match ledger.answer(row, plan.result_slots[0]) {
      :number(number) => digits.format_exact(number)
      :undefined(_) => "?"
    })
    .join(" ")
}

test "a sum has every row, and a carry has the row before, after its rounding" {
  expect column_of("y = sum(x) - x", [1, 2, 4]) == "6 5 3"
  expect column_of("y = sum(x * sum(x))", [1, 2]) == "9 9"
  expect column_of("y = previous(x, 9)", [1, 2, 4]) == "9 1 2"
  expect column_of("y = previous(y, 0) + x / 2 round down to 0 places", [1, 1, 3]) == "0 0 1"
  expect column_of("y = sum(previous(z, 0))\nz = x * 10", [1, 2, 4]) == "30 30 30"
  expect column_of("y = previous(y, sum(x)) - x", [1, 2, 4]) == "6 4 0"
}

test "an undefined value spreads to just what depends on it, on any row" {
  expect column_of("y = sum(1 / x)", [1, 1, 0]) == "? ? ?"
  expect column_of("y = previous(y, 0) + 1 / x", [1, 0, 1]) == "1 ? ?"
  expect column_of("y = previous(z, 0)\nz = 1 / x", [1, 0, 2, 1]) == "0 1 ? 0.5"
  expect column_of("y = previous(x, 1 / x)", [2, 0, 0]) == "0.5 2 0"
  expect column_of("y = if x == 0 then 7 else sum(1 / x)", [0, 1]) == "7 ?"
}

test "a power isn't worked out in a first value or a sum that no row takes" {
  expect column_of("y = previous(x, 2 ^ x)", [3, 9999]) == "8 3"
  expect column_of("y = previous(x, 2 ^ x)", [9999, 3]) == "a long number"
  expect column_of("y = if x > 0 then 1 else sum(2 ^ x)", [3, 9999]) == "1 1"
  expect column_of("y = if x > 5 then 1 else sum(2 ^ x)", [3, 9999]) == "a long number"
}

test "a sum in a branch has the powers of the rows that don't take it" {
  expect column_of("y = if x == 1 then sum(2 ^ x) else 0", [1, 3]) == "10 0"
}
