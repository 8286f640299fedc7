import ./formula
import ./helpers { describe_suggestion, load }
import ./model
import ./plain { Fraction, value_of }
import ./search

test "each explanation really gives the answers of the outcome that it's in" (seed: Int) {
  case = model.random_case(seed, 0.0)
  (plan, rows) = case.load()
  survivors = search.survivors(plan, rows)
  suggested = find(plan, rows, survivors, 16) else return

  // The model's inputs are v0 and v1, which the formula may mention in either order.
  inputs = ["v0", "v1"].map(name => {
    at = plan.formula.inputs.find_where(input => input.name == name) else panic("no {name}")
    value_of(suggested.rows[0][at])
  })

  answers = suggested.outcomes.map(outcome => outcome.answers.map(n => some(value_of(n))))
  expect answers.size >= 2 and answers.all(one => answers.count(other => other == one) == 1)
  expect case.rows.all(row => row.inputs != inputs)
  expect suggested.outcomes.all(outcome => not outcome.families.is_empty())
  for candidate in case.candidates() {
    is_survivor = case.misses(candidate).is_empty()
    for i, outcome in suggested.outcomes {
      belongs = is_survivor and case.answers(candidate, inputs) == answers[i]
      expect model.holders(plan.formula, outcome.families, candidate) == Int(belongs)
    }
  }
}

fn suggestion_for(formula_text: Str, csv: Str, tries: Size = 2000) -> Suggestion? {
  (plan, rows) = load(formula_text, csv)
  find(plan, rows, search.survivors(plan, rows), tries)
}

test "a tie is found, though hardly any input leads to one" {
  found = suggestion_for(
    "fee = balance * rate / 100 * days / 365 round half_up, half_even to 2 places",
    "balance,rate,days,fee\n100.01,1.125,1,0.00\n90000.00,9.000,90,1997.26\n",
    20_000,
  )

  expect found?.outcomes.size == 2 and found?.is_beyond_samples == false
}

test "the input that tells the most apart is preferred" {
  found = suggestion_for("y = x / 7 round down to 1..4 places", "x,y\n7,1\n700,100\n")
  expect found?.outcomes.size == 4
}

test "the search goes beyond the samples only if it has to" {
  found = suggestion_for("y = x / 7 round down, up to 1 place", "x,y\n7,1\n")
  expect found?.is_beyond_samples == true
}

test "down and floor are told apart only if negative inputs are allowed" {
  step = "y = x / 7 round down, floor to 1 place"
  expect suggestion_for(step, "x,y\n7,1\n") is none
  expect suggestion_for("input x from -9 to 9\n{step}", "x,y\n7,1\n")?.rows[0][0].sign() == -1
}

test "a difference that the old system doesn't print is no use" {
  hidden = "a = x / 3 round down, up to 2 places\nb = min(a, 0)"
  expect suggestion_for(hidden, "x,b\n3,0\n9,0\n") is none
  expect suggestion_for(hidden, "x,a,b\n3,1,0\n9,3,0\n") is not none
}

test "a sample whose result is blank isn't suggested as new" {
  halves = "input x from 1 to 2\ny = x / 2 round down, up to 0 places"
  expect suggestion_for(halves, "x,y\n2,1\n")?.rows[0][0].equals(Number.whole(1)) == true
  expect suggestion_for(halves, "x,y\n2,1\n1,\n") is none
}

test "an input that makes an explanation divide by zero isn't suggested" {
  steps = "input x from 1 to 2\na = x / 2 round down, up to 0 places\nb = 1 / a"
  expect suggestion_for(steps, "x,b\n2,1\n") is none
}

test "the outcomes cover every explanation, when only a few are probed" {
  steps = "a = x / 7 round any to 1..3 places\nb = a / 3 round any to 1..3 places"
  outcomes = suggestion_for(steps, "x,b\n21,1\n210,10\n")?.outcomes else []
  all = outcomes.flat_map(outcome => outcome.families)
  parsed = formula.parse(steps)
  expect outcomes.size > 2 and family.candidate_count(parsed, all).decimal() == "576"
  expect family.hull(parsed, all) == family.every_candidate(parsed)
}

test "lanes lead to the same suggestion as Numbers do" (seed: Int, tries: u8, has_doubts: Bool) {
  style = model.Style {
    max_steps: 4,
    long_chance: 0.01,
    doubt_chance: if has_doubts { 0.3 } else { 0.0 },
  }

  (plan, rows) = model.random_case(seed, 0.0, style).load()
  survivors = search.survivors(plan, rows)
  expect describe_suggestion(find(plan, rows, survivors, tries))
    == describe_suggestion(Hunt.new(plan, rows, survivors, none).run(tries))
}

test "a range in the formula is kept to, in lanes as with Numbers" (seed: Int, tries: u8) {
  // These have fewer places than the samples, and more, and the last is too long for a small
  // domain.
  (low, high) =
    [("-9", "40"), ("0.5", "2.5"), ("-1.00000", "0.30000"), ("3", "900000000000")][tries % 4]
  case = model.random_case(seed, 0.0, model.Style { long_chance: 0.0 })
  (plan, rows) = load("input v0 from {low} to {high}\n{case.formula_text()}", case.csv_text())
  survivors = search.survivors(plan, rows)
  found = find(plan, rows, survivors, tries)
  expect describe_suggestion(found)
    == describe_suggestion(Hunt.new(plan, rows, survivors, none).run(tries))

  suggested = found else return
  index =
    plan.formula.inputs.find_where(input => input.name == "v0") else panic("the first step uses v0")
  range = plan.formula.inputs[index].range else panic("v0 has a range")
  value = value_of(suggested.rows[0][index])
  expect value_of(range.low).compare(value) <= 0 and value.compare(value_of(range.high)) <= 0
  expect value.rounded(plain.fraction(1, 10.pow(range.places)), :down) == value
}

test "lanes lead to the same suggestion when only a few are probed" {
  (plan, rows) = load(
    "a = x / 7 round any to 1..3 places\nb = a / 3 round any to 1..3 places",
    "x,b\n21,1\n210,10\n",
  )
  survivors = search.survivors(plan, rows)
  expect describe_suggestion(find(plan, rows, survivors, 100))
    == describe_suggestion(Hunt.new(plan, rows, survivors, none).run(100))
}

// What becomes of a power whose exponent is x, or else is x under one explanation and x + 1 under
// the other. The two explanations always differ if k is 1.
table Power   | steps: Str {
  used        | "y = 1 ^ -x * k / 2"
  used_late   | "one = k / k\np = one ^ x round down to 2 places\ny = p * k / 2"
  thrown_away | "p = 1 ^ x\ny = if k == 2 then p else k / 2"
  not_taken   | "y = if k == 2 then 1 ^ x else k / 2"
  not_needed  | "p = 1 ^ x\ny = k / 2"
  rounded     | "n = x + k / 2 round floor, ceiling to 0 places\ny = 1 ^ n * (n - x)"
}

test "an input is passed over if it would take an exponent over 2,000 in size" (seed: Int) {
  var rng = random.new(seed)
  size = [1999 + rng.below(3), 99_999 + rng.below(3), rng.below(10.pow(1 + rng.below(9)))]
  x = size[rng.below(3)] * [1, -1][rng.below(2)]
  power = each(Power.all)
  is_suggested = match power {
    :used | :used_late => x.abs() <= 2000
    :thrown_away => x.abs() <= 2000 or x.abs() > 100_000
    :not_taken | :not_needed => true
    :rounded => max(x.abs(), (x + 1).abs()) <= 2000
  }

  ranges = "input x from {x} to {x}\ninput k from 1 to 1"
  (plan, rows) = load("{ranges}\n{power.steps} round up, down to 0 places", "x,k,y\n12,2,1\n")
  survivors = search.survivors(plan, rows)
  expect (find(plan, rows, survivors, 4) is not none) == is_suggested
  expect (Hunt.new(plan, rows, survivors, none).run(4) is not none) == is_suggested
}

test "an input is passed over if a short exponent would still make a very long power" {
  // Both parts of the fraction 1.5 ^ 1000 come to 2,586 bits, and 773 times that is under
  // 2,000,000.
  (x, is_suggested) = each((773, true), (774, false), (-774, false))
  step = "y = min((1.5 ^ 1000) ^ x, 0) + k / 2 round up, down to 0 places"
  found =
    suggestion_for("input x from {x} to {x}\ninput k from 1 to 1\n{step}", "x,k,y\n1,2,1\n", 1)
  expect (found is not none) == is_suggested
}

// From 2, each of these has between 1,000,000 and 2,000,000 bits after that many steps.
const growths: List<(Text, Size)> = [
  ("V * V", 20),
  ("V / (1 / V)", 20),
  ("V * (V + 1) - V", 20),
  ("1 / V / V", 20),
  ("V * 2 ^ 2000 * (2 ^ 1000) ^ 397", 5),
]

test "an input is passed over just if a number would have over 2,000,000 bits, however it grows" {
  ((growth, most), extra) = (each(growths), each(0, 1, 2))
  steps = List.filled_by(most + extra, i => "v{i + 1} = {growth.replace("V", "v{i}")}\n").join("")
  last = "y = min(v{most + extra}, 0) + 1 / v0 round up, down to 0 places"
  found = suggestion_for("input v0 from 2 to 2\n{steps}{last}", "v0,y\n1,1\n", 1)
  expect (found is not none) == (extra == 0)
}

test "an input that's passed over doesn't hide the others that were tried with it" {
  // Where x is over 2,000 the explanations all differ, so that would be the better input.
  step =
    "y = if x > 2000 then 1 ^ x / 7 else if x > 1500 then 0.25 else 1 round down to 1..4 places"
  (plan, rows) = load("input x from 0 to 9999\n{step}", "x,y\n12,1\n")
  survivors = search.survivors(plan, rows)
  found = find(plan, rows, survivors, 4000)
  expect found?.rows[0][0].to_integer()?.to_int() is some(x) and 1500 < x <= 2000
  expect describe_suggestion(found)
    == describe_suggestion(Hunt.new(plan, rows, survivors, none).run(4000))
}
