import random { Rng }
import ./digits
import ./helpers { load }

fn Part.answers(self, plan: Plan) -> List<Value> { plan.result_slots.map(slot => @values[slot]) }

// Replays the first row under every candidate, and describes each part in a line.
fn parts(formula_text: Str, csv: Str, max_failures: Size) -> List<Text> {
  (plan, rows) = load(formula_text, csv)
  row = Row { inputs: rows.inputs_of(0), results: rows.results_of(0), max_failures }
  var replay = Replay.new(plan), lines = List<Text>()
  replay.run(plan, Batch.of(plan, [family.every_candidate(plan.formula)]), row, part => {
    roundings = plan.formula.steps.map(step => family.describe(plan.formula, part.family, step))
    answers = part.answers(plan).map(answer => match answer {
      :number(number) => digits.format(number, 0, 6)
      :undefined(fault) => "{fault.message}"
    })

    lines.push("{roundings.join("; ")} gives {answers.join(", ")}, failing {part.failures}")
  })

  lines
}

const doubled = "a = x round none or up, down to 1..2 places\nb = a * 2"

test "a family is split only where its roundings give different values" {
  expect parts(doubled, "x,b\n1.25,2.5", 1) == [
    "none or down, up to 2 places; none gives 2.5, failing 0",
    "down to 1 place; none gives 2.4, failing 1",
    "up to 1 place; none gives 2.6, failing 1",
  ]
}

test "a part is dropped at its first mismatch, even if the last step matches" {
  expect parts(doubled, "x,b\n1.25,2.6", 0) == ["up to 1 place; none gives 2.6, failing 0"]
  expect parts(doubled, "x,a,b\n1.25,1.2,2.6", 0).is_empty()
}

test "a row with two mismatches is one failure" {
  expect parts("a = x\nb = a", "x,a,b\n1,2,3", 1) == ["none; none gives 1, 1, failing 1"]
}

test "a rounding that leads to a division by zero fails the row" {
  expect parts("a = x round up, down to 0 places\nb = 1 / a", "x,b\n0.5,1", 1) == [
    "down to 0 places; none gives division by zero, failing 1",
    "up to 0 places; none gives 1, failing 0",
  ]
}

test "a step that no result depends on splits nothing" {
  expect parts("a = x / 3 round any to 1..2 places\nb = x", "x,b\n1,1", 0)
    == ["any to 1..2 places; none gives 1, failing 0"]
}

// An expression, its value, and how many powers are on the way to that.
data Branches { text: Text, answer: Int?, powers: Size }

fn any_branches(depth: Size, edit rng: Rng) -> Branches {
  if depth == 0 or rng.chance(0.2) {
    answer = rng.below(1000)
    return Branches { text: "min(x ^ 500, {answer})", answer, powers: 1 }
  }

  (left, yes, no) = (
    any_branches(depth - 1, edit rng),
    any_branches(depth - 1, edit rng),
    any_branches(depth - 1, edit rng),
  )

  divisor = Int(rng.chance(0.9))
  text = "(if {left.text} / {divisor} < 500 then {yes.text} else {no.text})"
  if divisor == 0 { return Branches { text, answer: none, powers: left.powers } }
  tested = left.answer else return Branches { ..left, text }
  taken = if tested < 500 { yes } else { no }
  Branches { text, answer: taken.answer, powers: left.powers + taken.powers }
}

test "only the powers in the branches that are taken are worked out" (seed: Int) {
  var rng = random.new(seed)
  (first, second) = (any_branches(3, edit rng), any_branches(1, edit rng))
  (plan, _) = load("a = {first.text}\nb = {second.text}", "x,a,b\n2,1,1")
  all = Batch.of(plan, [family.every_candidate(plan.formula)])
  var replay = Replay.new(plan), found = List<(List<Int?>, Size)>()
  replay.run(plan, all, Row { inputs: [Number.whole(2)] }, part => {
    answers = part.answers(plan).map(answer => {
      if answer is :number(number) { number.to_integer()?.to_int() } else { none }
    })

    found.push((answers, part.values.count(value => value is :number(:long(_)))))
  })

  expect found == [([first.answer, second.answer], first.powers + second.powers)]
}
