import random
import ./helpers { random_family }
import ./model
import ./plain { Fraction }
import ./plan

fn value_for(answer: Fraction?) -> Value {
  fraction = answer else return :undefined(:division_by_zero)
  :number(Number.scaled(fraction.top, fraction.bottom))
}

// The proof only says that a yes is right. This shows that a no is, too.
test "the witness says yes just when all of a family's candidates give the answers" (seed: Int) {
  case = model.random_case(seed, 0.0, model.Style { max_steps: 4, max_candidates: 200 })
  (parsed, rows) = case.load()
  var rng = random.new(seed)
  some_family = random_family(parsed.formula, 0.3, edit rng)
  members = case.candidates().filter(one => model.holders(parsed.formula, [some_family], one) == 1)
  answers = members.map(one => case.answers(one, case.rows[0].inputs))
  wanted = answers[rng.below(answers.size)]
  (values, inputs) = (wanted.map(answer => some(value_for(answer))), rows.inputs_of(0))
  is_needed = plan.needed_nodes(parsed.formula, parsed.result_slots)
  question = Question {
    formula: parsed.formula,
    is_needed,
    family: some_family,
    inputs,
    answers: Answers { slots: parsed.result_slots, values },
  }

  var budget = 10_000, spent = 0
  expect question.is_so(edit budget) == answers.all(one => one == wanted)
  expect not question.is_so(edit spent) and spent < 0
}
