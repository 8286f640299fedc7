import ./formula
import ./model

test "the survivors are exactly the candidates that fail no row" (seed: Int) {
  case = model.random_case(seed, 0.03)
  (plan, samples) = case.load()
  fitting = case.candidates().filter(candidate => case.failing_rows(candidate).is_empty())
  for chunk_size in [1, usual_chunk_size] {
    found = survivors(plan, samples, chunk_size)
    expect fitting.all(candidate => model.holders(plan.formula, found, candidate) == 1)
    expect family.candidate_count(plan.formula, found).to_u64() == u64(fitting.size)
  }
}

test "nothing is lost when a row makes more parts than are held at a time" {
  // The totals say that five of the ten steps round up, and there are 252 ways to choose those.
  steps = List.filled_by(10, i => "s{i} = x round up, down to 0 places").join("\n")
  parsed = formula.parse("{steps}\ntotal = s0 + s1 + s2 + s3 + s4 + s5 + s6 + s7 + s8 + s9")
  rows = samples.parse("x,total\n0.5,5\n1.5,15\n1,10", parsed)
  found = survivors(Plan.new(parsed, rows.result_columns), rows, chunk_size: 1)
  expect family.candidate_count(parsed, found).decimal() == "252"
}
