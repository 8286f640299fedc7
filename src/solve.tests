import ./formula
import ./model

test "the survivors are the plain search's, in the same groups" (seed: Int, is_long: Bool) {
  (plan, rows) =
    model.random_case(seed, 0.002, if is_long { model.long_rows } else { model.short_rows }).load()
  for chunk_size in [1, 3, usual_chunk_size] {
    expect survivors(plan, rows, chunk_size) == search.survivors(plan, rows, chunk_size)
  }
}

fn loaded(formula_text: Str, csv: Str) -> (Plan, Samples) {
  parsed = formula.parse(formula_text)
  rows = samples.parse(csv, parsed)
  (Plan.new(parsed, rows.result_columns), rows)
}

fn ten_halves() -> Text {
  steps = List.filled_by(10, i => "s{i} = x round up, down to 0 places").join("\n")
  "{steps}\ntotal = s0 + s1 + s2 + s3 + s4 + s5 + s6 + s7 + s8 + s9"
}

test "a row that makes more than a hand of parts gives the same groups" {
  (plan, rows) = loaded(ten_halves(), "x,total\n0.5,{each("", "5")}\n1.5,15\n1,10")
  chunk_size = each(1, 2)
  expect survivors(plan, rows, chunk_size) == search.survivors(plan, rows, chunk_size)
}
