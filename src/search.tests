import ./helpers { load, ten_halves }
import ./model
import ./plain { value_of }

test "the survivors are exactly the candidates that fail no row" (seed: Int) {
  case = model.random_case(seed, 0.03)
  (plan, samples) = case.load()
  fitting = case.candidates().filter(candidate => case.misses(candidate).is_empty())
  for chunk_size in [1, usual_chunk_size] {
    found = survivors(plan, samples, chunk_size)
    expect fitting.all(candidate => model.holders(plan.formula, found, candidate) == 1)
    expect family.candidate_count(plan.formula, found).to_u64() == u64(fitting.size)
  }
}

test "nothing is lost when a row makes more parts than are held at a time" {
  // The totals say that five of the ten steps round up, and there are 252 ways to choose those.
  (plan, rows) = load(ten_halves(), "x,total\n0.5,5\n1.5,15\n1,10")
  found = survivors(plan, rows, chunk_size: 1)
  expect family.candidate_count(plan.formula, found).decimal() == "252"
}

fn plain_misses(fit: Fit) -> List<model.Miss> {
  fit.misses.map(miss => model.Miss {
    row: miss.row,
    column: miss.column,
    got: if miss.got is :number(number) { value_of(number) } else { none },
  })
}

test "the closest fits have their real misses, and nothing else is closer" (seed: Int, more: u8) {
  case = model.random_case(seed, 0.4)
  (plan, samples) = case.load()
  fit_count = 1 + more % 4
  all = case.candidates().map(candidate => (candidate, case.misses(candidate)))
  for chunk_size in [1, usual_chunk_size] {
    fits = closest(plan, samples, fit_count, chunk_size)
    shown = fits.map(fit => plain_misses(fit))
    for i, fit in fits {
      alike = all.filter(((_, misses)) => misses == shown[i])
      expect alike.all(((one, _)) => model.holders(plan.formula, fit.families, one) == 1)
      expect family.candidate_count(plan.formula, fit.families).to_u64() == u64(alike.size)
      expect fit.score.failing_rows == Set.of(shown[i].map(miss => miss.row)).size
      expect shown[i + 1..].all(later => later != shown[i] and not case.is_closer(later, shown[i]))
    }

    expect 1 <= fits.size <= fit_count
    for (_, misses) in all {
      if shown.has(misses) { continue }
      expect fits.size == fit_count and not case.is_closer(misses, shown[fits.size - 1])
    }
  }
}

test "the closest candidate is found even if it fails many rows" {
  (plan, rows) =
    load("y = x round down, up to 0 places", "x,y\n{"0.5,0\n".repeat(50)}{"0.5,1\n".repeat(51)}")
  fits = closest(plan, rows, 3)
  expect fits.map(fit => fit.score.failing_rows) == [50, 51]
  expect family.describe(plan.formula, fits[0].families[0], plan.formula.steps[0])
    == "up to 0 places"
}

test "a full ranking narrows the search without losing any of a fit's candidates" {
  (plan, rows) = load(ten_halves(), "x,total\n0.5,3\n0.5,3\n0.5,7\n")
  fits = closest(plan, rows, 3, chunk_size: 1)

  // In these fits three, seven and then five of the ten steps round up.
  expect fits.map(fit => fit.score.failing_rows) == [1, 2, 3]
  expect fits.map(fit => family.candidate_count(plan.formula, fit.families).decimal())
    == ["120", "120", "252"]
}
