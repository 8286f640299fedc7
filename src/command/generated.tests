// Generated jobs, whose reports are read back and held up to the plain model.
import server/scenarios { run_command, write_file }
import ../auditor
import ../main { with_files }
import ../model

fn check_against_model(case: model.Case, closest: Size) {
  with_files(case.formula_text(), case.csv_text(), () => {
    accounts = if case.accounts().is_empty() { "" } else { " --by id" }
    result = run_command("f s --all --tries 200 --closest {closest}{accounts}")
    auditor.check_report(case, result.stdout, result.exit_code, closest)
  })
}

test "the explanations and the input that are printed are the plain model's" (seed: Int)
    with scenarios {
  set_time_limit(120s)
  check_against_model(model.random_case(seed, 0.0, model.wide_style(seed)), 3)
}

test "the closest that are printed are the plain model's, with their failing rows" (
  seed: Int,
  more: u8,
) with scenarios {
  set_time_limit(120s)
  case = model.random_case(seed, [0.03, 0.2, 1.0][more % 3], model.wide_style(seed))
  check_against_model(case, 1 + more % 4)
}

test "the explanations of accounts are the plain model's" (seed: Int) with scenarios {
  set_time_limit(120s)
  check_against_model(model.random_accounts(seed, 0.0), 3)
}

test "the closest for accounts are the plain model's, with their failing rows" (seed: Int, more: u8)
    with scenarios {
  set_time_limit(120s)
  check_against_model(model.random_accounts(seed, [0.03, 0.2, 1.0][more % 3]), 1 + more % 4)
}

test "with stray digits in inputs and results, the report is the plain model's" (
  seed: Int,
  more: u8,
  has_accounts: Bool,
) with scenarios {
  set_time_limit(120s)
  case = model.random_strays(seed, [0.0, 0.001, 0.2][more % 3], has_accounts)
  check_against_model(case, 1 + more % 4)
}

test "with --ditto, the report is the plain model's, and the one for the values written out" (
  seed: Int,
  more: u8,
  has_accounts: Bool,
) with scenarios {
  set_time_limit(120s)
  case = model.random_repeats(seed, [0.0, 0.2][more % 2], has_accounts)
  with_files(case.formula_text(), case.csv_text(), () => {
    options = "--all --tries 200{if has_accounts { " --by id" } else { "" }}"
    write_file("d", case.ditto_text(seed))
    result = run_command("f d {options} --ditto --ignore note")
    auditor.check_report(case, result.stdout, result.exit_code, 3)
    expect result == run_command("f s {options}")
  })
}

// Otherwise the test above would compare a file with itself.
test "most of the generated files with repeats can't be read without --ditto" with scenarios {
  has_accounts = each(false, true)
  with_files("", "", () => {
    refused = List.filled_by(20, seed => {
      case = model.random_repeats(seed, 0.0, has_accounts)
      write_file("f", case.formula_text())
      write_file("s", case.ditto_text(seed))
      result = run_command("f s --ignore note{if has_accounts { " --by id" } else { "" }}")
      result.stderr.contains(`but is "`) or result.stderr.contains("is blank")
    })

    expect refused.count(is_refused => is_refused) >= 14
  })
}
