// The examples that the README shows.
import server/scenarios { CommandResult, run_command }
import ../helpers
import ../main { with_files }

test "the README's example gives the report that's kept beside it" with scenarios {
  with_files(helpers.example("late_fee.formula"), helpers.example("late_fee.csv"), () => {
    expect run_command("f s") == CommandResult { stdout: helpers.example("late_fee.txt") }
  })
}

test "the README's invoice and loan give the reports that are kept beside them" with scenarios {
  kind = each("invoice", "loan")
  with_files(helpers.example("{kind}.formula"), helpers.example("{kind}.csv"), () => {
    expect run_command("f s --by {kind}") == CommandResult { stdout: helpers.example("{kind}.txt") }
  })
}

test "the README's loan that's printed once is read as it says" with scenarios {
  with_files(helpers.example("loan.formula"), helpers.example("loan_ditto.csv"), () => {
    result = run_command("f s --ditto --by loan --ignore month")
    expect result.exit_code == 0 and result.stdout.contains("3 results in 4 rows of 1 account.")
  })
}

const readme: Str = embed "../../README.md"

test "the README shows each example just as it is in its file" {
  name = each(
    "late_fee.formula",
    "late_fee.txt",
    "invoice.formula",
    "invoice.csv",
    "invoice.txt",
    "loan.formula",
    "loan.csv",
    "loan.txt",
    "loan_ditto.csv",
  )

  indented =
    helpers.example(name).lines().map(line => if line.is_empty() { "" } else { "    {line}" })
  expect readme.contains("\n\n{indented.join("\n")}\n\n")
}
