// The examples that the README shows.
import server/scenarios { CommandResult, run_command }
import ../helpers
import ../main { with_files }

test "the README's example gives the report that's kept beside it" with scenarios {
  with_files(helpers.example("late_fee.formula"), helpers.example("late_fee.csv"), () => {
    expect run_command("f s") == CommandResult { stdout: helpers.example("late_fee.txt") }
  })
}

test "the README's invoice and loan give the reports that are kept beside them" with scenarios {
  kind = each("invoice", "loan")
  with_files(helpers.example("{kind}.formula"), helpers.example("{kind}.csv"), () => {
    expect run_command("f s --by {kind}") == CommandResult { stdout: helpers.example("{kind}.txt") }
  })
}
