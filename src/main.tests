// These tests run the real main on a simulated machine. So do those in command/, which has a file
// for each subject.
import server/scenarios { CommandResult, run_command, start_command, write_file }

pub fn with_files(formula_text: Str, csv: Str, scene: fn()) {
  scenarios.run(main, autostart: false, () => {
    write_file("f", formula_text)
    write_file("s", csv)
    scene()
  })
}

pub fn refusal(message: Str) -> CommandResult {
  CommandResult { exit_code: 2, stderr: "whichround: {message}\n" }
}

pub const sales_tax = """
  unit_tax = price * 0.075  round none or half_up, down to 2 places
  tax = unit_tax * count    round half_up, down to 2 places
  """

test "the help says once that the least for --closest is 1" with scenarios {
  with_files("y = x", "x,y\n1,2\n", () => {
    expect run_command("--help").stdout.contains("the N closest (at least 1) (3 by default)\n")
    expect run_command("f s --closest {each(0, -1)}").exit_code == 2
    expect run_command("f s --closest {each(1, Size.largest())}").exit_code == 1
    expect run_command("f s --closest {Int.max_value()}").exit_code == 2
  })
}

test "a report that can't be written ends the command with 3" with scenarios {
  with_files(sales_tax, "price,count,tax\n1.99,1,0.15\n", () => {
    process = start_command("f s")
    process.close_output()
    expect process.wait_for_exit(1m) == 3
  })
}
