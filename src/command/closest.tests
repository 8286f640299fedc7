// What's shown when no candidate reproduces every result.
import server/scenarios { CommandResult, run_command, write_file }
import ../helpers
import ../main { sales_tax, with_files }

test "when nothing fits, the closest candidates are shown with their failing rows" with scenarios {
  with_files(sales_tax, "price,count,tax\n1.99,10,1.49\n1.99,1,0.15\n\n4,1,0.80\n", () => {
    expect run_command("f s --closest 2") == CommandResult {
      exit_code: 1,
      stdout: """
        Replayed 6 candidates against 3 results in 3 rows.

        No candidate reproduces every result. These come closest.

        1. 1 candidate fails 1 of 3 rows:
          unit_tax  none
          tax       half_up to 2 places

          line  step  expected  got   inputs
          5     tax   0.80      0.30  price = 4.00, count = 1

        2. 2 candidates fail 2 of 3 rows:
          unit_tax  half_up to 2 places
          tax       half_up, down to 2 places

          line  step  expected  got   inputs
          2     tax   1.49      1.50  price = 1.99, count = 10
          5     tax   0.80      0.30  price = 4.00, count = 1

        """,
    }
  })
}

test "a failing row shows a fault, or enough digits to see the miss" with scenarios {
  with_files("y = 1 / x", "x,y\n0,1\n0.99999999999999999999,1\n", () => {
    output = run_command("f s").stdout
    expect output.contains("division by zero") and output.contains("1.00000000000000000001...")
  })
}

test "failing results and answers that are left out are counted" with scenarios {
  with_files("y = x", "x,y\n{"1,2\n".repeat(12)}", () => {
    expect run_command("f s").stdout
      .ends_with("  ... and 2 more failing results. --all shows them.\n")

    write_file("f", "input x from 1 to 2\ny = x / 3 round down to 1..13 places")
    write_file("s", "x,y\n3,1\n")
    expect run_command("f s").stdout.ends_with("  ... and 3 more answers. --all shows them.\n")
  })
}

test "a result with far too many digits fails its own row, and no other" with scenarios {
  with_files("y = sum(x)", "id,x,y\nA,1,1\nB,2,2.0000000000000000000001\nC,3,3\n", () => {
    result = run_command("f s --by id")
    expect result.exit_code == 1 and result.stdout.contains("1 candidate fails 1 of 3 rows")
    expect result.stdout.contains("\n  3     y     2.0000000000000000000001  ")
  })
}

const cases = embed "../../test/cases/"

fn case_file(name: Str) -> Text { helpers.file_in(cases, name) }

test "the closest are found though one balance has stray digits" with scenarios {
  with_files(case_file("stray.formula"), case_file("stray.csv"), () => {
    expect run_command("f s --closest 1")
      == CommandResult { exit_code: 1, stdout: case_file("stray.txt") }
  })
}

test "the closest are found though one account has stray digits" with scenarios {
  var csv = ""
  for index, line in case_file("stray.csv").lines() {
    csv.add(if index == 0 { "id,{line}\n" } else { "{index},{line}\n" })
  }

  stdout = case_file("stray.txt").replace("300 rows.", "300 rows of 300 accounts.")
  with_files(case_file("stray.formula"), csv, () => {
    expect run_command("f s --by id --closest 1") == CommandResult { exit_code: 1, stdout }
  })
}

test "the closest are found for deposits of 1 to 10 years" with scenarios {
  with_files(case_file("deposits.formula"), case_file("deposits.csv"), () => {
    expect run_command("f s --closest 1")
      == CommandResult { exit_code: 1, stdout: case_file("deposits.txt") }
  })
}
