// What's shown when no candidate reproduces every result.
import server/scenarios { CommandResult, run_command, write_file }
import ../helpers
import ../main { sales_tax, with_files }

test "when nothing fits, the closest candidates are shown with their failing rows" with scenarios {
  with_files(sales_tax, "price,count,tax\n1.99,10,1.49\n1.99,1,0.15\n\n4,1,0.80\n", () => {
    expect run_command("f s --closest 2") == CommandResult {
      exit_code: 1,
      stdout: """
        Replayed 6 candidates against 3 results in 3 rows.

        No candidate reproduces every result. These come closest.

        1. 1 candidate fails 1 of 3 rows:
          unit_tax  none
          tax       half_up to 2 places

          line  step  expected  got   inputs
          5     tax   0.80      0.30  price = 4.00, count = 1

        2. 2 candidates fail 2 of 3 rows:
          unit_tax  half_up to 2 places
          tax       half_up, down to 2 places

          line  step  expected  got   inputs
          2     tax   1.49      1.50  price = 1.99, count = 10
          5     tax   0.80      0.30  price = 4.00, count = 1

        """,
    }
  })
}

test "of those that fail as many rows, the smallest miss is first and a fault is last"
    with scenarios {
  formula_text = """
    years = months / 12  round none or down, up to 0 places
    yearly = fee / years
    """
  with_files(formula_text, "months,fee,yearly\n12,80.00,80.00\n7,100.00,150.00\n", () => {
    expect run_command("f s") == CommandResult {
      exit_code: 1,
      stdout: """
        Replayed 3 candidates against 2 results in 2 rows.

        No candidate reproduces every result. These come closest.

        1. 1 candidate fails 1 of 2 rows:
          years  none

          line  step    expected  got                  inputs
          3     yearly  150.00    171.428571428571...  months = 7, fee = 100.00

        2. 1 candidate fails 1 of 2 rows:
          years  up to 0 places

          line  step    expected  got     inputs
          3     yearly  150.00    100.00  months = 7, fee = 100.00

        3. 1 candidate fails 1 of 2 rows:
          years  down to 0 places

          line  step    expected  got               inputs
          3     yearly  150.00    division by zero  months = 7, fee = 100.00

        """,
    }
  })
}

test "an account's row with two wrong results is one failing row" with scenarios {
  formula_text = """
    tax = price * 0.0825  round down, up to 2 places or up to 1 place
    total = sum(tax)
    """
  with_files(formula_text, "invoice,price,tax,total\nA,4.00,0.33,\nA,10.00,0.85,1.19\n", () => {
    expect run_command("f s --by invoice") == CommandResult {
      exit_code: 1,
      stdout: """
        Replayed 3 candidates against 3 results in 2 rows of 1 account.

        No candidate reproduces every result. These come closest.

        1. 1 candidate fails 1 of 2 rows:
          tax  up to 2 places

          line  step   expected  got   inputs
          3     tax    0.85      0.83  price = 10.00
          3     total  1.19      1.16  price = 10.00

        2. 1 candidate fails 1 of 2 rows:
          tax  down to 2 places

          line  step   expected  got   inputs
          3     tax    0.85      0.82  price = 10.00
          3     total  1.19      1.15  price = 10.00

        3. 1 candidate fails 2 of 2 rows:
          tax  up to 1 place

          line  step   expected  got   inputs
          2     tax    0.33      0.40  price = 4.00
          3     tax    0.85      0.90  price = 10.00
          3     total  1.19      1.30  price = 10.00

        """,
    }
  })
}

test "a failing row shows a fault, or enough digits to see the miss" with scenarios {
  with_files("y = 1 / x", "x,y\n0,1\n0.99999999999999999999,1\n", () => {
    output = run_command("f s").stdout
    expect output.contains("division by zero") and output.contains("1.00000000000000000001...")
  })
}

test "failing results and answers that are left out are counted" with scenarios {
  with_files("y = x", "x,y\n{"1,2\n".repeat(12)}", () => {
    expect run_command("f s").stdout
      .ends_with("  ... and 2 more failing results. --all shows them.\n")

    write_file("f", "input x from 1 to 2\ny = x / 3 round down to 1..13 places")
    write_file("s", "x,y\n3,1\n")
    expect run_command("f s").stdout.ends_with("  ... and 3 more answers. --all shows them.\n")
  })
}

test "a result with far too many digits fails its own row, and no other" with scenarios {
  with_files("y = sum(x)", "id,x,y\nA,1,1\nB,2,2.0000000000000000000001\nC,3,3\n", () => {
    result = run_command("f s --by id")
    expect result.exit_code == 1 and result.stdout.contains("1 candidate fails 1 of 3 rows")
    expect result.stdout.contains("\n  3     y     2.0000000000000000000001  ")
  })
}

const cases = embed "../../test/cases/"

fn case_file(name: Str) -> Text { helpers.file_in(cases, name) }

test "the closest are found though one balance has stray digits" with scenarios {
  with_files(case_file("stray.formula"), case_file("stray.csv"), () => {
    expect run_command("f s --closest 1")
      == CommandResult { exit_code: 1, stdout: case_file("stray.txt") }
  })
}

test "the closest are found though one account has stray digits" with scenarios {
  var csv = ""
  for index, line in case_file("stray.csv").lines() {
    csv.add(if index == 0 { "id,{line}\n" } else { "{index},{line}\n" })
  }

  stdout = case_file("stray.txt").replace("300 rows.", "300 rows of 300 accounts.")
  with_files(case_file("stray.formula"), csv, () => {
    expect run_command("f s --by id --closest 1") == CommandResult { exit_code: 1, stdout }
  })
}

test "the closest are found for deposits of 1 to 10 years" with scenarios {
  with_files(case_file("deposits.formula"), case_file("deposits.csv"), () => {
    expect run_command("f s --closest 1")
      == CommandResult { exit_code: 1, stdout: case_file("deposits.txt") }
  })
}
