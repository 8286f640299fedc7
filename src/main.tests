// These tests run the real main on a simulated machine.
import server/scenarios { CommandResult, run_command, start_command, write_file, read_file }
import ./auditor
import ./helpers
import ./model

fn with_files(formula_text: Str, csv: Str, scene: fn()) {
  scenarios.run(main, autostart: false, () => {
    write_file("f", formula_text)
    write_file("s", csv)
    scene()
  })
}

const sales_tax = """
  unit_tax = price * 0.075  round none or half_up, down to 2 places
  tax = unit_tax * count    round half_up, down to 2 places
  """

test "one explanation is left when the samples settle it" with scenarios {
  with_files(sales_tax, "price,count,tax\n1.99,10,1.49\n1.99,1,0.15\n", () => {
    expect run_command("f s") == CommandResult {
      stdout: """
        Replayed 6 candidates against 2 results in 2 rows.

        1 explanation reproduces every result:
          unit_tax  none
          tax       half_up to 2 places

        """,
    }
  })
}

test "explanations that aren't all the combinations are listed in groups" with scenarios {
  with_files(sales_tax, "price,count,tax\n1.99,1,0.15\n", () => {
    result = run_command("f s")
    expect result.exit_code == 0
    expect result.stdout.starts_with("""
      Replayed 6 candidates against 1 result in 1 row.

      3 explanations reproduce every result:
        Group 1, with 2:
          unit_tax  half_up to 2 places
          tax       half_up, down to 2 places
        Group 2, with 1:
          unit_tax  none
          tax       half_up to 2 places

      Each of them has one of these roundings at each step:
        unit_tax  none or half_up to 2 places
        tax       half_up, down to 2 places

      """)
  })
}

test "a result that's off in its thirtieth place isn't reproduced" with scenarios {
  with_files("y = x * 2", "x,y\n1,2.000000000000000000000000000001\n", () => {
    expect run_command("f s").exit_code == 1
    write_file("s", "x,y\n1,2.000000000000000000000000000000\n")
    expect run_command("f s").stdout.ends_with("every result:\n  Nothing is rounded.\n")
  })
}

test "a long list is shortened unless --all is given" with scenarios {
  steps = ["a", "b", "c", "d", "e", "g"].map(name => "{name} = x round up, down to 0 places\n")
  with_files("{steps.join("")}sum = a + b + c + d + e + g", "x,sum\n0.5,3\n", () => {
    short = run_command("f s").stdout
    expect short.contains("  ... and 10 more groups. --all shows them.\n")
    expect not short.contains("Group 11")
    expect run_command("f s --all").stdout.contains("Group 20, with 1:")
  })
}

test "failing results and answers that are left out are counted" with scenarios {
  with_files("y = x", "x,y\n{"1,2\n".repeat(12)}", () => {
    expect run_command("f s").stdout
      .ends_with("  ... and 2 more failing results. --all shows them.\n")

    write_file("f", "input x from 1 to 2\ny = x / 3 round down to 1..13 places")
    write_file("s", "x,y\n3,1\n")
    expect run_command("f s").stdout.ends_with("  ... and 3 more answers. --all shows them.\n")
  })
}

test "an input beyond the samples is marked as that" with scenarios {
  with_files("y = x / 4 round up, down to 0 places", "x,y\n4,1\n", () => {
    expect run_command("f s").stdout.contains("\n  This is outside the range of the samples.\n")
    write_file("s", "x,y\n4,1\n8,2\n")
    expect not run_command("f s").stdout.contains("outside")
  })
}

test "an answer that never ends is written as far as it takes to tell it apart" with scenarios {
  formula_text = "input x from 1 to 1\na = x / 3 round up, down to 50 places\ny = a / 17"
  with_files(formula_text, "x,y\n51,1\n", () => {
    start = "If it gives y = 0.01960784313725490196078431372549019607843137254901"
    output = run_command("f s").stdout
    expect output.contains("{start}") and output.contains("{start[..start.size - 1]}2")
  })
}

test "a suggested input is shown with what each answer would mean" with scenarios {
  formula_text = "input x from 0.0 to 0.9\ny = x round half_up, half_even to 0 places\nz = y * 3"
  with_files(formula_text, "x,y,z\n0.7,1,3.00\n", () => {
    expect run_command("f s") == CommandResult {
      stdout: """
        Replayed 2 candidates against 2 results in 1 row.

        2 explanations reproduce every result:
          y  half_up, half_even to 0 places

        To tell them apart, run the old system on this input:
          x = 0.5

        If it gives y = 0 and z = 0.00, that leaves 1 explanation:
          y  half_even to 0 places

        If it gives y = 1 and z = 3.00, that leaves 1 explanation:
          y  half_up to 0 places

        """,
    }
  })
}

test "a search that finds no input doesn't say that there is none" with scenarios {
  with_files("y = x / 3 round down, floor to 2 places", "x,y\n1,0.33\n", () => {
    result = run_command("f s --tries 50")
    expect result.exit_code == 0
    expect result.stdout.contains("was found in 50 tries, though there may be one.")
    expect run_command("f s --tries 0").stdout.ends_with("y  down, floor to 2 places\n")
  })
}

test "when nothing fits, the closest candidates are shown with their failing rows" with scenarios {
  with_files(sales_tax, "price,count,tax\n1.99,10,1.49\n1.99,1,0.15\n\n4,1,0.80\n", () => {
    expect run_command("f s --closest 2") == CommandResult {
      exit_code: 1,
      stdout: """
        Replayed 6 candidates against 3 results in 3 rows.

        No candidate reproduces every result. These come closest.

        1. 1 candidate fails 1 of 3 rows:
          unit_tax  none
          tax       half_up to 2 places

          line  step  expected  got   inputs
          5     tax   0.80      0.30  price = 4.00, count = 1

        2. 2 candidates fail 2 of 3 rows:
          unit_tax  half_up to 2 places
          tax       half_up, down to 2 places

          line  step  expected  got   inputs
          2     tax   1.49      1.50  price = 1.99, count = 10
          5     tax   0.80      0.30  price = 4.00, count = 1

        """,
    }
  })
}

test "a failing row shows a fault, or enough digits to see the miss" with scenarios {
  with_files("y = 1 / x", "x,y\n0,1\n0.99999999999999999999,1\n", () => {
    output = run_command("f s").stdout
    expect output.contains("division by zero") and output.contains("1.00000000000000000001...")
  })
}

fn check_against_model(case: model.Case, closest: Size) {
  with_files(case.formula_text(), case.csv_text(), () => {
    accounts = if case.accounts().is_empty() { "" } else { " --by id" }
    result = run_command("f s --all --tries 200 --closest {closest}{accounts}")
    auditor.check_report(case, result.stdout, result.exit_code, closest)
  })
}

test "the explanations and the input that are printed are the plain model's" (seed: Int)
    with scenarios {
  set_time_limit(120s)
  check_against_model(model.random_case(seed, 0.0, model.wide_style(seed)), 3)
}

test "the closest that are printed are the plain model's, with their failing rows" (
  seed: Int,
  more: u8,
) with scenarios {
  set_time_limit(120s)
  case = model.random_case(seed, [0.03, 0.2, 1.0][more % 3], model.wide_style(seed))
  check_against_model(case, 1 + more % 4)
}

test "the explanations of accounts are the plain model's" (seed: Int) with scenarios {
  set_time_limit(120s)
  check_against_model(model.random_accounts(seed, 0.0), 3)
}

test "the closest for accounts are the plain model's, with their failing rows" (seed: Int, more: u8)
    with scenarios {
  set_time_limit(120s)
  check_against_model(model.random_accounts(seed, [0.03, 0.2, 1.0][more % 3]), 1 + more % 4)
}

test "with stray digits in inputs and results, the report is the plain model's" (
  seed: Int,
  more: u8,
  has_accounts: Bool,
) with scenarios {
  set_time_limit(120s)
  case = model.random_strays(seed, [0.0, 0.001, 0.2][more % 3], has_accounts)
  check_against_model(case, 1 + more % 4)
}

test "with --ditto, the report is the plain model's, and the one for the values written out" (
  seed: Int,
  more: u8,
  has_accounts: Bool,
) with scenarios {
  set_time_limit(120s)
  case = model.random_repeats(seed, [0.0, 0.2][more % 2], has_accounts)
  with_files(case.formula_text(), case.csv_text(), () => {
    options = "--all --tries 200{if has_accounts { " --by id" } else { "" }}"
    write_file("d", case.ditto_text(seed))
    result = run_command("f d {options} --ditto --ignore note")
    auditor.check_report(case, result.stdout, result.exit_code, 3)
    expect result == run_command("f s {options}")
  })
}

// Otherwise the test above would compare a file with itself.
test "most of the generated files with repeats can't be read without --ditto" with scenarios {
  has_accounts = each(false, true)
  with_files("", "", () => {
    refused = List.filled_by(20, seed => {
      case = model.random_repeats(seed, 0.0, has_accounts)
      write_file("f", case.formula_text())
      write_file("s", case.ditto_text(seed))
      result = run_command("f s --ignore note{if has_accounts { " --by id" } else { "" }}")
      result.stderr.contains(`but is "`) or result.stderr.contains("is blank")
    })

    expect refused.count(is_refused => is_refused) >= 14
  })
}

test "a result isn't taken for one that has the same low 64 bits" with scenarios {
  // Counted in the result's last place, the answer is 2^48 * 10^16 too large.
  with_files("y = x round down to 0 places", "x,y\n281474976710657.2,1.0000000000000000\n", () => {
    expect run_command("f s").exit_code == 1
  })
}

test "a formula at the edge of what words can hold still has its one explanation" with scenarios {
  (step, csv, rounding) = each(
    ("10 / 3 round up, down to 2 places", "y\n3.33", "down to 2 places"),
    ("x * 1.{"0".repeat(29)}1 round up, down to 2 places", "x,y\n1,1.01", "up to 2 places"),
    ("x / 3 round up, down to 40 places", "x,y\n1,0.{"3".repeat(39)}4", "up to 40 places"),
    (
      "x round up, down to multiples of 100000000000000000000",
      "x,y\n1,100000000000000000000",
      "up to multiples of 100000000000000000000",
    ),
    (
      "x * 0.1 ^ 18 * 0.1 ^ 18 * 10 ^ 18 * 10 ^ 18 round up, down to 0 places",
      "x,y\n7,7\n1.5,2",
      "up to 0 places",
    ),
  )

  with_files("y = {step}", csv, () => {
    expect run_command("f s").stdout
      .ends_with("1 explanation reproduces every result:\n  y  {rounding}\n")
  })
}

test "only the rows with an exponent that can't be used are failed" with scenarios {
  with_files(
    "y = b ^ x",
    "b,x,y\n1,100000,1\n1,4294967296,1\n1,0.5,1\n1,-100000,1\n0,0,1\n0,-1,0",
    () => {
      expect run_command("f s").stdout.ends_with("""
        1. 1 candidate fails 3 of 6 rows:
          Nothing is rounded.

          line  step  expected  got                                inputs
          3     y     1         an exponent too large to work out  b = 1, x = 4294967296.0
          4     y     1         an exponent that isn't whole       b = 1, x = 0.5
          7     y     0         division by zero                   b = 0, x = -1.0

        """)
    },
  )
}

const loan = """
  monthly = rate / 1200  round half_up to 6, 9 places
  growth = (1 + monthly) ^ months
  payment = principal * monthly * growth / (growth - 1)  round half_up, down to 2 places
  """

const loan_header = "rate,months,principal,payment"

const good_loans = """
  5.125,360,250000,1361.22
  6.599,240,822000,6176.61
  8.771,36,154500,4896.61
  4.250,180,90000,677.05
  """

test "a loan with a date or its principal for its months is shown as failing" with scenarios {
  (rows, line, inputs) = each(
    ("{good_loans}\n5.125,20260131,250000,1361.22", 6, "months = 20260131, principal = 250000"),
    ("5.125,250000,360,1361.22\n{good_loans}", 2, "months = 250000, principal = 360"),
  )

  with_files(loan, "{loan_header}\n{rows}\n", () => {
    expect run_command("f s --closest 1") == CommandResult {
      exit_code: 1,
      stdout: """
        Replayed 4 candidates against 5 results in 5 rows.

        No candidate reproduces every result. These come closest.

        1. 1 candidate fails 1 of 5 rows:
          monthly  half_up to 9 places
          payment  half_up to 2 places

          line  step     expected  got                                inputs
          {line}     payment  1361.22   an exponent too large to work out  rate = 5.125, {inputs}

        """,
    }
  })
}

test "a loan with a date for its months doesn't fail if its payment is blank" with scenarios {
  with_files(loan, "{loan_header}\n{good_loans}\n5.125,20260131,250000,\n", () => {
    expect run_command("f s") == CommandResult {
      stdout: """
        Replayed 4 candidates against 4 results in 5 rows.

        1 explanation reproduces every result:
          monthly  half_up to 9 places
          payment  half_up to 2 places

        """,
    }
  })
}

const hourly = "owed = balance * 1.000001 ^ hours  round half_up, down to 2 places"

test "an exponent of 100,000 in size is worked out" with scenarios {
  with_files(
    hourly,
    "balance,hours,owed\n5000.00,100000,5525.85\n5000.00,-100000,4524.19\n",
    () => {
      expect run_command("f s") == CommandResult {
        stdout: """
          Replayed 2 candidates against 2 results in 2 rows.

          1 explanation reproduces every result:
            owed  half_up to 2 places

          """,
      }
    },
  )
}

test "an exponent of 100,001 in size fails its row, though the result is right" with scenarios {
  rows = "5000.00,100001,5525.86\n5000.00,-100001,4524.18\n9000.00,1,9000.01\n"
  with_files(hourly, "balance,hours,owed\n{rows}", () => {
    expect run_command("f s --closest 1") == CommandResult {
      exit_code: 1,
      stdout: """
        Replayed 2 candidates against 3 results in 3 rows.

        No candidate reproduces every result. These come closest.

        1. 1 candidate fails 2 of 3 rows:
          owed  half_up to 2 places

          line  step  expected  got                                inputs
          2     owed  5525.86   an exponent too large to work out  balance = 5000.00, hours = 100001
          3     owed  4524.18   an exponent too large to work out  balance = 5000.00, hours = -100001

        """,
    }
  })
}

test "the search for an input ends, though the samples have a code for their months"
    with scenarios {
  code = each("99999", "999999999")
  formula_text = """
    monthly = rate / 1200  round half_up to 6 places
    owed = if months == {code} then principal else principal * (1 + monthly) ^ months  round down, floor to 2 places
    """
  rows = "6.00,12,1000.00,1061.67\n7.25,60,2500.00,3588.44\n6.00,{code},1500.00,1500.00\n"
  with_files(formula_text, "rate,months,principal,owed\n{rows}", () => {
    expect run_command("f s") == CommandResult {
      stdout: """
        Replayed 2 candidates against 3 results in 3 rows.

        2 explanations reproduce every result:
          monthly  half_up to 6 places
          owed     down, floor to 2 places

        No input that tells them apart was found in 100,000 tries, though there may be one.
        Raise --tries, or allow other values by a line such as `input x from -500.00 to 500.00`.

        """,
    }
  })
}

test "the search for an account ends, though a credit line's balance can square every month"
    with scenarios {
  formula_text = """
    opening = previous(balance, principal)
    interest = opening * (0.005 + 0.01 * opening / limit)  round none or half_up, down to 2 places
    balance = opening + interest - paid
    shown = balance  round half_up, down to 2 places
    """
  balances = """
    7904.00 7805.99 7705.95 7603.86 7499.70 7393.44 7285.07 7174.57 7061.92 6947.10 6830.10 6710.90
    6589.49 6465.86 6340.00 6211.90 6081.55 5948.94 5814.07 5676.94 5537.55 5395.90 5252.00 5105.84
    4957.44 4806.80 4653.94 4498.87 4341.60 4182.16 4020.56 3856.83 3690.99 3523.07 3353.10 3181.11
    """
  rows = balances.words().map(shown => "L1,8000.00,10000,200.00,{shown}\n").join("")
  with_files(formula_text, "loan,principal,limit,paid,shown\n{rows}", () => {
    expect run_command("f s --by loan") == CommandResult {
      stdout: """
        Replayed 6 candidates against 36 results in 36 rows of 1 account.

        2 explanations reproduce every result:
          interest  half_up to 2 places
          shown     half_up, down to 2 places

        No input that tells them apart was found in 100,000 tries, though there may be one.
        Raise --tries, or allow other values by a line such as `input x from -500.00 to 500.00`.

        """,
    }
  })
}

fn refusal(message: Str) -> CommandResult {
  CommandResult { exit_code: 2, stderr: "whichround: {message}\n" }
}

test "a mistake in either file is refused with its place" with scenarios {
  with_files(sales_tax, "id,price,count,tax\nA,1.99,1,0.15\nB,2,x,1\n", () => {
    expect run_command("f missing") == refusal("missing: no such file or folder")
    expect run_command("s f") == refusal("s:1:3: expected `=`")
    expect run_command("f s")
      == refusal(`s:1: the column "id" is neither an input nor a step: rename it, or pass --ignore`)
    expect run_command("f s --ignore id")
      == refusal(`s:3: count should be a number such as -1234.50, but is "x"`)
    expect run_command("f").exit_code == 2
    expect run_command("--help").stdout.contains("round any to 2 places")
    expect run_command("--help").stdout.contains("\n  --ditto ")
  })
}

test "the help says once that the least for --closest is 1" with scenarios {
  with_files("y = x", "x,y\n1,2\n", () => {
    expect run_command("--help").stdout.contains("the N closest (at least 1) (3 by default)\n")
    expect run_command("f s --closest {each(0, -1)}").exit_code == 2
    expect run_command("f s --closest {each(1, Size.largest())}").exit_code == 1
    expect run_command("f s --closest {Int.max_value()}").exit_code == 2
  })
}

const half_again = "y = x * 1.5  round half_up, down to 0 places"

test "ditto marks in an ignored column are refused, and don't hide a row" with scenarios {
  with_files(half_again, "item,x,y\nBolt,1,2\n\",3,77\n\",2,3\n", () => {
    options = each("--ignore item", "--ignore item --ditto", "--by item")
    expect run_command("f s {options}")
      == refusal("s:3: this quote could hide a row, so it may be a stray or a ditto mark")
  })
}

test "a quoted cell may have a line break, or many commas" with scenarios {
  csv = "item,x,y\n\"1 High St,\nLeeds\",1,2\n\"Flat 2, 9 Mill Rd, York\",3,5\n"
  with_files(half_again, csv, () => {
    expect run_command("f s --ignore item") == CommandResult {
      stdout: """
        Replayed 2 candidates against 2 results in 2 rows.

        1 explanation reproduces every result:
          y  half_up to 0 places

        """,
    }
  })
}

test "samples that aren't text are refused, even for a byte in an ignored column" with scenarios {
  with_files("y = x", "", () => {
    write_file("s", "x,y,note\n1,1,".bytes + [0xff, '\n'])
    expect run_command("f s --ignore note") == refusal("s: it isn't UTF-8 text")
  })
}

test "a report that can't be written ends the command with 3" with scenarios {
  with_files(sales_tax, "price,count,tax\n1.99,1,0.15\n", () => {
    process = start_command("f s")
    process.close_output()
    expect process.wait_for_exit(1m) == 3
  })
}

test "an invoice's rows needn't be adjacent, and its total can be on any of them" with scenarios {
  formula_text = """
    tax = price * 0.0825  round none or half_up, down to 2 places
    total = sum(tax)  round half_up, down to 2 places
    """
  csv = """
    invoice,price,total
    007,32.93,10.22
    7,36.45,
    007,32.93,
    A-12,1.17,3.19
    ,,
     007 ,58.00,
    A-12,37.48,3.19
    7,22.81,4.89
    """
  with_files(formula_text, csv, () => {
    expect run_command("f s --by invoice") == CommandResult {
      stdout: """
        Replayed 6 candidates against 4 results in 7 rows of 3 accounts.

        1 explanation reproduces every result:
          tax    none
          total  half_up to 2 places

        """,
    }
  })
}

test "a balance is carried from a later step, and a row with no result still counts"
    with scenarios {
  formula_text = """
    opening = previous(balance, principal)
    interest = opening * rate / 1200  round half_up, down to 2, 4 places
    balance = opening + interest - paid  round none or half_up to 2 places
    shown = balance  round half_up to 2 places
    """
  csv = """
    loan,principal,rate,paid,shown
    L1,958.51,7.25,100.00,
    L2,5133.40,5.90,250.00,4908.64
    L1,958.51,7.25,100.00,769.52
    L2,5133.40,5.90,250.00,
    L1,958.51,7.25,100.00,674.17
    L2,5133.40,5.90,250.00,4455.80
    L1,958.51,7.25,100.00,578.25
    """
  with_files(formula_text, csv, () => {
    expect run_command("f s --by loan") == CommandResult {
      stdout: """
        Replayed 8 candidates against 5 results in 7 rows of 2 accounts.

        1 explanation reproduces every result:
          interest  half_up to 4 places
          balance   none
          shown     half_up to 2 places

        """,
    }
  })
}

test "a mistyped balance fails only its own row" with scenarios {
  formula_text = """
    interest = previous(balance, principal) * rate / 1200  round half_up, down, up to 2 places
    balance = previous(balance, principal) + interest - paid
    """
  csv = """
    loan,principal,rate,paid,balance
    L1,1650.00,7.25,100.00,1559.97
    L1,1650.00,7.25,100.00,1469.93
    L1,1650.00,7.25,100.00,1378.27
    L1,1650.00,7.25,100.00,1286.60
    L1,1650.00,7.25,100.00,1194.37
    """
  with_files(formula_text, csv, () => {
    expect run_command("f s --by loan --closest 1") == CommandResult {
      exit_code: 1,
      stdout: """
        Replayed 3 candidates against 5 results in 5 rows of 1 account.

        No candidate reproduces every result. These come closest.

        1. 1 candidate fails 1 of 5 rows:
          interest  half_up to 2 places

          line  step     expected  got      inputs
          3     balance  1469.93   1469.39  principal = 1650.00, rate = 7.25, paid = 100.00

        """,
    }
  })
}

test "an undefined sum fails only the account that it's in" with scenarios {
  formula_text = """
    due = discount * amount / sum(amount) + previous(left, 0)
    share = due  round half_up, down, up to 2 places
    left = due - share
    """
  csv = """
    order,discount,amount,share
    A,10.00,20.00,3.33
    A,10.00,20.00,3.34
    A,10.00,20.00,3.33
    B,5.00,12.50,2.50
    C,1.00,3.00,0.43
    B,5.00,-12.50,
    C,1.00,4.00,0.57
    """
  with_files(formula_text, csv, () => {
    expect run_command("f s --by order --closest 1") == CommandResult {
      exit_code: 1,
      stdout: """
        Replayed 3 candidates against 6 results in 7 rows of 3 accounts.

        No candidate reproduces every result. These come closest.

        1. 1 candidate fails 1 of 7 rows:
          share  half_up to 2 places

          line  step   expected  got               inputs
          5     share  2.50      division by zero  discount = 5.00, amount = 12.50

        """,
    }
  })
}

test "sum and previous can still name a step and an input" with scenarios {
  formula_text = """
    used = reading - previous(reading, previous)
    sum = sum(max(used, 100) * 0.1435)  round half_up, down to 2 places
    """
  csv = """
    meter,previous,reading,sum
    M1,5120,5341,
    M1,0,5402,69.17
    M1,0,5563,
    """
  with_files(formula_text, csv, () => {
    expect run_command("f s --by meter") == CommandResult {
      stdout: """
        Replayed 2 candidates against 1 result in 3 rows of 1 account.

        1 explanation reproduces every result:
          sum  half_up to 2 places

        """,
    }
  })
}

const invoice = """
  tax = price * 0.0825  round none or half_up, down to 2 places
  total = sum(tax)  round half_up, down to 2 places
  """

test "a suggested account is shown with what each answer on its last row would mean"
    with scenarios {
  formula_text = """
    input price from 0.05 to 0.05
    tax = price / 10  round none or half_up to 2 places
    total = sum(tax)  round half_up to 2 places
    """
  with_files(formula_text, "id,price,total\nA,1.00,\nA,2.00,\nA,3.00,0.60\n", () => {
    expect run_command("f s --by id") == CommandResult {
      stdout: """
        Replayed 2 candidates against 1 result in 3 rows of 1 account.

        2 explanations reproduce every result:
          tax    none or half_up to 2 places
          total  half_up to 2 places

        To tell them apart, run the old system on this account:
          row 1: price = 0.05
          row 2: price = 0.05

        If its last row gives total = 0.01, that leaves 1 explanation:
          tax  none

        If its last row gives total = 0.02, that leaves 1 explanation:
          tax  half_up to 2 places

        """,
    }
  })
}

test "a result with far too many digits fails its own row, and no other" with scenarios {
  with_files("y = sum(x)", "id,x,y\nA,1,1\nB,2,2.0000000000000000000001\nC,3,3\n", () => {
    result = run_command("f s --by id")
    expect result.exit_code == 1 and result.stdout.contains("1 candidate fails 1 of 3 rows")
    expect result.stdout.contains("\n  3     y     2.0000000000000000000001  ")
  })
}

test "a sum needs --by, and --by needs a column that every row has" with scenarios {
  with_files(invoice, "price,total\n32.93,2.72\n", () => {
    expect run_command("f s") == refusal("f:2:9: sum needs --by, to say which rows form an account")
    expect run_command("f s --by invoice") == refusal(`s:1: there's no column "invoice" for --by`)
    expect run_command("f s --by price")
      == refusal("s:1: --by can't name price, which is an input or a step")

    write_file("s", "invoice,price,total\nA,32.93,\n,58.00,7.50\n")
    expect run_command("f s --by invoice")
      == refusal("s:3: invoice is blank, so this row has no account")
  })
}

const taxed_lines = """
  tax = price * 0.0825  round none or half_up, down to 2 places
  total = sum(tax)  round half_up to 2 places
  """

test "a space that can't be seen counts inside an account's name, but not around it"
    with scenarios {
  rows = "A 1,19.99,\nA 1\u{a0},4.10,\n\u{2003}A 1,12.31,3.01\nA\u{a0}1,36.45,3.01\n"
  with_files(taxed_lines, "invoice,price,total\n{rows}", () => {
    expect run_command("f s --by invoice") == CommandResult {
      stdout: """
        Replayed 3 candidates against 2 results in 4 rows of 2 accounts.

        1 explanation reproduces every result:
          tax    half_up to 2 places
          total  half_up to 2 places

        """,
    }
  })
}

test "a no-break space alone isn't an account" with scenarios {
  with_files(taxed_lines, "invoice,price,total\nA-1,19.99,1.65\n\u{a0},4.10,0.34\n", () => {
    expect run_command("f s --by invoice")
      == refusal("s:3: invoice is blank, so this row has no account")
  })
}

test "a fee on the sum of the balances that it changes is refused" with scenarios {
  formula_text = """
    opening = previous(balance, 0)
    fee = sum(opening) * 0.01  round any to 2 places
    balance = opening + paid - fee
    """
  with_files(formula_text, "loan,paid,balance\nL1,100.00,99.00\nL1,100.00,198.00\n", () => {
    expect run_command("f s --by loan")
      == refusal("f:2:7: this sum could depend on itself, through `previous`")
  })
}

const fee = "fee = amount * rate / 100  round half_up, half_even, down, up to 2 places"

test "with --ditto a blank input keeps its last value, even 0, and without it that's refused"
    with scenarios {
  rows = "2.5,101.00,2.53\n,40.10,1.00\n  ,77.77,\n0,15.00,0.00\n,16.00,0.00\n1.75,,0.28\n"
  with_files(fee, "rate,amount,fee\n{rows},310.00,5.43\n", () => {
    expect run_command("f s --ditto") == CommandResult {
      stdout: """
        Replayed 4 candidates against 6 results in 7 rows.

        1 explanation reproduces every result:
          fee  half_up to 2 places

        """,
    }

    expect run_command("f s") == refusal(`s:3: rate should be a number such as -1234.50, but is ""`)
  })
}

test "a failing row shows its repeated values as they were written" with scenarios {
  rows = "2.500,101.00,2.53\n,40.10,1.00\n,,1.10\n1.75,310.00,5.43\n"
  with_files(fee, "rate,amount,fee\n{rows}", () => {
    expect run_command("f s --ditto --closest 1") == CommandResult {
      exit_code: 1,
      stdout: """
        Replayed 4 candidates against 4 results in 4 rows.

        No candidate reproduces every result. These come closest.

        1. 1 candidate fails 1 of 4 rows:
          fee  half_up to 2 places

          line  step  expected  got   inputs
          4     fee   1.10      1.00  amount = 40.10, rate = 2.500

        """,
    }
  })
}

test "a blank input with nothing to repeat is refused" with scenarios {
  with_files(fee, "rate,amount,fee\n,,\n,101.00,2.53\n2.5,40.10,1.00\n", () => {
    expect run_command("f s --ditto")
      == refusal("s:3: rate is blank, and no earlier row has a value to repeat")
  })
}

test "a loan's number is printed once, and a row with only its month is still carried"
    with scenarios {
  formula_text = """
    opening = previous(balance, principal)
    interest = opening * rate / 1200  round half_up, down to 2, 4 places
    balance = opening + interest - paid  round none or half_up to 2 places
    shown = balance  round half_up to 2 places
    """
  csv = """
    loan,month,principal,rate,paid,shown
    L1,Jan,958.51,7.25,100.00,
    ,Feb,,,,769.52
    ,Mar,,,,
    ,Apr,,,,578.25
    L2,Jan,5133.40,5.90,250.00,4908.64
    ,Feb,,,,
    ,Mar,,,,4455.80
    L2,Apr,,6.15,,4228.63
    ,May,,,,4000.30
    """
  with_files(formula_text, csv, () => {
    expect run_command("f s --by loan --ignore month --ditto") == CommandResult {
      stdout: """
        Replayed 8 candidates against 6 results in 9 rows of 2 accounts.

        1 explanation reproduces every result:
          interest  half_up to 4 places
          balance   none
          shown     half_up to 2 places

        """,
    }
  })
}

const itemized = """
  tax = price * quantity * 0.0825  round none or half_up, down to 2 places
  total = sum(tax)  round half_up to 2 places
  """

test "an invoice goes on past a blank row, which isn't in its sum" with scenarios {
  csv = """
    invoice,price,quantity,total
    A-1,19.99,1,
    ,4.10,,
    ,,,
     ,,3,3.00
    A-2,36.45,2,
    ,22.81,,
    ,12.00,1,10.76
    """
  with_files(itemized, csv, () => {
    expect run_command("f s --ditto --by invoice") == CommandResult {
      stdout: """
        Replayed 3 candidates against 2 results in 6 rows of 2 accounts.

        1 explanation reproduces every result:
          tax    half_up to 2 places
          total  half_up to 2 places

        """,
    }
  })
}

test "a blank account with no row above it is refused" with scenarios {
  with_files(itemized, "invoice,price,quantity,total\n,19.99,1,1.65\nA-2,36.45,2,6.01\n", () => {
    expect run_command("f s --by invoice --ditto")
      == refusal("s:2: invoice is blank, so this row has no account")
  })
}

const examples = embed "../examples/"

test "the README's example gives the report that's kept beside it" with scenarios {
  scenarios.run(main, autostart: false, () => {
    for (name, contents) in examples { write_file(name, contents) }
    result = run_command("late_fee.formula late_fee.csv")
    expect result.exit_code == 0 and result.stdout == read_file("late_fee.txt")
  })
}

test "the README's invoice and loan give the reports that are kept beside them" with scenarios {
  scenarios.run(main, autostart: false, () => {
    for (name, contents) in examples { write_file(name, contents) }
    kind = each("invoice", "loan")
    result = run_command("{kind}.formula {kind}.csv --by {kind}")
    expect result.exit_code == 0 and result.stdout == read_file("{kind}.txt")
  })
}

const cases = embed "../test/cases/"

fn case_file(name: Str) -> Text { helpers.file_in(cases, name) }

test "the closest are found though one balance has stray digits" with scenarios {
  with_files(case_file("stray.formula"), case_file("stray.csv"), () => {
    expect run_command("f s --closest 1")
      == CommandResult { exit_code: 1, stdout: case_file("stray.txt") }
  })
}

test "the closest are found though one account has stray digits" with scenarios {
  var csv = ""
  for index, line in case_file("stray.csv").lines() {
    csv.add(if index == 0 { "id,{line}\n" } else { "{index},{line}\n" })
  }

  stdout = case_file("stray.txt").replace("300 rows.", "300 rows of 300 accounts.")
  with_files(case_file("stray.formula"), csv, () => {
    expect run_command("f s --by id --closest 1") == CommandResult { exit_code: 1, stdout }
  })
}

test "the closest are found for deposits of 1 to 10 years" with scenarios {
  with_files(case_file("deposits.formula"), case_file("deposits.csv"), () => {
    expect run_command("f s --closest 1")
      == CommandResult { exit_code: 1, stdout: case_file("deposits.txt") }
  })
}
