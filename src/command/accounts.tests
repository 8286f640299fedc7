// Accounts, with their sums and carries.
import server/scenarios { CommandResult, run_command, write_file }
import ../helpers
import ../main { refusal, with_files }

fn invoice(total_modes: Str = "half_up") -> Text {
  """
    tax = price * 0.0825  round none or half_up, down to 2 places
    total = sum(tax)  round {total_modes} to 2 places
    """
}

test "an invoice's rows needn't be adjacent, and its total can be on any of them" with scenarios {
  csv = """
    invoice,price,total
    007,32.93,10.22
    7,36.45,
    007,32.93,
    A-12,1.17,3.19
    ,,
     007 ,58.00,
    A-12,37.48,3.19
    7,22.81,4.89
    """
  with_files(invoice("half_up, down"), csv, () => {
    expect run_command("f s --by invoice") == CommandResult {
      stdout: """
        Replayed 6 candidates against 4 results in 7 rows of 3 accounts.

        1 explanation reproduces every result:
          tax    none
          total  half_up to 2 places

        """,
    }
  })
}

test "a balance is carried from a later step, and a row with no result still counts"
    with scenarios {
  csv = """
    loan,principal,rate,paid,shown
    L1,958.51,7.25,100.00,
    L2,5133.40,5.90,250.00,4908.64
    L1,958.51,7.25,100.00,769.52
    L2,5133.40,5.90,250.00,
    L1,958.51,7.25,100.00,674.17
    L2,5133.40,5.90,250.00,4455.80
    L1,958.51,7.25,100.00,578.25
    """
  with_files(helpers.example("loan.formula"), csv, () => {
    expect run_command("f s --by loan") == CommandResult {
      stdout: """
        Replayed 8 candidates against 5 results in 7 rows of 2 accounts.

        1 explanation reproduces every result:
          interest  half_up to 4 places
          balance   none
          shown     half_up to 2 places

        """,
    }
  })
}

test "a mistyped balance fails only its own row" with scenarios {
  formula_text = """
    interest = previous(balance, principal) * rate / 1200  round half_up, down, up to 2 places
    balance = previous(balance, principal) + interest - paid
    """
  csv = """
    loan,principal,rate,paid,balance
    L1,1650.00,7.25,100.00,1559.97
    L1,1650.00,7.25,100.00,1469.93
    L1,1650.00,7.25,100.00,1378.27
    L1,1650.00,7.25,100.00,1286.60
    L1,1650.00,7.25,100.00,1194.37
    """
  with_files(formula_text, csv, () => {
    expect run_command("f s --by loan --closest 1") == CommandResult {
      exit_code: 1,
      stdout: """
        Replayed 3 candidates against 5 results in 5 rows of 1 account.

        No candidate reproduces every result. These come closest.

        1. 1 candidate fails 1 of 5 rows:
          interest  half_up to 2 places

          line  step     expected  got      inputs
          3     balance  1469.93   1469.39  principal = 1650.00, rate = 7.25, paid = 100.00

        """,
    }
  })
}

test "an undefined sum fails only the account that it's in" with scenarios {
  formula_text = """
    due = discount * amount / sum(amount) + previous(left, 0)
    share = due  round half_up, down, up to 2 places
    left = due - share
    """
  csv = """
    order,discount,amount,share
    A,10.00,20.00,3.33
    A,10.00,20.00,3.34
    A,10.00,20.00,3.33
    B,5.00,12.50,2.50
    C,1.00,3.00,0.43
    B,5.00,-12.50,
    C,1.00,4.00,0.57
    """
  with_files(formula_text, csv, () => {
    expect run_command("f s --by order --closest 1") == CommandResult {
      exit_code: 1,
      stdout: """
        Replayed 3 candidates against 6 results in 7 rows of 3 accounts.

        No candidate reproduces every result. These come closest.

        1. 1 candidate fails 1 of 7 rows:
          share  half_up to 2 places

          line  step   expected  got               inputs
          5     share  2.50      division by zero  discount = 5.00, amount = 12.50

        """,
    }
  })
}

test "sum and previous can still name a step and an input" with scenarios {
  formula_text = """
    used = reading - previous(reading, previous)
    sum = sum(max(used, 100) * 0.1435)  round half_up, down to 2 places
    """
  csv = """
    meter,previous,reading,sum
    M1,5120,5341,
    M1,0,5402,69.17
    M1,0,5563,
    """
  with_files(formula_text, csv, () => {
    expect run_command("f s --by meter") == CommandResult {
      stdout: """
        Replayed 2 candidates against 1 result in 3 rows of 1 account.

        1 explanation reproduces every result:
          sum  half_up to 2 places

        """,
    }
  })
}

test "a space that can't be seen counts inside an account's name, but not around it"
    with scenarios {
  rows = "A 1,19.99,\nA 1\u{a0},4.10,\n\u{2003}A 1,12.31,3.01\nA\u{a0}1,36.45,3.01\n"
  with_files(invoice(), "invoice,price,total\n{rows}", () => {
    expect run_command("f s --by invoice") == CommandResult {
      stdout: """
        Replayed 3 candidates against 2 results in 4 rows of 2 accounts.

        1 explanation reproduces every result:
          tax    half_up to 2 places
          total  half_up to 2 places

        """,
    }
  })
}

test "a no-break space alone isn't an account" with scenarios {
  with_files(invoice(), "invoice,price,total\nA-1,19.99,1.65\n\u{a0},4.10,0.34\n", () => {
    expect run_command("f s --by invoice")
      == refusal("s:3: invoice is blank, so this row has no account")
  })
}

test "a sum needs --by, and --by needs a column that every row has" with scenarios {
  with_files(invoice(), "price,total\n32.93,2.72\n", () => {
    expect run_command("f s") == refusal("f:2:9: sum needs --by, to say which rows form an account")
    expect run_command("f s --by invoice") == refusal(`s:1: there's no column "invoice" for --by`)
    expect run_command("f s --by price")
      == refusal("s:1: --by can't name price, which is an input or a step")

    write_file("s", "invoice,price,total\nA,32.93,\n,58.00,7.50\n")
    expect run_command("f s --by invoice")
      == refusal("s:3: invoice is blank, so this row has no account")
  })
}

test "a fee on the sum of the balances that it changes is refused" with scenarios {
  formula_text = """
    opening = previous(balance, 0)
    fee = sum(opening) * 0.01  round any to 2 places
    balance = opening + paid - fee
    """
  with_files(formula_text, "loan,paid,balance\nL1,100.00,99.00\nL1,100.00,198.00\n", () => {
    expect run_command("f s --by loan")
      == refusal("f:2:7: this sum could depend on itself, through `previous`")
  })
}
