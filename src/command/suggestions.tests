// The input or the account that's suggested to tell the explanations apart.
import server/scenarios { CommandResult, run_command, write_file }
import ../main { with_files }

test "a suggested input is shown with what each answer would mean" with scenarios {
  formula_text = "input x from 0.0 to 0.9\ny = x round half_up, half_even to 0 places\nz = y * 3"
  with_files(formula_text, "x,y,z\n0.7,1,3.00\n", () => {
    expect run_command("f s") == CommandResult {
      stdout: """
        Replayed 2 candidates against 2 results in 1 row.

        2 explanations reproduce every result:
          y  half_up, half_even to 0 places

        To tell them apart, run the old system on this input:
          x = 0.5

        If it gives y = 0 and z = 0.00, that leaves 1 explanation:
          y  half_even to 0 places

        If it gives y = 1 and z = 3.00, that leaves 1 explanation:
          y  half_up to 0 places

        """,
    }
  })
}

test "a suggested account is shown with what each answer on its last row would mean"
    with scenarios {
  formula_text = """
    input price from 0.05 to 0.05
    tax = price / 10  round none or half_up to 2 places
    total = sum(tax)  round half_up to 2 places
    """
  with_files(formula_text, "id,price,total\nA,1.00,\nA,2.00,\nA,3.00,0.60\n", () => {
    expect run_command("f s --by id") == CommandResult {
      stdout: """
        Replayed 2 candidates against 1 result in 3 rows of 1 account.

        2 explanations reproduce every result:
          tax    none or half_up to 2 places
          total  half_up to 2 places

        To tell them apart, run the old system on this account:
          row 1: price = 0.05
          row 2: price = 0.05

        If its last row gives total = 0.01, that leaves 1 explanation:
          tax  none

        If its last row gives total = 0.02, that leaves 1 explanation:
          tax  half_up to 2 places

        """,
    }
  })
}

test "an input within the formula's range isn't marked as outside the samples" with scenarios {
  formula_text = """
    input amount from 1 to 6
    fee = amount * 0.015  round half_up, half_even to 2 places
    """
  with_files(formula_text, "amount,fee\n1,0.02\n2,0.03\n5,0.08\n", () => {
    expect run_command("f s") == CommandResult {
      stdout: """
        Replayed 2 candidates against 3 results in 3 rows.

        2 explanations reproduce every result:
          fee  half_up, half_even to 2 places

        To tell them apart, run the old system on this input:
          amount = 3

        If it gives fee = 0.04, that leaves 1 explanation:
          fee  half_even to 2 places

        If it gives fee = 0.05, that leaves 1 explanation:
          fee  half_up to 2 places

        """,
    }
  })
}

test "an input beyond the samples is marked as that" with scenarios {
  with_files("y = x / 4 round up, down to 0 places", "x,y\n4,1\n", () => {
    expect run_command("f s").stdout.contains("\n  This is outside the range of the samples.\n")
    write_file("s", "x,y\n4,1\n8,2\n")
    expect not run_command("f s").stdout.contains("outside")
  })
}

test "one sample is enough for an input from the wider range, which is marked" with scenarios {
  formula_text = "hours = quarters / 4  round half_up, half_even to 0 places"
  with_files(formula_text, "quarters,hours\n1,0\n", () => {
    expect run_command("f s") == CommandResult {
      stdout: """
        Replayed 2 candidates against 1 result in 1 row.

        2 explanations reproduce every result:
          hours  half_up, half_even to 0 places

        To tell them apart, run the old system on this input:
          quarters = 2
          This is outside the range of the samples.

        If it gives hours = 0, that leaves 1 explanation:
          hours  half_even to 0 places

        If it gives hours = 1, that leaves 1 explanation:
          hours  half_up to 0 places

        """,
    }
  })
}

test "an account within the formula's range isn't marked, though no sample is near it"
    with scenarios {
  formula_text = """
    input price from 1.30 to 1.30
    tax = price * 0.0825  round none or half_up to 2 places
    total = sum(tax)  round half_up to 2 places
    """
  with_files(formula_text, "invoice,price,total\nA,4.00,\nA,8.00,\nA,12.00,1.98\n", () => {
    expect run_command("f s --by invoice") == CommandResult {
      stdout: """
        Replayed 2 candidates against 1 result in 3 rows of 1 account.

        2 explanations reproduce every result:
          tax    none or half_up to 2 places
          total  half_up to 2 places

        To tell them apart, run the old system on this account:
          row 1: price = 1.30
          row 2: price = 1.30

        If its last row gives total = 0.21, that leaves 1 explanation:
          tax  none

        If its last row gives total = 0.22, that leaves 1 explanation:
          tax  half_up to 2 places

        """,
    }
  })
}

test "an answer that never ends is written as far as it takes to tell it apart" with scenarios {
  formula_text = "input x from 1 to 1\na = x / 3 round up, down to 50 places\ny = a / 17"
  with_files(formula_text, "x,y\n51,1\n", () => {
    start = "If it gives y = 0.01960784313725490196078431372549019607843137254901"
    output = run_command("f s").stdout
    expect output.contains("{start}") and output.contains("{start[..start.size - 1]}2")
  })
}

test "a search that finds no input doesn't say that there is none" with scenarios {
  with_files("y = x / 3 round down, floor to 2 places", "x,y\n1,0.33\n", () => {
    result = run_command("f s --tries 50")
    expect result.exit_code == 0
    expect result.stdout.contains("was found in 50 tries, though there may be one.")
    expect run_command("f s --tries 0").stdout.ends_with("y  down, floor to 2 places\n")
  })
}

test "the search for an input ends, though the samples have a code for their months"
    with scenarios {
  code = each("99999", "999999999")
  formula_text = """
    monthly = rate / 1200  round half_up to 6 places
    owed = if months == {code} then principal else principal * (1 + monthly) ^ months  round down, floor to 2 places
    """
  rows = "6.00,12,1000.00,1061.67\n7.25,60,2500.00,3588.44\n6.00,{code},1500.00,1500.00\n"
  with_files(formula_text, "rate,months,principal,owed\n{rows}", () => {
    expect run_command("f s") == CommandResult {
      stdout: """
        Replayed 2 candidates against 3 results in 3 rows.

        2 explanations reproduce every result:
          monthly  half_up to 6 places
          owed     down, floor to 2 places

        No input that tells them apart was found in 100,000 tries, though there may be one.
        Raise --tries, or allow other values by a line such as `input x from -500.00 to 500.00`.

        """,
    }
  })
}

test "the search for an account ends, though a credit line's balance can square every month"
    with scenarios {
  formula_text = """
    opening = previous(balance, principal)
    interest = opening * (0.005 + 0.01 * opening / limit)  round none or half_up, down to 2 places
    balance = opening + interest - paid
    shown = balance  round half_up, down to 2 places
    """
  balances = """
    7904.00 7805.99 7705.95 7603.86 7499.70 7393.44 7285.07 7174.57 7061.92 6947.10 6830.10 6710.90
    6589.49 6465.86 6340.00 6211.90 6081.55 5948.94 5814.07 5676.94 5537.55 5395.90 5252.00 5105.84
    4957.44 4806.80 4653.94 4498.87 4341.60 4182.16 4020.56 3856.83 3690.99 3523.07 3353.10 3181.11
    """
  rows = balances.words().map(shown => "L1,8000.00,10000,200.00,{shown}\n").join("")
  with_files(formula_text, "loan,principal,limit,paid,shown\n{rows}", () => {
    expect run_command("f s --by loan") == CommandResult {
      stdout: """
        Replayed 6 candidates against 36 results in 36 rows of 1 account.

        2 explanations reproduce every result:
          interest  half_up to 2 places
          shown     half_up, down to 2 places

        No input that tells them apart was found in 100,000 tries, though there may be one.
        Raise --tries, or allow other values by a line such as `input x from -500.00 to 500.00`.

        """,
    }
  })
}
