// Values that are printed once, and repeated by --ditto.
import server/scenarios { CommandResult, run_command }
import ../helpers
import ../main { refusal, with_files }

const fee = "fee = amount * rate / 100  round half_up, half_even, down, up to 2 places"

test "with --ditto a blank input keeps its last value, even 0, and without it that's refused"
    with scenarios {
  rows = "2.5,101.00,2.53\n,40.10,1.00\n  ,77.77,\n0,15.00,0.00\n,16.00,0.00\n1.75,,0.28\n"
  with_files(fee, "rate,amount,fee\n{rows},310.00,5.43\n", () => {
    expect run_command("f s --ditto") == CommandResult {
      stdout: """
        Replayed 4 candidates against 6 results in 7 rows.

        1 explanation reproduces every result:
          fee  half_up to 2 places

        """,
    }

    expect run_command("f s") == refusal(`s:3: rate should be a number such as -1234.50, but is ""`)
  })
}

test "a failing row shows its repeated values as they were written" with scenarios {
  rows = "2.500,101.00,2.53\n,40.10,1.00\n,,1.10\n1.75,310.00,5.43\n"
  with_files(fee, "rate,amount,fee\n{rows}", () => {
    expect run_command("f s --ditto --closest 1") == CommandResult {
      exit_code: 1,
      stdout: """
        Replayed 4 candidates against 4 results in 4 rows.

        No candidate reproduces every result. These come closest.

        1. 1 candidate fails 1 of 4 rows:
          fee  half_up to 2 places

          line  step  expected  got   inputs
          4     fee   1.10      1.00  amount = 40.10, rate = 2.500

        """,
    }
  })
}

test "a blank input with nothing to repeat is refused" with scenarios {
  with_files(fee, "rate,amount,fee\n,,\n,101.00,2.53\n2.5,40.10,1.00\n", () => {
    expect run_command("f s --ditto")
      == refusal("s:3: rate is blank, and no earlier row has a value to repeat")
  })
}

test "a loan's number is printed once, and a row with only its month is still carried"
    with scenarios {
  csv = """
    loan,month,principal,rate,paid,shown
    L1,Jan,958.51,7.25,100.00,
    ,Feb,,,,769.52
    ,Mar,,,,
    ,Apr,,,,578.25
    L2,Jan,5133.40,5.90,250.00,4908.64
    ,Feb,,,,
    ,Mar,,,,4455.80
    L2,Apr,,6.15,,4228.63
    ,May,,,,4000.30
    """
  with_files(helpers.example("loan.formula"), csv, () => {
    expect run_command("f s --by loan --ignore month --ditto") == CommandResult {
      stdout: """
        Replayed 8 candidates against 6 results in 9 rows of 2 accounts.

        1 explanation reproduces every result:
          interest  half_up to 4 places
          balance   none
          shown     half_up to 2 places

        """,
    }
  })
}

const itemized = """
  tax = price * quantity * 0.0825  round none or half_up, down to 2 places
  total = sum(tax)  round half_up to 2 places
  """

test "an invoice goes on past a blank row, which isn't in its sum" with scenarios {
  csv = """
    invoice,price,quantity,total
    A-1,19.99,1,
    ,4.10,,
    ,,,
     ,,3,3.00
    A-2,36.45,2,
    ,22.81,,
    ,12.00,1,10.76
    """
  with_files(itemized, csv, () => {
    expect run_command("f s --ditto --by invoice") == CommandResult {
      stdout: """
        Replayed 3 candidates against 2 results in 6 rows of 2 accounts.

        1 explanation reproduces every result:
          tax    half_up to 2 places
          total  half_up to 2 places

        """,
    }
  })
}

test "a blank account with no row above it is refused" with scenarios {
  with_files(itemized, "invoice,price,quantity,total\n,19.99,1,1.65\nA-2,36.45,2,6.01\n", () => {
    expect run_command("f s --by invoice --ditto")
      == refusal("s:2: invoice is blank, so this row has no account")
  })
}
