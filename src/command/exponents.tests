// Exponents that are at the limit, beyond it or not whole.
import server/scenarios { CommandResult, run_command }
import ../main { with_files }

test "only the rows with an exponent that can't be used are failed" with scenarios {
  with_files(
    "y = b ^ x",
    "b,x,y\n1,100000,1\n1,4294967296,1\n1,0.5,1\n1,-100000,1\n0,0,1\n0,-1,0",
    () => {
      expect run_command("f s").stdout.ends_with("""
        1. 1 candidate fails 3 of 6 rows:
          Nothing is rounded.

          line  step  expected  got                                inputs
          3     y     1         an exponent too large to work out  b = 1, x = 4294967296.0
          4     y     1         an exponent that isn't whole       b = 1, x = 0.5
          7     y     0         division by zero                   b = 0, x = -1.0

        """)
    },
  )
}

const loan = """
  monthly = rate / 1200  round half_up to 6, 9 places
  growth = (1 + monthly) ^ months
  payment = principal * monthly * growth / (growth - 1)  round half_up, down to 2 places
  """

const loan_header = "rate,months,principal,payment"

const good_loans = """
  5.125,360,250000,1361.22
  6.599,240,822000,6176.61
  8.771,36,154500,4896.61
  4.250,180,90000,677.05
  """

test "a loan with a date or its principal for its months is shown as failing" with scenarios {
  (rows, line, inputs) = each(
    ("{good_loans}\n5.125,20260131,250000,1361.22", 6, "months = 20260131, principal = 250000"),
    ("5.125,250000,360,1361.22\n{good_loans}", 2, "months = 250000, principal = 360"),
  )

  with_files(loan, "{loan_header}\n{rows}\n", () => {
    expect run_command("f s --closest 1") == CommandResult {
      exit_code: 1,
      stdout: """
        Replayed 4 candidates against 5 results in 5 rows.

        No candidate reproduces every result. These come closest.

        1. 1 candidate fails 1 of 5 rows:
          monthly  half_up to 9 places
          payment  half_up to 2 places

          line  step     expected  got                                inputs
          {line}     payment  1361.22   an exponent too large to work out  rate = 5.125, {inputs}

        """,
    }
  })
}

test "a loan with a date for its months doesn't fail if its payment is blank" with scenarios {
  with_files(loan, "{loan_header}\n{good_loans}\n5.125,20260131,250000,\n", () => {
    expect run_command("f s") == CommandResult {
      stdout: """
        Replayed 4 candidates against 4 results in 5 rows.

        1 explanation reproduces every result:
          monthly  half_up to 9 places
          payment  half_up to 2 places

        """,
    }
  })
}

const hourly = "owed = balance * 1.000001 ^ hours  round half_up, down to 2 places"

test "an exponent of 100,000 in size is worked out" with scenarios {
  with_files(
    hourly,
    "balance,hours,owed\n5000.00,100000,5525.85\n5000.00,-100000,4524.19\n",
    () => {
      expect run_command("f s") == CommandResult {
        stdout: """
          Replayed 2 candidates against 2 results in 2 rows.

          1 explanation reproduces every result:
            owed  half_up to 2 places

          """,
      }
    },
  )
}

test "an exponent of 100,001 in size fails its row, though the result is right" with scenarios {
  rows = "5000.00,100001,5525.86\n5000.00,-100001,4524.18\n9000.00,1,9000.01\n"
  with_files(hourly, "balance,hours,owed\n{rows}", () => {
    expect run_command("f s --closest 1") == CommandResult {
      exit_code: 1,
      stdout: """
        Replayed 2 candidates against 3 results in 3 rows.

        No candidate reproduces every result. These come closest.

        1. 1 candidate fails 2 of 3 rows:
          owed  half_up to 2 places

          line  step  expected  got                                inputs
          2     owed  5525.86   an exponent too large to work out  balance = 5000.00, hours = 100001
          3     owed  4524.18   an exponent too large to work out  balance = 5000.00, hours = -100001

        """,
    }
  })
}
