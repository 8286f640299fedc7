// Which files are read, and how the others are refused.
import server/scenarios { CommandResult, run_command, write_file }
import ../main { refusal, sales_tax, with_files }

test "a mistake in either file is refused with its place" with scenarios {
  with_files(sales_tax, "id,price,count,tax\nA,1.99,1,0.15\nB,2,x,1\n", () => {
    expect run_command("f missing") == refusal("missing: no such file or folder")
    expect run_command("s f") == refusal("s:1:3: expected `=`")
    expect run_command("f s")
      == refusal(`s:1: the column "id" is neither an input nor a step: rename it, or pass --ignore`)
    expect run_command("f s --ignore id")
      == refusal(`s:3: count should be a number such as -1234.50, but is "x"`)
    expect run_command("f").exit_code == 2
    expect run_command("--help").stdout.contains("round any to 2 places")
    expect run_command("--help").stdout.contains("\n  --ditto ")
  })
}

test "a no-break space is dropped from around an account's name, but not a number" with scenarios {
  formula_text = """
    tax = price * 0.0825
    total = sum(tax)  round half_up to 2 places
    """
  with_files(formula_text, "invoice,price,total\nA\u{a0}, 19.99 ,\nA,4.10\u{a0},1.99\n", () => {
    expect run_command("f s --by invoice")
      == refusal("s:3: price should be a number such as -1234.50, but is \"4.10\u{a0}\"")
  })
}

test "samples that aren't text are refused, even for a byte in an ignored column" with scenarios {
  with_files("y = x", "", () => {
    write_file("s", "x,y,note\n1,1,".bytes + [0xff, '\n'])
    expect run_command("f s --ignore note") == refusal("s: it isn't UTF-8 text")
  })
}

const half_again = "y = x * 1.5  round half_up, down to 0 places"

test "ditto marks in an ignored column are refused, and don't hide a row" with scenarios {
  with_files(half_again, "item,x,y\nBolt,1,2\n\",3,77\n\",2,3\n", () => {
    options = each("--ignore item", "--ignore item --ditto", "--by item")
    expect run_command("f s {options}")
      == refusal("s:3: this quote could hide a row, so it may be a stray or a ditto mark")
  })
}

test "a quoted cell may have a line break, or many commas" with scenarios {
  csv = "item,x,y\n\"1 High St,\nLeeds\",1,2\n\"Flat 2, 9 Mill Rd, York\",3,5\n"
  with_files(half_again, csv, () => {
    expect run_command("f s --ignore item") == CommandResult {
      stdout: """
        Replayed 2 candidates against 2 results in 2 rows.

        1 explanation reproduces every result:
          y  half_up to 0 places

        """,
    }
  })
}
