// How the explanations are listed, and what counts as reproducing a result.
import server/scenarios { CommandResult, run_command, write_file }
import ../main { sales_tax, with_files }

test "one explanation is left when the samples settle it" with scenarios {
  with_files(sales_tax, "price,count,tax\n1.99,10,1.49\n1.99,1,0.15\n", () => {
    expect run_command("f s") == CommandResult {
      stdout: """
        Replayed 6 candidates against 2 results in 2 rows.

        1 explanation reproduces every result:
          unit_tax  none
          tax       half_up to 2 places

        """,
    }
  })
}

test "explanations that aren't all the combinations are listed in groups" with scenarios {
  with_files(sales_tax, "price,count,tax\n1.99,1,0.15\n", () => {
    result = run_command("f s")
    expect result.exit_code == 0
    expect result.stdout.starts_with("""
      Replayed 6 candidates against 1 result in 1 row.

      3 explanations reproduce every result:
        Group 1, with 2:
          unit_tax  half_up to 2 places
          tax       half_up, down to 2 places
        Group 2, with 1:
          unit_tax  none
          tax       half_up to 2 places

      Each of them has one of these roundings at each step:
        unit_tax  none or half_up to 2 places
        tax       half_up, down to 2 places

      """)
  })
}

test "with no tries, the report ends with the roundings that the groups have" with scenarios {
  formula_text = """
    state = price * 0.0625  round down, up, floor to 2 places
    city = price * 0.0175  round down, up to 2 places
    tax = state + city
    """
  with_files(formula_text, "price,tax\n10.00,0.80\n", () => {
    expect run_command("f s --tries 0") == CommandResult {
      stdout: """
        Replayed 6 candidates against 1 result in 1 row.

        3 explanations reproduce every result:
          Group 1, with 2:
            state  down, floor to 2 places
            city   up to 2 places
          Group 2, with 1:
            state  up to 2 places
            city   down to 2 places

        Each of them has one of these roundings at each step:
          state  down, up, floor to 2 places
          city   down, up to 2 places

        """,
    }
  })
}

test "a long list is shortened unless --all is given" with scenarios {
  steps = ["a", "b", "c", "d", "e", "g"].map(name => "{name} = x round up, down to 0 places\n")
  with_files("{steps.join("")}sum = a + b + c + d + e + g", "x,sum\n0.5,3\n", () => {
    short = run_command("f s").stdout
    expect short.contains("  ... and 10 more groups. --all shows them.\n")
    expect not short.contains("Group 11")
    expect run_command("f s --all").stdout.contains("Group 20, with 1:")
  })
}

test "a multiple of 0.05 is told from 2 places, and negative ties from positive ones"
    with scenarios {
  formula_text = "cash = amount * 0.5  round any to 2 places or any to multiples of 0.05"
  with_files(formula_text, "amount,cash\n2.05,1.05\n-2.05,-1.00\n2.02,1.00\n", () => {
    expect run_command("f s") == CommandResult {
      stdout: """
        Replayed 16 candidates against 3 results in 3 rows.

        1 explanation reproduces every result:
          cash  half_ceiling to multiples of 0.05

        """,
    }
  })
}

test "a result that's off in its thirtieth place isn't reproduced" with scenarios {
  with_files("y = x * 2", "x,y\n1,2.000000000000000000000000000001\n", () => {
    expect run_command("f s").exit_code == 1
    write_file("s", "x,y\n1,2.000000000000000000000000000000\n")
    expect run_command("f s").stdout.ends_with("every result:\n  Nothing is rounded.\n")
  })
}

test "a result isn't taken for one that has the same low 64 bits" with scenarios {
  // Counted in the result's last place, the answer is 2^48 * 10^16 too large.
  with_files("y = x round down to 0 places", "x,y\n281474976710657.2,1.0000000000000000\n", () => {
    expect run_command("f s").exit_code == 1
  })
}

test "a formula at the edge of what words can hold still has its one explanation" with scenarios {
  (step, csv, rounding) = each(
    ("10 / 3 round up, down to 2 places", "y\n3.33", "down to 2 places"),
    ("x * 1.{"0".repeat(29)}1 round up, down to 2 places", "x,y\n1,1.01", "up to 2 places"),
    ("x / 3 round up, down to 40 places", "x,y\n1,0.{"3".repeat(39)}4", "up to 40 places"),
    (
      "x round up, down to multiples of 100000000000000000000",
      "x,y\n1,100000000000000000000",
      "up to multiples of 100000000000000000000",
    ),
    (
      "x * 0.1 ^ 18 * 0.1 ^ 18 * 10 ^ 18 * 10 ^ 18 round up, down to 0 places",
      "x,y\n7,7\n1.5,2",
      "up to 0 places",
    ),
  )

  with_files("y = {step}", csv, () => {
    expect run_command("f s").stdout
      .ends_with("1 explanation reproduces every result:\n  y  {rounding}\n")
  })
}
