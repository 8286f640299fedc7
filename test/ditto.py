#!/usr/bin/env python3
"""Runs the built program on a million rows with --ditto, and again with their values written out."""
import decimal
import os
import random
import re
import subprocess
from decimal import Decimal

random.seed(1)

# In seconds. No run here should take a tenth of this.
TIME_LIMIT = 30


def to(value, places):
    return value.quantize(Decimal(1).scaleb(-places), decimal.ROUND_HALF_UP)


def between(low, high, places):
    return Decimal(random.randint(low, high)).scaleb(-places)


def run(formula, header, rows, exit_code, options):
    with open("formula", "w") as file:
        file.write(formula)
    with open("samples.csv", "w") as file:
        file.write(header + "\n")
        file.writelines(",".join(map(str, row)) + "\n" for row in rows)
    command = [os.environ["PROGRAM"], "formula", "samples.csv", *options]
    done = subprocess.run(command, capture_output=True, text=True, timeout=TIME_LIMIT)
    assert done.returncode == exit_code, (done.returncode, done.stdout[:2000], done.stderr)
    return done.stdout


def check_ditto(formula, header, full, short, exit_code=0, options=()):
    """Runs rows with their values written out and left blank, with a blank row in the same place."""
    full, short = (rows[:5000] + [[""] * len(rows[0])] + rows[5000:] for rows in (full, short))
    report = run(formula, header, short, exit_code, ["--ditto", *options])
    assert report == run(formula, header, full, exit_code, options), report[:2000]
    return report


def a_million_rows_with_a_rate_that_seldom_changes():
    """The file that's written out is read in pieces, so its pages end at other rows."""
    full, short = [], []
    for row in range(1_000_000):
        if row % 10_000 == 0:
            rate = between(0, 900, random.randint(1, 3))
        amount = between(100, 1000000, 2)
        full.append([rate, amount, to(amount * rate / 100, 2)])
        short.append(["" if row % 10_000 else rate, *full[-1][1:]])

    formula = "input amount from -99.00 to 99.00\nfee = amount * rate / 100 round any to 2 places"
    header = "rate,amount,fee"
    report = check_ditto(formula, header, full, short)
    assert "every result:\n  fee  half_up, half_ceiling to 2 places\n" in report, report
    assert re.search(r"on this input:\n  amount = -[\d.]+, rate = [\d.]+\n", report), report

    full[-1][-1] = short[-1][-1] = full[-1][-1] + 1
    report = check_ditto(formula, header, full, short, exit_code=1, options=["--closest", "1"])
    assert re.search(rf"\n  1000002 +fee .* amount = {amount}, rate = {rate:.3f}\n", report), report


def a_million_months_of_loans_that_are_printed_once():
    formula = """
        opening = previous(balance, principal)
        interest = opening * rate / 1200     round half_up, down to 2, 4 places
        balance = opening + interest - paid  round none or half_up to 2 places
        shown = balance                      round half_up to 2 places
    """
    full, short = [], []
    for loan in range(4000):
        balance = principal = between(1000000, 9000000, 2)
        terms = [f"L{loan}", principal, between(200, 900, 2), to(principal / 150, 2)]
        for month in range(250):
            printed = terms if month == 0 else [""] * 4
            if month == 100:
                terms[2] = printed[2] = between(200, 900, 2)
            balance += to(balance * terms[2] / 1200, 4) - terms[3]
            shown = to(balance, 2) if month % 12 == 11 else ""
            full.append([month, *terms, shown])
            short.append([month, *printed, shown])

    header = "month,id,principal,rate,paid,shown"
    report = check_ditto(formula, header, full, short, options=["--by", "id", "--ignore", "month"])
    assert "80,000 results in 1,000,000 rows of 4,000 accounts.\n\n1 explanation " in report, report
    assert "interest  half_up to 4 places\n  balance   none\n" in report, report


a_million_rows_with_a_rate_that_seldom_changes()
a_million_months_of_loans_that_are_printed_once()
