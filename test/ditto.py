#!/usr/bin/env python3
"""Runs the built program on a million rows with --ditto, and again with their values written out."""
import random
import re

from common import between, run, to

random.seed(1)


def check_ditto(formula, header, full, short, exit_code=0, options=()):
    """Runs rows with their values written out and left blank, with a blank row in the same place."""
    full, short = (rows[:5000] + [[""] * len(rows[0])] + rows[5000:] for rows in (full, short))
    report = run(formula, header, short, exit_code, options=["--ditto", *options])
    assert report == run(formula, header, full, exit_code, options=options), report[:2000]
    return report


def a_million_rows_with_a_rate_that_seldom_changes():
    """The file that's written out is read in pieces, so its pages end at other rows."""
    full, short = [], []
    for row in range(1_000_000):
        if row % 10_000 == 0:
            rate = between(0, 900, random.randint(1, 3))
        amount = between(100, 1000000, 2)
        full.append([rate, amount, to(amount * rate / 100, 2)])
        short.append(["" if row % 10_000 else rate, *full[-1][1:]])

    formula = "input amount from -99.00 to 99.00\nfee = amount * rate / 100 round any to 2 places"
    header = "rate,amount,fee"
    report = check_ditto(formula, header, full, short)
    assert "every result:\n  fee  half_up, half_ceiling to 2 places\n" in report, report
    assert re.search(r"on this input:\n  amount = -[\d.]+, rate = [\d.]+\n", report), report

    full[-1][-1] = short[-1][-1] = full[-1][-1] + 1
    report = check_ditto(formula, header, full, short, exit_code=1, options=["--closest", "1"])
    assert re.search(rf"\n  1000002 +fee .* amount = {amount}, rate = {rate:.3f}\n", report), report


def a_million_months_of_loans_that_are_printed_once():
    formula = """
        opening = previous(balance, principal)
        interest = opening * rate / 1200     round half_up, down to 2, 4 places
        balance = opening + interest - paid  round none or half_up to 2 places
        shown = balance                      round half_up to 2 places
    """
    full, short = [], []
    for loan in range(4000):
        balance = principal = between(1000000, 9000000, 2)
        terms = [f"L{loan}", principal, between(200, 900, 2), to(principal / 150, 2)]
        for month in range(250):
            printed = terms if month == 0 else [""] * 4
            if month == 100:
                terms[2] = printed[2] = between(200, 900, 2)
            balance += to(balance * terms[2] / 1200, 4) - terms[3]
            shown = to(balance, 2) if month % 12 == 11 else ""
            full.append([month, *terms, shown])
            short.append([month, *printed, shown])

    header = "month,id,principal,rate,paid,shown"
    report = check_ditto(formula, header, full, short, options=["--by", "id", "--ignore", "month"])
    assert "80,000 results in 1,000,000 rows of 4,000 accounts.\n\n1 explanation " in report, report
    assert "interest  half_up to 4 places\n  balance   none\n" in report, report


a_million_rows_with_a_rate_that_seldom_changes()
a_million_months_of_loans_that_are_printed_once()
