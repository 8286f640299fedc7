"""Writes jobs of 2,000 invoices and of 100 loans, and times a build of the program on them.

    python3 bench/accounts.py FOLDER PROGRAM [WORD]

Each job has about 10,000 candidates, and is run as it is and with one result mistyped. WORD picks
the jobs that have it in their names.
"""
import decimal
import os
import random
import subprocess
import sys
import time
from decimal import Decimal

from day import DOWN, HALF_EVEN, HALF_UP, UP, between, to

INVOICE = """\
net = price * count * (1 - discount)  round none or any to 2..5 places
tax = net * 0.0825                    round none or any to 2..6 places
total = sum(net + tax)                round any to 2 places
"""

SHARES = """\
weight = price * count / sum(price * count)  round none or any to 4..8 places
due = 25 * weight + previous(left, 0)        round none or any to 3..6 places
share = due                                  round any to 2 places
left = due - share
"""

LOAN = """\
monthly = rate / 1200                 round none or half_up, half_even, down, up to 5..10 places
opening = previous(balance, principal)
interest = opening * monthly          round none or half_up, half_even, down, up to 2..7 places
balance = opening + interest - paid   round none or half_up, down to 2 places
shown = balance                       round half_up, half_even, down, up, floor to 2 places
"""

# No two of these candidates are alike, and even the closest after the truth fail most rows.
COARSE_LOAN = """\
monthly = rate / 1200                round half_up, down, up to 3..7 places
opening = previous(balance, principal)
interest = opening * monthly         round half_up, down, up to 0..2 places
fee = opening * 0.00037              round half_up, down, up to 0..2 places
due = interest + fee * 1.0825        round half_up, down, up to 0..2 places
balance = opening + due - paid
"""

ANNUITY = """\
monthly = rate / 1200                 round none or half_up, down to 6..10 places
growth = (1 + monthly) ^ 360          round none or half_up, down to 6..8 places
payment = principal * monthly * growth / (growth - 1)  round half_up, down, up to 2 places
interest = previous(balance, principal) * monthly      round none or any to 2..4 places
balance = previous(balance, principal) + interest - payment
shown = balance                       round half_up, half_ceiling to 2 places
"""

CENTS = (2, HALF_UP)


def lines():
    return [[between(50, 50000, 2), between(1, 12, 0), between(0, 30, 2)] for _ in range(20)]


def invoice(truth):
    rows = lines()
    nets = [to(price * count * (1 - discount), truth[0]) for price, count, discount in rows]
    total = to(sum(net + to(net * Decimal("0.0825"), truth[1]) for net in nets), CENTS)
    return [row + [total] for row in rows]


def shares(truth):
    rows, left = [row[:2] for row in lines()], 0
    whole = sum(price * count for price, count in rows)
    for row in rows:
        due = to(25 * to(row[0] * row[1] / whole, truth[0]) + left, truth[1])
        row.append(to(due, CENTS))
        left = due - row[-1]
    return rows


def loan(truth):
    rate, principal = between(2000, 9000, 3), between(5000000, 90000000, 2)
    paid = to(principal * rate / 1200 / (1 - (1 + rate / 1200) ** -360), CENTS)
    rows, balance = [], principal
    for _ in range(360):
        interest = to(balance * to(rate / 1200, truth[0]), truth[1])
        balance = to(balance + interest - paid, truth[2])
        rows.append([rate, principal, paid, to(balance, CENTS)])
    return rows


def coarse_loan(truth):
    rate, balance = between(2000, 9000, 3), between(5000000, 90000000, 2)
    inputs = [rate, balance, to(balance * (rate + 1) / 1100, CENTS)]
    rows = []
    for _ in range(360):
        interest = to(balance * to(rate / 1200, truth[0]), truth[1])
        fee = to(balance * Decimal("0.00037"), truth[2])
        balance += to(interest + fee * Decimal("1.0825"), truth[3]) - inputs[2]
        rows.append(inputs + [balance])
    return rows


def annuity(truth):
    rate, principal = between(2000, 9000, 3), between(5000000, 90000000, 2)
    monthly = to(rate / 1200, truth[0])
    growth = to((1 + monthly) ** 360, truth[1])
    payment = to(principal * monthly * growth / (growth - 1), CENTS)
    rows, balance = [], principal
    for _ in range(360):
        balance += to(balance * monthly, truth[2]) - payment
        rows.append([rate, principal, to(balance, CENTS)])
    return rows


KINDS = {
    invoice: (INVOICE, "price,count,discount,total", 2000),
    shares: (SHARES, "price,count,share", 2000),
    loan: (LOAN, "rate,principal,paid,shown", 100),
    coarse_loan: (COARSE_LOAN, "rate,principal,paid,balance", 100),
    annuity: (ANNUITY, "rate,principal,shown", 100),
}

# The last column says whether a result is given on every row, or only on each account's last.
JOBS = [
    ("invoice_cents", invoice, [CENTS, (2, HALF_EVEN)], False),
    ("invoice_fine", invoice, [None, (6, DOWN)], False),
    ("invoice_exact", invoice, [None, None], True),
    ("shares_rounded", shares, [(6, HALF_UP), (4, DOWN)], True),
    ("shares_exact", shares, [None, None], True),
    ("loan_cents", loan, [(8, HALF_UP), CENTS, None], True),
    ("loan_fine", loan, [None, (6, UP), None], True),
    ("loan_exact", loan, [None, None, None], True),
    ("loan_cents_ends", loan, [(7, DOWN), (4, HALF_UP), CENTS], False),
    ("loan_exact_ends", loan, [None, None, None], False),
    ("annuity_cents", annuity, [(9, HALF_UP), None, (2, DOWN)], True),
    ("annuity_exact", annuity, [None, None, None], True),
    ("coarse_loan", coarse_loan, [(6, HALF_UP), (2, DOWN), (1, UP), (1, DOWN)], True),
    ("coarse_loan_ends", coarse_loan, [(6, HALF_UP), (2, DOWN), (1, UP), (1, DOWN)], False),
]


def main(folder, program, word=""):
    decimal.getcontext().prec = 100
    os.makedirs(folder, exist_ok=True)
    for name, system, truth, is_every_row in JOBS:
        if word not in name:
            continue
        random.seed(0)
        formula, header, count = KINDS[system]
        accounts = [system(truth) for _ in range(count)]
        for rows in [] if is_every_row else accounts:
            for row in rows[:-1]:
                row[-1] = ""
        with open(f"{folder}/{name}.formula", "w") as file:
            file.write(formula)

        for samples in [name, f"{name}_typo"]:
            with open(f"{folder}/{samples}.csv", "w") as file:
                file.write(f"id,{header}\n")
                for index, rows in enumerate(accounts):
                    file.writelines(f"{index},{','.join(map(str, row))}\n" for row in rows)
            start = time.perf_counter()
            files = [f"{folder}/{name}.formula", f"{folder}/{samples}.csv"]
            done = subprocess.run([program, *files, "--by", "id"], capture_output=True, text=True)
            seconds = time.perf_counter() - start
            findings = [line for line in done.stdout.splitlines() if line[:1].isdigit()]
            print(f"{samples:21}{seconds:7.2f} s  {' '.join(findings)}", flush=True)
            accounts[count // 2][-1][-1] += Decimal("0.09")


if __name__ == "__main__":
    main(*sys.argv[1:])
