"""Writes the six jobs of an auditor's day, and times builds of the program on them.

    python3 bench/day.py write FOLDER [SEED]
    python3 bench/day.py time FOLDER PROGRAM...

The seed picks the rows and the old system's roundings. Timing also checks that all of the programs
print the same report.
"""
import decimal
import os
import random
import statistics
import subprocess
import sys
import time
from decimal import Decimal

decimal.getcontext().prec = 60

INTEREST = """\
daily = rate / 36500        round none or any to 5..9 places
per_day = balance * daily   round none or any to 2..6 places
interest = per_day * days   round none or any to 2..6 places
local = interest * exchange round none or any to 2..6 places
tax = local * 0.0825        round none or any to 2..6 places
total = local + tax         round any to 2 places
"""

LOAN = """\
monthly = rate / 1200            round none or any to 6..14 places
growth = (1 + monthly) ^ months  round none or any to 6..14 places
payment = principal * monthly * growth / (growth - 1)  round any to 2 places
"""

JOBS = {
    "fit": "interest",
    "typos": "interest",
    "cent": "interest",
    "days360": "interest",
    "loans": "loan",
    "loan_typos": "loan",
}

UP, DOWN = decimal.ROUND_UP, decimal.ROUND_DOWN
HALF_UP, HALF_EVEN = decimal.ROUND_HALF_UP, decimal.ROUND_HALF_EVEN
CENT = Decimal("0.01")


def to(value, rounding):
    if rounding is None:
        return value
    return value.quantize(Decimal(1).scaleb(-rounding[0]), rounding[1])


def between(low, high, places):
    return Decimal(random.randint(low, high)).scaleb(-places)


def any_rounding(first, last):
    if random.random() < 0.2:
        return None
    return random.randint(first, last), random.choice([HALF_UP, HALF_UP, HALF_EVEN, DOWN, UP])


def interest_rows(count, truth, year=36500):
    rows = []
    for _ in range(count):
        rate, balance = between(1000, 19999, 3), between(5000, 2000000, 2)
        days, exchange = between(1, 90, 0), between(5000, 20000, 4)
        per_day = to(balance * to(rate / year, truth[0]), truth[1])
        local = to(to(per_day * days, truth[2]) * exchange, truth[3])
        total = to(local + to(local * Decimal("0.0825"), truth[4]), (2, HALF_UP))
        rows.append([rate, balance, days, exchange, total])
    return rows


def loan_rows(count, truth):
    rows = []
    for _ in range(count):
        rate, months = between(2000, 9000, 3), between(36, 360, 0)
        principal = between(500000, 90000000, 2)
        monthly = to(rate / 1200, truth[0])
        growth = to((1 + monthly) ** months, truth[1])
        payment = to(principal * monthly * growth / (growth - 1), (2, HALF_UP))
        rows.append([rate, months, principal, payment])
    return rows


def mistyped(rows):
    for row in random.sample(rows, 10):
        row[-1] += random.choice([9, 18, 90, 100, 270, 1000]) * CENT
    return rows


def a_cent_out(rows):
    for row in rows[-50:]:
        row[-1] += CENT
    return rows


def write(folder, seed=0):
    random.seed(int(seed))
    truth = [(7, DOWN), (4, HALF_UP), (3, HALF_EVEN), (5, HALF_UP), (3, UP)]
    loan_truth = [(9, HALF_UP), (8, DOWN)]
    if int(seed) != 0:
        truth = [any_rounding(5, 9)] + [any_rounding(2, 6) for _ in range(4)]
        loan_truth = [any_rounding(6, 14), any_rounding(6, 14)]
    print(truth, loan_truth)

    os.makedirs(folder, exist_ok=True)
    for name, text in [("interest", INTEREST), ("loan", LOAN)]:
        with open(f"{folder}/{name}.formula", "w") as file:
            file.write(text)

    headers = {"interest": "rate,balance,days,exchange,total", "loan": "rate,months,principal,payment"}
    for job, rows in [
        ("fit", interest_rows(1_000_000, truth)),
        ("typos", mistyped(interest_rows(5000, truth))),
        ("cent", a_cent_out(interest_rows(200, truth))),
        ("days360", interest_rows(50, truth, year=36000)),
        ("loans", loan_rows(100_000, loan_truth)),
        ("loan_typos", mistyped(loan_rows(10_000, loan_truth))),
    ]:
        with open(f"{folder}/{job}.csv", "w") as file:
            file.write(headers[JOBS[job]] + "\n")
            file.writelines(",".join(map(str, row)) + "\n" for row in rows)


def run(program, folder, job):
    """Returns the report, the seconds that it took, and the peak memory in MB."""
    files = [f"{folder}/{JOBS[job]}.formula", f"{folder}/{job}.csv"]
    start = time.perf_counter()
    # A child of Python's would count Python's own memory in its peak, so GNU time starts it.
    done = subprocess.run(["time", "-f", "%M", program, *files], capture_output=True)
    return done.stdout, time.perf_counter() - start, int(done.stderr.split()[-1]) / 1024


def time_all(folder, *programs):
    for job in JOBS:
        line, reports = f"{job:11}", set()
        for program in programs:
            runs = [run(program, folder, job)]
            while len(runs) < 9 and sum(seconds for _, seconds, _ in runs) < 1:
                runs.append(run(program, folder, job))
            reports.update(report for report, _, _ in runs)
            seconds = statistics.median(seconds for _, seconds, _ in runs)
            line += f"{seconds:10.3f} s{max(memory for _, _, memory in runs):6.0f} MB"
        print(line + ("" if len(reports) == 1 else "  THE REPORTS DIFFER"), flush=True)


if __name__ == "__main__":
    {"write": write, "time": time_all}[sys.argv[1]](*sys.argv[2:])
