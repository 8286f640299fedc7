#!/usr/bin/env python3
"""Runs the built program on large inputs, whose results come from Python's decimal module."""
import decimal
import os
import random
import re
import resource
from decimal import Decimal

from common import between, run, to

decimal.getcontext().prec = 3000
random.seed(1)


def allows(roundings, mode, places):
    """Says whether a description such as `none or up, down to 2..4 places` has this rounding."""
    for modes, counts in re.findall(r"(?:^| or )(?!none)([a-z_, ]+) to ([\d., ]+) place", roundings):
        ranges = [[int(n) for n in run.split("..")] for run in counts.split(", ")]
        if modes == "any" or mode in modes.split(", "):
            if any(ends[0] <= places <= ends[-1] for ends in ranges):
                return True
    return False


def lists(text, truth):
    """Says whether a group in the first paragraph of this text holds the true roundings."""
    for group in re.split(r"Group \d+.*", text.split("\n\n")[0]):
        steps = re.findall(r"^ +(\w+)  +(.*)$", group, re.MULTILINE)
        if steps and all(allows(roundings, *truth[name]) for name, roundings in steps):
            return True
    return False


def check_suggestion(report, system, result, truth):
    """Runs the suggested input through the system, whose answer has to lead back to the truth."""
    line = report.split("run the old system on this input:\n")[1].splitlines()[0]
    answer = system(**{name: Decimal(n) for name, n in re.findall(r"(\w+) = ([-\d.]+)", line)})
    assert report.count("If it gives") >= 2, report
    assert lists(report.split(f"If it gives {result} = {answer},")[1], truth), report


INTEREST = """
    daily = rate / 36500        round none or any to 5..9 places
    per_day = balance * daily   round none or any to 2..6 places
    interest = per_day * days   round none or any to 2..6 places
    local = interest * exchange round none or any to 2..6 places
    tax = local * 0.0825        round none or any to 2..6 places
    total = local + tax         round any to 2..3 places
"""
INTEREST_HEADER = "rate,balance,days,exchange,total"


def interest_system(rate, balance, days, exchange):
    per_day = to(balance * to(rate / 36500, 7, decimal.ROUND_DOWN), 4)
    local = to(to(per_day * days, 3, decimal.ROUND_HALF_EVEN) * exchange, 5)
    return to(local + to(local * Decimal("0.0825"), 3, decimal.ROUND_UP), 2)


def interest_rows(count):
    rows = []
    for _ in range(count):
        inputs = [between(1000, 19999, 3), between(5000, 2000000, 2), between(1, 90, 0)]
        inputs.append(between(5000, 20000, 4))
        rows.append(inputs + [interest_system(*inputs)])
    return rows


def billions_of_candidates():
    truth = {
        "daily": ("down", 7),
        "per_day": ("half_up", 4),
        "interest": ("half_even", 3),
        "local": ("half_up", 5),
        "tax": ("up", 3),
        "total": ("half_up", 2),
    }

    rows = interest_rows(1000)
    report = run(INTEREST, INTEREST_HEADER, rows)
    assert report.startswith("Replayed 1,853,699,216 candidates"), report
    assert lists(report.split("every result:")[1], truth), report
    check_suggestion(report, interest_system, "total", truth)

    # With one result mistyped, the truth is among the closest, and fails just that row.
    rows[500][-1] += 1
    closest = run(INTEREST, INTEREST_HEADER, rows, exit_code=1).split("\n1. ")[1].split("\n2. ")[0]
    assert "fail 1 of 1,000 rows" in closest and lists(closest, truth), closest
    assert re.search(rf"502 +total +{rows[500][-1]} +{rows[500][-1] - 1} ", closest), closest


def groups_of_the_plain_search():
    """Here the plain search's groups depend on how its first hands narrow the later ones."""
    formula = """
        daily = rate / 36500        round none or any to 5..9 places
        per_day = balance * daily   round none or any to 2..6 places
        interest = per_day * days   round none or any to 2..6 places
        local = interest * exchange round none or any to 2..6 places
        tax = local * 0.0825        round none or any to 2..6 places
        total = local + tax         round any to 2 places
    """
    rows = """
        18.259,7718.64,59,1.7462,430.60 5.262,7375.86,83,0.7732,73.85
        2.208,7341.26,78,0.5496,20.60 13.729,13646.37,75,0.8109,337.93
        5.873,6787.98,56,1.2305,81.46 4.190,19254.52,85,0.5342,108.64
        9.183,12717.23,19,0.7555,49.72 9.080,16990.77,66,1.0812,326.52
        10.761,12179.19,3,0.9116,10.63 12.504,4419.81,51,0.5479,45.81
        3.271,2096.14,32,0.6608,4.30 10.681,2967.61,54,1.2825,65.08
    """
    report = run(formula, "rate,balance,days,exchange,total", [[row] for row in rows.split()], exit_code=1)
    sizes = re.findall(r"Group \d+, with ([\d,]+):", report.split("\n2. ")[1])
    expected = "150,480 51,840 16,320 7,680 6,400 5,120 1,824 1,792 1,664 960 960 512 448"
    assert sizes == expected.split(), sizes


LOAN = """
    monthly = rate / 1200            round none or any to 6..14 places
    growth = (1 + monthly) ^ months  round none or any to 6..14 places
    payment = principal * monthly * growth / (growth - 1)  round any to 2 places
"""
LOAN_HEADER = "rate,months,principal,payment"
LOAN_TRUTH = {"monthly": ("half_up", 9), "growth": ("down", 8), "payment": ("half_up", 2)}


def loan_system(rate, months, principal):
    monthly = to(rate / 1200, 9)
    growth = to((1 + monthly) ** months, 8, decimal.ROUND_DOWN)
    return to(principal * monthly * growth / (growth - 1), 2)


def loan_rows(count):
    loans = [[between(2000, 9000, 3), between(12, 360, 0), between(9, 900, -3) + 1] for _ in range(count)]
    return [row + [loan_system(*row)] for row in loans]


def thousands_of_digits():
    report = run(LOAN, LOAN_HEADER, loan_rows(200))
    assert lists(report.split("every result:")[1], LOAN_TRUTH), report
    check_suggestion(report, loan_system, "payment", LOAN_TRUTH)


def a_million_rows():
    amounts = (between(-1000000, 1000000, 2) for _ in range(1000000))
    rows = ([amount, to(amount * Decimal("0.015"), 2, decimal.ROUND_HALF_EVEN)] for amount in amounts)
    report = run("fee = amount * 0.015 round any to 0..4 places", "amount,fee", rows)
    assert report.endswith("1 explanation reproduces every result:\n  fee  half_even to 2 places\n"), report


def a_long_file_and_the_wrong_year():
    formula = INTEREST.replace("36500", "36000")
    report = run(formula, INTEREST_HEADER, interest_rows(120_000), exit_code=1)
    assert re.search(r"\n1\. .* fail 11\d,\d+ of 120,000 rows", report), report[:2000]


def cpu_seconds(formula, rows):
    before = resource.getrusage(resource.RUSAGE_CHILDREN).ru_utime
    run(formula, INTEREST_HEADER, rows, exit_code=1)
    return resource.getrusage(resource.RUSAGE_CHILDREN).ru_utime - before


def the_closest_take_time_in_proportion_to_the_rows():
    """That holds whether the formula, its roundings or the results are what's wrong."""
    rows = interest_rows(80_000)

    def a_cent_out(share):
        return [row[:-1] + [row[-1] + Decimal("0.01") * (random.random() < share)] for row in rows]

    for formula, all_rows in [
        (INTEREST, a_cent_out(0.02)),
        (INTEREST, a_cent_out(0.25)),
        (INTEREST.replace("0.0825", "0.0826"), rows),
        (INTEREST.replace("5..9", "5..6"), rows),
    ]:
        short, long = cpu_seconds(formula, all_rows[:8000]), cpu_seconds(formula, all_rows)
        # Ten times the rows may take thirty times as long, and the extra second is for noise.
        assert long < 30 * short + 1, (short, long)


def three_years_of_unrounded_shares():
    """Two partners split each month's gain by their capital, so their shares never change."""
    formula = "a0 = a\nb0 = b\n"
    for month in range(36):
        formula += f"share{month} = a{month} / (a{month} + b{month})\n"
        formula += f"a{month + 1} = a{month} + share{month} * gain\n"
        formula += f"b{month + 1} = b{month} + (1 - share{month}) * gain\n"
    formula += "capital = a36 round any to 2 places"

    def system(a, b, gain):
        return to(a + 36 * gain * a / (a + b), 2)

    firms = [[between(10**5, 10**7, 2), between(10**5, 10**7, 2), between(100, 90000, 2)] for _ in range(3)]
    report = run(formula, "a,b,gain,capital", [row + [system(*row)] for row in firms])
    check_suggestion(report, system, "capital", {"capital": ("half_up", 2)})


def a_term_that_stands_for_never():
    """The old system's code for a loan that's never repaid isn't used as an exponent."""
    formula = """
        monthly = rate / 1200
        payment = if months > 1200 then principal * monthly \
            else principal * monthly / (1 - (1 + monthly) ^ -months)  round any to 2 places
    """
    ordinary = [["6.000", 360, "100000.00", "599.55"], ["6.000", 999999999, "1001.00", "5.01"]]
    many_places = [ordinary[0], ["6.000" + "0" * 20, *ordinary[1][1:]]]

    # No word can hold these principals, so each row is replayed at full length. A test in
    # src/solve.tests checks that such rows still go to the plain search.
    too_large = [
        ["6.000", 360, "100000000000000000000000.00", "599550525152752394591.46"],
        ["6.000", 999999999, "100000000000000000001001.00", "500000000000000000005.01"],
    ]
    for rows in [ordinary, many_places, too_large]:
        report = run(formula, "rate,months,principal,payment", rows)
        assert "payment  half_up, half_ceiling to 2 places" in report, report


def one_wild_term_among_good_loans():
    rows = loan_rows(19)
    for months, principal in [(20260131, 250000), (250000, 360)]:
        report = run(LOAN, LOAN_HEADER, rows + [["5.125", months, principal, "1361.22"]], exit_code=1)
        closest = report.split("\n1. ")[1].split("\n2. ")[0]
        assert "fail 1 of 20 rows" in closest and lists(closest, LOAN_TRUTH), closest
        assert re.search(rf"21 +payment +1361.22 +an exponent too large .* months = {months},", closest), closest


def no_code_stalls_the_search_for_an_input():
    """Nothing positive tells down from floor, so each search goes through all of its tries."""
    for code in [999, 9999, 99999, 999999, 20260131, 999999999]:
        for owed, answer in [
            ("principal * (1 + monthly) ^ months", "1061.67"),
            ("principal * monthly / (1 - (1 + monthly) ^ -months)", "86.06"),
            ("principal * monthly * growth / (growth - 1)", "86.06"),
            ("principal * ((1 + rate / 36500) ^ 365) ^ months", "2054.31"),
        ]:
            formula = f"""
                monthly = rate / 1200  round half_up to 9 places
                growth = (1 + monthly) ^ months
                owed = if months == {code} then principal else {owed}  round down, floor to 2 places
            """
            rows = [["6.00", 12, "1000.00", answer], ["7.25", code, "1500.00", "1500.00"]]
            report = run(formula, "rate,months,principal,owed", rows)
            assert "No input that tells them apart was found in 100,000 tries" in report, report

    # A row with no result stretches the range as a code does.
    report = run(LOAN, LOAN_HEADER, loan_rows(19) + [["5.125", 20260131, 250000, ""]])
    check_suggestion(report, loan_system, "payment", LOAN_TRUTH)


def keep_to_one_core():
    os.sched_setaffinity(0, [min(os.sched_getaffinity(0))])


def a_slow_machine_gives_the_same_report():
    rows = loan_rows(5) + [["5.125", 20260131, 250000, ""]]
    assert run(LOAN, LOAN_HEADER, rows, before=keep_to_one_core) == run(LOAN, LOAN_HEADER, rows)


def chain(step_count):
    steps = [f"s{i + 1} = s{i} + 1" for i in range(step_count - 1)]
    return "\n".join(steps) + f"\ny = s{step_count - 1} / 2 round up, down to 0 places"


def as_many_steps_as_are_allowed():
    """The search, the hunt for an input and the witness each go through all of them."""
    report = run(chain(20_000), "s0,y", [[1, 10_000], [5, 10_002]])
    check_suggestion(report, lambda s0: to((s0 + 19_999) / 2, 0, decimal.ROUND_UP), "y", {"y": ("up", 0)})
    assert "2 candidates fail 1 of 1 row" in run(chain(20_000), "s0,y", [[1, 5]], exit_code=1)


def too_many_steps():
    refusal = run(chain(60_000), "s0,y", [[1, 30_000]], exit_code=2)
    assert re.match(r"whichround: formula:\d+:1: .* steps", refusal), refusal


BY_ID = ["--by", "id"]


def check_accounts(formula, header, system, accounts, truth):
    """Runs accounts whose rows are dealt out in turn, as they are and with one result mistyped."""
    printed = [system(rows) for rows in accounts]
    rows = [
        [index, *inputs[at], printed[index][at]]
        for at in range(len(accounts[0]))
        for index, inputs in enumerate(accounts)
    ]
    report = run(formula, header, rows, options=BY_ID)
    assert re.match(rf"Replayed 1\d,\d+ candidates .* of {len(accounts):,} accounts", report), report
    assert lists(report.split("every result:")[1], truth), report
    assert report == run(formula, header, rows, options=BY_ID, before=keep_to_one_core)

    suggested = [dict(re.findall(r"(\w+) = ([-\d.]+)", line)) for line in re.findall(r"  row .*", report)]
    *inputs, result = header.split(",")[1:]
    answer = system([[Decimal(row[name]) for name in inputs] for row in suggested])[-1]
    assert lists(report.split(f"If its last row gives {result} = {answer},")[1], truth), report

    right = rows[-7][-1]
    for typo in [right + Decimal("0.09"), Decimal(f"{right}00000000000000001")]:
        rows[-7][-1] = typo
        closest = run(formula, header, rows, exit_code=1, options=BY_ID).split("\n1. ")[1].split("\n2. ")[0]
        assert f" 1 of {len(rows):,} rows" in closest and lists(closest, truth), closest
        assert re.search(rf"\n  {len(rows) - 5} +{result} +{typo} +{right}0* ", closest), closest


def two_thousand_invoices():
    formula = """
        net = price * 0.935     round none or any to 2..5 places
        tax = net * 0.0825      round none or any to 2..6 places
        total = sum(net + tax)  round any to 2 places
    """

    def system(rows):
        nets = [to(price * Decimal("0.935"), 3, decimal.ROUND_DOWN) for price, in rows]
        return [""] * (len(rows) - 1) + [to(sum(net + to(net * Decimal("0.0825"), 6) for net in nets), 2)]

    invoices = [[[between(50, 50000, 2)] for _ in range(20)] for _ in range(2000)]
    truth = {"net": ("down", 3), "tax": ("half_up", 6), "total": ("half_up", 2)}
    check_accounts(f"input price from -500.00 to 500.00\n{formula}", "id,price,total", system, invoices, truth)


def a_hundred_loans():
    """Even the closest after the truth fail most months, so few candidates are dropped early."""
    formula = """
        monthly = rate / 1200          round half_up, down, floor to 3..7 places
        opening = previous(balance, principal)
        interest = opening * monthly   round half_up, down, up to 0..2 places
        fee = opening * 0.00037        round half_up, down, up to 0..2 places
        due = interest + fee * 1.0825  round half_up, down, up to 0..2 places
        balance = opening + due - paid
    """

    def system(rows):
        balances = [rows[0][1]]
        for rate, _, paid in rows:
            interest = to(balances[-1] * to(rate / 1200, 6, decimal.ROUND_DOWN), 2, decimal.ROUND_DOWN)
            fee = to(balances[-1] * Decimal("0.00037"), 1, decimal.ROUND_UP)
            balances.append(balances[-1] + to(interest + fee * Decimal("1.0825"), 1) - paid)
        return balances[1:]

    terms = [(between(2000, 9000, 3), between(5000000, 90000000, 2)) for _ in range(100)]
    loans = [[[rate, principal, to(principal * (rate + 1) / 1100, 2)]] * 360 for rate, principal in terms]
    truth = {"monthly": ("down", 6), "interest": ("down", 2), "fee": ("up", 1), "due": ("half_up", 1)}
    header = "id,rate,principal,paid,balance"
    check_accounts(f"input rate from -9.000 to 9.000\n{formula}", header, system, loans, truth)


def stray_digits_stall_nothing():
    """A spreadsheet can leave them in any column, on one row or on many."""
    clean = interest_rows(2000)
    for column in range(5):
        for places, count in [(13, 1), (15, 1), (40, 1), (15, 200)]:
            rows = [list(row) for row in clean]
            for row in random.sample(rows, count):
                row[column] += Decimal(random.choice([1, -1])).scaleb(-places)
            formula = INTEREST.replace("36500", "36000")
            report = run(formula, INTEREST_HEADER, rows, exit_code=1)
            accounts = [[index, *row] for index, row in enumerate(rows)]
            by_id = run(formula, f"id,{INTEREST_HEADER}", accounts, exit_code=1, options=BY_ID)
            findings = [re.findall(r"^ *\d.*", text, re.MULTILINE) for text in (report, by_id)]
            assert findings[0] == findings[1] and "\n3. " in report, (column, places, count)


DEPOSIT = """
    r = rate / 100              round none or any to 4..8 places
    growth = (1 + r) ^ years    round none or any to 4..10 places
    value = principal * growth  round none or any to 2..6 places
    gain = value - principal    round none or any to 2..4 places
    tax = gain * 0.25           round none or any to 2..4 places
    net = value - tax           round any to 2 places
"""


def check_deposits(most_years, growth="(1 + r) ^ years"):
    """The formula leaves out a surcharge. The report has to be the one for a growth that's a product."""
    rows = []
    for _ in range(5000):
        principal, rate, years = between(100000, 5000000, 2), between(100, 800, 2), random.randint(1, most_years)
        value = to(principal * to((1 + rate / 100) ** years, 6), 2)
        rows.append([principal, rate, years, value - to((value - principal) * Decimal("0.26375"), 2)])
    product = " * ".join(f"(if years > {year} then 1 + r else 1)" for year in range(most_years))
    reports = [
        run(DEPOSIT.replace("(1 + r) ^ years", text), "principal,rate,years,net", rows, exit_code=1)
        for text in (growth, product)
    ]
    assert reports[0] == reports[1] and "\n3. " in reports[0], reports[0][:2000]


def deposits_of_a_few_years():
    for most_years in [10, 2, 1]:
        check_deposits(most_years)

    # Words can't settle a one-year deposit here either, though they come very close.
    check_deposits(10, "(if years > 1 then 1 else 1 / (3 * years) * 3) * (1 + r) ^ years")


def as_many_sums_and_carries_as_steps():
    for step in ["s{0} + sum(s{0}) * 0 + 1", "s{0} + previous(y, 0) * 0 + 1"]:
        steps = [f"s{i + 1} = {step.format(i)}" for i in range(19_999)]
        formula = "\n".join(steps) + "\ny = s19999 / 2 round up, down to 0 places"
        report = run(formula, "id,s0,y", [["A", 1, 10_000], ["A", 5, 10_002]], options=BY_ID)
        assert "2 explanations reproduce" in report and "on this account:" in report, report


def one_long_account():
    rows = [["A", "0.25", ""]] * 200_000 + [["A", "0.5", 50_002]]
    report = run("y = sum(x) round up, down to 0 places", "id,x,y", rows, exit_code=1, options=BY_ID)
    assert re.search(r"\n1\. 1 candidate fails 1 of 200,001 rows:\n  y  up", report), report


billions_of_candidates()
groups_of_the_plain_search()
thousands_of_digits()
a_million_rows()
a_long_file_and_the_wrong_year()
the_closest_take_time_in_proportion_to_the_rows()
three_years_of_unrounded_shares()
a_term_that_stands_for_never()
one_wild_term_among_good_loans()
no_code_stalls_the_search_for_an_input()
a_slow_machine_gives_the_same_report()
as_many_steps_as_are_allowed()
too_many_steps()
two_thousand_invoices()
a_hundred_loans()
stray_digits_stall_nothing()
deposits_of_a_few_years()
as_many_sums_and_carries_as_steps()
one_long_account()
