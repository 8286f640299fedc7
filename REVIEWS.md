# Reviews

## 2027-01-07, at 62b5456
No wrong answer was found. Three jobs take far too long, all with `--by` and a step that may be
`none`. README.md's two causes of a slow job cover neither of the first two. Times are for four cores.

### Bugs, worst first
The first two use this credit line, whose rate rises with the share of its limit that's used:

    opening  = previous(balance, principal)
    interest = opening * (0.005 + 0.01 * opening / limit)  round none or half_up, down to 2 places
    balance  = opening + interest - paid
    shown    = balance                                     round half_up, down to 2 places

`python3 credit.py MONTHS TYPO` writes its samples, with the result for month TYPO a dollar out:

    import sys
    from decimal import Decimal as D, ROUND_HALF_UP
    months, typo = int(sys.argv[1]), int(sys.argv[2])
    print("loan,principal,limit,paid,shown")
    b = D("8000.00")
    for month in range(1, months + 1):
        b += (b * (D("0.005") + D("0.01") * b / 10000)).quantize(D("0.01"), ROUND_HALF_UP) - 200
        print(f"L1,8000.00,10000,200.00,{b + (month == typo)}")

**1. The search for a new account eats the machine's memory, on 36 rows that all fit.**
- Input: `credit.py 36 0`, run with `--by loan`. There are 6 candidates, and no powers.
- Right answer: the 2 explanations, and then, within seconds, that no input tells them apart. They
  differ only in how `shown` rounds a whole number of cents. With 24 months, it says so in 0.5 s.
- What it did: it printed the explanations, and I killed it at 12 GB, after 50 s. With `--tries 0`
  it ends at once.

**2. One mistyped result in 24 rows gives no report in five minutes.**
- Input: `credit.py 24 6`, run with `--by loan`.
- Right answer: the three closest within seconds, first the 2 candidates that fail only line 7.
  SPEC.md promises the closest when nothing fits, and `--closest 1` shows those two at once.
- What it did: it printed only the heading, and I killed it after 300 s. 16 months take 0.2 s, 18
  take 2.7 s and 20 take 22 s.

**3. One mistyped result in 100 adjustable mortgages takes nearly a minute, for 4 candidates.**
- Input: the formula below and `mortgage.py 100 6`, run with `--by loan`.
- Right answer: the same report in seconds. README.md gives 1 to 2.5 s for 100 loans of 360 months
  with a power on every row, a typo and 10,000 candidates.
- What it did: it took 53 s. With no typo, or with `--closest 1`, it takes under 0.1 s. This may be
  meant by README.md's "Long powers", but no exponent here is above 360, and `monthly` isn't rounded.

The formula and `mortgage.py LOANS TYPO` are:

    monthly  = rate / 1200
    opening  = previous(balance, principal)
    payment  = opening * monthly / (1 - (1 + monthly) ^ -left)  round none or half_up to 2 places
    interest = opening * monthly                                round none or half_up to 2 places
    balance  = opening + interest - payment
    shown    = balance                                          round half_up to 2 places

    import sys
    from fractions import Fraction as F
    cents = lambda x: F((200 * x + 1) // 2, 100)
    loans, typo = int(sys.argv[1]), int(sys.argv[2])
    print("loan,principal,rate,left,shown")
    for loan in range(loans):
        b = principal = 200000 + 1000 * loan
        for month in range(360):
            rate = 3 + F((37 * loan + 113 * (month // 12)) % 500, 100)
            i = rate / 1200
            b += cents(b * i) - cents(b * i / (1 - (1 + i) ** (month - 360)))
            shown = b + (loan == 0 and month + 1 == typo)
            print(f"{loan},{principal},{float(rate)},{360 - month},{float(shown):.2f}")

### For the owner to decide
- **With `--ditto`, a total on a line of its own counts the last item twice.** Under the header
  `inv,price,total`, the rows `A,19.99,` and `A,4.10,` and `,,1.99` are three items, the last at
  4.10. That's the ticket's rule, but invoices are often printed so, and README.md doesn't warn of
  it. Writing 0 for that price avoids it.
- **A no-break space after an account's name makes another account,** with no warning. `A` and `A`
  with U+00A0 look alike, but their sums are split. Without `--ditto`, a cell of just that space is
  an account too, where a plain space is refused.
- **The report doesn't say when inputs were passed over for a long power.** With
  `input days from 3650 to 10950` and `v = p * (1 + r / 36500) ^ days round half_up, down to 2 places`,
  it says that no input was found and to raise `--tries`, which can't help. About half of all inputs
  would tell the two apart.
- **`multiples of 2,500` means 2 and 500,** as NOTES.md says. The report can then say that nothing
  fits, without having tried 2500. README.md doesn't warn of it.

### What was tried, and held
- About 5,700 random jobs, against a new model in Python's fractions: explanations, suggestions, the
  closest and their failing rows. They had every operation, sums, carries, `--ditto`, mixed accounts,
  negative numbers, units that don't divide each other, and up to 30 places.
- About 1,000 jobs of up to 20,000 rows and millions of candidates, each run plainly, with `--ditto`
  and with one account for each row. They had CRLF, blank lines and quoted line breaks. The counts,
  failing rows and line numbers agreed.
- Odd files, from disk and through a pipe: a byte order mark, lone CRs, stray quotes, a second
  header, Latin-1, NULs, an empty file and one cut short. Also a full disk for the report.
- About 100 timed jobs: daily interest for 30 years, depreciation, average cost, currency totals,
  present values, a wrong formula, repeated rows and a spreadsheet's stray digits. The slowest, 100
  results like 196.9900000000001 under 927 million candidates, took 10 s.

## 2027-01-07, a second review, at b18890c
No wrong answer was found. Three more jobs take far too long when nothing fits, and the first also
eats memory. None has either of README.md's two causes of a slow job. The last two may be meant by
its remark on the plain search, since 6 s for 50 wrong rows scales to about these times, but a user
couldn't tell that it applies to these files. Times are for four cores.

### Bugs, worst first
The first two use the benchmark's rows, with one balance as a spreadsheet can leave it, and a formula
that has the wrong year:

    python3 bench/day.py write day
    head -2001 day/fit.csv | sed '228s/55.31/55.3100000000001/' > stray.csv
    awk '{print (NR == 1 ? "id" : NR) "," $0}' stray.csv > ids.csv
    sed s/36500/36000/ day/interest.formula > wrong.formula

**1. With `--by`, one input with stray digits in 2,000 rows eats the machine's memory.**
- Input: `wrong.formula ids.csv --by id`.
- Right answer: the closest within seconds, first the 16 candidates that fail 1,960 rows. With 55.31
  in that cell, it takes 0.1 s and 154 MB.
- What it did: it printed only the heading, and I killed it at 8 GB, after 30 s. With the right
  formula and line 2's result a dollar out, it ends in 4 s, but takes 3 GB in place of 12 MB.

**2. Without `--by`, the same cell makes a job of 10 ms take six minutes.**
- Input: `wrong.formula stray.csv`.
- Right answer: the same closest within seconds. README.md warns of cells of more than 16 digits
  that would often leave a row unsettled. This is one cell of 15 digits, and it changes no finding.
- What it did: it gave that report after 347 s.

**3. Deposits of one or two years make 5,000 ordinary rows take seven minutes.**
- Input: the formula below and `deposit.py 5000 0.26375`. The formula leaves out a surcharge on the tax.
- Right answer: the closest within seconds. No cell has more than 8 digits, and no exponent is above
  10. With the power written as a product of ten `if`s, the very same report takes 1.1 s. Without
  the deposits of one or two years, the other 4,006 rows take 0.03 s.
- What it did: it took 420 s, and 56 s for 1,000 rows.

The formula and `deposit.py ROWS TAX` are:

    r      = rate / 100          round none or any to 4..8 places
    growth = (1 + r) ^ years     round none or any to 4..10 places
    value  = principal * growth  round none or any to 2..6 places
    gain   = value - principal   round none or any to 2..4 places
    tax    = gain * 0.25         round none or any to 2..4 places
    net    = value - tax         round any to 2 places

    import random, sys
    from fractions import Fraction as F
    to = lambda x, n: F((2 * 10**n * x + 1) // 2, 10**n)
    pick = random.Random(1).randint
    print("principal,rate,years,net")
    for row in range(int(sys.argv[1])):
        p, rate, years = F(pick(100000, 5000000), 100), F(pick(100, 800), 100), pick(1, 10)
        value = to(p * to((1 + rate / 100) ** years, 6), 2)
        net = value - to((value - p) * F(sys.argv[2]), 2)
        print(f"{float(p):.2f},{float(rate):.2f},{years},{float(net):.2f}")

### For the owner to decide
- **Ditto marks that are typed into an ignored column can hide a wrong result.** Under the header
  `item,x,y`, with `--ignore item`, the lines `Bolt,1,2` and `",3,77` and `",2,3` are two rows, since
  CSV takes the marks as the ends of one quoted cell. So `y = x * 1.5 round half_up to 0 places` is
  said to reproduce every result, and only the heading's count shows that 77 wasn't checked.
- **A row whose result is blank is never suggested, even if it's the one input that would help.**
  With `input n from 1 to 3` and `y = 100 / n round half_up, up to 2 places`, and the rows `1,100`
  and `2,50` and `3,` under `n,y`, the report says to raise `--tries`. The result for 3 would settle it.
- **A step's column that's all blank counts as printed.** A suggestion may then differ only in that
  step, and is of no use if the old system doesn't show it. `--ignore` on that column avoids it.

### What was tried, and held
- About 3,000 audits in which a model in Python's fractions played the old system, and each
  suggestion's answer was added to the samples, for 11,000 runs in all. The true rounding was always
  listed, each promised count came true, and candidates at a group's edge were listed just if they
  fit. Suggestions kept to their ranges, and said rightly when they were outside the samples. One
  core gave the same report as four, and the samples twice over, in reverse, gave the same count.
- Odd options, odd formulas and odd cells, such as `1,000`, `5%`, `(2)`, `2-`, `#N/A`, a sum of 200,000
  terms and 900 nested `if`s. Also a file reached through a link, and one replaced during 200 runs.
- About 90 timed jobs: 1 to 10 rows under 760 million candidates, sorted files, 3,000 zeros at the
  start, `--closest 3000`, division by an input, loans at 0%, and loans with just their last balance.
  Apart from the bugs, the slowest likely job took 8 s: 10,000 loans, a tenth of them at 0% and a
  quarter a cent out.
