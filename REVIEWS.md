# Reviews

## 2027-01-07, at 62b5456
No wrong answer was found. Three jobs take far too long, all with `--by` and a step that may be
`none`. README.md's two causes of a slow job cover neither of the first two. Times are for four cores.

### Bugs, worst first
The first two use this credit line, whose rate rises with the share of its limit that's used:

    opening  = previous(balance, principal)
    interest = opening * (0.005 + 0.01 * opening / limit)  round none or half_up, down to 2 places
    balance  = opening + interest - paid
    shown    = balance                                     round half_up, down to 2 places

`python3 credit.py MONTHS TYPO` writes its samples, with the result for month TYPO a dollar out:

    import sys
    from decimal import Decimal as D, ROUND_HALF_UP
    months, typo = int(sys.argv[1]), int(sys.argv[2])
    print("loan,principal,limit,paid,shown")
    b = D("8000.00")
    for month in range(1, months + 1):
        b += (b * (D("0.005") + D("0.01") * b / 10000)).quantize(D("0.01"), ROUND_HALF_UP) - 200
        print(f"L1,8000.00,10000,200.00,{b + (month == typo)}")

**1. The search for a new account eats the machine's memory, on 36 rows that all fit.**
- Input: `credit.py 36 0`, run with `--by loan`. There are 6 candidates, and no powers.
- Right answer: the 2 explanations, and then, within seconds, that no input tells them apart. They
  differ only in how `shown` rounds a whole number of cents. With 24 months, it says so in 0.5 s.
- What it did: it printed the explanations, and I killed it at 12 GB, after 50 s. With `--tries 0`
  it ends at once.

**2. One mistyped result in 24 rows gives no report in five minutes.**
- Input: `credit.py 24 6`, run with `--by loan`.
- Right answer: the three closest within seconds, first the 2 candidates that fail only line 7.
  SPEC.md promises the closest when nothing fits, and `--closest 1` shows those two at once.
- What it did: it printed only the heading, and I killed it after 300 s. 16 months take 0.2 s, 18
  take 2.7 s and 20 take 22 s.

**3. One mistyped result in 100 adjustable mortgages takes nearly a minute, for 4 candidates.**
- Input: the formula below and `mortgage.py 100 6`, run with `--by loan`.
- Right answer: the same report in seconds. README.md gives 1 to 2.5 s for 100 loans of 360 months
  with a power on every row, a typo and 10,000 candidates.
- What it did: it took 53 s. With no typo, or with `--closest 1`, it takes under 0.1 s. This may be
  meant by README.md's "Long powers", but no exponent here is above 360, and `monthly` isn't rounded.

The formula and `mortgage.py LOANS TYPO` are:

    monthly  = rate / 1200
    opening  = previous(balance, principal)
    payment  = opening * monthly / (1 - (1 + monthly) ^ -left)  round none or half_up to 2 places
    interest = opening * monthly                                round none or half_up to 2 places
    balance  = opening + interest - payment
    shown    = balance                                          round half_up to 2 places

    import sys
    from fractions import Fraction as F
    cents = lambda x: F((200 * x + 1) // 2, 100)
    loans, typo = int(sys.argv[1]), int(sys.argv[2])
    print("loan,principal,rate,left,shown")
    for loan in range(loans):
        b = principal = 200000 + 1000 * loan
        for month in range(360):
            rate = 3 + F((37 * loan + 113 * (month // 12)) % 500, 100)
            i = rate / 1200
            b += cents(b * i) - cents(b * i / (1 - (1 + i) ** (month - 360)))
            shown = b + (loan == 0 and month + 1 == typo)
            print(f"{loan},{principal},{float(rate)},{360 - month},{float(shown):.2f}")

### For the owner to decide
- **With `--ditto`, a total on a line of its own counts the last item twice.** Under the header
  `inv,price,total`, the rows `A,19.99,` and `A,4.10,` and `,,1.99` are three items, the last at
  4.10. That's the ticket's rule, but invoices are often printed so, and README.md doesn't warn of
  it. Writing 0 for that price avoids it.
- **A no-break space after an account's name makes another account,** with no warning. `A` and `A`
  with U+00A0 look alike, but their sums are split. Without `--ditto`, a cell of just that space is
  an account too, where a plain space is refused.
- **The report doesn't say when inputs were passed over for a long power.** With
  `input days from 3650 to 10950` and `v = p * (1 + r / 36500) ^ days round half_up, down to 2 places`,
  it says that no input was found and to raise `--tries`, which can't help. About half of all inputs
  would tell the two apart.
- **`multiples of 2,500` means 2 and 500,** as NOTES.md says. The report can then say that nothing
  fits, without having tried 2500. README.md doesn't warn of it.

### What was tried, and held
- About 5,700 random jobs, against a new model in Python's fractions: explanations, suggestions, the
  closest and their failing rows. They had every operation, sums, carries, `--ditto`, mixed accounts,
  negative numbers, units that don't divide each other, and up to 30 places.
- About 1,000 jobs of up to 20,000 rows and millions of candidates, each run plainly, with `--ditto`
  and with one account for each row. They had CRLF, blank lines and quoted line breaks. The counts,
  failing rows and line numbers agreed.
- Odd files, from disk and through a pipe: a byte order mark, lone CRs, stray quotes, a second
  header, Latin-1, NULs, an empty file and one cut short. Also a full disk for the report.
- About 100 timed jobs: daily interest for 30 years, depreciation, average cost, currency totals,
  present values, a wrong formula, repeated rows and a spreadsheet's stray digits. The slowest, 100
  results like 196.9900000000001 under 927 million candidates, took 10 s.
