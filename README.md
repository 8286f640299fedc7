# whichround

whichround works out where and how an old system rounded. It's for an auditor who has a fee formula,
and a pile of printed results that differ from their own by a cent.

You give it the formula, the roundings that might have happened at each step, and some of the old
system's results. Each choice of one rounding for every step is a *candidate*. The program replays
the candidates in exact arithmetic, and one that reproduces all of your results is an *explanation*.
If there are several, it looks for a new input that would tell them apart. If there are none, it
shows the closest candidates, with the rows that they fail.

## Running it
From the top of this project, build the program, and run it on a formula and a file of samples:

    stet build -o tmp/whichround
    tmp/whichround examples/late_fee.formula examples/late_fee.csv

The formula has a step on each line, with the roundings to try:

    # Interest on an overdue balance, plus tax.
    daily    = rate / 100 / 365        round none or half_up, down to 5..8 places
    interest = balance * daily * days  round none or any to 2 places
    fee      = interest * 1.2          round any to 2 places

The samples have the columns `balance,rate,days,fee`, which are the three inputs and the result that
the old system printed. The report is:

    Replayed 648 candidates against 12 results in 12 rows.

    16 explanations reproduce every result:
      daily     down to 6 places
      interest  half_up, half_down, half_even, half_ceiling to 2 places
      fee       half_up, half_down, half_even, half_ceiling to 2 places

    To tell them apart, run the old system on this input:
      rate = 8.00, balance = 12500.00, days = 30

    If it gives fee = 98.54, that leaves 8 explanations:
      interest  half_down, half_even to 2 places
      fee       half_up, half_down, half_even, half_ceiling to 2 places

    If it gives fee = 98.56, that leaves 8 explanations:
      interest  half_up, half_ceiling to 2 places
      fee       half_up, half_down, half_even, half_ceiling to 2 places

Any one rounding from each line of a list makes an explanation. Where not every combination fits,
the report has several groups of such lines. To narrow them down, run the old system on the
suggested input, add that row to the samples, and run the command again.

When nothing fits, the closest candidates are those that fail the fewest rows, and then those whose
worst miss is smallest. A number that goes on is cut off and ends with `...`, and is never rounded
for display.

| Option | What it does |
|-|-|
| `--by COLUMN` | Takes rows with the same text in this column as one account. See [Accounts](#accounts). |
| `--ditto` | Fills in blank inputs and accounts. See [Values that are printed once](#values-that-are-printed-once). |
| `--ignore COLUMN` | Passes over a column, such as an invoice number. Can be repeated. |
| `--closest N` | Shows the N closest if nothing fits. The default is 3. |
| `--tries N` | Tries up to N new inputs. The default is 100,000, and 0 turns the search off. |
| `--all` | Prints whole lists, which otherwise stop at 10 items. |

The exit code is 0 if something fits, 1 if nothing does, 2 for a mistake in the command or a file,
and 3 if the report couldn't be written. A bug in the program gives 101.

[NOTES.md](NOTES.md) has the finer rules that this page leaves out.

## The formula
Each line is a step, `NAME = EXPRESSION`, which can end with `round` and its choices. A step with no
`round` is exact, so give a step of its own to each place where rounding might have happened. A name
that isn't a step is an input, and `#` begins a comment.

- **Expressions** have `+ - * /`, `^` with a whole exponent, `min(a, b)`, `max(a, b)`, `abs(a)`, and
  `if a < b then c else d`, with any of `< <= == != >= >`. With `--by`, they also have `sum` and
  `previous`.
- **An exponent** can be from -100,000 to 100,000, and one near that limit can take seconds. If a
  result depends on a larger one, whatever the base, its row fails and is shown with "an exponent
  too large to work out". A blank result, or a branch that isn't taken, doesn't count.
- **Choices** are joined by `or`, as in
  `round none or half_up, down to 2, 4..6 places or any to multiples of 0.05`.
- **A range,** such as `input balance from -500.00 to 9000.00`, says which values may be suggested
  for an input, and with how many places. Without one, they stay near the samples.

| Mode | Rounds | 2.5 | -2.5 | 2.7 |
|-|-|-:|-:|-:|
| `half_up` | to the nearest, with ties away from zero | 3 | -3 | 3 |
| `half_down` | to the nearest, with ties toward zero | 2 | -2 | 3 |
| `half_even` | to the nearest, with ties to even | 2 | -2 | 3 |
| `half_ceiling` | to the nearest, with ties to the greater | 3 | -2 | 3 |
| `down` | toward zero | 2 | -2 | 2 |
| `up` | away from zero | 3 | -3 | 3 |
| `floor` | to the lesser | 2 | -3 | 2 |
| `ceiling` | to the greater | 3 | -2 | 3 |

`any` is all eight. Errors from binary floating point aren't modeled.

## The samples
The samples are a CSV file with a header. It has a column for each input, and one for each step that
the system printed, which can include steps in the middle. A blank result is unknown. Numbers are
plain decimals of any length, such as `-1234.50`.

A cell may be quoted. But two stray quotes, such as ditto marks (`"`), would make one cell of the
rows between them. So a quoted cell is refused if it holds a line break and also at least as many
commas as separate the header's columns. That goes for any column, with any options, and the refusal
gives the line where the quote opens. Other quoted cells are read as they stand, so if lines with
stray quotes also lack some of their commas, check the count of rows in the report's heading.

## Accounts
With `--by COLUMN`, rows that have the same text there, apart from spaces around it, form one
account, such as an invoice or a loan. They're taken in the file's order, and needn't be adjacent.
`007` and `7` are different accounts. Spaces of every kind are dropped from around a name, including
tabs, no-break spaces and zero-width ones, and a cell of only those is blank. Spaces inside a name
count as written. A step can then reach the account's other rows:

- **`sum(EXPRESSION)`** is the exact total over all of the account's rows, later ones included.
- **`previous(NAME, FIRST)`** is NAME's value on the row before, after its rounding. NAME is an
  input or any step, even this one or a later one. On the first row it's the expression FIRST, which
  elsewhere counts as a branch that isn't taken.

A step is rounded in the same way on every row. A candidate goes on from its own values, and never
from a printed result, so a mistyped result fails only its own row. A total can be given on any or
all of its account's rows, and a row with blank results still counts in sums and carries. An
undefined value spreads to whatever depends on it, on any row.

These are refused: either form without `--by`, a sum that could depend on itself through `previous`,
a row with no account (but see `--ditto`), and a `--by` column that's missing or is an input or a
step.

### An invoice
    tmp/whichround examples/invoice.formula examples/invoice.csv --by invoice

The formula, the samples and the report are:

    # Was the tax rounded on each line, or on the invoice's total?
    tax   = price * 0.0825  round none or half_up, down to 2 places
    total = sum(tax)        round half_up to 2 places

    invoice,price,total
    A-1,19.99,
    A-1,4.10,1.99
    A-2,36.45,
    A-2,22.81,
    A-2,12.00,5.88

    Replayed 3 candidates against 2 results in 5 rows of 2 accounts.

    2 explanations reproduce every result:
      tax    none or half_up to 2 places
      total  half_up to 2 places

    To tell them apart, run the old system on this account:
      row 1: price = 9.00
      row 2: price = 25.00

    If its last row gives total = 2.80, that leaves 1 explanation:
      tax  half_up to 2 places

    If its last row gives total = 2.81, that leaves 1 explanation:
      tax  none

What's suggested is a whole account that isn't in the samples, and only its last row tells the
explanations apart. Short accounts are tried first, and none longer than the samples' longest. An
input that never changes within any sample account doesn't change in it. The rules on ranges, long
numbers and undefined answers apply to every row, and each row counts as a try.

### A loan
    tmp/whichround examples/loan.formula examples/loan.csv --by loan

The formula, the samples and the report are:

    # Was the balance rounded before it was carried forward?
    opening  = previous(balance, principal)
    interest = opening * rate / 1200      round half_up, down to 2, 4 places
    balance  = opening + interest - paid  round none or half_up to 2 places
    shown    = balance                    round half_up to 2 places

    loan,principal,rate,paid,shown
    L1,958.51,7.25,100.00,
    L1,958.51,7.25,100.00,769.52
    L1,958.51,7.25,100.00,674.17
    L1,958.51,7.25,100.00,578.25
    L2,5133.40,5.90,250.00,4908.64
    L2,5133.40,5.90,250.00,
    L2,5133.40,5.90,250.00,4455.80

    Replayed 8 candidates against 5 results in 7 rows of 2 accounts.

    1 explanation reproduces every result:
      interest  half_up to 4 places
      balance   none
      shown     half_up to 2 places

## Values that are printed once
A blank input is refused, unless `--ditto` says that it hasn't changed. That works with or without
`--by`. This command uses the loan's formula again:

    tmp/whichround examples/loan.formula examples/loan_ditto.csv --ditto --by loan --ignore month

Its samples are:

    loan,month,principal,rate,paid,shown
    L2,Jan,5133.40,5.90,250.00,4908.64
    ,Feb,,,,
    ,Mar,,,,4455.80
    L2,Apr,,6.15,,4228.63

- **A blank input** keeps the value that it last had. With `--by`, that's its last value in the same
  account, so an account's first row needs every input. A cell of only spaces is blank, and 0 is a
  value like any other.
- **A blank account** continues the account of the row above.
- **A blank result** is still unknown.
- **A row that's all blank** is skipped, and doesn't interrupt the repeating. One that has only an
  ignored cell, like February, is a row, and counts in sums and carries.

A blank input or account with nothing to repeat is refused, with its line. The report is the one for
the same file with every value written out: failing rows show the repeated values, under the file's
own line numbers, and suggestions are printed in full.

## Things to watch for
- **With `--ditto`, a total on a line of its own repeats the last item,** which then counts twice.
  Write 0 for that line's price.
- **A comma in a formula always separates,** so `multiples of 2,500` means 2 and 500. Write `2500`.
- **The search for a new input can miss one.** It tries inputs at random, though they're the same
  ones on every run. If it finds none, there may still be one.
- **That search passes over any input that would take a long number** under one of the explanations,
  and counts it as a try. A long number is a product, a quotient or a power of more than 2,000,000
  bits (about 600,000 digits), or a power whose exponent is more than 2,000 in size. The bits are
  counted as fractions, before anything cancels: the lengths of the two operands together, or the
  exponent times the length of the base. A power that's never worked out, in a branch that isn't
  taken or beyond the limit on exponents, doesn't count.
- **The report doesn't say when inputs were passed over,** as they all are for ten years of daily
  compounding. It says to raise `--tries`, which then can't help.
- **A known bug affects an input that has both a range in the formula and stray digits in a cell,**
  such as 2.5000000000001. Without `--by`, the search for a new input may then miss good ones, or
  stop with exit code 101. The explanations aren't affected, and a suggestion that's printed is
  still right. Leave out the range, or pass `--tries 0`.
- **A sample row is never suggested, even if its result is blank** and it's the one input that would
  help. Fill in the blank results that you can get.
- **A step's column counts as printed even if it's all blank,** so a suggestion may differ only in a
  value that the old system doesn't show. Name that column with `--ignore`.

## Speed
The program rules out whole groups of candidates at once, and uses all cores. It works on 64 rows at
a time in the processor's own integers, which is called the *quick arithmetic* here. If that can't
settle how a row rounds, the row is worked out again *at full length*, with as many digits as it
takes.

`bench/day.py` writes and times these jobs. The times are for four cores with AVX-512. The last
column is for an earlier version, which did everything at full length.

| Candidates | Rows | Time | Memory | Earlier version |
|-|-|-:|-:|-:|
| 927 million, for interest and tax | 1,000,000 that fit | 35 ms | 18 MB | 1.0 s, 235 MB |
| | 5,000, with 10 mistyped | 10 ms | 5 MB | 2.5 s, 6 MB |
| | 200, with 50 a cent out | 10 ms | 6 MB | 9.9 s, 8 MB |
| | 50 that are all wrong | 13 ms | 5 MB | 6.1 s, 8 MB |
| 42,632, for a loan's payment | 100,000 that fit | 13 ms | 6 MB | 0.57 s, 23 MB |
| | 10,000, with 10 mistyped | 16 ms | 5 MB | 5.9 s, 7 MB |

It takes longer when many explanations are left, since each is checked against every row. A million
rows from a system that rounded only its last step, which left 1,916, took 2 s. If the quick
arithmetic would often fail to settle a row, as with results of more than 16 digits, the whole job
is done at full length, at about the speed in the last column. Cells with a spreadsheet's stray
digits, such as 55.3100000000001, keep their exact values, and a few of them cost little time.

If many rows fail, the time to find the closest grows in proportion to them. With the wrong year in
the interest formula, 100,000 rows take 0.4 s and 85 MB, and a million take 6 s and 700 MB.

`bench/accounts.py` times jobs with accounts, which have about 10,000 candidates each:

| Accounts | If they fit | With one result mistyped |
|-|-:|-:|
| 2,000 invoices of 20 lines | 0.1 s | 0.1 s |
| 100 loans of 360 months | 0.1 s | 0.1 to 0.7 s |
| The same, with a power on every row | 0.2 s | 1 to 2.5 s |

A million rows take 1 or 2 s in accounts of 20. As one account they take 6 s, or 33 s and 3 GB with
one result mistyped. If the inputs are too long for the quick arithmetic, or a formula has more than
32 sums, accounts are worked out at full length, and those 100 loans can take half a minute.

With `--ditto` the file is read on one core, as it is with `--by`. A million rows of fees then take
0.2 s, and a million months under examples/loan.formula take 0.3 s in loans of 360, or 2 s with one
result mistyped.

No job is refused or timed out for being slow, and these things can make one so:
- **Many rounded steps that add up to one result.** Their roundings can offset each other in so many
  ways that few candidates are ruled out early. The tax on 10 invoice lines, each with 25 roundings,
  takes 3 s, and each further line multiplies that by about four. List fewer roundings, or give the
  steps in the middle a column.
- **Long powers.** A row's power may be worked out in full for each rounding of its base. One loan
  of 90,000 months, with the 42,632 candidates above, takes 17 s. A search for an input that finds
  none can take as long, if most of its powers are just short enough to be tried.
- **A mistyped result, where a balance that may be unrounded grows very long.** For a credit line
  whose rate depends on its balance, the closest take over five minutes for 24 months. For 100
  adjustable mortgages they take about a minute. `--closest 1` helps with both, and ends at once. If
  such a credit line really is never rounded, a search for an input that finds none takes about
  10 s.
- **Numbers that the quick arithmetic can't settle, when nothing fits.** With millions of
  candidates, the closest can take minutes, and gigabytes with `--by`. That can happen if nearly
  every result has stray digits, if one input is many million times the others in its column, or if
  more than one row in 16 divides by zero or raises a negative number to a power.

## What's proved, and what's only tested
In short, each operation of the arithmetic is proved, and the searches that use it are only tested.
So it isn't proved that the list of explanations is right or complete, or that the closest are the
closest. To guard against a mistake there, the program checks every suggestion in full before it
prints it, and checks the first rows of its other findings.

### Proved
**Arithmetic at full length is exact.** Adding, subtracting, multiplying, dividing, whole powers,
`min`, `max`, comparing and `if` give the exact answer. They're undefined just where they should be,
as for an exponent of more than 100,000 in size. Each of the eight modes rounds as its table says,
to any unit. Long fractions are shortened with a library's help, which is checked on every call.

**No single operation of the quick arithmetic gives a wrong answer,** even if a number overflows. It
keeps a lowest and a highest value for each number. Either the exact number is within those, or the
row is marked to be worked out again. That holds for loading a cell, for each operator, and for
rounding in several ways at once. Unless a row is marked, it's also judged rightly how a number
rounds, and whether it matches a result. These proofs rely on one fact about the processor's
floating point, which is only tested.

**An account that's worked out at full length gets its true values.** They come from the account's
own inputs, in their order, with one rounding for a step on all rows, and never from a printed
result. `previous` is the rounded value on the row before, or FIRST on the first row. Where
candidates give different values they're split up, and none is lost or added.

**A number keeps its value when it's read or written.** A cell is read as exactly the decimal that
it holds, and no other text is taken for a number. A number is written either exactly, or as its
true first digits and then `...`.

**`--ditto` fills in only blanks.** An input or an account that's written is never replaced. A blank
input gets the last value that was kept for that input in that account, and is refused just if
there's none. Keeping a value changes none for another input or account. A blank account, unless
it's refused, stays the one that was found last. A blank result is unknown, and any other is the
number in its cell. Like the proofs on reading, these are about one cell at a time.

**Merging groups of candidates neither loses one nor adds one,** and nor does dividing a group by a
step's roundings.

**The list of the closest is kept in order** of failing rows and then of worst miss. It drops an
entry only when it's full of ones that are at least as close.

### Checked on every run
Before the program prints a finding, it works some or all of it out again at full length. It's
proved that where this check agrees, each candidate really gives those answers, as src/meaning.stet
defines them. If it disagrees, which takes a bug, the program stops with exit code 101 and doesn't
print that finding.

- **A suggested input or account is always checked in full.** There are at least two outcomes, their
  answers differ, and each explanation gives the answers that it's listed under. For an account,
  those are the answers on its last row.
- **The explanations are checked against the first rows,** for about half a millisecond, or against
  the first accounts, for about 10 ms. That covers the examples above, but little or none of a large
  job.
- **The closest are checked within the same time.** Their first failing results really fail, with
  the answers that are shown. In each account that's reached, they have no other misses.

The check starts from the formula and the samples as they were read, and doesn't see the report's
text. It can't notice a candidate that was left out.

### Only tested
- The explanations reproduce the rows and accounts that the check doesn't reach, and none is left
  out. Every one of them is under one of a suggestion's outcomes.
- Nothing is closer than the closest, they fail no other rows than those shown, and their failing
  rows and worst misses are counted rightly.
- The quick arithmetic's operations are applied in the right order and with the right units. A
  marked row is rare, and is really worked out again.
- The right rows form an account, a sum adds up all of them, and every result is reached. Most
  accounts are settled by the quick arithmetic, where `previous` is only tested too.
- No candidate is lost when a group is split by its answers on a row, or when groups are rearranged
  for accounts. None is in two groups, which the printed counts rely on.
- Formulas are read rightly. Cells are found, read in order and put in the right row and column,
  and spaces are dropped from around an account's name. A file is refused when it should be, as for
  stray quotes, and never without cause.
- With `--ditto`, the whole report is the one for the values written out.
- The report's words are right, and it has enough digits to give an input whole and to tell two
  answers apart.
- The search keeps to its rules on which inputs and accounts to suggest or pass over.
- One core gives the same report as several, and jobs don't take too long. Fractions stay short, and
  a power isn't worked out in a branch that isn't taken.

The main tests run the real command on generated jobs, read its report back, and compare that with a
simple model that tries one candidate at a time. The jobs have every operation, up to 7 steps, 300
candidates and thousands of lines, and include very long numbers, stray digits and `--ditto`. Jobs
with accounts have up to 4 steps and 100 accounts, whose rows are mixed together. The quick search
is also compared with the one at full length, down to its groups. Jobs with billions of candidates,
a million rows, 2,000 invoices or 100 loans are spot-checked against Python's `decimal`.

To run the proofs and the tests, use `stet prove --thorough` and `stet test --thorough --scripts`.
