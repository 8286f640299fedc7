# whichround

Works out where and how an old system rounded. Give it the formula, the roundings that might have
happened at each step, and some of the system's results. It replays every combination in exact
arithmetic, lists those that reproduce all the results, and looks for a new input that would tell
them apart. If none fits, it shows the closest, with their failing rows.

    stet build -o tmp/whichround
    tmp/whichround examples/late_fee.formula examples/late_fee.csv

That formula is:

    # Interest on an overdue balance, plus tax.
    daily    = rate / 100 / 365        round none or half_up, down to 5..8 places
    interest = balance * daily * days  round none or any to 2 places
    fee      = interest * 1.2          round any to 2 places

The samples have the columns `balance,rate,days,fee`, and the report is:

    Replayed 648 candidates against 12 results in 12 rows.

    16 explanations reproduce every result:
      daily     down to 6 places
      interest  half_up, half_down, half_even, half_ceiling to 2 places
      fee       half_up, half_down, half_even, half_ceiling to 2 places

    To tell them apart, run the old system on this input:
      rate = 8.00, balance = 12500.00, days = 30

    If it gives fee = 98.54, that leaves 8 explanations:
      interest  half_down, half_even to 2 places
      fee       half_up, half_down, half_even, half_ceiling to 2 places

    If it gives fee = 98.56, that leaves 8 explanations:
      interest  half_up, half_ceiling to 2 places
      fee       half_up, half_down, half_even, half_ceiling to 2 places

An explanation is one rounding from each line. Where not every combination fits, the report has
several groups. Add the old system's answer to the samples, and run the command again.

The search for an input passes over any that would take a long number under one of the explanations,
and counts that as a try. A long number is a product, a quotient or a power of more than 2,000,000
bits (about 600,000 digits), or a power whose exponent is more than 2,000 in size. The bits are
counted as fractions, before anything cancels: the lengths of the two operands together, or the
exponent times the length of the base. A power that's never worked out, in a branch that isn't taken
or beyond the limit on exponents, doesn't count.

| Option | What it does |
|-|-|
| `--by COLUMN` | Takes rows with the same text in this column as one account. See [Accounts](#accounts). |
| `--ditto` | Fills in blank inputs and accounts. See [Values that are printed once](#values-that-are-printed-once). |
| `--ignore COLUMN` | Passes over a column, such as an invoice number. Can be repeated. |
| `--closest N` | Shows the N closest if nothing fits. The default is 3. |
| `--tries N` | Tries up to N new inputs. The default is 100,000, and 0 turns the search off. |
| `--all` | Prints whole lists, which otherwise stop at 10 items. |

The exit code is 0 if something fits, 1 if nothing does, 2 for a mistake in the command or a file,
and 3 if the report couldn't be written. A bug in the program gives 101.

## The formula
Each line is a step, `NAME = EXPRESSION`, which can end with `round` and its choices. A step with no
`round` is exact, so give a step of its own to each place where rounding might have happened. A name
that isn't a step is an input, and `#` begins a comment.

- **Expressions** have `+ - * /`, `^` with a whole exponent, `min(a, b)`, `max(a, b)`, `abs(a)`, and
  `if a < b then c else d`, with any of `< <= == != >= >`. With `--by`, they also have `sum` and
  `previous`.
- **An exponent** can be from -100,000 to 100,000, and one near that limit can take seconds. If a
  result depends on a larger one, whatever the base, its row fails and is shown with "an exponent
  too large to work out". A blank result, or a branch that isn't taken, doesn't count.
- **Choices** are joined by `or`, as in
  `round none or half_up, down to 2, 4..6 places or any to multiples of 0.05`.
- **A range,** such as `input balance from -500.00 to 9000.00`, says which values may be suggested
  for an input, and with how many places. Without one, they stay near the samples.

| Mode | Rounds | 2.5 | -2.5 | 2.7 |
|-|-|-:|-:|-:|
| `half_up` | to the nearest, with ties away from zero | 3 | -3 | 3 |
| `half_down` | to the nearest, with ties toward zero | 2 | -2 | 3 |
| `half_even` | to the nearest, with ties to even | 2 | -2 | 3 |
| `half_ceiling` | to the nearest, with ties to the greater | 3 | -2 | 3 |
| `down` | toward zero | 2 | -2 | 2 |
| `up` | away from zero | 3 | -3 | 3 |
| `floor` | to the lesser | 2 | -3 | 2 |
| `ceiling` | to the greater | 3 | -2 | 3 |

`any` is all eight. Errors from binary floating point aren't modeled.

## The samples
A CSV file with a header. It has a column for each input, and one for each step that the system
printed, which can include steps in the middle. A blank result is unknown. Numbers are plain
decimals of any length, such as `-1234.50`.

A cell may be quoted. But two stray quotes, such as ditto marks (`"`), would make one cell of the
rows between them. So a quoted cell is refused if it holds a line break and also at least as many
commas as separate the header's columns. That goes for any column, with any options, and the refusal
gives the line where the quote opens. Other quoted cells are read as they stand, so if lines with
stray quotes also lack some of their commas, check the count of rows in the report's heading.

### Values that are printed once
A blank input is refused, unless `--ditto` says that it hasn't changed. That works with or without
`--by`. This file is read with `--ditto --by loan --ignore month`:

    loan,month,principal,rate,paid,shown
    L2,Jan,5133.40,5.90,250.00,4908.64
    ,Feb,,,,
    ,Mar,,,,4455.80
    L2,Apr,,6.15,,4228.63

- **A blank input** keeps the value that it last had. With `--by`, that's its last value in the same
  account, so an account's first row needs every input. A cell of only spaces is blank, and 0 is a
  value like any other.
- **A blank account** continues the account of the row above.
- **A blank result** is still unknown.
- **A row that's all blank** is skipped, and doesn't interrupt the repeating. One that has only an
  ignored cell, like February, is a row, and counts in sums and carries.

A blank input or account with nothing to repeat is refused, with its line. The report is the one for
the same file with every value written out: failing rows show the repeated values, under the file's
own line numbers, and suggestions are printed in full.

## Accounts
With `--by COLUMN`, rows that have the same text there, apart from spaces around it, form one
account, such as an invoice or a loan. They're taken in the file's order, and needn't be adjacent.
`007` and `7` are different accounts. Spaces of every kind are dropped from around a name, including
tabs, no-break spaces and zero-width ones, and a cell of only those is blank. Spaces inside a name
count as written. A step can then reach the account's other rows:

- **`sum(EXPRESSION)`** is the exact total over all of the account's rows, later ones included.
- **`previous(NAME, FIRST)`** is NAME's value on the row before, after its rounding. NAME is an
  input or any step, even this one or a later one. On the first row it's the expression FIRST, which
  elsewhere counts as a branch that isn't taken.

A step is rounded in the same way on every row. A candidate goes on from its own values, and never
from a printed result, so a mistyped result fails only its own row. A total can be given on any or
all of its account's rows, and a row with blank results still counts in sums and carries. An
undefined value spreads to whatever depends on it, on any row.

These are refused: either form without `--by`, a sum that could depend on itself through `previous`,
a row with no account (but see `--ditto`), and a `--by` column that's missing or is an input or a
step.

### An invoice
    tmp/whichround examples/invoice.formula examples/invoice.csv --by invoice

The formula, the samples and the report are:

    # Was the tax rounded on each line, or on the invoice's total?
    tax   = price * 0.0825  round none or half_up, down to 2 places
    total = sum(tax)        round half_up to 2 places

    invoice,price,total
    A-1,19.99,
    A-1,4.10,1.99
    A-2,36.45,
    A-2,22.81,
    A-2,12.00,5.88

    Replayed 3 candidates against 2 results in 5 rows of 2 accounts.

    2 explanations reproduce every result:
      tax    none or half_up to 2 places
      total  half_up to 2 places

    To tell them apart, run the old system on this account:
      row 1: price = 9.00
      row 2: price = 25.00

    If its last row gives total = 2.80, that leaves 1 explanation:
      tax  half_up to 2 places

    If its last row gives total = 2.81, that leaves 1 explanation:
      tax  none

What's suggested is a whole account that isn't in the samples, and only its last row tells the
explanations apart. Short accounts are tried first, and none longer than the samples' longest. An
input that never changes within any sample account doesn't change in it. The rules on ranges, long
numbers and undefined answers apply to every row, and each row counts as a try.

### A loan
    tmp/whichround examples/loan.formula examples/loan.csv --by loan

    # Was the balance rounded before it was carried forward?
    opening  = previous(balance, principal)
    interest = opening * rate / 1200      round half_up, down to 2, 4 places
    balance  = opening + interest - paid  round none or half_up to 2 places
    shown    = balance                    round half_up to 2 places

    loan,principal,rate,paid,shown
    L1,958.51,7.25,100.00,
    L1,958.51,7.25,100.00,769.52
    L1,958.51,7.25,100.00,674.17
    L1,958.51,7.25,100.00,578.25
    L2,5133.40,5.90,250.00,4908.64
    L2,5133.40,5.90,250.00,
    L2,5133.40,5.90,250.00,4455.80

    Replayed 8 candidates against 5 results in 7 rows of 2 accounts.

    1 explanation reproduces every result:
      interest  half_up to 4 places
      balance   none
      shown     half_up to 2 places

## Speed
Rows are replayed 64 at a time, as scaled integers in machine words, on all cores. A number that's
too long for a word is held between two such integers, and its row is replayed at full length if
they don't settle how it rounds. Bounds on what a whole family of candidates can give rule out most
of them without trying each one.

`bench/day.py` writes and times these jobs. The times are for four cores with AVX-512.

| Candidates | Rows | Time | Memory | Before tuning |
|-|-|-:|-:|-:|
| 927 million, for interest and tax | 1,000,000 that fit | 35 ms | 18 MB | 1.0 s, 235 MB |
| | 5,000, with 10 mistyped | 10 ms | 5 MB | 2.5 s, 6 MB |
| | 200, with 50 a cent out | 10 ms | 6 MB | 9.9 s, 8 MB |
| | 50 that are all wrong | 13 ms | 5 MB | 6.1 s, 8 MB |
| 42,632, for a loan's payment | 100,000 that fit | 13 ms | 6 MB | 0.57 s, 23 MB |
| | 10,000, with 10 mistyped | 16 ms | 5 MB | 5.9 s, 7 MB |

It takes longer when many explanations are left, since each is checked against every row. A million
rows from a system that rounded only its last step, which left 1,916, took 2 s. If words would often
fail to settle a row, as with results of more than 16 digits, the whole job goes to the plain search,
at about the speed in the last column. Cells with a spreadsheet's stray digits, such as
55.3100000000001, keep their exact values, and a few of them cost little time.

If many rows fail, the time to find the closest grows in proportion to them. With the wrong year in
the interest formula, 100,000 rows take 0.4 s and 85 MB, and a million take 6 s and 700 MB.

Accounts go through the words 64 at a time, side by side, and one that they don't settle is replayed
at full length. `bench/accounts.py` times jobs of about 10,000 candidates:

| Accounts | If they fit | With one result mistyped |
|-|-:|-:|
| 2,000 invoices of 20 lines | 0.1 s | 0.1 s |
| 100 loans of 360 months | 0.1 s | 0.1 to 0.7 s |
| The same, with a power on every row | 0.2 s | 1 to 2.5 s |

A million rows take 1 or 2 s in accounts of 20. As one account they take 6 s, or 33 s and 3 GB with
one result mistyped. If words can't hold the inputs, or a formula has more than 32 sums, accounts
are replayed at full length, and those 100 loans can take half a minute.

With `--ditto` the file is read on one core, as it is with `--by`. A million rows of fees then take
0.2 s, and a million months under examples/loan.formula take 0.3 s in loans of 360, or 2 s with one
result mistyped.

No job is refused or timed out for being slow, and these things can make one so:
- **Many rounded steps that add up to one result.** Their roundings can offset each other in so many
  ways that few candidates are ruled out early. The tax on 10 invoice lines, each with 25 roundings,
  takes 3 s, and each further line multiplies that by about four. List fewer roundings, or give the
  steps in the middle a column.
- **Long powers.** A row's power may be worked out in full for each rounding of its base. One loan of
  90,000 months, with the 42,632 candidates above, takes 17 s. A search for an input that finds none
  can take as long, if most of its powers are just short enough to be tried.
- **A mistyped result, where a balance that may be unrounded grows very long.** For a credit line
  whose rate depends on its balance, the closest take over five minutes for 24 months. For 100
  adjustable mortgages they take about a minute. `--closest 1` helps with both, and ends at once. If
  such a credit line really is never rounded, a search for an input that finds none takes about 10 s.
- **Numbers that words can't settle, when nothing fits.** With millions of candidates, the closest
  can take minutes, and gigabytes with `--by`. That can happen if nearly every result has stray
  digits, if one input is many million times the others in its column, or if more than one row in 16
  divides by zero or raises a negative number to a power.

## Things to watch for
- **With `--ditto`, a total on a line of its own repeats the last item,** which then counts twice.
  Write 0 for that line's price.
- **`multiples of 2,500` means 2 and 500.** Write `2500`.
- **The report doesn't say when inputs were passed over** for a long number, as they all are for ten
  years of daily compounding. It says to raise `--tries`, which then can't help.
- **A sample row is never suggested, even if its result is blank** and it's the one input that would
  help. Fill in the blank results that you can get.
- **A step's column counts as printed even if it's all blank,** so a suggestion may differ only in a
  value that the old system doesn't show. Name that column with `--ignore`.

## What's proved, and what's tested
The arithmetic is proved, and so is the slow way of replaying an account. The searches that use them
aren't. So it isn't proved that the list of explanations is right or complete, or that the closest
are the closest. Part of each report is checked as the program runs, and the rest is tested.

### Proved
**Numbers at full length**
- Adding, subtracting, multiplying, dividing, whole powers, `min`, `max`, comparing and `if` are
  exact, and are undefined just where they should be. For a power, that includes every exponent of
  more than 100,000 in size. Long numbers are reduced by a common divisor from the library, which is
  checked on every call.
- Each of the eight modes rounds a number as the table says, to any unit.

**Numbers in machine words,** which decide nearly every row. Each is held as a low and a high bound.
- If an operation's operands are within their bounds, then so is its exact answer, or else the row is
  marked as unsure. So an overflow can't give a wrong number.
- Unless a row is marked as unsure, what its bounds say about how a mode rounds it, or whether it
  matches a result, is true of the exact number.
- A step's bounds hold what any of its modes would give, to its unit, a finer one or none.
- A cell that's put in a word keeps its value, even beside cells with more places. One that's too
  long for that lies strictly between its bounds, or else is marked as having none.

Each of these is about one operation. It's only tested that the operations are chained in the right
order, that the right units count as finer, and that an unsure row is rare and is replayed at full
length. The proofs also suppose one fact about floats, which is only tested: that `lanes.nearest`
gives the nearest integer.

**An account that's replayed at full length**
- Each value is the true one for every candidate that it's given for. It comes from the account's
  own inputs, in their order, with one rounding for a step on all rows, and never from a printed
  result. `previous` is the rounded value on the row before, or FIRST on the first row.
- Where candidates give different values, the replay splits them up, and neither loses one nor adds
  one.

Most accounts are settled in machine words instead, and there carries and sums are only tested.
Either way, it's only tested that the right rows form an account, that a sum adds up all of them,
and that the replay reaches every result.

**Reading and writing numbers**
- A number that's read has the exact value of its cell's text. The general reader takes a cell if and
  only if it's a decimal. The quick one, for plain files, may hand a file back to the general one.
- A number is written either exactly, or as its true first digits and then `...`. That enough digits
  are asked for, to give an input whole or to tell two answers apart, is only tested.

**Repeated values**
- An input or an account that's written is never replaced: unless it's refused, it's read as its text.
  Dropping the spaces around an account's name is only tested.
- With `--ditto`, a blank input gets the last value that was kept for that input in that account, and
  is refused just if there's none. Keeping a value changes none for another input or account. A blank
  account, unless it's refused, stays the one that was found last.
- A blank result is read as unknown, and any other as the number in its cell.

The rules on reading and repeating are about one cell at a time. It's only tested that cells are
found, read in the file's order and put in the right row and column, and that none is refused without
cause. So is that the report with `--ditto` is the one for the values written out.

**Groups and ranks**
- Merging groups of candidates, or dividing one by a step's roundings, neither loses a candidate nor
  adds one. Splitting a group by its answers on a row is only tested, apart from the replay of an
  account above, and so is regrouping what's found for accounts. So are the printed counts, which
  rely on no candidate being in two groups.
- The list of the closest is in order of failing rows and then of worst miss, and drops an entry only
  when it's full of ones that are at least as close. Working out those two figures is only tested.

### Checked as the program runs
Before a finding is printed, a witness works some or all of it out again, at full length. For a large
job, only the suggestion is sure to be checked. It's proved that where the witness agrees, each
candidate really gives those answers, as src/meaning.stet defines that. If it disagrees, which takes
a bug, the program stops with exit code 101.

| What's printed | What the witness checks |
|-|-|
| A suggested input | Always, in full: there are at least two outcomes, their answers differ, and each explanation gives the answers that it's listed under. |
| The explanations | That they all reproduce the first rows, as far as about half a millisecond goes. That covers the example above, but few rows of a large job, or none. |
| The closest | That their first failing results really fail, with the answers shown, within the same time. |

The witness starts from the formula and samples as they were read, and doesn't see the report's
text. It can't notice a candidate that was left out.

With `--by`, the proved replay of an account is the witness, and has the same limits.

| What's printed | What's replayed |
|-|-|
| A suggested account | Always, in full: there are at least two outcomes, their answers differ, and each explanation gives, on the last row, the answers that it's listed under. |
| The explanations | That they all reproduce the first accounts, as far as about 10 ms goes. That covers the examples above, but few accounts of a large job, or none. |
| The closest | That they have just the misses that are shown, in the accounts that they fail and then in others, within the same time. |

### Only tested
- The explanations reproduce the rows that the witness doesn't reach, and none is left out. Every one
  of them is under one of a suggested input's outcomes.
- For accounts too, that an explanation is listed if and only if it reproduces every result. So are
  the rules on which accounts may be suggested, and the refusals.
- Nothing is closer than the closest, and they fail no other rows than those shown.
- Reading formulas, the rule on stray quotes, and the words of the report.
- How long a job takes, that fractions stay short, and that a power isn't worked out in a branch
  that isn't taken.
- Which inputs the search passes over, and that one core gives the same report as several.

For the answers, the real command is run on generated jobs. Its printed report is read back, and
compared with a plain model that tries one candidate at a time. The jobs have every operation, up to
7 steps, 300 candidates and thousands of lines, and include numbers that fill or overflow a word and
rows that words can't settle. The quick search is also compared with the plain one, down to its
groups. Jobs with accounts have sums and carries anywhere in up to 4 steps, and up to 100 accounts
whose rows are mixed together. Jobs of both kinds are also run with `--ditto` and their repeated
values left blank, as are two files of a million rows. Both kinds are run with stray digits in their
cells too. Jobs with billions of candidates are spot-checked against Python's `decimal`, and so are
2,000 invoices and 100 loans.

The search for a new input is a seeded random one. If it finds none, there may still be one.
