# whichround

Works out where and how an old system rounded. Give it the formula, the roundings that might have
happened at each step, and some of the system's results. It replays every combination in exact
arithmetic, lists those that reproduce all the results, and looks for a new input that would tell
them apart. If none fits, it shows the closest, with their failing rows.

    stet build -o tmp/whichround
    tmp/whichround examples/late_fee.formula examples/late_fee.csv

That formula is:

    # Interest on an overdue balance, plus tax.
    daily    = rate / 100 / 365        round none or half_up, down to 5..8 places
    interest = balance * daily * days  round none or any to 2 places
    fee      = interest * 1.2          round any to 2 places

The samples have the columns `balance,rate,days,fee`, and the report is:

    Replayed 648 candidates against 12 results in 12 rows.

    16 explanations reproduce every result:
      daily     down to 6 places
      interest  half_up, half_down, half_even, half_ceiling to 2 places
      fee       half_up, half_down, half_even, half_ceiling to 2 places

    To tell them apart, run the old system on this input:
      rate = 8.00, balance = 12500.00, days = 30

    If it gives fee = 98.54, that leaves 8 explanations:
      interest  half_down, half_even to 2 places
      fee       half_up, half_down, half_even, half_ceiling to 2 places

    If it gives fee = 98.56, that leaves 8 explanations:
      interest  half_up, half_ceiling to 2 places
      fee       half_up, half_down, half_even, half_ceiling to 2 places

An explanation is one rounding from each line. Where not every combination fits, the report has
several groups. Add the old system's answer to the samples, and run the command again.

The search for an input passes over any that would take a long power under one of the explanations,
and counts that as a try. A power is long if its exponent is more than 2,000 in size, or if the
exponent times the length of its base, as a fraction, is more than 2,000,000 bits (about 600,000
digits). One that's never worked out, in a branch that isn't taken or beyond the limit on exponents,
doesn't count.

| Option | What it does |
|-|-|
| `--ignore COLUMN` | Passes over a column, such as an invoice number. Can be repeated. |
| `--closest N` | Shows the N closest if nothing fits. The default is 3. |
| `--tries N` | Tries up to N new inputs. The default is 100,000, and 0 turns the search off. |
| `--all` | Prints whole lists, which otherwise stop at 10 items. |

The exit code is 0 if something fits, 1 if nothing does, 2 for a mistake in the command or a file,
and 3 if the report couldn't be written. A bug in the program gives 101.

## The formula
Each line is a step, `NAME = EXPRESSION`, which can end with `round` and its choices. A step with no
`round` is exact, so give a step of its own to each place where rounding might have happened. A name
that isn't a step is an input, and `#` begins a comment.

- **Expressions** have `+ - * /`, `^` with a whole exponent, `min(a, b)`, `max(a, b)`, `abs(a)`, and
  `if a < b then c else d`, with any of `< <= == != >= >`.
- **An exponent** can be from -100,000 to 100,000, and one near that limit can take seconds. If a
  result depends on a larger one, whatever the base, its row fails and is shown with "an exponent
  too large to work out". A blank result, or a branch that isn't taken, doesn't count.
- **Choices** are joined by `or`, as in
  `round none or half_up, down to 2, 4..6 places or any to multiples of 0.05`.
- **A range,** such as `input balance from -500.00 to 9000.00`, says which values may be suggested
  for an input, and with how many places. Without one, they stay near the samples.

| Mode | Rounds | 2.5 | -2.5 | 2.7 |
|-|-|-:|-:|-:|
| `half_up` | to the nearest, with ties away from zero | 3 | -3 | 3 |
| `half_down` | to the nearest, with ties toward zero | 2 | -2 | 3 |
| `half_even` | to the nearest, with ties to even | 2 | -2 | 3 |
| `half_ceiling` | to the nearest, with ties to the greater | 3 | -2 | 3 |
| `down` | toward zero | 2 | -2 | 2 |
| `up` | away from zero | 3 | -3 | 3 |
| `floor` | to the lesser | 2 | -3 | 2 |
| `ceiling` | to the greater | 3 | -2 | 3 |

`any` is all eight. Errors from binary floating point aren't modeled.

## The samples
A CSV file with a header. It has a column for each input, and one for each step that the system
printed, which can include steps in the middle. A blank result is unknown. Numbers are plain
decimals of any length, such as `-1234.50`.

## Speed
Rows are replayed 64 at a time, as scaled integers in machine words, on all cores. A number that's
too long for a word is held between two such integers, and its row is replayed at full length if
they don't settle how it rounds. Bounds on what a whole family of candidates can give rule out most
of them without trying each one.

`bench/day.py` writes and times these jobs. The times are for four cores with AVX-512.

| Candidates | Rows | Time | Memory | Before tuning |
|-|-|-:|-:|-:|
| 927 million, for interest and tax | 1,000,000 that fit | 35 ms | 18 MB | 1.0 s, 235 MB |
| | 5,000, with 10 mistyped | 10 ms | 5 MB | 2.5 s, 6 MB |
| | 200, with 50 a cent out | 10 ms | 6 MB | 9.9 s, 8 MB |
| | 50 that are all wrong | 13 ms | 5 MB | 6.1 s, 8 MB |
| 42,632, for a loan's payment | 100,000 that fit | 13 ms | 6 MB | 0.57 s, 23 MB |
| | 10,000, with 10 mistyped | 16 ms | 5 MB | 5.9 s, 7 MB |

It takes longer when many explanations are left, since each is checked against every row. A million
rows from a system that rounded only its last step, which left 1,916, took 2 s. If words would often
fail to settle a row, as with cells of more than 16 digits, the whole job goes to the plain search,
at about the speed in the last column.

If many rows fail, the time to find the closest grows in proportion to them. With the wrong year in
the interest formula, 100,000 rows take 0.4 s and 85 MB, and a million take 6 s and 700 MB.

No job is refused or timed out for being slow, and two things can make one so:
- **Many rounded steps that add up to one result.** Their roundings can offset each other in so many
  ways that few candidates are ruled out early. The tax on 10 invoice lines, each with 25 roundings,
  takes 3 s, and each further line multiplies that by about four. List fewer roundings, or give the
  steps in the middle a column.
- **Long powers.** A row's power may be worked out in full for each rounding of its base. One loan of
  90,000 months, with the 42,632 candidates above, takes 17 s. A search for an input that finds none
  can take as long, if most of its powers are just short enough to be tried.

## What's proved, and what's tested
The arithmetic is proved. The search that uses it isn't: its answers are checked as the program
runs, in part, and the rest is tested.

### Proved
**Full-length numbers**
- Adding, subtracting, multiplying, dividing, whole powers, `min`, `max`, comparing and `if` are
  exact, and are undefined just where they should be. For a power, that includes every exponent of
  more than 100,000 in size. Long numbers are reduced by a common divisor from the library, which is
  checked on every call.
- Each of the eight modes rounds a number as the table says, to any unit.

**Machine words,** which decide nearly every row. In each of the 64 lanes:
- For every operation, if the operands are within their bounds, then the exact answer is within its
  bounds or the lane is marked as lost. So an overflow can't give a wrong number.
- What a lane says about how a mode rounds it, or whether it matches a result, is true of the exact
  number, unless the lane is marked as unsure.
- The bounds on a step hold what any of its modes would give, to its unit, a finer one or none.
- Cells that are put in lanes keep their values, even if they come from pages with different places.

Each of these is about one operation. That the operations are chained in the right order, and that a
lost or unsure row is replayed at full length, is only tested. So is that lanes seldom give up, and
which units count as finer than which. The proofs also suppose one fact about floats, which is only
tested: that `lanes.nearest` gives the nearest integer.

**Digits**
- The plain reader takes a cell if and only if it's a decimal, and gives its exact value and places.
  A column that the quick reader takes has the exact value of each cell's text, and packing keeps it.
  Finding where cells and rows begin is only tested.
- A number is written either exactly, or as its true first digits and then `...`. That enough digits
  are asked for, to give an input whole or to tell two answers apart, is only tested.

**Groups and ranks**
- Merging groups of candidates, or dividing one by a step's roundings, neither loses a candidate nor
  adds one. The splitting that a row does is only tested. So are the counts that are printed, which
  rely on no candidate being in two groups.
- The list of the closest stays in order, and drops an entry only when it's full of ones that are at
  least as close. The size of a miss is exact. Counting an entry's failing rows is only tested.

### Checked as the program runs
Before anything that was found is printed, src/witness.stet works it out again, at full length. It's
proved that if the witness agrees, each candidate really gives those answers, as src/meaning.stet
defines that. If it disagrees, which takes a bug, the program stops with exit code 101.

| What's printed | What the witness checks |
|-|-|
| A suggested input | Always, in full: there are at least two outcomes, their answers differ, and each explanation gives the answers that it's listed under. |
| The explanations | That they all reproduce the first rows, as far as about half a millisecond goes. That covers the example above, but few rows of a large job, or none. |
| The closest | That their first failing results really fail, with the answers shown, within the same time. |

The witness starts from the formula and samples as they were read, and doesn't see the report's
text. It can't notice a candidate that was left out.

### Only tested
- The explanations reproduce the rows that the witness doesn't reach, and none is left out. Every one
  of them is under one of a suggested input's outcomes.
- Nothing is closer than the closest, and they fail no other rows than those shown.
- Reading formulas, and the words of the report.
- How long a job takes, that fractions stay short, and that a power isn't worked out in a branch
  that isn't taken.
- Which inputs the search passes over, and that one core gives the same report as several.

For the answers, the real command is run on generated jobs. Its printed report is read back, and
compared with a plain model that tries one candidate at a time. The jobs have every operation, up to
7 steps, 300 candidates and thousands of lines, and include numbers that fill or overflow a word and
rows that words can't settle. The quick search is also compared with the plain one, down to its
groups. Jobs with billions of candidates are spot-checked against Python's `decimal`.

The search for a new input is a seeded random one. If it finds none, there may still be one.
