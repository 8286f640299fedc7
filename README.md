# whichround

Works out where and how an old system rounded. Give it the formula, the roundings that might have
happened at each step, and some of the system's results. It replays every combination in exact
arithmetic, lists those that reproduce all the results, and looks for a new input that would tell
them apart. If none fits, it shows the closest, with their failing rows.

    stet build -o tmp/whichround
    tmp/whichround examples/late_fee.formula examples/late_fee.csv

That formula is:

    # Interest on an overdue balance, plus tax.
    daily    = rate / 100 / 365        round none or half_up, down to 5..8 places
    interest = balance * daily * days  round none or any to 2 places
    fee      = interest * 1.2          round any to 2 places

The samples have the columns `balance,rate,days,fee`, and the report is:

    Replayed 648 candidates against 12 results in 12 rows.

    16 explanations reproduce every result:
      daily     down to 6 places
      interest  half_up, half_down, half_even, half_ceiling to 2 places
      fee       half_up, half_down, half_even, half_ceiling to 2 places

    To tell them apart, run the old system on this input:
      rate = 8.00, balance = 12500.00, days = 30

    If it gives fee = 98.54, that leaves 8 explanations:
      interest  half_down, half_even to 2 places
      fee       half_up, half_down, half_even, half_ceiling to 2 places

    If it gives fee = 98.56, that leaves 8 explanations:
      interest  half_up, half_ceiling to 2 places
      fee       half_up, half_down, half_even, half_ceiling to 2 places

An explanation is one rounding from each line. Where not every combination fits, the report has
several groups. Add the old system's answer to the samples, and run the command again.

| Option | What it does |
|-|-|
| `--ignore COLUMN` | Passes over a column, such as an invoice number. Can be repeated. |
| `--closest N` | Shows the N closest if nothing fits. The default is 3. |
| `--tries N` | Tries up to N new inputs. The default is 100,000, and 0 turns the search off. |
| `--all` | Prints whole lists, which otherwise stop at 10 items. |

The exit code is 0 if something fits, 1 if nothing does, 2 for a mistake in the command or a file,
and 3 if the report couldn't be written.

## The formula
Each line is a step, `NAME = EXPRESSION`, which can end with `round` and its choices. A step with no
`round` is exact, so give a step of its own to each place where rounding might have happened. A name
that isn't a step is an input, and `#` begins a comment.

- **Expressions** have `+ - * /`, `^` with a whole exponent, `min(a, b)`, `max(a, b)`, `abs(a)`, and
  `if a < b then c else d`, with any of `< <= == != >= >`.
- **Choices** are joined by `or`, as in
  `round none or half_up, down to 2, 4..6 places or any to multiples of 0.05`.
- **A range,** such as `input balance from -500.00 to 9000.00`, says which values may be suggested
  for an input, and with how many places. Without one, they stay near the samples.

| Mode | Rounds | 2.5 | -2.5 | 2.7 |
|-|-|-:|-:|-:|
| `half_up` | to the nearest, with ties away from zero | 3 | -3 | 3 |
| `half_down` | to the nearest, with ties toward zero | 2 | -2 | 3 |
| `half_even` | to the nearest, with ties to even | 2 | -2 | 3 |
| `half_ceiling` | to the nearest, with ties to the greater | 3 | -2 | 3 |
| `down` | toward zero | 2 | -2 | 2 |
| `up` | away from zero | 3 | -3 | 3 |
| `floor` | to the lesser | 2 | -3 | 2 |
| `ceiling` | to the greater | 3 | -2 | 3 |

`any` is all eight. Errors from binary floating point aren't modeled.

## The samples
A CSV file with a header. It has a column for each input, and one for each step that the system
printed, which can include steps in the middle. A blank result is unknown. Numbers are plain
decimals of any length, such as `-1234.50`.

## Speed
Rows are replayed 64 at a time, as scaled integers in machine words, on all cores. A number that's
too long for a word is held between two such integers, and its row is replayed at full length if
they don't settle how it rounds. Bounds on what a whole family of candidates can give rule out most
of them without trying each one.

`bench/day.py` writes and times these jobs. The times are for four cores with AVX-512.

| Candidates | Rows | Time | Memory | Before tuning |
|-|-|-:|-:|-:|
| 927 million, for interest and tax | 1,000,000 that fit | 35 ms | 18 MB | 1.0 s, 235 MB |
| | 5,000, with 10 mistyped | 10 ms | 5 MB | 2.5 s, 6 MB |
| | 200, with 50 a cent out | 10 ms | 6 MB | 9.9 s, 8 MB |
| | 50 that are all wrong | 13 ms | 5 MB | 6.1 s, 8 MB |
| 42,632, for a loan's payment | 100,000 that fit | 13 ms | 6 MB | 0.57 s, 23 MB |
| | 10,000, with 10 mistyped | 16 ms | 5 MB | 5.9 s, 7 MB |

It takes longer when many explanations are left, since each is checked against every row. A million
rows from a system that rounded only its last step, which left 1,916, took 2 s. If words would often
fail to settle a row, as with cells of more than 16 digits, the whole job goes to the plain search,
at about the speed in the last column.

## What's proved, and what's tested
**Proved,** for the full-length numbers that the plain search uses:
- Adding, subtracting, multiplying, taking a reciprocal (which is how it divides) and comparing are
  exact. A long sum uses a common divisor from the library, which is checked on every call.
- Each of the eight modes rounds a number as the table says, to any unit.

**Only tested:**
- The arithmetic, bounds and rounding in machine words, which decide nearly every row of an ordinary
  job. They're compared with the full-length numbers, on generated cases.
- The quick search gives just what the plain one does: the same explanations in the same groups, the
  same closest candidates and the same suggested input. This too is on generated cases.
- The survivors are exactly the candidates that reproduce every result. Nothing is closer than the
  closest, and their failing rows are right. Each explanation gives the answer that it's listed
  under for a suggested input, and those answers differ. These are compared with a plain model that
  tries one candidate at a time, on generated cases. Large cases are spot-checked against Python's
  `decimal`.
- Powers, reading formulas and applying the right operation or rounding at each step, reading
  the samples, and writing numbers and the report.

The search for a new input is a seeded random one. If it finds none, there may still be one.
