# Notes

## Rules that must always hold
1. An explanation that's listed reproduces every result that I supplied, in every account, to the
   last digit.
2. No explanation that reproduces all my results, in every account, is left out.
3. A result that depends on an exponent of more than 100,000 in size is never reproduced. Up to that
   size, nothing is rounded unless a candidate says so, however long the numbers get. A cell keeps
   its exact value, however a job is made faster.
4. A suggested input really gives the answers that are printed for it, and they differ. For a
   suggested account, those are the answers on its last row.
5. When nothing fits, no candidate is closer than the ones that I'm shown, and their failing rows
   are the rows that they really fail, however a job is made faster.
6. A file that can't be understood is refused with the place of the mistake, and no result in it is
   silently skipped, even if a quote mark is out of place. The one limit is lines that have stray
   quotes and also lack a comma. Under `item,x,y`, the lines `",77` and `",2,3` look just like one
   row with an address in it, and are read so.
7. The same files and options always give the same report, on a fast machine or a slow one.
8. An account's answers depend only on its own rows and their order, with the same rounding for a
   step on every row. A candidate goes on from its own values, and never from a printed result.
   An account never takes a blank input from another account.
9. With `--ditto`, the report is the one that I'd get with every repeated value written out.
10. A value that's written in the file is never replaced, and a result is never filled in.
11. Spaces of any kind around an account's name never change the report.

## Other rules
### The formula
- A rounding that's listed twice, even as both `2 places` and `multiples of 0.01`, counts once.
- A candidate fails a row if a result there depends on a division by zero, or on an exponent that
  isn't whole. A branch of an `if` that isn't taken doesn't count. `0 ^ 0` is 1.
- A sum with several undefined terms shows the fault of the first. A sum in a branch that no row
  takes isn't worked out, but it's still refused if it could depend on itself.
- If several sums could depend on themselves, the refusal points to the first in the file.
- More than 20,000 steps, more than 65,535 places, or an expression nested more than 1,000 deep, is
  refused.

### The samples
- A result is compared by its value: 1.5 reproduces 1.50, and 1.504 doesn't.
- A column that's neither an input nor a step is refused unless it's named by `--ignore`. Names are
  case-sensitive.
- The account's column may also be named by `--ignore`, which changes nothing.
- A cell of only tabs, no-break spaces or other Unicode spaces is blank, and so is `""`.
- Only ASCII spaces, such as plain ones and tabs, are dropped from around a number or a column's
  name. A number with a no-break space beside it is refused.
- A row with only blank cells is skipped, however many it has. Any other row needs all of its
  commas, even with `--ditto`.
- The rule on quoted cells covers the header too. A lone CR in such a cell counts as a line break,
  though it doesn't add to the line numbers.

### The report
- Explanations may be grouped in any way, if the groups don't overlap, are about as few as the plain
  search's, and are the same on every run.
- A row with several wrong results is one failing row. An undefined answer is the worst miss.
- Candidates that fail in exactly the same way are one entry among the closest.

### Suggestions
- A suggested input never makes an explanation undefined, and a suggested account doesn't on any of
  its rows. Only the steps that have a column in the samples count for that, and only those steps
  separate explanations.
- An input with no range in the formula is first tried within its samples' range and places. Then
  it's tried from zero to twice that range's ends, and the report says if it's outside the samples.
  Long accounts within the samples' ranges are tried before short ones outside them.
- The search for an input doesn't pass over a loan of up to 600 months that's compounded monthly,
  unless its rate has hundreds of digits.
- Without `--by`, a long product or quotient counts against an input even in a branch that isn't
  taken. A sample is never passed over for a long number.
- The start of a sample account is a new account, and may be suggested.
- Not every length of account is tried if there are too few tries for that, and a few tries may be
  left over, since an account is only tried whole.
