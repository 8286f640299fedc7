# Notes

## Open questions
- Should every quoted line break be refused? It's taken that it shouldn't, as the rule on quoted
  cells says. That leaves one gap in rule 6: lines that have stray quotes and also lack a comma. Under
  `item,x,y`, the lines `",77` and `",2,3` look just like one row with an address in it, and are
  read so.

## Rules that must always hold
1. An explanation that's listed reproduces every result that I supplied, to the last digit.
2. No explanation that reproduces all my results is left out.
3. A result that depends on an exponent of more than 100,000 in size is never reproduced. Up to that
   size, nothing is rounded unless a candidate says so, however long the numbers get.
4. A suggested input really gives the answers that are printed for it, and they differ.
5. When nothing fits, no candidate is closer than the ones that I'm shown, and their failing rows
   are the rows that they really fail.
6. A file that can't be understood is refused with the place of the mistake, and no result in it is
   silently skipped, even if a quote mark is out of place.
7. The same files and options always give the same report, on a fast machine or a slow one.
8. An account's answers depend only on its own rows and their order, with the same rounding for a
   step on every row. A candidate goes on from its own values, and never from a printed result.
   An account never takes a blank input from another account.
9. An explanation is listed if and only if it reproduces every result of every account.
10. A suggested account really gives the differing answers that are printed for its last row.
11. With `--ditto`, the report is the one that I'd get with every repeated value written out.
12. A value that's written in the file is never replaced, and a result is never filled in.
13. Spaces of any kind around an account's name never change the report.
14. However a job is made faster, a cell keeps its exact value, and rules 3 and 5 hold.

## Other rules
- A result is compared by its value: 1.5 reproduces 1.50, and 1.504 doesn't.
- A column that's neither an input nor a step is refused unless it's named by `--ignore`. Names are
  case-sensitive. A row with only blank cells is skipped, however many it has.
- The rule on quoted cells covers the header too. A lone CR in such a cell counts as a line break,
  though it doesn't add to the line numbers.
- A comma in a formula always separates, so `multiples of 2,500` means 2 and 500.
- A rounding that's listed twice, even as both `2 places` and `multiples of 0.01`, counts once.
- A candidate fails a row if a result there depends on a division by zero, or on an exponent that
  isn't whole or is too large. A branch of an `if` that isn't taken doesn't count. `0 ^ 0` is 1.
- Closest means the fewest failing rows, and then the smallest worst miss. A row with several wrong
  results is one failing row. An undefined answer is the worst miss.
- Explanations may be grouped in any way, if the groups don't overlap, are about as few as the plain
  search's, and are the same on every run.
- Candidates that fail in exactly the same way are one entry among the closest.
- A suggested input is never one of the sample rows, and never makes an explanation undefined. It
  separates explanations only by the steps that have a column in the samples.
- An input with no range in the formula is first tried within its samples' range and places. Then
  it's tried from zero to twice that range's ends, and the report says if it's outside the samples.
- The search for an input doesn't pass over a loan of up to 600 months that's compounded monthly,
  unless its rate has hundreds of digits. It may pass over any exponent above 2,000, even for a loan
  that's compounded daily.
- Without `--by`, a long product or quotient counts against an input even in a branch that isn't
  taken. A sample is never passed over for a long number.
- The account's column may also be named by `--ignore`, which changes nothing.
- A cell of only tabs, no-break spaces or other Unicode spaces is blank too, and so is `""`. A row
  that isn't all blank needs all of its commas, even with `--ditto`.
- A sum with several undefined terms shows the fault of the first. A sum in a branch that no row
  takes isn't worked out, but it's still refused if it could depend on itself.
- If several sums could depend on themselves, the refusal points to the first in the file.
- The start of a sample account is a new account, and may be suggested.
- A suggested account never makes an explanation undefined on any of its rows, in a step that has a
  column. Long accounts within the samples' ranges are tried before short ones outside them.
- Not every length of account is tried if there are too few tries for that, and a few tries may be
  left over, since an account is only tried whole.
- A job with very many candidates is neither refused nor timed out.
- A number that goes on is cut off and ends with `...`. It's never rounded for display.
- More than 20,000 steps, more than 65,535 places, or an expression nested more than 1,000 deep, is
  refused.
- If the program finds that it has contradicted itself, it stops with exit code 101, and doesn't
  print that finding.
