# Notes

## Open questions
- SPEC.md doesn't say what "closest" means. Here it's the fewest failing rows, and then the smallest
  worst miss.
- SPEC.md doesn't say which inputs the old system accepts. Here a suggested input stays near the
  samples, unless the formula gives a range for it.

## Rules that must always hold
1. An explanation that's listed reproduces every result that I supplied, to the last digit.
2. No explanation that reproduces all my results is left out.
3. Nothing is rounded unless a candidate says so, however long the numbers get.
4. A suggested input really gives the answers that are printed for it, and they differ.
5. When nothing fits, no candidate is closer than the ones that I'm shown, and their failing rows
   are the rows that they really fail.
6. A file that can't be understood is refused with the place of the mistake, and no result in it is
   silently skipped.
