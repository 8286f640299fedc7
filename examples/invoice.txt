Replayed 3 candidates against 2 results in 5 rows of 2 accounts.

2 explanations reproduce every result:
  tax    none or half_up to 2 places
  total  half_up to 2 places

To tell them apart, run the old system on this account:
  row 1: price = 9.00
  row 2: price = 25.00

If its last row gives total = 2.80, that leaves 1 explanation:
  tax  half_up to 2 places

If its last row gives total = 2.81, that leaves 1 explanation:
  tax  none
