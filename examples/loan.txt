Replayed 8 candidates against 5 results in 7 rows of 2 accounts.

1 explanation reproduces every result:
  interest  half_up to 4 places
  balance   none
  shown     half_up to 2 places
