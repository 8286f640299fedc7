Replayed 648 candidates against 12 results in 12 rows.

16 explanations reproduce every result:
  daily     down to 6 places
  interest  half_up, half_down, half_even, half_ceiling to 2 places
  fee       half_up, half_down, half_even, half_ceiling to 2 places

To tell them apart, run the old system on this input:
  rate = 8.00, balance = 12500.00, days = 30

If it gives fee = 98.54, that leaves 8 explanations:
  interest  half_down, half_even to 2 places
  fee       half_up, half_down, half_even, half_ceiling to 2 places

If it gives fee = 98.56, that leaves 8 explanations:
  interest  half_up, half_ceiling to 2 places
  fee       half_up, half_down, half_even, half_ceiling to 2 places
