Replayed 926,849,608 candidates against 300 results in 300 rows.

No candidate reproduces every result. These come closest.

1. 128 candidates fail 291 of 300 rows:
  daily     down, floor to 6 places
  per_day   up, ceiling to 4 places
  interest  down, floor to 2 places
  local     half_up, half_down, half_even, half_ceiling to 2 places
  tax       up, ceiling to 3 places
  total     half_up, half_ceiling to 2 places

  line  step   expected  got     inputs
  2     total  26.86     27.14   rate = 5.564, balance = 10658.2200000000000, days = 12, exchange = 1.2730
  3     total  194.44    196.81  rate = 18.898, balance = 9365.6500000000000, days = 48, exchange = 0.7718
  4     total  79.43     80.46   rate = 11.784, balance = 9028.7700000000000, days = 24, exchange = 1.0490
  5     total  18.51     18.76   rate = 9.109, balance = 1553.7400000000000, days = 83, exchange = 0.5314
  6     total  45.41     45.89   rate = 3.470, balance = 6338.9600000000000, days = 71, exchange = 0.9811
  7     total  22.00     22.29   rate = 1.117, balance = 17108.9600000000000, days = 76, exchange = 0.5109
  8     total  8.42      8.51    rate = 13.316, balance = 3526.8300000000000, days = 9, exchange = 0.6714
  9     total  34.78     35.19   rate = 13.022, balance = 14665.2900000000000, days = 4, exchange = 1.5356
  10    total  60.35     60.89   rate = 5.319, balance = 7705.0300000000000, days = 47, exchange = 1.0567
  11    total  231.48    234.72  rate = 19.837, balance = 12395.2500000000000, days = 45, exchange = 0.7055
  ... and 281 more failing results. --all shows them.
