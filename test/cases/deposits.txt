Replayed 479,085,000 candidates against 400 results in 400 rows.

No candidate reproduces every result. These come closest.

1. 656 candidates fail 360 of 400 rows:
  r       none or any to 4..8 places
  growth  half_up, half_down, half_even, half_ceiling to 6 places
  value   down, floor to 3 places
  gain    half_down to 2 places
  tax     half_up, half_ceiling to 2 places
  net     half_down to 2 places

  line  step  expected  got       inputs
  2     net   8014.14   8048.82   rate = 5.89, years = 6, principal = 6156.91
  3     net   19407.36  19487.61  rate = 3.32, years = 10, principal = 15110.27
  4     net   43936.16  43976.75  rate = 7.07, years = 1, principal = 41762.31
  5     net   46545.01  46743.43  rate = 5.79, years = 6, principal = 35920.41
  6     net   63870.10  64136.27  rate = 6.81, years = 5, principal = 49617.76
  7     net   19774.19  19852.18  rate = 3.15, years = 10, principal = 15598.32
  8     net   52004.98  52177.60  rate = 3.27, years = 8, principal = 42762.04
  9     net   31205.67  31231.97  rate = 3.16, years = 2, principal = 29797.26
  10    net   16322.18  16328.31  rate = 2.79, years = 1, principal = 15993.65
  12    net   12459.79  12507.46  rate = 7.79, years = 4, principal = 9907.26
  ... and 350 more failing results. --all shows them.
