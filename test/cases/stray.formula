daily = rate / 36000  round none or any to 5..9 places
per_day = balance * daily  round none or any to 2..6 places
interest = per_day * days  round none or any to 2..6 places
local = interest * exchange  round none or any to 2..6 places
tax = local * 0.0825  round none or any to 2..6 places
total = local + tax  round any to 2 places
