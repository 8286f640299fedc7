# Interest on an overdue balance, plus tax.
daily    = rate / 100 / 365        round none or half_up, down to 5..8 places
interest = balance * daily * days  round none or any to 2 places
fee      = interest * 1.2          round any to 2 places
