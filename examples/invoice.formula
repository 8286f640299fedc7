# Was the tax rounded on each line, or on the invoice's total?
tax   = price * 0.0825  round none or half_up, down to 2 places
total = sum(tax)        round half_up to 2 places
